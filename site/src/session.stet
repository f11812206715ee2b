// The afternoon that's on the page, and the clock that runs it.
import browser
import router
import ./model/afternoon { Afternoon, Answer, Check }
import ./model/clock { skip, skip_to_change, watch_a_second }
import ./model/controls { Knob }
import ./model/findings { Remedy }
import ./model/mishaps { MishapKind }
import ./model/particles { AfternoonNumber }
import ./model/sightings { Sighting, grow_older }
import ./model/starts { Start }
import ./notebook

// A trail stays on the screen for `trail_seconds` of real time, since at speed it would be gone
// before anyone saw it.
pub table Speed | factor: Int | trail_seconds: F64 {
  real_time     | 1           | 3.5
  brisk         | 10          | 1.8
  fast          | 60          | 0.45
}

pub const skip_minutes = 5

// The clock waits while either of these dialogs is open.
pub type Sheet = setup | report

pub var afternoon =
  Afternoon(number_in_address() else any_number(), :running, is_drill: router.query("drill") == "1")

pub var sheet: Sheet? = none
pub var speed = Speed.brisk
pub var is_motion_reduced = window.match_media("(prefers-reduced-motion: reduce)").matches
pub var is_paused = @is_motion_reduced
pub var sightings = List<Sighting>()

// In a drill, each of these stays as it was until its button is pressed again.
pub var last_check: Check? = none
pub var last_answer: Answer? = none

// The real time for which the clock has run, by which the mist moves.
pub var seconds_watched = 0.0

pub live reading = @afternoon.reading()
pub live condition = @reading.condition()
pub live diagnosis = @afternoon.diagnosis()
pub live entries = @afternoon.entries()
pub live is_over = @afternoon.is_over()

// What the console marks among the controls.
pub live remedy: Remedy = if @diagnosis?.cause is some(:finding(finding)) {
  finding.remedy
} else {
  :nothing
}

fn number_in_address() -> AfternoonNumber? {
  AfternoonNumber.of(try (try router.query("afternoon")).to_int())
}

pub fn any_number() -> AfternoonNumber { 1 + Random.below(9_999) }

pub fn begin(number: AfternoonNumber, start: Start, is_drill: Bool) {
  @afternoon = Afternoon(number, start, is_drill: is_drill)
  @sightings.clear()
  @last_check = none
  @last_answer = none
  @sheet = none
  @is_paused = @is_motion_reduced
  router.replace(if is_drill { "?afternoon={number}&drill=1" } else { "?afternoon={number}" })
}

pub fn open(chosen: Sheet) { @sheet = chosen }
pub fn close_sheet() { @sheet = none }

pub fn turn(knob: Knob, to: Int) { @afternoon.turn(knob, to) }
pub fn add_ice() { @afternoon.add_ice() }
pub fn check(kind: MishapKind) { @last_check = @afternoon.check(kind) }
pub fn ask() { @last_answer = @afternoon.ask() }
pub fn toggle_pause() { @is_paused = not @is_paused }

pub fn run_at(chosen: Speed) {
  @speed = chosen
  @is_paused = false
}

pub fn skip_ahead() {
  if @is_over { return }
  @sightings = skip(edit @afternoon, skip_minutes * 60)
  report_if_over()
}

pub fn skip_to_next_change() {
  if @is_over { return }
  skip_to_change(edit @afternoon, edit @sightings)
  @is_paused = true
  report_if_over()
}

fn report_if_over() {
  if not @is_over { return }
  @sheet = :report
  notebook.note(@afternoon)
}

// An afternoon is kept only once it's over.
task guard_unfinished {
  run while @afternoon.tally.seconds > 0 and not @is_over

  await router.ask_before_leaving("Leave this afternoon? It won’t be kept.")
}

task keep_time {
  run while not @is_paused and not @is_over and @sheet is none

  var last_frame = await Window.next_frame()
  var seconds_owed = 0.0
  loop {
    now = await Window.next_frame()

    // A hidden tab gets no frames, and its afternoon waits for it.
    real_seconds = min(now - last_frame, 250.0) / 1000.0
    last_frame = now
    @seconds_watched += real_seconds
    grow_older(edit @sightings, real_seconds / @speed.trail_seconds)
    seconds_owed += real_seconds * F64(@speed.factor)
    while seconds_owed >= 1.0 and not @is_over {
      seconds_owed -= 1.0
      watch_a_second(edit @afternoon, edit @sightings, @speed.trail_seconds * F64(@speed.factor))
      report_if_over()
    }
  }
}
