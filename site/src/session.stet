// The afternoon that's on the page, and the clock that runs it.
import browser
import router
import ./model/afternoon { Afternoon }
import ./model/controls { Knob }
import ./model/particles { AfternoonNumber }

pub table Speed | factor: Int {
  real_time     | 1
  brisk         | 10
  fast          | 60
}

pub const skip_minutes = 5

pub var afternoon = Afternoon(number_in_address() else any_number(), :running)
pub var speed = Speed.brisk
pub var is_paused = window.match_media("(prefers-reduced-motion: reduce)").matches

pub live reading = @afternoon.reading()
pub live condition = @reading.condition()
pub live finding = @afternoon.finding()
pub live is_over = @afternoon.is_over()

fn number_in_address() -> AfternoonNumber? {
  AfternoonNumber.of(try (try router.query("afternoon")).to_int())
}

pub fn any_number() -> AfternoonNumber { 1 + Random.below(9_999) }

pub fn turn(knob: Knob, to: Int) { @afternoon.turn(knob, to) }
pub fn add_ice() { @afternoon.add_ice() }
pub fn toggle_pause() { @is_paused = not @is_paused }

pub fn run_at(chosen: Speed) {
  @speed = chosen
  @is_paused = false
}

pub fn skip_ahead() {
  for _ in 0..skip_minutes * 60 { run_a_second() }
}

fn run_a_second() {
  if @is_over { return }
  _ = @afternoon.run_a_second()
}

task keep_time {
  run while not @is_paused and not @is_over

  var last_frame = await Window.next_frame()
  var seconds_owed = 0.0
  loop {
    now = await Window.next_frame()

    // A hidden tab gets no frames, and its afternoon waits for it.
    real_seconds = min(now - last_frame, 250.0) / 1000.0
    last_frame = now
    seconds_owed += real_seconds * F64(@speed.factor)
    while seconds_owed >= 1.0 {
      seconds_owed -= 1.0
      run_a_second()
    }
  }
}
