// One afternoon's practice: the chamber, the particles that pass through it, and the club's
// records.
import ./causes { Cause }
import ./chamber { Chamber }
import ./controls { Controls, Knob }
import ./diagnosis { diagnose }
import ./drill { Drill, Marks }
import ./findings { Look, look_of }
import ./logbook { Entry, Logbook, Loss, can_cause, shows_only_looks }
import ./mishaps { Mishap, MishapKind }
import ./particles { AfternoonNumber, Particle, arrivals }
import ./promises { is_sound }
import ./reading { Band, Condition, Reading }
import ./starts { Start, first_chamber, first_controls }
import ./tally { Estimate, Tally }
import ./warnings { Warning, warning }

// The club has the chamber from two o'clock until four.
pub const length = 2 * 60 * 60

// The chamber and the estimate are noted down at the end of every this many seconds.
pub const sample_seconds = 30

pub data Sample { second: Int, ready: List<Band>, fog: List<Band>, estimate: Estimate? }

fn Sample.new(reading: Reading, tally: Tally) -> Sample {
  Sample {
    second: tally.seconds,
    ready: reading.bands(:ready),
    fog: reading.bands(:fog),
    estimate: tally.estimate(),
  }
}

// The particles that passed in a second, and the chamber as they found it. That isn't always the
// afternoon's reading afterward, since a mishap that strikes as the second ends changes the field.
pub data Passage { particles: List<Particle>, reading: Reading }

pub data Diagnosis { cause: Cause, warning: Warning? }
pub data Status { condition: Condition, diagnosis: Diagnosis? }
pub data Answer { second: Int, diagnosis: Diagnosis }

// A check that mended nothing was a wrong one.
pub data Check { second: Int, kind: MishapKind, mended: Size }

pub type Afternoon {
  pub readonly number: AfternoonNumber,
  pub readonly start: Start,
  // These are as the sliders are set, whatever reaches the chamber.
  pub readonly controls: Controls,
  pub readonly chamber: Chamber,
  pub readonly tally: Tally,
  pub readonly samples: List<Sample>,
  // The particles that have passed, seen or not.
  pub readonly arrived: Size,
  // These two would give a drill's mishaps away, so the page gets only what the methods hand out.
  logbook: Logbook,
  drill: Drill?,
}
  claim @tally.seconds <= length
  // Nothing but the afternoon's number and the time decides how many particles have come.
  claim @arrived == arrived_by(@number, @tally.seconds)
  claim @tally.trails <= @arrived
  // The logbook accounts for every second, and agrees with the tally.
  claim @logbook.seconds() == @tally.seconds and @logbook.trails() == @tally.trails
  claim @logbook.sensitive_seconds() == @tally.sensitive_seconds
  // The timeline has a sample for each half minute, and no figure until there's sensitive time.
  claim @samples.size == @tally.seconds / sample_seconds
  claim every index, sample in @samples { sample.second == (index + 1) * sample_seconds }
  claim if @tally.sensitive_seconds == 0 {
    every sample in @samples { sample.estimate is none }
  }
  // A drill has the mishaps of the afternoon's number.
  claim if @drill is some(drill) { drill.number == @number }
  // Nothing that's done in an afternoon, by any method that's added later, can make it another.
  claim every method {
    @number == old @number and @start == old @start and @is_drill() == old @is_drill()
  }

pub spec fn arrived_by(number: AfternoonNumber, seconds: Size) -> Int {
  range_list(0, seconds).sum(second => arrivals(number, second).size)
}

pub fn Afternoon.new(number: AfternoonNumber, start: Start, is_drill: Bool = false) -> Afternoon {
  claim result.number == number and result.start == start and result.tally.seconds == 0
  claim result.chamber.cooler.spare_blocks == 2
  claim result.drill == if is_drill { some(Drill(number)) } else { none }

  Afternoon {
    number,
    start,
    controls: first_controls(start),
    chamber: first_chamber(start),
    tally: Tally(),
    logbook: Logbook(),
    samples: [],
    arrived: 0,
    drill: if is_drill { Drill(number) } else { none },
  }
}

pub fn Afternoon.is_over(self) -> Bool { @tally.seconds == length }

pub fn Afternoon.is_drill(self) -> Bool { @drill is not none }

// Whether this is a drill that's still going on.
pub fn Afternoon.is_drilling(self) -> Bool {
  claim result == (@drill is not none and @tally.seconds < 7_200)

  @is_drill() and not @is_over()
}

pub fn Afternoon.marks(self) -> Marks? {
  claim if @drill is some(drill) { result == drill.marks() } else { result is none }

  @drill?.marks()
}

fn Afternoon.oldest_mishap(self) -> MishapKind? {
  claim if @drill is some(drill) { result == drill.oldest(@tally.seconds) } else { result is none }

  (try @drill).oldest(@tally.seconds)
}

// What reaches the chamber from its controls.
internal fn Afternoon.applied_controls(self) -> Controls {
  claim if @oldest_mishap() is none { result == @controls }
  claim if @drill is some(drill) { result == drill.hinder(@controls, @tally.seconds) }

  applied(@controls, @drill, @tally.seconds)
}

// This takes an afternoon's fields, so that `record_second` can call it while the records are half
// written. No method can be called then, since each takes the type's claims as given.
fn applied(controls: Controls, drill: Drill?, now: Int) -> Controls {
  drill?.hinder(controls, now) else controls
}

pub fn Afternoon.reading(self) -> Reading {
  claim result.is_of(@chamber, @applied_controls())

  Reading(@chamber, @applied_controls())
}

// What the console names.
fn Afternoon.cause_of(self, condition: Condition) -> Cause {
  if @oldest_mishap() is some(kind) { return :mishap(kind) }
  :finding(diagnose(@chamber, @controls, condition))
}

// The logbook accounts for lost time, so unlike the console it names no mishap in a sensitive
// second.
fn Afternoon.cause_to_log(self, condition: Condition) -> Cause {
  if condition == :sensitive { :finding(:working) } else { @cause_of(condition) }
}

// The oldest standing mishap is named, even in a sensitive chamber. Otherwise the console finds
// what it would in any afternoon.
pub spec fn Afternoon.is_diagnosed_by(self, diagnosis: Diagnosis) -> Bool {
  condition = @reading().condition()
  match diagnosis.cause {
    :mishap(kind) => @oldest_mishap() == kind and diagnosis.warning is none
    :finding(finding) => @oldest_mishap() is none
      and finding == diagnose(@chamber, @controls, condition)
      and is_sound(finding, @chamber, @controls, condition)
      and diagnosis.warning
        == if condition == :sensitive { warning(@chamber, @controls) } else { none }
  }
}

fn Afternoon.examine(self) -> Diagnosis {
  claim @is_diagnosed_by(result)

  cause = @cause_of(@reading().condition())

  // While the chamber works there's nothing to mend, so the console looks ahead.
  Diagnosis {
    cause,
    warning: if cause == :finding(:working) { warning(@chamber, @controls) } else { none },
  }
}

// What the console says without being asked.
pub fn Afternoon.diagnosis(self) -> Diagnosis? {
  claim (result is none) == @is_drilling()
  claim if result is some(diagnosis) { @is_diagnosed_by(diagnosis) }

  if @is_drilling() { none } else { @examine() }
}

// All that the console says, which in a drill is only the condition.
pub fn Afternoon.status(self) -> Status {
  Status { condition: @reading().condition(), diagnosis: @diagnosis() }
}

pub fn Afternoon.entries(self) -> List<Entry> {
  claim if @is_drilling() {
    result == @logbook.without_causes() and shows_only_looks(result)
  } else {
    result == @logbook.with_causes()
  }

  if @is_drilling() { @logbook.without_causes() } else { @logbook.with_causes() }
}

pub fn Afternoon.losses(self) -> List<Loss> {
  claim if @is_drilling() { result.is_empty() } else { result == @logbook.losses() }

  if @is_drilling() { [] } else { @logbook.losses() }
}

// A drill's mishaps are given out at four.
pub fn Afternoon.mishaps(self) -> List<Mishap> {
  claim if @is_over() and @drill is some(drill) {
    result == drill.mishaps
  } else {
    result.is_empty()
  }

  if @is_over() and @drill is some(drill) { drill.mishaps } else { [] }
}

pub fn Afternoon.turn(edit self, knob: Knob, to: Int) {
  claim identical(self, Afternoon { ..old self, controls: (old @controls).turned(knob, to) })

  @controls.turn(knob, to)
}

pub fn Afternoon.add_ice(edit self) {
  claim identical(self, Afternoon { ..old self, chamber: (old @chamber).with_ice_added() })

  @chamber.add_ice()
}

// A check can be made only in a drill, and only until four.
pub fn Afternoon.check(edit self, kind: MishapKind) -> Check? {
  claim identical(self, Afternoon { ..old self, drill: @drill })
  claim (result is none) == not @is_drilling()
  claim if result is none { identical(self, old self) }
  claim if result is some(done) and old @drill is some(earlier) and @drill is some(drill) {
    drill.is_checked(earlier, kind, @tally.seconds)
      and done.kind == kind
      and done.second == @tally.seconds
      and done.mended
        == earlier.mishaps.count(mishap => mishap.kind == kind and mishap.stands_at(@tally.seconds))
  }

  if @is_over() { return none }
  second = @tally.seconds
  if edit @drill is some(drill) {
    Check { second, kind, mended: drill.check(kind, second) }
  } else {
    none
  }
}

// A question is counted, and mends nothing. It too can be asked only in a drill, and only until
// four.
pub fn Afternoon.ask(edit self) -> Answer? {
  claim identical(self, Afternoon { ..old self, drill: @drill })
  claim (result is none) == not @is_drilling()
  claim if result is none { identical(self, old self) }
  claim if result is some(answer) and old @drill is some(earlier) and @drill is some(drill) {
    drill.mishaps == earlier.mishaps
      and drill.wrong_checks == earlier.wrong_checks
      and drill.questions == earlier.questions + 1
      and answer.second == @tally.seconds
      and (old self).is_diagnosed_by(answer.diagnosis)
  }

  if not @is_drilling() { return none }
  answer = Answer { second: @tally.seconds, diagnosis: @examine() }
  if edit @drill is some(drill) { drill.count_question() }
  answer
}

// A mishap that strikes as the second ends has no part in it, any more than a control that's turned
// then.
pub fn Afternoon.run_a_second(edit self) -> Passage {
  require not @is_over()
  claim result.particles == arrivals(@number, old @tally.seconds)
  claim result.reading == Reading(@chamber, old @applied_controls())
  claim @number == old @number and @tally.seconds == old @tally.seconds + 1
  claim @controls == old @controls and identical(@drill, old @drill)
  claim @chamber.follows(old @chamber, old @applied_controls())
  claim @has_kept_samples(old @samples) and @has_logged_since(old self)
  claim if Reading(@chamber, old @applied_controls()).condition() == :sensitive {
    @tally.sensitive_seconds == old @tally.sensitive_seconds + 1
      and @tally.trails == old @tally.trails + result.particles.size
  } else {
    @tally.sensitive_seconds == old @tally.sensitive_seconds and @tally.trails == old @tally.trails
  }

  @chamber.run_a_second(@applied_controls())
  reading = @reading()
  condition = reading.condition()
  particles = @record_second(look_of(condition), @cause_to_log(condition))
  Passage { particles, reading }
}

// An insensitive second is put down to the oldest mishap that stood in it. Any other is logged
// under what the console finds.
spec fn Afternoon.has_logged_since(self, earlier: Afternoon) -> Bool {
  condition = Reading(@chamber, earlier.applied_controls()).condition()
  if condition == :sensitive {
    return @logbook.has_logged(:sensitive, :finding(:working), earlier.logbook)
  }

  look: Look = if condition == :foggy { :foggy } else { :faded }
  match earlier.oldest_mishap() {
    some(kind) => @logbook.has_logged(look, :mishap(kind), earlier.logbook)
    none =>
      @logbook.has_logged(look, :finding(diagnose(@chamber, @controls, condition)), earlier.logbook)
  }
}

// A sample is what the console shows at that moment, and is never changed afterward.
spec fn Afternoon.has_kept_samples(self, earlier: [Sample]) -> Bool {
  if @tally.seconds % sample_seconds != 0 { return @samples == earlier }
  latest = @samples.last() else return false
  @samples == earlier + [latest]
    and latest.estimate == @tally.estimate()
    and latest.ready == @reading().bands(:ready)
    and latest.fog == @reading().bands(:fog)
}

fn Afternoon.record_second(edit self, look: Look, cause: Cause) -> List<Particle> {
  require not @is_over()
  proved require can_cause(cause, look)
  claim result == arrivals(@number, old @tally.seconds)
  claim identical(self, Afternoon {
    ..old self,
    tally: @tally,
    logbook: @logbook,
    samples: @samples,
    arrived: @arrived,
  })

  claim @has_kept_samples(old @samples) and @logbook.has_logged(look, cause, old @logbook)
  claim @tally.seconds == old @tally.seconds + 1
  claim @tally.sensitive_seconds
    == old @tally.sensitive_seconds + if look == :sensitive { 1 } else { 0 }
  claim @tally.trails == old @tally.trails + if look == :sensitive { result.size } else { 0 }

  second = @tally.seconds
  particles = arrivals(@number, second)

  // This step keeps the proof quick.
  prove arrived_by(@number, second + 1) == @arrived + particles.size
  if look == :sensitive {
    @tally.add_sensitive_second(particles.size)
    @logbook.add_second(second, look, cause, particles.size)
  } else {
    @tally.add_insensitive_second()
    @logbook.add_second(second, look, cause, 0)
  }

  @arrived += particles.size
  prove @tally.seconds == second + 1
  prove @logbook.seconds() == @tally.seconds and @logbook.trails() == @tally.trails
  if @tally.seconds % sample_seconds == 0 {
    // This is `@reading()`, which can't be called until the sample is in.
    reading = Reading(@chamber, applied(@controls, @drill, @tally.seconds))
    @samples.push(Sample(reading, @tally))
  }

  particles
}

// However differently two afternoons of the same number have been run, they get the same particles.
pub proof fn controls_never_change_arrivals(one: Afternoon, other: Afternoon) {
  require one.number == other.number, one.tally.seconds == other.tally.seconds
  claim one.arrived == other.arrived
}

// However differently two drills of the same number have been run, they get the same mishaps.
pub proof fn members_never_change_mishaps(one: Afternoon, other: Afternoon) {
  require one.number == other.number
  claim if one.drill is some(first) and other.drill is some(second) {
    every index in 0..5 {
      first.mishaps[index].kind == second.mishaps[index].kind
        and first.mishaps[index].struck == second.mishaps[index].struck
    }
  }
}
