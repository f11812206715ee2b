// One afternoon's practice: the chamber, the particles that pass through it, and the club's
// records.
import ./causes { Cause }
import ./chamber { Chamber }
import ./controls { Controls, Knob }
import ./diagnosis { diagnose, is_sound }
import ./drill { Drill, Marks }
import ./findings { Finding, Look, look_of }
import ./logbook { Logbook, can_cause }
import ./mishaps { MishapKind }
import ./particles { AfternoonNumber, Particle, arrivals }
import ./reading { Band, Condition, Reading }
import ./starts { Start, first_chamber, first_controls }
import ./tally { Estimate, Tally }

// The club has the chamber from two o'clock until four.
pub const length = 2 * 60 * 60

// The chamber and the estimate are noted down at the end of every this many seconds.
pub const sample_seconds = 30

pub data Sample { second: Int, ready: List<Band>, fog: List<Band>, estimate: Estimate? }

fn Sample.new(reading: Reading, tally: Tally) -> Sample {
  Sample {
    second: tally.seconds,
    ready: reading.bands(:ready),
    fog: reading.bands(:fog),
    estimate: tally.estimate(),
  }
}

// A check that mended nothing was a wrong one.
pub data Check { second: Int, kind: MishapKind, mended: Size }

pub type Afternoon {
  pub readonly number: AfternoonNumber,
  pub readonly start: Start,
  // These are as the sliders are set, whatever reaches the chamber.
  pub readonly controls: Controls,
  pub readonly chamber: Chamber,
  pub readonly tally: Tally,
  pub readonly logbook: Logbook,
  pub readonly samples: List<Sample>,
  // The particles that have passed, seen or not.
  pub readonly arrived: Size,
  drill: Drill?,
}
  claim @tally.seconds <= length
  // Nothing but the afternoon's number and the time decides how many particles have come.
  claim @arrived == arrived_by(@number, @tally.seconds)
  claim @tally.trails <= @arrived
  // The logbook accounts for every second, and agrees with the tally.
  claim @logbook.seconds() == @tally.seconds and @logbook.trails() == @tally.trails
  claim @logbook.sensitive_seconds() == @tally.sensitive_seconds
  // The timeline has a sample for each half minute, and no figure until there's sensitive time.
  claim @samples.size == @tally.seconds / sample_seconds
  claim every index, sample in @samples { sample.second == (index + 1) * sample_seconds }
  claim if @tally.sensitive_seconds == 0 {
    every sample in @samples { sample.estimate is none }
  }
  // A drill has the mishaps of the afternoon's number.
  claim if @drill is some(drill) { drill.number == @number }
  // Nothing that's done in an afternoon, by any method that's added later, can make it another.
  claim every method {
    @number == old @number and @start == old @start and @is_drill() == old @is_drill()
  }

pub spec fn arrived_by(number: AfternoonNumber, seconds: Size) -> Int {
  range_list(0, seconds).sum(second => arrivals(number, second).size)
}

pub fn Afternoon.new(number: AfternoonNumber, start: Start, is_drill: Bool = false) -> Afternoon {
  claim result.number == number and result.start == start and result.tally.seconds == 0
  claim result.chamber.cooler.spare_blocks == 2
  claim result.drill == if is_drill { some(Drill(number)) } else { none }

  Afternoon {
    number,
    start,
    controls: first_controls(start),
    chamber: first_chamber(start),
    tally: Tally(),
    logbook: Logbook(),
    samples: [],
    arrived: 0,
    drill: if is_drill { Drill(number) } else { none },
  }
}

pub fn Afternoon.is_over(self) -> Bool { @tally.seconds == length }

pub fn Afternoon.is_drill(self) -> Bool { @drill is not none }

// Whether this is a drill that's still going on.
pub fn Afternoon.is_drilling(self) -> Bool { @is_drill() and not @is_over() }

pub fn Afternoon.marks(self) -> Marks? { @drill?.marks() }

fn Afternoon.oldest_mishap(self) -> MishapKind? { (try @drill).oldest(@tally.seconds) }

// What reaches the chamber from its controls.
internal fn Afternoon.applied_controls(self) -> Controls {
  claim if @oldest_mishap() is none { result == @controls }

  @drill?.hinder(@controls, @tally.seconds) else @controls
}

pub fn Afternoon.reading(self) -> Reading {
  claim result.is_of(@chamber, @applied_controls())

  Reading(@chamber, @applied_controls())
}

fn Afternoon.cause_of(self, condition: Condition) -> Cause {
  if @oldest_mishap() is some(kind) { return :mishap(kind) }
  :finding(diagnose(@chamber, @controls, condition))
}

pub fn Afternoon.finding(self) -> Finding {
  claim is_sound(result, @chamber, @controls, @reading().condition())

  diagnose(@chamber, @controls, @reading().condition())
}

pub fn Afternoon.turn(edit self, knob: Knob, to: Int) {
  claim identical(self, Afternoon { ..old self, controls: (old @controls).turned(knob, to) })

  @controls.turn(knob, to)
}

pub fn Afternoon.add_ice(edit self) {
  claim identical(self, Afternoon { ..old self, chamber: (old @chamber).with_ice_added() })

  @chamber.add_ice()
}

// A check can be made only in a drill, and only until four.
pub fn Afternoon.check(edit self, kind: MishapKind) -> Check? {
  claim identical(self, Afternoon { ..old self, drill: @drill })
  claim (result is none) == not @is_drilling()
  claim if result is none { identical(self, old self) }
  claim if result is some(done) and old @drill is some(earlier) and @drill is some(drill) {
    drill.is_checked(earlier, kind, @tally.seconds)
      and done.kind == kind
      and done.second == @tally.seconds
      and done.mended
        == earlier.mishaps.count(mishap => mishap.kind == kind and mishap.stands_at(@tally.seconds))
  }

  if @is_over() { return none }
  second = @tally.seconds
  if edit @drill is some(drill) {
    Check { second, kind, mended: drill.check(kind, second) }
  } else {
    none
  }
}

// Returns the particles that passed during the second. A mishap that strikes as it ends has no part
// in it, any more than a control that's turned then.
pub fn Afternoon.run_a_second(edit self) -> List<Particle> {
  require not @is_over()
  claim result == arrivals(@number, old @tally.seconds)
  claim @number == old @number and @tally.seconds == old @tally.seconds + 1
  claim @controls == old @controls and identical(@drill, old @drill)
  claim @chamber.follows(old @chamber, old @applied_controls())
  claim @has_kept_samples(old @samples) and @has_logged_since(old self)
  claim if Reading(@chamber, old @applied_controls()).condition() == :sensitive {
    @tally.sensitive_seconds == old @tally.sensitive_seconds + 1
      and @tally.trails == old @tally.trails + result.size
  } else {
    @tally.sensitive_seconds == old @tally.sensitive_seconds and @tally.trails == old @tally.trails
  }

  @chamber.run_a_second(@applied_controls())
  now = @reading().condition()
  @record_second(look_of(now), if now == :sensitive { :finding(:working) } else { @cause_of(now) })
}

// An insensitive second is put down to the oldest mishap that stood in it. Any other is logged
// under what the console finds.
spec fn Afternoon.has_logged_since(self, earlier: Afternoon) -> Bool {
  condition = Reading(@chamber, earlier.applied_controls()).condition()
  finding = diagnose(@chamber, @controls, condition)
  if condition != :sensitive and earlier.oldest_mishap() is some(kind) {
    @logbook.has_logged(finding.look, :mishap(kind), earlier.logbook)
  } else {
    @logbook.has_logged(finding.look, :finding(finding), earlier.logbook)
  }
}

// A sample is what the console shows at that moment, and is never changed afterward.
spec fn Afternoon.has_kept_samples(self, earlier: [Sample]) -> Bool {
  if @tally.seconds % sample_seconds != 0 { return @samples == earlier }
  latest = @samples.last() else return false
  @samples == earlier + [latest]
    and latest.estimate == @tally.estimate()
    and latest.ready == @reading().bands(:ready)
    and latest.fog == @reading().bands(:fog)
}

fn Afternoon.record_second(edit self, look: Look, cause: Cause) -> List<Particle> {
  require not @is_over()
  proved require can_cause(cause, look)
  claim result == arrivals(@number, old @tally.seconds)
  claim identical(self, Afternoon {
    ..old self,
    tally: @tally,
    logbook: @logbook,
    samples: @samples,
    arrived: @arrived,
  })

  claim @has_kept_samples(old @samples) and @logbook.has_logged(look, cause, old @logbook)
  claim @tally.seconds == old @tally.seconds + 1
  claim @tally.sensitive_seconds
    == old @tally.sensitive_seconds + if look == :sensitive { 1 } else { 0 }
  claim @tally.trails == old @tally.trails + if look == :sensitive { result.size } else { 0 }

  second = @tally.seconds
  particles = arrivals(@number, second)

  // This step keeps the proof quick.
  prove arrived_by(@number, second + 1) == @arrived + particles.size
  if look == :sensitive {
    @tally.add_sensitive_second(particles.size)
    @logbook.add_second(second, look, cause, particles.size)
  } else {
    @tally.add_insensitive_second()
    @logbook.add_second(second, look, cause, 0)
  }

  @arrived += particles.size
  if @tally.seconds % sample_seconds == 0 { @samples.push(Sample(@reading(), @tally)) }

  particles
}

// However differently two afternoons of the same number have been run, they get the same particles.
pub proof fn controls_never_change_arrivals(one: Afternoon, other: Afternoon) {
  require one.number == other.number, one.tally.seconds == other.tally.seconds
  claim one.arrived == other.arrived
}
