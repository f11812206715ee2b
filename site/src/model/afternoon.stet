// One afternoon's practice: the chamber, the particles that pass through it, and the club's
// records.
import ./chamber { Chamber }
import ./controls { Controls, Knob }
import ./diagnosis { diagnose, is_sound }
import ./findings { Finding }
import ./logbook { Logbook }
import ./particles { AfternoonNumber, Particle, arrivals }
import ./reading { Band, Reading }
import ./starts { Start, first_chamber, first_controls }
import ./tally { Estimate, Tally }

// The club has the chamber from two o'clock until four.
pub const length = 2 * 60 * 60

// The chamber and the estimate are noted down at the end of every this many seconds.
pub const sample_seconds = 30

pub data Sample { second: Int, ready: List<Band>, fog: List<Band>, estimate: Estimate? }

fn Sample.new(reading: Reading, tally: Tally) -> Sample {
  Sample {
    second: tally.seconds,
    ready: reading.bands(:ready),
    fog: reading.bands(:fog),
    estimate: tally.estimate(),
  }
}

pub type Afternoon {
  pub readonly number: AfternoonNumber,
  pub readonly start: Start,
  pub readonly controls: Controls,
  pub readonly chamber: Chamber,
  pub readonly tally: Tally,
  pub readonly logbook: Logbook,
  pub readonly samples: List<Sample>,
  // The particles that have passed, seen or not.
  pub readonly arrived: Size,
}
  claim @tally.seconds <= length
  // Nothing but the afternoon's number and the time decides how many particles have come.
  claim @arrived == arrived_by(@number, @tally.seconds)
  claim @tally.trails <= @arrived
  // The logbook accounts for every second, and agrees with the tally.
  claim @logbook.seconds() == @tally.seconds and @logbook.trails() == @tally.trails
  claim @logbook.sensitive_seconds() == @tally.sensitive_seconds
  // The timeline has a sample for each half minute, and no figure until there's sensitive time.
  claim @samples.size == @tally.seconds / sample_seconds
  claim every index, sample in @samples { sample.second == (index + 1) * sample_seconds }
  claim if @tally.sensitive_seconds == 0 {
    every sample in @samples { sample.estimate is none }
  }
  // Nothing that's done in an afternoon, by any method that's added later, can make it another.
  claim every method { @number == old @number and @start == old @start }

pub spec fn arrived_by(number: AfternoonNumber, seconds: Size) -> Int {
  range_list(0, seconds).sum(second => arrivals(number, second).size)
}

pub fn Afternoon.new(number: AfternoonNumber, start: Start) -> Afternoon {
  claim result.number == number and result.start == start and result.tally.seconds == 0
  claim result.chamber.cooler.spare_blocks == 2

  Afternoon {
    number,
    start,
    controls: first_controls(start),
    chamber: first_chamber(start),
    tally: Tally(),
    logbook: Logbook(),
    samples: [],
    arrived: 0,
  }
}

pub fn Afternoon.is_over(self) -> Bool { @tally.seconds == length }

pub fn Afternoon.reading(self) -> Reading {
  claim result.is_of(@chamber, @controls)

  Reading(@chamber, @controls)
}

pub fn Afternoon.finding(self) -> Finding {
  claim is_sound(result, @chamber, @controls, @reading().condition())

  diagnose(@chamber, @controls, @reading().condition())
}

pub fn Afternoon.turn(edit self, knob: Knob, to: Int) {
  claim identical(self, Afternoon { ..old self, controls: (old @controls).turned(knob, to) })

  @controls.turn(knob, to)
}

pub fn Afternoon.add_ice(edit self) {
  claim identical(self, Afternoon { ..old self, chamber: (old @chamber).with_ice_added() })

  @chamber.add_ice()
}

// Returns the particles that passed during the second.
pub fn Afternoon.run_a_second(edit self) -> List<Particle> {
  require not @is_over()
  claim result == arrivals(@number, old @tally.seconds)
  claim @number == old @number and @tally.seconds == old @tally.seconds + 1
  claim @controls == old @controls and @chamber.follows(old @chamber, @controls)
  claim @has_kept_samples(old @samples)
    and @logbook.has_logged(@finding().look, :finding(@finding()), old @logbook)
  claim if @reading().condition() == :sensitive {
    @tally.sensitive_seconds == old @tally.sensitive_seconds + 1
      and @tally.trails == old @tally.trails + result.size
  } else {
    @tally.sensitive_seconds == old @tally.sensitive_seconds and @tally.trails == old @tally.trails
  }

  @chamber.run_a_second(@controls)
  @record_second(@finding())
}

// A sample is what the console shows at that moment, and is never changed afterward.
spec fn Afternoon.has_kept_samples(self, earlier: [Sample]) -> Bool {
  if @tally.seconds % sample_seconds != 0 { return @samples == earlier }
  latest = @samples.last() else return false
  @samples == earlier + [latest]
    and latest.estimate == @tally.estimate()
    and latest.ready == @reading().bands(:ready)
    and latest.fog == @reading().bands(:fog)
}

fn Afternoon.record_second(edit self, finding: Finding) -> List<Particle> {
  require not @is_over()
  claim result == arrivals(@number, old @tally.seconds)
  claim identical(self, Afternoon {
    ..old self,
    tally: @tally,
    logbook: @logbook,
    samples: @samples,
    arrived: @arrived,
  })

  claim @has_kept_samples(old @samples)
    and @logbook.has_logged(finding.look, :finding(finding), old @logbook)
  claim @tally.seconds == old @tally.seconds + 1
  claim @tally.sensitive_seconds
    == old @tally.sensitive_seconds + if finding == :working { 1 } else { 0 }
  claim @tally.trails == old @tally.trails + if finding == :working { result.size } else { 0 }

  second = @tally.seconds
  particles = arrivals(@number, second)

  // This step keeps the proof quick.
  prove arrived_by(@number, second + 1) == @arrived + particles.size
  if finding == :working {
    @tally.add_sensitive_second(particles.size)
    @logbook.add_second(second, finding.look, :finding(finding), particles.size)
  } else {
    @tally.add_insensitive_second()
    @logbook.add_second(second, finding.look, :finding(finding), 0)
  }

  @arrived += particles.size
  if @tally.seconds % sample_seconds == 0 {
    @samples.push(Sample(Reading(@chamber, @controls), @tally))
  }

  particles
}

// However differently two afternoons of the same number have been run, they get the same particles.
pub proof fn controls_never_change_arrivals(one: Afternoon, other: Afternoon) {
  require one.number == other.number, one.tally.seconds == other.tally.seconds
  claim one.arrived == other.arrived
}
