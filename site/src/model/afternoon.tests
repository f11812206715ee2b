import ./particles { true_rate }
import ./trails { condense }

fn run_until(edit afternoon: Afternoon, minute: Int) {
  while afternoon.tally.seconds < minute * 60 { _ = afternoon.run_a_second() }
}

test "each start is as its description says" {
  expect Afternoon(1, :running).finding() == :working
  expect Afternoon(1, :warm).reading().condition() == :blank
  expect Afternoon(1, :foggy).reading().condition() == :foggy
}

test "left alone, a running chamber dries and then warms" {
  var afternoon = Afternoon(1, :running)
  run_until(edit afternoon, 120)
  expect afternoon.is_over()
  expect afternoon.logbook.spells.map(spell => (spell.start / 60, spell.finding))
    == [(0, :working), (10, :dry_felt), (45, :low_ice)]
}

test "with care, the alcohol and the ice last the whole afternoon" {
  var afternoon = Afternoon(1, :running)
  afternoon.turn(:supply, 4)
  for minute in 1..=120 {
    run_until(edit afternoon, minute)
    afternoon.add_ice()
  }

  expect afternoon.tally.sensitive_seconds == length
  expect afternoon.tally.trails == afternoon.arrived
}

type Meddling = turn(Knob, u8) | add_ice | wait_a_minute

test "meddling never changes the particles, and what's counted is what left a trail" (
  number: AfternoonNumber,
  start: Start,
  steps: List<Meddling>,
) {
  var meddled = Afternoon(number, start), untouched = Afternoon(number, :running)
  var trails_while_sensitive = 0
  for step in steps {
    match step {
      :turn(knob, amount) => meddled.turn(knob, knob.low + (knob.high - knob.low) * amount / 255)
      :add_ice => meddled.add_ice()
      :wait_a_minute => {
        for _ in 0..min(60, length - meddled.tally.seconds) {
          particles = meddled.run_a_second()
          expect particles == untouched.run_a_second()
          reading = meddled.reading()
          if reading.condition() != :sensitive { continue }
          trails_while_sensitive += particles.count(
            particle => condense(particle, reading) is not none
          )
        }
      }
    }
  }

  expect meddled.tally.trails == trails_while_sensitive
}

test "the likely range holds the true rate about 19 times in 20, though half the time was lost" {
  var hits = 0, uncorrected_hits = 0
  for number in 1..=400 {
    var afternoon = Afternoon(number, :running)
    run_until(edit afternoon, 20)
    estimate = afternoon.tally.estimate() else panic("a running chamber starts out sensitive")
    truth = true_rate(number) * 10
    if estimate.low <= truth <= estimate.high { hits += 1 }
    if estimate.uncorrected_rate > truth * 3 / 4 { uncorrected_hits += 1 }
  }

  expect 368 <= hits <= 394 and uncorrected_hits == 0
}
