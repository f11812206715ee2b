import ./findings { Look, Remedy }
import ./helpers { well_set }
import ./logbook { Spell }
import ./particles { true_rate }
import ./trails { condense }

fn run_until(edit afternoon: Afternoon, minute: Int) {
  while afternoon.tally.seconds < minute * 60 { _ = afternoon.run_a_second() }
}

fn finding_of(spell: Spell) -> Finding {
  :finding(finding) = spell.cause else panic("only a drill has mishaps")
  finding
}

test "each start is as its description says" {
  expect Afternoon(1, :running).finding() == :working
  expect Afternoon(1, :warm).reading().condition() == :blank
  expect Afternoon(1, :foggy).reading().condition() == :foggy
}

test "left alone, a running chamber dries and then warms" {
  var afternoon = Afternoon(1, :running)
  run_until(edit afternoon, 120)
  expect afternoon.is_over()
  expect afternoon.logbook.spells.map(spell => (spell.start / 60, finding_of(spell)))
    == [(0, :working), (10, :dry_felt), (45, :low_ice)]
}

test "settings that only just work aren't blamed when the felt dries and the ice runs out" {
  var afternoon = Afternoon(1, :running)
  afternoon.turn(:lid, 28)
  afternoon.turn(:plate, -25)
  afternoon.turn(:supply, 4)
  run_until(edit afternoon, 20)
  expect afternoon.finding() == :working

  afternoon.turn(:supply, 0)
  run_until(edit afternoon, 120)
  expect afternoon.logbook.spells
      .filter(spell => spell.start > 20 * 60)
      .map(spell => finding_of(spell))
    == [:dry_felt, :low_ice]
}

test "with care, the alcohol and the ice last the whole afternoon" {
  var afternoon = Afternoon(1, :running)
  afternoon.turn(:supply, 4)
  for minute in 1..=120 {
    run_until(edit afternoon, minute)
    afternoon.add_ice()
  }

  expect afternoon.tally.sensitive_seconds == length
  expect afternoon.tally.trails == afternoon.arrived
}

fn from_room_temperature(controls: Controls) -> Afternoon {
  var afternoon = Afternoon(417, :warm)
  for knob in Knob.all { afternoon.turn(knob, controls.setting(knob)) }
  afternoon
}

// When each spell began, how it's logged, and what was advised.
fn advice_given(afternoon: Afternoon) -> List<(Int, Look, Remedy)> {
  afternoon.logbook.spells.map(spell => (spell.start, spell.look, finding_of(spell).remedy))
}

test "the time before a fog is logged as faded, under the advice that would have prevented it" {
  var afternoon = from_room_temperature(Controls { ..well_set, volts: 0 })
  run_until(edit afternoon, 10)
  expect advice_given(afternoon)
    == [(0, :faded, :turn_up(:voltage)), (292, :foggy, :turn_up(:voltage))]
  expect afternoon.finding() == :weak_field
}

test "turning the voltage up in time prevents the fog" {
  var afternoon = from_room_temperature(Controls { ..well_set, volts: 0 })
  run_until(edit afternoon, 3)
  afternoon.turn(:voltage, 160)
  run_until(edit afternoon, 10)
  expect advice_given(afternoon)
    == [(0, :faded, :turn_up(:voltage)), (180, :faded, :wait), (335, :sensitive, :nothing)]
  expect (afternoon.tally.trails, afternoon.tally.sensitive_seconds) == (180, 265)
}

test "good settings are waited for" {
  var afternoon = from_room_temperature(well_set)
  run_until(edit afternoon, 10)
  expect afternoon.logbook.spells.map(spell => (spell.start, finding_of(spell)))
    == [(0, :cooling), (142, :settling), (335, :working)]
}

test "settings aren't called good when the felt will dry before a trail can form" {
  var afternoon = from_room_temperature(Controls { lid: 35, plate: -22, supply: 1, volts: 160 })
  run_until(edit afternoon, 30)
  expect afternoon.tally.sensitive_seconds == 0
  expect afternoon.logbook.spells.all(spell => finding_of(spell).remedy == :turn_up(:supply))
}

test "a chamber that's sensitive on its way to fog still counts its trails" {
  var afternoon = from_room_temperature(Controls { lid: 44, plate: -38, supply: 8, volts: 160 })
  run_until(edit afternoon, 10)
  expect advice_given(afternoon)
    == [(0, :faded, :turn_down(:lid)), (192, :sensitive, :nothing), (217, :foggy, :turn_down(:lid))]
  expect (afternoon.tally.trails, afternoon.tally.sensitive_seconds) == (19, 25)
}

type Meddling = turn(Knob, u8) | add_ice | wait_a_minute

test "meddling never changes the particles, and what's counted is what left a trail" (
  number: AfternoonNumber,
  start: Start,
  steps: List<Meddling>,
) {
  var meddled = Afternoon(number, start), untouched = Afternoon(number, :running)
  var trails_while_sensitive = 0
  for step in steps {
    match step {
      :turn(knob, amount) => meddled.turn(knob, knob.low + (knob.high - knob.low) * amount / 255)
      :add_ice => meddled.add_ice()
      :wait_a_minute => {
        for _ in 0..min(60, length - meddled.tally.seconds) {
          particles = meddled.run_a_second()
          expect particles == untouched.run_a_second()
          reading = meddled.reading()
          if reading.condition() != :sensitive { continue }
          trails_while_sensitive += particles.count(
            particle => condense(particle, reading) is not none
          )
        }
      }
    }
  }

  expect meddled.tally.trails == trails_while_sensitive
}

test "the likely range holds the true rate about 19 times in 20, though half the time was lost" {
  var hits = 0, uncorrected_hits = 0
  for number in 1..=400 {
    var afternoon = Afternoon(number, :running)
    run_until(edit afternoon, 20)
    estimate = afternoon.tally.estimate() else panic("a running chamber starts out sensitive")
    truth = true_rate(number) * 10
    if estimate.low <= truth <= estimate.high { hits += 1 }
    if estimate.uncorrected_rate > truth * 3 / 4 { uncorrected_hits += 1 }
  }

  expect 368 <= hits <= 394 and uncorrected_hits == 0
}
