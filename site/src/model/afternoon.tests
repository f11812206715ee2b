import ./alcohol { degree }
import ./chamber { thickest_haze }
import ./findings { Finding, Look, Remedy }
import ./helpers { well_set }
import ./logbook { Spell }
import ./mishaps { Mishap, scheduled }
import ./particles { true_rate }
import ./trails { condense }

fn run_to(edit afternoon: Afternoon, second: Int) {
  while afternoon.tally.seconds < second { _ = afternoon.run_a_second() }
}

fn run_until(edit afternoon: Afternoon, minute: Int) { run_to(edit afternoon, minute * 60) }

fn finding_of(spell: Spell) -> Finding {
  :finding(finding) = spell.cause else panic("only a drill has mishaps")
  finding
}

test "each start is as its description says" {
  expect Afternoon(1, :running).diagnosis()?.cause == :finding(:working)
  expect Afternoon(1, :warm).reading().condition() == :blank
  expect Afternoon(1, :foggy).reading().condition() == :foggy
}

test "left alone, a running chamber dries and then warms" {
  var afternoon = Afternoon(1, :running)
  run_until(edit afternoon, 120)
  expect afternoon.is_over()
  expect afternoon.logbook.spells.map(spell => (spell.start / 60, finding_of(spell)))
    == [(0, :working), (10, :dry_felt), (45, :low_ice)]
}

test "settings that only just work aren't blamed when the felt dries and the ice runs out" {
  var afternoon = Afternoon(1, :running)
  afternoon.turn(:lid, 28)
  afternoon.turn(:plate, -25)
  afternoon.turn(:supply, 4)
  run_until(edit afternoon, 20)
  expect afternoon.diagnosis()?.cause == :finding(:working)

  afternoon.turn(:supply, 0)
  run_until(edit afternoon, 120)
  expect afternoon.logbook.spells
      .filter(spell => spell.start > 20 * 60)
      .map(spell => finding_of(spell))
    == [:dry_felt, :low_ice]
}

test "with care, the alcohol and the ice last the whole afternoon" {
  var afternoon = Afternoon(1, :running)
  afternoon.turn(:supply, 4)
  for minute in 1..=120 {
    run_until(edit afternoon, minute)
    afternoon.add_ice()
  }

  expect afternoon.tally.sensitive_seconds == length
  expect afternoon.tally.trails == afternoon.arrived
}

fn from_room_temperature(controls: Controls) -> Afternoon {
  var afternoon = Afternoon(417, :warm)
  for knob in Knob.all { afternoon.turn(knob, controls.setting(knob)) }
  afternoon
}

// When each spell began, how it's logged, and what was advised.
fn advice_given(afternoon: Afternoon) -> List<(Int, Look, Remedy)> {
  afternoon.logbook.spells.map(spell => (spell.start, spell.look, finding_of(spell).remedy))
}

test "the time before a fog is logged as faded, under the advice that would have prevented it" {
  var afternoon = from_room_temperature(Controls { ..well_set, volts: 0 })
  run_until(edit afternoon, 10)
  expect advice_given(afternoon)
    == [(0, :faded, :turn_up(:voltage)), (292, :foggy, :turn_up(:voltage))]
  expect afternoon.diagnosis()?.cause == :finding(:weak_field)
}

test "turning the voltage up in time prevents the fog" {
  var afternoon = from_room_temperature(Controls { ..well_set, volts: 0 })
  run_until(edit afternoon, 3)
  afternoon.turn(:voltage, 160)
  run_until(edit afternoon, 10)
  expect advice_given(afternoon)
    == [(0, :faded, :turn_up(:voltage)), (180, :faded, :wait), (335, :sensitive, :nothing)]
  expect (afternoon.tally.trails, afternoon.tally.sensitive_seconds) == (180, 265)
}

test "good settings are waited for" {
  var afternoon = from_room_temperature(well_set)
  run_until(edit afternoon, 10)
  expect afternoon.logbook.spells.map(spell => (spell.start, finding_of(spell)))
    == [(0, :cooling), (142, :settling), (335, :working)]
}

test "settings aren't called good when the felt will dry before a trail can form" {
  var afternoon = from_room_temperature(Controls { lid: 35, plate: -22, supply: 1, volts: 160 })
  run_until(edit afternoon, 30)
  expect afternoon.tally.sensitive_seconds == 0
  expect afternoon.logbook.spells.all(spell => finding_of(spell).remedy == :turn_up(:supply))
}

test "a chamber that's sensitive on its way to fog still counts its trails" {
  var afternoon = from_room_temperature(Controls { lid: 44, plate: -38, supply: 8, volts: 160 })
  run_until(edit afternoon, 10)
  expect advice_given(afternoon)
    == [(0, :faded, :turn_down(:lid)), (192, :sensitive, :nothing), (217, :foggy, :turn_down(:lid))]
  expect (afternoon.tally.trails, afternoon.tally.sensitive_seconds) == (19, 25)
}

type Meddling = turn(Knob, u8) | add_ice | wait_a_minute

test "meddling never changes the particles, and what's counted is what left a trail" (
  number: AfternoonNumber,
  start: Start,
  steps: List<Meddling>,
) {
  var meddled = Afternoon(number, start), untouched = Afternoon(number, :running)
  var trails_while_sensitive = 0
  for step in steps {
    match step {
      :turn(knob, amount) => meddled.turn(knob, knob.low + (knob.high - knob.low) * amount / 255)
      :add_ice => meddled.add_ice()
      :wait_a_minute => {
        for _ in 0..min(60, length - meddled.tally.seconds) {
          particles = meddled.run_a_second().particles
          expect particles == untouched.run_a_second().particles
          reading = meddled.reading()
          if reading.condition() != :sensitive { continue }
          trails_while_sensitive += particles.count(
            particle => condense(particle, reading) is not none
          )
        }
      }
    }
  }

  expect meddled.tally.trails == trails_while_sensitive
}

test "the likely range holds the true rate about 19 times in 20, though half the time was lost" {
  var hits = 0, uncorrected_hits = 0
  for number in 1..=400 {
    var afternoon = Afternoon(number, :running)
    run_until(edit afternoon, 20)
    estimate = afternoon.tally.estimate() else panic("a running chamber starts out sensitive")
    truth = true_rate(number)
    if estimate.low <= truth <= estimate.high { hits += 1 }
    if estimate.uncorrected_rate > truth * 3 / 4 { uncorrected_hits += 1 }
  }

  expect 368 <= hits <= 394 and uncorrected_hits == 0
}

// The nth drill that begins with this kind of mishap, run with the supply at 4 until that strikes.
fn at_first_mishap(kind: MishapKind, nth: Int) -> Afternoon {
  numbers = List.filled_by(200, below => below + 1)
  number = numbers.filter(candidate => scheduled(candidate, 0).kind == kind)[nth]
  var afternoon = Afternoon(number, :running, is_drill: true)
  afternoon.turn(:supply, 4)
  run_to(edit afternoon, scheduled(number, 0).struck)
  afternoon
}

fn condition_after(edit afternoon: Afternoon, seconds: Int) -> Condition {
  run_to(edit afternoon, afternoon.tally.seconds + seconds)
  afternoon.reading().condition()
}

test "a lead that comes off fogs the chamber, and the fog is put down to it until the check" {
  var afternoon = at_first_mishap(:lead, each(0..25))
  struck = afternoon.tally.seconds
  expect condition_after(edit afternoon, 20) == :foggy
  expect condition_after(edit afternoon, 130) == :foggy
  expect afternoon.controls.volts == 160 and afternoon.chamber.stray_ions == thickest_haze
  expect afternoon.check(:heater)?.mended == 0 and afternoon.marks()?.score == 0
  expect afternoon.check(:lead)?.mended == 1 and afternoon.marks()?.score == 13
  expect condition_after(edit afternoon, 15) == :sensitive

  spells = afternoon.logbook.spells
  expect spells.map(spell => spell.cause)
    == [:finding(:working), :mishap(:lead), :finding(:clearing), :finding(:working)]
  expect spells[1].look == :foggy and spells[2].start == struck + 150
}

test "ice that slips fades the chamber, and the trails come back after the check" {
  var afternoon = at_first_mishap(:ice, each(0..25))
  expect condition_after(edit afternoon, 60) is :patchy | :blank
  expect condition_after(edit afternoon, 90) == :blank
  expect afternoon.ask()?.diagnosis.cause == :mishap(:ice)
  expect afternoon.check(:ice)?.mended == 1 and afternoon.marks()?.score == 13
  expect condition_after(edit afternoon, 150) == :sensitive
}

test "more ice doesn't mend ice that has slipped" {
  var afternoon = at_first_mishap(:ice, 0)
  run_until(edit afternoon, 25)
  afternoon.add_ice()
  run_until(edit afternoon, 29)
  expect afternoon.chamber.plate == -10 * degree
}

test "a heater that cuts out takes minutes to blank the chamber" {
  var afternoon = at_first_mishap(:heater, each(0..25))
  expect condition_after(edit afternoon, 180) == :sensitive
  expect afternoon.controls.lid == 30 and (afternoon.chamber.lid - 10 * degree).abs() < degree / 10
  expect afternoon.ask()?.diagnosis == Diagnosis { cause: :mishap(:heater), warning: none }
  expect condition_after(edit afternoon, 120) == :blank
}

test "a blocked tube keeps the bottle as full as it was" {
  var afternoon = at_first_mishap(:tube, each(0..25))
  in_bottle = afternoon.chamber.in_bottle
  expect condition_after(edit afternoon, 300) == :sensitive
  expect afternoon.chamber.in_bottle == in_bottle
  expect afternoon.check(:tube)?.mended == 1 and afternoon.marks()?.score == 15
}

test "there's nothing to check or ask in an ordinary afternoon, or after four" {
  var afternoon = Afternoon(417, :running, is_drill: each(false, true))
  if afternoon.is_drill() { run_until(edit afternoon, 120) }
  before = afternoon
  expect afternoon.check(:tube) is none and afternoon.ask() is none and afternoon == before
}

type Move = turn(Knob, u8) | add_ice | check(MishapKind) | ask | wait(u8) | wait_for_a_mishap

// This plays a drill the slow way, by keeping its own list of what stands, and turning an ordinary
// afternoon's controls by hand to match.
test "a drill goes as an ordinary afternoon would if its controls were turned to match the mishaps" (
  number: AfternoonNumber,
  start: Start,
  moves: List<Move>,
) {
  set_time_limit(120s)
  var drilled = Afternoon(number, start, is_drill: true), twin = Afternoon(number, start)
  var coming = Drill(number).mishaps, standing = List<Mishap>(), sum = 0
  for move in moves {
    now = twin.tally.seconds
    if now == length { break }
    var until = now
    match move {
      :turn(knob, amount) => drilled.turn(knob, knob.low + (knob.high - knob.low) * amount / 255)
      :add_ice => {
        drilled.add_ice()
        twin.add_ice()
      }
      :check(kind) => {
        found = standing.filter(mishap => mishap.kind == kind)
        standing.retain(mishap => mishap.kind != kind)
        sum += if found.is_empty() {
          -5
        } else {
          found.sum(mishap => max(20 - (now - mishap.struck) / 60, 5))
        }

        expect drilled.check(kind)?.mended == found.size
      }
      :ask => {
        sum -= 5
        for knob in Knob.all { twin.turn(knob, drilled.controls.setting(knob)) }
        named =
          standing.first().map(mishap => Diagnosis { cause: :mishap(mishap.kind), warning: none })
        expect drilled.ask()?.diagnosis == if named is none { twin.diagnosis() } else { named }
      }
      :wait(seconds) => until = min(now + seconds, length)
      :wait_for_a_mishap => until = coming.first()?.struck else now
    }

    for second in now..until {
      for knob in Knob.all { twin.turn(knob, drilled.controls.setting(knob)) }
      for mishap in standing {
        match mishap.kind {
          :heater => if twin.controls.lid > 10 { twin.turn(:lid, 10) }
          :ice => if twin.controls.plate < -10 { twin.turn(:plate, -10) }
          :tube => twin.turn(:supply, 0)
          :lead => twin.turn(:voltage, 0)
        }
      }

      expect drilled.run_a_second() == twin.run_a_second()
      expect drilled.chamber == twin.chamber and drilled.tally == twin.tally
      usual = twin.logbook.spells[twin.logbook.spells.size - 1]
      blamed = if usual.look == :sensitive { none } else { standing.first()?.kind }
      expect drilled.logbook.spells.last()?.look == usual.look
      expect drilled.logbook.spells.last()?.cause
        == (blamed.map(kind => Cause.mishap(kind)) else usual.cause)
      if coming.first()?.struck == second + 1 { standing.push(coming.remove(0)) }
    }

    expect drilled.marks()?.score == max(sum, 0)
  }
}
