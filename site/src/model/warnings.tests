import ./cooler { Cooler, tray_size }
import ./helpers { chamber_after, run_for, well_set }
import ./reading { Reading }
import ./starts { first_chamber, first_controls }

// Runs a working chamber until it fails, and returns the warning that was up two minutes before.
fn warning_before_failure(controls: Controls) -> Warning? {
  var chamber = chamber_after(20, Controls { ..well_set, supply: 5 })
  var warnings = List<Warning?>()
  while Reading(chamber, controls).condition() == :sensitive {
    warnings.push(warning(chamber, controls))
    chamber.run_a_second(controls)
  }

  expect warnings[0] is none
  warnings[warnings.size - 120]
}

test "drying, dripping and warming each come with two minutes' warning" {
  expect warning_before_failure(Controls { ..well_set, supply: 0 }) == :felt_emptying
  expect warning_before_failure(Controls { ..well_set, supply: 10 }) == :felt_filling
  expect warning_before_failure(well_set) == :ice_low
}

test "the bottle's last drops are mentioned" {
  controls = Controls { ..well_set, supply: 15 }
  expect warning(chamber_after(41, controls), well_set) == :bottle_low
}

test "a warning goes once it's heeded, and a chamber in good order has none" {
  emptying = chamber_after(20, Controls { ..well_set, supply: 1 })
  expect warning(emptying, Controls { ..well_set, supply: 1 }) == :felt_emptying
  expect warning(emptying, well_set) is none

  filling = chamber_after(5, Controls { ..well_set, supply: 15 })
  expect warning(filling, Controls { ..well_set, supply: 15 }) == :felt_filling
  expect warning(filling, Controls { ..well_set, supply: 2 }) is none

  // The bottle has a milliliter left.
  expect warning(chamber_after(38, Controls { ..well_set, supply: 15 }), well_set) is none
}

// The running chamber as it is at 2:05, if nothing has been touched.
fn emptying_chamber() -> Chamber {
  var chamber = first_chamber(:running)
  run_for(edit chamber, first_controls(:running), 5)
  chamber
}

test "left alone, the felt is said to be losing alcohol from 2:05 until the trails fade at 2:10:30" {
  controls = first_controls(:running)
  var chamber = emptying_chamber()
  for _ in 0..5 * 60 + 30 {
    expect Reading(chamber, controls).condition() == :sensitive
    expect warning(chamber, controls) == :felt_emptying
    chamber.run_a_second(controls)
  }

  expect Reading(chamber, controls).condition() == :patchy
}

test "a felt that's wetted by turning the lid down isn't said to be losing alcohol" {
  controls = Controls { lid: 20, plate: -36, supply: 1, volts: 160 }
  var chamber = emptying_chamber()
  for second in 1..=3 * 60 {
    chamber.run_a_second(controls)
    if second >= 10 { expect warning(chamber, controls) != :felt_emptying }
  }
}

test "a felt that's drained by turning the lid up isn't said to be filling" {
  var chamber = chamber_after(18, Controls { lid: 25, plate: -30, supply: 5, volts: 160 })
  controls = Controls { ..well_set, supply: 5 }
  expect warning(chamber, controls) == :felt_filling
  run_for(edit chamber, controls, 1)
  expect chamber.evaporated * 3600 > 5 * milliliter and chamber.in_felt > felt_size * 4 / 5
  expect warning(chamber, controls) is none
  run_for(edit chamber, controls, 3)
  expect warning(chamber, controls) == :felt_filling
}

test "a felt that's filling is warned of until the bottle's very last drop" {
  controls = Controls { lid: 40, plate: -15, supply: 8, volts: 160 }
  var chamber = Chamber(felt_size / 4, Cooler(tray_size, 9))
  while chamber.in_bottle > drip(controls.supply, bottle_size) {
    chamber.add_ice()
    chamber.run_a_second(controls)
  }

  expect chamber.in_bottle > 0 and warning(chamber, controls) == :felt_filling
}

// The tray is kept filled, since a low one would hide the other warnings. A chamber is no longer
// steady once its bottle is empty, or once a dripping felt has fogged it.
test "in a settled chamber, no warning that has gone comes back, all over the controls' ranges" {
  set_time_limit(120s)
  controls = Controls {
    lid: 5 * each(1..=10),
    plate: -5 * each(1..=10),
    supply: each(0, 1, 2, 3, 5, 8),
    volts: 160,
  }

  var chamber = Chamber(felt_size * each(1, 3) / 4, Cooler(tray_size, 9))
  run_for(edit chamber, controls, 15)
  var shown: List<Warning?> = [warning(chamber, controls)]
  for _ in 0..105 * 60 {
    chamber.add_ice()
    chamber.run_a_second(controls)
    is_sprayed = chamber.spray > 0 and Reading(chamber, controls).condition() == :foggy
    if chamber.in_bottle == 0 or is_sprayed { break }
    now = warning(chamber, controls)
    if now == shown[shown.size - 1] { continue }
    expect now is none or not shown.has(now)
    shown.push(now)
  }
}
