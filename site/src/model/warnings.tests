import ./helpers { chamber_after, well_set }
import ./reading { Reading }

// Runs a working chamber until it fails, and returns the warning that was up two minutes before.
fn warning_before_failure(controls: Controls) -> Warning? {
  var chamber = chamber_after(20, Controls { ..well_set, supply: 5 })
  var warnings = List<Warning?>()
  while Reading(chamber, controls).condition() == :sensitive {
    warnings.push(warning(chamber, controls))
    chamber.run_a_second(controls)
  }

  expect warnings[0] is none
  warnings[warnings.size - 120]
}

test "drying, dripping and warming each come with two minutes' warning" {
  expect warning_before_failure(Controls { ..well_set, supply: 0 }) == :felt_drying
  expect warning_before_failure(Controls { ..well_set, supply: 10 }) == :felt_filling
  expect warning_before_failure(well_set) == :ice_low
}

test "the bottle's last drops are mentioned" {
  controls = Controls { ..well_set, supply: 15 }
  expect warning(chamber_after(41, controls), well_set) == :bottle_low
}

test "a warning goes once it's heeded, and a chamber in good order has none" {
  drying = chamber_after(20, Controls { ..well_set, supply: 1 })
  expect warning(drying, Controls { ..well_set, supply: 1 }) == :felt_drying
  expect warning(drying, well_set) is none

  filling = chamber_after(5, Controls { ..well_set, supply: 15 })
  expect warning(filling, Controls { ..well_set, supply: 15 }) == :felt_filling
  expect warning(filling, Controls { ..well_set, supply: 2 }) is none

  // The bottle has a milliliter left.
  expect warning(chamber_after(38, Controls { ..well_set, supply: 15 }), well_set) is none
}
