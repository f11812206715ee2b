import ./cooler { Cooler, block, gram }
import ./felt { felt_size }
import ./helpers { chamber_after, fresh_chamber, run_for, well_set }
import ./reading { Reading }

fn finding_in(chamber: Chamber, controls: Controls) -> Finding {
  diagnose(chamber, controls, Reading(chamber, controls).condition())
}

fn finding_after(minutes: Int, controls: Controls) -> Finding {
  finding_in(chamber_after(minutes, controls), controls)
}

test "one wrong setting is named" {
  expect finding_after(15, well_set) == :working
  expect finding_after(15, Controls { ..well_set, plate: -15 }) == :warm_plate
  expect finding_after(15, Controls { ..well_set, plate: -42 }) == :cold_plate
  expect finding_after(15, Controls { ..well_set, lid: 15, supply: 2 }) == :cool_lid
  expect finding_after(15, Controls { ..well_set, lid: 42, supply: 8 }) == :hot_lid
  expect finding_after(25, Controls { ..well_set, supply: 0 }) == :dry_felt
  expect finding_after(15, Controls { ..well_set, supply: 12 }) == :dripping
  expect finding_after(15, Controls { ..well_set, volts: 500 }) == :strong_field
  expect finding_after(15, Controls { ..well_set, volts: 0 }) == :weak_field
}

test "what has run out is named" {
  expect finding_after(65, well_set) == :low_ice

  var chamber = Chamber(felt_size / 2, Cooler(400 * gram, 0))
  run_for(edit chamber, well_set, 15)
  expect finding_in(chamber, well_set) == :no_ice

  chamber = chamber_after(43, Controls { ..well_set, supply: 15 })
  chamber.add_ice()
  run_for(edit chamber, well_set, 35)
  expect finding_in(chamber, well_set) == :empty_bottle
}

test "once the cause is put right, the advice is to wait" {
  expect finding_after(1, well_set) == :cooling
  expect finding_in(chamber_after(25, Controls { ..well_set, supply: 0 }), Controls {
    ..well_set,
    supply: 13,
  }) == :soaking

  expect finding_in(chamber_after(15, Controls { ..well_set, volts: 0 }), well_set) == :clearing
  expect finding_in(chamber_after(15, Controls { ..well_set, lid: 15, supply: 2 }), well_set)
    == :settling
}

// Does as the console says, by one notch, and fails if that can't be done.
fn follow(finding: Finding, edit chamber: Chamber, edit controls: Controls) {
  before = controls
  match finding.remedy {
    :turn_up(knob) => controls.turn(knob, controls.setting(knob) + knob.step)
    :turn_down(knob) => controls.turn(knob, controls.setting(knob) - knob.step)
    :add_ice => {
      expect chamber.cooler.can_add_block()
      chamber.add_ice()
      return
    }
    :wait | :nothing => return
  }

  expect controls != before
}

// The minutes for which the chamber is left alone first.
type Neglect = Int where 0 <= it <= 20

test "following the advice brings the trails back" (first: Controls, minutes: Neglect) {
  set_time_limit(120s)
  expect_recovery(first, minutes)
}

test "a drip that would take twenty minutes to wet the felt isn't waited for" {
  expect_recovery(Controls { lid: 39, plate: -5, supply: 0, volts: 243 }, 0)
  expect_recovery(Controls { lid: 48, plate: -5, supply: 0, volts: 0 }, 11)
}

test "the advice works all over the controls' ranges" {
  set_time_limit(120s)
  first = Controls {
    lid: 5 * each(1..=10),
    plate: -5 * each(1..=10),
    supply: each(0, 4, 9, 15),
    volts: each(0, 60, 160, 400, 600),
  }

  expect_recovery(first, each(0, 20))
}

fn expect_recovery(first: Controls, minutes: Neglect) {
  var chamber = fresh_chamber(), controls = first
  run_for(edit chamber, controls, minutes)
  var steady_seconds = 0
  for second in 0..30 * 60 {
    chamber.run_a_second(controls)
    if second % 5 != 0 { continue }
    finding = finding_in(chamber, controls)
    steady_seconds = if finding == :working { steady_seconds + 5 } else { 0 }
    if steady_seconds >= 60 { return }
    follow(finding, edit chamber, edit controls)
  }

  expect finding_in(chamber, controls) == :working
}

// Really waits for half an hour, and passes over any fog that has cleared after ten minutes. The
// console needn't foresee low ice or a felt that overfills, so neither is allowed to happen.
fn waiting_ends_in_fog(take chamber: Chamber, controls: Controls) -> Bool {
  was_dripping = chamber.is_dripping
  for second in 0..30 * 60 {
    is_eased = not was_dripping and chamber.in_felt > felt_size * 3 / 4
    chamber.add_ice()
    chamber.run_a_second(if is_eased { Controls { ..controls, supply: 0 } } else { controls })
    if second < 10 * 60 or second % 10 != 0 { continue }
    if Reading(chamber, controls).condition() == :foggy { return true }
  }

  false
}

fn expect_waiting_to_be_safe(chamber: Chamber, controls: Controls) {
  finding = finding_in(chamber, controls)
  if finding.look == :faded and finding.remedy == :wait {
    expect not waiting_ends_in_fog(chamber, controls)
  }
}

test "waiting never ends in fog when that's the advice" (
  first: Controls,
  minutes: Neglect,
  second: Controls,
) {
  set_time_limit(120s)
  expect_waiting_to_be_safe(chamber_after(minutes, first), second)
}

test "waiting is safe all over the controls' ranges, with a wet, drying, dry or dripping felt" {
  set_time_limit(120s)
  chamber = each(
    fresh_chamber(),
    chamber_after(8, Controls { ..well_set, supply: 0 }),
    chamber_after(25, Controls { ..well_set, supply: 0 }),
    chamber_after(10, Controls { lid: 10, plate: -10, supply: 9, volts: 160 }),
  )

  for lid in 20..=50 by 5 {
    for plate in -50..=-15 by 5 {
      for supply in [0, 3, 6, 10, 15] {
        for volts in [0, 20, 60, 160, 400] {
          expect_waiting_to_be_safe(chamber, Controls { lid, plate, supply, volts })
        }
      }
    }
  }
}
