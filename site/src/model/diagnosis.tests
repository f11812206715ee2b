import ./cooler { Cooler, block, gram }
import ./felt { felt_size }
import ./helpers { chamber_after, fresh_chamber, run_for, well_set }
import ./reading { Reading }
import ./space { beam_end, beam_start }
import ./starts { first_chamber, first_controls }

fn finding_in(chamber: Chamber, controls: Controls) -> Finding {
  diagnose(chamber, controls, Reading(chamber, controls).condition())
}

fn finding_after(minutes: Int, controls: Controls) -> Finding {
  finding_in(chamber_after(minutes, controls), controls)
}

test "one wrong setting is named" {
  expect finding_after(15, well_set) == :working
  expect finding_after(15, Controls { ..well_set, plate: -15 }) == :warm_plate
  expect finding_after(15, Controls { ..well_set, plate: -42 }) == :cold_plate
  expect finding_after(15, Controls { ..well_set, lid: 15, supply: 2 }) == :cool_lid
  expect finding_after(15, Controls { ..well_set, lid: 42, supply: 8 }) == :hot_lid
  expect finding_after(25, Controls { ..well_set, supply: 0 }) == :dry_felt
  expect finding_after(15, Controls { ..well_set, supply: 12 }) == :dripping
  expect finding_after(15, Controls { ..well_set, volts: 500 }) == :strong_field
  expect finding_after(15, Controls { ..well_set, volts: 0 }) == :weak_field
}

// Its bottle has been emptied at full supply, and its felt has since dried.
fn drained_chamber() -> Chamber {
  var chamber = chamber_after(43, Controls { ..well_set, supply: 15 })
  chamber.add_ice()
  run_for(edit chamber, well_set, 35)
  chamber
}

test "what has run out is named" {
  expect finding_after(65, well_set) == :low_ice

  var chamber = Chamber(felt_size / 2, Cooler(400 * gram, 0))
  run_for(edit chamber, well_set, 15)
  expect finding_in(chamber, well_set) == :no_ice

  expect finding_in(drained_chamber(), well_set) == :empty_bottle
}

test "the plate isn't to be turned down when the ice has gone" {
  controls = Controls { ..well_set, plate: -20 }
  chamber = chamber_after(120, controls)
  expect chamber.cooler.ice == 0 and finding_in(chamber, controls) == :low_ice
}

test "the supply isn't to be turned down when the bottle is empty" {
  var chamber = chamber_after(42, Controls { lid: 30, plate: -30, supply: 15, volts: 160 })
  controls = Controls { lid: 15, plate: -38, supply: 15, volts: 160 }
  chamber.add_ice()
  run_for(edit chamber, controls, 1)
  expect chamber.in_bottle == 0 and chamber.is_dripping
  expect finding_in(chamber, controls) == :clearing
}

// Runs a second with the supply on full or off, whichever keeps the felt wet without filling it.
fn run_with_wet_felt(edit chamber: Chamber, controls: Controls) {
  is_wet = chamber.in_felt > felt_size * 3 / 4
  chamber.run_a_second(Controls { ..controls, supply: if is_wet { 0 } else { 15 } })
}

test "at any settings that work, fading is put down to the felt if it dries, or the ice if it goes" {
  set_time_limit(120s)
  controls = Controls { lid: each(5..=50), plate: each(-50..=-5), supply: 0, volts: 160 }
  cause = each(Finding.dry_felt, Finding.low_ice)
  var chamber = Chamber(felt_size * 3 / 4, Cooler(900 * gram, 9))
  for _ in 0..15 * 60 { run_with_wet_felt(edit chamber, controls) }
  if finding_in(chamber, controls) != :working { return }

  var faded_seconds = 0
  while faded_seconds < 5 * 60 {
    if cause == :dry_felt {
      chamber.add_ice()
      chamber.run_a_second(controls)
    } else {
      run_with_wet_felt(edit chamber, controls)
    }

    if Reading(chamber, controls).condition() is :sensitive | :foggy { continue }
    expect finding_in(chamber, controls) == cause
    faded_seconds += 1
  }
}

test "at any settings that work, whatever a wrong voltage does is put down to the voltage" {
  set_time_limit(120s)
  controls = Controls {
    lid: each(5..=50),
    plate: each(-50..=-15),
    supply: each(1, 3, 5, 8),
    volts: 160,
  }

  var working = first_chamber(:running)
  run_for(edit working, controls, 15)
  var untouched = copy working
  for _ in 0..=15 {
    if finding_in(untouched, controls) != :working { return }
    run_for(edit untouched, controls, 1)
  }

  for volts in [0, 40, 100, 240, 400, 600] {
    wrong = Controls { ..controls, volts }
    cause: Finding = if volts < 160 { :weak_field } else { :strong_field }
    var chamber = copy working
    for _ in 0..10 {
      finding = finding_in(chamber, wrong)
      if finding != :working { expect finding == cause }
      run_for(edit chamber, wrong, 1)
    }
  }
}

test "a close call goes against the voltage, unless that's from 120 to 200 V" {
  warm = fresh_chamber()

  // The beam is heading for 7.61 times saturation at the first, and a little over 4 at the second.
  rich = Controls { ..well_set, lid: 28, plate: -34 }
  thin = Controls { ..well_set, lid: 26, plate: -26 }
  expect finding_in(warm, Controls { ..rich, volts: 100 }) == :weak_field_ahead
  expect finding_in(warm, Controls { ..rich, volts: 120 }) == :cold_plate_ahead
  expect finding_in(warm, Controls { ..thin, volts: 220 }) == :strong_field
  expect finding_in(warm, Controls { ..thin, volts: 200 }) == :warm_plate
}

test "a lid or a plate that no voltage could make up for is blamed at any voltage" {
  volts = each(0, 100, 600)
  expect finding_after(15, Controls { ..well_set, plate: -42, volts }) == :cold_plate
  expect finding_after(15, Controls { lid: 42, plate: -30, supply: 8, volts }) == :hot_lid
  expect finding_after(15, Controls { ..well_set, plate: -15, volts }) == :warm_plate
  expect finding_after(15, Controls { lid: 15, plate: -30, supply: 2, volts }) == :cool_lid
}

test "once the cause is put right, the advice is to wait" {
  expect finding_after(1, well_set) == :cooling
  expect finding_in(chamber_after(25, Controls { ..well_set, supply: 0 }), Controls {
    ..well_set,
    supply: 13,
  }) == :soaking

  expect finding_in(chamber_after(15, Controls { ..well_set, volts: 0 }), well_set) == :clearing
  expect finding_in(chamber_after(15, Controls { ..well_set, lid: 15, supply: 2 }), well_set)
    == :settling
}

test "the cause of a fog is named before it comes" {
  warm = fresh_chamber()
  expect finding_in(warm, Controls { ..well_set, volts: 0 }) == :weak_field_ahead
  expect finding_in(warm, Controls { ..well_set, lid: 42, supply: 8 }) == :hot_lid_ahead
  expect finding_in(warm, Controls { ..well_set, plate: -42 }) == :cold_plate_ahead

  // A gentler field would let trails form, but only until the fog came.
  expect finding_in(warm, Controls { ..well_set, plate: -35, volts: 600 }) == :cold_plate_ahead
}

test "a felt that's dripping already is named, until the supply is less than evaporates" {
  chamber = chamber_after(10, Controls { lid: 10, plate: -10, supply: 9, volts: 160 })

  // At these settings, 4.1 mL/h evaporates.
  expect finding_in(chamber, Controls { ..well_set, supply: 5 }) == :dripping_ahead
  expect finding_in(chamber, Controls { ..well_set, supply: 4 }) == :cooling
}

test "a dry felt brings fog only if the drip will make it wet enough to" {
  dry = chamber_after(25, Controls { ..well_set, supply: 0 })
  expect finding_in(dry, Controls { ..well_set, supply: 1, volts: 0 }) == :dry_felt
  expect finding_in(dry, Controls { ..well_set, supply: 3, volts: 0 }) == :weak_field_ahead
  expect finding_in(dry, Controls { ..well_set, lid: 42, supply: 4 }) == :dry_felt
  expect finding_in(dry, Controls { ..well_set, lid: 42, supply: 8 }) == :hot_lid_ahead

  expect finding_in(drained_chamber(), Controls { ..well_set, supply: 15, volts: 0 })
    == :empty_bottle
}

test "a lid that's turned down wets the felt from the air, and that fog is foreseen too" {
  chamber = chamber_after(3, Controls { lid: 38, plate: -5, supply: 0, volts: 160 })
  controls = Controls { lid: 10, plate: -46, supply: 0, volts: 40 }
  expect Outlook(chamber, controls).beam().is_clear() and waiting_ends_in_fog(chamber, controls)
  expect not waiting_ends_in_fog(chamber, Controls { ..controls, volts: 160 })
  expect finding_in(chamber, controls) == :weak_field_ahead
}

test "a fog that will clear by itself doesn't make the settings wrong" {
  var chamber = chamber_after(2, Controls { lid: 40, plate: -5, supply: 7, volts: 0 })
  controls = Controls { lid: 11, plate: -45, supply: 0, volts: 192 }
  expect finding_in(chamber, controls) == :cooling
  run_for(edit chamber, controls, 10)
  expect finding_in(chamber, controls) == :clearing
  run_for(edit chamber, controls, 1)
  expect finding_in(chamber, controls) == :working
}

test "a fog isn't said to be clearing when the felt is getting wet enough to keep it" {
  chamber = chamber_after(20, Controls { lid: 44, plate: -40, supply: 4, volts: 160 })
  controls = Controls { lid: 12, plate: -45, supply: 2, volts: 160 }
  expect Outlook(chamber, controls).beam().is_clear() and waiting_ends_in_fog(chamber, controls)
  expect finding_in(chamber, controls) == :cold_plate
}

// Does as the console says, by one notch, and fails if that can't be done.
fn follow(finding: Finding, edit chamber: Chamber, edit controls: Controls) {
  before = controls
  match finding.remedy {
    :turn_up(knob) => controls.turn(knob, controls.setting(knob) + knob.step)
    :turn_down(knob) => controls.turn(knob, controls.setting(knob) - knob.step)
    :add_ice => {
      expect chamber.cooler.can_add_block()
      chamber.add_ice()
      return
    }
    :wait | :nothing => return
  }

  expect controls != before
}

// The minutes for which the chamber is left alone first.
type Neglect = Int where 0 <= it <= 20

test "following the advice brings the trails back" (first: Controls, minutes: Neglect) {
  set_time_limit(120s)
  expect_recovery(first, minutes)
}

test "a drip that would take twenty minutes to wet the felt isn't waited for" {
  expect_recovery(Controls { lid: 39, plate: -5, supply: 0, volts: 243 }, 0)
  expect_recovery(Controls { lid: 48, plate: -5, supply: 0, volts: 0 }, 11)
}

test "the advice works all over the controls' ranges" {
  set_time_limit(120s)
  first = Controls {
    lid: 5 * each(1..=10),
    plate: -5 * each(1..=10),
    supply: each(0, 4, 9, 15),
    volts: each(0, 60, 160, 400, 600),
  }

  expect_recovery(first, each(0, 20))
}

test "following the advice from room temperature finds trails without meeting a fog" {
  var chamber = first_chamber(:warm), controls = first_controls(:warm)
  for _ in 0..10 * 60 {
    finding = finding_in(chamber, controls)
    if finding == :working { break }
    expect finding.look == :faded
    follow(finding, edit chamber, edit controls)
    chamber.run_a_second(controls)
  }

  expect finding_in(chamber, controls) == :working
}

fn expect_recovery(first: Controls, minutes: Neglect) {
  var chamber = fresh_chamber(), controls = first
  run_for(edit chamber, controls, minutes)
  var steady_seconds = 0
  for second in 0..30 * 60 {
    chamber.run_a_second(controls)
    if second % 5 != 0 { continue }
    finding = finding_in(chamber, controls)
    steady_seconds = if finding == :working { steady_seconds + 5 } else { 0 }
    if steady_seconds >= 60 { return }
    follow(finding, edit chamber, edit controls)
  }

  expect finding_in(chamber, controls) == :working
}

// Really waits for half an hour, and returns the chamber's condition at every tenth second. The
// console needn't foresee low ice or a felt that overfills, so neither is allowed to happen.
fn wait_and_see(take chamber: Chamber, controls: Controls) -> List<Condition> {
  was_dripping = chamber.is_dripping
  var conditions = List<Condition>()
  for second in 0..30 * 60 {
    is_eased = not was_dripping and chamber.in_felt > felt_size * 3 / 4
    chamber.add_ice()
    chamber.run_a_second(if is_eased { Controls { ..controls, supply: 0 } } else { controls })
    if second % 10 == 0 { conditions.push(Reading(chamber, controls).condition()) }
  }

  conditions
}

// This passes over any fog that has cleared after fifteen minutes, by when the air has settled.
fn waiting_ends_in_fog(chamber: Chamber, controls: Controls) -> Bool {
  wait_and_see(chamber, controls)[15 * 6..].has(:foggy)
}

fn expect_waiting_to_work(chamber: Chamber, controls: Controls) {
  finding = finding_in(chamber, controls)
  if finding.remedy != :wait { return }
  expect not waiting_ends_in_fog(chamber, controls)
  if finding.look == :faded { expect wait_and_see(chamber, controls).has(:sensitive) }
}

test "when waiting is the advice, it brings a faded chamber's trails, and never ends in fog" (
  first: Controls,
  minutes: Neglect,
  second: Controls,
) {
  set_time_limit(120s)
  expect_waiting_to_work(chamber_after(minutes, first), second)
}

test "a felt that the air will drain, and the drip take half an hour to refill, isn't waited for" {
  controls = Controls { lid: 45, plate: -15, supply: 9, volts: 160 }
  expect not wait_and_see(fresh_chamber(), controls).has(:sensitive)
  expect finding_in(fresh_chamber(), controls) == :felt_wont_last
}

test "waiting works all over the controls' ranges, with any felt, in a fog or out of one" {
  set_time_limit(120s)
  chamber = each(
    fresh_chamber(),
    chamber_after(8, Controls { ..well_set, supply: 0 }),
    chamber_after(25, Controls { ..well_set, supply: 0 }),
    chamber_after(10, Controls { lid: 10, plate: -10, supply: 9, volts: 160 }),
    chamber_after(3, Controls { lid: 38, plate: -5, supply: 0, volts: 160 }),
    chamber_after(10, Controls { ..well_set, volts: 0 }),
    chamber_after(20, Controls { lid: 40, plate: -45, supply: 3, volts: 160 }),
    chamber_after(15, Controls { ..well_set, supply: 12 }),
  )

  for lid in 10..=50 by 5 {
    for plate in -50..=-15 by 5 {
      for supply in [0, 3, 6, 10, 15] {
        for volts in [0, 20, 60, 160, 400] {
          expect_waiting_to_work(chamber, Controls { lid, plate, supply, volts })
        }
      }
    }
  }
}

test "with a felt that stays wet, fog is foretold only when the beam gets to it or very near" {
  controls = Controls {
    lid: 5 * each(1..=9),
    plate: -5 * each(1..=10),
    supply: 15,
    volts: each(0, 20, 60, 160, 600),
  }

  var chamber = fresh_chamber()
  finding = finding_in(chamber, controls)
  for _ in 0..20 * 60 { run_with_wet_felt(edit chamber, controls) }
  reading = Reading(chamber, controls)
  richest = reading.saturations[beam_start..beam_end].max() else panic("the beam has layers")
  is_foretold = FogCause.all.any(cause => cause.when_faded == finding)
  expect if is_foretold { richest >= reading.fog_point - 15 } else { richest < reading.fog_point }
}
