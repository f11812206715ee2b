// Why the chamber isn't showing trails. What the answer can be relied on for is in promises.stet.
//
// The air lags minutes behind the controls, so most causes are found from a forecast. A dripping
// felt and a wrong voltage can also be seen in the chamber as it is now.
//
// Several things may be wrong at once. Each `why_` function lists its order of blame, and names the
// first thing that it finds. Mending that one brings up the next.
import ./air
import ./alcohol { degree }
import ./beam { Beam }
import ./chamber { Chamber, gentle_volts }
import ./controls { Controls, Knob }
import ./felt { drip, vapor_at_felt, wet_enough }
import ./findings { Finding }
import ./forecast {
  Outlook, at_wettest, mildest_settings_are_clear, soaks_in_time, widest_settings_have_trails,
  will_felt_last,
}
import ./promises { is_fair, is_heading_for_fog, is_sound, is_worth_doing, owns_up_to_voltage }
import ./reading { Condition }

pub fn diagnose(chamber: Chamber, controls: Controls, condition: Condition) -> Finding {
  claim is_sound(result, chamber, controls, condition)
  claim if result.look == :faded and is_heading_for_fog(chamber, controls) {
    any cause: FogCause { result == cause.when_faded }
  }

  match condition {
    :sensitive => :working
    :foggy => why_foggy(chamber, controls)
    :patchy | :blank => why_faded(chamber, controls)
  }
}

// A blank or patchy chamber is put down to:
//
// 1. A field that's sweeping away trails which the beam could hold now.
// 2. A fog that's coming.
// 3. Trails that are on their way.
// 4. Whatever is going to keep the air too thin.
fn why_faded(chamber: Chamber, controls: Controls) -> Finding {
  claim result.look == :faded and is_fair(result, chamber, controls)
  claim is_worth_doing(result, chamber, controls) and owns_up_to_voltage(result, chamber, controls)

  if is_sweeping_trails(chamber, controls) { return :strong_field }
  if coming_fog(chamber, controls) is some(cause) { return cause.when_faded }
  if Outlook(chamber, controls).beam().has_trails() { return waiting_finding(chamber, controls) }
  why_thin(chamber, controls)
}

// It takes no forecast to see this, but a lower voltage is no help if the air is heading for fog.
fn is_sweeping_trails(chamber: Chamber, controls: Controls) -> Bool {
  controls.volts > gentle_volts
    and Beam(chamber.air, controls.volts).is_rich()
    and not Outlook(chamber, controls).beam().would_fog()
}

// Waiting is the advice, unless the felt needs a faster drip and can have one.
fn waiting_finding(chamber: Chamber, controls: Controls) -> Finding {
  can_drip_faster = chamber.in_bottle > 0 and controls.supply < Knob.supply.high
  if can_drip_faster and not will_felt_last(chamber, controls) { return :felt_wont_last }
  if chamber.plate > chamber.plate_goal(controls) + 2 * degree { :cooling } else { :settling }
}

// Air that's heading too thin for trails is put down to:
//
// 1. The field, since lowering the voltage is quick and uses nothing up.
// 2. The felt.
// 3. The ice.
// 4. The lid or the plate.
fn why_thin(chamber: Chamber, controls: Controls) -> Finding {
  is_felt_at_fault = blames_felt(chamber, controls)
  if blames_field(chamber, controls, is_felt_at_fault) { return :strong_field }
  if is_felt_at_fault { return felt_finding(chamber, controls) }
  if blames_ice(chamber, controls) { return ice_finding(chamber) }
  proof if controls.lid == 50 and controls.plate == -50 {
    widest_settings_have_trails(Outlook(chamber, controls).with_wet_felt().with_gentle_field())
  }

  if is_set_cold(controls) { :cool_lid } else { :warm_plate }
}

// A gentler field would give trails, or come close. If it would take a wet felt as well, the field
// is blamed only when there's ice enough and the felt can't be blamed alone.
fn blames_field(chamber: Chamber, controls: Controls, is_felt_at_fault: Bool) -> Bool {
  if controls.volts <= gentle_volts { return false }
  gentle = Outlook(chamber, controls).with_gentle_field()
  if gentle.beam().may_have_trails() { return true }
  if is_felt_at_fault or chamber.is_short_of_ice(controls) { return false }
  gentle.with_wet_felt().beam().has_trails()
}

// A wet felt would give trails. Settings that only just give them aren't to blame either, when
// there's ice enough and the drip couldn't keep the felt wet.
fn blames_felt(chamber: Chamber, controls: Controls) -> Bool {
  if chamber.in_felt >= wet_enough { return false }
  wet = Outlook(chamber, controls).with_wet_felt()
  beam = wet.beam()
  if beam.has_trails() { return true }
  beam.may_have_trails()
    and not chamber.is_short_of_ice(controls)
    and drip(controls.supply, chamber.in_bottle) < wet.flow()
}

// A plate that can't hold its setting is blamed on the ice, unless the lid would be too cool even
// with everything else put right.
fn blames_ice(chamber: Chamber, controls: Controls) -> Bool {
  if not chamber.is_short_of_ice(controls) { return false }

  // At these settings the advice would be a colder plate, which would do nothing without ice.
  if not is_set_cold(controls) { return true }
  restored = Outlook(chamber, controls).with_wet_felt().with_enough_ice(controls)
  restored.beam().may_have_trails() or restored.with_gentle_field().beam().has_trails()
}

fn felt_finding(chamber: Chamber, controls: Controls) -> Finding {
  if chamber.in_bottle == 0 { return :empty_bottle }
  if controls.supply == Knob.supply.high { return :soaking }
  if soaks_in_time(chamber, controls) { :soaking } else { :dry_felt }
}

fn ice_finding(chamber: Chamber) -> Finding {
  if chamber.cooler.spare_blocks > 0 { :low_ice } else { :no_ice }
}

// A fog is put down to:
//
// 1. A dripping felt.
// 2. Nothing, if it's only to be waited out.
// 3. Stray ions, if clean air wouldn't have it.
// 4. The lid or the plate.
fn why_foggy(chamber: Chamber, controls: Controls) -> Finding {
  claim result.look == :foggy and is_fair(result, chamber, controls)
  claim is_worth_doing(result, chamber, controls) and owns_up_to_voltage(result, chamber, controls)

  if chamber.is_dripping and drip(controls.supply, chamber.in_bottle) > 0 { return :dripping }
  beam = fog_to_mend(chamber, controls) else return :clearing
  proof if controls.lid == 5 and controls.plate == -5 {
    mildest_settings_are_clear(Outlook(chamber, controls))
    mildest_settings_are_clear(at_wettest(chamber, controls))
  }

  fog_cause(beam, controls).when_foggy
}

// The beam by which a fog is judged, or none if there's nothing better to do than wait.
fn fog_to_mend(chamber: Chamber, controls: Controls) -> Beam? {
  forecast = Outlook(chamber, controls).beam()
  if not forecast.is_clear() { return forecast }

  // The air is getting thinner, but more voltage would clear this fog without the wait.
  present = Beam(chamber.air, controls.volts)
  if present.would_fog() and present.blames_ions() { return present }
  wettest = at_wettest(chamber, controls).beam()
  if wettest.is_clear() { none } else { wettest }
}

// Why waiting would end in fog, if it would.
fn coming_fog(chamber: Chamber, controls: Controls) -> FogCause? {
  claim if result is none { not is_heading_for_fog(chamber, controls) }

  now = Outlook(chamber, controls)
  ahead = at_wettest(chamber, controls)
  proof if controls.lid == 5 and controls.plate == -5 { mildest_settings_are_clear(ahead) }
  proof air.more_vapor_settles_richer(
    now.plate,
    now.lid,
    vapor_at_felt(now.lid, now.in_felt),
    vapor_at_felt(now.lid, ahead.in_felt),
  )

  beam = ahead.beam()
  keeps_dripping = chamber.is_dripping and drip(controls.supply, chamber.in_bottle) > now.flow()
  if keeps_dripping and not beam.is_clear_in_spray() { return :spray }
  if beam.is_clear() { none } else { fog_cause(beam, controls) }
}

// A fog has the same causes whether it has come or is still on its way.
table FogCause | when_foggy: Finding | when_faded: Finding {
  spray        | :dripping           | :dripping_ahead
  ions         | :weak_field         | :weak_field_ahead
  lid          | :hot_lid            | :hot_lid_ahead
  plate        | :cold_plate         | :cold_plate_ahead
}

// What a fog in this beam is put down to, if there's no spray.
fn fog_cause(beam: Beam, controls: Controls) -> FogCause {
  // At the mildest settings only stray ions are blamed, so a blamed lid has room to be turned down.
  proved require controls.lid > 5 or controls.plate < -5 or beam.blames_ions()
  claim if result == :lid { controls.lid > 5 }

  if beam.blames_ions() { return :ions }
  if is_set_cold(controls) { :plate } else { :lid }
}

// Either the lid or the plate can change the gap between them. The advice is for the one that
// brings the two closer to lying evenly about freezing, where each has room to turn.
fn is_set_cold(controls: Controls) -> Bool { controls.lid + controls.plate < 0 }
