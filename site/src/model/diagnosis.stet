// Why the chamber isn't showing trails.
//
// The air lags minutes behind the controls, so a cause is found by asking where the air is heading,
// and where it would head if one thing were put right.
import ./air
import ./alcohol { degree }
import ./beam { Beam }
import ./chamber { Chamber, gentle_volts }
import ./controls { Controls, Knob }
import ./felt { drip, vapor_at_felt, wet_enough }
import ./findings { Finding }
import ./forecast {
  Outlook, at_wettest, dries_too_soon, mildest_settings_are_clear, soaks_in_time,
  widest_settings_have_trails,
}
import ./promises { is_fair, is_heading_for_fog, is_sound, is_worth_doing, owns_up_to_voltage }
import ./reading { Condition }

pub fn diagnose(chamber: Chamber, controls: Controls, condition: Condition) -> Finding {
  claim is_sound(result, chamber, controls, condition)
  claim if result.look == :faded and is_heading_for_fog(chamber, controls) {
    any cause: FogCause { result == cause.when_faded }
  }

  match condition {
    :sensitive => :working
    :foggy => why_foggy(chamber, controls)
    :patchy | :blank => why_faded(chamber, controls)
  }
}

// A fog has the same causes whether it has come or is still on its way.
table FogCause | when_foggy: Finding | when_faded: Finding {
  spray        | :dripping           | :dripping_ahead
  ions         | :weak_field         | :weak_field_ahead
  lid          | :hot_lid            | :hot_lid_ahead
  plate        | :cold_plate         | :cold_plate_ahead
}

fn fog_cause(outlook: Outlook, controls: Controls) -> FogCause? {
  proved require outlook.lid == controls.lid * degree and outlook.plate >= controls.plate * degree
  claim if result == :lid { controls.lid > 5 }

  proof if controls.lid == 5 and controls.plate == -5 { mildest_settings_are_clear(outlook) }
  beam = outlook.beam()
  if beam.is_clear() { return none }
  if beam.blames_ions() { return :ions }
  if is_set_cold(controls) { :plate } else { :lid }
}

// Why waiting would end in fog, if it would.
fn coming_fog(chamber: Chamber, controls: Controls) -> FogCause? {
  claim if result is none { not is_heading_for_fog(chamber, controls) }

  now = Outlook(chamber, controls)
  ahead = at_wettest(chamber, controls)
  proof air.more_vapor_settles_richer(
    now.plate,
    now.lid,
    vapor_at_felt(now.lid, now.in_felt),
    vapor_at_felt(now.lid, ahead.in_felt),
  )

  keeps_dripping = chamber.is_dripping and drip(controls.supply, chamber.in_bottle) > now.flow()
  if keeps_dripping and not ahead.beam().is_clear_in_spray() { return :spray }
  fog_cause(ahead, controls)
}

fn why_faded(chamber: Chamber, controls: Controls) -> Finding {
  claim result.look == :faded and is_fair(result, chamber, controls)
  claim is_worth_doing(result, chamber, controls) and owns_up_to_voltage(result, chamber, controls)

  now = Outlook(chamber, controls)
  is_field_strong = now.volts > gentle_volts

  // It takes no forecast to see that the field is sweeping away trails that the beam could hold.
  is_rich = Beam(chamber.air, now.volts).is_rich()
  if is_field_strong and is_rich and not now.beam().would_fog() { return :strong_field }
  if coming_fog(chamber, controls) is some(cause) { return cause.when_faded }
  if now.beam().has_trails() {
    can_drip_faster = chamber.in_bottle > 0 and controls.supply < Knob.supply.high
    if can_drip_faster and dries_too_soon(chamber, controls) { return :drying_felt }
    return if chamber.plate > now.plate + 2 * degree { :cooling } else { :settling }
  }

  wet = Outlook { ..now, in_felt: max(now.in_felt, wet_enough) }
  iced = Outlook { ..now, plate: controls.plate * degree }
  gentle = Outlook { ..now, volts: min(now.volts, gentle_volts) }

  // The voltage comes first, even in a close call, since lowering it is quick and uses nothing up.
  if is_field_strong and gentle.beam().may_have_trails() { return :strong_field }
  if wet.beam().has_trails() { return felt_finding(chamber, controls) }
  if iced.beam().has_trails() { return ice_finding(chamber) }

  // Settings that only just give trails aren't to blame when the ice or the felt has run low.
  restored = Outlook { ..wet, plate: iced.plate }
  if restored.beam().may_have_trails() {
    if iced != now { return ice_finding(chamber) }
    is_drip_short = drip(controls.supply, chamber.in_bottle) < wet.flow()
    if wet != now and is_drip_short { return felt_finding(chamber, controls) }
  }

  mended = Outlook { ..restored, volts: gentle.volts }
  proof if controls.lid == 50 and controls.plate == -50 { widest_settings_have_trails(mended) }
  if not mended.beam().has_trails() {
    if is_set_cold(controls) { return :cool_lid }

    // A colder setting does nothing for a plate that can't hold the one it has.
    return if iced != now { ice_finding(chamber) } else { :warm_plate }
  }

  // Several things are wrong, and mending one will bring up the next.
  if iced != now { ice_finding(chamber) } else { :strong_field }
}

fn felt_finding(chamber: Chamber, controls: Controls) -> Finding {
  if chamber.in_bottle == 0 { return :empty_bottle }
  if controls.supply == Knob.supply.high { return :soaking }
  if soaks_in_time(chamber, controls) { :soaking } else { :dry_felt }
}

fn ice_finding(chamber: Chamber) -> Finding {
  if chamber.cooler.spare_blocks > 0 { :low_ice } else { :no_ice }
}

fn why_foggy(chamber: Chamber, controls: Controls) -> Finding {
  claim result.look == :foggy and is_fair(result, chamber, controls)
  claim is_worth_doing(result, chamber, controls) and owns_up_to_voltage(result, chamber, controls)

  if chamber.is_dripping and drip(controls.supply, chamber.in_bottle) > 0 { return :dripping }
  now = Outlook(chamber, controls)
  if fog_cause(now, controls) is some(cause) { return cause.when_foggy }

  // The air is getting thinner, but more voltage would clear this fog without the wait.
  beam = Beam(chamber.air, now.volts)
  if beam.would_fog() and beam.blames_ions() { return :weak_field }
  coming_fog(chamber, controls)?.when_foggy else :clearing
}

// Either the lid or the plate can change the gap between them. The advice is for the one that
// brings the two closer to lying evenly about freezing, where each has room to turn.
fn is_set_cold(controls: Controls) -> Bool { controls.lid + controls.plate < 0 }
