// Why the chamber isn't showing trails.
//
// The air lags minutes behind the controls, so a cause is found by asking where the air is heading,
// and where it would head if one thing were put right.
import ./air { Air, settled_flow }
import ./alcohol { Temperature, degree }
import ./chamber { Chamber, clean_fog_point, gentle_volts, ions_left_by, trail_point }
import ./controls { Controls, Knob }
import ./felt { InFelt, drip, felt_size, vapor_at_felt, wet_enough }
import ./findings { Finding }
import ./reading { Condition }
import ./space { beam_end, beam_start }

// The air creeps toward where it's heading, so a forecast has to clear a limit by this much
// saturation before it's worth waiting for.
const margin = 12

// A drip that would take more than about this many seconds to wet the felt is too slow.
const patience = 180

// From here up, more voltage does little to clear the air.
const ample_volts = 120

pub fn diagnose(chamber: Chamber, controls: Controls, condition: Condition) -> Finding {
  claim (result.look == :sensitive) == (condition == :sensitive)
  claim (result.look == :foggy) == (condition == :foggy)
  claim is_fair(result, chamber, controls)
  claim if result.remedy == :wait { not is_heading_for_fog(chamber, controls) }

  match condition {
    :sensitive => :working
    :foggy => why_foggy(chamber, controls)
    :patchy | :blank => why_faded(chamber, controls)
  }
}

// The club is never sent after a felt, a tray or a voltage that's in good order.
spec fn is_fair(finding: Finding, chamber: Chamber, controls: Controls) -> Bool {
  is_plate_held = chamber.cooler.reach() <= controls.plate * degree
  match finding {
    :dry_felt => chamber.in_felt < wet_enough and chamber.in_bottle > 0 and controls.supply < 15
    :empty_bottle => chamber.in_felt < wet_enough and chamber.in_bottle == 0
    :dripping => chamber.is_dripping and controls.supply > 0
    :low_ice => not is_plate_held and chamber.cooler.can_add_block()
    :no_ice => not is_plate_held and chamber.cooler.spare_blocks == 0
    :strong_field => controls.volts > gentle_volts
    :weak_field => controls.volts < ample_volts
    else => true
  }
}

// Some of the beam will be fog once the air has settled, even if the felt gets no wetter.
spec fn is_heading_for_fog(chamber: Chamber, controls: Controls) -> Bool {
  lid = controls.lid * degree
  air = Air.settled(chamber.plate_goal(controls), lid, vapor_at_felt(lid, chamber.in_felt))
  fog_point = clean_fog_point - ions_left_by(controls.volts)
  any layer in beam_start..beam_end { air.saturation(layer) >= fog_point }
}

// The things that decide where the air is heading.
data Outlook { plate: Temperature, lid: Temperature, in_felt: InFelt, volts: Size }

fn Outlook.new(chamber: Chamber, controls: Controls) -> Outlook {
  Outlook {
    plate: chamber.plate_goal(controls),
    lid: controls.lid * degree,
    in_felt: chamber.in_felt,
    volts: controls.volts,
  }
}

fn Outlook.beam(self) -> List<Int> {
  air = Air.settled(@plate, @lid, vapor_at_felt(@lid, @in_felt))
  List.filled_by(beam_end - beam_start, index => air.saturation(beam_start + index))
}

fn Outlook.has_trails(self) -> Bool {
  needed = trail_point(@volts) + margin
  @beam().all(saturation => saturation >= needed)
}

fn Outlook.is_clear(self) -> Bool {
  allowed = clean_fog_point - ions_left_by(@volts) - margin
  @beam().all(saturation => saturation < allowed)
}

fn why_faded(chamber: Chamber, controls: Controls) -> Finding {
  claim result.look == :faded and is_fair(result, chamber, controls)

  now = Outlook(chamber, controls)
  if now.has_trails() {
    return if chamber.plate > now.plate + 2 * degree { :cooling } else { :settling }
  }

  wet = Outlook { ..now, in_felt: max(now.in_felt, wet_enough) }
  iced = Outlook { ..now, plate: controls.plate * degree }
  gentle = Outlook { ..now, volts: min(now.volts, gentle_volts) }

  // The voltage comes first, since lowering it works at once and uses nothing up.
  if gentle.has_trails() { return :strong_field }
  if wet.has_trails() { return felt_finding(chamber, controls) }
  if iced.has_trails() { return ice_finding(chamber) }

  mended = Outlook { ..wet, plate: iced.plate, volts: gentle.volts }
  if not mended.has_trails() {
    return if is_set_cold(controls) { :cool_lid } else { :warm_plate }
  }

  // Several things are wrong, and mending one will bring up the next.
  if iced != now { ice_finding(chamber) } else { :strong_field }
}

fn felt_finding(chamber: Chamber, controls: Controls) -> Finding {
  if chamber.in_bottle == 0 { return :empty_bottle }
  if controls.supply == Knob.supply.high { return :soaking }
  now = Outlook(chamber, controls)
  arriving = min(drip(controls.supply, chamber.in_bottle) * patience, chamber.in_bottle)
  leaving = settled_flow(now.plate, vapor_at_felt(now.lid, now.in_felt)) * patience
  soon = Outlook { ..now, in_felt: (now.in_felt + arriving - leaving).clamp(0, felt_size) }
  if soon.has_trails() { :soaking } else { :dry_felt }
}

fn ice_finding(chamber: Chamber) -> Finding {
  if chamber.cooler.spare_blocks > 0 { :low_ice } else { :no_ice }
}

fn why_foggy(chamber: Chamber, controls: Controls) -> Finding {
  claim result.look == :foggy and is_fair(result, chamber, controls)

  if chamber.is_dripping and controls.supply > 0 { return :dripping }
  now = Outlook(chamber, controls)
  if now.is_clear() { return :clearing }
  if Outlook { ..now, volts: max(now.volts, ample_volts) }.is_clear() { return :weak_field }
  if is_set_cold(controls) { :cold_plate } else { :hot_lid }
}

// Either the lid or the plate can change the gap between them. The advice is for the one that
// brings the two closer to lying evenly about freezing, where each has room to turn.
fn is_set_cold(controls: Controls) -> Bool { controls.lid + controls.plate < 0 }
