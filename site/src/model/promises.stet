// What the diagnosis promises the club, for the claims in diagnosis.stet and afternoon.stet.
//
// None of this runs. It has a forecast of its own, and writes some limits out, so that a slip in
// the code can't hide in the claims.
import ./air { Air, settled_flow }
import ./alcohol { degree }
import ./chamber { Chamber, ample_volts, clean_fog_point, gentle_volts, ions_left_by, trail_point }
import ./controls { Controls }
import ./felt { drip, vapor_at_felt, wet_enough }
import ./findings { Finding }
import ./reading { Condition }
import ./space { beam_end, beam_start }

// What the club can rely on, whatever the console says.
internal spec fn is_sound(
  finding: Finding,
  chamber: Chamber,
  controls: Controls,
  condition: Condition,
) -> Bool {
  (finding.look == :sensitive) == (condition == :sensitive)
    and (finding.look == :foggy) == (condition == :foggy)
    and is_fair(finding, chamber, controls)
    and is_worth_doing(finding, chamber, controls)
    and owns_up_to_voltage(finding, chamber, controls)
    and (finding.look != :faded
      or not is_heading_for_fog(chamber, controls)
      or foretells_fog(finding))
}

// When another voltage is all that's needed, the voltage is what's named. From 120 to 200 V it's in
// good order, and a dripping felt or a coming fog is more than a voltage can mend.
internal spec fn owns_up_to_voltage(
  finding: Finding,
  chamber: Chamber,
  controls: Controls,
) -> Bool {
  (air, settled) = (chamber.air, settled_air(chamber, controls))
  if finding.look == :foggy and controls.volts < 120 and not chamber.is_dripping {
    finding == :weak_field
      or (suits(controls.volts, air) and suits(controls.volts, settled))
      or every volts in 0..=600 { not (suits(volts, air) and suits(volts, settled)) }
  } else if finding.look == :faded and controls.volts > 200 {
    finding == :strong_field
      or is_heading_for_fog(chamber, controls)
      or every volts in 0..controls.volts {
        not suits(volts, air) and not (suits(volts, settled) and finding is :warm_plate | :cool_lid)
      }
  } else {
    true
  }
}

// This air's whole beam would be ready at this voltage, once the stray ions had settled.
spec fn suits(volts: Size, air: Air) -> Bool {
  every layer in beam_start..beam_end {
    trail_point(volts) <= air.saturation(layer) < clean_fog_point - ions_left_by(volts)
  }
}

// A control is advised only if it has room to turn, and hasn't lost its hold on the chamber. This
// goes by the advice, and not by the finding's name, so it covers the table of findings too.
internal spec fn is_worth_doing(finding: Finding, chamber: Chamber, controls: Controls) -> Bool {
  is_plate_held = chamber.cooler.reach() <= controls.plate * degree
  match finding.remedy {
    :wait => not is_heading_for_fog(chamber, controls)
    :add_ice => not is_plate_held and chamber.with_ice_added().cooler.ice > chamber.cooler.ice
    :turn_up(:supply) => controls.supply < 15
      and chamber.in_bottle > 0
      and (chamber.in_felt < wet_enough or is_heading_for_drier_felt(chamber, controls))
    :turn_down(:supply) => controls.supply > 0 and chamber.in_bottle > 0 and chamber.is_dripping
    :turn_up(:voltage) => controls.volts < 120
    :turn_down(:voltage) => controls.volts > 200
    :turn_up(:lid) => controls.lid < 50
    :turn_down(:lid) => controls.lid > 5
    :turn_up(:plate) => controls.plate < -5
    :turn_down(:plate) => controls.plate > -50 and is_plate_held
    :nothing =>
      finding.look == :sensitive or chamber.in_bottle == 0 or chamber.cooler.spare_blocks == 0
  }
}

spec fn foretells_fog(finding: Finding) -> Bool {
  finding.title.starts_with("Fog is coming") and finding.remedy is :turn_up(_) | :turn_down(_)
}

// The club is never sent after a felt, a tray or a voltage that's in good order, nor left to wait
// for air that's going to be too thin. Stray ions aren't blamed for a fog that clean air would
// have.
internal spec fn is_fair(finding: Finding, chamber: Chamber, controls: Controls) -> Bool {
  is_plate_held = chamber.cooler.reach() <= controls.plate * degree
  match finding {
    :cooling | :settling => is_heading_for_trails(chamber, controls)
    :dry_felt => chamber.in_felt < wet_enough and chamber.in_bottle > 0 and controls.supply < 15
    :felt_wont_last => is_heading_for_drier_felt(chamber, controls)
    :empty_bottle => chamber.in_felt < wet_enough and chamber.in_bottle == 0
    :dripping | :dripping_ahead => chamber.is_dripping and controls.supply > 0
    :low_ice => not is_plate_held and chamber.cooler.can_add_block()
    :no_ice => not is_plate_held and chamber.cooler.spare_blocks == 0
    :strong_field => controls.volts > gentle_volts
    :weak_field | :weak_field_ahead => controls.volts < ample_volts
      and every layer in beam_start..beam_end {
        settled_air(chamber, controls).saturation(layer) < 850
      }
    else => true
  }
}

// The air has yet to take its fill from the felt, or will go on taking more than drips in.
spec fn is_heading_for_drier_felt(chamber: Chamber, controls: Controls) -> Bool {
  vapor = vapor_at_felt(controls.lid * degree, chamber.in_felt)
  chamber.air.owed_to_felt(settled_air(chamber, controls)) < 0
    or drip(controls.supply, chamber.in_bottle) < settled_flow(chamber.plate_goal(controls), vapor)
}

// Where the air is heading, with the felt as wet as it is now.
spec fn settled_air(chamber: Chamber, controls: Controls) -> Air {
  lid = controls.lid * degree
  Air.settled(chamber.plate_goal(controls), lid, vapor_at_felt(lid, chamber.in_felt))
}

spec fn is_heading_for_trails(chamber: Chamber, controls: Controls) -> Bool {
  air = settled_air(chamber, controls)
  every layer in beam_start..beam_end { air.saturation(layer) >= trail_point(controls.volts) }
}

internal spec fn is_heading_for_fog(chamber: Chamber, controls: Controls) -> Bool {
  air = settled_air(chamber, controls)
  fog_point = clean_fog_point - ions_left_by(controls.volts)
  any layer in beam_start..beam_end { air.saturation(layer) >= fog_point }
}
