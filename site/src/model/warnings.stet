// Trouble that's on its way, for the console to mention while the chamber still works.
import ./air { settled_flow }
import ./alcohol { milliliter }
import ./chamber { Chamber }
import ./controls { Controls }
import ./cooler { gram }
import ./felt { bottle_size, drip, felt_size, vapor_at_felt, wet_enough }

pub table Warning | text: Str {
  ice_low         | "The dry ice is getting low."
  felt_filling    | "The felt is filling up, and will drip."
  bottle_low      | "The bottle is nearly empty."
  felt_emptying   | "The felt is losing alcohol faster than it drips in."
}

pub fn warning(chamber: Chamber, controls: Controls) -> Warning? {
  // The bottle's last drip is a short one, but that's no reason to change the warning for a second.
  arriving = if chamber.in_bottle > 0 { drip(controls.supply, bottle_size) } else { 0 }

  // The air takes minutes to settle, and until then the felt may go the other way. So it's warned
  // of only if it's going one way now, and will go on doing so.
  settled = settled_flow(chamber.plate, vapor_at_felt(chamber.lid, chamber.in_felt))
  is_filling = arriving > chamber.evaporated and arriving > settled
  is_emptying = chamber.flicker_guard.counts(chamber.evaporated - arriving) and arriving < settled
  if chamber.cooler.ice < 400 * gram { return :ice_low }
  if chamber.in_felt > felt_size * 4 / 5 and is_filling { return :felt_filling }
  if 0 < chamber.in_bottle < milliliter / 2 { return :bottle_low }
  if chamber.in_felt < wet_enough * 4 / 5 and is_emptying { :felt_emptying } else { none }
}

// A warning about the felt agrees with the way that it went in the last second. The one exception
// is a second in which the bottle ran dry, since the felt's loss may begin just as that ends.
pub proof fn warnings_agree_with_the_felt(earlier: Chamber, now: Chamber, controls: Controls) {
  require now.follows(earlier, controls)
  claim if warning(now, controls) == :felt_emptying {
    now.in_felt < earlier.in_felt or (earlier.in_bottle > 0 and now.in_bottle == 0)
  }

  claim if warning(now, controls) == :felt_filling {
    now.in_felt > earlier.in_felt or now.in_felt == felt_size
  }
}
