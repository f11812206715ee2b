// What goes wrong in a drill. This file knows nothing of what members do: which mishaps strike, and
// when, depends on the afternoon's number alone.
import random
import ./controls { Controls }
import ./particles { AfternoonNumber }

pub table MishapKind | title: Str               | button: Str {
  heater             | "The heater has cut out" | "Check the heater"
  ice                | "The ice has slipped"    | "Check the ice"
  tube               | "The tube is blocked"    | "Check the tube"
  lead               | "A lead has come off"    | "Check the lead"
}

pub table effect(kind: MishapKind) -> Str {
  :heater => "The lid can’t be held above 10 °C."
  :ice    => "The plate can’t be held below −10 °C, even with more ice."
  :tube   => "Nothing leaves the bottle."
  :lead   => "The chamber gets 0 V."
}

// What reaches the chamber from these settings while a mishap of this kind stands.
pub fn MishapKind.hinder(self, controls: Controls) -> Controls {
  match self {
    :heater => Controls { ..controls, lid: min(controls.lid, 10) }
    :ice => Controls { ..controls, plate: max(controls.plate, -10) }
    :tube => Controls { ..controls, supply: 0 }
    :lead => Controls { ..controls, volts: 0 }
  }
}

pub const mishap_count = 5

// Both times are in seconds after two o'clock.
pub data Mishap { kind: MishapKind, key struck: Size, found: Size? = none }

// The first of a drill's mishaps has the index 0.
internal fn scheduled(number: AfternoonNumber, index: Int) -> Mishap {
  require 0 <= index < mishap_count
  claim 10 + 20 * index <= result.struck / 60 < 25 + 20 * index and result.found is none

  // The particles have the streams from 0 up.
  var rng = random.stream(number, -1 - index)
  struck = (10 + 20 * index) * 60 + rng.below(15 * 60)
  Mishap { kind: MishapKind.all[rng.below(MishapKind.all.size)], struck }
}

pub fn Mishap.stands_at(self, now: Int) -> Bool { @struck <= now and @found is none }

pub fn Mishap.points(self) -> Int {
  claim if @found is none { result == 0 }
  claim if @found is some(found) and found >= @struck {
    5 <= result <= 20 and result == 20 - min((found - @struck) / 60, 15)
  }

  found = @found else return 0
  max(20 - (found - @struck) / 60, 5)
}
