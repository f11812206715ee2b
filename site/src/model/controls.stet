// The four things that a club member can adjust.

pub data Controls {
  // Both of these are in degrees Celsius.
  lid: Int where 5 <= it <= 50,
  plate: Int where -50 <= it <= -5,
  // The drip onto the felt is in milliliters an hour.
  supply: Int where 0 <= it <= 15,
  volts: Int where 0 <= it <= 600,
}

pub table Knob | label: Str         | unit: Str | low: Int | high: Int | step: Int {
  lid          | "Warm lid"         | "°C"      | 5        | 50        | 1
  plate        | "Cold plate"       | "°C"      | -50      | -5        | 1
  supply       | "Alcohol supply"   | "mL/h"    | 0        | 15        | 1
  voltage      | "Clearing voltage" | "V"       | 0        | 600       | 20
}

pub fn Controls.setting(self, knob: Knob) -> Int {
  match knob {
    :lid => @lid
    :plate => @plate
    :supply => @supply
    :voltage => @volts
  }
}

// A knob that's turned too far stops at the end of its range.
pub spec fn Controls.turned(self, knob: Knob, to: Int) -> Controls {
  match knob {
    :lid => Controls { ..self, lid: to.clamp(5, 50) }
    :plate => Controls { ..self, plate: to.clamp(-50, -5) }
    :supply => Controls { ..self, supply: to.clamp(0, 15) }
    :voltage => Controls { ..self, volts: to.clamp(0, 600) }
  }
}

pub fn Controls.turn(edit self, knob: Knob, to: Int) {
  claim self == (old self).turned(knob, to)
  claim @setting(knob) == to.clamp(knob.low, knob.high)
  claim every other: Knob { other == knob or @setting(other) == old @setting(other) }

  setting = to.clamp(knob.low, knob.high)
  match knob {
    :lid => @lid = setting
    :plate => @plate = setting
    :supply => @supply = setting
    :voltage => @volts = setting
  }
}
