// The states that the club can find the chamber in at two o'clock.
import ./alcohol { milliliter }
import ./chamber { Chamber }
import ./controls { Controls }
import ./cooler { Cooler, tray_size }

pub table Start | title: Str              | description: Str {
  running       | "Already running"       | "There are trails now, but they won’t last."
  warm          | "From room temperature" | "Nothing is set yet. Find the first trail."
  foggy         | "Left in a fog"         | "Someone has meddled with more than one control."
}

pub table first_controls(start: Start) -> Controls {
  :running => Controls { lid: 30, plate: -30, supply: 1, volts: 160 }
  :warm    => Controls { lid: 20, plate: -10, supply: 0, volts: 0 }
  :foggy   => Controls { lid: 38, plate: -36, supply: 12, volts: 0 }
}

// A chamber that's already on has really been run for a while, with its first controls.
pub fn first_chamber(start: Start) -> Chamber {
  var chamber = Chamber(milliliter * 7 / 4, Cooler(tray_size, 2))
  if start != :warm {
    for _ in 0..10 * 60 { chamber.run_a_second(first_controls(start)) }
  }

  chamber
}
