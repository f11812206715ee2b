import ./chamber { Chamber }
import ./controls { Controls }
import ./cooler { Cooler, tray_size }
import ./felt { felt_size }

// These settings keep a chamber sensitive for as long as its ice lasts.
pub const well_set = Controls { lid: 30, plate: -30, supply: 4, volts: 160 }

pub fn fresh_chamber() -> Chamber { Chamber(felt_size * 3 / 4, Cooler(tray_size, 2)) }

pub fn run_for(edit chamber: Chamber, controls: Controls, minutes: Int) {
  for _ in 0..minutes * 60 { chamber.run_a_second(controls) }
}

pub fn chamber_after(minutes: Int, controls: Controls) -> Chamber {
  var chamber = fresh_chamber()
  run_for(edit chamber, controls, minutes)
  chamber
}
