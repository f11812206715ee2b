// Everything that the console can say about the chamber, and what it advises in each case.
import ./controls { Knob }
import ./reading { Condition }

pub type Remedy = nothing | wait | turn_up(Knob) | turn_down(Knob) | add_ice

// A faded chamber is blank, or shows only pieces of trails.
pub table Look | label: Str {
  sensitive    | "Sensitive"
  faded        | "Faded"
  foggy        | "Foggy"
}

pub table look_of(condition: Condition) -> Look {
  :sensitive        => :sensitive
  :patchy or :blank => :faded
  :foggy            => :foggy
}

pub table Finding  | look: Look | title: Str                              | remedy: Remedy {
  working          | :sensitive | "Every particle leaves a trail"         | :nothing
  cooling          | :faded     | "The plate is still cooling"            | :wait
  settling         | :faded     | "The vapor is still spreading"          | :wait
  soaking          | :faded     | "The felt is soaking up alcohol"        | :wait
  dry_felt         | :faded     | "The felt is too dry"                   | :turn_up(:supply)
  felt_wont_last   | :faded     | "The felt is drying too fast"           | :turn_up(:supply)
  empty_bottle     | :faded     | "The alcohol has run out"               | :nothing
  low_ice          | :faded     | "The tray needs more dry ice"           | :add_ice
  no_ice           | :faded     | "Too little dry ice is left"            | :nothing
  strong_field     | :faded     | "The voltage is too high"               | :turn_down(:voltage)
  warm_plate       | :faded     | "The plate is too warm"                 | :turn_down(:plate)
  cool_lid         | :faded     | "The lid is too cool"                   | :turn_up(:lid)
  dripping_ahead   | :faded     | "Fog is coming: the felt is dripping"   | :turn_down(:supply)
  weak_field_ahead | :faded     | "Fog is coming: the voltage is too low" | :turn_up(:voltage)
  hot_lid_ahead    | :faded     | "Fog is coming: the lid is too hot"     | :turn_down(:lid)
  cold_plate_ahead | :faded     | "Fog is coming: the plate is too cold"  | :turn_up(:plate)
  dripping         | :foggy     | "The felt is dripping"                  | :turn_down(:supply)
  weak_field       | :foggy     | "The voltage is too low"                | :turn_up(:voltage)
  hot_lid          | :foggy     | "The lid is too hot"                    | :turn_down(:lid)
  cold_plate       | :foggy     | "The plate is too cold"                 | :turn_up(:plate)
  clearing         | :foggy     | "The fog is clearing"                   | :wait
}

pub fn Finding.explanation(self) -> Str {
  match self {
    :working => "The vapor in the beam is rich enough to condense on ions, but not to fog."
    :cooling => "The cold takes a few minutes to spread up through the layers."
    :settling => "The settings are good, and the layers need a little time to catch up."
    :soaking => "The drip is fast enough now. Ease it back once the felt is wet, or it will spill."
    :dry_felt => "It gives off too little vapor, and the drip is too slow to wet it again soon."
    :felt_wont_last =>
      "The drip can’t keep up, and the felt will run low before the air has settled."
    :empty_bottle =>
      "The felt is drying, and there’s nothing left to wet it. A cooler lid uses less."
    :low_ice => "The plate has warmed above its setting, and warmer air can carry the vapor."
    :no_ice => "The plate has warmed, and there’s no spare block. A milder plate uses less."
    :strong_field => "The field pulls a trail’s ions away before droplets can grow on them."
    :warm_plate => "The air above the plate isn’t cold enough for the vapor to condense."
    :cool_lid => "Too little alcohol evaporates from the felt to enrich the cold layers."
    :dripping_ahead => "The felt is full. What spills falls as a spray, and fog will grow on it."
    :weak_field_ahead => "Stray ions linger, and fog will grow on them as the vapor builds."
    :hot_lid_ahead => "So much alcohol will evaporate that waiting would end in fog."
    :cold_plate_ahead => "The cold layers will be so overloaded that waiting would end in fog."
    :dripping => "The felt is full. What spills falls as a spray, and fog grows on it."
    :weak_field => "Ions from earlier particles linger, and the vapor condenses on all of them."
    :hot_lid => "So much alcohol evaporates that it condenses with no particle to start it."
    :cold_plate => "The cold layers are so overloaded that they condense by themselves."
    :clearing => "The cause has gone, and the mist needs a little time to rain out."
  }
}
