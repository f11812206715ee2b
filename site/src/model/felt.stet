// The felt under the lid, and the bottle that drips alcohol onto it.
import ./alcohol { Temperature, capacity, milliliter }

// The felt can hold this much, and any more drips through the chamber.
pub const felt_size = 2 * milliliter

// With less alcohol than this, the felt has dry patches and gives off less vapor.
pub const wet_enough = felt_size / 2

pub const bottle_size = 12 * milliliter

pub type InFelt = Int where 0 <= it <= felt_size

// The vapor in the air that touches the felt.
pub fn vapor_at_felt(lid: Temperature, in_felt: InFelt) -> Size {
  // Dividing first keeps the product small.
  wetness = min(in_felt, wet_enough) / (wet_enough / 10_000)
  capacity(lid) * wetness / 10_000
}

// What the felt has to hold to give this much vapor, or to give all that it can.
pub fn in_felt_for(lid: Temperature, vapor: Size) -> InFelt {
  wetness = min(vapor * 10_000 / capacity(lid), 10_000)
  wetness * (wet_enough / 10_000)
}

// What a supply of this many milliliters an hour drips in a second, while the bottle lasts.
pub fn drip(supply: Int, in_bottle: Size) -> Size {
  require 0 <= supply <= 1_000
  claim result <= in_bottle

  min(supply * milliliter / 3600, in_bottle)
}
