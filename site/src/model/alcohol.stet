// Temperatures, and how much alcohol the air can hold at each.
//
// The model counts in whole numbers of very small units, so that no alcohol is lost to rounding.

// Temperatures are in thousandths of a degree Celsius.
pub const degree = 1_000
pub const coldest = -50 * degree
pub const warmest = 50 * degree
pub type Temperature = Int where coldest <= it <= warmest

pub const room_temperature: Temperature = 20 * degree

// Alcohol is in picoliters of liquid, even while it's a vapor.
pub const milliliter = 1_000_000_000

// There's an entry for each degree, and one more so that the warmest has a neighbor.
const capacities: List<Int> = List.filled_by(102, step => capacity_at(F64(step - 50)))

// This is the Clausius-Clapeyron curve for isopropanol, scaled to a layer of 0.3 liters.
fn capacity_at(celsius: F64) -> Int {
  at_30_degrees = 0.073 * F64(milliliter)
  exponent = 5500.0 * (1.0 / 303.15 - 1.0 / (celsius + 273.15))
  (at_30_degrees * exponent.exp()).to_int_clamped()
}

// The vapor in a layer of air that's just saturated.
pub fn capacity(temperature: Temperature) -> Int {
  claim result > 0

  step = (temperature - coldest) / degree
  part = (temperature - coldest) % degree
  max(1, (capacities[step] * (degree - part) + capacities[step + 1] * part) / degree)
}

// How concentrated the vapor is, where 100 is just saturated.
pub fn saturation(vapor: Int, temperature: Temperature) -> Int {
  vapor * 100 / capacity(temperature)
}

// From −5 °C up, air holds at least a third of what it does at 5 °C.
pub proof fn mild_air_holds_a_third(temperature: Temperature) {
  require temperature >= -5 * degree
  claim 3 * capacity(temperature) >= capacity(5 * degree)
}
