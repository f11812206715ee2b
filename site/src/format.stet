// How the model's whole numbers are written on the page.
import ./model/alcohol { degree, milliliter }
import ./model/space { centimeter, layer_height }

// The time of day, this many seconds after two o'clock.
pub fn clock(second: Int) -> Text { "{short_clock(second)}:{(second % 60).zero_pad(2)}" }

pub fn short_clock(second: Int) -> Text { "{2 + second / 3600}:{(second / 60 % 60).zero_pad(2)}" }

pub fn duration(seconds: Int) -> Text {
  if seconds < 60 { return "{seconds} s" }
  if seconds % 60 == 0 { "{seconds / 60} min" } else { "{seconds / 60} min {seconds % 60} s" }
}

// This has a real minus sign, which is wider than a hyphen.
pub fn signed(number: Int) -> Text {
  if number < 0 { "−{-number}" } else { "{number}" }
}

pub fn tenths(number: Int) -> Text {
  "{if number < 0 { "−" } else { "" }}{number.abs() / 10}.{number.abs() % 10}"
}

pub fn celsius(temperature: Int) -> Text { "{tenths(in_tenths(temperature, degree))} °C" }

pub fn milliliters(alcohol: Int) -> Text { "{tenths(in_tenths(alcohol, milliliter))} mL" }

// The height of the bottom of a layer, in centimeters.
pub fn height(layer: Int) -> Text { tenths(layer * layer_height * 10 / centimeter) }

// A saturation is rounded down, so that a layer just short of 4× never reads "4.0×".
pub fn times(saturation: Int) -> Text { "{tenths(saturation / 10)}×" }

fn in_tenths(amount: Int, unit: Int) -> Int { (amount * 10 + unit / 2).floor_div(unit) }

expect (clock(0), clock(3_725), clock(7_200)) == ("2:00:00", "3:02:05", "4:00:00")
expect (duration(0), duration(120), duration(3_725)) == ("0 s", "2 min", "62 min 5 s")
expect (celsius(-30_460), celsius(-460), celsius(-40)) == ("−30.5 °C", "−0.5 °C", "0.0 °C")
expect (milliliters(1_949_000_000), times(399)) == ("1.9 mL", "3.9×")
