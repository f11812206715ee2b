expect capacity(30 * degree) == 73_000_000

// By hand, exp(5500 × (1/243.15 − 1/303.15)) is 87.96.
expect capacity(30 * degree) / capacity(-30 * degree) == 87

expect saturation(3 * capacity(-12_345), -12_345) == 300

test "warmer air holds more" (a: Temperature, b: Temperature) {
  expect (a < b) == (capacity(a) < capacity(b))
}
