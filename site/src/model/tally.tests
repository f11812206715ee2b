test "there's no estimate until there has been a sensitive second" {
  var tally = Tally()
  expect tally.estimate() is none and tally.sensitive_percent() == 0
  tally.add_insensitive_second()
  expect tally.estimate() is none
  tally.add_sensitive_second(0)
  expect tally.estimate()
    == Estimate { rate: 0, low: 0, high: 2400, uncorrected_rate: 0, corrected_count: 0 }
}

test "99 trails in three sensitive minutes out of seven" {
  tally = Tally { seconds: 420, sensitive_seconds: 180, trails: 99 }
  expect tally.estimate()
    == Estimate { rate: 330, low: 270, high: 403, uncorrected_rate: 141, corrected_count: 231 }
  expect tally.sensitive_percent() == 42
}

test "the likely range is never negative, and always holds the estimate" (
  trails: u16,
  sensitive: u16,
  insensitive: u16,
) {
  sensitive_seconds = Int(sensitive) + 1
  tally = Tally { seconds: sensitive_seconds + insensitive, sensitive_seconds, trails }
  estimate = tally.estimate() else panic("there has been sensitive time")
  expect 0 <= estimate.low <= estimate.rate <= estimate.high
}
