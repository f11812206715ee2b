// The count of trails, and the rate that's estimated from it.

// Every rate is in tenths of a trail a minute.
pub const one_a_minute = 10
pub const one_a_second = 60 * one_a_minute

pub type Tally {
  pub readonly seconds: Size = 0,
  pub readonly sensitive_seconds: Size = 0,
  // Only the trails of sensitive seconds are counted.
  pub readonly trails: Size = 0,
}
  claim @sensitive_seconds <= @seconds
  claim if @sensitive_seconds == 0 { @trails == 0 }

pub data Estimate {
  rate: Int,
  // The true rate lies between these two about 19 times in 20.
  low: Int,
  high: Int,
  // The rate that comes of dividing by all the time that has passed.
  uncorrected_rate: Int,
  // The trails that a chamber which never faded would have shown.
  corrected_count: Int,
}

pub fn Tally.new() -> Tally {
  claim result.seconds == 0 and result.sensitive_seconds == 0

  Tally {}
}

pub fn Tally.add_sensitive_second(edit self, trails: Size) {
  @seconds += 1
  @sensitive_seconds += 1
  @trails += trails
}

pub fn Tally.add_insensitive_second(edit self) {
  // However long the chamber stays blank, the estimated rate doesn't move.
  claim @estimate()?.rate == old @estimate()?.rate

  @seconds += 1
}

pub fn Tally.estimate(self) -> Estimate? {
  claim (result is none) == (@sensitive_seconds == 0)
  claim if result is some(estimate) {
    is_nearest(estimate.rate, @trails * 600, @sensitive_seconds)
      and is_nearest(estimate.uncorrected_rate, @trails * 600, @seconds)
      and is_nearest(estimate.corrected_count, @trails * @seconds, @sensitive_seconds)
  }

  // The correction never takes away a trail that was counted.
  claim if result is some(estimate) { estimate.corrected_count >= @trails }

  if @sensitive_seconds == 0 { return none }

  // This is the score interval for a Poisson count, which stays sensible for a count of zero.
  middle = F64(@trails) + 2.0
  spread = 2.0 * (F64(@trails) + 1.0).sqrt()
  Estimate {
    rate: rounded(@trails * one_a_second, @sensitive_seconds),
    low: @rate_of(middle - spread),
    high: @rate_of(middle + spread),
    uncorrected_rate: rounded(@trails * one_a_second, @seconds),
    corrected_count: rounded(@trails * @seconds, @sensitive_seconds),
  }
}

// This is rounded down, so that 100 means that not a second was lost.
pub fn Tally.sensitive_percent(self) -> Int {
  claim if @seconds > 0 {
    result * @seconds <= 100 * @sensitive_seconds < (result + 1) * @seconds
  }

  claim (result == 100) == (0 < @seconds and @sensitive_seconds == @seconds)

  if @seconds == 0 { 0 } else { @sensitive_seconds * 100 / @seconds }
}

fn Tally.rate_of(self, trails: F64) -> Int {
  (trails * F64(one_a_second) / F64(@sensitive_seconds)).round().to_int_clamped()
}

fn rounded(dividend: Int, divisor: Int) -> Int { (2 * dividend + divisor) / (2 * divisor) }

spec fn is_nearest(quotient: Int, dividend: Int, divisor: Int) -> Bool {
  2 * (quotient * divisor - dividend).abs() <= divisor
}
