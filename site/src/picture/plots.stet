// The timeline's SVG paths. Across is the afternoon's seconds. Up is layers or tenths of a trail a
// minute, and is written as a negative number because an SVG's y points down.
import ../model/afternoon { Sample, sample_seconds }
import ../model/reading { Band }
import ../model/tally { Estimate }

// A block for each band, over the seconds that lead up to its sample.
pub fn bands_path(samples: [Sample], bands_of: fn(Sample) -> List<Band>) -> Text {
  var path = ""
  for sample in samples {
    for band in bands_of(sample) {
      path.add("M{sample.second} {-band.bottom}V{-band.top}h{-sample_seconds}V{-band.bottom}Z")
    }
  }

  path
}

// A sample from before any sensitive time has no estimate, and so gets no point.
pub fn rate_points(samples: [Sample], rate_of: fn(Estimate) -> Int) -> List<Text> {
  samples.filter_map(
    sample => sample.estimate.map(estimate => "{sample.second},{-rate_of(estimate)}")
  )
}

// The outline of the likely range, out along its top and back along its bottom.
pub fn range_points(samples: [Sample]) -> List<Text> {
  rate_points(samples, estimate => estimate.high)
    + rate_points(samples, estimate => estimate.low).reversed()
}

// The top of the rate's chart. That's 60 a minute, unless an estimate needs more room.
pub fn highest_rate(samples: [Sample]) -> Int {
  claim every sample in samples { (sample.estimate?.rate else 0) <= result }
  claim result == 600 or any sample in samples { (sample.estimate?.rate else 0) > result - 200 }

  highest = samples.map(sample => sample.estimate?.rate else 0).max() else 0
  max(600, highest.ceil_div(200) * 200)
}
