test "critical values match the published tables" {
  rows: List<(ConfidencePercent, Int, Text)> = [
    (95, 1, "12.706"),
    (95, 2, "4.303"),
    (95, 3, "3.182"),
    (95, 4, "2.776"),
    (95, 9, "2.262"),
    (95, 30, "2.042"),
    (95, 100, "1.984"),
    (95, 120, "1.980"),
    (95, 1_000_000, "1.960"),
    (50, 1, "1.000"),
    (90, 5, "2.015"),
    (99, 1, "63.657"),
    (99, 10, "3.169"),
    (99.9, 1, "636.619"),
    (99.9, 120, "3.373"),
  ]
  for (percent, degrees, expected) in rows {
    expect Confidence(percent).critical(degrees + 1).to_fixed(3) == expected
  }
}

// These come from the series for the incomplete beta function, which the code doesn't use. The last
// rows are for a million benchmarks and a hundred looks.
test "a shared confidence has the right critical values, however far above 99.9 it is" {
  rows: List<(ConfidencePercent, Shares, Int, F64)> = [
    (95, 2, 3, 4.176535),
    (95, 100, 1, 1273.239),
    (95, 120, 3, 17.35824),
    (95, 120, 101, 3.650451),
    (99.9, 100_000, 1, 6.366198e7),
    (99.9, 100_000, 2, 10_000.0),
    (99.9, 100_000, 100, 6.25289),
    (99.9, 100_000, 101, 6.247335),
    (99.9, 100_000_000, 1, 6.366198e10),
    (99.9, 100_000_000, 30, 10.66514),
    (99.9, 100_000_000, 100, 7.699588),
    (99.9, 100_000_000, 101, 7.68982),
    (99.9, 100_000_000, 1000, 6.887858),
  ]
  for (percent, shares, degrees, expected) in rows {
    expect (Confidence(percent, shares).critical(degrees + 1) / expected - 1.0).abs() < 5e-5
  }
}

test "a confidence that isn't shared is just its percent" (percent: ConfidencePercent) {
  expect Confidence(percent).probability == F64(percent) / 100.0
}

test "each further unit lowers the critical value, also where the method changes" {
  confidence = Confidence(each(50, 95, 99.9), each(1, 100_000))
  for units in 2..200 {
    expect confidence.critical(units + 1) < confidence.critical(units)
  }
}
