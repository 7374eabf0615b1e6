test "critical values match the published tables" {
  rows: List<(ConfidencePercent, Int, Text)> = [
    (95, 1, "12.706"),
    (95, 2, "4.303"),
    (95, 3, "3.182"),
    (95, 4, "2.776"),
    (95, 9, "2.262"),
    (95, 30, "2.042"),
    (95, 100, "1.984"),
    (95, 120, "1.980"),
    (95, 1_000_000, "1.960"),
    (50, 1, "1.000"),
    (90, 5, "2.015"),
    (99, 1, "63.657"),
    (99, 10, "3.169"),
    (99.9, 1, "636.619"),
    (99.9, 120, "3.373"),
  ]
  for (percent, degrees, expected) in rows {
    expect Confidence(percent).critical(degrees + 1).to_fixed(3) == expected
  }
}

test "each further unit lowers the critical value, also where the method changes" {
  confidence = Confidence(each(50, 95, 99.9))
  for units in 2..200 {
    expect confidence.critical(units + 1) < confidence.critical(units)
  }
}
