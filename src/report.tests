import time

test "a duration reads back exactly" (length: Duration) {
  expect time.parse_duration(duration(length.abs())) == length.abs()
}

test duration {
  0s          => "0s"
  1h          => "1h"
  1h - 1us    => "59m59.999999s"
  8760h + 90s => "8760h1m30s"
}

test range {
  Interval { low: 0.5, high: 10_000.0 }       => "0.5000 to 10000.0000"
  Interval { low: 0.5, high: 10_000.0001 }    => "0.5000 to inf"
  Interval { low: 0.0, high: F64.infinity() } => "0.0000 to inf"
  Interval { low: 20_000.0, high: 20_000.0 }  => "20000.0000 to inf"
}

test timing {
  1.0    => "1.000s"
  0.25   => "250.000ms"
  2.5e-6 => "2.500us"
  4e-8   => "40.000ns"
}

// The times close in on each power of ten from both sides.
test "a time is shown to three places, from 1 to under 1000 of its unit" {
  (power, nearness) = (each(-8..=2), each(1..=16))
  for step in -9..=9 {
    seconds = F64(10).powi(power) * (1.0 + 0.9 * F64(step) * F64(10).powi(-nearness))
    text = timing(seconds)
    (digits, size) = [("ns", 1e-9), ("us", 1e-6), ("ms", 1e-3), ("s", 1.0)].filter_map(
      ((unit, of_unit)) => (try text.strip_suffix(unit), of_unit)
    )[0]
    number = digits.to_float() else panic("expected a number")
    expect 1.0 <= number < 1000.0
    expect (number - seconds / size).abs() <= 0.000_500_001
  }
}

expect next_round(:no_gain, 1h)
  == "Next round\n  Nothing that fits the budget would narrow the intervals.\n"
