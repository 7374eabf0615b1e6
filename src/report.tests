import time

test "a duration reads back exactly" (length: Duration) {
  expect time.parse_duration(duration(length.abs())) == length.abs()
}

test duration {
  0s          => "0s"
  1h          => "1h"
  1h - 1us    => "59m59.999999s"
  8760h + 90s => "8760h1m30s"
}

test timing {
  1.0    => "1.000s"
  0.25   => "250.000ms"
  2.5e-6 => "2.500us"
  4e-8   => "40.000ns"
}

expect next_round(:no_gain, 1h)
  == "Next round\n  Nothing that fits the budget would narrow the intervals.\n"
