import ./fixtures { side_of_boots }

fn untrimmed(boots: [List<F64>]) -> Pace { of(side_of_boots(boots), side_of_boots(boots)) }

// The mean is 2s, and three iterations take 5s more than that.
test "a slow stretch is paid for even if a quick iteration comes before it" {
  expect untrimmed([[1.0, 5.0, 5.0] + List.filled(5, 1.0)])
    == Pace { iteration: 2.0, cold_start: 5.0 }
}

test "short runs don't dilute how the long ones ended" {
  expect untrimmed([[1.0], [1.0], [1.0, 1.0, 3.0], [1.0, 1.0, 5.0]])
    == Pace { iteration: 4.0, cold_start: 0.0 }
}
