import ./fixtures { boot_of, side_of_boots }
import ./timings { Build }

fn untrimmed(boots: [List<F64>]) -> Pace { of(side_of_boots(boots), side_of_boots(boots), 1) }

// The mean is 2s, and three iterations take 5s more than that.
test "a slow stretch is paid for even if a quick iteration comes before it" {
  expect untrimmed([[1.0, 5.0, 5.0] + List.filled(5, 1.0)])
    == Pace { iteration: 2.0, cold_start: 5.0 }
}

test "short runs don't dilute how the long ones ended" {
  expect untrimmed([[1.0], [1.0], [1.0, 1.0, 3.0], [1.0, 1.0, 5.0]])
    == Pace { iteration: 4.0, cold_start: 0.0 }
}

// Each run has one iteration.
fn of_runs(boots: [List<F64>], usual_runs: Size) -> Pace {
  timed = boots.map(runs => boot_of(runs.map(seconds => List.filled(1, seconds))))
  side = Side { builds: [Build { boots: timed }] }
  of(side, side, usual_runs)
}

test "a boot's first runs set the pace only where they're the slower" {
  expect of_runs([[6.0, 2.0, 2.0, 2.0]], 2) == Pace { iteration: 4.0, cold_start: 0.0 }
  expect of_runs([[2.0, 2.0, 2.0, 6.0]], 2) == Pace { iteration: 3.0, cold_start: 0.0 }
}

test "a boot's steps add up to the mean of its runs so far" {
  expect steps_of_mean(boot_of([[2.0], [4.0], [9.0]])) == [2.0, 1.0, 2.0]
}

test "a boot that was cut short is taken to go on as the others did, from its own pace" {
  expect of_runs([[1.0], [1.0, 3.0]], 2) == Pace { iteration: 2.0, cold_start: 0.0 }
  expect of_runs([[1.0], [3.0, 3.0]], 2) == Pace { iteration: 2.0, cold_start: 0.0 }
}
