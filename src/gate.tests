import ./fixtures { settings, side_of_boots }

// Returns a benchmark whose boots take these times before the patch, and 1s after it.
fn timed(before: [F64]) -> Benchmark {
  old_side = side_of_boots(before.map(seconds => [seconds]))
  found = benchmark.assess(old_side, side_of_boots([[1.0], [1.0]]), settings())
  Benchmark { name: "f", outcome: :assessed(found) }
}

test "statuses at and around the floor" {
  rows: List<(F64, Tolerance, Status)> = [
    (2.0, 2, :cleared),
    (0.98044, 2, :cleared),    // 0.9804 to 0.9805
    (0.98034, 2, :open),       // 0.9803 to 0.9804
    (0.98024, 2, :regressed),  // 0.9802 to 0.9803
    (1.0, 0, :cleared),
    (0.99995, 0, :open),
    (0.99985, 0, :regressed),
    (0.5, 100, :cleared),
    (0.49985, 100, :regressed),
  ]
  for (ratio, tolerance, expected) in rows {
    expect status(timed([ratio, ratio]), tolerance) == expected
  }
}

test "a benchmark with no interval is open" {
  expect status(timed([each(0.5, 1.0, 2.0)]), 2) == :open
  expect status(Benchmark { name: "f", outcome: each(:only_before, :only_after) }, 2) == :open
}

test "one regression fails a patch, and one open benchmark keeps it from passing" {
  (cleared, regressed, open) = (timed([2.0, 2.0]), timed([0.5, 0.5]), timed([0.5, 2.0]))
  expect decide([cleared, cleared], 2) == :passed
  expect decide([cleared, open, cleared], 2) == :open
  expect decide([open, regressed, cleared], 2) == :failed
}

test "rounding never fails a slowdown of just the tolerance, or passes one a hair beyond it" (
  tolerance: Tolerance,
) {
  limit = 1.0 / (1.0 + F64(tolerance) / 100.0)
  expect decide([timed([limit, limit])], tolerance) != :failed
  expect decide([timed([limit - 1e-12, limit - 1e-12])], tolerance) != :passed
}
