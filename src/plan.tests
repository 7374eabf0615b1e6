import ./fixtures { usual_costs }

// On the two sides together, a run takes 2s to start, 3s more for being cold, and 10 * 0.5s.
const fork = Work {
  benchmark: "fork",
  runs: 3,
  warmup: 2,
  steady: 8,
  price: Price { iteration: 500_000_000, cold_start: 3_000_000_000 },
}

fn fitted(unit: Unit, work: List<Work>, budget: Cost) -> (Int, Duration)? {
  plan = try fit(Design { unit, work }, usual_costs, budget)
  (plan.units, plan.cost)
}

test "a round pays for both sides' boots, runs and warm-up" {
  expect fitted(:boot, [fork], 10m) == (4, 10m)
  expect fitted(:boot, [fork], 10m - 1us) == (3, 450s)
  expect fitted(:boot, [fork], 149s) is none
}

test "the benchmarks share each build and boot" {
  expect fitted(:build(5), [fork, fork], 2h) == (3, 105m)
}

test "a cost too large to count is over any budget" {
  expect fitted(:boot, [Work { ..fork, runs: Int.max_value() }], 8760h) is none
  expect fitted(:build(Int.max_value()), [fork], 8760h) is none
}
