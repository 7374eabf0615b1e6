import random { Rng }
import ./benchmark
import ./confidence { Confidence }
import ./fixtures { Shape, benchmark_of, side_of_boots, simulated, usual_costs, usual_settings }
import ./planner
import ./settings { Looks, Settings }
import ./timings { Side }

// Returns a benchmark whose boots take these times before the patch, and 1s after it.
fn timed(before: [F64]) -> Benchmark {
  old_side = side_of_boots(before.map(seconds => [seconds]))
  found = benchmark.assess(old_side, side_of_boots([[1.0], [1.0]]), usual_settings())
  benchmark_of(found)
}

test "statuses at and around the floor" {
  rows: List<(F64, Tolerance, Status)> = [
    (2.0, 2, :cleared),
    (0.98044, 2, :cleared),    // 0.9804 to 0.9805
    (0.98034, 2, :open),       // 0.9803 to 0.9804
    (0.98024, 2, :regressed),  // 0.9802 to 0.9803
    (1.0, 0, :cleared),
    (0.99995, 0, :open),
    (0.99985, 0, :regressed),
    (0.5, 100, :cleared),
    (0.49985, 100, :regressed),
  ]
  for (ratio, tolerance, expected) in rows {
    expect status(timed([ratio, ratio]), tolerance) == expected
  }
}

test "a benchmark with no interval is open" {
  expect status(timed([each(0.5, 1.0, 2.0)]), 2) == :open
  lacking = Benchmark { name: "f", outcome: each(:only_before, :only_after, :all_skipped) }
  expect status(lacking, 2) == :open
}

test "one regression fails a patch, and one open benchmark keeps it from passing" {
  (cleared, regressed, open) = (timed([2.0, 2.0]), timed([0.5, 0.5]), timed([0.5, 2.0]))
  expect decide([cleared, cleared], 2) == :passed
  expect decide([cleared, open, cleared], 2) == :open
  expect decide([open, regressed, cleared], 2) == :failed
}

test "rounding never fails a slowdown of just the tolerance, or passes one a hair beyond it" (
  tolerance: Tolerance,
) {
  limit = 1.0 / (1.0 + F64(tolerance) / 100.0)
  expect decide([timed([limit, limit])], tolerance) != :failed
  expect decide([timed([limit - 1e-12, limit - 1e-12])], tolerance) != :passed
}

// A patch makes each benchmark take longer by a factor. All the noise is after the patch, which
// leaves Student's interval the least to spare.
data Trial { slowdowns: List<F64>, looks: Looks }

fn noisy_side(slowdown: F64, shape: Shape, edit rng: Rng) -> Side {
  simulated(edit rng, slowdown, shape, (0.0, 0.01, 0.0, 0.0))
}

fn quiet_side(shape: Shape, edit rng: Rng) -> Side {
  simulated(edit rng, 1.0, shape, (0.0, 0.0, 0.0, 0.0))
}

// Starts from three boots a side, and follows plans until there's an answer or the looks run out.
fn Trial.decision(self, chosen: Settings, edit rng: Rng) -> Decision {
  var before = @slowdowns.map(_ => quiet_side((1, 3, 1, 1), edit rng))
  var after = @slowdowns.map(slowdown => noisy_side(slowdown, (1, 3, 1, 1), edit rng))
  for _ in 0..@looks {
    benchmarks = List.filled_by(@slowdowns.size, i => {
      benchmark_of(benchmark.assess(before[i], after[i], chosen), "{i}")
    })

    :planned(round) = planner.next_round(benchmarks, chosen, usual_costs, 20m)
      else return decide(benchmarks, chosen.tolerance)

    expect decide(benchmarks, chosen.tolerance) == :open
    for work in round.design.work {
      i = work.benchmark.to_int() else panic("its name is its number")
      shape = (1, round.units, work.runs, work.steady)
      before[i].builds[0].boots += quiet_side(shape, edit rng).builds[0].boots
      after[i].builds[0].boots += noisy_side(@slowdowns[i], shape, edit rng).builds[0].boots
    }
  }

  :open
}

// Counts how many of 200 tries end this way. 5% of them is 10.
fn Trial.count(self, ending: Decision, is_shared: Bool = true) -> Int {
  var chosen = Settings { ..usual_settings(), gate: @looks }, rng = random.new(12)
  if is_shared {
    chosen.method.confidence = Confidence(95, @slowdowns.size * @looks)
  }

  List.filled_by(200, _ => @decision(chosen, edit rng)).count(found => found == ending)
}

test "a patch that slows everything by just the tolerance seldom fails, over all its looks" {
  set_time_limit(120s)
  trial = Trial { slowdowns: List.filled(10, 1.02), looks: 3 }
  expect trial.count(:failed) <= 10
  expect trial.count(:failed, is_shared: false) > 60
}

// With one benchmark, only the looks widen its interval.
test "a patch that slows something just beyond the tolerance seldom passes, over all its looks" {
  set_time_limit(120s)
  trial = Trial { slowdowns: [1.0201], looks: 8 }
  expect trial.count(:passed) <= 10
  expect trial.count(:passed, is_shared: false) > 10
}

test "following the gate's plans passes a useless patch, and fails a harmful one" {
  set_time_limit(120s)
  expect Trial { slowdowns: [1.0, 1.0, 1.0], looks: 3 }.count(:passed) >= 190
  expect Trial { slowdowns: [1.0, 1.04, 0.5], looks: 3 }.count(:failed) >= 190
}
