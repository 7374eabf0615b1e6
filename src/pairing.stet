// Pairs the two files' benchmarks by name, and assesses those that both have.
import ./benchmark { Benchmark, Outcome, assess }
import ./settings { Settings }
import ./timings { Side, Suite }

// A fixed or a usual warm-up would leave nothing of one of this benchmark's runs.
pub data WarmupTooLong { benchmark: Text, iterations: Int, warmup: Int }

// Whether the outcome comes from the timings that each file has under the benchmark's own name.
pub spec fn is_from(found: Benchmark, before: Suite, after: Suite, settings: Settings) -> Bool {
  match (side_of(before, found.name), side_of(after, found.name)) {
    (some(old_side), some(new_side)) => found.outcome is :assessed(assessment)
      and assess(old_side, new_side, settings) returns expected
      and identical(assessment, expected)
    (some(_), none) => found.outcome is :only_before
    (none, some(_)) => found.outcome is :only_after
    (none, none) =>
      found.outcome is :all_skipped and (before.has(found.name) or after.has(found.name))
  }
}

fn side_of(suite: Suite, name: Str) -> read Side? {
  claim if suite.get(name) is some(side) { identical(result, side) } else { result is none }

  try suite.get(name)
}

pub fn names(before: Suite, after: Suite) -> List<Text> {
  Set.of(before.keys() + after.keys()).keys().sorted()
}

// Returns every benchmark that either file has, in the order of their names.
pub fn assess_all(before: Suite, after: Suite, settings: Settings) -> List<Benchmark> {
  claim if succeeds {
    every benchmark in result { is_from(benchmark, before, after, settings) }
  }

  // None is left out, and none is listed twice.
  claim if succeeds {
    (every name, _ in before {
      any benchmark in result { benchmark.name == name }
    })
      and (every name, _ in after {
        any benchmark in result { benchmark.name == name }
      })
      and every i in 1..result.size { result[i - 1].name < result[i].name }
  }

  // The benchmark that a refusal names is one that can't be assessed.
  claim if fails problem {
    side_of(before, problem.benchmark) is some(old_side)
      and side_of(after, problem.benchmark) is some(new_side)
      and assess(old_side, new_side, settings) fails _
  }

  names(before, after).map(name => {
    outcome: Outcome = match (side_of(before, name), side_of(after, name)) {
      (some(old_side), some(new_side)) => :assessed(assess(old_side, new_side, settings) catch e {
        fail WarmupTooLong { benchmark: name, iterations: e.iterations, warmup: e.warmup }
      })
      (some(_), none) => :only_before
      (none, some(_)) => :only_after
      (none, none) => :all_skipped
    }

    Benchmark { name, outcome }
  })
}
