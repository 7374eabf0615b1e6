// Tells whether runs change pace as they go, by more than their jitter would explain.
import math
import ./confidence { Confidence }
import ./timings { Run, Side, mean_of }

const sure = Confidence(99)

// This is far more than rounding can do to a mean, and far less than an interval can show.
const least_effect = 1e-9

// The mean of something that's measured on each run, and its standard deviation from run to run.
data Effect { mean: F64, deviation: F64, runs: Int where it >= 2 }

fn Effect.is_real(self) -> Bool {
  @mean.abs() > max(least_effect, sure.critical(@runs) * @deviation / F64(@runs).sqrt())
}

// Returns none unless two runs could be measured.
fn effect_of(measures: [F64?]) -> Effect? {
  values = measures.filter_map(value => value)
  if values.size < 2 { return none }

  mean = mean_of(values, value => value)
  variance = math.sum_of(values, value => (value - mean).powi(2)) / F64(values.size - 1)
  Effect { mean, deviation: variance.sqrt(), runs: values.size }
}

// Returns how much slower a run's first iteration is than its last, on a log scale.
fn first_over_last(run: Run) -> F64? {
  [first, .., last] = run.iterations[..] else return none
  (first / last).ln()
}

// Whether the runs open slowly, on one side or on the two together.
pub fn opens_slowly(before: Side, after: Side) -> Bool {
  of_before = before.map_runs(first_over_last)
  of_after = after.map_runs(first_over_last)
  [of_before, of_after, of_before + of_after].any(measures => {
    effect_of(measures) is some(effect) and effect.mean > 0.0 and effect.is_real()
  })
}
