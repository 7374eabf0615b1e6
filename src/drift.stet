// Tells whether runs change pace as they go, by more than their jitter would explain.
//
// It answers two questions for shape.stet, about runs that are too short to trim. `opens_slowly`
// says whether longer runs are needed, and `keeps_mean_if_longer` whether they'd be comparable.
import math
import ./confidence { Confidence }
import ./timings { Run, Side, mean_of }
import ./warmup { shortest_detectable }

const sure = Confidence(99)

// This is far more than rounding can do to a mean, and far less than an interval can show.
const least_effect = 1e-9

// The mean of something that's measured on each run, and its standard deviation from run to run.
data Effect { mean: F64, deviation: F64, runs: Int where it >= 2 }

fn Effect.is_real(self) -> Bool {
  @mean.abs() > max(least_effect, sure.critical(@runs) * @deviation / F64(@runs).sqrt())
}

// Returns none unless two runs could be measured.
fn effect_of(measures: [F64?]) -> Effect? {
  values = measures.filter_map(value => value)
  if values.size < 2 { return none }

  mean = mean_of(values, value => value)
  variance = math.sum_of(values, value => (value - mean).powi(2)) / F64(values.size - 1)
  Effect { mean, deviation: variance.sqrt(), runs: values.size }
}

// Returns how much slower a run's first iteration is than its last, on a log scale.
fn first_over_last(run: Run) -> F64? {
  [first, .., last] = run.iterations[..] else return none
  (first / last).ln()
}

// Whether the runs open slowly, on one side or on the two together.
pub fn opens_slowly(before: Side, after: Side) -> Bool {
  of_before = before.map_runs(first_over_last)
  of_after = after.map_runs(first_over_last)
  [of_before, of_after, of_before + of_after].any(measures => {
    effect_of(measures) is some(effect) and effect.mean > 0.0 and effect.is_real()
  })
}

// Whether longer runs would have the same mean as these short ones, once all of them are trimmed.
// The rest of this file serves only this question.
pub fn keeps_mean_if_longer(before: Side, after: Side) -> Bool {
  not depends_on_length(before, after) or is_plain_warmup(before, after)
}

fn shared_effect(before: Side, after: Side, measure: fn(Run) -> F64?) -> Effect? {
  effect_of(before.map_runs(run => measure(run)) + after.map_runs(run => measure(run)))
}

// Whether trimming would leave these short runs steady. Their opening has to be far enough beyond
// the jitter for every long run to show it, and they mustn't slow down again after it.
fn is_plain_warmup(before: Side, after: Side) -> Bool {
  for at in 1..shortest_detectable {
    step = shared_effect(before, after, run => {
      ((try run.iterations.get(at)) / run.iterations[at - 1]).ln()
    })

    if step is some(effect) and effect.mean > 0.0 and effect.is_real() { return false }
  }

  shared_effect(before, after, first_over_last) is some(opening)
    and opening.mean > 4.0 * opening.deviation
}

// A run is cut after its first iteration, before its last, and at even steps in between.
const cut_steps = 12

// Whether the runs' means would have been different if they had stopped sooner.
fn depends_on_length(before: Side, after: Side) -> Bool {
  for step in 0..=cut_steps {
    effect = shared_effect(before, after, run => cut_short(run, step)) else return false
    if effect.is_real() { return true }
  }

  false
}

// Returns how much slower the run was up to the cut than as a whole, as a fraction.
fn cut_short(run: Run, step: Size) -> F64? {
  if run.iterations.size < 2 { return none }
  opening = run.iterations[..1 + (run.iterations.size - 2) * step / cut_steps]
  mean_of(opening, seconds => seconds) / run.mean() - 1.0
}
