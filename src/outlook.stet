// Predicts what more repetitions would do for one open benchmark, and what they would cost.
import math
import ./benchmark { Assessment, Settings, Trimmed }
import ./confidence { Confidence }
import ./costs { Costs }
import ./drift
import ./plan { Count, Price, Unit, Work }
import ./timings { Level, Side }
import ./variation { Variation }
import ./warmup { Policy, has_only_short_runs, revealing_length }

// What a side already has: its units of the level that the round repeats, and its mean's variance.
data Sample { units: Int, variance: F64 }

pub type Outlook {
  pub readonly least: Work,     // the usual shape, with room for the warm-up
  pub readonly may_grow: Bool,  // whether a boot may do more than that
  pub readonly squared_margin_now: F64,
  variances: [F64; 4],
  sides: [Sample; 2],
}

// With one boot on each side, nothing shows how much boots differ. The plan takes it to be 1%, so
// that it doesn't spend the budget on iterations.
const unseen_boot_variance = 0.01 * 0.01

// Whether a price is these seconds, rounded up to a nanosecond.
spec fn is_price_of(price: Int, seconds: F64) -> Bool {
  exact = seconds * 1e9
  exact <= F64(price) and F64(price) <= exact + 2.0 + exact.abs() * 1e-12
}

// Whether the work is for this benchmark, at what the timings of its two sides show it to cost, and
// with room for the longest warm-up of either.
pub spec fn is_work_for(work: Work, name: Str, assessment: Assessment) -> Bool {
  Assessment { before, after, .. } = assessment
  work.benchmark == name
    and is_price_of(work.price.iteration, before.pace.iteration + after.pace.iteration)
    and is_price_of(work.price.cold_start, before.pace.cold_start + after.pace.cold_start)
    and work.warmup == max(before.longest_warmup, after.longest_warmup)
}

// Whether a round that repeats the level `top` has to keep to the usual shape.
pub spec fn must_keep_shape(assessment: Assessment, top: Level, settings: Settings) -> Bool {
  settings.is_gated()
    or assessment.is_uneven()
    or assessment.before.steady.count(top) != assessment.after.steady.count(top)
}

// Whether the work has at least the usual shape, and room for its warm-up. Where it has to keep to
// that shape, only a warm-up that doesn't fit may make its runs longer.
pub spec fn is_well_shaped(
  work: Work,
  assessment: Assessment,
  top: Level,
  settings: Settings,
) -> Bool {
  (usual, policy) = (assessment.usual_shape, settings.warmup)
  length = work.warmup + work.steady
  if work.runs < usual.runs or length < usual.length { return false }
  if policy is :detect and work.warmup > 0 and length < max(5, 2 * work.warmup) { return false }
  if not must_keep_shape(assessment, top, settings) { return true }

  is_for_warmup = if policy.has_room(usual.length, work.warmup) {
    length == 6 and hides_warmup(assessment, policy)
  } else {
    work.steady == policy.least_steady(work.warmup)
  }

  work.runs == usual.runs and (length == usual.length or is_for_warmup)
}

// The round repeats the level `top`. Returns none if a single run's cost is too much for an Int.
pub fn of(name: Str, assessment: Assessment, top: Level, settings: Settings) -> Outlook? {
  claim if result is some(found) { is_work_for(found.least, name, assessment) }
  claim if result is some(found) { is_well_shaped(found.least, assessment, top, settings) }
  claim if result is some(found) { found.may_grow != must_keep_shape(assessment, top, settings) }

  Assessment { before, after, .. } = assessment
  warmup = max(before.longest_warmup, after.longest_warmup)
  iteration = try nanoseconds(before.pace.iteration + after.pace.iteration)
  cold_start = try nanoseconds(before.pace.cold_start + after.pace.cold_start)
  has_equal_units = before.steady.count(top) == after.steady.count(top)
  least = Work {
    benchmark: name,
    runs: assessment.usual_shape.runs,
    warmup,
    steady: steady_length(assessment, warmup, has_equal_units, settings.warmup),
    price: Price { iteration, cold_start },
  }

  pooled = variation.pooled(before.steady, after.steady)
  var variances = [0.0; 4]
  for level in Level.all { variances[Int(level)] = pooled.known(level) }
  unseen = if pooled.at(:build) is none and pooled.at(:boot) is none {
    unseen_boot_variance
  } else {
    0.0
  }

  variances[Int(Level.boot)] += unseen
  sides = [sample(before, top, pooled, unseen), sample(after, top, pooled, unseen)]
  squared_margin_now = squared_margin_of(before.steady, pooled, settings.method.confidence)
    + squared_margin_of(after.steady, pooled, settings.method.confidence)

  // Another shape could dilute a slowdown. And where the sides differ, it could move the ratio by
  // itself.
  may_grow = not settings.is_gated() and not assessment.is_uneven() and has_equal_units
  Outlook { least, may_grow, squared_margin_now, variances, sides }
}

// Returns how many iterations follow the warm-up in a run of the usual length, or in a longer one
// if the warm-up doesn't fit.
fn steady_length(
  assessment: Assessment,
  warmup: Size,
  has_equal_units: Bool,
  policy: Policy,
) -> Count {
  Assessment { before, after, usual_shape, .. } = assessment
  if not policy.has_room(usual_shape.length, warmup) { return policy.least_steady(warmup) }
  if not hides_warmup(assessment, policy) { return usual_shape.length - warmup }

  // The new runs weigh more on the side with fewer units. So if longer ones would have another mean
  // once they're trimmed, they'd move the ratio by themselves.
  would_skew = not has_equal_units
    and drift.depends_on_length(before.steady, after.steady)
    and not drift.is_plain_warmup(before.steady, after.steady)
  if would_skew { usual_shape.length } else { max(usual_shape.length, revealing_length) }
}

// Whether the runs warm up, but are all too short to be trimmed.
fn hides_warmup(assessment: Assessment, policy: Policy) -> Bool {
  Assessment { before, after, .. } = assessment
  policy is :detect
    and before.longest_warmup + after.longest_warmup == 0
    and has_only_short_runs(before.steady)
    and has_only_short_runs(after.steady)
    and drift.opens_slowly(before.steady, after.steady)
}

// A side with one build is bounded by its boots for now, even if the round would add builds.
fn squared_margin_of(side: Side, pooled: Variation, confidence: Confidence) -> F64 {
  top = side.top_level()
  if side.count(top) < 2 { return F64.infinity() }
  confidence.critical(side.count(top)).powi(2) * math.sum(pooled.in_mean_of(side)[Int(top)..])
}

fn sample(side: Trimmed, top: Level, pooled: Variation, unseen: F64) -> Sample {
  Sample {
    units: side.steady.count(top),
    variance: math.sum(pooled.in_mean_of(side.steady)) + unseen,
  }
}

// Rounds up, so that a price is never too low.
fn nanoseconds(seconds: F64) -> Int? {
  claim if result is some(price) { is_price_of(price, seconds) }

  (seconds * 1e9).ceil().to_int()
}

fn Outlook.variance(self, level: Level) -> F64 { @variances[Int(level)] }

// How many runs, and how many steady iterations in all, a boot should hold for each unit of effort.
pub data Rates { runs: F64, iterations: F64 }

// At these rates, another second gains as much on runs as on iterations, and as much on this
// benchmark as on any other: each count is its level's deviation over the root of its cost.
pub fn Outlook.rates(self, costs: Costs) -> Rates {
  if not @may_grow { return Rates { runs: 0.0, iterations: 0.0 } }

  Work { warmup, steady, price, .. } = @least
  iteration_cost = F64(price.iteration) / 1e9
  run_cost =
    2.0 * costs.run.float_seconds() + F64(price.cold_start) / 1e9 + F64(warmup) * iteration_cost

  // Where the best run would be too short, a run's iterations come along with it.
  run_worth = if @is_long_enough(steady, run_cost, iteration_cost) {
    (@variance(:run) + @variance(:iteration) / F64(steady))
      / (run_cost + iteration_cost * F64(steady))
  } else {
    @variance(:run) / run_cost
  }

  Rates { runs: run_worth.sqrt(), iterations: (@variance(:iteration) / iteration_cost).sqrt() }
}

// Whether more runs would gain at least as much as longer ones.
fn Outlook.is_long_enough(self, steady: Count, run_cost: F64, iteration_cost: F64) -> Bool {
  @variance(:iteration) / F64(steady) * run_cost <= @variance(:run) * (iteration_cost * F64(steady))
}

// Whether the work is the least work, but for more runs or longer ones where it may grow.
pub spec fn Outlook.allows(self, work: Work) -> Bool {
  work == Work { ..@least, runs: work.runs, steady: work.steady }
    and work.runs >= @least.runs
    and work.steady >= @least.steady
    and (@may_grow or work == @least)
}

// Returns what a boot should do at this effort, or none if that's too much for an Int.
pub fn Outlook.work_at(self, effort: F64, costs: Costs) -> Work? {
  claim if result is some(work) { @allows(work) }

  if not @may_grow { return @least }

  rates = @rates(costs)
  runs = max(@least.runs, try (effort * rates.runs).round().to_int())
  steady = max(@least.steady, try (effort * rates.iterations / F64(runs)).round().to_int())
  Work { ..@least, runs, steady }
}

// Returns the square of the interval's margin once these units have been added to each side.
pub fn Outlook.squared_margin(
  self,
  unit: Unit,
  units: Count,
  work: Work,
  confidence: Confidence,
) -> F64 {
  of_run = @variance(:run) + @variance(:iteration) / F64(work.steady)
  of_boot = @variance(:boot) + of_run / F64(work.runs)
  of_unit = match unit {
    :boot => of_boot
    :build(boots) => @variance(:build) + of_boot / F64(boots)
  }

  math.sum_of(@sides, side => {
    total = side.units + units
    variance = (F64(side.units).powi(2) * side.variance + F64(units) * of_unit) / F64(total).powi(2)
    confidence.critical(total).powi(2) * variance
  })
}
