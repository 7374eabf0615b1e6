// Predicts what more repetitions would do for one open benchmark, and what they would cost.
import math
import ./benchmark { Assessment, Settings, Trimmed }
import ./confidence { Confidence }
import ./costs { Costs }
import ./plan { Count, Price, Unit, Work }
import ./shape { LeastShape, is_well_shaped, must_keep_shape }
import ./timings { Level, Side }
import ./variation { Variation }

// What a side already has: its units of the level that the round repeats, and its mean's variance.
data Sample { units: Int, variance: F64 }

pub type Outlook {
  pub readonly least: Work,     // the usual shape, with room for the warm-up
  pub readonly may_grow: Bool,  // whether a boot may do more than that
  pub readonly squared_margin_now: F64,
  variances: [F64; 4],
  sides: [Sample; 2],
}

// With one boot on each side, nothing shows how much boots differ. The plan takes it to be 1%, so
// that it doesn't spend the budget on iterations.
const unseen_boot_variance = 0.01 * 0.01

// Whether a price is these seconds, rounded up to a nanosecond.
spec fn is_price_of(price: Int, seconds: F64) -> Bool {
  exact = seconds * 1e9
  exact <= F64(price) and F64(price) <= exact + 2.0 + exact.abs() * 1e-12
}

// Whether the work is for this benchmark, at what the timings of its two sides show it to cost, and
// with room for the longest warm-up of either.
pub spec fn is_work_for(work: Work, name: Str, assessment: Assessment) -> Bool {
  Assessment { before, after, .. } = assessment
  work.benchmark == name
    and is_price_of(work.price.iteration, before.pace.iteration + after.pace.iteration)
    and is_price_of(work.price.cold_start, before.pace.cold_start + after.pace.cold_start)
    and work.warmup == max(before.longest_warmup, after.longest_warmup)
}

// The round repeats the level `top`. Returns none if a single run's cost is too much for an Int.
pub fn of(name: Str, assessment: Assessment, top: Level, settings: Settings) -> Outlook? {
  claim if result is some(found) { is_work_for(found.least, name, assessment) }
  claim if result is some(found) { is_well_shaped(found.least, assessment, top, settings) }
  claim if result is some(found) { found.may_grow != must_keep_shape(assessment, top, settings) }

  Assessment { before, after, .. } = assessment
  iteration = try nanoseconds(before.pace.iteration + after.pace.iteration)
  cold_start = try nanoseconds(before.pace.cold_start + after.pace.cold_start)
  LeastShape { runs, warmup, steady } = shape.least(assessment, top, settings.warmup)
  least = Work { benchmark: name, runs, warmup, steady, price: Price { iteration, cold_start } }

  pooled = variation.pooled(before.steady, after.steady)
  var variances = [0.0; 4]
  for level in Level.all { variances[Int(level)] = pooled.known(level) }
  unseen = if pooled.at(:build) is none and pooled.at(:boot) is none {
    unseen_boot_variance
  } else {
    0.0
  }

  variances[Int(Level.boot)] += unseen
  sides = [sample(before, top, pooled, unseen), sample(after, top, pooled, unseen)]
  squared_margin_now = squared_margin_of(before.steady, pooled, settings.method.confidence)
    + squared_margin_of(after.steady, pooled, settings.method.confidence)

  may_grow = shape.may_grow(assessment, top, settings)
  Outlook { least, may_grow, squared_margin_now, variances, sides }
}

// A side with one build is bounded by its boots for now, even if the round would add builds.
fn squared_margin_of(side: Side, pooled: Variation, confidence: Confidence) -> F64 {
  top = side.top_level()
  if side.count(top) < 2 { return F64.infinity() }
  confidence.critical(side.count(top)).powi(2) * math.sum(pooled.in_mean_of(side)[Int(top)..])
}

fn sample(side: Trimmed, top: Level, pooled: Variation, unseen: F64) -> Sample {
  Sample {
    units: side.steady.count(top),
    variance: math.sum(pooled.in_mean_of(side.steady)) + unseen,
  }
}

// Rounds up, so that a price is never too low.
fn nanoseconds(seconds: F64) -> Int? {
  claim if result is some(price) { is_price_of(price, seconds) }

  (seconds * 1e9).ceil().to_int()
}

fn Outlook.variance(self, level: Level) -> F64 { @variances[Int(level)] }

// How many runs, and how many steady iterations in all, a boot should hold for each unit of effort.
pub data Rates { runs: F64, iterations: F64 }

// At these rates, another second gains as much on runs as on iterations, and as much on this
// benchmark as on any other: each count is its level's deviation over the root of its cost.
pub fn Outlook.rates(self, costs: Costs) -> Rates {
  if not @may_grow { return Rates { runs: 0.0, iterations: 0.0 } }

  Work { warmup, steady, price, .. } = @least
  iteration_cost = F64(price.iteration) / 1e9
  run_cost =
    2.0 * costs.run.float_seconds() + F64(price.cold_start) / 1e9 + F64(warmup) * iteration_cost

  // Where the best run would be too short, a run's iterations come along with it.
  run_worth = if @is_long_enough(steady, run_cost, iteration_cost) {
    (@variance(:run) + @variance(:iteration) / F64(steady))
      / (run_cost + iteration_cost * F64(steady))
  } else {
    @variance(:run) / run_cost
  }

  Rates { runs: run_worth.sqrt(), iterations: (@variance(:iteration) / iteration_cost).sqrt() }
}

// Whether more runs would gain at least as much as longer ones.
fn Outlook.is_long_enough(self, steady: Count, run_cost: F64, iteration_cost: F64) -> Bool {
  @variance(:iteration) / F64(steady) * run_cost <= @variance(:run) * (iteration_cost * F64(steady))
}

// Whether the work is the least work, but for more runs or longer ones where it may grow.
pub spec fn Outlook.allows(self, work: Work) -> Bool {
  work == Work { ..@least, runs: work.runs, steady: work.steady }
    and work.runs >= @least.runs
    and work.steady >= @least.steady
    and (@may_grow or work == @least)
}

// Returns what a boot should do at this effort, or none if that's too much for an Int.
pub fn Outlook.work_at(self, effort: F64, costs: Costs) -> Work? {
  claim if result is some(work) { @allows(work) }

  if not @may_grow { return @least }

  rates = @rates(costs)
  runs = max(@least.runs, try (effort * rates.runs).round().to_int())
  steady = max(@least.steady, try (effort * rates.iterations / F64(runs)).round().to_int())
  Work { ..@least, runs, steady }
}

// Returns the square of the interval's margin once these units have been added to each side.
pub fn Outlook.squared_margin(
  self,
  unit: Unit,
  units: Count,
  work: Work,
  confidence: Confidence,
) -> F64 {
  of_run = @variance(:run) + @variance(:iteration) / F64(work.steady)
  of_boot = @variance(:boot) + of_run / F64(work.runs)
  of_unit = match unit {
    :boot => of_boot
    :build(boots) => @variance(:build) + of_boot / F64(boots)
  }

  math.sum_of(@sides, side => {
    total = side.units + units
    variance = (F64(side.units).powi(2) * side.variance + F64(units) * of_unit) / F64(total).powi(2)
    confidence.critical(total).powi(2) * variance
  })
}
