// Predicts what more repetitions would do for one open benchmark, and what they would cost.
import math
import ./benchmark { Assessment, Settings, Trimmed }
import ./confidence { Confidence }
import ./costs { Costs }
import ./drift
import ./plan { Count, Price, Unit, Work }
import ./timings { Level, Side }
import ./variation { Variation }
import ./warmup { Policy, has_only_short_runs, revealing_length }

// What a side already has: its units of the level that the round repeats, and its mean's variance.
data Sample { units: Int, variance: F64 }

pub type Outlook {
  pub readonly least: Work,          // one run, as short as it can be
  pub readonly most_steady: Count?,  // in a run, if there's a limit
  pub readonly squared_margin_now: F64,
  variances: [F64; 4],
  sides: [Sample; 2],
}
  claim if @most_steady is some(most) { @least.steady <= most }

// With one boot on each side, nothing shows how much boots differ. The plan takes it to be 1%, so
// that it doesn't spend the budget on iterations.
const unseen_boot_variance = 0.01 * 0.01

// Whether a price is these seconds, rounded up to a nanosecond.
spec fn is_price_of(price: Int, seconds: F64) -> Bool {
  exact = seconds * 1e9
  exact <= F64(price) and F64(price) <= exact + 2.0 + exact.abs() * 1e-12
}

// Whether the work is for this benchmark, at what the timings of its two sides show it to cost, and
// with room for the longest warm-up of either.
pub spec fn is_work_for(work: Work, name: Str, assessment: Assessment) -> Bool {
  Assessment { before, after, .. } = assessment
  work.benchmark == name
    and is_price_of(work.price.iteration, before.pace.iteration + after.pace.iteration)
    and is_price_of(work.price.cold_start, before.pace.cold_start + after.pace.cold_start)
    and work.warmup == max(before.longest_warmup, after.longest_warmup)
}

// Whether the sides are uneven, or have different numbers of the units that the round adds.
spec fn sides_differ(assessment: Assessment, top: Level) -> Bool {
  assessment.is_uneven()
    or assessment.before.steady.count(top) != assessment.after.steady.count(top)
}

// Whether runs with up to `most` steady iterations suit a round that repeats the level `top`. Where
// the sides differ, they're no longer than a timed one, or else just what a warm-up needs.
pub spec fn is_short_enough(
  most: Count?,
  assessment: Assessment,
  top: Level,
  policy: Policy,
) -> Bool {
  Assessment { before, after, .. } = assessment
  if not sides_differ(assessment, top) { return true }

  steady = most else return false
  warmup = max(before.longest_warmup, after.longest_warmup)
  warmup + steady <= max(before.longest_length, after.longest_length)
    or steady <= policy.least_steady(warmup)
    or (steady <= 6 and hides_warmup(assessment, policy))
}

// Where the sides differ, a run mustn't be shorter than every timed one, or it would cut the shared
// stretch.
pub spec fn keeps_stretch(steady: Count, assessment: Assessment, top: Level) -> Bool {
  Assessment { before, after, .. } = assessment
  length = max(before.longest_warmup, after.longest_warmup) + steady
  not sides_differ(assessment, top)
    or length >= before.shortest_length
    or length >= after.shortest_length
}

// The round repeats the level `top`. Returns none if a single run's cost is too much for an Int.
pub fn of(name: Str, assessment: Assessment, top: Level, settings: Settings) -> Outlook? {
  claim if result is some(found) { is_work_for(found.least, name, assessment) }
  claim if result is some(found) { keeps_stretch(found.least.steady, assessment, top) }
  claim if result is some(found) {
    is_short_enough(found.most_steady, assessment, top, settings.warmup)
  }

  Assessment { before, after, .. } = assessment
  warmup = max(before.longest_warmup, after.longest_warmup)
  iteration = try nanoseconds(before.pace.iteration + after.pace.iteration)
  cold_start = try nanoseconds(before.pace.cold_start + after.pace.cold_start)
  length = run_length(assessment, top, settings.warmup)
  least = Work {
    benchmark: name,
    runs: 1,
    warmup,
    steady: length.least,
    price: Price { iteration, cold_start },
  }

  pooled = variation.pooled(before.steady, after.steady)
  var variances = [0.0; 4]
  for level in Level.all { variances[Int(level)] = pooled.known(level) }
  unseen = if pooled.at(:build) is none and pooled.at(:boot) is none {
    unseen_boot_variance
  } else {
    0.0
  }

  variances[Int(Level.boot)] += unseen
  sides = [sample(before, top, pooled, unseen), sample(after, top, pooled, unseen)]
  squared_margin_now = squared_margin_of(before.steady, pooled, settings.method.confidence)
    + squared_margin_of(after.steady, pooled, settings.method.confidence)
  Outlook { least, squared_margin_now, most_steady: length.most, variances, sides }
}

// The fewest steady iterations that a planned run can have, and the most, if there's a limit.
data RunLength { least: Count, most: Count? }

fn run_length(assessment: Assessment, top: Level, policy: Policy) -> RunLength {
  claim keeps_stretch(result.least, assessment, top)
  claim is_short_enough(result.most, assessment, top, policy)

  Assessment { before, after, .. } = assessment
  warmup = max(before.longest_warmup, after.longest_warmup)

  // The new runs weigh more on the side with fewer units. So if another length would give them
  // another mean, they'd move the ratio by themselves.
  surplus = before.steady.count(top) - after.steady.count(top)
  would_skew = surplus != 0 and drift.depends_on_length(before.steady, after.steady)
  must_reveal = hides_warmup(assessment, policy)
    and (not would_skew or drift.is_plain_warmup(before.steady, after.steady))
  least = if must_reveal { revealing_length } else { policy.least_steady(warmup) }
  if would_skew and not must_reveal {
    timed = if surplus > 0 { before.usual_length } else { after.usual_length }
    steady = if policy.has_room(timed, warmup) { timed - warmup } else { least }
    return RunLength { least: steady, most: steady }
  }

  if surplus == 0 and not assessment.is_uneven() { return RunLength { least, most: none } }

  // A shorter run would cut the shared stretch. And runs that have kept an even pace so far may
  // still change it just past the longest one.
  RunLength {
    least: max(least, min(before.shortest_length, after.shortest_length) - warmup),
    most: max(least, max(before.longest_length, after.longest_length) - warmup),
  }
}

// Whether the runs warm up, but are all too short to be trimmed.
fn hides_warmup(assessment: Assessment, policy: Policy) -> Bool {
  Assessment { before, after, .. } = assessment
  policy is :detect
    and before.longest_warmup + after.longest_warmup == 0
    and has_only_short_runs(before.steady)
    and has_only_short_runs(after.steady)
    and drift.opens_slowly(before.steady, after.steady)
}

// A side with one build is bounded by its boots for now, even if the round would add builds.
fn squared_margin_of(side: Side, pooled: Variation, confidence: Confidence) -> F64 {
  top = side.top_level()
  if side.count(top) < 2 { return F64.infinity() }
  confidence.critical(side.count(top)).powi(2) * math.sum(pooled.in_mean_of(side)[Int(top)..])
}

fn sample(side: Trimmed, top: Level, pooled: Variation, unseen: F64) -> Sample {
  Sample {
    units: side.steady.count(top),
    variance: math.sum(pooled.in_mean_of(side.steady)) + unseen,
  }
}

// Rounds up, so that a price is never too low.
fn nanoseconds(seconds: F64) -> Int? {
  claim if result is some(price) { is_price_of(price, seconds) }

  (seconds * 1e9).ceil().to_int()
}

fn Outlook.variance(self, level: Level) -> F64 { @variances[Int(level)] }

// How many runs, and how many steady iterations in all, a boot should hold for each unit of effort.
pub data Rates { runs: F64, iterations: F64 }

// At these rates, another second gains as much on runs as on iterations, and as much on this
// benchmark as on any other: each count is its level's deviation over the root of its cost.
pub fn Outlook.rates(self, costs: Costs) -> Rates {
  Work { warmup, steady, price, .. } = @least
  iteration_cost = F64(price.iteration) / 1e9
  run_cost =
    2.0 * costs.run.float_seconds() + F64(price.cold_start) / 1e9 + F64(warmup) * iteration_cost

  // Where the best run would be too short or too long, a run's iterations come along with it.
  run_worth = if @forced_steady(run_cost, iteration_cost) is some(forced) {
    (@variance(:run) + @variance(:iteration) / F64(forced))
      / (run_cost + iteration_cost * F64(forced))
  } else {
    @variance(:run) / run_cost
  }

  may_lengthen = @most_steady != steady
  iteration_worth = if may_lengthen { @variance(:iteration) / iteration_cost } else { 0.0 }
  Rates { runs: run_worth.sqrt(), iterations: iteration_worth.sqrt() }
}

// Returns the limit on a run's steady iterations that its best length would pass, if there is one.
fn Outlook.forced_steady(self, run_cost: F64, iteration_cost: F64) -> Count? {
  if @is_long_enough(@least.steady, run_cost, iteration_cost) { return @least.steady }
  most = try @most_steady
  if @is_long_enough(most, run_cost, iteration_cost) { none } else { most }
}

// Whether more runs would gain at least as much as longer ones.
fn Outlook.is_long_enough(self, steady: Count, run_cost: F64, iteration_cost: F64) -> Bool {
  @variance(:iteration) / F64(steady) * run_cost <= @variance(:run) * (iteration_cost * F64(steady))
}

// Whether the work is the least work, but for more runs, or longer ones within the limit.
pub spec fn Outlook.allows(self, work: Work) -> Bool {
  work == Work { ..@least, runs: work.runs, steady: work.steady }
    and work.steady >= @least.steady
    and if @most_steady is some(most) { work.steady <= most } else { true }
}

// Returns what a boot should do at this effort, or none if that's too much for an Int.
pub fn Outlook.work_at(self, effort: F64, costs: Costs) -> Work? {
  claim if result is some(work) { @allows(work) }

  rates = @rates(costs)
  runs = max(1, try (effort * rates.runs).round().to_int())
  wanted = max(@least.steady, try (effort * rates.iterations / F64(runs)).round().to_int())
  steady = if @most_steady is some(most) { min(wanted, most) } else { wanted }
  Work { ..@least, runs, steady }
}

// Returns the square of the interval's margin once these units have been added to each side.
pub fn Outlook.squared_margin(
  self,
  unit: Unit,
  units: Count,
  work: Work,
  confidence: Confidence,
) -> F64 {
  of_run = @variance(:run) + @variance(:iteration) / F64(work.steady)
  of_boot = @variance(:boot) + of_run / F64(work.runs)
  of_unit = match unit {
    :boot => of_boot
    :build(boots) => @variance(:build) + of_boot / F64(boots)
  }

  math.sum_of(@sides, side => {
    total = side.units + units
    variance = (F64(side.units).powi(2) * side.variance + F64(units) * of_unit) / F64(total).powi(2)
    confidence.critical(total).powi(2) * variance
  })
}
