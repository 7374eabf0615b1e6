// Works out what a boot could do for one benchmark, and at what price.
import ./benchmark { Assessment }
import ./costs { Costs }
import ./forecast { Forecast }
import ./pace { Pace }
import ./plan { Count, Price, Work }
import ./settings { Settings }
import ./shape { LeastShape, is_well_shaped, must_keep_shape }
import ./timings { Level }

pub type Outlook {
  pub readonly least: Work,     // the usual shape, with room for the warm-up
  pub readonly may_grow: Bool,  // whether a boot may do more than that
  pub readonly forecast: Forecast,
}

// Whether a price is these seconds, rounded up to a nanosecond.
spec fn is_price_of(price: Int, seconds: F64) -> Bool {
  exact = seconds * 1e9
  exact <= F64(price) and F64(price) <= exact + 2.0 + exact.abs() * 1e-12
}

// Whether the work is for this benchmark, at what the timings of its two sides show it to cost, and
// with room for the longest warm-up of either.
pub spec fn is_work_for(work: Work, name: Str, assessment: Assessment) -> Bool {
  Assessment { before, after, .. } = assessment
  work.benchmark == name
    and is_price_of(work.price.iteration, before.pace.iteration + after.pace.iteration)
    and is_price_of(work.price.cold_start, before.pace.cold_start + after.pace.cold_start)
    and work.warmup == max(before.longest_warmup, after.longest_warmup)
}

// The round repeats the level `top`. Returns none if a single run's cost is too much for an Int.
pub fn of(name: Str, assessment: Assessment, top: Level, settings: Settings) -> Outlook? {
  claim if result is some(found) { is_work_for(found.least, name, assessment) }
  claim if result is some(found) { is_well_shaped(found.least, assessment, top, settings) }
  claim if result is some(found) { found.may_grow != must_keep_shape(assessment, top, settings) }

  price = try price_of(assessment.before.pace, assessment.after.pace)
  LeastShape { runs, warmup, steady } = shape.least(assessment, top, settings.warmup)
  Outlook {
    least: Work { benchmark: name, runs, warmup, steady, price },
    may_grow: shape.may_grow(assessment, top, settings),
    forecast: forecast.of(assessment, top, settings.method.confidence),
  }
}

fn price_of(before: Pace, after: Pace) -> Price? {
  iteration = try nanoseconds(before.iteration + after.iteration)
  cold_start = try nanoseconds(before.cold_start + after.cold_start)
  Price { iteration, cold_start }
}

// Rounds up, so that a price is never too low.
fn nanoseconds(seconds: F64) -> Int? {
  claim if result is some(price) { is_price_of(price, seconds) }

  (seconds * 1e9).ceil().to_int()
}

fn Outlook.variance(self, level: Level) -> F64 { @forecast.variance(level) }

// How many runs, and how many steady iterations in all, a boot should hold for each unit of effort.
pub data Rates { runs: F64, iterations: F64 }

// At these rates, another second gains as much on runs as on iterations, and as much on this
// benchmark as on any other: each count is its level's deviation over the root of its cost. Returns
// none if the work may not grow.
pub fn Outlook.rates(self, costs: Costs) -> Rates? {
  if not @may_grow { return none }

  Work { warmup, steady, price, .. } = @least
  iteration_cost = F64(price.iteration) / 1e9
  run_cost =
    2.0 * costs.run.float_seconds() + F64(price.cold_start) / 1e9 + F64(warmup) * iteration_cost

  // Where the best run would be too short, a run's iterations come along with it.
  run_worth = if @is_long_enough(steady, run_cost, iteration_cost) {
    (@variance(:run) + @variance(:iteration) / F64(steady))
      / (run_cost + iteration_cost * F64(steady))
  } else {
    @variance(:run) / run_cost
  }

  Rates { runs: run_worth.sqrt(), iterations: (@variance(:iteration) / iteration_cost).sqrt() }
}

// Whether more runs would gain at least as much as longer ones.
fn Outlook.is_long_enough(self, steady: Count, run_cost: F64, iteration_cost: F64) -> Bool {
  @variance(:iteration) / F64(steady) * run_cost <= @variance(:run) * (iteration_cost * F64(steady))
}

// Whether the work is the least work, but for more runs or longer ones where it may grow.
pub spec fn Outlook.allows(self, work: Work) -> Bool {
  work == Work { ..@least, runs: work.runs, steady: work.steady }
    and work.runs >= @least.runs
    and work.steady >= @least.steady
    and (@may_grow or work == @least)
}

// Returns what a boot should do at this effort, or none if that's too much for an Int.
pub fn Outlook.work_at(self, effort: F64, costs: Costs) -> Work? {
  claim if result is some(work) { @allows(work) }

  rates = @rates(costs) else return @least
  runs = max(@least.runs, try (effort * rates.runs).round().to_int())
  steady = max(@least.steady, try (effort * rates.iterations / F64(runs)).round().to_int())
  Work { ..@least, runs, steady }
}
