// Searches for the round that narrows the pending benchmarks' intervals the most.
//
// A benchmark is pending if both sides have it and it still needs an answer. With the gate, that
// means that its status is open. Without it, it means that its verdict is undecided.
import math
import ./benchmark { Assessment, Benchmark }
import ./confidence { Confidence }
import ./costs { Cost, Costs }
import ./gate
import ./outlook { Outlook }
import ./plan { Count, Design, Plan, Unit, Work }
import ./settings { Settings }
import ./shape
import ./timings { Level }

pub type NextRound =
  | planned(Plan)
  | none_undecided  // nothing is pending, without the gate
  | none_open       // nothing is pending, with it
  | patch_fails
  | unaffordable(least: Cost?)  // what the smallest round costs, if any budget covers it
  | no_gain  // all that the budget buys is too noisy, or too few builds to bound a side by

// Each try spends this much more on a boot's work than the last.
const effort_step = 1.05

spec fn is_pending(benchmark: Benchmark, settings: Settings) -> Bool {
  :assessed(assessment) = benchmark.outcome else return false
  if not settings.is_gated() { return assessment.verdict == :undecided }

  not gate.is_cleared(benchmark, settings.tolerance)
    and not gate.is_regressed(benchmark, settings.tolerance)
}

spec fn is_work_for(work: Work, benchmark: Benchmark) -> Bool {
  benchmark.outcome is :assessed(assessment)
    and outlook.is_work_for(work, benchmark.name, assessment)
}

// Whether the plan has work for just the pending benchmarks, in their order, and each at its own
// prices.
pub spec fn covers(chosen: Plan, benchmarks: [Benchmark], settings: Settings) -> Bool {
  pending = benchmarks.filter(benchmark => is_pending(benchmark, settings))
  chosen.design.work.size == pending.size
    and every i, benchmark in pending { is_work_for(chosen.design.work[i], benchmark) }
}

spec fn added_level(unit: Unit) -> Level {
  if unit is :boot { :boot } else { :build }
}

spec fn is_well_shaped(chosen: Plan, benchmarks: [Benchmark], settings: Settings) -> Bool {
  pending = benchmarks.filter(benchmark => is_pending(benchmark, settings))
  Design { unit, work } = chosen.design
  work.size == pending.size and every i, benchmark in pending {
    benchmark.outcome is :assessed(assessment)
      and shape.is_well_shaped(work[i], assessment, added_level(unit), settings)
  }
}

pub fn next_round(
  benchmarks: [Benchmark],
  settings: Settings,
  costs: Costs,
  budget: Cost,
) -> NextRound {
  claim if result is :planned(chosen) { chosen.is_within(costs, budget) }
  claim if result is :planned(chosen) { covers(chosen, benchmarks, settings) }
  claim if result is :planned(chosen) { is_well_shaped(chosen, benchmarks, settings) }
  claim if result is :unaffordable(some(least)) { least > budget }
  claim (result is :patch_fails)
    == (settings.is_gated()
      and any each in benchmarks { gate.is_regressed(each, settings.tolerance) })
  claim if result is not :patch_fails {
    is_settled = not benchmarks.any(benchmark => is_pending(benchmark, settings))
    (result is :none_undecided) == (is_settled and not settings.is_gated())
      and (result is :none_open) == (is_settled and settings.is_gated())
  }

  if settings.is_gated() and gate.decide(benchmarks, settings.tolerance) == :failed {
    return :patch_fails
  }

  top = repeated_level(benchmarks, settings)
  var outlooks = List<Outlook>()
  for at, benchmark in benchmarks {
    invariant are_outlooks_for(
      outlooks,
      benchmarks[..at].filter(each => is_pending(each, settings)),
      top,
      settings,
    )

    assessment = pending_assessment(benchmark, settings) else continue
    found = outlook.of(benchmark.name, assessment, top, settings) else return :unaffordable(none)
    outlooks.push(found)
  }

  if outlooks.is_empty() {
    return if settings.is_gated() { :none_open } else { :none_undecided }
  }

  smallest = Design {
    unit: if top == :build { :build(1) } else { :boot },
    work: outlooks.map(each => each.least),
  }

  first =
    plan.fit(smallest, costs, budget) else return :unaffordable(plan.least_budget(smallest, costs))
  confidence = settings.method.confidence
  best = search(first, outlooks, confidence, costs, budget)
  doubt_now = math.sum_of(outlooks, each => each.forecast.squared_margin_now)
  if doubt(best, outlooks, confidence) < doubt_now { :planned(best) } else { :no_gain }
}

spec fn are_outlooks_for(
  outlooks: [Outlook],
  pending: [Benchmark],
  top: Level,
  settings: Settings,
) -> Bool {
  outlooks.size == pending.size and every i, benchmark in pending {
    is_work_for(outlooks[i].least, benchmark)
      and benchmark.outcome is :assessed(assessment)
      and shape.is_well_shaped(outlooks[i].least, assessment, top, settings)
      and outlooks[i].may_grow != shape.must_keep_shape(assessment, top, settings)
  }
}

spec fn is_allowed(work: [Work], outlooks: [Outlook]) -> Bool {
  work.size == outlooks.size and every i, each in outlooks { each.allows(work[i]) }
}

// Returns the benchmark's assessment if it's pending.
fn pending_assessment(benchmark: Benchmark, settings: Settings) -> read Assessment? {
  :assessed(assessment) = benchmark.outcome else return none
  needs_more = if settings.is_gated() {
    gate.status(benchmark, settings.tolerance) == :open
  } else {
    assessment.verdict == :undecided
  }

  if needs_more { assessment } else { none }
}

// More boots of the same builds would leave the builds' own variation as it is. But a second build
// isn't asked of a maintainer who compares one with one.
fn repeated_level(benchmarks: [Benchmark], settings: Settings) -> Level {
  has_builds = benchmarks.any(benchmark => {
    assessment = pending_assessment(benchmark, settings) else return false
    assessment.before.steady.builds.size > 1 or assessment.after.steady.builds.size > 1
  })

  if has_builds { :build } else { :boot }
}

// Starting from the smallest design, tries ever more work in each boot, and ever more boots in each
// build. The budget then decides how many units there are.
fn search(
  first: Plan,
  outlooks: [Outlook],
  confidence: Confidence,
  costs: Costs,
  budget: Cost,
) -> Plan {
  proved require first.is_within(costs, budget) and is_allowed(first.design.work, outlooks)
  claim result.is_within(costs, budget) and is_allowed(result.design.work, outlooks)
  claim added_level(result.design.unit) == added_level(first.design.unit)

  var best = first, lowest = doubt(first, outlooks, confidence)
  for work in work_ladder(first.design.unit, outlooks, costs, budget) {
    var design = Design { unit: first.design.unit, work }
    while plan.fit(design, costs, budget) is some(candidate) {
      invariant best.is_within(costs, budget) and is_allowed(best.design.work, outlooks)

      candidate_doubt = doubt(candidate, outlooks, confidence)
      if candidate_doubt < lowest {
        best = candidate
        lowest = candidate_doubt
      }

      :build(boots) = design.unit else break
      design.unit = :build(boots + boots.ceil_div(20))
    }
  }

  best
}

// Returns what a boot might do, from the least up to the most that one unit could afford.
fn work_ladder(unit: Unit, outlooks: [Outlook], costs: Costs, budget: Cost) -> List<List<Work>> {
  claim every work in result { is_allowed(work, outlooks) }

  var ladder: List<List<Work>> = [outlooks.map(each => each.least)]
  var fastest = 0.0
  for each in outlooks {
    rates = each.rates(costs) else continue
    fastest = max(fastest, max(rates.runs, rates.iterations))
  }

  // No work may grow, or none would gain by it.
  if fastest == 0.0 { return ladder }

  var effort = 1.0 / fastest
  loop {
    effort *= effort_step
    work = outlooks.filter_map(each => each.work_at(effort, costs))
    if work.size < outlooks.size or plan.fit(Design { unit, work }, costs, budget) is none {
      return ladder
    }

    if ladder.last() != work { ladder.push(work) }
  }
}

// Adds up the squared margins that the benchmarks would have after this round.
fn doubt(round: Plan, outlooks: [Outlook], confidence: Confidence) -> F64 {
  math.sum_of_pairs(outlooks, round.design.work, (each, work) => {
    each.forecast.squared_margin(round.design.unit, round.units, work, confidence)
  })
}
