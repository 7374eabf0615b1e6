// Prices the next round, and fits it to the budget. All the sums are exact, in nanoseconds.
import ./costs { Cost, Costs }

pub type Count = Int where it >= 1

// What one benchmark takes, on the two sides together.
pub data Price {
  iteration: Count,
  // how much longer a run's opening is than as many steady iterations
  cold_start: Int where it >= 0,
}

// What each boot does for one benchmark. A run has `warmup` iterations and then `steady` more.
pub data Work { benchmark: Text, runs: Count, warmup: Size, steady: Count, price: Price }

// The unit that a round repeats on each side: a boot of the build that's there, or a new build.
pub type Unit = boot | build(boots: Count)

pub data Design { unit: Unit, work: List<Work> } where work.size > 0

// Only `fit` can make one.
pub type Plan { pub readonly design: Design, pub readonly units: Count, pub readonly cost: Cost }

// Adds up a round item by item: its builds, its boots, and all that happens in those boots.
spec fn bill(design: Design, units: Int, costs: Costs) -> Int {
  (builds, boots) = match design.unit {
    :boot => (0, units)
    :build(per_build) => (units, units * per_build)
  }

  2000 * builds * costs.build.micros()
    + 2000 * boots * costs.boot.micros()
    + boots * design.work.sum(work => work_bill(work, costs))
}

spec fn work_bill(work: Work, costs: Costs) -> Int {
  2000 * work.runs * costs.run.micros()
    + work.runs * work.price.cold_start
    + work.runs * (work.warmup + work.steady) * work.price.iteration
}

// Whether the work really fits the budget, and the cost that's quoted lies between the two.
pub spec fn Plan.is_within(self, costs: Costs, budget: Cost) -> Bool {
  bill(@design, @units, costs) <= 1000 * @cost.micros() and @cost <= budget
}

// Repeats the design's unit as often as the budget allows. Returns none if it doesn't allow one.
pub fn fit(design: Design, costs: Costs, budget: Cost) -> Plan? {
  claim (result is none) == (bill(design, 1, costs) > 1000 * budget.micros())
  claim if result is some(plan) {
    plan.design == design
      and plan.is_within(costs, budget)
      and bill(design, plan.units + 1, costs) > 1000 * budget.micros()
  }

  each_unit = try unit_cost(design, costs)
  units = nanoseconds(budget) / each_unit
  if units == 0 { return none }
  Plan { design, units, cost: (units * each_unit).ceil_div(1000) * 1us }
}

// Returns the smallest budget that the design fits, or none if it fits no budget.
pub fn least_budget(design: Design, costs: Costs) -> Cost? {
  Cost.of((try unit_cost(design, costs)).ceil_div(1000) * 1us)
}

// Returns what one unit costs on the two sides together, or none if that's too much for an Int.
fn unit_cost(design: Design, costs: Costs) -> Count? {
  claim match result {
    some(cost) => cost == bill(design, 1, costs)
    none => bill(design, 1, costs) > Int.max_value()
  }

  boot = try boot_cost(design.work, costs)
  match design.unit {
    :boot => boot
    :build(boots) => (try boot.checked_mul(boots)).checked_add(2 * nanoseconds(costs.build))
  }
}

fn boot_cost(all_work: [Work], costs: Costs) -> Int? {
  var total = 2 * nanoseconds(costs.boot)
  for work in all_work { total = try total.checked_add(try work_cost(work, costs)) }
  total
}

fn work_cost(work: Work, costs: Costs) -> Count? {
  claim match result {
    some(cost) => cost == work_bill(work, costs)
    none => work_bill(work, costs) > Int.max_value()
  }

  start = try work.price.cold_start.checked_add(2 * nanoseconds(costs.run))
  iterations = try work.price.iteration.checked_mul(try work.steady.checked_add(work.warmup))
  (try start.checked_add(iterations)).checked_mul(work.runs)
}

fn nanoseconds(cost: Cost) -> Int { 1000 * cost.micros() }
