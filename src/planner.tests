import random { Rng }
import ./drawn { Course, Layout, Several, Time, UpTo, in_seconds, lengths_of }
import ./drift
import ./fixtures {
  Noise, Shape, benchmark_of, side_of, side_of_boots, simulated, usual_costs, usual_settings,
}
import ./machine { Machine, alike, cold_machine, on_course }
import ./timings { Boot, BootShape, Build, Side }
import ./verdict { Verdict }
import ./warmup { Policy }

// With no tolerance, a patch that does nothing is left undecided.
fn strict() -> Settings { Settings { ..usual_settings(:fixed(0)), tolerance: 0 } }

fn compared(name: Text, before: Side, after: Side) -> Benchmark {
  benchmark_of(benchmark.assess(before, after, strict()), name)
}

fn undecided(name: Text, mean: F64, shape: Shape, noise: Noise) -> Benchmark {
  var rng = random.new(4)
  side = simulated(edit rng, mean, shape, noise)
  compared(name, side, side)
}

fn plan_for(benchmarks: [Benchmark], budget: Cost, costs: Costs = usual_costs) -> Plan {
  :planned(chosen) = next_round(benchmarks, strict(), costs, budget) else panic("expected a plan")
  chosen
}

// Returns the plan for this benchmark alone, if it gets one.
fn plan_after(
  found: Assessment,
  chosen: Settings,
  budget: Cost,
  costs: Costs = usual_costs,
) -> Plan? {
  :planned(round) = next_round([benchmark_of(found)], chosen, costs, budget) else return none
  round
}

test "only an undecided benchmark that both sides have is planned for" {
  faster = compared("faster", side_of_boots([[2.0], [2.0]]), side_of_boots([[1.0], [1.0]]))
  gone = Benchmark { name: "gone", outcome: :only_before }
  noisy = undecided("noisy", 0.1, (1, 3, 2, 3), (0.0, 0.03, 0.01, 0.01))
  expect next_round([faster, gone], strict(), usual_costs, 1h) is :none_undecided
  expect plan_for([faster, gone, noisy], 1h).design.work.map(work => work.benchmark) == ["noisy"]
}

test "a cleared benchmark's builds don't make the gate's plan rebuild" {
  gated = Settings { ..usual_settings(), gate: 1 }
  cleared = undecided("cleared", 0.1, (4, 2, 1, 3), (0.001, 0.001, 0.0, 0.001))
  noisy = undecided("noisy", 0.1, (1, 3, 2, 3), (0.0, 0.03, 0.01, 0.01))
  :planned(chosen) =
    next_round([cleared, noisy], gated, usual_costs, 1h) else panic("expected a plan")
  expect chosen.design.unit == :boot
  expect chosen.design.work.map(work => work.benchmark) == ["noisy"]
}

test "the time goes to the level that varies" {
  boots = plan_for([undecided("f", 0.1, (1, 5, 3, 3), (0.0, 0.05, 0.001, 0.001))], 1h)
  expect (boots.units, boots.design.work[0].runs) == (28, 3)

  runs = plan_for([undecided("f", 0.1, (1, 20, 3, 3), (0.0, 0.0, 0.05, 0.001))], 1h)
  expect runs.design.work[0].runs > 3 and runs.design.work[0].steady == 3

  builds = plan_for([undecided("f", 0.1, (5, 3, 2, 2), (0.05, 0.001, 0.001, 0.001))], 4h)
  expect (builds.design.unit, builds.units) == (:build(1), 10)
}

test "one boot gets more boots, and not just more iterations" {
  chosen = plan_for([undecided("f", 0.01, (1, 1, 3, 100), (0.0, 0.0, 0.002, 0.05))], 1h)
  expect chosen.design.unit == :boot and chosen.units >= 25
}

test "a budget that's too small is answered with the least that would do" {
  benchmarks = [compared("f", side_of_boots([[0.5]]), side_of_boots([[0.25]]))]
  expect next_round(benchmarks, strict(), usual_costs, each(0s, 122s)) is :unaffordable(some(least))
    and least == 122.75s
  expect plan_for(benchmarks, 122.75s).units == 1
}

test "a budget that's too small for the usual shape doesn't buy a smaller one" {
  benchmarks = [undecided("f", 0.1, (1, 10, 200, 1), (0.0, 0.0, 0.05, 0.0))]
  expect next_round(benchmarks, strict(), usual_costs, 130s) is :unaffordable(some(least))
    and least.round_up(1s) == 561s
  expect next_round(benchmarks, strict(), usual_costs, 1h) is :planned(_)
}

test "a round that would only dilute better builds isn't planned" {
  benchmarks = [undecided("f", 0.1, (10, 20, 1, 1), (0.0, 0.05, 0.0, 0.0))]
  expect next_round(benchmarks, strict(), usual_costs, 23m) is :no_gain
  expect next_round(benchmarks, strict(), usual_costs, 2h) is :planned(_)
}

// The interval would then rest on two builds before, where it now rests on twelve boots.
test "a second build isn't planned if it would widen the interval" {
  var rng = random.new(4)
  noise = (0.0, 0.04, 0.0, 0.01)
  before = simulated(edit rng, 1.0, (1, 12, 1, 6), noise)
  benchmarks = [compared("f", before, simulated(edit rng, 1.0, (6, 3, 1, 6), noise))]
  expect next_round(benchmarks, strict(), usual_costs, 30m) is :no_gain
  expect next_round(benchmarks, strict(), usual_costs, 4h) is :planned(_)
}

test "a benchmark that takes centuries fits no budget" {
  side = side_of_boots([List.filled(each(1, 20), 1e9) + List.filled(21, 1e8)])
  benchmarks = [benchmark_of(benchmark.assess(side, side, usual_settings()))]
  expect next_round(benchmarks, usual_settings(), usual_costs, 8760h) is :unaffordable(none)
}

test "the largest budget can be spent on the smallest timings, with nothing else to pay for" {
  free = Costs { build: 0s, boot: 0s, run: 0s }
  benchmark = undecided("f", 1e-12, (each(1, 3), 3, 2, 2), (0.01, 0.01, 0.01, 0.01))
  expect plan_for([benchmark], 8760h, free).cost > 8759h
}

// Returns the least doubt that any small design leaves, from three runs of four up to `largest`.
fn least_doubt(
  only: Outlook,
  top: Level,
  budget: Cost,
  confidence: Confidence,
  largest: BootShape,
) -> F64 {
  units: List<Unit> = if top == :boot { [:boot] } else { List.filled_by(12, i => :build(i + 1)) }
  var least = F64.infinity()
  for unit in units {
    for runs in 3..=largest.runs {
      for steady in 4..=largest.length {
        design = Design { unit, work: [Work { ..only.least, runs, steady }] }
        round = plan.fit(design, usual_costs, budget) else continue
        least = min(least, doubt(round, [only], confidence))
      }
    }
  }

  least
}

test "no small design does 2% better than the plan" {
  set_time_limit(120s)
  confidence = Confidence(95)
  var rng = random.new(9)
  for _ in 0..40 {
    noise = (0.02 * rng.float(), 0.02 * rng.float(), 0.04 * rng.float(), 0.1 * rng.float())
    benchmark = undecided("f", 0.05 + rng.float(), (1 + rng.below(3), 3, 3, 4), noise)
    budget = (25 + rng.below(300)) * 1m
    top = repeated_level([benchmark], strict())
    :assessed(assessment) = benchmark.outcome else panic("it has both sides")
    only = outlook.of("f", assessment, top, strict()) else panic("the timings are short")
    margin = doubt(plan_for([benchmark], budget), [only], confidence).sqrt()
    largest = BootShape { runs: 25, length: 40 }
    expect margin <= 1.02 * least_doubt(only, top, budget, confidence, largest).sqrt()
  }
}

test "no small design does 2% better where boots are held to the usual shape" {
  (builds, shortest_timed) = (each(1, 3), each(1, 2, 4))
  confidence = Confidence(95)
  var rng = random.new(9)
  for _ in 0..40 {
    noise = (0.0, 0.02 * rng.float(), 0.04 * rng.float(), 0.1 * rng.float())
    before = simulated(edit rng, 0.05 + rng.float(), (builds, 3, 3, 4), noise)
    var after = side_of(before.builds[0].boots + before.builds[0].boots)
    after.builds[0].boots[0].runs[0].iterations.truncate(shortest_timed)
    benchmark = compared("f", before, after)
    budget = builds * (25 + rng.below(300)) * 1m
    :assessed(assessment) = benchmark.outcome else panic("it has both sides")
    top = repeated_level([benchmark], strict())
    only = outlook.of("f", assessment, top, strict()) else panic("the timings are short")
    margin = doubt(plan_for([benchmark], budget), [only], confidence).sqrt()
    usual = BootShape { runs: 3, length: 4 }
    expect margin <= 1.02 * least_doubt(only, top, budget, confidence, usual).sqrt()
  }
}

// Returns the lengths of a planned boot's runs.
fn planned_runs(work: Work) -> List<Int> { List.filled(work.runs, work.warmup + work.steady) }

// 5% of 100 is 5.
test "following a plan from short runs doesn't make a useless patch look like a change" {
  set_time_limit(120s)
  (before_boots, after_boots) = each((20, 3), (3, 20))
  cold = cold_machine(1)
  var rng = random.new(5), false_alarms = 0
  for _ in 0..100 {
    var before = cold.side(alike(before_boots, 1, 3), edit rng)
    var after = cold.side(alike(after_boots, 1, 3), edit rng)
    first = benchmark.assess(before, after, usual_settings())
    round = plan_after(first, usual_settings(), 1h) else panic("expected a plan")
    lengths = planned_runs(round.design.work[0])
    for _ in 0..round.units {
      before.builds[0].boots.push(cold.boot(lengths, edit rng))
      after.builds[0].boots.push(cold.boot(lengths, edit rng))
    }

    if benchmark.assess(before, after, usual_settings()).verdict is :faster | :slower {
      false_alarms += 1
    }
  }

  expect false_alarms <= 5
}

// Returns the seconds that following the plan takes on the two sides, at the usual costs.
fn seconds_to_follow(round: Plan, machines: [Machine]) -> F64 {
  (builds, boots) = match round.design.unit {
    :boot => (0, round.units)
    :build(per_build) => (round.units, round.units * per_build)
  }

  work = round.design.work[0]
  math.sum_of(machines, machine => {
    run = 1.0 + math.sum(machine.run(work.warmup + work.steady))
    600.0 * F64(builds) + F64(boots) * (60.0 + F64(work.runs) * run)
  })
}

// Priced at the runs' mean, 22 boots with one iteration each took 2h24m.
test "a plan pays for a slow opening that wasn't trimmed" {
  side = side_of_boots([1.0, 1.5, 2.0].map(pace => [90.0, 60.0, 60.0, 60.0].map(s => pace * s)))
  round = plan_for([compared("f", side, side)], 2h)
  expect seconds_to_follow(round, List.filled(2, on_course([135.0, 90.0]))) <= 7200.0
  expect round.units == 7
}

fn descending(times: [Time]) -> List<F64> { in_seconds(times.sorted().reversed()) }

test "where runs never slow down, a plan fits the budget whatever was trimmed" (
  times: [Several<Time, 4>; 2],
  layouts: [Layout<12>; 2],
) {
  chosen = Settings { ..strict(), warmup: each(Policy.detect, :fixed(0), :fixed(1)) }
  machines = times.map(course => on_course(descending(course)))
  sides = List.filled_by(2, i => machines[i].side(lengths_of(layouts[i])))
  assessment = benchmark.assess(sides[0], sides[1], chosen) catch _ { return }
  round = plan_after(assessment, chosen, 100h) else return
  expect seconds_to_follow(round, machines) <= round.cost.float_seconds()
}

// Priced at the run's mean, 25 boots with 55 iterations each took 2h20m.
test "a plan for longer runs pays for the pace that they slow down to" {
  throttling = on_course([1.0, 1.0, 1.0, 2.0])
  side = side_of_boots([throttling.run(each(6, 7, 12))])
  expect seconds_to_follow(plan_for([compared("f", side, side)], 2h), [throttling, throttling])
    <= 7200.0
}

// Priced at the later half's mean, 25 boots with 55 iterations each took 2h17m.
test "a plan for longer runs pays for throttling that set in near the end" {
  throttling = on_course(List.filled(6, 1.0) + [2.0])
  side = side_of_boots([throttling.run(8)])
  expect seconds_to_follow(plan_for([compared("f", side, side)], 2h), [throttling, throttling])
    <= 7200.0
}

// The times may rise and fall in any order. Returns a machine that has no more of them than the
// longest run shows.
fn as_far_as_timed(course: Course, layout: Layout<12>) -> Machine {
  lengths = layout.flat_map(boots => boots.flat_map(runs => runs))
  on_course(in_seconds(course.first_items(lengths.max() else panic("there are runs"))))
}

test "a run of any length costs no more than its price, whatever course the timed ones took" (
  courses: [Course; 2],
  layouts: [Layout<12>; 2],
) {
  chosen = Settings { ..strict(), warmup: each(Policy.detect, :fixed(0), :fixed(1)) }
  machines = List.filled_by(2, i => as_far_as_timed(courses[i], layouts[i]))
  sides = List.filled_by(2, i => machines[i].side(lengths_of(layouts[i])))
  assessment = benchmark.assess(sides[0], sides[1], chosen) catch _ { return }
  priced = outlook.of("f", assessment, :boot, chosen) else panic("the timings are short")
  for steady in 1..=30 {
    design = Design { unit: :boot, work: [Work { ..priced.least, steady }] }
    round = plan.fit(design, usual_costs, 100h) else panic("a boot takes under 3h")
    expect seconds_to_follow(round, machines) <= round.cost.float_seconds()
  }
}

fn width(assessment: Assessment) -> F64 {
  bounds = assessment.interval else panic("both sides have several boots")
  (bounds.high / bounds.low).ln()
}

fn with_round(edit rng: Rng, take side: Side, round: Plan, noise: Noise) -> Side {
  Work { runs, steady, .. } = round.design.work[0]
  match round.design.unit {
    :boot => {
      more = simulated(edit rng, 1.0, (1, round.units, runs, steady), noise)
      side.builds[0].boots += more.builds[0].boots
    }
    :build(boots) => {
      side.builds += simulated(edit rng, 1.0, (round.units, boots, runs, steady), noise).builds
    }
  }

  side
}

// This goes by the intervals that come out, and not by the planner's forecast of them. The width
// from two builds is mostly chance, so it takes hundreds of tries to see a gain of a fifth.
test "following a plan narrows the interval on average, however many builds each side has" {
  set_time_limit(120s)
  shapes: List<Shape> = [(1, 3, 1, 4), (1, 12, 1, 4), (2, 3, 1, 4), (6, 3, 1, 4)]
  (before_shape, after_shape, budget) = (each(shapes), each(shapes), each(30m, 2h, 8h))
  noise = (0.0, 0.04, 0.0, 0.01)
  chosen = strict()
  var rng = random.new(8), narrowing = 0.0
  tries = if budget == 30m { 300 } else { 60 }
  for _ in 0..tries {
    before = simulated(edit rng, 1.0, before_shape, noise)
    after = simulated(edit rng, 1.0, after_shape, noise)
    first = benchmark.assess(before, after, chosen)
    round = plan_after(first, chosen, budget) else {
      expect budget < 8h or first.verdict != :undecided
      continue
    }

    sides = [before, after].map(side => with_round(edit rng, side, round, noise))
    narrowing += width(first) - width(benchmark.assess(sides[0], sides[1], chosen))
  }

  expect narrowing >= 0.0
}

// A first round has this many boots on each side's machine, with one run of `length` in each. Boots
// vary by `boot_noise`, and iterations by 1%.
data Trial { machines: [Machine; 2], boots: [Int; 2], length: Int, boot_noise: F64, budget: Cost }

// Follows the first round's plan in 40 tries, and returns the verdicts that come of it.
fn Trial.verdicts(self) -> List<Verdict> {
  var rng = random.new(5)
  chosen = usual_settings()
  noisy = @machines.map(exact => exact.with_noise(boots: @boot_noise, iterations: 0.01))
  List.filled_by(40, _ => {
    var sides = List.filled_by(2, i => noisy[i].side(alike(@boots[i], 1, @length), edit rng))
    first = benchmark.assess(sides[0], sides[1], chosen)
    if plan_after(first, chosen, @budget) is some(round) {
      Work { runs, warmup, steady, .. } = round.design.work[0]
      layout = alike(round.units, runs, warmup + steady)
      for i, edit side in sides {
        side.builds[0].boots += noisy[i].side(layout, edit rng).builds[0].boots
      }
    }

    benchmark.assess(sides[0], sides[1], chosen).verdict
  })
}

// A run of one iteration would time nothing but the warm-up, which the patch leaves alone.
test "a plan from short runs doesn't bury a regression under their warm-up" {
  machines = [on_course([66.0, 60.0]), on_course([66.0, 63.0])]
  trial = Trial { machines, boots: [4, 4], length: 4, boot_noise: 0.05, budget: 24h }
  expect trial.verdicts().count(found => found == :equivalent) <= 1
}

type Short = Int where 2 <= it <= 4

// Each boot goes at its own pace, and its run opens with iterations that take 10% longer.
test "following a plan gets the warm-up of short runs trimmed" (
  paces: Several<Time, 4>,
  length: Short,
) {
  slow = each(1..length)
  machines = paces.map(pace => on_course(List.filled(slow, 1.1 * F64(pace)) + [F64(pace)]))
  timed = machines.map(machine => machine.run(length))
  chosen = Settings { ..strict(), warmup: :detect }
  first = benchmark.assess(side_of_boots(timed), side_of_boots(timed), chosen)
  round = plan_after(first, chosen, 24h) else panic("expected a plan")
  work = round.design.work[0]
  side = side_of_boots(timed + [machines[0].run(work.warmup + work.steady)])
  expect benchmark.assess(side, side, chosen).before.warmup_iterations == slow * side.count(:run)
}

// Longer runs are slower on average here, and they'd be most of the runs after but not before.
test "a plan for runs that throttle doesn't make a useless patch look slower" {
  machine = on_course([1.0, 1.0, 1.0, 1.2])
  trial = Trial {
    machines: [machine, machine],
    boots: [20, 2],
    length: 8,
    boot_noise: 0.01,
    budget: 1h,
  }

  expect trial.verdicts().count(found => found is :faster | :slower) <= 2
}

// Adds units to a side's builds. Each of their boots is like `boot`.
fn add_units(edit builds: List<Build>, unit: Unit, count: Int, boot: Boot) {
  match unit {
    :boot => builds[0].boots += List.filled(count, boot)
    :build(boots) => builds += List.filled(count, Build { boots: List.filled(boots, boot) })
  }
}

// Both sides have the same machine, with no noise, so nothing but the plan can move the ratio.
test "following a plan leaves a useless patch's ratio at 1, whatever course its runs take" (
  times: Course,
  units: [UpTo<6>; 2],
) {
  chosen = Settings { ..strict(), warmup: each(Policy.detect, :fixed(0), :fixed(1)) }
  unit = each(Unit.boot, :build(1))
  machine = on_course(in_seconds(times))
  timed = machine.boot([times.size])
  var sides = List.filled(2, side_of([timed]))
  for i, count in units { add_units(edit sides[i].builds, unit, count - 1, timed) }

  first = benchmark.assess(sides[0], sides[1], chosen) catch _ { return }
  round = plan_after(first, chosen, 2h) else return
  work = round.design.work[0]
  planned = machine.boot(planned_runs(work))
  for edit side in sides {
    add_units(edit side.builds, round.design.unit, round.units, planned)
  }

  second = benchmark.assess(sides[0], sides[1], chosen)
  expect (second.ratio() - 1.0).abs() < 1e-9
}

// The timed runs keep an even pace, so nothing warns of what longer ones would do.
test "a plan settles a useless patch on a machine that throttles just past the timed length" {
  machine = on_course(List.filled(8, 1.0) + [1.2])
  trial = Trial {
    machines: [machine, machine],
    boots: each([20, 2], [2, 20]),
    length: 8,
    boot_noise: 0.003,
    budget: 1h,
  }

  expect trial.verdicts().count(found => found == :equivalent) >= 38
}

// Returns a machine on which each of a boot's first runs has a course of its own.
fn on_courses(courses: [Course], pace: F64 = 1.0) -> Machine {
  Machine { courses: courses.map(course => course.map(time => pace * F64(time))) }
}

// The first two boots differ so much that the patch is open. They do so on both sides alike, so
// nothing but the plan can move the ratio.
test "following the gate's plan leaves a patch's ratio as it was, wherever in a boot it acts" (
  courses: [Several<Course, 4>; 2],
  runs: UpTo<6>,
  length: UpTo<12>,
) {
  // Detection gets runs that can show their warm-up, since finding one is meant to move the ratio.
  (policy, extra) = each((Policy.fixed(0), 0), (Policy.fixed(1), 1), (Policy.detect, 4))
  chosen = Settings { ..usual_settings(policy), gate: 2 }
  unit = each(Unit.boot, :build(1))
  lengths = List.filled(runs, length + extra)
  var sides = courses.map(of_side => {
    var builds: List<Build> = [Build { boots: [on_courses(of_side, 0.25).boot(lengths)] }]
    add_units(edit builds, unit, 1, on_courses(of_side, 4.0).boot(lengths))
    Side { builds }
  })

  first = benchmark.assess(sides[0], sides[1], chosen)
  costs = Costs { ..usual_costs, boot: 4h }
  round = plan_after(first, chosen, 48h, costs) else panic("expected a plan")
  for i, of_side in courses {
    planned = on_courses(of_side).boot(planned_runs(round.design.work[0]))
    add_units(edit sides[i].builds, round.design.unit, round.units, planned)
  }

  expect (benchmark.assess(sides[0], sides[1], chosen).ratio() / first.ratio() - 1.0).abs() < 1e-9
}

// Returns the largest of the numbers that at least half of them reach.
fn model_median(numbers: [Int]) -> Int {
  numbers.filter(number => 2 * numbers.count(other => other >= number) >= numbers.size).max()
    else panic("there are numbers")
}

test "a plan has at least the usual shape, and just that with the gate or where the sides differ" (
  courses: [Course; 2],
  drawn: [Layout<12>; 2],
) {
  // A drawn side seldom has a warm-up that doesn't fit, or one that its short runs hide.
  befores: List<(Course, Layout<12>)> = [
    (courses[0], drawn[0]),
    ([9, 1], [[[6, 2, 2]]]),
    ([9, 1], [[[3, 3, 3]]]),
  ]
  (old_course, old_layout) = each(befores)
  machines = [as_far_as_timed(old_course, old_layout), as_far_as_timed(courses[1], drawn[1])]
  policy = each(Policy.detect, :fixed(0), :fixed(1))
  is_gated = each(false, true)
  chosen = Settings { ..strict(), warmup: policy, gate: if is_gated { 1 } else { none } }
  layouts = [lengths_of(old_layout), lengths_of(each(old_layout, drawn[1]))]
  sides = List.filled_by(2, i => machines[i].side(layouts[i]))
  assessment = benchmark.assess(sides[0], sides[1], chosen) catch _ { return }

  // A costly run makes long ones tempting, and a costly boot makes many of them so.
  costs = each(usual_costs, Costs { ..usual_costs, run: 1h }, Costs { ..usual_costs, boot: 4h })
  round = plan_after(assessment, chosen, 100h, costs) else return
  Work { runs, warmup, steady, .. } = round.design.work[0]
  boots = layouts.flat_map(builds => builds.flat_map(build => build))
  lengths = boots.flat_map(boot => boot)
  (usual_runs, usual_length) = (model_median(boots.map(boot => boot.size)), model_median(lengths))
  expect runs >= usual_runs and warmup + steady >= usual_length

  added: Level = if round.design.unit is :boot { :boot } else { :build }
  are_alike = sides[0].count(added) == sides[1].count(added) and not assessment.is_uneven()
  if are_alike and not is_gated { return }

  expect runs == usual_runs
  if policy is :detect and warmup > 0 and usual_length < max(5, 2 * warmup) {
    expect warmup + steady == 2 * warmup + 4
  } else if warmup + steady != usual_length {
    expect policy is :detect and lengths.all(length => length < 5)
    expect drift.opens_slowly(sides[0], sides[1]) and (warmup, steady) == (0, 6)
  }
}

// Plans from these sides, and follows the plan on their machines.
fn expect_to_fit(sides: [Side], machines: [Machine], chosen: Settings) {
  assessment = benchmark.assess(sides[0], sides[1], chosen) catch _ { return }
  priced = outlook.of("f", assessment, :boot, chosen) else panic("the timings are short")
  free = Costs { build: 0s, boot: 0s, run: 0s }
  for more in 0..if priced.may_grow { 8 } else { 1 } {
    work = Work { ..priced.least, runs: priced.least.runs + more }
    round = plan.fit(Design { unit: :boot, work: [work] }, free, 8760h) else panic("a boot fits")
    boots = side_of(machines.map(machine => machine.boot(planned_runs(work))))
    expect F64(round.units) * boots.seconds() <= round.cost.float_seconds()
  }
}

// A side's runs all take one course, each at its own pace, and none is slower than the one before.
test "however slow a boot's first runs are, a plan costs no more than it says" (
  courses: [Course; 2],
  drawn: [Layout<12>; 2],
  paces: [Several<Time, 4>; 2],
  length: UpTo<12>,
) {
  chosen = Settings { ..strict(), warmup: each(Policy.detect, :fixed(0), :fixed(1)) }
  layouts = [drawn[0], drawn[each(0, 1)]].map(layout => {
    layout.map(boots => boots.map(runs => runs.map(_ => Int(length))))
  })

  machines = List.filled_by(2, i => {
    on_course(in_seconds(courses[i].first_items(length))).with_run_paces(descending(paces[i]))
  })

  expect_to_fit(List.filled_by(2, i => machines[i].side(layouts[i])), machines, chosen)
}

// One boot of each side has six runs, and detection gets runs that can show their warm-up. So every
// planned iteration has been measured.
test "a gated plan costs no more than it says, whatever course a boot takes" (
  courses: [Several<Course, 4>; 2],
  run_counts: [Several<UpTo<6>, 4>; 2],
  length: UpTo<12>,
) {
  (policy, extra) = each((Policy.fixed(0), 0), (Policy.fixed(1), 1), (Policy.detect, 4))
  machines = courses.map(of_side => on_courses(of_side))
  sides = List.filled_by(2, i => {
    machines[i].side([(run_counts[i] + [6]).map(runs => List.filled(runs, length + extra))])
  })

  expect_to_fit(sides, machines, Settings { ..strict(), warmup: policy, gate: 1 })
}
