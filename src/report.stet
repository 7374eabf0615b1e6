// Words and lays out the report.
import printf
import unicode
import ./advice { Advice }
import ./benchmark { Assessment, Benchmark, Trimmed }
import ./confidence { Confidence }
import ./costs { Costs }
import ./gate { Status }
import ./interval { Interval }
import ./plan { Plan }
import ./planner { NextRound }
import ./settings { Looks, Settings }
import ./timings { Level }
import ./unevenness { Comparison, Unevenness }
import ./variation { Variation }
import ./verdict { Tolerance }

// The names of each side's skipped boots, in the order that they were first given.
pub data Skipped { before: Set<Text>, after: Set<Text> }

pub fn render(benchmarks: [Benchmark], settings: Settings, costs: Costs, skipped: Skipped) -> Text {
  // A gated report opens with the decision that the exit code comes from.
  claim if settings.is_gated() {
    result.starts_with("Patch: {gate.decide(benchmarks, settings.tolerance).word}\n")
  }

  var sections = List<Text>()
  if settings.gate is some(looks) { sections.push(patch(benchmarks, settings, looks)) }
  sections.push(summary(benchmarks, settings) + skipped_boots(skipped))
  for benchmark in benchmarks {
    sections.push(details(benchmark, settings.method.confidence, costs))
  }

  sections.push(legend(costs))
  sections.join("\n")
}

fn patch(benchmarks: [Benchmark], settings: Settings, looks: Looks) -> Text {
  body = listing("Regressed", names_with(:regressed, benchmarks, settings.tolerance))
    + listing("Open", names_with(:open, benchmarks, settings.tolerance))
    + "The {given_confidence(settings)} confidence covers "
    + "{benchmarks.size.with_noun("benchmark", "benchmarks")} and "
    + "{looks.with_noun("look", "looks")} together.\n"
  "Patch: {gate.decide(benchmarks, settings.tolerance).word}\n{indented(body)}"
}

fn names_with(status: Status, benchmarks: [Benchmark], tolerance: Tolerance) -> List<Text> {
  benchmarks.filter_map(each => if gate.status(each, tolerance) == status {
    each.name
  } else {
    none
  })
}

fn skipped_boots(skipped: Skipped) -> Text {
  listing("Boots skipped before", skipped.before.keys())
    + listing("Boots skipped after", skipped.after.keys())
}

fn listing(label: Str, names: [Text]) -> Text {
  if names.is_empty() { return "" }

  // As a table's one cell, the names get just the changes that make them safe in the summary.
  unicode.format_table([["{label}: {names.join(", ")}"]], [:left])
}

fn given_confidence(settings: Settings) -> Text {
  "{settings.method.confidence.percent.text().without_trailing_zeros()}%"
}

fn summary(benchmarks: [Benchmark], settings: Settings) -> Text {
  kind = if settings.is_gated() { "joint interval" } else { "interval" }
  header: List<Text> = [
    "benchmark",
    "verdict",
    "speed ratio",
    "{given_confidence(settings)} {kind}",
  ]
  rows = [header] + benchmarks.map(benchmark => summary_row(benchmark))
  unicode.format_table(rows, [:left, :left, :right])
    + "\nA ratio above 1 is faster. Equivalent means an interval within "
    + "{range(verdict.band(settings.tolerance))}.\n"
}

fn summary_row(benchmark: Benchmark) -> List<Text> {
  // A row has its own benchmark's verdict, beside the ratio and the interval that it rests on.
  claim result.size == 4 and result[0] == benchmark.name
  claim match benchmark.outcome {
    :assessed(found) => result[1] == found.verdict.name
      and result[2] == found.ratio().to_fixed(4)
      and if found.interval is some(ends) { result[3] == range(ends) } else { result[3] == "-" }
    :only_before | :only_after | :all_skipped => result[1] == "undecided"
  }

  :assessed(assessment) = benchmark.outcome else return [benchmark.name, "undecided", "-", "-"]
  bounds = assessment.interval.map(bounds => range(bounds)) else "-"
  [benchmark.name, assessment.verdict.name, assessment.ratio().to_fixed(4), bounds]
}

const largest_upper_end = 10_000.0

fn range(bounds: Interval) -> Text {
  high = if bounds.high > largest_upper_end { "inf" } else { bounds.high.to_fixed(4) }
  "{bounds.low.to_fixed(4)} to {high}"
}

fn details(benchmark: Benchmark, confidence: Confidence, costs: Costs) -> Text {
  body = match benchmark.outcome {
    :only_before => "There are no timings after the patch.\n"
    :only_after => "There are no timings before the patch.\n"
    :all_skipped => "There are no timings before or after the patch.\n"
    :assessed(assessment) => {
      advised = advice.advise(assessment, confidence, costs)
      means(assessment) + levels(assessment, advised) + cautions(assessment) + best_level(advised)
    }
  }

  "{printf.replace_control_chars(benchmark.name)}\n{indented(body)}"
}

fn means(assessment: Assessment) -> Text {
  Assessment { before, after, .. } = assessment
  "Mean time: {timing(before.steady.mean())} before, {timing(after.steady.mean())} after.\n"
    + "Warm-up iterations trimmed: {before.warmup_iterations} before, "
    + "{after.warmup_iterations} after.\n"
}

// Shows how many units each level has, the standard deviation that it adds, and what more of it
// would gain.
fn levels(assessment: Assessment, advised: Advice) -> Text {
  Assessment { before, after, .. } = assessment
  old_variation = variation.of_side(before.steady)
  new_variation = variation.of_side(after.steady)
  var rows: List<List<Text>> = [["level", "before", "variation", "after", "variation", "gain"]]
  for level in Level.all {
    rows.push([
      level.name,
      "{before.steady.count(level)}",
      deviation(old_variation, level),
      "{after.steady.count(level)}",
      deviation(new_variation, level),
      advised.gain(level).map(gain => percentage(gain, 0)) else "-",
    ])
  }

  unicode.format_table(rows, [:left, :right, :right, :right, :right, :right])
}

fn deviation(measured: Variation, level: Level) -> Text {
  variance = measured.at(level) else return "-"
  percentage(variance.sqrt(), 2)
}

fn best_level(advised: Advice) -> Text {
  level =
    advised.best() else return "The timings don't vary, so no level needs more machine time.\n"
  "More machine time is best spent on {level.name}s.\n"
}

fn legend(costs: Costs) -> Text {
  "Variation is the standard deviation that a level adds by itself, or - if it wasn't repeated.\n"
    + "Gain is how much narrower the interval would be if as much time again went to that level.\n"
    + "A build is taken to cost {duration(costs.build)}, a boot {duration(costs.boot)}, "
    + "and starting a run {duration(costs.run)}.\n"
}

// Says what the verdict doesn't cover.
fn cautions(assessment: Assessment) -> Text {
  var text = ""
  if sides_where(assessment, side => side.steady.boot_count() == 1) is some(sides) {
    text += "Only one boot {sides}: there's no verdict without a second.\n"
  } else if sides_where(assessment, side => side.steady.builds.size == 1) is some(sides) {
    text += "Only one build {sides}: the interval leaves out how much a rebuild would differ.\n"
  }

  unsettled = assessment.before.unsettled_runs + assessment.after.unsettled_runs
  if unsettled > 0 {
    text += "{unsettled.with_noun("run", "runs")} still looked slow halfway, and may need longer to warm up.\n"
  }

  if assessment.unevenness is some(cause) and assessment.shared is some(shared) {
    text += sides_differ(cause, shared)
  }

  text
}

fn sides_differ(cause: Unevenness, shared: Comparison) -> Text {
  subject = match cause {
    :runs(_) => "Runs per boot"
    :lengths => "Run lengths"
    :warmups => "Warm-ups"
  }

  runs = if cause is :runs(fewest) { "runs 1 to {fewest} and " } else { "" }
  "{subject} differ: the interval also covers {runs}iterations {shared.stretch.first} to "
    + "{shared.stretch.last} alone, with ratio {shared.ratio.to_fixed(4)}.\n"
}

fn sides_where(assessment: Assessment, applies: fn(Trimmed) -> Bool) -> Text? {
  match (applies(assessment.before), applies(assessment.after)) {
    (true, true) => "on each side"
    (true, false) => "before"
    (false, true) => "after"
    (false, false) => none
  }
}

pub fn next_round(round: NextRound, budget: Duration) -> Text {
  claim if round is :planned(plan) { result.ends_with(indented(steps(plan, budget))) }

  body = match round {
    :planned(plan) => steps(plan, budget)
    :none_undecided => "None is needed: no benchmark that both sides have is undecided.\n"
    :none_open => "None is needed: no benchmark that both sides have is open.\n"
    :patch_fails => "None is needed: the patch fails.\n"
    :unaffordable(some(least)) =>
      "The budget is too small: the smallest round needs {duration(least.round_up(1s))}.\n"
    :unaffordable(none) => "The budget is too small: the smallest round needs more than a year.\n"
    :no_gain => "Nothing that fits the budget would narrow the intervals.\n"
  }

  "Next round\n{indented(body)}"
}

fn steps(plan: Plan, budget: Duration) -> Text {
  claim result.contains(action(plan))
  claim result.contains(unicode.format_table(work_rows(plan), work_columns))
  claim result.contains("takes {duration(quoted_cost(plan, budget))} of the {duration(budget)}")

  "On each side, {action(plan)}. In every boot, do:\n"
    + unicode.format_table(work_rows(plan), work_columns)
    + "That takes {duration(quoted_cost(plan, budget))} of the {duration(budget)} budget. "
    + "Add the new rows to the same files.\n"
}

fn action(plan: Plan) -> Text {
  claim match plan.design.unit {
    :boot => result.starts_with("boot the same build {plan.units.with_commas()} more")
    :build(boots) => result.starts_with("make {plan.units.with_commas()} new build")
      and result.contains("with {boots.with_commas()} boot")
  }

  match plan.design.unit {
    :boot => "boot the same build {plan.units.with_noun("more time", "more times")}"
    :build(boots) => "make {plan.units.with_noun("new build", "new builds")}, "
      + "with {boots.with_noun("boot", "boots")} of each"
  }
}

const work_columns: List<unicode.Align> = [:left, :right, :right, :right]

fn work_rows(plan: Plan) -> List<List<Text>> {
  // Below the header, each row reads back as the very work that was priced.
  claim result.size == 1 + plan.design.work.size
  claim every i, work in plan.design.work {
    result[i + 1][..] is [name, runs, iterations, warmup]
      and name == work.benchmark
      and runs.to_int() == work.runs
      and iterations.to_int() == work.warmup + work.steady
      and warmup.to_int() == work.warmup
  }

  var rows: List<List<Text>> = [["benchmark", "runs", "iterations per run", "of which warm-up"]]
  for work in plan.design.work {
    rows.push([work.benchmark, "{work.runs}", "{work.warmup + work.steady}", "{work.warmup}"])
  }

  rows
}

// The cost is shown in whole seconds, unless that would take it past the budget.
fn quoted_cost(plan: Plan, budget: Duration) -> Duration {
  claim plan.cost <= result < plan.cost + 1s
  claim if plan.cost <= budget { result <= budget }

  if plan.cost.round_up(1s) <= budget { plan.cost.round_up(1s) } else { plan.cost }
}

fn percentage(fraction: F64, places: Int) -> Text { "{(100.0 * fraction).to_fixed(places)}%" }

// Writes a duration exactly, in the form that the options take, such as 1h30m or 2m500ms.
fn duration(time: Duration) -> Text {
  var text = "", rest = time
  for (unit, size) in [("h", 1h), ("m", 1m)] {
    if rest >= size { text += "{rest / size}{unit}" }
    rest -= rest.round_down(size)
  }

  if rest > 0s or text.is_empty() { "{text}{rest}" } else { text }
}

// Takes the smallest unit in which the rounded number is under 1000.
fn timing(seconds: F64) -> Text {
  for (unit, count) in [("ns", seconds * 1e9), ("us", seconds / 1e-6), ("ms", seconds / 1e-3)] {
    rounded = count.to_fixed(3)
    if rounded.size < "1000.000".size { return "{rounded}{unit}" }
  }

  "{seconds.to_fixed(3)}s"
}

fn indented(text: Str) -> Text { text.lines().map(line => "  {line}\n").join("") }
