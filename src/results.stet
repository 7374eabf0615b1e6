// Reads one side's CSV file, which has a row for each timing, into a hierarchy for each benchmark.
import csv
import ./timings { Boot, Build, Run, Seconds, Side, Suite }

type Label = Text where not it.is_empty(), "can't be blank"

data Row {
  benchmark: Label,
  build: Label,
  boot: Label,
  run: Label,
  iteration: Size,
  seconds: Seconds,
}

Row is csv.Csv

pub type Problem = no_timings | repeated(line: Int, first_line: Int)

pub Problem is Shown {
  fn text(self) -> LogLine {
    match self {
      :no_timings => "there are no timings"
      :repeated(line, first_line) => "line {line}: the same labels as line {first_line}"
    }
  }
}

// A label names a unit only within its parent, so every build may have its own boot "1".
type Runs = Map<Text, List<Timing>>
type Boots = Map<Text, Runs>
type Builds = Map<Text, Boots>
data Timing { iteration: Int, seconds: Seconds, line: Int }

// Returns the timings by the name of their benchmark.
pub fn parse(text: Str) -> Suite {
  var reader = csv.named_reader(text, ','), benchmarks = Map<Text, Builds>()
  reader.rename_columns(name => name.trim().lower_ascii())
  while reader.next() {
    row = reader.decode<Row>(csv.RecordOptions { trim_cells: true })
    edit builds = benchmarks.get_or_insert_by(row.benchmark, () => Map())
    edit boots = builds.get_or_insert_by(row.build, () => Map())
    edit runs = boots.get_or_insert_by(row.boot, () => Map())
    timing = Timing { iteration: row.iteration, seconds: row.seconds, line: reader.line }
    runs.get_or_insert(row.run, []).push(timing)
  }

  if benchmarks.is_empty() { fail Problem.no_timings }

  var sides: Suite = Map()
  for name, builds in benchmarks { sides[name] = to_side(builds) }
  sides
}

fn to_side(builds: Builds) -> Side { Side { builds: by_label(builds, boots => to_build(boots)) } }
fn to_build(boots: Boots) -> Build { Build { boots: by_label(boots, runs => to_boot(runs)) } }
fn to_boot(runs: Runs) -> Boot { Boot { runs: by_label(runs, timings => to_run(timings)) } }

fn to_run(timings: [Timing]) -> Run {
  // A run has each of its rows once, in the order of their numbers, and a repeated number is
  // refused.
  claim succeeds == timings.all_distinct(timing => timing.iteration)
  claim if succeeds {
    identical(
      result.iterations,
      timings.sorted_by(timing => timing.iteration).map(timing => timing.seconds),
    )
  }

  ordered = timings.sorted_by(timing => timing.iteration)
  for i in 1..ordered.size {
    if ordered[i].iteration == ordered[i - 1].iteration {
      fail Problem.repeated(line: ordered[i].line, first_line: ordered[i - 1].line)
    }
  }

  Run { iterations: ordered.map(timing => timing.seconds) }
}

// Converts the units in the order of their labels, so that the order of the rows has no effect on
// what is resampled.
fn by_label<T, U, E>(units: Map<Text, T>, convert: fn(T) -> U fails E) -> List<U> {
  units.keys().sorted().map(label => convert(units.get(label) else panic("that's one of its keys")))
}
