// Reads one side's CSV file, which has a row for each timing, into a hierarchy for each benchmark.
import csv
import ./timings { Boot, Build, Run, Seconds, Side, Suite }

type Label = Text where not it.is_empty(), "can't be blank"

data Row {
  benchmark: Label,
  build: Label,
  boot: Label,
  run: Label,
  iteration: Size,
  seconds: Seconds,
}

Row is csv.Csv

pub type Problem =
  | no_timings
  | repeated(line: Int, first_line: Int)
  | no_slash(name: Text)
  | no_such_boot(name: Text)

pub Problem is Shown {
  fn text(self) -> Text {
    match self {
      :no_timings => "there are no timings"
      :repeated(line, first_line) => "line {line}: the same labels as line {first_line}"
      :no_slash(name) => "can't skip \"{name}\": expected BUILD/BOOT"
      :no_such_boot(name) => "can't skip \"{name}\": no row has that build and boot"
    }
  }
}

// A label names a unit only within its parent, so every build may have its own boot "1".
type Runs = Map<Text, List<Timing>>
type Boots = Map<Text, Runs>
type Builds = Map<Text, Boots>
data Timing { iteration: Int, seconds: Seconds, line: Int }

data BootName { build: Text, boot: Text }

// A build's label may have slashes of its own.
fn split_name(name: Str) -> BootName {
  claim succeeds == name.has('/')
  claim if succeeds {
    name == "{result.build}/{result.boot}" and not result.boot.has('/')
  }

  (build, some(boot)) = name.cut_last('/') else fail Problem.no_slash(name)
  BootName { build, boot }
}

// Returns the timings by the name of their benchmark, without the boots that `to_skip` names as
// BUILD/BOOT. The rows of those boots are checked like any others.
pub fn parse(text: Str, to_skip: [Text] = []) -> Suite {
  // Skipping never hides a benchmark from the gate.
  claim if succeeds and read_rows(text) returns found {
    every name, _ in found { result.has(name) }
  }

  skipped = Set.of(to_skip.map(name => split_name(name)))
  benchmarks = read_rows(text)
  if first_unmatched(skipped, benchmarks) is some(name) {
    fail Problem.no_such_boot("{name.build}/{name.boot}")
  }

  var sides: Suite = Map()
  for name, builds in benchmarks { sides[name] = to_side(builds, skipped) }
  sides
}

fn read_rows(text: Str) -> Map<Text, Builds> {
  var reader = csv.named_reader(text, ','), benchmarks = Map<Text, Builds>()
  reader.rename_columns(name => name.trim().lower_ascii())
  while reader.next() {
    row = reader.decode<Row>(csv.RecordOptions { trim_cells: true })
    edit builds = benchmarks.get_or_insert_by(row.benchmark, () => Map())
    edit boots = builds.get_or_insert_by(row.build, () => Map())
    edit runs = boots.get_or_insert_by(row.boot, () => Map())
    timing = Timing { iteration: row.iteration, seconds: row.seconds, line: reader.line }
    runs.get_or_insert(row.run, []).push(timing)
  }

  if benchmarks.is_empty() { fail Problem.no_timings }
  benchmarks
}

fn first_unmatched(names: Set<BootName>, benchmarks: Map<Text, Builds>) -> BootName? {
  var matched = Set<BootName>()
  for _, builds in benchmarks {
    if matched.size == names.size { break }

    for build, boots in builds {
      for boot, _ in boots {
        name = BootName { build, boot }
        if names.has(name) { matched.put(name) }
      }
    }
  }

  names.difference(matched).keys().first()
}

// Whether `found` has just the build's boots that aren't skipped, each once and from its own rows.
spec fn has_kept_boots(found: Build, build: Text, boots: Boots, skipped: Set<BootName>) -> Bool {
  opaque
  labels = boots.keys().sorted().filter(boot => not skipped.has(BootName { build, boot }))
  found.boots.size == labels.size and every i, boot in labels {
    boots.get(boot) is some(runs)
      and to_boot(runs) returns whole
      and identical(found.boots[i], whole)
  }
}

spec fn keeps_a_boot(build: Text, boots: Boots, skipped: Set<BootName>) -> Bool {
  any boot, _ in boots { not skipped.has(BootName { build, boot }) }
}

fn to_side(builds: Builds, skipped: Set<BootName>) -> Side? {
  // The side has just the builds that keep a boot. If none does, there's no side.
  claim if succeeds {
    labels = builds.keys().sorted().filter(build => {
      builds.get(build) is some(boots) and keeps_a_boot(build, boots, skipped)
    })

    match result {
      none => labels.is_empty()
      some(side) => side.builds.size == labels.size and every i, build in labels {
        builds.get(build) is some(boots) and has_kept_boots(side.builds[i], build, boots, skipped)
      }
    }
  }

  kept = by_label(builds, (build, boots) => to_build(build, boots, skipped))
  if kept.is_empty() { none } else { Side { builds: kept } }
}

fn to_build(build: Str, boots: Boots, skipped: Set<BootName>) -> Build? {
  claim if succeeds { (result is not none) == keeps_a_boot(build, boots, skipped) }
  claim if succeeds and result is some(found) { has_kept_boots(found, build, boots, skipped) }

  kept = by_label(boots, (boot, runs) => {
    checked = to_boot(runs)  // This refuses a repeated row, even in a boot that's skipped.
    if skipped.has(BootName { build, boot }) { none } else { checked }
  })

  // The claims speak of the labels that aren't skipped, but the code converts every boot and then
  // drops some. These steps join the two. As no conversion failed, a boot was dropped only if it's
  // skipped, so `kept` lines up with those labels one for one.
  spec labels = boots.keys().sorted().filter(boot => not skipped.has(BootName { build, boot }))
  prove kept.size == labels.size
  prove every i, boot in labels {
    boots.get(boot) is some(runs) and to_boot(runs) returns whole and identical(kept[i], whole)
  }

  if kept.is_empty() { none } else { Build { boots: kept } }
}

// This doesn't use `by_label`, since no run is left out, and runs have to be in the order that they
// ran. So a label with fewer bytes comes first, which puts run 9 before run 10.
fn to_boot(runs: Runs) -> Boot {
  labels = runs.keys().sorted_by(label => (label.size, label[..]))
  Boot { runs: labels.map(label => to_run(unit_at(runs, label))) }
}

fn to_run(timings: [Timing]) -> Run {
  // A run has each of its rows once, in the order of their numbers, and a repeated number is
  // refused.
  claim succeeds == timings.all_distinct(timing => timing.iteration)
  claim if succeeds {
    identical(
      result.iterations,
      timings.sorted_by(timing => timing.iteration).map(timing => timing.seconds),
    )
  }

  ordered = timings.sorted_by(timing => timing.iteration)
  for i in 1..ordered.size {
    if ordered[i].iteration == ordered[i - 1].iteration {
      fail Problem.repeated(line: ordered[i].line, first_line: ordered[i - 1].line)
    }
  }

  Run { iterations: ordered.map(timing => timing.seconds) }
}

// Converts builds or boots in the byte order of their labels, so that the order of the rows has no
// effect on what is resampled. Leaves out those that convert to none.
fn by_label<T, U: Owned, E>(units: Map<Text, T>, convert: fn(Str, T) -> U? fails E) -> List<U> {
  units.keys().sorted().filter_map(label => convert(label, unit_at(units, label)))
}

fn unit_at<T>(units: Map<Text, T>, label: Str) -> read T {
  units.get(label) else panic("that's one of its keys")
}
