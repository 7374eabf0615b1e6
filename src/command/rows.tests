// Writes the rows of a file of timings. Whatever a test doesn't label itself is numbered from 1.

pub fn run_rows(name: Str, build: Str, boot: Str, run: Str, iterations: [F64]) -> Text {
  var rows = ""
  for at, seconds in iterations { rows += "{name},{build},{boot},{run},{at + 1},{seconds}\n" }
  rows
}

pub fn boot_rows(name: Str, build: Str, boot: Str, runs: [List<F64>]) -> Text {
  List.filled_by(runs.size, at => run_rows(name, build, boot, "{at + 1}", runs[at])).join("")
}

pub fn build_rows(name: Str, boots: [List<List<F64>>], build: Str = "1") -> Text {
  List.filled_by(boots.size, at => boot_rows(name, build, "{at + 1}", boots[at])).join("")
}

pub fn side_rows(name: Str, builds: [List<List<List<F64>>>]) -> Text {
  List.filled_by(builds.size, at => build_rows(name, builds[at], "{at + 1}")).join("")
}

// Returns the rows of a build whose boots each hold one of these runs.
pub fn run_per_boot(name: Str, runs: [List<F64>], build: Str = "1") -> Text {
  build_rows(name, runs.map(run => List.filled(1, run)), build)
}

// Returns the rows of a build whose boots each hold one of these timings.
pub fn timing_per_boot(name: Str, timings: [F64], build: Str = "1") -> Text {
  run_per_boot(name, timings.map(seconds => List.filled(1, seconds)), build)
}
