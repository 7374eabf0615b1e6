// Ways to write down timings in tests.
import ./timings { Boot, Build, Run, Seconds, Side }

pub fn run_of(iterations: [F64]) -> Run {
  Run { iterations: iterations.map(seconds => Seconds(seconds)) }
}

pub fn boot_of(runs: [List<F64>]) -> Boot { Boot { runs: runs.map(run => run_of(run)) } }

// Returns a side with one build, whose boots each hold one run.
pub fn side_of_boots(boots: [List<F64>]) -> Side {
  Side { builds: [Build { boots: boots.map(run => boot_of([run])) }] }
}
