// Ways to write down timings and settings in tests.
import random { Rng }
import ./benchmark { Assessment, Benchmark }
import ./confidence { Confidence }
import ./costs { Costs }
import ./interval { Method }
import ./settings { Settings }
import ./timings { Boot, Build, Run, Seconds, Side }
import ./warmup { Policy }

pub fn run_of(iterations: [F64]) -> Run {
  Run { iterations: iterations.map(seconds => Seconds(seconds)) }
}

pub fn boot_of(runs: [List<F64>]) -> Boot { Boot { runs: runs.map(run => run_of(run)) } }

// Returns a side with one build.
pub fn side_of(take boots: List<Boot>) -> Side { Side { builds: [Build { boots }] } }

// Returns a side with one build, whose boots each hold one run.
pub fn side_of_boots(boots: [List<F64>]) -> Side { side_of(boots.map(run => boot_of([run]))) }

// A number for each level: build, boot, run and iteration.
pub type Shape = (Int, Int, Int, Int)
pub type Noise = (F64, F64, F64, F64)

// Simulates a benchmark in which each unit is off by a normal error, whose standard deviation is
// its level's fraction of `mean`.
pub fn simulated(edit rng: Rng, mean: F64, shape: Shape, noise: Noise) -> Side {
  builds = List.filled_by(shape.0, _ => {
    build = 1.0 + noise.0 * rng.normal()
    boots = List.filled_by(shape.1, _ => {
      boot = build + noise.1 * rng.normal()
      runs = List.filled_by(shape.2, _ => {
        run = boot + noise.2 * rng.normal()
        List.filled_by(shape.3, _ => mean * (run + noise.3 * rng.normal()))
      })

      boot_of(runs)
    })

    Build { boots }
  })

  Side { builds }
}

pub fn benchmark_of(assessment: Assessment, name: Str = "f") -> Benchmark {
  Benchmark { name, outcome: :assessed(assessment) }
}

pub fn usual_settings(warmup: Policy = :detect) -> Settings {
  Settings {
    warmup,
    method: Method { confidence: Confidence(95), resamples: 200, seed: 1 },
    tolerance: 2,
  }
}

pub const usual_costs = Costs { build: 10m, boot: 1m, run: 1s }
