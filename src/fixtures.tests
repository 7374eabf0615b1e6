// Ways to write down timings and settings in tests.
import random { Rng }
import ./benchmark { Assessment, Benchmark }
import ./confidence { Confidence }
import ./costs { Costs }
import ./drawn { Layout }
import ./interval { Method }
import ./settings { Settings }
import ./timings { Boot, Build, Run, Seconds, Side }
import ./warmup { Policy }

pub fn run_of(iterations: [F64]) -> Run {
  Run { iterations: iterations.map(seconds => Seconds(seconds)) }
}

pub fn boot_of(runs: [List<F64>]) -> Boot { Boot { runs: runs.map(run => run_of(run)) } }

// Returns a side with one build, whose boots each hold one run.
pub fn side_of_boots(boots: [List<F64>]) -> Side {
  Side { builds: [Build { boots: boots.map(run => boot_of([run])) }] }
}

// Returns a side on which an iteration's time depends only on its place in the run, from 0.
pub fn side_of_lengths(lengths: Layout<14>, seconds_at: fn(Int) -> F64) -> Side {
  builds = lengths.map(boots => Build {
    boots: boots.map(
      runs => boot_of(runs.map(length => List.filled_by(length, at => seconds_at(at))))
    ),
  })

  Side { builds }
}

// A number for each level: build, boot, run and iteration.
pub type Shape = (Int, Int, Int, Int)
pub type Noise = (F64, F64, F64, F64)

// Simulates a benchmark in which each unit is off by a normal error, whose standard deviation is
// its level's fraction of `mean`.
pub fn simulated(edit rng: Rng, mean: F64, shape: Shape, noise: Noise) -> Side {
  builds = List.filled_by(shape.0, _ => {
    build = 1.0 + noise.0 * rng.normal()
    boots = List.filled_by(shape.1, _ => {
      boot = build + noise.1 * rng.normal()
      runs = List.filled_by(shape.2, _ => {
        run = boot + noise.2 * rng.normal()
        List.filled_by(shape.3, _ => mean * (run + noise.3 * rng.normal()))
      })

      boot_of(runs)
    })

    Build { boots }
  })

  Side { builds }
}

// Simulates a boot's runs of these lengths, whose first `slow` iterations take half as long again
// as the rest. Boots and iterations each vary by 1%.
pub fn cold_boot(edit rng: Rng, slow: Size, lengths: [Int]) -> Boot {
  boot = 1.0 + 0.01 * rng.normal()
  runs = lengths.map(length => List.filled_by(length, iteration => {
    cold = if iteration < slow { 1.5 } else { 1.0 }
    cold * (boot + 0.01 * rng.normal())
  }))

  boot_of(runs)
}

// Simulates a side with one build, whose boots each hold one such run.
pub fn cold_side(edit rng: Rng, slow: Size, lengths: [Int]) -> Side {
  Side { builds: [Build { boots: lengths.map(length => cold_boot(edit rng, slow, [length])) }] }
}

pub fn benchmark_of(assessment: Assessment, name: Str = "f") -> Benchmark {
  Benchmark { name, outcome: :assessed(assessment) }
}

pub fn usual_settings(warmup: Policy = :detect) -> Settings {
  Settings {
    warmup,
    method: Method { confidence: Confidence(95), resamples: 200, seed: 1 },
    tolerance: 2,
  }
}

pub const usual_costs = Costs { build: 10m, boot: 1m, run: 1s }
