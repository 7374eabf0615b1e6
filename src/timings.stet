// One benchmark's timings on one side of the patch: builds hold boots, which hold runs, which hold
// iterations.
import math

// The range keeps every ratio and square of timings well inside what a float can hold.
pub type Seconds = F64 where 1e-15 <= it <= 1e9, "has to be from 1e-15 to 1e9"

// The levels of repetition, from the top down.
pub type Level = build | boot | run | iteration

// A run's iterations are in the order that they ran, and so are a boot's runs.
pub data Run { iterations: List<Seconds> } where iterations.size > 0
pub data Boot { runs: List<Run> } where runs.size > 0
pub data Build { boots: List<Boot> } where boots.size > 0
pub data Side { builds: List<Build> } where builds.size > 0

// One file's benchmarks by name. One whose boots were all skipped is still there, with no side.
pub type Suite = Map<Text, Side?>

pub spec fn Side.has_one_boot(self) -> Bool { @builds.size == 1 and @builds[0].boots.size == 1 }

pub fn Side.boot_count(self) -> Int {
  claim result >= 1 and (result == 1) == @has_one_boot()

  @builds.sum(build => build.boots.size)
}

// Returns `f` of every run.
pub fn Side.map_runs<T>(self, f: fn(Run) -> T) -> List<T> {
  @builds.flat_map(build => build.boots.flat_map(boot => boot.runs.map(run => f(run))))
}

// Returns how many of a level's units there are on the whole side.
pub fn Side.count(self, level: Level) -> Int {
  match level {
    :build => @builds.size
    :boot => @boot_count()
    :run => @map_runs(_ => 1).sum()
    :iteration => @map_runs(run => run.iterations.size).sum()
  }
}

// Returns the level whose units are independent of one another. With one build, those are its
// boots.
pub fn Side.top_level(self) -> Level {
  if @builds.size == 1 { :boot } else { :build }
}

// How many runs a boot has, and how many iterations each of them has before it's trimmed.
pub data BootShape { runs: Size, length: Size } where runs >= 1 and length >= 1

// Each number is a median over both sides together, in which every boot or run counts once.
pub fn usual_shape(before: Side, after: Side) -> BootShape {
  BootShape {
    runs: upper_median(before.runs_per_boot() + after.runs_per_boot()),
    length: upper_median(before.run_lengths() + after.run_lengths()),
  }
}

fn upper_median(counts: [Size]) -> Size { counts.sorted()[counts.size / 2] }

fn Side.runs_per_boot(self) -> List<Size> {
  @builds.flat_map(build => build.boots.map(boot => Size(boot.runs.size)))
}

fn Side.run_lengths(self) -> List<Size> { @map_runs(run => Size(run.iterations.size)) }

// Whether every run has at least this many iterations.
pub spec fn Side.reaches(self, length: Int) -> Bool {
  every build in @builds {
    every boot in build.boots {
      every run in boot.runs { run.iterations.size >= length }
    }
  }
}

pub fn Side.shortest_length(self) -> Size {
  claim result >= 1 and @reaches(result) and not @reaches(result + 1)

  @map_runs(run => run.iterations.size).min() else panic("a side has runs")
}

// Whether every boot has at least this many runs.
pub spec fn Side.has_runs(self, count: Int) -> Bool {
  every build in @builds {
    every boot in build.boots { boot.runs.size >= count }
  }
}

pub fn Side.fewest_runs(self) -> Size {
  claim result >= 1 and @has_runs(result) and not @has_runs(result + 1)

  @runs_per_boot().min() else panic("a side has boots")
}

// Returns the side with just the first `count` runs of each boot, or all that it has.
pub fn Side.first_runs(self, count: Size) -> Side {
  require count >= 1
  claim result.builds.size == @builds.size and every i, build in @builds {
    kept = result.builds[i].boots
    kept.size == build.boots.size and every j, boot in build.boots {
      identical(kept[j].runs[..], boot.runs[..min(count, boot.runs.size)])
    }
  }

  builds = @builds.map(build => Build {
    boots: build.boots.map(boot => Boot { runs: copy boot.runs.first_items(count) }),
  })

  Side { builds }
}

// Returns the time that all the iterations took.
pub fn Side.seconds(self) -> F64 {
  math.sum(@map_runs(run => run.mean() * F64(run.iterations.size)))
}

// Each mean weighs its parts equally, so a boot with a thousand timings counts as one boot.
pub fn Run.mean(self) -> F64 { mean_of(@iterations, seconds => seconds) }
pub fn Boot.mean(self) -> F64 { mean_of(@runs, run => run.mean()) }
pub fn Build.mean(self) -> F64 { mean_of(@boots, boot => boot.mean()) }
pub fn Side.mean(self) -> F64 { mean_of(@builds, build => build.mean()) }

// Returns the mean of `f` of every run, with the weights that the side's own mean has.
pub fn Side.mean_of_runs(self, f: fn(Run) -> F64) -> F64 {
  mean_of(@builds, build => mean_of(build.boots, boot => mean_of(boot.runs, run => f(run))))
}

pub fn mean_of<T>(items: [T], value: fn(T) -> F64) -> F64 {
  require items.size > 0

  math.sum_of(items, item => value(item)) / F64(items.size)
}
