// Finds and removes the warm-up iterations at the start of each run.
import sorted
import ./timings { Boot, Build, Run, Seconds, Side }

pub type Policy = detect | fixed(Size)

// A fixed warm-up would leave nothing of a run.
pub data RunTooShort { iterations: Int }

// In a shorter run, the later half is too small to say what a steady iteration looks like.
const shortest_detectable = 5

// Returns the time above which an iteration doesn't look steady. That's Tukey's upper fence for the
// later half of the run, which a stray stall in that half doesn't move far.
fn steady_limit(run: Run) -> F64 {
  later = run.iterations[run.iterations.size / 2..].map(seconds => F64(seconds))
  some([lower, upper]) =
    sorted.quantiles(later, [0.25, 0.75]) else panic("the later half of a run has timings")
  upper + 1.5 * (upper - lower)
}

// Counts the opening iterations that are slower than `limit`. It stops at the first that isn't, so
// a later stall is never taken for warm-up.
fn slow_opening(iterations: [Seconds], limit: F64) -> Size {
  claim result <= iterations.size
  claim every i in 0..result { iterations[i] > limit }
  claim result == iterations.size or not (iterations[result] > limit)

  iterations.find_where(seconds => not (seconds > limit)) else iterations.size
}

// Returns how many of a run's opening iterations are warm-up.
fn Policy.length(self, run: Run) -> Size {
  match self {
    :fixed(count) => count
    :detect if run.iterations.size < shortest_detectable => 0
    :detect => slow_opening(run.iterations[..run.iterations.size / 2], steady_limit(run))
  }
}

// Whether `kept` is the end of `run`, with nothing missing from it and nothing changed.
spec fn is_tail(kept: Run, run: Run) -> Bool {
  dropped = run.iterations.size - kept.iterations.size
  0 <= dropped < run.iterations.size and identical(kept.iterations[..], run.iterations[dropped..])
}

fn trim_run(run: Run, policy: Policy) -> Run {
  claim if succeeds { is_tail(result, run) }
  claim match policy {
    :detect => succeeds and 2 * result.iterations.size >= run.iterations.size
    :fixed(count) => if count < run.iterations.size {
      succeeds and result.iterations.size == run.iterations.size - count
    } else {
      fails
    }
  }

  length = policy.length(run)
  if length >= run.iterations.size { fail RunTooShort { iterations: run.iterations.size } }
  Run { iterations: copy run.iterations[length..] }
}

spec fn is_trimmed_boot(kept: Boot, boot: Boot) -> Bool {
  kept.runs.size == boot.runs.size and every i, run in boot.runs { is_tail(kept.runs[i], run) }
}

fn trim_boot(boot: Boot, policy: Policy) -> Boot {
  claim if succeeds { is_trimmed_boot(result, boot) }

  Boot { runs: boot.runs.map(run => trim_run(run, policy)) }
}

spec fn is_trimmed_build(kept: Build, build: Build) -> Bool {
  kept.boots.size == build.boots.size
    and every i, boot in build.boots { is_trimmed_boot(kept.boots[i], boot) }
}

fn trim_build(build: Build, policy: Policy) -> Build {
  claim if succeeds { is_trimmed_build(result, build) }

  Build { boots: build.boots.map(boot => trim_boot(boot, policy)) }
}

pub fn trim(side: Side, policy: Policy) -> Side {
  // Every build, boot and run stays, and a run loses only an unbroken opening stretch.
  claim if succeeds {
    result.builds.size == side.builds.size
      and every i, build in side.builds { is_trimmed_build(result.builds[i], build) }
  }

  Side { builds: side.builds.map(build => trim_build(build, policy)) }
}

// Returns the most iterations that any run loses.
pub fn longest(side: Side, policy: Policy) -> Size {
  var most: Size = 0
  for build in side.builds {
    for boot in build.boots {
      for run in boot.runs { most = max(most, policy.length(run)) }
    }
  }

  most
}

// Returns the fewest steady iterations that a new run needs after a warm-up of this length, for
// that warm-up to be trimmed and the run to count as settled.
pub fn Policy.least_steady(self, length: Size) -> Int {
  if self is :fixed(_) or length == 0 { 1 } else { max(length + 2, shortest_detectable - length) }
}

// Counts the runs whose whole first half is slow, so that they may have been warming up throughout.
pub fn unsettled_runs(side: Side, policy: Policy) -> Int {
  if policy is :fixed(_) { return 0 }
  side.sum_runs(run => {
    length = policy.length(run)
    if length > 0 and length == run.iterations.size / 2 { 1 } else { 0 }
  })
}
