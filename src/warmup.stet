// Finds and removes the warm-up iterations at the start of each run.
import sorted
import ./timings { Boot, Build, Run, Seconds, Side }

pub type Policy = detect | fixed(Size)

// A fixed warm-up would leave nothing of a run.
pub data RunTooShort { iterations: Int }

// In a shorter run, the later half is too small to say what a steady iteration looks like.
const shortest_detectable = 5

// A policy as it applies to one side. An iteration is slow if it takes over `factor` times the
// median of its run's later half.
type Rule = slower_than(factor: F64) | fixed(Size)

// Allows three standard deviations of jitter. A short run has too few timings to show its own
// jitter, so that comes from the later halves of all the runs, by a median that a stall won't move.
fn Policy.rule(self, side: Side) -> Rule {
  if self is :fixed(count) { return :fixed(count) }

  deviations = side.map_runs(run => later_deviations(run)).flat_map(of_run => of_run)
  if deviations.is_empty() { return :fixed(0) }
  :slower_than((3.0 * median(deviations) / median_normal_deviation).exp())
}

const median_normal_deviation = 0.6745

// Returns how far the later iterations are from their median, on a log scale. The nearest is left
// out, since it's only near because it helped to set that median.
fn later_deviations(run: Run) -> List<F64> {
  if run.iterations.size < shortest_detectable { return [] }

  later = later_half(run)
  middle = median(later)
  copy later.map(seconds => (seconds / middle).ln().abs()).sorted()[1..]
}

fn later_half(run: Run) -> List<F64> {
  run.iterations[run.iterations.size / 2..].map(seconds => F64(seconds))
}

fn median(numbers: [F64]) -> F64 {
  some([middle]) = sorted.quantiles(numbers, [0.5]) else panic("there are numbers")
  middle
}

// Counts the opening iterations that are slower than `limit`. It stops at the first that isn't, so
// a later stall is never taken for warm-up.
fn slow_opening(iterations: [Seconds], limit: F64) -> Size {
  claim result <= iterations.size
  claim every i in 0..result { iterations[i] > limit }
  claim result == iterations.size or not (iterations[result] > limit)

  iterations.find_where(seconds => not (seconds > limit)) else iterations.size
}

// Returns how many of a run's opening iterations are warm-up.
fn Rule.length(self, run: Run) -> Size {
  match self {
    :fixed(count) => count
    :slower_than(_) if run.iterations.size < shortest_detectable => 0
    :slower_than(factor) =>
      slow_opening(run.iterations[..run.iterations.size / 2], factor * median(later_half(run)))
  }
}

// Whether `kept` is the end of `run`, with nothing missing from it and nothing changed.
spec fn is_tail(kept: Run, run: Run) -> Bool {
  dropped = run.iterations.size - kept.iterations.size
  0 <= dropped < run.iterations.size and identical(kept.iterations[..], run.iterations[dropped..])
}

fn trim_run(run: Run, rule: Rule) -> Run {
  claim if succeeds { is_tail(result, run) }
  claim match rule {
    :slower_than(_) => succeeds and 2 * result.iterations.size >= run.iterations.size
    :fixed(count) => if count < run.iterations.size {
      succeeds and result.iterations.size == run.iterations.size - count
    } else {
      fails
    }
  }

  length = rule.length(run)
  if length >= run.iterations.size { fail RunTooShort { iterations: run.iterations.size } }
  Run { iterations: copy run.iterations[length..] }
}

spec fn is_trimmed_boot(kept: Boot, boot: Boot) -> Bool {
  kept.runs.size == boot.runs.size and every i, run in boot.runs { is_tail(kept.runs[i], run) }
}

fn trim_boot(boot: Boot, rule: Rule) -> Boot {
  claim if succeeds { is_trimmed_boot(result, boot) }

  Boot { runs: boot.runs.map(run => trim_run(run, rule)) }
}

spec fn is_trimmed_build(kept: Build, build: Build) -> Bool {
  kept.boots.size == build.boots.size
    and every i, boot in build.boots { is_trimmed_boot(kept.boots[i], boot) }
}

fn trim_build(build: Build, rule: Rule) -> Build {
  claim if succeeds { is_trimmed_build(result, build) }

  Build { boots: build.boots.map(boot => trim_boot(boot, rule)) }
}

pub fn trim(side: Side, policy: Policy) -> Side {
  // Every build, boot and run stays, and a run loses only an unbroken opening stretch.
  claim if succeeds {
    result.builds.size == side.builds.size
      and every i, build in side.builds { is_trimmed_build(result.builds[i], build) }
  }

  rule = policy.rule(side)
  Side { builds: side.builds.map(build => trim_build(build, rule)) }
}

// Returns the most iterations that any run loses.
pub fn longest(side: Side, policy: Policy) -> Size {
  rule = policy.rule(side)
  side.map_runs(run => rule.length(run)).max() else panic("a side has runs")
}

// Returns the fewest steady iterations that a new run needs after a warm-up of this length. Two of
// them then fall in its first half, so one that's slow by chance doesn't make it look unsettled.
pub fn Policy.least_steady(self, length: Size) -> Int {
  if self is :fixed(_) or length == 0 { 1 } else { length + 4 }
}

// Counts the runs whose whole first half is slow, so that they may have been warming up throughout.
pub fn unsettled_runs(side: Side, policy: Policy) -> Int {
  rule = policy.rule(side)
  if rule is :fixed(_) { return 0 }
  side
    .map_runs(run => (rule.length(run), run.iterations.size))
    .count(((length, size)) => length > 0 and length == size / 2)
}
