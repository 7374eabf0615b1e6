// Finds and removes the warm-up iterations at the start of each run.
import sorted
import ./timings { Boot, Build, Run, Seconds, Side }

pub type Policy = detect | fixed(Size)

// A fixed or a usual warm-up would leave nothing of a run.
pub data RunTooShort { iterations: Int, warmup: Int }

// In a shorter run, the later half is too small to say what a steady iteration looks like.
pub const shortest_detectable = 5

fn is_short(run: Run) -> Bool { run.iterations.size < shortest_detectable }

pub fn has_only_short_runs(side: Side) -> Bool { not side.map_runs(is_short).has(false) }

// A policy as it applies to one side.
pub type Rule =
  // Every run loses this many iterations, as --warmup asks.
  | fixed(Size)
  // A long run loses its opening iterations that take over `factor` times the median of its later
  // half. A short one loses the `usual` number, whatever its times. A side with only short runs has
  // no factor.
  | detected(factor: F64?, usual: Size)

// A policy as it applies to a benchmark.
pub data Rules {
  before: Rule,
  after: Rule,
  common_warmup: Size,   // what's taken for warm-up where all the runs have to lose the same
  medians_differ: Bool,  // whether detection found another median warm-up on each side
}

// A short run can't show its own warm-up, so it goes by the long runs of both sides. If it kept
// what they lose, its side would look slower.
pub fn Policy.rules(self, before: Side, after: Side) -> Rules {
  claim if self is :fixed(count) {
    result.before == :fixed(count)
      and result.after == :fixed(count)
      and result.common_warmup == count
  }

  // Each side goes by its own jitter, and both by the same usual warm-up.
  claim if self is :detect {
    identical(result.before, Rule.detected(slow_factor(before), result.common_warmup))
      and identical(result.after, Rule.detected(slow_factor(after), result.common_warmup))
      and result.common_warmup
        == max(median_warmup(before, slow_factor(before)), median_warmup(after, slow_factor(after)))
  }

  claim result.medians_differ == @finds_unequal(before, after)

  if self is :fixed(count) {
    return Rules {
      before: :fixed(count),
      after: :fixed(count),
      common_warmup: count,
      medians_differ: false,
    }
  }

  (before_factor, after_factor) = (slow_factor(before), slow_factor(after))
  before_median = median_warmup(before, before_factor)
  after_median = median_warmup(after, after_factor)
  usual = max(before_median, after_median)
  Rules {
    before: :detected(before_factor, usual),
    after: :detected(after_factor, usual),
    common_warmup: usual,
    medians_differ: before_median != after_median,
  }
}

// Whether the two sides' numbers for the usual warm-up differ.
pub spec fn Policy.finds_unequal(self, before: Side, after: Side) -> Bool {
  self is :detect
    and median_warmup(before, slow_factor(before)) != median_warmup(after, slow_factor(after))
}

// Returns the median warm-up of a side's long runs, or 0 if it has none. Of two middle values, it
// takes the lower.
fn median_warmup(side: Side, factor: F64?) -> Size {
  known = factor else return 0
  lengths = side.map_runs(run => detected_length(run, known)).filter_map(length => length).sorted()
  lengths[(lengths.size - 1) / 2]
}

// Allows three standard deviations of jitter. One run may have too few timings to show its own
// jitter, so that comes from the later halves of all the long runs, by a median that a stall won't
// move. Returns none if there are no long runs.
fn slow_factor(side: Side) -> F64? {
  deviations = side.map_runs(run => later_deviations(run)).flat_map(of_run => of_run)
  if deviations.is_empty() { return none }
  (3.0 * median(deviations) / median_normal_deviation).exp()
}

const median_normal_deviation = 0.6745

// Returns how far the later iterations are from their median, on a log scale. The nearest is left
// out, since it's only near because it helped to set that median.
fn later_deviations(run: Run) -> List<F64> {
  if is_short(run) { return [] }

  later = later_half(run)
  middle = median(later)
  copy later.map(seconds => (seconds / middle).ln().abs()).sorted()[1..]
}

fn later_half(run: Run) -> List<F64> {
  run.iterations[run.iterations.size / 2..].map(seconds => F64(seconds))
}

fn median(numbers: [F64]) -> F64 {
  some([middle]) = sorted.quantiles(numbers, [0.5]) else panic("there are numbers")
  middle
}

// Counts the opening iterations that are slower than `limit`. It stops at the first that isn't, so
// a later stall is never taken for warm-up.
fn slow_opening(iterations: [Seconds], limit: F64) -> Size {
  claim result <= iterations.size
  claim every i in 0..result { iterations[i] > limit }
  claim result == iterations.size or not (iterations[result] > limit)

  iterations.find_where(seconds => not (seconds > limit)) else iterations.size
}

// Returns the warm-up that a run's own timings show, or none if it's too short to tell.
fn detected_length(run: Run, factor: F64) -> Size? {
  if is_short(run) { return none }
  slow_opening(run.iterations[..run.iterations.size / 2], factor * median(later_half(run)))
}

// Returns how many of a run's opening iterations are warm-up.
fn Rule.length(self, run: Run) -> Size {
  match self {
    :fixed(count) => count
    :detected(some(factor), usual) => detected_length(run, factor) else usual
    :detected(none, usual) => usual
  }
}

// Whether `kept` is the end of `run`, with nothing missing from it and nothing changed.
spec fn is_tail(kept: Run, run: Run) -> Bool {
  dropped = run.iterations.size - kept.iterations.size
  0 <= dropped < run.iterations.size and identical(kept.iterations[..], run.iterations[dropped..])
}

// Whether `kept` is what the rule leaves of `run`. Where warm-up is detected, the run loses only
// slow iterations, and stops at the first that isn't, or else halfway.
spec fn is_trimmed_run(kept: Run, run: Run, rule: Rule) -> Bool {
  dropped = run.iterations.size - kept.iterations.size
  half = run.iterations.size / 2
  is_tail(kept, run) and match rule {
    :detected(some(factor), _) if run.iterations.size >= 5 => {
      limit = factor * median(later_half(run))
      dropped <= half
        and (every i in 0..dropped { run.iterations[i] > limit })
        and (dropped == half or not (run.iterations[dropped] > limit))
    }
    :detected(_, count) | :fixed(count) => dropped == count
  }
}

// Whether the rule would leave nothing of a run. Detection never does that to a long one.
spec fn is_used_up(run: Run, rule: Rule) -> Bool {
  match rule {
    :detected(some(_), _) if run.iterations.size >= 5 => false
    :detected(_, count) | :fixed(count) => run.iterations.size <= count
  }
}

fn trim_run(run: Run, rule: Rule) -> Run {
  claim if succeeds { is_trimmed_run(result, run, rule) }
  claim fails == is_used_up(run, rule)

  length = rule.length(run)
  if length >= run.iterations.size {
    fail RunTooShort { iterations: run.iterations.size, warmup: length }
  }

  Run { iterations: copy run.iterations[length..] }
}

spec fn is_trimmed_boot(kept: Boot, boot: Boot, rule: Rule) -> Bool {
  kept.runs.size == boot.runs.size
    and every i, run in boot.runs { is_trimmed_run(kept.runs[i], run, rule) }
}

fn trim_boot(boot: Boot, rule: Rule) -> Boot {
  claim if succeeds { is_trimmed_boot(result, boot, rule) }
  claim fails == any run in boot.runs { is_used_up(run, rule) }

  Boot { runs: boot.runs.map(run => trim_run(run, rule)) }
}

spec fn is_trimmed_build(kept: Build, build: Build, rule: Rule) -> Bool {
  kept.boots.size == build.boots.size
    and every i, boot in build.boots { is_trimmed_boot(kept.boots[i], boot, rule) }
}

fn trim_build(build: Build, rule: Rule) -> Build {
  claim if succeeds { is_trimmed_build(result, build, rule) }
  claim fails == any boot in build.boots {
    any run in boot.runs { is_used_up(run, rule) }
  }

  Build { boots: build.boots.map(boot => trim_boot(boot, rule)) }
}

// Every build, boot and run stays, and a run loses only the opening stretch that the rule names.
pub spec fn is_trimmed(kept: Side, side: Side, rule: Rule) -> Bool {
  opaque
  kept.builds.size == side.builds.size
    and every i, build in side.builds { is_trimmed_build(kept.builds[i], build, rule) }
}

pub spec fn uses_up_a_run(side: Side, rule: Rule) -> Bool {
  any build in side.builds {
    any boot in build.boots {
      any run in boot.runs { is_used_up(run, rule) }
    }
  }
}

pub fn trim(side: Side, rule: Rule) -> Side {
  claim if succeeds { is_trimmed(result, side, rule) }
  claim if succeeds { result.has_one_boot() == side.has_one_boot() }
  claim fails == uses_up_a_run(side, rule)

  Side { builds: side.builds.map(build => trim_build(build, rule)) }
}

// Returns the most iterations that any run loses.
pub fn longest(side: Side, rule: Rule) -> Size {
  side.map_runs(run => rule.length(run)).max() else panic("a side has runs")
}

// Counts the long runs whose whole first half is slow, so that they may have been warming up
// throughout.
pub fn unsettled_runs(side: Side, rule: Rule) -> Int {
  :detected(some(factor), _) = rule else return 0
  side
    .map_runs(run => (detected_length(run, factor), run.iterations.size))
    .count(((length, size)) => length == size / 2)
}
