// Finds whether two sides were timed so differently that it could move their ratio, and if so
// compares just what they share.
//
// What they share is the same positions in every run, and as many of each boot's first runs.
// However runs and boots change pace as they go, the sides are alike there.
import big { Integer }
import ./interval { Interval, Method, Ratio }
import ./settings { Settings }
import ./timings { Boot, Build, Run, Side }
import ./warmup { Rules }

// What makes two sides uneven. If several things do, it's the first of them.
pub type Unevenness =
  | runs(fewest: Size)  // the runs per boot, and the fewest that any boot has
  | lengths
  | warmups

pub fn find(before: Side, after: Side, rules: Rules) -> Unevenness? {
  if runs_differ(before, after) { return :runs(min(before.fewest_runs(), after.fewest_runs())) }
  if lengths_differ(before, after) { return :lengths }
  if rules.medians_differ { :warmups } else { none }
}

// Whether some length of run makes up a different share of one side than of the other.
pub fn lengths_differ(before: Side, after: Side) -> Bool {
  differ(before, after, (_, run) => run.iterations.size)
}

// Whether some number of runs per boot does. A boot weighs as much as its runs do together.
pub fn runs_differ(before: Side, after: Side) -> Bool {
  differ(before, after, (boot, _) => boot.runs.size)
}

// A sum of fractions, as the numerator over each denominator. Shares are added up exactly, since
// floats would make some equal ones differ, and some different ones equal.
type Fractions = Map<Int, Int>

fn differ(before: Side, after: Side, size_of: fn(Boot, Run) -> Int) -> Bool {
  var differences = Map<Int, Fractions>()
  add_shares(edit differences, before, 1, size_of)
  add_shares(edit differences, after, -1, size_of)
  differences.any((_, difference) => not is_zero(difference))
}

// Adds `sign` times each run's weight in its side's mean, under the size that it counts toward.
fn add_shares(
  edit by_size: Map<Int, Fractions>,
  side: Side,
  sign: Int,
  size_of: fn(Boot, Run) -> Int,
) {
  for build in side.builds {
    for boot in build.boots {
      denominator = side.builds.size * build.boots.size * boot.runs.size
      for run in boot.runs {
        edit share = by_size.get_or_insert(size_of(boot, run), Map())
        share.get_or_insert(denominator, 0) += sign
      }
    }
  }
}

fn is_zero(fractions: Fractions) -> Bool {
  var total = Integer.from_int(0), common_denominator = Integer.from_int(1)
  for denominator, numerator in fractions {
    total = total.mul_int(denominator).add(common_denominator.mul_int(numerator))
    common_denominator = common_denominator.mul_int(denominator)
  }

  total.is_zero()
}

// What the shared part of two sides shows by itself, with no more trimming.
pub data Comparison { stretch: Stretch, ratio: Ratio, interval: Interval }

// Whether it's of the shared stretch, and of just each boot's first runs if their numbers differ.
pub spec fn Comparison.is_from(self, before: Side, after: Side, settings: Settings) -> Bool {
  rules = settings.warmup.rules(before, after)
  if not @stretch.is_shared(before, after, rules.common_warmup) { return false }

  fewest = min(before.fewest_runs(), after.fewest_runs())
  (old_part, new_part) = if runs_differ(before, after) {
    (@stretch.cut(before).first_runs(fewest), @stretch.cut(after).first_runs(fewest))
  } else {
    (@stretch.cut(before), @stretch.cut(after))
  }

  identical(@ratio, interval.speed_ratio(old_part, new_part))
    and identical(interval.bound(old_part, new_part, settings.method), some(@interval))
}

// Returns none if a side has just one boot.
pub fn compare_shared(
  before: Side,
  after: Side,
  cause: Unevenness,
  common_warmup: Size,
  method: Method,
) -> Comparison? {
  stretch = shared_stretch(before, after, common_warmup)
  old_part = shared_part(before, stretch, cause)
  new_part = shared_part(after, stretch, cause)
  bounds = try interval.bound(old_part, new_part, method)
  Comparison { stretch, ratio: interval.speed_ratio(old_part, new_part), interval: bounds }
}

fn shared_part(side: Side, stretch: Stretch, cause: Unevenness) -> Side {
  proved require side.reaches(stretch.last)

  part = stretch.cut(side)
  if cause is :runs(fewest) { part.first_runs(fewest) } else { part }
}

// Positions in a run, counted from 1 before trimming. It includes both ends.
pub data Stretch { first: Size, last: Size } where 1 <= first <= last

fn shared_stretch(before: Side, after: Side, warmup: Size) -> Stretch {
  claim result.is_shared(before, after, warmup)

  last = min(before.shortest_length(), after.shortest_length())
  Stretch { first: min(warmup + 1, last), last }
}

// Whether it ends with the shortest run, and has all that follows the warm-up, or else its end.
spec fn Stretch.is_shared(self, before: Side, after: Side, warmup: Int) -> Bool {
  before.reaches(@last)
    and after.reaches(@last)
    and not (before.reaches(@last + 1) and after.reaches(@last + 1))
    and @first == if warmup < @last { warmup + 1 } else { @last }
}

// Returns the side with just this stretch of each run.
fn Stretch.cut(self, side: Side) -> Side {
  proved require side.reaches(@last)
  claim @is_cut(result, side)

  builds = side.builds.map(build => Build {
    boots: build.boots.map(boot => Boot {
      runs: boot.runs.map(run => Run { iterations: copy run.iterations[@first - 1..@last] }),
    }),
  })

  Side { builds }
}

// Every build, boot and run stays, and each run keeps just the timings at these positions.
spec fn Stretch.is_cut(self, kept: Side, side: Side) -> Bool {
  kept.builds.size == side.builds.size and every i, build in side.builds {
    boots = kept.builds[i].boots
    boots.size == build.boots.size and every j, boot in build.boots {
      boots[j].runs.size == boot.runs.size and every k, run in boot.runs {
        @last <= run.iterations.size
          and identical(boots[j].runs[k].iterations[..], run.iterations[@first - 1..@last])
      }
    }
  }
}
