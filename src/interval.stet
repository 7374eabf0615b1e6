// Bounds the speed ratio, which is the mean time before the patch over the mean time after it.
import math
import parallel
import random { Rng }
import sorted
import ./confidence { Confidence }
import ./timings { Boot, Build, Run, Side }

// Every timing is positive, so only a bug could make a ratio negative, or not a number.
pub type Ratio = F64 where it >= 0.0

pub data Interval { low: Ratio, high: Ratio }

pub type Resamples = Int where 100 <= it <= 1_000_000

pub data Method { confidence: Confidence, resamples: Resamples, seed: Int }

// Ratios have four places.
pub const ratio_scale = 10_000.0

pub fn speed_ratio(before: Side, after: Side) -> Ratio { before.mean() / after.mean() }

// Returns none if a side has just one boot. Nothing then shows how much another boot would differ.
pub fn bound(before: Side, after: Side, method: Method) -> Interval? {
  claim (result is none) == (before.has_one_boot() or after.has_one_boot())
  claim if result is some(bounds) { bounds.low <= bounds.high }
  claim if result is some(bounds) { bounds.low <= speed_ratio(before, after) <= bounds.high }

  // Neither way of bounding the ratio is ever cut short.
  claim if result is some(bounds) {
    bounds.covers(resampled_interval(before, after, method))
      and bounds.covers(student_interval(before, after, method.confidence))
  }

  if before.boot_count() < 2 or after.boot_count() < 2 { return none }

  // Resampling a few boots can't reach past the ones that were seen, so by itself it's far too
  // sure.
  resampled = resampled_interval(before, after, method)
  student = student_interval(before, after, method.confidence)
  ratio = speed_ratio(before, after)

  // It's rounded outward here, so that the verdict is on the very numbers that are printed.
  Interval {
    low: round_down(min(ratio, min(resampled.low, student.low))),
    high: -round_down(-max(ratio, max(resampled.high, student.high))),
  }
}

pub spec fn Interval.covers(self, other: Interval) -> Bool {
  @low <= other.low and other.high <= @high
}

// Returns the smallest interval that holds both.
pub fn Interval.widened_by(self, other: Interval) -> Interval {
  claim result.covers(self) and result.covers(other)
  claim result.low == @low or result.low == other.low
  claim result.high == @high or result.high == other.high

  Interval { low: min(@low, other.low), high: max(@high, other.high) }
}

// Rounds down to four places. The product can itself round up to a whole number, which takes a step
// back. From about 1e12 a float is too coarse for such a step.
fn round_down(number: F64) -> F64 {
  claim number.is_nan() or result <= number
  claim if number.abs() <= 1e6 { number - result <= 0.000_100_01 }

  steps = (number * ratio_scale).floor()
  nearest = steps / ratio_scale
  if nearest <= number { nearest } else { min((steps - 1.0) / ratio_scale, number) }
}

// The percentile interval of a hierarchical bootstrap.
fn resampled_interval(before: Side, after: Side, method: Method) -> Interval {
  ratios = parallel.filled_by(method.resamples, index => {
    var rng = random.stream(method.seed, index)
    resample_side(before, edit rng) / resample_side(after, edit rng)
  })

  tail = (1.0 - method.confidence.probability) / 2.0
  some([low, high]) = sorted.quantiles(ratios, [tail, 1.0 - tail]) else panic("ratios are numbers")
  Interval { low, high }
}

// Draws builds, then boots within each build that was drawn, and so on down, and returns the mean.
fn resample_side(side: Side, edit rng: Rng) -> F64 {
  mean_of_draws(side.builds, edit rng, resample_build)
}

fn resample_build(build: Build, edit rng: Rng) -> F64 {
  mean_of_draws(build.boots, edit rng, resample_boot)
}

fn resample_boot(boot: Boot, edit rng: Rng) -> F64 {
  mean_of_draws(boot.runs, edit rng, resample_run)
}

fn resample_run(run: Run, edit rng: Rng) -> F64 {
  mean_of_draws(run.iterations, edit rng, (seconds, edit _) => seconds)
}

// Draws as many units as there are, with replacement.
fn mean_of_draws<T>(units: [T], edit rng: Rng, resample: fn(T, edit Rng) -> F64) -> F64 {
  var total = 0.0
  for _ in 0..units.size { total += resample(units[rng.below(units.size)], edit rng) }
  total / F64(units.size)
}

// Each side has its own critical value (Banerjee's interval). Unlike Welch's, this keeps its
// confidence when the side with fewer boots is also the noisier.
fn student_interval(before: Side, after: Side, confidence: Confidence) -> Interval {
  reach = relative_margin(before, confidence).hypot(relative_margin(after, confidence))
  ratio = speed_ratio(before, after)
  Interval { low: ratio / reach.exp(), high: ratio * reach.exp() }
}

// Returns the margin of error of a side's mean, as a fraction of that mean. Only the units of the
// highest level that was repeated are independent, and their spread includes that of all below.
fn relative_margin(side: Side, confidence: Confidence) -> F64 {
  means = match side.builds[..] {
    [only] => only.boots.map(boot => boot.mean())
    else => side.builds.map(build => build.mean())
  }

  mean = side.mean()
  variance = math.sum_of(means, unit => (unit / mean - 1.0).powi(2)) / F64(means.size - 1)
  confidence.critical(means.size) * (variance / F64(means.size)).sqrt()
}
