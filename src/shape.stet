// Picks the shape of a planned boot for one benchmark: how many runs it has, and how long they are.
//
// A patch may slow only a run's later iterations, or a boot's later runs, so a plan starts from the
// usual shape. The least that it asks for is that shape, with longer runs if a warm-up needs them.
import ./benchmark { Assessment }
import ./drift
import ./plan { Count, Work }
import ./settings { Settings }
import ./timings { Level }
import ./warmup { Policy, has_only_short_runs, shortest_detectable }

// A run has `warmup` iterations and then `steady` more.
pub data LeastShape { runs: Count, warmup: Size, steady: Count }

// Whether a round that repeats the level `top` has to keep to the usual shape.
pub spec fn must_keep_shape(assessment: Assessment, top: Level, settings: Settings) -> Bool {
  settings.is_gated()
    or assessment.is_uneven()
    or assessment.before.steady.count(top) != assessment.after.steady.count(top)
}

// Whether the work has at least the usual shape, and room for its warm-up. Where it has to keep to
// that shape, only a warm-up that doesn't fit may make its runs longer.
pub spec fn is_well_shaped(
  work: Work,
  assessment: Assessment,
  top: Level,
  settings: Settings,
) -> Bool {
  (usual, policy) = (assessment.usual_shape, settings.warmup)
  length = work.warmup + work.steady
  is_detected = policy is :detect and work.warmup > 0
  needed = if is_detected { max(5, 2 * work.warmup) } else { work.warmup + 1 }
  if work.runs < usual.runs or length < max(usual.length, needed) { return false }
  if not must_keep_shape(assessment, top, settings) { return true }

  is_for_warmup = if usual.length >= needed {
    length == 6 and hides_warmup(assessment, policy)
  } else {
    length == if is_detected { 2 * work.warmup + 4 } else { needed }
  }

  work.runs == usual.runs and (length == usual.length or is_for_warmup)
}

// Whether a round that repeats the level `top` may ask for more than the least shape. With the
// gate, another shape could dilute a slowdown. Where the sides differ, it could move the ratio by
// itself.
pub fn may_grow(assessment: Assessment, top: Level, settings: Settings) -> Bool {
  claim result != must_keep_shape(assessment, top, settings)

  not settings.is_gated() and not assessment.is_uneven() and has_equal_units(assessment, top)
}

// If not, the new units would weigh more in the mean of the side that has fewer.
fn has_equal_units(assessment: Assessment, top: Level) -> Bool {
  assessment.before.steady.count(top) == assessment.after.steady.count(top)
}

pub fn least(assessment: Assessment, top: Level, policy: Policy) -> LeastShape {
  Assessment { before, after, usual_shape, .. } = assessment
  warmup = max(before.longest_warmup, after.longest_warmup)
  length = if not has_room(usual_shape.length, warmup, policy) {
    length_with_room(warmup, policy)
  } else if hides_warmup(assessment, policy) and can_lengthen_fairly(assessment, top) {
    max(usual_shape.length, revealing_length)
  } else {
    usual_shape.length
  }

  LeastShape { runs: usual_shape.runs, warmup, steady: length - warmup }
}

// Whether a run of this length could lose such a warm-up by itself.
fn has_room(length: Size, warmup: Size, policy: Policy) -> Bool {
  if policy is :fixed(_) or warmup == 0 { return warmup < length }
  length >= shortest_detectable and warmup <= length / 2
}

// Returns the length to plan for a warm-up that doesn't fit the usual one. Where it's detected, two
// steady iterations fall in the run's first half, so one that's slow by chance doesn't make the run
// look unsettled.
fn length_with_room(warmup: Size, policy: Policy) -> Int {
  if policy is :fixed(_) or warmup == 0 { warmup + 1 } else { 2 * (warmup + 2) }
}

// Whether the runs warm up, but are all too short to be trimmed.
fn hides_warmup(assessment: Assessment, policy: Policy) -> Bool {
  Assessment { before, after, .. } = assessment
  policy is :detect
    and before.longest_warmup + after.longest_warmup == 0
    and has_only_short_runs(before.steady)
    and has_only_short_runs(after.steady)
    and drift.opens_slowly(before.steady, after.steady)
}

// A run of this length can lose any warm-up that leaves something of a short run.
const revealing_length = 2 * (shortest_detectable - 2)

// Whether longer runs would leave a useless patch's ratio alone. They do if they weigh the same on
// both sides, or if they'd have the mean of the short ones once both are trimmed.
fn can_lengthen_fairly(assessment: Assessment, top: Level) -> Bool {
  has_equal_units(assessment, top)
    or drift.keeps_mean_if_longer(assessment.before.steady, assessment.after.steady)
}
