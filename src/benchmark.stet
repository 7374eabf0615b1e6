// Takes one benchmark from its raw timings to its verdict.
import ./interval { Interval }
import ./pace { Pace }
import ./settings { Settings }
import ./timings { BootShape, Side }
import ./unevenness { Comparison, Unevenness }
import ./verdict { Verdict }
import ./warmup { Rule }

// One side's timings without their warm-up, and what was learned in removing it.
pub data Trimmed {
  steady: Side,
  warmup_iterations: Int,
  warmup_seconds: F64,
  pace: Pace,
  longest_warmup: Size,
  unsettled_runs: Int,
}

// Whether the steady timings, and what a plan needs to know of the runs, are this side's own.
spec fn Trimmed.is_from(self, side: Side, rule: Rule, usual: BootShape) -> Bool {
  warmup.is_trimmed(@steady, side, rule)
    and identical(@pace, pace.of(side, @steady, usual.runs))
    and @longest_warmup == warmup.longest(side, rule)
}

// Only `assess` can make one, so a report can't show a verdict that came from anywhere else.
pub type Assessment {
  pub readonly before: Trimmed,
  pub readonly after: Trimmed,
  pub readonly usual_shape: BootShape,
  pub readonly unevenness: Unevenness?,
  pub readonly shared: Comparison?,  // of the shared stretch, where uneven sides get an interval
  pub readonly interval: Interval?,
  pub readonly verdict: Verdict,
}
  claim if @interval is some(bounds) { bounds.low <= bounds.high }

pub fn assess(before: Side, after: Side, settings: Settings) -> Assessment {
  claim if succeeds and (before.has_one_boot() or after.has_one_boot()) {
    result.verdict == :undecided and result.interval is none
  }

  claim if succeeds {
    result.verdict == verdict.decide(result.interval, settings.tolerance)
  }

  // Each side is trimmed by its own rule.
  claim if settings.warmup.rules(before, after) returns rules {
    if warmup.uses_up_a_run(before, rules.before) or warmup.uses_up_a_run(after, rules.after) {
      fails
    } else {
      succeeds
        and result.before.is_from(before, rules.before, result.usual_shape)
        and result.after.is_from(after, rules.after, result.usual_shape)
    }
  }

  claim if succeeds { result.usual_shape == timings.usual_shape(before, after) }

  // The interval is for what's left of the two sides. The shared stretch can only widen it.
  claim if succeeds {
    first = interval.bound(result.before.steady, result.after.steady, settings.method)
    if result.shared is some(second) {
      first is some(narrow)
        and result.interval is some(wide)
        and identical(wide, narrow.widened_by(second.interval))
    } else {
      identical(result.interval, first)
    }
  }

  claim if succeeds {
    by_runs = unevenness.runs_differ(before, after)
    by_lengths = unevenness.lengths_differ(before, after)
    result.is_uneven() == (by_runs or by_lengths or settings.warmup.finds_unequal(before, after))
      and (result.unevenness is some(:runs(_))) == by_runs
      and (result.unevenness is some(:lengths)) == (by_lengths and not by_runs)
      and (result.shared is not none) == (result.is_uneven() and result.interval is not none)
  }

  claim if succeeds and result.unevenness is some(:runs(fewest)) {
    fewest == min(before.fewest_runs(), after.fewest_runs())
  }

  claim if succeeds and result.shared is some(second) { second.is_from(before, after, settings) }

  // Uneven sides are never called a change unless the positions that all their runs have show it.
  claim if succeeds and result.shared is some(second) {
    match result.verdict {
      :faster => second.interval.low > 1.0
      :slower => second.interval.high < 1.0
      :equivalent => verdict.band(settings.tolerance).covers(second.interval)
      :undecided => true
    }
  }

  // Nothing but a single boot goes without an interval.
  claim if succeeds and result.interval is none { before.has_one_boot() or after.has_one_boot() }

  // The verdict never contradicts the ratio that's printed beside it.
  claim if succeeds {
    allowed = verdict.band(settings.tolerance)
    match result.verdict {
      :faster => result.ratio() > 1.0
      :slower => result.ratio() < 1.0
      :equivalent => allowed.low <= result.ratio() <= allowed.high
      :undecided => true
    }
  }

  rules = settings.warmup.rules(before, after)
  usual_shape = timings.usual_shape(before, after)
  trimmed_before = trimmed(before, rules.before, usual_shape)
  trimmed_after = trimmed(after, rules.after, usual_shape)
  cause = unevenness.find(before, after, rules)
  shared = if cause is some(found) {
    unevenness.compare_shared(before, after, found, rules.common_warmup, settings.method)
  } else {
    none
  }

  bounds = interval.bound(trimmed_before.steady, trimmed_after.steady, settings.method)
    .map(first => if shared is some(second) { first.widened_by(second.interval) } else { first })
  Assessment {
    before: trimmed_before,
    after: trimmed_after,
    usual_shape,
    unevenness: cause,
    shared,
    interval: bounds,
    verdict: verdict.decide(bounds, settings.tolerance),
  }
}

fn trimmed(side: Side, rule: Rule, usual: BootShape) -> Trimmed {
  steady = warmup.trim(side, rule)
  Trimmed {
    steady,
    warmup_iterations: side.count(:iteration) - steady.count(:iteration),
    warmup_seconds: side.seconds() - steady.seconds(),
    pace: pace.of(side, steady, usual.runs),
    longest_warmup: warmup.longest(side, rule),
    unsettled_runs: warmup.unsettled_runs(side, rule),
  }
}

pub fn Assessment.is_uneven(self) -> Bool { @unevenness is not none }

pub fn Assessment.ratio(self) -> F64 { interval.speed_ratio(@before.steady, @after.steady) }

// A benchmark that lacks timings on a side can't be assessed, and is undecided.
pub type Outcome = assessed(Assessment) | only_before | only_after | all_skipped
pub data Benchmark { name: Text, outcome: Outcome }
