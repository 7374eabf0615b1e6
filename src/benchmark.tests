import random { Rng }
import ./drawn { Course, Layout, Several, UpTo }
import ./fixtures { Noise, Shape, boot_of, cold_side, side_of_boots, simulated, usual_settings }
import ./timings { Build }
import ./warmup { Policy }

fn verdict_on(after_mean: F64, boots: Int, boot_noise: F64) -> Verdict {
  var rng = random.new(3)
  noise = (0.0, boot_noise, 0.002, 0.01)
  before = simulated(edit rng, 1.0, (1, boots, 2, 10), noise)
  after = simulated(edit rng, after_mean, (1, boots, 2, 10), noise)
  assess(before, after, usual_settings()).verdict
}

test "each verdict is reached when the timings call for it" {
  expect verdict_on(0.9, 8, 0.005) == :faster
  expect verdict_on(1.1, 8, 0.005) == :slower
  expect verdict_on(1.0, 8, 0.005) == :equivalent
  expect verdict_on(1.0, 3, 0.05) == :undecided
}

test "a thousand timings from one boot decide nothing" {
  before = side_of_boots([List.filled(1000, 2.0)])
  after = side_of_boots([List.filled(1000, each(1.0, 2.0, 4.0))])
  expect assess(before, after, usual_settings()).verdict == :undecided
}

test "warm-up doesn't count toward the verdict" {
  cold = side_of_boots(List.filled(2, [9.0, 1.0, 1.0, 1.0, 1.0]))
  warm = side_of_boots(List.filled(2, List.filled(5, 1.0)))
  assessment = assess(cold, warm, usual_settings())
  expect assessment.verdict == :equivalent
  expect (assessment.before.warmup_iterations, assessment.after.warmup_iterations) == (2, 0)
  expect (assessment.before.warmup_seconds, assessment.after.warmup_seconds) == (18.0, 0.0)
  expect assess(cold, warm, usual_settings(:fixed(0))).ratio() == 2.6
}

// Each run opens with `slow` iterations of 1.5s, and the layout says how many of 1s follow. A run
// of five or more can lose only half of itself, so it's at least twice as long as its warm-up.
fn laid_out(layout: Layout<6>, slow: Size) -> Side {
  builds = layout.map(boots => Build {
    boots: boots.map(runs => boot_of(runs.map(steady => {
      length = if slow + steady < 5 { steady } else { max(steady, slow) }
      List.filled(slow, 1.5) + List.filled(length, 1.0)
    }))),
  })

  Side { builds }
}

test "runs of any lengths lose just the warm-up that they share" (
  one: Layout<6>,
  other: Layout<6>,
) {
  slow = each(0..=4)
  var with_long_run = one
  with_long_run[0][0][0] = 5
  sides = [laid_out(with_long_run, slow), laid_out(other, slow)]
  first = each(0, 1)
  assessment = assess(sides[first], sides[1 - first], usual_settings())
  expect assessment.ratio() == 1.0
  expect assessment.verdict == if assessment.interval is none { :undecided } else { :equivalent }
  for side in [assessment.before, assessment.after] {
    expect side.warmup_iterations == slow * side.steady.count(:run)
  }
}

test "mixing short and long runs brings no more false alarms than the confidence allows" {
  set_time_limit(120s)
  var rng = random.new(7), reports = 0, false_alarms = 0
  for _ in 0..400 {
    slow = 1 + rng.below(3)
    sides = List.filled_by(2, _ => {
      short_share = rng.float()
      List.filled_by(2 + rng.below(11), _ => {
        if rng.float() < short_share { slow + 1 + rng.below(4 - slow) } else { 6 + rng.below(4) }
      })
    })

    // One side is sure to have a long run.
    long_side = rng.below(2)
    before = cold_side(edit rng, slow, sides[0] + List.filled(1 - long_side, 8))
    after = cold_side(edit rng, slow, sides[1] + List.filled(long_side, 8))
    assessment = assess(before, after, usual_settings()) catch e {
      // A side's few long runs can lose a steady iteration by chance, and so set a usual warm-up
      // that leaves nothing of a short run.
      expect slow < e.iterations <= e.warmup
      continue
    }

    reports += 1
    if assessment.verdict is :faster | :slower { false_alarms += 1 }
  }

  expect reports >= 380
  expect 100 * false_alarms <= 5 * reports
}

// Counts how many of 2,000 simulated experiments are called equivalent at a tolerance of 2%.
fn equivalents(experiment: fn(edit Rng) -> (Side, Side)) -> Int {
  var rng = random.new(11), count = 0
  chosen = usual_settings()
  for _ in 0..2000 {
    (before, after) = experiment(edit rng)
    if assess(before, after, chosen).verdict == :equivalent { count += 1 }
  }

  count
}

// These are the hardest changes to tell from a harmless one.
const just_beyond_tolerance: List<F64> = [1.0201, 1.0 / 1.0201]

// Only one end of the interval can be at fault, so 95% confidence allows 2.5%, which is 50. The
// noise is small enough that most useless patches have to be called equivalent, so a program that
// never said so would fail.
test "a change beyond the tolerance is seldom called equivalent" {
  set_time_limit(120s)
  designs: List<(Shape, Shape, Noise)> = [
    ((1, 2, 1, 20), (1, 2, 1, 20), (0.0, 0.001, 0.0, 0.0002)),
    ((1, 3, 2, 3), (1, 3, 2, 3), (0.0, 0.003, 0.001, 0.001)),
    ((1, 2, 1, 2), (1, 12, 1, 2), (0.0, 0.001, 0.0, 0.0005)),
    ((1, 12, 1, 6), (1, 12, 1, 6), (0.0, 0.01, 0.0, 0.002)),
    ((3, 3, 1, 2), (3, 3, 1, 2), (0.003, 0.0005, 0.0, 0.001)),
    ((1, 4, 2, 3), (1, 4, 2, 3), (0.0, 0.0, 0.0, 0.01)),
  ]
  (before_shape, after_shape, noise) = each(designs)
  for slowdown in just_beyond_tolerance + [1.0] {
    count = equivalents((edit rng) => {
      before = simulated(edit rng, 1.0, before_shape, noise)
      (before, simulated(edit rng, slowdown, after_shape, noise))
    })

    expect if slowdown == 1.0 { count > 1000 } else { count <= 50 }
  }
}

fn slowed(side: Side, slowdown: F64) -> Side {
  var slower = side
  for edit build in slower.builds {
    for edit boot in build.boots {
      for edit run in boot.runs {
        for edit seconds in run.iterations { seconds *= slowdown }
      }
    }
  }

  slower
}

// If its short runs kept their warm-up, one side would look 2.1% slower, and that would hide the
// change.
test "warm-up in short runs doesn't pass off a change beyond the tolerance as equivalent" {
  set_time_limit(120s)
  mixed = List.filled(2, 4) + List.filled(10, 8)
  long = List.filled(12, 8)
  (before_lengths, after_lengths) = each((mixed, long), (long, mixed))
  for slowdown in just_beyond_tolerance + [1.0] {
    count = equivalents((edit rng) => {
      before = cold_side(edit rng, 1, before_lengths)
      (before, slowed(cold_side(edit rng, 1, after_lengths), slowdown))
    })

    expect if slowdown == 1.0 { count > 1000 } else { count <= 50 }
  }
}

// Returns twelve boots with runs of these lengths. A run's iterations take the course's times, and
// any further ones as long as the last. The boots are alike, so their spread can't hide a bias.
fn on_course(course: Course, lengths: [UpTo<30>]) -> Side {
  runs = lengths.map(length => List.filled_by(length, at => F64(course[min(at, course.size - 1)])))
  Side { builds: [Build { boots: List.filled(12, boot_of(runs)) }] }
}

test "a useless patch is never a change, whatever the course and the lengths of its runs" (
  course: Course,
  before: Several<UpTo<30>, 4>,
  after: Several<UpTo<30>, 4>,
) {
  chosen = Settings { ..usual_settings(each(Policy.detect, :fixed(0), :fixed(1))), tolerance: 0 }
  found = assess(on_course(course, before), on_course(course, after), chosen) catch _ { return }
  expect found.verdict is :equivalent | :undecided
}

type Habit = faint_warmup | long_warmup | stalls | throttles | speeds_up

// Returns how long the iteration at this place in a run takes, apart from noise.
fn Habit.seconds(self, at: Int) -> F64 {
  match self {
    :faint_warmup => if at == 0 { 1.03 } else { 1.0 }
    :long_warmup => if at < 4 { 1.5 } else { 1.0 }
    :stalls => if at % 10 == 9 { 3.0 } else { 1.0 }
    :throttles => if at < 10 { 0.8 } else { 1.0 }
    :speeds_up => 1.0 - 0.001 * F64(at)
  }
}

// Simulates twenty boots with one run each. Boots vary by 0.2%, and iterations by 1%.
fn Habit.side(self, length: Int, edit rng: Rng) -> Side {
  side_of_boots(List.filled_by(20, _ => {
    boot = 1.0 + 0.002 * rng.normal()
    List.filled_by(length, at => @seconds(at) * (boot + 0.01 * rng.normal()))
  }))
}

// 5% of 200 is 10. With no tolerance, an interval that leaves out 1 always counts.
test "runs of unequal length bring no more false alarms than the confidence allows" {
  set_time_limit(120s)
  trials: List<(Habit, Int, Int)> = [
    (:faint_warmup, 2, 8),
    (:long_warmup, 6, 12),
    (:stalls, 6, 40),
    (:throttles, 30, 12),
    (:speeds_up, 20, 5),
  ]
  chosen = Settings { ..usual_settings(), tolerance: 0 }
  var rng = random.new(7)
  false_alarms = trials.map(((habit, before_length, after_length)) => {
    verdicts = List.filled_by(200, _ => {
      before = habit.side(before_length, edit rng)
      assess(before, habit.side(after_length, edit rng), chosen).verdict
    })

    verdicts.count(found => found is :faster | :slower)
  })

  expect false_alarms.filter(count => count > 10) == []
}

test "sides whose warm-ups differ get no interval of either kind from one boot" {
  cold = side_of_boots([[9.0, 1.0, 1.0, 1.0, 1.0]])
  warm = side_of_boots(List.filled(3, List.filled(5, 1.0)))
  for found in [assess(cold, warm, usual_settings()), assess(warm, cold, usual_settings())] {
    expect found.unevenness == :warmups
    expect found.shared is none and found.interval is none
  }
}

// Simulates twenty boots with a run of ten, whose first four iterations are 10% slow.
fn warming_side(jitter: F64, edit rng: Rng) -> Side {
  side_of_boots(List.filled_by(20, _ => {
    boot = 1.0 + 0.002 * rng.normal()
    (List.filled(4, 1.1) + List.filled(6, 1.0)).map(cold => cold * (boot + jitter * rng.normal()))
  }))
}

// 5% of 200 is 10.
test "a warm-up that only one side loses brings no more false alarms than the confidence allows" {
  set_time_limit(120s)
  (before_jitter, after_jitter) = each((0.01, 0.04), (0.04, 0.01))
  chosen = Settings { ..usual_settings(), tolerance: 0 }
  var rng = random.new(7)
  verdicts = List.filled_by(200, _ => {
    before = warming_side(before_jitter, edit rng)
    assess(before, warming_side(after_jitter, edit rng), chosen).verdict
  })

  expect verdicts.count(found => found is :faster | :slower) <= 10
}

// Simulates twenty boots of ten runs that warm up and then throttle. Boots and iterations vary by
// 0.5%. Detection would trim only some of the runs.
fn warming_then_throttling(edit rng: Rng) -> Side {
  course = List.filled(4, 1.25) + List.filled(4, 1.0) + List.filled(2, 1.1)
  boots = List.filled_by(20, _ => {
    boot = 1.0 + 0.005 * rng.normal()
    boot_of(List.filled_by(10, _ => course.map(seconds => seconds * (boot + 0.005 * rng.normal()))))
  })

  Side { builds: [Build { boots }] }
}

test "a fixed warm-up keeps the confidence where only some runs would lose their opening" {
  set_time_limit(120s)
  chosen = usual_settings(:fixed(4))
  var rng = random.new(7)
  verdicts = List.filled_by(100, _ => {
    before = warming_then_throttling(edit rng)
    assess(before, warming_then_throttling(edit rng), chosen).verdict
  })

  expect verdicts.count(found => found is :faster | :slower) <= 5
}

// Returns a side whose boots have these numbers of runs, twelve times over. The course gives the
// time of a boot's first run, of its second and so on.
fn with_runs(course: Course, counts: [UpTo<6>], is_rebuilt: Bool) -> Side {
  boots = counts.map(count => {
    boot_of(List.filled_by(count, at => [F64(course[min(at, course.size - 1)])]))
  })

  if is_rebuilt { return Side { builds: List.filled(12, Build { boots }) } }
  Side { builds: [Build { boots: boots.flat_map(boot => List.filled(12, boot)) }] }
}

test "runs per boot never make a change or hide one, whatever course a boot takes" (
  course: Course,
  counts: [Several<UpTo<6>, 4>; 2],
  is_rebuilt: Bool,
) {
  slowdown = each(1.0, 1.03)
  before = with_runs(course, counts[0], is_rebuilt)
  after = slowed(with_runs(course, counts[1], is_rebuilt), slowdown)
  bounds = assess(before, after, usual_settings()).interval else panic("there are several boots")
  expect bounds.low <= 1.0 / slowdown <= bounds.high
}

// Simulates twenty boots whose first run is 10% slow. Boots vary by 1%, and runs by 0.5%.
fn cold_booted(runs: Int, edit rng: Rng) -> Side {
  boots = List.filled_by(20, _ => {
    boot = 1.0 + 0.01 * rng.normal()
    times = [1.1] + List.filled(runs - 1, 1.0)
    boot_of(times.map(seconds => List.filled(1, seconds * (boot + 0.005 * rng.normal()))))
  })

  Side { builds: [Build { boots }] }
}

// 5% of 400 is 20. Only one end of the interval can clear a slowdown, so that's allowed 10.
test "unequal runs per boot bring no more wrong answers than the confidence allows" {
  set_time_limit(120s)
  (old_runs, new_runs) = each((10, 1), (1, 10), (10, 2), (2, 10))
  chosen = usual_settings()
  var rng = random.new(7), false_alarms = 0, cleared = 0
  for _ in 0..400 {
    before = cold_booted(old_runs, edit rng)
    after = cold_booted(new_runs, edit rng)
    if assess(before, after, chosen).verdict is :faster | :slower { false_alarms += 1 }

    harmful = assess(before, slowed(after, 1.0201), chosen)
    if harmful.interval is some(bounds) and bounds.low >= 0.9804 { cleared += 1 }
  }

  expect false_alarms <= 20 and cleared <= 10
}
