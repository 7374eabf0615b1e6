import random { Rng }
import ./drawn { Course, Layout, Several, UpTo, in_seconds }
import ./fixtures { Noise, Shape, side_of_boots, simulated, usual_settings }
import ./machine {
  Machine, NoisyMachine, alike, cold_machine, on_course, one_run_each, opening_with,
}
import ./warmup { Policy }

fn verdict_on(after_mean: F64, boots: Int, boot_noise: F64) -> Verdict {
  var rng = random.new(3)
  noise = (0.0, boot_noise, 0.002, 0.01)
  before = simulated(edit rng, 1.0, (1, boots, 2, 10), noise)
  after = simulated(edit rng, after_mean, (1, boots, 2, 10), noise)
  assess(before, after, usual_settings()).verdict
}

test "each verdict is reached when the timings call for it" {
  expect verdict_on(0.9, 8, 0.005) == :faster
  expect verdict_on(1.1, 8, 0.005) == :slower
  expect verdict_on(1.0, 8, 0.005) == :equivalent
  expect verdict_on(1.0, 3, 0.05) == :undecided
}

test "a thousand timings from one boot decide nothing" {
  before = side_of_boots([List.filled(1000, 2.0)])
  after = side_of_boots([List.filled(1000, each(1.0, 2.0, 4.0))])
  expect assess(before, after, usual_settings()).verdict == :undecided
}

test "warm-up doesn't count toward the verdict" {
  cold = side_of_boots(List.filled(2, [9.0, 1.0, 1.0, 1.0, 1.0]))
  warm = side_of_boots(List.filled(2, List.filled(5, 1.0)))
  assessment = assess(cold, warm, usual_settings())
  expect assessment.verdict == :equivalent
  expect (assessment.before.warmup_iterations, assessment.after.warmup_iterations) == (2, 0)
  expect (assessment.before.warmup_seconds, assessment.after.warmup_seconds) == (18.0, 0.0)
  expect assess(cold, warm, usual_settings(:fixed(0))).ratio() == 2.6
}

// Each run opens with `slow` iterations of 1.5s, and the layout says how many of 1s follow. A run
// of five or more can lose only half of itself, so it's at least twice as long as its warm-up.
fn laid_out(layout: Layout<6>, slow: Size) -> Side {
  lengths = layout.map(boots => boots.map(runs => runs.map(steady => {
    slow + if slow + steady < 5 { steady } else { max(steady, slow) }
  })))

  opening_with(slow, 1.5).side(lengths)
}

test "runs of any lengths lose just the warm-up that they share" (
  one: Layout<6>,
  other: Layout<6>,
) {
  slow = each(0..=4)
  var with_long_run = one
  with_long_run[0][0][0] = 5
  sides = [laid_out(with_long_run, slow), laid_out(other, slow)]
  first = each(0, 1)
  assessment = assess(sides[first], sides[1 - first], usual_settings())
  expect assessment.ratio() == 1.0
  expect assessment.verdict == if assessment.interval is none { :undecided } else { :equivalent }
  for side in [assessment.before, assessment.after] {
    expect side.warmup_iterations == slow * side.steady.count(:run)
  }
}

test "mixing short and long runs brings no more false alarms than the confidence allows" {
  set_time_limit(120s)
  var rng = random.new(7), reports = 0, false_alarms = 0
  for _ in 0..400 {
    slow = 1 + rng.below(3)
    sides = List.filled_by(2, _ => {
      short_share = rng.float()
      List.filled_by(2 + rng.below(11), _ => {
        if rng.float() < short_share { slow + 1 + rng.below(4 - slow) } else { 6 + rng.below(4) }
      })
    })

    // One side is sure to have a long run.
    long_side = rng.below(2)
    before =
      cold_machine(slow).side(one_run_each(sides[0] + List.filled(1 - long_side, 8)), edit rng)
    after = cold_machine(slow).side(one_run_each(sides[1] + List.filled(long_side, 8)), edit rng)
    assessment = assess(before, after, usual_settings()) catch e {
      // A side's few long runs can lose a steady iteration by chance, and so set a usual warm-up
      // that leaves nothing of a short run.
      expect slow < e.iterations <= e.warmup
      continue
    }

    reports += 1
    if assessment.verdict is :faster | :slower { false_alarms += 1 }
  }

  expect reports >= 380
  expect 100 * false_alarms <= 5 * reports
}

// Counts how many of 2,000 simulated experiments are called equivalent at a tolerance of 2%.
fn equivalents(experiment: fn(edit Rng) -> (Side, Side)) -> Int {
  var rng = random.new(11), count = 0
  chosen = usual_settings()
  for _ in 0..2000 {
    (before, after) = experiment(edit rng)
    if assess(before, after, chosen).verdict == :equivalent { count += 1 }
  }

  count
}

// These are the hardest changes to tell from a harmless one.
const just_beyond_tolerance: List<F64> = [1.0201, 1.0 / 1.0201]

// Only one end of the interval can be at fault, so 95% confidence allows 2.5%, which is 50. The
// noise is small enough that most useless patches have to be called equivalent, so a program that
// never said so would fail.
test "a change beyond the tolerance is seldom called equivalent" {
  set_time_limit(120s)
  designs: List<(Shape, Shape, Noise)> = [
    ((1, 2, 1, 20), (1, 2, 1, 20), (0.0, 0.001, 0.0, 0.0002)),
    ((1, 3, 2, 3), (1, 3, 2, 3), (0.0, 0.003, 0.001, 0.001)),
    ((1, 2, 1, 2), (1, 12, 1, 2), (0.0, 0.001, 0.0, 0.0005)),
    ((1, 12, 1, 6), (1, 12, 1, 6), (0.0, 0.01, 0.0, 0.002)),
    ((3, 3, 1, 2), (3, 3, 1, 2), (0.003, 0.0005, 0.0, 0.001)),
    ((1, 4, 2, 3), (1, 4, 2, 3), (0.0, 0.0, 0.0, 0.01)),
  ]
  (before_shape, after_shape, noise) = each(designs)
  for slowdown in just_beyond_tolerance + [1.0] {
    count = equivalents((edit rng) => {
      before = simulated(edit rng, 1.0, before_shape, noise)
      (before, simulated(edit rng, slowdown, after_shape, noise))
    })

    expect if slowdown == 1.0 { count > 1000 } else { count <= 50 }
  }
}

fn slowed(side: Side, slowdown: F64) -> Side {
  var slower = side
  for edit build in slower.builds {
    for edit boot in build.boots {
      for edit run in boot.runs {
        for edit seconds in run.iterations { seconds *= slowdown }
      }
    }
  }

  slower
}

// If its short runs kept their warm-up, one side would look 2.1% slower, and that would hide the
// change.
test "warm-up in short runs doesn't pass off a change beyond the tolerance as equivalent" {
  set_time_limit(120s)
  mixed = List.filled(2, 4) + List.filled(10, 8)
  long = List.filled(12, 8)
  (before_lengths, after_lengths) = each((mixed, long), (long, mixed))
  for slowdown in just_beyond_tolerance + [1.0] {
    count = equivalents((edit rng) => {
      before = cold_machine(1).side(one_run_each(before_lengths), edit rng)
      (before, slowed(cold_machine(1).side(one_run_each(after_lengths), edit rng), slowdown))
    })

    expect if slowdown == 1.0 { count > 1000 } else { count <= 50 }
  }
}

// The twelve boots of a side are alike, so their spread can't hide a bias.
test "a useless patch is never a change, whatever the course and the lengths of its runs" (
  course: Course,
  before: Several<UpTo<30>, 4>,
  after: Several<UpTo<30>, 4>,
) {
  chosen = Settings { ..usual_settings(each(Policy.detect, :fixed(0), :fixed(1))), tolerance: 0 }
  sides = [before, after].map(runs => on_course(in_seconds(course)).side([List.filled(12, runs)]))
  found = assess(sides[0], sides[1], chosen) catch _ { return }
  expect found.verdict is :equivalent | :undecided
}

// Counts how many tries call a useless patch a change. Each side has its own machine and layout.
fn false_alarms_in(
  tries: Int,
  machines: [NoisyMachine],
  layouts: [List<List<Int>>; 2],
  chosen: Settings,
  edit rng: Rng,
) -> Int {
  verdicts = List.filled_by(tries, _ => {
    before = machines[0].side(layouts[0], edit rng)
    assess(before, machines[1].side(layouts[1], edit rng), chosen).verdict
  })

  verdicts.count(found => found is :faster | :slower)
}

// 5% of 200 is 10. With no tolerance, an interval that leaves out 1 always counts.
test "runs of unequal length bring no more false alarms than the confidence allows" {
  set_time_limit(120s)
  faint_warmup = opening_with(1, 1.03)
  long_warmup = opening_with(4, 1.5)
  stalls = on_course(List.filled_by(40, at => if at % 10 == 9 { 3.0 } else { 1.0 }))
  throttles = opening_with(10, 0.8)
  speeds_up = on_course(List.filled_by(20, at => 1.0 - 0.001 * F64(at)))
  trials: List<(Machine, Int, Int)> = [
    (faint_warmup, 2, 8),
    (long_warmup, 6, 12),
    (stalls, 6, 40),
    (throttles, 30, 12),
    (speeds_up, 20, 5),
  ]
  chosen = Settings { ..usual_settings(), tolerance: 0 }
  var rng = random.new(7)
  false_alarms = trials.map(((exact, before_length, after_length)) => {
    noisy = exact.with_noise(boots: 0.002, iterations: 0.01)
    layouts = [alike(20, 1, before_length), alike(20, 1, after_length)]
    false_alarms_in(200, [noisy, noisy], layouts, chosen, edit rng)
  })

  expect false_alarms.filter(count => count > 10) == []
}

test "sides whose warm-ups differ get no interval of either kind from one boot" {
  cold = side_of_boots([[9.0, 1.0, 1.0, 1.0, 1.0]])
  warm = side_of_boots(List.filled(3, List.filled(5, 1.0)))
  for found in [assess(cold, warm, usual_settings()), assess(warm, cold, usual_settings())] {
    expect found.unevenness == :warmups
    expect found.shared is none and found.interval is none
  }
}

// 5% of 200 is 10.
test "a warm-up that only one side loses brings no more false alarms than the confidence allows" {
  set_time_limit(120s)
  jitters = each([0.01, 0.04], [0.04, 0.01])
  machines = jitters.map(jitter => opening_with(4, 1.1).with_noise(0.002, jitter))
  layout = alike(20, 1, 10)
  chosen = Settings { ..usual_settings(), tolerance: 0 }
  var rng = random.new(7)
  expect false_alarms_in(200, machines, [layout, layout], chosen, edit rng) <= 10
}

// The runs warm up and then throttle, so detection would trim only some of them.
test "a fixed warm-up keeps the confidence where only some runs would lose their opening" {
  set_time_limit(120s)
  course = List.filled(4, 1.25) + List.filled(4, 1.0) + List.filled(2, 1.1)
  noisy = on_course(course).with_noise(boots: 0.005, iterations: 0.005)
  layout = alike(20, 10, 10)
  chosen = usual_settings(:fixed(4))
  var rng = random.new(7)
  expect false_alarms_in(100, [noisy, noisy], [layout, layout], chosen, edit rng) <= 5
}

// Each side has boots with these numbers of runs, twelve times over. A run has one iteration.
test "runs per boot never make a change or hide one, whatever course a boot takes" (
  course: Course,
  counts: [Several<UpTo<6>, 4>; 2],
  is_rebuilt: Bool,
) {
  slowdown = each(1.0, 1.03)
  exact = on_course([1.0]).with_run_paces(in_seconds(course))
  sides = counts.map(runs => {
    boots = runs.map(count => List.filled(count, 1))
    if is_rebuilt { return exact.side(List.filled(12, boots)) }
    exact.side([boots.flat_map(boot => List.filled(12, boot))])
  })

  found = assess(sides[0], slowed(sides[1], slowdown), usual_settings())
  bounds = found.interval else panic("there are several boots")
  expect bounds.low <= 1.0 / slowdown <= bounds.high
}

// 5% of 400 is 20. Only one end of the interval can clear a slowdown, so that's allowed 10.
test "unequal runs per boot bring no more wrong answers than the confidence allows" {
  set_time_limit(120s)
  (old_runs, new_runs) = each((10, 1), (1, 10), (10, 2), (2, 10))
  cold_booted =
    on_course([1.0]).with_run_paces([1.1, 1.0]).with_noise(boots: 0.01, iterations: 0.005)
  chosen = usual_settings()
  var rng = random.new(7), false_alarms = 0, cleared = 0
  for _ in 0..400 {
    before = cold_booted.side(alike(20, old_runs, 1), edit rng)
    after = cold_booted.side(alike(20, new_runs, 1), edit rng)
    if assess(before, after, chosen).verdict is :faster | :slower { false_alarms += 1 }

    harmful = assess(before, slowed(after, 1.0201), chosen)
    if harmful.interval is some(bounds) and bounds.low >= 0.9804 { cleared += 1 }
  }

  expect false_alarms <= 20 and cleared <= 10
}
