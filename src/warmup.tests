import random
import ./drawn { Several, UpTo }
import ./fixtures { side_of_boots, simulated }

// Returns the rule for a side that's compared with itself.
fn rule_for(side: Side, policy: Policy = :detect) -> Rule { policy.rules(side, side).before }

fn kept(iterations: [F64], policy: Policy = :detect) -> List<F64> {
  side = side_of_boots([iterations])
  trim(side, rule_for(side, policy)).builds[0].boots[0].runs[0].iterations
    .map(seconds => F64(seconds))
}

test "a slow opening is removed" {
  expect kept([9.0, 4.0, 1.0, 1.1, 0.9, 1.0, 1.1, 0.9]) == [1.0, 1.1, 0.9, 1.0, 1.1, 0.9]
  expect kept([9.0, 1.0, 1.0, 1.0, 1.0]) == [1.0, 1.0, 1.0, 1.0]
}

test "a stall after the first steady iteration is kept" {
  expect kept([9.0, 1.0, 9.0, 1.0, 1.0, 1.0, 1.0, 1.0]) == [1.0, 9.0, 1.0, 1.0, 1.0, 1.0, 1.0]
}

test "a stall late in the run doesn't hide its warm-up" {
  steady: List<F64> = [1.0, 1.0, 1.0, 1.0, 1.0, 1.0, 1.0, 50.0, 1.0]
  expect kept([9.0] + steady) == steady
}

test "a run with no warm-up to find is left whole" {
  whole: List<F64> = each(
    [1.0, 1.0, 1.0, 1.0, 1.0, 1.0],
    [1.1, 0.9, 1.0, 1.1, 0.9, 1.0],
    [1.0, 1.0, 2.0, 2.0, 2.0, 2.0],  // It starts fast, as a machine does until it throttles.
    [9.0, 1.0, 1.0, 1.0],            // It's too short to tell.
    [9.0],
  )
  expect kept(whole) == whole
}

// With a limit drawn from each run's own three later timings, one run in ten would lose some.
test "ordinary jitter in short runs is seldom taken for warm-up" {
  var rng = random.new(6)
  side = simulated(edit rng, 1.0, (1, 100, 10, each(5, 6, 8, 20)), (0.0, 0.05, 0.02, 0.02))
  expect side.count(:iteration) - trim(side, rule_for(side)).count(:iteration) <= 20
}

test "a run that never settles keeps its later half, and is counted" {
  falling: List<F64> = [64.0, 32.0, 16.0, 4.0, 3.0, 2.0]
  expect kept(falling) == [4.0, 3.0, 2.0]
  side = side_of_boots([falling, [9.0, 1.0, 1.0, 1.0, 1.0, 1.0], [1.0]])
  expect unsettled_runs(side, rule_for(side)) == 1
  expect unsettled_runs(side, :fixed(3)) == 0
}

test "a fixed warm-up takes just that many, and never a whole run" {
  expect kept([1.0, 2.0, 3.0], :fixed(0)) == [1.0, 2.0, 3.0]
  expect kept([1.0, 2.0, 3.0], :fixed(2)) == [3.0]
  expect kept([1.0, 2.0, 3.0], :fixed(3)) fails RunTooShort { iterations: 3, warmup: 3 }
}

type Slow = Int where 0 <= it <= 4

// A run that opens with `slow` slow iterations, as far as a run of its length can show them.
data Sketch { length: UpTo<9>, slow: Slow }
type Sketches = Several<Sketch, 8>

fn Sketch.opening(self) -> Int {
  min(@slow, if @length < 5 { @length } else { @length / 2 })
}

fn sketched(runs: [Sketch]) -> Side {
  side_of_boots(runs.map(run => List.filled_by(run.length, i => {
    if i < run.opening() { 9.0 } else { 1.0 }
  })))
}

// The median is the least number that at least half of the long runs don't exceed.
fn model_median(runs: [Sketch]) -> Int {
  long = runs.filter(run => run.length >= 5)
  var least = 0
  while 2 * long.count(run => run.opening() <= least) < long.size { least += 1 }
  least
}

test "trimming agrees with a plain model of the usual warm-up" (before: Sketches, after: Sketches) {
  usual = max(model_median(before), model_median(after))
  rules = Policy.detect.rules(sketched(before), sketched(after))
  expect rules.medians_differ == (model_median(before) != model_median(after))
  for (runs, rule) in [(before, rules.before), (after, rules.after)] {
    side = sketched(runs)
    expect median_warmup(side, slow_factor(side)) == model_median(runs)
    if runs.first_where(run => run.length < 5 and run.length <= usual) is some(run) {
      expect trim(side, rule) fails RunTooShort { iterations, warmup }
        and (iterations, warmup) == (run.length, usual)
      continue
    }

    expect trim(side, rule).map_runs(run => run.iterations.size)
      == runs.map(run => run.length - if run.length < 5 { usual } else { run.opening() })
    expect unsettled_runs(side, rule)
      == runs.count(run => run.length >= 5 and run.opening() == run.length / 2)
  }
}
