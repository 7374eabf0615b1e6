import ./benchmark
import ./confidence { Confidence }
import ./fixtures { boot_of, side_of_boots, usual_costs, usual_settings }
import ./timings { Build, Side }
import ./warmup { Policy }

fn outlook_of(before: Side, after: Side, policy: Policy = :detect) -> Outlook {
  assessment = benchmark.assess(before, after, usual_settings(policy))
  of("f", assessment, before.top_level(), usual_settings(policy))
    else panic("the timings are short")
}

test "a run is priced from both sides' timings, with room for the longest warm-up" {
  before = side_of_boots([[9.0, 5.0, 1.0, 1.0, 1.0, 1.0], [5.0, 1.0, 1.0, 1.0, 1.0, 1.0]])
  after = side_of_boots([[2.0, 2.0], [2.0, 2.0]])
  price = Price { iteration: 3_000_000_000, cold_start: 8_000_000_000 }
  expect outlook_of(before, after).least
    == Work { benchmark: "f", runs: 1, warmup: 2, steady: 4, price }
}

// A run's warm-up takes 4s extra before, and on average 5s extra after.
test "what short runs lose is priced as warm-up" {
  before = side_of_boots([[5.0, 1.0, 1.0, 1.0, 1.0, 1.0], [5.0, 1.0]])
  after = side_of_boots([[6.0, 2.0], [8.0, 2.0, 2.0]])
  price = Price { iteration: 3_000_000_000, cold_start: 9_000_000_000 }
  expect outlook_of(before, after).least
    == Work { benchmark: "f", runs: 1, warmup: 1, steady: 5, price }
}

test "a warm-up that happened to be quick isn't priced below a steady iteration" {
  side = side_of_boots([[1.0, 2.0], [1.0, 2.0]])
  least = outlook_of(side, side, :fixed(1)).least
  expect (least.warmup, least.steady, least.price.cold_start) == (1, 1, 0)
}

// Each side would have six boots that vary by 1%, so the margin is 2.5706 * 0.01 * sqrt(2 / 6).
test "new boots add to the ones that are there" {
  side = side_of_boots([[0.99], [1.0], [1.01]])
  outlook = outlook_of(side, side)
  expect outlook.forecast.squared_margin(:boot, 3, outlook.least, Confidence(95)).sqrt().to_fixed(5)
    == "0.01484"
}

// Kalibera and Jones's best length for a run is sqrt(run cost / iteration cost) times the ratio of
// the deviations. Here that's sqrt(1s / 10ms) * sqrt(2 / 7), which is about 5.
test "a run has the length that the costs and the variation call for" {
  boots = List.filled(2, boot_of([[0.0097, 0.0099], [0.0101, 0.0103]]))
  side = Side { builds: [Build { boots }] }
  expect outlook_of(side, side).work_at(1e4, usual_costs)?.steady == 5
}

// The run's mean is 3s, which its first two iterations are 3s and 1s over.
test "a slow opening is priced even if it isn't trimmed, and a later stall isn't priced twice" {
  side = side_of_boots([[6.0, 4.0, 1.0, 5.0, 1.0, 1.0]])
  expect outlook_of(side, side, :fixed(0)).least.price
    == Price { iteration: 6_000_000_000, cold_start: 8_000_000_000 }
}

test "a boot with many runs counts once in the price of a cold start" {
  boots = [boot_of(List.filled(3, [2.0, 1.0])), boot_of([[6.0, 1.0]])]
  side = Side { builds: [Build { boots }] }
  expect outlook_of(side, side, :fixed(1)).least.price.cold_start == 6_000_000_000
}

test "an iteration is priced by the runs' later halves, on a side where those are slower" {
  before = side_of_boots([[1.0, 1.0, 3.0, 3.0], [1.0, 5.0]])
  after = side_of_boots([[2.0, 2.0], [2.0, 2.0]])
  expect outlook_of(before, after).least.price == Price { iteration: 6_000_000_000, cold_start: 0 }
}

// Returns the length of the run that's planned when there's plenty of time.
fn planned_length(run: List<F64>, before_boots: Int, after_boots: Int) -> Int {
  sides = [before_boots, after_boots].map(boots => side_of_boots(List.filled(boots, run)))
  work = outlook_of(sides[0], sides[1]).work_at(1e3, usual_costs) else panic("the counts are small")
  work.warmup + work.steady
}

test "runs that change pace keep their length, but only where the sides are unequal" {
  throttling: List<F64> = [9.0, 1.0, 1.0, 2.0, 2.0, 2.0, 2.0]
  expect planned_length(throttling, 3, each(2, 4)) == 7
  expect planned_length(throttling, 3, 3) > 7
}

test "short runs with a plain warm-up get longer ones, even where the sides are unequal" {
  expect planned_length([1.5, 1.0, 1.0], 20, 3) >= 6
}

// Returns the work that's planned when there's plenty of time. The runs open with `slow` iterations
// of warm-up, and only their iterations vary, so longer ones would always pay.
fn planned_work(slow: Size, before: [Int], after: [Int], policy: Policy = :detect) -> Work {
  sides = [before, after].map(lengths => side_of_boots(List.filled_by(lengths.size, boot => {
    List.filled_by(lengths[boot], at => if at < slow {
      9.0
    } else {
      1.0 + 0.01 * F64((boot + at) % 2)
    })
  })))

  outlook_of(sides[0], sides[1], policy).work_at(1e5, usual_costs)
    else panic("the counts are small")
}

test "where the sides differ, runs get neither longer nor more" {
  sides: List<(List<Int>, List<Int>, Int)> = [
    ([8, 8], [8, 12], 8),
    ([12, 8], [8, 8], 8),
    ([8, 12], [8, 12, 8, 12], 12),
  ]
  (before, after, usual) = each(sides)
  work = planned_work(1, before, after, each(Policy.detect, :fixed(1)))
  expect (work.runs, work.warmup, work.steady) == (1, 1, usual - 1)
}

test "runs can be longer than the timed ones where the sides are alike" {
  expect planned_work(1, [8, 12], [12, 8]).steady > 100
}

test "a warm-up that doesn't fit the usual length gets just its least" {
  fitting = planned_work(3, [6, 6], [8, 8])
  expect (fitting.warmup, fitting.steady) == (3, 5)

  long = planned_work(3, [4, 4], [4, 8])
  expect (long.warmup, long.steady) == (3, 7)

  hidden = planned_work(1, [3, 3], [4, 4])
  expect (hidden.warmup, hidden.steady) == (0, 6)
}
