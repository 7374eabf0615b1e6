import random
import ./fixtures { settings, side_of_boots, simulated }

fn verdict_on(after_mean: F64, boots: Int, boot_noise: F64) -> Verdict {
  var rng = random.new(3)
  noise = (0.0, boot_noise, 0.002, 0.01)
  before = simulated(edit rng, 1.0, (1, boots, 2, 10), noise)
  after = simulated(edit rng, after_mean, (1, boots, 2, 10), noise)
  assess(before, after, settings()).verdict
}

test "each verdict is reached when the timings call for it" {
  expect verdict_on(0.9, 8, 0.005) == :faster
  expect verdict_on(1.1, 8, 0.005) == :slower
  expect verdict_on(1.0, 8, 0.005) == :equivalent
  expect verdict_on(1.0, 3, 0.05) == :undecided
}

test "a thousand timings from one boot decide nothing" {
  before = side_of_boots([List.filled(1000, 2.0)])
  after = side_of_boots([List.filled(1000, each(1.0, 2.0, 4.0))])
  expect assess(before, after, settings()).verdict == :undecided
}

test "warm-up doesn't count toward the verdict" {
  cold = side_of_boots(List.filled(2, [9.0, 1.0, 1.0, 1.0, 1.0]))
  warm = side_of_boots(List.filled(2, List.filled(5, 1.0)))
  assessment = assess(cold, warm, settings())
  expect assessment.verdict == :equivalent
  expect (assessment.before.warmup_iterations, assessment.after.warmup_iterations) == (2, 0)
  expect (assessment.before.warmup_seconds, assessment.after.warmup_seconds) == (18.0, 0.0)
  expect assess(cold, warm, settings(:fixed(0))).ratio() == 2.6
}
