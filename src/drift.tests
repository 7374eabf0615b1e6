import random
import ./fixtures { side_of_boots, simulated }

test "a slow opening takes two runs that agree on it, on either side or across the two" {
  cold = side_of_boots([[3.0, 2.0], [1.0]])
  flat = side_of_boots([[2.0, 2.0]])
  throttling = side_of_boots([[2.0, 3.0]])
  expect opens_slowly(cold, cold)
  expect opens_slowly(flat, side_of_boots([[3.0, 2.0], [6.0, 5.0, 4.0]]))
  expect not opens_slowly(cold, flat)
  expect not opens_slowly(throttling, throttling)
}

// Counts how many of 400 experiments pass a test, when their runs only jitter.
fn by_chance(length: Int, passes: fn(Side, Side) -> Bool) -> Int {
  var rng = random.new(2), count = 0
  noise = (0.0, 0.05, 0.02, 0.02)
  for _ in 0..400 {
    before = simulated(edit rng, 1.0, (1, 3, 2, length), noise)
    if passes(before, simulated(edit rng, 1.0, (1, 4, 2, length), noise)) { count += 1 }
  }

  count
}

// Three tries at 0.5% each come to 6.
test "jitter is seldom taken for a slow opening" { expect by_chance(3, opens_slowly) <= 12 }

// That only costs a plan its choice of length.
test "jitter is seldom taken for a change of pace" {
  expect by_chance(each(2, 8, 50), depends_on_length) <= 50
}

test "a warm-up isn't plain if it's faint, or if the runs slow down again" {
  rows: List<(List<List<F64>>, Bool)> = [
    ([[1.5, 1.2, 1.0], [1.6, 1.2, 1.0]], true),
    ([[1.01, 1.0], [1.04, 1.0]], false),
    ([[3.0, 1.0, 2.0], [3.0, 1.0, 2.0]], false),
    ([[2.0, 1.0, 2.0, 1.0], [2.0, 1.0, 2.0, 1.0]], false),
  ]
  for (runs, is_plain) in rows {
    expect is_plain_warmup(side_of_boots(runs), side_of_boots(runs)) == is_plain
  }
}
