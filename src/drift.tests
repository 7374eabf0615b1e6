import random
import ./fixtures { side_of_boots, simulated }

test "a slow opening takes two runs that agree on it, on either side or across the two" {
  cold = side_of_boots([[3.0, 2.0], [1.0]])
  flat = side_of_boots([[2.0, 2.0]])
  throttling = side_of_boots([[2.0, 3.0]])
  expect opens_slowly(cold, cold)
  expect opens_slowly(flat, side_of_boots([[3.0, 2.0], [6.0, 5.0, 4.0]]))
  expect not opens_slowly(cold, flat)
  expect not opens_slowly(throttling, throttling)
}

// Counts how many of 400 experiments pass a test, when their runs only jitter.
fn by_chance(length: Int, passes: fn(Side, Side) -> Bool) -> Int {
  var rng = random.new(2), count = 0
  noise = (0.0, 0.05, 0.02, 0.02)
  for _ in 0..400 {
    before = simulated(edit rng, 1.0, (1, 3, 2, length), noise)
    if passes(before, simulated(edit rng, 1.0, (1, 4, 2, length), noise)) { count += 1 }
  }

  count
}

// Three tries at 0.5% each come to 6.
test "jitter is seldom taken for a slow opening" { expect by_chance(3, opens_slowly) <= 12 }
