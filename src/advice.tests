import random
import ./benchmark
import ./fixtures { Noise, Shape, settings, side_of_boots, simulated, usual_costs }
import ./timings { Side }

fn advice_on(before: Side, after: Side, costs: Costs = usual_costs) -> Advice {
  advise(benchmark.assess(before, after, settings()), Confidence(95), costs)
}

// An iteration takes a millisecond.
fn best_for(shape: Shape, noise: Noise, costs: Costs = usual_costs) -> Level? {
  var rng = random.new(2)
  before = simulated(edit rng, 1e-3, shape, noise)
  advice_on(before, simulated(edit rng, 1e-3, shape, noise), costs).best()
}

test "the advice follows the noise" {
  shape = (12, 2, 2, 3)
  expect best_for(shape, (0.05, 0.002, 0.002, 0.002)) == :build
  expect best_for(shape, (0.0, 0.05, 0.002, 0.002)) == :boot
  expect best_for(shape, (0.0, 0.0, 0.05, 0.002)) == :run
  expect best_for(shape, (0.0, 0.0, 0.0, 0.05)) == :iteration
}

test "the advice follows the costs" {
  noise = (0.0, 0.0, 0.05, 0.002)
  expect best_for((1, 20, 3, 3), noise) == :run
  expect best_for((1, 20, 3, 3), noise, Costs { ..usual_costs, boot: 1s, run: 1m }) == :boot
}

test "iterations that are nearly free aren't advised when it's the boots that vary" {
  expect best_for((1, 5, 2, 3), (0.0, 0.03, 0.001, 0.01)) == :boot
}

// Six boots in place of three halve the variance, and take Student's t from 4.3027 to 2.5706.
test "more boots also gain from a smaller critical value" {
  side = side_of_boots([[0.99], [1.0], [1.01]])
  advice = advice_on(side, side)
  expect advice.gain(:boot).map(gain => gain.to_fixed(4)) == "0.5775"
  expect advice.gain(each(Level.build, :run, :iteration)) is none
}

test "one boot needs another, however noisy its iterations are" {
  expect best_for((1, 1, 2, 3), (0.0, 0.0, 0.0, 0.1)) == :boot
}

test "timings that never vary need nothing" {
  side = side_of_boots([[2.0, 2.0], [2.0, 2.0]])
  expect advice_on(side, side).best() is none
}

// As a float, the mean of equal timings can be off in its last place.
test "rounding isn't taken for variation" {
  side = side_of_boots([[0.1], [0.1], List.filled(5, 0.1)])
  expect advice_on(side, side).best() is none
}
