import random { Rng }
import ./benchmark
import ./fixtures { Noise, Shape, side_of_boots, simulated, usual_costs, usual_settings }
import ./timings { Side, mean_of }

fn advice_on(before: Side, after: Side, costs: Costs = usual_costs) -> Advice {
  advise(benchmark.assess(before, after, usual_settings()), Confidence(95), costs)
}

// An iteration takes a millisecond.
fn best_for(shape: Shape, noise: Noise, costs: Costs = usual_costs) -> Level? {
  var rng = random.new(2)
  before = simulated(edit rng, 1e-3, shape, noise)
  advice_on(before, simulated(edit rng, 1e-3, shape, noise), costs).best()
}

test "the advice follows the noise" {
  shape = (12, 2, 2, 3)
  expect best_for(shape, (0.05, 0.002, 0.002, 0.002)) == :build
  expect best_for(shape, (0.0, 0.05, 0.002, 0.002)) == :boot
  expect best_for(shape, (0.0, 0.0, 0.05, 0.002)) == :run

  // A new run brings iterations too. So where runs are nearly free, the 0.8% that one side's happen
  // to show is enough to put them ahead.
  jitter = (0.0, 0.0, 0.0, 0.05)
  expect best_for(shape, jitter, Costs { ..usual_costs, run: 1m }) == :iteration
  expect best_for(shape, jitter) == :run
}

test "the advice follows the costs" {
  noise = (0.0, 0.0, 0.05, 0.002)
  expect best_for((1, 20, 3, 3), noise) == :run
  expect best_for((1, 20, 3, 3), noise, Costs { ..usual_costs, boot: 1s, run: 1m }) == :boot
}

test "iterations that are nearly free aren't advised when it's the boots that vary" {
  expect best_for((1, 5, 2, 3), (0.0, 0.03, 0.001, 0.01)) == :boot
}

// Six boots in place of three halve the variance, and take Student's t from 4.3027 to 2.5706.
test "more boots also gain from a smaller critical value" {
  side = side_of_boots([[0.99], [1.0], [1.01]])
  advice = advice_on(side, side)
  expect advice.gain(:boot).map(gain => gain.to_fixed(4)) == "0.5775"
  expect advice.gain(each(Level.build, :run, :iteration)) is none
}

test "one boot needs another, however noisy its iterations are" {
  expect best_for((1, 1, 2, 3), (0.0, 0.0, 0.0, 0.1)) == :boot
}

test "timings that never vary need nothing" {
  side = side_of_boots([[2.0, 2.0], [2.0, 2.0]])
  expect advice_on(side, side).best() is none
}

// As a float, the mean of equal timings can be off in its last place.
test "rounding isn't taken for variation" {
  side = side_of_boots([[0.1], [0.1], List.filled(5, 0.1)])
  expect advice_on(side, side).best() is none
}

// A side whose noise is all at one level. Each boot has two runs of two iterations.
data Setup { boots: Int, noisy: Level }

fn Setup.side(self, doubled: Level?, edit rng: Rng) -> Side {
  counts = Level.all.map(level => if doubled == level { 2 } else { 1 })
  noise = Level.all.map(level => if @noisy == level { 0.03 } else { 0.0 })
  shape = (1, @boots * counts[1], 2 * counts[2], 2 * counts[3])
  simulated(edit rng, 1.0, shape, (0.0, noise[1], noise[2], noise[3]))
}

// Returns the mean of what's measured in 600 experiments. The width from six boots is largely
// chance, so a hundred would leave a gain uncertain by some 4%.
fn on_average(setups: [Setup; 2], doubled: Level?, measure: fn(Assessment) -> F64?) -> F64 {
  var rng = random.new(6), chosen = usual_settings()
  chosen.method.resamples = 100
  found = List.filled_by(600, _ => {
    sides = setups.map(setup => setup.side(doubled, edit rng))
    measure(benchmark.assess(sides[0], sides[1], chosen)) else panic("each level is repeated")
  })

  mean_of(found, value => value)
}

fn width(assessment: Assessment) -> F64? {
  assessment.interval.map(bounds => (bounds.high / bounds.low).ln())
}

// Where only iterations cost anything, as much time again doubles any level. This goes by the
// intervals that then come out, and not by a forecast of them.
test "a level gains what the advice says, however differently the sides vary" {
  set_time_limit(120s)
  levels = [Level.boot, :run, :iteration]
  (old_boots, new_boots) = each((60, 6), (6, 60))
  setups = [
    Setup { boots: old_boots, noisy: each(levels) },
    Setup { boots: new_boots, noisy: each(levels) },
  ]
  free = Costs { build: 0s, boot: 0s, run: 0s }
  confidence = Confidence(95)
  now = on_average(setups, none, width)
  for level in levels {
    promised = on_average(setups, none, found => advise(found, confidence, free).gain(level))
    gained = 1.0 - on_average(setups, level, width) / now
    expect (promised - gained).abs() <= 0.1
  }
}
