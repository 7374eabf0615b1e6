import ./drawn { UpTo }
import ./fixtures { Noise, Shape, boot_of, side_of_boots, simulated }

fn method(resamples: Resamples = 2000, seed: Int = 1) -> Method {
  Method { confidence: Confidence(95), resamples, seed }
}

test "one boot on either side has no interval" {
  one = side_of_boots([List.filled(1000, 2.0)])
  two = side_of_boots([[1.0], [1.0]])
  expect bound(one, one, method()) is none
  expect bound(one, two, method()) is none
  expect bound(two, one, method()) is none
}

test "timings that never vary give just their ratio" {
  expect bound(side_of_boots([[3.0], [3.0]]), side_of_boots([[2.0], [2.0]]), method())
    == Interval { low: 1.5, high: 1.5 }
}

// Each side's standard error is 1% / sqrt(3), so the reach is 4.3027 * 0.01 * sqrt(2/3) = 0.03513.
test "with few boots, the interval is Student's" {
  before = side_of_boots([[1.98], [2.0], [2.02]])
  after = side_of_boots([[0.99], [1.0], [1.01]])
  expect bound(before, after, method()) == Interval { low: 1.9309, high: 2.0716 }
}

test "two builds of one boot each are two boots" {
  side = Side {
    builds: [Build { boots: [boot_of([[0.99]])] }, Build { boots: [boot_of([[1.01]])] }],
  }

  expect bound(side, side, method()) == Interval { low: 0.8355, high: 1.1969 }
}

// One resample in 16 draws the low iteration all four times, which is more than the 2.5% tail.
test "boots that agree by chance don't hide the variation within them" {
  before = side_of_boots([[1.0, 3.0], [1.0, 3.0]])
  after = side_of_boots([[2.0], [2.0]])
  expect bound(before, after, method()) == Interval { low: 0.5, high: 1.5 }
}

test "each level is resampled, and a unit's parts are drawn together" {
  low = List.filled(50, 1.0)
  high = List.filled(50, 3.0)
  builds: List<Build> = each(
    [Build { boots: [boot_of([low])] }, Build { boots: [boot_of([high])] }],
    [Build { boots: [boot_of([low]), boot_of([high])] }],
    [Build { boots: [boot_of([low, high])] }],
    [Build { boots: [boot_of([[1.0, 3.0]])] }],
  )
  var rng = random.new(1)
  means = Set.of(List.filled_by(100, _ => "{resample_side(Side { builds }, edit rng)}"))
  expect means == Set.of(["1", "2", "3"].map(mean => Text(mean)))
}

test "the seed decides the resamples" {
  var rng = random.new(1)
  side = simulated(edit rng, 1.0, (1, 5, 2, 5), (0.0, 0.02, 0.02, 0.02))
  expect resampled_interval(side, side, method()) == resampled_interval(side, side, method())
  expect resampled_interval(side, side, method()) != resampled_interval(side, side, method(seed: 2))
}

// Counts how many of 400 simulated experiments give an interval that leaves out the true ratio.
fn misses(
  before_shape: Shape,
  after_shape: Shape,
  noise: Noise,
  interval_of: fn(Side, Side) -> Interval?,
) -> Int {
  var rng = random.new(7), count = 0
  for _ in 0..400 {
    before = simulated(edit rng, 1.0, before_shape, noise)
    after = simulated(edit rng, 1.0, after_shape, noise)
    interval = interval_of(before, after) else panic("both sides have several boots")
    if not (interval.low <= 1.0 <= interval.high) { count += 1 }
  }

  count
}

// 5% of 400 is 20. An interval that's exactly right would pass 30 once in a hundred seeds.
test "a useless patch looks like a change no more often than the confidence allows" {
  set_time_limit(120s)
  designs: List<(Shape, Shape, Noise)> = [
    ((1, 2, 1, 20), (1, 2, 1, 20), (0.0, 0.03, 0.0, 0.002)),
    ((1, 3, 2, 3), (1, 3, 2, 3), (0.0, 0.03, 0.01, 0.01)),
    ((1, 2, 1, 2), (1, 12, 1, 2), (0.0, 0.03, 0.0, 0.01)),
    ((1, 12, 1, 2), (1, 12, 1, 2), (0.0, 0.03, 0.0, 0.01)),
    ((3, 3, 1, 2), (3, 3, 1, 2), (0.03, 0.005, 0.0, 0.01)),
    ((1, 4, 2, 3), (1, 4, 2, 3), (0.0, 0.0, 0.0, 0.05)),
  ]
  quick = method(resamples: 200)
  for (before_shape, after_shape, noise) in designs {
    expect misses(before_shape, after_shape, noise, (a, b) => bound(a, b, quick)) <= 30
  }
}

test "resampling alone would be fooled by two boots" {
  quick = method(resamples: 200)
  shape = (1, 2, 1, 2)
  expect misses(shape, shape, (0.0, 0.03, 0.0, 0.002), (a, b) => resampled_interval(a, b, quick))
    > 80
}

// Multiplying such a ratio by 10,000 and dividing again doesn't give it back.
test "the interval holds a ratio that's too large for four places" {
  before = side_of_boots(List.filled(2, [each(5e6, 9e6)]))
  after = side_of_boots(List.filled(2, [each(5e-6, 1e-9, 2e-9)]))
  bounds = bound(before, after, method()) else panic("both sides have two boots")
  expect bounds.low <= speed_ratio(before, after) <= bounds.high
}

// 0.09 / 0.1 is the float just under 0.9, but times 10,000 it comes to 9,000.
test "an end that's a hair past four places is still rounded outward" {
  expect bound(side_of_boots([[0.09], [0.09]]), side_of_boots([[0.1], [0.1]]), method())
    == Interval { low: 0.8999, high: 0.9 }
}

test "timings as far apart as they can be give an interval without an end" {
  side = side_of_boots([[1e-15], [1e9]])
  expect bound(side, side, Method { ..method(), confidence: Confidence(99.9) })
    == Interval { low: 0.0, high: F64.infinity() }
}

type Boots = List<UpTo<1000>> where 4 <= it.size <= 8

test "an interval's ends are just the numbers that are printed" (before: Boots, after: Boots) {
  sides = [before, after].map(boots => side_of_boots(boots.map(time => [F64(time) / 100.0])))
  bounds = bound(sides[0], sides[1], method(resamples: 100)) else panic("there are several boots")
  for end in [bounds.low, bounds.high] { expect end.to_fixed(4).to_float() == F64(end) }
}
