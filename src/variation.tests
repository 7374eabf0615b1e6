import random
import ./drawn { Layout, UpTo, lengths_of }
import ./fixtures { boot_of, side_of_boots, simulated }
import ./machine { on_course }

// Returns each level's standard deviation in percent, from the top down.
fn percents(variation: Variation, places: Int = 2) -> Text {
  Level.all
    .map(level => variation.at(level).map(v => (100.0 * v.sqrt()).to_fixed(places)) else "-")
    .join(" ")
}

// The mean is 100. The mean squares are 2 within runs, 16 between runs and 200 between boots, so
// the variances are 2, (16 - 2) / 2 = 7 and (200 - 16) / 4 = 46.
test "a balanced experiment has the textbook's variances" {
  boots: List<Boot> = [
    boot_of([[92.0, 94.0], [96.0, 98.0]]),
    boot_of([[102.0, 104.0], [106.0, 108.0]]),
  ]
  expect percents(of_side(Side { builds: [Build { boots }] })) == "- 6.78 2.65 1.41"
}

test "a level that's never repeated is counted in the one above" {
  expect percents(of_side(side_of_boots([[99.0], [100.0], [101.0]]))) == "- 1.00 - -"
  expect percents(of_side(side_of_boots([[99.0, 100.0, 101.0]]))) == "- - - 1.00"
  expect percents(of_side(side_of_boots([[5.0]]))) == "- - - -"
}

test "boots that agree better than their iterations add nothing" {
  expect percents(of_side(side_of_boots([[99.0, 101.0], [99.0, 101.0]]))) == "- 0.00 - 1.41"
}

test "pooling two sides doesn't take the patch's effect for variation" {
  before = side_of_boots([[99.0], [100.0], [101.0]])
  after = side_of_boots([[9.3], [10.0], [10.7]])
  expect percents(pooled(before, after)) == "- 5.00 - -"
}

test "simulated noise is found at the level where it was added, in units of unequal size" {
  var rng = random.new(5), builds = List<Build>()
  for _ in 0..3000 {
    shape = (1, 1 + rng.below(4), 1 + rng.below(4), 1 + rng.below(6))
    builds.append(simulated(edit rng, 3.0, shape, (0.02, 0.04, 0.01, 0.06)).builds)
  }

  variation = of_side(Side { builds })
  for level, added in [0.02, 0.04, 0.01, 0.06] {
    found = variation.at(Level.all[level]) else panic("every level is repeated")
    expect (found.sqrt() - added).abs() < 0.002
  }
}

type Micros = UpTo<1_000_000_000>

test "equal timings vary at no level" (micros: Micros, lengths: Layout<200>) {
  side = on_course([F64(micros) / 1e6]).side(lengths_of(lengths))
  expect of_side(side).known(each(Level.all)) == 0.0
}
