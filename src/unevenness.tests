import ./drawn { Layout, lengths_of }
import ./fixtures { boot_of, side_of_boots }
import ./machine { on_course }

type Lengths = Layout<14>

fn laid_out(lengths: Lengths) -> Side { on_course([1.0]).side(lengths_of(lengths)) }

fn are_uneven_lengths(before: Lengths, after: Lengths) -> Bool {
  lengths_differ(laid_out(before), laid_out(after))
}

test are_uneven_lengths {
  [[[5], [5]]], [[[5]]]                            => false
  [[[5], [5]]], [[[12], [12]]]                     => true
  [[[6], [6], [10]]], [[[6, 6], [6, 10], [10, 6]]] => false
  [[[6, 6, 6], [10]]], [[[6], [6], [6], [10]]]     => true
  [[[6, 6, 6], [10]]], [[[6], [10]]]               => false
  [[[6], [6], [6]], [[10]]], [[[6, 10]]]           => false
}

// The first `long` boots have a run of two iterations, and the rest a run of one.
fn with_long_boots(long: Int, boots: Int) -> Side {
  side_of_boots(List.filled_by(boots, at => List.filled(if at < long { 2 } else { 1 }, 1.0)))
}

test "equal shares are never uneven, however many boots they're of" {
  boots = each(2..=7)
  for times in 1..=50 {
    expect not lengths_differ(with_long_boots(1, boots), with_long_boots(times, times * boots))
    expect lengths_differ(with_long_boots(1, boots), with_long_boots(times, times * boots + 1))
  }
}

// The long runs' shares of their boots add up to 8, and one over the product of the primes more.
test "shares that differ by less than a float can show are uneven" {
  primes = [2, 3, 5, 7, 11, 13, 17, 19, 23, 29, 31, 37, 41, 43, 47, 53]
  long_runs = [1, 2, 1, 4, 1, 5, 10, 9, 18, 23, 26, 29, 14, 27, 15, 2]
  boots = List.filled_by(16, at => {
    boot_of(
      List.filled_by(primes[at], run => List.filled(if run < long_runs[at] { 2 } else { 1 }, 1.0))
    )
  })

  expect lengths_differ(Side { builds: [Build { boots }] }, with_long_boots(8, 16))
}

// Repeats a unit's parts until it has twelve, so that every run comes to weigh the same.
fn twelve<T: Copy>(parts: [T]) -> List<T> { List.filled_by(12, at => parts[at % parts.size]) }

fn model_lengths(builds: Lengths) -> List<Int> {
  twelve(builds)
    .flat_map(boots => twelve(boots))
    .flat_map(runs => twelve(runs))
    .map(length => Int(length))
    .sorted()
}

// With only a few lengths, the shares are often equal.
test "unevenness agrees with a plain model" (before: Lengths, after: Lengths) {
  longest = each(1, 2, 14)
  sides: List<Lengths> = [before, after].map(builds => {
    builds.map(boots => boots.map(runs => runs.map(length => min(length, longest))))
  })

  expect are_uneven_lengths(sides[0], sides[1])
    == (model_lengths(sides[0]) != model_lengths(sides[1]))
}

fn model_runs(builds: Lengths) -> List<Int> {
  twelve(builds).flat_map(boots => twelve(boots)).map(runs => runs.size).sorted()
}

test "unevenness in runs per boot agrees with a plain model" (before: Lengths, after: Lengths) {
  most = each(1, 2, 4)
  layouts: List<Lengths> = [before, after].map(builds => {
    builds.map(boots => boots.map(runs => copy runs.first_items(most)))
  })

  sides = layouts.map(lengths => laid_out(lengths))
  expect runs_differ(sides[0], sides[1]) == (model_runs(layouts[0]) != model_runs(layouts[1]))
}

// Each iteration takes as many seconds as its position.
fn numbered(lengths: List<Int>) -> Side {
  side_of_boots(lengths.map(length => List.filled_by(length, at => F64(at + 1))))
}

test "the stretch follows the warm-up, and ends with the shortest run of either side" {
  sides = [numbered([9, 7]), numbered([8, 4, 6])]
  first = each(0, 1)
  stretches = [0, 2, 3, 4, 9].map(warmup => shared_stretch(sides[first], sides[1 - first], warmup))
  expect stretches.map(found => (found.first, found.last))
    == [(1, 4), (3, 4), (4, 4), (4, 4), (4, 4)]
}

test "a cut keeps both ends of the stretch" {
  expect Stretch { first: 2, last: 3 }.cut(numbered([3, 5]))
    == side_of_boots([[2.0, 3.0], [2.0, 3.0]])
}
