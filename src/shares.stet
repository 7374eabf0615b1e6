// Compares the share that each length of run, or each number of runs per boot, has in the two
// sides' means. The sums are exact, since floats would make some equal shares differ, and some
// different ones equal.
import big { Integer }
import ./timings { Boot, Run, Side }

// A sum of fractions, as the numerator over each denominator.
type Fractions = Map<Int, Int>

// Whether some length of run makes up a different share of one side than of the other.
pub fn lengths_differ(before: Side, after: Side) -> Bool {
  differ(before, after, (_, run) => run.iterations.size)
}

// Whether some number of runs per boot does. A boot weighs as much as its runs do together.
pub fn runs_differ(before: Side, after: Side) -> Bool {
  differ(before, after, (boot, _) => boot.runs.size)
}

fn differ(before: Side, after: Side, size_of: fn(Boot, Run) -> Int) -> Bool {
  var differences = Map<Int, Fractions>()
  add_shares(edit differences, before, 1, size_of)
  add_shares(edit differences, after, -1, size_of)
  differences.any((_, difference) => not is_zero(difference))
}

// Adds `sign` times each run's weight in its side's mean, under the size that it counts toward.
fn add_shares(
  edit by_size: Map<Int, Fractions>,
  side: Side,
  sign: Int,
  size_of: fn(Boot, Run) -> Int,
) {
  for build in side.builds {
    for boot in build.boots {
      denominator = side.builds.size * build.boots.size * boot.runs.size
      for run in boot.runs {
        edit share = by_size.get_or_insert(size_of(boot, run), Map())
        share.get_or_insert(denominator, 0) += sign
      }
    }
  }
}

fn is_zero(fractions: Fractions) -> Bool {
  var total = Integer.from_int(0), common_denominator = Integer.from_int(1)
  for denominator, numerator in fractions {
    total = total.mul_int(denominator).add(common_denominator.mul_int(numerator))
    common_denominator = common_denominator.mul_int(denominator)
  }

  total.is_zero()
}
