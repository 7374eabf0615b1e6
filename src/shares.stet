// Compares the share that each length of run has in the two sides' means. The sums are exact, since
// floats would make some equal shares differ, and some different ones equal.
import big { Integer }
import ./timings { Side }

// A sum of fractions, as the numerator over each denominator.
type Fractions = Map<Int, Int>

// Whether some length of run makes up a different share of one side than of the other.
pub fn are_uneven(before: Side, after: Side) -> Bool {
  var differences = Map<Int, Fractions>()
  add_shares(edit differences, before, 1)
  add_shares(edit differences, after, -1)
  differences.any((_, difference) => not is_zero(difference))
}

// Adds `sign` times each run's weight in its side's mean, under that run's length.
fn add_shares(edit by_length: Map<Int, Fractions>, side: Side, sign: Int) {
  for build in side.builds {
    for boot in build.boots {
      denominator = side.builds.size * build.boots.size * boot.runs.size
      for run in boot.runs {
        edit share = by_length.get_or_insert(run.iterations.size, Map())
        share.get_or_insert(denominator, 0) += sign
      }
    }
  }
}

fn is_zero(fractions: Fractions) -> Bool {
  var total = Integer.from_int(0), common_denominator = Integer.from_int(1)
  for denominator, numerator in fractions {
    total = total.mul_int(denominator).add(common_denominator.mul_int(numerator))
    common_denominator = common_denominator.mul_int(denominator)
  }

  total.is_zero()
}
