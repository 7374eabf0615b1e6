// Calls a benchmark by where its interval lies.
import ./confidence { Percent }
import ./interval { Interval, ratio_scale }

pub type Verdict = faster | slower | equivalent | undecided

pub type Tolerance = Percent where 0 <= it <= 100, "has to be from 0 to 100"

// Returns the ratios at which neither side is faster than the other by more than the tolerance. Its
// lower end is rounded inward, to the places that an interval has.
pub fn band(tolerance: Tolerance) -> Interval {
  claim 0.5 <= result.low <= 1.0 <= result.high <= 2.0
  claim (result.high - (1.0 + F64(tolerance.units) / 10_000.0)).abs() <= 1e-12
  claim 1.0 - 1e-12 <= result.low * result.high <= 1.0002

  high = 10_000 + tolerance.units
  low = (10_000 * 10_000).ceil_div(high)
  Interval { low: F64(low) / ratio_scale, high: F64(high) / ratio_scale }
}

pub fn decide(interval: Interval?, tolerance: Tolerance) -> Verdict {
  claim if interval is none { result == :undecided }
  claim if interval is some(Interval { low, high }) {
    is_within = band(tolerance).low <= low and high <= band(tolerance).high
    (result == :equivalent) == is_within
      and (result == :faster) == (low > 1.0 and not is_within)
      and (result == :slower) == (high < 1.0 and not (low > 1.0) and not is_within)
  }

  // A patch that may well be a regression beyond the tolerance is never passed as harmless.
  claim if interval is some(bounds) and bounds.low < 0.999_999 - F64(tolerance.units) / 10_000.0 {
    result is :slower | :undecided
  }

  bounds = interval else return :undecided
  allowed = band(tolerance)
  if allowed.low <= bounds.low and bounds.high <= allowed.high {
    :equivalent
  } else if bounds.low > 1.0 {
    :faster
  } else if bounds.high < 1.0 {
    :slower
  } else {
    :undecided
  }
}
