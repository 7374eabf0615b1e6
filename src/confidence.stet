// A level of confidence, and the critical values of Student's t distribution for it.
import math { pi }

pub type Percent = Decimal(2)
pub type ConfidencePercent = Percent where 50 <= it <= 99.9, "has to be from 50 to 99.9"

pub type Shares = Int where it >= 1

// The planner asks for a great many critical values, so the slow ones are worked out once.
pub type Confidence {
  pub readonly percent: ConfidencePercent,
  pub readonly shares: Shares,    // how many intervals the percent covers together
  pub readonly probability: F64,  // for each of them
  normal: F64,                    // the critical value for unlimited degrees of freedom
  exact: List<F64>,               // those for 1 to `max_exact_degrees`
}

const max_exact_degrees = 100

// Each interval gets an equal share of the chance of a miss (Bonferroni's correction). That holds
// however the intervals depend on one another.
pub fn Confidence.new(percent: ConfidencePercent, shares: Shares = 1) -> Confidence {
  claim result.percent == percent and result.shares == shares

  probability = (100.0 - (100.0 - F64(percent)) / F64(shares)) / 100.0
  Confidence {
    percent,
    shares,
    probability,
    normal: solve(probability, 10.0, z => (z / F64(2).sqrt()).erf()),
    exact: List.filled_by(max_exact_degrees, i => exact_critical(probability, i + 1)),
  }
}

// Returns how many standard errors an interval has to reach on each side of the mean of this many
// units, when the standard error is itself estimated from them.
pub fn Confidence.critical(self, units: Int) -> F64 {
  require units >= 2

  degrees = units - 1
  if degrees <= max_exact_degrees { @exact[degrees - 1] } else { expanded(@normal, degrees) }
}

fn exact_critical(probability: F64, degrees: Int) -> F64 {
  angle = solve(probability, pi / 2.0, angle => probability_within(angle, degrees))
  F64(degrees).sqrt() * angle.tan()
}

// Returns the probability that |t| is under sqrt(degrees) * tan(angle). These are formulas 26.7.3
// and 26.7.4 in Abramowitz and Stegun's Handbook of Mathematical Functions.
fn probability_within(angle: F64, degrees: Int) -> F64 {
  is_odd = degrees % 2 == 1
  cosine = angle.cos()
  var term = if is_odd { cosine } else { 1.0 }, series = 0.0
  for power in degrees % 2..degrees - 1 by 2 {
    series += term
    term *= cosine * cosine * F64(power + 1) / F64(power + 2)
  }

  if is_odd { 2.0 / pi * (angle + angle.sin() * series) } else { angle.sin() * series }
}

// The first terms of the critical value's expansion about the normal one (formula 26.7.5).
fn expanded(z: F64, degrees: Int) -> F64 {
  n = F64(degrees)
  first = (z.powi(3) + z) / 4.0
  second = (5.0 * z.powi(5) + 16.0 * z.powi(3) + 3.0 * z) / 96.0
  third = (3.0 * z.powi(7) + 19.0 * z.powi(5) + 17.0 * z.powi(3) - 15.0 * z) / 384.0
  z + (first + (second + third / n) / n) / n
}

// Finds by bisection where an increasing function reaches `target`, between 0 and `limit`.
fn solve(target: F64, limit: F64, f: fn(F64) -> F64) -> F64 {
  var low = 0.0, high = limit
  for _ in 0..60 {
    middle = (low + high) / 2.0
    if f(middle) < target { low = middle } else { high = middle }
  }

  high
}
