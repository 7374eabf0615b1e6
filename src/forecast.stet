// Predicts how wide one benchmark's interval would be after another round.
import math
import ./benchmark { Assessment }
import ./confidence { Confidence }
import ./plan { Count, Unit, Work }
import ./timings { Level, Side }
import ./variation { Variation }

// What a side already has: its units of the level that the round repeats, and its mean's variance.
data Sample { units: Int, variance: F64 }

pub type Forecast {
  pub readonly squared_margin_now: F64,
  variances: [F64; 4],  // what each level adds, on either side
  sides: [Sample; 2],
}

// With one boot on each side, nothing shows how much boots differ. The plan takes it to be 1%, so
// that it doesn't spend the budget on iterations.
const unseen_boot_variance = 0.01 * 0.01

// The round repeats the level `top`.
pub fn of(assessment: Assessment, top: Level, confidence: Confidence) -> Forecast {
  Assessment { before, after, .. } = assessment
  pooled = variation.pooled(before.steady, after.steady)
  has_one_boot_each = pooled.at(:build) is none and pooled.at(:boot) is none
  unseen = if has_one_boot_each { unseen_boot_variance } else { 0.0 }
  var variances = [0.0; 4]
  for level in Level.all { variances[Int(level)] = pooled.known(level) }
  variances[Int(Level.boot)] += unseen
  Forecast {
    squared_margin_now: squared_margin_of(before.steady, pooled, confidence)
      + squared_margin_of(after.steady, pooled, confidence),
    variances,
    sides: [sample(before.steady, top, pooled, unseen), sample(after.steady, top, pooled, unseen)],
  }
}

// A side with one build is bounded by its boots for now, even if the round would add builds.
fn squared_margin_of(side: Side, pooled: Variation, confidence: Confidence) -> F64 {
  top = side.top_level()
  if side.count(top) < 2 { return F64.infinity() }
  confidence.critical(side.count(top)).powi(2) * math.sum(pooled.in_mean_of(side)[Int(top)..])
}

fn sample(side: Side, top: Level, pooled: Variation, unseen: F64) -> Sample {
  Sample { units: side.count(top), variance: math.sum(pooled.in_mean_of(side)) + unseen }
}

pub fn Forecast.variance(self, level: Level) -> F64 { @variances[Int(level)] }

// Returns the square of the interval's margin once these units have been added to each side.
pub fn Forecast.squared_margin(
  self,
  unit: Unit,
  units: Count,
  work: Work,
  confidence: Confidence,
) -> F64 {
  of_run = @variance(:run) + @variance(:iteration) / F64(work.steady)
  of_boot = @variance(:boot) + of_run / F64(work.runs)
  of_unit = match unit {
    :boot => of_boot
    :build(boots) => @variance(:build) + of_boot / F64(boots)
  }

  math.sum_of(@sides, side => {
    total = side.units + units
    variance = (F64(side.units).powi(2) * side.variance + F64(units) * of_unit) / F64(total).powi(2)
    confidence.critical(total).powi(2) * variance
  })
}
