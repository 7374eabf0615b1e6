// Says which level of repetition is worth more of the machine's time, for one benchmark.
//
// Every level is offered the same time: as much again as the results have taken. Comparing gains
// per second would always favor iterations that cost next to nothing, even when they can gain
// nothing.
import math
import ./benchmark { Assessment, Trimmed }
import ./confidence { Confidence }
import ./costs { Costs }
import ./timings { Level }
import ./variation { Variation }

// A gain is the fraction by which the interval would narrow. A level has one if either side
// repeated it.
pub type Advice = needs_second_boot | no_variation | gains([F64?; 4])

pub fn Advice.gain(self, level: Level) -> F64? {
  :gains(gains) = self else return none
  gains[Int(level)]
}

pub fn Advice.best(self) -> Level? {
  match self {
    :needs_second_boot => :boot
    :no_variation => none
    :gains(_) => Level.all.max_by(level => @gain(level) else -F64.infinity())
  }
}

pub fn advise(assessment: Assessment, confidence: Confidence, costs: Costs) -> Advice {
  Assessment { before, after, interval, .. } = assessment
  if interval is none { return :needs_second_boot }

  old_variation = variation.of_side(before.steady)
  new_variation = variation.of_side(after.steady)
  sides = [standing(before, old_variation, costs), standing(after, new_variation, costs)]
  now = math.sum_of(sides, side => side.squared_margin(confidence))
  if now == 0.0 { return :no_variation }

  var gains: [F64?; 4] = [none; 4]
  for level in Level.all {
    if old_variation.at(level) is none and new_variation.at(level) is none { continue }
    later = math.sum_of(sides, side => side.with_more(level).squared_margin(confidence))
    gains[Int(level)] = 1.0 - (later / now).sqrt()
  }

  :gains(gains)
}

// How sure one side's mean is, and what that has cost.
data Standing {
  top: Level,
  units: Int,           // at the top level
  variances: [F64; 4],  // what each level adds to the variance of the mean
  seconds: [F64; 4],    // what has gone on each level by itself
}

fn standing(side: Trimmed, own: Variation, costs: Costs) -> Standing {
  steady = side.steady
  Standing {
    top: steady.top_level(),
    units: steady.count(steady.top_level()),
    variances: own.in_mean_of(steady),
    seconds: [
      F64(steady.count(:build)) * costs.build.float_seconds(),
      F64(steady.count(:boot)) * costs.boot.float_seconds(),
      F64(steady.count(:run)) * costs.run.float_seconds() + side.warmup_seconds,
      steady.seconds(),
    ],
  }
}

// An interval knows nothing of the levels above the top one.
fn Standing.squared_margin(self, confidence: Confidence) -> F64 {
  confidence.critical(@units).powi(2) * math.sum(@variances[Int(@top)..])
}

// Spends the side's time again on more units of one level, each with all that it holds.
fn Standing.with_more(self, level: Level) -> Standing {
  if Int(level) < Int(@top) { return self }

  factor = 1.0 + math.sum(@seconds[Int(@top)..]) / math.sum(@seconds[Int(level)..])
  var variances = @variances
  for edit variance in variances[Int(level)..] { variance /= factor }
  Standing { ..self, units: if level == @top { 2 * @units } else { @units }, variances }
}
