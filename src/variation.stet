// Measures how much variation each level adds by itself, beyond what comes up from the levels
// below.
//
// This is a nested analysis of variance by the method of moments, which allows units of unequal
// size. Every variance is of a time taken as a fraction of its side's mean.
import ./timings { Boot, Build, Level, Run, Side, mean_of }

// Has a variance for each level, or none for a level that was never repeated. What such a level
// adds is counted in the level above, from which it can't be told apart.
pub type Variation { variances: [F64?; 4] }

pub fn Variation.at(self, level: Level) -> F64? { @variances[Int(level)] }

// Returns the variance that's counted at this level, which is nothing if it was never repeated.
pub fn Variation.known(self, level: Level) -> F64 { @at(level) else 0.0 }

// Returns what each level adds to the variance of a side's mean.
pub fn Variation.in_mean_of(self, side: Side) -> [F64; 4] {
  var tally = Tally {}, terms = [0.0; 4]
  weights = tally.add_side(side).weights
  for level in Level.all { terms[Int(level)] = weights[Int(level)] * @known(level) }
  terms
}

pub fn of_side(side: Side) -> Variation {
  var tally = Tally {}
  _ = tally.add_side(side)
  tally.solve()
}

// Takes both sides to vary alike, which doubles the evidence that a plan rests on.
pub fn pooled(before: Side, after: Side) -> Variation {
  var tally = Tally {}
  _ = tally.add_side(before)
  _ = tally.add_side(after)
  tally.solve()
}

// A unit's mean, and how much of each level's variance is in that mean.
data Unit { mean: F64, weights: [F64; 4] }

// The sum of squares of a level's units about their parents' means, and how many times each level's
// variance is expected to be in that sum.
data Scatter { squares: F64 = 0.0, expected: [F64; 4] = [0.0; 4] }

data Tally { levels: [Scatter; 4] = [Scatter {}; 4] }

fn Tally.add_side(edit self, side: Side) -> Unit {
  scale = side.mean()
  @add_siblings(:build, side.builds.map(build => @add_build(build, scale)))
}

fn Tally.add_build(edit self, build: Build, scale: F64) -> Unit {
  @add_siblings(:boot, build.boots.map(boot => @add_boot(boot, scale)))
}

fn Tally.add_boot(edit self, boot: Boot, scale: F64) -> Unit {
  @add_siblings(:run, boot.runs.map(run => @add_run(run, scale)))
}

fn Tally.add_run(edit self, run: Run, scale: F64) -> Unit {
  units = run.iterations.map(seconds => Unit { mean: seconds / scale, weights: [0.0; 4] })
  @add_siblings(:iteration, units)
}

// Tallies the units that share a parent, and returns that parent. Their weights cover the levels
// below them, and each of them also holds its own level's variance once.
fn Tally.add_siblings(edit self, level: Level, units: [Unit]) -> Unit {
  require units.size > 0

  count = F64(units.size)
  var parent = Unit { mean: mean_of(units, unit => unit.mean), weights: [0.0; 4] }
  edit scatter = @levels[Int(level)]
  for unit in units { scatter.squares += (unit.mean - parent.mean).powi(2) }
  for source in Int(level)..4 {
    weight = if source == Int(level) { 1.0 } else { mean_of(units, unit => unit.weights[source]) }
    scatter.expected[source] += weight * (count - 1.0)
    parent.weights[source] = weight / count
  }

  parent
}

// Any less is what rounding leaves in the means of equal timings.
const least_variance = 1e-12 * 1e-12

// Works from the bottom up, giving each level the scatter that the levels below don't explain.
fn Tally.solve(self) -> Variation {
  var variances: [F64?; 4] = [none; 4]
  for level, scatter in reverse @levels {
    if scatter.expected[level] == 0.0 { continue }

    var unexplained = scatter.squares
    for below, variance in variances {
      if variance is some(known) { unexplained -= scatter.expected[below] * known }
    }

    // By chance, units can agree more closely than their own parts would lead one to expect.
    own = unexplained / scatter.expected[level]
    variances[level] = if own < least_variance { 0.0 } else { own }
  }

  Variation { variances }
}
