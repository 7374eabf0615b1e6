// Works out how long a side's runs take, for a run of any length.
import math
import ./timings { Boot, Side, mean_of }

// On average, a boot's runs take at most `cold_start` seconds, and `iteration` more for each of
// their iterations.
pub data Pace { iteration: F64, cold_start: F64 }

// `steady` is `side` without its warm-up. A planned boot may stop after `usual_runs`, or go on past
// them, so the pace has to cover both those first runs by themselves and all the runs together.
pub fn of(side: Side, steady: Side, usual_runs: Size) -> Pace {
  require usual_runs >= 1
  claim not (result.iteration < steady.mean())

  whole = estimate(steady, course(side))
  first = estimate(steady.first_runs(usual_runs), completed_course(side.first_runs(usual_runs)))

  // A cold start is what the price of the iterations leaves unpaid, so that price is settled first.
  iteration = max(whole.iteration, first.iteration)
  cold_start =
    max(furthest_behind(whole.course, iteration), furthest_behind(first.course, iteration))
  Pace { iteration, cold_start }
}

// What one set of runs says of a planned run, which may be longer or shorter than they were. It's
// taken to follow their course, and then to go on as they ended, at `iteration` seconds each.
data Estimate { course: List<F64>, iteration: F64 }

fn estimate(steady: Side, take times: List<F64>) -> Estimate {
  ending = times.last() else panic("a run has iterations")

  // The last iteration may have been quick by chance, even on a machine that throttles.
  later_half = steady.mean_of_runs(run => {
    mean_of(run.iterations[run.iterations.size / 2..], seconds => seconds)
  })

  Estimate { course: times, iteration: max(steady.mean(), max(later_half, ending)) }
}

// Returns the course as it would be if no boot had been cut short, unless that would be quicker.
fn completed_course(side: Side) -> List<F64> {
  shortfall = max(0.0, effect_of_missing_runs(side))
  course(side).map(seconds => seconds + shortfall)
}

// Returns how much higher the side's mean would be if the boots with fewer runs had gone on.
//
// A boot's mean is the sum of its steps, so one that stopped after k runs lacks just the steps
// from k on. It gets the average of those from the boots that went on. Giving it their times in
// place of their steps would give it their pace too, though boots differ in that.
fn effect_of_missing_runs(side: Side) -> F64 {
  steps = mean_course(side.builds, build => mean_course(build.boots, boot => steps_of_mean(boot)))
  mean_of(side.builds, build => mean_of(build.boots, boot => math.sum(steps[boot.runs.size..])))
}

// Returns how far each run moved the mean of the boot's runs so far. Runs of 2s, 4s and 9s take it
// to 2s, 3s and 5s, so their steps are 2s, 1s and 2s.
fn steps_of_mean(boot: Boot) -> List<F64> {
  var mean = 0.0, steps = List<F64>()
  for at, run in boot.runs {
    step = (run.mean() - mean) / F64(at + 1)
    steps.push(step)
    mean += step
  }

  steps
}

// Returns the mean time of the runs' first iterations, of their second ones, and so on.
fn course(side: Side) -> List<F64> {
  mean_course(side.builds, build => mean_course(build.boots, boot => {
    mean_course(boot.runs, run => run.iterations.map(seconds => F64(seconds)))
  }))
}

// Each mean is over the units that got that far, and weighs them equally.
fn mean_course<T>(units: [T], course_of: fn(T) -> List<F64>) -> List<F64> {
  var totals = List<F64>(), counts = List<Int>()
  for unit in units {
    for at, seconds in course_of(unit) {
      if at == totals.size {
        totals.push(0.0)
        counts.push(0)
      }

      totals[at] += seconds
      counts[at] += 1
    }
  }

  for at, count in counts { totals[at] /= F64(count) }
  totals
}

// Returns the most that a run with these times ever falls behind one that keeps an even pace.
fn furthest_behind(times: [F64], even: F64) -> F64 {
  var behind = 0.0, furthest = 0.0
  for seconds in times {
    behind += seconds - even
    furthest = max(furthest, behind)
  }

  furthest
}
