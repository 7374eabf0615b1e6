// Works out how long a side's runs take, for a run of any length.
import math
import ./timings { Boot, Side, mean_of }

// On average, a boot's runs take at most `cold_start` seconds, and `iteration` more for each of
// their iterations.
pub data Pace { iteration: F64, cold_start: F64 }

// `steady` is `side` without its warm-up. A planned run may be longer or shorter than the ones that
// were timed. It's taken to follow their course, and then to go on as they ended. A planned boot
// may stop after `usual_runs`, so the pace covers those first runs by themselves too.
pub fn of(side: Side, steady: Side, usual_runs: Size) -> Pace {
  require usual_runs >= 1
  claim not (result.iteration < steady.mean())

  times = course(side)
  first = side.first_runs(usual_runs)
  shortfall = max(0.0, effect_of_missing_runs(first))
  first_times = course(first).map(seconds => seconds + shortfall)
  iteration =
    max(iteration_time(steady, times), iteration_time(steady.first_runs(usual_runs), first_times))

  cold_start = max(furthest_behind(times, iteration), furthest_behind(first_times, iteration))
  Pace { iteration, cold_start }
}

fn iteration_time(steady: Side, times: [F64]) -> F64 {
  ending = times.last() else panic("a run has iterations")

  // The last iteration may have been quick by chance, even on a machine that throttles.
  later_half = steady.mean_of_runs(run => {
    mean_of(run.iterations[run.iterations.size / 2..], seconds => seconds)
  })

  max(steady.mean(), max(later_half, ending))
}

// Returns how much higher the side's mean would be if the boots with fewer runs had gone on, and
// their means had moved as those of the others did.
fn effect_of_missing_runs(side: Side) -> F64 {
  steps = mean_course(side.builds, build => mean_course(build.boots, boot => steps_of_mean(boot)))
  mean_of(side.builds, build => mean_of(build.boots, boot => math.sum(steps[boot.runs.size..])))
}

// Returns how far each run moved the mean of the boot's runs so far.
fn steps_of_mean(boot: Boot) -> List<F64> {
  var mean = 0.0, steps = List<F64>()
  for at, run in boot.runs {
    step = (run.mean() - mean) / F64(at + 1)
    steps.push(step)
    mean += step
  }

  steps
}

// Returns the mean time of the runs' first iterations, of their second ones, and so on.
fn course(side: Side) -> List<F64> {
  mean_course(side.builds, build => mean_course(build.boots, boot => {
    mean_course(boot.runs, run => run.iterations.map(seconds => F64(seconds)))
  }))
}

// Each mean is over the units that got that far, and weighs them equally.
fn mean_course<T>(units: [T], course_of: fn(T) -> List<F64>) -> List<F64> {
  var totals = List<F64>(), counts = List<Int>()
  for unit in units {
    for at, seconds in course_of(unit) {
      if at == totals.size {
        totals.push(0.0)
        counts.push(0)
      }

      totals[at] += seconds
      counts[at] += 1
    }
  }

  for at, count in counts { totals[at] /= F64(count) }
  totals
}

// Returns the most that a run with these times ever falls behind one that keeps an even pace.
fn furthest_behind(times: [F64], even: F64) -> F64 {
  var behind = 0.0, furthest = 0.0
  for seconds in times {
    behind += seconds - even
    furthest = max(furthest, behind)
  }

  furthest
}
