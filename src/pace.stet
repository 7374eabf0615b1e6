// Works out how long a side's runs take, for a run of any length.
import ./timings { Side, mean_of }

// A run takes at most `cold_start` seconds, and `iteration` more for each of its iterations.
pub data Pace { iteration: F64, cold_start: F64 }

// `steady` is `side` without its warm-up. A planned run may be longer or shorter than the ones that
// were timed. It's taken to follow their course, and then to go on as they ended.
pub fn of(side: Side, steady: Side) -> Pace {
  claim not (result.iteration < steady.mean())

  times = course(side)
  ending = times.last() else panic("a run has iterations")

  // The last iteration may have been quick by chance, even on a machine that throttles.
  later_half = steady.mean_of_runs(run => {
    mean_of(run.iterations[run.iterations.size / 2..], seconds => seconds)
  })

  iteration = max(steady.mean(), max(later_half, ending))
  Pace { iteration, cold_start: furthest_behind(times, iteration) }
}

// Returns the mean time of the runs' first iterations, of their second ones, and so on.
fn course(side: Side) -> List<F64> {
  mean_course(side.builds, build => mean_course(build.boots, boot => {
    mean_course(boot.runs, run => run.iterations.map(seconds => F64(seconds)))
  }))
}

// Each mean is over the units that got that far, and weighs them equally.
fn mean_course<T>(units: [T], course_of: fn(T) -> List<F64>) -> List<F64> {
  var totals = List<F64>(), counts = List<Int>()
  for unit in units {
    for at, seconds in course_of(unit) {
      if at == totals.size {
        totals.push(0.0)
        counts.push(0)
      }

      totals[at] += seconds
      counts[at] += 1
    }
  }

  for at, count in counts { totals[at] /= F64(count) }
  totals
}

// Returns the most that a run with these times ever falls behind one that keeps an even pace.
fn furthest_behind(times: [F64], even: F64) -> F64 {
  var behind = 0.0, furthest = 0.0
  for seconds in times {
    behind += seconds - even
    furthest = max(furthest, behind)
  }

  furthest
}
