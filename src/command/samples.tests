// Timings that the tests of several subjects use.
import ../drawn { Several, UpTo }
import ./rows { side_rows, timing_per_boot }

pub const steady: List<F64> = [0.999, 1.0, 1.001]

// Returns the rows of four boots around `mean`. The furthest are off by the fraction `spread`.
pub fn around(name: Str, mean: F64, spread: F64) -> Text {
  timing_per_boot(name, [-1.0, -0.5, 0.5, 1.0].map(step => mean * (1.0 + step * spread)))
}

// Returns a run of `length` iterations that take 1s, except that the first `slow` take 1.5s.
pub fn cold_run(slow: Size, length: Size) -> List<F64> {
  List.filled(slow, 1.5) + List.filled(length - slow, 1.0)
}

// Returns a run for each pair of times. Its `opening` iterations take the first, and the rest the
// second.
pub fn stepped(times: [(F64, F64)], opening: Size, length: Size) -> List<List<F64>> {
  times.map(((early, late)) => List.filled_by(length, i => if i < opening { early } else { late }))
}

// Returns boots with runs of six. Of each pair of times, a boot's first run takes the first.
pub fn cold_boots(times: [(F64, F64)], run_count: Size) -> List<List<List<F64>>> {
  stepped(times, 1, run_count).map(boot => boot.map(seconds => List.filled(6, seconds)))
}

pub type Pace = UpTo<40>
pub type Paces = Several<Pace, 3>

// A boot has two runs of six iterations. Each takes `pace` times 10ms, apart from a cold first one
// that takes three times as long.
pub fn paced_rows(name: Str, paces: [Pace], is_rebuilt: Bool) -> Text {
  boots = paces.map(pace => {
    List.filled(2, [F64(3 * pace) / 100.0] + List.filled(5, F64(pace) / 100.0))
  })

  side_rows(name, if is_rebuilt { boots.map(boot => List.filled(1, boot)) } else { [boots] })
}
