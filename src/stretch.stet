// The shared stretch: the same positions in every run of both sides. However runs change pace as
// they go, the sides are alike there.
import ./timings { Boot, Build, Run, Side }

// Positions in a run, counted from 1 before trimming. It includes both ends.
pub data Stretch { first: Size, last: Size } where 1 <= first <= last

pub fn shared(before: Side, after: Side, warmup: Size) -> Stretch {
  claim result.is_shared(before, after, warmup)

  last = min(before.shortest_length(), after.shortest_length())
  Stretch { first: min(warmup + 1, last), last }
}

// Whether it ends with the shortest run, and has all that follows the warm-up, or else its end.
pub spec fn Stretch.is_shared(self, before: Side, after: Side, warmup: Int) -> Bool {
  before.reaches(@last)
    and after.reaches(@last)
    and not (before.reaches(@last + 1) and after.reaches(@last + 1))
    and @first == if warmup < @last { warmup + 1 } else { @last }
}

// Returns the side with just this stretch of each run.
pub fn Stretch.cut(self, side: Side) -> Side {
  proved require side.reaches(@last)
  claim @is_cut(result, side)

  builds = side.builds.map(build => Build {
    boots: build.boots.map(boot => Boot {
      runs: boot.runs.map(run => Run { iterations: copy run.iterations[@first - 1..@last] }),
    }),
  })

  Side { builds }
}

// Every build, boot and run stays, and each run keeps just the timings at these positions.
spec fn Stretch.is_cut(self, kept: Side, side: Side) -> Bool {
  kept.builds.size == side.builds.size and every i, build in side.builds {
    boots = kept.builds[i].boots
    boots.size == build.boots.size and every j, boot in build.boots {
      boots[j].runs.size == boot.runs.size and every k, run in boot.runs {
        @last <= run.iterations.size
          and identical(boots[j].runs[k].iterations[..], run.iterations[@first - 1..@last])
      }
    }
  }
}
