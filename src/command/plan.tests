// The next round: when there's a plan, what shape it has and what it costs.
import time
import server/scenarios
import ../drawn { Several }
import ../main { next_round, run_on, with_tool }
import ./reading { findings, gains, numbers_in }
import ./rows { build_rows, run_per_boot, side_rows, timing_per_boot }
import ./samples { Paces, cold_boots, cold_run, paced_rows, steady, stepped }

// A boot on each side takes 2 * 60s, and its one run 2 * 1s + 3s + 4s.
test "a budget brings a plan" with scenarios {
  with_tool(() => {
    expect next_round(timing_per_boot("f", [3.0]), timing_per_boot("f", [4.0]), "--budget 10m")
      == """
          On each side, boot the same build 4 more times. In every boot, do:
          benchmark  runs  iterations per run  of which warm-up
          f             1                   1                 0
          That takes 8m36s of the 10m budget. Add the new rows to the same files.

        """
    expect not run_on(timing_per_boot("f", [3.0]), timing_per_boot("f", [4.0])).stdout
      .contains("Next round")
  })
}

test "results with several builds get new builds" with scenarios {
  rows = "f,a,1,1,1,1\nf,b,1,1,1,2\n"
  with_tool(() => {
    expect next_round(rows, rows, "--budget 1h").contains("make 2 new builds, with 1 boot of each.")
  })
}

test "new builds are priced at the costs that were given" with scenarios {
  files = [[9.7, 10.0, 10.3], [10.4, 9.8, 10.1]].map(means => {
    builds =
      means.map(mean => [0.999, 1.001].map(pace => List.filled(1, List.filled(2, pace * mean))))
    side_rows("link", builds)
  })

  options = "--budget 1h --build-cost 5m --boot-cost 30s --run-cost 2s"
  with_tool(() => {
    expect findings(run_on(files[0], files[1], options))[0]
      == "link undecided 0.9901 0.8915 to 1.0996"
    expect next_round(files[0], files[1], options) == """
        On each side, make 5 new builds, with 1 boot of each. In every boot, do:
        benchmark  runs  iterations per run  of which warm-up
        link          1                   2                 0
        That takes 58m41s of the 1h budget. Add the new rows to the same files.

      """
  })
}

test "there's no plan if all that fits is a second build for a side with many boots"
    with scenarios {
  before = timing_per_boot("pipe", [0.96, 1.0, 1.04, 0.97, 1.03, 1.0, 0.98, 1.02])
  builds: List<List<List<List<F64>>>> =
    [0.98, 1.0, 1.03, 0.99, 1.01, 1.02].map(first => [[[first]], [[first + 0.002]]])
  after = side_rows("pipe", builds)
  with_tool(() => {
    expect findings(run_on(before, after))[0] == "pipe undecided 0.9940 0.9637 to 1.0254"
    expect next_round(before, after, "--budget 25m")
      == "  Nothing that fits the budget would narrow the intervals.\n"
  })
}

test "the report says why there's no plan" with scenarios {
  once = timing_per_boot("f", [0.25])
  with_tool(() => {
    expect next_round(once, once, "--budget 2m").contains("the smallest round needs 2m3s.")
    expect next_round(once, once, "--budget 122.5s").contains("takes 2m2.5s of the 2m2.5s budget")
    expect next_round(once, once, "--budget 1h --boot-cost 8760h").contains("more than a year")
    expect next_round(timing_per_boot("f", steady), timing_per_boot("f", steady), "--budget 1h")
      .contains("None is needed")
  })
}

test "the usual shape takes the larger of two middle values" with scenarios {
  lengths: List<List<Int>> = [[2, 4], [2, 4], [2, 2, 4], [2, 4, 4]]
  files = [[4.85, 5.0, 5.155, 5.06], [5.1, 4.9, 5.015, 4.95]].map(paces => {
    timings = List.filled_by(4, boot => lengths[boot].map(size => List.filled(size, paces[boot])))
    build_rows("exec", timings)
  })

  with_tool(() => {
    expect next_round(files[0], files[1], "--budget 1h") == """
        On each side, boot the same build 14 more times. In every boot, do:
        benchmark  runs  iterations per run  of which warm-up
        exec          3                   4                 0
        That takes 57m26s of the 1h budget. Add the new rows to the same files.

      """
  })
}

test "a plan doesn't lengthen the runs when one side has more boots" with scenarios {
  timed: List<List<F64>> = [
    [9.0, 11.0, 10.0, 9.0, 11.0, 10.0],
    [11.0, 9.0, 10.0, 11.0, 9.0, 10.0],
    [10.0, 10.0, 9.0, 11.0, 10.0, 10.0],
  ]
  options = "--budget 7m --run-cost 1m"
  with_tool(() => {
    expect next_round(run_per_boot("read", timed), run_per_boot("read", timed[..2]), options) == """
        On each side, boot the same build 1 more time. In every boot, do:
        benchmark  runs  iterations per run  of which warm-up
        read          1                   6                 0
        That takes 6m1s of the 7m budget. Add the new rows to the same files.

      """
  })
}

test "a plan doesn't shorten the runs when one side has more boots" with scenarios {
  before = run_per_boot("read", [9.75, 10.0, 10.25].map(seconds => List.filled(4, seconds)))
  after = run_per_boot("read", [9.75, 10.25].map(seconds => List.filled(4, seconds)))
  with_tool(() => {
    expect gains(run_on(before, after)) == "- 81% - 0%"
    expect next_round(before, after, "--budget 30m") == """
        On each side, boot the same build 8 more times. In every boot, do:
        benchmark  runs  iterations per run  of which warm-up
        read          1                   4                 0
        That takes 26m56s of the 30m budget. Add the new rows to the same files.

      """
  })
}

test "the gate's plan doesn't lengthen the runs, however cheap their iterations are"
    with scenarios {
  files = [[0.0097, 0.01031], [0.0098, 0.0103]].map(paces => {
    run_per_boot("pipe", List.filled_by(4, boot => {
      List.filled_by(4, at => paces[boot / 2] * if (boot + at) % 2 == 0 { 1.02 } else { 0.98 })
    }))
  })

  with_tool(() => {
    expect next_round(files[0], files[1], "--gate --budget 30m") == """
        On each side, boot the same build 14 more times. In every boot, do:
        benchmark  runs  iterations per run  of which warm-up
        pipe          1                   4                 0
        That takes 28m30s of the 30m budget. Add the new rows to the same files.

      """
  })
}

test "the gate's plan gets longer runs only for a warm-up that doesn't fit" with scenarios {
  // The slow iterations, the timed lengths, and the planned runs, length and warm-up.
  cases: List<(Size, List<Size>, List<Int>)> = [
    (2, [6, 6, 6], [1, 6, 2]),
    (2, [4, 4, 6], [1, 8, 2]),
    (1, [3, 3, 3], [1, 6, 0]),
  ]
  (slow, lengths, planned) = each(cases)
  rows = run_per_boot("f", List.filled_by(3, boot => {
    cold_run(slow, lengths[boot]).map(seconds => seconds * F64(boot + 1))
  }))

  with_tool(() => {
    expect numbers_in(next_round(rows, rows, "--gate --budget 1h").lines()[2]) == planned
  })
}

test "the gate's plan lengthens short runs that open slowly on just one side" with scenarios {
  before = run_per_boot("mmap", [9.7, 10.0, 10.3].map(seconds => List.filled(3, seconds)))
  after = run_per_boot("mmap", stepped([(11.155, 9.7), (11.5, 10.0), (11.845, 10.3)], 1, 3))
  options = "--gate --budget 30m"
  with_tool(() => {
    expect run_on(before, after, options).exit_code == 4
    expect next_round(before, after, options) == """
        On each side, boot the same build 7 more times. In every boot, do:
        benchmark  runs  iterations per run  of which warm-up
        mmap          1                   6                 0
        That takes 28m42s of the 30m budget. Add the new rows to the same files.

      """
  })
}

test "following the gate's plan fails a patch that slows the later iterations" with scenarios {
  timed: List<F64> = [0.97, 1.0, 1.031]
  options = "--gate --looks 2 --budget 2h"
  with_tool(() => {
    before = timed.map(seconds => List.filled(20, seconds))
    after = stepped([(0.97, 1.067), (1.0, 1.1), (1.031, 1.1341)], 10, 20)
    expect next_round(run_per_boot("fork", before), run_per_boot("fork", after), options) == """
        On each side, boot the same build 43 more times. In every boot, do:
        benchmark  runs  iterations per run  of which warm-up
        fork          1                  20                 0
        That takes 1h57m33s of the 2h budget. Add the new rows to the same files.

      """

    files =
      [before, after].map(side => run_per_boot("fork", List.filled_by(46, boot => side[boot % 3])))
    expect run_on(files[0], files[1], options).exit_code == 1
  })
}

const make_times: List<(F64, F64)> = [(349.2, 291.0), (360.0, 300.0), (371.16, 309.3)]

test "the smallest round pays for all of a usual boot's runs" with scenarios {
  rows = build_rows("make", cold_boots(make_times, 10))
  with_tool(() => {
    expect next_round(rows, rows, "--budget 8h")
      == "  The budget is too small: the smallest round needs 10h14m33s.\n"
  })
}

// Most boots have just their first run. On each side, another takes 61s and 6 * 360.12s.
test "a plan with only first runs pays what first runs took" with scenarios {
  before = build_rows("make", cold_boots(make_times, 10))
  after = build_rows("make", cold_boots(make_times + make_times, 1))
  with_tool(() => {
    expect next_round(before, after, "--budget 7h") == """
        On each side, boot the same build 5 more times. In every boot, do:
        benchmark  runs  iterations per run  of which warm-up
        make          1                   6                 0
        That takes 6h10m18s of the 7h budget. Add the new rows to the same files.

      """
  })
}

type Spare = Int where 0 <= it <= 100_000

fn duration_after(line: Str, word: Str) -> Duration {
  words = line.words().list()
  at = words.find(word) else panic("expected {word}")
  time.parse_duration(words[at + 1]) else panic("expected a duration")
}

// This reads only what a maintainer would, and adds the round up without the planner's help.
test "the printed plan takes what it says, within the budget" (
  suite: Several<(Paces, Paces), 3>,
  is_rebuilt: Bool,
  spare: Spare,
) with scenarios {
  var before = "", after = ""
  for index, (old_paces, new_paces) in suite {
    before += paced_rows("b{index}", old_paces, is_rebuilt)
    after += paced_rows("b{index}", new_paces, is_rebuilt)
  }

  // The smallest round takes under five minutes.
  budget = 5m + spare * 1.5s
  options = "--budget {budget} --build-cost 70s --boot-cost 11s --run-cost 300ms --resamples 100"
  with_tool(() => {
    result = run_on(before, after, options)
    expect (result.exit_code, result.stderr) == (0, "")
    lines = result.stdout.lines()
    undecided = lines[1..=suite.size].filter(line => line.contains("undecided"))
    round = lines[1 + (lines.find("Next round") else panic("expected a last section"))..]
    if undecided.is_empty() {
      expect round[0].contains("None is needed")
      return
    }

    expect round.size == 3 + undecided.size
    (builds, boot_count) = match numbers_in(round[0])[..] {
      [count] => (0, count)
      [count, each_build] => (count, count * each_build)
      else => panic("expected builds or boots")
    }

    var seconds = F64(2 * (70 * builds + 11 * boot_count))
    for i, line in undecided {
      name = line.words().first() else panic("expected a name")
      expect round[2 + i].words().first() == name
      [run_count, iterations, 1] = numbers_in(round[2 + i])[..] else panic("expected one warm-up")
      sides = suite[name[1..].to_int() else panic("expected its number")]
      for paces in [sides.0, sides.1] {
        pace = F64(paces.sum(each => Int(each))) / F64(100 * paces.size)
        seconds += F64(boot_count * run_count) * (0.3 + F64(iterations + 2) * pace)
      }
    }

    // The quote is rounded up to a second, and each price to a nanosecond.
    quoted = duration_after(round[round.size - 1], "takes")
    expect duration_after(round[round.size - 1], "the") == budget
    expect quoted <= budget
    expect -1e-6 <= quoted.float_seconds() - seconds <= 1.01
  })
}
