// Leaving out a boot that was disturbed.
import server/scenarios { CommandResult }
import ../drawn { Several }
import ../main { next_round, refusal, run_on, with_tool }
import ./reading { findings, opening }
import ./rows { boot_rows, run_per_boot, timing_per_boot }
import ./samples { Pace, Paces, paced_rows, steady }

test "a disturbed boot can be skipped" with scenarios {
  before = timing_per_boot("fork", [1.101, 1.104, 1.097])
  after = timing_per_boot("fork", [1.002, 0.999, 1.41, 1.004])
  with_tool(() => {
    expect run_on(before, after, "--skip-after 1/3") == CommandResult {
      stdout: """
        benchmark  verdict  speed ratio  95% interval
        fork       faster        1.0988  1.0878 to 1.1100

        A ratio above 1 is faster. Equivalent means an interval within 0.9804 to 1.0200.
        Boots skipped after: 1/3

        fork
          Mean time: 1.101s before, 1.002s after.
          Warm-up iterations trimmed: 0 before, 0 after.
          level      before  variation  after  variation  gain
          build           1          -      1          -     -
          boot            3      0.32%      3      0.25%   58%
          run             3          -      3          -     -
          iteration       3          -      3          -     -
          Only one build on each side: the interval leaves out how much a rebuild would differ.
          More machine time is best spent on boots.

        Variation is the standard deviation that a level adds by itself, or - if it wasn't repeated.
        Gain is how much narrower the interval would be if as much time again went to that level.
        A build is taken to cost 10m, a boot 1m, and starting a run 1s.

        """,
    }
  })
}

test "skipped boots are listed once each, in the order that they were first given" with scenarios {
  before = timing_per_boot("exec", [2.003, 2.61, 1.998, 2.9, 2.001])
    + timing_per_boot("pipe", [0.5012, 0.72, 0.4995, 0.66, 0.5004])
  after = timing_per_boot("exec", [2.7, 2.004, 2.001, 1.999])
    + timing_per_boot("pipe", [0.81, 0.5311, 0.5298, 0.5305])
  options = "--skip-after 1/1 --skip-before 1/4 --skip-before 1/2 --skip-before 1/4"
  with_tool(() => {
    expect run_on(before, after, options).stdout.cut_text("\n\nexec\n").0 == """
      benchmark  verdict     speed ratio  95% interval
      exec       equivalent       0.9997  0.9952 to 1.0041
      pipe       slower           0.9433  0.9383 to 0.9482

      A ratio above 1 is faster. Equivalent means an interval within 0.9804 to 1.0200.
      Boots skipped before: 1/4, 1/2
      Boots skipped after: 1/1
      """
  })
}

test "a name that isn't of a boot on its own side is refused" with scenarios {
  before = timing_per_boot("fork", [1.101, 1.104, 1.097])
  with_tool(() => {
    expect run_on(before, timing_per_boot("fork", [1.002, 0.999, 1.41, 1.004]), "--skip-before 1/4")
      == refusal(`before.csv: can't skip "1/4": no row has that build and boot`)
    expect run_on(
      before,
      "fork,1,monday,1,1,1.002\nfork,1,tuesday,1,1,1.41\n",
      "--skip-after tuesday",
    ) == refusal(`after.csv: can't skip "tuesday": expected BUILD/BOOT`)
  })
}

test "a repeated row is refused even in a skipped boot" with scenarios {
  rows = timing_per_boot("exec", steady)
  with_tool(() => {
    expect run_on(rows, rows + boot_rows("exec", "1", "3", [[1.4]]), "--skip-after 1/3")
      == refusal("after.csv: line 5: the same labels as line 4")
  })
}

test "a skipped boot's name can't write to the terminal" with scenarios {
  rows = timing_per_boot("f", steady, "a\u{1b}b")
  with_tool(() => {
    expect run_on(rows, rows, "--skip-before a\u{1b}b/1").stdout
      .contains("\nBoots skipped before: a\u{fffd}b/1\n\n")
    expect run_on(rows, rows, "--skip-before a\u{1b}b/9")
      == refusal(`before.csv: can't skip "a\x1bb/9": no row has that build and boot`)
  })
}

test "a build that's left with no boot isn't counted" with scenarios {
  before = timing_per_boot("mmap", [1.201, 1.204, 1.198])
  after = timing_per_boot("mmap", [1.9], "for-next/core")
    + timing_per_boot("mmap", [1.203, 1.199, 1.206], "for-next/mm")
  with_tool(() => {
    result = run_on(before, after, "--skip-after for-next/core/1")
    expect findings(result)[0] == "mmap equivalent 0.9986 0.9891 to 1.0082"
    expect result.stdout.contains("1.0200.\nBoots skipped after: for-next/core/1\n\n")
    expect result.stdout.contains("build           1          -      1          -     -\n")
  })
}

test "a side that's skipped down to one boot gets no verdict" with scenarios {
  with_tool(() => {
    result =
      run_on(timing_per_boot("f", [2.0, 2.0]), timing_per_boot("f", steady), "--skip-before 1/1")
    expect findings(result)[0] == "f undecided 2.0000 -"
  })
}

test "a skipped boot's short run isn't refused, and doesn't make the sides uneven" with scenarios {
  warming: List<F64> = [3.0, 2.0]
  before = run_per_boot("open", [1.002, 1.005, 1.001].map(later => warming + List.filled(4, later)))
  settled = [1.004, 1.001, 1.006].map(later => warming + List.filled(4, later))
  after = run_per_boot("open", [warming] + settled)
  with_tool(() => {
    expect findings(run_on(before, after, "--skip-after 1/1")) == [
      "open equivalent 0.9990 0.9909 to 1.0072",
      "Warm-up iterations trimmed: 6 before, 6 after.",
    ]
  })
}

test "a skipped boot doesn't count in a plan's prices" with scenarios {
  before = timing_per_boot("mmap", [10.1, 10.4, 9.8])
  after = timing_per_boot("mmap", [10.3, 9.9, 10.2, 95.0])
  with_tool(() => {
    expect next_round(before, after, "--skip-after 1/4 --budget 1h") == """
        On each side, boot the same build 25 more times. In every boot, do:
        benchmark  runs  iterations per run  of which warm-up
        mmap          1                   1                 0
        That takes 59m16s of the 1h budget. Add the new rows to the same files.

      """
  })
}

test "the gate goes by the boots that are left" with scenarios {
  before = timing_per_boot("exec", [2.003, 1.998, 2.001])
    + timing_per_boot("pipe", [0.5012, 0.4995, 0.5004])
  after = timing_per_boot("exec", [2.004, 2.7, 2.001, 1.999])
    + timing_per_boot("pipe", [0.5311, 0.81, 0.5298, 0.5305])
  with_tool(() => {
    result = run_on(before, after, "--skip-after 1/2 --gate --budget 1h")
    expect result.exit_code == 1
    expect result.stdout.cut_text("\n\nexec\n").0 == """
      Patch: fail
        Regressed: pipe
        The 95% confidence covers 2 benchmarks and 1 look together.

      benchmark  verdict     speed ratio  95% joint interval
      exec       equivalent       0.9997  0.9933 to 1.0061
      pipe       slower           0.9433  0.9362 to 0.9504

      A ratio above 1 is faster. Equivalent means an interval within 0.9804 to 1.0200.
      Boots skipped after: 1/2
      """
    expect result.stdout.ends_with("None is needed: the patch fails.\n")
  })
}

test "skipping all of a benchmark's boots can't get a patch through the gate" with scenarios {
  (old_rows, options, lacking) = each(
    ("fork,x,1,1,1,1\n", "--skip-before x/1", "before"),
    ("fork,x,1,1,1,1\n", "--skip-after x/1", "after"),
    ("fork,x,1,1,1,1\n", "--skip-before x/1 --skip-after x/1", "before or after"),
    ("", "--skip-after x/1", "before or after"),
  )
  cleared = timing_per_boot("exec", steady)
  with_tool(() => {
    result =
      run_on(cleared + old_rows, cleared + "fork,x,1,1,1,2\n", "{options} --gate --budget 1h")
    expect result.exit_code == 4
    expect opening(result) == """
      Patch: open
        Open: fork
        The 95% confidence covers 2 benchmarks and 1 look together.

      benchmark  verdict     speed ratio  95% joint interval
      exec       equivalent       1.0000  0.9949 to 1.0051
      fork       undecided             -  -
      """
    expect result.stdout.contains("\nfork\n  There are no timings {lacking} the patch.\n\n")
    expect result.stdout.ends_with("no benchmark that both sides have is open.\n")
  })
}

test "skipping every boot leaves the patch open" with scenarios {
  rows = timing_per_boot("f", [1.0])
  with_tool(() => {
    expect run_on(rows, rows, "--skip-before 1/1 --skip-after 1/1 --gate").exit_code == 4
  })
}

type DisturbedRun = Several<Pace, 12>

// The disturbed boot is one of several in its build before the patch, and the only one after it.
test "whatever a skipped boot holds, the report is the one without its rows" (
  suite: Several<(Paces, Paces, Several<DisturbedRun, 3>), 3>,
  is_rebuilt: Bool,
  is_gated: Bool,
) with scenarios {
  var before = "", after = "", old_backup = "", new_backup = ""
  for index, (old_paces, new_paces, disturbed) in suite {
    before += paced_rows("b{index}", old_paces, is_rebuilt)
    after += paced_rows("b{index}", new_paces, is_rebuilt)
    backup = disturbed.map(run => run.map(seconds => F64(seconds)))
    old_backup += boot_rows("b{index}", "1", "backup", backup)
    new_backup += boot_rows("b{index}", "x", "backup", backup)
  }

  options = "--budget 2h --resamples 100 {if is_gated { "--gate" } else { "" }}"
  skips = "--skip-before 1/backup --skip-after x/backup"
  lists = "Boots skipped before: 1/backup\nBoots skipped after: x/backup\n"
  with_tool(() => {
    without = run_on(before, after, options)
    expect without.stderr == ""
    expect run_on(old_backup + before, after + new_backup, "{skips} {options}") == CommandResult {
      ..without,
      stdout: without.stdout.replace("1.0200.\n", "1.0200.\n{lists}"),
    }
  })
}
