// The verdicts, and the table of levels with its advice.
import server/scenarios
import ../main { run_on, with_tool }
import ./reading { findings }
import ./rows { run_per_boot, timing_per_boot }
import ./samples { steady }

test "every benchmark of either file is called" with scenarios {
  before = ["exec", "fork", "gone", "mmap", "once", "pipe"]
    .map(name => timing_per_boot(name, steady))
    .join("")
  after = timing_per_boot("pipe", [0.9, 1.0, 1.1])
    + timing_per_boot("exec", [1.249, 1.25, 1.251])
    + timing_per_boot("fork", [0.499, 0.5, 0.501])
    + timing_per_boot("mmap", steady)
    + timing_per_boot("new", steady)
    + timing_per_boot("once", [0.5])
  with_tool(() => {
    result = run_on(before, after)
    expect (result.exit_code, result.stderr) == (0, "")
    expect result.stdout.lines()[..10].join("\n") == """
      benchmark  verdict     speed ratio  95% interval
      exec       slower           0.8000  0.7974 to 0.8026
      fork       faster           2.0000  1.9889 to 2.0112
      gone       undecided             -  -
      mmap       equivalent       1.0000  0.9964 to 1.0036
      new        undecided             -  -
      once       undecided        2.0000  -
      pipe       undecided        1.0000  0.7800 to 1.2821

      A ratio above 1 is faster. Equivalent means an interval within 0.9804 to 1.0200.
      """
    expect result.stdout.contains("gone\n  There are no timings after the patch.\n")
    expect result.stdout.contains("new\n  There are no timings before the patch.\n")
    expect result.stdout.contains("Only one boot after: there's no verdict without a second.")
    expect result.stdout.contains("Only one build on each side")
  })
}

test "rounding can put a change of just the tolerance outside it" with scenarios {
  (quick, slow) = (timing_per_boot("f", [1.0, 1.0]), timing_per_boot("f", [1.02, 1.02]))
  with_tool(() => {
    expect findings(run_on(quick, slow))[0] == "f slower 0.9804 0.9803 to 0.9804"
    expect findings(run_on(slow, quick))[0] == "f equivalent 1.0200 1.0200 to 1.0200"
  })
}

test "each level is shown with its variation and its gain" with scenarios {
  after = "f,a,1,1,1,99\nf,a,1,1,2,101\nf,b,1,1,1,104\nf,b,1,1,2,106\n"
  with_tool(() => {
    expect run_on(timing_per_boot("f", steady), after).stdout.contains("""
        level      before  variation  after  variation  gain
        build           1          -      2      3.31%   82%
        boot            3      0.10%      2          -    3%
        run             3          -      2          -     -
        iteration       3          -      4      1.38%    3%
        Only one build before: the interval leaves out how much a rebuild would differ.
        Run lengths differ: the interval also covers iterations 1 to 1 alone, with ratio 0.0099.
        More machine time is best spent on builds.
      """)
  })
}

test "the advice is boots when only the side with few of them has boots that differ"
    with scenarios {
  before = run_per_boot("fork", List.filled_by(100, boot => {
    List.filled_by(4, at => if (at + (boot + 1) / 2) % 2 == 0 { 1.06 } else { 0.94 })
  }))

  after = run_per_boot("fork", [1.03, 0.97, 1.03, 0.97].map(seconds => List.filled(4, seconds)))
  with_tool(() => {
    expect run_on(before, after).stdout.contains("""
        level      before  variation  after  variation  gain
        build           1          -      1          -     -
        boot          100      0.00%      4      3.46%   47%
        run           100          -      4          -     -
        iteration     400      6.93%     16      0.00%    1%
        Only one build on each side: the interval leaves out how much a rebuild would differ.
        More machine time is best spent on boots.
      """)
  })
}

test "a mean that rounds up to a second is given in seconds" with scenarios {
  rows = timing_per_boot("stat", [0.9999999, 0.9999999])
  with_tool(() => {
    expect run_on(rows, rows).stdout.contains("Mean time: 1.000s before, 1.000s after.")
  })
}

test "a benchmark's name can't write to the terminal" with scenarios {
  rows = timing_per_boot("\u{1b}[2Jf", steady)
  with_tool(() => { expect not run_on(rows, rows).stdout.contains("\u{1b}") })
}
