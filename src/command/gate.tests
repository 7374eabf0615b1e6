// The gate's answer for the whole patch, and which benchmarks it plans for.
import server/scenarios
import ../main { next_round, refusal, run_on, with_tool }
import ./reading { opening }
import ./rows { run_per_boot, timing_per_boot }
import ./samples { around, steady }

test "a patch passes if every benchmark is cleared, even an undecided one" with scenarios {
  before = around("exec", 0.98044, 0.0) + around("fork", 1.02, 0.009)
  after = around("exec", 1.0, 0.0) + around("fork", 1.0, 0.009)
  with_tool(() => {
    result = run_on(before, after, "--gate")
    expect result.exit_code == 0
    expect opening(result) == """
      Patch: pass
        The 95% confidence covers 2 benchmarks and 1 look together.

      benchmark  verdict     speed ratio  95% joint interval
      exec       equivalent       0.9804  0.9804 to 0.9805
      fork       undecided        1.0200  0.9955 to 1.0451
      """
  })
}

test "a patch fails if a benchmark is regressed, whatever the others gain" with scenarios {
  before = around("pipe", 0.98024, 0.0)
    + around("exec", 1.0, 0.002)
    + around("fork", 1.5, 0.002)
    + around("mmap", 0.98034, 0.0)
  after = around("exec", 1.1, 0.002)
    + around("fork", 1.0, 0.002)
    + around("mmap", 1.0, 0.0)
    + around("pipe", 1.0, 0.0)
  with_tool(() => {
    result = run_on(before, after, "--gate")
    expect result.exit_code == 1
    expect opening(result) == """
      Patch: fail
        Regressed: exec, pipe
        Open: mmap
        The 95% confidence covers 4 benchmarks and 1 look together.

      benchmark  verdict  speed ratio  95% joint interval
      exec       slower        0.9091  0.9027 to 0.9155
      fork       faster        1.5000  1.4895 to 1.5105
      mmap       slower        0.9803  0.9803 to 0.9804
      pipe       slower        0.9802  0.9802 to 0.9803
      """
  })
}

test "a benchmark with no interval has its share, and leaves the patch open" with scenarios {
  before = around("exec", 1.1, 0.002)
    + timing_per_boot("fork", [1.0, 1.0])
    + run_per_boot("mmap", [[2.0, 2.0, 2.0]])
  after = around("exec", 1.0, 0.002)
    + run_per_boot("mmap", [[1.0, 1.0, 1.0]])
    + timing_per_boot("pipe", [1.0, 1.0])
  with_tool(() => {
    result = run_on(before, after, "--gate --confidence 90 --tolerance 5")
    expect result.exit_code == 4
    expect opening(result) == """
      Patch: open
        Open: fork, mmap, pipe
        The 90% confidence covers 4 benchmarks and 1 look together.

      benchmark  verdict    speed ratio  90% joint interval
      exec       faster          1.1000  1.0940 to 1.1060
      fork       undecided            -  -
      mmap       undecided       2.0000  -
      pipe       undecided            -  -
      """
  })
}

test "many looks take the intervals above 99.9%" with scenarios {
  before = timing_per_boot("exec", [0.99, 1.01]) + around("fork", 1.1, 0.002)
  after = timing_per_boot("exec", [1.485, 1.515]) + around("fork", 1.0, 0.002)
  with_tool(() => {
    result = run_on(before, after, "--gate --looks 50")
    expect result.exit_code == 4
    expect opening(result) == """
      Patch: open
        Open: exec
        The 95% confidence covers 2 benchmarks and 50 looks together.

      benchmark  verdict    speed ratio  95% joint interval
      exec       undecided       0.6667  0.0000 to inf
      fork       faster          1.1000  1.0770 to 1.1235
      """
    expect result.stdout.contains("boot            4      0.18%      4      0.18%   74%\n")
  })
}

// 5% shared among 2 benchmarks and 5 looks is 0.5%.
test "below its heading, a gated report is the plain one at the shared confidence" with scenarios {
  before =
    around("exec", 1.03, 0.01) + run_per_boot("fork", [[1.0, 1.1], [1.02, 1.1], [1.01, 1.13]])
  after = around("exec", 1.0, 0.01) + around("fork", 1.0, 0.01)
  with_tool(() => {
    gated = run_on(before, after, "--gate --looks 5").stdout.cut_text("95% joint interval\n").1
    plain = run_on(before, after, "--confidence 99.5").stdout.cut_text("99.5% interval\n").1
    expect gated is not none and gated == plain
  })
}

test "the gate spells a name as the summary does" with scenarios {
  rows = timing_per_boot("\"a\u{1b}b\u{200e}c\nd\"", [1.0])
  with_tool(() => {
    expect opening(run_on(rows, rows, "--gate --confidence 99.9")) == """
      Patch: open
        Open: a\u{fffd}bc\u{fffd}d
        The 99.9% confidence covers 1 benchmark and 1 look together.

      benchmark  verdict    speed ratio  99.9% joint interval
      a\u{fffd}bc\u{fffd}d     undecided       1.0000  -
      """
  })
}

test "bad input comes before a patch's failure" with scenarios {
  before = run_per_boot("exec", List.filled(2, [1.0, 1.0])) + timing_per_boot("fork", steady)
  after = run_per_boot("exec", List.filled(2, [2.0, 2.0])) + timing_per_boot("fork", steady)
  with_tool(() => {
    expect run_on(before, after, "--gate").exit_code == 1
    expect run_on(before, after, "--gate --warmup 1")
      == refusal("--warmup leaves nothing of a run of fork, which has 1 iteration")
    expect run_on("", "", "--gate") == refusal("before.csv: there are no timings")
  })
}

test "the gate plans for an open benchmark that's slower, and not a cleared one that's undecided"
    with scenarios {
  before = around("exec", 1.0, 0.003) + around("fork", 1.02, 0.009)
  after = around("exec", 1.02, 0.003) + around("fork", 1.0, 0.009)
  options = "--gate --looks 2 --budget 30m"
  with_tool(() => {
    result = run_on(before, after, options)
    expect result.exit_code == 4
    expect opening(result) == """
      Patch: open
        Open: exec
        The 95% confidence covers 2 benchmarks and 2 looks together.

      benchmark  verdict    speed ratio  95% joint interval
      exec       slower          0.9804  0.9702 to 0.9907
      fork       undecided       1.0200  0.9885 to 1.0525
      """
    expect next_round(before, after, options) == """
        On each side, boot the same build 14 more times. In every boot, do:
        benchmark  runs  iterations per run  of which warm-up
        exec          1                   1                 0
        That takes 28m57s of the 30m budget. Add the new rows to the same files.

      """
  })
}

// The higher the confidence, the more a few further builds are worth, and the less their boots are.
test "the gate's plan is worked out at the shared confidence" with scenarios {
  rows = timing_per_boot("f", [0.9, 1.1], "a") + timing_per_boot("f", [1.1, 0.91], "b")
  with_tool(() => {
    gated = next_round(rows, rows, "--gate --looks 50 --budget 112m")
    expect gated == next_round(rows, rows, "--confidence 99.9 --budget 112m")
    expect gated != next_round(rows, rows, "--budget 112m")
  })
}

test "the gate says why no round is needed" with scenarios {
  rows = timing_per_boot("exec", steady)
  noisy = timing_per_boot("fork", [0.9, 1.1])
  options = "--gate --budget {each(0s, 1h)}"
  none_open = "  None is needed: no benchmark that both sides have is open.\n"
  with_tool(() => {
    expect next_round(rows + noisy, around("exec", 1.1, 0.002) + noisy, options)
      == "  None is needed: the patch fails.\n"
    expect next_round(rows, rows, options) == none_open
    expect next_round(rows + noisy, rows, options) == none_open
    expect run_on(rows + noisy, rows, options).exit_code == 4
  })
}
