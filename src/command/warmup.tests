// What's trimmed as warm-up, and what the report says about it.
import server/scenarios { CommandResult }
import ../main { refusal, run_on, with_tool }
import ./reading { also_covers, findings, gains }
import ./rows { run_per_boot, timing_per_boot }
import ./samples { cold_run, steady }

test "a useless patch is equivalent when one side's runs are short" with scenarios {
  before = run_per_boot("fork", List.filled(6, cold_run(1, 4)))
  after = run_per_boot("fork", List.filled(6, cold_run(1, 5)))
  with_tool(() => {
    expect run_on(before, after) == CommandResult {
      stdout: """
        benchmark  verdict     speed ratio  95% interval
        fork       equivalent       1.0000  1.0000 to 1.0000

        A ratio above 1 is faster. Equivalent means an interval within 0.9804 to 1.0200.

        fork
          Mean time: 1.000s before, 1.000s after.
          Warm-up iterations trimmed: 6 before, 6 after.
          level      before  variation  after  variation  gain
          build           1          -      1          -     -
          boot            6      0.00%      6      0.00%     -
          run             6          -      6          -     -
          iteration      18      0.00%     24      0.00%     -
          Only one build on each side: the interval leaves out how much a rebuild would differ.
          Run lengths differ: the interval also covers iterations 2 to 4 alone, with ratio 1.0000.
          The timings don't vary, so no level needs more machine time.

        Variation is the standard deviation that a level adds by itself, or - if it wasn't repeated.
        Gain is how much narrower the interval would be if as much time again went to that level.
        A build is taken to cost 10m, a boot 1m, and starting a run 1s.

        """,
    }
  })
}

test "a useless patch is equivalent when long runs are added to short ones" with scenarios {
  planned = List.filled(19, cold_run(1, 8))
  before = run_per_boot("fork", List.filled(20, cold_run(1, 3)) + planned)
  after = run_per_boot("fork", List.filled(3, cold_run(1, 3)) + planned)
  with_tool(() => {
    expect findings(run_on(before, after)) == [
      "fork equivalent 1.0000 1.0000 to 1.0000",
      "Warm-up iterations trimmed: 39 before, 22 after.",
      also_covers("2 to 3"),
    ]
  })
}

test "a real change is found when short and long runs are mixed" with scenarios {
  before = run_per_boot("mmap", [
    [1.5, 1.0, 1.0],
    [1.515, 1.01, 1.01],
    [1.485] + List.filled(7, 0.99),
    [1.5] + List.filled(7, 1.0),
  ])
  after = run_per_boot("mmap", [
    [1.56, 1.04, 1.04],
    [1.545, 1.03, 1.03],
    [1.575] + List.filled(7, 1.05),
    [1.56] + List.filled(7, 1.04),
  ])
  with_tool(() => {
    expect findings(run_on(before, after))
      == ["mmap slower 0.9615 0.9443 to 0.9791", "Warm-up iterations trimmed: 4 before, 4 after."]
  })
}

test "the usual warm-up is the lower of two middle values" with scenarios {
  before = run_per_boot("exec", List.filled_by(4, slow => cold_run(slow, 8)) + [cold_run(1, 4)])
  after = run_per_boot("exec", [cold_run(0, 8), cold_run(0, 8), cold_run(0, 3)])
  with_tool(() => {
    expect findings(run_on(before, after)) == [
      "exec undecided 1.0000 0.9033 to 1.4641",
      "Warm-up iterations trimmed: 7 before, 1 after.",
      also_covers("2 to 3", "1.1500"),
    ]
  })
}

test "a short run loses the larger side's warm-up, even half of it, with no warning"
    with scenarios {
  before = run_per_boot("exec", List.filled(3, cold_run(0, 8)) + [cold_run(0, 4)])
  after = run_per_boot("exec", [cold_run(2, 8), cold_run(2, 3), cold_run(2, 4)])
  with_tool(() => {
    expect findings(run_on(before, after)) == [
      "exec equivalent 1.0000 1.0000 to 1.0000",
      "Warm-up iterations trimmed: 2 before, 6 after.",
      also_covers("3 to 3"),
    ]
  })
}

test "runs that are slow for all of their first half bring a warning" with scenarios {
  before = run_per_boot("exec", [cold_run(3, 6), cold_run(2, 6)])
  after = run_per_boot("exec", [cold_run(4, 8), cold_run(0, 8)])
  with_tool(() => {
    expect findings(run_on(before, after)) == [
      "exec undecided 1.0000 0.1911 to 4.6660",
      "Warm-up iterations trimmed: 5 before, 4 after.",
      "2 runs still looked slow halfway, and may need longer to warm up.",
      also_covers("3 to 6", "0.9444"),
    ]
  })
}

test "a run that the usual warm-up would use up is refused" with scenarios {
  with_tool(() => {
    expect run_on(
      timing_per_boot("pipe", [1.5, 1.5]),
      run_per_boot("pipe", List.filled(2, cold_run(1, 6))),
    )
      == refusal(
        "the usual warm-up of 1 iteration leaves nothing of a run of pipe, "
          + "which has 1 iteration: remove such runs, or give --warmup"
      )
    expect run_on(run_per_boot("pipe", [cold_run(3, 8)]), run_per_boot("pipe", [cold_run(2, 2)]))
      == refusal(
        "the usual warm-up of 3 iterations leaves nothing of a run of pipe, "
          + "which has 2 iterations: remove such runs, or give --warmup"
      )
  })
}

test "--warmup takes the place of the usual warm-up" with scenarios {
  after = run_per_boot("pipe", [cold_run(1, 6), [1.65] + List.filled(5, 1.1)])
  with_tool(() => {
    result = run_on(timing_per_boot("pipe", [1.5, 1.65]), after, "--warmup 0")
    expect gains(result) == "- 82% - 30%"
    expect findings(result) == [
      "pipe undecided 1.3846 0.4249 to 3.2580",
      "Warm-up iterations trimmed: 0 before, 0 after.",
      also_covers("1 to 1"),
    ]
  })
}

test "a benchmark with only short runs isn't trimmed, whatever the others lose" with scenarios {
  rows = run_per_boot("exec", List.filled(2, cold_run(2, 8)))
    + run_per_boot("fork", [[1.5, 1.0, 1.0], [1.65, 1.1, 1.1]])
  with_tool(() => {
    expect findings(run_on(rows, rows)) == [
      "exec equivalent 1.0000 1.0000 to 1.0000",
      "fork undecided 1.0000 0.4249 to 2.3530",
      "Warm-up iterations trimmed: 4 before, 4 after.",
      "Warm-up iterations trimmed: 0 before, 0 after.",
    ]
  })
}

test "a benchmark that only one file has isn't refused for a short run" with scenarios {
  with_tool(() => {
    expect findings(
      run_on(run_per_boot("gone", [cold_run(1, 6), [1.5]]), timing_per_boot("new", steady))
    ) == ["gone undecided - -", "new undecided - -"]
  })
}
