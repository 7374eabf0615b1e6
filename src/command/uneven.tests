// Sides that differ in the lengths of their runs, in their warm-ups or in their runs per boot.
import server/scenarios
import ../main { run_on, with_tool }
import ./reading { also_covers, also_covers_runs, findings, gains, opening }
import ./rows { build_rows, run_per_boot, run_rows }
import ./samples { cold_boots, cold_run, stepped }

// Returns two boots of two runs. Each opens with four iterations that are 10% slow, and then these.
fn warming_boots(later: List<F64>) -> List<List<List<F64>>> {
  course = List.filled(4, 1.1) + later
  [0.9985, 1.0015].map(pace => List.filled(2, course.map(factor => pace * factor)))
}

test "a useless patch isn't faster because one side's runs are too short to lose their warm-up"
    with scenarios {
  before = run_per_boot("fork", List.filled(6, cold_run(3, 5)))
  after = run_per_boot("fork", List.filled(6, cold_run(3, 12)))
  with_tool(() => {
    expect gains(run_on(before, after)) == "- 39% - 70%"
    expect findings(run_on(before, after)) == [
      "fork undecided 1.3000 1.0000 to 1.3834",
      "Warm-up iterations trimmed: 0 before, 18 after.",
      also_covers("4 to 5"),
    ]
    expect findings(run_on(before, after, "--warmup 3")) == [
      "fork equivalent 1.0000 1.0000 to 1.0000",
      "Warm-up iterations trimmed: 18 before, 18 after.",
      also_covers("4 to 5"),
    ]
  })
}

test "a useless patch isn't slower because one side's runs throttle for longer" with scenarios {
  times = [(0.8, 1.0), (0.816, 1.02), (0.784, 0.98)]
  with_tool(() => {
    result = run_on(
      run_per_boot("exec", stepped(times, 10, 20)),
      run_per_boot("exec", stepped(times, 10, 60)),
    )
    expect gains(result) == "- 58% - 34%"
    expect findings(result) == [
      "exec undecided 0.9310 0.8678 to 1.0728",
      "Warm-up iterations trimmed: 0 before, 0 after.",
      also_covers("1 to 20"),
    ]
  })
}

test "a real change is still found when the sides are uneven" with scenarios {
  before = run_per_boot("mmap", stepped([(1.5, 1.0), (1.53, 1.02), (1.47, 0.98)], 1, 8))
  after = run_per_boot("mmap", stepped([(1.8, 1.2), (1.845, 1.23), (1.755, 1.17)], 1, 16))
  with_tool(() => {
    expect findings(run_on(before, after)) == [
      "mmap slower 0.8333 0.7696 to 0.9024",
      "Warm-up iterations trimmed: 3 before, 3 after.",
      also_covers("2 to 8", "0.8333"),
    ]
  })
}

test "a run that ends within the usual warm-up shares just its last position" with scenarios {
  times = [(1.5, 1.0), (1.53, 1.02), (1.47, 0.98)]
  with_tool(() => {
    result = run_on(
      run_per_boot("pipe", stepped(times, 6, 5)),
      run_per_boot("pipe", stepped(times, 6, 14)),
    )
    expect findings(result) == [
      "pipe undecided 1.5000 0.9321 to 1.6092",
      "Warm-up iterations trimmed: 0 before, 18 after.",
      also_covers("5 to 5"),
    ]
  })
}

test "sides with equal shares of each length get no second interval" with scenarios {
  before = run_per_boot("stat", [6, 6, 10].map(length => List.filled(length, 0.9999999)))
  after = run_per_boot("stat", [6, 6, 6, 6, 10, 10].map(length => List.filled(length, 0.9999999)))
  with_tool(() => {
    expect findings(run_on(before, after)) == [
      "stat equivalent 1.0000 1.0000 to 1.0000",
      "Warm-up iterations trimmed: 0 before, 0 after.",
    ]
  })
}

// Each side has a boot of three runs and a boot of one, and three runs of six and one of ten. But
// the run of ten is half of the mean before the patch, and a sixth of it after.
test "the same runs are uneven if they have different weights" with scenarios {
  (six, ten) = (cold_run(1, 6), cold_run(1, 10))
  before = build_rows("open", [[six, six, six], [ten]])
  after = build_rows("open", [[six, six, ten], [six]])
  with_tool(() => {
    expect findings(run_on(before, after)) == [
      "open equivalent 1.0000 1.0000 to 1.0000",
      "Warm-up iterations trimmed: 4 before, 4 after.",
      also_covers("2 to 6"),
    ]
  })
}

test "uneven sides get no interval of either kind from one boot" with scenarios {
  sides = [
    run_per_boot("fork", [cold_run(1, 6)]),
    run_per_boot("fork", List.filled(3, cold_run(1, 9))),
  ]
  first = each(0, 1)
  with_tool(() => {
    result = run_on(sides[first], sides[1 - first])
    expect findings(result)[0] == "fork undecided 1.0000 -"
    expect not result.stdout.contains("Run lengths differ")
  })
}

test "a useless patch isn't slower because one side's jitter hides its warm-up" with scenarios {
  before = build_rows("exec", warming_boots(List.filled(6, 1.0)))
  after = build_rows("exec", warming_boots([1.0, 0.96, 1.04, 1.0, 0.97, 1.03]))
  with_tool(() => {
    expect gains(run_on(before, after)) == "- 82% 51% 53%"
    expect findings(run_on(before, after)) == [
      "exec undecided 0.9615 0.9359 to 1.0274",
      "Warm-up iterations trimmed: 16 before, 0 after.",
      "Warm-ups differ: the interval also covers iterations 5 to 10 alone, with ratio 1.0000.",
    ]
    expect findings(run_on(before, after, "--warmup 4"))[1..]
      == ["Warm-up iterations trimmed: 16 before, 16 after."]
  })
}

test "a useless patch doesn't fail because its boots have only their slow first run"
    with scenarios {
  times = [(10.89, 9.9), (11.0, 10.0), (11.121, 10.11)]
  files = [10, 1].map(run_count => build_rows("fork", cold_boots(times, run_count)))
  with_tool(() => {
    result = run_on(files[0], files[1], "--gate")
    expect result.exit_code == 4
    expect opening(result).ends_with("fork       undecided       0.9182  0.8849 to 1.0376")
    expect gains(result) == "- 58% 12% 0%"
    expect result.stdout.contains("\n  {also_covers_runs(1, "1 to 6")}\n")
  })
}

test "the same runs are uneven if one side has several of them in a boot" with scenarios {
  (six, ten) = (cold_run(1, 6), cold_run(1, 10))
  before = build_rows("open", [[six, six, six], [ten]])
  after = run_per_boot("open", [six, six, six, ten])
  with_tool(() => {
    expect findings(run_on(before, after)) == [
      "open equivalent 1.0000 1.0000 to 1.0000",
      "Warm-up iterations trimmed: 4 before, 4 after.",
      also_covers_runs(1, "2 to 6"),
    ]
  })
}

test "a boot's first runs go by their labels, and their line replaces the one on lengths"
    with scenarios {
  var before = "", after = ""
  for boot, pace in [0.98, 1.0, 1.021] {
    for (run, seconds) in [("r11", pace), ("r8", 1.1 * pace), ("r10", pace), ("r9", 1.1 * pace)] {
      before += run_rows("mmap", "1", "{boot}", run, List.filled(4, seconds))
    }

    for run in ["r9", "r8"] {
      after += run_rows("mmap", "1", "{boot}", run, List.filled(3, 1.32 * pace))
    }
  }

  with_tool(() => {
    result = run_on(before, after, "--warmup 1")
    expect gains(result) == "- 58% 30% 0%"
    expect findings(result) == [
      "mmap slower 0.7955 0.7401 to 0.8956",
      "Warm-up iterations trimmed: 12 before, 6 after.",
      also_covers_runs(2, "2 to 3", "0.8333"),
    ]
  })
}

test "sides with equal shares of each number of runs get no second interval" with scenarios {
  paces: List<List<F64>> = [[1.996, 2.0, 2.0042], [2.002, 1.994, 2.008, 2.0, 2.004, 1.998]]
  files = paces.map(side => build_rows("read", List.filled_by(side.size, boot => {
    List.filled(if boot % 3 == 0 { 1 } else { 2 }, List.filled(2, side[boot]))
  })))

  with_tool(() => {
    result = run_on(files[0], files[1], "--gate")
    expect result.exit_code == 0
    expect opening(result).ends_with("read       equivalent       0.9995  0.9938 to 1.0053")
    expect gains(result) == "- 54% 0% 0%"
    expect not result.stdout.contains("differ:")
  })
}

test "sides with unequal runs per boot can pass the gate" with scenarios {
  run = [2.0, 2.0, 2.0, 1.0, 1.0, 1.0]
  before =
    build_rows("read", [0.998, 1.0, 1.002].map(pace => List.filled(2, run.map(s => pace * s))))
  after = run_per_boot("read", [1.003, 0.999, 1.001].map(pace => run.map(s => pace * s)))
  with_tool(() => {
    result = run_on(before, after, "--gate")
    expect result.exit_code == 0
    expect opening(result).ends_with("read       equivalent       0.9990  0.9920 to 1.0061")
    expect result.stdout.contains("\n  {also_covers_runs(1, "4 to 6", "0.9990")}\n")
  })
}

test "a short run shortens the shared stretch, even if it isn't among the first runs"
    with scenarios {
  before = build_rows("stat", [
    List.filled(2, List.filled(4, 0.99)),
    [List.filled(4, 1.0), List.filled(2, 1.0)],
    List.filled(2, List.filled(4, 1.011)),
  ])
  after = run_per_boot("stat", stepped([(1.089, 1.3068), (1.1, 1.32), (1.113, 1.3356)], 2, 4))
  with_tool(() => {
    expect findings(run_on(before, after)) == [
      "stat slower 0.8262 0.7842 to 0.9437",
      "Warm-up iterations trimmed: 0 before, 0 after.",
      also_covers_runs(1, "1 to 2", "0.9088"),
    ]
  })
}
