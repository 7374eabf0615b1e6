// Runs the real main on a simulated machine. The tests here are of its options and its input.
// Those of each other subject have a file in command/, and use these helpers.
import server/scenarios { CommandResult, run_command, write_file }
import ./command/reading { findings }
import ./command/rows { run_per_boot, timing_per_boot }
import ./command/samples { steady }

const header = "benchmark,build,boot,run,iteration,seconds\n"

pub fn with_tool(scene: fn()) { scenarios.run(main, autostart: false, scene) }

// Runs the command on two files that hold these rows.
pub fn run_on(before: Str, after: Str, options: Str = "") -> CommandResult {
  write_file("before.csv", header + before)
  write_file("after.csv", header + after)
  run_command("before.csv after.csv {options}")
}

// Returns the report's last section.
pub fn next_round(before: Str, after: Str, options: Str) -> Text {
  run_on(before, after, options).stdout.cut_text("Next round\n").1 else panic("expected a plan")
}

pub fn refusal(message: Str) -> CommandResult {
  CommandResult { exit_code: 2, stderr: "verdicts: {message}\n" }
}

test "the tolerance and the confidence can be set" with scenarios {
  rows = timing_per_boot("f", steady)
  with_tool(() => {
    expect run_on(rows, rows, "--tolerance 0.37").stdout.contains("f          equivalent")
    expect run_on(rows, rows, "--tolerance 0.35").stdout.contains("f          undecided")
    expect run_on(rows, rows, "--confidence 99.9").stdout.contains("0.9745 to 1.0262")
  })
}

test "the costs can be set, and the report says what they were" with scenarios {
  rows = timing_per_boot("f", steady)
  with_tool(() => {
    expect run_on(rows, rows, "--build-cost 3720.5s --boot-cost 90s --run-cost 0s").stdout
      .contains("A build is taken to cost 1h2m500ms, a boot 1m30s, and starting a run 0s.")
  })
}

test "an option that's out of range is refused" with scenarios {
  option = each(
    "--tolerance -1",
    "--confidence 0.95",
    "--confidence 100",
    "--resamples 0",
    "--warmup -1",
    "--boot-cost -1s",
    "--budget 8761h",
    "--looks 0 --gate",
    "--looks 101 --gate",
  )
  with_tool(() => {
    result = run_on(timing_per_boot("f", steady), timing_per_boot("f", steady), option)
    expect (result.exit_code, result.stdout) == (2, "")
    expect result.stderr.contains(option.cut(' ').0)
  })
}

test "--looks is refused without --gate" with scenarios {
  with_tool(() => {
    result = run_on(timing_per_boot("f", steady), timing_per_boot("f", steady), "--looks 1")
    expect (result.exit_code, result.stdout) == (2, "")
    expect result.stderr.contains("--looks needs --gate")
  })
}

test "a file may have other columns, in any order and case" with scenarios {
  columns = "Seconds, Note, ITERATION, run, boot, build, Benchmark\r\n"
  with_tool(() => {
    write_file("old.csv", columns + "3, quiet, 2, 1, a, 1, fork\r\n3, quiet, 1, 1, a, 1, fork\r\n")
    write_file("new.csv", columns + "2, quiet, 1, 1, a, 1, fork\r\n2, quiet, 2, 1, a, 1, fork\r\n")
    result = run_command("old.csv new.csv --budget 10m")
    expect findings(result)[0] == "fork undecided 1.5000 -"
    expect result.stdout.contains("That takes 8m48s of the 10m budget.")
    expect result == run_on(
      run_per_boot("fork", [[3.0, 3.0]]),
      run_per_boot("fork", [[2.0, 2.0]]),
      "--budget 10m",
    )
  })
}

test "bad input is refused, with its file and line" with scenarios {
  with_tool(() => {
    expect run_on("f,a,1,1,1,2\n", "f,a,1,1,1,2\n", "--warmup 1")
      == refusal("--warmup leaves nothing of a run of f, which has 1 iteration")
    expect run_command("x y") == refusal("x: no such file or folder")
    expect run_on("", "f,a,1,1,1,2\n") == refusal("before.csv: there are no timings")
    expect run_on("f,a,1,1,1,2\n", "f,a,1,1,1,0\n")
      == refusal("after.csv: seconds: has to be from 1e-15 to 1e9, on line 2")
  })
}
