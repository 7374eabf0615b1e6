// These tests run the real main on a simulated machine.
import server/scenarios { CommandResult, run_command, write_file }

const header = "benchmark,build,boot,run,iteration,seconds\n"

// Runs the command on two files that hold these rows.
fn run_on(before: Str, after: Str, options: Str = "") -> CommandResult {
  write_file("before.csv", header + before)
  write_file("after.csv", header + after)
  run_command("before.csv after.csv {options}")
}

fn with_tool(scene: fn()) { scenarios.run(main, autostart: false, scene) }

fn refusal(message: Str) -> CommandResult {
  CommandResult { exit_code: 2, stderr: "verdicts: {message}\n" }
}

test "both files are read" with scenarios {
  with_tool(() => {
    expect run_on("f,a,1,1,1,2\n", "f,a,1,1,1,2\ng,a,1,1,1,2\n")
      == CommandResult { stdout: "1 benchmark before, 2 after\n" }
  })
}

test "bad input is refused, with its file and line" with scenarios {
  with_tool(() => {
    expect run_command("x y") == refusal("x: no such file or folder")
    expect run_on("", "f,a,1,1,1,2\n") == refusal("before.csv: there are no timings")
    expect run_on("f,a,1,1,1,2\n", "f,a,1,1,1,0\n")
      == refusal("after.csv: seconds: has to be from 1e-15 to 1e9, on line 2")
  })
}
