// The examples in README.md.
import server/scenarios { run_command, write_file }
import ../main { with_tool }
import ./reading { findings, opening }

const example_before: [u8] = embed "../../examples/before.csv"
const example_after: [u8] = embed "../../examples/after.csv"

test "the example prints what README.md shows" with scenarios {
  with_tool(() => {
    write_file("before.csv", example_before)
    write_file("after.csv", example_after)
    result = run_command("before.csv after.csv --budget 2h")
    expect findings(result)[..3] == [
      "exec equivalent 0.9963 0.9831 to 1.0097",
      "fork faster 1.0792 1.0664 to 1.0922",
      "mmap undecided 0.9892 0.9330 to 1.0488",
    ]
    expect result.stdout.contains("boot the same build 49 more times")
    expect result.stdout.contains("That takes 1h58m32s of the 2h budget.")
  })
}

test "the gated example prints what README.md shows" with scenarios {
  with_tool(() => {
    write_file("before.csv", example_before)
    write_file("after.csv", example_after)
    expect opening(run_command("before.csv after.csv --gate --looks 3")) == """
      Patch: open
        Open: exec, mmap
        The 95% confidence covers 3 benchmarks and 3 looks together.

      benchmark  verdict    speed ratio  95% joint interval
      exec       undecided       0.9963  0.9668 to 1.0267
      fork       faster          1.0792  1.0506 to 1.1087
      mmap       undecided       0.9892  0.8668 to 1.1289
      """
  })
}

test "the example with skipped boots prints what README.md shows" with scenarios {
  with_tool(() => {
    write_file("before.csv", example_before)
    write_file("after.csv", example_after)
    expect run_command("before.csv after.csv --skip-before 1/4 --skip-after 1/2").stdout
      .contains("0.9804 to 1.0200.\nBoots skipped before: 1/4\nBoots skipped after: 1/2\n")
  })
}
