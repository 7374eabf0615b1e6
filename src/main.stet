// verdicts BEFORE AFTER
//
// Reads the two files and prints the report. No other module uses a port.
import cli
import io
import system
import ./results
import ./timings { Side }

// Judges a kernel patch from timings nested within builds, boots and runs. Each file is CSV, with
// the columns benchmark, build, boot, run, iteration and seconds.
data Options {
  before: cli.File,  // timings without the patch
  after: cli.File,   // timings with the patch
}

Options is cli.Cli { before as "BEFORE", after as "AFTER" }

// Holds the message for the user.
type BadInput { message: Text }

fn read_results(path: Path, name: Str) -> Map<Text, Side> {
  text = io.read_text(path) catch e { fail BadInput { message: "{e.unquoted()}" } }
  results.parse(text) catch e { fail BadInput { message: "{name}: {e}" } }
}

fn make_report(options: Options) -> Text {
  before = read_results(options.before.path(), options.before.text())
  after = read_results(options.after.path(), options.after.text())
  "{before.size.with_noun("benchmark", "benchmarks")} before, {after.size} after\n"
}

fn main() -> u8 {
  options = cli.read<Options>("verdicts") catch e { return cli.report(e) }
  text = make_report(options) catch e {
    return io.report(2, "verdicts: {system.unquoted_line(e.message)}")
  }

  io.with_stdout(add => add(text)) catch e {
    return io.report(3, "verdicts: the output is incomplete: {e}")
  }

  0
}
