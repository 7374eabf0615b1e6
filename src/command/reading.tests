// Picks out the parts of a report that tests compare.
import server/scenarios { CommandResult }

// Returns a gated report up to the end of its summary.
pub fn opening(result: CommandResult) -> Text {
  expect result.stderr == ""
  result.stdout.cut_text("\n\nA ratio above 1").0
}

// Returns a report's calls and what it says about warm-up and lengths, with single spaces.
pub fn findings(result: CommandResult) -> List<Text> {
  expect (result.exit_code, result.stderr) == (0, "")
  lines = result.stdout.lines().map(line => line.words().list().join(" "))
  summary_end = lines.find("") else panic("a blank line follows the summary")
  topics = ["trimmed", "halfway", "differ:"]
  lines[1..summary_end] + lines.filter(line => topics.any(topic => line.contains(topic)))
}

// Returns the gain of each level, from the top down, in a report on one benchmark.
pub fn gains(result: CommandResult) -> Text {
  lines = result.stdout.lines()
  at = lines.find_where(line => line.ends_with("gain")) else panic("expected a table of levels")
  lines[at + 1..at + 5].filter_map(line => line.words().last()).join(" ")
}

pub fn numbers_in(line: Str) -> List<Int> {
  line.words().filter_map(word => word.replace(",", "").to_int())
}

pub fn also_covers(positions: Str, ratio: Str = "1.0000") -> Text {
  "Run lengths differ: the interval also covers iterations {positions} alone, with ratio {ratio}."
}

pub fn also_covers_runs(count: Int, positions: Str, ratio: Str = "1.0000") -> Text {
  "Runs per boot differ: the interval also covers runs 1 to {count} and "
    + "iterations {positions} alone, with ratio {ratio}."
}
