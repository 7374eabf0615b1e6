import random
import ./fixtures { boot_of, side_of_boots }

const header = "benchmark,build,boot,run,iteration,seconds\n"

fn complaint(text: Str, to_skip: [Text] = []) -> Text {
  _ = parse(text, to_skip) catch e { return "{e}" }
  "none"
}

test "iterations are put in the order of their numbers" {
  sides = parse(header + "fork,a,1,1,10,3\nfork,a,1,1,9,2\nfork,a,1,1,0,1e-3\n")
  expect sides.get("fork") == side_of_boots([[0.001, 2.0, 3.0]])
}

test "runs that are numbered in order stay in order" (numbers: List<u16>) {
  prefix = each("", "r", "run é")
  ran = Set.of(numbers + [10, 9]).keys()
  rows = ran.map(number => "f,a,1,{prefix}{number},1,{Int(number) + 1}\n")
  boot = boot_of(ran.sorted().map(number => List.filled(1, F64(number) + 1.0)))
  expect parse(header + rows.join("")).get("f") == Side { builds: [Build { boots: [boot] }] }
}

test "runs go by the number of bytes in their labels, and then by those bytes" {
  rows = "f,a,1,é,1,5\nf,a,1,001,1,6\nf,a,1,zz,1,4\nf,a,1,a,1,2\nf,a,1,02,1,3\nf,a,1,B,1,1\n"
  boot = boot_of([[1.0], [2.0], [3.0], [4.0], [5.0], [6.0]])
  expect parse(header + rows).get("f") == Side { builds: [Build { boots: [boot] }] }
}

test "a label names a unit only within its parent" {
  sides = parse(header + "fork,b,1,1,1,2\nfork,a,1,1,1,1\npipe,a,1,1,1,3\n")
  builds: List<Build> = [Build { boots: [boot_of([[1.0]])] }, Build { boots: [boot_of([[2.0]])] }]
  expect sides.get("fork") == Side { builds }
  expect sides.get("pipe") == side_of_boots([[3.0]])
}

test "columns are found by name, and spaces and other columns are ignored" {
  sides =
    parse("Seconds, host, iteration, run, boot, build, benchmark\r\n2, x, 1, 1, 1, a, fork\r\n")
  expect sides.get("fork") == side_of_boots([[2.0]])
}

test "a row that can't be used is named" {
  expect complaint(header + "f,a,1,1,1,2\nf,a,1,1,2,2\nf,a,1,1,1,3\n")
    == "line 4: the same labels as line 2"
  row = each(
    "f,a,1,1,1,0",
    "f,a,1,1,1,-1",
    "f,a,1,1,1,nan",
    "f,a,1,1,1,inf",
    "f,a,1,1,1,1e300",
    "f,a,1,1,1,",
    "f,a,1,1,-1,2",
    "f,a,1,1,first,2",
    "f,a, ,1,1,2",
    "f,a,1,1,1",
    "f,a,1,1,1,2,5",
  )
  expect complaint(header + "g,a,1,1,1,2\n{row}\n").contains("line 3")
}

test "a file needs timings, and every column" {
  expect parse(each("", header)) fails Problem.no_timings
  expect complaint("benchmark,build,run,iteration,seconds\nf,a,1,1,2\n").contains("boot")
}

type Few = Int where 0 <= it <= 2

test "every row is kept, whatever their order" (labels: List<(Few, Few, Few, Few)>) {
  rows = Set.of(labels + [(0, 0, 0, 0)]).keys().map(((build, boot, run, iteration)) => {
    "f,{build},{boot},{run},{iteration},1{build}{boot}{run}{iteration}\n"
  })

  sides = parse(header + rows.join(""))
  expect sides.get("f") is some(some(side)) and side.count(:iteration) == rows.size
  expect sides == parse(header + rows.reversed().join(""))
}

test "damaged input is read or refused, without a panic" (position: u16, new_byte: u8?) {
  var input = (header + "f,a,1,1,1,2.5\n\"f\",a,1,1,2,1e-3\n").into_bytes()
  index = Int(position) % input.size
  if new_byte is some(byte) { input[index] = byte } else { input.truncate(index) }
  _ = complaint(input.utf8_lossy())
}

// A row's benchmark, build, boot, run and iteration.
type Labels = [Few; 5]

// No two rows have the same time, unless they have the same labels.
fn seconds_of(labels: Labels) -> Text { "1" + labels.map(label => "{label}").join("") }

fn file_of(rows: [Labels]) -> Text {
  header + rows.map(row => row.map(label => "{label},").join("") + "{seconds_of(row)}\n").join("")
}

// Splits rows by their label in one column, in the order of those labels.
fn units(rows: [Labels], column: Int) -> List<List<Labels>> {
  [0, 1, 2].map(label => rows.filter(row => row[column] == label)).filter(unit => unit.size > 0)
}

fn model_side(rows: [Labels]) -> Side {
  builds = units(rows, 1).map(build => Build {
    boots: units(build, 2).map(boot => boot_of(units(boot, 3).map(run => {
      units(run, 4).map(unit => seconds_of(unit[0]).to_float() else panic("it's a number"))
    }))),
  })

  Side { builds }
}

test "rows in any order go to the units that their labels name" (labels: List<Labels>, seed: Int) {
  var rows = Set.of(labels + [[0; 5]]).keys(), rng = random.new(seed)
  rng.shuffle(edit rows)
  expect parse(file_of(rows))
    == Map.of(units(rows, 0), benchmark => ("{benchmark[0][0]}", some(model_side(benchmark))))
}

test "a repeated row is refused wherever it is, with both lines" (labels: List<Labels>, seed: Int) {
  var rows = Set.of(labels + [[0; 5]]).keys(), rng = random.new(seed)
  twice = rows[rng.below(rows.size)]
  rows.push(twice)
  rng.shuffle(edit rows)
  first = rows.find(twice) else panic("it was added")
  second = rows.find_last_where(row => row == twice) else panic("it was added")
  expect complaint(file_of(rows)) == "line {second + 2}: the same labels as line {first + 2}"
}

test "a row that might be lost among its neighbors, or read two ways, is refused" {
  expect complaint(header + "f,a,1,1,1,2\n,,,,,\n") == "benchmark: can't be blank, on line 3"
  expect complaint(header + "\"f,a,1,1,1,2\nf,a,1,1,2,2\n") == "a quote isn't closed, on line 2"
  expect complaint(header + "f,a,1,1,1,2\n\nf,a, 1 ,1,01,3\n")
    == "line 4: the same labels as line 2"
  expect complaint("Seconds,{header}1,f,a,1,1,1,2\n") == "two columns have the same name, on line 1"
}

fn boot_name(row: Labels) -> Text { "{row[1]}/{row[2]}" }

test "skipping boots is like deleting their rows, but keeps every benchmark" (
  labels: List<Labels>,
  seed: Int,
) {
  var rows = Set.of(labels + [[0; 5]]).keys(), rng = random.new(seed)
  rng.shuffle(edit rows)
  to_skip = List.filled_by(rng.below(9), _ => boot_name(rows[rng.below(rows.size)]))
  expected: Suite = Map.of(units(rows, 0), benchmark => {
    kept = benchmark.filter(row => not to_skip.has(boot_name(row)))
    ("{benchmark[0][0]}", if kept.is_empty() { none } else { some(model_side(kept)) })
  })

  expect parse(file_of(rows), to_skip) == expected
}

const slashed_rows = header + "f,next/core,3,1,1,9\nf,next,core/3,1,1,2\ng,b,10,1,1,4\n"

test "a boot's name is split at its last slash" {
  expect parse(slashed_rows, ["next/core/3"]).get("f") == side_of_boots([[2.0]])
  expect parse(header + "f,next,core/3,1,1,2\n", ["next/core/3"]) fails Problem.no_such_boot(_)
}

test "a name is refused unless both of its labels are exactly those of one row" {
  name =
    each("b/1", "b/010", "B/10", "b/ 10", "b/10/", "b/3", "core/3", "next/core", "b/", "/10", "/")
  expect complaint(slashed_rows, ["b/10", name, "next/core/3"])
    == "can't skip \"{name}\": no row has that build and boot"
}

test "a name with no slash is refused" {
  name = each("10", "b", "")
  expect complaint(slashed_rows, ["b/10", name]) == "can't skip \"{name}\": expected BUILD/BOOT"
}

test "a row that can't be used is named even in a skipped boot" {
  rows = header + "f,a,1,1,1,2\nf,a,2,1,1,2\n"
  expect complaint(rows + "f,a,2,1,1,3\n", ["a/2"]) == "line 4: the same labels as line 3"
  expect complaint(rows + "f,a,2,1,2,0\n", ["a/2"])
    == "seconds: has to be from 1e-15 to 1e9, on line 4"
}
