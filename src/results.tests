import ./fixtures { boot_of, side_of_boots }

const header = "benchmark,build,boot,run,iteration,seconds\n"

fn complaint(text: Str) -> Text {
  _ = parse(text) catch e { return "{e}" }
  "none"
}

test "iterations are put in the order of their numbers" {
  sides = parse(header + "fork,a,1,1,10,3\nfork,a,1,1,9,2\nfork,a,1,1,0,1e-3\n")
  expect sides.get("fork") == side_of_boots([[0.001, 2.0, 3.0]])
}

test "a label names a unit only within its parent" {
  sides = parse(header + "fork,b,1,1,1,2\nfork,a,1,1,1,1\npipe,a,1,1,1,3\n")
  builds: List<Build> = [Build { boots: [boot_of([[1.0]])] }, Build { boots: [boot_of([[2.0]])] }]
  expect sides.get("fork") == Side { builds }
  expect sides.get("pipe") == side_of_boots([[3.0]])
}

test "columns are found by name, and spaces and other columns are ignored" {
  sides =
    parse("Seconds, host, iteration, run, boot, build, benchmark\r\n2, x, 1, 1, 1, a, fork\r\n")
  expect sides.get("fork") == side_of_boots([[2.0]])
}

test "a row that can't be used is named" {
  expect complaint(header + "f,a,1,1,1,2\nf,a,1,1,2,2\nf,a,1,1,1,3\n")
    == "line 4: the same labels as line 2"
  row = each(
    "f,a,1,1,1,0",
    "f,a,1,1,1,-1",
    "f,a,1,1,1,nan",
    "f,a,1,1,1,inf",
    "f,a,1,1,1,1e300",
    "f,a,1,1,1,",
    "f,a,1,1,-1,2",
    "f,a,1,1,first,2",
    "f,a, ,1,1,2",
    "f,a,1,1,1",
    "f,a,1,1,1,2,5",
  )
  expect complaint(header + "g,a,1,1,1,2\n{row}\n").contains("line 3")
}

test "a file needs timings, and every column" {
  expect parse(each("", header)) fails Problem.no_timings
  expect complaint("benchmark,build,run,iteration,seconds\nf,a,1,1,2\n").contains("boot")
}

type Few = Int where 0 <= it <= 2

test "every row is kept, whatever their order" (labels: List<(Few, Few, Few, Few)>) {
  rows = Set.of(labels + [(0, 0, 0, 0)]).keys().map(((build, boot, run, iteration)) => {
    "f,{build},{boot},{run},{iteration},1{build}{boot}{run}{iteration}\n"
  })

  sides = parse(header + rows.join(""))
  expect sides.get("f")?.count(:iteration) == rows.size
  expect sides == parse(header + rows.reversed().join(""))
}

test "damaged input is read or refused, without a panic" (position: u16, new_byte: u8?) {
  var input = (header + "f,a,1,1,1,2.5\n\"f\",a,1,1,2,1e-3\n").into_bytes()
  index = Int(position) % input.size
  if new_byte is some(byte) { input[index] = byte } else { input.truncate(index) }
  _ = complaint(input.utf8_lossy())
}
