import ./fixtures { boot_of, side_of_boots }

test "units are counted over the whole side" {
  first = Build { boots: [boot_of([[1.0, 1.0], [1.0]]), boot_of([[1.0]])] }
  second = Build { boots: [boot_of([[1.0, 1.0, 1.0]])] }
  side = Side { builds: [first, second] }
  expect Level.all.map(level => side.count(level)) == [2, 3, 4, 7]
}

test "a boot with a thousand timings counts as one boot" {
  expect side_of_boots([List.filled(1000, 1.0), [3.0]]).mean() == 2.0
}
