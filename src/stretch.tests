import ./fixtures { side_of_boots }

// Each iteration takes as many seconds as its position.
fn numbered(lengths: List<Int>) -> Side {
  side_of_boots(lengths.map(length => List.filled_by(length, at => F64(at + 1))))
}

test "the stretch follows the warm-up, and ends with the shortest run of either side" {
  sides = [numbered([9, 7]), numbered([8, 4, 6])]
  first = each(0, 1)
  stretches = [0, 2, 3, 4, 9].map(warmup => shared(sides[first], sides[1 - first], warmup))
  expect stretches.map(found => (found.first, found.last))
    == [(1, 4), (3, 4), (4, 4), (4, 4), (4, 4)]
}

test "a cut keeps both ends of the stretch" {
  expect Stretch { first: 2, last: 3 }.cut(numbered([3, 5]))
    == side_of_boots([[2.0, 3.0], [2.0, 3.0]])
}
