import ./benchmark
import ./fixtures { side_of_boots, usual_settings }

// Returns the length of the shortest run that can be planned after steady runs of these lengths.
fn least_length(before: [Int], after: [Int], policy: Policy) -> Int {
  sides = [before, after].map(lengths => side_of_boots(lengths.map(size => List.filled(size, 1.0))))
  found = least(benchmark.assess(sides[0], sides[1], usual_settings(policy)), :boot, policy)
  found.warmup + found.steady
}

test "a run is never shorter than the usual one, even where the sides are alike" {
  policy = each(Policy.detect, :fixed(2))
  expect least_length([9, 9], [7, 12], policy) == 9
  expect least_length([7, 12], [9, 9], policy) == 9
  expect least_length([9, 9], [9, 9, 9], policy) == 9
  expect least_length([9, 9], [9, 9], policy) == 9
}

test "sides whose warm-ups differ keep the timed length" {
  cold = side_of_boots(List.filled(2, [9.0] + List.filled(11, 1.0)))
  warm = side_of_boots(List.filled(2, List.filled(12, 1.0)))
  assessment = benchmark.assess(cold, warm, usual_settings())
  expect least(assessment, :boot, :detect) == LeastShape { runs: 1, warmup: 1, steady: 11 }
  expect not may_grow(assessment, :boot, usual_settings())
}

// The runs open slowly, but slow down again, so longer ones would have another mean.
test "short runs aren't lengthened if that would move the ratio by itself" {
  (after_boots, length) = each((3, 6), (2, 3))
  sides = [3, after_boots].map(boots => side_of_boots(List.filled(boots, [3.0, 1.0, 2.0])))
  found = least(benchmark.assess(sides[0], sides[1], usual_settings()), :boot, :detect)
  expect found == LeastShape { runs: 1, warmup: 0, steady: length }
}

test "the shortest run that's planned for a warm-up lets it be found" {
  slow = each(0..12)
  run = List.filled_by(length_with_room(slow, :detect), at => if at < slow { 9.0 } else { 1.0 })
  side = side_of_boots([run, [1.0]])
  rule = Policy.detect.rules(side, side).before
  expect warmup.longest(side, rule) == slow
  expect warmup.unsettled_runs(side, rule) == 0
}
