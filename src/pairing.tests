import ./fixtures { side_of_boots, usual_settings }

test "a benchmark is listed even if no timings are left of it" {
  side = side_of_boots([[1.0], [1.0]])
  before: Suite = Map.of_pairs([("a", some(side)), ("b", none), ("c", none), ("d", none)])
  after: Suite = Map.of_pairs([("b", some(side)), ("a", none), ("c", none), ("e", none)])
  expect assess_all(before, after, usual_settings()) == [
    Benchmark { name: "a", outcome: :only_before },
    Benchmark { name: "b", outcome: :only_after },
    Benchmark { name: "c", outcome: :all_skipped },
    Benchmark { name: "d", outcome: :all_skipped },
    Benchmark { name: "e", outcome: :all_skipped },
  ]
}
