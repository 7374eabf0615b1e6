expect band(2) == Interval { low: 0.9804, high: 1.02 }
expect band(0) == Interval { low: 1.0, high: 1.0 }
expect band(100) == Interval { low: 0.5, high: 2.0 }

test "verdicts at and around the edges of a 2% tolerance" {
  rows: List<(F64, F64, Verdict)> = [
    (0.9804, 1.02, :equivalent),
    (1.001, 1.01, :equivalent),
    (0.9803, 1.02, :undecided),
    (0.9804, 1.0201, :undecided),
    (1.0, 1.5, :undecided),
    (0.5, 1.0, :undecided),
    (0.0, F64.infinity(), :undecided),
    (1.0001, 1.0201, :faster),
    (0.9803, 0.9999, :slower),
  ]
  for (low, high, expected) in rows { expect decide(Interval { low, high }, 2) == expected }
}
