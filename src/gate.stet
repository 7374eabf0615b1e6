// Gives one answer for the whole patch: does it slow anything beyond the tolerance?
import ./benchmark { Benchmark }
import ./verdict { Tolerance }

pub type Status = cleared | regressed | open

pub table Decision | word: Str | exit_code: u8 {
  passed           | "pass"    | 0
  failed           | "fail"    | 1
  open             | "open"    | 4
}

// Whether the benchmark has an interval, which starts at or above the low end of the tolerance.
pub spec fn is_cleared(benchmark: Benchmark, tolerance: Tolerance) -> Bool {
  benchmark.outcome is :assessed(found)
    and found.interval is some(bounds)
    and bounds.low >= verdict.band(tolerance).low
}

// Whether it has one that ends below that.
pub spec fn is_regressed(benchmark: Benchmark, tolerance: Tolerance) -> Bool {
  benchmark.outcome is :assessed(found)
    and found.interval is some(bounds)
    and bounds.high < verdict.band(tolerance).low
}

pub fn status(benchmark: Benchmark, tolerance: Tolerance) -> Status {
  claim (result == :cleared) == is_cleared(benchmark, tolerance)
  claim (result == :regressed) == is_regressed(benchmark, tolerance)

  :assessed(assessment) = benchmark.outcome else return :open
  bounds = assessment.interval else return :open
  floor = verdict.band(tolerance).low
  if bounds.low >= floor { :cleared } else if bounds.high < floor { :regressed } else { :open }
}

// The speed ratio of a patch that takes longer by just the tolerance, with no rounding to four
// places.
spec fn slowest_tolerated(tolerance: Tolerance) -> F64 { 10_000.0 / F64(10_000 + tolerance.units) }

pub spec fn rules_out_slowdown(benchmark: Benchmark, tolerance: Tolerance) -> Bool {
  benchmark.outcome is :assessed(found)
    and found.interval is some(bounds)
    and bounds.low >= slowest_tolerated(tolerance) - 1e-12
}

pub fn decide(benchmarks: [Benchmark], tolerance: Tolerance) -> Decision {
  claim (result == :failed) == any each in benchmarks { is_regressed(each, tolerance) }
  claim (result == :passed) == every each in benchmarks { is_cleared(each, tolerance) }

  // A patch that may well slow something beyond the tolerance never passes.
  claim if result == :passed {
    every each in benchmarks { rules_out_slowdown(each, tolerance) }
  }

  if benchmarks.any(each => status(each, tolerance) == :regressed) { return :failed }
  if benchmarks.all(each => status(each, tolerance) == :cleared) { :passed } else { :open }
}
