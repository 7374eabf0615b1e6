// verdicts BEFORE AFTER
//
// Reads the two files and prints the report. No other module uses a port.
import cli
import io
import system
import ./benchmark { Benchmark }
import ./confidence { Confidence, ConfidencePercent }
import ./costs { Cost, Costs }
import ./gate
import ./interval { Method, Resamples }
import ./pairing { WarmupTooLong }
import ./planner
import ./report
import ./results
import ./settings { Looks, Settings }
import ./timings { Suite }
import ./verdict { Tolerance }
import ./warmup { Policy }

// Judges a kernel patch from timings nested within builds, boots and runs. Each file is CSV, with
// the columns benchmark, build, boot, run, iteration and seconds.
data Options {
  before: cli.File,  // timings without the patch
  after: cli.File,  // timings with the patch
  budget: Cost?,  // plan a next round that takes at most this much machine time, such as 2h
  gate: Bool,  // judge the whole patch, and exit with 0 for pass, 1 for fail or 4 for open
  looks: Looks?,  // how many gated reports you mean to consult for this patch, 1 by default
  tolerance: Tolerance = 2,  // the largest change that counts as equivalent
  // the confidence of each interval, or with --gate of them all
  confidence: ConfidencePercent = 95,
  warmup: Size?,  // trim this many iterations from each run, instead of detecting its warm-up
  skip_before: List<Text>,  // leave out a boot of BEFORE that you know was disturbed
  skip_after: List<Text>,  // leave out a boot of AFTER that you know was disturbed
  build_cost: Cost = 10m,  // the machine time for a build
  boot_cost: Cost = 1m,  // the machine time for a boot
  run_cost: Cost = 1s,  // the machine time to start a run, apart from its iterations
  resamples: Resamples = 2000,  // how many times to resample
  seed: Int = 1,  // the seed for resampling
} where gate or looks is none, "--looks needs --gate"

Options is cli.Cli {
  before as "BEFORE",
  after as "AFTER",
  tolerance as "--tolerance PERCENT",
  confidence as "--confidence PERCENT",
  skip_before as "--skip-before BUILD/BOOT",
  skip_after as "--skip-after BUILD/BOOT"
}

fn Options.settings(self, benchmark_count: Size) -> Settings {
  looks = @looks else 1
  confidence = Confidence(@confidence, if @gate { benchmark_count * looks } else { 1 })
  Settings {
    warmup: if @warmup is some(count) { :fixed(count) } else { :detect },
    method: Method { confidence, resamples: @resamples, seed: @seed },
    tolerance: @tolerance,
    gate: if @gate { looks } else { none },
  }
}

spec fn Options.asks_for(self, settings: Settings, benchmark_count: Int) -> Bool {
  settings.tolerance == @tolerance
    and settings.method.confidence.percent == @confidence
    and settings.method.resamples == @resamples
    and settings.method.seed == @seed
    and match settings.gate {
      none => not @gate and settings.method.confidence.shares == 1
      some(looks) => @gate
        and looks == (@looks else 1)
        and settings.method.confidence.shares == benchmark_count * looks
    }
    and match settings.warmup {
      :detect => @warmup is none
      :fixed(count) => @warmup == count
    }
}

// Holds the message for the user.
type BadInput { message: Text }

fn read_results(file: cli.File, to_skip: [Text]) -> Suite {
  text = io.read_text(file.path()) catch e { fail BadInput { message: "{e.unquoted()}" } }
  results.parse(text, to_skip) catch e { fail BadInput { message: "{file.text()}: {e}" } }
}

fn nothing_left(problem: WarmupTooLong, policy: Policy) -> Text {
  length = problem.iterations.with_noun("iteration", "iterations")
  run = "a run of {problem.benchmark}, which has {length}"
  match policy {
    :fixed(_) => "--warmup leaves nothing of {run}"
    :detect => "the usual warm-up of {problem.warmup.with_noun("iteration", "iterations")} "
      + "leaves nothing of {run}: remove such runs, or give --warmup"
  }
}

data Report { text: Text, exit_code: u8 }

fn make_report(options: Options) -> Report {
  claim if succeeds {
    any pairing.assess_all(_, _, chosen) returned assessed {
      options.asks_for(chosen, assessed.size)
        and result.text == report_on(assessed, chosen, options)
        and result.exit_code == exit_code(assessed, chosen)
    }
  }

  // The first file is the side before the patch, and the second the side after it. Each loses
  // the boots that were named for it.
  claim before pairing.assess_all(old_sides, new_sides, _) {
    (any read_results(file, to_skip) returned sides {
      identical(file, options.before)
        and to_skip == options.skip_before
        and identical(sides, old_sides)
    })
      and any read_results(file, to_skip) returned sides {
        identical(file, options.after)
          and to_skip == options.skip_after
          and identical(sides, new_sides)
      }
  }

  before = read_results(options.before, options.skip_before)
  after = read_results(options.after, options.skip_after)
  settings = options.settings(pairing.names(before, after).size)
  benchmarks = pairing.assess_all(before, after, settings) catch e {
    fail BadInput { message: nothing_left(e, settings.warmup) }
  }

  Report {
    text: report_on(benchmarks, settings, options),
    exit_code: exit_code(benchmarks, settings),
  }
}

fn exit_code(benchmarks: [Benchmark], settings: Settings) -> u8 {
  claim result
    == if not settings.is_gated() {
      0
    } else {
      match gate.decide(benchmarks, settings.tolerance) {
        :passed => 0
        :failed => 1
        :open => 4
      }
    }

  claim if settings.is_gated() and result == 0 {
    every each in benchmarks { gate.rules_out_slowdown(each, settings.tolerance) }
  }

  if settings.is_gated() { gate.decide(benchmarks, settings.tolerance).exit_code } else { 0 }
}

fn report_on(benchmarks: [Benchmark], settings: Settings, options: Options) -> Text {
  claim if settings.is_gated() {
    result.starts_with("Patch: {gate.decide(benchmarks, settings.tolerance).word}\n")
  }

  // The report ends with the round that was planned for the budget and the costs that were given.
  claim if options.budget is some(given) {
    given_costs = Costs {
      build: options.build_cost,
      boot: options.boot_cost,
      run: options.run_cost,
    }

    round = planner.next_round(benchmarks, settings, given_costs, given)
    result.ends_with(report.next_round(round, given))
  }

  costs = Costs { build: options.build_cost, boot: options.boot_cost, run: options.run_cost }
  skipped = report.Skipped {
    before: Set.of(options.skip_before),
    after: Set.of(options.skip_after),
  }

  text = report.render(benchmarks, settings, costs, skipped)
  budget = options.budget else return text
  "{text}\n{report.next_round(planner.next_round(benchmarks, settings, costs, budget), budget)}"
}

fn main() -> u8 {
  // Just the report is printed, and unless some of it was lost, the exit code is the report's.
  claim every make_report(_) returned made {
    result == 3 or (result == made.exit_code and io.printed() == made.text)
  }

  options = cli.read<Options>("verdicts") catch e { return cli.report(e) }
  finished = make_report(options) catch e {
    return io.report(2, "verdicts: {system.unquoted_line(e.message)}")
  }

  io.with_stdout(add => add(finished.text)) catch e {
    return io.report(3, "verdicts: the output is incomplete: {e}")
  }

  finished.exit_code
}
