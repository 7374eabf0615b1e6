# Nested Benchmark Verdicts

`verdicts` tells you whether a kernel patch changed the speed of your benchmarks.

A thousand timings from one boot can make a useless patch look convincing, because the next boot may
differ by more than the patch does. So `verdicts` takes timings that are labeled by build, boot and run,
and allows for the variation at each of those levels. It calls each benchmark faster, slower,
equivalent or undecided. If one is undecided, it plans the next round of timings within your budget.

## Try it
From the top of this project, build the command. Then give it the timings from before the patch, those
from after it, and the machine time that you could spend on another round:

    stet build -o tmp/verdicts
    tmp/verdicts examples/before.csv examples/after.csv --budget 2h

The report begins with the verdicts:

    benchmark  verdict     speed ratio  95% interval
    exec       equivalent       0.9963  0.9831 to 1.0097
    fork       faster           1.0792  1.0664 to 1.0922
    mmap       undecided        0.9892  0.9330 to 1.0488

The speed ratio is the mean time before over the mean time after, so above 1 is faster. A benchmark is
equivalent if its whole interval is within your tolerance, which is 2% by default. One boot on a side
never gets a verdict.

Each benchmark then has a section that says where its timings vary. A level's gain is how much narrower
the interval would be if as much time again went to that level.

    mmap
      Mean time: 795.820ms before, 804.505ms after.
      Warm-up iterations trimmed: 8 before, 8 after.
      level      before  variation  after  variation  gain
      build           1          -      1          -     -
      boot            4      1.62%      4      3.28%   47%
      run             8      0.14%      8      0.32%    0%
      iteration      40      0.60%     40      0.73%    0%
      Only one build on each side: the interval leaves out how much a rebuild would differ.
      More machine time is best spent on boots.

The report ends with a plan for the undecided benchmarks. Follow it, and then run the command again.

    Next round
      On each side, boot the same build 49 more times. In every boot, do:
      benchmark  runs  iterations per run  of which warm-up
      mmap          2                   6                 1
      That takes 1h58m32s of the 2h budget. Add the new rows to the same files.

## Your own timings
Each side of the patch is a CSV file with a row for each timing:

    benchmark,build,boot,run,iteration,seconds
    exec,1,1,1,1,0.6705
    exec,1,1,1,2,0.4256

`iteration` is a whole number that orders a run's timings, and `seconds` is wall-clock time. The other
labels can be any text. A boot's runs are ordered by label, with fewer bytes first and then in byte
order, so `r9` comes before `r10`.

| Option | Default | Meaning |
|-|-|-|
| `--budget TIME` | no plan | Machine time for the next round, for both sides together |
| `--build-cost`, `--boot-cost`, `--run-cost` | 10m, 1m, 1s | What your machine takes to build, to boot, and to start a run |
| `--gate` | off | Judge the whole patch |
| `--looks N` | 1 | How many gated reports you mean to consult for this patch, up to 100. It needs `--gate` |
| `--tolerance PERCENT` | 2 | The largest change that counts as equivalent |
| `--confidence PERCENT` | 95 | The confidence of each benchmark's interval by itself, or with `--gate` of them all together |
| `--warmup N` | detected | Trim this many iterations from every run |
| `--skip-before BUILD/BOOT`, `--skip-after BUILD/BOOT` | none | Leave a boot out of that side. Each may be given many times |
| `--resamples N`, `--seed N` | 2000, 1 | How to resample |

The exit code is 2 for bad input, and 3 if the output was lost. Otherwise, without `--gate`, it's 0
whatever the verdicts. An interval's upper end prints as "inf" if it's above 10000.

## One answer for the whole patch
`--gate` answers one question: does this patch slow anything beyond your tolerance? With
`--gate --looks 3`, the example's report begins:

    Patch: open
      Open: exec, mmap
      The 95% confidence covers 3 benchmarks and 3 looks together.

    benchmark  verdict    speed ratio  95% joint interval
    exec       undecided       0.9963  0.9668 to 1.0267
    fork       faster          1.0792  1.0506 to 1.1087
    mmap       undecided       0.9892  0.8668 to 1.1289

The intervals are wider, because your confidence is shared among the N looks and the B benchmarks that
either file has. Intervals, verdicts, gains and the plan are all worked out at
100 − (100 − confidence) / (B × N) percent.

The *floor* is the low end of the printed tolerance, 0.9804 by default. Whatever its verdict, a
benchmark is *cleared* if its interval starts at or above the floor, and *regressed* if it ends below
it. Any other is *open*, including one with a single boot, or that only one file has.

| Patch | When | Exit code |
|-|-|-|
| fail | Any benchmark is regressed | 1 |
| pass | All are cleared | 0 |
| open | Otherwise | 4 |

Exit codes 2 and 3 come first. The plan covers just the open benchmarks that both files have, and
there's none if the patch fails. This script follows plans until it has an answer, or runs out of
looks or plans. `run-round` is yours: it does what the plan says, and adds the new rows to the files.

```sh
looks=3
for look in $(seq $looks); do
  code=0
  verdicts before.csv after.csv --gate --looks $looks --budget 2h > report.txt || code=$?
  if [ $code != 4 ] || [ $look = $looks ]; then break; fi

  sed -n '/^  On each side, /,$p' report.txt > plan.txt
  [ -s plan.txt ] || break  # The report says why there's no plan.
  run-round plan.txt || exit 2
done
exit $code
```

**Keeping to N looks is up to you,** since the command remembers nothing. Choose N before the first
report, which counts as one, and keep it and the benchmarks the same for the whole patch. The
confidence doesn't cover any further look.

## Skipping a disturbed boot
If a backup ran during a boot, you can leave that boot out of every benchmark, and keep its rows:

    tmp/verdicts examples/before.csv examples/after.csv --skip-before 1/4 --skip-after 1/2

The report lists the skipped boots under its summary:

    Boots skipped before: 1/4
    Boots skipped after: 1/2

**Skip a boot only for a known cause, never for how its times look.** Dropping the boots that look odd
hides how much boots really vary, or a slowdown that only some of them show, and the error rates no
longer hold.

## Limits
The error rates have these limits, with or without `--gate`:

- **They assume roughly normal noise.** Skewed boots bring more false alarms, and a patch that slows
  only a rare boot can look equivalent until you've timed such a boot. Two boots or two builds a side
  can get a verdict, but their interval is very wide.
- **They cover only the builds that were timed,** and a single build can get a verdict. If rebuilds
  differ, time several on each side.
- **Only runs and iterations that both sides timed can show a slowdown.** Sides with unequal runs per
  boot can pass the gate. With one run per boot on either side, so can a patch that slows only later runs.
- **A slowdown at the start of every run is trimmed as warm-up, and can pass the gate.** That includes
  short runs that a plan lengthens. With `--warmup`, only the given number is trimmed.
- **Without `--warmup`, they don't cover an opening that only some runs lose, whatever its size.** A
  coarse timer can cause one. See Warm-up, below.
- **Run labels have to sort in the order of running.** Nothing else shows which were a boot's first runs.

An interval has these:

- **Without `--gate`, its confidence is for one benchmark in one report.** With each further benchmark
  or round, a useless patch gets another chance to look like a change.
- **Resampling can't reach past its most extreme resample.** At the gate's high confidences, it's
  Student's interval that goes on widening.
- **Outward rounding can put a change right at the tolerance outside it.** Constant times of 1s before
  and 1.02s after are slower, though swapped they're equivalent.

A plan has these:

- **It keeps no spare time.** It fits the budget at the times that were measured. A round can run over
  by chance, or if a side's runs go on slowing down past the length that was timed on that side. So can
  one whose boots slow down from run to run, if it asks for more runs than usual, or than that side has
  timed.
- **Without `--gate`, it can exceed the usual shape,** which can dilute an early slowdown, or overrun if
  stalls recur.
- **Following one that lengthens short runs can end in a refusal,** if the warm-up turns out to fill the
  old runs.
- **A new build that's planned for one benchmark can widen another's interval.**
- **It has no limit on rows,** so very quick iterations can make very large files.

On four cores, a million timings a side took 3 seconds and 71 MB, and fifteen million took 56 seconds
and 900 MB. Uneven sides are resampled twice, and take up to twice as long.

## The rules in detail
NOTES.md has the finer points that aren't here.

### Warm-up
Unless you give `--warmup`, a run of five or more iterations loses its slow opening, up to half of the
run. A shorter run can't show its own warm-up, so it loses the benchmark's *usual warm-up*:

- For each side, take the median number of iterations trimmed from its runs of five or more, using the
  lower of two middle values. A side with no such run counts as 0. The usual warm-up is the larger of
  the two sides' numbers.
- Every run of under five iterations, on either side, loses that many, whatever their times, even if
  that's over half of it. They count as warm-up in the report and in a plan's prices. Such a run never
  gets the "still looked slow halfway" warning.

If the usual warm-up or `--warmup` would leave nothing of a run, there's no report, and the exit code
is 2. Remove such runs, or give a `--warmup` that they outlast.

**A benchmark with only short runs isn't trimmed unless you give `--warmup`.** Give it too if the
warm-up takes over half of a run, which may then lose none of it, or if only some runs lose their
opening. That happens to a warm-up that's close to the jitter, and can happen to a large one in runs
that go on to throttle. A coarse timer can make some runs seem to open slowly when none does. Warm-up
that's left in counts toward the means. If more runs keep it on one side, a useless patch can look like
a change, and the gate can be wrong either way, even where the sides' numbers for the usual warm-up agree.

### Uneven sides
If runs speed up or slow down as they go, a side with longer runs has another mean, whatever the patch
does. So has a side that keeps a warm-up which the other loses, or one with fewer runs per boot where a
boot's first run is slow. None of those is allowed to decide a verdict.

A benchmark's sides are *uneven* if some length of run before trimming, or some number of runs per
boot, makes up a different share of one side than of the other. Each run or boot counts with the weight
that it has in its side's mean, so one boot in three is the same share as two in six. Without
`--warmup`, sides are also uneven if their two numbers for the usual warm-up differ.

Where uneven sides get an interval, a second is worked out from just what they share:

- The *shared stretch* is the same positions in every run, counted from 1 before trimming. It begins
  just after `--warmup`, or else the usual warm-up, and ends at the length of the shortest run of either
  side. If that leaves nothing, it's the last of those positions alone. It isn't trimmed any further.
- If the runs per boot differ, the stretch is taken from only each boot's first K runs, where K is the
  fewest in any boot of either side. A short run after those K still shortens it.
- The printed interval is the smallest that holds both, and the verdict is on that. The summary's ratio,
  the means, counts, variation, gains and advice still come from the trimmed runs.

The benchmark's section then has the first of these lines that applies:

    Runs per boot differ: the interval also covers runs 1 to 2 and iterations 2 to 3 alone, with ratio 0.8333.
    Run lengths differ: the interval also covers iterations 4 to 5 alone, with ratio 1.0000.
    Warm-ups differ: the interval also covers iterations 5 to 10 alone, with ratio 1.0000.

**One run or boot that was cut short widens the interval,** since it shortens what's shared for all the
others. Remove it, or time both sides alike.

### The plan's shape
A patch may slow only a run's later iterations, or a boot's later runs, so a plan goes on timing what
you timed. A benchmark's *usual shape* is its median runs per boot, and its median run length before
trimming. Each is taken over both sides together, unweighted, using the larger of two middle values.

- A plan never asks for less of either, even if the budget is then too small.
- It asks for exactly that shape with `--gate`, or where the sides are uneven or have different numbers
  of the boots or builds that it adds.
- A warm-up that doesn't fit the usual length still gets a longer run, with room for it.

### Skipped boots
- A name is split at its last slash, so `for-next/core/3` is boot `3` of build `for-next/core`. Both
  labels have to match exactly. A name with no slash, or that matches no row of that side's file, is bad
  input. If it begins with a dash, write it as `--skip-after=-O2/3`.
- A skipped boot counts toward nothing, and nor does a build that's left with no boot. Its rows still
  have to be valid. Give later boots new labels, or they're skipped with it.
- A benchmark with no boot left on one side is treated like one that only the other file has. With none
  left on either side it's still listed, as undecided, and the gate counts it as open.

## What's proved
The proofs show that the answers follow from the timings as they were read, and from the measurements
that the next section lists. They cover the calls that don't panic. **No error rate is proved.**

- Every benchmark of either file is listed once. It's judged from its own timings, with your settings.
- A side keeps just the boots that weren't skipped. Trimming takes only an unbroken opening stretch of a
  run, by the rules above, and is refused exactly when it would leave nothing.
- A benchmark with one boot on a side gets no interval and no verdict. Every interval holds the speed
  ratio, the resampled interval and Student's. For sides that were found uneven, it holds the second too.
- Equivalent means exactly that the whole interval is within the tolerance. Faster has a ratio above 1,
  and slower has one below 1.
- The gate passes a patch exactly when every benchmark is cleared, and fails it exactly when one is
  regressed. The floor allows no slowdown beyond your tolerance. The report's first line comes from that
  decision, and so does the exit code unless output was lost.
- A plan covers just the undecided benchmarks that both files have, or with `--gate` the open ones. It
  fits the budget at the estimated times, keeps to the rules on its shape, and is printed with the counts
  that were priced.

## What's only tested
- **The measurements** are tested by worked examples, plain models and simulated noise. They are the
  ratio, the resampled interval and Student's, each benchmark's share of the confidence, what counts as
  slow, the usual warm-up, whether sides are uneven, the usual shape, the room that a warm-up needs,
  a plan's estimated times, and the variation, gains and advice. That no ratio is negative or not a
  number is checked on every call.
- **The error rates** are counted in simulated experiments with normal noise. Those include uneven sides,
  and following the gate's plans for patches that slow every iteration alike.
- **That there's a plan when one would help, and that it's a good one,** is tested against a search of
  small plans, and by following plans on simulated machines. They have to keep to the budget, and not
  move the ratio by themselves. That they narrow the interval is tried only on steady runs of four.
- **Input and output** are tested by running the command. That covers reading the files and the options,
  putting runs in order, finding the boots to skip and that their times change nothing, the exit code for
  bad input, and putting the verdicts and numbers into the report.

## Working on it
`stet prove --thorough` and `stet test --thorough --scripts` check everything. Each module in src/ begins
by saying what it's for. A report passes through results, pairing, benchmark, gate, planner and report,
in that order. A module's tests are beside it, and src/command/ has the tests of the whole command, by
subject. The scripts in test/ run the built program.
