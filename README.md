# Nested Benchmark Verdicts

`verdicts` judges a kernel patch from timings nested within builds, boots and runs. It calls each
benchmark faster, slower, equivalent or undecided, says which level of repetition is worth more
machine time, and plans the next round within a budget. With `--gate`, it also gives one answer for
the whole patch, as an exit code.

    stet build -o tmp/verdicts
    tmp/verdicts examples/before.csv examples/after.csv --budget 2h

Among the rest of its report, that prints:

    benchmark  verdict     speed ratio  95% interval
    exec       equivalent       0.9963  0.9831 to 1.0097
    fork       faster           1.0792  1.0664 to 1.0922
    mmap       undecided        0.9892  0.9330 to 1.0488

    mmap
      Mean time: 795.820ms before, 804.505ms after.
      Warm-up iterations trimmed: 8 before, 8 after.
      level      before  variation  after  variation  gain
      build           1          -      1          -     -
      boot            4      1.62%      4      3.28%   47%
      run             8      0.14%      8      0.32%    0%
      iteration      40      0.60%     40      0.73%    0%
      Only one build on each side: the interval leaves out how much a rebuild would differ.
      More machine time is best spent on boots.

    Next round
      On each side, boot the same build 49 more times. In every boot, do:
      benchmark  runs  iterations per run  of which warm-up
      mmap          2                   6                 1
      That takes 1h58m32s of the 2h budget. Add the new rows to the same files.

The speed ratio is the mean time before over the mean time after, so above 1 is faster. An
interval's upper end prints as "inf" if it's above 10000. The exit code is 2 for bad input, and 3 if
the output was lost. Otherwise, without `--gate`, it's 0 whatever the verdicts.

## Input
Each side is a CSV file with a row for each timing. `iteration` is a whole number that orders a
run's timings, and `seconds` is wall-clock time. The other labels can be any text. A boot's runs are
ordered by label, with fewer bytes first and then in byte order, so `r9` comes before `r10`.

    benchmark,build,boot,run,iteration,seconds
    exec,1,1,1,1,0.6705
    exec,1,1,1,2,0.4256

| Option | Default | Meaning |
|-|-|-|
| `--budget TIME` | no plan | Machine time for the next round, for both sides together |
| `--build-cost`, `--boot-cost`, `--run-cost` | 10m, 1m, 1s | What your machine takes to build, to boot, and to start a run |
| `--gate` | off | Judge the whole patch |
| `--looks N` | 1 | How many gated reports you mean to consult for this patch, up to 100. It needs `--gate` |
| `--tolerance PERCENT` | 2 | The largest change that counts as equivalent |
| `--confidence PERCENT` | 95 | The confidence of each benchmark's interval by itself, or with `--gate` of them all together |
| `--warmup N` | detected | Trim this many iterations from every run |
| `--skip-before BUILD/BOOT`, `--skip-after BUILD/BOOT` | none | Leave a boot out of that side. Each may be given many times |
| `--resamples N`, `--seed N` | 2000, 1 | How to resample |

## Skipping a disturbed boot
If a backup ran during a boot, you can leave that boot out of every benchmark, and keep its rows:

    tmp/verdicts examples/before.csv examples/after.csv --skip-before 1/4 --skip-after 1/2

The report lists what was skipped, under its summary:

    A ratio above 1 is faster. Equivalent means an interval within 0.9804 to 1.0200.
    Boots skipped before: 1/4
    Boots skipped after: 1/2

**Skip a boot only for a known cause, never for how its times look.** Dropping the boots that look odd
hides how much boots really vary, or a slowdown that only some of them show, and the error rates no
longer hold.

- A name is split at its last slash, so `for-next/core/3` is boot `3` of build `for-next/core`. Both
  labels have to match exactly. A name with no slash, or that matches no row of that side's file, is
  bad input. If it begins with a dash, write it as `--skip-after=-O2/3`.
- A skipped boot counts toward nothing, with or without `--gate` and `--budget`, and nor does a build
  that's left with no boot. Its rows still have to be valid. Give later boots new labels, or they're
  skipped with it.
- A benchmark with no boot left on one side is treated like one that only the other file has. With
  none left on either side it's still listed, as undecided, and the gate counts it as open.

## The gate
`--gate` answers one question: does this patch slow anything beyond your tolerance? With
`--gate --looks 3`, the example's report begins:

    Patch: open
      Open: exec, mmap
      The 95% confidence covers 3 benchmarks and 3 looks together.

    benchmark  verdict    speed ratio  95% joint interval
    exec       undecided       0.9963  0.9668 to 1.0267
    fork       faster          1.0792  1.0506 to 1.1087
    mmap       undecided       0.9892  0.8668 to 1.1289

Your confidence is shared among the N looks and the B benchmarks that either file has. So intervals,
verdicts, gains and the plan are worked out at 100 − (100 − confidence) / (B × N) percent.

The *floor* is the low end of the printed tolerance, 0.9804 by default. Whatever its verdict, a
benchmark is *cleared* if its interval starts at or above the floor, and *regressed* if it ends below
it. Any other is *open*, including one with a single boot, or that only one file has.

| Patch | When | Exit code |
|-|-|-|
| fail | Any benchmark is regressed | 1 |
| pass | All are cleared | 0 |
| open | Otherwise | 4 |

Exit codes 2 and 3 come first. The plan covers just the open benchmarks that both files have, and
there's none if the patch fails. This script follows plans until it has an answer, or runs out of
looks or plans. `run-round` is yours: it does what the plan says, and adds the new rows to the files.

```sh
looks=3
for look in $(seq $looks); do
  code=0
  verdicts before.csv after.csv --gate --looks $looks --budget 2h > report.txt || code=$?
  if [ $code != 4 ] || [ $look = $looks ]; then break; fi

  sed -n '/^  On each side, /,$p' report.txt > plan.txt
  [ -s plan.txt ] || break  # The report says why there's no plan.
  run-round plan.txt || exit 2
done
exit $code
```

**Keeping to N looks is up to you.** The command remembers nothing, so it can't count them. Choose N
before the first report, which counts as one, and keep it and the benchmarks the same for the whole
patch. The confidence doesn't cover any further look.

## Limits
- **Without `--gate`, the confidence is for one benchmark in one report.** With each further
  benchmark or round, a useless patch gets another chance to look like a change.
- **Resampling can't reach past its most extreme resample.** At the gate's high confidences, it's
  Student's interval that goes on widening. The limits below apply to the gate's error rates too.
- **Two boots a side can get a verdict, and the error rates assume roughly normal noise.** Two boots
  or two builds give a very wide interval, since two say little about a third. Skewed boots bring
  more false alarms, and a patch that slows only a rare boot can look equivalent until you've timed
  such a boot.
- **A single build can get a verdict, and the error rates cover only the builds that were timed.**
  If rebuilds differ, time several on each side.
- **Without `--warmup`, the error rates don't cover an opening that only some runs lose, whatever its
  size.** A coarse timer can cause one. See Warm-up, below.
- **Run labels have to sort in the order of running,** with fewer bytes first. Nothing else shows which
  were a boot's first runs.
- **Only runs and iterations that both sides timed can show a slowdown.** With one run per boot on
  either side, a patch that slows only later runs can pass.
- **Ungated plans can exceed the usual shape,** which can dilute an early slowdown, or overrun if stalls
  recur.
- **A plan keeps no spare time.** It fits the budget at the times that were measured. A round can run
  over by chance, or if a side's runs go on slowing down past the length that was timed on that side.
  So can one whose boots slow down from run to run, if it asks for more runs than usual, or than that
  side has timed.
- **Outward rounding can put a change right at the tolerance outside it.** Constant times of 1s before
  and 1.02s after are slower, though swapped they're equivalent.

## Warm-up
Unless you give `--warmup`, a run of five or more iterations loses its slow opening, up to half of
the run. A shorter run can't show its own warm-up, so it loses the benchmark's *usual warm-up*:

- For each side, take the median number of iterations trimmed from its runs of five or more, using
  the lower of two middle values. A side with no such run counts as 0. The usual warm-up is the
  larger of the two sides' numbers.
- Every run of under five iterations, on either side, loses that many opening iterations, whatever
  their times, even if that's over half of it. They count as warm-up in the report and in a plan's
  prices. Such a run never gets the "still looked slow halfway" warning.
- If that would leave nothing of a run, there's no report, and the exit code is 2. Remove such runs,
  or give `--warmup`.

**A benchmark with only short runs isn't trimmed unless you give `--warmup`.** Give it too if the
warm-up takes over half of a run, which may then lose none of it, or if only some runs lose their
opening. That happens to a warm-up that's close to the jitter, and can happen to a large one in runs
that go on to throttle. A coarse timer can make some runs seem to open slowly when none does. Warm-up
that's left in counts toward the means and the ratio. If more runs keep it on one side, a useless patch
can look like a change, and the gate can pass or fail the wrong patch, even where the sides' numbers
for the usual warm-up agree.

## Uneven sides
If runs speed up or slow down as they go, a side with longer runs has another mean, whatever the
patch does. So has a side that keeps a warm-up which the other loses, or one with fewer runs per boot
where a boot's first run is slow. None of those is allowed to decide a verdict:

- A benchmark's sides are *uneven* if some length of run, before trimming, makes up a different share
  of one side than of the other. Each run counts with the weight that it has in its side's mean.
  Equal shares, such as one boot in three and two in six, don't count.
- They're also uneven if some number of runs per boot does, weighing boots as the mean does.
- Without `--warmup`, they're also uneven if their two numbers for the usual warm-up differ.
- The *shared stretch* is the same positions in every run of both sides, counted from 1 before
  trimming. It begins just after `--warmup`, or else the usual warm-up, and ends at the length of the
  shortest run. If that leaves nothing, it's the last of those positions alone.
- Where uneven sides get an interval, a second is worked out from the shared stretch, with no more
  trimming. The printed interval is the smallest that holds both, and the verdict is on that. The
  summary's ratio, the means, counts, variation, gains and advice still come from the trimmed runs.
- If the runs per boot differ, the second interval has the shared stretch of only each boot's first K
  runs, where K is the fewest in any boot of either side.

The benchmark then gets a line with the stretch's positions and its own speed ratio:

    Run lengths differ: the interval also covers iterations 4 to 5 alone, with ratio 1.0000.

If only the warm-ups make the sides uneven, it begins "Warm-ups differ:". If the runs per boot differ,
this line takes the place of either:

    Runs per boot differ: the interval also covers runs 1 to 2 and iterations 2 to 3 alone, with ratio 0.8333.

**The price is that one run or boot that was cut short widens the interval,** since it shortens what's
shared for all the others. Remove it, or time both sides alike.

## The plan's shape
A patch may slow only a run's later iterations, or a boot's later runs, so a plan goes on timing what
you timed. A benchmark's *usual shape* is its median runs per boot, and its median run length before
trimming. Each is taken over both sides together, unweighted, using the larger of two middle values.

- A plan never asks for less of either, even if the budget is then too small.
- It asks for exactly that shape with `--gate`, or where the sides are uneven or have different numbers
  of the boots or builds that it adds.
- A warm-up that doesn't fit the usual length still gets a longer run, with room for it.

## What's proved
The proofs start from the timings as they were read, and cover the calls that don't panic. They show
that the answers follow from the intervals. They don't show that an interval holds the patch's true
effect, so **no error rate is proved.**

- **One boot.** A side with one boot leaves its benchmark undecided, however many iterations it has.
  A benchmark with two or more boots on each side gets an interval, unless its warm-up is refused.
- **Trimming** keeps every build, boot and run. It takes only an unbroken opening stretch of a run,
  and never all of it. With `--warmup`, every run loses just that many iterations. Without it, a short
  run loses the usual warm-up, and a longer one loses its slow opening, up to half of the run. A
  warm-up is refused exactly when it would leave nothing of a run. Working out what counts as slow,
  and so the usual warm-up, is only tested.
- **Skipping.** A name is split at its last slash, and refused if it has none. Given the boots to skip,
  a side keeps just the other boots, and just the builds that still have one. No benchmark is lost.
  Getting your names to that step is only tested, and so is the rule that a skipped boot's times never
  change a number in the report.
- **Pairing.** Every benchmark of either file is judged once, or marked as lacking a side. It's judged
  from the timings under its own name, with before and after the right way round, and with the
  tolerance, confidence, warm-up, resamples and seed that you gave.
- **The interval** holds the trimmed sides' speed ratio, their resampled interval and Student's.
  Working out those three is only tested, and so is making it no wider than they need. That none of
  them is negative or not a number is checked on every call.
- **Uneven sides.** Where sides that were found uneven get an interval, a second is worked out from
  just the shared stretch, of just each boot's first K runs if the runs per boot were found to differ.
  The benchmark's interval is then the smallest that holds both, so a verdict needs the shared stretch
  to agree. Other sides get no second interval. Telling whether sides are uneven is only tested, and so
  is putting runs in order.
- **The verdict** is equivalent exactly when the entire interval lies within the tolerance. Faster
  has a ratio above 1, and slower a ratio below 1. A benchmark's summary row has its own verdict.
  Printing its interval, and putting the rows into the report, are only tested.
- **The gate** passes a patch exactly when every benchmark of either file has an interval that starts
  at or above the floor, and the floor allows no slowdown beyond your tolerance. It fails a patch
  exactly when some interval ends below the floor. The report's first line comes from that decision,
  and so does its exit code, unless that's 3. Your confidence is shared among all the benchmarks and
  looks. Working out a share's percent is only tested.
- **A plan** has work for just the undecided benchmarks that both files have, or with `--gate` the
  open ones, and there's none for a patch that fails. Its work on both sides adds up to no more than
  the budget, at the costs that you give and the times that it estimates for each benchmark. It never
  takes an iteration to be quicker than the report's mean. The rest of estimating is only tested, and
  a real round can run over, as when planned runs are longer than the timed ones. If the report names
  a least budget in place of a plan, that's more than yours.
- **A plan's shape.** It never asks for fewer runs or shorter ones than the usual shape has. With
  `--gate`, or where the sides were found uneven or have different numbers of the boots or builds that
  it adds, it asks for just that shape, apart from longer runs for a warm-up that was found not to fit.
  Working out the usual shape, and what a warm-up needs, is only tested.
- **The printed plan** has the counts that were planned, and quotes a time between their estimated
  cost and the budget. If there's a report and the exit code is 0, 1 or 4, all of it was printed.

## What's only tested
- Reading the files, against a plain model, with the rows in any order and with a row repeated. Of
  that, just the last step is proved: a run keeps each of its rows once, in order, or is refused.
- That the whole report, with its plan and exit code, is the one for files without the skipped boots'
  rows, apart from the lists and any benchmark with no boot left.
- Reading the options, and refusing a boot to skip that matches no row. That good input gets a report,
  that bad input exits 2, and that 3 means lost output.
- The report's wording and layout, including its lists of names and how it spells a duration.
- The interval's confidence, by worked examples and by simulated experiments. Those count how often
  a useless patch is called a change, and how often a change just beyond the tolerance, either way,
  is called equivalent. At 95% confidence, that has to be at most 2.5% of the time. Their noise is normal.
- The gate's error rates, by following its plans on a simulated machine with normal noise. At 95%, at
  most 5% of patches may fail that slow ten benchmarks by just the tolerance, over three looks, or pass
  that slow one just beyond it, over eight. The script above is run too. Those patches slow every
  iteration alike. For patches that act anywhere in a boot, following the gate's plan has to leave the
  ratio as it was. That's tried on boots of one shape, with no jitter.
- Unevenness, against a plain model. That unequal lengths don't make a useless patch a change: on
  runs of any course with no noise, and by counting false alarms where they warm up, stall, throttle
  or speed up, and where only one side loses its warm-up.
- That unequal runs per boot don't make a change, or hide one that slows every run alike: on boots of
  any course with no noise, and by counting wrong answers where a boot's first run is slow.
- The usual warm-up, against a plain model, and by counting wrong verdicts where short and long runs
  share a clear warm-up, also after following a plan.
- The variation at each level and the advice, by worked examples and simulated noise. However the sides
  vary, doubling a level has to gain within ten points of what was said, on average.
- That the prices are enough: by following plans on machines whose runs start slowly or throttle, by
  pricing runs of many lengths whose times rise and fall in any order, by pricing boots whose first
  runs are slow, or for the gate whose runs take any times, and by adding up the printed plan from the
  timings.
- That following a plan narrows the interval on average, gets a clear warm-up in short runs trimmed,
  and doesn't move a useless patch's ratio, where the timed runs have one length and have shown how
  their pace changes. The narrowing is tried only on steady runs of four, whose boots vary the most.
- That there's a plan when one would help, and that it's a good one: against an exhaustive search of
  small plans, and by following it on a simulated machine.

A million timings on each side took 3 seconds and 71 MB on four cores. Fifteen million took 56
seconds and 900 MB. Uneven sides are resampled twice, and take up to twice as long.
