# Notes

## Rules that must always hold
1. One boot on a side never gets me a verdict or an interval of either kind, however many iterations
   it holds.
2. Warm-up removal takes only an unbroken opening stretch of a run, and never all of it.
3. "Equivalent" means that the entire interval lies within my tolerance. A gated report exits 0 only
   if every benchmark of either file has an interval that rules out a slowdown beyond my tolerance.
4. The second interval only ever widens the first.
5. I get a wrong answer no more often than my confidence allows. An answer is wrong if it calls a
   useless patch faster or slower, or a change beyond my tolerance equivalent. The gate's is wrong if
   it fails a patch that slows nothing beyond my tolerance, or passes one that does, and its rate is
   over all my benchmarks and declared looks.
   - That holds even with few boots, however runs speed up or slow down, and whatever their lengths
     on each side. With runs labeled in order, it holds for unequal runs per boot too, where it covers
     the runs that every boot has.
   - It assumes roughly normal noise, and covers only the builds that were timed. Without `--warmup`,
     it doesn't cover an opening that only some runs lose, whatever its size.
6. The plan never costs more than my budget at the measured times, even where a boot's first run is
   slow.
7. No plan asks for less than the usual shape, and a gated one asks for more only to fit a warm-up.
8. The same timings give me the same report, whatever order their rows are in.
9. A row that can't be used stops the command and is named, even in a skipped boot. It's never skipped
   or counted twice.
10. How long a skipped boot's iterations took never changes a number in the report.

## Other rules

### Input
- Columns are found by name, in any order or case, and other columns are ignored. No two may have the
  same name.
- A label names a unit only within its parent: boot 1 of two builds is two boots.
- Two rows with the same five labels are refused, and so is a time outside 1e-15 to 1e9 seconds.
- Spaces around a label in a file are dropped, but those in the name of a boot to skip aren't. A boot
  whose own label has a slash can't be skipped.
- A budget or a cost is from 0s to a year.
- Where several names of boots to skip are bad, or a warm-up would leave nothing of several runs, the
  refusal names just one of them.
- A benchmark that lacks timings on a side, or on both, is undecided and is left out of the plan. It
  isn't trimmed, so its short runs are never refused.

### Warm-up and intervals
- In a run of five or more iterations, the slow opening is the iterations that are over three standard
  deviations of the side's jitter slower than the median of the run's later half. Such a run gets a
  warning if it's slow for all of its first half.
- At every level, a mean weighs its units equally, however many timings each holds.
- The resampled interval is widened where Student's t on the top level is wider.
- An interval is rounded outward to four places, and the verdict is on those printed numbers.
- The tolerance works both ways alike: 2% allows ratios from 1 / 1.02 to 1.02.
- An interval that's wholly within the tolerance is equivalent, even if it leaves out 1. Any other
  that leaves out 1 is faster or slower, even if part of it is within the tolerance.

### The report
- An interval's lower end and the ratio are always numbers, and never "inf".
- A mean is shown in ns, us, ms or s. One that rounds up to 1000 of a unit below seconds takes the next.
- The gate's lists and those of skipped boots spell names as the summary does. The gate's have the
  summary's order too, and an empty list loses its line.
- Uneven sides with a single boot get no line about how they differ, but their plan has just the
  usual shape.
- A level that a side never repeated has no variation of its own there, and counts in the level above.
  A variation of under a trillionth of the mean counts as none.
- A level has a gain if either side repeated it, and each side's part comes from its own variation in
  the table. A gain is an estimate for that benchmark alone, as if no other shared its builds and boots.

### The plan
- A plan's benchmarks share its builds and boots. It does the same on both sides, and aims at the
  least sum of their squared margins.
- It goes by the two sides' variation together. With one boot on each side, it takes boots to vary
  by 1%.
- It makes new builds if one of its benchmarks has several on either side. Otherwise it boots the
  builds that are there. It never adds runs to a boot that's over.
- A planned run has room for the longest warm-up that its benchmark has shown. A detected one fits the
  usual length if that's at least five, and at least twice the warm-up. If it doesn't fit, the run has
  twice the warm-up and four more iterations.
- If all of a benchmark's runs are too short to trim, and on one side or both they open more slowly than
  chance would explain, a planned run has at least six iterations, even with `--gate`, unless `--warmup`
  is given. Where the sides have different numbers of the boots or builds that the plan adds, and the
  runs' means depend on their length, that takes an opening that's well beyond the jitter, with no
  slowing down after it.
- Each side is priced by its own timings, even for a run as long as only the other side's. A planned
  run is taken to follow the course of the timed ones, and then to go on as they ended. So an
  iteration is priced at the steady mean, at the mean of the runs' later halves or at the longest
  runs' last iteration, whichever is most. A run also pays the most that the average run ever fell
  behind that pace, which covers its warm-up, trimmed or not. A stall at the very end of the longest
  runs looks like throttling, and makes for a smaller plan.
- Runs are priced by all of a side's runs, or by just as many of each boot's first as the usual shape
  has, whichever are slower. A boot with fewer is taken to go on slowing down as the others did. Any
  runs beyond those are given the same price.
- There's no plan if the budget can't cover one boot on each side with each benchmark's usual shape,
  or if what it covers wouldn't narrow the trimmed runs' intervals. The report says which. A side's
  second build often widens them, since it's then bounded by two builds and not by its many boots.
- If the only open benchmarks lack timings on a side, a gated report says that no round is needed, and
  the patch stays open.
