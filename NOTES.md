# Notes

## Open questions
- **Should the gate pass a patch whose sides have unequal runs per boot?** It can, if both intervals
  clear the floor. So rule 13 holds for a slowdown in the runs that every boot has, but one in later runs
  that a side never timed can pass.
- **Should a short run after a boot's first K shorten the shared stretch?** It does. The stretch is
  worked out from all the runs, and then taken from the first K.
- **Should a gated plan lengthen short runs that open slowly on just one side?** It does, to six, as
  for any warm-up that doesn't fit. If the patch caused that opening, the next report trims it,
  and can pass. `--warmup` prevents that.

## Rules that must always hold
1. One boot on a side never gets me a verdict, however many iterations it holds.
2. Warm-up removal takes only an unbroken opening stretch of a run, and never all of it.
3. "Equivalent" means that the entire interval lies within my tolerance, and a change beyond my
   tolerance is called equivalent no more often than my confidence allows. That rate assumes roughly
   normal noise, and covers only the builds that were timed. Without `--warmup`, it doesn't cover an
   opening that only some runs lose, whatever its size.
4. The plan never costs more than my budget at the measured times, even where a boot's first run is
   slow.
5. A patch that does nothing is called faster or slower no more often than my confidence allows,
   even with few boots, however its runs speed up or slow down, and whatever their lengths on each
   side. That rate has the same limits as the one in rule 3.
6. The same timings give me the same report, whatever order their rows are in.
7. A row that can't be used stops the command and is named, even in a skipped boot. It's never skipped
   or counted twice.
8. The second interval only ever widens the first, and never gets a single boot a verdict.
9. A gated report exits 0 only if every benchmark of either file has an interval that rules out a
   slowdown beyond my tolerance.
10. Over all my benchmarks and declared looks, the gate fails a patch that slows nothing beyond my
    tolerance, or passes one that does, no more often than my confidence allows, within the limits
    on the rates in rules 3 and 5.
11. How long a skipped boot's iterations took never changes a number in the report.
12. No plan asks for less than the usual shape, and a gated one asks for more only to fit a warm-up.
13. With runs labeled in order, unequal runs per boot don't make a useless patch a change, or pass a
    slowdown, more often than my confidence allows.

## Other rules
- Columns are found by name, in any order or case, and other columns are ignored. No two may have the
  same name.
- A label names a unit only within its parent: boot 1 of two builds is two boots.
- Two rows with the same five labels are refused, and so is a time outside 1e-15 to 1e9 seconds.
- A benchmark that only one file has is undecided, and is left out of the plan. It isn't trimmed, so
  its short runs are never refused.
- A benchmark whose boots on one side are all skipped is reported as if that file didn't have it.
- A benchmark with no boot left on either side stays in the report as undecided, and is left out of
  the plan. With `--gate` it's open, and has its share of the confidence.
- Spaces around a label in a file are dropped, but those in the name of a boot to skip aren't.
- A boot whose own label has a slash can't be skipped, since a name is split at its last one.
- The lists of skipped boots spell names as the summary does.
- Where several names of boots to skip are bad, the refusal gives just one of them.
- At every level, a mean weighs its units equally, however many timings each holds.
- In a run of five or more iterations, detected warm-up is the opening iterations that are over three
  standard deviations of the side's jitter slower than the median of the run's later half. It's at
  most half of the run. Such a run gets a warning if it's slow for all of its first half.
- A `--warmup` that would leave nothing of some run is refused.
- Where a warm-up would leave nothing of several runs, the refusal names just one of them.
- The tolerance works both ways alike: 2% allows ratios from 1 / 1.02 to 1.02.
- An interval always holds its ratio. It's rounded outward to four places, and the verdict is on
  those printed numbers.
- Only an interval's upper end prints as "inf". Its lower end and the ratio are always numbers.
- The resampled interval is widened where Student's t on the top level is wider.
- An interval that's wholly within the tolerance is equivalent, even if it leaves out 1. Any other
  that leaves out 1 is faster or slower, even if part of it is within the tolerance.
- Sides whose usual warm-ups agree don't become uneven because different shares of their runs lose it.
- Uneven sides with a single boot get no line about how they differ, but their plan has just the
  usual shape.
- A mean is shown in ns, us, ms or s. One that rounds up to 1000 of a unit below seconds takes the next.
- A level that a side never repeated has no variation of its own there, and counts in the level above.
- Each side's part of a gain comes from its own variation in the table. A level has a gain if either
  side repeated it. A plan goes by the two sides' variation together.
- A variation of under a trillionth of the mean counts as none.
- A gain is an estimate for that benchmark alone, as if no other shared its builds and boots.
- The next round adds to the results. The budget covers the new work on both sides and all benchmarks
  together.
- A plan's benchmarks share its builds and boots. It does the same on both sides, and aims at the
  least sum of their squared margins.
- The plan makes new builds if one of those benchmarks has several on either side. Otherwise it
  boots the builds that are there. It never adds runs to a boot that's over.
- A planned run has room for the longest warm-up that its benchmark has shown. A detected one fits the
  usual length if that's at least five, and at least twice the warm-up. If it doesn't fit, the run has
  twice the warm-up and four more iterations.
- If all of a benchmark's runs are too short to trim, and they open more slowly than chance would
  explain, a planned run has at least six iterations, unless `--warmup` is given. Where the sides have
  different numbers of the boots or builds that the plan adds, and the runs' means depend on their
  length, that takes an opening that's well beyond the jitter, with no slowing down after it.
- A plan prices each side by its own timings, even for a run as long as only the other side's.
- A planned run is taken to follow the course of the timed ones, and then to go on as they ended. So
  an iteration is priced at the steady mean, at the mean of the runs' later halves or at the longest
  runs' last iteration, whichever is most. A run also pays the most that the average run ever fell
  behind that pace, which covers its warm-up, trimmed or not. A stall at the very end of the longest
  runs looks like throttling, and makes for a smaller plan.
- Runs are priced by all of a side's runs, or by just as many of each boot's first as the usual shape
  has, whichever are slower. A boot with fewer is taken to go on slowing down as the others did. Any
  runs beyond those are given the same price.
- With one boot on each side, the plan takes boots to vary by 1%.
- There's no plan if the budget can't cover one boot on each side with each benchmark's usual shape,
  or if what it covers wouldn't narrow the trimmed runs' intervals. The report says which. A side's
  second build often widens them, since it's then bounded by two builds and not by its many boots.
- A budget or a cost is from 0s to a year.
- The gate's lists spell and order names as the summary does, and an empty list loses its line.
- A gated report has a "Next round" only with `--budget`, like any other. If the only open benchmarks
  are in one file, it says that none is needed, and the patch stays open.
