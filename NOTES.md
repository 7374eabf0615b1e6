# Notes

## Open questions
- **What if a warm-up is so faint that only some long runs show it?** The usual warm-up is followed
  as the owner gave it, and then rule 5 below can fail: short runs keep what many long ones lose, or
  the reverse. With a first iteration 3% slow, 1% of jitter, twenty boots a side that vary by 0.2%,
  and runs of two before and eight after, 95 of 400 useless patches were called a change. With
  `--warmup 1`, none was. Mending it takes another rule for trimming, or a wider interval.
- **Should sides whose runs differ in length be refused, or warned of?** They aren't, since the owner
  asked that runs of five or more and the report's form stay as they are. Rule 5 can then fail. With
  three iterations of 1.5s and the rest 1s, runs of five before and twelve after give "faster, 1.3000"
  and no warning. Where one iteration in ten stalls, opening stalls are trimmed as warm-up, and runs
  of six against forty made 30 of 100 useless patches slower. The right `--warmup` mends both.
- **Should the confidence cover several rounds together?** It's for one report. Following plans for
  up to ten rounds, and stopping at the first verdict, called 72 of 400 useless patches a change.
  Allowing for that would widen every interval.
- **Should a plan ever lengthen runs when one side has more boots?** It does, if the timed runs keep
  an even pace. On a machine that throttles just past the timed length, with twenty boots against
  two, that called 89 of 100 useless patches a change. The alternative is to add only runs and boots.
- **Should a verdict need more than two boots?** The interval takes noise to be normal. With skewed
  boots, four against forty, 83 of 1,000 useless patches were called a change. A patch that made one
  boot in ten 50% slower was called equivalent in 159 of 400 tries with eight boots a side.
- **Should a plan leave some of the budget spare?** It doesn't. Rule 4 below holds at the times that
  were measured, so a round can still run over by chance, or if runs go on slowing down past the
  length that was timed. From three boots that vary by 5%, 63 of 298 rounds ran over, by up to 3%.
  With rare stalls it was up to 10%.
- **Is a small but certain change "faster"?** SPEC.md defines only "equivalent". Here an interval
  that's wholly within the tolerance is equivalent, even if it leaves out 1. Any other that leaves
  out 1 is faster or slower, even if part of it is within the tolerance, so that a known regression
  is never called undecided.
- **What if only one side has a single boot?** It's undecided too, since nothing bounds that side.
- **What if a side has a single build?** It can get a verdict, which then holds for that build
  alone, and the report says so. SPEC.md asks only for a second boot. Where rebuilds vary by 2% and
  boots by 1%, 277 of 400 useless patches were called a change.
- **Is plain resampling enough?** No: from two or three boots it gives intervals that are far too
  narrow. So the resampled interval is widened where Student's t on the top level is wider.
- **Does the next round replace the results or add to them?** It adds to them. The budget covers the
  new work on both sides and all benchmarks together.

## Rules that must always hold
1. One boot on a side never gets me a verdict, however many iterations it holds.
2. Warm-up removal takes only an unbroken opening stretch of a run, and never all of it.
3. "Equivalent" means that the entire interval lies within my tolerance, and a change beyond my
   tolerance is called equivalent no more often than my confidence allows.
4. The plan never costs more than my budget.
5. A patch that does nothing is called faster or slower no more often than my confidence allows,
   even with few boots, and also when short and long runs with the same warm-up are mixed.
6. The same timings give me the same report, whatever order their rows are in.
7. A row that can't be used stops the command and is named. It's never skipped or counted twice.

## Other rules
- Columns are found by name, in any order or case, and other columns are ignored. No two may have the
  same name.
- A label names a unit only within its parent: boot 1 of two builds is two boots.
- Two rows with the same five labels are refused, and so is a time outside 1e-15 to 1e9 seconds.
- A benchmark that only one file has is undecided, and is left out of the plan. It isn't trimmed, so
  its short runs are never refused.
- At every level, a mean weighs its units equally, however many timings each holds.
- In a run of five or more iterations, detected warm-up is the opening iterations that are over three
  standard deviations of the side's jitter slower than the median of the run's later half. It's at
  most half of the run. Such a run gets a warning if it's slow for all of its first half.
- A `--warmup` that would leave nothing of some run is refused.
- Where a warm-up would leave nothing of several runs, the refusal names just one of them.
- The tolerance works both ways alike: 2% allows ratios from 1 / 1.02 to 1.02.
- An interval always holds its ratio. It's rounded outward to four places, and the verdict is on
  those printed numbers.
- A level that's never repeated has no variation or gain of its own, and counts in the level above.
- A variation of under a trillionth of the mean counts as none.
- A gain is an estimate for that benchmark alone, as if no other shared its builds and boots.
- The plan covers every undecided benchmark that both files have, and they share its builds and
  boots. It does the same on both sides, and aims at the least sum of their squared margins.
- The plan makes new builds if one of those benchmarks has several on either side. Otherwise it
  boots the builds that are there. It never adds runs to a boot that's over.
- A planned run has room for the longest warm-up that its benchmark has shown. If all its runs are
  too short to trim, and they open more slowly than chance would explain, it has at least six
  iterations, unless `--warmup` is given.
- If the sides have different numbers of the boots or builds that a plan adds, and the trimmed runs
  change pace by more than chance would explain, a planned run has the median length of the side
  with more, or else the least that has room for the warm-up. Short runs with a plain warm-up still
  get longer ones.
- A planned run is taken to follow the course of the timed ones, and then to go on as they ended. So
  an iteration is priced at the steady mean, at the mean of the runs' later halves or at the longest
  runs' last iteration, whichever is most. A run also pays the most that the average run ever fell
  behind that pace, which covers its warm-up, trimmed or not. A stall at the very end of the longest
  runs looks like throttling, and makes for a smaller plan.
- With one boot on each side, the plan takes boots to vary by 1%.
- There's no plan if the budget can't cover one boot on each side with a run of each benchmark, or if
  what it covers wouldn't narrow the intervals. The report says which. A side's second build often
  widens them, since it's then bounded by two builds and not by its many boots.
- A budget or a cost is from 0s to a year.
