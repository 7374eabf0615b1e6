# Notes

## Open questions
- **Should sides that aren't uneven get the second interval when they're trimmed differently?** They
  don't, as the owner asked, and rule 5 below can then fail. Each side is trimmed by its own jitter,
  so a warm-up near the limit can go from one side and stay in the other. With four iterations 5%
  slow in runs of eight, 1% of jitter, and three boots against forty, 142 of 2,000 useless patches
  were called a change. With four 10% slow in runs of ten, and jitter of 1% before but 4% after, 199
  of 200 were. With `--warmup 4`, none of 200 was.
- **Should a plan also ask for no run shorter than the timed ones, where the sides differ?** The
  owner gave only an upper limit. Shorter runs cut the shared stretch, and the planner forecasts only
  the first interval. With runs of twenty 60s iterations, 30 boots against 29 and a budget of 30m, it
  asked for runs of one, and following it widened the printed interval in 84 of 89 tries. For the
  same reason it can say that nothing would narrow an interval that only the second makes wide.
- **Should the side with shorter runs be priced by the other side's longer ones?** Each side goes by
  its own timings, though a planned run can be as long as the other's. With runs of twenty against
  sixty that are 50% slower from the 21st iteration on, a 2h plan took up to 2h2m.

## Rules that must always hold
1. One boot on a side never gets me a verdict, however many iterations it holds.
2. Warm-up removal takes only an unbroken opening stretch of a run, and never all of it.
3. "Equivalent" means that the entire interval lies within my tolerance, and a change beyond my
   tolerance is called equivalent no more often than my confidence allows. That rate assumes roughly
   normal noise, and covers only the builds that were timed.
4. The plan never costs more than my budget.
5. A patch that does nothing is called faster or slower no more often than my confidence allows,
   even with few boots, however its runs speed up or slow down, and whatever their lengths on each
   side. That rate assumes roughly normal noise, and covers only the builds that were timed.
6. The same timings give me the same report, whatever order their rows are in.
7. A row that can't be used stops the command and is named. It's never skipped or counted twice.
8. The second interval only ever widens the first, and never gets a single boot a verdict.

## Other rules
- Columns are found by name, in any order or case, and other columns are ignored. No two may have the
  same name.
- A label names a unit only within its parent: boot 1 of two builds is two boots.
- Two rows with the same five labels are refused, and so is a time outside 1e-15 to 1e9 seconds.
- A benchmark that only one file has is undecided, and is left out of the plan. It isn't trimmed, so
  its short runs are never refused.
- At every level, a mean weighs its units equally, however many timings each holds.
- In a run of five or more iterations, detected warm-up is the opening iterations that are over three
  standard deviations of the side's jitter slower than the median of the run's later half. It's at
  most half of the run. Such a run gets a warning if it's slow for all of its first half.
- A `--warmup` that would leave nothing of some run is refused.
- Where a warm-up would leave nothing of several runs, the refusal names just one of them.
- The tolerance works both ways alike: 2% allows ratios from 1 / 1.02 to 1.02.
- An interval always holds its ratio. It's rounded outward to four places, and the verdict is on
  those printed numbers.
- The resampled interval is widened where Student's t on the top level is wider.
- An interval that's wholly within the tolerance is equivalent, even if it leaves out 1. Any other
  that leaves out 1 is faster or slower, even if part of it is within the tolerance.
- Uneven sides with a single boot get no line about run lengths, but their planned runs are limited.
- A mean is shown in ns, us, ms or s. One that rounds up to 1000 of a unit below seconds takes the next.
- A level that's never repeated has no variation or gain of its own, and counts in the level above.
- A variation of under a trillionth of the mean counts as none.
- A gain is an estimate for that benchmark alone, as if no other shared its builds and boots.
- The next round adds to the results. The budget covers the new work on both sides and all benchmarks
  together.
- The plan covers every undecided benchmark that both files have, and they share its builds and
  boots. It does the same on both sides, and aims at the least sum of their squared margins.
- The plan makes new builds if one of those benchmarks has several on either side. Otherwise it
  boots the builds that are there. It never adds runs to a boot that's over.
- A planned run has room for the longest warm-up that its benchmark has shown. If all its runs are
  too short to trim, and they open more slowly than chance would explain, it has at least six
  iterations, unless `--warmup` is given.
- If the sides have different numbers of the boots or builds that a plan adds, and the trimmed runs
  change pace by more than chance would explain, a planned run has the median length of the side
  with more, or else the least that has room for the warm-up. Short runs with a plain warm-up still
  get longer ones.
- A planned run is taken to follow the course of the timed ones, and then to go on as they ended. So
  an iteration is priced at the steady mean, at the mean of the runs' later halves or at the longest
  runs' last iteration, whichever is most. A run also pays the most that the average run ever fell
  behind that pace, which covers its warm-up, trimmed or not. A stall at the very end of the longest
  runs looks like throttling, and makes for a smaller plan.
- With one boot on each side, the plan takes boots to vary by 1%.
- There's no plan if the budget can't cover one boot on each side with a run of each benchmark, or if
  what it covers wouldn't narrow the trimmed runs' intervals. The report says which. A side's second
  build often widens them, since it's then bounded by two builds and not by its many boots.
- A budget or a cost is from 0s to a year.
