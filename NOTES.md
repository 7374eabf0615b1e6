# Notes

## Open questions
- **Is a small but certain change "faster"?** SPEC.md defines only "equivalent". Here an interval
  that's wholly within the tolerance is equivalent, even if it leaves out 1. Any other that leaves
  out 1 is faster or slower, even if part of it is within the tolerance, so that a known regression
  is never called undecided.
- **What if only one side has a single boot?** It's undecided too, since nothing bounds that side.
- **What if a side has a single build?** It can get a verdict, which then holds for that build
  alone, and the report says so. SPEC.md asks only for a second boot.
- **Is plain resampling enough?** No: from two or three boots it gives intervals that are far too
  narrow. So the resampled interval is widened where Student's t on the top level is wider.
- **Does the next round replace the results or add to them?** It adds to them. The budget covers the
  new work on both sides and all benchmarks together.

## Rules that must always hold
1. One boot on a side never gets me a verdict, however many iterations it holds.
2. Warm-up removal takes only an unbroken opening stretch of a run, and never all of it.
3. "Equivalent" means that the entire interval lies within my tolerance.
4. The plan never costs more than my budget.
5. A patch that does nothing is called faster or slower no more often than my confidence allows,
   even with few boots.
6. The same timings give me the same report, whatever order their rows are in.
7. A row that can't be used stops the command and is named. It's never skipped or counted twice.
