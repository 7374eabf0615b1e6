# Reviews

## 2027-01-08, of d33a335
One bug was found.

### Bug: following the plan gets a 5% slowdown through the gate
Runs have 20 iterations of 1s. With the patch, iterations 11 to 20 take 1.1s. Boots vary by up to 3%.

```sh
rows() {  # first boot, last boot, iterations per run, seconds for each one after the tenth
  awk -v a=$1 -v z=$2 -v n=$3 -v late=$4 'BEGIN {
    for (b = a; b <= z; b++) for (i = 1; i <= n; i++)
      print "fork,1," b ",1," i "," (i <= 10 ? 1 : late) * (0.97 + 0.03 * ((b - 1) % 3)) }'
}
echo benchmark,build,boot,run,iteration,seconds | tee before.csv > after.csv
rows 1 3 20 1 >> before.csv; rows 1 3 20 1.1 >> after.csv
verdicts before.csv after.csv --gate --looks 2 --budget 2h  # It plans 51 boots, with runs of 9.
rows 4 54 9 1 >> before.csv; rows 4 54 9 1.1 >> after.csv
verdicts before.csv after.csv --gate --looks 2 --budget 2h
```

**The right answer** is fail, or at worst open. The patch slows the benchmark as it was timed by 5%,
and every run that reaches iteration 11 shows it. NOTES.md's rules 3 and 10 allow "equivalent" or
"pass" at most 5% of the time, and the limits that they name don't account for this.

**The program** first says open, with the true ratio of 0.9524. After its own plan is followed, it
says `Patch: pass` and `equivalent  0.9972  0.9857 to 1.0089`, and exits 0, with no warning about the
runs. Without `--gate`, the plan and the verdict are the same. Spending the 2h on runs of 20 instead
(42 boots) gives fail, with 0.9409 to 0.9640.

It happens with normal noise too, and also fails a good patch. Each row is 200 simulated patches that
start from three boots a side and runs of 20, and follow `--gate --looks 3 --budget 2h`. Iterations
vary by 0.5%. At most 10 may be wrong. With the same boots but runs of 20, all were right.

| Patch | Wrong answer | Boots vary by 2% | By 3% |
|-|-|-|-|
| The one above | pass | 46 | 122 |
| Each iteration takes 5ms more than the last, from 1s, so a run is 4.75% slower | pass | 58 | 100 |
| Ten of 1s and ten of 1.1s become twenty of 1.04s, so a run is 1% faster | fail | 51 | 134 |

The wrong pass was also seen with a plan that adds builds, and with sides that were uneven because
one run was cut to 5 iterations.

### For the owner to decide
README.md or NOTES.md allows each of these. Each was seen, and could hurt.

1. **A plan can overrun with no noise and no throttling.** Take three boots a side and runs of 30, in
   which iterations 1, 11, 21 and so on take 0.1s, and the rest 0.01s. `--budget 2h` plans 48 boots
   with runs of 841, and quotes 1h59m38s. They add up to 2h3m18s. NOTES.md's pricing allows that, but
   rule 4 doesn't, and README.md's Limits don't give this cause.
2. **Warm-up that's left in can pass a slowdown, with no warning.** Runs have eight iterations of
   1.2s, and then two of 1s before and 1.05s after. Ten boots of ten runs pass, at 0.9915, and with
   `--warmup 8` they fail, at 0.9524. Runs of four with three of warm-up do likewise.
3. **A faint warm-up makes a useless patch a change.** The first of six iterations is 20% slow, and
   jitter is 0.5% before and 5% after. With 40 boots of ten runs and `--tolerance 0.5`, 93 of 100
   were called slower.
4. **A slowdown at the start of every run passes as warm-up.** A patch that triples the first 9 of 20
   iterations makes a run 90% longer. It's equivalent and exits 0, with a "Warm-ups differ" line.
5. **The gate passes what it hasn't timed.** With four boots a side, a patch that slows one boot in
   ten by half passed 136 times in 200. With one build a side, and rebuilds that vary by 3%, a
   useless patch failed 60 times in 200. The report cautions about one build, but a script that
   reads the exit code doesn't see that.
6. **Following a plan can end in a refusal.** Runs take 2s, 1.5s and 1.2s, and would then settle at
   1s. The plan asks for longer runs, in the same files. The next report exits 2, since the usual
   warm-up now leaves nothing of the first runs. That happened 100 times in 100.
7. **Some disturbed boots can't be skipped.** A blank or zero time in a skipped boot exits 2, which is
   NOTES.md's open question. So does naming a boot whose label has a slash, such as the date `01/02`.
8. **Damage that's still valid CSV goes unnoticed.** A file cut inside its last number is read with
   the shorter number. Two lone `"` cells in an ignored column, such as ditto marks, make one cell of
   all that's between them, so a row is lost.

### What else was tried, and was right
- **Files:** byte-order marks, CRLF, quotes, spaces, blank lines, extra and missing cells, odd numbers,
  invalid UTF-8, the same content twice, names that look like the report's own lines, pipes, links,
  and a full or closed output.
- **Skipping:** labels with slashes, commas, dashes, newlines and escapes, bad names, and every boot.
- **1,500 random suites,** with the ends of the ranges for times, costs, budget, tolerance, confidence,
  looks and seed. None panicked, and the ratios matched a separate model of trimming and means. In
  1,189, the report was compared with that for shuffled files without the skipped rows, and was equal.
- **Error rates:** useless patches with 2 to 30 boots, and following the gate's plans for patches that
  slow every iteration by 0%, 2%, 2.1% and 5%.
- **Size:** two million timings a side, 200,000 boots with 10,000 skipped, 100,000 builds, 50,000
  benchmarks, and a year's budget for 2,000 benchmarks. The slowest took 22 seconds.
