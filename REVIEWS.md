# Reviews

## 2027-01-08, of d33a335
One bug was found.

### Bug: following the plan gets a 5% slowdown through the gate
Runs have 20 iterations of 1s. With the patch, iterations 11 to 20 take 1.1s. Boots vary by up to 3%.

```sh
rows() {  # first boot, last boot, iterations per run, seconds for each one after the tenth
  awk -v a=$1 -v z=$2 -v n=$3 -v late=$4 'BEGIN {
    for (b = a; b <= z; b++) for (i = 1; i <= n; i++)
      print "fork,1," b ",1," i "," (i <= 10 ? 1 : late) * (0.97 + 0.03 * ((b - 1) % 3)) }'
}
echo benchmark,build,boot,run,iteration,seconds | tee before.csv > after.csv
rows 1 3 20 1 >> before.csv; rows 1 3 20 1.1 >> after.csv
verdicts before.csv after.csv --gate --looks 2 --budget 2h  # It plans 51 boots, with runs of 9.
rows 4 54 9 1 >> before.csv; rows 4 54 9 1.1 >> after.csv
verdicts before.csv after.csv --gate --looks 2 --budget 2h
```

**The right answer** is fail, or at worst open. The patch slows the benchmark as it was timed by 5%,
and every run that reaches iteration 11 shows it. NOTES.md's rules 3 and 10 allow "equivalent" or
"pass" at most 5% of the time, and the limits that they name don't account for this.

**The program** first says open, with the true ratio of 0.9524. After its own plan is followed, it
says `Patch: pass` and `equivalent  0.9972  0.9857 to 1.0089`, and exits 0, with no warning about the
runs. Without `--gate`, the plan and the verdict are the same. Spending the 2h on runs of 20 instead
(42 boots) gives fail, with 0.9409 to 0.9640.

It happens with normal noise too, and also fails a good patch. Each row is 200 simulated patches that
start from three boots a side and runs of 20, and follow `--gate --looks 3 --budget 2h`. Iterations
vary by 0.5%. At most 10 may be wrong. With the same boots but runs of 20, all were right.

| Patch | Wrong answer | Boots vary by 2% | By 3% |
|-|-|-|-|
| The one above | pass | 46 | 122 |
| Each iteration takes 5ms more than the last, from 1s, so a run is 4.75% slower | pass | 58 | 100 |
| Ten of 1s and ten of 1.1s become twenty of 1.04s, so a run is 1% faster | fail | 51 | 134 |

The wrong pass was also seen with a plan that adds builds, and with sides that were uneven because
one run was cut to 5 iterations.

### For the owner to decide
README.md or NOTES.md allows each of these. Each was seen, and could hurt.

1. **A plan can overrun with no noise and no throttling.** Take three boots a side and runs of 30, in
   which iterations 1, 11, 21 and so on take 0.1s, and the rest 0.01s. `--budget 2h` plans 48 boots
   with runs of 841, and quotes 1h59m38s. They add up to 2h3m18s. NOTES.md's pricing allows that, but
   rule 4 doesn't, and README.md's Limits don't give this cause.
2. **Warm-up that's left in can pass a slowdown, with no warning.** Runs have eight iterations of
   1.2s, and then two of 1s before and 1.05s after. Ten boots of ten runs pass, at 0.9915, and with
   `--warmup 8` they fail, at 0.9524. Runs of four with three of warm-up do likewise.
3. **A faint warm-up makes a useless patch a change.** The first of six iterations is 20% slow, and
   jitter is 0.5% before and 5% after. With 40 boots of ten runs and `--tolerance 0.5`, 93 of 100
   were called slower.
4. **A slowdown at the start of every run passes as warm-up.** A patch that triples the first 9 of 20
   iterations makes a run 90% longer. It's equivalent and exits 0, with a "Warm-ups differ" line.
5. **The gate passes what it hasn't timed.** With four boots a side, a patch that slows one boot in
   ten by half passed 136 times in 200. With one build a side, and rebuilds that vary by 3%, a
   useless patch failed 60 times in 200. The report cautions about one build, but a script that
   reads the exit code doesn't see that.
6. **Following a plan can end in a refusal.** Runs take 2s, 1.5s and 1.2s, and would then settle at
   1s. The plan asks for longer runs, in the same files. The next report exits 2, since the usual
   warm-up now leaves nothing of the first runs. That happened 100 times in 100.
7. **Some disturbed boots can't be skipped.** A blank or zero time in a skipped boot exits 2, which is
   NOTES.md's open question. So does naming a boot whose label has a slash, such as the date `01/02`.
8. **Damage that's still valid CSV goes unnoticed.** A file cut inside its last number is read with
   the shorter number. Two lone `"` cells in an ignored column, such as ditto marks, make one cell of
   all that's between them, so a row is lost.

### What else was tried, and was right
- **Files:** byte-order marks, CRLF, quotes, spaces, blank lines, extra and missing cells, odd numbers,
  invalid UTF-8, the same content twice, names that look like the report's own lines, pipes, links,
  and a full or closed output.
- **Skipping:** labels with slashes, commas, dashes, newlines and escapes, bad names, and every boot.
- **1,500 random suites,** with the ends of the ranges for times, costs, budget, tolerance, confidence,
  looks and seed. None panicked, and the ratios matched a separate model of trimming and means. In
  1,189, the report was compared with that for shuffled files without the skipped rows, and was equal.
- **Error rates:** useless patches with 2 to 30 boots, and following the gate's plans for patches that
  slow every iteration by 0%, 2%, 2.1% and 5%.
- **Size:** two million timings a side, 200,000 boots with 10,000 skipped, 100,000 builds, 50,000
  benchmarks, and a year's budget for 2,000 benchmarks. The slowest took 22 seconds.

## 2027-01-08, of 0c92662
This second review looked where the first didn't: the order of runs in a boot, the advice, and sides
that vary differently. Four more bugs were found. The code is the same, so the bug above still stands.
Simulated noise is normal, and options have their defaults unless they're given.

### Bug 1: the number of runs in a boot can decide the gate
The first run after a boot is 10% slow, as with a cold cache. The patch does nothing, but there are
ten runs a boot before it and two after. Boots vary by up to 3%.

```sh
rows() {  # boots, runs per boot, seconds for an iteration in a boot's first run, and in later runs
  awk -v boots=$1 -v runs=$2 -v cold=$3 -v warm=$4 'BEGIN {
    print "benchmark,build,boot,run,iteration,seconds"
    for (b = 1; b <= boots; b++) for (r = 1; r <= runs; r++) for (i = 1; i <= 6; i++)
      print "fork,1," b "," r "," i "," (r == 1 ? cold : warm) * (0.97 + 0.03 * (b % 3)) }'
}
rows 30 10 11 10 > before.csv; rows 30 2 11 10 > after.csv
verdicts before.csv after.csv --gate
```

**The right answer** is pass, or at worst open. Every row of after.csv is in before.csv, with the same
time. NOTES.md's rules 5 and 10 allow "slower" or "fail" at most 5% of the time, and nothing tells a
user to give both sides as many runs.

**The program** says `Patch: fail` and `slower  0.9619  0.9457 to 0.9794`, and exits 1, with no warning
that the sides differ.

It passes real slowdowns too, and its own plan can lead there, by asking for one run a boot where ten
were timed. Each row is 200 simulated patches, of which at most 10 may be wrong. Boots vary by 2%, and
runs and iterations by 0.5%. With ten runs in every boot, none was wrong.

| Patch | Timings | Wrong answer | Times |
|-|-|-|-|
| Does nothing | As above | fail | 136 |
| Slows everything by 4% | As above, but two runs before and ten after | pass | 144 |
| Slows all but a boot's first run by 5% | No cold run. Three boots of ten runs a side, and then the plan of `--gate --looks 2 --budget 2h` | pass | 99 |

Unlike in the first review's bug, all the iterations of a run are alike here.

### Bug 2: an 8h plan takes over 9h where a boot's first run is slow
Iterations take 360s in a boot's first run, and 300s in its other nine. With `rows` from above:

```sh
rows 3 10 360 300 | tee before.csv > after.csv
verdicts before.csv after.csv --budget 8h
```

**The right answer** is a plan that fits 8h, by SPEC.md and rule 4. README.md says that a plan "fits
the budget at the times that were measured", and runs over only by chance or past the timed length.

**The program** plans 39 boots a side, each with one run of one iteration, and quotes 7h57m6s. Every
one of those is a first run, and those were measured at 360s. So the round takes
2 × 39 × (60s + 1s + 360s), which is 9h7m18s. Even at the quickest first run in the files, it's 8h53m.

### Bug 3: a useless patch is called a change too often where runs warm up and then throttle
Both sides have the same counts and the same noise. A run has four iterations of 1.25s, four of 1s and
two of 1.1s.

```sh
python3 - <<'END'
import random
random.seed(34)
for side in "before", "after":
    with open(side + ".csv", "w") as out:
        print("benchmark,build,boot,run,iteration,seconds", file=out)
        for b in range(20):
            boot = random.gauss(1, 0.005)
            for r in range(10):
                for i, seconds in enumerate([1.25] * 4 + [1] * 4 + [1.1] * 2):
                    print(f"fork,1,{b},{r},{i},{seconds * boot * random.gauss(1, 0.005)}", file=out)
END
verdicts before.csv after.csv
```

**The right answer** is faster or slower at most 5% of the time, "however its runs speed up or slow
down" (rule 5). That rule's limit is for a warm-up close to the jitter, and this one is 50 times the
jitter, in every run.

**The program** says `faster  1.0291  1.0201 to 1.0381`, which is wholly beyond the tolerance, with no
warning about the warm-up. It trims 540 iterations before, and 792 after. Of the seeds from 1 to 100,
13 give faster or slower. So did 74 of 400 other such patches, and with `--warmup 4` none did.

It depends on the warm-up's size. Of 400, there were 41 with 1.24s and 81 with 1.26s, but none with
1.2s or 1.3s. Runs of ten that get 5% quicker with each iteration show it more weakly: 73 of 1,000, with
40 boots of 20 runs, boots that vary by 0.2%, and `--tolerance 1`. The gate's wrong fails stayed under 5%.

### Bug 4: the advice names a level that gains nothing
A baseline of 100 boots has noisy iterations. With the patch, iterations are steady, but its four
boots differ.

```sh
rows() {  # boots, iterations per run, how far boots are from the mean, and how far iterations are
  awk -v boots=$1 -v n=$2 -v x=$3 -v y=$4 'BEGIN {
    print "benchmark,build,boot,run,iteration,seconds"
    for (b = 1; b <= boots; b++) for (i = 1; i <= n; i++)
      print "fork,1," b ",1," i "," (b % 2 ? 1 + x : 1 - x) * ((i + int(b / 2)) % 2 ? 1 + y : 1 - y) }'
}
try() { rows $1 $3 0 0.05 > before.csv; rows $2 $3 0.03 0 > after.csv; verdicts before.csv after.csv; }
try 100 4 4
try 100 4 68  # As much time again on iterations.
try 200 8 4   # As much time again on boots.
```

**The right answer** is boots, which narrow the interval by 51%. The report says that a gain "is how
much narrower the interval would be if as much time again went to that level". Nothing in README.md or
NOTES.md limits that to sides that vary alike.

**The program** says `More machine time is best spent on iterations`, with a gain of 76%. Doing that
leaves the interval just as it was, at 0.9463 to 1.0567. With normal noise of about those sizes, it
advised iterations in 179 of 200 tries. Their median gain was given as 69% and came to 1%, while that of
boots came to 46%.

### For the owner to decide
README.md or NOTES.md allows each of these, or doesn't speak of it. Each was seen, and could hurt.

1. **A coarse timer gets a slowdown trimmed as warm-up.** Iterations of 0.1s are timed to 0.01s, and a
   patch slows them all by 2.1%. With 60 boots of 20 runs of five, 172 of 200 passed the gate. With
   `--warmup 0`, none did. Such noise isn't normal, but README.md's Limits don't name this cause.
2. **A plan can widen an interval that it's meant to narrow.** One undecided benchmark has a single
   build with 12 boots, and another has two builds. `--budget 30m` plans one new build for both. The
   first's interval then goes from 0.9772–1.0233 to 0.8955–1.1166, and the plan doesn't warn of it.
3. **A plan puts no limit on rows.** For iterations of 100ns with 10% jitter, `--budget 24h` asks for
   708 boots with runs of 163,143. That's 115 million rows a side, or about 7 GB of memory by README.md's
   figures. I didn't follow that plan.
4. **One boot under two spellings gets a verdict.** The labels `1` and `01` are two boots.

### More on the first review's bug
Plans for *longer* runs do it too, though README.md warns only of shorter ones. A patch slows
iterations 2 to 16 of 20 by 8%, from 1ms, so 6% in all. There are three boots a side, which vary by 3%,
and iterations vary by 0.5%. After the plan of `--gate --looks 2 --budget 2h`, 125 of 200 passed, all
with longer runs. With runs kept at 20, all 200 failed, as they should.

### What else was tried, and was right
- **Options:** about 40 odd command lines, with other forms of durations and percents, repeated and
  misspelled options, empty values, `-`, a folder, and a name that isn't UTF-8.
- **Student's interval** matched a separate calculation, at 99.9% over 40 benchmarks and 100 looks, with
  2, 3, 10 and 101 to 103 boots.
- **The least budget** that a report names bought a plan, 137 times of 137.
- **False alarms** at `--tolerance 0` stayed within 5% for runs of 5 to 9, 12 and 20 that speed up
  steadily, for a warm-up that fades, and for times that alternate.
- **Runs of a million iterations,** two a side, that are all equal, alternate, or rise and then fall.
  The slowest took 49 seconds.
