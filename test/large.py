#!/usr/bin/env python3
"""Runs the built program on a long benchmark and on a wide suite, with the largest budget."""
import os
import random
import subprocess
from itertools import product


def write(path, benchmarks, shape, mean, rng):
    builds, boots, runs, iterations = shape
    with open(path, "w") as file:
        file.write("benchmark,build,boot,run,iteration,seconds\n")
        for benchmark, build, boot in product(range(benchmarks), range(builds), range(boots)):
            boot_mean = mean * rng.gauss(1, 0.02)
            for run, iteration in product(range(runs), range(iterations)):
                seconds = boot_mean * rng.gauss(1, 0.05)
                file.write(f"b{benchmark},{build},{boot},{run},{iteration},{seconds:.6e}\n")


def report(benchmarks, shape, after_mean, after_shape=None, options=()):
    rng = random.Random(1)
    write("before.csv", benchmarks, shape, 1e-3, rng)
    write("after.csv", benchmarks, after_shape or shape, after_mean, rng)
    command = [os.environ["PROGRAM"], "before.csv", "after.csv", "--budget", "8760h", *options]
    return subprocess.run(command, check=True, stdout=subprocess.PIPE, text=True).stdout


# A million timings on each side.
long = report(1, (10, 10, 10, 1000), 1.1e-3)
assert long.splitlines()[1].split()[:2] == ["b0", "slower"], long

# The same with uneven sides, which are resampled twice.
uneven = report(1, (10, 10, 10, 1000), 1.1e-3, (10, 10, 10, 999))
assert uneven.splitlines()[1].split()[:2] == ["b0", "slower"], uneven
assert "also covers iterations 1 to 999 alone" in uneven, uneven

# The same with a run fewer in each boot.
fewer = report(1, (10, 10, 10, 1000), 1.1e-3, (10, 10, 9, 1000))
assert fewer.splitlines()[1].split()[:2] == ["b0", "slower"], fewer
assert "also covers runs 1 to 9 and iterations 1 to 1000 alone" in fewer, fewer

# The same with half of the boots after the patch skipped, which leaves five of its builds.
skipped = [f"{build}/{boot}" for boot, build in product(range(10), range(5))]
halved = report(1, (10, 10, 10, 1000), 1.1e-3, options=[f"--skip-after={name}" for name in skipped])
counts = {row[0]: (row[1], row[3]) for row in map(str.split, halved.splitlines()) if len(row) == 6}
assert f"\nBoots skipped after: {', '.join(skipped)}\n" in halved, halved
assert (counts["build"], counts["boot"]) == (("10", "5"), ("100", "50")), halved

# A thousand benchmarks, nearly all of them undecided and so in the plan.
wide = report(1000, (2, 2, 2, 10), 1e-3)
undecided = [line.split()[0] for line in wide.splitlines()[1:1001] if line.split()[1] == "undecided"]
plan = wide.split("Next round\n")[1].splitlines()
assert len(undecided) > 900, len(undecided)
assert [line.split()[0] for line in plan[2:-1]] == undecided, plan

# The same suite through the gate, where each interval may miss just once in a hundred million.
command = [os.environ["PROGRAM"], "before.csv", "after.csv", "--budget", "8760h"]
command += ["--gate", "--looks", "100", "--confidence", "99.9"]
gated = subprocess.run(command, stdout=subprocess.PIPE, text=True)
names = sorted(f"b{benchmark}" for benchmark in range(1000))
plan = gated.stdout.split("Next round\n")[1].splitlines()
assert gated.returncode == 4, gated.returncode
assert gated.stdout.startswith(f"Patch: open\n  Open: {', '.join(names)}\n"), gated.stdout
assert [line.split()[0] for line in plan[2:-1]] == names, plan
