#!/usr/bin/env python3
"""Plays a maintainer who follows the built program's plan on a simulated machine with a clock."""
import os
import random
import re
import subprocess

BUILD_SECONDS, BOOT_SECONDS, RUN_SECONDS = 600, 60, 1
HEADER = "benchmark,build,boot,run,iteration,seconds\n"

# Each benchmark's time before and after the patch.
TRUTH = {"exec": (0.2, 0.2), "fork": (0.05, 0.048), "mmap": (0.5, 0.52)}


class Machine:
    def __init__(self, seed):
        self.rng = random.Random(seed)
        self.rows = ([], [])
        self.clock = 0.0
        self.boots = 0

    def error(self, deviation):
        return self.rng.gauss(0, deviation)

    def boot(self, side, build, build_error, work):
        self.clock += BOOT_SECONDS
        self.boots += 1
        for name, runs, iterations in work:
            boot_error = build_error + self.error(0.015)
            for run in range(runs):
                self.clock += RUN_SECONDS
                run_error = boot_error + self.error(0.01)
                for iteration in range(iterations):
                    cold = 3 if iteration < 2 else 1
                    seconds = TRUTH[name][side] * cold * (1 + run_error + self.error(0.02))
                    self.clock += seconds
                    self.rows[side].append(f"{name},{build},{self.boots},{run},{iteration},{seconds}\n")

    def add_boots(self, boots, work):
        for side in (0, 1):
            for _ in range(boots):
                self.boot(side, "only", 0, work)

    def add_builds(self, builds, boots, work):
        for side in (0, 1):
            for _ in range(builds):
                self.clock += BUILD_SECONDS
                label, build_error = f"after-boot-{self.boots}", self.error(0.005)
                for _ in range(boots):
                    self.boot(side, label, build_error, work)

    def report(self, *options):
        for name, rows in zip(("before.csv", "after.csv"), self.rows):
            with open(name, "w") as file:
                file.write(HEADER + "".join(rows))
        command = [os.environ["PROGRAM"], "before.csv", "after.csv", *options]
        return subprocess.run(command, check=True, stdout=subprocess.PIPE, text=True).stdout


def verdicts(report):
    return [line.split()[1] for line in report.splitlines()[1 : 1 + len(TRUTH)]]


def follow(machine, report):
    plan = report.split("Next round\n")[1]
    work = [(name, int(runs), int(n)) for name, runs, n in re.findall(r"(\w+) +(\d+) +(\d+) +\d+\n", plan)]
    if builds := re.search(r"make (\d+) new builds?, with (\d+) boot", plan):
        machine.add_builds(int(builds[1]), int(builds[2]), work)
    else:
        machine.add_boots(int(re.search(r"boot the same build (\d+)", plan)[1]), work)


def check_round(machine, hours):
    report = machine.report("--budget", f"{hours}h")
    assert verdicts(report) == ["undecided"] * 3, report

    start = machine.clock
    follow(machine, report)
    spent = (machine.clock - start) / 3600
    assert 0.9 * hours <= spent <= hours, f"the round took {spent} hours:\n{report}"

    report = machine.report("--budget", f"{hours}h")
    assert verdicts(report) == ["equivalent", "faster", "slower"], report
    assert "looked slow" not in report, report

    for rows in machine.rows:
        machine.rng.shuffle(rows)
    assert machine.report("--budget", f"{hours}h") == report, "the order of the rows mattered"


first_work = [(name, 3, 12) for name in TRUTH]

one_boot = Machine(1)
one_boot.add_boots(1, first_work)
check_round(one_boot, 2)

two_builds = Machine(2)
two_builds.add_builds(2, 2, first_work)
check_round(two_builds, 8)
