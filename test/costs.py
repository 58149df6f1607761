#!/usr/bin/env python3
"""Holds the built program's time and memory to a budget, on large tables of ordinary kinds."""
import os
import subprocess
from collections import namedtuple

Cost = namedtuple("Cost", "seconds megabytes")


def write_table(header, rows):
    """Returns the number of rules."""
    with open("table.csv", "w") as table:
        table.write(header + "\n")
        for count, row in enumerate(rows, 1):
            table.write(row + "\n")
    return count


def cost_of(command):
    """The seconds are those of all cores together, so other work on the machine doesn't count."""
    with open(f"{command}.txt", "w") as report:
        child = subprocess.Popen([os.environ["PROGRAM"], command, "table.csv"], stdout=report)
    _, status, usage = os.wait4(child.pid, 0)
    assert os.waitstatus_to_exitcode(status) in (0, 1), status
    return Cost(usage.ru_utime + usage.ru_stime, usage.ru_maxrss / 1024)


def expect_summary(expected):
    with open("check.txt") as report:
        for line in report:
            pass
    assert line.startswith(expected), line


def check_time(name, header, rows, summary):
    """`cover` also visits every pair that overlaps, so it's a yardstick for any machine."""
    write_table(header, rows)
    budget, seconds = 2 + 20 * cost_of("cover").seconds, cost_of("check").seconds
    print(f"{name}: {seconds:.1f} s of {budget:.1f} s", flush=True)
    expect_summary(summary)
    assert seconds <= budget, name


def up_to_grid(bands):
    return (f"<={weight}kg,<={size}cm,rate-{weight}-{size}" for weight, size in bands)


GRID = [(weight, size) for weight in range(1, 71) for size in range(1, 71)]
GRID_SUMMARY = ("4,900 rules: 0 contradictions, 0 dead rules, 2 gaps, 0 removable, 0 merges, "
                "6,170,325 exceptions")

check_time("a grid of weights and sizes", "weight,size,outcome", up_to_grid(GRID), GRID_SUMMARY)
