#!/usr/bin/env python3
"""Holds the built program to costs that grow as the postal codes do, and not as their square."""
import itertools
import sys

sys.dont_write_bytecode = True
from code_tables import BANDS, DELIVERIES, write_bands, write_deliveries
from measuring import cost_of, expect_summary

# Eight times the codes would take 64 times as long if each were compared with all the others.
for name, column in zip(BANDS, itertools.cycle(["to", "from"])):
    seconds = []
    for count in 40_000, 320_000:
        rules = write_bands(name, count, column)
        seconds.append(cost_of("check").seconds)
        expect_summary(f"{rules:,} rules: 0 contradictions, 0 dead rules")
    budget = 1 + 20 * seconds[0]
    print(f"{name}: {seconds[1]:.1f} s of {budget:.1f} s", flush=True)
    assert seconds[1] <= budget, name

# Four times the codes would take 16 times the memory if each had a set with a bit for all of them.
for name in DELIVERIES:
    for count in 20_000, 80_000:
        write_deliveries(name, count, f"{count}.csv")
    for command, times in {"check": 1, "cover": 1, "diff": 2}.items():
        small, large = (cost_of(command, [f"{count}.csv"] * times).megabytes for count in (20_000, 80_000))
        print(f"{name}, {command}: {large:.0f} MB of {6 * small:.0f} MB", flush=True)
        assert large <= 6 * small, name
