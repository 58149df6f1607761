#!/usr/bin/env python3
"""Holds the built program to costs that grow as the postal codes do, and not as their square."""
import itertools
import sys

sys.dont_write_bytecode = True
from measuring import cost_of, expect_summary, write_table


def in_order(count):
    return range(count)


def scattered(count):
    """It keeps no list, since a child's peak memory starts at its parent's."""
    return (code * 7919 % count for code in range(count))


def rows_of(sections, count):
    """A section has its rows for one code, and then for the next. If it has no order, they're given once."""
    for order, *rows in sections:
        codes = order(count) if order else [0]
        yield from (row.format(f"P{code}", f"P{code * 7919 % count}") for code in codes for row in rows)


POST, GROUND = "<=2kg,{0},post", "<=30kg,{0},ground"

BANDS = {
    "two bands": [(in_order, POST, GROUND)],
    "three bands and a default": [(in_order, POST, GROUND, "<=70kg,{0},freight"), (None, "*,*,quote")],
    "one band and then the other": [(in_order, POST), (in_order, GROUND)],
    "bands that come back in another order": [(in_order, "40kg,{0},ground"), (scattered, POST, GROUND)],
}

# Eight times the codes would take 64 times as long if each were compared with all the others.
for (name, sections), column in zip(BANDS.items(), itertools.cycle(["to", "from"])):
    seconds = []
    for count in 40_000, 320_000:
        rules = write_table(f"weight,{column},outcome", rows_of(sections, count))
        seconds.append(cost_of("check").seconds)
        expect_summary(f"{rules:,} rules: 0 contradictions, 0 dead rules")
    budget = 1 + 20 * seconds[0]
    print(f"{name}: {seconds[1]:.1f} s of {budget:.1f} s", flush=True)
    assert seconds[1] <= budget, name

# {1} is some other code.
LOCAL, REST = "*,{0},{0},local", (None, "*,*,*,post")

DELIVERIES = {
    "local": [(in_order, LOCAL), REST],
    "only local": [(in_order, LOCAL)],
    "local and outward": [(in_order, LOCAL, "*,{0},*,out"), REST],
    "local, and inward in another order": [(in_order, LOCAL), (scattered, "*,*,{0},in"), REST],
    "all codes but one in a cell": [(in_order, "*,{0},not {0},out"), REST],
    "two codes that are far apart": [(in_order, "*,{0},{0}|{1},near"), REST],
    "light and local": [(in_order, "<=2kg,{0},{0},local"), REST],
}

# Four times the codes would take 16 times the memory if each had a set with a bit for all of them.
for name, sections in DELIVERIES.items():
    for count in 20_000, 80_000:
        write_table("weight,from,to,outcome", rows_of(sections, count), f"{count}.csv")
    for command, times in {"check": 1, "cover": 1, "diff": 2}.items():
        small, large = (cost_of(command, [f"{count}.csv"] * times).megabytes for count in (20_000, 80_000))
        print(f"{name}, {command}: {large:.0f} MB of {6 * small:.0f} MB", flush=True)
        assert large <= 6 * small, name
