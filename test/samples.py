#!/usr/bin/env python3
"""Checks the printed report of the built program against an evaluator that shares nothing with it.

The tables are larger than the small worlds of the other tests, and have real amounts and more zones
than fit in a word. Every sample is run, and the advice is followed as a reader would follow it.
"""
import os
import random
import re
import subprocess
from collections import Counter
from decimal import Decimal

ZONES = [f"Z{n}" for n in range(90)]
RANGES = {"weight": "g", "size": "mm", "value": ""}
STEPS = {"kg": 1000, "g": 1, "mm": 1, "": 100}


def amount(text):
    number, unit = re.fullmatch(r"([\d.]+)([a-z]*)", text).groups()
    return int(Decimal(number) * STEPS[unit])


def condition(column, cell):
    """Returns a test of one part of a parcel."""
    if cell == "*":
        return lambda _: True
    if column not in RANGES:
        names = set(cell.removeprefix("not ").split("|"))
        return lambda zone: (zone in names) != cell.startswith("not ")
    if cell.startswith("<="):
        low, high = 0, amount(cell[2:])
    elif cell.startswith(">="):
        low, high = amount(cell[2:]), float("inf")
    else:
        ends = cell.strip("()[]").split("..")
        low, high = amount(ends[0]) + (cell[0] == "("), amount(ends[-1]) - (cell[-1] == ")")
    return lambda n: low <= n <= high


def matcher(cells):
    tests = [(column, condition(column, cell)) for column, cell in cells]
    return lambda parcel: all(test(parcel[column]) for column, test in tests)


def winner(rules, parcel):
    return next((line for line, (matches, _) in rules.items() if matches(parcel)), None)


def outcome(rules, parcel):
    line = winner(rules, parcel)
    return line and rules[line][1]


def draw_cell(rng, column):
    if rng.random() < (0.5 if column in ("size", "value", "from") else 0.01):
        return "*"
    if column not in RANGES:
        names = "|".join(rng.sample(ZONES, rng.randint(1, 12)))
        return "not " + names if rng.random() < 0.05 else names
    low = rng.randrange(8) * 250
    high = low + rng.randint(1, 3) * 250
    return f"{rng.choice('[(')}{low}{RANGES[column]}..{high}{RANGES[column]}{rng.choice('])')}"


def draw_parcel(rng):
    parcel = {"from": rng.choice(ZONES + ["Mars"]), "to": rng.choice(ZONES + ["Mars"])}
    for column, unit in RANGES.items():
        parcel[column] = max(0, rng.randrange(11) * 250 * STEPS[unit] + rng.randint(-1, 1))
    return parcel


def check_table(seed, seen):
    rng = random.Random(seed)
    columns = [*RANGES, "from", "to"]
    rows = []
    for _ in range(200):
        row = {column: draw_cell(rng, column) for column in columns}
        if rows and rng.random() < 0.5:
            changed = rng.choice(columns)
            row = {**rng.choice(rows), changed: row[changed]}
        rows.append(row)

    outcomes = [rng.choice(["ground", "ground", "air", "sea"]) for _ in rows]
    rules = {at + 2: (matcher(row.items()), outcomes[at]) for at, row in enumerate(rows)}
    lines = [[*columns, "outcome"]] + [[*row.values(), last] for row, last in zip(rows, outcomes)]
    report = subprocess.run(
        [os.environ["PROGRAM"], "check", "-", "--exceptions"],
        input="\n".join(",".join(line) for line in lines), capture_output=True, text=True)
    assert report.returncode == 1, report.stderr

    edited, parcels = dict(rules), [draw_parcel(rng) for _ in range(2000)]
    for kind, text, detail in re.findall(r"^([a-z]+): (.*)(?:\n  (.*))?", report.stdout, re.M):
        seen[kind] += 1
        named = [int(line) for line in re.findall(r"line (\d+)", text)]
        if kind == "removable":
            del edited[named[0]]
        elif kind == "merge":
            line, cells, result = re.fullmatch(r"into line (\d+): (.*) -> (.*)", detail).groups()
            assert int(line) == named[0]
            cells = [] if cells == "any parcel" else [c.split(" ", 1) for c in cells.split(", ")]
            edited[named[0]] = (matcher(cells), result)
            for member in named[1:]:
                del edited[member]
        else:
            options = re.findall(r"--(\w+) (\S+)", detail)
            parcel = {name: amount(word) if name in RANGES else word for name, word in options}
            parcels.append(parcel)
            won_by = winner(rules, parcel)
            if kind == "gap":
                assert won_by is None, text
            elif kind == "dead":
                assert rules[named[0]][0](parcel) and won_by == named[1], text
            else:
                assert won_by == named[0] and rules[named[1]][0](parcel), text
                assert rules[named[0]][1] != rules[named[1]][1], text

    for parcel in parcels:
        assert outcome(edited, parcel) == outcome(rules, parcel), (seed, parcel)


seen = Counter()
for seed in range(4):
    check_table(seed, seen)
assert set(seen) == {"contradiction", "exception", "dead", "gap", "removable", "merge"}, seen
print(dict(seen))
