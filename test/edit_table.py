"""Prints the next version of a table from carrier_table.py, with a few hundred edits.

    python3 test/edit_table.py < carrier.csv > edited.csv
"""
import random
import sys

rng = random.Random(1)
header, *rows = sys.stdin.read().splitlines()
for edit in range(300):
    # One edit in three is to a special rule, which overlaps many others.
    at = rng.randrange(len(rows) // 50 if rng.randrange(3) == 0 else len(rows))
    name, weight, size, value, depots, prefixes, outcome = rows.pop(at).split(",")
    kind = ["delete", "move", "rename", "mistype", "extend", "copy"][edit % 6]
    if kind == "delete":
        continue
    if kind == "move":
        at = rng.randrange(len(rows))
    elif kind == "rename":
        outcome += "-new"
    elif kind == "mistype":
        weight = f"<={rng.randrange(1, 90)}kg"
    elif kind == "extend":
        prefixes = f"{prefixes}|N{edit}" if prefixes != "*" else "not 100"
    else:
        rows.insert(at, ",".join([name, weight, size, value, depots, prefixes, outcome]))
        size, outcome = "*", f"trial-{edit}"
    rows.insert(at, ",".join([name, weight, size, value, depots, prefixes, outcome]))

print(header, *rows, sep="\n")
