#!/usr/bin/env python3
"""Has the oracle check the built program's reports on many small tables, for every parcel."""
import random
import sys
from collections import Counter

sys.dont_write_bytecode = True
from oracle import TOP, Box, audit, audit_diff, edited

# The second lot would be confused if they were cut to 32 bits, or made floats.
ENDS = [[0, 1, 2, 3, 4, 5, TOP], [0, 999, 1000, 2**31, 2**32, 2**53, 2**53 + 1, TOP - 1, TOP]]

# "other" is the name that samples would like to use for a zone that no rule names.
ZONES = ["A", "B", "C", "other"]


def draw_box(rng, ends, is_narrow):
    def draw_range():
        low = rng.randrange(len(ends))
        high = min(low + rng.randrange(2 if is_narrow else len(ends)), len(ends) - 1)
        return ends[low], ends[high]

    def draw_zones():
        return tuple(rng.sample(ZONES, 1 if is_narrow else rng.randint(1, 3))), rng.random() < 0.2

    drawn = [draw_range(), draw_range(), draw_range(), draw_zones(), draw_zones()]
    shares = [0.9, 0.2, 0.1, 0.1, 0.9] if is_narrow else [0.6] * 5
    return Box(*(cell if rng.random() < share else anything
                 for cell, share, anything in zip(drawn, shares, Box())))


seen, last_rules = Counter(), []
for seed in range(600):
    rng = random.Random(seed)
    ends, is_narrow, rules = rng.choice(ENDS), rng.random() < 0.5, []
    for _ in range(rng.randrange(rng.choice([4, 12, 40]))):
        box = draw_box(rng, ends, is_narrow)
        if rules and rng.random() < 0.5:  # Real rules often differ from another in one column.
            column = rng.choice(Box._fields)
            box = rng.choice(rules)[0]._replace(**{column: getattr(box, column)})
        rules.append((box, rng.choice(["ground", "ground", "ground", "air", "sea"])))

    try:
        seen += audit(rules, rng, draw_box(rng, ends, False) if seed % 3 == 0 else Box())
        scope = draw_box(rng, ends, False) if seed % 3 == 1 else Box()
        seen += audit_diff(rules, edited(rules, rng, 4), scope) + audit_diff(last_rules, rules, scope)
    except Exception:
        print("with seed", seed)
        raise
    last_rules = rules

assert len(seen) == 9 and min(seen.values()) > 50, seen
print(dict(seen))
