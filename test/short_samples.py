#!/usr/bin/env python3
"""Pastes each short sample into the built program's `route`, which has to show the finding."""
import random
import re
import sys
from collections import Counter

sys.dont_write_bytecode = True
from oracle import TOP, Box, csv_of, edited, rules_named, run


def draw_rules(rng):
    """Most cells are blank, so most samples have something to leave out."""
    def draw_range():
        return tuple(sorted(rng.choices([0, 0, 1, 2, 5, TOP], k=2)))

    def draw_zones():
        return tuple(rng.sample(["A", "other", "other2"], rng.randint(1, 2))), rng.random() < 0.5

    def draw_box():
        drawn = [draw_range(), draw_range(), draw_range(), draw_zones(), draw_zones()]
        return Box(*(cell if rng.random() < 0.35 else anything for cell, anything in zip(drawn, Box())))

    return [(draw_box(), rng.choice(["ground", "air", "sea"])) for _ in range(rng.randint(2, 7))]


def findings(rules, *command):
    _, report = run(rules, *command, "--short")
    return re.findall(r"^([a-z]+): (.*)\n(?:  for .*\n)*  sample: (.*)", report, re.M)


def matching(rules, sample):
    """Returns the rules that `route` lists, with the winner first."""
    return rules_named(run(rules, "route", "-", *sample.split())[1])


seen = Counter()
for seed in range(150):
    rng = random.Random(seed)
    old = draw_rules(rng)
    for kind, text, sample in findings(old, "check", "-", "--exceptions"):
        seen[kind] += 1
        named, matched = rules_named(text), matching(old, sample)
        named = named[1:] + named[:1] if kind == "dead" else named
        assert matched[:1] == named[:1] and set(named[-1:]) <= set(matched), (seed, text, sample)

    with open("old.csv", "w") as file:
        file.write(csv_of(old))
    new = edited(old, rng, 2) if seed % 2 else draw_rules(rng)
    for kind, text, sample in findings(new, "diff", "old.csv", "-"):
        seen[kind] += 1
        for side, rules in ("old", old), ("new", new):
            named = [int(line) - 2 for line in re.findall(side + r" line (\d+)", text)]
            assert matching(rules, sample)[:1] == named, (seed, text, sample)

assert len(seen) == 7 and min(seen.values()) > 50, seen
print(dict(seen))
