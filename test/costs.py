#!/usr/bin/env python3
"""Holds the built program's time and memory to a budget, on large tables of ordinary kinds."""
import itertools
import os
import random
import subprocess
import sys

sys.dont_write_bytecode = True
from code_tables import write_bands, write_deliveries
from measuring import Cost, cost_of, expect_summary, write_table


def check_time(name, summary):
    """`cover` also visits every pair that overlaps, so it's a yardstick for any machine."""
    budget, seconds = 2 + 20 * cost_of("cover").seconds, cost_of("check").seconds
    print(f"{name}: {seconds:.1f} s of {budget:.1f} s", flush=True)
    expect_summary(summary)
    assert seconds <= budget, name


# The same grid of "up to" bands, in any order that leaves each rule something to win.
GRID = [(weight, size) for weight in range(1, 71) for size in range(1, 71)]
ORDERS = {"rows": None, "columns": lambda band: band[::-1], "price": sum}
for order, key in ORDERS.items():
    write_table(
        "weight,size,outcome",
        (f"<={weight}kg,<={size}cm,rate-{weight}-{size}" for weight, size in sorted(GRID, key=key)))
    check_time(
        f"a grid by {order}",
        "4,900 rules: 0 contradictions, 0 dead rules, 2 gaps, 0 removable, 0 merges, 6,170,325 exceptions")

# Bands for each postal code, and then for everywhere else.
BANDS = [(code, band) for code in range(10_000) for band in range(1, 11)]
for order, key in {"code": None, "band": lambda rule: rule[::-1]}.items():
    rules = sorted(BANDS, key=key) + [("*", band) for band in range(1, 11)]
    write_table("weight,to,outcome", (f"<={band}kg,{code},rate-{code}-{band}" for code, band in rules))
    check_time(
        f"codes and defaults by {order}",
        "100,010 rules: 0 contradictions, 0 dead rules, 1 gap, 0 removable, 0 merges, 1,000,045 exceptions")


def for_each_code(row):
    return [row.format(code) for code in range(100_000)]


# One wide rule meets every code: in the search for samples, for removals and for merges.
write_table(
    "weight,to,outcome",
    ["2kg..3kg,*,promo", *for_each_code("<=5kg,{0},depot-{0}"), "<=1kg,*,light", ">4kg,*,heavy"])
check_time(
    "codes that are cut in two",
    "100,003 rules: 300,000 contradictions, 0 dead rules, 2 gaps, 0 removable, 0 merges, 0 exceptions")

write_table(
    "weight,to,outcome",
    [*for_each_code("<=1kg,{0},new-{0}"), "<=2kg,*,post", *for_each_code("<=1kg,{0},old-{0}"), "*,*,post"])
check_time(
    "a removable rule over dead codes",
    "200,002 rules: 100,000 contradictions, 100,000 dead rules, 0 gaps, 100,001 removable, 0 merges")

write_table(
    "weight,to,outcome",
    ["<=1kg,local,post", *for_each_code("<=1kg,{0},light-{0}"), *for_each_code("<=2kg,{0},heavy-{0}"),
     "<=1kg,*,post"])
check_time(
    "a rule that passes every heavy code",
    "200,002 rules: 0 contradictions, 0 dead rules, 2 gaps, 1 removable, 0 merges, 200,000 exceptions")

write_bands("two bands", 400_000)
check_time(
    "two bands for each code",
    "800,000 rules: 0 contradictions, 0 dead rules, 2 gaps, 0 removable, 1 merge, 400,000 exceptions")


def check_memory(name, header, rows):
    """Memory may grow with the rules, but not with the rules times the zones."""
    budget = 100 + write_table(header, rows) / 1000
    megabytes = cost_of("check").megabytes
    print(f"{name}: {megabytes:.0f} MB of {budget:.0f} MB", flush=True)
    assert megabytes <= budget, name


def draws(count, among):
    """It keeps no list, since a child's peak memory starts at its parent's."""
    rng = random.Random(1)
    return (rng.randrange(among) for _ in range(count))


REGIONS = ["|".join(map(str, range(first, first + 100))) for first in range(0, 40_000, 100)]

check_memory(
    "bands for 40,000 codes, in no order", "weight,to,outcome",
    (f"({n % 25}kg..{n % 25 + 1}kg],{n // 25},rate-{n % 25}" for n in draws(300_000, 40_000 * 25)))
check_memory(
    "routes between 40,000 codes", "from,to,outcome",
    itertools.chain((f"{n // 40_000},{n % 40_000},direct" for n in draws(100_000, 40_000**2)), ["*,*,hub"]))
check_memory(
    "400 regions of 100 codes, band by band", "weight,to,outcome",
    (f"{band}g,{region},rate-{band}" for band in range(250) for region in REGIONS))


def check_deliveries(name, commands):
    """Each code's rows leave a set of all the other codes, which mustn't take a bit for each."""
    write_deliveries(name, 100_000)
    for command in commands:
        megabytes = cost_of(command, ["table.csv"] * (2 if command == "diff" else 1)).megabytes
        print(f"{name}, {command}: {megabytes:.0f} MB of 400 MB", flush=True)
        assert megabytes <= 400, name


check_deliveries("local", ["cover", "diff"])
check_deliveries("only local", ["check"])
check_deliveries("local and outward", ["check"])


def check_diff(name, summary):
    """It may take a few times as much as checking both tables."""
    tables = ["old.csv", "new.csv"]
    checks = [cost_of("check", [table]) for table in tables]
    budget = Cost(1 + 4 * sum(each.seconds for each in checks), 2 * sum(each.megabytes for each in checks))
    cost = cost_of("diff", tables)
    print(f"{name}: {cost.seconds:.1f} s of {budget.seconds:.1f} s,",
          f"{cost.megabytes:.0f} MB of {budget.megabytes:.0f} MB", flush=True)
    expect_summary(summary, "diff")
    assert cost.seconds <= budget.seconds and cost.megabytes <= budget.megabytes, name


HERE = os.path.dirname(os.path.abspath(__file__))
with open("old.csv", "w") as old:
    subprocess.run([sys.executable, f"{HERE}/carrier_table.py"], stdout=old, check=True)
with open("old.csv") as old, open("new.csv", "w") as new:
    subprocess.run([sys.executable, f"{HERE}/edit_table.py"], stdin=old, stdout=new, check=True)
check_diff("a carrier's table, with 300 edits", "28,070 changed, 39 lost, 69 gained")

# Every old rule overlaps every new one.
for table, order in {"old.csv": "rows", "new.csv": "columns"}.items():
    bands = sorted(GRID, key=ORDERS[order])
    write_table("weight,size,outcome", (f"<={w}kg,<={s}cm,rate-{w}-{s}" for w, s in bands), table)
check_diff("a grid that's sorted anew", "0 changed, 0 lost, 0 gained")

# Each wide rule meets every code.
write_table("weight,to,outcome", ["2kg..3kg,*,promo", *for_each_code("<=5kg,{0},depot-{0}"), "*,*,post"], "old.csv")
write_table("weight,to,outcome", [*for_each_code("<=5kg,{0},depot-{0}"), "*,*,post"], "new.csv")
check_diff("codes that lose a rule above them", "100,001 changed, 0 lost, 0 gained")

# No sample keeps its --from, so each is tried against the rules above its winner.
write_table(
    "weight,from,to,outcome",
    ["9kg,DE,*,heavy", *for_each_code("<=5kg,*,a{0},depot-{0}"), "2kg..3kg,*,*,promo",
     *for_each_code("<=5kg,*,b{0},depot-{0}")])
budget, seconds = 2 + 4 * cost_of("check").seconds, cost_of("check", options=["--short"]).seconds
print(f"short samples for 200,000 codes: {seconds:.1f} s of {budget:.1f} s", flush=True)
expect_summary("200,002 rules: 200,000 contradictions")
assert seconds <= budget
