"""Prints a carrier's whole table, of about 200,000 rules: the load that the tool is timed on.

    python3 test/carrier_table.py [SEED [DEPOTS]] > carrier.csv
"""
import random
import sys

seed = int(sys.argv[1]) if len(sys.argv) > 1 else 1
depot_count = int(sys.argv[2]) if len(sys.argv) > 2 else 40
rng = random.Random(seed)

DEPOTS = [f"D{n:02}" for n in range(depot_count)]
PREFIXES = [str(n) for n in range(100, 1000)]
BAND_ENDS = [*range(250, 2001, 250), *range(2500, 30001, 500), *range(32500, 70001, 2500)]
SIZES = {"S": "<=60cm", "M": "(60cm..120cm]", "L": ">120cm"}
VALUES = {"std": "<=$500", "ins": ">$500"}
assert len(BAND_ENDS) == 80


def kilograms(grams):
    return f"{grams / 1000:g}kg"


def card(depot, number, prefixes):
    destinations = "|".join(sorted(prefixes))
    for band, end in enumerate(BAND_ENDS):
        service = "pkt" if end <= 2000 else "gnd" if end <= 30000 else "frt"
        high = kilograms(end + (rng.choice([-100, 100]) if rng.random() < 0.01 else 0))
        weight = f"({kilograms(BAND_ENDS[band - 1])}..{high}]" if band else f"<={high}"
        for size_class, size in SIZES.items():
            for value_class, value in VALUES.items():
                kind = f"{number}{size_class}-{value_class}"
                name = f"{depot}-{kind}-{band}"
                yield [name, weight, size, value, depot, destinations, f"{service}-{kind}"]


def special(number):
    low = rng.randrange(0, 65001, 100)
    weight = f"{kilograms(low)}..{kilograms(low + rng.randrange(500, 5001, 100))}"
    size = value = "*"
    if rng.random() < 0.6:
        size = rng.choice(["<=", ">"]) + f"{rng.randrange(20, 200, 5)}cm"
    if rng.random() < 0.5:
        value = rng.choice(["<=", ">"]) + f"${rng.randrange(50, 2000, 50)}"
    depots = "|".join(rng.sample(DEPOTS, min(depot_count, rng.randint(1, 2))))
    prefixes = "|".join(rng.sample(PREFIXES, rng.randint(1, 8)))
    return [f"special-{number}", weight, size, value, depots, prefixes, f"offer-{rng.randrange(50)}"]


cards = []
for depot in DEPOTS:
    dealt = rng.sample(PREFIXES, len(PREFIXES))
    for number in range(10):
        cards.extend(card(depot, number, dealt[number * 90:][:90]))

specials = [special(n) for n in range(100 * depot_count)]
for n in range(25 * depot_count):
    row = special(len(specials) + n) if n % 2 else [f"copy-{n}", *rng.choice(cards)[1:]]
    cards.insert(rng.randrange(len(cards) + 1), row)

heavy = [[f"{depot}-heavy", ">70kg", "*", "*", depot, "*", "pallet"] for depot in DEPOTS]
print("rule,weight,size,value,from,to,outcome")
for row in specials + cards + heavy:
    print(",".join(row))
