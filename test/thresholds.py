#!/usr/bin/env python3
"""Has the oracle check tables that are past each size at which the program changes its ways.

The names in brackets are the limits in src/ that a table is meant to cross.
"""
import random
import sys

sys.dont_write_bytecode = True
from oracle import TOP, Box, audit, audit_diff, edited, only


def service(rng):
    return f"service-{rng.randrange(3)}"


def span(rng, among, longest):
    low = rng.randrange(among)
    return low, low + rng.randrange(longest)


def some_of(rng, zones, most):
    return only(*rng.sample(zones, rng.randint(1, most)))


def crossed_bands(rng):
    """A piece with few holes, on a scale with too many ranks for a patch. [max_cuts]"""
    bands = [(Box(weight=(n, n), to=only("A")), f"band-{n}") for n in range(80_000)]
    crossing = [(Box(weight=(n * 1300, n * 1300 + 1400), size=(n % 7, n % 7 + 2), to=only("B")), service(rng))
                for n in range(60)]
    return bands + crossing + [(Box(to=only("B")), "rest")]


def bands_with_gaps(count):
    """About as many holes as a patch takes, or as many ends as it ranks. [max_holes, max_ranks]"""
    def rules(rng):
        across = 1 if count < 200 else 32
        boxes = [Box(weight=(n // across * 2 + 1,) * 2, size=(n % across * 2 + 1,) * 2) for n in range(count)]
        return [(box, service(rng)) for box in boxes] + [(Box(value=(0, 99)), "rest")]
    return rules


def crowd(rng):
    """Rules that cross at random. [overlaps_per_rule, batch_weight, max_team_size, few_pieces]"""
    return [(Box(weight=span(rng, 300, 30), size=span(rng, 40, 12), to=some_of(rng, list("ABCD"), 3)), service(rng))
            for _ in range(1500)]


def many_sets(rng):
    """Subtraction makes so many sets of zones that their ids are given out again, in the middle of
    a search and of a batch's text. [usual_pool_bytes, answer_count, max_text_bytes, block_zones]"""
    origins, zones = [f"F{n}" for n in range(12)], [f"Z{n}" for n in range(1200)]
    return [(Box(weight=span(rng, 40, 4), origin=some_of(rng, origins, 6), to=some_of(rng, zones, 300)), service(rng))
            for _ in range(250)]


def postal_codes(column):
    """A rule for each code, with a few for many codes.
    [many_holes, nibble_ratio, min_marked, is_broad, max_rows]"""
    def rules(rng):
        codes = [f"P{n}" for n in range(1400)]
        boxes = [Box(weight=span(rng, 3, 4), **{column: only(code)}) for code in codes]
        for _ in range(6):
            names = tuple(rng.sample(codes, rng.choice([3, 300])))
            boxes.insert(rng.randrange(1400), Box(size=span(rng, 3, 2), **{column: (names, rng.random() < 0.5)}))
        return [(box, service(rng)) for box in boxes] + [(Box(value=(0, 99)), "rest")]
    return rules


def codes_and_defaults(rng):
    """Wide rules that each meet far more rules than any one code's do. [search_cost]"""
    def band():
        return rng.choice([(0, rng.randrange(12)), span(rng, 12, 4)])

    boxes = [Box(weight=band(), size=span(rng, 2, 2), to=only(f"P{rng.randrange(500)}")) for _ in range(2500)]
    for _ in range(12):
        boxes.insert(rng.choice([len(boxes), rng.randrange(len(boxes))]), Box(weight=band(), size=span(rng, 2, 2)))
    return [(box, service(rng)) for box in boxes] + [(Box(), service(rng))]


def stacked_bands(rng):
    """Most rules are held down by the band above them, so few of a service's can merge. [recent_parts]"""
    boxes = [(Box(weight=(0, band), to=only(f"P{code}")), f"rate-{band}")
             for code in range(600) for band in range(3) if rng.random() < 0.9]
    for _ in range(100):
        boxes.insert(rng.randrange(len(boxes)), boxes.pop(rng.randrange(len(boxes))))
    return boxes


def long_list(rng):
    """So many runs that a search first asks which groups have its zones. [few_groups, few_zones]"""
    codes = [f"P{n}" for n in range(400)]
    boxes = [Box(weight=(band, band), to=only(code))
             for first in range(0, 400, 2) for band in range(55) for code in codes[first:first + 2]]
    for _ in range(40):
        boxes.insert(rng.randrange(len(boxes)), Box(weight=span(rng, 56, 2), to=some_of(rng, codes, 32)))
    boxes.insert(5000, Box(weight=(2, 2), size=(0, 0)))
    return [(box, f"rate-{rng.randrange(5000)}") for box in boxes]


def far_codes(rng):
    """So many codes that sets of nearly all of them, or of a few, are packed. [min_saving]"""
    codes = [f"P{n}" for n in range(24_000)]
    boxes = [Box(weight=(0, 0), origin=only("A"), to=only(*codes))]
    for _ in range(80):
        first = rng.randrange(len(codes))
        names = rng.choice([rng.sample(codes, rng.choice([1, 2, 200])), codes[first:first + 15_000]])
        boxes.append(Box(weight=span(rng, 12, 3), origin=some_of(rng, list("ABC"), 2), to=(tuple(names), rng.random() < 0.4)))
    return [(box, service(rng)) for box in boxes] + [(Box(weight=(0, 9)), "rest")]


def rate_cards(rng):
    """Long runs of the same zones, under special rules and over catch-alls.
    [max_run, rules_in_part, part_bits, min_marked, max_markings, window_size, max_slots]"""
    depots, zones, rules = [f"D{n}" for n in range(6)], [f"Z{n}" for n in range(24)], []
    for depot in depots:
        dealt = rng.sample(zones, len(zones))
        for card in range(6):
            for band in range(200):
                weight = band * 10, band * 10 + 9 + rng.choice([0] * 48 + [-1, 1])
                for size in (0, 600), (601, TOP):
                    box = Box(weight, size, origin=only(depot), to=only(*dealt[card * 4:][:4]))
                    rules.append((box, f"rate-{card}-{size[0]}-{band // 40}"))
    for _ in range(300):
        box = Box(weight=span(rng, 2000, 60), value=span(rng, 3, 2), origin=some_of(rng, depots, 2), to=some_of(rng, zones, 5))
        added = rng.choice(rules) if rng.random() < 0.2 else (box, service(rng))
        rules.insert(rng.choice([0, rng.randrange(len(rules))]), added)
    return rules + [(Box(weight=(0, 2500), origin=only(*depots[:4])), "rest"), (Box(to=only(*zones[:20])), "last")]


def nested_zones(rng):
    """Each large hole takes a part of the zones that the last one left. [max_markings]"""
    zones = [f"Z{n}" for n in range(40)]
    boxes = [Box(weight=(n, n), size=span(rng, 3, 2), origin=some_of(rng, zones[:6], 5), to=some_of(rng, zones, 36))
             for n in range(2500)]
    return [(box, service(rng)) for box in boxes] + [(Box(weight=(0, 2499)), "rest")]


def shuffled_card(rng):
    """No two neighbors have the same zones, and there's advice on most. [runs_in_group]"""
    boxes = [Box(weight=(band * 5, band * 5 + 4 + (band % 9 == 0)), origin=only(f"D{depot}"), to=only(f"Z{zone}"))
             for band in range(25) for depot in range(10) for zone in range(20)]
    boxes += rng.sample(boxes, 4500)
    rng.shuffle(boxes)
    return [(box, f"rate-{box.weight[0] // 50}") for box in boxes]


TABLES = {
    "crossed bands": crossed_bands,
    **{f"{count} bands": bands_with_gaps(count) for count in [23, 24, 127, 128, 1023, 1024, 1025]},
    "a crowd": crowd,
    "many sets": many_sets,
    "codes from": postal_codes("origin"),
    "codes to": postal_codes("to"),
    "codes and defaults": codes_and_defaults,
    "stacked bands": stacked_bands,
    "a long list": long_list,
    "far codes": far_codes,
    "rate cards": rate_cards,
    "nested zones": nested_zones,
    "a shuffled card": shuffled_card,
}

for name, draw in TABLES.items():
    print(name, flush=True)
    rng = random.Random(1)
    rules = draw(rng)
    print(" ", dict(audit(rules, rng)))

    # The last rule is the widest in most tables, so all that it wins is made to change as well.
    print(" ", dict(audit_diff(rules, edited(rules[:-1], rng, 40) + [(rules[-1][0], "renamed")])))
