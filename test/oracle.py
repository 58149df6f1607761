"""Checks all that `check`, `cover` and `diff` print, for every parcel that there is.

It shares nothing with the program or with its plain version, and doesn't care how a box was cut up.
Parcels that no rule can tell apart make a cell of a grid. The grid has a layer for each kind of
weight, and a layer's cells are the bits of one number.
"""
import os
import re
import subprocess
from bisect import bisect_right
from collections import Counter, defaultdict, namedtuple
from decimal import Decimal
from functools import cache
from itertools import combinations

TOP = 2**63 - 1
UNITS = {"weight": {"g": 1, "kg": 1000}, "size": {"mm": 1}, "value": {"": 100}}

# A range is (low, high). A set of zones is (names, is_all_the_others).
Box = namedtuple("Box", "weight size value origin to", defaults=[(0, TOP)] * 3 + [((), True)] * 2)
COLUMNS = ["weight", "size", "value", "from", "to"]


def only(*names):
    return names, False


def cells_of(box):
    weight, size, value, *zones = box
    return [
        "%dg..%dg" % weight,
        "%dmm..%dmm" % size,
        "%d.%02d..%d.%02d" % (*divmod(value[0], 100), *divmod(value[1], 100)),
        *("not " * others + "|".join(names) if names else "*" for names, others in zones),
    ]


def read_amount(column, text):
    number, unit = re.fullmatch(r"([\d.]+)([a-z]*)", text).groups()
    amount = Decimal(number) * UNITS[column][unit]
    assert amount == int(amount), text
    return int(amount)


@cache
def read_cell(column, text):
    if column not in UNITS:
        return tuple(text.removeprefix("not ").split("|")), text.startswith("not ")
    ends = [read_amount(column, end) for end in text.lstrip("<>=").split("..")]
    return 0 if text.startswith("<=") else ends[0], TOP if text.startswith(">=") else ends[-1]


def read_box(cells):
    read = {COLUMNS.index(column): read_cell(column, text) for column, text in cells}
    return Box(*(read.get(at, anything) for at, anything in enumerate(Box())))


def read_conditions(text):
    return read_box([] if text == "any parcel" else [c.split(" ", 1) for c in text.split(", ")])


class Grid:
    def __init__(self, boxes):
        self.cuts = [
            sorted({0} | {cut for box in boxes for cut in (box[k][0], box[k][1] + 1) if cut <= TOP})
            for k in range(3)
        ]
        names = [sorted({name for box in boxes for name in box[k][0]}) for k in (3, 4)]
        self.zones = [{name: at for at, name in enumerate(column)} for column in names]
        self.counts = [len(cuts) for cuts in self.cuts[1:]] + [len(z) + 1 for z in self.zones]
        self.cells = cache(self.cells)

    def ranks(self, axis, ends, is_sample):
        """Only a sample may stop inside a cell. So a range that's a gram out is caught here."""
        cuts = self.cuts[axis]
        first, end = bisect_right(cuts, ends[0]) - 1, bisect_right(cuts, ends[1])
        last_amount = cuts[end] - 1 if end < len(cuts) else TOP
        assert first < end and (is_sample or (cuts[first], last_amount) == ends), ends
        return range(first, end)

    def numbers(self, axis, zones, is_sample):
        names, others = zones
        known = self.zones[axis]
        listed = {known.get(name, len(known)) if is_sample else known[name] for name in names}
        return set(range(len(known) + 1)) - listed if others else listed

    def cells(self, size, value, origin, to, is_sample):
        kinds = [self.ranks(1, size, is_sample), self.ranks(2, value, is_sample)]
        kinds += [self.numbers(0, origin, is_sample), self.numbers(1, to, is_sample)]
        bits, stride = 1, 1
        for chosen, count in zip(kinds, self.counts):
            bits, stride = sum(bits << kind * stride for kind in chosen), stride * count
        assert bits
        return bits

    def place(self, box, is_sample=False):
        """Returns the layers that the box is in, and its cells in each."""
        return self.ranks(0, box.weight, is_sample), self.cells(*box[1:], is_sample)

    def spread(self, box):
        layers, cells = self.place(box)
        return dict.fromkeys(layers, cells)

    def first_matches(self, boxes):
        """Returns the cells that each box wins, by layer."""
        taken, won = defaultdict(int), []
        for box in boxes:
            layers, cells = self.place(box)
            won.append({layer: new for layer in layers if (new := cells & ~taken[layer])})
            for layer in won[-1]:
                taken[layer] |= cells
        return won

    def outcomes(self, rules):
        found = defaultdict(int)
        for (_, outcome), won in zip(rules, self.first_matches(box for box, _ in rules)):
            for layer, cells in won.items():
                found[layer, outcome] |= cells
        return found

    def disjoint_union(self, boxes):
        union = defaultdict(int)
        for box in boxes:
            layers, cells = self.place(box)
            for layer in layers:
                assert not union[layer] & cells, f"{box} overlaps another piece"
                union[layer] |= cells
        return union

    def has_sample(self, parcels, line):
        options = re.fullmatch(r"sample:" + "".join(rf" --{c} (\S+)" for c in COLUMNS), line)
        [layer], cell = self.place(read_box(zip(COLUMNS, options.groups())), is_sample=True)
        return parcels.get(layer, 0) & cell != 0


# What `route` takes for an option that's left out. No table can name that zone.
ASSUMED = {"size": "1mm", "value": "0.01", "from": "?", "to": "?"}


def shortened(grid, sample, about, places):
    """Returns the sample as --short has it. It's about some boxes, and has to stay in all of `places`."""
    def line(options):
        return "sample:" + "".join(f" --{c} {options[c]}" for c in COLUMNS if c in options)

    given = dict(zip(COLUMNS, sample.split()[2::2]))
    spare = [c for at, c in enumerate(COLUMNS) if c in ASSUMED and all(box[at] == Box()[at] for box in about)]
    for count in range(len(spare) + 1):
        for needed in combinations(spare, count):
            kept = {c: given[c] for c in COLUMNS if c not in spare or c in needed}
            if all(grid.has_sample(parcels, line(ASSUMED | kept)) for parcels in places):
                return line(kept)
    raise AssertionError(sample)


def with_samples(report, samples):
    remaining = iter(samples)
    return re.sub(r"(?m)^  sample: .*", lambda _: "  " + next(remaining), report)


def csv_of(rules):
    lines = [[*COLUMNS, "outcome"]] + [[*cells_of(box), outcome] for box, outcome in rules]
    return "".join(",".join(line) + "\n" for line in lines)


def options_for(scope):
    return [f"--{column}={cell}" for column, cell in zip(COLUMNS, cells_of(scope))]


def run(rules, *args):
    done = subprocess.run([os.environ["PROGRAM"], *args], input=csv_of(rules), capture_output=True, text=True)
    assert done.stderr == "", done.stderr
    return done.returncode, done.stdout


def rules_named(text):
    return [int(line) - 2 for line in re.findall(r"line (\d+)", text)]


def check_cover(grid, rules, won):
    code, report = run(rules, "cover", "-")
    entries = re.findall(r"^(line .*)\n((?:  .*\n)+)", report, re.M)
    assert code == 0 and "".join(f"{title}\n{body}" for title, body in entries) == report
    assert len(entries) == len(rules)
    for rule, (title, body) in enumerate(entries):
        assert title == f"line {rule + 2} -> {rules[rule][1]}"
        pieces = [] if body == "  wins nothing\n" else re.findall(r"  wins (.*)", body)
        assert grid.disjoint_union(map(read_conditions, pieces)) == won[rule], title


def expected_conflicts(grid, rules, won):
    """Returns the kind and the rules of each finding, with the later rule last."""
    expected, winners = [], defaultdict(list)
    for loser, (box, outcome) in enumerate(rules):
        layers, cells = grid.place(box)
        takers = sorted({rule for layer in layers for rule, its in winners[layer] if its & cells})
        for winner in takers:
            its_layers, its_cells = grid.place(rules[winner][0])
            is_inside = its_layers[0] in layers and its_layers[-1] in layers and not its_cells & ~cells
            if rules[winner][1] != outcome:
                expected.append(("exception" if is_inside and won[loser] else "contradiction", winner, loser))
        if not won[loser]:
            expected.append(("dead", *takers, loser))
        for layer, its in won[loser].items():
            winners[layer].append((loser, its))
    return expected


def check_conflicts(grid, rules, won, findings):
    """Returns the short samples."""
    reported, short, matched = [], [], cache(lambda rule: grid.spread(rules[rule][0]))
    for kind, text, sample in findings:
        if kind not in ("contradiction", "exception", "dead"):
            continue
        named = rules_named(text)
        named = named[1:] + named[:1] if kind == "dead" else named
        assert grid.has_sample(won[named[0]], sample), text
        assert grid.has_sample(matched(named[-1]), sample), text
        reported.append((kind, *named))
        short.append(shortened(grid, sample, [rules[rule][0] for rule in named], [won[named[0]], matched(named[-1])]))
    assert reported == expected_conflicts(grid, rules, won)
    return short


def check_gaps(grid, unmatched, findings):
    """Returns the short samples."""
    gaps = [(read_conditions(text.removeprefix("no rule matches ")), sample)
            for kind, text, sample in findings if kind == "gap"]
    assert grid.disjoint_union(box for box, _ in gaps) == unmatched
    for box, sample in gaps:
        assert grid.has_sample(grid.spread(box), sample), sample
    return [shortened(grid, sample, [box], [unmatched]) for box, sample in gaps]


def check_advice(grid, rules, findings, rng):
    edits = []  # Each maps a rule to what takes its place, which may be nothing.
    for kind, text, detail in findings:
        named = rules_named(text)
        if kind == "removable":
            edits.append({named[0]: None})
        elif kind == "merge":
            line, conditions, outcome = re.fullmatch(r"into line (\d+): (.*) -> (.*)", detail).groups()
            assert int(line) - 2 in named and len(named) > 1
            edits.append({**dict.fromkeys(named), int(line) - 2: (read_conditions(conditions), outcome)})
    assert max(Counter(rule for edit in edits for rule in edit).values(), default=1) == 1

    choices = [edits, [e for e in edits if len(e) == 1], [e for e in edits if len(e) > 1]]
    choices += [[edit for edit in edits if rng.random() < 0.5] for _ in range(2)]
    choices += [[edit] for edit in edits if len(rules) <= 50]
    before = grid.outcomes(rules)
    for chosen in filter(None, choices):
        changed = {rule: new for edit in chosen for rule, new in edit.items()}
        edited = [new for at, rule in enumerate(rules) if (new := changed.get(at, rule))]
        assert grid.outcomes(edited) == before, chosen


def audit(rules, rng, scope=Box()):
    """Takes a (box, outcome) for each rule. Returns how many findings of each kind there were."""
    boxes = [box for box, _ in rules] + [scope]
    grid = Grid(boxes)
    *won, unmatched = grid.first_matches(boxes)
    check_cover(grid, rules, won)

    command = ["check", "-", "--exceptions", *options_for(scope)]
    code, report = run(rules, *command)
    findings = re.findall(r"^([a-z]+): (.*)(?:\n  (.*))?", report, re.M)
    short = check_conflicts(grid, rules, won, findings) + check_gaps(grid, unmatched, findings)
    assert run(rules, *command, "--short") == (code, with_samples(report, short))
    check_advice(grid, rules, findings, rng)

    counts = Counter(kind for kind, _, _ in findings)
    kinds = ["contradiction", "dead", "gap", "removable", "merge", "exception"]
    summary = re.findall(r"\d+", report.splitlines()[-1].replace(",", ""))
    assert list(map(int, summary)) == [len(rules)] + [counts[kind] for kind in kinds]
    assert code == any(counts[kind] for kind in kinds[:3])
    return counts


def expected_changes(grid, old, new, scope):
    """Returns each finding's first line and its cells, in order. A table's last position is no rule."""
    was, now = (grid.first_matches([box for box, _ in rules] + [scope]) for rules in (old, new))
    asked, heirs, changes = grid.spread(scope), defaultdict(list), defaultdict(dict)
    for heir, won in enumerate(now):
        for layer, cells in won.items():
            heirs[layer].append((heir, cells & asked.get(layer, 0)))
    outcomes = [[outcome for _, outcome in rules] + [None] for rules in (old, new)]
    for rule, won in enumerate(was):
        for layer, cells in won.items():
            for heir, its in heirs[layer]:
                if outcomes[0][rule] != outcomes[1][heir] and cells & its:
                    changes[rule, heir][layer] = cells & its

    def title(rule, heir):
        before, after = f"old line {rule + 2} -> {outcomes[0][rule]}", f"new line {heir + 2} -> {outcomes[1][heir]}"
        return f"gained: {after}" if rule == len(old) else f"lost: {before}" if heir == len(new) else f"changed: {before}, {after}"

    return [(title(*pair), changes[pair]) for pair in sorted(changes)]


def audit_diff(old, new, scope=Box()):
    """Returns how many findings of each kind there were."""
    grid = Grid([box for box, _ in old + new] + [scope])
    with open("old.csv", "w") as file:
        file.write(csv_of(old))
    command, short = ["diff", "old.csv", "-", *options_for(scope)], []
    code, report = run(new, *command)
    findings = re.findall(r"^([a-z]+: .*)\n((?:  for .*\n)+)  (sample: .*)\n", report, re.M)
    expected = expected_changes(grid, old, new, scope)
    assert [title for title, _, _ in findings] == [title for title, _ in expected]
    for (title, body, sample), (_, cells) in zip(findings, expected):
        pieces = [read_conditions(piece) for piece in re.findall(r"  for (.*)", body)]
        assert grid.disjoint_union(pieces) == cells, title
        assert grid.has_sample(grid.spread(pieces[0]), sample), title
        about = [{"old": old, "new": new}[side][int(line) - 2][0] for side, line in re.findall(r"(old|new) line (\d+)", title)]
        short.append(shortened(grid, sample, about + [scope], [cells]))
    assert run(new, *command, "--short") == (code, with_samples(report, short))

    counts = Counter(title.split(":")[0] for title, _ in expected)
    summary = ", ".join(f"{counts[kind]:,} {kind}" for kind in ["changed", "lost", "gained"])
    assert report == "".join(f"{title}\n{body}  {sample}\n" for title, body, sample in findings) + summary + "\n"
    assert code == bool(expected)
    return counts


def edited(rules, rng, count):
    """Deletes, moves and copies some rules, and gives others a new outcome or another's cell."""
    rules = list(rules)
    for _ in range(min(count, len(rules))):
        other, _ = rng.choice(rules)
        at = rng.randrange(len(rules))
        box, outcome = rules.pop(at)
        column = rng.choice(Box._fields)
        mistyped = box._replace(**{column: getattr(other, column)})
        added = rng.choice([[], [(box, outcome)] * 2, [(box, "edited")], [(mistyped, outcome)]])
        for rule, place in zip(added, [at, rng.randrange(len(rules) + 1)]):
            rules.insert(place, rule)
    return rules
