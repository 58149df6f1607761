import random
import ./evaluator { Conditions, Rule }
import ./plain/regions { Region }
import ./plain/space { Space }
import ./ranges { Range }
import ./test_tables { Style, TestTable }
import ./zones { ZoneSet }

fn plain_overlapping(regions: [Region], rule: Size, start: Size, end: Size) -> List<u32> {
  var found = List<u32>()
  for other in start..end {
    if regions[other].overlaps(regions[rule]) { found.push(u32(other)) }
  }

  found
}

fn compare_with_plain(both: TestTable, asked: [Size]) {
  TestTable { rules, quick } = both
  space = Space.of(rules.map(rule => rule.conditions))
  regions = rules.map(rule => space.region(rule.conditions))
  index = Index.of(quick)
  var finder = Finder.new(quick, index), solver = Solver.new(quick), found = List<u32>()

  for rule in asked {
    finder.above(rule, edit solver, edit found)
    expect found == plain_overlapping(regions, rule, 0, rule)
    for other in found {
      expect solver.contains(quick.shapes[other], quick.shapes[rule])
        == regions[other].contains(regions[rule])
      expect solver.contains(quick.shapes[rule], quick.shapes[other])
        == regions[rule].contains(regions[other])
    }

    finder.overlapping(quick.shapes[rule], rule + 1, rules.size, edit solver, edit found)
    expect found == plain_overlapping(regions, rule, rule + 1, rules.size)
  }
}

test "the vector code finds what a plain loop does" (seed: u64) {
  set_time_limit(120s)
  var rng = random.new(seed)
  both = TestTable.of(test_tables.draw_table(edit rng, each(Style.all)))
  count = both.rules.size
  first = rng.below(count + 1)
  in_order = List.filled_by(min(count - first, 70), at => Size(first + at))
  compare_with_plain(both, in_order + List.filled_by(min(count, 10), _ => Size(rng.below(count))))
}

test "skipping blocks of an ordered table loses no neighbor" {
  set_time_limit(120s)
  axis = each(0..5)
  var rng = random.new(axis)
  count = 4200  // This needs a second group.
  rules = List.filled_by(count, rule => {
    range = Range { low: rule, high: rule + rng.below(100) }
    zone = ZoneSet.only(Set.of(["Z{rule / 50 + rng.below(3)}"]))

    // No two neighbors have the same zones, so each rule is a run.
    other_zone = ZoneSet.only(Set.of(["Z{rule % 2}"]))
    usual = Conditions { ..evaluator.any_parcel(), from: other_zone, to: other_zone }
    conditions = match axis {
      0 => Conditions { ..usual, weight: range }
      1 => Conditions { ..usual, size: range }
      2 => Conditions { ..usual, value: range }
      3 => Conditions { ..usual, from: zone }
      else => Conditions { ..usual, to: zone }
    }

    Rule { name: "", line: 0, conditions, outcome: "a" }
  })

  compare_with_plain(TestTable.of(test_tables.csv_of(rules)), [
    0,
    63,
    64,
    2000,
    4095,
    4096,
    4097,
    count - 1,
  ])
}
