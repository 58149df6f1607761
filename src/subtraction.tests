import random
import ./joining { Joiner }
import ./plain/joining as plain_joining
import ./plain/regions { Region }
import ./plain/space { Space }
import ./plain/subtraction as plain
import ./test_tables { Style, TestTable, region_in }

fn Solver.region(self, shape: Shape) -> Region { region_in(shape, @scales, @pools) }
fn Solver.regions(self) -> List<Region> { @pieces.map(piece => @region(piece)) }

// The last rule of each table is for any parcel.
fn compare_with_plain(text: Str, max_pool_bytes: Int, min_marked: Size, min_patched: Size) {
  TestTable { rules, quick } = TestTable.of(text + ",,,,,,any\n")
  space = Space.of(rules.map(rule => rule.conditions))
  regions = rules.map(rule => space.region(rule.conditions))
  var solver = Solver { ..Solver.new(quick), max_pool_bytes, min_marked, min_patched }
  var joiner = Joiner.new()

  for rule in [rules.size / 2, rules.size - 1] {
    expected = plain.remainder(regions[rule], regions, List.filled_by(rule, hole => Size(hole)))
    var holes = List.filled_by(rule, hole => u32(hole))
    solver.find_remainder(quick.shapes[rule], edit holes)
    expect solver.regions() == expected

    joiner.tidy(edit solver.pieces, edit solver.pools)
    expect solver.regions() == plain_joining.tidy(expected)

    holes.sort()
    first = solver.any_piece(quick.shapes[rule], edit holes)
    expect first.map(piece => solver.region(piece)) == expected.first()
  }
}

test "a remainder has the plain one's pieces, in the same order" (seed: u64) {
  set_time_limit(120s)
  var rng = random.new(seed)
  compare_with_plain(
    test_tables.draw_table(edit rng, each(Style.all)),
    rng.below(2000),
    rng.below(20),
    if rng.chance(0.5) { 1 + rng.below(30) } else { 9999 },
  )
}
