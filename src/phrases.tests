import ./subtraction { Solver }
import ./test_tables { TestTable }

test "a set's id isn't taken for an older set's, once its pool has dropped that" {
  axis = each(0..2)
  column = if axis == 0 { "from" } else { "to" }
  source = TestTable.of("{column},outcome\nA|B|C,air\nA,sea\nB,rail\n").quick
  words = Vocabulary.of(source, source.zones)
  var writer = Writer.new(Phrasebook.new(source, words)), solver = Solver.new(source)
  var ids = List<SetId>()
  for rule in [1, 2] {
    rest = solver.pools[axis].outside(source.shapes[0].zones(axis), source.shapes[rule].zones(axis))
    writer.add_conditions(source.shapes[0].with_zones(axis, rest), solver.pools)
    writer.add("\n")
    ids.push(rest)

    var kept = List<SetId>()
    solver.pools[axis].keep_only(edit kept)
  }

  expect ids[0] == ids[1]
  expect writer.out.text().utf8() == "{column} B|C\n{column} A|C\n"
}
