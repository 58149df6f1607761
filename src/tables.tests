import random
import ./plain/space { Space }
import ./test_tables { Style, TestTable, region_of }

test "a table in numbers says what its rules do, and numbers zones as the plain one does" (
  seed: u64,
) {
  var rng = random.new(seed)
  TestTable { rules, quick } =
    TestTable.of(test_tables.draw_table(edit rng, each(Style.small, :wide, :codes)))
  space = Space.of(rules.map(rule => rule.conditions))
  expect quick.shapes.size == rules.size

  for at, rule in rules {
    expect region_of(quick.shapes[at], quick) == space.region(rule.conditions)

    label = quick.labels.of_rule(at)
    expect label.line == rule.line and label.names.at(label.row) == rule.name.bytes
    expect quick.outcome_names.at(quick.outcomes[at]) == rule.outcome.bytes
    expect (quick.outcomes[at] == quick.outcomes[0]) == (rule.outcome == rules[0].outcome)
  }
}
