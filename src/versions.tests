import random
import ./plain/space { Space }
import ./test_tables { Style, TestVersions, region_of }

test "both versions and the scope are numbered together, and rules keep their own lines" (
  seed: u64,
) {
  var rng = random.new(seed)
  old_text = test_tables.draw_table(edit rng, each(Style.small, :wide))
  new_text = test_tables.draw_table(edit rng, each(Style.small, :wide))
  scope = test_tables.draw_wide(edit rng)
  TestVersions { old_rules, new_rules, quick } = TestVersions.of(old_text, new_text, scope)
  (rules, source) = (old_rules + new_rules, quick.source)
  expect quick.old_rules() == Version { start: 0, end: old_rules.size }
  expect quick.new_rules() == Version { start: old_rules.size, end: rules.size }

  space = Space.of(rules.map(rule => rule.conditions) + [scope])
  expect region_of(quick.scope, source) == space.region(scope)

  for at, rule in rules {
    expect region_of(source.shapes[at], source) == space.region(rule.conditions)

    label = source.labels.of_rule(at)
    expect label.line == rule.line and label.names.at(label.row) == rule.name.bytes
    expect (source.outcomes[at] == source.outcomes[0]) == (rule.outcome == rules[0].outcome)
  }
}
