import random
import ./plain/space { Space }
import ./ranges { Range }
import ./samples { Pair, Style }

test "both versions and the scope are numbered together, and rules keep their own lines" (
  seed: u64,
) {
  var rng = random.new(seed)
  old_text = samples.draw_table(edit rng, each(Style.small, :wide))
  new_text = samples.draw_table(edit rng, each(Style.small, :wide))
  scope = samples.draw_wide(edit rng)
  Pair { old_rules, new_rules, quick } = Pair.of(old_text, new_text, scope)
  (rules, source) = (old_rules + new_rules, quick.source)
  expect quick.old_rules() == Version { start: 0, end: old_rules.size }
  expect quick.new_rules() == Version { start: old_rules.size, end: rules.size }

  all = rules.map(rule => rule.conditions) + [scope]
  space = Space.of(all)
  for at, conditions in all {
    (shape, region) = (source.shapes[at], space.region(conditions))
    for axis, scale in source.scales {
      low = scale.ranks[shape.low(axis)].low
      expect Range { low, high: scale.ranks[shape.high(axis)].high } == region.ranges[axis]
    }

    for axis, column in source.zones {
      var numbers = List<Size>()
      column.sets.bits(shape.zones(axis)).each(zone => numbers.push(zone))
      expect numbers == region.zones[axis].list()
    }
  }

  for at, rule in rules {
    label = source.labels.of_rule(at)
    expect label.line == rule.line and label.names.at(label.row) == rule.name.bytes
    expect (source.outcomes[at] == source.outcomes[0]) == (rule.outcome == rules[0].outcome)
  }
}
