import random
import ./plain/space { Space }
import ./samples { Sample, Style }

test "a table in numbers says what its rules do, and numbers zones as the plain one does" (
  seed: u64,
) {
  var rng = random.new(seed)
  Sample { rules, quick } =
    Sample.of(samples.draw_table(edit rng, each(Style.small, :wide, :codes)))
  space = Space.of(rules.map(rule => rule.conditions))
  expect quick.shapes.size == rules.size

  for at, rule in rules {
    (shape, region) = (quick.shapes[at], space.region(rule.conditions))
    for axis, scale in quick.scales {
      low = scale.ranks[shape.low(axis)].low
      expect Range { low, high: scale.ranks[shape.high(axis)].high } == region.ranges[axis]
    }

    for axis, column in quick.zones {
      var numbers = List<Size>()
      column.sets.bits(shape.zones(axis)).each(zone => numbers.push(zone))
      expect numbers == region.zones[axis].list()
    }

    label = quick.labels.of_rule(at)
    expect label.line == rule.line and label.names.at(label.row) == rule.name.bytes
    expect quick.outcome_names.at(quick.outcomes[at]) == rule.outcome.bytes
    expect (quick.outcomes[at] == quick.outcomes[0]) == (rule.outcome == rules[0].outcome)
  }
}
