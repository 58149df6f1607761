import random
import ./evaluator { Parcel }
import ./small_world
import ./tables { Table }
import ./test_tables { TestVersions }

fn is_in_ranges(source: Table, shape: Shape, parcel: Parcel) -> Bool {
  for axis, amount in [parcel.weight, parcel.size, parcel.value] {
    ranks = source.scales[axis].ranks[..]
    if amount < ranks[shape.low(axis)].low or amount > ranks[shape.high(axis)].high { return false }
  }

  true
}

test "a rule's stake holds all that it wins, and none of that passes its backstop" (seed: u64) {
  var rng = random.new(seed)
  old_text = test_tables.draw_table(edit rng, :small)
  new_text = test_tables.draw_table(edit rng, :small)
  scope = each(evaluator.any_parcel(), small_world.draw_conditions(edit rng))
  TestVersions { old_rules, new_rules, quick } = TestVersions.of(old_text, new_text, scope)
  stakes = Stakes.of(quick)

  var winners = Set<Int>()
  for parcel in small_world.parcels().filter(parcel => scope.matches(parcel)) {
    was = evaluator.winner(old_rules, parcel)
    now = evaluator.winner(new_rules, parcel).map(rule => old_rules.size + rule)
    for (winner, other) in [
      (was, now else quick.new_rules().end),
      (now, was else quick.old_rules().end),
    ] {
      rule = winner else continue
      winners.add(rule)
      expect stakes.by_rule[rule] is some(stake)
        and is_in_ranges(quick.source, stake.hull, parcel)
        and other <= stake.backstop
    }
  }

  for rule, stake in stakes.by_rule { expect (stake is not none) == winners.has(rule) }
}

test "a backstop only has to be around what's left of the rule" {
  both = TestVersions.of(
    "weight,outcome\n<=1kg,a\n<=2kg,b\n1kg,dead\n<=9kg,c\n",
    "weight,outcome\n(1kg..2kg],b\n<=5kg,a\n",
  )

  backstops = Stakes.of(both.quick).by_rule.map(stake => stake.map(found => Int(found.backstop)))
  expect backstops == [5, 4, none, 6, 1, 3]
}
