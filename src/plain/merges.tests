import random
import ../evaluator { Rule }
import ./removals
import ../small_world { outcomes }
import ../table_file
import ../wording

// Edits the table as a person who follows the advice would.
fn edited(rules: [Rule], coverage: Coverage, deleted: [Bool], merges: [Merge]) -> List<Rule> {
  var kept = List<Rule>()
  for at, rule in rules {
    match merges.first_where(merge => merge.members.has(at)) {
      some(merge) => if merge.members[0] == at {
        kept.push(Rule { ..rule, conditions: coverage.space.conditions(merge.region) })
      }
      none => if not deleted[at] { kept.push(rule) }
    }
  }

  kept
}

test "following any part of the advice changes no outcome" (seed: u64) {
  var rng = random.new(seed)
  rules = small_world.draw_narrow_rules(edit rng, each(6, 12, 24))
  coverage = Coverage.of(rules)
  is_removable = removals.find(coverage)
  merges = find(coverage, is_removable)
  expected = outcomes(rules)

  for (removal_share, merge_share) in [(0.0, 1.0), (1.0, 1.0), (0.5, 0.5), (0.5, 0.5)] {
    deleted = is_removable.map(can_go => can_go and rng.chance(removal_share))
    made = merges.filter(_ => rng.chance(merge_share))
    expect outcomes(edited(rules, coverage, deleted, made)) == expected
  }

  members = merges.flat_map(merge => merge.members)
  expect Set.of(members).size == members.size and not members.any(rule => is_removable[rule])
}

fn merges_in(rows: Str) -> Text {
  coverage = Coverage.of(table_file.parse("weight,to,outcome\n{rows}"))
  described = find(coverage, removals.find(coverage))
    .map(merge => "{merge.members} {wording.conditions(coverage.space.conditions(merge.region))}")
  described.join("; ")
}

test "bands and zones join into one rule, in any order" {
  expect merges_in(">5kg,,a\n<=2kg,,a\n(2kg..5kg],,a") == "[0, 1, 2] any parcel"
  expect merges_in("<=1g,US,a\n2g,CA,a\n2g,US,a\n<=1g,CA,a") == "[0, 1, 2, 3] weight <=2g, to US|CA"
}

test "rules don't merge across a gram, an outcome or two columns" {
  expect merges_in(each("<2kg,,a\n>2kg,,a", "<=2kg,,a\n>2kg,,b", "<=2kg,US,a\n>2kg,CA,a")) == ""
}

test "a rule doesn't move up past one that overrides it" {
  expect merges_in("<=2kg,,a\n3kg,,b\n>2kg,,a") == ""
  expect merges_in("3kg,,b\n<=2kg,,a\n>2kg,,a") == "[1, 2] any parcel"
  expect merges_in("<=2kg,US,a\n3kg,CA,b\n>2kg,US,a") == "[0, 2] to US"
}

test "a merge doesn't rely on a rule that's called removable" {
  // While the first rule is there, the last could join the second. Without it, 3 g would go to a.
  expect merges_in("3g,US,b\n<=1g,US,a\n3g,US|CA,b\n2g..4g,US,a") == ""
}
