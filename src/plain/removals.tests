import random
import ../small_world { outcomes }
import ../table_file

test "deleting any of the removable rules changes no outcome" (seed: u64) {
  var rng = random.new(seed)
  rules = small_world.draw_rules(edit rng, each(3, 6, 14))
  is_removable = find(Coverage.of(rules))
  removable = rules.filter(rule => is_removable[rule.line - 2])
  expected = outcomes(rules)

  var choices = removable.map(rule => List.filled(1, rule))
  choices.push(removable)
  for _ in 0..4 { choices.push(removable.filter(_ => rng.chance(0.5))) }
  for deleted in choices {
    expect outcomes(rules.filter(rule => not deleted.has(rule))) == expected
  }
}

test "if no rule is called removable, each is needed" (seed: u64) {
  var rng = random.new(seed)
  var rules = small_world.draw_rules(edit rng, 10)
  loop {
    is_removable = find(Coverage.of(rules))
    at = is_removable.find(true) else break
    _ = rules.remove(at)
  }

  expected = outcomes(rules)
  for needed in rules {
    expect outcomes(rules.filter(rule => rule != needed)) != expected
  }
}

// Has an x for each removable rule.
fn marks(rows: Str) -> Text {
  rules = table_file.parse("weight,outcome\n{rows}")
  find(Coverage.of(rules)).map(is_removable => if is_removable { "x" } else { "-" }).join("")
}

test marks {
  "<=1kg,a\n*,a"                => "x-"
  "<=1kg,a\n<=1kg,a"            => "-x"   // Only one of two equal rules can go.
  "<=1kg,a\n1kg,b\n*,a"         => "-x-"  // The first rule is all that hides the second.
  "<=2kg,a\n1kg..3kg,b\n*,a"    => "---"
  "1kg..3kg,a\n<=2kg,a\n>2kg,a" => "x--"
  "1kg..3kg,a\n<2kg,a\n>2kg,a"  => "---"  // Nothing else takes exactly 2 kg.
}
