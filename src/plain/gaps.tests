import random
import ../evaluator { any_parcel }
import ../small_world
import ../table_file
import ../wording

test "the gaps hold each unmatched parcel once, and their samples match no rule" (seed: u64) {
  var rng = random.new(seed)
  rules = small_world.draw_rules(edit rng, each(0, 3, 10, 30))
  scope = if rng.chance(0.5) { any_parcel() } else { small_world.draw_conditions(edit rng) }
  var gaps = List<Gap>()
  each_gap(rules, scope, gap => gaps.push(gap))

  for parcel in small_world.parcels() {
    is_unmatched = scope.matches(parcel) and evaluator.winner(rules, parcel) is none
    expect gaps.count(gap => gap.conditions.matches(parcel)) == Int(is_unmatched)
  }

  for gap in gaps {
    expect gap.conditions.matches(gap.sample) and evaluator.winner(rules, gap.sample) is none
  }
}

fn gaps_in(rows: Str) -> Text {
  var found = List<Text>()
  rules = table_file.parse("weight,to,outcome\n{rows}")
  each_gap(rules, any_parcel(), gap => found.push(wording.conditions(gap.conditions)))
  found.join("; ")
}

test gaps_in {
  ""                         => "any parcel"
  "<=2kg,,a\n>2kg,,b"        => ""
  "<2kg,,a\n>2kg,,b"         => "weight 2kg"
  "<9223372036854775807g,,a" => "weight 9223372036854775.807kg"
  "<=1kg,US,a\n<=1kg,CA,b"   => "weight >=1.001kg, to US|CA; to not US|CA"
}

test "one gap among hundreds of postal codes is found, and the rest are joined again" {
  var rows = ""
  for code in 0..300 {
    rows.add("{if code == 217 { "<" } else { "<=" }}1kg,P{code},a\n")
  }

  rows.add(">1kg,*,b\n")
  codes = List.filled_by(300, code => "P{code}").join("|")
  expect gaps_in(rows) == "weight 1kg, to P217; weight <=1kg, to not {codes}"
}
