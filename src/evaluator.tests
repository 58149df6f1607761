fn rule(weight: Str, to: Str) -> Rule {
  conditions = Conditions {
    weight: ranges.parse(:weight, weight),
    size: ranges.everything,
    value: ranges.everything,
    from: zones.anywhere(),
    to: zones.parse(to),
  }

  Rule { name: "", line: 1, conditions, outcome: "ground" }
}

fn winner_of(weight: Amount, to: Str) -> Int? {
  rules = [rule("<=2kg", "US"), rule("<5kg", "not CA")]
  winner(rules, Parcel { weight, size: 1, value: 1, from: "US", to })
}

test winner_of {
  2000, "US" => 0
  2001, "US" => 1
  2000, "MX" => 1
  4999, "US" => 1
  5000, "US" => none
  1, "CA"    => none
}
