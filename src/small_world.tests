// Random tables with so few distinct ends and zones that a test can try every kind of parcel.
import random { Rng }
import ./amounts { max_amount }
import ./evaluator { Conditions, Parcel, Rule }
import ./ranges { Range }
import ./zones { ZoneSet }

// "other" is the name that samples would like to use for a zone that no rule names.
const zone_names: List<Text> = ["A", "other", "B"]

// Each range ends below `top` or never, so an amount of `top` stands for all larger ones.
fn draw_range(edit rng: Rng, top: Int) -> Range {
  if rng.chance(0.4) { return ranges.everything }
  low = rng.below(top + 1)
  high = low + rng.below(top + 1 - low)
  Range { low, high: if high == top { max_amount } else { high } }
}

fn draw_zones(edit rng: Rng, count: Int) -> ZoneSet {
  names = Set.of(zone_names[..count].filter(_ => rng.chance(0.5)))
  if names.is_empty() or rng.chance(0.3) { :except(names) } else { :only(names) }
}

pub fn draw_conditions(edit rng: Rng) -> Conditions {
  Conditions {
    weight: draw_range(edit rng, 4),
    size: draw_range(edit rng, 2),
    value: draw_range(edit rng, 1),
    from: draw_zones(edit rng, 1),
    to: draw_zones(edit rng, 3),
  }
}

// Many rules differ from an earlier one in a single column, as they do in real tables.
pub fn draw_rules(edit rng: Rng, count: Size) -> List<Rule> {
  var rules = List<Rule>()
  for at in 0..count {
    var conditions = draw_conditions(edit rng)
    if rng.choice(rules) is some(earlier) and rng.chance(0.6) {
      conditions = match rng.below(5) {
        0 => Conditions { ..earlier.conditions, weight: conditions.weight }
        1 => Conditions { ..earlier.conditions, size: conditions.size }
        2 => Conditions { ..earlier.conditions, value: conditions.value }
        3 => Conditions { ..earlier.conditions, from: conditions.from }
        else => Conditions { ..earlier.conditions, to: conditions.to }
      }
    }

    outcome = if rng.chance(0.6) { "ground" } else if rng.chance(0.6) { "air" } else { "sea" }
    rules.push(Rule { name: "", line: at + 2, conditions, outcome })
  }

  rules
}

// Rules of one or two weights and one zone, which often fit together and seldom hide each other.
pub fn draw_narrow_rules(edit rng: Rng, count: Size) -> List<Rule> {
  var rules = draw_rules(edit rng, count)
  for edit rule in rules {
    if rng.chance(0.15) { continue }
    low = rng.below(3)
    rule.conditions = Conditions {
      ..evaluator.any_parcel(),
      weight: Range { low, high: low + rng.below(2) },
      size: draw_range(edit rng, 1),
      to: :only(Set.of([zone_names[rng.below(zone_names.size)]])),
    }
  }

  rules
}

// Any parcel at all is treated by these tables just as one of these is.
pub fn parcels() -> List<Parcel> {
  var all = List<Parcel>()
  for weight in 0..=4 {
    for size in 0..=2 {
      for value in 0..=1 {
        for from in ["A", "Z"] {
          for to in zone_names + ["Z"] { all.push(Parcel { weight, size, value, from, to }) }
        }
      }
    }
  }

  all
}

// What the plain evaluator does with each of those parcels. No outcome is "".
pub fn outcomes(rules: [Rule]) -> List<Text> {
  parcels()
    .map(parcel => if evaluator.winner(rules, parcel) is some(at) { rules[at].outcome } else { "" })
}
