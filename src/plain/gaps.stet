// Finds the parcels that no rule matches.
import ../evaluator { Conditions, Parcel, Rule }
import ./joining
import ./space { Space }
import ./subtraction

pub data Gap { conditions: Conditions, sample: Parcel }

// Passes `visit` disjoint gaps, which hold every unmatched parcel that meets `scope`.
pub fn each_gap<E>(rules: [Rule], scope: Conditions, visit: fn(Gap) fails E) {
  space = Space.of(rules.map(rule => rule.conditions) + [scope])
  regions = rules.map(rule => space.region(rule.conditions))
  every_rule = List.filled_by(rules.size, rule => Size(rule))
  for piece in joining.tidy(subtraction.remainder(space.region(scope), regions, every_rule)) {
    visit(Gap { conditions: space.conditions(piece), sample: space.parcel(piece.sample()) })
  }
}
