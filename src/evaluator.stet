// What a table means. The analysis shares none of this code, so its samples can be checked here.
import ./amounts { Amount }
import ./outcomes { Outcome }
import ./ranges { Range }
import ./zones { ZoneSet }

pub data Parcel { weight: Amount, size: Amount, value: Amount, from: Text, to: Text }

pub data Conditions { weight: Range, size: Range, value: Range, from: ZoneSet, to: ZoneSet }

pub fn any_parcel() -> Conditions {
  Conditions {
    weight: ranges.everything,
    size: ranges.everything,
    value: ranges.everything,
    from: zones.anywhere(),
    to: zones.anywhere(),
  }
}

// The name may be empty. The line is where the rule starts in its file.
pub data Rule { name: Text, line: Size, conditions: Conditions, outcome: Outcome }

pub fn Conditions.matches(self, parcel: Parcel) -> Bool {
  @weight.has(parcel.weight)
    and @size.has(parcel.size)
    and @value.has(parcel.value)
    and @from.has(parcel.from)
    and @to.has(parcel.to)
}

spec fn is_in(zone: Text, set: ZoneSet) -> Bool {
  (set is :only(listed) and listed.has(zone)) or (set is :except(barred) and not barred.has(zone))
}

spec fn meets(parcel: Parcel, conditions: Conditions) -> Bool {
  conditions.weight.low <= parcel.weight <= conditions.weight.high
    and conditions.size.low <= parcel.size <= conditions.size.high
    and conditions.value.low <= parcel.value <= conditions.value.high
    and is_in(parcel.from, conditions.from)
    and is_in(parcel.to, conditions.to)
}

// Returns the position of the rule that decides the parcel's outcome.
pub fn winner(rules: [Rule], parcel: Parcel) -> Int? {
  claim if result is some(at) {
    0 <= at < rules.size
      and meets(parcel, rules[at].conditions)
      and every earlier in 0..at { not meets(parcel, rules[earlier].conditions) }
  }

  claim if result is none {
    every rule in rules { not meets(parcel, rule.conditions) }
  }

  rules.find_where(rule => rule.conditions.matches(parcel))
}

// Returns a zone that no rule names in this column.
pub fn unnamed_zone(rules: [Rule], column: fn(Conditions) -> read ZoneSet) -> Text {
  claim every rule in rules { not column(rule.conditions).listed().has(result) }

  var named = Set<Text>()
  for rule in rules { named.add_all(column(rule.conditions).listed()) }
  zones.unnamed(named)
}
