// How reports write rules, parcels and conditions.
import ./amounts
import ./evaluator { Parcel, Rule }

// As in `line 4 (heavy) -> freight`.
pub fn rule(shown: Rule) -> Text { "{rule_name(shown)} -> {shown.outcome}" }

pub fn rule_name(shown: Rule) -> Text {
  if shown.name.is_empty() { "line {shown.line}" } else { "line {shown.line} ({shown.name})" }
}

// The options that the route command takes for this parcel.
pub fn parcel(shown: Parcel) -> Text {
  weight = amounts.format(:weight, shown.weight)
  size = amounts.format(:size, shown.size)
  value = amounts.format(:value, shown.value)
  "--weight {weight} --size {size} --value {value} --from {shown.from} --to {shown.to}"
}
