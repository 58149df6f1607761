// Plain wording for rules, parcels and conditions, which `route` and the model in src/plain use.
// The reports of check, cover and diff are written by `phrases`, and tested against this.
import ./amounts
import ./evaluator { Conditions, Parcel, Rule }
import ./ranges
import ./zones

// As in `line 4 (heavy) -> freight`.
pub fn rule(shown: Rule) -> Text { "{rule_name(shown)} -> {shown.outcome}" }

pub fn rule_name(shown: Rule) -> Text {
  if shown.name.is_empty() { "line {shown.line}" } else { "line {shown.line} ({shown.name})" }
}

// The options that the route command takes for this parcel.
pub fn options(shown: Parcel) -> List<Text> {
  [
    "--weight {amounts.format(:weight, shown.weight)}",
    "--size {amounts.format(:size, shown.size)}",
    "--value {amounts.format(:value, shown.value)}",
    "--from {shown.from}",
    "--to {shown.to}",
  ]
}

// Each column that has a condition, with the cell that a table would have there.
pub fn conditions(shown: Conditions) -> Text {
  cells = [
    ("weight", ranges.format(:weight, shown.weight)),
    ("size", ranges.format(:size, shown.size)),
    ("value", ranges.format(:value, shown.value)),
    ("from", zones.format(shown.from)),
    ("to", zones.format(shown.to)),
  ]

  limited = cells.filter(((_, cell)) => cell != "*").map(((column, cell)) => "{column} {cell}")
  if limited.is_empty() { "any parcel" } else { limited.join(", ") }
}
