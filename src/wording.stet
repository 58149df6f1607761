// How reports write rules, parcels and conditions.
import ./evaluator { Rule }

// As in `line 4 (heavy) -> freight`.
pub fn rule(shown: Rule) -> Text { "{rule_name(shown)} -> {shown.outcome}" }

pub fn rule_name(shown: Rule) -> Text {
  if shown.name.is_empty() { "line {shown.line}" } else { "line {shown.line} ({shown.name})" }
}
