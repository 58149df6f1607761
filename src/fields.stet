// Reads what a person typed in a cell or an option, and words what's wrong with it.
import unicode
import ./amounts { Amount, AmountError, Measure }
import ./outcomes { Outcome }
import ./ranges { EmptyRange, Range }
import ./zones { BadZoneName, ZoneSet }

pub data BadInput { message: Text }

// The label says where the text came from, such as "weight" or "--weight".
pub fn amount(label: Str, measure: Measure, text: Str) -> Amount {
  amounts.parse(measure, text) catch error { fail bad(label, text, error.message(measure)) }
}

pub fn range(label: Str, measure: Measure, text: Str) -> Range {
  ranges.parse(measure, text) catch failure {
    fail bad(label, text, match failure {
      AmountError(:malformed) =>
        "expected *, A, <A, <=A, >A, >=A or A..B, with amounts such as " + measure.example
      AmountError(error) => error.message(measure)
      EmptyRange(_) => "no whole number of {measure.step} is in that range"
    })
  }
}

pub fn zone(label: Str, text: Str) -> Text {
  zones.parse_name(text) catch error { fail bad(label, text, zone_advice(error)) }
}

pub fn zone_set(label: Str, text: Str) -> ZoneSet {
  zones.parse(text) catch error {
    fail bad(label, text, zone_advice(error) + ", and a set is like US|CA or not US|CA")
  }
}

// Reports print a rule's name and its outcome as they are.
pub fn rule_name(text: Str) -> Text {
  trimmed = unicode.trim(text)
  refuse_control_characters("the rule's name", trimmed)
  trimmed
}

// White space at the ends doesn't count, since it's dropped.
pub fn hidden_in_outcome(text: Str) -> Char? { outcomes.first_hidden(unicode.trim(text)) }

pub fn outcome(text: Str) -> Outcome {
  if hidden_in_outcome(text) is some(c) {
    code = "U+" + Int(c).hex(4).upper_ascii()
    fail BadInput {
      message: "the outcome has {code}, which can't be seen or passes for a plain space",
    }
  }

  trimmed = unicode.trim(text)
  if trimmed.is_empty() { fail BadInput { message: "the outcome is blank" } }
  refuse_control_characters("the outcome", trimmed)
  trimmed
}

fn refuse_control_characters(label: Str, text: Str) {
  if text.chars.any(c => c.is_unsafe_to_print() or c is '\n' | '\t') {
    fail BadInput { message: "{label} has a line break or a control character" }
  }
}

fn zone_advice(error: BadZoneName) -> Text {
  advice = if error.is_range {
    "Two dots make a range, which only amounts can have. Instead, list the zones one by one"
  } else {
    "A name is one word of letters, digits, dashes, dots and underscores"
  }

  "\"{error.name}\" can't name a zone. {advice}"
}

fn bad(label: Str, text: Str, reason: Str) -> BadInput {
  BadInput { message: "{label} \"{text}\": {reason}" }
}
