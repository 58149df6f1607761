// Reads a decision table from CSV.
import csv
import ./evaluator { Conditions, Rule }
import ./fields { BadInput }

// Any other column is refused, since a misspelled one would silently drop its conditions.
const columns: List<Text> = ["rule", "weight", "size", "value", "from", "to", "outcome", "note"]

pub fn parse(text: Str) -> List<Rule> {
  parse_rows(text) catch csv.ParseError(error) {
    fail BadInput { message: "line {error.line}: {error.kind.message()}" }
  }
}

fn parse_rows(text: Str) -> List<Rule> {
  var reader = csv.named_reader(text, ',')
  reader.rename_columns(name => name.trim().lower_ascii())
  check_header(reader.names)

  var rules = List<Rule>()
  while reader.next() {
    if reader.row.all(cell => cell.is_blank()) { continue }
    rule = parse_rule(reader) catch BadInput(error) {
      fail BadInput { message: "line {reader.line}: {error.message}" }
    }

    rules.push(rule)
  }

  rules
}

fn check_header(names: [Text]) {
  if names.first_where(name => not columns.has(name)) is some(unknown) {
    known = columns.join(", ")
    fail BadInput { message: "unknown column \"{unknown}\". The columns are {known}" }
  }

  if not names.has("outcome") { fail BadInput { message: "there's no outcome column" } }
}

fn parse_rule(reader: csv.Reader) -> Rule {
  conditions = Conditions {
    weight: fields.range("weight", :weight, cell(reader, "weight")),
    size: fields.range("size", :size, cell(reader, "size")),
    value: fields.range("value", :value, cell(reader, "value")),
    from: fields.zone_set("from", cell(reader, "from")),
    to: fields.zone_set("to", cell(reader, "to")),
  }

  outcome = fields.words("the outcome", cell(reader, "outcome"))
  if outcome.is_empty() { fail BadInput { message: "the outcome is blank" } }
  name = fields.words("the rule's name", cell(reader, "rule"))
  Rule { name, line: reader.line, conditions, outcome }
}

// A column that's left out is the same as a blank one.
fn cell(reader: csv.Reader, column: Str) -> Str { reader.get(column) else "" }
