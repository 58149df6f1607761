// Reads a decision table from CSV.
import csv
import ./evaluator { Conditions, Rule }
import ./fields { BadInput }

// Any other column is refused, since a misspelled one would silently drop its conditions.
pub type Column = rule | weight | size | value | from | to | outcome | note

pub fn parse(text: Str) -> List<Rule> {
  var rules = List<Rule>()
  each_rule(text, (take rule) => rules.push(rule))
  rules
}

pub fn each_rule(text: Str, visit: fn(take Rule)) {
  each_row(text, visit) catch csv.ParseError(error) {
    fail BadInput { message: "line {error.line}: {error.kind.message()}" }
  }
}

fn each_row(text: Str, visit: fn(take Rule)) {
  var reader = open(text)
  _ = columns(reader)
  while reader.next() {
    if reader.row.all(cell => cell.is_blank()) { continue }
    rule = parse_rule(reader) catch BadInput(error) {
      fail BadInput { message: "line {reader.line}: {error.message}" }
    }

    visit(rule)
  }
}

// Returns the columns that the text's first row names, in its order.
pub fn header(text: Str) -> List<Column> { columns(open(text)) }

fn open(text: Str) -> csv.Reader {
  var reader = csv.named_reader(text, ',')
  reader.rename_columns(name => name.trim().lower_ascii())
  reader
}

fn columns(reader: csv.Reader) -> List<Column> {
  named = reader.names.map(name => Column.from_name(name) else {
    known = Column.all.map(column => column.name).join(", ")
    fail BadInput { message: "unknown column \"{name}\". The columns are {known}" }
  })

  if not named.has(:outcome) { fail BadInput { message: "there's no outcome column" } }
  named
}

fn parse_rule(reader: csv.Reader) -> Rule {
  conditions = Conditions {
    weight: fields.range("weight", :weight, cell(reader, "weight")),
    size: fields.range("size", :size, cell(reader, "size")),
    value: fields.range("value", :value, cell(reader, "value")),
    from: fields.zone_set("from", cell(reader, "from")),
    to: fields.zone_set("to", cell(reader, "to")),
  }

  outcome = fields.words("the outcome", cell(reader, "outcome"))
  if outcome.is_empty() { fail BadInput { message: "the outcome is blank" } }
  name = fields.words("the rule's name", cell(reader, "rule"))
  Rule { name, line: reader.line, conditions, outcome }
}

// A column that's left out is the same as a blank one.
fn cell(reader: csv.Reader, column: Str) -> Str { reader.get(column) else "" }
