// Reads a decision table from CSV.
import csv
import unicode
import ./evaluator { Conditions, Rule }
import ./fields { BadInput }
import ./outcomes

// Any other column is refused, since a misspelled one would silently drop its conditions.
pub type Column = rule | weight | size | value | from | to | outcome | note

pub fn parse(text: Str) -> List<Rule> {
  var rules = List<Rule>()
  each_rule(text, (take rule) => rules.push(rule))
  rules
}

pub fn each_rule(text: Str, visit: fn(take Rule)) {
  each_row(text, visit) catch csv.ParseError(error) {
    fail BadInput { message: "line {error.line}: {error.kind.message()}" }
  }
}

fn each_row(text: Str, visit: fn(take Rule)) {
  var reader = csv.reader(text, ',')
  columns = read_columns(edit reader)
  while next_row(edit reader) {
    if is_header(reader.row.size, at => reader.row[at].bytes) {
      fail BadInput {
        message: "line {reader.line}: this row is a second header, and a table can only have one",
      }
    }

    if reader.row.size != columns.size {
      fail csv.ParseError { line: reader.line, kind: :wrong_cell_count }
    }

    rule = parse_rule(columns, reader) catch BadInput(error) {
      fail BadInput { message: "line {reader.line}: {error.message}" }
    }

    visit(rule)
  }
}

// Skips blank rows, of any width. Returns false if there's no other.
fn next_row(edit reader: csv.Reader) -> Bool {
  while reader.next() {
    if reader.row.any(cell => not cell.is_blank()) { return true }
  }

  false
}

pub fn has_only_blank_rows(text: Str) -> Bool {
  // The line break keeps the text's start from being taken for a byte-order mark.
  rows = "\n" + text
  var reader = csv.reader(rows, ',')
  has_more = next_row(edit reader) catch _ { return false }
  not has_more
}

// A disguise is a second header, or an outcome with a hidden character. This looks for one as far
// as the text can be cut into rows.
pub fn has_disguise(text: Str) -> Bool {
  var reader = csv.reader(text, ',')
  columns = read_columns(edit reader) catch _ { return false }
  while next_row(edit reader) catch _ { false } {
    row = reader.row[..]
    if is_header(row.size, at => row[at].bytes) { return true }
    if row.size != columns.size { continue }
    outcome = unicode.trim(cell(columns, row, :outcome))
    if outcomes.first_hidden(outcome) is not none { return true }
  }

  false
}

// Returns the columns that the text's header names, in its order.
pub fn header(text: Str) -> List<Column> {
  var reader = csv.reader(text, ',')
  read_columns(edit reader)
}

fn read_columns(edit reader: csv.Reader) -> List<Column> {
  var columns = List<Column>()
  if next_row(edit reader) {
    for heading in reader.row {
      column = column_named(heading) else fail unknown_column(heading)
      if columns.has(column) {
        fail csv.ParseError { line: reader.line, kind: :duplicate_column }
      }

      columns.push(column)
    }
  }

  if not columns.has(:outcome) { fail BadInput { message: "there's no outcome column" } }
  columns
}

inline fn column_named(heading: [u8]) -> Column? {
  name = heading.trim()
  Column.all.first_where(column => name.equals_no_case_ascii(column.name))
}

fn unknown_column(heading: Str) -> BadInput {
  name = heading.trim().lower_ascii()
  known = Column.all.map(column => column.name).join(", ")
  BadInput { message: "unknown column \"{name}\". The columns are {known}" }
}

// Joining two files leaves the second one's header in the middle, along with its byte-order mark
// and those of any empty files between them.
pub inline fn is_header(width: Size, cell_at: fn(Int) -> [u8]) -> Bool {
  var has_outcome = false
  for at in 0..width {
    var heading = cell_at(at)
    while at == 0 and heading.strip_prefix("\u{feff}") is some(rest) { heading = rest }
    column = column_named(heading) else return false
    if column is :outcome { has_outcome = true }
  }

  has_outcome
}

fn parse_rule(columns: [Column], reader: csv.Reader) -> Rule {
  row = reader.row[..]
  conditions = Conditions {
    weight: fields.range("weight", :weight, cell(columns, row, :weight)),
    size: fields.range("size", :size, cell(columns, row, :size)),
    value: fields.range("value", :value, cell(columns, row, :value)),
    from: fields.zone_set("from", cell(columns, row, :from)),
    to: fields.zone_set("to", cell(columns, row, :to)),
  }

  outcome = fields.outcome(cell(columns, row, :outcome))
  name = fields.rule_name(cell(columns, row, :rule))
  Rule { name, line: reader.line, conditions, outcome }
}

// A column that's left out is the same as a blank one.
fn cell(columns: [Column], row: [Text], column: Column) -> Str {
  if columns.find(column) is some(at) { row[at] } else { "" }
}
