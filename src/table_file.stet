// Reads a decision table from CSV, and says what's wrong with a bad one.
import csv
import ./evaluator { Conditions, Rule }
import ./fields { BadInput }

// Any other column is refused, since a misspelled one would silently drop its conditions.
pub type Column = rule | weight | size | value | from | to | outcome | note

pub fn read(bytes: [u8]) -> List<Rule> { parse(bytes.utf8() else fail mistake_in(bytes)) }

pub fn parse(text: Str) -> List<Rule> {
  var rules = List<Rule>(), rows = Rows.of(text)
  while rows.next() { rules.push(rows.rule()) }
  rules
}

// The one mistake that a bad table is refused for. That's the earliest, except that bad UTF-8 comes
// before any other, unless there's a disguise above it.
pub fn mistake_in(bytes: [u8]) -> BadInput {
  if bytes.utf8() is some(text) { return earliest_mistake(text) }

  above = lines_above_bad_utf8(bytes)
  if has_disguise(above) {
    earliest_mistake(above)
  } else {
    BadInput { message: "the table isn't UTF-8" }
  }
}

// It keeps no rules, since a large table's would take gigabytes.
fn earliest_mistake(text: Str) -> BadInput {
  {
    var rows = Rows.of(text)
    while rows.next() { _ = rows.rule() }
  } catch mistake {
    return mistake
  }

  panic("a table that's refused has a mistake")
}

// It looks as far as the text can be cut into rows.
fn has_disguise(text: Str) -> Bool {
  var rows = Rows.of(text) catch _ { return false }
  while rows.next() catch _ { false } {
    if rows.is_disguise() { return true }
  }

  false
}

fn lines_above_bad_utf8(bytes: [u8]) -> Str {
  valid = bytes[..bytes.find_invalid_utf8() else bytes.size]
  lines = valid[..(valid.find_last('\n') else -1) + 1]
  lines.utf8() else panic("whole lines of UTF-8 are UTF-8")
}

// Goes through the rows below a table's header, apart from the blank ones.
type Rows { reader: csv.Reader, columns: List<Column> }

fn Rows.of(text: Str) -> Rows {
  var reader = csv.reader(text, ',')
  columns = read_columns(edit reader) catch csv.ParseError(error) { fail malformed(error) }
  Rows { reader, columns }
}

// Returns false if there are no more.
fn Rows.next(edit self) -> Bool {
  next_row(edit @reader) catch error { fail malformed(error) }
}

fn Rows.rule(self) -> Rule {
  line = @reader.line
  if @is_second_header() {
    fail on_line(line, "this row is a second header, and a table can only have one")
  }

  if not @fits_header() {
    fail malformed(csv.ParseError { line, kind: :wrong_cell_count })
  }

  parse_rule(@columns, @reader) catch error { fail on_line(line, error.message) }
}

// A disguise is a second header, or an outcome with a hidden character.
fn Rows.is_disguise(self) -> Bool {
  @is_second_header()
    or (@fits_header()
      and fields.hidden_in_outcome(cell(@columns, @reader.row, :outcome)) is not none)
}

fn Rows.is_second_header(self) -> Bool { is_header(@reader.row.size, at => @reader.row[at].bytes) }
fn Rows.fits_header(self) -> Bool { @reader.row.size == @columns.size }

fn malformed(error: csv.ParseError) -> BadInput { on_line(error.line, "{error.kind.message()}") }
fn on_line(line: Size, message: Str) -> BadInput { BadInput { message: "line {line}: {message}" } }

// Skips blank rows, of any width. Returns false if there's no other.
fn next_row(edit reader: csv.Reader) -> Bool {
  while reader.next() {
    if reader.row.any(cell => not cell.is_blank()) { return true }
  }

  false
}

pub fn has_only_blank_rows(text: Str) -> Bool {
  // The line break keeps the text's start from being taken for a byte-order mark.
  rows = "\n" + text
  var reader = csv.reader(rows, ',')
  has_more = next_row(edit reader) catch _ { return false }
  not has_more
}

// Returns the columns that the text's header names, in its order.
pub fn header(text: Str) -> List<Column> { Rows.of(text).columns }

fn read_columns(edit reader: csv.Reader) -> List<Column> {
  var columns = List<Column>()
  if next_row(edit reader) {
    for heading in reader.row {
      column = column_named(heading) else fail unknown_column(heading)
      if columns.has(column) {
        fail csv.ParseError { line: reader.line, kind: :duplicate_column }
      }

      columns.push(column)
    }
  }

  if not columns.has(:outcome) { fail BadInput { message: "there's no outcome column" } }
  columns
}

inline fn column_named(heading: [u8]) -> Column? {
  name = heading.trim()
  Column.all.first_where(column => name.equals_no_case_ascii(column.name))
}

fn unknown_column(heading: Str) -> BadInput {
  name = heading.trim().lower_ascii()
  known = Column.all.map(column => column.name).join(", ")
  BadInput { message: "unknown column \"{name}\". The columns are {known}" }
}

// Joining two files leaves the second one's header in the middle, along with its byte-order mark
// and those of any empty files between them.
pub inline fn is_header(width: Size, cell_at: fn(Int) -> [u8]) -> Bool {
  var has_outcome = false
  for at in 0..width {
    var heading = cell_at(at)
    while at == 0 and heading.strip_prefix("\u{feff}") is some(rest) { heading = rest }
    column = column_named(heading) else return false
    if column is :outcome { has_outcome = true }
  }

  has_outcome
}

fn parse_rule(columns: [Column], reader: csv.Reader) -> Rule {
  row = reader.row[..]
  conditions = Conditions {
    weight: fields.range("weight", :weight, cell(columns, row, :weight)),
    size: fields.range("size", :size, cell(columns, row, :size)),
    value: fields.range("value", :value, cell(columns, row, :value)),
    from: fields.zone_set("from", cell(columns, row, :from)),
    to: fields.zone_set("to", cell(columns, row, :to)),
  }

  outcome = fields.outcome(cell(columns, row, :outcome))
  name = fields.rule_name(cell(columns, row, :rule))
  Rule { name, line: reader.line, conditions, outcome }
}

// A column that's left out is the same as a blank one.
fn cell(columns: [Column], row: [Text], column: Column) -> Str {
  if columns.find(column) is some(at) { row[at] } else { "" }
}
