// Reads a stretch of a table's rows, with each distinct cell parsed once.
//
// This accepts just what `table_file` does, but it doesn't say what's wrong with the rest.
import bitset { BitSet }
import masks
import ./amounts { Measure }
import ./fields
import ./memo { Memo }
import ./outcomes { Outcome }
import ./ranges { Range }
import ./strings { Strings }
import ./table_file { Column }
import ./zone_drafts { Draft }
import ./zone_sets { Bits }
import ./zone_store { Store }
import ./zones

pub data Unreadable {}

// A rule's weight, size, value, from, to and outcome. Each is a number in its sheet's list of
// those, or for zones, one that `ListedZones` gave.
pub type Row = [i32; 6]

const row_columns: [Column; 6] = [:weight, :size, :value, :from, :to, :outcome]

// One column's cells. Zones are numbered in the order of their first mention. A cell's number is
// twice the id of the set that it lists, plus 1 if the rule is for all the others. `in_rows` has
// the numbers that rows use.
pub type ListedZones {
  pub readonly names: Set<Text> = Set(),
  pub readonly in_rows: BitSet = BitSet.new(),
  sets: Store = Store.new(),
}

// Returns the cell's number.
fn ListedZones.add(edit self, text: Str, edit draft: Draft) -> i32 {
  is_except = zones.each_listed(text, name => {
    draft.add(@names.position(name) else {
      @names.add(zones.parse_name(name) catch _ { fail Unreadable {} })
      @names.size - 1
    })
  })

  number = draft.with_bits(bits => @sets.add(bits)) * 2 + i32(is_except)
  draft.clear()
  @in_rows.add(number)
  number
}

// Returns the zones that a cell lists, and whether the rule is for all the others.
pub inline fn ListedZones.cell(self, number: Int) -> (Bits, Bool) {
  (@sets.bits(number / 2), number % 2 == 1)
}

// The cells' numbers are all below this.
pub fn ListedZones.number_limit(self) -> Size { @sets.size() * 2 }

// From this rule on, there's one on each line, starting with this line.
pub data LineStep { rule: Size, line: Size }

// Its lines are counted from 0.
pub data Sheet {
  rows: List<Row> = [],
  names: Strings = Strings.new(),
  line_steps: List<LineStep> = [],
  line_count: Size = 0,
  ranges: [List<Range>; 3] = [[], [], []],
  zones: [ListedZones; 2] = [ListedZones {}; 2],
  outcomes: List<Outcome> = [],
}

// This many bytes can be read after the last row.
pub const padding = 64

pub type Parser {
  columns: List<Column>,
  pub sheet: Sheet,
  memos: [Memo; 6],
  draft: Draft = Draft.new(),
  next_line: Int = -1,  // The line after the last rule's first.
}

pub fn Parser.new(columns: [Column]) -> Parser {
  Parser { columns, sheet: Sheet {}, memos: [Memo.new(); 6] }
}

// Where a cell is written, with any quotes. A column that's left out has an empty one.
type Cell { start: Size = 0, end: Size = 0 }

// Reads the rows that start in `bytes[start..stop]`, and returns where the next one does. The bytes
// up to `end` are whole lines. It returns less than `stop` if a quoted cell goes on past those.
pub simd fn Parser.add_rows(edit self, bytes: [u8], start: Size, stop: Size, end: Size) -> Size {
  require stop <= end, end + padding <= bytes.size

  var cells = [Cell {}; 8], row: Row = [0; 6], at = start, follows_rule = false
  while at < stop {
    row_start = at
    if bytes[at] == '\n' or (bytes[at] == '\r' and bytes[at + 1] == '\n') {
      at += 1 + Int(bytes[at] == '\r')
      @sheet.line_count += 1
      continue
    }

    var repeated: u32 = 0, line_breaks = 0, fits = true, stops = Stops.from(bytes, at)
    for position, column in @columns {
      above = cells[Int(column)]
      cell_start = at
      if follows_rule and repeats(bytes[..end], above, at) {
        repeated |= u32(1) << Int(column)
        at += above.end - above.start
      } else if bytes[at] == '"' {
        at = end_of_quoted(bytes[..end], at) else return row_start
        line_breaks += bytes[cell_start..at].count(byte => byte == '\n')
      } else {
        at = stops.next(bytes, at)
      }

      cells[Int(column)] = Cell { start: cell_start, end: at }
      is_last = position == @columns.size - 1
      if is_last and bytes[at] == '\r' { at += 1 }
      fits = bytes[at] == if is_last { '\n' } else { ',' }
      if not fits { break }
      at += 1
    }

    if not fits {
      at = end_of_row(bytes[..end], row_start) else return row_start
      @skip_blank(bytes[row_start..at])
      follows_rule = false
      continue
    }

    is_rule = @add_rule(bytes, cells, repeated, edit row)
    follows_rule = is_rule and line_breaks == 0
    @sheet.line_count += 1 + line_breaks
  }

  at
}

// Returns where the next row starts. Line breaks inside quotes don't count.
pub fn end_of_row(bytes: [u8], start: Size) -> Size? {
  var is_quoted = false
  for at in start..bytes.size {
    if bytes[at] == '"' { is_quoted = not is_quoted }
    if bytes[at] == '\n' and not is_quoted { return at + 1 }
  }

  none
}

// A row that doesn't fit the header has to be blank.
fn Parser.skip_blank(edit self, row: [u8]) {
  text = row.utf8() else fail Unreadable {}
  if not table_file.has_only_blank_rows(text) { fail Unreadable {} }
  @sheet.line_count += text.count("\n")
}

// A rate card repeats a long list of zones on each row. That's quicker to compare than to scan.
inline fn repeats(bytes: [u8], above: Cell, at: Size) -> Bool {
  size = above.end - above.start + 1  // This takes in what ends the cell.
  size > 32 and at + size <= bytes.size and bytes[at..][..size] == bytes[above.start..][..size]
}

// A bit for each of the 64 bytes from `start` on that would end a cell without quotes. Most of a
// row's cells are found by one look.
type Stops { start: Size, bits: u64 }

inline fn Stops.from(bytes: [u8], start: Size) -> Stops {
  block = bytes[start..][..64]
  bits = masks.bitmask_x64(
    k => (block[k] == ',') | (block[k] == '\n') | (block[k] == '\r') | (block[k] == '"')
  )

  Stops { start, bits }
}

// Returns the first stop from `at` on.
inline fn Stops.next(edit self, bytes: [u8], at: Size) -> Size {
  offset = at - @start
  if 0 <= offset < 64 and (@bits >> offset) != 0 { return at + (@bits >> offset).trailing_zeros() }
  self = Stops.from(bytes, at)
  while @bits == 0 { self = Stops.from(bytes, @start + 64) }
  @start + @bits.trailing_zeros()
}

inline fn end_of_quoted(bytes: [u8], start: Size) -> Size? {
  var at = start
  while bytes[at] == '"' { at += 2 + try bytes[at + 1..].find('"') }
  at
}

// `row` has the last rule's numbers, which stay for the columns in `repeated`. Returns false if the
// row is blank.
inline fn Parser.add_rule(
  edit self,
  bytes: [u8],
  cells: [Cell; 8],
  repeated: u32,
  edit row: Row,
) -> Bool {
  // A blank row is noticed when its outcome isn't in the memo, so that's always looked up, and
  // first.
  for k in reverse 0..6 {
    column = row_columns[k]
    if column is not :outcome and ((repeated >> Int(column)) & 1) != 0 { continue }
    cell = cells[Int(column)]
    row[k] = match @memos[k].get(bytes, cell.start, cell.end) {
      some(number) => number
      none => @parse_cell(k, bytes, cells) else return false
    }
  }

  if table_file.is_header(@columns.size, at => inside_quotes(bytes, cells[Int(@columns[at])])) {
    fail Unreadable {}
  }

  name = cells[Int(Column.rule)]
  if is_plain_name(bytes, name) {
    @sheet.names.push_part(bytes, name.start, name.end)
  } else {
    @sheet.names.push(checked_name(bytes, name))
  }

  note = cells[Int(Column.note)]
  if note.end > note.start and bytes[note.start..note.end].utf8() is none { fail Unreadable {} }

  line = @sheet.line_count
  if line != @next_line {
    @sheet.line_steps.push(LineStep { rule: @sheet.rows.size, line })
  }

  @next_line = line + 1
  @sheet.rows.push(row)
  true
}

// Says whether the name is short, and is printable ASCII with nothing to unquote or trim.
inline fn is_plain_name(bytes: [u8], cell: Cell) -> Bool {
  size = cell.end - cell.start
  if size == 0 { return true }
  block = bytes[cell.start..][..32]
  unprintable = masks.bitmask_x32(k => (block[k] < ' ') | (block[k] > '~'))
  size <= unprintable.trailing_zeros()
    and block[0] != ' '
    and block[0] != '"'
    and block[size - 1] != ' '
}

fn checked_name(bytes: [u8], cell: Cell) -> Text {
  fields.rule_name(text_of(bytes, cell)) catch fields.BadInput(_) { fail Unreadable {} }
}

// Any quotes within the cell stay doubled.
inline fn inside_quotes(bytes: [u8], cell: Cell) -> [u8] {
  written = bytes[cell.start..cell.end]
  if written.starts_with("\"") { written[1..written.size - 1] } else { written }
}

fn text_of(bytes: [u8], cell: Cell) -> Text {
  written = bytes[cell.start..cell.end].utf8() else fail Unreadable {}
  if not written.starts_with("\"") { return written }
  written[1..written.size - 1].replace("\"\"", "\"")
}

// Returns the number for item k of a `Row`, or none if the whole row is blank.
fn Parser.parse_cell(edit self, k: Int, bytes: [u8], cells: [Cell; 8]) -> i32? {
  column = row_columns[k]
  cell = cells[Int(column)]
  text = text_of(bytes, cell)
  could_be_blank_row = column is :outcome and text.is_blank()
  if could_be_blank_row and cells.all(each => text_of(bytes, each).is_blank()) { return none }

  number = match column {
    :from | :to => @sheet.zones[k - 3].add(text, edit @draft)
    :outcome => @add_outcome(text)
    else => @add_range(k, text)
  }

  if not could_be_blank_row { @memos[k].put(bytes, cell.start, cell.end, number) }
  number
}

fn Parser.add_range(edit self, axis: Int, text: Str) -> i32 {
  range = ranges.parse(Measure.all[axis], text) catch _ { fail Unreadable {} }
  @sheet.ranges[axis].push(range)
  i32(@sheet.ranges[axis].size - 1)
}

fn Parser.add_outcome(edit self, text: Str) -> i32 {
  outcome = fields.outcome(text) catch fields.BadInput(_) { fail Unreadable {} }
  @sheet.outcomes.push(outcome)
  i32(@sheet.outcomes.size - 1)
}
