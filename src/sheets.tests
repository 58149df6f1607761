import random { Rng }
import ./evaluator { Conditions, Rule }
import ./fields
import ./zones { ZoneSet }

fn zone_set(listed: sheet.ListedZones, number: Int) -> ZoneSet {
  var names = Set<Text>()
  (named, is_except) = listed.cell(number)
  named.each(zone => { names.add(listed.names.key_at(zone)) })
  if is_except { :except(names) } else { :only(names) }
}

fn rules_of(sheets: Sheets) -> List<Rule> {
  var rules = List<Rule>()
  for number, each in sheets.all {
    for at, row in each.rows {
      step = each.line_steps.last_where(step => step.rule <= at) else panic("a rule has a line")
      conditions = Conditions {
        weight: each.ranges[0][row[0]],
        size: each.ranges[1][row[1]],
        value: each.ranges[2][row[2]],
        from: zone_set(each.zones[0], row[3]),
        to: zone_set(each.zones[1], row[4]),
      }

      line = sheets.first_lines[number] + step.line + at - step.rule
      rules.push(Rule {
        name: each.names.at(at).utf8_lossy(),
        line,
        conditions,
        outcome: each.outcomes[row[5]],
      })
    }
  }

  rules
}

fn quick(text: [u8], stretch_size: Size, window_size: Size) -> List<Rule>? {
  rules_of(read_text(text, stretch_size, window_size) catch _ { return none })
}

fn plain(text: [u8]) -> List<Rule>? {
  table_file.parse(try text.utf8()) catch _ { return none }
}

const long_zones = "100|101|102|103|104|105|106|107|108|109"
const joiners = "\u{200c}".repeat(12)  // This is a good outcome, and also passes for a blank cell.

// Cells that differ only past their 16th or 32nd byte are among these.
fn cells_for(column: Column) -> List<Text> {
  match column {
    :weight => ["", "*", "<=2kg", "(1.25kg..100.25kg]", "(1.25kg..100.26kg]", " 1g .. 2 KG\n"]
    :size => ["Any", ">1m", "[1cm..2cm)"]
    :value => ["", "<$5", "19.99"]
    :from | :to => [
      "",
      "US",
      "not US,CA",
      "CA; Zürich",
      long_zones,
      "{long_zones}0",
      "{long_zones}|US",
      "{long_zones},\n9",
    ]
    :outcome => [
      "air",
      " air",
      "2\" box",
      "a,b",
      "the slowest and cheapest way that we have",
      joiners,
      "\u{a0}air\u{2003}",
    ]
    :rule => ["", "a", " b", "c ", "é", "\"d\"", "x".repeat(32), "x".repeat(33), "e\u{a0}"]
    :note => [
      "",
      "é",
      "one\n1kg,two\r\n",
      "\"",
      "a\rb",
      "a note that's long enough to be\ncompared",
    ]
  }
}

fn written(edit rng: Rng, cell: Str) -> Text {
  needs_quotes = cell.chars.any(c => c is ',' | '"' | '\r' | '\n')
  if needs_quotes or rng.chance(0.1) { "\"{cell.replace("\"", "\"\"")}\"" } else { cell }
}

fn pick(edit rng: Rng, texts: [Text]) -> Text { texts[rng.below(texts.size)] }

fn draw_blanks(edit rng: Rng, count: Size) -> List<Text> {
  blanks: List<Text> = ["", " ", "\u{a0}", "\u{feff}", "\n", "\u{200b}".repeat(12), joiners]
  List.filled_by(count, _ => pick(edit rng, blanks))
}

fn line_of(edit rng: Rng, cells: [Text]) -> Text {
  cells.map(cell => written(edit rng, cell)).join(",")
}

// The table is always a good one.
fn draw_text(edit rng: Rng) -> List<u8> {
  var columns = Column.all.filter(column => column is :outcome or rng.chance(0.6))
  rng.shuffle(edit columns)
  line_ends: List<Text> = ["\n", "\n", "\r\n", "\n\n", "\n\r\n"]

  var text = pick(edit rng, ["", "", "\u{feff}", "\n", "\u{feff}\r\n"])
  while rng.chance(0.2) {
    blanks = draw_blanks(edit rng, 1 + rng.below(9))
    text.add(line_of(edit rng, blanks) + pick(edit rng, line_ends))
  }

  paddings: List<Text> = ["", "", "", " ", "\n", " ".repeat(300)]
  text.add(
    columns.map(column => written(edit rng, column.name + pick(edit rng, paddings))).join(",")
  )

  var row = columns.map(column => pick(edit rng, cells_for(column)))
  for _ in 0..rng.below(10) {
    for at, column in columns {
      if rng.chance(0.5) { row[at] = pick(edit rng, cells_for(column)) }
    }

    width = if rng.chance(0.5) { columns.size } else { 1 + rng.below(9) }
    cells = if rng.chance(0.25) { draw_blanks(edit rng, width) } else { row }
    text.add(pick(edit rng, line_ends))
    text.add(line_of(edit rng, cells))
  }

  if rng.chance(0.7) { text.add(pick(edit rng, line_ends)) }
  text.into_bytes()
}

const strays: List<u8> = ['"', ',', '\r', '\n', '\t', ' ', '|', '0', 0, 0x7f, 0xe9]
const hidden_strays: List<Text> = ["\u{a0}", "\u{ad}", "\u{200b}", "\u{feff}"]

fn damage(edit rng: Rng, edit text: List<u8>) {
  stray = strays[rng.below(strays.size)]
  match rng.below(5) {
    0 => text.truncate(rng.below(text.size))
    1 => text.push(stray)
    2 => { _ = text.remove(rng.below(text.size)) }
    3 => {
      at = rng.below(text.size)
      text = concat([text[..at], pick(edit rng, hidden_strays), text[at..]])
    }
    else => text.insert(rng.below(text.size), stray)
  }
}

test "the quick reader accepts just what the plain one does, and finds the same rules" (seed: u64) {
  var rng = random.new(seed)
  for attempt in 0..6 {
    var text = draw_text(edit rng)
    if attempt == 0 { expect plain(text) is not none } else { damage(edit rng, edit text) }
    expected = plain(text)
    window_size = if rng.chance(0.5) { 1 + rng.below(50) } else { 4096 }
    expect quick(text, text.size + 1, window_size) == expected

    // It may give up if a stretch starts inside quotes, but it's never wrong.
    found = quick(text, 1 + rng.below(200), window_size)
    expect found == expected or (found is none and has_quoted_line_break(text))
  }
}

fn has_quoted_line_break(text: [u8]) -> Bool {
  text.split('\n').any(line => line.count(byte => byte == '"') % 2 == 1)
}

test "a quoted line that looks like a row isn't taken for one" {
  text = "note,outcome\n\"a\nb,air\nc\",sea\n"
  expect quick(text, each(1..30), 64) is none | some([Rule { line: 2, outcome: "sea", .. }])
}

test "a stretch that starts inside quotes is refused, even if it reads as whole rows" {
  text = "note,outcome\n\"a\nb,air\nc\",sea\n"
  header = read_header((offset, edit into) => copy_at(text, offset, edit into))
  found = [header.end, header.end + "\"a\n".size].map(
    start => read_stretch(
      header,
      Stretch { start, stop: start + 1 },
      64,
      (offset, edit into) => copy_at(text, offset, edit into),
    )
  )

  expect found.map(part => part.sheet.outcomes.size) == [1, 1]
  _ = joined(header, found) catch _ { return }
  expect false
}

// Ways to write a cell that a header would read as this name.
fn spellings(name: Str) -> List<Text> { [name, name.upper_ascii(), " {name}  ", "{name}\t"] }

// None of these is a column's name, and each is fine in a rule.
const near_names: List<Text> = ["US", "t", "too", "outcomes", "to.from"]

// Returns a row, and whether it's a header. Its words are few, so most have been seen in a rule.
fn draw_row(edit rng: Rng, columns: [Column]) -> (Text, Bool) {
  words = columns.map(_ => match rng.below(4) {
    0 => "outcome"
    1 => pick(edit rng, near_names)
    else => Column.all[rng.below(Column.all.size)].name
  })

  cells = words.map(word => pick(edit rng, spellings(word)))
  line = line_of(edit rng, cells)
  is_header = words.has("outcome") and not words.any(word => near_names.has(word))
  can_have_mark = not line.starts_with("\"") and (is_header or columns[0] is :rule | :note)
  marks = if can_have_mark and rng.chance(0.4) { 1 + rng.below(20) } else { 0 }
  ("\u{feff}".repeat(marks) + line, is_header)
}

// There are no range columns here, since those would refuse any name.
test "a row is refused if it's a header, and is otherwise a rule" (seed: u64) {
  var rng = random.new(seed)
  optional: List<Column> = [:rule, :from, :to, :note]
  var columns = optional.filter(_ => rng.chance(0.6))
  columns.insert(rng.below(columns.size + 1), :outcome)

  var text = columns.map(column => column.name).join(",") + "\n", rule_count = 0
  for _ in 0..30 {
    (row, is_header) = draw_row(edit rng, columns)
    longer = text + row + pick(edit rng, ["\n", "\r\n"])
    found = quick(longer, 1 + rng.below(200), 1 + rng.below(100))
    if is_header {
      expect found is none
      expect table_file.parse(longer) fails fields.BadInput {
        message: "line {rule_count + 2}: this row is a second header, and a table can only have one",
      }
    } else {
      (text, rule_count) = (longer, rule_count + 1)
      expect found?.size == rule_count and found == plain(text)
    }
  }
}

// What a spreadsheet saves for an empty sheet.
const empty_exports: List<Text> = ["", "\u{feff}", "\u{feff}", "\u{feff}\r\n", "\n"]

test "two tables are never read as one, whatever empty exports are joined between them" (
  seed: u64,
) {
  var rng = random.new(seed)
  headers: List<Text> = ["note,outcome", "rule,outcome", "to,outcome", "\"note\",\"outcome\""]
  exports = List.filled_by(2, _ => {
    "{pick(edit rng, ["", "\u{feff}"])}{pick(edit rng, headers)}\n{"x,a\n".repeat(rng.below(3))}"
  })

  between = List.filled_by(rng.below(5), _ => pick(edit rng, empty_exports)).join("")
  text = exports.join(between)
  expect exports.all(each => plain(each) is not none)
  expect plain(text) is none and quick(text, 1 + rng.below(200), 1 + rng.below(100)) is none
}
