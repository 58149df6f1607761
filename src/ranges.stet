// Ranges of amounts. Amounts are whole, so an open end is stored as the closed one next to it.
import ./amounts { Amount, Measure, excess, is_word, max_amount, spells }

// Includes both of its ends, so it's never empty.
pub data Range { low: Amount, high: Amount } where low <= high

pub const everything = Range { low: 0, high: max_amount }

pub fn Range.has(self, amount: Int) -> Bool { @low <= amount <= @high }

pub fn Range.overlaps(self, other: Range) -> Bool { (@low <= other.high) & (other.low <= @high) }
pub fn Range.contains(self, other: Range) -> Bool { (@low <= other.low) & (other.high <= @high) }

pub fn Range.intersection(self, other: Range) -> Range {
  require @overlaps(other)

  Range { low: max(@low, other.low), high: min(@high, other.high) }
}

// One end of a range, as it was written.
type End = including(Amount) | excluding(Amount) | unbounded

spec fn is_above(amount: Int, end: End) -> Bool {
  match end {
    :including(low) => amount >= low
    :excluding(low) => amount > low
    :unbounded => true
  }
}

spec fn is_below(amount: Int, end: End) -> Bool {
  match end {
    :including(high) => amount <= high
    :excluding(high) => amount < high
    :unbounded => true
  }
}

// Returns none if no amount lies between the ends.
fn between(lower: End, upper: End) -> Range? {
  claim every amount: Amount {
    (result is some(range) and range.low <= amount <= range.high)
      == (is_above(amount, lower) and is_below(amount, upper))
  }

  low = match lower {
    :including(amount) => amount
    :excluding(amount) => try amount.checked_add(1)
    :unbounded => 0
  }

  high = match upper {
    :including(amount) => amount
    :excluding(amount) => try Amount.of(amount - 1)
    :unbounded => max_amount
  }

  if low <= high { Range { low, high } } else { none }
}

pub type EmptyRange {}

// What a cell means, with its ends as the exact decimals that are written.
spec fn allows(measure: Measure, cell: [u8], amount: Int) -> Bool {
  if cell == "" or cell == "*" or cell.equals_no_case_ascii("any") { return true }
  if cell.strip_prefix("<=") is some(end) { return excess(measure, end.trim(), amount) <= 0 }
  if cell.strip_prefix(">=") is some(end) { return excess(measure, end.trim(), amount) >= 0 }
  if cell.strip_prefix("<") is some(end) { return excess(measure, end.trim(), amount) < 0 }
  if cell.strip_prefix(">") is some(end) { return excess(measure, end.trim(), amount) > 0 }
  (first, some(last)) = cell.cut_bytes("..") else return excess(measure, cell.trim(), amount) == 0

  is_above_first = match first.strip_prefix("(") {
    some(end) => excess(measure, end.trim(), amount) > 0
    none => excess(measure, (first.strip_prefix("[") else first).trim(), amount) >= 0
  }

  is_above_first and match last.strip_suffix(")") {
    some(end) => excess(measure, end.trim(), amount) < 0
    none => excess(measure, (last.strip_suffix("]") else last).trim(), amount) <= 0
  }
}

// The cell allows just the amounts of the range.
pub spec fn means(measure: Measure, cell: [u8], range: Range) -> Bool {
  opaque
  every amount: Amount {
    allows(measure, cell, amount) == (range.low <= amount <= range.high)
  }
}

// Each way that a report writes a range is read as just that range.
pub proof fn forms_mean(measure: Measure, low: [u8], high: [u8], range: Range) {
  require is_word(low),
    is_word(high),
    spells(measure, low, range.low),
    spells(measure, high, range.high)
  require max(low.size, high.size) < 100
  claim if range.low == range.high { means(measure, low, range) }
  claim if range.low == 0 { means(measure, "<=".bytes + high, range) }
  claim if range.high == max_amount { means(measure, ">=".bytes + low, range) }
  claim means(measure, low + "..".bytes + high, range)

  word_is_exact(measure, low, range.low)
  word_is_exact(measure, high, range.high)
  prove low.cut_bytes("..").1 is none
  both = low + "..".bytes + high
  prove appears_at(both, "..", low.size)
  prove every at in 0..low.size { not appears_at(both, "..", at) }
  prove both.find_bytes("..") == low.size
  prove (low + "..".bytes + high).cut_bytes("..") is (first, some(last))
    and first == low
    and last == high
  unfold means(measure, low, range)
  unfold means(measure, "<=".bytes + high, range)
  unfold means(measure, ">=".bytes + low, range)
  unfold means(measure, low + "..".bytes + high, range)
}

proof fn word_is_exact(measure: Measure, word: [u8], spelled: Int) {
  require is_word(word), spells(measure, word, spelled)
  claim word.trim() == word
  claim every amount: Amount {
    (excess(measure, word, amount) < 0) == (amount < spelled)
      and (excess(measure, word, amount) > 0) == (amount > spelled)
  }
}

// Reads a range such as "*", "2kg", "<=2kg", "1kg..2kg" or "(1kg..2kg]".
pub fn parse(measure: Measure, text: Str) -> Range {
  claim if succeeds {
    every amount: Amount {
      (result.low <= amount <= result.high) == allows(measure, text.trim(), amount)
    }
  }

  claim if fails EmptyRange(_) {
    every amount: Amount { not allows(measure, text.trim(), amount) }
  }

  (lower, upper) = parse_ends(measure, text.trim())
  between(lower, upper) else fail EmptyRange {}
}

fn parse_ends(measure: Measure, text: Str) -> (End, End) {
  claim if succeeds {
    every amount: Amount {
      (is_above(amount, result.0) and is_below(amount, result.1)) == allows(measure, text, amount)
    }
  }

  if means_any(text) { return (:unbounded, :unbounded) }
  if text.strip_prefix("<=") is some(rest) { return (:unbounded, closed_end(measure, rest)) }
  if text.strip_prefix(">=") is some(rest) { return (closed_end(measure, rest), :unbounded) }
  if text.strip_prefix("<") is some(rest) { return (:unbounded, open_end(measure, rest)) }
  if text.strip_prefix(">") is some(rest) { return (open_end(measure, rest), :unbounded) }

  (first, some(last)) = text.cut_text("..") else {
    exactly = closed_end(measure, text)
    return (exactly, exactly)
  }

  lower = match first.strip_prefix("(") {
    some(rest) => open_end(measure, rest)
    none => closed_end(measure, first.trim_prefix("["))
  }

  upper = match last.strip_suffix(")") {
    some(rest) => open_end(measure, rest)
    none => closed_end(measure, last.trim_suffix("]"))
  }

  (lower, upper)
}

fn closed_end(measure: Measure, text: Str) -> End { :including(parse_end(measure, text)) }
fn open_end(measure: Measure, text: Str) -> End { :excluding(parse_end(measure, text)) }

fn parse_end(measure: Measure, text: Str) -> Amount {
  claim if succeeds {
    every amount: Amount {
      (amount < result) == (excess(measure, text.trim(), amount) < 0)
        and (amount > result) == (excess(measure, text.trim(), amount) > 0)
    }
  }

  amounts.parse(measure, text.trim())
}

// The ways to write that a cell puts no condition on a parcel.
pub fn means_any(text: Str) -> Bool {
  text == "" or text == "*" or text.equals_no_case_ascii("any")
}

// Writes a range so that `parse` reads it back.
pub fn format(measure: Measure, range: Range) -> Text {
  low = amounts.format(measure, range.low)
  high = amounts.format(measure, range.high)
  if range == everything { return "*" }
  if range.low == range.high { return low }
  if range.low == 0 { return "<={high}" }
  if range.high == max_amount { ">={low}" } else { "{low}..{high}" }
}
