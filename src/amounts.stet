// Weights, sizes and values, as whole grams, millimeters and cents. No float is ever involved.

pub const max_amount = Int.max_value()

pub type Amount = Int where 0 <= it <= max_amount

pub table Measure | step: Str     | example: Str {
  weight          | "grams"       | "500g or 2.5kg"
  size            | "millimeters" | "300mm, 30cm or 1.2m"
  value           | "cents"       | "20 or $19.99"
}

pub type AmountError = malformed | not_whole | too_large | ambiguous

// How many decimal places of a unit are still whole steps. Value has no unit to write.
table places_of(measure: Measure, unit: Str) -> Int? {
  :weight | "g"  => 0
  :weight | "kg" => 3
  :size   | "mm" => 0
  :size   | "cm" => 1
  :size   | "m"  => 3
  :value  | ""   => 2
  _       | _    => none
}

const number_characters = ascii_set("0123456789.")

fn is_digits(text: Str) -> Bool {
  not text.is_empty() and text.bytes.all(byte => byte.is_digit())
}

// How many grams, millimeters or cents one of a unit is.
spec fn steps_in(measure: Measure, unit: [u8]) -> Int? {
  match measure {
    :weight => if unit == "g" { 1 } else if unit == "kg" { 1000 } else { none }
    :size => if unit == "mm" {
      1
    } else if unit == "cm" {
      10
    } else if unit == "m" {
      1000
    } else {
      none
    }
    :value => if unit == "" { 100 } else { none }
  }
}

spec fn are_digits(text: [u8]) -> Bool {
  text.size > 0 and every c in text { '0' <= c <= '9' }
}

// What's written, as an exact number of steps: `over / under`.
pub spec data Fraction { over: Int, under: Int }

spec fn decimal_times(whole: [u8], fraction: [u8], steps: Int) -> Fraction {
  under = 10.power(fraction.size)
  Fraction {
    over: (value_of_digits(whole, 10) * under + value_of_digits(fraction, 10)) * steps,
    under,
  }
}

// Returns none unless the text is a decimal and then one of the measure's units, and can't be read
// another way. Three digits after a point may be thousands, unless they're the grams of a kilogram
// or the millimeters of a meter.
pub spec fn written(measure: Measure, text: [u8]) -> Fraction? {
  opaque

  claim if result is some(exact) { exact.under > 0 }

  unsigned = if measure is :value { text.strip_prefix("$") else text } else { text }
  unit_start = unsigned.skip(0, number_characters)
  steps = try steps_in(measure, unsigned[unit_start..].trim().lower_ascii())
  (whole, after_point) = unsigned[..unit_start].cut('.')
  fraction = after_point else "0"
  if are_digits(whole) and are_digits(fraction) and (fraction.size != 3 or steps == 1000) {
    decimal_times(whole, fraction, steps)
  } else {
    none
  }
}

pub spec fn Fraction.is_exactly(self, amount: Int) -> Bool { amount * @under == @over }

// This is below, at or above zero as the amount is below, at or above what's written.
pub spec fn excess(measure: Measure, text: [u8], amount: Int) -> Int {
  if written(measure, text) is some(exact) { amount * exact.under - exact.over } else { 0 }
}

// The text says just this amount.
pub spec fn spells(measure: Measure, text: [u8], amount: Int) -> Bool {
  written(measure, text) is some(exact) and exact.is_exactly(amount)
}

// Reads an amount such as "2.5kg". One that falls between two steps is refused, and never rounded.
pub fn parse(measure: Measure, text: Str) -> Amount {
  claim if succeeds { spells(measure, text, result) }
  claim if fails {
    every amount: Amount { not spells(measure, text, amount) }
  }

  unsigned = if measure is :value { text.trim_prefix("$") } else { text }
  unit_start = unsigned.skip(0, number_characters)
  places =
    places_of(measure, unsigned[unit_start..].trim().lower_ascii()) else fail AmountError.malformed

  (whole, after_point) = unsigned[..unit_start].cut('.')
  fraction = after_point else "0"
  if not is_digits(whole) or not is_digits(fraction) { fail AmountError.malformed }
  amount = shifted(whole, fraction, places)

  // In much of Europe, 2.000g is 2kg.
  if fraction.size == 3 and places != 3 { fail AmountError.ambiguous }
  amount
}

// Moves the decimal point this many places to the right.
fn shifted(whole: Str, fraction: Str, places: Int) -> Amount {
  proved require are_digits(whole), are_digits(fraction), 0 <= places <= 3
  spec exact = decimal_times(whole, fraction, 10.power(places))
  claim if succeeds { exact.is_exactly(result) }
  claim if fails {
    every amount: Amount { not exact.is_exactly(amount) }
  }

  padded = fraction.pad_end(places, '0')
  spec (kept, dropped) = (padded.bytes[..places], padded.bytes[places..])
  spec zeros = repeated_byte('0', places - fraction.size)
  prove fraction.char_count() == fraction.size
  proof {
    digits_join(fraction, zeros)
    digits_bound(zeros)
    digits_join(kept, dropped)
    digits_bound(dropped)
    power_of_sum(10, places, dropped.size)
  }

  spec amount = value_of_digits(whole + kept, 10)
  prove exact.under > 0
  prove exact.over == amount * exact.under + value_of_digits(dropped, 10) * 10.power(places)

  if padded.bytes[places..].any(digit => digit != '0') { fail AmountError.not_whole }
  "{whole}{padded[..places]}".parse_digits(10) else fail AmountError.too_large
}

proof fn digits_join(a: [u8], b: [u8]) {
  claim value_of_digits(a + b, 10)
    == value_of_digits(a, 10) * 10.power(b.size) + value_of_digits(b, 10)
}

proof fn digits_bound(digits: [u8]) {
  require every c in digits { '0' <= c <= '9' }
  claim value_of_digits(digits, 10) < 10.power(digits.size)
  claim (value_of_digits(digits, 10) == 0) == every c in digits { c == '0' }
}

// It can be one end of a range without being taken for any other part.
pub spec fn is_word(text: [u8]) -> Bool {
  text.size > 0 and '0' <= text[0] <= '9' and every at, c in text {
    '0' <= c <= '9' or 'a' <= c <= 'z' or (c == '.' and at + 1 < text.size and text[at + 1] != '.')
  }
}

// Writes an amount so that `parse` reads it back. It has no $, which a shell would expand.
pub fn format(measure: Measure, amount: Amount) -> Text {
  claim spells(measure, result, amount)
  claim is_word(result)

  match measure {
    :weight if amount < 1000 => "{amount}g"
    :weight if amount % 1000 == 0 => "{amount / 1000}kg"
    :weight => "{amount / 1000}.{(amount % 1000).zero_pad(3)}kg"
    :size => "{amount}mm"
    :value => "{amount / 100}.{(amount % 100).zero_pad(2)}"
  }
}

pub fn AmountError.message(self, measure: Measure) -> Text {
  match self {
    :malformed => "expected an amount such as {measure.example}"
    :not_whole => "that isn't a whole number of {measure.step}"
    :too_large => "that's more than {max_amount.with_commas()} {measure.step}"
    :ambiguous => "three digits after a point could be thousands. Leave out the point if they are, "
      + "or the zeros at the end if they aren't"
  }
}
