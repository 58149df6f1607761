// Weights, sizes and values, as whole grams, millimeters and cents. No float is ever involved.

pub const max_amount = Int.max_value()

pub type Amount = Int where 0 <= it <= max_amount

pub table Measure | step: Str     | example: Str {
  weight          | "grams"       | "500g or 2.5kg"
  size            | "millimeters" | "300mm, 30cm or 1.2m"
  value           | "cents"       | "20 or $19.99"
}

pub type AmountError = malformed | not_whole | too_large

// How many decimal places of a unit are still whole steps. Value has no unit to write.
table places_of(measure: Measure, unit: Str) -> Int? {
  :weight | "g"  => 0
  :weight | "kg" => 3
  :size   | "mm" => 0
  :size   | "cm" => 1
  :size   | "m"  => 3
  :value  | ""   => 2
  _       | _    => none
}

const number_characters = ascii_set("0123456789.")

fn is_digits(text: Str) -> Bool {
  not text.is_empty() and text.bytes.all(byte => byte.is_digit())
}

// Reads an amount such as "2.5kg". One that falls between two steps is refused, and never rounded.
pub fn parse(measure: Measure, text: Str) -> Amount {
  unsigned = if measure is :value { text.trim_prefix("$") } else { text }
  unit_start = unsigned.skip(0, number_characters)
  places =
    places_of(measure, unsigned[unit_start..].trim().lower_ascii()) else fail AmountError.malformed

  (whole, after_point) = unsigned[..unit_start].cut('.')
  fraction = after_point else "0"
  if not is_digits(whole) or not is_digits(fraction) { fail AmountError.malformed }

  padded = fraction.pad_end(places, '0')
  if padded.bytes[places..].any(digit => digit != '0') { fail AmountError.not_whole }
  "{whole}{padded[..places]}".parse_digits(10) else fail AmountError.too_large
}

// Writes an amount so that `parse` reads it back. It has no $, which a shell would expand.
pub fn format(measure: Measure, amount: Amount) -> Text {
  match measure {
    :weight if amount < 1000 => "{amount}g"
    :weight if amount % 1000 == 0 => "{amount / 1000}kg"
    :weight => "{amount / 1000}.{(amount % 1000).zero_pad(3)}kg"
    :size => "{amount}mm"
    :value => "{amount / 100}.{(amount % 100).zero_pad(2)}"
  }
}

pub fn AmountError.message(self, measure: Measure) -> Text {
  match self {
    :malformed => "expected an amount such as {measure.example}"
    :not_whole => "that isn't a whole number of {measure.step}"
    :too_large => "that's more than {max_amount.with_commas()} {measure.step}"
  }
}
