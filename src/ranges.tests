fn grams(text: Str) -> (Int, Int) {
  range = parse(:weight, text)
  (range.low, range.high)
}

test grams {
  ""               => (0, max_amount)
  "*"              => (0, max_amount)
  "Any"            => (0, max_amount)
  "2kg"            => (2000, 2000)
  "<2kg"           => (0, 1999)
  "<= 2kg"         => (0, 2000)
  ">2kg"           => (2001, max_amount)
  ">=2kg"          => (2000, max_amount)
  "500g..2kg"      => (500, 2000)
  "[1kg .. 2kg]"   => (1000, 2000)
  "(1kg..2kg]"     => (1001, 2000)
  "[1kg..2kg)"     => (1000, 1999)
  "(0.5kg..1.5kg)" => (501, 1499)
}

test "a range that holds no whole amount is refused" {
  expect grams(each("<0g", "2kg..1kg", "(1g..2g)", ">9223372036854775807g")) fails EmptyRange {}
}

test "a range needs an amount at each end" {
  expect grams(
    each("1kg..", "..1kg", "1..2kg", "1kg-2kg", "<", "1g..2g..3g", "(1g")
  ) fails amounts.AmountError.malformed
}

test "a range reads back as it was written" (measure: Measure, range: Range) {
  expect parse(measure, format(measure, range)) == range
}
