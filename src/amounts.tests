test parse {
  :weight, "500g"                 => 500
  :weight, "2.5 KG"               => 2500
  :weight, "1.001kg"              => 1001
  :weight, "0.0010000kg"          => 1
  :weight, "9223372036854775807g" => max_amount
  :size, "7mm"                    => 7
  :size, "30.5cm"                 => 305
  :size, "1.2m"                   => 1200
  :value, "20"                    => 2000
  :value, "$19.99"                => 1999
  :value, "0.29"                  => 29
  :value, "90071992547409.93"     => 9_007_199_254_740_993
}

test "an amount between two steps is refused" {
  expect parse(:weight, each("0.5g", "1.0005kg")) fails :not_whole
  expect parse(:size, "1.25cm") fails :not_whole
  expect parse(:value, "9.999") fails :not_whole
}

test "a weight needs a plain number and one of its own units" {
  expect parse(
    :weight,
    each("", "5", "kg", "5lb", "5cm", "-1g", "1.kg", "1.2.3kg", "1,000g", "$5g"),
  ) fails :malformed
}

expect parse(:weight, each("9223372036854775808g", "9223372036854776kg")) fails :too_large

test format {
  :weight, 999  => "999g"
  :weight, 2000 => "2kg"
  :weight, 2010 => "2.010kg"
  :size, 1200   => "1200mm"
  :value, 5     => "0.05"
}

test "an amount reads back as it was written" (measure: Measure, amount: Amount) {
  expect parse(measure, format(measure, amount)) == amount
}
