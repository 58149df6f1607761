fn tidied(text: Str) -> Text { format(parse(text)) }

test tidied {
  ""              => "*"
  " any "         => "*"
  "US"            => "US"
  "US, CA; MX|US" => "US|CA|MX"
  "NOT US | CA"   => "not US|CA"
  "north|Zürich"  => "north|Zürich"
}

test "a set holds the zones that it names, or all the others" {
  expect parse("US|CA").has("CA") and not parse("US|CA").has("us")
  expect parse("not US").has("Mars") and not parse("not US").has("US")
}

test "a cell that could be misread is refused" {
  expect parse(
    each("US CA", "US|", "US||CA", "US|*", "US|any", "not", "not *", "!US", "-US")
  ) fails BadZoneName { .. }
}
