import ./ranges { Range }
import ./zones

test "each cell goes to its own condition, in any order of columns" {
  text = "Outcome,to,from,value,size,weight,note, Rule \nair,\"US,CA\",DE,<$5,3cm,>1kg,new,fast\n"
  conditions = Conditions {
    weight: Range { low: 1001, high: Int.max_value() },
    size: Range { low: 30, high: 30 },
    value: Range { low: 0, high: 499 },
    from: :only(Set.of(["DE"])),
    to: :only(Set.of(["US", "CA"])),
  }

  expect parse(text) == [Rule { name: "fast", line: 2, conditions, outcome: "air" }]
}

test "a spreadsheet's export is read, and blank rows still count as lines" {
  rules = parse("\u{feff}weight,outcome\r\n\r\n,\r\n1kg,air\r\n")
  expect rules.map(rule => rule.line) == [4]
  expect rules[0].conditions.size == ranges.everything
  expect rules[0].conditions.to == zones.anywhere()
}

fn complaint(text: Str) -> Text {
  _ = parse(text) catch error { return error.message }
  "accepted"
}

test complaint {
  "outcome\n"                  => "accepted"
  ""                           => "there's no outcome column"
  "weight,outcome\n1kg, \n"    => "line 2: the outcome is blank"
  "outcome\n\"a\nb\"\n"        => "line 2: the outcome has a line break or a control character"
  "weight,outcome\n0.5g,air\n" => "line 2: weight \"0.5g\": that isn't a whole number of grams"
  "value,outcome\n2..1,air\n"  => "line 2: value \"2..1\": no whole number of cents is in that range"
}

expect complaint("wieght,outcome\n").starts_with("unknown column \"wieght\"")
expect complaint("size,outcome\n5,air\n").starts_with("line 2: size \"5\": expected *, A, <A")
expect complaint("to,outcome\nUS CA,air\n").contains("\"US CA\" can't name a zone")
expect complaint("to,outcome\nUS\n").starts_with("line 2: ")
expect complaint("to,To,outcome\n").starts_with("line 1: ")

expect complaint("weight,outcome\n1kg,air\nweight,outcome\n").starts_with("line 3: this row is a")
expect complaint("to,outcome\nUS,air\nfrom,to,outcome\n").starts_with("line 3: this row is a")
expect complaint("note,outcome\n\u{feff}\"note\",\"outcome\"\n").starts_with("line 2: ")
expect complaint("to,outcome,note\nto,outcome,\n") == "accepted"
expect complaint("outcome,note\noutcome,\u{feff}note\n") == "accepted"

// A space that's next to a hidden character isn't at an end.
expect complaint("outcome\n\u{2003}air\u{a0}\u{200b}\n")
  .starts_with("line 2: the outcome has U+00A0")

// A row of nothing but zero-width spaces is a blank one.
expect parse("to,outcome\n,\u{200b}\n\u{feff}\n") == []

const hidden_codes = """
  00AD 200B 2060 2061 2062 2063 2064 FEFF
  00A0 2000 2001 2002 2003 2004 2005 2006 2007 2008 2009 200A 202F 205F
  """

test "only a hidden character or a control character gets an outcome refused" {
  hidden = Map.of(hidden_codes.words().list(), code => (code.parse_digits(16), code))
  for number in 0..0x2_0000 {
    c = Char.of(u32(number)) else continue
    found = complaint("outcome\n\"a{c}{c}b\"\n")
    if hidden.get(number) is some(code) {
      expect found.starts_with("line 2: the outcome has U+{code},")
    } else {
      expect (found == "accepted") == not c.is_unsafe_to_print()
    }
  }
}
