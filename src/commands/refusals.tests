// Bad tables and options, and what's said of them.
import csv
import random
import server/scenarios { run_command, write_file }
import ../main { with_tool }

// Returns the message that the command is refused with, or none if it's accepted. A refusal exits
// with 2, and prints nothing else.
fn complaint(command: Str, input: [u8] = []) -> Text? {
  result = run_command(command, input: input)
  if result.exit_code < 2 and result.stderr == "" { return none }

  message = result.stderr.trim_prefix("shipcheck: ").trim_suffix("\n")
  expect result.exit_code == 2 and result.stdout == "" and result.stderr == "shipcheck: {message}\n"
  message
}

// All of a parcel's options but --to.
const parcel = "--weight 1kg --size 60cm --value 100 --from US"

// The same, for a table. Every command has to say the same of it, from a file and from standard
// input, and `diff` has to name it.
fn table_complaint(text: [u8]) -> Text? {
  write_file("t.csv", text)
  found = complaint("check t.csv")
  for (name, shown) in [("t.csv", "t.csv"), ("-", "standard input")] {
    for command in ["check", "cover", "route --weight 1g", "route {parcel} --to US"] {
      expect complaint("{command} {name}", text) == found
    }

    named = found.map(message => "\"{shown}\": {message}")
    expect complaint("diff {name} rules.csv", text) == named
    expect complaint("diff rules.csv {name}", text) == named
  }

  found
}

fn mentions(found: Text?, words: [Str]) -> Bool {
  found is some(message) and words.all(word => message.contains(word))
}

// Files

test "a file that's missing, empty, not UTF-8 or wrong is refused by every command" with scenarios {
  with_tool(() => {
    for command in ["check x", "cover x", "route x {parcel} --to US"] {
      expect complaint(command) == "\"x\": no such file or folder"
    }

    expect table_complaint("") == "there's no outcome column"
    expect table_complaint([u8(0xe9)]) == "the table isn't UTF-8"
    expect table_complaint("weight,outcome\n1kg,air\n\n0.5g,sea\n")
      == "line 4: weight \"0.5g\": that isn't a whole number of grams"
    expect mentions(table_complaint("value,outcome\n<99999999999999999,air\n"), [
      "more than 9,223,372,036,854,775,807 cents",
    ])
  })
}

// Options

test "a bad option is refused, with what's wrong with it" with scenarios {
  with_tool(() => {
    expect complaint("route rules.csv --weight 0.5g --size 1m --value 1 --from A --to B")
      == "--weight \"0.5g\": that isn't a whole number of grams"
    expect complaint("route rules.csv --weight 5 --size 1m --value 1 --from A --to B")
      == "--weight \"5\": expected an amount such as 500g or 2.5kg"
    expect mentions(complaint("route rules.csv {parcel} --to US,CA"), ["can't name a zone"])
    for command in ["check rules.csv", "diff rules.csv rules.csv"] {
      expect complaint("{command} --size 2m..1m")
        == "--size \"2m..1m\": no whole number of millimeters is in that range"
    }
  })
}

test "route needs a weight" with scenarios {
  with_tool(() => {
    expect complaint("route rules.csv --size 1m --value 1 --from A --to B")
      == "--weight is needed (see --help)"
  })
}

test "an option that's empty isn't taken as left out" with scenarios {
  option = each("size", "value", "from", "to")
  with_tool(() => {
    expect mentions(complaint("route rules.csv --weight 1kg --{option}="), ["--{option}"])
  })
}

test "an option that's given twice is refused, and not half obeyed" with scenarios {
  with_tool(() => {
    for command in ["check -", "diff - rules.csv"] {
      expect complaint("{command} --to US --to CA", "to,outcome\nCA,air\n")
        == "--to was given twice (see --help)"
    }

    expect complaint("route rules.csv {parcel} --to US --weight 50kg")
      == "--weight was given twice (see --help)"
  })
}

// Second headers and hidden characters

const second_header = "this row is a second header, and a table can only have one"

test "two exports that were joined are refused at the second header" with scenarios {
  with_tool(() => {
    expect table_complaint("from,to,outcome\nA,US,air\nto,from,outcome\nCA,A,sea\n")
      == "line 3: {second_header}"
    expect table_complaint("note,to,outcome\nx,US,air\n\n\u{feff}Note, From ,OUTCOME\ny,CA,sea\n")
      == "line 4: {second_header}"
  })
}

test "a second header is refused after an export that's only a byte-order mark" with scenarios {
  with_tool(() => {
    expect table_complaint("note,outcome\nx,a\n\u{feff}\u{feff}note,outcome\ny,b\n")
      == "line 3: {second_header}"
  })
}

fn hidden(line: Int, character: Str) -> Text {
  "line {line}: the outcome has {character}, which can't be seen or passes for a plain space"
}

test "an outcome with a character that can't be seen is refused" with scenarios {
  with_tool(() => {
    expect table_complaint("weight,outcome\n<=2kg,air\n>=1kg,air\u{200b}\n") == hidden(3, "U+200B")
    expect table_complaint("weight,outcome\n<=2kg,next day\n>=1kg,next\u{a0}da\u{ad}y\n")
      == hidden(3, "U+00A0")
    expect table_complaint("to,outcome\nUS,\u{200b}\n") == hidden(2, "U+200B")
    expect table_complaint("to,outcome\nUS,air\nCA,\u{feff}\nto,outcome\n") == hidden(3, "U+FEFF")
  })
}

// Points in amounts and in zones

// Tries the cell in a table's third line and in the column's option, and `single` as that part of a
// parcel. Each has to be refused with its place and this word, or accepted if there's no word.
fn expect_everywhere(column: Str, cell: Str, single: Str, word: Str?) {
  option = "--{column}"
  weight = if column == "weight" { "" } else { " --weight 1g" }
  complaints = [
    (table_complaint("{column},outcome\n*,air\n\"{cell}\",sea\n"), "line 3"),
    (complaint("check rules.csv {option} '{cell}'"), option),
    (complaint("diff rules.csv rules.csv {option} '{cell}'"), option),
    (complaint("route rules.csv {option} '{single}'{weight}"), option),
  ]

  for (found, place) in complaints {
    expect if word is some(reason) { mentions(found, [place, reason]) } else { found is none }
  }
}

test "a point between thousands isn't taken for a decimal point" with scenarios {
  with_tool(() => {
    for text in [
      "weight,outcome\n<=2.000g,post\n*,freight\n", "value,outcome\n(0.50..$1.500],post\n",
    ] {
      expect mentions(table_complaint(text), ["line 2", "thousands"])
    }

    expect mentions(complaint("check - --size '<=1.200cm'", "outcome\npost\n"), [
      "--size", "thousands",
    ])
  })
}

// Each has an A where the amount goes, and a Z for an amount of 0.
const range_forms: List<Text> = ["A", "<A", "<= A", ">A", ">=A", "Z..A", "(Z .. A)", "[A..A]"]

test "no amount that could have a point between thousands is accepted anywhere" (seed: u64)
    with scenarios {
  var rng = random.new(seed)
  (column, sign, unit) = each(
    ("weight", "", "g"),
    ("weight", "", " KG"),
    ("size", "", "mm"),
    ("size", "", "Cm"),
    ("size", "", "m"),
    ("value", "", ""),
    ("value", "$", ""),
  )

  decimals = if rng.chance(0.5) { 3 } else { 1 + rng.below(6) }
  amount = "{sign}{1 + rng.below(2000)}.{"0".repeat(decimals)}{unit}"
  cell = range_forms[rng.below(range_forms.size)].replace("Z", "0{unit}").replace("A", amount)
  word = if decimals == 3 and unit is not " KG" | "m" { some("thousands") } else { none }
  with_tool(() => expect_everywhere(column, cell, amount, word))
}

test "a range of postal codes isn't taken for one zone" with scenarios {
  with_tool(() => {
    found = table_complaint("to,outcome\n10000..19999,air\n*,sea\n")
    expect mentions(found, ["line 2", "range", "list the zones"])
    expect mentions(table_complaint("from,outcome\nUS,air\nnot CA|K1A..K4Z,sea\n"), [
      "line 3", "range",
    ])

    input = "to,outcome\n15000,air\n*,sea\n"
    expect mentions(complaint("route - --weight 1kg --to 10000..19999", input), ["--to", "range"])
  })
}

// Each has a Z where the name goes.
const set_forms: List<Text> = ["Z", " Z ", "US|Z", "Z; US", "US,Z,CA", "not Z", "NOT US | Z"]

test "no zone with two dots in a row is accepted anywhere" (seed: u64) with scenarios {
  var rng = random.new(seed)
  column = each("from", "to")
  words = List.filled_by(2 + rng.below(4), _ => ["", "1", "K1A", "é", "_-"][rng.below(5)])
  name = words.join(".")
  cell = set_forms[rng.below(set_forms.size)].replace("Z", name)
  word = if words[1..words.size - 1].has("") { some("range") } else { none }
  with_tool(() => expect_everywhere(column, cell, name, word))
}

// Which of several mistakes is named

test "an amount that isn't whole is refused for that, before a second header below it"
    with scenarios {
  with_tool(() => {
    expect table_complaint("weight,outcome\n2.500g,air\nweight,outcome\n")
      == "line 2: weight \"2.500g\": that isn't a whole number of grams"
  })
}

test "a second header is named, even if the export below it isn't UTF-8" with scenarios {
  with_tool(() => {
    joined = concat(["to,outcome\nUS,air\nto,outcome\nFR,", [u8(0xe9)], "clair\n"])
    expect table_complaint(joined) == "line 3: {second_header}"
  })
}

// Bad rows for the columns `to` and `outcome`, with what's said of each on line 3.
data Mistake { row: List<u8>, message: Text }

fn mistake(row: [u8], message: Str) -> Mistake { Mistake { row, message } }

const disguises = [
  mistake("outcome,from", "line 3: {second_header}"),
  mistake("CA,air\u{2060}", hidden(3, "U+2060")),
]

const plain_mistakes = [
  mistake("CA,", "line 3: the outcome is blank"),
  mistake("CA,air,sea", "line 3: {csv.ErrorKind.wrong_cell_count.message()}"),
]

const not_utf8 = [
  mistake(concat(["FR,", [u8(0xe9)]]), "the table isn't UTF-8"),
  mistake(concat(["\"FR,\n", [u8(0xe9)], "\",air"]), "the table isn't UTF-8"),
]

fn table_with(mistakes: [Mistake]) -> List<u8> {
  concat(["to,outcome\nUS,air\n", mistakes.map(each => each.row).join("\n")])
}

test "the earliest mistake is named, beside a second header or a hidden character" with scenarios {
  all = disguises.list() + plain_mistakes.list() + not_utf8.list()
  with_tool(() => {
    for disguise in disguises {
      for other in all {
        expect table_complaint(table_with([disguise, other])) == disguise.message
        expect table_complaint(table_with([other, disguise, not_utf8[0]])) == other.message
      }
    }
  })
}

test "any other table that isn't UTF-8 is refused for that" with scenarios {
  with_tool(() => {
    for first in plain_mistakes {
      for second in not_utf8 {
        expect table_complaint(table_with([first, second])) == second.message
      }
    }
  })
}

test "diff names the table at fault, and OLD if both are" with scenarios {
  with_tool(() => {
    write_file("empty.csv", "")
    write_file("joined.csv", "to,outcome\nUS,sea\nto,outcome\nCA,sea\n")
    expect complaint("diff rules.csv joined.csv") == "\"joined.csv\": line 3: {second_header}"
    expect complaint("diff empty.csv joined.csv") == "\"empty.csv\": there's no outcome column"
    expect complaint("diff empty.csv x") == "\"empty.csv\": there's no outcome column"
    expect complaint("diff x joined.csv") == "\"x\": no such file or folder"
    expect complaint("diff rules.csv x") == "\"x\": no such file or folder"
    expect complaint("diff - -", "to,outcome\nUS,air\n")
      == "only one of the tables can come from standard input"
  })
}
