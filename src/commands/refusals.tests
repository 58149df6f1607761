// Bad tables and options, and what's said of them.
import csv
import random
import server/scenarios { CommandResult, run_command, write_file }
import ../main { with_tool }
import ./running { parcel, refusal, run_diff }

// Each command has to refuse the table with this message, from a file and from standard input.
fn expect_refused(text: [u8], message: Str) {
  write_file("refused.csv", text)
  for command in ["check", "cover", "route {parcel} --to US"] {
    expect run_command("{command} refused.csv") == refusal(message)
    expect run_command("{command} -", input: text) == refusal(message)
  }

  for (name, shown) in [("refused.csv", "refused.csv"), ("-", "standard input")] {
    named = refusal("\"{shown}\": {message}")
    expect run_command("diff {name} rules.csv", input: text) == named
    expect run_command("diff rules.csv {name}", input: text) == named
  }
}

fn expect_refusal(result: CommandResult, place: Str, word: Str) {
  expect result.exit_code == 2 and result.stdout == ""
  expect result.stderr.contains(place) and result.stderr.contains(word)
}

fn expect_judged(result: CommandResult, place: Str, word: Str?) {
  match word {
    some(reason) => expect_refusal(result, place, reason)
    none => expect result.exit_code < 2 and result.stderr == ""
  }
}

// Runs every command with this cell in a table's third line, and then in the column's option. Each
// has to refuse it with this word, or to accept it if there's none.
fn expect_verdict(column: Str, cell: Str, word: Str?) {
  write_file("t.csv", "{column},outcome\n*,air\n\"{cell}\",sea\n")
  option = "--{column} '{cell}'"
  runs = [
    ("check t.csv", "line 3"),
    ("cover t.csv", "line 3"),
    ("route t.csv --weight 1g", "line 3"),
    ("diff t.csv rules.csv", "line 3"),
    ("diff rules.csv t.csv", "line 3"),
    ("check rules.csv {option}", "--{column}"),
    ("diff rules.csv rules.csv {option}", "--{column}"),
  ]

  for (command, place) in runs { expect_judged(run_command(command), place, word) }
}

// The same, for one of a parcel's options.
fn expect_parcel_verdict(column: Str, text: Str, word: Str?) {
  weight = if column == "weight" { "" } else { " --weight 1g" }
  expect_judged(run_command("route rules.csv --{column} '{text}'{weight}"), "--{column}", word)
}

test "bad input exits with 2, and says what's wrong" with scenarios {
  with_tool(() => {
    write_file("latin1.csv", [u8(0xe9)])
    expect run_command("route x {parcel} --to US") == refusal("\"x\": no such file or folder")
    expect run_command("route latin1.csv {parcel} --to US") == refusal("the table isn't UTF-8")
    expect run_command("route rules.csv --weight 0.5g --size 1m --value 1 --from A --to B")
      == refusal("--weight \"0.5g\": that isn't a whole number of grams")
    expect run_command("route rules.csv --weight 5 --size 1m --value 1 --from A --to B")
      == refusal("--weight \"5\": expected an amount such as 500g or 2.5kg")
    expect run_command("check -", input: "value,outcome\n<99999999999999999,air\n").stderr
      .contains("more than 9,223,372,036,854,775,807 cents")
    expect run_command("route rules.csv {parcel} --to US,CA").stderr.contains("can't name a zone")
    expect run_command("route rules.csv --size 1m --value 1 --from A --to B").exit_code == 2
  })
}

test "check and cover refuse a bad file with the plain reader's words" with scenarios {
  with_tool(() => {
    write_file("latin1.csv", [u8(0xe9)])
    write_file("empty.csv", "")
    write_file("bad.csv", "weight,outcome\n1kg,air\n\n0.5g,sea\n")
    for command in ["check", "cover"] {
      expect run_command("{command} x") == refusal("\"x\": no such file or folder")
      for name in ["latin1.csv", "empty.csv", "bad.csv"] {
        result = run_command("{command} {name}")
        expect result.exit_code == 2 and result == run_command("route {name} {parcel} --to US")
      }
    }
  })
}

test "an option that's empty isn't taken as left out" with scenarios {
  option = each("size", "value", "from", "to")
  with_tool(() => {
    result = run_command("route rules.csv --weight 1kg --{option}=")
    expect result.exit_code == 2 and result.stdout == "" and result.stderr.contains("--{option}")
  })
}

test "an option that's given twice is refused, and not half obeyed" with scenarios {
  with_tool(() => {
    expect run_command("check - --to US --to CA", input: "to,outcome\nCA,air\n")
      == refusal("--to was given twice (see --help)")
    expect run_command("route rules.csv {parcel} --to US --weight 50kg")
      == refusal("--weight was given twice (see --help)")
  })
}

const second_header = "this row is a second header, and a table can only have one"

test "two exports that were joined are refused at the second header" with scenarios {
  with_tool(() => {
    expect_refused(
      "from,to,outcome\nA,US,air\nto,from,outcome\nCA,A,sea\n",
      "line 3: {second_header}",
    )

    expect_refused(
      "note,to,outcome\nx,US,air\n\n\u{feff}Note, From ,OUTCOME\ny,CA,sea\n",
      "line 4: {second_header}",
    )
  })
}

test "a second header is refused after an export that's only a byte-order mark" with scenarios {
  with_tool(() => {
    expect_refused(
      "note,outcome\nx,a\n\u{feff}\u{feff}note,outcome\ny,b\n",
      "line 3: {second_header}",
    )
  })
}

fn hidden(line: Int, character: Str) -> Text {
  "line {line}: the outcome has {character}, which can't be seen or passes for a plain space"
}

test "an outcome with a character that can't be seen is refused" with scenarios {
  with_tool(() => {
    expect_refused("weight,outcome\n<=2kg,air\n>=1kg,air\u{200b}\n", hidden(3, "U+200B"))
    expect_refused(
      "weight,outcome\n<=2kg,next day\n>=1kg,next\u{a0}da\u{ad}y\n",
      hidden(3, "U+00A0"),
    )

    expect_refused("to,outcome\nUS,\u{200b}\n", hidden(2, "U+200B"))
    expect_refused("to,outcome\nUS,air\nCA,\u{feff}\nto,outcome\n", hidden(3, "U+FEFF"))
  })
}

test "a point between thousands isn't taken for a decimal point" with scenarios {
  with_tool(() => {
    write_file("t.csv", "weight,outcome\n<=2.000g,post\n*,freight\n")
    expect_refusal(run_command("route t.csv --weight 500g"), "line 2", "thousands")

    write_file("old.csv", "value,outcome\n<=1000,post\n")
    edited = "value,outcome\n(0.50..$1.500],post\n"
    expect_refusal(run_command("diff old.csv -", input: edited), "line 2", "thousands")

    write_file("t.csv", "outcome\npost\n")
    expect_refusal(run_command("check t.csv --size '<=1.200cm'"), "--size", "thousands")
  })
}

// Each has an A where the amount goes, and a Z for an amount of 0.
const range_forms: List<Text> = ["A", "<A", "<= A", ">A", ">=A", "Z..A", "(Z .. A)", "[A..A]"]

test "no amount that could have a point between thousands is accepted anywhere" (seed: u64)
    with scenarios {
  var rng = random.new(seed)
  (column, sign, unit) = each(
    ("weight", "", "g"),
    ("weight", "", " KG"),
    ("size", "", "mm"),
    ("size", "", "Cm"),
    ("size", "", "m"),
    ("value", "", ""),
    ("value", "$", ""),
  )

  decimals = if rng.chance(0.5) { 3 } else { 1 + rng.below(6) }
  amount = "{sign}{1 + rng.below(2000)}.{"0".repeat(decimals)}{unit}"
  cell = range_forms[rng.below(range_forms.size)].replace("Z", "0{unit}").replace("A", amount)
  word = if decimals == 3 and unit is not " KG" | "m" { some("thousands") } else { none }
  with_tool(() => {
    expect_verdict(column, cell, word)
    expect_parcel_verdict(column, amount, word)
  })
}

test "a range of postal codes isn't taken for one zone" with scenarios {
  with_tool(() => {
    write_file("t.csv", "to,outcome\n10000..19999,air\n*,sea\n")
    expect_refusal(run_command("check t.csv"), "line 2", "range")
    expect_refusal(run_command("check t.csv"), "line 2", "list the zones")

    input = "from,outcome\nUS,air\nnot CA|K1A..K4Z,sea\n"
    expect_refusal(run_command("cover -", input: input), "line 3", "range")

    write_file("t.csv", "to,outcome\n15000,air\n*,sea\n")
    expect_refusal(run_command("route t.csv --weight 1kg --to 10000..19999"), "--to", "range")
  })
}

// Each has a Z where the name goes.
const set_forms: List<Text> = ["Z", " Z ", "US|Z", "Z; US", "US,Z,CA", "not Z", "NOT US | Z"]

test "no zone with two dots in a row is accepted anywhere" (seed: u64) with scenarios {
  var rng = random.new(seed)
  column = each("from", "to")
  words = List.filled_by(2 + rng.below(4), _ => ["", "1", "K1A", "é", "_-"][rng.below(5)])
  name = words.join(".")
  cell = set_forms[rng.below(set_forms.size)].replace("Z", name)
  word = if words[1..words.size - 1].has("") { some("range") } else { none }
  with_tool(() => {
    expect_verdict(column, cell, word)
    expect_parcel_verdict(column, name, word)
  })
}

test "a second header is named, even if the export below it isn't UTF-8" with scenarios {
  with_tool(() => {
    joined = concat(["to,outcome\nUS,air\nto,outcome\nFR,", [u8(0xe9)], "clair\n"])
    expect_refused(joined, "line 3: {second_header}")
  })
}

// Bad rows for the columns `to` and `outcome`, with what's said of each on line 3.
data Mistake { row: List<u8>, message: Text }

fn mistake(row: [u8], message: Str) -> Mistake { Mistake { row, message } }

const disguises = [
  mistake("outcome,from", "line 3: {second_header}"),
  mistake("CA,air\u{2060}", hidden(3, "U+2060")),
]

const plain_mistakes = [
  mistake("CA,", "line 3: the outcome is blank"),
  mistake("CA,air,sea", "line 3: {csv.ErrorKind.wrong_cell_count.message()}"),
]

const not_utf8 = [
  mistake(concat(["FR,", [u8(0xe9)]]), "the table isn't UTF-8"),
  mistake(concat(["\"FR,\n", [u8(0xe9)], "\",air"]), "the table isn't UTF-8"),
]

fn table_with(mistakes: [Mistake]) -> List<u8> {
  concat(["to,outcome\nUS,air\n", mistakes.map(each => each.row).join("\n")])
}

test "the earliest mistake is named, beside a second header or a hidden character" with scenarios {
  all = disguises.list() + plain_mistakes.list() + not_utf8.list()
  with_tool(() => {
    for disguise in disguises {
      for other in all {
        expect_refused(table_with([disguise, other]), disguise.message)
        expect_refused(table_with([other, disguise, not_utf8[0]]), other.message)
      }
    }
  })
}

test "any other table that isn't UTF-8 is refused for that" with scenarios {
  with_tool(() => {
    for first in plain_mistakes {
      for second in not_utf8 { expect_refused(table_with([first, second]), second.message) }
    }
  })
}

test "diff names the table at fault, and OLD if both are" with scenarios {
  (good, bad) = ("to,outcome\nUS,air\n", "to,outcome\nUS,sea\nto,outcome\nCA,sea\n")
  with_tool(() => {
    expect run_diff(good, bad) == refusal("\"april.csv\": line 3: {second_header}")
    expect run_diff("", bad) == refusal("\"march.csv\": there's no outcome column")
    expect run_command("diff march.csv x") == refusal("\"march.csv\": there's no outcome column")
    expect run_command("diff x april.csv") == refusal("\"x\": no such file or folder")
    expect run_command("diff rules.csv x") == refusal("\"x\": no such file or folder")
    expect run_command("diff - -", input: good)
      == refusal("only one of the tables can come from standard input")
    expect run_diff(good, good, " --size 2m..1m")
      == refusal("--size \"2m..1m\": no whole number of millimeters is in that range")
    expect run_diff(good, good, " --to US --to CA") == refusal("--to was given twice (see --help)")
  })
}
