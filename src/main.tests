// These tests run the real main on a simulated machine.
import csv
import random
import sim
import server/scenarios { CommandResult, run_command, start_command, write_file }
import ./samples

const example: [u8] = embed "../examples/rules.csv"
const parcel = "--weight 1kg --size 60cm --value 100 --from US"

fn with_tool(scene: fn()) {
  scenarios.run(main, autostart: false, () => {
    write_file("rules.csv", example)
    scene()
  })
}

fn refusal(message: Str) -> CommandResult {
  CommandResult { exit_code: 2, stderr: "shipcheck: {message}\n" }
}

test "route names the winner, and then the rules that lose to it" with scenarios {
  with_tool(() => {
    expect run_command("route rules.csv {parcel} --to US") == CommandResult {
      stdout: "line 4 (light) -> ground\n  also matches line 7 (promo) -> express\n",
    }

    expect run_command("route rules.csv {parcel} --to MX")
      == CommandResult { exit_code: 1, stdout: "no rule matches\n" }
    expect run_command("route - {parcel} --to MX", input: "outcome\nair\n")
      == CommandResult { stdout: "line 2 -> air\n" }
  })
}

const promo_table = """
  rule,weight,size,to,outcome
  light,<=2kg,<=1.2m,US,air
  medium,(2kg..10kg],<=1.2m,US,ground
  promo,1kg..5kg,<=60cm,US,express

  """

test "route lists what it assumed on a last line, and only needs a weight" with scenarios {
  expected = """
    line 3 (medium) -> ground
      also matches line 4 (promo) -> express
      assumed: --size 1mm --value 0.01 --from other

    """
  with_tool(() => {
    write_file("t.csv", promo_table)
    expect run_command("route t.csv --to US --weight 3kg") == CommandResult { stdout: expected }
    expect run_command("route t.csv --weight 3kg --size 1m --value 20 --from A --to US")
      == CommandResult { stdout: "line 3 (medium) -> ground\n" }
    expect run_command("route t.csv --size 1mm --value 1 --from A --to US")
      == refusal("--weight is needed (see --help)")
  })
}

test "route assumes a zone that its column doesn't name, even after `not`" with scenarios {
  with_tool(() => {
    write_file("t.csv", "to,outcome\nUS,ground\nother,post\n")
    expect run_command("route t.csv --weight 1kg --value 20") == CommandResult {
      exit_code: 1,
      stdout: "no rule matches\n  assumed: --size 1mm --from other --to other2\n",
    }

    write_file("t.csv", "from,outcome\nnot other,ground\nother2|other4,post\n")
    expect run_command("route t.csv --weight 1kg --size 1m --value 20")
      == CommandResult { stdout: "line 2 -> ground\n  assumed: --from other3 --to other\n" }
  })
}

test "an option that's empty isn't taken as left out" with scenarios {
  option = each("size", "value", "from", "to")
  with_tool(() => {
    result = run_command("route rules.csv --weight 1kg --{option}=")
    expect result.exit_code == 2 and result.stdout == "" and result.stderr.contains("--{option}")
  })
}

test "leaving options out of route picks the same rules as giving what it assumed" (seed: u64)
    with scenarios {
  var rng = random.new(seed)
  input = samples.draw_table(edit rng, :small)
  given = [" --size 2mm", " --value 0", " --from A", " --to other"].filter(_ => rng.chance(0.5))
  command = "route - --weight {rng.below(5)}g{given.join("")}"
  with_tool(() => {
    short = run_command(command, input: input)
    (picked, assumed) = short.stdout.cut_text("  assumed:")
    expect short.stderr == "" and (assumed is none) == (given.size == 4)
    expect run_command("{command}{(assumed else "").trim_end()}", input: input)
      == CommandResult { ..short, stdout: picked }
  })
}

const example_report: Str = embed "../examples/report.txt"

test "check reports the example's problems" with scenarios {
  with_tool(() => {
    expect run_command("check rules.csv") == CommandResult { exit_code: 1, stdout: example_report }
  })
}

test "an exception isn't a problem, and is listed on request" with scenarios {
  input = "weight,outcome\n<=2kg,air\n*,ground\n"
  with_tool(() => {
    quiet = run_command("check -", input: input)
    expect quiet.exit_code == 0 and quiet.stdout.ends_with("1 exception (see --exceptions)\n")
    expect run_command("check - --exceptions", input: input).stdout.starts_with("""
      exception: line 2 -> air beats line 3 -> ground
        sample: --weight 1g --size 1mm --value 0.01 --from other --to other
      2 rules:
      """)
  })
}

test "options narrow the search for gaps" with scenarios {
  input = "weight,size,value,from,to,outcome\n<=2kg,<=1m,<=50,DE,US|CA,air\n"
  scope = "--weight 1g..2kg --size 1mm..1m --value 0..50 --from DE"
  with_tool(() => {
    expect run_command("check - {scope} --to US", input: input).exit_code == 0

    wider = run_command("check - {scope} --to US,MX", input: input)
    expect wider.exit_code == 1
    expect wider.stdout.starts_with("""
      gap: no rule matches weight 1g..2kg, size 1mm..1000mm, value <=50.00, from DE, to MX
        sample: --weight 1g --size 1mm --value 0.01 --from DE --to MX
      1 rule:
      """)
    expect run_command("check - --size 2m..1m", input: input)
      == refusal("--size \"2m..1m\": no whole number of millimeters is in that range")
  })
}

test "check --short leaves out the options that a finding isn't about" with scenarios {
  input = """
    rule,weight,size,value,to,outcome
    light,<=2kg,*,*,US,air
    medium,(2kg..10kg],*,<=500,US,ground
    promo,1kg..2kg,<=60cm,*,US,express

    """
  expected = """
    contradiction: line 2 (light) -> air beats line 4 (promo) -> express
      sample: --weight 1kg --size 1mm --to US
    dead: line 4 (promo) -> express is hidden by line 2 (light)
      sample: --weight 1kg --size 1mm --to US
    gap: no rule matches weight 2.001kg..10kg, value >=500.01, to US
      sample: --weight 2.001kg --value 500.01 --to US
    gap: no rule matches weight >=10.001kg, to US
      sample: --weight 10.001kg --to US
    gap: no rule matches to not US
      sample: --weight 1g --to other
    removable: line 4 (promo) -> express, since it never wins
    3 rules: 1 contradiction, 1 dead rule, 3 gaps, 1 removable, 0 merges, 0 exceptions

    """
  with_tool(() => {
    expect run_command("check - --short", input: input)
      == CommandResult { exit_code: 1, stdout: expected }
  })
}

test "a cell that matches everything is no condition, and check's options only reach gaps"
    with scenarios {
  input = "weight,size,value,to,outcome\n*,>=0mm,>1000,US,insured\nany,*,,US,ground\n"
  expected = """
    exception: line 2 -> insured beats line 3 -> ground
      sample: --weight 1g --value 1000.01 --to US
    gap: no rule matches weight <=30kg, from DE, to not US
      sample: --weight 1g --from DE --to other
    2 rules: 0 contradictions, 0 dead rules, 1 gap, 0 removable, 0 merges, 1 exception

    """
  with_tool(() => {
    expect run_command("check - --short --exceptions --from DE --weight '<=30kg'", input: input)
      == CommandResult { exit_code: 1, stdout: expected }
  })
}

test "a short sample keeps an option if an earlier rule would take it otherwise" with scenarios {
  // The first rule, and the sample for the two below it, which clash on weight alone.
  (first, options) = each(
    ("*,<=10cm,*,*,*", "--weight 1kg --size 101mm"),
    ("*,>=1mm,*,*,*", "--weight 1kg --size 0mm"),
    ("*,*,<=5,*,*", "--weight 1kg --value 5.01"),
    ("*,*,*,not DE,*", "--weight 1kg --from DE"),
    ("*,*,*,*,not other", "--weight 1kg --to other"),
    ("*,*,*,not DE,not US", "--weight 1kg --to US"),
    ("9kg,<=10cm,*,not DE,US", "--weight 1kg"),
    ("*,5cm..10cm,*,*,*", "--weight 1kg"),
  )

  input = "weight,size,value,from,to,outcome\n{first},post\n<=2kg,,,,,air\n1kg..5kg,,,,,sea\n"
  with_tool(() => {
    expect run_command("check - --short", input: input).stdout
      .contains("contradiction: line 3 -> air beats line 4 -> sea\n  sample: {options}\n")
    expect run_command("route - {options}", input: input).stdout
      .starts_with("line 3 -> air\n  also matches line 4 -> sea\n")
  })
}

test "an option that's given twice is refused, and not half obeyed" with scenarios {
  with_tool(() => {
    expect run_command("check - --to US --to CA", input: "to,outcome\nCA,air\n")
      == refusal("--to was given twice (see --help)")
    expect run_command("route rules.csv {parcel} --to US --weight 50kg")
      == refusal("--weight was given twice (see --help)")
  })
}

test "--short and --exceptions may be given twice" with scenarios {
  with_tool(() => {
    expect run_command("check rules.csv --short --exceptions --short --exceptions")
      == run_command("check rules.csv --short --exceptions")
    expect run_command("diff - rules.csv --short --short", input: "outcome\n")
      == run_command("diff - rules.csv --short", input: "outcome\n")
  })
}

test "cover lists what's left of each rule" with scenarios {
  input = "weight,to,outcome\n1kg..2kg,US,air\n<=5kg,US|CA,ground\n2kg,CA,sea\n"
  expected = """
    line 2 -> air
      wins weight 1kg..2kg, to US
    line 3 -> ground
      wins weight <=999g, to US
      wins weight 2.001kg..5kg, to US
      wins weight <=5kg, to CA
    line 4 -> sea
      wins nothing

    """
  with_tool(() => {
    expect run_command("cover -", input: input) == CommandResult { stdout: expected }
  })
}

test "a blank row is skipped, however many cells it has, and even above the header" with scenarios {
  with_tool(() => {
    expect run_command("cover -", input: ",\nto,outcome\nUS,air\n  \n,,\nCA,sea\n")
      == CommandResult { stdout: "line 3 -> air\n  wins to US\nline 6 -> sea\n  wins to CA\n" }
  })
}

test "bad input exits with 2, and says what's wrong" with scenarios {
  with_tool(() => {
    write_file("latin1.csv", [u8(0xe9)])
    expect run_command("route x {parcel} --to US") == refusal("\"x\": no such file or folder")
    expect run_command("route latin1.csv {parcel} --to US") == refusal("the table isn't UTF-8")
    expect run_command("route rules.csv --weight 0.5g --size 1m --value 1 --from A --to B")
      == refusal("--weight \"0.5g\": that isn't a whole number of grams")
    expect run_command("route rules.csv --weight 5 --size 1m --value 1 --from A --to B")
      == refusal("--weight \"5\": expected an amount such as 500g or 2.5kg")
    expect run_command("check -", input: "value,outcome\n<99999999999999999,air\n").stderr
      .contains("more than 9,223,372,036,854,775,807 cents")
    expect run_command("route rules.csv {parcel} --to US,CA").stderr.contains("can't name a zone")
    expect run_command("route rules.csv --size 1m --value 1 --from A --to B").exit_code == 2
  })
}

test "check and cover refuse a bad file with the plain reader's words" with scenarios {
  with_tool(() => {
    write_file("latin1.csv", [u8(0xe9)])
    write_file("empty.csv", "")
    write_file("bad.csv", "weight,outcome\n1kg,air\n\n0.5g,sea\n")
    for command in ["check", "cover"] {
      expect run_command("{command} x") == refusal("\"x\": no such file or folder")
      for name in ["latin1.csv", "empty.csv", "bad.csv"] {
        result = run_command("{command} {name}")
        expect result.exit_code == 2 and result == run_command("route {name} {parcel} --to US")
      }
    }
  })
}

test "a reader that goes away ends the tool with 141" with scenarios {
  with_tool(() => {
    process = start_command("route rules.csv {parcel} --to US")
    process.close_output()
    expect process.wait_for_exit(1m) == 141
  })
}

const unsaved = "from,to,outcome\nDE,US,air\nDE,MX,sea\n"

// What an editor might save over it: the same columns in another order, fewer rows, more rows with
// another name for one that's there, and nothing.
const saves: List<Text> = [
  "to,from,outcome\nCA,DE,rail\nUS,DE,air\n",
  "to,outcome\nUS,sea\n",
  "from,to,outcome\nDE,US,road freight\nDE,MX,sea\nDE,CA,sea\n",
  "",
]

test "a table that's saved while it's being read is taken as it was, or as it is" with scenarios {
  command = each(
    "check",
    "cover",
    "route --weight 1g --size 1m --value 1 --from DE --to US",
    "diff rules.csv",
  )
  saved = saves[each(0..saves.size)]
  with_tool(() => {
    whole = [unsaved, saved[..]].map(text => {
      piped = run_command("{command} -", input: text)
      CommandResult { ..piped, stderr: piped.stderr.replace("standard input", "edited.csv") }
    })

    last = 24
    for operation in 1..=last {
      write_file("edited.csv", unsaved)
      (result, save) = sim.pause_at_file_operation(
        operation,
        1m,
        () => run_command("{command} edited.csv"),
        _ => write_file("edited.csv", saved),
      )

      expect whole.has(result)
      if operation == last { expect save is none }  // So no operation was left out.
    }
  })
}

// Each command has to refuse the table with this message, from a file and from standard input.
fn expect_refused(text: [u8], message: Str) {
  write_file("refused.csv", text)
  for command in ["check", "cover", "route {parcel} --to US"] {
    expect run_command("{command} refused.csv") == refusal(message)
    expect run_command("{command} -", input: text) == refusal(message)
  }

  for (name, shown) in [("refused.csv", "refused.csv"), ("-", "standard input")] {
    named = refusal("\"{shown}\": {message}")
    expect run_command("diff {name} rules.csv", input: text) == named
    expect run_command("diff rules.csv {name}", input: text) == named
  }
}

const second_header = "this row is a second header, and a table can only have one"

test "two exports that were joined are refused at the second header" with scenarios {
  with_tool(() => {
    expect_refused(
      "from,to,outcome\nA,US,air\nto,from,outcome\nCA,A,sea\n",
      "line 3: {second_header}",
    )

    expect_refused(
      "note,to,outcome\nx,US,air\n\n\u{feff}Note, From ,OUTCOME\ny,CA,sea\n",
      "line 4: {second_header}",
    )
  })
}

test "a second header is refused after an export that's only a byte-order mark" with scenarios {
  with_tool(() => {
    expect_refused(
      "note,outcome\nx,a\n\u{feff}\u{feff}note,outcome\ny,b\n",
      "line 3: {second_header}",
    )
  })
}

test "a zone or a service may have a column's name" with scenarios {
  with_tool(() => {
    write_file("names.csv", "from,to,outcome\nfrom,to,air\nA,to,outcome\n")
    expect run_command("cover names.csv") == CommandResult {
      stdout: "line 2 -> air\n  wins from from, to to\nline 3 -> outcome\n  wins from A, to to\n",
    }
  })
}

fn hidden(line: Int, character: Str) -> Text {
  "line {line}: the outcome has {character}, which can't be seen or passes for a plain space"
}

test "an outcome with a character that can't be seen is refused" with scenarios {
  with_tool(() => {
    expect_refused("weight,outcome\n<=2kg,air\n>=1kg,air\u{200b}\n", hidden(3, "U+200B"))
    expect_refused(
      "weight,outcome\n<=2kg,next day\n>=1kg,next\u{a0}da\u{ad}y\n",
      hidden(3, "U+00A0"),
    )

    expect_refused("to,outcome\nUS,\u{200b}\n", hidden(2, "U+200B"))
    expect_refused("to,outcome\nUS,air\nCA,\u{feff}\nto,outcome\n", hidden(3, "U+FEFF"))
  })
}

test "a name, a note and the white space around an outcome may have them" with scenarios {
  with_tool(() => {
    write_file(
      "names.csv",
      "rule,weight,outcome,note\nlight,<=2kg,air,a\u{200b}b\nnext\u{a0}up,>=1kg,\u{a0}air\u{a0},\n",
    )

    expected = """
      merge: line 2 (light), line 3 (next\u{a0}up)
        into line 2: any parcel -> air
      2 rules: 0 contradictions, 0 dead rules, 0 gaps, 0 removable, 1 merge, 0 exceptions

      """
    expect run_command("check names.csv") == CommandResult { stdout: expected }
  })
}

test "an outcome may have a joiner, or a space that's plainly wider" with scenarios {
  persian = "\u{67e}\u{6cc}\u{634}\u{200c}\u{62a}\u{627}\u{632}"
  japanese = "宅配\u{3000}便"
  with_tool(() => {
    write_file("scripts.csv", "to,outcome\nIR,{persian}\nJP,{japanese}\n")
    expect run_command("cover scripts.csv") == CommandResult {
      stdout: "line 2 -> {persian}\n  wins to IR\nline 3 -> {japanese}\n  wins to JP\n",
    }
  })
}

test "a second header is named, even if the export below it isn't UTF-8" with scenarios {
  with_tool(() => {
    joined = concat(["to,outcome\nUS,air\nto,outcome\nFR,", [u8(0xe9)], "clair\n"])
    expect_refused(joined, "line 3: {second_header}")
  })
}

// Bad rows for the columns `to` and `outcome`, with what's said of each on line 3.
data Mistake { row: List<u8>, message: Text }

fn mistake(row: [u8], message: Str) -> Mistake { Mistake { row, message } }

const disguises = [
  mistake("outcome,from", "line 3: {second_header}"),
  mistake("CA,air\u{2060}", hidden(3, "U+2060")),
]

const plain_mistakes = [
  mistake("CA,", "line 3: the outcome is blank"),
  mistake("CA,air,sea", "line 3: {csv.ErrorKind.wrong_cell_count.message()}"),
]

const not_utf8 = [
  mistake(concat(["FR,", [u8(0xe9)]]), "the table isn't UTF-8"),
  mistake(concat(["\"FR,\n", [u8(0xe9)], "\",air"]), "the table isn't UTF-8"),
]

fn table_with(mistakes: [Mistake]) -> List<u8> {
  concat(["to,outcome\nUS,air\n", mistakes.map(each => each.row).join("\n")])
}

test "the earliest mistake is named, beside a second header or a hidden character" with scenarios {
  all = disguises.list() + plain_mistakes.list() + not_utf8.list()
  with_tool(() => {
    for disguise in disguises {
      for other in all {
        expect_refused(table_with([disguise, other]), disguise.message)
        expect_refused(table_with([other, disguise, not_utf8[0]]), other.message)
      }
    }
  })
}

test "any other table that isn't UTF-8 is refused for that" with scenarios {
  with_tool(() => {
    for first in plain_mistakes {
      for second in not_utf8 { expect_refused(table_with([first, second]), second.message) }
    }
  })
}

fn run_diff(old_text: [u8], new_text: [u8], options: Str = "") -> CommandResult {
  write_file("march.csv", old_text)
  write_file("april.csv", new_text)
  run_command("diff march.csv april.csv{options}")
}

test "a rule that's moved up changes the parcels that it takes" with scenarios {
  march = """
    rule,weight,size,to,outcome
    light,<=2kg,*,US,ground
    medium,(2kg..10kg],*,US,ground
    promo,1kg..5kg,<=60cm,US,express

    """
  april = """
    rule,weight,size,to,outcome
    promo,1kg..5kg,<=60cm,US,express
    light,<=2kg,*,US,ground
    medium,(2kg..10kg],*,US,ground

    """
  expected = """
    changed: old line 2 (light) -> ground, new line 2 (promo) -> express
      for weight 1kg..2kg, size <=600mm, to US
      sample: --weight 1kg --size 1mm --value 0.01 --from other --to US
    changed: old line 3 (medium) -> ground, new line 2 (promo) -> express
      for weight 2.001kg..5kg, size <=600mm, to US
      sample: --weight 2.001kg --size 1mm --value 0.01 --from other --to US
    2 changed, 0 lost, 0 gained

    """
  with_tool(() => {
    expect run_diff(march, april) == CommandResult { exit_code: 1, stdout: expected }
  })
}

test "names, notes, units and the order of columns make no difference" with scenarios {
  march = """
    rule,weight,size,to,outcome
    light,<=2kg,*,US,ground
    medium,(2kg..10kg],*,US,ground
    promo,1kg..5kg,<=60cm,US,express

    """
  april = "outcome,to,weight,note\nground,US,<10001g,merged\n"
  with_tool(() => {
    write_file("march.csv", march)
    expect run_command("diff march.csv -", input: april)
      == CommandResult { stdout: "0 changed, 0 lost, 0 gained\n" }
  })
}

test "findings go by their old line, and then by their new line, with the gained last"
    with scenarios {
  march = "weight,outcome\n<=2kg,air\n(2kg..10kg],sea\n"
  april = "weight,outcome\n(5kg..12kg],road\n\n<2kg,air\n(3kg..4kg],rail\n(4kg..5kg],sea\n"
  expected = """
    lost: old line 2 -> air
      for weight 2kg
      sample: --weight 2kg --size 1mm --value 0.01 --from other --to other
    changed: old line 3 -> sea, new line 2 -> road
      for weight 5.001kg..10kg
      sample: --weight 5.001kg --size 1mm --value 0.01 --from other --to other
    changed: old line 3 -> sea, new line 5 -> rail
      for weight 3.001kg..4kg
      sample: --weight 3.001kg --size 1mm --value 0.01 --from other --to other
    lost: old line 3 -> sea
      for weight 2.001kg..3kg
      sample: --weight 2.001kg --size 1mm --value 0.01 --from other --to other
    gained: new line 2 -> road
      for weight 10.001kg..12kg
      sample: --weight 10.001kg --size 1mm --value 0.01 --from other --to other
    2 changed, 2 lost, 1 gained

    """
  with_tool(() => {
    expect run_diff(march, april) == CommandResult { exit_code: 1, stdout: expected }
  })
}

test "a sample's unnamed zone has a name that neither table uses" with scenarios {
  march = "to,outcome\nUS,air\n*,sea\n"
  april = "to,outcome\nother|US,air\nMX,sea\n"
  expected = """
    changed: old line 3 -> sea, new line 2 -> air
      for to other
      sample: --weight 1g --size 1mm --value 0.01 --from other --to other
    lost: old line 3 -> sea
      for to not US|other|MX
      sample: --weight 1g --size 1mm --value 0.01 --from other --to other2
    1 changed, 1 lost, 0 gained

    """
  with_tool(() => {
    expect run_diff(march, april) == CommandResult { exit_code: 1, stdout: expected }
  })
}

test "diff's options narrow the pieces, the samples and the totals" with scenarios {
  march = "weight,to,outcome\n1kg..2kg,*,air\n<=5kg,not MX,sea\n>5kg,*,freight\n"
  april = "weight,outcome\n1kg..2kg,air\n<=5kg,road\n"
  expected = """
    changed: old line 3 -> sea, new line 3 -> road
      for weight 500g..999g, to US|CA
      for weight 2.001kg..3kg, to US|CA
      sample: --weight 500g --size 1mm --value 0.01 --from other --to US
    1 changed, 0 lost, 0 gained

    """
  with_tool(() => {
    expect run_diff(march, april, " --weight 500g..3kg --to US,CA")
      == CommandResult { exit_code: 1, stdout: expected }
  })
}

test "diff --short keeps the columns in which either rule has a condition" with scenarios {
  march = """
    rule,weight,to,outcome
    light,<=2kg,US,air
    medium,(2kg..10kg],US,ground
    canada,<=2kg,CA,post

    """
  april = """
    rule,weight,size,to,outcome
    light,<=2kg,*,US,air
    promo,(2kg..5kg],<=60cm,US,express
    medium,(2kg..12kg],*,US,ground

    """
  expected = """
    changed: old line 3 (medium) -> ground, new line 3 (promo) -> express
      for weight 2.001kg..5kg, size <=600mm, to US
      sample: --weight 2.001kg --size 1mm --to US
    lost: old line 4 (canada) -> post
      for weight <=2kg, to CA
      sample: --weight 1g --to CA
    gained: new line 4 (medium) -> ground
      for weight 10.001kg..12kg, to US
      sample: --weight 10.001kg --to US
    1 changed, 1 lost, 1 gained

    """
  with_tool(() => {
    expect run_diff(march, april, " --short") == CommandResult { exit_code: 1, stdout: expected }
  })
}

test "diff --short keeps the columns in which its options set a condition" with scenarios {
  march = "weight,outcome\n<=2kg,air\n>2kg,ground\n"
  april = "weight,outcome\n<=3kg,air\n>3kg,ground\n"
  expected = """
    changed: old line 3 -> ground, new line 2 -> air
      for weight 2.001kg..3kg, from DE
      sample: --weight 2.001kg --from DE
    1 changed, 0 lost, 0 gained

    """
  with_tool(() => {
    expect run_diff(march, april, " --short --from DE --size '>=0mm'")
      == CommandResult { exit_code: 1, stdout: expected }
  })
}

test "a lost parcel's short sample keeps what takes it past the new rules" with scenarios {
  (march, april) = ("weight,outcome\n<=2kg,air\n", "size,outcome\n<=10cm,air\n")
  with_tool(() => {
    expect run_diff(march, april, " --short").stdout.starts_with("""
      lost: old line 2 -> air
        for weight <=2kg, size >=101mm
        sample: --weight 1g --size 101mm
      gained:
      """)
    expect run_command("route april.csv --weight 1g --size 101mm").exit_code == 1
    expect run_command("route april.csv --weight 1g").exit_code == 0
  })
}

test "a table with no rules can be compared" with scenarios {
  march = "outcome\n"
  april = "rule,outcome\nall,ground\n"
  expected = """
    gained: new line 2 (all) -> ground
      for any parcel
      sample: --weight 1g --size 1mm --value 0.01 --from other --to other
    0 changed, 0 lost, 1 gained

    """
  with_tool(() => {
    write_file("april.csv", april)
    expect run_command("diff - april.csv", input: march)
      == CommandResult { exit_code: 1, stdout: expected }
  })
}

test "diff lists zones as OLD, NEW and then the options first use them" with scenarios {
  march = "weight,to,outcome\n1kg,C,air\n"
  april = "weight,to,outcome\n1kg,B|C,air\n2kg,*,sea\n"
  expected = """
    gained: new line 3 -> sea
      for weight 2kg, to C|B|A
      sample: --weight 2kg --size 1mm --value 0.01 --from other --to C
    0 changed, 0 lost, 1 gained

    """
  with_tool(() => {
    expect run_diff(march, april, " --weight 2kg --to A,B,C")
      == CommandResult { exit_code: 1, stdout: expected }
    expect run_diff("outcome\n", "outcome\nair\n", " --to 'not other'").stdout.contains(
      "  for to not other\n  sample: --weight 1g --size 1mm --value 0.01 --from other --to other2\n"
    )
  })
}

test "a change outside diff's options leaves the exit code at 0" with scenarios {
  (march, april) = ("weight,outcome\n<=2kg,air\n", "weight,outcome\n<=20kg,air\n")
  with_tool(() => {
    expect run_diff(march, april, " --weight 0g..2kg")
      == CommandResult { stdout: "0 changed, 0 lost, 0 gained\n" }
    expect run_diff(march, april, " --weight 0g..2001g").exit_code == 1
  })
}

test "diff names the table at fault, and OLD if both are" with scenarios {
  (good, bad) = ("to,outcome\nUS,air\n", "to,outcome\nUS,sea\nto,outcome\nCA,sea\n")
  with_tool(() => {
    expect run_diff(good, bad) == refusal("\"april.csv\": line 3: {second_header}")
    expect run_diff("", bad) == refusal("\"march.csv\": there's no outcome column")
    expect run_command("diff march.csv x") == refusal("\"march.csv\": there's no outcome column")
    expect run_command("diff x april.csv") == refusal("\"x\": no such file or folder")
    expect run_command("diff rules.csv x") == refusal("\"x\": no such file or folder")
    expect run_command("diff - -", input: good)
      == refusal("only one of the tables can come from standard input")
    expect run_diff(good, good, " --size 2m..1m")
      == refusal("--size \"2m..1m\": no whole number of millimeters is in that range")
    expect run_diff(good, good, " --to US --to CA") == refusal("--to was given twice (see --help)")
  })
}

fn expect_refusal(result: CommandResult, place: Str, word: Str) {
  expect result.exit_code == 2 and result.stdout == ""
  expect result.stderr.contains(place) and result.stderr.contains(word)
}

test "a point between thousands isn't taken for a decimal point" with scenarios {
  with_tool(() => {
    write_file("t.csv", "weight,outcome\n<=2.000g,post\n*,freight\n")
    expect_refusal(run_command("route t.csv --weight 500g"), "line 2", "thousands")

    write_file("old.csv", "value,outcome\n<=1000,post\n")
    edited = "value,outcome\n(0.50..$1.500],post\n"
    expect_refusal(run_command("diff old.csv -", input: edited), "line 2", "thousands")

    write_file("t.csv", "outcome\npost\n")
    expect_refusal(run_command("check t.csv --size '<=1.200cm'"), "--size", "thousands")
  })
}

test "other points are accepted, in amounts and in zones" with scenarios {
  input = """
    weight,size,value,to,outcome
    500.0g..2.000kg,<=1.200m,<=19.9900,St.Louis|10000-19999,post

    """
  expected = """
    line 2 -> post
      wins weight 500g..2kg, size <=1200mm, value <=19.99, to St.Louis|10000-19999

    """
  with_tool(() => {
    expect run_command("cover -", input: input) == CommandResult { stdout: expected }
  })
}

// Runs every command with this cell in a table's third line, and then in the column's option. Each
// has to refuse it with this word, or to accept it if there's none.
fn expect_verdict(column: Str, cell: Str, word: Str?) {
  write_file("t.csv", "{column},outcome\n*,air\n\"{cell}\",sea\n")
  option = "--{column} '{cell}'"
  runs = [
    ("check t.csv", "line 3"),
    ("cover t.csv", "line 3"),
    ("route t.csv --weight 1g", "line 3"),
    ("diff t.csv rules.csv", "line 3"),
    ("diff rules.csv t.csv", "line 3"),
    ("check rules.csv {option}", "--{column}"),
    ("diff rules.csv rules.csv {option}", "--{column}"),
  ]

  for (command, place) in runs { expect_judged(run_command(command), place, word) }
}

// The same, for one of a parcel's options.
fn expect_parcel_verdict(column: Str, text: Str, word: Str?) {
  weight = if column == "weight" { "" } else { " --weight 1g" }
  expect_judged(run_command("route rules.csv --{column} '{text}'{weight}"), "--{column}", word)
}

fn expect_judged(result: CommandResult, place: Str, word: Str?) {
  match word {
    some(reason) => expect_refusal(result, place, reason)
    none => expect result.exit_code < 2 and result.stderr == ""
  }
}

// Each has an A where the amount goes, and a Z for an amount of 0.
const range_forms: List<Text> = ["A", "<A", "<= A", ">A", ">=A", "Z..A", "(Z .. A)", "[A..A]"]

test "no amount that could have a point between thousands is accepted anywhere" (seed: u64)
    with scenarios {
  var rng = random.new(seed)
  (column, sign, unit) = each(
    ("weight", "", "g"),
    ("weight", "", " KG"),
    ("size", "", "mm"),
    ("size", "", "Cm"),
    ("size", "", "m"),
    ("value", "", ""),
    ("value", "$", ""),
  )

  decimals = if rng.chance(0.5) { 3 } else { 1 + rng.below(6) }
  amount = "{sign}{1 + rng.below(2000)}.{"0".repeat(decimals)}{unit}"
  cell = range_forms[rng.below(range_forms.size)].replace("Z", "0{unit}").replace("A", amount)
  word = if decimals == 3 and unit is not " KG" | "m" { some("thousands") } else { none }
  with_tool(() => {
    expect_verdict(column, cell, word)
    expect_parcel_verdict(column, amount, word)
  })
}

test "a range of postal codes isn't taken for one zone" with scenarios {
  with_tool(() => {
    write_file("t.csv", "to,outcome\n10000..19999,air\n*,sea\n")
    expect_refusal(run_command("check t.csv"), "line 2", "range")
    expect_refusal(run_command("check t.csv"), "line 2", "list the zones")

    input = "from,outcome\nUS,air\nnot CA|K1A..K4Z,sea\n"
    expect_refusal(run_command("cover -", input: input), "line 3", "range")

    write_file("t.csv", "to,outcome\n15000,air\n*,sea\n")
    expect_refusal(run_command("route t.csv --weight 1kg --to 10000..19999"), "--to", "range")
  })
}

// Each has a Z where the name goes.
const set_forms: List<Text> = ["Z", " Z ", "US|Z", "Z; US", "US,Z,CA", "not Z", "NOT US | Z"]

test "no zone with two dots in a row is accepted anywhere" (seed: u64) with scenarios {
  var rng = random.new(seed)
  column = each("from", "to")
  words = List.filled_by(2 + rng.below(4), _ => ["", "1", "K1A", "é", "_-"][rng.below(5)])
  name = words.join(".")
  cell = set_forms[rng.below(set_forms.size)].replace("Z", name)
  word = if words[1..words.size - 1].has("") { some("range") } else { none }
  with_tool(() => {
    expect_verdict(column, cell, word)
    expect_parcel_verdict(column, name, word)
  })
}
