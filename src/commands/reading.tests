// Odd tables and options that are accepted. Those that aren't are in refusals.tests.
import sim
import server/scenarios { CommandResult, run_command, write_file }
import ../main { with_tool }

test "a blank row is skipped, however many cells it has, and even above the header" with scenarios {
  with_tool(() => {
    expect run_command("cover -", input: ",\nto,outcome\nUS,air\n  \n,,\nCA,sea\n")
      == CommandResult { stdout: "line 3 -> air\n  wins to US\nline 6 -> sea\n  wins to CA\n" }
  })
}

test "a spreadsheet's export keeps its lines, past a note that takes two" with scenarios {
  input = "\u{feff}rule,weight,outcome,note\r\nmid,1kg..2kg,air,\"two\r\nlines\"\r\n\r\n"
    + "rest,<9223372036854775807g,sea,\r\nlate,2kg,rail,\r\n"
  expected = """
    line 2 (mid) -> air
      wins weight 1kg..2kg
    line 5 (rest) -> sea
      wins weight <=999g
      wins weight 2.001kg..9223372036854775.806kg
    line 6 (late) -> rail
      wins nothing

    """
  with_tool(() => {
    expect run_command("cover -", input: input) == CommandResult { stdout: expected }
  })
}

test "a zone or a service may have a column's name" with scenarios {
  with_tool(() => {
    write_file("names.csv", "from,to,outcome\nfrom,to,air\nA,to,outcome\n")
    expect run_command("cover names.csv") == CommandResult {
      stdout: "line 2 -> air\n  wins from from, to to\nline 3 -> outcome\n  wins from A, to to\n",
    }
  })
}

test "a name, a note and the white space around an outcome may have them" with scenarios {
  with_tool(() => {
    write_file(
      "names.csv",
      "rule,weight,outcome,note\nlight,<=2kg,air,a\u{200b}b\nnext\u{a0}up,>=1kg,\u{a0}air\u{a0},\n",
    )

    expected = """
      merge: line 2 (light), line 3 (next\u{a0}up)
        into line 2: any parcel -> air
      2 rules: 0 contradictions, 0 dead rules, 0 gaps, 0 removable, 1 merge, 0 exceptions

      """
    expect run_command("check names.csv") == CommandResult { stdout: expected }
  })
}

test "an outcome may have a joiner, or a space that's plainly wider" with scenarios {
  persian = "\u{67e}\u{6cc}\u{634}\u{200c}\u{62a}\u{627}\u{632}"
  japanese = "宅配\u{3000}便"
  with_tool(() => {
    write_file("scripts.csv", "to,outcome\nIR,{persian}\nJP,{japanese}\n")
    expect run_command("cover scripts.csv") == CommandResult {
      stdout: "line 2 -> {persian}\n  wins to IR\nline 3 -> {japanese}\n  wins to JP\n",
    }
  })
}

test "other points are accepted, in amounts and in zones" with scenarios {
  input = """
    weight,size,value,to,outcome
    500.0g..2.000kg,<=1.200m,<=19.9900,St.Louis|10000-19999,post

    """
  expected = """
    line 2 -> post
      wins weight 500g..2kg, size <=1200mm, value <=19.99, to St.Louis|10000-19999

    """
  with_tool(() => {
    expect run_command("cover -", input: input) == CommandResult { stdout: expected }
  })
}

test "--short and --exceptions may be given twice" with scenarios {
  with_tool(() => {
    expect run_command("check rules.csv --short --exceptions --short --exceptions")
      == run_command("check rules.csv --short --exceptions")
    expect run_command("diff - rules.csv --short --short", input: "outcome\n")
      == run_command("diff - rules.csv --short", input: "outcome\n")
  })
}

const unsaved = "from,to,outcome\nDE,US,air\nDE,MX,sea\n"

// What an editor might save over it: the same columns in another order, fewer rows, more rows with
// another name for one that's there, and nothing.
const saves: List<Text> = [
  "to,from,outcome\nCA,DE,rail\nUS,DE,air\n",
  "to,outcome\nUS,sea\n",
  "from,to,outcome\nDE,US,road freight\nDE,MX,sea\nDE,CA,sea\n",
  "",
]

test "a table that's saved while it's being read is taken as it was, or as it is" with scenarios {
  command = each(
    "check",
    "cover",
    "route --weight 1g --size 1m --value 1 --from DE --to US",
    "diff rules.csv",
  )
  saved = saves[each(0..saves.size)]
  with_tool(() => {
    whole = [unsaved, saved[..]].map(text => {
      piped = run_command("{command} -", input: text)
      CommandResult { ..piped, stderr: piped.stderr.replace("standard input", "edited.csv") }
    })

    last = 24
    for operation in 1..=last {
      write_file("edited.csv", unsaved)
      (result, save) = sim.pause_at_file_operation(
        operation,
        1m,
        () => run_command("{command} edited.csv"),
        _ => write_file("edited.csv", saved),
      )

      expect whole.has(result)
      if operation == last { expect save is none }  // So no operation was left out.
    }
  })
}
