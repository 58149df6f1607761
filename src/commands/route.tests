// What `route` prints.
import random
import server/scenarios { CommandResult, run_command, start_command, write_file }
import ../main { with_tool }
import ../test_tables

const parcel = "--weight 1kg --size 60cm --value 100 --from US"

test "route names the winner, and then the rules that lose to it" with scenarios {
  with_tool(() => {
    expect run_command("route rules.csv {parcel} --to US") == CommandResult {
      stdout: "line 4 (light) -> ground\n  also matches line 7 (promo) -> express\n",
    }

    expect run_command("route rules.csv {parcel} --to MX")
      == CommandResult { exit_code: 1, stdout: "no rule matches\n" }
    expect run_command("route - {parcel} --to MX", input: "outcome\nair\n")
      == CommandResult { stdout: "line 2 -> air\n" }
  })
}

const promo_table = """
  rule,weight,size,to,outcome
  light,<=2kg,<=1.2m,US,air
  medium,(2kg..10kg],<=1.2m,US,ground
  promo,1kg..5kg,<=60cm,US,express

  """

test "route lists what it assumed on a last line, and only needs a weight" with scenarios {
  expected = """
    line 3 (medium) -> ground
      also matches line 4 (promo) -> express
      assumed: --size 1mm --value 0.01 --from other

    """
  with_tool(() => {
    write_file("t.csv", promo_table)
    expect run_command("route t.csv --to US --weight 3kg") == CommandResult { stdout: expected }
    expect run_command("route t.csv --weight 3kg --size 1m --value 20 --from A --to US")
      == CommandResult { stdout: "line 3 (medium) -> ground\n" }
  })
}

test "route assumes a zone that its column doesn't name, even after `not`" with scenarios {
  with_tool(() => {
    write_file("t.csv", "to,outcome\nUS,ground\nother,post\n")
    expect run_command("route t.csv --weight 1kg --value 20") == CommandResult {
      exit_code: 1,
      stdout: "no rule matches\n  assumed: --size 1mm --from other --to other2\n",
    }

    write_file("t.csv", "from,outcome\nnot other,ground\nother2|other4,post\n")
    expect run_command("route t.csv --weight 1kg --size 1m --value 20")
      == CommandResult { stdout: "line 2 -> ground\n  assumed: --from other3 --to other\n" }
  })
}

test "leaving options out of route picks the same rules as giving what it assumed" (seed: u64)
    with scenarios {
  var rng = random.new(seed)
  input = test_tables.draw_table(edit rng, :small)
  given = [" --size 2mm", " --value 0", " --from A", " --to other"].filter(_ => rng.chance(0.5))
  command = "route - --weight {rng.below(5)}g{given.join("")}"
  with_tool(() => {
    short = run_command(command, input: input)
    (picked, assumed) = short.stdout.cut_text("  assumed:")
    expect short.stderr == "" and (assumed is none) == (given.size == 4)
    expect run_command("{command}{(assumed else "").trim_end()}", input: input)
      == CommandResult { ..short, stdout: picked }
  })
}

test "a reader that goes away ends the tool with 141" with scenarios {
  with_tool(() => {
    process = start_command("route rules.csv {parcel} --to US")
    process.close_output()
    expect process.wait_for_exit(1m) == 141
  })
}
