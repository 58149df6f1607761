// What `diff` prints.
import server/scenarios { CommandResult, run_command, write_file }
import ../main { with_tool }

fn run_diff(old_text: [u8], new_text: [u8], options: Str = "") -> CommandResult {
  write_file("march.csv", old_text)
  write_file("april.csv", new_text)
  run_command("diff march.csv april.csv{options}")
}

test "a rule that's moved up changes the parcels that it takes" with scenarios {
  march = """
    rule,weight,size,to,outcome
    light,<=2kg,*,US,ground
    medium,(2kg..10kg],*,US,ground
    promo,1kg..5kg,<=60cm,US,express

    """
  april = """
    rule,weight,size,to,outcome
    promo,1kg..5kg,<=60cm,US,express
    light,<=2kg,*,US,ground
    medium,(2kg..10kg],*,US,ground

    """
  expected = """
    changed: old line 2 (light) -> ground, new line 2 (promo) -> express
      for weight 1kg..2kg, size <=600mm, to US
      sample: --weight 1kg --size 1mm --value 0.01 --from other --to US
    changed: old line 3 (medium) -> ground, new line 2 (promo) -> express
      for weight 2.001kg..5kg, size <=600mm, to US
      sample: --weight 2.001kg --size 1mm --value 0.01 --from other --to US
    2 changed, 0 lost, 0 gained

    """
  with_tool(() => {
    expect run_diff(march, april) == CommandResult { exit_code: 1, stdout: expected }
  })
}

test "names, notes, units and the order of columns make no difference" with scenarios {
  march = """
    rule,weight,size,to,outcome
    light,<=2kg,*,US,ground
    medium,(2kg..10kg],*,US,ground
    promo,1kg..5kg,<=60cm,US,express

    """
  april = "outcome,to,weight,note\nground,US,<10001g,merged\n"
  with_tool(() => {
    write_file("march.csv", march)
    expect run_command("diff march.csv -", input: april)
      == CommandResult { stdout: "0 changed, 0 lost, 0 gained\n" }
  })
}

test "findings go by their old line, and then by their new line, with the gained last"
    with scenarios {
  march = "weight,outcome\n<=2kg,air\n(2kg..10kg],sea\n"
  april = "weight,outcome\n(5kg..12kg],road\n\n<2kg,air\n(3kg..4kg],rail\n(4kg..5kg],sea\n"
  expected = """
    lost: old line 2 -> air
      for weight 2kg
      sample: --weight 2kg --size 1mm --value 0.01 --from other --to other
    changed: old line 3 -> sea, new line 2 -> road
      for weight 5.001kg..10kg
      sample: --weight 5.001kg --size 1mm --value 0.01 --from other --to other
    changed: old line 3 -> sea, new line 5 -> rail
      for weight 3.001kg..4kg
      sample: --weight 3.001kg --size 1mm --value 0.01 --from other --to other
    lost: old line 3 -> sea
      for weight 2.001kg..3kg
      sample: --weight 2.001kg --size 1mm --value 0.01 --from other --to other
    gained: new line 2 -> road
      for weight 10.001kg..12kg
      sample: --weight 10.001kg --size 1mm --value 0.01 --from other --to other
    2 changed, 2 lost, 1 gained

    """
  with_tool(() => {
    expect run_diff(march, april) == CommandResult { exit_code: 1, stdout: expected }
  })
}

test "a table with no rules can be compared" with scenarios {
  march = "outcome\n"
  april = "rule,outcome\nall,ground\n"
  expected = """
    gained: new line 2 (all) -> ground
      for any parcel
      sample: --weight 1g --size 1mm --value 0.01 --from other --to other
    0 changed, 0 lost, 1 gained

    """
  with_tool(() => {
    write_file("april.csv", april)
    expect run_command("diff - april.csv", input: march)
      == CommandResult { exit_code: 1, stdout: expected }
  })
}

test "a sample's unnamed zone has a name that neither table uses" with scenarios {
  march = "to,outcome\nUS,air\n*,sea\n"
  april = "to,outcome\nother|US,air\nMX,sea\n"
  expected = """
    changed: old line 3 -> sea, new line 2 -> air
      for to other
      sample: --weight 1g --size 1mm --value 0.01 --from other --to other
    lost: old line 3 -> sea
      for to not US|other|MX
      sample: --weight 1g --size 1mm --value 0.01 --from other --to other2
    1 changed, 1 lost, 0 gained

    """
  with_tool(() => {
    expect run_diff(march, april) == CommandResult { exit_code: 1, stdout: expected }
  })
}

test "nor do the options use that name" with scenarios {
  (march, april) = ("to,outcome\nUS,air\n", "to,outcome\nUS,air\n*,sea\n")
  expected = """
    gained: new line 3 -> sea
      for to not US|other|CA
      sample: --weight 1g --size 1mm --value 0.01 --from other --to other2
    0 changed, 0 lost, 1 gained

    """
  with_tool(() => {
    expect run_diff(march, april, " --to 'not other|CA'")
      == CommandResult { exit_code: 1, stdout: expected }
  })
}

test "diff lists zones as OLD, NEW and then the options first use them" with scenarios {
  march = "weight,to,outcome\n1kg,C,air\n"
  april = "weight,to,outcome\n1kg,B|C,air\n2kg,*,sea\n"
  expected = """
    gained: new line 3 -> sea
      for weight 2kg, to C|B|A
      sample: --weight 2kg --size 1mm --value 0.01 --from other --to C
    0 changed, 0 lost, 1 gained

    """
  with_tool(() => {
    expect run_diff(march, april, " --weight 2kg --to A,B,C")
      == CommandResult { exit_code: 1, stdout: expected }
    expect run_diff("outcome\n", "outcome\nair\n", " --to 'not other'").stdout.contains(
      "  for to not other\n  sample: --weight 1g --size 1mm --value 0.01 --from other --to other2\n"
    )
  })
}

test "diff's options narrow the pieces, the samples and the totals" with scenarios {
  march = "weight,to,outcome\n1kg..2kg,*,air\n<=5kg,not MX,sea\n>5kg,*,freight\n"
  april = "weight,outcome\n1kg..2kg,air\n<=5kg,road\n"
  expected = """
    changed: old line 3 -> sea, new line 3 -> road
      for weight 500g..999g, to US|CA
      for weight 2.001kg..3kg, to US|CA
      sample: --weight 500g --size 1mm --value 0.01 --from other --to US
    1 changed, 0 lost, 0 gained

    """
  with_tool(() => {
    expect run_diff(march, april, " --weight 500g..3kg --to US,CA")
      == CommandResult { exit_code: 1, stdout: expected }
  })
}

test "a change outside diff's options leaves the exit code at 0" with scenarios {
  (march, april) = ("weight,outcome\n<=2kg,air\n", "weight,outcome\n<=20kg,air\n")
  with_tool(() => {
    expect run_diff(march, april, " --weight 0g..2kg")
      == CommandResult { stdout: "0 changed, 0 lost, 0 gained\n" }
    expect run_diff(march, april, " --weight 0g..2001g").exit_code == 1
  })
}

test "diff --short keeps the columns in which either rule has a condition" with scenarios {
  march = """
    rule,weight,to,outcome
    light,<=2kg,US,air
    medium,(2kg..10kg],US,ground
    canada,<=2kg,CA,post

    """
  april = """
    rule,weight,size,to,outcome
    light,<=2kg,*,US,air
    promo,(2kg..5kg],<=60cm,US,express
    medium,(2kg..12kg],*,US,ground

    """
  expected = """
    changed: old line 3 (medium) -> ground, new line 3 (promo) -> express
      for weight 2.001kg..5kg, size <=600mm, to US
      sample: --weight 2.001kg --size 1mm --to US
    lost: old line 4 (canada) -> post
      for weight <=2kg, to CA
      sample: --weight 1g --to CA
    gained: new line 4 (medium) -> ground
      for weight 10.001kg..12kg, to US
      sample: --weight 10.001kg --to US
    1 changed, 1 lost, 1 gained

    """
  with_tool(() => {
    expect run_diff(march, april, " --short") == CommandResult { exit_code: 1, stdout: expected }
  })
}

test "diff --short keeps the columns in which its options set a condition" with scenarios {
  march = "weight,outcome\n<=2kg,air\n>2kg,ground\n"
  april = "weight,outcome\n<=3kg,air\n>3kg,ground\n"
  expected = """
    changed: old line 3 -> ground, new line 2 -> air
      for weight 2.001kg..3kg, from DE
      sample: --weight 2.001kg --from DE
    1 changed, 0 lost, 0 gained

    """
  with_tool(() => {
    expect run_diff(march, april, " --short --from DE --size '>=0mm'")
      == CommandResult { exit_code: 1, stdout: expected }
  })
}

test "a lost parcel's short sample keeps what takes it past the new rules" with scenarios {
  (march, april) = ("weight,outcome\n<=2kg,air\n", "size,outcome\n<=10cm,air\n")
  expected = """
    lost: old line 2 -> air
      for weight <=2kg, size >=101mm
      sample: --weight 1g --size 101mm
    gained: new line 2 -> air
      for weight >=2.001kg, size <=100mm
      sample: --weight 2.001kg --size 1mm
    0 changed, 1 lost, 1 gained

    """
  with_tool(() => {
    expect run_diff(march, april, " --short") == CommandResult { exit_code: 1, stdout: expected }
    expect run_command("route april.csv --weight 1g --size 101mm").exit_code == 1
    expect run_command("route april.csv --weight 1g").exit_code == 0
  })
}

test "diff's help says what its options narrow" with scenarios {
  expected = """
    usage: shipcheck diff [options] OLD-TABLE NEW-TABLE
    list the parcels whose outcome differs between two versions of a table
      --short         leave out of each sample the options that its finding isn't about
      --weight RANGE  compare only parcels of these weights, such as 1g..30kg
      --size RANGE    and these sizes
      --value RANGE   and these values
      --from ZONES    and from these zones, such as US,CA
      --to ZONES      and to these zones
      -h, --help

    """
  with_tool(() => {
    expect run_command("diff --help") == CommandResult { stdout: expected }
  })
}
