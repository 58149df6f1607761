// What `check` prints.
import server/scenarios { CommandResult, run_command }
import ../main { with_tool }

const example_report: Str = embed "../../examples/report.txt"

test "check reports the example's problems" with scenarios {
  with_tool(() => {
    expect run_command("check rules.csv") == CommandResult { exit_code: 1, stdout: example_report }
  })
}

test "an exception isn't a problem, and is listed on request" with scenarios {
  input = "weight,outcome\n<=2kg,air\n*,ground\n"
  with_tool(() => {
    quiet = run_command("check -", input: input)
    expect quiet.exit_code == 0 and quiet.stdout.ends_with("1 exception (see --exceptions)\n")
    expect run_command("check - --exceptions", input: input).stdout.starts_with("""
      exception: line 2 -> air beats line 3 -> ground
        sample: --weight 1g --size 1mm --value 0.01 --from other --to other
      2 rules:
      """)
  })
}

test "advice alone isn't a problem" with scenarios {
  input = "weight,to,outcome\n<=1kg,US,air\n<=1kg,CA,air\n5kg,MX,sea\n*,*,sea\n"
  expected = """
    removable: line 4 -> sea, since later rules give the same outcome
    merge: line 2, line 3
      into line 2: weight <=1kg, to US|CA -> air
    4 rules: 0 contradictions, 0 dead rules, 0 gaps, 1 removable, 1 merge, 2 exceptions (see --exceptions)

    """
  with_tool(() => {
    expect run_command("check -", input: input) == CommandResult { stdout: expected }
  })
}

test "a sample has 0 only where it can't have 1" with scenarios {
  expected = """
    gap: no rule matches weight 0g, size 0mm
      sample: --weight 0g --size 0mm --value 0.01 --from other --to other
    2 rules: 0 contradictions, 0 dead rules, 1 gap, 0 removable, 0 merges, 0 exceptions

    """
  with_tool(() => {
    expect run_command("check -", input: "weight,size,outcome\n>=1g,*,air\n0g,>=1mm,post\n")
      == CommandResult { exit_code: 1, stdout: expected }
  })
}

test "options narrow the search for gaps" with scenarios {
  input = "weight,size,value,from,to,outcome\n<=2kg,<=1m,<=50,DE,US|CA,air\n"
  scope = "--weight 1g..2kg --size 1mm..1m --value 0..50 --from DE"
  with_tool(() => {
    expect run_command("check - {scope} --to US", input: input).exit_code == 0

    wider = run_command("check - {scope} --to US,MX", input: input)
    expect wider.exit_code == 1
    expect wider.stdout.starts_with("""
      gap: no rule matches weight 1g..2kg, size 1mm..1000mm, value <=50.00, from DE, to MX
        sample: --weight 1g --size 1mm --value 0.01 --from DE --to MX
      1 rule:
      """)
  })
}

test "a gap's unnamed zone has a name that the options don't use" with scenarios {
  expected = """
    gap: no rule matches to not US|other|CA
      sample: --weight 1g --size 1mm --value 0.01 --from other --to other2
    1 rule: 0 contradictions, 0 dead rules, 1 gap, 0 removable, 0 merges, 0 exceptions

    """
  with_tool(() => {
    expect run_command("check - --to 'not other|CA'", input: "to,outcome\nUS,air\n")
      == CommandResult { exit_code: 1, stdout: expected }
  })
}

test "check --short leaves out the options that a finding isn't about" with scenarios {
  input = """
    rule,weight,size,value,to,outcome
    light,<=2kg,*,*,US,air
    medium,(2kg..10kg],*,<=500,US,ground
    promo,1kg..2kg,<=60cm,*,US,express

    """
  expected = """
    contradiction: line 2 (light) -> air beats line 4 (promo) -> express
      sample: --weight 1kg --size 1mm --to US
    dead: line 4 (promo) -> express is hidden by line 2 (light)
      sample: --weight 1kg --size 1mm --to US
    gap: no rule matches weight 2.001kg..10kg, value >=500.01, to US
      sample: --weight 2.001kg --value 500.01 --to US
    gap: no rule matches weight >=10.001kg, to US
      sample: --weight 10.001kg --to US
    gap: no rule matches to not US
      sample: --weight 1g --to other
    removable: line 4 (promo) -> express, since it never wins
    3 rules: 1 contradiction, 1 dead rule, 3 gaps, 1 removable, 0 merges, 0 exceptions

    """
  with_tool(() => {
    expect run_command("check - --short", input: input)
      == CommandResult { exit_code: 1, stdout: expected }
  })
}

test "a cell that matches everything is no condition, and check's options only reach gaps"
    with scenarios {
  input = "weight,size,value,to,outcome\n*,>=0mm,>1000,US,insured\nany,*,,US,ground\n"
  expected = """
    exception: line 2 -> insured beats line 3 -> ground
      sample: --weight 1g --value 1000.01 --to US
    gap: no rule matches weight <=30kg, from DE, to not US
      sample: --weight 1g --from DE --to other
    2 rules: 0 contradictions, 0 dead rules, 1 gap, 0 removable, 0 merges, 1 exception

    """
  with_tool(() => {
    expect run_command("check - --short --exceptions --from DE --weight '<=30kg'", input: input)
      == CommandResult { exit_code: 1, stdout: expected }
  })
}

test "a short sample keeps an option if an earlier rule would take it otherwise" with scenarios {
  // The first rule, and the sample for the two below it, which clash on weight alone.
  (first, options) = each(
    ("*,<=10cm,*,*,*", "--weight 1kg --size 101mm"),
    ("*,>=1mm,*,*,*", "--weight 1kg --size 0mm"),
    ("*,*,<=5,*,*", "--weight 1kg --value 5.01"),
    ("*,*,*,not DE,*", "--weight 1kg --from DE"),
    ("*,*,*,*,not other", "--weight 1kg --to other"),
    ("*,*,*,not DE,not US", "--weight 1kg --to US"),
    ("9kg,<=10cm,*,not DE,US", "--weight 1kg"),
    ("*,5cm..10cm,*,*,*", "--weight 1kg"),
  )

  input = "weight,size,value,from,to,outcome\n{first},post\n<=2kg,,,,,air\n1kg..5kg,,,,,sea\n"
  with_tool(() => {
    expect run_command("check - --short", input: input).stdout
      .contains("contradiction: line 3 -> air beats line 4 -> sea\n  sample: {options}\n")
    expect run_command("route - {options}", input: input).stdout
      .starts_with("line 3 -> air\n  also matches line 4 -> sea\n")
  })
}

test "a short sample keeps what its rules are about, and what takes it past another"
    with scenarios {
  input = "weight,size,outcome\n*,<=10cm,post\n<=2kg,*,air\n1kg..5kg,*,sea\n"
  expected = """
    contradiction: line 2 -> post beats line 3 -> air
      sample: --weight 1g --size 1mm
    contradiction: line 2 -> post beats line 4 -> sea
      sample: --weight 1kg --size 1mm
    contradiction: line 3 -> air beats line 4 -> sea
      sample: --weight 1kg --size 101mm
    3 rules: 3 contradictions, 0 dead rules, 0 gaps, 0 removable, 0 merges, 0 exceptions

    """
  with_tool(() => {
    expect run_command("check - --short --weight '<=5kg'", input: input)
      == CommandResult { exit_code: 1, stdout: expected }
  })
}

test "check's help says what its options narrow" with scenarios {
  expected = """
    usage: shipcheck check [options] TABLE
    report problems, with a sample parcel for each
      --exceptions    also list each narrow rule that overrides a wider one
      --short         leave out of each sample the options that its finding isn't about
      --weight RANGE  look for gaps only among these weights, such as 1g..30kg
      --size RANGE    and these sizes
      --value RANGE   and these values
      --from ZONES    and parcels from these zones, such as US,CA
      --to ZONES      and parcels to these zones
      -h, --help

    """
  with_tool(() => {
    expect run_command("check --help") == CommandResult { stdout: expected }
  })
}
