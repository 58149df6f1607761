// What `check` prints.
import server/scenarios { CommandResult, run_command }
import ../main { with_tool }

const example_report: Str = embed "../../examples/report.txt"

test "check reports the example's problems" with scenarios {
  with_tool(() => {
    expect run_command("check rules.csv") == CommandResult { exit_code: 1, stdout: example_report }
  })
}

test "an exception isn't a problem, and is listed on request" with scenarios {
  input = "weight,outcome\n<=2kg,air\n*,ground\n"
  with_tool(() => {
    quiet = run_command("check -", input: input)
    expect quiet.exit_code == 0 and quiet.stdout.ends_with("1 exception (see --exceptions)\n")
    expect run_command("check - --exceptions", input: input).stdout.starts_with("""
      exception: line 2 -> air beats line 3 -> ground
        sample: --weight 1g --size 1mm --value 0.01 --from other --to other
      2 rules:
      """)
  })
}

test "options narrow the search for gaps" with scenarios {
  input = "weight,size,value,from,to,outcome\n<=2kg,<=1m,<=50,DE,US|CA,air\n"
  scope = "--weight 1g..2kg --size 1mm..1m --value 0..50 --from DE"
  with_tool(() => {
    expect run_command("check - {scope} --to US", input: input).exit_code == 0

    wider = run_command("check - {scope} --to US,MX", input: input)
    expect wider.exit_code == 1
    expect wider.stdout.starts_with("""
      gap: no rule matches weight 1g..2kg, size 1mm..1000mm, value <=50.00, from DE, to MX
        sample: --weight 1g --size 1mm --value 0.01 --from DE --to MX
      1 rule:
      """)
  })
}

test "check --short leaves out the options that a finding isn't about" with scenarios {
  input = """
    rule,weight,size,value,to,outcome
    light,<=2kg,*,*,US,air
    medium,(2kg..10kg],*,<=500,US,ground
    promo,1kg..2kg,<=60cm,*,US,express

    """
  expected = """
    contradiction: line 2 (light) -> air beats line 4 (promo) -> express
      sample: --weight 1kg --size 1mm --to US
    dead: line 4 (promo) -> express is hidden by line 2 (light)
      sample: --weight 1kg --size 1mm --to US
    gap: no rule matches weight 2.001kg..10kg, value >=500.01, to US
      sample: --weight 2.001kg --value 500.01 --to US
    gap: no rule matches weight >=10.001kg, to US
      sample: --weight 10.001kg --to US
    gap: no rule matches to not US
      sample: --weight 1g --to other
    removable: line 4 (promo) -> express, since it never wins
    3 rules: 1 contradiction, 1 dead rule, 3 gaps, 1 removable, 0 merges, 0 exceptions

    """
  with_tool(() => {
    expect run_command("check - --short", input: input)
      == CommandResult { exit_code: 1, stdout: expected }
  })
}

test "a cell that matches everything is no condition, and check's options only reach gaps"
    with scenarios {
  input = "weight,size,value,to,outcome\n*,>=0mm,>1000,US,insured\nany,*,,US,ground\n"
  expected = """
    exception: line 2 -> insured beats line 3 -> ground
      sample: --weight 1g --value 1000.01 --to US
    gap: no rule matches weight <=30kg, from DE, to not US
      sample: --weight 1g --from DE --to other
    2 rules: 0 contradictions, 0 dead rules, 1 gap, 0 removable, 0 merges, 1 exception

    """
  with_tool(() => {
    expect run_command("check - --short --exceptions --from DE --weight '<=30kg'", input: input)
      == CommandResult { exit_code: 1, stdout: expected }
  })
}

test "a short sample keeps an option if an earlier rule would take it otherwise" with scenarios {
  // The first rule, and the sample for the two below it, which clash on weight alone.
  (first, options) = each(
    ("*,<=10cm,*,*,*", "--weight 1kg --size 101mm"),
    ("*,>=1mm,*,*,*", "--weight 1kg --size 0mm"),
    ("*,*,<=5,*,*", "--weight 1kg --value 5.01"),
    ("*,*,*,not DE,*", "--weight 1kg --from DE"),
    ("*,*,*,*,not other", "--weight 1kg --to other"),
    ("*,*,*,not DE,not US", "--weight 1kg --to US"),
    ("9kg,<=10cm,*,not DE,US", "--weight 1kg"),
    ("*,5cm..10cm,*,*,*", "--weight 1kg"),
  )

  input = "weight,size,value,from,to,outcome\n{first},post\n<=2kg,,,,,air\n1kg..5kg,,,,,sea\n"
  with_tool(() => {
    expect run_command("check - --short", input: input).stdout
      .contains("contradiction: line 3 -> air beats line 4 -> sea\n  sample: {options}\n")
    expect run_command("route - {options}", input: input).stdout
      .starts_with("line 3 -> air\n  also matches line 4 -> sea\n")
  })
}
