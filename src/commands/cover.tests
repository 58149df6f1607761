// What `cover` prints.
import server/scenarios { CommandResult, run_command }
import ../main { with_tool }

test "cover lists what's left of each rule" with scenarios {
  input = "weight,to,outcome\n1kg..2kg,US,air\n<=5kg,US|CA,ground\n2kg,CA,sea\n"
  expected = """
    line 2 -> air
      wins weight 1kg..2kg, to US
    line 3 -> ground
      wins weight <=999g, to US
      wins weight 2.001kg..5kg, to US
      wins weight <=5kg, to CA
    line 4 -> sea
      wins nothing

    """
  with_tool(() => {
    expect run_command("cover -", input: input) == CommandResult { stdout: expected }
  })
}
