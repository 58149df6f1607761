// Runs the real main on a simulated machine, for the tests in src/commands.
import server/scenarios { write_file }

const example: [u8] = embed "../examples/rules.csv"

// The machine starts with the example's table in rules.csv.
pub fn with_tool(scene: fn()) {
  scenarios.run(main, autostart: false, () => {
    write_file("rules.csv", example)
    scene()
  })
}
