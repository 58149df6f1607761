// What the tests in this folder share.
import server/scenarios { CommandResult, run_command, write_file }

// All of a parcel's options but --to.
pub const parcel = "--weight 1kg --size 60cm --value 100 --from US"

pub fn run_diff(old_text: [u8], new_text: [u8], options: Str = "") -> CommandResult {
  write_file("march.csv", old_text)
  write_file("april.csv", new_text)
  run_command("diff march.csv april.csv{options}")
}

pub fn refusal(message: Str) -> CommandResult {
  CommandResult { exit_code: 2, stderr: "shipcheck: {message}\n" }
}
