// The command line. Only this module prints, and only `input` reads.
import cli
import io
import system
import ./check
import ./cover
import ./diff
import ./evaluator { Conditions, Parcel, Rule, unnamed_zone }
import ./fields { BadInput }
import ./input
import ./tables { Table }
import ./versions { Versions }
import ./wording

// Checks a table of shipping rules, in which the first match wins.
type Command =
  // report problems, with a sample parcel for each
  | check(table: cli.FileOrDash, CheckOptions, FindingOptions)
  | cover(table: cli.FileOrDash)                 // list the parcels that each rule really wins
  | route(table: cli.FileOrDash, ParcelOptions)  // show which rules match one parcel
  // list the parcels whose outcome differs between two versions of a table
  | diff(old_table: cli.FileOrDash, new_table: cli.FileOrDash, FindingOptions)

Command is cli.Cli

data CheckOptions {
  exceptions: Bool,  // also list each narrow rule that overrides a wider one
}

// `check` and `diff` both take these.
data FindingOptions {
  short: Bool,    // leave out of each sample the options that its finding isn't about
  weight: Text?,  // look for gaps only among these weights, such as 1g..30kg
  size: Text?,    // and these sizes
  value: Text?,   // and these values
  from: Text?,    // and parcels from these zones, such as US,CA
  to: Text?,      // and parcels to these zones
}

FindingOptions is cli.Cli {
  weight as "--weight RANGE",
  size as "--size RANGE",
  value as "--value RANGE",
  from as "--from ZONES",
  to as "--to ZONES"
}

// A field has only one comment for its help, so those above are `check`'s. In `diff`'s help, the
// second of each pair takes the place of the first.
const diff_wording: List<(Text, Text)> = [
  ("look for gaps only among these", "compare only parcels of these"),
  ("and parcels from", "and from"),
  ("and parcels to", "and to"),
]

fn FindingOptions.scope(self) -> Conditions {
  Conditions {
    weight: fields.range("--weight", :weight, @weight else "*"),
    size: fields.range("--size", :size, @size else "*"),
    value: fields.range("--value", :value, @value else "*"),
    from: fields.zone_set("--from", @from else "*"),
    to: fields.zone_set("--to", @to else "*"),
  }
}

data ParcelOptions {
  weight: Text,  // such as 500g or 2.5kg
  size: Text?,   // such as 300mm, 30cm or 1.2m, or else 1mm
  value: Text?,  // such as 19.99, or else 0.01
  from: Text?,   // the zone that it leaves, or else one that the table doesn't name
  to: Text?,     // the zone that it goes to, or else one that the table doesn't name
}

ParcelOptions is cli.Cli {
  weight as "--weight WEIGHT",
  size as "--size SIZE",
  value as "--value VALUE",
  from as "--from ZONE",
  to as "--to ZONE"
}

// Adds each option that was left out to `assumed`. Its value is then read as if it had been given.
fn ParcelOptions.parcel(self, rules: [Rule], edit assumed: List<Text>) -> Parcel {
  size = @size else assume("--size", "1mm", edit assumed)
  value = @value else assume("--value", "0.01", edit assumed)
  from = @from else assume("--from", unnamed_zone(rules, each => each.from), edit assumed)
  to = @to else assume("--to", unnamed_zone(rules, each => each.to), edit assumed)
  Parcel {
    weight: fields.amount("--weight", :weight, @weight),
    size: fields.amount("--size", :size, size),
    value: fields.amount("--value", :value, value),
    from: fields.zone("--from", from),
    to: fields.zone("--to", to),
  }
}

fn assume(option: Str, value: Str, edit assumed: List<Text>) -> Text {
  assumed.push("{option} {value}")
  value
}

// Returns false if no rule matches.
fn route(rules: [Rule], parcel: Parcel, print: fn([u8]) fails io.Error) -> Bool {
  winner = evaluator.winner(rules, parcel) else {
    print("no rule matches\n")
    return false
  }

  print("{wording.rule(rules[winner])}\n")
  for rule in rules[winner + 1..] {
    if rule.conditions.matches(parcel) { print("  also matches {wording.rule(rule)}\n") }
  }

  true
}

// `with_stdout`'s own function can't be called beside other threads. This stops as soon as output
// is lost, as that does.
fn print_now(text: [u8]) {
  Stdout.write(text)
  if Stdout.flush() is :failed(reason) and reason is not :busy {
    fail io.Error { path: "standard output", reason }
  }
}

// Returns false if it found a problem or a difference.
fn run(command: Command, print: fn([u8]) fails io.Error) -> Bool {
  match command {
    :check(file, own, options) => {
      sheets = input.read_sheets(file)
      settings = check.Settings {
        lists_exceptions: own.exceptions,
        gap_scope: options.scope(),
        is_short: options.short,
      }

      check.report(Table.of(sheets, settings.gap_scope), settings, print_now)
    }
    :cover(file) => {
      cover.report(Table.of(input.read_sheets(file), evaluator.any_parcel()), print_now)
      true
    }
    :diff(old_file, new_file, options) => {
      (old_sheets, new_sheets) = input.read_versions(old_file, new_file)
      diff.report(Versions.of(old_sheets, new_sheets, options.scope()), options.short, print_now)
    }
    :route(file, options) => {
      rules = input.read_rules(file)
      var assumed = List<Text>()
      is_matched = route(rules, options.parcel(rules, edit assumed), print)
      if not assumed.is_empty() { print("  assumed: {assumed.join(" ")}\n") }
      is_matched
    }
  }
}

// Prints the help or what's wrong with the command line, and returns the exit code.
fn report_usage(error: cli.Error) -> u8 {
  if error.reason is not :help or error.command != "diff" { return cli.report(error) }
  for line in error.help {
    var text = "{line}"
    for (for_check, for_diff) in diff_wording { text = text.replace(for_check, for_diff) }
    Console.print(text)
  }

  0
}

fn main() -> u8 {
  command = cli.read<Command>("shipcheck", reject_repeats: true, prints_help: false) catch error {
    return report_usage(error)
  }

  var is_fine = true
  io.with_stdout(print => { is_fine = run(command, print) }) catch failure {
    return match failure {
      BadInput(error) => io.report(2, "shipcheck: {system.unquoted_line(error.message)}")
      io.Error(error) => io.report(3, "shipcheck: the output is incomplete: {error}")
    }
  }

  if is_fine { 0 } else { 1 }
}
