import random { Rng }
import ./cover
import ./evaluator { Conditions, any_parcel }
import ./plain/report as plain
import ./small_world
import ./table_file
import ./test_tables { Style, TestTable, TestVersions }

fn printed(both: TestVersions, is_short: Bool = false) -> (Text, Bool) {
  var text = List<u8>()
  is_same = report(both.quick, is_short, bytes => text.extend(bytes))
  (text.utf8_lossy(), is_same)
}

fn compare_with_plain(old_text: Str, new_text: Str, scope: Conditions) {
  both = TestVersions.of(old_text, new_text, scope)
  for is_short in [false, true] {
    var expected = List<u8>()
    is_same =
      plain.diff(both.old_rules, both.new_rules, scope, is_short, bytes => expected.extend(bytes))
    expect printed(both, is_short) == (expected.utf8_lossy(), is_same)
  }
}

// Deletes, moves, copies and changes some of the rules.
fn edited(edit rng: Rng, text: Str, edits: Int) -> Text {
  var rules = table_file.parse(text)
  for _ in 0..edits {
    if rules.is_empty() { break }
    (at, other) = (rng.below(rules.size), copy rules[rng.below(rules.size)])
    match rng.below(6) {
      0 => _ = rules.remove(at)
      1 => rules.swap(at, rng.below(rules.size))
      2 => rules.insert(at, other)
      3 => rules[at].conditions.weight = other.conditions.weight
      4 => rules[at].conditions.to = other.conditions.to
      else => rules[at].outcome = "edited"
    }
  }

  test_tables.csv_of(rules)
}

test "diff prints what the plain version does" (seed: u64) {
  set_time_limit(120s)
  var rng = random.new(seed)
  style = each(Style.all)
  old_text = test_tables.draw_table(edit rng, style)
  new_text = if rng.chance(0.3) {
    test_tables.draw_table(edit rng, style)
  } else {
    edited(edit rng, old_text, rng.below(8))
  }

  scope = match rng.below(4) {
    0 => small_world.draw_conditions(edit rng)
    1 => test_tables.draw_wide(edit rng)
    else => any_parcel()
  }

  compare_with_plain(old_text, new_text, scope)
}

test "diff prints what the plain version does on large tables" {
  set_time_limit(120s)
  var rng = random.new(1)
  for text in test_tables.large_tables() {
    compare_with_plain(text, edited(edit rng, text, 200), any_parcel())
  }
}

fn pieces_in(text: Str, heading: Str) -> List<Text> {
  text.lines().filter_map(line => line.strip_prefix(heading).map(piece => "{piece}"))
}

test "if all of a table's parcels change, the pieces are those that cover lists" (seed: u64) {
  var rng = random.new(seed)
  text = test_tables.draw_table(edit rng, each(Style.small, :wide))
  var covered = List<u8>()
  cover.report(TestTable.of(text).quick, bytes => covered.extend(bytes))
  won = pieces_in(covered.utf8_lossy(), "  wins ").filter(piece => piece != "nothing")

  expect pieces_in(printed(TestVersions.of(text, "outcome\n")).0, "  for ") == won
  expect pieces_in(printed(TestVersions.of("outcome\n", text)).0, "  for ") == won
}
