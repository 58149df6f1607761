import random
import ./plain/report as plain
import ./small_world
import ./test_tables { Style, TestTable }

fn compare_with_plain(text: Str, settings: Settings) {
  both = TestTable.of(text, settings.gap_scope)
  plain_settings = plain.Settings {
    lists_exceptions: settings.lists_exceptions,
    gap_scope: settings.gap_scope,
    is_short: settings.is_short,
  }

  var expected = List<u8>(), printed = List<u8>()
  is_fine = plain.check(both.rules, plain_settings, bytes => expected.extend(bytes))
  expect report(both.quick, settings, bytes => printed.extend(bytes)) == is_fine
  expect printed.utf8() == expected.utf8()
}

test "check prints what the plain version does" (seed: u64) {
  set_time_limit(120s)
  var rng = random.new(seed)
  text = test_tables.draw_table(edit rng, each(Style.all))
  gap_scope = match rng.below(4) {
    0 => small_world.draw_conditions(edit rng)
    1 => test_tables.draw_wide(edit rng)
    else => evaluator.any_parcel()
  }

  lists_exceptions = rng.chance(0.5)
  for is_short in [false, true] {
    compare_with_plain(text, Settings { lists_exceptions, gap_scope, is_short })
  }
}

test "check prints what the plain version does on large tables" {
  set_time_limit(120s)
  settings = Settings {
    lists_exceptions: true,
    gap_scope: evaluator.any_parcel(),
    is_short: each(false, true),
  }

  for text in test_tables.large_tables() { compare_with_plain(text, settings) }
}
