import random
import ./plain/report as plain
import ./test_tables { Style, TestTable }

fn compare_with_plain(text: Str) {
  both = TestTable.of(text)
  var expected = List<u8>(), printed = List<u8>()
  plain.cover(both.rules, bytes => expected.extend(bytes))
  report(both.quick, bytes => printed.extend(bytes))
  expect printed.utf8() == expected.utf8()
}

test "cover prints what the plain version does" (seed: u64) {
  set_time_limit(120s)
  var rng = random.new(seed)
  compare_with_plain(test_tables.draw_table(edit rng, each(Style.all)))
}

test "cover prints what the plain version does on large tables" {
  set_time_limit(120s)
  for text in test_tables.large_tables() { compare_with_plain(text) }
}
