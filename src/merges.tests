import random
import ./check
import ./coverage { Coverage }
import ./evaluator
import ./plain/coverage as plain_coverage
import ./plain/merges as plain_merges
import ./plain/removals as plain_removals
import ./removals
import ./test_tables { Style, TestTable }

test "the removals and merges are the plain version's" (seed: u64) {
  set_time_limit(120s)
  var rng = random.new(seed)
  TestTable { rules, quick } = TestTable.of(test_tables.draw_table(edit rng, each(Style.all)))
  plain = plain_coverage.Coverage.of(rules)
  covered = Coverage.of(quick)
  is_removable = removals.find(quick, covered)
  expect is_removable == plain_removals.find(plain)

  var inquiry = Inquiry.new(quick, covered)
  highest_places = List.filled_by(rules.size, rule => {
    inquiry.find_live_above(rule)
    u32(highest_place(edit inquiry, rule, is_removable))
  })

  found = find(quick, is_removable, highest_places)
  expect List.filled_by(found.size(), merge => found.members(merge).map(rule => Size(rule)))
    == plain_merges.find(plain, is_removable).map(merge => merge.members)
}

// Lines 2 and 4 give b. Line 2 is removable, and without it a merge of the others would take 3g.
test "no merge relies on a removable rule" {
  TestTable { quick, .. } =
    TestTable.of("weight,to,outcome\n3g,US,b\n<=1g,US,a\n3g,US|CA,b\n2g..4g,US,a\n")
  var report = List<u8>()
  settings = check.Settings { lists_exceptions: false, gap_scope: evaluator.any_parcel() }
  _ = check.report(quick, settings, text => report.extend(text))
  expect report.contains("1 removable, 0 merges")
}
