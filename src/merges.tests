import random
import ./coverage { Coverage }
import ./plain/coverage as plain_coverage
import ./plain/merges as plain_merges
import ./plain/removals as plain_removals
import ./removals
import ./samples { Sample, Style }

test "the removals and merges are the plain version's" (seed: u64) {
  set_time_limit(120s)
  var rng = random.new(seed)
  Sample { rules, quick } = Sample.of(samples.draw_table(edit rng, each(Style.all)))
  plain = plain_coverage.Coverage.of(rules)
  covered = Coverage.of(quick)
  is_removable = removals.find(quick, covered)
  expect is_removable == plain_removals.find(plain)

  var inquiry = Inquiry.new(quick, covered)
  highest_places = List.filled_by(rules.size, rule => {
    inquiry.find_live_above(rule)
    u32(highest_place(edit inquiry, rule, is_removable))
  })

  found = find(quick, is_removable, highest_places)
  expect List.filled_by(found.size(), merge => found.members(merge).map(rule => Size(rule)))
    == plain_merges.find(plain, is_removable).map(merge => merge.members)
}
