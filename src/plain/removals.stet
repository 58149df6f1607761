// Finds rules that can be deleted without changing any parcel's outcome.
//
// It isn't enough that each could go by itself, since of two equal rules, either could. So the
// removable rules are chosen to keep this true: for each parcel that has an outcome, some rule that
// stays matches it, and every matching rule down to that one has that outcome. Then any of them can
// be deleted, in any combination.
import parallel
import ./coverage { Coverage }
import ./subtraction

// Says for each rule whether it's removable. Every dead rule is.
pub fn find(coverage: Coverage) -> List<Bool> {
  count = coverage.regions.size
  var is_removable = List.filled_by(count, rule => coverage.is_dead(rule))

  // Each removal can only rule out others, so most rules can be ruled out first, on all cores.
  is_candidate = parallel.filled_by(
    count,
    rule => not is_removable[rule] and is_backed_up(coverage, rule, is_removable),
  )
  for rule in reverse 0..count {
    if is_candidate[rule] {
      is_removable[rule] = is_backed_up(coverage, rule, is_removable)
    }
  }

  is_removable
}

// Says whether every parcel that the rule wins would fall to a rule that stays, and meet no other
// outcome on the way. Even a dead rule is in the way, since it comes alive if this one goes.
fn is_backed_up(coverage: Coverage, rule: Size, is_removable: [Bool]) -> Bool {
  outcome = coverage.outcomes[rule]
  below = coverage.below(rule)
  if not below.any(other => coverage.outcomes[other.rule] == outcome) { return false }

  var settled = coverage.live_above(rule).map(other => other.rule)
  for other in below {
    if coverage.outcomes[other.rule] != outcome {
      if coverage.shared_piece(rule, other.rule, settled) is not none { return false }
    } else if not is_removable[other.rule] {
      if other.is_around { return true }
      settled.push(other.rule)
    }
  }

  subtraction.any_piece(coverage.regions[rule], coverage.regions, settled) is none
}
