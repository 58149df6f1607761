// Finds rules that can be deleted without changing any parcel's outcome.
//
// It isn't enough that each could go by itself, since of two equal rules, either could. So the
// removable rules are chosen to keep this true: for each parcel that has an outcome, some rule that
// stays matches it, and every matching rule down to that one has that outcome. Then any of them can
// be deleted, in any combination.
part proofs/removals

import bitset { BitSet }
import parallel
import ./batches { part_bits }
import ./coverage { Coverage, Inquiry }
import ./first_match { is_among, is_matched, matches, outcome_from, winner_among, wins }
import ./parcels { Parcels, Point, is_taken, lists }
import ./tables { Table }

// Says for each rule whether it's removable. Every dead rule is.
pub fn find(source: Table, coverage: Coverage) -> List<Bool> {
  spec rules = source.rules()
  proved require coverage.is_of(source)

  // Deleting any selection of them changes no parcel's outcome.
  claim every deleted: List<Bool> {
    every point: Point {
      if is_among(deleted, result) {
        outcome_from(rules, source.outcomes, deleted, 0, point)
          == outcome_from(rules, source.outcomes, [], 0, point)
      }
    }
  } by {
    deleting_is_safe(rules, source.outcomes, result, deleted, point)
  }

  claim is_among(coverage.is_dead, result) and are_backed_up(rules, source.outcomes, result)

  suspects = coverage.echoed.list().filter(rule => not coverage.is_dead[rule])

  // Each removal can only rule out others, so most rules can be ruled out first, on all cores.
  candidates = parallel.map(suspects.chunks(1 << part_bits(suspects.size)).list(), part => {
    var inquiry = Inquiry.new(source, coverage)
    part.filter(rule => is_backed_up(edit inquiry, rule, coverage.is_dead))
  })

  var is_removable = coverage.is_dead, inquiry = Inquiry.new(source, coverage)
  in_order = BitSet.of(candidates.flatten()).list()
  for at, rule in reverse in_order {
    // Going upward, no live rule above this one is removable yet, so none relies on it.
    invariant are_backed_up(rules, source.outcomes, is_removable)
    invariant every other, can_go in is_removable {
      not can_go or coverage.is_dead[other] or (at < in_order.size and other >= in_order[at])
    }

    if is_backed_up(edit inquiry, rule, is_removable) {
      proof one_more_can_go(rules, source.outcomes, is_removable, rule)
      is_removable[rule] = true
    }
  }

  is_removable
}

// Says whether every parcel that the rule wins would fall to a rule that stays, and meet no other
// outcome on the way. Even a dead rule is in the way, since it comes alive if this one goes.
simd fn is_backed_up(edit inquiry: Inquiry, rule: Size, is_removable: [Bool]) -> Bool {
  spec rules = (old inquiry.source).rules()
  spec outcomes = old inquiry.source.outcomes
  claim if result {
    rule < rules.size and has_backup(rules, outcomes, is_removable, rule)
  }

  source = inquiry.source
  var below = List<u32>()
  inquiry.find_below(rule, edit below)

  // From here on, `above` has the rules that settle some of its parcels.
  inquiry.find_live_above(rule)
  for at, other in below {
    invariant every point: Point {
      if wins(rules, rule, point) {
        if is_taken(rules, inquiry.above, point) {
          falls_back(rules, outcomes, is_removable, rule, point)
        } else {
          agree(rules, outcomes, rule, if at == 0 { rule + 1 } else { below[at - 1] + 1 }, point)
        }
      }
    }

    spec next = if at == 0 { rule + 1 } else { below[at - 1] + 1 }
    prove every skipped in next..other {
      not lists(below, skipped) and not rules[skipped].overlaps(rules[rule])
    }

    prove every point: Point {
      if wins(rules, rule, point) and not is_taken(rules, inquiry.above, point) {
        agree(rules, outcomes, rule, other, point)
      }
    }

    if source.outcomes[other] != source.outcomes[rule] {
      if inquiry.shared_piece(other, rule, inquiry.above.size) is not none { return false }
    } else if not is_removable[other] {
      prove every point: Point {
        if wins(rules, rule, point)
            and rules[other].has(point)
            and not is_taken(rules, inquiry.above, point) {
          falls_to(rules, outcomes, is_removable, rule, other, point)
        }
      }

      if inquiry.contains(other, rule) { return true }
      inquiry.above.push(other)
    }
  }

  inquiry.piece_left(rule) is none
}
