// Finds rules that can be deleted without changing any parcel's outcome.
//
// It isn't enough that each could go by itself, since of two equal rules, either could. So the
// removable rules are chosen to keep this true: for each parcel that has an outcome, some rule that
// stays matches it, and every matching rule down to that one has that outcome. Then any of them can
// be deleted, in any combination.
import parallel
import ./coverage { Coverage, Inquiry, part_bits }
import ./tables { Table }

// Says for each rule whether it's removable. Every dead rule is.
pub fn find(source: Table, coverage: Coverage) -> List<Bool> {
  proved require coverage.is_of(source)

  suspects = coverage.echoed.list().filter(rule => not coverage.is_dead[rule])

  // Each removal can only rule out others, so most rules can be ruled out first, on all cores.
  candidates = parallel.map(suspects.chunks(1 << part_bits(suspects.size)).list(), part => {
    var inquiry = Inquiry.new(source, coverage)
    part.filter(rule => is_backed_up(edit inquiry, rule, coverage.is_dead))
  })

  var is_removable = coverage.is_dead, inquiry = Inquiry.new(source, coverage)
  for rule in reverse candidates.flatten() {
    is_removable[rule] = is_backed_up(edit inquiry, rule, is_removable)
  }

  is_removable
}

// Says whether every parcel that the rule wins would fall to a rule that stays, and meet no other
// outcome on the way. Even a dead rule is in the way, since it comes alive if this one goes.
simd fn is_backed_up(edit inquiry: Inquiry, rule: Size, is_removable: [Bool]) -> Bool {
  source = inquiry.source
  var below = List<u32>()
  inquiry.find_below(rule, edit below)

  // From here on, `above` has the rules that settle some of its parcels.
  inquiry.find_live_above(rule)
  for other in below {
    if source.outcomes[other] != source.outcomes[rule] {
      if inquiry.shared_piece(rule, other, inquiry.above.size) is not none { return false }
    } else if not is_removable[other] {
      if inquiry.contains(other, rule) { return true }
      inquiry.above.push(other)
    }
  }

  inquiry.piece_left(rule) is none
}
