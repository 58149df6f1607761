// Finds groups of rules with one outcome that a single rule can replace.
//
// The new rule matches just what its members did, and stands where the first of them stood. So in
// effect the others move up, which is safe unless one passes a rule that takes some of its parcels
// to another outcome. That's judged as if the removable rules were gone, so it holds either way.
import parallel
import ./coverage { Inquiry, part_bits }
import ./first_match { are_live_above, can_pass, can_rise, is_among, is_kept_from }
import ./joining { Joiner, Part, are_unjoined }
import ./parcels { Point, is_taken, lists }
import ./shapes { Shape }
import ./subtraction { Solver }
import ./tables { Table }

// Returns the highest position that the rule can move up to without changing an outcome. It starts
// with the live rules above it in `inquiry.above`.
pub fn highest_place(edit inquiry: Inquiry, rule: Size, is_removable: [Bool]) -> Size {
  spec rules = (old inquiry.source).rules()
  proved require are_live_above(inquiry.above, rules, inquiry.coverage.is_dead, rule)
  proved require is_among(inquiry.coverage.is_dead, is_removable), is_removable.size == rules.size
  claim can_rise(rules, inquiry.source.outcomes, is_removable, rule, result)

  outcomes = inquiry.source.outcomes[..]
  inquiry.above.retain(other => not is_removable[other])
  spec above = inquiry.above
  prove are_live_above(above, rules, is_removable, rule)
  for at in reverse 0..inquiry.above.size {
    invariant every other in above[at..] { can_pass(rules, outcomes, is_removable, rule, other) }

    other = inquiry.above[at]
    if outcomes[other] == outcomes[rule] { continue }
    if inquiry.shared_piece(other, rule, at) is not none {
      prove every later in other + 1..rule {
        not lists(above, later) or lists(above[at + 1..], later)
      }

      return other + 1
    }

    prove every point: Point {
      if is_taken(rules, above[..at], point) { is_kept_from(rules, is_removable, other, point) }
    }
  }

  0
}

// A merge's members are `rules[start..end]`, in order.
type Span { start: Size, end: Size }

// They're in the order of their first members, and no rule is in two.
pub type Merges { rules: List<u32>, spans: List<Span> }

pub fn Merges.size(self) -> Size { @spans.size }

pub inline fn Merges.members(self, merge: Int) -> [u32] {
  @rules[@spans[merge].start..@spans[merge].end]
}

pub fn find(source: Table, is_removable: [Bool], highest_places: [u32]) -> Merges {
  var (rules, bounds) = staying_by_outcome(source, is_removable)
  found = parallel.map_parts(edit rules, bounds, (part, edit own) => {
    var joiner = Joiner.new(), solver = Solver.new(source), spans = List<Span>(), start: Size = 0
    while start < own.size {
      invariant solver.is_over(source)

      outcome = source.outcomes[own[start]]
      end = start + own[start..].partition_point(rule => source.outcomes[rule] == outcome)
      if end - start > 1 {
        join(source, own[start..end], highest_places, edit joiner, edit solver)
        group(edit own[start..end], joiner.joins, bounds[part] + start, edit spans)
      }

      start = end
    }

    spans
  })

  var spans = found.flatten()
  spans.sort_by_int(span => rules[span.start])
  Merges { rules, spans }
}

// Returns the rules that stay, sorted by outcome, and where to cut them into parts between
// outcomes.
fn staying_by_outcome(source: Table, is_removable: [Bool]) -> (List<u32>, List<Int>) {
  var next = List.filled(source.outcome_names.size(), u32(0))
  for rule, outcome in source.outcomes { next[outcome] += u32(not is_removable[rule]) }

  var bounds: List<Int> = [0], total: u32 = 0
  size = 1 << part_bits(source.outcomes.size)
  for edit count in next {
    if total - bounds[bounds.size - 1] >= size { bounds.push(total) }
    (count, total) = (total, total + count)
  }

  bounds.push(total)
  var rules = List.filled(total, u32(0))
  for rule, outcome in source.outcomes {
    if is_removable[rule] { continue }
    rules[next[outcome]] = u32(rule)
    next[outcome] += 1
  }

  (rules, bounds)
}

// Sets the joiner's `joins`, in which rules and places are given as positions in `rules`.
simd fn join(
  source: Table,
  rules: [u32],
  highest_places: [u32],
  edit joiner: Joiner,
  edit solver: Solver,
) {
  proved require solver.is_over(source)
  claim solver.is_over(source)

  joiner.parts.clear()
  for at, rule in rules {
    invariant joiner.parts.size == at and are_unjoined(joiner.parts, solver.sets())

    place = highest_places[rule]
    highest = if place <= rules[0] {
      0
    } else {
      rules[..at].partition_point(other => other < place)
    }

    joiner.parts.push(Part { shape: source.shapes[rule], first: u32(at), highest: u32(highest) })
  }

  joiner.join_all(edit solver.pools)
}

// Reorders the rules to bring each merge's together, and adds its span, counted from `offset`.
fn group(edit rules: [u32], joins: [joining.Join], offset: Size, edit spans: List<Span>) {
  if joins.is_empty() { return }
  var firsts = List.filled_by(rules.size, at => u32(at)), next = List.filled(rules.size, u32(0))
  for each in joins { firsts[each.lower] = each.upper }
  for at in 0..rules.size {
    firsts[at] = firsts[firsts[at]]
    next[firsts[at]] += 1
  }

  var total: u32 = 0
  for edit count in next {
    if count > 1 {
      spans.push(Span { start: offset + total, end: offset + total + count })
    }

    (count, total) = (total, total + count)
  }

  for at, rule in copy rules {
    rules[next[firsts[at]]] = rule
    next[firsts[at]] += 1
  }
}

// Returns the shape of the rule that replaces these.
pub simd fn merged_shape(source: Table, members: [u32], edit solver: Solver) -> Shape {
  var merged = source.shapes[members[0]], differences: u32 = 0
  for rule in members {
    differences |= merged.differences(source.shapes[rule])
    merged = merged.around_ranges(source.shapes[rule])
  }

  if (differences & shapes.zone_lanes) == 0 { return merged }
  for axis, edit pool in solver.pools {
    merged =
      merged.with_zones(axis, pool.union(members.map(rule => source.shapes[rule].zones(axis))))
  }

  merged
}
