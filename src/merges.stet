// Finds groups of rules with one outcome that a single rule can replace.
//
// The new rule matches just what its members did, and stands where the first of them stood. So in
// effect the others move up, which is safe unless one passes a rule that takes some of its parcels
// to another outcome. That's judged as if the removable rules were gone, so it holds either way.
part proofs/merges

import parallel
import ./batches { part_bits }
import ./buckets {
  all_dealt, are_dealt, bucket, buckets_adjoin, deal_one, has_buckets, keys_at, keys_below,
}
import ./coverage { Inquiry }
import ./first_match {
  are_live_above, can_pass, can_rise, is_among, is_kept_from, is_matched, matches, outcome_from,
}
import ./joining {
  Join, Joiner, Origin, Part, are_joins, are_unjoined, each_has_a_part, owner, owners_follow_joins,
}
import ./parcels { Parcels, Point, Sets, columns_decide, is_in_order, is_taken, lists }
import ./removals { are_backed_up, decided_by, keeper }
import ./shapes { Shape }
import ./subtraction { Solver }
import ./tables { Table }

// Returns the highest position that the rule can move up to without changing an outcome. It starts
// with the live rules above it in `inquiry.above`.
pub fn highest_place(edit inquiry: Inquiry, rule: Size, is_removable: [Bool]) -> Size {
  spec rules = (old inquiry.source).rules()
  proved require are_live_above(inquiry.above, rules, inquiry.coverage.is_dead, rule)
  proved require is_among(inquiry.coverage.is_dead, is_removable), is_removable.size == rules.size
  claim can_rise(rules, inquiry.source.outcomes, is_removable, rule, result)

  outcomes = inquiry.source.outcomes[..]
  inquiry.above.retain(other => not is_removable[other])
  spec above = inquiry.above
  prove are_live_above(above, rules, is_removable, rule)
  for at in reverse 0..inquiry.above.size {
    invariant every other in above[at..] { can_pass(rules, outcomes, is_removable, rule, other) }

    other = inquiry.above[at]
    if outcomes[other] == outcomes[rule] { continue }
    if inquiry.shared_piece(other, rule, at) is not none { return other + 1 }

    prove every point: Point {
      if is_taken(rules, above[..at], point) { is_kept_from(rules, is_removable, other, point) }
    }
  }

  0
}

// A merge's members are `rules[start..end]`, in order.
type Span { start: Size, end: Size }

// They're in the order of their first members, and no rule is in two.
pub type Merges { rules: List<u32> = [], spans: List<Span> = [] }
  claim every span in @spans { span.start <= span.end <= @rules.size }

pub fn Merges.size(self) -> Size { @spans.size }

pub inline fn Merges.members(self, merge: Int) -> [u32] {
  claim @all().get(merge) == result

  @rules[@spans[merge].start..@spans[merge].end]
}

pub fn find(source: Table, is_removable: [Bool], highest_places: [u32]) -> Merges {
  spec rules = source.rules()

  // Making any selection of them, and deleting any of the removable rules, changes no outcome.
  claim every made: List<List<u32>> {
    every deleted: List<Bool> {
      every point: Point {
        if are_backed_up(rules, source.outcomes, is_removable)
            and are_highest(source, is_removable, highest_places)
            and is_among(deleted, is_removable)
            and (every members in made { result.all().has(members) }) {
          outcome_after(source, deleted, made, 0, point)
            == outcome_from(rules, source.outcomes, [], 0, point)
        }
      }
    }
  } by {
    prove result.are_safe(source, is_removable, highest_places)
    merging_is_safe(source, is_removable, highest_places, deleted, made, point)
  }

  (staying, bounds) = staying_by_outcome(source, is_removable)
  parts = parallel.filled_by(
    bounds.size - 1,
    part => Merges.among(
      source,
      is_removable,
      highest_places,
      staying[bounds[part]..bounds[part + 1]],
    ),
  )

  var found = Merges {}
  for part in parts {
    invariant found.are_safe(source, is_removable, highest_places)

    found.extend(part)
  }

  found.spans.sort_by_int(span => found.rules[span.start])
  found
}

fn Merges.extend(edit self, more: Merges) {
  claim every span in @spans {
    (any own in old @spans { @at(span) == (old self).at(own) })
      or any other in more.spans { @at(span) == more.at(other) }
  }

  offset = @rules.size
  @rules.extend(more.rules)
  @spans.extend(more.spans.map(span => Span { start: offset + span.start, end: offset + span.end }))
}

// Returns the merges among some rules, which have all of those with their outcomes.
fn Merges.among(
  source: Table,
  is_removable: [Bool],
  highest_places: [u32],
  rules: [u32],
) -> Merges {
  proved require are_by_outcome(source, is_removable, rules)
  claim result.are_safe(source, is_removable, highest_places)

  var joiner = Joiner.new(), solver = Solver.new(source), found = Merges {}, start: Size = 0
  while start < rules.size {
    outcome = source.outcomes[rules[start]]
    end = start + rules[start..].partition_point(rule => source.outcomes[rule] == outcome)
    if end - start > 1 {
      join(
        source,
        proof_only(is_removable),
        rules[start..end],
        highest_places,
        edit joiner,
        edit solver,
      )
      found.add_groups(rules[start..end], joiner.joins)
    }

    start = end
  }

  found
}

// Returns the rules that stay, sorted by outcome, and where to cut them into parts between
// outcomes.
fn staying_by_outcome(source: Table, is_removable: [Bool]) -> (List<u32>, List<Int>) {
  claim are_by_outcome(source, is_removable, result.0)

  spec keys = outcome_keys(source, is_removable)
  var next = List.filled(source.outcome_names.size(), u32(0))
  for rule, outcome in source.outcomes {
    invariant every key, count in next { count == keys_at(keys[..rule], key) }

    next[outcome] += u32(not is_removable[rule])
  }

  var bounds: List<Int> = [0], total: u32 = 0
  size = 1 << part_bits(source.outcomes.size)
  for key, edit count in next {
    invariant total == keys_below(keys, key)
    invariant every k in 0..next.size {
      next[k] == if k < key { keys_below(keys, k) } else { keys_at(keys, k) }
    }

    if total - bounds[bounds.size - 1] >= size { bounds.push(total) }
    (count, total) = (total, total + count)
  }

  bounds.push(total)
  var rules = List.filled(total, u32(0))
  spec all = range_list(0, keys.size).map(rule => u32.wrap(rule))
  for rule, outcome in source.outcomes {
    invariant are_dealt(rules, next, all, keys, rule)

    proof deal_one(rules, next, all, keys, rule)
    position = u32(rule)
    if is_removable[rule] { continue }
    rules[next[outcome]] = position
    next[outcome] += 1
  }

  proof all_dealt(rules, next, all, keys)
  proof sorted_by_outcome(source, is_removable, rules, all, next.size)
  (rules, bounds)
}

// Sets the joiner's `joins`, in which rules and places are given as positions in `rules`.
simd fn join(
  source: Table,
  is_removable: ProofOnly<List<Bool>>,
  rules: [u32],
  highest_places: [u32],
  edit joiner: Joiner,
  edit solver: Solver,
) {
  proved require solver.is_over(source),
    is_in_order(rules),
    are_staying(source, is_removable, rules)
  claim solver.is_over(source)
    and make_merges(source, is_removable, highest_places, rules, joiner.joins)

  joiner.parts.clear()
  for at, rule in rules {
    invariant joiner.parts.size == at and are_unjoined(joiner.parts, solver.sets())
    invariant every k, part in joiner.parts {
      is_origin_of(
        Origin { parcels: part.shape.parcels(solver.sets()), highest: part.highest },
        source,
        highest_places,
        rules,
        k,
      )
    }

    place = highest_places[rule]
    highest = if place <= rules[0] {
      0
    } else {
      rules[..at].partition_point(other => other < place)
    }

    prove every first in highest..at { place <= rules[first] }
    joiner.parts.push(Part { shape: source.shapes[rule], first: u32(at), highest: u32(highest) })
  }

  joiner.join_all(edit solver.pools)
  proof each_has_a_part(joiner.parts, joiner.origins, joiner.joins, solver.sets())
  prove every part in joiner.parts {
    is_merge(
      source,
      is_removable,
      highest_places,
      bucket(rules, owners(joiner.joins, rules.size), part.first, rules.size),
    )
  } by {
    prove joining.with_first(joiner.parts, part.first) > 0
    part_is_merge(
      source,
      is_removable,
      highest_places,
      rules,
      part,
      joiner.origins,
      joiner.joins,
      solver.sets(),
    )
  }
}

// Adds a merge for each set of rules that the joins bring together.
fn Merges.add_groups(edit self, rules: [u32], joins: [Join]) {
  spec keys = owners(joins, rules.size)
  proved require are_joins(joins, rules.size)
  claim every span in @spans {
    (any own in old @spans { @at(span) == (old self).at(own) })
      or (span.start < span.end
        and any first in 0..rules.size { @at(span) == bucket(rules, keys, first, rules.size) })
  }

  if joins.is_empty() { return }
  firsts = firsts_of(joins, rules.size)
  var next = List.filled(rules.size, u32(0))
  for at, first in firsts {
    invariant every key, count in next { count == keys_at(keys[..at], key) }

    next[first] += 1
  }

  proof buckets_adjoin(keys)
  prove keys[..keys.size] == keys and keys_below(keys, 0) == 0
  offset = @rules.size
  @rules.grow_by(rules.size, 0)
  var total: u32 = 0
  for key, edit count in next {
    invariant total == keys_below(keys, key)
    invariant every k in 0..next.size {
      next[k] == if k < key { keys_below(keys, k) } else { keys_at(keys, k) }
    }

    invariant every span in @spans {
      (old @spans).has(span)
        or (span.start < span.end and any first in 0..key {
          span.start == offset + keys_below(keys, first)
            and span.end == offset + keys_below(keys, first + 1)
        })
    }

    if count > 1 {
      @spans.push(Span { start: offset + total, end: offset + total + count })
    }

    (count, total) = (total, total + count)
  }

  edit grouped = @rules[offset..]
  for at, rule in rules {
    invariant are_dealt(grouped, next, rules, keys, at)

    proof deal_one(grouped, next, rules, keys, at)
    grouped[next[firsts[at]]] = rule
    next[firsts[at]] += 1
  }

  proof all_dealt(grouped, next, rules, keys)
  prove @rules[..offset] == old @rules
  prove every first in 0..rules.size {
    @rules[offset + keys_below(keys, first)..offset + keys_below(keys, first + 1)]
      == bucket(rules, keys, first, rules.size)
  }
}

// Returns, for each position, the first one that it has been joined to.
fn firsts_of(joins: [Join], count: Size) -> List<u32> {
  proved require are_joins(joins, count)
  claim result.size == count
    and every at, first in result { first == owner(joins, at) and first <= at }

  proof owners_follow_joins(joins, count)
  var firsts = List.filled_by(count, at => u32(at))
  for done, each in joins {
    invariant every at, first in firsts { first <= at and owner(joins, first) == owner(joins, at) }
    invariant every k in 0..done { firsts[joins[k].lower] < joins[k].lower }

    firsts[each.lower] = each.upper
  }

  spec uppers = firsts
  for at in 0..count {
    invariant every k, first in firsts {
      first == if k < at { owner(joins, k) } else { Int(uppers[k]) }
    }

    firsts[at] = firsts[firsts[at]]
  }

  firsts
}

// Returns the shape of the rule that replaces these.
pub simd fn merged_shape(source: Table, members: [u32], edit solver: Solver) -> Shape {
  spec rules = source.rules()
  proved require solver.is_over(source)
  claim solver.is_over(source)
  claim every point: Point {
    result.parcels(solver.sets()).has(point) == hull_has(rules, members, point)
  }

  var merged = source.shapes[members[0]], differences: u32 = 0
  spec first = merged
  for at, rule in members {
    invariant merged.has_zones_of(first) and every done in members[..at] {
      done < rules.size
        and merged.extent().contains(rules[done].extent)
        and ((differences & shapes.zone_lanes) != 0 or source.shapes[done].has_zones_of(first))
    }

    invariant every lane in 0..6 {
      any done in members {
        done < rules.size and source.shapes[done].lanes[lane] == merged.lanes[lane]
      }
    }

    differences |= merged.differences(source.shapes[rule])
    merged = merged.around_ranges(source.shapes[rule])
  }

  if (differences & shapes.zone_lanes) == 0 { return merged }
  from = solver.pools[0].union(members.map(rule => source.shapes[rule].zones(0)))
  to = solver.pools[1].union(members.map(rule => source.shapes[rule].zones(1)))
  merged.with_zones(0, from).with_zones(1, to)
}
