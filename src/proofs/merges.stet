// The terms and lemmas of the proof that merges change no outcome.
part of merges

// The smallest box around these rules has the parcel. That box is the rule that replaces them.
pub spec fn hull_has(rules: [Parcels], members: [u32], point: Point) -> Bool {
  (every axis in 0..3 {
    (any rule in members {
      rule < rules.size and rules[rule].extent.along(axis).low <= point.ranks[axis]
    })
      and any rule in members {
        rule < rules.size and point.ranks[axis] <= rules[rule].extent.along(axis).high
      }
  })
    and every axis in 0..2 {
      any rule in members {
        rule < rules.size and rules[rule].zones(axis).has(point.zones[axis])
      }
    }
}

// The rules make up a box, have one outcome, stay, and can all stand where the first of them does.
spec fn is_merge(
  source: Table,
  is_removable: [Bool],
  highest_places: [u32],
  members: [u32],
) -> Bool {
  members.size > 0
    and are_staying(source, is_removable, members)
    and (every rule in members {
      rule == members[0]
        or (members[0] < rule and rule < highest_places.size and highest_places[rule] <= members[0])
    })
    and every point: Point {
      hull_has(source.rules(), members, point) == is_taken(source.rules(), members, point)
    }
}

// They have one outcome, too.
spec fn are_staying(source: Table, is_removable: [Bool], rules: [u32]) -> Bool {
  every rule in rules {
    rule < source.shapes.size
      and is_removable.get(rule) == false
      and source.outcomes.get(rule) == source.outcomes.get(rules[0])
  }
}

spec fn Merges.at(self, span: Span) -> [u32] {
  if span.start <= span.end <= @rules.size { @rules[span.start..span.end] } else { [] }
}

// Each merge's members.
pub spec fn Merges.all(self) -> List<List<u32>> { @spans.map(span => @at(span)) }

spec fn Merges.are_safe(self, source: Table, is_removable: [Bool], highest_places: [u32]) -> Bool {
  every span in @spans { is_merge(source, is_removable, highest_places, @at(span)) }
}

pub spec fn are_highest(source: Table, is_removable: [Bool], highest_places: [u32]) -> Bool {
  every rule, place in highest_places {
    is_removable.get(rule) == true
      or can_rise(source.rules(), source.outcomes, is_removable, rule, place)
  }
}

// The rule at this position matches the parcel, once some rules are deleted and some merges made.
spec fn matches_after(
  rules: [Parcels],
  deleted: [Bool],
  made: [List<u32>],
  rule: Int,
  point: Point,
) -> Bool {
  (any members in made {
    members.size > 0 and members[0] == rule and hull_has(rules, members, point)
  })
    or (matches(rules, rule, point)
      and deleted.get(rule) != true
      and not any members in made { lists(members, rule) })
}

// The outcome that the parcel then gets from the rules in `start..`.
pub spec fn outcome_after(
  source: Table,
  deleted: [Bool],
  made: [List<u32>],
  start: Int,
  point: Point,
) -> u32? {
  decreases source.shapes.size - start

  if not 0 <= start < source.shapes.size { return none }
  if matches_after(source.rules(), deleted, made, start, point) {
    return source.outcomes.get(start)
  }

  outcome_after(source, deleted, made, start + 1, point)
}

proof fn decided_after(
  source: Table,
  deleted: [Bool],
  made: [List<u32>],
  start: Int,
  last: Int,
  outcome: u32?,
  point: Point,
) {
  require 0 <= start <= last <= source.shapes.size
  require if last < source.shapes.size {
    matches_after(source.rules(), deleted, made, last, point)
  } else {
    outcome is none
  }

  require every rule in start..=last {
    if matches_after(source.rules(), deleted, made, rule, point) {
      source.outcomes.get(rule) == outcome and outcome is not none
    }
  }

  decreases last - start
  claim outcome_after(source, deleted, made, start, point) == outcome

  if start < last {
    decided_after(source, deleted, made, start + 1, last, outcome, point)
  }
}

// The first rule that stays and matches the parcel decides it. Nothing with another outcome can
// have passed that rule, and it's still there, or its merge is above it.
proof fn merging_is_safe(
  source: Table,
  is_removable: [Bool],
  highest_places: [u32],
  deleted: [Bool],
  made: [List<u32>],
  point: Point,
) {
  spec rules = source.rules()

  require are_backed_up(rules, source.outcomes, is_removable), is_among(deleted, is_removable)
  require are_highest(source, is_removable, highest_places)
  require every members in made { is_merge(source, is_removable, highest_places, members) }

  claim outcome_after(source, deleted, made, 0, point)
    == outcome_from(rules, source.outcomes, [], 0, point)

  if not is_matched(rules, rules.size, point) {
    decided_after(source, deleted, made, 0, rules.size, none, point)
    return
  }

  kept = keeper(rules, source.outcomes, is_removable, point)
  outcome = source.outcomes.get(kept)
  decided_by(rules, source.outcomes, [], 0, kept, point)
  prove not is_kept_from(rules, is_removable, kept, point)
  prove every members in made {
    every rule in members {
      if members[0] <= kept and matches(rules, rule, point) { source.outcomes.get(rule) == outcome }
    }
  }

  prove every rule in 0..=kept {
    if matches_after(rules, deleted, made, rule, point) { source.outcomes.get(rule) == outcome }
  }

  prove any last in 0..=kept { matches_after(rules, deleted, made, last, point) }
  prove every last in 0..=kept {
    if matches_after(rules, deleted, made, last, point) {
      outcome_after(source, deleted, made, 0, point) == outcome
    }
  } by {
    decided_after(source, deleted, made, 0, last, outcome, point)
  }
}

// Sorting by outcome

spec fn are_by_outcome(source: Table, is_removable: [Bool], rules: [u32]) -> Bool {
  (every rule in rules {
    rule < source.shapes.size and is_removable.get(rule) == false
  })
    and every later in 0..rules.size {
      every at in 0..later {
        (outcome, next) = (source.outcomes[rules[at]], source.outcomes[rules[later]])
        outcome < next or (outcome == next and rules[at] < rules[later])
      }
    }
}

// The removable rules' key is past every bucket.
spec fn outcome_keys(source: Table, is_removable: [Bool]) -> [Int] {
  range_list(0, source.shapes.size).map(rule => {
    if is_removable.get(rule) == false { Int(source.outcomes[rule]) } else { Int.max_value() }
  })
}

proof fn bucket_is_in_order(rules: [u32], keys: [Int], key: Int, count: Int) {
  require is_in_order(rules), 0 <= count <= rules.size == keys.size
  decreases count
  claim is_in_order(bucket(rules, keys, key, count))

  if count > 0 { bucket_is_in_order(rules, keys, key, count - 1) }
}

proof fn sorted_by_outcome(
  source: Table,
  is_removable: [Bool],
  rules: [u32],
  all: [u32],
  outcomes: Int,
) {
  spec keys = outcome_keys(source, is_removable)
  spec sorted = rules[..keys_below(keys, outcomes)]

  require 0 <= outcomes < Int.max_value(),
    has_buckets(rules, all, keys, outcomes),
    keys_below(keys, outcomes) <= rules.size
  require every at, rule in all { rule == at }
  decreases outcomes

  claim are_by_outcome(source, is_removable, sorted)
    and every rule in sorted { source.outcomes[rule] < outcomes }

  if outcomes == 0 { return }

  sorted_by_outcome(source, is_removable, rules, all, outcomes - 1)
  bucket_is_in_order(all, keys, outcomes - 1, all.size)
  own = bucket(all, keys, outcomes - 1, all.size)
  prove every rule in own {
    rule < source.shapes.size
      and is_removable.get(rule) == false
      and source.outcomes[rule] == outcomes - 1
  }
}

// Grouping

spec fn owners(joins: [Join], count: Int) -> [Int] {
  range_list(0, count).map(at => owner(joins, at))
}

// The rules that were joined into each part make a merge.
spec fn make_merges(
  source: Table,
  is_removable: [Bool],
  highest_places: [u32],
  rules: [u32],
  joins: [Join],
) -> Bool {
  are_joins(joins, rules.size) and every first in 0..rules.size {
    members = bucket(rules, owners(joins, rules.size), first, rules.size)
    members.is_empty() or is_merge(source, is_removable, highest_places, members)
  }
}

spec fn is_origin_of(
  origin: Origin,
  source: Table,
  highest_places: [u32],
  rules: [u32],
  at: Int,
) -> Bool {
  0 <= at < rules.size
    and rules[at] < min(source.shapes.size, highest_places.size)
    and origin.parcels == source.rules()[rules[at]]
    and every first in max(origin.highest, 0)..at { highest_places[rules[at]] <= rules[first] }
}

proof fn part_is_merge(
  source: Table,
  is_removable: [Bool],
  highest_places: [u32],
  rules: [u32],
  part: Part,
  origins: [Origin],
  joins: [Join],
  sets: Sets,
) {
  spec members = bucket(rules, owners(joins, rules.size), part.first, rules.size)

  require is_in_order(rules), are_staying(source, is_removable, rules), origins.size == rules.size
  require every at, origin in origins { is_origin_of(origin, source, highest_places, rules, at) }
  require are_joins(joins, rules.size),
    part.is_right(origins, joins, sets),
    owner(joins, part.first) == part.first

  claim is_merge(source, is_removable, highest_places, members)

  (table, box) = (source.rules(), part.shape.parcels(sets))
  owners_follow_joins(joins, rules.size)
  bucket_is_in_order(rules, owners(joins, rules.size), part.first, rules.size)
  prove every rule in members {
    any at in part.first..rules.size { rules[at] == rule and owner(joins, at) == part.first }
  }

  prove every at in 0..rules.size { owner(joins, at) != part.first or lists(members, rules[at]) }
  prove members.size > 0 and members[0] == rules[part.first]
  prove every point: Point { box.has(point) == is_taken(table, members, point) }
  prove every rule in members { box.contains(table[rule]) } by {
    prove table[rule].is_proper()
    columns_decide(box, table[rule])
  }

  prove every point: Point { hull_has(table, members, point) == box.has(point) }
}
