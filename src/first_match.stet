// What a numbered table means, for proofs: the first rule that matches a parcel wins it.
import ./parcels { Parcels, Point, are_overlapping, is_in_order, is_taken, lists }

pub spec fn matches(rules: [Parcels], rule: Int, point: Point) -> Bool {
  0 <= rule < rules.size and rules[rule].has(point)
}

// One of the first `count` rules matches the parcel.
pub spec fn is_matched(rules: [Parcels], count: Int, point: Point) -> Bool {
  any rule in 0..count { matches(rules, rule, point) }
}

pub spec fn wins(rules: [Parcels], rule: Int, point: Point) -> Bool {
  matches(rules, rule, point) and not is_matched(rules, rule, point)
}

pub spec fn wins_nothing(rules: [Parcels], rule: Int) -> Bool {
  every point: Point { not wins(rules, rule, point) }
}

pub spec fn are_dead(is_dead: [Bool], rules: [Parcels]) -> Bool {
  is_dead.size == rules.size
    and every rule in 0..rules.size { is_dead[rule] == wins_nothing(rules, rule) }
}

// The winner among the first `count` rules, or `count` if there's none.
pub spec fn winner_among(rules: [Parcels], count: Int, point: Point) -> Int {
  decreases count
  claim if is_matched(rules, count, point) {
    result < count and wins(rules, result, point)
  } else {
    result == count
  }

  if count > 0 and is_matched(rules, count - 1, point) {
    return winner_among(rules, count - 1, point)
  }

  if matches(rules, count - 1, point) { count - 1 } else { count }
}

// Of all the rules above one, only those that overlap it can take its parcels.
pub proof fn overlaps_are_enough(above: [u32], rules: [Parcels], rule: Int) {
  require 0 <= rule < rules.size, are_overlapping(above, rules, rules[rule], 0, rule)
  claim every point: Point {
    if rules[rule].has(point) {
      is_taken(rules, above, point) == is_matched(rules, rule, point)
    }
  }
}

// `found` has just the live rules above this one that overlap it, in order.
pub spec fn are_live_above(found: [u32], rules: [Parcels], is_dead: [Bool], rule: Int) -> Bool {
  0 <= rule < rules.size
    and is_dead.size == rules.size
    and is_in_order(found)
    and (every other in found {
      other < rule and not is_dead[other] and rules[other].overlaps(rules[rule])
    })
    and every other in 0..rule {
      is_dead[other] or not rules[other].overlaps(rules[rule]) or lists(found, other)
    }
}

// Nor can a dead rule take any. So the first `count` of them take what any rule above the next
// does.
pub proof fn live_are_enough(
  above: [u32],
  rules: [Parcels],
  is_dead: [Bool],
  rule: Int,
  count: Int,
) {
  spec limit = if count < above.size { Int(above[count]) } else { rule }

  require are_dead(is_dead, rules),
    are_live_above(above, rules, is_dead, rule),
    0 <= count <= above.size

  claim every point: Point {
    if rules[rule].has(point) {
      is_taken(rules, above[..count], point) == is_matched(rules, limit, point)
    }
  }

  prove every point: Point {
    if rules[rule].has(point) and is_matched(rules, limit, point) {
      winner = winner_among(rules, limit, point)
      not is_dead[winner] and rules[winner].overlaps(rules[rule]) and lists(above[..count], winner)
    }
  }
}

// The outcome that a parcel gets from the rules in `start..`, leaving out those that are deleted.
pub spec fn outcome_from(
  rules: [Parcels],
  outcomes: [u32],
  deleted: [Bool],
  start: Int,
  point: Point,
) -> u32? {
  decreases rules.size - start

  if not 0 <= start < rules.size { return none }
  if rules[start].has(point) and deleted.get(start) != true { return outcomes.get(start) }
  outcome_from(rules, outcomes, deleted, start + 1, point)
}

pub spec fn is_among(chosen: [Bool], allowed: [Bool]) -> Bool {
  every rule, is_chosen in chosen { not is_chosen or allowed.get(rule) == true }
}

// The parcel goes to the winner, though the loser matches it too.
pub spec fn shows_loss(rules: [Parcels], winner: Int, loser: Int, point: Point) -> Bool {
  wins(rules, winner, point) and matches(rules, loser, point)
}

pub spec fn takes_from(rules: [Parcels], winner: Int, loser: Int) -> Bool {
  any point: Point { shows_loss(rules, winner, loser, point) }
}

// A rule that stays is above this one and matches the parcel.
pub spec fn is_kept_from(rules: [Parcels], is_removable: [Bool], rule: Int, point: Point) -> Bool {
  any other in 0..rule {
    matches(rules, other, point) and is_removable.get(other) == false
  }
}

// Without the removable rules, the other one gives none of this rule's parcels another outcome.
pub spec fn can_pass(
  rules: [Parcels],
  outcomes: [u32],
  is_removable: [Bool],
  rule: Int,
  other: Int,
) -> Bool {
  every point: Point {
    if matches(rules, rule, point)
        and matches(rules, other, point)
        and is_removable.get(other) == false {
      outcomes.get(other) == outcomes.get(rule) or is_kept_from(rules, is_removable, other, point)
    }
  }
}

pub spec fn can_rise(
  rules: [Parcels],
  outcomes: [u32],
  is_removable: [Bool],
  rule: Int,
  place: Int,
) -> Bool {
  every other in place..rule { can_pass(rules, outcomes, is_removable, rule, other) }
}
