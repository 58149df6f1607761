// The terms and lemmas of the proof that removals change no outcome.
part of removals

// Every rule from this one up to `end` that matches the parcel has this one's outcome.
pub spec fn agree(rules: [Parcels], outcomes: [u32], rule: Int, end: Int, point: Point) -> Bool {
  every other in rule..end {
    if matches(rules, other, point) { outcomes.get(other) == outcomes.get(rule) }
  }
}

pub spec fn falls_to(
  rules: [Parcels],
  outcomes: [u32],
  is_removable: [Bool],
  rule: Int,
  backup: Int,
  point: Point,
) -> Bool {
  rule < backup
    and matches(rules, backup, point)
    and is_removable.get(backup) == false
    and agree(rules, outcomes, rule, backup + 1, point)
}

pub spec fn falls_back(
  rules: [Parcels],
  outcomes: [u32],
  is_removable: [Bool],
  rule: Int,
  point: Point,
) -> Bool {
  any backup in 0..rules.size { falls_to(rules, outcomes, is_removable, rule, backup, point) }
}

spec fn has_backup(rules: [Parcels], outcomes: [u32], is_removable: [Bool], rule: Int) -> Bool {
  every point: Point {
    if wins(rules, rule, point) { falls_back(rules, outcomes, is_removable, rule, point) }
  }
}

pub spec fn are_backed_up(rules: [Parcels], outcomes: [u32], is_removable: [Bool]) -> Bool {
  is_removable.size == rules.size and every rule, can_go in is_removable {
    if can_go { has_backup(rules, outcomes, is_removable, rule) }
  }
}

// No rule above it relies on it, since the rules are taken from the bottom up.
proof fn one_more_can_go(rules: [Parcels], outcomes: [u32], is_removable: [Bool], rule: Int) {
  require are_backed_up(rules, outcomes, is_removable),
    0 <= rule < rules.size,
    has_backup(rules, outcomes, is_removable, rule)
  require every other in 0..rule {
    if is_removable[other] {
      every point: Point { not wins(rules, other, point) }
    }
  }

  claim are_backed_up(rules, outcomes, is_removable.with_item_at(rule, true))

  prove every other in rule..rules.size {
    every point: Point {
      if falls_back(rules, outcomes, is_removable, other, point) {
        falls_back(rules, outcomes, is_removable.with_item_at(rule, true), other, point)
      }
    }
  }
}

// If the rules in `start..=last` that match the parcel agree, and the last is there, they decide.
pub proof fn decided_by(
  rules: [Parcels],
  outcomes: [u32],
  deleted: [Bool],
  start: Int,
  last: Int,
  point: Point,
) {
  require 0 <= start <= last, matches(rules, last, point), deleted.get(last) != true
  require every other in start..last {
    if matches(rules, other, point) { outcomes.get(other) == outcomes.get(last) }
  }

  decreases last - start
  claim outcome_from(rules, outcomes, deleted, start, point) == outcomes.get(last)

  if start < last { decided_by(rules, outcomes, deleted, start + 1, last, point) }
}

proof fn undecided(rules: [Parcels], outcomes: [u32], deleted: [Bool], start: Int, point: Point) {
  require 0 <= start, not is_matched(rules, rules.size, point)
  decreases rules.size - start
  claim outcome_from(rules, outcomes, deleted, start, point) is none

  if start < rules.size { undecided(rules, outcomes, deleted, start + 1, point) }
}

// A rule that stays and matches the parcel, with no other outcome above it.
pub spec fn keeper(rules: [Parcels], outcomes: [u32], is_removable: [Bool], point: Point) -> Int {
  claim if are_backed_up(rules, outcomes, is_removable) and is_matched(rules, rules.size, point) {
    matches(rules, result, point) and not is_removable[result] and every other in 0..result {
      if matches(rules, other, point) {
        is_removable[other] and outcomes.get(other) == outcomes.get(result)
      }
    }
  } by {
    winner = winner_among(rules, rules.size, point)
    prove not is_removable[winner] or falls_back(rules, outcomes, is_removable, winner, point)
  }

  first_staying(rules, is_removable, 0, point)
}

spec fn first_staying(rules: [Parcels], is_removable: [Bool], start: Int, point: Point) -> Int {
  decreases rules.size - start
  claim result >= start
    and (result >= rules.size
      or (matches(rules, result, point) and is_removable.get(result) == false))
  claim every other in start..result {
    not matches(rules, other, point) or is_removable.get(other) != false
  }

  if start >= rules.size or (matches(rules, start, point) and is_removable.get(start) == false) {
    return start
  }

  first_staying(rules, is_removable, start + 1, point)
}

proof fn deleting_is_safe(
  rules: [Parcels],
  outcomes: [u32],
  is_removable: [Bool],
  deleted: [Bool],
  point: Point,
) {
  require are_backed_up(rules, outcomes, is_removable)
  claim if is_among(deleted, is_removable) {
    outcome_from(rules, outcomes, deleted, 0, point) == outcome_from(rules, outcomes, [], 0, point)
  }

  // Either no rule matches the parcel, or its keeper's outcome decides it in both tables.
  if not is_matched(rules, rules.size, point) {
    undecided(rules, outcomes, deleted, 0, point)
    undecided(rules, outcomes, [], 0, point)
  } else if is_among(deleted, is_removable) {
    decided_by(rules, outcomes, deleted, 0, keeper(rules, outcomes, is_removable, point), point)
    decided_by(rules, outcomes, [], 0, keeper(rules, outcomes, is_removable, point), point)
  }
}
