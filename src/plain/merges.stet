// Finds groups of rules with one outcome that a single rule can replace.
//
// The new rule matches just what its members did, and stands where the first of them stood. So in
// effect the others move up, which is safe unless one passes a rule that takes some of its parcels
// to another outcome. That's judged as if the removable rules were gone, so it holds either way.
import parallel
import ./coverage { Coverage }
import ./joining { Part }
import ./regions { Region }

// The members are in order, and no rule is in two merges.
pub data Merge { members: List<Size>, region: Region }

// A group stands at `first`, and could stand as high as `highest`.
type Group { members: List<Size>, first: Size, highest: Size }

fn Group.may_join(self, other: Group) -> Bool {
  max(@highest, other.highest) <= min(@first, other.first)
}

fn Group.join(edit self, take other: Group) {
  @first = min(@first, other.first)
  @highest = max(@highest, other.highest)
  @members.append(take other.members)
}

pub fn find(coverage: Coverage, is_removable: [Bool]) -> List<Merge> {
  var merges = List<Merge>()
  for _, parts in take single_rules(coverage, is_removable) {
    joined = joining.join_all(parts, (a, b) => a.may_join(b), (edit a, take b) => a.join(b))
    for part in joined {
      if part.tag.members.size == 1 { continue }
      merges.push(Merge { members: part.tag.members.sorted(), region: part.region })
    }
  }

  merges.sort_by_int(merge => merge.members[0])
  merges
}

// A group for each rule that stays, by outcome.
fn single_rules(coverage: Coverage, is_removable: [Bool]) -> Map<Size, List<Part<Group>>> {
  places = parallel.filled_by(coverage.regions.size, rule => if is_removable[rule] {
    none
  } else {
    some(highest_place(coverage, rule, is_removable))
  })

  var by_outcome = Map<Size, List<Part<Group>>>()
  for rule, place in places {
    highest = place else continue
    tag = Group { members: [rule], first: rule, highest }
    by_outcome.get_or_insert(coverage.outcomes[rule], [])
      .push(Part { region: coverage.regions[rule], tag })
  }

  by_outcome
}

// The highest position that the rule can move up to without changing an outcome.
fn highest_place(coverage: Coverage, rule: Size, is_removable: [Bool]) -> Size {
  var above = coverage.live_above(rule).map(other => other.rule)
  above.retain(other => not is_removable[other])
  for at, other in reverse above {
    if coverage.outcomes[other] == coverage.outcomes[rule] { continue }
    if coverage.shared_piece(other, rule, above[..at]) is not none { return other + 1 }
  }

  0
}
