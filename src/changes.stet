// Finds the parcels that go from one rule of the old version to one of the new, or from or to none.
import ./joining { Joiner }
import ./pairs { Finder }
import ./shapes { Shape }
import ./stakes { Stakes }
import ./subtraction { Solver }
import ./tables { Table }
import ./versions { Version }

// The rules that win a parcel in the two versions. It's none where no rule matches.
pub data Winners { old_rule: Size?, new_rule: Size? }

// One thread's room to compare the versions in.
pub type Comparison {
  pub readonly stakes: read Stakes,
  pub readonly solver: Solver,
  finder: Finder,
  joiner: Joiner = Joiner.new(),
  near: List<u32> = [],
  holes: List<u32> = [],
}

pub fn Comparison.new(stakes: Stakes) -> Comparison {
  source = stakes.compared.source
  Comparison { stakes, finder: Finder.new(source, stakes.index), solver: Solver.new(source) }
}

// Sets `found` to the changes that may be reported under this rule, in order. An old rule has those
// of its own parcels, and a new rule has what it gains.
pub inline fn Comparison.find_suspects(edit self, rule: Size, edit found: List<Winners>) {
  found.clear()
  stake = @stakes.by_rule[rule] else return
  compared = @stakes.compared
  if rule >= compared.first_new {
    if stake.backstop == compared.first_new {
      found.push(Winners { old_rule: none, new_rule: rule })
    }

    return
  }

  end = min(Int(stake.backstop) + 1, compared.scope())
  @finder.overlapping(stake.hull, compared.first_new, end, edit @solver, edit @near)
  for heir in @near {
    if compared.source.outcomes[heir] != compared.source.outcomes[rule]
        and @stakes.by_rule[heir] is some(its)
        and rule <= its.backstop
        and stake.hull.reach().overlaps(its.hull) {
      found.push(Winners { old_rule: rule, new_rule: heir })
    }
  }

  if stake.backstop == compared.scope() { found.push(Winners { old_rule: rule, new_rule: none }) }
}

// Sets the solver's pieces to the parcels of the scope that have these winners.
pub simd fn Comparison.find_pieces(edit self, winners: Winners) {
  compared = @stakes.compared
  shapes = compared.source.shapes[..]
  scope = shapes[compared.scope()]
  was = shapes[winners.old_rule else compared.scope()]
  now = shapes[winners.new_rule else compared.scope()]

  around = around_both(compared.source, around_both(compared.source, was, now), scope)
  @holes.clear()
  @add_holes(around, compared.old_rules(), winners.old_rule)
  @add_holes(around, compared.new_rules(), winners.new_rule)

  @solver.pieces.clear()
  if not @solver.overlaps(was, now) { return }
  both = @solver.intersection(was, now)
  if not @solver.overlaps(both, scope) { return }
  @solver.find_remainder(@solver.intersection(both, scope), edit @holes)
  @joiner.tidy(edit @solver.pieces, edit @solver.pools)
}

// Adds the version's rules that could take parcels of the shape before the winner does. As in
// `cover`, those that win nothing are left out.
inline fn Comparison.add_holes(edit self, shape: Shape, version: Version, winner: Size?) {
  @finder.overlapping(shape, version.start, winner else version.end, edit @solver, edit @near)
  by_rule = @stakes.by_rule[..]
  @near.retain(rule => by_rule[rule] is not none)
  @holes.extend(@near)
}

// The index can only be asked about the table's own sets of zones, so this takes the smaller ones.
inline fn around_both(source: Table, a: Shape, b: Shape) -> Shape {
  a.within_ranges(b)
    .with_zones(0, smaller_set(source, 0, a, b))
    .with_zones(1, smaller_set(source, 1, a, b))
}

inline fn smaller_set(source: Table, axis: Int, a: Shape, b: Shape) -> i32 {
  sets = source.zones[axis].sets
  if sets.count(a.zones(axis)) <= sets.count(b.zones(axis)) { a.zones(axis) } else { b.zones(axis) }
}
