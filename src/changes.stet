// Finds the parcels that go from one rule of the old version to one of the new, or from or to none.
import ./first_match { matches }
import ./joining { Joiner }
import ./pairs { Finder, around_both }
import ./parcels { Point, holders, is_taken }
import ./shapes { Shape, are_proper }
import ./stakes { Stakes, is_stake_of }
import ./subtraction { Solver }
import ./tables { Table }
import ./versions { Version, Versions }

// The rules that win a parcel in the two versions. It's none where no rule matches.
pub data Winners { old_rule: Size?, new_rule: Size? }

// Each is a rule of its own version.
pub spec fn Winners.are_in(self, compared: Versions) -> Bool {
  (@old_rule is none or (@old_rule is some(rule) and rule < compared.first_new))
    and (@new_rule is none
      or (@new_rule is some(rule) and compared.first_new <= rule < compared.new_rules().end))
}

// The parcel is asked about, and goes just where these say.
pub spec fn Winners.get(self, compared: Versions, point: Point) -> Bool {
  compared.is_asked(point)
    and compared.winner(compared.old_rules(), point) == (@old_rule else compared.old_rules().end)
    and compared.winner(compared.new_rules(), point) == (@new_rule else compared.new_rules().end)
}

spec fn outcome_in(compared: Versions, version: Version, point: Point) -> u32? {
  rule = compared.winner(version, point)
  if rule < version.end { compared.source.outcomes.get(rule) } else { none }
}

// The parcel is asked about, and has two outcomes, or has one in just one version.
pub spec fn differs(compared: Versions, point: Point) -> Bool {
  compared.is_asked(point)
    and outcome_in(compared, compared.old_rules(), point)
      != outcome_in(compared, compared.new_rules(), point)
}

// A parcel's change is reported under its old rule, or its new one if it had none.
pub spec fn reported_under(compared: Versions, point: Point) -> Int {
  rule = compared.winner(compared.old_rules(), point)
  if rule < compared.first_new { rule } else { compared.winner(compared.new_rules(), point) }
}

// How many of these are the parcel's winners.
pub spec fn getters(listed: [Winners], compared: Versions, point: Point) -> Int {
  listed.count(winners => winners.get(compared, point))
}

// One thread's room to compare the versions in.
pub type Comparison {
  pub readonly stakes: read Stakes,
  pub readonly solver: Solver,
  finder: Finder,
  joiner: Joiner = Joiner.new(),
  near: List<u32> = [],
  holes: List<u32> = [],
}
  claim @solver.is_over(@stakes.compared.source)
    and identical(@finder.source, @stakes.compared.source)

pub fn Comparison.new(stakes: Stakes) -> Comparison {
  claim identical(result.stakes, stakes)

  source = stakes.compared.source
  Comparison { stakes, finder: Finder.new(source, stakes.index), solver: Solver.new(source) }
}

// Sets `found` to the changes that may be reported under this rule, in order. An old rule has those
// of its own parcels, and a new rule has what it gains.
pub inline fn Comparison.find_suspects(edit self, rule: Size, edit found: List<Winners>) {
  claim every winners in found { winners.are_in(@stakes.compared) }
  claim every point: Point {
    getters(found, @stakes.compared, point)
      == Int(differs(@stakes.compared, point) and reported_under(@stakes.compared, point) == rule)
  }

  found.clear()
  stake = @stakes.by_rule[rule] else return
  compared = @stakes.compared
  if rule >= compared.first_new {
    if stake.backstop == compared.old_rules().end {
      found.push(Winners { old_rule: none, new_rule: rule })
    }

    return
  }

  end = min(Int(stake.backstop) + 1, compared.new_rules().end)
  @finder.overlapping(stake.hull, compared.first_new, end, edit @solver, edit @near)
  for at, heir in @near {
    invariant every winners in found { winners.are_in(compared) }
    invariant every point: Point {
      getters(found, compared, point) == Int(
        differs(compared, point)
          and compared.wins(rule, point)
          and compared.winner(compared.new_rules(), point)
            < (@near.get(at) else compared.new_rules().end)
      )
    }

    if compared.source.outcomes[heir] != compared.source.outcomes[rule]
        and @stakes.by_rule[heir] is some(its)
        and rule <= its.backstop
        and stake.hull.reach().overlaps(its.hull) {
      found.push(Winners { old_rule: rule, new_rule: heir })
    }
  }

  if stake.backstop == compared.new_rules().end {
    found.push(Winners { old_rule: rule, new_rule: none })
  }
}

// Sets the solver's pieces to the parcels of the scope that have these winners.
pub simd fn Comparison.find_pieces(edit self, winners: Winners) {
  proved require winners.are_in(@stakes.compared)
  claim are_proper(@solver.pieces, @solver.sets())
  claim every point: Point {
    holders(@solver.found(), point) == Int(winners.get(@stakes.compared, point))
  }

  compared = @stakes.compared
  shapes = compared.source.shapes[..]
  scope = compared.scope
  was = if winners.old_rule is some(rule) { shapes[rule] } else { scope }
  now = if winners.new_rule is some(rule) { shapes[rule] } else { scope }

  around = around_both(compared.source, around_both(compared.source, was, now), scope)
  @holes.clear()
  @add_holes(around, compared.old_rules(), winners.old_rule)
  @add_holes(around, compared.new_rules(), winners.new_rule)

  @solver.pieces.clear()
  if not @solver.overlaps(was, now) { return }
  both = @solver.intersection(was, now)
  if not @solver.overlaps(both, scope) { return }
  @solver.find_remainder(@solver.intersection(both, scope), edit @holes)
  @joiner.tidy(edit @solver.pieces, edit @solver.pools)
}

// Adds the version's rules that could take parcels of the shape before the winner does. As in
// `cover`, those that win nothing are left out.
inline fn Comparison.add_holes(edit self, shape: Shape, version: Version, winner: Size?) {
  spec compared = (old @stakes).compared
  spec rules = compared.source.rules()
  spec limit = winner else version.end
  proved require shape.is_known(compared.source.sets()), version.start <= limit <= version.end
  proved require version == compared.old_rules() or version == compared.new_rules()
  proved require every hole in @holes { hole < rules.size }
  claim every hole in @holes { hole < rules.size }
  claim every point: Point {
    if compared.is_asked(point) and shape.parcels(compared.source.sets()).has(point) {
      is_taken(rules, @holes, point)
        == (is_taken(rules, old @holes, point) or compared.winner(version, point) < limit)
    }
  }

  @finder.overlapping(shape, version.start, winner else version.end, edit @solver, edit @near)
  by_rule = @stakes.by_rule[..]
  @near.retain(rule => by_rule[rule] is not none)
  @holes.extend(@near)
}
