// A first look at every rule of two versions, which notes roughly what each wins in its own. That
// rules out nearly every pair of an old rule and a new one, without subtracting anything for it.
import ./batches { Weigher, survey_in_parts }
import ./pairs { Finder, Index, hull_of }
import ./parcels { Point, holders, is_taken }
import ./shapes { Shape }
import ./subtraction { Solver }
import ./versions { Version, Versions }

// `hull` has the rule's zones, and is around all that it wins of the scope. `backstop` is the first
// rule of the other version that's around the hull, or else that version's end. None of those
// parcels gets past it there.
pub data Stake { hull: Shape, backstop: u32 }

pub spec fn is_stake_of(found: Stake?, compared: Versions, rule: Size) -> Bool {
  other = compared.other_version(rule)
  match found {
    none => every point: Point { not compared.wins(rule, point) }
    some(stake) => is_hull_of(stake.hull, compared, rule)
      and stake.backstop <= other.end
      and every point: Point {
        if compared.wins(rule, point) { compared.winner(other, point) <= stake.backstop }
      }
  }
}

pub spec fn is_hull_of(hull: Shape, compared: Versions, rule: Size) -> Bool {
  sets = compared.source.sets()
  hull.is_known(sets) and every point: Point {
    if compared.wins(rule, point) { hull.parcels(sets).has(point) }
  }
}

pub type Stakes {
  pub readonly compared: read Versions,
  pub readonly index: Index,
  pub readonly by_rule: List<Stake?>,     // It's none if the rule wins nothing of the scope.
  pub readonly batch_starts: List<Size>,  // The last is the number of rules in both versions.
}
  claim @index.is_of(@compared.source) and @by_rule.size == @compared.rule_count()
  claim every rule, stake in @by_rule { is_stake_of(stake, @compared, rule) }

pub fn Stakes.of(compared: Versions) -> Stakes {
  claim identical(result.compared, compared)

  index = Index.of(compared.source)
  var by_rule = List<Stake?>.filled(compared.rule_count(), none)
  (_, batch_starts) = survey_in_parts(edit by_rule, (first, edit own, edit weigher) => {
    survey(compared, index, first, edit own, edit weigher)
  })

  Stakes { compared, index, by_rule, batch_starts }
}

// Sets the stakes of the rules from `first` on.
simd fn survey(
  compared: Versions,
  index: Index,
  first: Size,
  edit stakes: [Stake?],
  edit weigher: Weigher,
) {
  proved require index.is_of(compared.source), first + stakes.size <= compared.rule_count()
  claim every at, stake in stakes { is_stake_of(stake, compared, first + at) }

  var surveyor = Surveyor.new(compared, index)
  for at in 0..stakes.size {
    var weight = 1
    stakes[at] = surveyor.stake(first + at, edit weight)
    weigher.add(weight)
  }
}

// One thread's room to work in.
type Surveyor { compared: read Versions, finder: Finder, solver: Solver, near: List<u32> = [] }
  claim @solver.is_over(@compared.source) and identical(@finder.source, @compared.source)

fn Surveyor.new(compared: Versions, index: Index) -> Surveyor {
  proved require index.is_of(compared.source)
  claim identical(result.compared, compared)

  source = compared.source
  Surveyor { compared, finder: Finder.new(source, index), solver: Solver.new(source) }
}

// It adds to `weight` roughly how much there could be to report.
inline fn Surveyor.stake(edit self, rule: Size, edit weight: Int) -> Stake? {
  proved require rule < @compared.rule_count()
  claim is_stake_of(result, @compared, rule)

  hull = try @hull(rule)
  other = @compared.other_version(rule)
  @finder.overlapping(hull, other.start, other.end, edit @solver, edit @near)
  weight += @solver.pieces.size
  for candidate in @near {
    if @solver.contains(@compared.source.shapes[candidate], hull) {
      return Stake { hull, backstop: candidate }
    }

    weight += 1
  }

  Stake { hull, backstop: u32(other.end) }
}

inline fn Surveyor.hull(edit self, rule: Size) -> Shape? {
  proved require rule < @compared.rule_count()
  claim match result {
    some(hull) => is_hull_of(hull, @compared, rule)
    none => every point: Point { not @compared.wins(rule, point) }
  }

  (shape, scope) = (@compared.source.shapes[rule], @compared.scope)
  if not @solver.overlaps(shape, scope) { return none }

  @finder.overlapping(shape, @compared.own_version(rule).start, rule, edit @solver, edit @near)
  @solver.find_remainder(@solver.intersection(shape, scope), edit @near)
  prove every point: Point {
    holders(@solver.found(), point) == Int(@compared.wins(rule, point))
  }

  if @solver.pieces.is_empty() { return none }
  shape.within_ranges(hull_of(@solver.pieces))
}
