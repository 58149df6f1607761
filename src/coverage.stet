// A first look at every rule, which finds the dead ones, and notes which need a closer look.
import bitset { BitSet }
import ./batches { Weigher, part_bits, survey_in_parts }
import ./first_match {
  are_dead, are_live_above, live_are_enough, overlaps_are_enough, shows_loss, wins, wins_nothing,
}
import ./joining { Joiner }
import ./members { too_few_leave_one }
import ./pairs { Finder, Index, around_both }
import ./parcels {
  Parcels, Point, are_overlapping, has_a_parcel, holders, is_in_order, is_reordered, is_taken,
  lists,
}
import ./shapes { Shape }
import ./subtraction { Solver }
import ./tables { Table }

pub type Coverage {
  pub readonly index: Index,
  pub readonly is_dead: List<Bool>,       // A dead rule wins no parcel.
  pub readonly rivals: BitSet,            // Each overlaps a later rule that disagrees, or is dead.
  pub readonly echoed: BitSet,            // Each overlaps a later, live rule that has its outcome.
  pub readonly batch_starts: List<Size>,  // The last is the number of rules.
  above_counts: List<u32>,                // How many rules above each one overlap it.
  overlaps: List<Overlaps>,               // One for each part.
  part_bits: Int,
}

// The overlapping rules above each rule of a part, so that they needn't be searched for again.
// Those for rule `first + r` are `above[starts[r]..starts[r + 1]]`. If every rule overlapped every
// other, these would outgrow any memory, so they stop at the rule that would take them past an
// average.
type Overlaps { first: Size, starts: List<u32> = [0], above: List<u32> = [] }

spec fn Overlaps.is_right(self, rules: [Parcels]) -> Bool {
  every at in 0..@starts.size - 1 {
    @first + at < rules.size
      and @starts[at] <= @starts[at + 1] <= @above.size
      and are_overlapping(
        @above[@starts[at]..@starts[at + 1]],
        rules,
        rules[@first + at],
        0,
        @first + at,
      )
  }
}

pub spec fn Coverage.is_of(self, source: Table) -> Bool {
  @index.is_of(source)
    and are_dead(@is_dead, source.rules())
    and every part in @overlaps { part.is_right(source.rules()) }
}

inline fn Overlaps.add(edit self, found: [u32]) {
  claim @first == old @first and @above == old @above + found
  claim @starts.size == old @starts.size + 1
    and (old @starts).is_prefix_of(@starts)
    and @starts[old @starts.size] == @above.size

  @above.extend(found)
  @starts.push(u32(@above.size))
}

const overlaps_per_rule = 8

pub fn Coverage.of(source: Table) -> Coverage {
  claim result.is_of(source)

  index = Index.of(source)
  var is_dead = List.filled(source.shapes.size, false)
  (surveys, batch_starts) = survey_in_parts(edit is_dead, (first, edit own, edit weigher) => {
    survey(source, index, first, edit own, edit weigher)
  })

  var rivals = BitSet.new()
  var echoed = BitSet.new()
  var above_counts = List<u32>(), overlaps = List<Overlaps>()
  prove every each in surveys { each.overlaps.is_right(source.rules()) }
  for each in take surveys {
    for rule in each.rivals { rivals.add(rule) }
    for rule in each.echoed { echoed.add(rule) }
    above_counts.extend(each.above_counts)
    overlaps.push(take each.overlaps)
  }

  bits = part_bits(is_dead.size)
  Coverage { index, is_dead, rivals, echoed, batch_starts, above_counts, overlaps, part_bits: bits }
}

type Survey {
  rivals: List<Size> = [],
  echoed: List<Size> = [],
  above_counts: List<u32> = [],
  overlaps: Overlaps,
}

simd fn survey(
  source: Table,
  index: Index,
  first: Size,
  edit is_dead: [Bool],
  edit weigher: Weigher,
) -> Survey {
  proved require index.is_of(source)
  claim result.overlaps.is_right(source.rules())
  claim every at in 0..is_dead.size { is_dead[at] == wins_nothing(source.rules(), first + at) }

  var finder = Finder.new(source, index), solver = Solver.new(source), above = List<u32>()
  var found = Survey { overlaps: Overlaps { first } }
  var room = overlaps_per_rule * is_dead.size
  end = first + is_dead.size
  var rivals = List.filled(end / 64 + 1, u64(0)), echoed = List.filled(end / 64 + 1, u64(0))
  found.overlaps.starts.reserve_exact(is_dead.size)
  found.above_counts.reserve_exact(is_dead.size)
  for rule in first..end {
    invariant room < 0
      or (found.overlaps.starts.size == rule - first + 1
        and found.overlaps.starts[rule - first] == found.overlaps.above.size)

    finder.above(rule, edit solver, edit above)
    found.above_counts.push(u32(above.size))
    room -= above.size
    if room >= 0 { found.overlaps.add(above) }

    is_hidden = is_covered(source, rule, edit above, edit solver)
    is_dead[rule - first] = is_hidden

    outcome = source.outcomes[rule]
    for other in above {
      is_echo = not is_hidden and source.outcomes[other] == outcome
      edit word = if is_echo { echoed[other / 64] } else { rivals[other / 64] }
      if ((word >> (other % 64)) & 1) == 0 { word |= u64(1) << (other % 64) }
    }

    weigher.add(1 + above.size)
  }

  (found.rivals, found.echoed) = (BitSet.of_words(rivals).list(), BitSet.of_words(echoed).list())
  found.overlaps.above.shrink_to_fit()
  found
}

// Says whether the rules above take all of this one's parcels. It changes their order.
inline fn is_covered(source: Table, rule: Size, edit above: [u32], edit solver: Solver) -> Bool {
  spec rules = source.rules()
  proved require solver.is_over(source),
    rule < rules.size,
    are_overlapping(above, rules, rules[rule], 0, rule)
  claim solver.is_over(source) and result == wins_nothing(rules, rule)

  proof overlaps_are_enough(above, rules, rule)
  if leaves_a_zone(source, rule, above, edit solver) { return false }
  prove source.shapes[rule].is_proper(solver.sets())
    and source.shapes[rule].parcels(solver.sets()) == rules[rule]
  piece = solver.any_piece(source.shapes[rule], edit above) else return true
  proof has_a_parcel(piece.parcels(solver.sets()))

  false
}

// Says whether the rules above have too few of its destinations, between them, to hide a rule.
inline fn leaves_a_zone(source: Table, rule: Size, above: [u32], edit solver: Solver) -> Bool {
  spec rules = source.rules()
  proved require solver.is_over(source),
    rule < rules.size,
    every other in above { other < rules.size }
  claim solver.is_over(source)
  claim if result {
    any point: Point { rules[rule].has(point) and not is_taken(rules, above, point) }
  }

  proof has_a_parcel(rules[rule])
  if above.is_empty() { return true }
  spec (own, others) = (rules[rule], above.map(other => rules[other].to))
  zones = source.shapes[rule].zones(1)
  var left = solver.pools[1].count(zones)
  for at, other in above {
    invariant solver.is_over(source) and left == own.to.count() - own.to.shared_with_all(others, at)
    invariant at == 0 or left > 0

    left -= solver.pools[1].shared(zones, source.shapes[other].zones(1))
    if left <= 0 { return false }
  }

  proof too_few_leave_one(own.to, others)
  prove every point: Point {
    every zone: Int {
      if own.has(point) and own.to.has(zone) and (every other in others { not other.has(zone) }) {
        moved = Point { ..point, zones: [point.zones[0], zone] }
        own.has(moved) and not is_taken(rules, above, moved)
      }
    }
  }

  true
}

// One thread's room to ask what rules really win.
pub type Inquiry {
  pub readonly source: read Table,
  pub readonly coverage: read Coverage,
  pub readonly solver: Solver,
  pub above: List<u32> = [],
  finder: Finder,
  holes: List<u32> = [],
}
  claim @coverage.is_of(@source) and @solver.is_over(@source) and identical(@finder.source, @source)

pub fn Inquiry.new(source: Table, coverage: Coverage) -> Inquiry {
  proved require coverage.is_of(source)
  claim identical(result.source, source) and identical(result.coverage, coverage)

  Inquiry {
    source,
    coverage,
    finder: Finder.new(source, coverage.index),
    solver: Solver.new(source),
  }
}

// Sets `above` to the overlapping rules above this one, in order.
pub inline fn Inquiry.find_above(edit self, rule: Size) {
  claim rule < @source.shapes.size
    and are_overlapping(@above, @source.rules(), @source.rules()[rule], 0, rule)

  match @coverage.kept_above(rule) {
    some(kept) => {
      @above.clear()
      @above.extend(kept)
    }
    none => @search_above(rule)
  }
}

inline fn Coverage.kept_above(self, rule: Size) -> [u32]? {
  part = @overlaps[rule >> @part_bits]
  at = rule - part.first
  if at + 1 >= part.starts.size { return none }
  part.above[part.starts[at]..part.starts[at + 1]]
}

simd fn Inquiry.search_above(edit self, rule: Size) {
  claim rule < @source.shapes.size
    and are_overlapping(@above, @source.rules(), @source.rules()[rule], 0, rule)

  @finder.above(rule, edit @solver, edit @above)
}

// Dead rules are left out, since others take all that they match.
pub inline fn Inquiry.find_live_above(edit self, rule: Size) {
  claim are_live_above(@above, @source.rules(), @coverage.is_dead, rule)

  is_dead = @coverage.is_dead[..]
  @find_above(rule)
  @above.retain(other => not is_dead[other])
}

// Sets `below` to the overlapping rules below this one, dead or not, in order.
pub inline fn Inquiry.find_below(edit self, rule: Size, edit below: List<u32>) {
  claim rule < @source.shapes.size
    and are_overlapping(
      below,
      @source.rules(),
      @source.rules()[rule],
      rule + 1,
      @source.shapes.size,
    )

  @finder.overlapping(@source.shapes[rule], rule + 1, @source.shapes.size, edit @solver, edit below)
}

// Says whether one rule matches all that another does.
pub inline fn Inquiry.contains(edit self, outer: Size, inner: Size) -> Bool {
  claim max(outer, inner) < @source.shapes.size
    and result == @source.rules()[outer].contains(@source.rules()[inner])

  @solver.contains(@source.shapes[outer], @source.shapes[inner])
}

// Says whether the parcel goes to the winner, though the loser matches it too.
pub fn Inquiry.is_lost(edit self, parcel: Point, winner: Size, loser: Size) -> Bool {
  claim result == shows_loss(@source.rules(), winner, loser, parcel)

  shapes = @source.shapes[..]
  if not @solver.has(shapes[winner], parcel) or not @solver.has(shapes[loser], parcel) {
    return false
  }

  around = around_both(@source, shapes[winner], shapes[loser]).within_ranges(Shape.at(parcel))
  @finder.overlapping(around, 0, winner, edit @solver, edit @holes)
  not @holes.any(hole => @solver.has(shapes[hole], parcel))
}

// Returns some parcels of the rule's that none in `above` matches, if there are any.
pub inline fn Inquiry.piece_left(edit self, rule: Size) -> Shape? {
  spec rules = (old @source).rules()
  proved require every other in @above { other < rules.size }
  claim rule < rules.size and is_reordered(@above, old @above, @above.size)
  claim if result is some(piece) {
    piece.is_proper(@solver.sets()) and every point: Point {
      if piece.parcels(@solver.sets()).has(point) {
        rules[rule].has(point) and not is_taken(rules, old @above, point)
      }
    }
  }

  claim if result is none {
    every point: Point {
      if rules[rule].has(point) { is_taken(rules, old @above, point) }
    }
  }

  @solver.any_piece(@source.shapes[rule], edit @above)
}

// Sets the solver's pieces to all that the rule wins.
pub inline fn Inquiry.find_winnings(edit self, rule: Size, edit joiner: Joiner) {
  spec rules = (old @source).rules()
  claim every point: Point {
    holders(@solver.found(), point) == Int(wins(rules, rule, point))
  }

  @find_live_above(rule)
  proof live_are_enough(@above, rules, @coverage.is_dead, rule, @above.size)
  prove @above[..@above.size] == @above
  @solver.find_remainder(@source.shapes[rule], edit @above)
  joiner.tidy(edit @solver.pieces, edit @solver.pools)
}

// Returns some parcels that both rules match and that none of the first `count` in `above` does, if
// there are any. Those are all above the first rule.
//
// This is asked about each of the rules that a wide one overlaps, so going through all the others
// each time would be too slow.
pub simd fn Inquiry.shared_piece(edit self, a: Size, b: Size, count: Size) -> Shape? {
  spec rules = (old @source).rules()
  proved require a < rules.size, b < rules.size, rules[a].overlaps(rules[b])
  proved require count <= @above.size,
    is_in_order(@above),
    every other in @above { other < rules.size }
  proved require every other in @above[..count] { other < a }
  claim if result is some(piece) {
    piece.is_proper(@solver.sets()) and every point: Point {
      if piece.parcels(@solver.sets()).has(point) {
        rules[a].has(point) and rules[b].has(point) and not is_taken(rules, @above[..count], point)
      }
    }
  }

  claim if result is none {
    every point: Point {
      if rules[a].has(point) and rules[b].has(point) { is_taken(rules, @above[..count], point) }
    }
  }

  if count > search_cost + lookup_cost * Int(@coverage.above_counts[a]) {
    @find_holes_in(a, count)
  } else if @is_overlap_hidden(a, b, count) {
    return none
  } else {
    @holes.clear()
    @holes.extend(@above[..count])
  }

  both = @solver.intersection(@source.shapes[a], @source.shapes[b])
  @solver.any_piece(both, edit @holes)
}

// Says whether one of the first `count` in `above` has all of rule a that's in the ranges of b.
// Where bands are written as "up to", it's usually the last. This makes no set of zones, since only
// a search would drop it again.
inline fn Inquiry.is_overlap_hidden(edit self, a: Size, b: Size, count: Size) -> Bool {
  spec rules = (old @source).rules()
  proved require a < rules.size, b < rules.size, rules[a].overlaps(rules[b])
  proved require count <= @above.size, every other in @above { other < rules.size }
  claim every point: Point {
    if result and rules[a].has(point) and rules[b].has(point) {
      is_taken(rules, @above[..count], point)
    }
  }

  part = @source.shapes[a].within_ranges(@source.shapes[b])
  for other in reverse @above[..count] {
    if @solver.contains(@source.shapes[other], part) { return true }
  }

  false
}

// Searching the index takes about as long as going through this many rules.
const search_cost = 256

// Each rule that's found is then looked up in `above` by halving, which takes about this many
// steps.
const lookup_cost = 8

// Sets `holes` to those of the first `count` in `above` that overlap the rule, in order.
fn Inquiry.find_holes_in(edit self, rule: Size, count: Size) {
  spec rules = (old @source).rules()
  proved require rule < rules.size, count <= @above.size, is_in_order(@above)
  proved require every other in @above[..count] { other < rule }
  claim every hole in @holes { hole < rules.size }
  claim every point: Point {
    if rules[rule].has(point) {
      is_taken(rules, @holes, point) == is_taken(rules, @above[..count], point)
    }
  }

  match @coverage.kept_above(rule) {
    some(kept) => {
      @holes.clear()
      @holes.extend(kept)
    }
    none => @finder.above(rule, edit @solver, edit @holes)
  }

  above = @above[..count]
  spec overlapping = @holes
  prove are_overlapping(overlapping, rules, rules[rule], 0, rule)
  @holes.retain(hole => is_listed(above, hole))
  prove every other in above {
    if rules[other].overlaps(rules[rule]) { lists(overlapping, other) and lists(@holes, other) }
  }
}

fn is_listed(rules: [u32], rule: u32) -> Bool {
  claim if is_in_order(rules) { result == lists(rules, rule) }

  rules.get(rules.partition_point(other => other < rule)) == rule
}
