// Subtracts many rules from a shape. Every question about what a rule really covers comes here.
//
// Reports show how the remainder was cut up, in their samples and their lists of pieces. So this
// makes every choice just as src/plain/subtraction does, down to the order that holes are left in.
import masks
import ./markings { Marking, holds_outside, touches_inside, touches_outside }
import ./members { Members, counts_decide }
import ./parcels { Point, Sets, holders, is_partition, is_without, set_at }
import ./patches { Patch }
import ./ranges { Range }
import ./shapes { Reach, Shape, are_outside, are_proper, outside_is_left, parcels_of, parcels_stay }
import ./tables { Scale, Table }
import ./zone_pool { Pool, given_to, have_grown, sets_of }
import ./zone_sets { SetId, Store, each_bit }

// How to tell which of a piece's candidates share zones with it.
type Zoning =
  | same     // They all do.
  | changed  // Each has to be asked.
  | inside   // Only those that the top marking has `touches_inside` for may.
  | outside  // Just those that it has `touches_outside` for do. It's that marking's last piece.

// Only the first `candidates` holes can overlap a piece.
type Turn { candidates: u32, zoning: Zoning }

// The pieces that are waiting are the first `size`, with room after them for those of one more
// hole.
type Stack { pieces: List<Shape> = [], turns: List<Turn> = [], size: Size = 0 }
  claim @size <= @pieces.size and @turns.size == @pieces.size

spec fn Stack.waiting(self) -> [Shape] { @pieces[..@size] }
spec fn Stack.waiting_turns(self) -> [Turn] { @turns[..@size] }

// The pieces that have been pushed.
spec fn Stack.since(self, earlier: Stack) -> [Shape] { @pieces[min(earlier.size, @size)..@size] }

spec fn Stack.extends(self, earlier: Stack) -> Bool {
  earlier.size <= @size
    and earlier.waiting().is_prefix_of(@waiting())
    and earlier.waiting_turns().is_prefix_of(@waiting_turns())
}

inline fn Stack.make_room(edit self) {
  claim @size == old @size and @extends(old self)

  if @size + 8 > @pieces.size { @grow() }
}

fn Stack.grow(edit self) {
  @pieces.grow_by(16, Shape { lanes: [0; 8] })
  @turns.grow_by(16, Turn { candidates: 0, zoning: :same })
}

inline fn Stack.push(edit self, piece: Shape, turn: Turn) {
  claim @size == old @size + 1 and @extends(old self)
  claim @pieces[old @size] == piece and identical(@turns[old @size], turn)

  @pieces[@size].store(piece)
  @turns[@size] = turn
  @size += 1
}

// Pushes the parts of the shape that are outside the hole's ranges. Which of the six there are is
// hard to predict, so each is written, and then kept or not.
inline fn Stack.push_outside(edit self, whole: Shape, hole: Shape, turn: Turn) {
  claim @extends(old self) and every at in old @size..@size { identical(@turns[at], turn) }
  claim every part in @since(old self) { part.has_zones_of(whole) }
  claim if whole.extent().is_proper()
      and hole.extent().is_proper()
      and whole.extent().overlaps(hole.extent()) {
    are_outside(@since(old self), whole, hole)
  }

  edit pieces = @pieces[@size..][..6]
  var count = 0
  spec var kept = List<Shape>()
  whole.each_outside(hole, (part, has_parcels) => {
    pieces[count].store(part)
    count += Int(has_parcels)
    spec kept += if has_parcels { [part] } else { [] }
    prove pieces[..count] == kept
  })

  edit turns = @turns[@size..][..6]
  for k in 0..6 { turns[k] = turn }
  @size += count
}

// One thread's room to work in. The shapes that it returns have its pools' ids for their zones, and
// those last until its next search.
pub type Solver {
  rules: [Shape],
  scales: [Scale],
  ranks: [[Range]; 3],  // The scales' own.
  shared: [Int; holes_to_compare] = [0; holes_to_compare],
  pub pools: [Pool; 2],
  pub pieces: List<Shape> = [],  // What the last search found.
  stack: Stack = Stack {},
  markings: List<Marking> = [],
  rule_sets: [List<u32>; 2] = [[], []],  // A column's sets, once a marking has needed them.
  patches: List<Patch> = [],             // One is made when it's first needed.
  min_patched: Size = 24,
  min_marked: Size = 600,  // With fewer holes than this, a marking isn't worth making.
  max_pool_bytes: Int,
}

const usual_pool_bytes = 1 << 16

// It subtracts the table's rules, and its pools start with the table's sets.
pub spec fn Solver.is_over(self, source: Table) -> Bool {
  @rules == source.shapes and given_to(@pools) == source.sets()
}

pub fn Solver.new(source: Table) -> Solver {
  claim result.is_over(source)

  Solver.over(source, source.zones[0].sets, source.zones[1].sets)
}

// The stores have the table's sets, under the same ids.
pub fn Solver.over(source: Table, from: Store, to: Store) -> Solver {
  pools = [Pool.over(from), Pool.over(to)]
  Solver {
    rules: source.shapes,
    scales: source.scales,
    ranks: [source.scales[0].ranks[..], source.scales[1].ranks[..], source.scales[2].ranks[..]],
    pools,
    max_pool_bytes: usual_pool_bytes,
  }
}

pub spec fn Solver.sets(self) -> Sets { sets_of(@pools) }

pub inline fn Solver.zones_overlap(edit self, a: Shape, b: Shape) -> Bool {
  spec sets = (old self).sets()
  claim have_grown(@pools, old @pools) and @sets() == sets
  claim if a.is_known(sets) and b.is_known(sets) {
    result == a.parcels(sets).shares_zones(b.parcels(sets))
  }

  @pools[0].overlaps(a.zones(0), b.zones(0)) and @pools[1].overlaps(a.zones(1), b.zones(1))
}

pub inline fn Solver.contains(edit self, outer: Shape, inner: Shape) -> Bool {
  spec sets = (old self).sets()
  claim have_grown(@pools, old @pools) and @sets() == sets
  claim if outer.is_known(sets) and inner.is_known(sets) {
    result == outer.parcels(sets).contains(inner.parcels(sets))
  }

  outer.ranges_contain(inner)
    and @pools[1].contains(outer.zones(1), inner.zones(1))
    and @pools[0].contains(outer.zones(0), inner.zones(0))
}

// The two overlap.
pub inline fn Solver.intersection(edit self, a: Shape, b: Shape) -> Shape {
  spec sets = (old self).sets()
  claim have_grown(@pools, old @pools)
  claim if a.is_known(sets) and b.is_known(sets) {
    every point: Point {
      result.parcels(@sets()).has(point)
        == (a.parcels(sets).has(point) and b.parcels(sets).has(point))
    }
  }

  claim if a.is_proper(sets) and b.is_proper(sets) and a.parcels(sets).overlaps(b.parcels(sets)) {
    result.is_proper(@sets())
  }

  (from, to) = (@pools[0].inside(a.zones(0), b.zones(0)), @pools[1].inside(a.zones(1), b.zones(1)))
  a.within_ranges(b).with_zones(0, from).with_zones(1, to)
}

// Sets `pieces` to disjoint ones that make up the shape without the rules in `holes`. It changes
// the order of `holes`.
pub fn Solver.find_remainder(edit self, whole: Shape, edit holes: [u32]) {
  @search(whole, edit holes, wants_all: true)
}

// Returns the first piece of the remainder, or none if nothing is left. That's far less work than
// finding all of it.
pub fn Solver.any_piece(edit self, whole: Shape, edit holes: [u32]) -> Shape? {
  @search(whole, edit holes, wants_all: false)
  @pieces.first()
}

// A piece's own pieces only reorder its candidates, so one list of holes serves the whole search.
simd fn Solver.search(edit self, whole: Shape, edit holes: [u32], wants_all: Bool = true) {
  @pieces.clear()
  @markings.clear()
  @stack.size = 0
  @stack.make_room()
  @stack.push(whole, Turn { candidates: u32(holes.size), zoning: :changed })

  while @stack.size > 0 {
    turn = @stack.turns[@stack.size - 1]
    if turn.zoning is not :same and @has_too_many_sets() { @drop_unused_sets() }
    @stack.size -= 1
    piece = @stack.pieces[@stack.size].loaded()
    edit candidates = holes[..turn.candidates]
    if candidates.size <= holes_to_compare and turn.zoning is :same | :changed {
      if @subtract_one_of_few(piece, edit candidates) { continue }
      @pieces.push(piece)
      if wants_all { continue } else { return }
    }

    gathered = match turn.zoning {
      :same => @gather(piece, false, edit candidates)
      :changed => @gather(piece, true, edit candidates)
      :inside => @gather_inside(piece, edit candidates)
      :outside => @gather_outside(piece, edit candidates)
    }

    count = gathered else continue
    if count == 0 {
      @pieces.push(piece)
      if wants_all { continue } else { return }
    }

    if wants_all
        and @min_patched <= count <= patches.max_holes
        and @patch(piece, edit holes[..count]) {
      continue
    }

    chosen = @choose_hole(piece, holes[..count])
    @push_without(piece, @rules[chosen].loaded(), holes[..count])
  }
}

inline fn Solver.push_without(edit self, piece: Shape, hole: Shape, holes: [u32]) {
  @stack.make_room()
  if piece.has_same_zones(hole) {
    @stack.push_outside(piece, hole, Turn { candidates: u32(holes.size), zoning: :same })
  } else {
    @push_parts(piece, hole, holes)
  }
}

// Does a piece's whole turn, when it has so few candidates that every hole is compared. Then each
// one's zones are only looked up once. Returns false if none overlaps the piece.
inline fn Solver.subtract_one_of_few(edit self, piece: Shape, edit holes: [u32]) -> Bool {
  require holes.size <= holes_to_compare

  (rules, reach, from, to) = (@rules, piece.reach(), piece.zones(0), piece.zones(1))
  var count: Size = 0
  for at in 0..holes.size {
    hole = rules[holes[at]]
    shared = @pools[0].shared(from, hole.zones(0)) * @pools[1].shared(to, hole.zones(1))
    if not (reach.overlaps(hole) & (shared > 0)) { continue }
    if hole.ranges_contain(piece) and shared == @pools[0].count(from) * @pools[1].count(to) {
      return true
    }

    holes.swap(count, at)
    @shared[count] = shared
    count += 1
  }

  if count == 0 { return false }
  var best = holes[0], best_volume = 0.0
  if count > 1 {
    for at in 0..count {
      volume = @volume(@shared[at], piece.within_ranges(rules[holes[at]]))
      best = if volume > best_volume { holes[at] } else { best }
      best_volume = if volume > best_volume { volume } else { best_volume }
    }
  }

  @push_without(piece, rules[best].loaded(), holes[..count])
  true
}

// Finishes the piece as a patch, if it fits one.
fn Solver.patch(edit self, piece: Shape, edit holes: [u32]) -> Bool {
  if @patches.is_empty() { @patches.push(Patch.new()) }
  @patches[0].search(piece, @rules, @scales, edit holes, edit @pools, edit @pieces)
}

inline fn Solver.has_too_many_sets(self) -> Bool {
  @pools[0].bytes() + @pools[1].bytes() > @max_pool_bytes
}

// The pieces that have been found, and those that are waiting, keep their parcels.
fn Solver.drop_unused_sets(edit self) {
  spec sets = (old self).sets()
  proved require are_proper(@pieces, sets), are_proper(@stack.waiting(), sets)
  claim given_to(@pools) == given_to(old @pools)
    and @stack.waiting_turns() == (old @stack).waiting_turns()
  claim are_proper(@pieces, @sets())
    and parcels_of(@pieces, @sets()) == parcels_of(old @pieces, sets)
  claim are_proper(@stack.waiting(), @sets())
    and parcels_of(@stack.waiting(), @sets()) == parcels_of((old @stack).waiting(), sets)

  keep_zones(0, edit @pools[0], edit @pieces, edit @stack.pieces[..@stack.size])
  keep_zones(1, edit @pools[1], edit @pieces, edit @stack.pieces[..@stack.size])
  prove every at, piece in @pieces {
    piece.is_known(@sets()) and piece.parcels(@sets()) == (old @pieces)[at].parcels(sets)
  }

  prove every at in 0..@stack.size {
    @stack.pieces[at].is_known(@sets())
      and @stack.pieces[at].parcels(@sets()) == (old @stack.pieces)[at].parcels(sets)
  }

  // The longer this took, the longer until it's done again.
  kept = @pools[0].bytes() + @pools[1].bytes() + (@pieces.size + @stack.size) * 32
  @max_pool_bytes = usual_pool_bytes + 2 * kept
}

// Has one column's pool drop the sets that none of these shapes has.
fn keep_zones(axis: Int, edit pool: Pool, edit found: [Shape], edit waiting: [Shape]) {
  require 0 <= axis < 2
  proved require every shape in found { pool.knows(shape.lanes[6 + axis]) }
  proved require every shape in waiting { pool.knows(shape.lanes[6 + axis]) }
  claim pool.given_sets() == (old pool).given_sets()
  claim are_renumbered(found, pool.sets(), old found, (old pool).sets(), axis)
  claim are_renumbered(waiting, pool.sets(), old waiting, (old pool).sets(), axis)

  var ids = found.map(shape => shape.zones(axis)) + waiting.map(shape => shape.zones(axis))
  pool.keep_only(edit ids)
  set_zones(axis, ids[..found.size], edit found)
  set_zones(axis, ids[found.size..], edit waiting)
}

fn set_zones(axis: Int, ids: [SetId], edit shapes: [Shape]) {
  require 0 <= axis < 2, ids.size == shapes.size
  claim every at, shape in shapes {
    every k in 0..8 {
      shape.lanes[k] == if k == 6 + axis { ids[at] } else { (old shapes)[at].lanes[k] }
    }
  }

  for at, edit shape in shapes { shape.lanes[6 + axis] = ids[at] }
}

spec fn are_renumbered(
  shapes: [Shape],
  sets: [Members],
  earlier: [Shape],
  earlier_sets: [Members],
  axis: Int,
) -> Bool {
  0 <= axis < 2 and shapes.size == earlier.size and every at, shape in shapes {
    shape.extent() == earlier[at].extent()
      and shape.lanes[7 - axis] == earlier[at].lanes[7 - axis]
      and sets.get(shape.lanes[6 + axis]) == set_at(earlier_sets, earlier[at].lanes[6 + axis])
  }
}

// Moves the holes that overlap the piece to the front, and counts them. Returns none as soon as it
// comes to one that takes all of it.
inline fn Solver.gather(edit self, piece: Shape, checks_zones: Bool, edit holes: [u32]) -> Size? {
  (rules, reach) = (@rules, piece.reach())
  var count: Size = 0
  for first in 0..holes.size by 64 {
    var near = within_reach(rules, holes[first..].first_items(64), reach)
    while near != 0 {
      at = first + masks.first_set_bit(near)
      near = masks.clear_first_set_bit(near)
      hole = rules[holes[at]]
      if checks_zones and not @zones_overlap(piece, hole) { continue }
      if @contains(hole, piece) { return none }
      holes.swap(count, at)
      count += 1
    }
  }

  count
}

// A bit for each of up to 64 holes whose ranges are within reach.
inline fn within_reach(rules: [Shape], holes: [u32], reach: Reach) -> u64 {
  var found: u64 = 0
  for hole in reverse holes { found = (found << 1) | u64(reach.overlaps(rules[hole])) }
  found
}

// The same as `gather`, for a piece that's among the zones that the top marking's hole has.
simd fn Solver.gather_inside(edit self, piece: Shape, edit holes: [u32]) -> Size? {
  var marking = @take_marking(holes)

  // The marks have settled their own column. If that's the second, the first wasn't cut.
  checks_zones = marking.axis == 0
  (rules, reach) = (@rules, piece.reach())
  var count: Size = 0, is_taken = false
  for first in 0..holes.size by 64 {
    var near = marking.having(touches_inside, first)
    if near == 0 { continue }

    block = holes[first..].first_items(64)
    var in_range: u64 = 0
    if near.count_ones() > 24 {
      in_range = near & within_reach(rules, block, reach)
    } else {
      each_bit(near, k => { in_range |= u64(reach.overlaps(rules[block[k]])) << k })
    }

    while in_range != 0 {
      at = first + masks.first_set_bit(in_range)
      in_range = masks.clear_first_set_bit(in_range)
      hole = rules[holes[at]]
      if checks_zones and not @pools[1].overlaps(piece.zones(1), hole.zones(1)) { continue }
      is_taken = @contains(hole, piece)
      if is_taken { break }
      holes.swap(count, at)
      marking.move(count, at)
      count += 1
    }

    if is_taken { break }
  }

  marking.expire(count)
  @markings.push(marking)
  if is_taken { none } else { count }
}

fn Solver.take_marking(edit self, holes: [u32]) -> Marking {
  var marking = @markings.pop() else panic("a marked piece has a marking")
  marking.refresh(@rule_sets[marking.axis], holes)
  marking
}

// The same as `gather`, for the piece with all the zones that the top marking's hole lacks. Nearly
// every hole usually overlaps it.
simd fn Solver.gather_outside(edit self, piece: Shape, edit holes: [u32]) -> Size? {
  marking = @take_marking(holes)
  var count: Size = 0
  for first in 0..holes.size by 64 {
    var near = marking.having(touches_outside, first)
    suspects = marking.having(holds_outside, first)
    if near == u64.max_value() and suspects == 0 and count + 64 <= first {
      holes.edit_split(
        first,
        (edit front, edit back) => swap_blocks(edit front[count..][..64], edit back[..64]),
      )
      count += 64
      continue
    }

    while near != 0 {
      lane = masks.first_set_bit(near)
      near = masks.clear_first_set_bit(near)
      if ((suspects >> lane) & 1) != 0 and @contains(@rules[holes[first + lane]], piece) {
        return none
      }

      holes.swap(count, first + lane)
      count += 1
    }
  }

  count
}

inline fn swap_blocks(edit a: [u32], edit b: [u32]) {
  require a.size == 64, b.size == 64

  for k in 0..64 { (a[k], b[k]) = (b[k], a[k]) }
}

pub const holes_to_compare = 16

// A large hole leaves fewer pieces, and looking only at a spread of them tends to cut a long run of
// bands in the middle, as a quicksort would.
inline fn Solver.choose_hole(edit self, piece: Shape, holes: [u32]) -> u32 {
  if holes.size == 1 { return holes[0] }

  stride = holes.size.ceil_div(holes_to_compare)
  var best = holes[0], best_volume = 0.0
  for at in stride / 2..holes.size by stride {
    hole = @rules[holes[at]].loaded()
    shared = @pools[0].shared(piece.zones(0), hole.zones(0))
      * @pools[1].shared(piece.zones(1), hole.zones(1))
    volume = @volume(shared, piece.within_ranges(hole))
    best = if volume > best_volume { holes[at] } else { best }
    best_volume = if volume > best_volume { volume } else { best_volume }
  }

  best
}

// The number of parcels in a shape's ranges and this many pairs of zones.
inline fn Solver.volume(self, pairs: Int, shape: Shape) -> F64 {
  F64(pairs) * width(@ranks[0], shape, 0) * width(@ranks[1], shape, 1) * width(@ranks[2], shape, 2)
}

inline fn width(ranks: [Range], shape: Shape, axis: Int) -> F64 {
  F64(ranks[shape.high(axis)].high - ranks[shape.low(axis)].low) + 1.0
}

pub const many = 64

// With a rule for each of thousands of postal codes, taking the holes out one by one would go
// through all the others each time. So such a piece is first cut into halves of its zones.
pub inline fn axis_to_halve(
  own: [SetId; 2],
  taken: [SetId; 2],
  hole_count: Size,
  edit pools: [Pool; 2],
) -> Int? {
  spec sets = sets_of(old pools)
  claim have_grown(pools, old pools) and sets_of(pools) == sets
  claim if result is some(axis) { 0 <= axis < 2 and hole_count >= many }
  claim if result is some(axis)
      and 0 <= axis < 2
      and (old pools)[axis].knows(own[axis])
      and (old pools)[axis].knows(taken[axis]) {
    sets.column(axis)[own[axis]].count() >= 2
      or not sets.column(axis)[own[axis]].overlaps(sets.column(axis)[taken[axis]])
  }

  if hole_count < many { return none }
  for axis, edit pool in pools {
    proof if pool.knows(own[axis]) and pool.knows(taken[axis]) {
      counts_decide(pool.sets()[own[axis]], pool.sets()[taken[axis]])
    }

    if pool.count(own[axis]) > many * pool.shared(own[axis], taken[axis]) { return axis }
  }

  none
}

// Markings are for the few largest pieces, and each takes a byte for every hole.
const max_markings = 4

// Pushes what's left of the shape without the hole, as at most eight disjoint pieces, or else its
// halves.
inline fn Solver.push_parts(edit self, whole: Shape, hole: Shape, holes: [u32]) {
  spec sets = (old self).sets()
  spec from = whole.parcels(sets)
  spec without = hole.parcels(sets)
  claim have_grown(@pools, old @pools) and @stack.extends(old @stack)
  spec is_fair = whole.is_proper(sets) and hole.is_proper(sets) and from.overlaps(without)
  claim if is_fair {
    parts = @stack.since(old @stack)
    (every part in parts { part.is_proper(@sets()) })
      and (is_without(parcels_of(parts, @sets()), from, without)
        or (holes.size >= many and is_partition(parcels_of(parts, @sets()), from)))
  }

  candidates = u32(holes.size)
  if axis_to_halve(
    [whole.zones(0), whole.zones(1)],
    [hole.zones(0), hole.zones(1)],
    holes.size,
    edit @pools,
  ) is some(axis) {
    (lower, upper) = @pools[axis].halves(whole.zones(axis))
    @stack.push(whole.with_zones(axis, upper), Turn { candidates, zoning: :changed })
    @stack.push(whole.with_zones(axis, lower), Turn { candidates, zoning: :changed })
    spec halves = [@stack.pieces[@stack.size - 2], @stack.pieces[@stack.size - 1]]
    prove @stack.since(old @stack) == halves
    prove parcels_of(halves, @sets()) == [halves[0].parcels(@sets()), halves[1].parcels(@sets())]
    prove if is_fair {
      every point: Point {
        Int(halves[0].parcels(@sets()).has(point)) + Int(halves[1].parcels(@sets()).has(point))
          == Int(from.has(point))
      }
    }

    prove if is_fair { is_partition(parcels_of(halves, @sets()), from) }
    return
  }

  var core = whole, zoning = Zoning.same
  for axis in 0..2 {
    invariant have_grown(@pools, old @pools) and @stack.extends(old @stack)
    invariant core.extent() == whole.extent()
      and every k in axis..2 { core.lanes[6 + k] == whole.lanes[6 + k] }
    invariant if is_fair {
      core.is_proper(@sets())
        and (every k in 0..axis { without.zones(k).contains(core.parcels(@sets()).zones(k)) })
        and every part in @stack.since(old @stack) { part.is_proper(@sets()) }
    }

    invariant if is_fair {
      every point: Point {
        holders(parcels_of(@stack.since(old @stack), @sets()), point)
            + Int(core.parcels(@sets()).has(point) and not without.has(point))
          == Int(from.has(point) and not without.has(point))
      }
    }

    spec (earlier, earlier_sets, earlier_core) =
      (@stack.since(old @stack), @sets(), core.parcels(@sets()))
    (own, taken) = (whole.zones(axis), hole.zones(axis))
    if @pools[axis].contains(taken, own) { continue }

    outside = @pools[axis].outside(own, taken)
    if zoning is :same and holes.size >= @min_marked and @mark(axis, own, taken, holes) {
      @stack.push(core.with_zones(axis, outside), Turn { candidates, zoning: :outside })
      zoning = :inside
    } else {
      if zoning is :same { zoning = :changed }
      @stack.push(core.with_zones(axis, outside), Turn { candidates, zoning })
    }

    spec trimmed = @stack.pieces[@stack.size - 1]
    spec trimming = trimmed.parcels(@sets())
    prove @stack.since(old @stack) == earlier + [trimmed]
    prove @sets().extends(earlier_sets)
    prove if is_fair {
      trimming.zones(axis).is_part(from.zones(axis), without.zones(axis), false)
    }

    prove if is_fair { trimmed.is_proper(@sets()) }
    prove if is_fair {
      every point: Point {
        trimming.has(point)
          == (earlier_core.has(point) and not without.zones(axis).has(point.zones[axis]))
      }
    }

    proof if is_fair { parcels_stay(earlier, earlier_sets, @sets()) }
    prove if is_fair {
      parcels_of(earlier + [trimmed], @sets()) == parcels_of(earlier, earlier_sets) + [trimming]
    }

    spec later_sets = @sets()

    // It isn't worth making a set that no piece will have.
    if axis == 1 and hole.ranges_contain(whole) {
      prove if is_fair {
        without.from.contains(earlier_core.from) and without.extent.contains(earlier_core.extent)
      }

      prove if is_fair {
        every point: Point {
          trimming.has(point) == (earlier_core.has(point) and not without.has(point))
        }
      }

      prove if is_fair {
        is_without(parcels_of(earlier, earlier_sets) + [trimming], from, without)
      }

      return
    }

    core = core.with_zones(axis, @pools[axis].inside(own, taken))
    proof if is_fair { parcels_stay(earlier + [trimmed], later_sets, @sets()) }
    prove if is_fair {
      core.parcels(@sets()).zones(axis).is_part(from.zones(axis), without.zones(axis), true)
    }

    prove if is_fair {
      every point: Point {
        core.parcels(@sets()).has(point)
          == (earlier_core.has(point) and without.zones(axis).has(point.zones[axis]))
      }
    }
  }

  spec before = @stack
  @stack.push_outside(core, hole, Turn { candidates, zoning })
  prove if is_fair {
    without.from.contains(core.parcels(@sets()).from)
      and without.to.contains(core.parcels(@sets()).to)
  }

  proof if is_fair {
    outside_is_left(@stack.since(before), core, hole, @sets(), without)
  }

  spec last_parts = parcels_of(@stack.since(before), @sets())
  prove @stack.since(old @stack) == before.since(old @stack) + @stack.since(before)
  prove parcels_of(@stack.since(old @stack), @sets())
    == parcels_of(before.since(old @stack), @sets()) + last_parts
  prove if is_fair {
    is_without(parcels_of(@stack.since(old @stack), @sets()), from, without)
  }
}

// Returns false if it isn't worth doing.
fn Solver.mark(edit self, axis: Int, own: SetId, taken: SetId, holes: [u32]) -> Bool {
  claim have_grown(@pools, old @pools)

  edit pool = @pools[axis]
  if @markings.size == max_markings or pool.given_count() > 32 * holes.size { return false }
  if @rule_sets[axis].is_empty() {
    if @rules.size > 64 * holes.size { return false }
    @rule_sets[axis] = @rules.map(rule => u32(rule.zones(axis)))
  }

  (inside, outside) = (pool.inside(own, taken), pool.outside(own, taken))
  @markings.push(Marking.of(@rule_sets[axis], holes, axis, inside, outside, pool))
  true
}
