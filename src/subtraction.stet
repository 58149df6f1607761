// Subtracts many rules from a shape. Every question about what a rule really covers comes here.
//
// Reports show how the remainder was cut up, in their samples and their lists of pieces. So this
// makes every choice just as src/plain/subtraction does, down to the order that holes are left in.
part proofs/subtraction

import masks
import ./markings { Marking, holds_outside, touches_inside, touches_outside }
import ./members { Members, counts_decide }
import ./parcels {
  Parcels, Point, Sets, columns_decide, holders, is_partition, is_remainder, is_reordered, is_taken,
  is_without, pairs_decide, reordered_twice, set_at,
}
import ./patches { Patch }
import ./ranges { Range }
import ./shapes { Reach, Shape, are_outside, are_proper, outside_is_left, parcels_of, parcels_stay }
import ./tables { Scale, Table }
import ./zone_pool { Pool, given_to, have_grown, sets_of }
import ./zone_store { SetId, Store }

// How to tell which of a piece's candidates share zones with it.
type Zoning =
  | same     // They all do.
  | changed  // Each has to be asked.
  | inside   // Only those that the top marking has `touches_inside` for may.
  | outside  // Just those that it has `touches_outside` for do. It's that marking's last piece.

// Only the first `candidates` holes can overlap a piece.
type Turn { candidates: u32, zoning: Zoning }

// The pieces that are waiting are the first `size`, with room after them for those of one more
// hole.
type Stack { pieces: List<Shape> = [], turns: List<Turn> = [], size: Size = 0 }
  claim @size <= @pieces.size and @turns.size == @pieces.size

spec fn Stack.waiting(self) -> [Shape] { @pieces[..@size] }
spec fn Stack.waiting_turns(self) -> [Turn] { @turns[..@size] }

// The pieces that have been pushed.
spec fn Stack.since(self, earlier: Stack) -> [Shape] { @pieces[min(earlier.size, @size)..@size] }

spec fn Stack.extends(self, earlier: Stack) -> Bool {
  earlier.size <= @size
    and earlier.waiting().is_prefix_of(@waiting())
    and earlier.waiting_turns().is_prefix_of(@waiting_turns())
}

inline fn Stack.make_room(edit self) {
  claim @size == old @size and @extends(old self)

  if @size + 8 > @pieces.size { @grow() }
}

fn Stack.grow(edit self) {
  @pieces.grow_by(16, Shape { lanes: [0; 8] })
  @turns.grow_by(16, Turn { candidates: 0, zoning: :same })
}

inline fn Stack.push(edit self, piece: Shape, turn: Turn) {
  claim @size == old @size + 1 and @extends(old self)
  claim @pieces[old @size] == piece and identical(@turns[old @size], turn)

  @pieces[@size].store(piece)
  @turns[@size] = turn
  @size += 1
}

// Pushes the parts of the shape that are outside the hole's ranges. Which of the six there are is
// hard to predict, so each is written, and then kept or not.
inline fn Stack.push_outside(edit self, whole: Shape, hole: Shape, turn: Turn) {
  claim @extends(old self) and every at in old @size..@size { identical(@turns[at], turn) }
  claim every part in @since(old self) { part.has_zones_of(whole) }
  claim if whole.extent().is_proper()
      and hole.extent().is_proper()
      and whole.extent().overlaps(hole.extent()) {
    are_outside(@since(old self), whole, hole)
  }

  edit pieces = @pieces[@size..][..6]
  var count = 0
  spec var kept = List<Shape>()
  whole.each_outside(hole, (part, has_parcels) => {
    pieces[count].store(part)
    count += Int(has_parcels)
    spec kept += if has_parcels { [part] } else { [] }
    prove pieces[..count] == kept
  })

  edit turns = @turns[@size..][..6]
  for k in 0..6 { turns[k] = turn }
  @size += count
}

// One thread's room to work in. The shapes that it returns have its pools' ids for their zones, and
// those last until its next search.
pub type Solver {
  pub readonly rules: [Shape],
  scales: [Scale],
  ranks: [[Range]; 3],  // The scales' own.
  shared: [Int; holes_to_compare] = [0; holes_to_compare],
  pub pools: [Pool; 2],
  pub pieces: List<Shape> = [],  // What the last search found.
  stack: Stack = Stack {},
  markings: List<Marking> = [],
  rule_sets: [List<u32>; 2] = [[], []],  // A column's sets, once a marking has needed them.
  patches: List<Patch> = [],             // One is made when it's first needed.
  min_patched: Size = 24,
  min_marked: Size = 600,  // With fewer holes than this, a marking isn't worth making.
  max_pool_bytes: Int,
}
  claim every axis in 0..2 {
    @rule_sets[axis].is_empty() or are_ids(@rule_sets[axis], @rules, axis)
  }
  claim every marking in @markings { has_ids(marking, @rule_sets, @rules.size) }

// The parcels that each rule matches.
pub spec fn Solver.table(self) -> [Parcels] { parcels_of(@rules, given_to(@pools)) }

pub spec fn Solver.is_sound(self) -> Bool { are_proper(@rules, given_to(@pools)) }
pub spec fn Solver.found(self) -> [Parcels] { parcels_of(@pieces, @sets()) }

const usual_pool_bytes = 1 << 16

// It subtracts the table's rules, and its pools start with the table's sets.
pub spec fn Solver.is_over(self, source: Table) -> Bool {
  @rules == source.shapes and given_to(@pools) == source.sets()
}

pub fn Solver.new(source: Table) -> Solver {
  claim result.is_over(source)

  Solver.over(source, source.zones[0].sets, source.zones[1].sets)
}

// The stores have the table's sets, under the same ids.
pub fn Solver.over(source: Table, from: Store, to: Store) -> Solver {
  claim result.pieces.is_empty()
  claim result.rules == source.shapes
    and given_to(result.pools) == Sets { from: from.sets, to: to.sets }

  pools = [Pool.over(from), Pool.over(to)]
  Solver {
    rules: source.shapes,
    scales: source.scales,
    ranks: [source.scales[0].ranks[..], source.scales[1].ranks[..], source.scales[2].ranks[..]],
    pools,
    max_pool_bytes: usual_pool_bytes,
  }
}

pub spec fn Solver.sets(self) -> Sets { sets_of(@pools) }

pub inline fn Solver.zones_overlap(edit self, a: Shape, b: Shape) -> Bool {
  spec sets = (old self).sets()
  claim have_grown(@pools, old @pools) and @sets() == sets
  claim if a.is_known(sets) and b.is_known(sets) {
    result == a.parcels(sets).shares_zones(b.parcels(sets))
  }

  @pools[0].overlaps(a.zones(0), b.zones(0)) and @pools[1].overlaps(a.zones(1), b.zones(1))
}

pub inline fn Solver.overlaps(edit self, a: Shape, b: Shape) -> Bool {
  spec sets = (old self).sets()
  claim have_grown(@pools, old @pools) and @sets() == sets
  claim if a.is_known(sets) and b.is_known(sets) {
    result == a.parcels(sets).overlaps(b.parcels(sets))
  }

  a.reach().overlaps(b) and @zones_overlap(a, b)
}

pub inline fn Solver.contains(edit self, outer: Shape, inner: Shape) -> Bool {
  spec sets = (old self).sets()
  claim have_grown(@pools, old @pools) and @sets() == sets
  claim if outer.is_known(sets) and inner.is_known(sets) {
    result == outer.parcels(sets).contains(inner.parcels(sets))
  }

  outer.ranges_contain(inner)
    and @pools[1].contains(outer.zones(1), inner.zones(1))
    and @pools[0].contains(outer.zones(0), inner.zones(0))
}

pub inline fn Solver.has(self, shape: Shape, parcel: Point) -> Bool {
  claim result == shape.parcels(@sets()).has(parcel)

  shape.ranges_contain(Shape.at(parcel))
    and @pools[0].bits(shape.zones(0)).has(parcel.zones[0])
    and @pools[1].bits(shape.zones(1)).has(parcel.zones[1])
}

// The two overlap.
pub inline fn Solver.intersection(edit self, a: Shape, b: Shape) -> Shape {
  spec sets = (old self).sets()
  claim have_grown(@pools, old @pools)
  claim if a.is_known(sets) and b.is_known(sets) {
    every point: Point {
      result.parcels(@sets()).has(point)
        == (a.parcels(sets).has(point) and b.parcels(sets).has(point))
    }
  }

  claim if a.is_proper(sets) and b.is_proper(sets) and a.parcels(sets).overlaps(b.parcels(sets)) {
    result.is_proper(@sets())
  }

  (from, to) = (@pools[0].inside(a.zones(0), b.zones(0)), @pools[1].inside(a.zones(1), b.zones(1)))
  a.within_ranges(b).with_zones(0, from).with_zones(1, to)
}

// Sets `pieces` to disjoint ones that make up the shape without the rules in `holes`. It changes
// the order of `holes`.
pub fn Solver.find_remainder(edit self, whole: Shape, edit holes: [u32]) {
  spec asked = whole.parcels((old self).sets())
  proved require @is_sound(), whole.is_proper(@sets()), every hole in holes { hole < @rules.size }
  claim is_reordered(holes, old holes, holes.size) and are_proper(@pieces, @sets())
  claim is_remainder(@found(), asked, @table(), old holes)

  @search(whole, edit holes, wants_all: true)
}

// Returns the first piece of the remainder, or none if nothing is left. That's far less work than
// finding all of it.
pub fn Solver.any_piece(edit self, whole: Shape, edit holes: [u32]) -> Shape? {
  spec asked = whole.parcels((old self).sets())
  proved require @is_sound(), whole.is_proper(@sets()), every hole in holes { hole < @rules.size }
  claim is_reordered(holes, old holes, holes.size)
  claim if result is some(piece) {
    piece.is_proper(@sets()) and every point: Point {
      if piece.parcels(@sets()).has(point) {
        asked.has(point) and not is_taken(@table(), old holes, point)
      }
    }
  }

  claim if result is none {
    every point: Point {
      if asked.has(point) { is_taken(@table(), old holes, point) }
    }
  }

  @search(whole, edit holes, wants_all: false)
  prove @pieces.is_empty() or every point: Point {
    if @pieces[0].parcels(@sets()).has(point) {
      @found()[0].has(point) and holders(@found(), point) > 0
    }
  }

  @pieces.first()
}

// A piece's own pieces only reorder its candidates, so one list of holes serves the whole search.
simd fn Solver.search(edit self, whole: Shape, edit holes: [u32], wants_all: Bool = true) {
  spec asked = whole.parcels((old self).sets())
  spec table = (old self).table()
  proved require @is_sound(), whole.is_proper(@sets()), every hole in holes { hole < @rules.size }
  claim is_reordered(holes, old holes, holes.size) and are_proper(@pieces, @sets())
  claim every point: Point {
    holders(@found(), point) <= Int(asked.has(point) and not is_taken(table, old holes, point))
  }

  claim if wants_all or @pieces.is_empty() { is_remainder(@found(), asked, table, old holes) }

  @pieces.clear()
  @markings.clear()
  @stack.size = 0
  @stack.make_room()
  @stack.push(whole, Turn { candidates: u32(holes.size), zoning: :changed })

  while @stack.size > 0 and (wants_all or @pieces.is_empty()) {
    invariant @is_searching(holes) and is_reordered(holes, old holes, holes.size)
    invariant every point: Point {
      if is_taken(table, old holes, point) {
        holders(@found(), point) == 0
      } else {
        holders(@found(), point) + holders(@waiting(), point) == Int(asked.has(point))
      }
    }

    proof same_takings(table, holes, old holes)
    if @stack.turns[@stack.size - 1].zoning is not :same and @has_too_many_sets() {
      @drop_unused_sets()
    }

    @take_turn(edit holes, wants_all)
  }
}

// Drops the top piece, or adds it to `pieces`, or puts its parts in its place.
inline fn Solver.take_turn(edit self, edit holes: [u32], wants_all: Bool) {
  spec table = (old self).table()
  proved require @is_searching(holes), @stack.size > 0
  claim @is_searching(holes) and is_reordered(holes, old holes, holes.size)
  claim every point: Point {
    @has_kept_count(old self, point, is_taken(table, old holes, point), 0)
  }

  spec work = @work(holes)
  @stack.size -= 1
  turn = @stack.turns[@stack.size]
  piece = @stack.pieces[@stack.size].loaded()
  spec own = piece.parcels(@sets())
  prove work.pieces == @waiting() + [own] and work.turns == @stack.waiting_turns() + [turn]
  spec popped = self

  is_few = turn.candidates <= holes_to_compare and turn.zoning is :same | :changed
  gathered = @gather_for(piece, turn.zoning, is_few, edit holes[..turn.candidates])
  prove is_reordered(holes, old holes, turn.candidates) by {
    reordered_within(holes, old holes, turn.candidates)
  }

  proof same_takings(table, holes, old holes)
  proof top_is_done(work, @work(holes), table, gathered else 0)
  count = gathered else {
    prove every point: Point {
      if own.has(point) { is_taken(table, holes, point) }
    }

    return
  }

  @subtract(piece, edit holes, count, is_few, wants_all)
}

// Just the first `count` holes overlap the piece.
inline fn Solver.subtract(
  edit self,
  piece: Shape,
  edit holes: [u32],
  count: Size,
  is_few: Bool,
  wants_all: Bool,
) {
  spec table = (old self).table()
  spec own = piece.parcels((old self).sets())
  proved require @is_searching(holes), @work(holes).has_room(count), piece.is_proper(@sets())
  proved require every at, hole in holes {
    hole < table.size and table[hole].overlaps(own) == (at < count)
  }

  claim @is_searching(holes) and is_reordered(holes, old holes, holes.size)
  claim every point: Point {
    @has_kept_count(old self, point, is_taken(table, old holes, point), Int(own.has(point)))
  }

  spec (sets, work) = (@sets(), @work(holes))
  prove every point: Point {
    if own.has(point) {
      is_taken(table, holes, point) == is_taken(table, holes[..count], point)
    }
  }

  if count == 0 {
    @pieces.push(piece)
    prove @found() == (old self).found() + [own]
    return
  }

  if wants_all
      and not is_few
      and @min_patched <= count <= patches.max_holes
      and @patch(piece, edit holes[..count]) {
    proof reordered_within(holes, old holes, count)
    proof reordered_twice(holes, old holes, old holes, count, holes.size)
    proof reordering_is_safe(work, table, holes, count)
    prove @work(holes) == Work { ..work, holes }
    return
  }

  prove holes == old holes
    and @work(holes) == work
    and @found() == (old self).found()
    and @is_searching(holes)
  chosen = if is_few {
    @choose_of_few(piece, holes[..count])
  } else {
    @choose_hole(piece, holes[..count])
  }

  hole = @rules[chosen].loaded()
  prove hole.parcels(@sets()) == table[chosen] and piece.parcels(@sets()) == own
  prove every point: Point {
    if table[chosen].has(point) { is_taken(table, holes, point) }
  }

  spec before = self
  @push_without(piece, hole, holes[..count])

  spec parts = parcels_of(@stack.since(before.stack), @sets())
  proof parcels_stay(@pieces, sets, @sets())
  proof parcels_stay((old @stack).waiting(), sets, @sets())
  prove @stack.waiting() == (old @stack).waiting() + @stack.since(before.stack)
  prove @waiting() == work.pieces + parts
  prove @work(holes).turns == work.turns + @stack.turns_since(before.stack)
  prove every at, part in parts {
    every rule in table {
      if rule.overlaps(part) { rule.overlaps(own) }
    }
  } by {
    part_is_inside(parts, own, table[chosen], count, at)
  }

  proof parts_can_wait(work, parts, @stack.turns_since(before.stack), @markings, table, own, count)
}

inline fn Solver.push_without(edit self, piece: Shape, hole: Shape, holes: [u32]) {
  spec sets = (old self).sets()
  proved require @is_sound(),
    piece.is_proper(sets),
    hole.is_proper(sets),
    piece.parcels(sets).overlaps(hole.parcels(sets))
  claim have_grown(@pools, old @pools) and @has_pushed(old self)
  claim divides(@pushed(old self), piece.parcels(sets), hole.parcels(sets), holes.size)
  claim @has_queued(old self, piece.parcels(sets), holes)

  @stack.make_room()
  spec before = self
  if piece.has_same_zones(hole) {
    @stack.push_outside(piece, hole, Turn { candidates: u32(holes.size), zoning: :same })
    proof outside_is_left(@stack.since(before.stack), piece, hole, sets, hole.parcels(sets))
  } else {
    @push_parts(piece, hole, holes)
  }

  prove @stack.since(old @stack) == @stack.since(before.stack)
}

// Moves the holes that overlap the piece to the front, and counts them. Returns none as soon as it
// comes to one that takes all of it.
inline fn Solver.gather_for(
  edit self,
  piece: Shape,
  zoning: Zoning,
  is_few: Bool,
  edit holes: [u32],
) -> Size? {
  spec own = piece.parcels((old self).sets())
  proved require @can_gather(piece, holes), not is_few or zoning is :same | :changed
  proved require is_prepared(own, zoning, @markings, holes, @table())
  claim @sets() == (old self).sets() and is_gathered(result, holes, old holes, @table(), own)
  claim markings_move_on(@markings, old @markings, zoning, holes, result else 0)

  if is_few { return @gather_few(piece, edit holes) }
  match zoning {
    :same => @gather(piece, false, edit holes)
    :changed => @gather(piece, true, edit holes)
    :inside => @gather_inside(piece, edit holes)
    :outside => @gather_outside(piece, edit holes)
  }
}

// With so few candidates, every hole is compared. So this keeps how many pairs of zones each has.
inline fn Solver.gather_few(edit self, piece: Shape, edit holes: [u32]) -> Size? {
  require holes.size <= holes_to_compare
  spec sets = (old self).sets()
  spec own = piece.parcels(sets)
  spec table = (old self).table()
  proved require @can_gather(piece, holes)
  claim @sets() == sets and is_gathered(result, holes, old holes, table, own)

  (rules, reach, from, to) = (@rules, piece.reach(), piece.zones(0), piece.zones(1))
  var count: Size = 0
  for at in 0..holes.size {
    invariant @sets() == sets and has_sorted(holes, old holes, table, own, count, at)

    hole = rules[holes[at]]
    prove holes[at] == (old holes)[at]
      and hole.is_known(sets)
      and hole.parcels(sets) == table[holes[at]]
    proof pairs_decide(own, table[holes[at]])
    shared = @pools[0].shared(from, hole.zones(0)) * @pools[1].shared(to, hole.zones(1))
    prove shared == own.shared_pairs(table[holes[at]])
    if not (reach.overlaps(hole) & (shared > 0)) {
      proof sorted_past(holes, old holes, table, own, count, at, at + 1)
      continue
    }

    if hole.ranges_contain(piece) and shared == @pools[0].count(from) * @pools[1].count(to) {
      return none
    }

    proof sorted_one_more(holes, old holes, table, own, count, at)
    holes.swap(count, at)
    @shared[count] = shared
    count += 1
  }

  count
}

// The same as `choose_hole`, after `gather_few`.
inline fn Solver.choose_of_few(self, piece: Shape, holes: [u32]) -> u32 {
  claim holes.has(result)

  var best = holes[0], best_volume = 0.0
  if holes.size == 1 { return best }
  for at, hole in holes {
    volume = @volume(@shared[at], piece.within_ranges(@rules[hole]))
    best = if volume > best_volume { hole } else { best }
    best_volume = if volume > best_volume { volume } else { best_volume }
  }

  best
}

// Finishes the piece as a patch, if it fits one.
fn Solver.patch(edit self, piece: Shape, edit holes: [u32]) -> Bool {
  spec sets = (old self).sets()
  spec own = piece.parcels(sets)
  proved require @can_gather(piece, holes),
    are_proper(@pieces, sets),
    are_proper(@stack.waiting(), sets)
  proved require every hole in holes { @table()[hole].overlaps(own) }
  claim have_grown(@pools, old @pools) and is_reordered(holes, old holes, holes.size)
  claim are_proper(@pieces, @sets())
    and are_proper(@stack.waiting(), @sets())
    and @waiting() == (old self).waiting()
  claim if result {
    every point: Point {
      holders(@found(), point)
        == holders((old self).found(), point)
          + Int(own.has(point) and not is_taken(@table(), old holes, point))
    }
  } else {
    @found() == (old self).found() and holes == old holes
  }

  if @patches.is_empty() { @patches.push(Patch.new()) }
  fits = @patches[0].search(piece, @rules, @scales, edit holes, edit @pools, edit @pieces)
  proof parcels_stay(old @pieces, sets, @sets())
  proof parcels_stay(@stack.waiting(), sets, @sets())
  prove @pieces == old @pieces + @pieces[old @pieces.size..]
  fits
}

inline fn Solver.has_too_many_sets(self) -> Bool {
  @pools[0].bytes() + @pools[1].bytes() > @max_pool_bytes
}

// The pieces that have been found, and those that are waiting, keep their parcels.
fn Solver.drop_unused_sets(edit self) {
  spec sets = (old self).sets()
  proved require are_proper(@pieces, sets), are_proper(@stack.waiting(), sets)
  claim given_to(@pools) == given_to(old @pools)
    and @stack.waiting_turns() == (old @stack).waiting_turns()
  claim are_proper(@pieces, @sets())
    and parcels_of(@pieces, @sets()) == parcels_of(old @pieces, sets)
  claim are_proper(@stack.waiting(), @sets())
    and parcels_of(@stack.waiting(), @sets()) == parcels_of((old @stack).waiting(), sets)

  keep_zones(0, edit @pools[0], edit @pieces, edit @stack.pieces[..@stack.size])
  keep_zones(1, edit @pools[1], edit @pieces, edit @stack.pieces[..@stack.size])
  prove every at, piece in @pieces {
    piece.is_known(@sets()) and piece.parcels(@sets()) == (old @pieces)[at].parcels(sets)
  }

  prove every at in 0..@stack.size {
    @stack.pieces[at].is_known(@sets())
      and @stack.pieces[at].parcels(@sets()) == (old @stack.pieces)[at].parcels(sets)
  }

  // The longer this took, the longer until it's done again.
  kept = @pools[0].bytes() + @pools[1].bytes() + (@pieces.size + @stack.size) * 32
  @max_pool_bytes = usual_pool_bytes + 2 * kept
}

// Has one column's pool drop the sets that none of these shapes has.
fn keep_zones(axis: Int, edit pool: Pool, edit found: [Shape], edit waiting: [Shape]) {
  require 0 <= axis < 2
  proved require every shape in found { pool.knows(shape.lanes[6 + axis]) }
  proved require every shape in waiting { pool.knows(shape.lanes[6 + axis]) }
  claim pool.given_sets() == (old pool).given_sets()
  claim are_renumbered(found, pool.sets(), old found, (old pool).sets(), axis)
  claim are_renumbered(waiting, pool.sets(), old waiting, (old pool).sets(), axis)

  var ids = found.map(shape => shape.zones(axis)) + waiting.map(shape => shape.zones(axis))
  pool.keep_only(edit ids)
  set_zones(axis, ids[..found.size], edit found)
  set_zones(axis, ids[found.size..], edit waiting)
}

fn set_zones(axis: Int, ids: [SetId], edit shapes: [Shape]) {
  require 0 <= axis < 2, ids.size == shapes.size
  claim every at, shape in shapes {
    every k in 0..8 {
      shape.lanes[k] == if k == 6 + axis { ids[at] } else { (old shapes)[at].lanes[k] }
    }
  }

  for at, edit shape in shapes { shape.lanes[6 + axis] = ids[at] }
}

spec fn are_renumbered(
  shapes: [Shape],
  sets: [Members],
  earlier: [Shape],
  earlier_sets: [Members],
  axis: Int,
) -> Bool {
  0 <= axis < 2 and shapes.size == earlier.size and every at, shape in shapes {
    shape.extent() == earlier[at].extent()
      and shape.lanes[7 - axis] == earlier[at].lanes[7 - axis]
      and sets.get(shape.lanes[6 + axis]) == set_at(earlier_sets, earlier[at].lanes[6 + axis])
  }
}

// Unless this checks their zones, each hole has to have some of the piece's.
inline fn Solver.gather(edit self, piece: Shape, checks_zones: Bool, edit holes: [u32]) -> Size? {
  spec sets = (old self).sets()
  spec own = piece.parcels(sets)
  spec table = (old self).table()
  proved require @can_gather(piece, holes),
    checks_zones or every hole in holes { table[hole].shares_zones(own) }
  claim @sets() == sets and is_gathered(result, holes, old holes, table, own)

  (rules, reach) = (@rules, piece.reach())
  var count: Size = 0
  for group in 0..holes.size.ceil_div(64) {
    invariant @sets() == sets
      and has_sorted(holes, old holes, table, own, count, min(64 * group, holes.size))

    first = 64 * group
    var near = within_reach(rules, holes[first..].first_items(64), reach)
    spec end = min(first + 64, holes.size)
    spec var next = first
    while near != 0 {
      invariant first <= next <= end
        and @sets() == sets
        and has_sorted(holes, old holes, table, own, count, next)
      invariant every k in 0..64 {
        has_bit(near, k)
          == (next <= first + k < end and own.extent.overlaps(table[(old holes)[first + k]].extent))
      }

      at = first + masks.first_set_bit(near)
      prove every k in next..at {
        not has_bit(near, k - first) and not table[(old holes)[k]].overlaps(own)
      }

      proof sorted_past(holes, old holes, table, own, count, next, at)
      near = masks.clear_first_set_bit(near)
      spec next = at + 1

      hole = rules[holes[at]]
      prove holes[at] == (old holes)[at]
        and hole.is_known(sets)
        and hole.parcels(sets) == table[holes[at]]
      if checks_zones and not @zones_overlap(piece, hole) {
        proof sorted_past(holes, old holes, table, own, count, at, at + 1)
        continue
      }

      if @contains(hole, piece) { return none }
      proof sorted_one_more(holes, old holes, table, own, count, at)
      holes.swap(count, at)
      count += 1
    }

    prove every k in next..end {
      not has_bit(near, k - first) and not table[(old holes)[k]].overlaps(own)
    }

    proof sorted_past(holes, old holes, table, own, count, next, end)
  }

  count
}

// A bit for each of up to 64 holes whose ranges are within reach.
inline fn within_reach(rules: [Shape], holes: [u32], reach: Reach) -> u64 {
  require holes.size <= 64
  claim every k in 0..64 {
    has_bit(result, k)
      == (k < holes.size
        and holes[k] < rules.size
        and reach.extent().overlaps(rules[holes[k]].extent()))
  }

  var found: u64 = 0
  for at, hole in reverse holes {
    invariant every k in 0..64 {
      has_bit(found, k)
        == (at + k < holes.size
          and holes[at + k] < rules.size
          and reach.extent().overlaps(rules[holes[at + k]].extent()))
    }

    found = (found << 1) | u64(reach.overlaps(rules[hole]))
  }

  found
}

// Picking a hole out by its bit costs more than testing it in a plain loop. So if more than about a
// third of a group's 64 are wanted, they're all tested.
const max_picked_holes = 24

// The same as `within_reach`, for just the holes that have a bit in `chosen`.
inline fn chosen_within_reach(rules: [Shape], holes: [u32], chosen: u64, reach: Reach) -> u64 {
  require holes.size <= 64
  claim every k in 0..64 {
    has_bit(result, k)
      == (has_bit(chosen, k)
        and k < holes.size
        and holes[k] < rules.size
        and reach.extent().overlaps(rules[holes[k]].extent()))
  }

  if chosen.count_ones() > max_picked_holes { return chosen & within_reach(rules, holes, reach) }
  var found: u64 = 0, left = chosen
  while left != 0 {
    invariant every k in 0..64 { has_bit(chosen, k) or not has_bit(left, k) }
    invariant every k in 0..64 {
      has_bit(found, k)
        == (has_bit(chosen, k)
          and not has_bit(left, k)
          and k < holes.size
          and holes[k] < rules.size
          and reach.extent().overlaps(rules[holes[k]].extent()))
    }

    lane = masks.first_set_bit(left)
    found |= u64(reach.overlaps(rules[holes[lane]])) << lane
    left = masks.clear_first_set_bit(left)
  }

  found
}

// The same as `gather`, for a piece that's among the zones that the top marking's hole has.
simd fn Solver.gather_inside(edit self, piece: Shape, edit holes: [u32]) -> Size? {
  spec sets = (old self).sets()
  spec own = piece.parcels(sets)
  spec table = (old self).table()
  proved require @can_gather(piece, holes), is_prepared(own, :inside, @markings, holes, table)
  claim @sets() == sets and is_gathered(result, holes, old holes, table, own)
  claim markings_move_on(@markings, old @markings, :inside, holes, result else 0)

  var marking = @take_marking(holes)
  spec made = marking
  prove every hole in holes {
    ((made.of_rule(hole) & touches_inside) != 0)
      == table[hole].zones(made.axis).overlaps(own.zones(made.axis))
  }

  // The marks have settled their own column. If that's the second, the first wasn't cut.
  checks_zones = marking.axis == 0
  (rules, reach) = (@rules, piece.reach())
  var count: Size = 0
  for group in 0..holes.size.ceil_div(64) {
    invariant @sets() == sets
      and has_sorted(holes, old holes, table, own, count, min(64 * group, holes.size))
    invariant marking.is_like(made)
      and every at in count..holes.size { marking.at(at) == made.of_rule(holes[at]) }

    first = 64 * group
    marked = marking.having(touches_inside, first)
    var near = chosen_within_reach(rules, holes[first..].first_items(64), marked, reach)
    spec end = min(first + 64, holes.size)
    spec var next = first
    while near != 0 {
      invariant first <= next <= end
        and @sets() == sets
        and has_sorted(holes, old holes, table, own, count, next)
      invariant marking.is_like(made)
        and every at in count..holes.size { marking.at(at) == made.of_rule(holes[at]) }
      invariant every k in 0..64 {
        has_bit(near, k)
          == (next <= first + k < end
            and own.extent.overlaps(table[(old holes)[first + k]].extent)
            and (made.of_rule((old holes)[first + k]) & touches_inside) != 0)
      }

      at = first + masks.first_set_bit(near)
      prove every k in next..at {
        not has_bit(near, k - first) and not table[(old holes)[k]].overlaps(own)
      }

      proof sorted_past(holes, old holes, table, own, count, next, at)
      near = masks.clear_first_set_bit(near)
      spec next = at + 1

      hole = rules[holes[at]]
      prove holes[at] == (old holes)[at]
        and hole.is_known(sets)
        and hole.parcels(sets) == table[holes[at]]
      if checks_zones and not @pools[1].overlaps(piece.zones(1), hole.zones(1)) {
        proof sorted_past(holes, old holes, table, own, count, at, at + 1)
        continue
      }

      if @contains(hole, piece) {
        @put_back(marking, count, holes)
        return none
      }

      proof sorted_one_more(holes, old holes, table, own, count, at)
      holes.swap(count, at)
      marking.move(count, at)
      count += 1
    }

    prove every k in next..end {
      not has_bit(near, k - first) and not table[(old holes)[k]].overlaps(own)
    }

    proof sorted_past(holes, old holes, table, own, count, next, end)
  }

  @put_back(marking, count, holes)
  count
}

fn Solver.take_marking(edit self, holes: [u32]) -> Marking {
  proved require @markings.last() is some(top)
    and top.follows(holes)
    and top.cut.holes == holes.size
  claim (old @markings).last() is some(top) and result.is_like(top)
  claim @markings == (old @markings)[..old @markings.size - 1]
    and has_ids(result, @rule_sets, @rules.size)
  claim every at, hole in holes {
    result.at(at) == result.of_rule(hole) and result.of_rule(hole) != 0
  }

  var marking = @markings.pop() else panic("a marked piece has a marking")
  marking.refresh(@rule_sets[marking.axis], holes)
  marking
}

// The first `count` holes have been gathered, and their marks haven't moved with them.
inline fn Solver.put_back(edit self, take marking: Marking, count: Size, holes: [u32]) {
  proved require has_ids(marking, @rule_sets, @rules.size), count <= marking.cut.holes == holes.size
  proved require every at, hole in holes {
    marking.of_rule(hole) != 0 and (at < count or marking.at(at) == marking.of_rule(hole))
  }

  claim @markings.size == old @markings.size + 1 and (old @markings).is_prefix_of(@markings)
  claim @markings.last() is some(top)
    and top.is_like(marking)
    and top.stale == count
    and top.follows(holes)

  marking.expire(count)
  @markings.push(marking)
}

// The same as `gather`, for the piece with all the zones that the top marking's hole lacks. Nearly
// every hole usually overlaps it.
simd fn Solver.gather_outside(edit self, piece: Shape, edit holes: [u32]) -> Size? {
  spec sets = (old self).sets()
  spec own = piece.parcels(sets)
  spec table = (old self).table()
  proved require @can_gather(piece, holes), is_prepared(own, :outside, @markings, holes, table)
  claim @sets() == sets and is_gathered(result, holes, old holes, table, own)
  claim markings_move_on(@markings, old @markings, :outside, holes, result else 0)

  marking = @take_marking(holes)
  prove every at, hole in holes {
    ((marking.at(at) & touches_outside) != 0) == table[hole].overlaps(own)
  }

  var count: Size = 0
  for group in 0..holes.size.ceil_div(64) {
    invariant @sets() == sets
      and has_sorted(holes, old holes, table, own, count, min(64 * group, holes.size))

    first = 64 * group
    var near = marking.having(touches_outside, first)
    suspects = marking.having(holds_outside, first)
    if near == u64.max_value() and suspects == 0 and count + 64 <= first {
      prove has_bit(near, 63) and every k in first..first + 64 {
        has_bit(near, k - first) and table[(old holes)[k]].overlaps(own)
      }

      spec before = holes
      swap_blocks(edit holes, count, first)
      proof sorted_block_more(holes, before, old holes, table, own, count, first)
      count += 64
      continue
    }

    spec end = min(first + 64, holes.size)
    spec var next = first
    while near != 0 {
      invariant first <= next <= end
        and @sets() == sets
        and has_sorted(holes, old holes, table, own, count, next)
      invariant every k in 0..64 {
        has_bit(near, k)
          == (next <= first + k < end and table[(old holes)[first + k]].overlaps(own))
      }

      lane = masks.first_set_bit(near)
      at = first + lane
      prove every k in next..at {
        not has_bit(near, k - first) and not table[(old holes)[k]].overlaps(own)
      }

      proof sorted_past(holes, old holes, table, own, count, next, at)
      near = masks.clear_first_set_bit(near)
      spec next = at + 1

      prove holes[at] == (old holes)[at]
        and @rules[holes[at]].is_known(sets)
        and @rules[holes[at]].parcels(sets) == table[holes[at]]
      if ((suspects >> lane) & 1) != 0 and @contains(@rules[holes[at]], piece) { return none }
      proof sorted_one_more(holes, old holes, table, own, count, at)
      holes.swap(count, at)
      count += 1
    }

    prove every k in next..end {
      not has_bit(near, k - first) and not table[(old holes)[k]].overlaps(own)
    }

    proof sorted_past(holes, old holes, table, own, count, next, end)
  }

  count
}

// Swaps the 64 holes from `low` on with those from `high` on.
inline fn swap_blocks(edit holes: [u32], low: Size, high: Size) {
  require low + 64 <= high, high + 64 <= holes.size
  claim are_swapped(holes, old holes, low, high)

  swap_all(edit holes[..high][low..low + 64], edit holes[high..][..64])
}

inline fn swap_all(edit a: [u32], edit b: [u32]) {
  require a.size == 64, b.size == 64
  claim a == old b and b == old a

  for k in 0..64 { (a[k], b[k]) = (b[k], a[k]) }
}

pub const holes_to_compare = 16

// A large hole leaves fewer pieces, and looking only at a spread of them tends to cut a long run of
// bands in the middle, as a quicksort would.
inline fn Solver.choose_hole(edit self, piece: Shape, holes: [u32]) -> u32 {
  claim holes.has(result)

  if holes.size == 1 { return holes[0] }

  stride = holes.size.ceil_div(holes_to_compare)
  var best = holes[0], best_volume = 0.0
  for at in stride / 2..holes.size by stride {
    hole = @rules[holes[at]].loaded()
    shared = @pools[0].shared(piece.zones(0), hole.zones(0))
      * @pools[1].shared(piece.zones(1), hole.zones(1))
    volume = @volume(shared, piece.within_ranges(hole))
    best = if volume > best_volume { holes[at] } else { best }
    best_volume = if volume > best_volume { volume } else { best_volume }
  }

  best
}

// The number of parcels in a shape's ranges and this many pairs of zones.
inline fn Solver.volume(self, pairs: Int, shape: Shape) -> F64 {
  F64(pairs) * width(@ranks[0], shape, 0) * width(@ranks[1], shape, 1) * width(@ranks[2], shape, 2)
}

inline fn width(ranks: [Range], shape: Shape, axis: Int) -> F64 {
  F64(ranks[shape.high(axis)].high - ranks[shape.low(axis)].low) + 1.0
}

// With fewer holes than this, it's cheap enough to take them out one by one.
pub const many_holes = 64

// A hole only nibbles at a piece that has more than this many zones for each one that it takes.
const nibble_ratio = 64

// With a rule for each of thousands of postal codes, taking the holes out one by one would go
// through all the others each time. So such a piece is first cut into halves of its zones.
pub inline fn axis_to_halve(
  own: [SetId; 2],
  taken: [SetId; 2],
  hole_count: Size,
  edit pools: [Pool; 2],
) -> Int? {
  spec sets = sets_of(old pools)
  claim have_grown(pools, old pools) and sets_of(pools) == sets
  claim if result is some(axis) { 0 <= axis < 2 and hole_count >= many_holes }
  claim if result is some(axis)
      and 0 <= axis < 2
      and (old pools)[axis].knows(own[axis])
      and (old pools)[axis].knows(taken[axis]) {
    sets.column(axis)[own[axis]].count() >= 2
      or not sets.column(axis)[own[axis]].overlaps(sets.column(axis)[taken[axis]])
  }

  if hole_count < many_holes { return none }
  for axis, edit pool in pools {
    proof if pool.knows(own[axis]) and pool.knows(taken[axis]) {
      counts_decide(pool.sets()[own[axis]], pool.sets()[taken[axis]])
    }

    if pool.count(own[axis]) > nibble_ratio * pool.shared(own[axis], taken[axis]) { return axis }
  }

  none
}

// Markings are for the few largest pieces, and each takes a byte for every hole.
const max_markings = 4

// Pushes what's left of the shape without the hole, as at most eight disjoint pieces, or else its
// halves.
inline fn Solver.push_parts(edit self, whole: Shape, hole: Shape, holes: [u32]) {
  spec sets = (old self).sets()
  spec from = whole.parcels(sets)
  spec without = hole.parcels(sets)
  proved require @is_sound(), whole.is_proper(sets), hole.is_proper(sets), from.overlaps(without)
  claim have_grown(@pools, old @pools)
    and @has_pushed(old self)
    and @has_queued(old self, from, holes)
  claim divides(@pushed(old self), from, without, holes.size)

  candidates = u32(holes.size)
  (own, taken) = ([whole.zones(0), whole.zones(1)], [hole.zones(0), hole.zones(1)])
  if axis_to_halve(own, taken, holes.size, edit @pools) is some(axis) {
    @push_halves(whole, axis, holes)
    return
  }

  var core = whole, zoning = Zoning.same
  for axis in 0..2 {
    invariant have_grown(@pools, old @pools) and @has_pushed(old self)
    invariant core.is_proper(@sets()) and core.extent() == whole.extent()
    invariant every k in axis..2 { core.lanes[6 + k] == whole.lanes[6 + k] }
    invariant every k in 0..axis { without.zones(k).contains(core.parcels(@sets()).zones(k)) }
    invariant @has_queued(old self, from, holes)
      and @can_queue(old self, zoning, core.parcels(@sets()), from)
    invariant zoning is not :inside or @markings.last() is some(top) and top.axis < axis
    invariant every point: Point {
      holders(@pushed(old self), point)
          + Int(core.parcels(@sets()).has(point) and not without.has(point))
        == Int(from.has(point) and not without.has(point))
    }

    spec (before, earlier_core) = (self, core.parcels(@sets()))
    if @pools[axis].contains(taken[axis], own[axis]) { continue }

    outside = @pools[axis].outside(own[axis], taken[axis])
    is_marked =
      zoning is :same and holes.size >= @min_marked and @mark(axis, own[axis], taken[axis], holes)
    if zoning is :same {
      zoning = if is_marked { :inside } else { :changed }
    }

    turn = Turn { candidates, zoning: if is_marked { :outside } else { zoning } }
    trimmed = core.with_zones(axis, outside)
    spec trimming = trimmed.parcels(@sets())
    prove trimming.is_cut_from(earlier_core, without, axis, false)
    prove trimmed.is_proper(@sets())
    @stack.push(trimmed, turn)
    proof pushed_one(self, before, old self, trimmed, turn)
    prove @has_queued(old self, from, holes)
    prove every point: Point {
      trimming.has(point)
        == (earlier_core.has(point) and not without.zones(axis).has(point.zones[axis]))
    }

    // It isn't worth making a set that no piece will have.
    if axis == 1 and hole.ranges_contain(whole) {
      prove without.from.contains(earlier_core.from)
        and without.extent.contains(earlier_core.extent)
      prove every point: Point {
        trimming.has(point) == (earlier_core.has(point) and not without.has(point))
      }

      prove is_without(before.pushed(old self) + [trimming], from, without)
      return
    }

    spec trimmed_once = self
    core = core.with_zones(axis, @pools[axis].inside(own[axis], taken[axis]))
    proof parcels_stay(@stack.since(old @stack), trimmed_once.sets(), @sets())
    prove core.parcels(@sets()).is_cut_from(earlier_core, without, axis, true)
    prove every point: Point {
      core.parcels(@sets()).has(point)
        == (earlier_core.has(point) and without.zones(axis).has(point.zones[axis]))
    }
  }

  spec (before, inner) = (self, core.parcels(@sets()))
  @stack.push_outside(core, hole, Turn { candidates, zoning })
  prove without.from.contains(inner.from) and without.to.contains(inner.to)
  proof outside_is_left(@stack.since(before.stack), core, hole, @sets(), without)
  proof pushed_more(self, before, old self)
  prove is_without(@pushed(old self), from, without)
  prove every part in @pushed(before) { part.from == inner.from and part.to == inner.to }
  proof queued_more(self, before, old self, Turn { candidates, zoning }, inner, from, holes)
}

inline fn Solver.push_halves(edit self, whole: Shape, axis: Int, holes: [u32]) {
  require 0 <= axis < 2
  spec from = whole.parcels((old self).sets())
  proved require whole.is_proper(@sets()), from.zones(axis).count() >= 2
  claim have_grown(@pools, old @pools)
    and @has_pushed(old self)
    and @has_queued(old self, from, holes)
  claim is_partition(@pushed(old self), from)

  (lower, upper) = @pools[axis].halves(whole.zones(axis))
  turn = Turn { candidates: u32(holes.size), zoning: :changed }
  @stack.push(whole.with_zones(axis, upper), turn)
  @stack.push(whole.with_zones(axis, lower), turn)

  spec halves = [@stack.pieces[@stack.size - 2], @stack.pieces[@stack.size - 1]]
  prove @stack.since(old @stack) == halves
  prove @pushed(old self) == [halves[0].parcels(@sets()), halves[1].parcels(@sets())]
  prove every point: Point {
    Int(halves[0].parcels(@sets()).has(point)) + Int(halves[1].parcels(@sets()).has(point))
      == Int(from.has(point))
  }
}

// A marking saves work for each hole, but it has to clear a byte for each of the table's sets. This
// many bytes take one vector store, which is about what one hole is worth.
const max_sets_per_hole = 32

// A solver's first marking in a column also lists every rule's set, and each batch has its own
// solver. So only a piece that meets a fair share of the rules is worth that.
const max_rules_per_hole = 64

// Returns false if it isn't worth doing.
fn Solver.mark(edit self, axis: Int, own: SetId, taken: SetId, holes: [u32]) -> Bool {
  require 0 <= axis < 2
  spec sets = (old @pools)[axis].sets()
  proved require @is_sound(), @pools[axis].knows(own), @pools[axis].knows(taken)
  claim have_grown(@pools, old @pools) and (result or @markings == old @markings)
  claim if result {
    has_new_marking(@markings, old @markings, holes, @table())
      and @markings.last() is some(top)
      and top.axis == axis
      and top.cut.inside.is_part(sets[own], sets[taken], true)
      and top.cut.outside.is_part(sets[own], sets[taken], false)
  }

  edit pool = @pools[axis]
  if @markings.size == max_markings or pool.given_count() > max_sets_per_hole * holes.size {
    return false
  }

  if @rule_sets[axis].is_empty() {
    if @rules.size > max_rules_per_hole * holes.size { return false }
    @rule_sets[axis] = @rules.map(rule => u32(rule.zones(axis)))
  }

  (inside, outside) = (pool.inside(own, taken), pool.outside(own, taken))
  @markings.push(Marking.of(@rule_sets[axis], holes, axis, inside, outside, pool))
  true
}
