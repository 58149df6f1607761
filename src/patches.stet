// Finishes the search of a piece that has up to a thousand holes, which is where most of a large
// search's time goes. It makes the same choices as `subtraction`, on smaller numbers.
//
// So few holes have few distinct ends, and those are ranked again. Then a shape's ranges fit one
// word, a *key*, and one subtraction compares all six ends of two keys.
part proofs/patches

import masks
import ./keys { Key, Outside, extent_of, high_of, intersection, low_of, number_of, reach_of }
import ./members { Members, counts_decide }
import ./parcels {
  Extent, Parcels, Point, Ranks, Sets, holders, is_partition, is_remainder, is_reordered, is_taken,
  is_without, pairs_decide, reordered_twice, set_at,
}
import ./shapes { Shape, are_proper, parcels_of }
import ./subtraction { axis_to_halve, holes_to_compare, many_holes }
import ./tables { Scale }
import ./zone_pool { Pool, given_to, have_grown, sets_of }
import ./zone_store { SetId }

pub const max_holes = 1024
const max_ranks = 256
const max_cuts = 1 << 16

// One axis's ranks. Rank r starts at the table's rank `cuts[r]`, and there are `count` cuts.
type Axis {
  cuts: [i32; max_ranks],
  lows: [Int; max_ranks],
  highs: [Int; max_ranks],
  count: Int = 0,
}

// A piece's zones, and how many pairs of a from and a to they make.
type Route { from: SetId, to: SetId, pairs: Int }

pub type Patch {
  keys: [Key; max_holes + 16],
  rules: [u32; max_holes],  // By a hole's number, as the next two are.
  from: [SetId; max_holes],
  to: [SetId; max_holes],
  shared: [Int; max_holes],  // How many of the current piece's pairs of zones it has.
  axes: [Axis; 3],
  origins: SetId = 0,  // Where the whole piece is from.
  // Each hole's ends as places in `fields`, and then the piece's.
  places: [[u16; 8]; max_holes + 1],
  fields: List<u8>,  // For each cut in the piece, whether a hole has it, and then its rank.
  found: List<Shape> = [],
  left: ProofOnly<List<Parcels>> = proof_only([]),  // What's been found, in the patch's own ranks.
  plan: ProofOnly<Plan> = proof_only(Plan { cuts: [], origins: [], destinations: [] }),
}

pub fn Patch.new() -> Patch {
  Patch {
    keys: [0; max_holes + 16],
    rules: [0; max_holes],
    from: [0; max_holes],
    to: [0; max_holes],
    shared: [0; max_holes],
    places: [[0; 8]; max_holes + 1],
    fields: List.filled(max_cuts, u8(0)),
    axes: [Axis { cuts: [0; max_ranks], lows: [0; max_ranks], highs: [0; max_ranks] }; 3],
  }
}

// Every hole overlaps the piece. This adds the remainder to `pieces`, or returns false and changes
// nothing if the holes have too many ends.
pub simd fn Patch.search(
  edit self,
  piece: Shape,
  rules: [Shape],
  scales: [Scale],
  edit holes: [u32],
  edit pools: [Pool; 2],
  edit pieces: List<Shape>,
) -> Bool {
  require 0 < holes.size <= max_holes
  spec whole = piece.parcels(sets_of(old pools))
  spec table = parcels_of(rules, given_to(old pools))
  proved require piece.is_proper(sets_of(pools)), are_proper(rules, given_to(pools))
  proved require every hole in holes { hole < rules.size and table[hole].overlaps(whole) }
  claim have_grown(pools, old pools) and is_reordered(holes, old holes, holes.size)
  claim (old pieces).is_prefix_of(pieces) and are_proper(pieces[old pieces.size..], sets_of(pools))
  claim if result {
    is_remainder(parcels_of(pieces[old pieces.size..], sets_of(pools)), whole, table, old holes)
  } else {
    pieces == old pieces and holes == old holes
  }

  key = @make_keys(piece, rules, scales, holes) else return false
  route = route_of(piece.zones(0), piece.zones(1), pools)
  for number, rule in holes {
    invariant every k in 0..number {
      @rules[k] == holes[k]
        and @from[k] == rules[holes[k]].lanes[6]
        and @to[k] == rules[holes[k]].lanes[7]
    }

    (@rules[number], @from[number], @to[number]) =
      (rule, rules[rule].zones(0), rules[rule].zones(1))
  }

  @origins = route.from
  @found.clear()
  @left = proof_only([])
  @plan = proof_only(
    Plan {
      cuts: @cuts(),
      origins: holes.map(hole => table[hole].from),
      destinations: holes.map(hole => table[hole].to),
    }
  )

  spec (own, start) = (route.parcels(key, sets_of(pools)), @keys[..holes.size])
  prove @is_ready(pools)
  prove @plan.expanded(own) == whole and @plan.fits(own.extent)
  prove every number, hole in start {
    @plan.is_hole(hole)
      and @plan.fits(extent_of(hole))
      and @plan.expanded(@plan.hole(hole)) == Parcels {
        ..table[holes[number]],
        extent: whole.extent.within(table[holes[number]].extent),
      }
  }

  prove every hole in start { @plan.hole(hole).overlaps(own) } by {
    inside_stays_inside(@plan, own.extent, extent_of(hole))
  }

  @count_shared(holes.size, route, edit pools)
  @split(key, route, holes.size, edit pools)
  proof remainder_expands(@plan, @left, own, start, table, holes)
  prove parcels_of(@found, sets_of(pools)) == @left.map(each => @plan.expanded(each))

  for at, edit hole in holes { hole = @rules[number_of(@keys[at])] }
  prove every at in 0..holes.size {
    0 <= number_of(@keys[at]) < holes.size and holes[at] == (old holes)[number_of(@keys[at])]
  }

  prove every number in 0..holes.size {
    any at in 0..holes.size {
      @keys[at] == start[number] and holes[at] == (old holes)[number]
    }
  }

  pieces.extend(@found)
  prove pieces[old pieces.size..] == @found
  true
}

// Makes the holes' keys, and returns the piece's, or none if they have too many ends.
inline fn Patch.make_keys(
  edit self,
  piece: Shape,
  rules: [Shape],
  scales: [Scale],
  holes: [u32],
) -> Key? {
  require holes.size <= max_holes
  proved require piece.extent().is_proper()
  proved require every hole in holes {
    hole < rules.size and piece.extent().within(rules[hole].extent()).is_proper()
  }

  claim if result is some(key) {
    are_ordered(@cuts())
      and stands_for(key, @cuts(), piece.extent())
      and every number, hole in holes {
        number_of(@keys[number]) == number
          and stands_for(@keys[number], @cuts(), piece.extent().within(rules[hole].extent()))
      }
  }

  // The axes' cuts are laid end to end, and each end of a hole becomes the place of its cut.
  var bases = [0; 4], offsets = [i32(0); 8]
  for axis in 0..3 {
    bases[axis + 1] = bases[axis] + (Int(piece.high(axis) - piece.low(axis)) + 2).round_up(64)
    offsets[axis] = i32(bases[axis]) - piece.low(axis)
    offsets[3 + axis] = offsets[axis] + 1
  }

  spec whole = piece.extent()
  spec extents = holes.map(hole => whole.within(rules[hole].extent()))
  prove bases[0] == 0 and every axis in 0..3 {
    bases[axis + 1] >= bases[axis] + whole.along(axis).high - whole.along(axis).low + 2
      and bases[axis + 1] % 64 == 0
      and offsets[axis] == bases[axis] - whole.along(axis).low
      and offsets[3 + axis] == offsets[axis] + 1
  }

  if bases[3] > max_cuts { return none }
  @fields[..bases[3]].fill(0)
  @note_cuts(max_holes, piece, offsets)
  for number, rule in holes {
    invariant is_noted(@places[max_holes], @fields, offsets, whole)
    invariant every done in 0..number { is_noted(@places[done], @fields, offsets, extents[done]) }

    @note_cuts(number, piece.within_ranges(rules[rule]), offsets)
  }

  spec noted = @fields
  for axis in 0..3 {
    invariant @fields.size == noted.size
      and every at in bases[axis]..noted.size { @fields[at] == noted[at] }
    invariant every done in 0..axis {
      @axes[done].is_ordered()
        and @axes[done].has_ranked(
          @fields,
          noted,
          bases[done],
          bases[done + 1],
          whole.along(done).low,
        )
    }

    if not @rank(axis, bases[axis], bases[axis + 1], piece.low(axis), scales[axis]) { return none }
  }

  prove are_ordered(@cuts())
  prove is_ranked(@places[max_holes], @fields, @cuts(), whole)
  prove every number in 0..holes.size {
    is_ranked(@places[number], @fields, @cuts(), extents[number])
  }

  for number in 0..holes.size {
    invariant every done in 0..number {
      number_of(@keys[done]) == done and stands_for(@keys[done], @cuts(), extents[done])
    }

    @keys[number] = @key_of(number, number, proof_only(extents[number]))
  }

  @key_of(max_holes, 0, proof_only(whole))
}

inline fn Patch.note_cuts(edit self, number: Int, shape: Shape, offsets: [i32; 8]) {
  require 0 <= number <= max_holes
  claim is_noted(@places[number], @fields, offsets, shape.extent())
  claim every other in 0..max_holes + 1 {
    other == number or @places[other] == (old @places)[other]
  }

  claim @fields.size == old @fields.size
    and every at, field in old @fields { field == 0 or @fields[at] != 0 }

  edit places = @places[number]
  for k in 0..8 {
    places[k] =
      u16(offsets[k] + if k < 3 { shape.lanes[k] } else if k < 6 { -shape.lanes[k] } else { 0 })
  }

  for k in 0..6 { @fields[places[k]] = 1 }
}

// Ranks the cuts in `fields[start..end]`, whose first is the table's rank `first`. Returns false if
// there are too many.
inline fn Patch.rank(edit self, axis: Int, start: Int, end: Int, first: i32, scale: Scale) -> Bool {
  require 0 <= axis < 3
  proved require 0 <= start <= end <= @fields.size, start % 64 == 0, end % 64 == 0, first >= 0
  claim @fields.size == old @fields.size
    and every at, field in old @fields { start <= at < end or @fields[at] == field }
  claim every other in 0..3 { other == axis or @axes[other] == (old @axes)[other] }
  claim if result {
    @axes[axis].is_ordered() and @axes[axis].has_ranked(@fields, old @fields, start, end, first)
  }

  spec noted = @fields
  edit ranked = @axes[axis]
  var count = 0
  for block in start / 64..end / 64 {
    own = @fields[64 * block..][..64]
    var cuts = masks.bitmask_x64(k => own[k] != 0)
    spec var next = 64 * block
    while cuts != 0 {
      invariant 64 * block <= next <= 64 * block + 64
      invariant every k in 0..64 {
        has_bit(cuts, k) == (64 * block + k >= next and noted[64 * block + k] != 0)
      }

      invariant are_ranked(ranked.cuts, count, @fields, noted, start, next, first)

      if count == max_ranks { return false }
      place = 64 * block + masks.first_set_bit(cuts)
      (@fields[place], ranked.cuts[count]) = (u8(count), first + i32(place - start))
      count += 1
      cuts = masks.clear_first_set_bit(cuts)
      spec next = place + 1
    }
  }

  ranked.count = count
  for rank in 0..count - 1 {
    ranked.lows[rank] = scale.ranks[ranked.cuts[rank]].low
    ranked.highs[rank] = scale.ranks[ranked.cuts[rank + 1] - 1].high
  }

  true
}

inline fn Patch.key_of(self, at: Int, number: Int, extent: ProofOnly<Extent>) -> Key {
  require 0 <= at <= max_holes, 0 <= number < max_holes
  proved require are_ordered(@cuts()),
    extent.is_proper(),
    is_ranked(@places[at], @fields, @cuts(), extent)
  claim number_of(result) == number and stands_for(result, @cuts(), extent)

  var cuts = [u8(0); 6]
  for k in 0..6 { cuts[k] = @fields[@places[at][k]] }
  prove every axis in 0..3 { cuts[axis] < cuts[3 + axis] }
  keys.of_cuts(cuts, number)
}

fn route_of(from: SetId, to: SetId, pools: [Pool; 2]) -> Route {
  claim result.from == from and result.to == to and result.is_known(sets_of(pools))

  Route { from, to, pairs: pools[0].count(from) * pools[1].count(to) }
}

// Counts them for the first `count` holes.
simd fn Patch.count_shared(edit self, count: Int, route: Route, edit pools: [Pool; 2]) {
  require 0 <= count <= max_holes
  spec sets = sets_of(old pools)
  proved require @is_ready(pools), route.is_known(sets), @plan.are_holes(@keys[..count])
  claim have_grown(pools, old pools) and sets_of(pools) == sets and @has_counted(count, route, sets)
  claim every number in 0..max_holes {
    has_number(@keys[..count], number) or @shared[number] == (old @shared)[number]
  }

  // Every hole overlaps the piece that this is part of.
  has_one_origin = pools[0].count(route.from) == 1 and route.from == @origins
  for at, key in @keys[..count] {
    invariant have_grown(pools, old pools)
      and sets_of(pools) == sets
      and @has_counted(at, route, sets)

    number = number_of(key)
    proof counts_decide(sets.from[route.from], @plan.hole(key).from)
    origins = if has_one_origin { 1 } else { pools[0].shared(route.from, @from[number]) }
    @shared[number] = origins * pools[1].shared(route.to, @to[number])
  }
}

// Subtracts the first `count` holes, which all overlap the piece. Each call has fewer holes than
// its caller or half of its zones, so the recursion stays shallow.
simd fn Patch.split(edit self, piece: Key, route: Route, count: Int, edit pools: [Pool; 2]) {
  require 0 < count <= max_holes
  spec whole = route.parcels(piece, sets_of(old pools))
  spec holes = (old @keys)[..count]
  proved require @can_subtract(piece, route, count, pools), @plan.all_overlap(holes, whole)
  claim @has_subtracted(old self, whole, count)
    and @is_ready(pools)
    and have_grown(pools, old pools)

  hole = @choose_hole(piece, count)
  proof pairs_decide(whole, @plan.hole(hole))
  if @shared[number_of(hole)] != route.pairs {
    @split_zones(piece, route, hole, count, edit pools)
    return
  }

  prove every point: Point {
    if whole.has(point) and extent_of(hole).has(point) { @plan.takes(holes, point) }
  }

  var outside = Outside.of(piece, hole)
  while outside.next() is some(part) {
    invariant @is_ready(pools) and have_grown(pools, old pools) and @has_reordered(old self, count)
    invariant every point: Point {
      holders(@left, point)
          + Int(outside.has(point) and whole.has_zones(point) and not @plan.takes(holes, point))
        == holders(old @left, point) + Int(whole.has(point) and not @plan.takes(holes, point))
    }

    spec before = self
    prove route.parcels(part, sets_of(pools)) == Parcels { ..whole, extent: extent_of(part) }
    proof same_holes(@plan, @keys, old @keys, count)
    @finish(part, route, count, edit pools, checks_zones: false)
    proof reordered_twice(@keys, before.keys, old @keys, count, count)
  }
}

// The same as `split`, but a hole needn't overlap the piece. Unless this checks their zones, each
// has to have some of the piece's.
inline fn Patch.finish(
  edit self,
  piece: Key,
  route: Route,
  count: Int,
  edit pools: [Pool; 2],
  checks_zones: Bool,
) {
  require 0 < count <= max_holes
  spec whole = route.parcels(piece, sets_of(old pools))
  proved require @can_subtract(piece, route, count, pools)
  proved require checks_zones
    or every hole in @keys[..count] { @plan.hole(hole).shares_zones(whole) }
  claim @has_subtracted(old self, whole, count)
    and @is_ready(pools)
    and have_grown(pools, old pools)

  prove every hole in @keys[..count] {
    is_counted(@shared[number_of(hole)], route.pairs, whole, @plan.hole(hole))
  } by {
    pairs_decide(whole, @plan.hole(hole))
  }

  gathered = @gather(piece, route.pairs, count, checks_zones, proof_only(whole))
  proof same_holes(@plan, @keys, old @keys, count)
  left = gathered else return
  spec before = self
  prove every point: Point {
    if whole.has(point) {
      @plan.takes(@keys[..left], point) == @plan.takes(@keys[..count], point)
    }
  }

  if left == 0 { @keep(piece, route, pools) } else { @split(piece, route, left, edit pools) }
  proof reordered_twice(@keys, before.keys, old @keys, left, count)
}

inline fn Patch.choose_hole(self, piece: Key, count: Int) -> Key {
  require 0 < count <= max_holes
  claim @keys[..count].has(result)

  stride = (count + holes_to_compare - 1) / holes_to_compare
  var best = @keys[0], best_volume = 0.0, at = stride / 2
  while at < count {
    hole = @keys[at]
    common = intersection(piece, hole)
    volume =
      F64(@shared[number_of(hole)]) * @width(common, 0) * @width(common, 1) * @width(common, 2)
    best = if volume > best_volume { hole } else { best }
    best_volume = if volume > best_volume { volume } else { best_volume }
    at += stride
  }

  best
}

inline fn Patch.width(self, key: Key, axis: Int) -> F64 {
  F64(@axes[axis].highs[high_of(key, axis)] - @axes[axis].lows[low_of(key, axis)]) + 1.0
}

// Moves the holes that overlap the piece to the front, and counts them. Returns none as soon as it
// comes to one that takes all of it.
inline fn Patch.gather(
  edit self,
  piece: Key,
  pairs: Int,
  candidates: Int,
  checks_zones: Bool,
  whole: ProofOnly<Parcels>,
) -> Int? {
  require 0 < candidates <= max_holes
  proved require keys.is_key(piece), whole.extent == extent_of(piece)
  proved require every hole in @keys[..candidates] {
    keys.is_key(hole)
      and is_counted(@shared[number_of(hole)], pairs, whole, @plan.hole(hole))
      and (checks_zones or @plan.hole(hole).shares_zones(whole))
  }

  claim is_reordered(@keys, old @keys, candidates)
  claim match result {
    some(count) => 0 <= count <= candidates
      and every at in 0..candidates { @plan.hole(@keys[at]).overlaps(whole) == (at < count) }
    none => any hole in (old @keys)[..candidates] { @plan.hole(hole).contains(whole) }
  }

  reach = reach_of(piece)
  var count = 0
  for group in 0..candidates.ceil_div(64) {
    invariant @plan.has_sorted(@keys, old @keys, whole, count, min(64 * group, candidates))

    first = 64 * group
    var near = @near(reach, first, min(candidates - first, 64))
    spec end = min(first + 64, candidates)
    spec var next = first
    while near != 0 {
      invariant first <= next <= end and @plan.has_sorted(@keys, old @keys, whole, count, next)
      invariant every k in 0..64 {
        has_bit(near, k)
          == (next <= first + k < end and whole.extent.overlaps(extent_of((old @keys)[first + k])))
      }

      at = first + masks.first_set_bit(near)

      proof sorted_past(@plan, @keys, old @keys, whole, count, next, at)
      near = masks.clear_first_set_bit(near)
      spec next = at + 1

      hole = @keys[at]
      shared = @shared[number_of(hole)]
      prove hole == (old @keys)[at] and is_counted(shared, pairs, whole, @plan.hole(hole))
      if checks_zones and shared == 0 {
        proof sorted_past(@plan, @keys, old @keys, whole, count, at, at + 1)
        continue
      }

      if keys.contains(hole, piece) & (shared == pairs) { return none }
      proof sorted_one_more(@plan, @keys, old @keys, whole, count, at)
      @keys[at] = @keys[count]
      @keys[count] = hole
      count += 1
    }
  }

  count
}

// A bit for each of `count` holes from `first` on whose ranges are within reach.
inline fn Patch.near(self, reach: Key, first: Int, count: Int) -> u64 {
  require 0 < count <= 64, 0 <= first, first + count <= max_holes
  claim every k in 0..64 {
    has_bit(result, k) == (k < count and keys.contains(@keys[first + k], reach))
  }

  var near: u64 = 0
  for group in 0..count by 8 {
    invariant every k in 0..64 {
      has_bit(near, k) == (k < group and keys.contains(@keys[first + k], reach))
    }

    own = @keys[first + group..][..8]
    var found: u32 = 0
    for k in 0..8 {
      found |= if keys.contains(own[k], reach) { u32(1) << k } else { 0 }
    }

    prove found < 256 and every k in 0..8 { has_bit(found, k) == keys.contains(own[k], reach) }
    near |= u64(found) << group
  }

  near & (u64.max_value() >> (64 - count))
}

// The hole doesn't have all of the piece's zones.
fn Patch.split_zones(
  edit self,
  piece: Key,
  route: Route,
  hole: Key,
  count: Int,
  edit pools: [Pool; 2],
) {
  require 0 < count <= max_holes
  spec whole = route.parcels(piece, sets_of(old pools))
  spec holes = (old @keys)[..count]
  proved require @can_subtract(piece, route, count, pools),
    holes.has(hole),
    @plan.hole(hole).overlaps(whole)
  claim @has_subtracted(old self, whole, count)
    and @is_ready(pools)
    and have_grown(pools, old pools)

  taken = [@from[number_of(hole)], @to[number_of(hole)]]
  parts = parts_without(piece, route, hole, taken, count, edit pools)
  spec (sets, divided) = (sets_of(pools), pools)
  spec pieces = parcels_of_parts(parts, sets)
  prove every point: Point {
    if @plan.hole(hole).has(point) { @plan.takes(holes, point) }
  }

  prove every point: Point {
    @plan.takes(holes, point) or holders(pieces, point) == Int(whole.has(point))
  }

  saved = @keys[..count].map(key => (number_of(key), @shared[number_of(key)]))
  var counted = route
  for at, (part, part_route) in parts {
    invariant @is_ready(pools)
      and have_grown(pools, divided)
      and is_reordered(@keys, old @keys, count)
    invariant counted.is_known(sets) and @has_counted(count, counted, sets)
    invariant every number in 0..max_holes {
      has_number(holes, number) or @shared[number] == (old @shared)[number]
    }

    invariant every point: Point {
      holders(@left, point)
        == holders(old @left, point)
          + if @plan.takes(holes, point) { 0 } else { holders(pieces[..at], point) }
    }

    proof same_holes(@plan, @keys, old @keys, count)
    prove part_route.is_proper(sets) and part_route.parcels(part, sets_of(pools)) == pieces[at]
    if part_route != counted {
      @count_shared(count, part_route, edit pools)
      counted = part_route
    }

    spec before = self
    prove @has_counted(count, counted, sets) and @has_counted(count, counted, sets_of(pools))
    @finish(part, part_route, count, edit pools, checks_zones: true)
    proof reordered_twice(@keys, before.keys, old @keys, count, count)
    proof same_holes(@plan, @keys, before.keys, count)
    prove every point: Point {
      holders(pieces[..at + 1], point) == holders(pieces[..at], point) + Int(pieces[at].has(point))
    }
  }

  for at, (number, shared) in saved {
    invariant every other in 0..max_holes {
      has_number(holes[at..], other) or @shared[other] == (old @shared)[other]
    }

    @shared[number] = shared
  }
}

// Returns what's left of the piece without the hole, which has the zones in `taken`, or else its
// halves.
inline fn parts_without(
  piece: Key,
  route: Route,
  hole: Key,
  taken: [SetId; 2],
  count: Size,
  edit pools: [Pool; 2],
) -> List<(Key, Route)> {
  spec sets = sets_of(old pools)
  spec whole = route.parcels(piece, sets)
  spec without = Parcels {
    extent: extent_of(hole),
    from: set_at(sets.from, taken[0]),
    to: set_at(sets.to, taken[1]),
  }

  proved require keys.can_cut(piece, hole), route.is_proper(sets), without.shares_zones(whole)
  claim have_grown(pools, old pools) and are_parts_of(result, piece, sets_of(pools))
  claim is_without(parcels_of_parts(result, sets_of(pools)), whole, without)
    or (count >= many_holes and is_partition(parcels_of_parts(result, sets_of(pools)), whole))

  own = [route.from, route.to]
  if axis_to_halve(own, taken, count, edit pools) is some(axis) {
    (lower, upper) = pools[axis].halves(own[axis])
    routes = if axis == 0 {
      (route_of(lower, own[1], pools), route_of(upper, own[1], pools))
    } else {
      (route_of(own[0], lower, pools), route_of(own[0], upper, pools))
    }

    spec halves = [routes.0.parcels(piece, sets_of(pools)), routes.1.parcels(piece, sets_of(pools))]
    prove parcels_of_parts([(piece, routes.0), (piece, routes.1)], sets_of(pools)) == halves
    prove every point: Point {
      Int(halves[0].has(point)) + Int(halves[1].has(point)) == Int(whole.has(point))
    }

    prove is_partition(halves, whole)
    return [(piece, routes.0), (piece, routes.1)]
  }

  (from, to) = (pools[0].inside(own[0], taken[0]), pools[1].inside(own[1], taken[1]))
  other_to = if to == own[1] { none } else { some(pools[1].outside(own[1], taken[1])) }
  other_from = if from == own[0] { none } else { some(pools[0].outside(own[0], taken[0])) }
  core = route_of(from, to, pools)

  spec made = sets_of(pools)
  spec inner = core.parcels(piece, made)
  prove inner.from.is_part(whole.from, without.from, true)
    and inner.to.is_part(whole.to, without.to, true)
  prove core.is_proper(made)
  var parts = List<(Key, Route)>(), outside = Outside.of(piece, hole)
  while outside.next() is some(part) {
    invariant outside.piece == piece and outside.hole == hole and are_parts_of(parts, piece, made)
    invariant every point: Point {
      holders(parcels_of_parts(parts, made), point)
          + Int(outside.has(point) and inner.has_zones(point))
        == Int(inner.has(point) and not without.extent.has(point))
    }

    add_part(edit parts, part, core, proof_only(made))
  }

  prove every point: Point {
    holders(parcels_of_parts(parts, made), point)
      == Int(inner.has(point) and not without.has(point))
  }

  if other_to is some(others) {
    prove made.to[others].is_part(whole.to, without.to, false) and not made.to[others].is_empty()
    add_part(edit parts, piece, route_of(from, others, pools), proof_only(made))
  }

  prove are_parts_of(parts, piece, made)
  prove every point: Point {
    holders(parcels_of_parts(parts, made), point)
      == Int(whole.has(point) and without.from.has(point.zones[0]) and not without.has(point))
  }

  if other_from is some(others) {
    prove made.from[others].is_part(whole.from, without.from, false)
      and not made.from[others].is_empty()
    add_part(edit parts, piece, route_of(others, own[1], pools), proof_only(made))
  }

  prove is_without(parcels_of_parts(parts, made), whole, without)
  parts
}

inline fn add_part(edit parts: List<(Key, Route)>, part: Key, route: Route, sets: ProofOnly<Sets>) {
  claim parts == old parts + [(part, route)]
  claim every point: Point {
    holders(parcels_of_parts(parts, sets), point)
      == holders(parcels_of_parts(old parts, sets), point)
        + Int(route.parcels(part, sets).has(point))
  }

  parts.push((part, route))
}

inline fn Patch.keep(edit self, piece: Key, route: Route, pools: [Pool; 2]) {
  spec kept = route.parcels(piece, sets_of(pools))
  proved require @is_ready(pools), route.is_proper(sets_of(pools)), @plan.fits(extent_of(piece))
  claim @is_ready(pools) and @left == old @left + [kept]

  var shape = Shape { lanes: [0, 0, 0, 0, 0, 0, route.from, route.to] }
  for axis in 0..3 {
    shape.lanes[axis] = @axes[axis].cuts[low_of(piece, axis)]
    shape.lanes[3 + axis] = 1 - @axes[axis].cuts[high_of(piece, axis) + 1]
  }

  prove shape.parcels(sets_of(pools)) == @plan.expanded(kept) and shape.is_proper(sets_of(pools))
  @found.push(shape)
  @left = proof_only(@left + [kept])
}
