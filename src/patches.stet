// Finishes the search of a piece that has up to a thousand holes, which is where most of a large
// search's time goes. It makes the same choices as `subtraction`, on smaller numbers.
//
// So few holes have few distinct ends, and those are ranked again. Then a shape's ranges fit one
// word, a *key*, and one subtraction compares all six ends of two keys.
import masks
import ./keys {
  Key, Outside, field_bits, high_of, intersection, low_of, number_of, reach_of, shift_of,
}
import ./shapes { Shape }
import ./subtraction { axis_to_halve, holes_to_compare }
import ./tables { Scale }
import ./zone_pool { Pool }
import ./zone_sets { SetId, each_bit }

pub const max_holes = 1024
const max_ranks = 256
const max_cuts = 1 << 16

// One axis's ranks. Rank r starts at the table's rank `cuts[r]`.
type Axis { cuts: [i32; max_ranks], lows: [Int; max_ranks], highs: [Int; max_ranks] }

// A piece's zones, and how many pairs of a from and a to they make.
type Route { from: SetId, to: SetId, pairs: Int }

pub type Patch {
  keys: [Key; max_holes + 16],
  rules: [u32; max_holes],  // By a hole's number, as the next two are.
  from: [SetId; max_holes],
  to: [SetId; max_holes],
  shared: [Int; max_holes],  // How many of the current piece's pairs of zones it has.
  axes: [Axis; 3],
  origins: SetId = 0,  // Where the whole piece is from.
  // Each hole's ends as places in `fields`, and then the piece's.
  places: [[u16; 8]; max_holes + 1],
  fields: List<u8>,  // For each cut in the piece, whether a hole has it, and then its rank.
  found: List<Shape> = [],
}

pub fn Patch.new() -> Patch {
  Patch {
    keys: [0; max_holes + 16],
    rules: [0; max_holes],
    from: [0; max_holes],
    to: [0; max_holes],
    shared: [0; max_holes],
    places: [[0; 8]; max_holes + 1],
    fields: List.filled(max_cuts, u8(0)),
    axes: [Axis { cuts: [0; max_ranks], lows: [0; max_ranks], highs: [0; max_ranks] }; 3],
  }
}

// Every hole overlaps the piece, and none takes all of it. This adds the remainder to `pieces`, or
// returns false and changes nothing if the holes have too many ends.
pub simd fn Patch.search(
  edit self,
  piece: Shape,
  rules: [Shape],
  scales: [Scale],
  edit holes: [u32],
  edit pools: [Pool; 2],
  edit pieces: List<Shape>,
) -> Bool {
  require 0 < holes.size <= max_holes

  whole = @make_keys(piece, rules, scales, holes) else return false
  route = route_of(piece.zones(0), piece.zones(1), pools)
  for number, rule in holes {
    (@rules[number], @from[number], @to[number]) =
      (rule, rules[rule].zones(0), rules[rule].zones(1))
  }

  @origins = route.from
  @count_shared(holes.size, route, edit pools)
  @split(whole, route, holes.size, edit pools)
  for at, edit hole in holes { hole = @rules[number_of(@keys[at])] }
  pieces.extend(@found)
  @found.clear()
  true
}

// Makes the holes' keys, and returns the piece's, or none if they have too many ends.
inline fn Patch.make_keys(
  edit self,
  piece: Shape,
  rules: [Shape],
  scales: [Scale],
  holes: [u32],
) -> Key? {
  // The axes' cuts are laid end to end, and each end of a hole becomes the place of its cut.
  var bases = [0; 4], offsets = [i32(0); 8]
  for axis in 0..3 {
    bases[axis + 1] = bases[axis] + (Int(piece.high(axis) - piece.low(axis)) + 2).round_up(64)
    offsets[axis] = i32(bases[axis]) - piece.low(axis)
    offsets[3 + axis] = offsets[axis] + 1
  }

  if bases[3] > max_cuts { return none }
  @fields[..bases[3]].fill(0)
  @note_cuts(max_holes, piece, offsets)
  for number, rule in holes {
    @note_cuts(number, piece.within_ranges(rules[rule]), offsets)
  }

  for axis in 0..3 {
    if not @rank(axis, bases[axis], bases[axis + 1], piece.low(axis), scales[axis]) { return none }
  }

  for number in 0..holes.size {
    @keys[number] = @key_of(number) | (u64(number) << (6 * field_bits))
  }

  @key_of(max_holes)
}

inline fn Patch.note_cuts(edit self, number: Int, shape: Shape, offsets: [i32; 8]) {
  edit places = @places[number]
  for k in 0..8 {
    places[k] =
      u16(offsets[k] + if k < 3 { shape.lanes[k] } else if k < 6 { -shape.lanes[k] } else { 0 })
  }

  for k in 0..6 { @fields[places[k]] = 1 }
}

// Ranks the cuts in `fields[start..end]`, whose first is the table's rank `first`. Returns false if
// there are too many.
inline fn Patch.rank(edit self, axis: Int, start: Int, end: Int, first: i32, scale: Scale) -> Bool {
  edit ranked = @axes[axis]
  var count = 0
  for block in start..end by 64 {
    edit own = @fields[block..][..64]
    cuts = masks.bitmask_x64(k => own[k] != 0)
    if count + cuts.count_ones() > max_ranks { return false }
    each_bit(cuts, k => {
      (own[k], ranked.cuts[count]) = (u8(count), first + i32(block - start + k))
      count += 1
    })
  }

  for rank in 0..count - 1 {
    ranked.lows[rank] = scale.ranks[ranked.cuts[rank]].low
    ranked.highs[rank] = scale.ranks[ranked.cuts[rank + 1] - 1].high
  }

  true
}

inline fn Patch.key_of(self, number: Int) -> Key {
  var key: Key = 0
  for axis in 0..3 {
    low = u64(@fields[@places[number][axis]])
    below_top = 256 - u64(@fields[@places[number][3 + axis]])
    key |= (low | (below_top << field_bits)) << shift_of(axis)
  }

  key
}

fn route_of(from: SetId, to: SetId, pools: [Pool; 2]) -> Route {
  Route { from, to, pairs: pools[0].count(from) * pools[1].count(to) }
}

// Counts them for the first `count` holes.
simd fn Patch.count_shared(edit self, count: Int, route: Route, edit pools: [Pool; 2]) {
  // Every hole overlaps the piece that this is part of.
  has_one_origin = pools[0].count(route.from) == 1 and route.from == @origins
  for key in @keys[..count] {
    number = number_of(key)
    origins = if has_one_origin { 1 } else { pools[0].shared(route.from, @from[number]) }
    @shared[number] = origins * pools[1].shared(route.to, @to[number])
  }
}

// Subtracts the first `count` holes, which all overlap the piece. Each call has fewer holes than
// its caller or half of its zones, so the recursion stays shallow.
simd fn Patch.split(edit self, piece: Key, route: Route, count: Int, edit pools: [Pool; 2]) {
  require 0 < count <= max_holes

  hole = @choose_hole(piece, count)
  if @shared[number_of(hole)] != route.pairs {
    @split_zones(piece, route, hole, count, edit pools)
    return
  }

  var outside = Outside.of(piece, hole)
  while outside.next() is some(part) {
    left = @gather(part, route.pairs, count, checks_zones: false) else continue
    if left == 0 { @keep(part, route) } else { @split(part, route, left, edit pools) }
  }
}

inline fn Patch.choose_hole(self, piece: Key, count: Int) -> Key {
  require 0 < count <= max_holes

  stride = (count + holes_to_compare - 1) / holes_to_compare
  var best = @keys[0], best_volume = 0.0, at = stride / 2
  while at < count {
    hole = @keys[at]
    common = intersection(piece, hole)
    volume =
      F64(@shared[number_of(hole)]) * @width(common, 0) * @width(common, 1) * @width(common, 2)
    best = if volume > best_volume { hole } else { best }
    best_volume = if volume > best_volume { volume } else { best_volume }
    at += stride
  }

  best
}

inline fn Patch.width(self, key: Key, axis: Int) -> F64 {
  F64(@axes[axis].highs[high_of(key, axis)] - @axes[axis].lows[low_of(key, axis)]) + 1.0
}

// Moves the holes that overlap the piece to the front, and counts them. Returns none as soon as it
// comes to one that takes all of it.
inline fn Patch.gather(
  edit self,
  piece: Key,
  pairs: Int,
  candidates: Int,
  checks_zones: Bool = false,
) -> Int? {
  require 0 < candidates <= max_holes

  reach = reach_of(piece)
  var count = 0
  for first in 0..candidates by 64 {
    var near = @near(reach, first, min(candidates - first, 64))
    while near != 0 {
      at = first + masks.first_set_bit(near)
      near = masks.clear_first_set_bit(near)
      hole = @keys[at]
      shared = @shared[number_of(hole)]
      if checks_zones and shared == 0 { continue }
      if keys.contains(hole, piece) & (shared == pairs) { return none }
      @keys[at] = @keys[count]
      @keys[count] = hole
      count += 1
    }
  }

  count
}

// A bit for each of `count` holes from `first` on whose ranges are within reach.
inline fn Patch.near(self, reach: Key, first: Int, count: Int) -> u64 {
  require 0 < count <= 64, 0 <= first, first + count <= max_holes
  claim every k in 0..64 {
    has_bit(result, k) == (k < count and keys.contains(@keys[first + k], reach))
  }

  var near: u64 = 0
  for group in 0..count by 8 {
    invariant every k in 0..64 {
      has_bit(near, k) == (k < group and keys.contains(@keys[first + k], reach))
    }

    own = @keys[first + group..][..8]
    var found: u32 = 0
    for k in 0..8 {
      found |= if keys.contains(own[k], reach) { u32(1) << k } else { 0 }
    }

    prove found < 256 and every k in 0..8 { has_bit(found, k) == keys.contains(own[k], reach) }
    near |= u64(found) << group
  }

  near & (u64.max_value() >> (64 - count))
}

// The hole doesn't have all of the piece's zones.
fn Patch.split_zones(
  edit self,
  piece: Key,
  route: Route,
  hole: Key,
  count: Int,
  edit pools: [Pool; 2],
) {
  own = [route.from, route.to]
  taken = [@from[number_of(hole)], @to[number_of(hole)]]
  var parts = List<(Key, Route)>()
  if axis_to_halve(own, taken, count, edit pools) is some(axis) {
    (lower, upper) = pools[axis].halves(own[axis])
    for half in [lower, upper] {
      parts.push(
        (
          piece,
          if axis == 0 { route_of(half, own[1], pools) } else { route_of(own[0], half, pools) },
        )
      )
    }
  } else {
    (from, to) = (pools[0].inside(own[0], taken[0]), pools[1].inside(own[1], taken[1]))
    core = route_of(from, to, pools)
    var outside = Outside.of(piece, hole)
    while outside.next() is some(part) { parts.push((part, core)) }
    if to != own[1] {
      others = pools[1].outside(own[1], taken[1])
      parts.push((piece, route_of(from, others, pools)))
    }

    if from != own[0] {
      others = pools[0].outside(own[0], taken[0])
      parts.push((piece, route_of(others, own[1], pools)))
    }
  }

  saved = @keys[..count].map(key => (number_of(key), @shared[number_of(key)]))
  var counted = route
  for (part, part_route) in parts {
    if part_route != counted {
      @count_shared(count, part_route, edit pools)
      counted = part_route
    }

    left = @gather(part, part_route.pairs, count, checks_zones: true) else continue
    if left == 0 { @keep(part, part_route) } else { @split(part, part_route, left, edit pools) }
  }

  for (number, shared) in saved { @shared[number] = shared }
}

fn Patch.keep(edit self, piece: Key, route: Route) {
  var shape = Shape { lanes: [0, 0, 0, 0, 0, 0, route.from, route.to] }
  for axis, ranked in @axes {
    shape.lanes[axis] = ranked.cuts[low_of(piece, axis)]
    shape.lanes[3 + axis] = 1 - ranked.cuts[high_of(piece, axis) + 1]
  }

  @found.push(shape)
}
