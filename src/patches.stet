// Finishes the search of a piece that has up to a thousand holes, which is where most of a large
// search's time goes. It makes the same choices as `subtraction`, on smaller numbers.
//
// So few holes have few distinct ends, and those are ranked again. Then a shape's ranges fit one
// word, a *key*, and one subtraction compares all six ends of two keys.
import hint
import masks
import ./shapes { Shape }
import ./subtraction { axis_to_halve, holes_to_compare }
import ./tables { Scale }
import ./zone_pool { Pool }
import ./zone_sets { SetId }

pub const max_holes = 1024
const max_ranks = 256

// A key has six fields of eight bits, each with a spare bit above it. From the lowest, they are the
// low and then 255 less the high of value, size and weight. So in each, a smaller number makes a
// larger box. A hole's key has its number in the top ten bits.
type Key = u64

const field_bits = 9
const ones: u64 = 0b000000001_000000001_000000001_000000001_000000001_000000001
const low_fields: u64 = 0b000000000_011111111_000000000_011111111_000000000_011111111
const fields = ones * 255
const spares = ones * 256

inline fn shift_of(axis: Int) -> Int { (2 - axis) * 2 * field_bits }
inline fn low_of(key: Key, axis: Int) -> Int { Int((key >> shift_of(axis)) & 255) }
inline fn high_of(key: Key, axis: Int) -> Int { Int((~key >> (shift_of(axis) + field_bits)) & 255) }
inline fn number_of(key: Key) -> Int { Int(key >> (6 * field_bits)) }

// Has the spare bit of each field in which `key` is at most `limit`.
inline fn at_most(key: Key, limit: Key) -> u64 { ((limit | spares) -% key) & spares }

inline fn intersection(piece: Key, hole: Key) -> Key {
  keeps = at_most(hole, piece)
  kept_fields = keeps -% (keeps >> 8)
  ((piece & kept_fields) | (hole & ~kept_fields)) & fields
}

// The most that each field of a key can be if it overlaps this one.
inline fn reach_of(key: Key) -> Key {
  (((key & low_fields) <<% field_bits) | ((key >> field_bits) & low_fields)) ^ fields
}

// One axis's ranks. Rank r starts at the table's rank `cuts[r]`.
type Axis { cuts: [i32; max_ranks + 1], lows: [Int; max_ranks], highs: [Int; max_ranks] }

// A piece's zones, and how many pairs of a from and a to they make.
type Route { from: SetId, to: SetId, pairs: Int }

pub type Patch {
  keys: [Key; max_holes + 16],
  rules: [u32; max_holes],  // By a hole's number, as the next two are.
  from: [SetId; max_holes],
  to: [SetId; max_holes],
  shared: [Int; max_holes],  // How many of the current piece's pairs of zones it has.
  axes: [Axis; 3],
  rank_of_cut: List<u16> = [],  // This is all zeros, except while an axis is being ranked.
  found: List<Shape> = [],
}

pub fn Patch.new() -> Patch {
  Patch {
    keys: [0; max_holes + 16],
    rules: [0; max_holes],
    from: [0; max_holes],
    to: [0; max_holes],
    shared: [0; max_holes],
    axes: [Axis { cuts: [0; max_ranks + 1], lows: [0; max_ranks], highs: [0; max_ranks] }; 3],
  }
}

// Every hole overlaps the piece, and none takes all of it. This adds the remainder to `pieces`, or
// returns false and changes nothing if the holes have too many ends.
pub simd fn Patch.search(
  edit self,
  piece: Shape,
  rules: [Shape],
  scales: [Scale],
  edit holes: [u32],
  edit pools: [Pool; 2],
  edit pieces: List<Shape>,
) -> Bool {
  require 0 < holes.size <= max_holes

  hint.no_inline()
  for number in 0..holes.size { @keys[number] = u64(number) << (6 * field_bits) }
  var whole: Key = 0
  for axis in 0..3 {
    count = @rank(axis, piece, rules, holes, scales[axis]) else return false
    whole |= u64(max_ranks - count) << (shift_of(axis) + field_bits)
  }

  route = route_of(piece.zones(0), piece.zones(1), pools)
  for number, rule in holes {
    (@rules[number], @from[number], @to[number]) =
      (rule, rules[rule].zones(0), rules[rule].zones(1))
    @count_shared(number, route, edit pools)
  }

  @split(whole, route, holes.size, edit pools)
  for at, edit hole in holes { hole = @rules[number_of(@keys[at])] }
  pieces.extend(@found)
  @found.clear()
  true
}

// Ranks the holes' ends, as far as they're inside the piece, and puts them in their keys. Returns
// how many ranks there are, or none if that's too many.
inline fn Patch.rank(
  edit self,
  axis: Int,
  piece: Shape,
  rules: [Shape],
  holes: [u32],
  scale: Scale,
) -> Int? {
  (start, end) = (piece.low(axis), piece.high(axis) + 1)
  @rank_of_cut.grow_to(scale.ranks.size + 1, 0)
  edit rank_of = @rank_of_cut[..]
  var cuts = [i32(0); max_ranks + 3], count = 2
  (cuts[0], cuts[1], rank_of[start], rank_of[end]) = (start, end, 1, 1)
  for rule in holes {
    if count > max_ranks + 1 { break }
    for cut in [max(rules[rule].low(axis), start), min(rules[rule].high(axis) + 1, end)] {
      cuts[count] = cut
      count += Int(rank_of[cut] == 0)
      rank_of[cut] = 1
    }
  }

  fits = count <= max_ranks + 1
  if fits {
    cuts[..count].sort()
    edit ranked = @axes[axis]
    for rank, cut in cuts[..count] { (rank_of[cut], ranked.cuts[rank]) = (u16(rank), cut) }
    for rank in 0..count - 1 {
      ranked.lows[rank] = scale.ranks[cuts[rank]].low
      ranked.highs[rank] = scale.ranks[cuts[rank + 1] - 1].high
    }

    for number, rule in holes {
      low = u64(rank_of[max(rules[rule].low(axis), start)])
      below_top = max_ranks - u64(rank_of[min(rules[rule].high(axis) + 1, end)])
      @keys[number] |= (low | (below_top << field_bits)) << shift_of(axis)
    }
  }

  for cut in cuts[..count] { rank_of[cut] = 0 }
  if fits { count - 1 } else { none }
}

fn route_of(from: SetId, to: SetId, pools: [Pool; 2]) -> Route {
  Route { from, to, pairs: pools[0].count(from) * pools[1].count(to) }
}

inline fn Patch.count_shared(edit self, number: Int, route: Route, edit pools: [Pool; 2]) {
  @shared[number] =
    pools[0].shared(route.from, @from[number]) * pools[1].shared(route.to, @to[number])
}

// Subtracts the first `count` holes, which all overlap the piece. Each call has fewer holes than
// its caller or half of its zones, so the recursion stays shallow.
simd fn Patch.split(edit self, piece: Key, route: Route, count: Int, edit pools: [Pool; 2]) {
  require 0 < count <= max_holes

  hole = @choose_hole(piece, count)
  if @shared[number_of(hole)] != route.pairs {
    @split_zones(piece, route, hole, count, edit pools)
    return
  }

  each_outside(piece, hole, part => {
    left = @gather(part, route.pairs, count, checks_zones: false) else return
    if left == 0 { @keep(part, route) } else { @split(part, route, left, edit pools) }
  })
}

// Visits the parts of the piece that are outside the hole's ranges, in the order that `subtraction`
// pops them.
inline fn each_outside(piece: Key, hole: Key, visit: fn(Key)) {
  common = intersection(piece, hole)
  beyond = reach_of(hole) +% ones
  var trims = ~at_most(hole, piece) & spares
  while trims != 0 {
    (later_axes, other_end) = part_masks[masks.first_set_bit(trims) / 8]
    visit((common & ~later_axes) | (piece & later_axes & ~other_end) | (beyond & other_end))
    trims = masks.clear_first_set_bit(trims)
  }
}

// Field f's spare bit is in byte f + 1. For the part that it trims off, these are the fields of its
// own axis and the later ones, and the field for the other end of its axis.
const part_masks: [(u64, u64); 9] = [
  (0, 0),
  part_masks_of(0),
  part_masks_of(1),
  part_masks_of(2),
  part_masks_of(3),
  part_masks_of(4),
  part_masks_of(5),
  (0, 0),
  (0, 0),
]

fn part_masks_of(field: Int) -> (u64, u64) {
  ((u64(1) << ((field / 2 + 1) * 2 * field_bits)) - 1, u64(255) << ((field ^ 1) * field_bits))
}

inline fn Patch.choose_hole(self, piece: Key, count: Int) -> Key {
  require 0 < count <= max_holes

  stride = (count + holes_to_compare - 1) / holes_to_compare
  var best = @keys[0], best_volume = 0.0, at = stride / 2
  while at < count {
    hole = @keys[at]
    common = intersection(piece, hole)
    volume =
      F64(@shared[number_of(hole)]) * @width(common, 0) * @width(common, 1) * @width(common, 2)
    best = if volume > best_volume { hole } else { best }
    best_volume = if volume > best_volume { volume } else { best_volume }
    at += stride
  }

  best
}

inline fn Patch.width(self, key: Key, axis: Int) -> F64 {
  F64(@axes[axis].highs[high_of(key, axis)] - @axes[axis].lows[low_of(key, axis)]) + 1.0
}

// Moves the holes that overlap the piece to the front, and counts them. Returns none as soon as it
// comes to one that takes all of it.
inline fn Patch.gather(
  edit self,
  piece: Key,
  pairs: Int,
  candidates: Int,
  checks_zones: Bool = false,
) -> Int? {
  require 0 < candidates <= max_holes

  reach = reach_of(piece)
  var count = 0
  for first in 0..candidates by 64 {
    var near = @near(reach, first, min(candidates - first, 64))
    while near != 0 {
      at = first + masks.first_set_bit(near)
      near = masks.clear_first_set_bit(near)
      hole = @keys[at]
      shared = @shared[number_of(hole)]
      if checks_zones and shared == 0 { continue }
      if ((at_most(hole, piece) ^ spares) | u64.wrap(shared ^ pairs)) == 0 { return none }
      @keys[at] = @keys[count]
      @keys[count] = hole
      count += 1
    }
  }

  count
}

// A bit for each of `count` holes from `first` on whose ranges are within reach.
inline fn Patch.near(self, reach: Key, first: Int, count: Int) -> u64 {
  require 0 < count <= 64, 0 <= first, first + count <= max_holes

  var near: u64 = 0
  for group in 0..count by 8 {
    keys = @keys[first + group..][..8]
    var found: u32 = 0
    for k in 0..8 {
      found |= if at_most(keys[k], reach) == spares { u32(1) << k } else { 0 }
    }

    near |= u64(found) <<% group
  }

  near & (u64.max_value() >> (64 - count))
}

// The hole doesn't have all of the piece's zones.
fn Patch.split_zones(
  edit self,
  piece: Key,
  route: Route,
  hole: Key,
  count: Int,
  edit pools: [Pool; 2],
) {
  hint.no_inline()
  own = [route.from, route.to]
  taken = [@from[number_of(hole)], @to[number_of(hole)]]
  var parts = List<(Key, Route)>()
  if axis_to_halve(own, taken, count, edit pools) is some(axis) {
    (lower, upper) = pools[axis].halves(own[axis])
    for half in [lower, upper] {
      parts.push(
        (
          piece,
          if axis == 0 { route_of(half, own[1], pools) } else { route_of(own[0], half, pools) },
        )
      )
    }
  } else {
    (from, to) = (pools[0].inside(own[0], taken[0]), pools[1].inside(own[1], taken[1]))
    core = route_of(from, to, pools)
    each_outside(piece, hole, part => parts.push((part, core)))
    if to != own[1] {
      others = pools[1].outside(own[1], taken[1])
      parts.push((piece, route_of(from, others, pools)))
    }

    if from != own[0] {
      others = pools[0].outside(own[0], taken[0])
      parts.push((piece, route_of(others, own[1], pools)))
    }
  }

  saved = @keys[..count].map(key => (number_of(key), @shared[number_of(key)]))
  var counted = route
  for (part, part_route) in parts {
    if part_route != counted {
      for at in 0..count { @count_shared(number_of(@keys[at]), part_route, edit pools) }
      counted = part_route
    }

    left = @gather(part, part_route.pairs, count, checks_zones: true) else continue
    if left == 0 { @keep(part, part_route) } else { @split(part, part_route, left, edit pools) }
  }

  for (number, shared) in saved { @shared[number] = shared }
}

fn Patch.keep(edit self, piece: Key, route: Route) {
  hint.no_inline()
  var shape = Shape { lanes: [0, 0, 0, 0, 0, 0, route.from, route.to] }
  for axis, ranked in @axes {
    shape.lanes[axis] = ranked.cuts[low_of(piece, axis)]
    shape.lanes[3 + axis] = 1 - ranked.cuts[high_of(piece, axis) + 1]
  }

  @found.push(shape)
}
