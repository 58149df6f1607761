// A shape's ranges in one word, a *key*, so that one subtraction compares all six ends of two.
import masks
import ./parcels { Extent, Point, Ranks }

// A key has six fields of eight bits, each with a spare bit above it. From the lowest, they are the
// low and then 255 less the high of value, size and weight. So in each, a smaller number makes a
// larger box. A hole's key has its number in the top ten bits.
pub type Key = u64

const field_bits = 9
const ones: u64 = 0b000000001_000000001_000000001_000000001_000000001_000000001
const low_fields: u64 = 0b000000000_011111111_000000000_011111111_000000000_011111111
const fields = ones * 255
const spares = ones * 256

inline fn shift_of(axis: Int) -> Int { (2 - axis) * 2 * field_bits }

pub inline fn low_of(key: Key, axis: Int) -> Int {
  require 0 <= axis < 3
  claim result == extent_of(key).along(axis).low

  Int((key >> shift_of(axis)) & 255)
}

pub inline fn high_of(key: Key, axis: Int) -> Int {
  require 0 <= axis < 3
  claim result == extent_of(key).along(axis).high

  Int((~key >> (shift_of(axis) + field_bits)) & 255)
}

pub inline fn number_of(key: Key) -> Int { Int(key >> (6 * field_bits)) }

// The key whose ranges start at the first three of these ranks, and stop before the others.
pub inline fn of_cuts(cuts: [u8; 6], number: Int) -> Key {
  require 0 <= number < 1024
  proved require cuts[3] > 0, cuts[4] > 0, cuts[5] > 0
  claim is_key(result) and number_of(result) == number
  claim every axis in 0..3 {
    extent_of(result).along(axis) == Ranks { low: cuts[axis], high: cuts[3 + axis] - 1 }
  }

  var key = u64(number) << (6 * field_bits)
  for axis in 0..3 {
    key |= (u64(cuts[axis]) | ((256 - u64(cuts[3 + axis])) << field_bits)) << shift_of(axis)
  }

  key
}

pub spec fn field(key: Key, number: Int) -> Int {
  require 0 <= number < 6
  claim 0 <= result <= 255

  (key >> (field_bits * number)) & 255
}

pub spec fn extent_of(key: Key) -> Extent {
  Extent {
    weight: Ranks { low: field(key, 4), high: 255 - field(key, 5) },
    size: Ranks { low: field(key, 2), high: 255 - field(key, 3) },
    value: Ranks { low: field(key, 0), high: 255 - field(key, 1) },
  }
}

pub spec fn is_key(word: u64) -> Bool { word & spares == 0 }
pub spec fn is_proper(key: Key) -> Bool { is_key(key) and extent_of(key).is_proper() }

// Has the spare bit of each field in which `key` is at most `limit`. Only a hole's number, in
// the bits above those, can wrap.
inline fn at_most(key: Key, limit: Key) -> u64 { ((limit | spares) -% key) & spares }

pub inline fn contains(outer: Key, inner: Key) -> Bool {
  claim if is_key(outer) and is_key(inner) { result == extent_of(outer).contains(extent_of(inner)) }

  at_most(outer, inner) == spares
}

pub inline fn intersection(piece: Key, hole: Key) -> Key {
  claim if is_key(piece) and is_key(hole) {
    is_key(result) and extent_of(result) == extent_of(piece).within(extent_of(hole))
  }

  keeps = at_most(hole, piece)
  kept_fields = keeps - (keeps >> 8)
  ((piece & kept_fields) | (hole & ~kept_fields)) & fields
}

// The most that each field of a key can be if it overlaps this one.
pub inline fn reach_of(key: Key) -> Key {
  claim is_key(result) and every f in 0..6 { field(result, f) == 255 - field(key, f ^ 1) } by bits
  claim every other: Key {
    extent_of(other).contains(extent_of(result)) == extent_of(key).overlaps(extent_of(other))
  }

  (((key & low_fields) << field_bits) | ((key >> field_bits) & low_fields)) ^ fields
}

// The parts of a piece that are outside a hole's ranges, in the order that `subtraction` pops them.
// `trims` has the spare bit of each field that's still to trim off a part.
pub type Outside { pub readonly piece: Key, pub readonly hole: Key, trims: u64 }
  claim @trims & ~trims_of(@piece, @hole) == 0

inline fn trims_of(piece: Key, hole: Key) -> u64 {
  claim result & ~spares == 0
  claim if is_key(piece) and is_key(hole) {
    every f in 0..6 {
      has_bit(result, 9 * f + 8) == (field(hole, f) > field(piece, f))
    }
  } by bits

  ~at_most(hole, piece) & spares
}

pub spec fn can_cut(piece: Key, hole: Key) -> Bool {
  is_proper(piece) and is_proper(hole) and extent_of(piece).overlaps(extent_of(hole))
}

// A parcel is trimmed off by the highest of the hole's fields that it's beyond.
spec fn trimming_field(hole: Extent, point: Point) -> Int {
  if not hole.weight.has(point.ranks[0]) { return 4 + Int(point.ranks[0] > hole.weight.high) }
  if not hole.size.has(point.ranks[1]) { return 2 + Int(point.ranks[1] > hole.size.high) }
  Int(point.ranks[2] > hole.value.high)
}

spec fn is_trimmed(piece: Key, hole: Key, point: Point) -> Bool {
  extent_of(piece).has(point) and not extent_of(hole).has(point)
}

// The parcel is in a part that's still to come.
pub spec fn Outside.has(self, point: Point) -> Bool {
  opaque
  is_trimmed(@piece, @hole, point)
    and has_bit(@trims, 9 * trimming_field(extent_of(@hole), point) + 8)
}

pub inline fn Outside.of(piece: Key, hole: Key) -> Outside {
  claim result.piece == piece and result.hole == hole
  claim if can_cut(piece, hole) {
    every point: Point {
      result.has(point) == (extent_of(piece).has(point) and not extent_of(hole).has(point))
    }
  }

  Outside { piece, hole, trims: trims_of(piece, hole) }
}

pub inline fn Outside.next(edit self) -> Key? {
  claim @piece == old @piece and @hole == old @hole
  claim if result is none {
    every point: Point { not (old self).has(point) and not @has(point) }
  }

  claim if result is some(part) and can_cut(@piece, @hole) {
    is_proper(part) and extent_of(@piece).contains(extent_of(part)) and every point: Point {
      Int(extent_of(part).has(point)) + Int(@has(point)) == Int((old self).has(point))
    }
  }

  if @trims == 0 { return none }
  bit = masks.first_set_bit(@trims)
  @trims = masks.clear_first_set_bit(@trims)
  part_beyond(@piece, @hole, bit)
}

// The part that's trimmed off by the field that has this spare bit.
inline fn part_beyond(piece: Key, hole: Key, bit: Int) -> Key {
  proved require has_bit(trims_of(piece, hole), bit)
  claim if can_cut(piece, hole) {
    is_proper(result) and extent_of(piece).contains(extent_of(result)) and every point: Point {
      extent_of(result).has(point)
        == (is_trimmed(piece, hole, point)
          and bit == 9 * trimming_field(extent_of(hole), point) + 8)
    }
  } by {
    cases bit / 9
  }

  spec trimmer = bit / 9
  prove bit == 8 or bit == 17 or bit == 26 or bit == 35 or bit == 44 or bit == 53

  // Taken a field at a time, the shifts are constants, which keeps this proof and `blend`'s quick.
  prove if is_key(piece) and is_key(hole) { field(hole, trimmer) > field(piece, trimmer) } by {
    cases trimmer
  }

  blend(piece, intersection(piece, hole), beyond(hole), bit)
}

// Each field is one past the hole's other end, unless there's no such rank.
inline fn beyond(hole: Key) -> u64 {
  claim every f in 0..6 {
    field(hole, f ^ 1) == 0 or field(result, f) == 256 - field(hole, f ^ 1)
  } by bits

  reach_of(hole) + ones
}

// The piece, with the earlier axes from `common`, and the other end of this field's from `outer`.
inline fn blend(piece: Key, common: Key, outer: u64, bit: Int) -> Key {
  proved require bit == 8 or bit == 17 or bit == 26 or bit == 35 or bit == 44 or bit == 53
  claim if is_key(piece) and is_key(common) { is_key(result) } by { cases bit / 9 }
  claim every f in 0..6 {
    field(result, f)
      == if f == (bit / 9) ^ 1 {
        field(outer, f)
      } else if f / 2 > bit / 18 {
        field(common, f)
      } else {
        field(piece, f)
      }
  }

  (later_axes, other_end) = part_masks[bit / 8]
  prove every f in 0..6 {
    field(later_axes, f) == if f / 2 <= bit / 18 { 255 } else { 0 }
  } by {
    cases bit / 9
  }

  prove every f in 0..6 {
    field(other_end, f) == if f == (bit / 9) ^ 1 { 255 } else { 0 }
  } by {
    cases bit / 9
  }

  part = (common & ~later_axes) | (piece & later_axes & ~other_end) | (outer & other_end)
  prove every f in 0..6 {
    if field(other_end, f) == 255 {
      field(part, f) == field(outer, f) or field(later_axes, f) != 255
    }
  } by bits

  prove every f in 0..6 {
    if field(other_end, f) == 0 and field(later_axes, f) == 255 {
      field(part, f) == field(piece, f)
    }
  } by bits

  prove every f in 0..6 {
    if field(other_end, f) == 0 and field(later_axes, f) == 0 { field(part, f) == field(common, f) }
  } by bits

  part
}

// Field f's spare bit is in byte f + 1. For the part that it trims off, these are the fields of its
// own axis and the later ones, and the field for the other end of its axis.
const part_masks: [(u64, u64); 9] = [
  (0, 0),
  part_masks_of(0),
  part_masks_of(1),
  part_masks_of(2),
  part_masks_of(3),
  part_masks_of(4),
  part_masks_of(5),
  (0, 0),
  (0, 0),
]

fn part_masks_of(field: Int) -> (u64, u64) {
  ((u64(1) << ((field / 2 + 1) * 2 * field_bits)) - 1, u64(255) << ((field ^ 1) * field_bits))
}
