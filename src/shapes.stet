// A box of parcels in eight numbers, so that one vector instruction compares two of them.
//
// Lanes 0 to 2 are the ranks of the lowest weight, size and value, and lanes 3 to 5 are those of
// the highest, negated. So in all six, a smaller number makes a larger box. Lanes 6 and 7 are the
// ids of its sets of zones, from and to. The comparisons here leave those out.
import ./zone_sets { SetId }

pub data Shape { lanes: [i32; 8] }

pub inline fn Shape.low(self, axis: Int) -> i32 { @lanes[axis] }
pub inline fn Shape.high(self, axis: Int) -> i32 { -@lanes[3 + axis] }
pub inline fn Shape.zones(self, axis: Int) -> SetId { @lanes[6 + axis] }

// An ordinary copy is made in two halves, which stalls the next load of the whole. These make it in
// one.
pub inline fn Shape.store(edit self, other: Shape) {
  for k in 0..8 { @lanes[k] = other.lanes[k] }
}

pub inline fn Shape.loaded(self) -> Shape {
  var shape = Shape { lanes: [0; 8] }
  shape.store(self)
  shape
}

// A bit for each lane in which this has the larger number.
pub inline fn Shape.exceeds(self, other: Shape) -> u32 {
  var found: u32 = 0
  for k in 0..8 {
    found |= if @lanes[k] > other.lanes[k] { u32(1) << k } else { 0 }
  }

  found
}

pub inline fn Shape.differences(self, other: Shape) -> u32 {
  var found: u32 = 0
  for k in 0..8 {
    found |= if @lanes[k] != other.lanes[k] { u32(1) << k } else { 0 }
  }

  found
}

pub const range_lanes: u32 = 0b0011_1111
pub const zone_lanes: u32 = 0b1100_0000

pub inline fn Shape.has_same_zones(self, other: Shape) -> Bool {
  (@differences(other) & zone_lanes) == 0
}

pub inline fn Shape.ranges_contain(self, other: Shape) -> Bool {
  (@exceeds(other) & range_lanes) == 0
}

// The most that each lane of a shape can be if its ranges overlap this one's.
pub inline fn Shape.reach(self) -> Reach {
  var limits = @swapped()
  for k in 0..8 {
    limits.lanes[k] = if k < 6 { -limits.lanes[k] } else { i32.max_value() }
  }

  Reach { limits }
}

const other_end = [3, 4, 5, 0, 1, 2, 6, 7]

// The lows in the place of the highs, and the highs in theirs.
inline fn Shape.swapped(self) -> Shape {
  var swapped = self
  for k in 0..8 { swapped.lanes[k] = @lanes[other_end[k]] }
  swapped
}

pub type Reach { pub readonly limits: Shape }

pub inline fn Reach.overlaps(self, other: Shape) -> Bool { other.exceeds(@limits) == 0 }

// The part of this shape that's in the other's ranges, which overlap its own.
pub inline fn Shape.within_ranges(self, other: Shape) -> Shape {
  var common = self
  for k in 0..8 {
    common.lanes[k] = if k < 6 { max(@lanes[k], other.lanes[k]) } else { @lanes[k] }
  }

  common
}

// This shape, with its ranges widened to take in the other's.
pub inline fn Shape.around_ranges(self, other: Shape) -> Shape {
  var hull = self
  for k in 0..8 {
    hull.lanes[k] = if k < 6 { min(@lanes[k], other.lanes[k]) } else { @lanes[k] }
  }

  hull
}

// Setting one lane in memory would stall the next load of all eight, so this blends them.
pub inline fn Shape.with_lane(self, lane: Int, number: i32) -> Shape {
  var changed = self
  chosen = i32(lane)
  for k in 0..8 {
    changed.lanes[k] = if i32(k) == chosen { number } else { @lanes[k] }
  }

  changed
}

pub inline fn Shape.with_zones(self, axis: Int, zones: SetId) -> Shape {
  @with_lane(6 + axis, zones)
}

// Visits six parts of this shape, and says whether each has any parcels. Those that do are
// disjoint, and make up all that's outside the hole's ranges, which overlap its own.
pub inline fn Shape.each_outside(self, hole: Shape, visit: fn(Shape, Bool)) {
  trims = hole.exceeds(self)
  common = @within_ranges(hole)
  var beyond = hole.swapped()
  for k in 0..8 { beyond.lanes[k] = 1 - beyond.lanes[k] }

  visit(@beside(common, beyond, 0, 0), (trims & 0b001_000) != 0)
  visit(@beside(common, beyond, 0, 3), (trims & 0b000_001) != 0)
  visit(@beside(common, beyond, 1, 1), (trims & 0b010_000) != 0)
  visit(@beside(common, beyond, 1, 4), (trims & 0b000_010) != 0)
  visit(@beside(common, beyond, 2, 2), (trims & 0b100_000) != 0)
  visit(@beside(common, beyond, 2, 5), (trims & 0b000_100) != 0)
}

// This shape, with the axes before this one from `common`, and one lane from `beyond`.
inline fn Shape.beside(self, common: Shape, beyond: Shape, axis: Int, lane: Int) -> Shape {
  var part = self
  for k in 0..8 {
    is_earlier = (k < axis) | ((k >= 3) & (k < 3 + axis))
    part.lanes[k] = if k == lane {
      beyond.lanes[k]
    } else if is_earlier {
      common.lanes[k]
    } else {
      @lanes[k]
    }
  }

  part
}
