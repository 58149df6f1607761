// A box of parcels in eight numbers, so that one vector instruction compares two of them.
//
// Lanes 0 to 2 are the ranks of the lowest weight, size and value, and lanes 3 to 5 are those of
// the highest, negated. So in all six, a smaller number makes a larger box. Lanes 6 and 7 are the
// ids of its sets of zones, from and to. The comparisons here leave those out.
import ./zone_sets { SetId }

pub data Shape { lanes: [i32; 8] }

pub inline fn Shape.low(self, axis: Int) -> i32 { @lanes[axis] }
pub inline fn Shape.high(self, axis: Int) -> i32 { -@lanes[3 + axis] }
pub inline fn Shape.zones(self, axis: Int) -> SetId { @lanes[6 + axis] }

// A bit for each lane in which this has the larger number.
pub inline fn Shape.exceeds(self, other: Shape) -> u32 {
  var found: u32 = 0
  for k in 0..8 {
    found |= if @lanes[k] > other.lanes[k] { u32(1) << k } else { 0 }
  }

  found
}

pub inline fn Shape.differences(self, other: Shape) -> u32 {
  var found: u32 = 0
  for k in 0..8 {
    found |= if @lanes[k] != other.lanes[k] { u32(1) << k } else { 0 }
  }

  found
}

pub const range_lanes: u32 = 0b0011_1111
pub const zone_lanes: u32 = 0b1100_0000

pub inline fn Shape.has_same_zones(self, other: Shape) -> Bool {
  (@differences(other) & zone_lanes) == 0
}

pub inline fn Shape.ranges_contain(self, other: Shape) -> Bool {
  (@exceeds(other) & range_lanes) == 0
}

// The most that each lane of a shape can be if its ranges overlap this one's.
pub inline fn Shape.reach(self) -> Reach {
  any = i32.max_value()
  lanes = [@high(0), @high(1), @high(2), -@low(0), -@low(1), -@low(2), any, any]
  Reach { limits: Shape { lanes } }
}

pub type Reach { pub readonly limits: Shape }

pub inline fn Reach.overlaps(self, other: Shape) -> Bool { other.exceeds(@limits) == 0 }

// The part of this shape that's in the other's ranges, which overlap its own.
pub inline fn Shape.within_ranges(self, other: Shape) -> Shape {
  var common = self
  for k in 0..8 {
    common.lanes[k] = if k < 6 { max(@lanes[k], other.lanes[k]) } else { @lanes[k] }
  }

  common
}

// This shape, with its ranges widened to take in the other's.
pub inline fn Shape.around_ranges(self, other: Shape) -> Shape {
  var hull = self
  for k in 0..8 {
    hull.lanes[k] = if k < 6 { min(@lanes[k], other.lanes[k]) } else { @lanes[k] }
  }

  hull
}

// Setting one lane in memory would stall the next load of all eight, so this blends them.
pub inline fn Shape.with_lane(self, lane: Int, number: i32) -> Shape {
  var changed = self
  chosen = i32(lane)
  for k in 0..8 {
    changed.lanes[k] = if i32(k) == chosen { number } else { @lanes[k] }
  }

  changed
}

pub inline fn Shape.with_zones(self, axis: Int, zones: SetId) -> Shape {
  @with_lane(6 + axis, zones)
}

// Visits the parts of this shape that are outside the hole's ranges, which overlap its own. They're
// disjoint, and there are at most six.
pub inline fn Shape.each_outside(self, hole: Shape, visit: fn(Shape)) {
  var core = self
  trims = hole.exceeds(self)
  for axis in 0..3 {
    if (trims & (u32(8) << axis)) != 0 { visit(core.with_lane(axis, hole.high(axis) + 1)) }
    if (trims & (u32(1) << axis)) != 0 { visit(core.with_lane(3 + axis, 1 - hole.low(axis))) }
    for k in 0..8 {
      is_trimmed = (k == axis) | (k == 3 + axis)
      core.lanes[k] = if is_trimmed { max(core.lanes[k], hole.lanes[k]) } else { core.lanes[k] }
    }
  }
}
