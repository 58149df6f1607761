// A box of parcels in eight numbers, so that one vector instruction compares two of them.
//
// Lanes 0 to 2 are the ranks of the lowest weight, size and value, and lanes 3 to 5 are those of
// the highest, negated. So in all six, a smaller number makes a larger box. Lanes 6 and 7 are the
// ids of its sets of zones, from and to. The comparisons here leave those out.
import ./parcels { Extent, Parcels, Point, Ranks, Sets, holders, is_without, set_at }
import ./zone_store { SetId }

pub data Shape { lanes: [i32; 8] }

pub inline fn Shape.low(self, axis: Int) -> i32 { @lanes[axis] }
pub inline fn Shape.high(self, axis: Int) -> i32 { -@lanes[3 + axis] }
pub inline fn Shape.zones(self, axis: Int) -> SetId { @lanes[6 + axis] }

// A shape with just the parcel's three ranks. Its zones mean nothing.
pub inline fn Shape.at(parcel: Point) -> Shape {
  claim every axis in 0..3 {
    result.extent().along(axis) == Ranks { low: parcel.ranks[axis], high: parcel.ranks[axis] }
  }

  (weight, size, value) = (i32(parcel.ranks[0]), i32(parcel.ranks[1]), i32(parcel.ranks[2]))
  Shape { lanes: [weight, size, value, -weight, -size, -value, 0, 0] }
}

pub spec fn Shape.extent(self) -> Extent {
  Extent {
    weight: Ranks { low: @lanes[0], high: -@lanes[3] },
    size: Ranks { low: @lanes[1], high: -@lanes[4] },
    value: Ranks { low: @lanes[2], high: -@lanes[5] },
  }
}

pub spec fn Shape.parcels(self, sets: Sets) -> Parcels {
  Parcels { extent: @extent(), from: set_at(sets.from, @lanes[6]), to: set_at(sets.to, @lanes[7]) }
}

pub spec fn Shape.is_known(self, sets: Sets) -> Bool {
  0 <= @lanes[6] < sets.from.size and 0 <= @lanes[7] < sets.to.size
}

// Its ids are those of sets, and it has some parcels.
pub spec fn Shape.is_proper(self, sets: Sets) -> Bool {
  @is_known(sets) and @parcels(sets).is_proper()
}

pub spec fn Shape.has_zones_of(self, other: Shape) -> Bool {
  @lanes[6] == other.lanes[6] and @lanes[7] == other.lanes[7]
}

pub spec fn parcels_of(shapes: [Shape], sets: Sets) -> [Parcels] {
  shapes.map(shape => shape.parcels(sets))
}

pub spec fn are_proper(shapes: [Shape], sets: Sets) -> Bool {
  every shape in shapes { shape.is_proper(sets) }
}

// More sets don't change what these shapes mean.
pub proof fn parcels_stay(shapes: [Shape], earlier: Sets, sets: Sets) {
  require sets.extends(earlier), every shape in shapes { shape.is_proper(earlier) }
  claim parcels_of(shapes, sets) == parcels_of(shapes, earlier)
  claim every shape in shapes { shape.is_proper(sets) }
}

// How many of the shapes have the parcel in their ranges.
pub spec fn in_ranges(shapes: [Shape], point: Point) -> Int {
  shapes.count(shape => shape.extent().has(point))
}

// The parts have the whole's zones, and are just what's outside the hole's ranges.
pub spec fn are_outside(parts: [Shape], whole: Shape, hole: Shape) -> Bool {
  opaque
  (every part in parts { part.has_zones_of(whole) and part.extent().is_proper() })
    and every point: Point {
      in_ranges(parts, point) == Int(whole.extent().has(point) and not hole.extent().has(point))
    }
}

// If the hole has all of those zones, they're all that's left without it.
pub proof fn outside_is_left(
  parts: [Shape],
  whole: Shape,
  hole: Shape,
  sets: Sets,
  taken: Parcels,
) {
  require are_outside(parts, whole, hole), whole.is_proper(sets), taken.extent == hole.extent()
  require taken.from.contains(whole.parcels(sets).from), taken.to.contains(whole.parcels(sets).to)
  claim every part in parts { part.is_proper(sets) }
  claim is_without(parcels_of(parts, sets), whole.parcels(sets), taken)

  prove every point: Point {
    holders(parcels_of(parts, sets), point)
      == if whole.parcels(sets).has_zones(point) { in_ranges(parts, point) } else { 0 }
  }
}

// An ordinary copy is made in two halves, which stalls the next load of the whole. These make it in
// one.
pub inline fn Shape.store(edit self, other: Shape) {
  claim self == other

  for k in 0..8 { @lanes[k] = other.lanes[k] }
}

pub inline fn Shape.loaded(self) -> Shape {
  claim result == self

  var shape = Shape { lanes: [0; 8] }
  shape.store(self)
  shape
}

// A bit for each lane in which this has the larger number.
pub inline fn Shape.exceeds(self, other: Shape) -> u32 {
  claim result < 256 and every k in 0..8 { has_bit(result, k) == (@lanes[k] > other.lanes[k]) }

  var found: u32 = 0
  for k in 0..8 {
    found |= if @lanes[k] > other.lanes[k] { u32(1) << k } else { 0 }
  }

  found
}

pub inline fn Shape.differences(self, other: Shape) -> u32 {
  claim result < 256 and every k in 0..8 { has_bit(result, k) == (@lanes[k] != other.lanes[k]) }

  var found: u32 = 0
  for k in 0..8 {
    found |= if @lanes[k] != other.lanes[k] { u32(1) << k } else { 0 }
  }

  found
}

pub const range_lanes: u32 = 0b0011_1111
pub const zone_lanes: u32 = 0b1100_0000

pub inline fn Shape.has_same_zones(self, other: Shape) -> Bool {
  claim result == @has_zones_of(other)

  (@differences(other) & zone_lanes) == 0
}

pub inline fn Shape.ranges_contain(self, other: Shape) -> Bool {
  claim result == @extent().contains(other.extent())

  (@exceeds(other) & range_lanes) == 0
}

// The most that each lane of a shape can be if its ranges overlap this one's.
pub inline fn Shape.reach(self) -> Reach {
  claim result.extent() == @extent()

  var limits = @swapped()
  for k in 0..8 {
    limits.lanes[k] = if k < 6 { -limits.lanes[k] } else { i32.max_value() }
  }

  Reach { limits }
}

const other_end = [3, 4, 5, 0, 1, 2, 6, 7]

// The lows in the place of the highs, and the highs in theirs.
inline fn Shape.swapped(self) -> Shape {
  var swapped = self
  for k in 0..8 { swapped.lanes[k] = @lanes[other_end[k]] }
  swapped
}

pub type Reach { pub readonly limits: Shape }
  claim @limits.lanes[6] == i32.max_value() and @limits.lanes[7] == i32.max_value()

// The ranges that it was made from.
pub spec fn Reach.extent(self) -> Extent {
  Extent {
    weight: Ranks { low: -@limits.lanes[3], high: @limits.lanes[0] },
    size: Ranks { low: -@limits.lanes[4], high: @limits.lanes[1] },
    value: Ranks { low: -@limits.lanes[5], high: @limits.lanes[2] },
  }
}

pub inline fn Reach.overlaps(self, other: Shape) -> Bool {
  claim result == @extent().overlaps(other.extent())

  other.exceeds(@limits) == 0
}

// The part of this shape that's in the other's ranges, which overlap its own.
pub inline fn Shape.within_ranges(self, other: Shape) -> Shape {
  claim result.has_zones_of(self) and result.extent() == @extent().within(other.extent())

  var common = self
  for k in 0..8 {
    common.lanes[k] = if k < 6 { max(@lanes[k], other.lanes[k]) } else { @lanes[k] }
  }

  common
}

// This shape, with its ranges widened to take in the other's.
pub inline fn Shape.around_ranges(self, other: Shape) -> Shape {
  claim result.has_zones_of(self) and result.extent() == @extent().around(other.extent())

  var hull = self
  for k in 0..8 {
    hull.lanes[k] = if k < 6 { min(@lanes[k], other.lanes[k]) } else { @lanes[k] }
  }

  hull
}

// Setting one lane in memory would stall the next load of all eight, so this blends them.
pub inline fn Shape.with_lane(self, lane: Int, number: i32) -> Shape {
  claim every k in 0..8 {
    result.lanes[k] == if k == lane { number } else { @lanes[k] }
  }

  var changed = self
  chosen = i32(lane)
  for k in 0..8 {
    changed.lanes[k] = if i32(k) == chosen { number } else { @lanes[k] }
  }

  changed
}

pub inline fn Shape.with_zones(self, axis: Int, zones: SetId) -> Shape {
  @with_lane(6 + axis, zones)
}

// Visits six parts of this shape, and says whether each has any parcels. Those that do are
// disjoint, and make up all that's outside the hole's ranges, which overlap its own.
pub inline fn Shape.each_outside(self, hole: Shape, visit: fn(Shape, Bool)) {
  trims = hole.exceeds(self)
  common = @within_ranges(hole)
  var beyond = hole.swapped()
  for k in 0..8 { beyond.lanes[k] = 1 - beyond.lanes[k] }

  visit(@beside(common, beyond, 0, 0), (trims & 0b001_000) != 0)
  visit(@beside(common, beyond, 0, 3), (trims & 0b000_001) != 0)
  visit(@beside(common, beyond, 1, 1), (trims & 0b010_000) != 0)
  visit(@beside(common, beyond, 1, 4), (trims & 0b000_010) != 0)
  visit(@beside(common, beyond, 2, 2), (trims & 0b100_000) != 0)
  visit(@beside(common, beyond, 2, 5), (trims & 0b000_100) != 0)
}

// This shape, with the axes before this one from `common`, and one lane from `beyond`.
inline fn Shape.beside(self, common: Shape, beyond: Shape, axis: Int, lane: Int) -> Shape {
  var part = self
  for k in 0..8 {
    is_earlier = (k < axis) | ((k >= 3) & (k < 3 + axis))
    part.lanes[k] = if k == lane {
      beyond.lanes[k]
    } else if is_earlier {
      common.lanes[k]
    } else {
      @lanes[k]
    }
  }

  part
}
