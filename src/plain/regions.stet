// Box-shaped sets of parcels, with zones by number. Only the plain version, which is the tests'
// model, works on these. The program's own are in src/shapes.stet.
import bitset { BitSet }
import ../amounts { Amount }
import ../ranges { Range }

// The ranges are weight, size and value, and the zones are from and to. No set of zones is empty.
pub data Region { ranges: [Range; 3], zones: [BitSet; 2] }

// One parcel, with its parts in the same order.
pub data Point { amounts: [Amount; 3], zones: [Size; 2] }

spec fn Region.has(self, point: Point) -> Bool {
  @ranges[0].low <= point.amounts[0] <= @ranges[0].high
    and @ranges[1].low <= point.amounts[1] <= @ranges[1].high
    and @ranges[2].low <= point.amounts[2] <= @ranges[2].high
    and @zones[0].has(point.zones[0])
    and @zones[1].has(point.zones[1])
}

pub fn Region.overlaps(self, other: Region) -> Bool {
  claim every point: Point {
    if @has(point) and other.has(point) { result }
  }

  var ranges_overlap = true
  for k in 0..3 { ranges_overlap &= @ranges[k].overlaps(other.ranges[k]) }
  ranges_overlap and @zones[0].has_any(other.zones[0]) and @zones[1].has_any(other.zones[1])
}

pub fn Region.contains(self, other: Region) -> Bool {
  claim every point: Point {
    if result and other.has(point) { @has(point) }
  }

  var ranges_contain = true
  for k in 0..3 { ranges_contain &= @ranges[k].contains(other.ranges[k]) }
  ranges_contain and @zones[0].has_all(other.zones[0]) and @zones[1].has_all(other.zones[1])
}

pub fn Region.intersection(self, other: Region) -> Region {
  require @overlaps(other)
  claim every point: Point { result.has(point) == (@has(point) and other.has(point)) }

  var common = self
  for k in 0..3 { common.ranges[k] = @ranges[k].intersection(other.ranges[k]) }
  for k in 0..2 { common.zones[k].retain_all(other.zones[k]) }
  common
}

// Returns what's left of the region without the hole, as at most eight disjoint pieces.
pub fn Region.without(self, hole: Region) -> List<Region> {
  require @overlaps(hole)
  claim every point: Point {
    holders(result, point) == Int(@has(point) and not hole.has(point))
  }

  var pieces = List<Region>(), core = self
  core.trim_zones(0, hole.zones[0], edit pieces)
  core.trim_zones(1, hole.zones[1], edit pieces)
  core.trim_range(0, hole.ranges[0], edit pieces)
  core.trim_range(1, hole.ranges[1], edit pieces)
  core.trim_range(2, hole.ranges[2], edit pieces)
  pieces
}

spec fn holders(pieces: [Region], point: Point) -> Int { pieces.count(piece => piece.has(point)) }

// Moves the parcels that are outside these zones to `trimmings`.
fn Region.trim_zones(edit self, axis: Int, kept: BitSet, edit trimmings: List<Region>) {
  require 0 <= axis < 2
  claim every point: Point {
    @has(point) == ((old self).has(point) and kept.has(point.zones[axis]))
  }

  claim every point: Point {
    holders(trimmings, point) + Int(@has(point))
      == holders(old trimmings, point) + Int((old self).has(point))
  }

  if kept.has_all(@zones[axis]) { return }
  var outside = self
  outside.zones[axis].remove_all(kept)
  trimmings.push(outside)
  @zones[axis].retain_all(kept)
}

// Moves the parcels that are outside this range to `trimmings`.
fn Region.trim_range(edit self, axis: Int, kept: Range, edit trimmings: List<Region>) {
  require 0 <= axis < 3, @ranges[axis].overlaps(kept)
  claim every point: Point {
    @has(point) == ((old self).has(point) and kept.has(point.amounts[axis]))
  }

  claim every point: Point {
    holders(trimmings, point) + Int(@has(point))
      == holders(old trimmings, point) + Int((old self).has(point))
  }

  range = @ranges[axis]
  if kept.high < range.high {
    trimmings.push(@with_range(axis, Range { low: kept.high + 1, high: range.high }))
  }

  if range.low < kept.low {
    trimmings.push(@with_range(axis, Range { low: range.low, high: kept.low - 1 }))
  }

  @ranges[axis] = range.intersection(kept)
}

// Cuts the region in two, with half of one column's zones in each part.
pub fn Region.halves(self, axis: Int) -> List<Region> {
  require @zones[axis].count() >= 2

  zones = @zones[axis].list()
  var upper = self, lower = self
  lower.zones[axis] = BitSet.of(zones[..zones.size / 2])
  upper.zones[axis] = BitSet.of(zones[zones.size / 2..])
  [upper, lower]
}

fn Region.with_range(take self, axis: Int, range: Range) -> Region {
  @ranges[axis] = range
  self
}

// Returns the region's smallest parcel, but with no amount of zero if there's a choice, since
// nobody ships those.
pub fn Region.sample(self) -> Point {
  claim @has(result)

  Point {
    amounts: [sample_amount(@ranges[0]), sample_amount(@ranges[1]), sample_amount(@ranges[2])],
    zones: [first_zone(@zones[0]), first_zone(@zones[1])],
  }
}

fn sample_amount(range: Range) -> Amount {
  if range.low == 0 and range.high > 0 { 1 } else { range.low }
}

fn first_zone(zones: BitSet) -> Size { zones.first_from(0) else panic("a region is never empty") }
