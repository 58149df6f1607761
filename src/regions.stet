// Box-shaped sets of parcels, with zones by number. This is the form that the analysis works on.
import arrays
import bitset { BitSet }
import ./amounts { Amount }
import ./ranges { Range }

// The ranges are weight, size and value, and the zones are from and to. No set of zones is empty.
pub data Region { ranges: [Range; 3], zones: [BitSet; 2] }

// One parcel, with its parts in the same order.
pub data Point { amounts: [Amount; 3], zones: [Size; 2] }

pub fn Region.has(self, point: Point) -> Bool {
  every k in 0..3 { @ranges[k].has(point.amounts[k]) }
    and every k in 0..2 { @zones[k].has(point.zones[k]) }
}

pub fn Region.overlaps(self, other: Region) -> Bool {
  var ranges_overlap = true
  for k in 0..3 { ranges_overlap &= @ranges[k].overlaps(other.ranges[k]) }
  ranges_overlap and @zones[0].has_any(other.zones[0]) and @zones[1].has_any(other.zones[1])
}

pub fn Region.contains(self, other: Region) -> Bool {
  var ranges_contain = true
  for k in 0..3 { ranges_contain &= @ranges[k].contains(other.ranges[k]) }
  ranges_contain and @zones[0].has_all(other.zones[0]) and @zones[1].has_all(other.zones[1])
}

pub fn Region.intersection(self, other: Region) -> Region {
  require @overlaps(other)

  var common = self
  for k in 0..3 { common.ranges[k] = @ranges[k].intersection(other.ranges[k]) }
  for k in 0..2 { common.zones[k].retain_all(other.zones[k]) }
  common
}

// Returns what's left of the region without the hole, as at most eight disjoint pieces.
pub fn Region.without(take self, hole: Region) -> List<Region> {
  require @overlaps(hole)

  var pieces = List<Region>(), core = self
  for k in 0..2 {
    if hole.zones[k].has_all(core.zones[k]) { continue }
    var piece = core
    piece.zones[k].remove_all(hole.zones[k])
    pieces.push(piece)
    core.zones[k].retain_all(hole.zones[k])
  }

  for k in 0..3 {
    range = core.ranges[k]
    cut = hole.ranges[k]
    if cut.high < range.high {
      pieces.push(core.with_range(k, Range { low: cut.high + 1, high: range.high }))
    }

    if range.low < cut.low {
      pieces.push(core.with_range(k, Range { low: range.low, high: cut.low - 1 }))
    }

    core.ranges[k] = range.intersection(cut)
  }

  pieces
}

// Cuts the region in two, with half of one column's zones in each part.
pub fn Region.halves(self, axis: Int) -> List<Region> {
  require @zones[axis].count() >= 2

  zones = @zones[axis].list()
  var upper = self, lower = self
  lower.zones[axis] = BitSet.of(zones[..zones.size / 2])
  upper.zones[axis] = BitSet.of(zones[zones.size / 2..])
  [upper, lower]
}

fn Region.with_range(take self, axis: Int, range: Range) -> Region {
  @ranges[axis] = range
  self
}

// Returns the region's smallest parcel, but with no amount of zero if there's a choice, since
// nobody ships those.
pub fn Region.sample(self) -> Point {
  Point {
    amounts: arrays.map(@ranges, range => if range.low == 0 and range.high > 0 {
      1
    } else {
      range.low
    }),
    zones: arrays.map(@zones, set => set.first_from(0) else panic("a region is never empty")),
  }
}
