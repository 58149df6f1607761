// What a shape means, for proofs: a box of parcels.
import ./members { Members, counts_decide }

// One parcel: the ranks of its weight, size and value, and the numbers of its from and to.
pub data Point { ranks: [Int; 3], zones: [Int; 2] }

// The ranks from `low` to `high`.
pub spec data Ranks { low: Int, high: Int }

pub spec fn Ranks.has(self, rank: Int) -> Bool { @low <= rank <= @high }
pub spec fn Ranks.overlaps(self, other: Ranks) -> Bool { @low <= other.high and other.low <= @high }
pub spec fn Ranks.contains(self, other: Ranks) -> Bool { @low <= other.low and other.high <= @high }

pub spec fn Ranks.within(self, other: Ranks) -> Ranks {
  Ranks { low: max(@low, other.low), high: min(@high, other.high) }
}

pub spec fn Ranks.around(self, other: Ranks) -> Ranks {
  Ranks { low: min(@low, other.low), high: max(@high, other.high) }
}

pub spec data Extent { weight: Ranks, size: Ranks, value: Ranks }

pub spec fn Extent.along(self, axis: Int) -> Ranks {
  if axis == 0 { @weight } else if axis == 1 { @size } else { @value }
}

pub spec fn Extent.has(self, point: Point) -> Bool {
  @weight.has(point.ranks[0]) and @size.has(point.ranks[1]) and @value.has(point.ranks[2])
}

pub spec fn Extent.overlaps(self, other: Extent) -> Bool {
  @weight.overlaps(other.weight) and @size.overlaps(other.size) and @value.overlaps(other.value)
}

pub spec fn Extent.contains(self, other: Extent) -> Bool {
  @weight.contains(other.weight) and @size.contains(other.size) and @value.contains(other.value)
}

pub spec fn Extent.within(self, other: Extent) -> Extent {
  Extent {
    weight: @weight.within(other.weight),
    size: @size.within(other.size),
    value: @value.within(other.value),
  }
}

pub spec fn Extent.around(self, other: Extent) -> Extent {
  Extent {
    weight: @weight.around(other.weight),
    size: @size.around(other.size),
    value: @value.around(other.value),
  }
}

// No range is empty, and every rank fits a lane.
pub spec fn Extent.is_proper(self) -> Bool {
  0 <= @weight.low <= @weight.high <= i32.max_value()
    and 0 <= @size.low <= @size.high <= i32.max_value()
    and 0 <= @value.low <= @value.high <= i32.max_value()
}

pub spec data Parcels { extent: Extent, from: Members, to: Members }

pub spec fn Parcels.zones(self, axis: Int) -> Members {
  if axis == 0 { @from } else { @to }
}

pub spec fn Parcels.has_zones(self, point: Point) -> Bool {
  @from.has(point.zones[0]) and @to.has(point.zones[1])
}

pub spec fn Parcels.has(self, point: Point) -> Bool { @extent.has(point) and @has_zones(point) }

pub spec fn Parcels.is_proper(self) -> Bool {
  @extent.is_proper() and not @from.is_empty() and not @to.is_empty()
}

pub spec fn Parcels.shares_zones(self, other: Parcels) -> Bool {
  @from.overlaps(other.from) and @to.overlaps(other.to)
}

pub spec fn Parcels.overlaps(self, other: Parcels) -> Bool {
  @extent.overlaps(other.extent) and @shares_zones(other)
}

pub spec fn Parcels.contains(self, other: Parcels) -> Bool {
  @extent.contains(other.extent) and @from.contains(other.from) and @to.contains(other.to)
}

// These are the parcels of `whole` that are in the hole's zones of one column, or that aren't.
pub spec fn Parcels.is_cut_from(
  self,
  whole: Parcels,
  hole: Parcels,
  axis: Int,
  is_inside: Bool,
) -> Bool {
  @extent == whole.extent
    and @zones(1 - axis) == whole.zones(1 - axis)
    and @zones(axis).is_part(whole.zones(axis), hole.zones(axis), is_inside)
}

// Comparing column by column says just what the parcels themselves do.
pub proof fn columns_decide(a: Parcels, b: Parcels) {
  require a.is_proper(), b.is_proper()
  claim a.overlaps(b) == any point: Point { a.has(point) and b.has(point) }
  claim a.contains(b) == every point: Point {
    if b.has(point) { a.has(point) }
  }

  (x, y) = (a.extent, b.extent)
  lows = [
    max(x.weight.low, y.weight.low),
    max(x.size.low, y.size.low),
    max(x.value.low, y.value.low),
  ]
  prove every from: Int {
    every to: Int {
      if x.overlaps(y) and a.from.has(from) and b.from.has(from) and a.to.has(to) and b.to.has(to) {
        a.has(Point { ranks: lows, zones: [from, to] })
          and b.has(Point { ranks: lows, zones: [from, to] })
      }
    }
  }

  prove every from: Int {
    every to: Int {
      if b.from.has(from) and b.to.has(to) {
        b.has(Point { ranks: [y.weight.low, y.size.low, y.value.low], zones: [from, to] })
          and b.has(Point { ranks: [y.weight.high, y.size.high, y.value.high], zones: [from, to] })
      }
    }
  }
}

pub proof fn has_a_parcel(parcels: Parcels) {
  require parcels.is_proper()
  claim any point: Point { parcels.has(point) }

  columns_decide(parcels, parcels)
}

// Each id's set of zones, in the two columns.
pub spec data Sets { from: List<Members>, to: List<Members> }

pub spec fn Sets.column(self, axis: Int) -> [Members] {
  if axis == 0 { @from } else { @to }
}

pub spec fn set_at(column: [Members], id: Int) -> Members {
  if 0 <= id < column.size { column[id] } else { Members { first: 0, blocks: [] } }
}

pub spec fn Sets.extends(self, earlier: Sets) -> Bool {
  earlier.from.is_prefix_of(@from) and earlier.to.is_prefix_of(@to)
}

// How many of the pieces have this parcel.
pub spec fn holders(pieces: [Parcels], point: Point) -> Int {
  pieces.count(piece => piece.has(point))
}

// Each parcel of `whole` that the hole lacks is in just one of the parts, and no other is in any.
pub spec fn is_without(parts: [Parcels], whole: Parcels, hole: Parcels) -> Bool {
  every point: Point {
    holders(parts, point) == Int(whole.has(point) and not hole.has(point))
  }
}

// Each parcel of `whole` is in just one of the parts, and no other is in any.
pub spec fn is_partition(parts: [Parcels], whole: Parcels) -> Bool {
  every point: Point { holders(parts, point) == Int(whole.has(point)) }
}

pub spec fn lists(positions: [u32], rule: Int) -> Bool {
  any listed in positions { listed == rule }
}

pub spec fn is_in_order(positions: [u32]) -> Bool {
  every later in 0..positions.size {
    every at in 0..later { positions[at] < positions[later] }
  }
}

// `found` has just the rules in `start..end` that overlap these parcels, in order.
pub spec fn are_overlapping(
  found: [u32],
  rules: [Parcels],
  wanted: Parcels,
  start: Int,
  end: Int,
) -> Bool {
  is_in_order(found)
    and (every rule in found {
      start <= rule < min(end, rules.size) and rules[rule].overlaps(wanted)
    })
    and every rule in max(start, 0)..min(end, rules.size) {
      if rules[rule].overlaps(wanted) { lists(found, rule) }
    }
}

// How many pairs of a from and a to are in both.
pub spec fn Parcels.shared_pairs(self, other: Parcels) -> Int {
  @from.shared(other.from) * @to.shared(other.to)
}

// The code compares only these products. This is what they say about the zones.
pub proof fn pairs_decide(piece: Parcels, hole: Parcels) {
  require piece.is_proper(), max(piece.from.limit(), piece.to.limit()) <= Int.max_value()
  claim piece.shared_pairs(hole) >= 0 and (piece.shared_pairs(hole) > 0) == piece.shares_zones(hole)
  claim (piece.shared_pairs(hole) == piece.shared_pairs(piece))
    == (hole.from.contains(piece.from) and hole.to.contains(piece.to))

  counts_decide(piece.from, hole.from)
  counts_decide(piece.to, hole.to)
}

// Only the first `count` items may have changed places.
pub spec fn is_reordered<T: Exact>(items: [T], earlier: [T], count: Int) -> Bool {
  items.size == earlier.size
    and 0 <= count <= items.size
    and (every at in count..items.size { identical(items[at], earlier[at]) })
    and (every at in 0..count {
      any k in 0..count { identical(items[at], earlier[k]) }
    })
    and every at in 0..count {
      any k in 0..count { identical(earlier[at], items[k]) }
    }
}

// One of these rules matches the parcel.
pub spec fn is_taken(rules: [Parcels], holes: [u32], point: Point) -> Bool {
  any hole in holes { hole < rules.size and rules[hole].has(point) }
}

// Each parcel of `whole` that no hole takes is in just one of the pieces, and no other is in any.
pub spec fn is_remainder(
  pieces: [Parcels],
  whole: Parcels,
  rules: [Parcels],
  holes: [u32],
) -> Bool {
  every point: Point {
    holders(pieces, point) == Int(whole.has(point) and not is_taken(rules, holes, point))
  }
}

pub proof fn reordered_twice<T: Exact>(
  items: [T],
  between: [T],
  earlier: [T],
  fewer: Int,
  count: Int,
) {
  require is_reordered(between, earlier, count), is_reordered(items, between, fewer), fewer <= count
  claim is_reordered(items, earlier, count)
}
