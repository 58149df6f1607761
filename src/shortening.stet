// Chooses the options that a sample keeps with --short.
import ./parcels { Point }
import ./shapes { Shape }
import ./tables { Scale, Zones }
import ./zone_pool { Pool }

// A bit for each option that can be left out.
pub type Columns = u32

pub const size_column: Columns = 0b1000
pub const value_column: Columns = 0b0100
pub const from_column: Columns = 0b0010
pub const to_column: Columns = 0b0001

// Every choice of columns. The smallest come first, and of those, the ones with the earliest.
const choices: List<Columns> =
  List.filled_by(16, bits => Columns(15 - bits)).sorted_by(columns => columns.count_ones())

// `parcel` is what `route` makes of the options that are kept.
pub data ShortSample { parcel: Point, kept: Columns }

// The zones are the table's, widened if need be.
pub data Shortener { scales: [Scale], zones: [Zones] }

// Wherever an option is left out, the parcel has 1mm, a cent, or the zone after the named ones.
spec fn Shortener.is_routed(self, sample: ShortSample) -> Bool {
  ShortSample { parcel, kept } = sample
  ((kept & size_column) != 0 or @holds_one(1, parcel.ranks[1]))
    and ((kept & value_column) != 0 or @holds_one(2, parcel.ranks[2]))
    and ((kept & from_column) != 0 or @zones.get(0)?.names.size == parcel.zones[0])
    and ((kept & to_column) != 0 or @zones.get(1)?.names.size == parcel.zones[1])
}

spec fn Shortener.holds_one(self, axis: Int, rank: Int) -> Bool {
  @scales.get(axis) is some(scale)
    and scale.ranks.get(rank) is some(own)
    and own.low <= 1 <= own.high
}

// The columns in which the shape doesn't match everything.
pub inline fn Shortener.limited(self, shape: Shape, pools: [Pool; 2]) -> Columns {
  columns_where(
    shape.low(1) > 0 or shape.high(1) < @scales[1].ranks.size - 1,
    shape.low(2) > 0 or shape.high(2) < @scales[2].ranks.size - 1,
    pools[0].count(shape.zones(0)) <= @zones[0].names.size,
    pools[1].count(shape.zones(1)) <= @zones[1].names.size,
  )
}

inline fn columns_where(size: Bool, value: Bool, from: Bool, to: Bool) -> Columns {
  (u32(size) * size_column)
    | (u32(value) * value_column)
    | (u32(from) * from_column)
    | (u32(to) * to_column)
}

// Shortens the sample for a shape's ranges and these two zones. It keeps the columns that its
// finding is `about`. But what `route` assumes for the others may send it to another rule, and then
// it keeps as few more as it takes to show the finding.
pub inline fn Shortener.shorten(
  self,
  ranges: Shape,
  from: Int,
  to: Int,
  about: Columns,
  shows: fn(Point) -> Bool,
) -> ShortSample {
  claim (result.kept & about) == about and @is_routed(result)

  whole = Point {
    ranks: [@sample_rank(0, ranges), @sample_rank(1, ranges), @sample_rank(2, ranges)],
    zones: [from, to],
  }

  // Only these make a difference by being left out.
  changed = ~about & columns_where(
    whole.ranks[1] != @rank_of_one(1),
    whole.ranks[2] != @rank_of_one(2),
    from != @zones[0].names.size,
    to != @zones[1].names.size,
  )

  for more in choices {
    if more == changed { break }
    if (more & ~changed) != 0 { continue }
    parcel = @as_routed(whole, about | more)
    if shows(parcel) { return ShortSample { parcel, kept: about | more } }
  }

  ShortSample { parcel: whole, kept: about | changed }
}

// `route` assumes 1mm, a cent, and the zones that the table doesn't name.
inline fn Shortener.as_routed(self, whole: Point, kept: Columns) -> Point {
  var parcel = whole
  if (kept & size_column) == 0 { parcel.ranks[1] = @rank_of_one(1) }
  if (kept & value_column) == 0 { parcel.ranks[2] = @rank_of_one(2) }
  if (kept & from_column) == 0 { parcel.zones[0] = @zones[0].names.size }
  if (kept & to_column) == 0 { parcel.zones[1] = @zones[1].names.size }
  parcel
}

inline fn Shortener.rank_of_one(self, axis: Int) -> Int { Int(@scales[axis].ranks[0].high == 0) }

// A sample has the lowest amount, but 1 in place of 0 if there's a choice.
inline fn Shortener.sample_rank(self, axis: Int, ranges: Shape) -> Int {
  if ranges.low(axis) > 0 { ranges.low(axis) } else { min(@rank_of_one(axis), ranges.high(axis)) }
}
