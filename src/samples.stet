// Chooses a finding's sample parcel, and the options that it keeps.
import ./parcels { Point }
import ./shapes { Shape }
import ./tables { Table, Zones, rank_of_one }
import ./zone_pool { Pool, sets_of }

// A bit for each option that can be left out.
pub type Columns = u32

pub const size_column: Columns = 0b1000
pub const value_column: Columns = 0b0100
pub const from_column: Columns = 0b0010
pub const to_column: Columns = 0b0001
pub const every_column: Columns = 0b1111

// Every choice of columns. The smallest come first, and of those, the ones with the earliest.
const choices: List<Columns> =
  List.filled_by(16, bits => Columns(15 - bits)).sorted_by(columns => columns.count_ones())

// `parcel` is what `route` makes of the options that are kept.
pub data Sample { parcel: Point, kept: Columns }

// The smallest parcel in a shape's ranges and these two zones.
pub inline fn smallest_parcel(ranges: Shape, zones: [Int; 2]) -> Point {
  claim result.zones == zones
  claim if ranges.extent().is_proper() { ranges.extent().has(result) }

  Point { ranks: [lowest_rank(ranges, 0), lowest_rank(ranges, 1), lowest_rank(ranges, 2)], zones }
}

// It takes 1 in place of 0 if there's a choice, since nobody ships those.
inline fn lowest_rank(ranges: Shape, axis: Int) -> Int {
  max(ranges.low(axis), min(rank_of_one, ranges.high(axis)))
}

// The same, in the piece's own first zones.
pub inline fn smallest_in(piece: Shape, pools: [Pool; 2]) -> Point {
  claim if piece.is_proper(sets_of(pools)) { piece.parcels(sets_of(pools)).has(result) }

  smallest_parcel(piece, [pools[0].lowest(piece.zones(0)), pools[1].lowest(piece.zones(1))])
}

// The zones are the table's, widened if need be.
pub type Sampler { source: read Table, zones: [Zones], is_short: Bool }

pub fn Sampler.new(source: Table, zones: [Zones], is_short: Bool) -> Sampler {
  Sampler { source, zones, is_short }
}

// Wherever an option is left out, the parcel has 1mm, a cent, or the zone after the named ones.
spec fn Sampler.is_routed(self, sample: Sample) -> Bool {
  Sample { parcel, kept } = sample
  ((kept & size_column) != 0 or @holds_one(1, parcel.ranks[1]))
    and ((kept & value_column) != 0 or @holds_one(2, parcel.ranks[2]))
    and ((kept & from_column) != 0 or @zones.get(0)?.names.size == parcel.zones[0])
    and ((kept & to_column) != 0 or @zones.get(1)?.names.size == parcel.zones[1])
}

spec fn Sampler.holds_one(self, axis: Int, rank: Int) -> Bool {
  @source.scales.get(axis) is some(scale)
    and scale.ranks.get(rank) is some(own)
    and own.low <= 1 <= own.high
}

// The columns that a finding's sample has to keep, if the finding names this shape. With --short,
// that's just those in which the shape doesn't match everything.
pub inline fn Sampler.columns_for(self, shape: Shape, pools: [Pool; 2]) -> Columns {
  if not @is_short { return every_column }
  columns_where(
    shape.low(1) > 0 or shape.high(1) < @source.scales[1].ranks.size - 1,
    shape.low(2) > 0 or shape.high(2) < @source.scales[2].ranks.size - 1,
    pools[0].count(shape.zones(0)) <= @zones[0].names.size,
    pools[1].count(shape.zones(1)) <= @zones[1].names.size,
  )
}

inline fn columns_where(size: Bool, value: Bool, from: Bool, to: Bool) -> Columns {
  (u32(size) * size_column)
    | (u32(value) * value_column)
    | (u32(from) * from_column)
    | (u32(to) * to_column)
}

// Makes a sample of a parcel that shows a finding. It keeps the columns that the finding is
// `about`. But what `route` assumes for the others may send it to another rule, and then it keeps
// as few more as it takes to show the finding.
pub inline fn Sampler.sample(
  self,
  whole: Point,
  about: Columns,
  shows: fn(Point) -> Bool,
) -> Sample {
  claim (result.kept & about) == about and @is_routed(result)

  if about == every_column { return Sample { parcel: whole, kept: every_column } }

  // Only these make a difference by being left out.
  changed = ~about & columns_where(
    whole.ranks[1] != rank_of_one,
    whole.ranks[2] != rank_of_one,
    whole.zones[0] != @zones[0].names.size,
    whole.zones[1] != @zones[1].names.size,
  )

  for more in choices {
    if more == changed { break }
    if (more & ~changed) != 0 { continue }
    parcel = @as_routed(whole, about | more)
    if shows(parcel) { return Sample { parcel, kept: about | more } }
  }

  Sample { parcel: whole, kept: about | changed }
}

// `route` assumes 1mm, a cent, and the zones that the table doesn't name.
inline fn Sampler.as_routed(self, whole: Point, kept: Columns) -> Point {
  var parcel = whole
  if (kept & size_column) == 0 { parcel.ranks[1] = rank_of_one }
  if (kept & value_column) == 0 { parcel.ranks[2] = rank_of_one }
  if (kept & from_column) == 0 { parcel.zones[0] = @zones[0].names.size }
  if (kept & to_column) == 0 { parcel.zones[1] = @zones[1].names.size }
  parcel
}
