// Compares one rule with many others, 64 at a time, in vector lanes.
//
// A range's end is replaced by its rank among its column's ends. That keeps every comparison exact,
// and fits 32 bits however large the amounts are. Zones are bits, 32 to a word.
import arrays
import masks
import ./regions { Region }

const lanes = 64

type Row = [u32; lanes]

// The range ends of 64 rules. A lane with no rule has no zones, and so overlaps nothing.
type Block { lows: [[i32; lanes]; 3], highs: [[i32; lanes]; 3] }

// One column's zones. Block b's word w is `rows[b * width + w]`.
type ZoneColumn { rows: List<Row>, width: Size }

pub type Index { blocks: List<Block>, zones: [ZoneColumn; 2] }

// A rule that overlaps the one that was asked about. It may hold all of that one, lie inside it, or
// both.
pub data Neighbor { rule: Size, is_around: Bool, is_inside: Bool }

pub fn Index.of(regions: [Region]) -> Index {
  empty = Block { lows: [[0; lanes]; 3], highs: [[0; lanes]; 3] }
  var blocks = List.filled(regions.size.ceil_div(lanes), empty)
  for axis in 0..3 {
    var ends = regions.flat_map(region => [region.ranges[axis].low, region.ranges[axis].high])
    ends.sort_by_int(end => end)
    ends.dedup()
    for rule, region in regions {
      range = region.ranges[axis]
      edit block = blocks[rule / lanes]
      block.lows[axis][rule % lanes] = i32(ends.partition_point(end => end < range.low))
      block.highs[axis][rule % lanes] = i32(ends.partition_point(end => end < range.high))
    }
  }

  Index { blocks, zones: [ZoneColumn.of(regions, 0), ZoneColumn.of(regions, 1)] }
}

fn ZoneColumn.of(regions: [Region], axis: Int) -> ZoneColumn {
  var width: Size = 0
  for region in regions {
    last = region.zones[axis].last() else panic("a region is never empty")
    width = max(width, last / 32 + 1)
  }

  var rows = List.filled(regions.size.ceil_div(lanes) * width, [u32(0); lanes])
  for rule, region in regions {
    for zone in region.zones[axis].iter() {
      rows[rule / lanes * width + zone / 32][rule % lanes] |= u32(1) << (zone % 32)
    }
  }

  ZoneColumn { rows, width }
}

inline fn ZoneColumn.of_block(self, block: Int) -> [Row] { @rows[block * @width..][..@width] }

// One rule's zones in a column. Most rules have few, so `used` lists the words that aren't zero.
type ZoneQuery { words: List<u32>, used: List<Size> }

fn ZoneColumn.query(self, rule: Size) -> ZoneQuery {
  words = @of_block(rule / lanes).map(row => row[rule % lanes])
  var used = List<Size>()
  for at, word in words {
    if word != 0 { used.push(at) }
  }

  ZoneQuery { words, used }
}

inline fn ZoneQuery.overlapping(self, rows: [Row]) -> u64 {
  var found: u64 = 0
  for at in @used {
    row = rows[at]
    word = @words[at]
    found |= masks.bitmask_x64(k => (row[k] & word) != 0)
  }

  found
}

inline fn ZoneQuery.around(self, rows: [Row]) -> u64 {
  var found = u64.max_value()
  for at in @used {
    row = rows[at]
    word = @words[at]
    found &= masks.bitmask_x64(k => (row[k] & word) == word)
  }

  found
}

inline fn ZoneQuery.inside(self, rows: [Row]) -> u64 {
  var found = u64.max_value()
  for at, row in rows {
    word = @words[at]
    found &= masks.bitmask_x64(k => (row[k] | word) == word)
  }

  found
}

// The lanes in which each of three ranks is at most its limit.
inline fn at_most(ranks: [[i32; lanes]; 3], limits: [i32; 3]) -> u64 {
  masks.bitmask_x64(
    k => (ranks[0][k] <= limits[0]) & (ranks[1][k] <= limits[1]) & (ranks[2][k] <= limits[2])
  )
}

inline fn at_least(ranks: [[i32; lanes]; 3], limits: [i32; 3]) -> u64 {
  masks.bitmask_x64(
    k => (ranks[0][k] >= limits[0]) & (ranks[1][k] >= limits[1]) & (ranks[2][k] >= limits[2])
  )
}

// Returns the rules in `start..end` that overlap this one, in order.
pub simd fn Index.neighbors(self, rule: Size, start: Size, end: Size) -> List<Neighbor> {
  own = @blocks[rule / lanes]
  lows = arrays.map(own.lows, ranks => ranks[rule % lanes])
  highs = arrays.map(own.highs, ranks => ranks[rule % lanes])
  from = @zones[0].query(rule)
  to = @zones[1].query(rule)

  var found = List<Neighbor>()
  for at in start / lanes..end.ceil_div(lanes) {
    // Zones come first, since they rule out most pairs with the fewest loads.
    to_rows = @zones[1].of_block(at)
    var overlapping = to.overlapping(to_rows)
    if overlapping == 0 { continue }
    from_rows = @zones[0].of_block(at)
    overlapping &= from.overlapping(from_rows)
    if overlapping == 0 { continue }
    block = @blocks[at]
    overlapping &= at_most(block.lows, highs) & at_least(block.highs, lows)
    if overlapping == 0 { continue }

    around = at_most(block.lows, lows)
      & at_least(block.highs, highs)
      & from.around(from_rows)
      & to.around(to_rows)
    inside = at_least(block.lows, lows)
      & at_most(block.highs, highs)
      & from.inside(from_rows)
      & to.inside(to_rows)
    while overlapping != 0 {
      lane = masks.first_set_bit(overlapping)
      overlapping = masks.clear_first_set_bit(overlapping)
      other = at * lanes + lane
      if not start <= other < end { continue }
      found.push(Neighbor {
        rule: other,
        is_around: ((around >> lane) & 1) != 0,
        is_inside: ((inside >> lane) & 1) != 0,
      })
    }
  }

  found
}
