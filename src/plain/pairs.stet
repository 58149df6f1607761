// Compares one rule with many others, 64 at a time, in vector lanes.
//
// A range's end is replaced by its rank among its column's ends. That keeps every comparison exact,
// and fits 32 bits however large the amounts are. Zones are bits, 32 to a word.
import masks
import ./regions { Region }

const lanes = 64

type Row = [u32; lanes]

// The range ends of 64 rules. A lane with no rule overlaps nothing.
type Block { lows: [[i32; lanes]; 3], highs: [[i32; lanes]; 3] }

// One column's zones. Block b's word w is `rows[b * width + w]`.
type ZoneColumn { rows: List<Row>, width: Size }

type Level { blocks: List<Block>, zones: [ZoneColumn; 2] }

// Lane b of `hulls` is the smallest region around block b of `rules`. Similar rules tend to be
// written together, so most blocks are ruled out there.
pub type Index { rules: Level, hulls: Level }

// A rule that overlaps the one that was asked about. It may hold all of that one, lie inside it, or
// both.
pub data Neighbor { rule: Size, is_around: Bool, is_inside: Bool }

pub fn Index.of(regions: [Region]) -> Index {
  rules = Level.of(regions)
  Index { hulls: rules.hulls(), rules }
}

fn empty_blocks(count: Size) -> List<Block> {
  empty = Block { lows: [[i32.max_value(); lanes]; 3], highs: [[-1; lanes]; 3] }
  List.filled(count.ceil_div(lanes), empty)
}

fn Level.of(regions: [Region]) -> Level {
  var blocks = empty_blocks(regions.size)
  for axis in 0..3 {
    var ends = regions.flat_map(region => [region.ranges[axis].low, region.ranges[axis].high])
    ends.sort_by_int(end => end)
    ends.dedup()
    for rule, region in regions {
      range = region.ranges[axis]
      edit block = blocks[rule / lanes]
      block.lows[axis][rule % lanes] = i32(ends.partition_point(end => end < range.low))
      block.highs[axis][rule % lanes] = i32(ends.partition_point(end => end < range.high))
    }
  }

  Level { blocks, zones: [ZoneColumn.of(regions, 0), ZoneColumn.of(regions, 1)] }
}

fn Level.hulls(self) -> Level {
  var blocks = empty_blocks(@blocks.size)
  for at, block in @blocks {
    edit hull = blocks[at / lanes]
    for axis in 0..3 {
      hull.lows[axis][at % lanes] = block.lows[axis].min() else panic("a block has lanes")
      hull.highs[axis][at % lanes] = block.highs[axis].max() else panic("a block has lanes")
    }
  }

  Level { blocks, zones: [@zones[0].hulls(@blocks.size), @zones[1].hulls(@blocks.size)] }
}

fn ZoneColumn.of(regions: [Region], axis: Int) -> ZoneColumn {
  var width: Size = 0
  for region in regions {
    last = region.zones[axis].last() else panic("a region is never empty")
    width = max(width, last / 32 + 1)
  }

  var rows = List.filled(regions.size.ceil_div(lanes) * width, [u32(0); lanes])
  for rule, region in regions {
    for zone in region.zones[axis].iter() {
      rows[rule / lanes * width + zone / 32][rule % lanes] |= u32(1) << (zone % 32)
    }
  }

  ZoneColumn { rows, width }
}

fn ZoneColumn.hulls(self, block_count: Size) -> ZoneColumn {
  var rows = List.filled(block_count.ceil_div(lanes) * @width, [u32(0); lanes])
  for block in 0..block_count {
    for at, row in @of_block(block) {
      for word in row { rows[block / lanes * @width + at][block % lanes] |= word }
    }
  }

  ZoneColumn { rows, width: @width }
}

inline fn ZoneColumn.of_block(self, block: Int) -> [Row] { @rows[block * @width..][..@width] }

// One rule's zones in a column. Most rules have few, so `used` lists the words that aren't zero.
type ZoneQuery { words: List<u32>, used: List<Size> }

fn ZoneColumn.query(self, rule: Size) -> ZoneQuery {
  words = @of_block(rule / lanes).map(row => row[rule % lanes])
  var used = List<Size>()
  for at, word in words {
    if word != 0 { used.push(at) }
  }

  ZoneQuery { words, used }
}

inline fn ZoneQuery.overlapping(self, rows: [Row]) -> u64 {
  var found: u64 = 0
  for at in @used {
    row = rows[at]
    word = @words[at]
    found |= masks.bitmask_x64(k => (row[k] & word) != 0)
  }

  found
}

inline fn ZoneQuery.around(self, rows: [Row]) -> u64 {
  var found = u64.max_value()
  for at in @used {
    row = rows[at]
    word = @words[at]
    found &= masks.bitmask_x64(k => (row[k] & word) == word)
  }

  found
}

inline fn ZoneQuery.inside(self, rows: [Row]) -> u64 {
  var found = u64.max_value()
  for at, row in rows {
    word = @words[at]
    found &= masks.bitmask_x64(k => (row[k] | word) == word)
  }

  found
}

// The lanes in which each of three ranks is at most its limit.
inline fn at_most(ranks: [[i32; lanes]; 3], limits: [i32; 3]) -> u64 {
  masks.bitmask_x64(
    k => (ranks[0][k] <= limits[0]) & (ranks[1][k] <= limits[1]) & (ranks[2][k] <= limits[2])
  )
}

inline fn at_least(ranks: [[i32; lanes]; 3], limits: [i32; 3]) -> u64 {
  masks.bitmask_x64(
    k => (ranks[0][k] >= limits[0]) & (ranks[1][k] >= limits[1]) & (ranks[2][k] >= limits[2])
  )
}

// The rule that the others are compared with.
type Query { lows: [i32; 3], highs: [i32; 3], from: ZoneQuery, to: ZoneQuery }

fn Level.query(self, rule: Size) -> Query {
  own = @blocks[rule / lanes]
  lane = rule % lanes
  Query {
    lows: [own.lows[0][lane], own.lows[1][lane], own.lows[2][lane]],
    highs: [own.highs[0][lane], own.highs[1][lane], own.highs[2][lane]],
    from: @zones[0].query(rule),
    to: @zones[1].query(rule),
  }
}

// Zones come first, since they rule out most pairs with the fewest loads.
inline fn Level.overlapping(self, at: Int, query: Query) -> u64 {
  var found = query.to.overlapping(@zones[1].of_block(at))
  if found == 0 { return 0 }
  found &= query.from.overlapping(@zones[0].of_block(at))
  if found == 0 { return 0 }
  found & at_most(@blocks[at].lows, query.highs) & at_least(@blocks[at].highs, query.lows)
}

inline fn Level.around(self, at: Int, query: Query) -> u64 {
  found = at_most(@blocks[at].lows, query.lows) & at_least(@blocks[at].highs, query.highs)
  if found == 0 { return 0 }
  found & query.from.around(@zones[0].of_block(at)) & query.to.around(@zones[1].of_block(at))
}

inline fn Level.inside(self, at: Int, query: Query) -> u64 {
  found = at_least(@blocks[at].lows, query.lows) & at_most(@blocks[at].highs, query.highs)
  if found == 0 { return 0 }
  found & query.from.inside(@zones[0].of_block(at)) & query.to.inside(@zones[1].of_block(at))
}

// The lanes of block `at` whose numbers are in `start..end`.
inline fn lanes_between(at: Int, start: Int, end: Int) -> u64 {
  lanes_below(end - at * lanes) & ~lanes_below(start - at * lanes)
}

inline fn lanes_below(limit: Int) -> u64 {
  if limit <= 0 { 0 } else if limit >= lanes { u64.max_value() } else { (u64(1) << limit) - 1 }
}

inline fn each_lane(mask: u64, visit: fn(Int)) {
  var left = mask
  while left != 0 {
    visit(masks.first_set_bit(left))
    left = masks.clear_first_set_bit(left)
  }
}

// Returns the rules in `start..end` that overlap this one, in order.
pub simd fn Index.neighbors(self, rule: Size, start: Size, end: Size) -> List<Neighbor> {
  query = @rules.query(rule)
  (first_block, end_block) = (start / lanes, end.ceil_div(lanes))

  var found = List<Neighbor>()
  for group in first_block / lanes..end_block.ceil_div(lanes) {
    near = @hulls.overlapping(group, query) & lanes_between(group, first_block, end_block)
    each_lane(near, hull => {
      at = group * lanes + hull
      overlapping = @rules.overlapping(at, query) & lanes_between(at, start, end)
      if overlapping == 0 { return }
      (around, inside) = (@rules.around(at, query), @rules.inside(at, query))
      each_lane(overlapping, lane => found.push(Neighbor {
        rule: at * lanes + lane,
        is_around: ((around >> lane) & 1) != 0,
        is_inside: ((inside >> lane) & 1) != 0,
      }))
    })
  }

  found
}
