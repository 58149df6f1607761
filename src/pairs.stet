// Finds the rules that overlap a rule, by comparing it with 64 others at a time in vector lanes.
//
// A run is up to 64 consecutive rules with the same zones, as a rate card has. The index holds the
// hull of each run, which is the smallest shape around it, and the hull of each 64 of those.
import masks
import parallel
import ./shapes { Reach, Shape }
import ./subtraction { Solver }
import ./tables { Table }
import ./zone_sets { Bits, each_bit }

const lanes = 64
const max_run = 64

// The range lanes of n shapes, a row for each. A place with no shape overlaps nothing.
type Ranges<n> { rows: [[i32; n]; 6] }

inline fn Ranges.set(edit self, at: Int, shape: Shape) {
  for lane in 0..6 { @rows[lane][at] = shape.lanes[lane] }
}

inline fn Ranges.overlaps(self, at: Int, reach: Reach) -> Bool {
  limits = reach.limits.lanes
  (@rows[0][at] <= limits[0])
    & (@rows[1][at] <= limits[1])
    & (@rows[2][at] <= limits[2])
    & (@rows[3][at] <= limits[3])
    & (@rows[4][at] <= limits[4])
    & (@rows[5][at] <= limits[5])
}

const nothing = i32.max_value()

// For each zone from `first` on, the lanes that have it. Those in `broad` have most zones, and are
// taken to have all.
type ZoneLanes { first: Int = 0, by_zone: List<u64> = [], broad: u64 = 0 }

fn ZoneLanes.between(lowest: Int, highest: Int) -> ZoneLanes {
  ZoneLanes { first: lowest, by_zone: List.filled(max(highest - lowest + 1, 0), u64(0)) }
}

// Returns the lanes that may have one of these zones.
inline fn ZoneLanes.having(self, zones: [u32]) -> u64 {
  var found = @broad
  for zone in zones {
    if 0 <= zone - @first < @by_zone.size { found |= @by_zone[zone - @first] }
  }

  found
}

type Block { ranges: Ranges<lanes>, zones: [ZoneLanes; 2] }

// Run r is the rules from `starts[r]` up to the next, and is in lane r of `runs`. Lane b of `hulls`
// is around block b of `runs`. Similar rules tend to be written together, so most are ruled out
// there.
pub type Index { starts: List<u32>, runs: List<Block>, hulls: List<Block> }

inline fn end_of_run(rules: [Shape], start: Size) -> Size {
  limit = min(start + max_run, rules.size)
  var end = start + 1
  while end < limit and rules[end].has_same_zones(rules[start]) { end += 1 }
  end
}

inline fn hull_of(run: [Shape]) -> Shape {
  var hull = run[0]
  for shape in run { hull = hull.around_ranges(shape) }
  hull
}

pub simd fn Index.of(source: Table) -> Index {
  var starts: List<u32> = [0], end: Size = 0
  while end < source.shapes.size {
    end = end_of_run(source.shapes, end)
    starts.push(u32(end))
  }

  runs = parallel.filled_by(
    (starts.size - 1).ceil_div(lanes),
    block => Block.of_runs(source, starts[block * lanes..].first_items(lanes + 1)),
  )

  hulls = parallel.filled_by(
    runs.size.ceil_div(lanes),
    block => Block.around(runs[block * lanes..].first_items(lanes)),
  )

  Index { starts, runs, hulls }
}

simd fn Block.of_runs(source: Table, starts: [u32]) -> Block {
  hulls =
    List.filled_by(starts.size - 1, run => hull_of(source.shapes[starts[run]..starts[run + 1]]))
  var block = Block { ranges: Ranges { rows: [[nothing; lanes]; 6] }, zones: [ZoneLanes {}; 2] }
  for lane, hull in hulls { block.ranges.set(lane, hull) }

  for axis, column in source.zones {
    var lanes_of_set = Map<i32, u64>(), broad: u64 = 0, lowest = column.names.size, highest = 0
    for lane, hull in hulls {
      set = hull.zones(axis)
      if column.sets.count(set) > column.names.size / 2 + 1 {
        broad |= u64(1) << lane
        continue
      }

      lanes_of_set.get_or_insert(set, 0) |= u64(1) << lane
      lowest = min(lowest, column.sets.lowest(set))
      highest = max(highest, column.sets.bits(set).highest() else panic("a rule has zones"))
    }

    var zones = ZoneLanes { ..ZoneLanes.between(lowest, highest), broad }
    for set, having in lanes_of_set {
      column.sets.bits(set).each(zone => { zones.by_zone[zone - lowest] |= having })
    }

    block.zones[axis] = zones
  }

  block
}

simd fn Block.around(blocks: [Block]) -> Block {
  var hull = Block { ranges: Ranges { rows: [[nothing; lanes]; 6] }, zones: [ZoneLanes {}; 2] }
  for lane, block in blocks {
    for row in 0..6 {
      var least = nothing
      for number in block.ranges.rows[row] { least = min(least, number) }
      hull.ranges.rows[row][lane] = least
    }
  }

  for axis in 0..2 {
    var lowest = blocks[0].zones[axis].first, highest = 0
    for block in blocks {
      lowest = min(lowest, block.zones[axis].first)
      highest = max(highest, block.zones[axis].first + block.zones[axis].by_zone.size - 1)
    }

    var zones = ZoneLanes.between(lowest, highest)
    for lane, block in blocks {
      inner = block.zones[axis]
      zones.broad |= u64(inner.broad != 0) << lane
      edit by_zone = zones.by_zone[inner.first - lowest..][..inner.by_zone.size]
      for at, having in inner.by_zone { by_zone[at] |= u64(having != 0) << lane }
    }

    hull.zones[axis] = zones
  }

  hull
}

// One column's zones in a search. Looking up more than a few takes longer than it saves, unless
// many lanes are left. So they're only listed when they're needed.
type ZoneQuery { count: Int = 0, words: Int = 0, list: List<u32> = [] }

const few_zones = 4

inline fn ZoneQuery.reset(edit self, bits: Bits, count: Int) {
  (@count, @words) = (count, bits.words.size)
  @list.clear()
  if count <= few_zones { bits.each(zone => @list.push(u32(zone))) }
}

// One thread's room to search in. `near` has the rules that overlap the hull of the rules in
// `run_start..run_end`, and `near_ranges` has their ranges.
pub type Finder {
  source: read Table,
  index: read Index,
  queries: [ZoneQuery; 2] = [ZoneQuery {}; 2],
  run_start: Size = 0,
  run_end: Size = 0,
  near: List<u32> = [],
  near_ranges: List<Ranges<16>> = [],
}

pub fn Finder.new(source: Table, index: Index) -> Finder { Finder { source, index } }

// Returns those of the `wanted` lanes that may overlap the shape.
inline fn Finder.lanes_near(
  edit self,
  block: Block,
  wanted: u64,
  shape: Shape,
  reach: Reach,
) -> u64 {
  var found = wanted
  for axis, query in @queries {
    if query.count <= few_zones { found &= block.zones[axis].having(query.list) }
  }

  if found == 0 { return 0 }
  found &= masks.bitmask_x64(k => block.ranges.overlaps(k, reach))
  for axis, edit query in @queries {
    if not few_zones < query.count <= found.count_ones() * (query.words + 8) { continue }
    if query.list.is_empty() {
      @source.zones[axis].sets.bits(shape.zones(axis)).each(zone => query.list.push(u32(zone)))
    }

    found &= block.zones[axis].having(query.list)
  }

  found
}

// The lanes of block `at` whose numbers are in `start..end`.
inline fn lanes_between(at: Int, start: Int, end: Int) -> u64 {
  lanes_below(end - at * lanes) & ~lanes_below(start - at * lanes)
}

inline fn lanes_below(limit: Int) -> u64 {
  if limit <= 0 { 0 } else if limit >= lanes { u64.max_value() } else { (u64(1) << limit) - 1 }
}

// Sets `found` to the rules in `start..end` that overlap the shape, in order. Its zones are a
// rule's.
pub simd fn Finder.overlapping(
  edit self,
  shape: Shape,
  start: Size,
  end: Size,
  edit solver: Solver,
  edit found: List<u32>,
) {
  found.clear()
  if start >= end { return }
  for axis, edit query in @queries {
    sets = @source.zones[axis].sets
    query.reset(sets.bits(shape.zones(axis)), sets.count(shape.zones(axis)))
  }

  (index, rules, reach) = (@index, @source.shapes[..], shape.reach())
  first_run = if start == 0 { 0 } else { index.starts.partition_point(rule => rule <= start) - 1 }
  end_run = index.starts.partition_point(rule => rule < end)
  (first_block, end_block) = (first_run / lanes, end_run.ceil_div(lanes))

  for group in first_block / lanes..end_block.ceil_div(lanes) {
    wanted = lanes_between(group, first_block, end_block)
    each_bit(@lanes_near(index.hulls[group], wanted, shape, reach), hull => {
      block = group * lanes + hull
      runs = @lanes_near(index.runs[block], lanes_between(block, first_run, end_run), shape, reach)
      each_bit(runs, lane => {
        run = block * lanes + lane
        if not solver.zones_overlap(shape, rules[index.starts[run]]) { return }
        for rule in max(start, index.starts[run])..min(end, index.starts[run + 1]) {
          if reach.overlaps(rules[rule]) { found.push(u32(rule)) }
        }
      })
    })
  }
}

// Sets `found` to the rules above this one that overlap it, in order. It's meant for going down the
// table, since it searches the index once for a whole run.
pub inline fn Finder.above(edit self, rule: Size, edit solver: Solver, edit found: List<u32>) {
  shape = @source.shapes[rule]
  if not @run_start <= rule < @run_end {
    (@run_start, @run_end) = (rule, end_of_run(@source.shapes, rule))
    if @run_end > rule + 1 { @find_near(edit solver) }
  }

  if @run_end == @run_start + 1 {
    @overlapping(shape, 0, rule, edit solver, edit found)
    return
  }

  // The run's own rules are the last in `near`.
  count = @near.size - (@run_end - rule)
  reach = shape.reach()
  found.clear()
  for group in 0..count.ceil_div(16) {
    ranges = @near_ranges[group]
    overlapping = masks.bitmask_x16(k => ranges.overlaps(k, reach))
    each_bit(
      u64(overlapping) & lanes_below(count - group * 16),
      k => found.push(@near[group * 16 + k]),
    )
  }
}

simd fn Finder.find_near(edit self, edit solver: Solver) {
  rules = @source.shapes[..]
  var near = @near.take()
  @overlapping(hull_of(rules[@run_start..@run_end]), 0, @run_start, edit solver, edit near)
  for rule in @run_start..@run_end { near.push(u32(rule)) }

  @near_ranges.grow_to(near.size.ceil_div(16), Ranges { rows: [[nothing; 16]; 6] })
  for at, rule in near { @near_ranges[at / 16].set(at % 16, rules[rule]) }
  @near = near
}
