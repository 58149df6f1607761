// Finds the rules that overlap a rule, by comparing it with many others at a time in vector lanes.
//
// A run is up to 64 consecutive rules with the same zones, as a rate card has, and its hull is the
// smallest shape around it. The index has 64 runs in a block, and 64 blocks in a group.
import masks
import parallel
import ./members { Members }
import ./parcels { Extent, Ranks, Sets, set_at }
import ./shapes { Reach, Shape }
import ./subtraction { Solver }
import ./tables { Table, Zones }
import ./zone_sets { SetId, each_bit }

const lanes = 64
const max_run = 64
const runs_in_group = lanes * lanes

// The range lanes of n shapes, a row for each.
type Ranges<n> { rows: [[i32; n]; 6] }

spec fn Ranges.extent(self, at: Int) -> Extent {
  require 0 <= at < n

  Extent {
    weight: Ranks { low: @rows[0][at], high: -@rows[3][at] },
    size: Ranks { low: @rows[1][at], high: -@rows[4][at] },
    value: Ranks { low: @rows[2][at], high: -@rows[5][at] },
  }
}

// This overlaps nothing, and adds nothing to a hull.
const nothing = Shape { lanes: [i32.max_value(), i32.max_value(), i32.max_value(), 0, 0, 0, 0, 0] }

fn Ranges.empty<n>() -> Ranges<n> {
  var ranges = Ranges<n> { rows: [[0; n]; 6] }
  for at in 0..n { ranges.set(at, nothing) }
  ranges
}

inline fn Ranges.set(edit self, at: Int, shape: Shape) {
  require 0 <= at < n
  claim every k in 0..n {
    @extent(k) == if k == at { shape.extent() } else { (old self).extent(k) }
  }

  for lane in 0..6 { @rows[lane][at] = shape.lanes[lane] }
}

// One test of all six is several times as fast as six comparisons.
inline fn Ranges.overlaps(self, at: Int, reach: Reach) -> Bool {
  require 0 <= at < n
  claim result == reach.extent().overlaps(@extent(at))

  limits = reach.limits.lanes
  lows = @excess(0, at, limits[0]) | @excess(1, at, limits[1]) | @excess(2, at, limits[2])
  highs = @excess(3, at, limits[3]) | @excess(4, at, limits[4]) | @excess(5, at, limits[5])
  prove (lows == 0)
    == (@rows[0][at] <= limits[0] and @rows[1][at] <= limits[1] and @rows[2][at] <= limits[2])
  prove (highs == 0)
    == (@rows[3][at] <= limits[3] and @rows[4][at] <= limits[4] and @rows[5][at] <= limits[5])
  (lows | highs) == 0
}

inline fn Ranges.excess(self, lane: Int, at: Int, limit: i32) -> i32 {
  claim 0 <= lane < 6 and 0 <= at < n and (result == 0) == (@rows[lane][at] <= limit)

  max(@rows[lane][at], limit) ^ limit
}

// A bit for each run of a group, and so a word for each block.
type Runs = [u64; lanes]

// For each zone from `first` on, the runs that have it. Those in `broad` are taken to have all.
type ZoneRuns { first: Int, by_zone: List<Runs>, broad: Runs }

spec fn has_run(runs: Runs, run: Int) -> Bool {
  0 <= run < runs_in_group and has_bit(runs[run / 64], run % 64)
}

spec fn ZoneRuns.lists(self, zone: Int, run: Int) -> Bool {
  has_run(@broad, run) or (@by_zone.get(zone - @first) is some(runs) and has_run(runs, run))
}

spec fn ZoneRuns.covers(self, set: Members, run: Int) -> Bool {
  every zone: Int {
    if set.has(zone) { @lists(zone, run) }
  }
}

// Enters these runs of a block under each of a set's zones.
inline fn ZoneRuns.add(edit self, column: Zones, set: SetId, block: Int, runs: u64) {
  require 0 <= block < lanes
  claim every zone: Int {
    every run in 0..runs_in_group {
      if (old self).lists(zone, run) { @lists(zone, run) }
    }
  }

  claim every k in 0..lanes {
    if has_bit(runs, k) { @covers(set_at(column.sets.sets, set), block * lanes + k) }
  }

  if is_broad(column, set) {
    @broad[block] |= runs
    return
  }

  var zones = column.sets.bits(set).walk()
  while zones.next() is some(zone) {
    invariant every other: Int {
      every run in 0..runs_in_group {
        if (old self).lists(other, run) { @lists(other, run) }
      }
    }

    invariant every other: Int {
      every k in 0..lanes {
        if has_bit(runs, k) and set_at(column.sets.sets, set).has(other) {
          zones.has(other) or @lists(other, block * lanes + k)
        }
      }
    }

    @by_zone[zone - @first][block] |= runs
  }
}

inline fn is_broad(column: Zones, set: SetId) -> Bool {
  column.sets.count(set) > column.names.size / 2 + 1
}

simd fn ZoneRuns.of(column: Zones, axis: Int, hulls: [Shape]) -> ZoneRuns {
  require 0 <= axis < 2
  spec sets = column.sets.sets
  claim every run, hull in hulls { result.covers(set_at(sets, hull.zones(axis)), run) }

  var first = column.names.size, last = 0
  for hull in hulls {
    set = hull.zones(axis)
    if is_broad(column, set) { continue }
    first = min(first, column.sets.lowest(set))
    last = max(last, column.sets.bits(set).highest() else panic("a rule has zones"))
  }

  by_zone = List.filled(max(last - first + 1, 0), [u64(0); lanes])
  var found = ZoneRuns { first, by_zone, broad: [0; lanes] }, having: u64 = 0
  for run, hull in hulls {
    invariant every done in 0..run {
      found.covers(set_at(sets, hulls[done].zones(axis)), done)
        or (run < hulls.size
          and done / lanes == run / lanes
          and has_bit(having, done % lanes)
          and hulls[done].zones(axis) == hulls[run].zones(axis))
    }

    // Neighbors in a block that have the same set are entered together.
    (set, block) = (hull.zones(axis), run / lanes)
    having |= u64(1) << (run % lanes)
    if (run + 1) % lanes != 0 and hulls.get(run + 1) is some(next) and next.zones(axis) == set {
      continue
    }

    found.add(column, set, block, having)
    having = 0
  }

  found
}

inline fn either(a: Runs, b: Runs) -> Runs {
  claim every run in 0..runs_in_group {
    has_run(result, run) == (has_run(a, run) or has_run(b, run))
  }

  var found = a
  for block in 0..lanes { found[block] |= b[block] }
  found
}

// Returns the runs that may have one of the set's zones.
inline fn ZoneRuns.having(self, column: Zones, set: SetId) -> Runs {
  spec wanted = set_at(column.sets.sets, set)
  claim every zone: Int {
    every run in 0..runs_in_group {
      if wanted.has(zone) and @lists(zone, run) { has_run(result, run) }
    }
  }

  if is_broad(column, set) { return [u64.max_value(); lanes] }
  var found = @broad, zones = column.sets.bits(set).walk()
  while zones.next() is some(zone) {
    invariant every run in 0..runs_in_group {
      if has_run(@broad, run) { has_run(found, run) }
    }

    invariant every other: Int {
      every run in 0..runs_in_group {
        if wanted.has(other) and @lists(other, run) { zones.has(other) or has_run(found, run) }
      }
    }

    if @by_zone.get(zone - @first) is some(runs) { found = either(found, runs) }
  }

  found
}

// Lane b of `block_hulls` is around all the hulls in `blocks[b]`.
type Group { blocks: List<Ranges<lanes>>, block_hulls: Ranges<lanes>, from: ZoneRuns, to: ZoneRuns }

spec fn Group.has(self, run: Int, hull: Shape, sets: Sets) -> Bool {
  0 <= run < runs_in_group
    and run / lanes < @blocks.size
    and @blocks[run / lanes].extent(run % lanes) == hull.extent()
    and @block_hulls.extent(run / lanes).contains(hull.extent())
    and @from.covers(hull.parcels(sets).from, run)
    and @to.covers(hull.parcels(sets).to, run)
}

simd fn Group.of(source: Table, hulls: [Shape]) -> Group {
  require hulls.size <= runs_in_group
  claim every run, hull in hulls { result.has(run, hull, source.sets()) }

  var blocks = List.filled(hulls.size.ceil_div(lanes), Ranges<lanes>.empty())
  var block_hulls = Ranges<lanes>.empty()
  for at in 0..blocks.size {
    invariant every run in 0..min(at * lanes, hulls.size) {
      blocks[run / lanes].extent(run % lanes) == hulls[run].extent()
        and block_hulls.extent(run / lanes).contains(hulls[run].extent())
    }

    own = hulls[at * lanes..].first_items(lanes)
    edit block = blocks[at]
    for lane, hull in own {
      invariant every k in 0..lane { block.extent(k) == own[k].extent() }

      block.set(lane, hull)
    }

    block_hulls.set(at, hull_of(own))
  }

  (from, to) = (ZoneRuns.of(source.zones[0], 0, hulls), ZoneRuns.of(source.zones[1], 1, hulls))
  Group { blocks, block_hulls, from, to }
}

// Run r is the rules from `starts[r]` up to the next.
pub type Index { starts: List<u32>, hulls: List<Shape>, groups: List<Group> }

spec fn is_hull(hull: Shape, rules: [Shape], start: Int, end: Int) -> Bool {
  0 <= start < end <= rules.size and every rule in start..end {
    hull.has_zones_of(rules[rule]) and hull.extent().contains(rules[rule].extent())
  }
}

// The runs are the rules from `starts[0]` up to `end`.
spec fn are_runs(starts: [u32], hulls: [Shape], rules: [Shape], end: Int) -> Bool {
  starts.size == hulls.size + 1
    and starts[hulls.size] == end
    and every run in 0..hulls.size { is_hull(hulls[run], rules, starts[run], starts[run + 1]) }
}

pub spec fn Index.is_of(self, source: Table) -> Bool {
  opaque
  are_runs(@starts, @hulls, source.shapes, source.shapes.size)
    and @starts[0] == 0
    and @groups.size == @hulls.size.ceil_div(runs_in_group)
    and every run, hull in @hulls {
      @groups[run / runs_in_group].has(run % runs_in_group, hull, source.sets())
    }
}

inline fn end_of_run(rules: [Shape], start: Size) -> Size {
  require start < rules.size
  claim start < result <= rules.size
    and every rule in start..result { rules[rule].has_zones_of(rules[start]) }

  limit = min(start + max_run, rules.size)
  var end = start + 1
  while end < limit and rules[end].has_same_zones(rules[start]) { end += 1 }
  end
}

inline fn hull_of(run: [Shape]) -> Shape {
  claim run.size > 0 and result.has_zones_of(run[0])
  claim every shape in run { result.extent().contains(shape.extent()) }

  var hull = run[0]
  for at, shape in run {
    invariant hull.has_zones_of(run[0])
      and every done in run[..at] { hull.extent().contains(done.extent()) }

    hull = hull.around_ranges(shape)
  }

  hull
}

pub fn Index.of(source: Table) -> Index {
  claim result.is_of(source)

  rules = source.shapes[..]
  parts = parallel.filled_by(
    rules.size.ceil_div(rules_in_part),
    part => runs_of(rules, part * rules_in_part),
  )

  var starts: List<u32> = [0], hulls = List<Shape>()
  for part, (own_starts, own_hulls) in parts {
    invariant are_runs(starts, hulls, rules, min(part * rules_in_part, rules.size))
      and starts[0] == 0

    starts.extend(own_starts[1..])
    hulls.extend(own_hulls)
  }

  groups = parallel.filled_by(
    hulls.size.ceil_div(runs_in_group),
    at => Group.of(source, hulls[at * runs_in_group..].first_items(runs_in_group)),
  )

  Index { starts, hulls, groups }
}

const rules_in_part = 8192

// Returns the starts and the hulls of a part's runs. The last start is the part's end.
simd fn runs_of(rules: [Shape], first: Size) -> (List<u32>, List<Shape>) {
  require first <= rules.size
  claim are_runs(result.0, result.1, rules, min(first + rules_in_part, rules.size))
    and result.0[0] == first

  own = rules.first_items(first + rules_in_part)
  var starts: List<u32> = [u32(first)], hulls = List<Shape>(), start = first
  while start < own.size {
    invariant start <= own.size and are_runs(starts, hulls, rules, start) and starts[0] == first

    end = end_of_run(own, start)
    starts.push(u32(end))
    hulls.push(hull_of(rules[start..end]))
    start = end
  }

  (starts, hulls)
}

// The runs of a group that may share zones with a shape that has these, and the blocks that have
// any.
type ZoneMatch { from: SetId = -1, to: SetId = -1, runs: Runs = [0; lanes], blocks: u64 = 0 }

simd fn ZoneMatch.find(edit self, source: Table, group: Group, from: SetId, to: SetId) {
  (@from, @to) = (from, to)
  @runs = group.from.having(source.zones[0], from)
  if @runs.any(word => word != 0) {
    others = group.to.having(source.zones[1], to)
    for block in 0..lanes { @runs[block] &= others[block] }
  }

  @blocks = masks.bitmask_x64(block => @runs[block] != 0)
}

// One thread's room to search in. It keeps each group's last match, for the next run of a card.
// `near` has the rules that overlap the hull of those in `run_start..run_end`, and then those.
pub type Finder {
  source: read Table,
  index: read Index,
  matches: List<ZoneMatch>,
  run_start: Size = 0,
  run_end: Size = 0,
  near: List<u32> = [],
  near_ranges: List<Ranges<16>> = [],
}

pub fn Finder.new(source: Table, index: Index) -> Finder {
  Finder { source, index, matches: List.filled(index.groups.size, ZoneMatch {}) }
}

// The lanes of block `at` whose numbers are in `start..end`.
inline fn lanes_between(at: Int, start: Int, end: Int) -> u64 {
  lanes_below(end - at * lanes) & ~lanes_below(start - at * lanes)
}

inline fn lanes_below(limit: Int) -> u64 {
  if limit <= 0 { 0 } else if limit >= lanes { u64.max_value() } else { (u64(1) << limit) - 1 }
}

// Sets `found` to the rules in `start..end` that overlap the shape, in order. Its zones are a
// rule's.
pub simd fn Finder.overlapping(
  edit self,
  shape: Shape,
  start: Size,
  end: Size,
  edit solver: Solver,
  edit found: List<u32>,
) {
  found.clear()
  if start >= end { return }

  (index, rules, reach) = (@index, @source.shapes[..], shape.reach())
  first_run = if start == 0 { 0 } else { index.starts.partition_point(rule => rule <= start) - 1 }
  end_run = index.starts.partition_point(rule => rule < end)
  (first_block, end_block) = (first_run / lanes, end_run.ceil_div(lanes))

  for at in first_block / lanes..end_block.ceil_div(lanes) {
    group = index.groups[at]
    blocks = lanes_between(at, first_block, end_block)
      & masks.bitmask_x64(k => group.block_hulls.overlaps(k, reach))
    if blocks == 0 { continue }

    edit zones = @matches[at]
    if zones.from != shape.zones(0) or zones.to != shape.zones(1) {
      zones.find(@source, group, shape.zones(0), shape.zones(1))
    }

    each_bit(blocks & zones.blocks, block => {
      // A few runs are quicker to test one by one.
      var runs = zones.runs[block] & lanes_between(at * lanes + block, first_run, end_run)
      if runs.count_ones() > 3 {
        ranges = group.blocks[block]
        runs &= masks.bitmask_x64(k => ranges.overlaps(k, reach))
      }

      each_bit(runs, lane => {
        run = at * runs_in_group + block * lanes + lane
        hull = index.hulls[run]
        if not reach.overlaps(hull) or not solver.zones_overlap(shape, hull) { return }
        for rule in max(start, index.starts[run])..min(end, index.starts[run + 1]) {
          if reach.overlaps(rules[rule]) { found.push(u32(rule)) }
        }
      })
    })
  }
}

// Sets `found` to the rules above this one that overlap it, in order. While it's asked about one
// rule after another, it searches the index once for a whole run.
pub inline fn Finder.above(edit self, rule: Size, edit solver: Solver, edit found: List<u32>) {
  shape = @source.shapes[rule]
  if not @run_start <= rule < @run_end {
    is_going_down = rule == @run_end
    (@run_start, @run_end) =
      (rule, if is_going_down { end_of_run(@source.shapes, rule) } else { rule + 1 })
    if @run_end > rule + 1 { @find_near(edit solver) }
  }

  if @run_end == @run_start + 1 {
    @overlapping(shape, 0, rule, edit solver, edit found)
    return
  }

  // The run's own rules are the last in `near`.
  count = @near.size - (@run_end - rule)
  reach = shape.reach()
  found.clear()
  for group in 0..count.ceil_div(16) {
    ranges = @near_ranges[group]
    overlapping = masks.bitmask_x16(k => ranges.overlaps(k, reach))
    each_bit(
      u64(overlapping) & lanes_below(count - group * 16),
      k => found.push(@near[group * 16 + k]),
    )
  }
}

simd fn Finder.find_near(edit self, edit solver: Solver) {
  rules = @source.shapes[..]
  var near = @near.take()
  @overlapping(hull_of(rules[@run_start..@run_end]), 0, @run_start, edit solver, edit near)
  for rule in @run_start..@run_end { near.push(u32(rule)) }

  @near_ranges.grow_to(near.size.ceil_div(16), Ranges<16> { rows: [[0; 16]; 6] })
  for at, rule in near { @near_ranges[at / 16].set(at % 16, rules[rule]) }
  @near = near
}
