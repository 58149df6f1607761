// Finds the rules that overlap a rule, by comparing it with many others at a time in vector lanes.
//
// A run is up to 64 consecutive rules with the same zones, as a rate card has, and its hull is the
// smallest shape around it. The index has 64 runs in a block, and 64 blocks in a group.
import bitset { BitSet }
import masks
import parallel
import ./members { Members }
import ./parcels {
  Extent, Parcels, Point, Ranks, Sets, are_overlapping, is_in_order, lists, set_at,
}
import ./shapes { Reach, Shape, parcels_of }
import ./subtraction { Solver }
import ./tables { Table, Zones }
import ./zone_store { SetId }

const lanes = 64
const max_run = 64
const runs_in_group = lanes * lanes

// The range lanes of n shapes, a row for each.
type Ranges<n> { rows: [[i32; n]; 6] }

spec fn Ranges.extent(self, at: Int) -> Extent {
  require 0 <= at < n

  Extent {
    weight: Ranks { low: @rows[0][at], high: -@rows[3][at] },
    size: Ranks { low: @rows[1][at], high: -@rows[4][at] },
    value: Ranks { low: @rows[2][at], high: -@rows[5][at] },
  }
}

// This overlaps nothing, and adds nothing to a hull.
const nothing = Shape { lanes: [i32.max_value(), i32.max_value(), i32.max_value(), 0, 0, 0, 0, 0] }

fn Ranges.empty<n>() -> Ranges<n> {
  var ranges = Ranges<n> { rows: [[0; n]; 6] }
  for at in 0..n { ranges.set(at, nothing) }
  ranges
}

inline fn Ranges.set(edit self, at: Int, shape: Shape) {
  require 0 <= at < n
  claim every k in 0..n {
    @extent(k) == if k == at { shape.extent() } else { (old self).extent(k) }
  }

  for lane in 0..6 { @rows[lane][at] = shape.lanes[lane] }
}

// One test of all six is several times as fast as six comparisons.
inline fn Ranges.overlaps(self, at: Int, reach: Reach) -> Bool {
  require 0 <= at < n
  claim result == reach.extent().overlaps(@extent(at))

  limits = reach.limits.lanes
  lows = @excess(0, at, limits[0]) | @excess(1, at, limits[1]) | @excess(2, at, limits[2])
  highs = @excess(3, at, limits[3]) | @excess(4, at, limits[4]) | @excess(5, at, limits[5])
  prove (lows == 0)
    == (@rows[0][at] <= limits[0] and @rows[1][at] <= limits[1] and @rows[2][at] <= limits[2])
  prove (highs == 0)
    == (@rows[3][at] <= limits[3] and @rows[4][at] <= limits[4] and @rows[5][at] <= limits[5])
  (lows | highs) == 0
}

inline fn Ranges.excess(self, lane: Int, at: Int, limit: i32) -> i32 {
  claim 0 <= lane < 6 and 0 <= at < n and (result == 0) == (@rows[lane][at] <= limit)

  max(@rows[lane][at], limit) ^ limit
}

// A bit for each run of a group, and so a word for each block.
type Runs = [u64; lanes]

// Every group can have zones from all over the table, and a row for each would outgrow the rules.
// So the zones past these share rows with lower ones, which only makes for more runs to try.
const max_rows = 1024

// The runs that may have each zone, if it's among those `present`. Those in `broad` are taken to
// have all.
type ZoneRuns { present: BitSet, by_zone: List<Runs>, broad: Runs }

inline fn ZoneRuns.of_zone(self, zone: Int) -> read Runs? {
  if @present.has(zone) { @by_zone.get(zone % max_rows) } else { none }
}

spec fn has_run(runs: Runs, run: Int) -> Bool {
  0 <= run < runs_in_group and has_bit(runs[run / 64], run % 64)
}

spec fn ZoneRuns.lists(self, zone: Int, run: Int) -> Bool {
  has_run(@broad, run) or (@of_zone(zone) is some(runs) and has_run(runs, run))
}

spec fn ZoneRuns.covers(self, set: Members, run: Int) -> Bool {
  every zone: Int {
    if set.has(zone) { @lists(zone, run) }
  }
}

// Enters these runs of a block under each of a set's zones.
inline fn ZoneRuns.add(edit self, column: Zones, set: SetId, block: Int, runs: u64) {
  require 0 <= block < lanes
  claim every zone: Int {
    every run in 0..runs_in_group {
      if (old self).lists(zone, run) { @lists(zone, run) }
    }
  }

  claim every k in 0..lanes {
    if has_bit(runs, k) { @covers(set_at(column.sets.sets, set), block * lanes + k) }
  }

  if is_broad(column, set) {
    @broad[block] |= runs
    return
  }

  var zones = column.sets.bits(set).walk()
  while zones.next() is some(zone) {
    invariant every other: Int {
      every k in 0..lanes {
        if has_bit(runs, k) and set_at(column.sets.sets, set).has(other) {
          zones.has(other) or @lists(other, block * lanes + k)
        }
      }
    }

    @present.add(zone)
    @by_zone[zone % max_rows][block] |= runs
  }
}

inline fn is_broad(column: Zones, set: SetId) -> Bool {
  column.sets.count(set) > column.names.size / 2 + 1
}

simd fn ZoneRuns.of(column: Zones, axis: Int, hulls: [Shape]) -> ZoneRuns {
  require 0 <= axis < 2
  spec sets = column.sets.sets
  claim every run, hull in hulls { result.covers(set_at(sets, hull.zones(axis)), run) }

  by_zone = List.filled(min(column.names.size + 1, max_rows), [u64(0); lanes])
  var found = ZoneRuns { present: BitSet.new(), by_zone, broad: [0; lanes] }, having: u64 = 0
  for run, hull in hulls {
    invariant every done in 0..run {
      found.covers(set_at(sets, hulls[done].zones(axis)), done)
        or (run < hulls.size
          and done / lanes == run / lanes
          and has_bit(having, done % lanes)
          and hulls[done].zones(axis) == hulls[run].zones(axis))
    }

    // Neighbors in a block that have the same set are entered together.
    (set, block) = (hull.zones(axis), run / lanes)
    having |= u64(1) << (run % lanes)
    if (run + 1) % lanes != 0 and hulls.get(run + 1) is some(next) and next.zones(axis) == set {
      continue
    }

    found.add(column, set, block, having)
    having = 0
  }

  found
}

inline fn either(a: Runs, b: Runs) -> Runs {
  claim every run in 0..runs_in_group {
    has_run(result, run) == (has_run(a, run) or has_run(b, run))
  }

  var found = a
  for block in 0..lanes { found[block] |= b[block] }
  found
}

inline fn both(a: Runs, b: Runs) -> Runs {
  claim every run in 0..runs_in_group {
    has_run(result, run) == (has_run(a, run) and has_run(b, run))
  }

  var found = a
  for block in 0..lanes { found[block] &= b[block] }
  found
}

// Returns the runs that may have one of the set's zones.
inline fn ZoneRuns.having(self, column: Zones, set: SetId) -> Runs {
  spec wanted = set_at(column.sets.sets, set)
  claim every zone: Int {
    every run in 0..runs_in_group {
      if wanted.has(zone) and @lists(zone, run) { has_run(result, run) }
    }
  }

  if is_broad(column, set) { return [u64.max_value(); lanes] }
  var found = @broad, zones = column.sets.bits(set).walk()
  while zones.next() is some(zone) {
    invariant every run in 0..runs_in_group {
      if has_run(@broad, run) { has_run(found, run) }
    }

    invariant every other: Int {
      every run in 0..runs_in_group {
        if wanted.has(other) and @lists(other, run) { zones.has(other) or has_run(found, run) }
      }
    }

    if @of_zone(zone) is some(runs) { found = either(found, runs) }
  }

  found
}

// Lane b of `block_hulls` is around all the hulls in `blocks[b]`.
type Group { blocks: List<Ranges<lanes>>, block_hulls: Ranges<lanes>, from: ZoneRuns, to: ZoneRuns }

spec fn Group.has(self, run: Int, hull: Shape, sets: Sets) -> Bool {
  0 <= run < runs_in_group
    and run / lanes < @blocks.size
    and @blocks[run / lanes].extent(run % lanes) == hull.extent()
    and @block_hulls.extent(run / lanes).contains(hull.extent())
    and @from.covers(hull.parcels(sets).from, run)
    and @to.covers(hull.parcels(sets).to, run)
}

simd fn Group.of(source: Table, hulls: [Shape]) -> Group {
  require hulls.size <= runs_in_group
  claim every run, hull in hulls { result.has(run, hull, source.sets()) }

  var blocks = List.filled(hulls.size.ceil_div(lanes), Ranges<lanes>.empty())
  var block_hulls = Ranges<lanes>.empty()
  for at in 0..blocks.size {
    invariant every run in 0..min(at * lanes, hulls.size) {
      blocks[run / lanes].extent(run % lanes) == hulls[run].extent()
        and block_hulls.extent(run / lanes).contains(hulls[run].extent())
    }

    own = hulls[at * lanes..].first_items(lanes)
    edit block = blocks[at]
    for lane, hull in own {
      invariant every k in 0..lane { block.extent(k) == own[k].extent() }

      block.set(lane, hull)
    }

    block_hulls.set(at, hull_of(own))
  }

  (from, to) = (ZoneRuns.of(source.zones[0], 0, hulls), ZoneRuns.of(source.zones[1], 1, hulls))
  Group { blocks, block_hulls, from, to }
}

// The groups that may have each of a column's zones, so that a search for one postal code needn't
// look into them all. Group g is bit g % 64. Those in `broad` are taken to have every zone.
type ZoneGroups { by_zone: List<u64>, broad: u64 }

spec fn ZoneGroups.lists(self, zone: Int, group: Int) -> Bool {
  has_bit(@broad, group % 64)
    or (@by_zone.get(zone) is some(groups) and has_bit(groups, group % 64))
}

spec fn ZoneGroups.covers(self, runs: ZoneRuns, group: Int) -> Bool {
  every zone: Int {
    every run in 0..runs_in_group {
      if runs.lists(zone, run) { @lists(zone, group) }
    }
  }
}

fn ZoneGroups.new(column: Zones) -> ZoneGroups {
  ZoneGroups { by_zone: List.filled(column.names.size + 1, u64(0)), broad: 0 }
}

fn ZoneGroups.add(edit self, runs: ZoneRuns, group: Size) {
  claim @covers(runs, group)
  claim every zone: Int {
    every other: Int {
      if (old self).lists(zone, other) { @lists(zone, other) }
    }
  }

  bit = u64(1) << (group % 64)
  if runs.broad.any(word => word != 0) { @broad |= bit }
  for zone in runs.present.list() { @by_zone[zone] |= bit }
}

// It isn't worth going through more zones than this for every search.
const few_zones = 16

// Returns the groups that may have one of the set's zones.
inline fn ZoneGroups.having(self, column: Zones, set: SetId) -> u64 {
  spec wanted = set_at(column.sets.sets, set)
  claim every zone: Int {
    every group: Size {
      if wanted.has(zone) and @lists(zone, group) { has_bit(result, group % 64) }
    }
  }

  if column.sets.count(set) > few_zones { return u64.max_value() }
  var found = @broad, zones = column.sets.bits(set).walk()
  while zones.next() is some(zone) {
    invariant every k in 0..64 {
      if has_bit(@broad, k) { has_bit(found, k) }
    }

    invariant every other: Int {
      every group: Size {
        if wanted.has(other) and @lists(other, group) {
          zones.has(other) or has_bit(found, group % 64)
        }
      }
    }

    found |= @by_zone[zone]
  }

  found
}

// Run r is the rules from `starts[r]` up to the next.
pub type Index {
  starts: List<u32>,
  hulls: List<Shape>,
  groups: List<Group>,
  from: ZoneGroups,
  to: ZoneGroups,
}

spec fn is_hull(hull: Shape, rules: [Shape], start: Int, end: Int) -> Bool {
  0 <= start < end <= rules.size and every rule in start..end {
    hull.has_zones_of(rules[rule]) and hull.extent().contains(rules[rule].extent())
  }
}

// The runs are the rules from `starts[0]` up to `end`.
spec fn are_runs(starts: [u32], hulls: [Shape], rules: [Shape], end: Int) -> Bool {
  starts.size == hulls.size + 1
    and starts[hulls.size] == end
    and every run in 0..hulls.size { is_hull(hulls[run], rules, starts[run], starts[run + 1]) }
}

pub spec fn Index.is_of(self, source: Table) -> Bool {
  opaque
  are_runs(@starts, @hulls, source.shapes, source.shapes.size)
    and @starts[0] == 0
    and @groups.size == @hulls.size.ceil_div(runs_in_group)
    and every run, hull in @hulls {
      @groups[run / runs_in_group].has(run % runs_in_group, hull, source.sets())
    }
    and every at, group in @groups { @from.covers(group.from, at) and @to.covers(group.to, at) }
}

inline fn end_of_run(rules: [Shape], start: Size) -> Size {
  require start < rules.size
  claim start < result <= rules.size
    and every rule in start..result { rules[rule].has_zones_of(rules[start]) }

  limit = min(start + max_run, rules.size)
  var end = start + 1
  while end < limit and rules[end].has_same_zones(rules[start]) { end += 1 }
  end
}

pub inline fn hull_of(run: [Shape]) -> Shape {
  claim run.size > 0 and result.has_zones_of(run[0])
  claim every shape in run { result.extent().contains(shape.extent()) }

  var hull = run[0]
  for shape in run { hull = hull.around_ranges(shape) }

  hull
}

pub fn Index.of(source: Table) -> Index {
  claim result.is_of(source)

  rules = source.shapes[..]
  parts = parallel.filled_by(
    rules.size.ceil_div(rules_in_part),
    part => runs_of(rules, part * rules_in_part),
  )

  var starts: List<u32> = [0], hulls = List<Shape>()
  for part, (own_starts, own_hulls) in parts {
    invariant are_runs(starts, hulls, rules, min(part * rules_in_part, rules.size))
      and starts[0] == 0

    starts.extend(own_starts[1..])
    hulls.extend(own_hulls)
  }

  groups = parallel.filled_by(
    hulls.size.ceil_div(runs_in_group),
    at => Group.of(source, hulls[at * runs_in_group..].first_items(runs_in_group)),
  )

  var from = ZoneGroups.new(source.zones[0]), to = ZoneGroups.new(source.zones[1])
  for at, group in groups {
    from.add(group.from, at)
    to.add(group.to, at)
  }

  Index { starts, hulls, groups, from, to }
}

// Returns the groups that may have a run with some of the shape's zones.
inline fn Index.groups_having(self, source: Table, shape: Shape) -> u64 {
  proved require @is_of(source)
  claim every run, hull in @hulls {
    if hull.parcels(source.sets()).shares_zones(shape.parcels(source.sets())) {
      has_bit(result, run / runs_in_group % 64)
    }
  }

  @from.having(source.zones[0], shape.zones(0)) & @to.having(source.zones[1], shape.zones(1))
}

const rules_in_part = 8192

// Returns the starts and the hulls of a part's runs. The last start is the part's end.
simd fn runs_of(rules: [Shape], first: Size) -> (List<u32>, List<Shape>) {
  require first <= rules.size
  claim are_runs(result.0, result.1, rules, min(first + rules_in_part, rules.size))
    and result.0[0] == first

  own = rules.first_items(first + rules_in_part)
  var starts: List<u32> = [u32(first)], hulls = List<Shape>(), start = first
  while start < own.size {
    end = end_of_run(own, start)
    starts.push(u32(end))
    hulls.push(hull_of(rules[start..end]))
    start = end
  }

  (starts, hulls)
}

// The runs of a group that may share zones with a shape that has these, and the blocks that have
// any.
type ZoneMatch { from: SetId = -1, to: SetId = -1, runs: Runs = [0; lanes], blocks: u64 = 0 }

spec fn ZoneMatch.has(self, run: Int) -> Bool {
  has_run(@runs, run) and has_bit(@blocks, run / lanes)
}

spec fn ZoneMatch.is_right(self, index: Index, at: Int, sets: Sets) -> Bool {
  every run in max(at * runs_in_group, 0)..min((at + 1) * runs_in_group, index.hulls.size) {
    hull = index.hulls[run].parcels(sets)
    if hull.from.overlaps(set_at(sets.from, @from)) and hull.to.overlaps(set_at(sets.to, @to)) {
      @has(run - at * runs_in_group)
    }
  }
}

simd fn ZoneMatch.find(edit self, source: Table, index: Index, at: Size, from: SetId, to: SetId) {
  proved require index.is_of(source)
  claim @from == from and @to == to and @is_right(index, at, source.sets())

  group = index.groups[at]
  (@from, @to) = (from, to)
  @runs = group.from.having(source.zones[0], from)
  if @runs.any(word => word != 0) { @runs = both(@runs, group.to.having(source.zones[1], to)) }

  @blocks = masks.bitmask_x64(block => @runs[block] != 0)
}

// One thread's room to search in. It keeps each group's last match, for the next run of a card.
// `near` has the rules that overlap the hull of those in `run_start..run_end`, and then those.
pub type Finder {
  pub readonly source: read Table,
  index: read Index,
  matches: List<ZoneMatch>,
  run_start: Size = 0,
  run_end: Size = 0,
  near: List<u32> = [],
  near_ranges: List<Ranges<16>> = [],
}
  claim @index.is_of(@source) and @matches.size == @index.groups.size
  claim every at, zones in @matches { zones.is_right(@index, at, @source.sets()) }
  claim @run_end <= @run_start + 1 or are_near(@near, @near_ranges, @source, @run_start, @run_end)

pub fn Finder.new(source: Table, index: Index) -> Finder {
  proved require index.is_of(source)
  claim identical(result.source, source)

  Finder { source, index, matches: List.filled(index.groups.size, ZoneMatch {}) }
}

// The lanes of block `at` whose numbers are in `start..end`.
inline fn lanes_between(at: Int, start: Int, end: Int) -> u64 {
  claim every k in 0..lanes { has_bit(result, k) == (start <= at * lanes + k < end) }

  lanes_below(end - at * lanes) & ~lanes_below(start - at * lanes)
}

inline fn lanes_below(limit: Int) -> u64 {
  claim every k in 0..lanes { has_bit(result, k) == (k < limit) }

  if limit <= 0 { 0 } else if limit >= lanes { u64.max_value() } else { (u64(1) << limit) - 1 }
}

// One search of the index, for proofs.
spec data Search {
  starts: List<u32>,
  hulls: List<Shape>,
  shapes: List<Shape>,
  sets: Sets,
  wanted: Parcels,
  start: Int,
  end: Int,
}

spec fn Search.is_sound(self) -> Bool {
  are_runs(@starts, @hulls, @shapes, @shapes.size) and @starts[0] == 0 and @start >= 0
}

// The run may have a rule that's wanted.
spec fn Search.hits(self, run: Int) -> Bool {
  0 <= run < min(@hulls.size, @starts.size - 1)
    and @starts[run] < @end
    and @start < @starts[run + 1]
    and @hulls[run].parcels(@sets).overlaps(@wanted)
}

// All that's wanted has been found in the runs before this one.
spec fn Search.has_reached(self, found: [u32], run: Int) -> Bool {
  opaque
  limit = @starts.get(run) else @shapes.size
  are_overlapping(found, parcels_of(@shapes, @sets), @wanted, @start, min(limit, @end))
}

proof fn pass_over(search: Search, found: [u32], first: Int, end: Int) {
  require search.is_sound(), 0 <= first <= end, search.has_reached(found, first)
  require every run in first..end { not search.hits(run) }
  decreases end - first
  claim search.has_reached(found, end)

  if first < end { pass_over(search, found, first, end - 1) }
}

proof fn starts_rise(starts: [u32], count: Int) {
  require 0 <= count <= starts.size, every run in 1..starts.size { starts[run - 1] < starts[run] }
  decreases count
  claim every later in 0..count {
    every run in 0..later { starts[run] < starts[later] }
  }

  if count > 0 { starts_rise(starts, count - 1) }
}

spec fn Index.search(self, source: Table, shape: Shape, start: Int, end: Int) -> Search {
  Search {
    starts: @starts,
    hulls: @hulls,
    shapes: source.shapes,
    sets: source.sets(),
    wanted: shape.parcels(source.sets()),
    start,
    end,
  }
}

// It's quicker to look into this many groups than to ask which of them have the zones.
const few_groups = 4

// Sets `found` to the rules in `start..end` that overlap the shape, in order. Its zones are a
// rule's.
pub simd fn Finder.overlapping(
  edit self,
  shape: Shape,
  start: Size,
  end: Size,
  edit solver: Solver,
  edit found: List<u32>,
) {
  proved require solver.is_over(@source), shape.is_known(@source.sets())
  claim solver.is_over(@source)
  claim are_overlapping(found, @source.rules(), shape.parcels(@source.sets()), start, end)

  found.clear()
  if start >= end { return }

  (index, reach) = (@index, shape.reach())
  first_run = if start == 0 { 0 } else { index.starts.partition_point(rule => rule <= start) - 1 }
  end_run = index.starts.partition_point(rule => rule < end)
  (first_block, end_block) = (first_run / lanes, end_run.ceil_div(lanes))

  spec search = index.search(@source, shape, start, end)
  proof unfold index.is_of(@source)
  proof starts_rise(index.starts, index.starts.size)
  prove search.is_sound() and first_run >= 0 and end_run >= first_run
  prove every run in 0..index.hulls.size {
    if search.hits(run) { first_run <= run < end_run }
  }

  is_long = end_block - first_block > few_groups * lanes
  groups = if is_long { index.groups_having(@source, shape) } else { u64.max_value() }
  proof pass_over(search, found, 0, first_block / lanes * runs_in_group)
  for at in first_block / lanes..end_block.ceil_div(lanes) {
    // `found` has just the overlapping rules of the groups before this one.
    invariant search.has_reached(found, at * runs_in_group)

    spec first = at * runs_in_group
    if ((groups >> (at % 64)) & 1) == 0 {
      proof pass_over(search, found, first, first + runs_in_group)
      continue
    }

    group = index.groups[at]
    var blocks = lanes_between(at, first_block, end_block)
      & masks.bitmask_x64(k => group.block_hulls.overlaps(k, reach))
    prove every run in first..first + runs_in_group {
      if search.hits(run) { has_bit(blocks, (run - first) / lanes) }
    }

    if blocks == 0 {
      proof pass_over(search, found, first, first + runs_in_group)
      continue
    }

    edit zones = @matches[at]
    if zones.from != shape.zones(0) or zones.to != shape.zones(1) {
      zones.find(@source, index, at, shape.zones(0), shape.zones(1))
    }

    prove every run in first..first + runs_in_group {
      if search.hits(run) { zones.has(run - first) }
    }

    blocks &= zones.blocks
    spec var done = 0
    while blocks != 0 {
      invariant 0 <= done <= lanes and every k in 0..done { not has_bit(blocks, k) }
      invariant solver.is_over(@source) and search.has_reached(found, first + done * lanes)
      invariant every run in first + done * lanes..first + runs_in_group {
        if search.hits(run) { has_bit(blocks, (run - first) / lanes) }
      }

      block = masks.first_set_bit(blocks)
      proof pass_over(search, found, first + done * lanes, first + block * lanes)
      blocks = masks.clear_first_set_bit(blocks)
      spec done = block + 1

      // A few runs are quicker to test one by one.
      var runs = zones.runs[block] & lanes_between(at * lanes + block, first_run, end_run)
      prove every k in 0..lanes {
        if search.hits(first + block * lanes + k) { has_bit(runs, k) }
      }

      if runs.count_ones() > 3 {
        ranges = group.blocks[block]
        prove every k in 0..lanes {
          if search.hits(first + block * lanes + k) { reach.extent().overlaps(ranges.extent(k)) }
        }

        runs &= masks.bitmask_x64(k => ranges.overlaps(k, reach))
      }

      index.add_runs(
        @source,
        at * runs_in_group + block * lanes,
        runs,
        shape,
        reach,
        start,
        end,
        edit solver,
        edit found,
      )
    }

    proof pass_over(search, found, first + done * lanes, first + runs_in_group)
  }
}

// Adds what's wanted from the block that starts at run `first`. Only those in `runs` can have any.
inline fn Index.add_runs(
  self,
  source: Table,
  first: Size,
  runs: u64,
  shape: Shape,
  reach: Reach,
  start: Size,
  end: Size,
  edit solver: Solver,
  edit found: List<u32>,
) {
  spec search = @search(source, shape, start, end)
  proved require solver.is_over(source),
    shape.is_known(source.sets()),
    reach.extent() == shape.extent()
  proved require search.is_sound(), search.has_reached(found, first)
  proved require every k in 0..lanes {
    if search.hits(first + k) { has_bit(runs, k) }
  }

  claim solver.is_over(source) and search.has_reached(found, first + lanes)

  var left = runs
  spec var next = Int(first)
  while left != 0 {
    invariant solver.is_over(source) and search.has_reached(found, next)
    invariant every run in next..first + lanes {
      if search.hits(run) { has_bit(left, run - first) }
    }

    run = first + masks.first_set_bit(left)
    proof pass_over(search, found, next, run)
    left = masks.clear_first_set_bit(left)
    spec next = run + 1

    hull = @hulls[run]
    prove hull.has_zones_of(source.shapes[@starts[run]]) and hull.is_known(source.sets())
    prove hull.parcels(solver.sets()) == hull.parcels(source.sets())
      and shape.parcels(solver.sets()) == search.wanted
    if not reach.overlaps(hull) or not solver.zones_overlap(shape, hull) {
      proof pass_over(search, found, run, run + 1)
      continue
    }

    prove every rule in @starts[run]..@starts[run + 1] {
      source.rules()[rule].shares_zones(search.wanted)
    }

    for rule in max(start, @starts[run])..min(end, @starts[run + 1]) {
      invariant are_overlapping(found, source.rules(), search.wanted, start, min(rule, end))

      if reach.overlaps(source.shapes[rule]) { found.push(u32(rule)) }
    }
  }

  proof pass_over(search, found, next, first + lanes)
}

// Sets `found` to the rules above this one that overlap it, in order. While it's asked about one
// rule after another, it searches the index once for a whole run.
pub inline fn Finder.above(edit self, rule: Size, edit solver: Solver, edit found: List<u32>) {
  proved require solver.is_over(@source)
  claim solver.is_over(@source) and rule < @source.shapes.size
  claim are_overlapping(found, @source.rules(), @source.rules()[rule], 0, rule)

  shape = @source.shapes[rule]
  if not @run_start <= rule < @run_end {
    end = if rule == @run_end { end_of_run(@source.shapes, rule) } else { rule + 1 }
    (@run_start, @run_end) = (rule, rule + 1)
    if end > rule + 1 { @find_near(end, edit solver) }
  }

  if @run_end == @run_start + 1 {
    @overlapping(shape, 0, rule, edit solver, edit found)
    return
  }

  // The run's own rules are the last in `near`.
  count = @near.size - (@run_end - rule)
  reach = shape.reach()
  found.clear()
  spec (rules, near) = (@source.rules(), @near)
  proof unfold are_near(@near, @near_ranges, @source, @run_start, @run_end)
  prove 0 <= count < near.size and near[count] == rule
  prove every at in 0..count {
    near[at] < rule
      and rules[near[at]].overlaps(rules[rule])
        == reach.extent().overlaps(@near_ranges[at / 16].extent(at % 16))
  }

  for group in 0..count.ceil_div(16) {
    invariant are_picked(found, near, min(group * 16, count), rules, rules[rule])

    ranges = @near_ranges[group]
    var left =
      u64(masks.bitmask_x16(k => ranges.overlaps(k, reach))) & lanes_below(count - group * 16)
    spec var next = group * 16
    while left != 0 {
      invariant group * 16 <= next <= min(group * 16 + 16, count)
        and are_picked(found, near, next, rules, rules[rule])
      invariant every k in 0..64 {
        has_bit(left, k)
          == (next <= group * 16 + k < min(group * 16 + 16, count)
            and rules[near[group * 16 + k]].overlaps(rules[rule]))
      }

      at = group * 16 + masks.first_set_bit(left)

      found.push(@near[at])
      left = masks.clear_first_set_bit(left)
      spec next = at + 1
    }
  }
}

// `found` has those of the first `count` in `near` that overlap these parcels, in order.
spec fn are_picked(
  found: [u32],
  near: [u32],
  count: Int,
  rules: [Parcels],
  wanted: Parcels,
) -> Bool {
  0 <= count < near.size
    and is_in_order(found)
    and (every rule in found {
      rule < near[count] and rule < rules.size and rules[rule].overlaps(wanted)
    })
    and every at in 0..count {
      if near[at] < rules.size and rules[near[at]].overlaps(wanted) { lists(found, near[at]) }
    }
}

spec fn are_near(near: [u32], ranges: [Ranges<16>], source: Table, start: Int, end: Int) -> Bool {
  opaque
  rules = source.rules()
  0 <= start < end <= rules.size
    and end - start <= near.size <= 16 * ranges.size
    and is_in_order(near)
    and (every rule in start..end {
      near[near.size - (end - rule)] == rule
        and source.shapes[rule].has_zones_of(source.shapes[start])
    })
    and (every at, rule in near {
      rule < end
        and rules[rule].shares_zones(rules[start])
        and ranges[at / 16].extent(at % 16) == rules[rule].extent
    })
    and every rule in start..end {
      every other in 0..rule {
        if rules[other].overlaps(rules[rule]) { lists(near, other) }
      }
    }
}

// Makes the rules from `run_start` up to `end` the run.
simd fn Finder.find_near(edit self, end: Size, edit solver: Solver) {
  proved require solver.is_over(@source), @run_start + 1 == @run_end < end <= @source.shapes.size
  proved require every rule in @run_start..end {
    @source.shapes[rule].has_zones_of(@source.shapes[@run_start])
  }

  claim solver.is_over(@source) and @run_start == old @run_start and @run_end == end

  (rules, start) = (@source.shapes[..], @run_start)
  var near = @near.take()
  hull = hull_of(rules[start..end])
  @overlapping(hull, 0, start, edit solver, edit near)
  spec (above, parcels) = (near, @source.rules())
  for rule in start..end {
    invariant near.size == above.size + rule - start and near[..above.size] == above

    near.push(u32(rule))
  }

  prove every at in above.size..near.size { near[at] == start + at - above.size }
  @near_ranges.grow_to(near.size.ceil_div(16), Ranges<16> { rows: [[0; 16]; 6] })
  for at, rule in near {
    invariant near.size <= 16 * @near_ranges.size
    invariant every done in 0..at {
      @near_ranges[done / 16].extent(done % 16) == rules[near[done]].extent()
    }

    @near_ranges[at / 16].set(at % 16, rules[rule])
  }

  prove is_in_order(near)
  prove every rule in near { rule < end and parcels[rule].shares_zones(parcels[start]) }
  prove every rule in start..end {
    every other in 0..start {
      if parcels[other].overlaps(parcels[rule]) { lists(above, other) }
    }
  }

  prove every other in start..end { lists(near, other) }
  prove are_near(near, @near_ranges, @source, start, end)
  (@near, @run_end) = (near, end)
}

// The index can only be asked about the table's own sets of zones, so this takes the smaller ones.
pub inline fn around_both(source: Table, a: Shape, b: Shape) -> Shape {
  spec sets = source.sets()
  proved require a.is_known(sets), b.is_known(sets)
  claim result.is_known(sets) and every point: Point {
    if a.parcels(sets).has(point) and b.parcels(sets).has(point) { result.parcels(sets).has(point) }
  }

  a.within_ranges(b)
    .with_zones(0, smaller_set(source, 0, a, b))
    .with_zones(1, smaller_set(source, 1, a, b))
}

inline fn smaller_set(source: Table, axis: Int, a: Shape, b: Shape) -> i32 {
  sets = source.zones[axis].sets
  if sets.count(a.zones(axis)) <= sets.count(b.zones(axis)) { a.zones(axis) } else { b.zones(axis) }
}
