// A whole table in numbers, which is the form that the analysis works on. Rules are known by their
// positions.
import parallel
import ./amounts { Amount, max_amount }
import ./evaluator { Conditions }
import ./parcels { Extent, Parcels, Sets }
import ./ranges { Range }
import ./shapes { Shape, parcels_of }
import ./sheet { Row, Sheet }
import ./sheets { Sheets }
import ./strings { Strings }
import ./zone_drafts { Draft }
import ./zone_store { SetId, Store }
import ./zones { ZoneSet }

// Cuts a column's amounts wherever a range starts or stops. No rule can tell apart the amounts
// between two cuts, so they share a rank. That keeps every comparison exact, and fits 32 bits
// however large the amounts are. There's always a cut at 1 too, for the samples.
pub type Scale { pub readonly ranks: List<Range> }
  // Each amount has just one rank, and the ranks are in order.
  claim @ranks.size > 1 and @ranks[0].low == 0 and @ranks[@ranks.size - 1].high == max_amount
  claim every rank in 1..@ranks.size { @ranks[rank].low == @ranks[rank - 1].high + 1 }
  claim every later in 0..@ranks.size {
    every rank in 0..later { @ranks[rank].high < @ranks[later].low }
  }

  claim @ranks[rank_of_one].low == 1

pub const rank_of_one = 1

// The range starts and stops where ranks do.
pub spec fn Scale.fits(self, range: Range) -> Bool {
  (any own in @ranks { own.low == range.low }) and (any own in @ranks { own.high == range.high })
}

// The ranks from `low` to `high` make up just this range.
pub spec fn Scale.spans(self, low: Int, high: Int, range: Range) -> Bool {
  0 <= low <= high < @ranks.size
    and @ranks[low].low == range.low
    and @ranks[high].high == range.high
}

// So comparing ranks is the same as comparing amounts.
pub proof fn ranks_are_exact(scale: Scale, low: Int, high: Int, range: Range) {
  require scale.spans(low, high, range)
  claim every rank, own in scale.ranks {
    every amount in own.low..=own.high {
      (range.low <= amount <= range.high) == (low <= rank <= high)
    }
  }
}

spec fn has_cuts(lows: [Amount], range: Range) -> Bool {
  lows.has(range.low) and (range.high == max_amount or lows.has(range.high + 1))
}

fn Scale.of(sheets: [Sheet], axis: Int, also: Range) -> Scale {
  require 0 <= axis < 3
  claim result.fits(also)
  claim every each in sheets {
    every range in each.ranges[axis] { result.fits(range) }
  }

  var lows: List<Amount> = [0, 1]
  add_cuts(edit lows, also)
  for at, each in sheets {
    // No cut is lost.
    invariant lows.has(0) and lows.has(1) and has_cuts(lows, also)
    invariant every done in sheets[..at] {
      every range in done.ranges[axis] { has_cuts(lows, range) }
    }

    for k, range in each.ranges[axis] {
      invariant every done in each.ranges[axis][..k] { has_cuts(lows, done) }

      add_cuts(edit lows, range)
    }
  }

  Scale.cut_at(lows)
}

fn Scale.cut_at(take cuts: List<Amount>) -> Scale {
  proved require cuts.has(0), cuts.has(1)
  claim every range: Range {
    if has_cuts(cuts, range) { result.fits(range) }
  }

  var lows = cuts
  lows.sort_by_int(low => low)
  lows.dedup()
  Scale {
    ranks: List.filled_by(lows.size, rank => Range {
      low: lows[rank],
      high: if rank + 1 < lows.size { lows[rank + 1] - 1 } else { max_amount },
    }),
  }
}

fn add_cuts(edit lows: List<Amount>, range: Range) {
  claim has_cuts(lows, range)
  claim every low in old lows { lows.has(low) }

  lows.push(range.low)
  if range.high < max_amount { lows.push(range.high + 1) }
}

fn Scale.rank(self, amount: Amount) -> i32 {
  claim 0 <= result < @ranks.size and @ranks[result].low <= amount <= @ranks[result].high

  i32(@ranks.partition_point(range => range.high < amount))
}

// A range's two lanes of a shape.
pub fn Scale.lanes(self, range: Range) -> (i32, i32) {
  claim 0 <= result.0 <= -result.1
  claim if @fits(range) { @spans(result.0, -result.1, range) }

  (@rank(range.low), -@rank(range.high))
}

// The zones of one column, numbered in the order of their first mention. No rule can tell apart the
// zones that none of them names, so those share the next number.
pub data Zones { names: Set<Text>, sets: Store }

// The column has to have all of the set's names.
pub fn Zones.draft_of(self, set: ZoneSet) -> Draft {
  var draft = Draft.new()
  for name in set.listed() {
    draft.add(@names.position(name) else panic("the column has the name"))
  }

  if set is :except(_) { draft.complement(@names.size + 1) }
  draft
}

fn Zones.add(edit self, set: ZoneSet) -> SetId {
  claim (old @sets).sets.is_prefix_of(@sets.sets)
  claim 0 <= result < @sets.sets.size and not @sets.sets[result].is_empty()

  var draft = @draft_of(set)
  id = draft.with_bits(bits => @sets.add(bits))
  check_set(@sets, id)
}

// The reader is only tested, so what the proofs need of it is checked here.
pub inline fn check_set(sets: Store, id: SetId) -> SetId {
  claim result == id and 0 <= id < sets.sets.size and not sets.sets[id].is_empty()

  if sets.count(id) == 0 { panic("no set of zones is empty") }
  id
}

// Also returns, for each sheet, the ids of the sets that its rows' numbers stand for.
simd fn Zones.of(sheets: [Sheet], axis: Int, more: Set<Text>) -> (Zones, List<List<SetId>>) {
  var names = Set<Text>(), sets = Store.new(), draft = Draft.new()
  numbers = sheets.map(each => each.zones[axis].names.map(name => names.position(name) else {
    names.add(name)
    names.size - 1
  }))

  names.add_all(more)
  var all_ids = List<List<SetId>>()
  for at, each in sheets {
    listed = each.zones[axis]
    var ids = List.filled(listed.number_limit(), SetId(-1))
    for number in listed.in_rows.iter() {
      (named, is_except) = listed.cell(number)
      named.each(zone => draft.add(numbers[at][zone]))
      if is_except { draft.complement(names.size + 1) }
      ids[number] = draft.with_bits(bits => sets.add(bits))
      draft.clear()
    }

    all_ids.push(ids)
  }

  (Zones { names, sets }, all_ids)
}

// Returns the distinct outcomes, and for each sheet, the positions of its own among those.
fn number_outcomes(sheets: [Sheet]) -> (Strings, List<List<u32>>) {
  var numbers = Map<Text, u32>(), names = Strings.new()
  numbers.reserve(sheets.sum(each => each.outcomes.size))
  ids = sheets.map(
    each => each.outcomes.map(name => numbers.get_or_insert(name, u32(numbers.size)))
  )
  for name, _ in numbers { names.push(name) }
  (names, ids)
}

// Rules on consecutive lines of one sheet. These numbers are those of the first.
type Passage { rule: Size, line: Size, sheet: Size, row: Size }

// Each rule's line and name. `by_block` has the passage of every 64th rule.
pub type Labels { passages: List<Passage>, by_block: List<Size>, names: List<Strings> }

fn Labels.of(take sheets: Sheets) -> Labels {
  var passages = List<Passage>(), names = List<Strings>(), rule: Size = 0
  for each in take sheets.all {
    for step in each.line_steps {
      passages.push(Passage {
        rule: rule + step.rule,
        line: sheets.first_lines[names.size] + step.line,
        sheet: names.size,
        row: step.rule,
      })
    }

    rule += each.rows.size
    names.push(take each.names)
  }

  // This one only marks the end.
  passages.push(Passage { rule, line: 0, sheet: names.size, row: 0 })

  var at: Size = 0
  by_block = List.filled_by(rule.ceil_div(64), block => {
    while passages[at + 1].rule <= block * 64 { at += 1 }
    at
  })

  Labels { passages, by_block, names }
}

// The rule's name is item `row` of `names`.
pub data Label { line: Size, names: read Strings, row: Size }

pub inline fn Labels.of_rule(self, rule: Int) -> Label {
  var at = @by_block[rule / 64]
  while @passages[at + 1].rule <= rule { at += 1 }
  passage = @passages[at]
  offset = rule - passage.rule
  Label { line: passage.line + offset, names: @names[passage.sheet], row: passage.row + offset }
}

pub type Table {
  pub readonly shapes: List<Shape>,
  pub readonly outcomes: List<u32>,  // These are positions in `outcome_names`.
  pub readonly outcome_names: Strings,
  pub readonly labels: Labels,
  pub readonly scales: [Scale; 3],  // Weight, size and value.
  pub readonly zones: [Zones; 2],   // From and to.
}
  claim @outcomes.size == @shapes.size
  claim every shape in @shapes { shape.is_proper(sets_in(@zones)) }

pub spec fn sets_in(zones: [Zones; 2]) -> Sets {
  Sets { from: zones[0].sets.sets, to: zones[1].sets.sets }
}

pub spec fn Table.sets(self) -> Sets { sets_in(@zones) }

// The parcels that each rule matches.
pub spec fn Table.rules(self) -> [Parcels] { parcels_of(@shapes, @sets()) }

// The shape's ranks make up just the ranges that were read for this row.
spec fn has_ranges_of(shape: Shape, scales: [Scale], source: Sheet, row: Row) -> Bool {
  scales.size == 3 and every axis in 0..3 {
    source.ranges[axis].get(row[axis]) is some(range)
      and scales[axis].spans(shape.lanes[axis], -shape.lanes[3 + axis], range)
  }
}

spec fn rows_before(sheets: [Sheet], at: Int) -> Int {
  require 0 <= at <= sheets.size

  sheets[..at].sum(each => each.rows.size)
}

// Each of the scope's ranges starts and stops where ranks do.
pub spec fn Table.can_express(self, scope: Conditions) -> Bool {
  @scales[0].fits(scope.weight) and @scales[1].fits(scope.size) and @scales[2].fits(scope.value)
}

// The ranks make up just the scope's three ranges.
pub spec fn Table.has_ranges(self, extent: Extent, scope: Conditions) -> Bool {
  @scales[0].spans(extent.weight.low, extent.weight.high, scope.weight)
    and @scales[1].spans(extent.size.low, extent.size.high, scope.size)
    and @scales[2].spans(extent.value.low, extent.value.high, scope.value)
}

// The scope's ranges, with these sets of zones.
pub fn Table.shape_of(self, scope: Conditions, from: SetId, to: SetId) -> Shape {
  proved require @can_express(scope)
  claim result.extent().is_proper() and @has_ranges(result.extent(), scope)
  claim result.zones(0) == from and result.zones(1) == to

  weight = @scales[0].lanes(scope.weight)
  size = @scales[1].lanes(scope.size)
  value = @scales[2].lanes(scope.value)
  Shape { lanes: [weight.0, size.0, value.0, weight.1, size.1, value.1, from, to] }
}

// Returns the scope's shape, and stores its sets among the rules' own. The table has to have the
// names of its zones.
pub fn Table.add_scope(edit self, scope: Conditions) -> Shape {
  proved require @can_express(scope)
  claim @shapes == old @shapes
  claim result.is_proper(@sets()) and @has_ranges(result.extent(), scope)

  from = @zones[0].add(scope.from)
  to = @zones[1].add(scope.to)
  @shape_of(scope, from, to)
}

// The ranks are cut for the scope's ranges too. `more_zones` has names to number after the rules'
// own, for `from` and for `to`.
pub fn Table.of(
  take sheets: Sheets,
  scope: Conditions,
  more_zones: [Set<Text>; 2] = [Set(), Set()],
) -> Table {
  claim result.can_express(scope)
  claim result.shapes.size == rows_before(sheets.all, sheets.all.size)
  claim every at, each in sheets.all {
    every k, row in each.rows {
      result.shapes.get(rows_before(sheets.all, at) + k) is some(shape)
        and has_ranges_of(shape, result.scales, each, row)
    }
  }

  all = sheets.all[..]
  ((to, to_ids), ((from, from_ids), scales, (outcome_names, outcome_ids))) = parallel.both_complete(
    () => Zones.of(all, 1, more_zones[1]),
    () => (
      Zones.of(all, 0, more_zones[0]),
      [Scale.of(all, 0, scope.weight), Scale.of(all, 1, scope.size), Scale.of(all, 2, scope.value)],
      number_outcomes(all),
    ),
  )

  zones = [from, to]
  var bounds: List<Int> = [0]
  for at, each in all {
    invariant bounds.size == at + 1
    invariant every k in 0..at + 1 { bounds[k] == rows_before(all, k) }
    invariant every k in 0..at { bounds[k + 1] == bounds[k] + all[k].rows.size }
    invariant every k in 0..at + 1 {
      every j in 0..k + 1 { 0 <= bounds[j] <= bounds[k] }
    }

    bounds.push(bounds[at] + each.rows.size)
  }

  var shapes = List.filled(bounds[all.size], Shape { lanes: [0; 8] })
  parallel.parts(edit shapes, bounds, (at, edit part) => {
    invariant every rule in 0..bounds[at] { shapes[rule].is_proper(sets_in(zones)) }
    invariant every done in 0..at {
      every k, row in all[done].rows {
        has_ranges_of(shapes[bounds[done] + k], scales, all[done], row)
      }
    }

    fill_shapes(all[at], scales, zones, from_ids[at], to_ids[at], edit part)
  })

  var outcomes = List.filled(shapes.size, u32(0))
  parallel.parts(edit outcomes, bounds, (at, edit part) => {
    for rule, row in all[at].rows { part[rule] = outcome_ids[at][row[5]] }
  })

  Table { shapes, outcomes, outcome_names, labels: Labels.of(sheets), scales, zones }
}

fn fill_shapes(
  source: Sheet,
  scales: [Scale],
  zones: [Zones; 2],
  from_ids: [SetId],
  to_ids: [SetId],
  edit shapes: [Shape],
) {
  proved require scales.size == 3 and every axis in 0..3 {
    every range in source.ranges[axis] { scales[axis].fits(range) }
  }

  claim source.rows.size <= shapes.size
    and every at in 0..source.rows.size { shapes[at].is_proper(sets_in(zones)) }
  claim every at, row in source.rows {
    shapes.get(at) is some(shape) and has_ranges_of(shape, scales, source, row)
  }

  weights = source.ranges[0].map(range => scales[0].lanes(range))
  sizes = source.ranges[1].map(range => scales[1].lanes(range))
  values = source.ranges[2].map(range => scales[2].lanes(range))
  for at, row in source.rows {
    (weight, size, value) = (weights[row[0]], sizes[row[1]], values[row[2]])
    shapes[at] = Shape {
      lanes: [
        weight.0,
        size.0,
        value.0,
        weight.1,
        size.1,
        value.1,
        check_set(zones[0].sets, from_ids[row[3]]),
        check_set(zones[1].sets, to_ids[row[4]]),
      ],
    }
  }
}
