// Finds the parcels that no rule matches.
import ./evaluator { Conditions }
import ./first_match { is_matched }
import ./joining { Joiner }
import ./parcels { Parcels, Point, Sets, holders, is_taken }
import ./phrases { Phrasebook, Vocabulary, Writer }
import ./samples { Sample, Sampler, smallest_in }
import ./shapes { Shape, are_proper, parcels_of }
import ./subtraction { Solver }
import ./tables { Table, Zones, check_set }
import ./zone_drafts { Draft }
import ./zone_pool { Pool }
import ./zone_store { SetId, Store }
import ./zones { ZoneSet }

// Returns the table's zones with those added that only the scope names, or none if there are none.
pub fn widened_zones(source: Table, scope: Conditions) -> List<Zones>? {
  (from, to) = (source.zones[0], source.zones[1])
  if from.names.has_all(scope.from.listed()) and to.names.has_all(scope.to.listed()) { return none }
  [widened(from, scope.from.listed()), widened(to, scope.to.listed())]
}

// Each set keeps its id. Those that had the unnamed zones have the new ones too.
fn widened(column: Zones, more: Set<Text>) -> Zones {
  var names = column.names, sets = Store.new(), draft = Draft.new()
  names.add_all(more)
  for id in 0..column.sets.size() {
    draft.add_all(column.sets.bits(id))
    if column.sets.bits(id).has(column.names.size) {
      for zone in column.names.size..=names.size { draft.add(zone) }
    }

    _ = draft.with_bits(bits => sets.add(bits))
    draft.clear()
  }

  Zones { names, sets }
}

pub type Gaps { pub readonly source: read Table, zones: [Zones], solver: Solver }
  claim @solver.rules == @source.shapes and @solver.is_sound()
  claim has_only_gaps(@solver)

spec fn has_only_gaps(solver: Solver) -> Bool {
  opaque
  every gap in solver.pieces {
    gap.is_proper(solver.sets()) and every point: Point {
      if gap.parcels(solver.sets()).has(point) {
        not is_matched(solver.table(), solver.rules.size, point)
      }
    }
  }
}

// The parcels that each rule matches, among these zones.
pub spec fn Gaps.rules(self) -> [Parcels] { @solver.table() }

// The zones are the table's, widened if need be.
pub fn Gaps.new(source: Table, zones: [Zones]) -> Gaps {
  claim identical(result.source, source)
  claim result.rules()
    == parcels_of(source.shapes, Sets { from: zones[0].sets.sets, to: zones[1].sets.sets })

  check_sets(zones[0].sets, source.zones[0].sets)
  check_sets(zones[1].sets, source.zones[1].sets)
  Gaps { source, zones, solver: Solver.over(source, zones[0].sets, zones[1].sets) }
}

// Widening is only tested, so what the proofs need of it is checked here.
fn check_sets(sets: Store, original: Store) {
  claim original.sets.size <= sets.sets.size
  claim every id in 0..original.sets.size { not sets.sets[id].is_empty() }

  for id in 0..original.size() { _ = check_set(sets, SetId(id)) }
}

// Finds disjoint gaps, which hold every unmatched parcel that meets `scope`.
pub fn Gaps.find(edit self, scope: Conditions) {
  spec rules = (old self).rules()
  proved require @source.can_express(scope)
  claim any asked: Parcels {
    asked.is_proper() and @source.has_ranges(asked.extent, scope) and every point: Point {
      holders(@solver.found(), point)
        == Int(asked.has(point) and not is_matched(rules, rules.size, point))
    }
  }

  whole = @shape_of(scope)
  @find_within(whole)
}

fn Gaps.shape_of(edit self, scope: Conditions) -> Shape {
  proved require @source.can_express(scope)
  claim result.is_proper(@solver.sets()) and @source.has_ranges(result.extent(), scope)
  claim @rules() == (old self).rules()

  from = add_set(scope.from, @zones[0], edit @solver.pools[0])
  to = add_set(scope.to, @zones[1], edit @solver.pools[1])
  @source.shape_of(scope, from, to)
}

fn Gaps.find_within(edit self, whole: Shape) {
  spec rules = (old self).rules()
  spec asked = whole.parcels((old @solver).sets())
  proved require whole.is_proper(@solver.sets())
  claim are_proper(@solver.pieces, @solver.sets())
  claim every point: Point {
    holders(@solver.found(), point)
      == Int(asked.has(point) and not is_matched(rules, rules.size, point))
  }

  var every_rule = List.filled_by(@source.shapes.size, rule => u32(rule)), joiner = Joiner.new()
  prove every point: Point {
    is_taken(rules, every_rule, point) == is_matched(rules, rules.size, point)
  }

  @solver.find_remainder(whole, edit every_rule)
  joiner.tidy(edit @solver.pieces, edit @solver.pools)
  prove every at, gap in @solver.pieces {
    every point: Point {
      if gap.parcels(@solver.sets()).has(point) {
        @solver.found()[at].has(point) and holders(@solver.found(), point) > 0
      }
    }
  }
}

fn add_set(set: ZoneSet, column: Zones, edit pool: Pool) -> SetId {
  claim pool.extends(old pool) and pool.knows(result) and not pool.sets()[result].is_empty()

  var draft = column.draft_of(set)
  id = draft.with_bits(bits => pool.add(bits))
  if pool.count(id) == 0 { panic("no set of zones is empty") }
  id
}

pub fn Gaps.count(self) -> Size { @solver.pieces.size }

const gaps_in_batch = 512

// The words and the sampler have this search's zones.
pub fn Gaps.report<E>(
  self,
  words: Vocabulary,
  sampler: Sampler,
  print: nonblocking fn([u8]) fails E,
) {
  proved require words.is_for(@source)

  var writer = Writer.new(Phrasebook.new(@source, words))
  for start in 0..@count() by gaps_in_batch {
    @write_gaps(start, min(start + gaps_in_batch, @count()), sampler, edit writer)
    print(writer.out.text())
    writer.out.clear()
  }
}

fn Gaps.write_gaps(self, start: Size, end: Size, sampler: Sampler, edit writer: Writer) {
  claim identical(writer.book, old writer.book)

  for gap in @solver.pieces[start..end] {
    writer.add("gap: no rule matches ")
    writer.add_conditions(gap, @solver.pools)
    writer.add("\n")
    writer.add_sample(@sample(gap, sampler))
  }
}

inline fn Gaps.sample(self, gap: Shape, sampler: Sampler) -> Sample {
  proved require gap.is_proper(@solver.sets()),
    every point: Point {
      if gap.parcels(@solver.sets()).has(point) { not is_matched(@rules(), @rules().size, point) }
    }

  claim not is_matched(@rules(), @rules().size, result.parcel)

  about = sampler.columns_for(gap, @solver.pools)
  sampler.sample(smallest_in(gap, @solver.pools), about, parcel => @solver.has(gap, parcel))
}
