// A first look at every rule, which finds the dead ones, and notes which need a closer look.
import bitset { BitSet }
import parallel
import ./pairs { Finder, Index }
import ./shapes { Shape }
import ./subtraction { Solver }
import ./tables { Table }

pub type Coverage {
  pub readonly index: Index,
  pub readonly is_dead: List<Bool>,       // A dead rule wins no parcel.
  pub readonly rivals: BitSet,            // Each overlaps a later rule that disagrees, or is dead.
  pub readonly echoed: BitSet,            // Each overlaps a later, live rule that has its outcome.
  pub readonly batch_starts: List<Size>,  // The last is the number of rules.
  overlaps: List<Overlaps>,               // One for each part.
  part_bits: Int,
}

// The overlapping rules above each rule of a part, so that they needn't be searched for again.
// Those for its rule r are `above[starts[r]..starts[r + 1]]`. If every rule overlapped every other,
// these would outgrow any memory, so they stop at the rule that would take them past an average.
type Overlaps { starts: List<u32> = [0], above: List<u32> = [] }

const overlaps_per_rule = 8

// One rule's part of a report can be as long as the table. So the rules are reported in batches,
// each with about this many rules and overlaps.
pub const batch_weight = 2048

// A job for all cores is cut into parts of 2^part_bits rules. So there are enough to go round, and
// none is too small to be worth a thread.
pub fn part_bits(count: Size) -> Int { max(count / 100, 64).bit_width() }

pub fn Coverage.of(source: Table) -> Coverage {
  index = Index.of(source)
  count = source.shapes.size
  bits = part_bits(count)
  bounds = List.filled_by(count.ceil_div(1 << bits) + 1, part => min(part << bits, count))
  var is_dead = List.filled(count, false)
  surveys = parallel.map_parts(
    edit is_dead,
    bounds,
    (part, edit own) => survey(source, index, bounds[part], edit own),
  )

  var batch_starts: List<Size> = [0]
  var rivals = BitSet.new()
  var echoed = BitSet.new()
  var overlaps = List<Overlaps>()
  for each in take surveys {
    batch_starts.extend(each.batch_ends)
    for rule in each.rivals { rivals.add(rule) }
    for rule in each.echoed { echoed.add(rule) }
    overlaps.push(take each.overlaps)
  }

  Coverage { index, is_dead, rivals, echoed, batch_starts, overlaps, part_bits: bits }
}

type Survey {
  batch_ends: List<Size> = [],
  rivals: List<Size> = [],
  echoed: List<Size> = [],
  overlaps: Overlaps = Overlaps {},
}

simd fn survey(source: Table, index: Index, first: Size, edit is_dead: [Bool]) -> Survey {
  var finder = Finder.new(source, index), solver = Solver.new(source), above = List<u32>()
  var found = Survey {}, weight = 0, room = overlaps_per_rule * is_dead.size
  end = first + is_dead.size
  var rivals = List.filled(end / 64 + 1, u64(0)), echoed = List.filled(end / 64 + 1, u64(0))
  found.overlaps.starts.reserve_exact(is_dead.size)
  for rule in first..end {
    finder.above(rule, edit solver, edit above)
    room -= above.size
    if room >= 0 {
      for other in above { found.overlaps.above.push(other) }
      found.overlaps.starts.push(u32(found.overlaps.above.size))
    }

    is_hidden = not leaves_a_zone(source, rule, above, edit solver)
      and solver.any_piece(source.shapes[rule], edit above) is none
    is_dead[rule - first] = is_hidden

    outcome = source.outcomes[rule]
    for other in above {
      is_echo = not is_hidden and source.outcomes[other] == outcome
      edit word = if is_echo { echoed[other / 64] } else { rivals[other / 64] }
      if ((word >> (other % 64)) & 1) == 0 { word |= u64(1) << (other % 64) }
    }

    weight += 1 + above.size
    if weight >= batch_weight or rule == end - 1 {
      found.batch_ends.push(rule + 1)
      weight = 0
    }
  }

  (found.rivals, found.echoed) = (BitSet.of_words(rivals).list(), BitSet.of_words(echoed).list())
  found.overlaps.above.shrink_to_fit()
  found
}

// Says whether the rules above have too few of its destinations, between them, to hide a rule.
inline fn leaves_a_zone(source: Table, rule: Size, above: [u32], edit solver: Solver) -> Bool {
  if above.is_empty() { return true }
  zones = source.shapes[rule].zones(1)
  var left = solver.pools[1].count(zones)
  for other in above {
    left -= solver.pools[1].shared(zones, source.shapes[other].zones(1))
    if left <= 0 { return false }
  }

  true
}

// One thread's room to ask what rules really win.
pub data Inquiry {
  source: read Table,
  coverage: read Coverage,
  finder: Finder,
  solver: Solver,
  above: List<u32> = [],
  holes: List<u32> = [],
}

pub fn Inquiry.new(source: Table, coverage: Coverage) -> Inquiry {
  Inquiry {
    source,
    coverage,
    finder: Finder.new(source, coverage.index),
    solver: Solver.new(source),
  }
}

// Sets `above` to the overlapping rules above this one that `keeps` is true for, in order.
pub inline fn Inquiry.find_above(edit self, rule: Size, keeps: fn(u32) -> Bool) {
  part = @coverage.overlaps[rule >> @coverage.part_bits]
  at = rule & ((1 << @coverage.part_bits) - 1)
  if at + 1 >= part.starts.size {
    @search_above(rule)
    @above.retain(keeps)
    return
  }

  @above.clear()
  for other in part.above[part.starts[at]..part.starts[at + 1]] {
    if keeps(other) { @above.push(other) }
  }
}

simd fn Inquiry.search_above(edit self, rule: Size) {
  @finder.above(rule, edit @solver, edit @above)
}

// Dead rules are left out, since others take all that they match.
pub inline fn Inquiry.find_live_above(edit self, rule: Size) {
  is_dead = @coverage.is_dead[..]
  @find_above(rule, other => not is_dead[other])
}

// Returns some parcels that both rules match and that none of the first `count` in `above` does, if
// there are any.
pub simd fn Inquiry.shared_piece(edit self, a: Size, b: Size, count: Size) -> Shape? {
  @holes.clear()
  @holes.extend(@above[..count])
  both = @solver.intersection(@source.shapes[a], @source.shapes[b])
  @solver.any_piece(both, edit @holes)
}
