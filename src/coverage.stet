// A first look at every rule, which finds the dead ones, and notes which need a closer look.
import bitset { BitSet }
import parallel
import ./pairs { Finder, Index }
import ./shapes { Shape }
import ./subtraction { Solver }
import ./tables { Table }

pub type Coverage {
  pub readonly index: Index,
  pub readonly is_dead: List<Bool>,       // A dead rule wins no parcel.
  pub readonly rivals: BitSet,            // Each overlaps a later rule that disagrees, or is dead.
  pub readonly echoed: BitSet,            // Each overlaps a later rule that has its outcome.
  pub readonly batch_starts: List<Size>,  // The last is the number of rules.
}

// One rule's part of a report can be as long as the table. So the rules are reported in batches,
// each with about this many rules and overlaps.
pub const batch_weight = 2048

// How many of a job's rules go in each part, so that there are enough for all cores, and none is
// too small to be worth a thread.
pub fn part_size(count: Size) -> Size { max(count.ceil_div(64), 128) }

fn part_bounds(count: Size) -> List<Int> {
  size = part_size(count)
  List.filled_by(count.ceil_div(size) + 1, part => min(part * size, count))
}

pub fn Coverage.of(source: Table) -> Coverage {
  index = Index.of(source)
  bounds = part_bounds(source.shapes.size)
  var is_dead = List.filled(source.shapes.size, false)
  surveys = parallel.map_parts(
    edit is_dead,
    bounds,
    (part, edit own) => survey(source, index, bounds[part], edit own),
  )

  var batch_starts: List<Size> = [0], rivals = BitSet.new(), echoed = BitSet.new()
  for each in surveys {
    batch_starts.extend(each.batch_ends)
    rivals.add_all(each.rivals)
    echoed.add_all(each.echoed)
  }

  Coverage { index, is_dead, rivals, echoed, batch_starts }
}

type Survey {
  batch_ends: List<Size> = [],
  rivals: BitSet = BitSet.new(),
  echoed: BitSet = BitSet.new(),
}

simd fn survey(source: Table, index: Index, first: Size, edit is_dead: [Bool]) -> Survey {
  var finder = Finder.new(source, index), solver = Solver.new(source), above = List<u32>()
  var found = Survey {}, weight = 0
  for rule in first..first + is_dead.size {
    finder.above(rule, edit solver, edit above)
    is_dead[rule - first] = not leaves_a_zone(source, rule, above, edit solver)
      and solver.any_piece(source.shapes[rule], edit above) is none

    for other in above {
      agrees = source.outcomes[other] == source.outcomes[rule]
      if agrees { found.echoed.add(other) }
      if not agrees or is_dead[rule - first] { found.rivals.add(other) }
    }

    weight += 1 + above.size
    if weight >= batch_weight or rule == first + is_dead.size - 1 {
      found.batch_ends.push(rule + 1)
      weight = 0
    }
  }

  found
}

// Says whether the rules above have too few of its destinations, between them, to hide a rule.
inline fn leaves_a_zone(source: Table, rule: Size, above: [u32], edit solver: Solver) -> Bool {
  if above.is_empty() { return true }
  zones = source.shapes[rule].zones(1)
  var left = solver.pools[1].count(zones)
  for other in above {
    left -= solver.pools[1].shared(zones, source.shapes[other].zones(1))
    if left <= 0 { return false }
  }

  true
}

// One thread's room to ask what rules really win.
pub data Inquiry {
  source: read Table,
  coverage: read Coverage,
  finder: Finder,
  solver: Solver,
  above: List<u32> = [],
  holes: List<u32> = [],
}

pub fn Inquiry.new(source: Table, coverage: Coverage) -> Inquiry {
  Inquiry {
    source,
    coverage,
    finder: Finder.new(source, coverage.index),
    solver: Solver.new(source),
  }
}

// Sets `above` to the overlapping rules above this one. Dead rules are left out, since others take
// all that they match. It's meant for going down the table.
pub inline fn Inquiry.find_live_above(edit self, rule: Size) {
  @finder.above(rule, edit @solver, edit @above)
  is_dead = @coverage.is_dead[..]
  @above.retain(other => not is_dead[other])
}

// Sets `above` to all the overlapping rules above this one. It's meant for a rule here and there.
pub fn Inquiry.find_all_above(edit self, rule: Size) {
  @finder.overlapping(@source.shapes[rule], 0, rule, edit @solver, edit @above)
}

// Returns some parcels that both rules match and that none of the first `count` in `above` does, if
// there are any.
pub simd fn Inquiry.shared_piece(edit self, a: Size, b: Size, count: Size) -> Shape? {
  @holes.clear()
  @holes.extend(@above[..count])
  both = @solver.intersection(@source.shapes[a], @source.shapes[b])
  @solver.any_piece(both, edit @holes)
}
