// A first look at every rule, which finds the dead ones, and notes which need a closer look.
import parallel
import ./pairs { Finder, Index }
import ./subtraction { Solver }
import ./tables { Table }

pub type Coverage {
  pub readonly index: Index,
  pub readonly is_dead: List<Bool>,       // A dead rule wins no parcel.
  pub readonly batch_starts: List<Size>,  // The last is the number of rules.
}

// One rule's part of a report can be as long as the table. So the rules are reported in batches,
// each with about this many rules and overlaps.
const batch_weight = 2048

// Where to cut a job for all cores into parts, none too small to be worth a thread.
pub fn part_bounds(count: Size) -> List<Int> {
  size = max(count.ceil_div(64), 256)
  List.filled_by(count.ceil_div(size) + 1, part => min(part * size, count))
}

pub fn Coverage.of(source: Table) -> Coverage {
  index = Index.of(source)
  bounds = part_bounds(source.shapes.size)
  var is_dead = List.filled(source.shapes.size, false)
  surveys = parallel.map_parts(
    edit is_dead,
    bounds,
    (part, edit own) => survey(source, index, bounds[part], edit own),
  )

  var batch_starts: List<Size> = [0]
  for each in surveys { batch_starts.extend(each.batch_ends) }
  Coverage { index, is_dead, batch_starts }
}

type Survey { batch_ends: List<Size> = [] }

simd fn survey(source: Table, index: Index, first: Size, edit is_dead: [Bool]) -> Survey {
  var finder = Finder.new(source, index), solver = Solver.new(source), above = List<u32>()
  var found = Survey {}, weight = 0
  for rule in first..first + is_dead.size {
    finder.above(rule, edit solver, edit above)
    is_dead[rule - first] = not leaves_a_zone(source, rule, above, edit solver)
      and solver.any_piece(source.shapes[rule], edit above) is none

    weight += 1 + above.size
    if weight >= batch_weight or rule == first + is_dead.size - 1 {
      found.batch_ends.push(rule + 1)
      weight = 0
    }
  }

  found
}

// Says whether the rules above have too few of its destinations, between them, to hide a rule.
inline fn leaves_a_zone(source: Table, rule: Size, above: [u32], edit solver: Solver) -> Bool {
  if above.is_empty() { return true }
  zones = source.shapes[rule].zones(1)
  var left = solver.pools[1].count(zones)
  for other in above {
    left -= solver.pools[1].shared(zones, source.shapes[other].zones(1))
    if left <= 0 { return false }
  }

  true
}
