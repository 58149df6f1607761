// Subtracts many rules from a shape. Every question about what a rule really covers comes here.
//
// Reports show how the remainder was cut up, in their samples and their lists of pieces. So this
// makes every choice just as src/plain/subtraction does, down to the order that holes are left in.
import masks
import ./shapes { Shape }
import ./tables { Scale, Table }
import ./zone_pool { Pool }
import ./zone_sets { Store }

// A piece that's waiting its turn. Only the first `candidates` holes can overlap it, and unless it
// `has_new_zones`, all of those share zones with it.
type Pending { piece: Shape, candidates: Size, has_new_zones: Bool }

// One thread's room to work in. The shapes that it returns have its pools' ids for their zones, and
// those last until its next search.
pub type Solver {
  rules: [Shape],
  scales: [Scale],
  pub pools: [Pool; 2],
  pub pieces: List<Shape> = [],  // What the last search found.
  stack: List<Pending> = [],
  max_pool_bytes: Int,
}

const usual_pool_bytes = 1 << 16

pub fn Solver.new(source: Table) -> Solver {
  Solver.over(source, source.zones[0].sets, source.zones[1].sets)
}

// The stores have the table's sets, under the same ids.
pub fn Solver.over(source: Table, from: Store, to: Store) -> Solver {
  pools = [Pool.over(from), Pool.over(to)]
  Solver { rules: source.shapes, scales: source.scales, pools, max_pool_bytes: usual_pool_bytes }
}

pub inline fn Solver.zones_overlap(edit self, a: Shape, b: Shape) -> Bool {
  a.has_same_zones(b)
    or (@pools[0].overlaps(a.zones(0), b.zones(0)) and @pools[1].overlaps(a.zones(1), b.zones(1)))
}

pub inline fn Solver.contains(edit self, outer: Shape, inner: Shape) -> Bool {
  outer.ranges_contain(inner)
    and @pools[1].contains(outer.zones(1), inner.zones(1))
    and @pools[0].contains(outer.zones(0), inner.zones(0))
}

// The two overlap.
pub inline fn Solver.intersection(edit self, a: Shape, b: Shape) -> Shape {
  (from, _) = @pools[0].split(a.zones(0), b.zones(0))
  (to, _) = @pools[1].split(a.zones(1), b.zones(1))
  a.within_ranges(b).with_zones(0, from).with_zones(1, to)
}

// Sets `pieces` to disjoint ones that make up the shape without the rules in `holes`. It changes
// the order of `holes`.
pub fn Solver.find_remainder(edit self, whole: Shape, edit holes: [u32]) {
  @search(whole, edit holes, wants_all: true)
}

// Returns the first piece of the remainder, or none if nothing is left. That's far less work than
// finding all of it.
pub fn Solver.any_piece(edit self, whole: Shape, edit holes: [u32]) -> Shape? {
  @search(whole, edit holes, wants_all: false)
  @pieces.first()
}

// A piece's own pieces only reorder its candidates, so one list of holes serves the whole search.
simd fn Solver.search(edit self, whole: Shape, edit holes: [u32], wants_all: Bool = true) {
  @pieces.clear()
  @stack.clear()
  @stack.push(Pending { piece: whole, candidates: holes.size, has_new_zones: true })
  loop {
    next = @stack.last() else return
    if next.has_new_zones and @pools[0].bytes() + @pools[1].bytes() > @max_pool_bytes {
      @drop_unused_sets()
    }

    Pending { piece, candidates, has_new_zones } = @stack.pop() else return
    count = @gather(piece, has_new_zones, edit holes[..candidates]) else continue
    if count == 0 {
      @pieces.push(piece)
      if wants_all { continue } else { return }
    }

    hole = @choose_hole(piece, holes[..count])
    match @axis_to_halve(piece, hole, count) {
      some(axis) => @push_halves(piece, axis, count)
      none => @push_without(piece, hole, count)
    }
  }
}

fn Solver.drop_unused_sets(edit self) {
  for axis, edit pool in @pools {
    pool.keep_only(renumber => {
      for edit piece in @pieces { piece = piece.with_zones(axis, renumber(piece.zones(axis))) }
      for edit each in @stack {
        each.piece = each.piece.with_zones(axis, renumber(each.piece.zones(axis)))
      }
    })
  }

  // The longer this took, the longer until it's done again.
  kept = @pools[0].bytes() + @pools[1].bytes() + (@pieces.size + @stack.size) * 32
  @max_pool_bytes = usual_pool_bytes + 2 * kept
}

// Moves the holes that overlap the piece to the front, and counts them. Returns none as soon as it
// comes to one that takes all of it.
inline fn Solver.gather(edit self, piece: Shape, has_new_zones: Bool, edit holes: [u32]) -> Size? {
  (rules, reach) = (@rules, piece.reach())
  var count: Size = 0
  for first in 0..holes.size by 64 {
    var near: u64 = 0
    for hole in reverse holes[first..].first_items(64) {
      near = (near <<% 1) | u64(reach.overlaps(rules[hole]))
    }

    while near != 0 {
      at = first + masks.first_set_bit(near)
      near = masks.clear_first_set_bit(near)
      hole = rules[holes[at]]
      if has_new_zones and not @zones_overlap(piece, hole) { continue }
      if @contains(hole, piece) { return none }
      holes.swap(count, at)
      count += 1
    }
  }

  count
}

const holes_to_compare = 16

// A large hole leaves fewer pieces, and looking only at a spread of them tends to cut a long run of
// bands in the middle, as a quicksort would.
inline fn Solver.choose_hole(edit self, piece: Shape, holes: [u32]) -> Shape {
  if holes.size == 1 { return @rules[holes[0]] }

  stride = holes.size.ceil_div(holes_to_compare)
  var best = holes[0], best_volume = 0.0, at = stride / 2
  while at < holes.size {
    volume = @shared_volume(piece, @rules[holes[at]])
    best = if volume > best_volume { holes[at] } else { best }
    best_volume = if volume > best_volume { volume } else { best_volume }
    at += stride
  }

  @rules[best]
}

inline fn Solver.shared_volume(edit self, piece: Shape, hole: Shape) -> F64 {
  var volume = F64(@pools[0].shared(piece.zones(0), hole.zones(0)))
  volume *= F64(@pools[1].shared(piece.zones(1), hole.zones(1)))
  common = piece.within_ranges(hole)
  for axis in 0..3 {
    ranks = @scales[axis].ranks[..]
    volume *= F64(ranks[common.high(axis)].high - ranks[common.low(axis)].low) + 1.0
  }

  volume
}

const many = 64

// With a rule for each of thousands of postal codes, taking the holes out one by one would go
// through all the others each time. So such a piece is first cut into halves of its zones.
inline fn Solver.axis_to_halve(edit self, piece: Shape, hole: Shape, hole_count: Size) -> Int? {
  if hole_count < many { return none }
  for axis, edit pool in @pools {
    zones = piece.zones(axis)
    if pool.count(zones) > many * pool.shared(zones, hole.zones(axis)) { return axis }
  }

  none
}

fn Solver.push_halves(edit self, whole: Shape, axis: Int, candidates: Size) {
  (lower, upper) = @pools[axis].halves(whole.zones(axis))
  for zones in [upper, lower] {
    @stack.push(Pending { piece: whole.with_zones(axis, zones), candidates, has_new_zones: true })
  }
}

// Pushes what's left of the shape without the hole, as at most eight disjoint pieces.
inline fn Solver.push_without(edit self, whole: Shape, hole: Shape, candidates: Size) {
  var core = whole, has_new_zones = false
  if not whole.has_same_zones(hole) {
    for axis in 0..2 {
      (inside, some(outside)) = @pools[axis].split(core.zones(axis), hole.zones(axis)) else continue
      has_new_zones = true
      @stack.push(Pending { piece: core.with_zones(axis, outside), candidates, has_new_zones })
      core = core.with_zones(axis, inside)
    }
  }

  core.each_outside(hole, piece => @stack.push(Pending { piece, candidates, has_new_zones }))
}
