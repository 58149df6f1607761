// Subtracts many rules from a region, for the plain version. The tests hold src/subtraction.stet to
// the same pieces, in the same order.
import ./regions { Region }

// Passes `visit` disjoint pieces that make up the region without the rules in `holes`, until it
// returns false. It changes the order of `holes`.
//
// A piece waits on the stack with a count, and only that many of the first holes can overlap it.
// Its own pieces only reorder those, so one list serves the whole search.
fn each_piece(
  take region: Region,
  rules: [Region],
  edit holes: [Size],
  visit: fn(take Region) -> Bool,
) {
  var stack: List<(Region, Size)> = [(region, holes.size)]
  while stack.pop() is some((piece, candidates)) {
    count = gather(piece, rules, edit holes[..candidates]) else continue
    if count == 0 {
      if not visit(piece) { return }
      continue
    }

    hole = rules[choose_hole(piece, rules, holes[..count])]
    parts = match axis_to_halve(piece, hole, count) {
      some(axis) => piece.halves(axis)
      none => piece.without(hole)
    }

    for part in take parts { stack.push((part, count)) }
  }
}

// Moves the holes that overlap the piece to the front, and counts them. Returns none if one of them
// takes all of it.
fn gather(piece: Region, rules: [Region], edit holes: [Size]) -> Size? {
  var count: Size = 0
  for at in 0..holes.size {
    hole = rules[holes[at]]
    if not hole.overlaps(piece) { continue }
    if hole.contains(piece) { return none }
    holes.swap(count, at)
    count += 1
  }

  count
}

const holes_to_compare = 16

// Any choice gives the right answer. A large hole leaves fewer pieces, and looking only at a spread
// of them tends to cut a long run of bands in the middle, as a quicksort would.
fn choose_hole(piece: Region, rules: [Region], holes: [Size]) -> Size {
  require holes.size > 0

  stride = holes.size.ceil_div(holes_to_compare)
  var best = holes[0], best_volume = 0.0
  for at in stride / 2..holes.size by stride {
    volume = shared_volume(piece, rules[holes[at]])
    if volume > best_volume { (best, best_volume) = (holes[at], volume) }
  }

  best
}

// These decide how a remainder is cut up, so src/subtraction.stet has the same, and explains them.
const many_holes = 64
const nibble_ratio = 64

// With a rule for each of thousands of postal codes, taking the holes out one by one would go
// through all the others each time. So such a piece is first cut into halves of its zones.
fn axis_to_halve(piece: Region, hole: Region, hole_count: Size) -> Int? {
  if hole_count < many_holes { return none }
  for axis, zones in piece.zones {
    if zones.count() > nibble_ratio * zones.count_shared(hole.zones[axis]) { return axis }
  }

  none
}

fn shared_volume(a: Region, b: Region) -> F64 {
  var volume = 1.0
  for k in 0..2 { volume *= F64(a.zones[k].count_shared(b.zones[k])) }
  for k in 0..3 {
    common = a.ranges[k].intersection(b.ranges[k])
    volume *= F64(common.high - common.low) + 1.0
  }

  volume
}

// Returns the region without the rules in `holes`, as disjoint pieces.
pub fn remainder(take region: Region, rules: [Region], take holes: List<Size>) -> List<Region> {
  var pieces = List<Region>()
  each_piece(region, rules, edit holes, (take piece) => {
    pieces.push(piece)
    true
  })

  pieces
}

// Returns one piece of the remainder, or none if nothing is left. That's far less work than finding
// all of it.
pub fn any_piece(take region: Region, rules: [Region], take holes: List<Size>) -> Region? {
  var found: Region? = none
  each_piece(region, rules, edit holes, (take piece) => {
    found = piece
    false
  })

  found
}
