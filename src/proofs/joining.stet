// The terms and lemmas of the proof that each joined part is just what was joined to make it.
part of joining

// A part as it was before any join. Its `first` was its position.
pub spec data Origin { parcels: Parcels, highest: Int }

pub spec fn origins_of(parts: [Part], sets: Sets) -> [Origin] {
  parts.map(part => Origin { parcels: part.shape.parcels(sets), highest: part.highest })
}

// Once a part has been joined to one above it, it's gone.
pub spec fn are_joins(joins: [Join], count: Int) -> Bool {
  every later, join in joins {
    join.upper < join.lower < count and every at in 0..later {
      joins[at].lower != join.upper and joins[at].lower != join.lower
    }
  }
}

// The `first` of the part that this origin is now in.
pub spec fn owner(joins: [Join], at: Int) -> Int {
  decreases joins.size

  last = joins.last() else return at
  earlier = owner(joins[..joins.size - 1], at)
  if earlier == last.lower { last.upper } else { earlier }
}

pub proof fn owners_follow_joins(joins: [Join], count: Int) {
  require are_joins(joins, count)
  decreases joins.size
  claim every at in 0..count { 0 <= owner(joins, at) <= at }
  claim every join in joins {
    every at in 0..count { owner(joins, at) != join.lower }
  }

  claim every join in joins { owner(joins, join.lower) == owner(joins, join.upper) }
  claim every at in 0..count {
    owner(joins, at) == at or any join in joins { join.lower == at }
  }

  if joins.size > 0 { owners_follow_joins(joins[..joins.size - 1], count) }
}

// One of the origins that are in the part with this `first` has the parcel.
pub spec fn gathers(origins: [Origin], joins: [Join], first: Int, point: Point) -> Bool {
  any at in 0..origins.size { owner(joins, at) == first and origins[at].parcels.has(point) }
}

pub spec fn Part.is_placed(self, origins: [Origin], joins: [Join]) -> Bool {
  @highest <= @first < origins.size
    and every at, origin in origins { owner(joins, at) != @first or origin.highest <= @highest }
}

pub spec fn Part.is_exact(self, origins: [Origin], joins: [Join], sets: Sets) -> Bool {
  every point: Point {
    @shape.parcels(sets).has(point) == gathers(origins, joins, @first, point)
  }
}

pub spec fn with_first(parts: [Part], first: Int) -> Int {
  parts.count(part => part.first == first)
}

// Each origin is in just one part. The open parts' shapes may be behind.
spec fn are_joining(
  done: [Part],
  open: [Part],
  waiting: [Part],
  origins: [Origin],
  joins: [Join],
  sets: Sets,
) -> Bool {
  are_joins(joins, origins.size)
    and (every first: Int {
      with_first(done, first) + with_first(open, first) + with_first(waiting, first)
        == Int(0 <= first < origins.size and owner(joins, first) == first)
    })
    and (every at in 0..origins.size { owner(joins, owner(joins, at)) == owner(joins, at) })
    and (every part in done { part.is_right(origins, joins, sets) })
    and (every part in waiting { part.is_right(origins, joins, sets) })
    and every part in open {
      part.shape.is_proper(sets) and part.is_placed(origins, joins)
    }
}

pub spec fn Part.is_right(self, origins: [Origin], joins: [Join], sets: Sets) -> Bool {
  @shape.is_proper(sets) and @is_placed(origins, joins) and @is_exact(origins, joins, sets)
}

pub spec fn are_joined(parts: [Part], origins: [Origin], joins: [Join], sets: Sets) -> Bool {
  are_joining(parts, [], [], origins, joins, sets)
}

pub proof fn each_has_a_part(parts: [Part], origins: [Origin], joins: [Join], sets: Sets) {
  require are_joined(parts, origins, joins, sets)
  claim every at in 0..origins.size {
    any part in parts { part.first == owner(joins, at) }
  }

  owners_follow_joins(joins, origins.size)
  prove every at in 0..origins.size { with_first(parts, owner(joins, at)) == 1 }
}

pub spec fn are_unjoined(parts: [Part], sets: Sets) -> Bool {
  every at, part in parts {
    part.highest <= part.first == at and part.shape.is_proper(sets)
  }
}

proof fn joining_begins(parts: [Part], sets: Sets) {
  require are_unjoined(parts, sets)
  claim are_joined(parts, origins_of(parts, sets), [], sets)
}

spec fn Part.joined_to(self, other: Part) -> Part {
  Part { shape: @shape, first: min(@first, other.first), highest: max(@highest, other.highest) }
}

spec fn Part.join_with(self, other: Part) -> Join {
  Join { upper: min(@first, other.first), lower: max(@first, other.first) }
}

proof fn one_more_join(
  done: [Part],
  open: [Part],
  waiting: [Part],
  origins: [Origin],
  joins: [Join],
  sets: Sets,
  at: Int,
) {
  require are_joining(done, open, waiting, origins, joins, sets),
    0 <= at < open.size,
    waiting.size > 0
  require max(open[at].highest, waiting[0].highest) <= min(open[at].first, waiting[0].first)

  spec more = joins + [open[at].join_with(waiting[0])]
  spec wider = open.with_item_at(at, open[at].joined_to(waiting[0]))
  claim are_joining(done, wider, waiting[1..], origins, more, sets)
  claim every k in 0..open.size {
    every point: Point {
      gathers(origins, more, wider[k].first, point)
        == (gathers(origins, joins, open[k].first, point)
          or (k == at and waiting[0].shape.parcels(sets).has(point)))
    }
  }

  (a, b) = (open[at].first, waiting[0].first)
  owners_follow_joins(joins, origins.size)

  prove with_first(open, a) >= 1 and with_first(waiting, b) >= 1
  prove a != b and owner(joins, a) == a and owner(joins, b) == b
  prove every first in [a, b] {
    with_first(done, first)
        + with_first(waiting[1..], first)
        + with_first(open[..at], first)
        + with_first(open[at + 1..], first)
      == 0
  }

  prove every part in done { part.first != a and part.first != b }
  prove every part in waiting[1..] { part.first != a and part.first != b }
  prove every k, part in open { k == at or (part.first != a and part.first != b) }
  prove every first: Int {
    every point: Point {
      first == a
        or first == b
        or gathers(origins, more, first, point) == gathers(origins, joins, first, point)
    }
  }

  prove every point: Point {
    gathers(origins, more, min(a, b), point)
      == (gathers(origins, joins, a, point) or gathers(origins, joins, b, point))
  }
}

proof fn joining_with_more_sets(
  done: [Part],
  open: [Part],
  waiting: [Part],
  origins: [Origin],
  joins: [Join],
  earlier: Sets,
  sets: Sets,
) {
  require are_joining(done, open, waiting, origins, joins, earlier), sets.extends(earlier)
  claim are_joining(done, open, waiting, origins, joins, sets)
}

// Lines

spec fn is_lane_of(column: Int, lane: Int) -> Bool {
  lane == column + 3 or (column < 3 and lane == column)
}

spec fn are_in_line(a: Shape, b: Shape, column: Int) -> Bool {
  every lane in 0..8 { is_lane_of(column, lane) or a.lanes[lane] == b.lanes[lane] }
}

spec fn is_line(parts: [Part], column: Int) -> Bool {
  every part in parts { are_in_line(part.shape, parts[0].shape, column) }
}

spec fn Joiner.line_keys(self) -> [Int] { @line_of_part.map(line => Int(line)) }

// The first `count` parts have been given their lines.
spec fn Joiner.has_lines(self, column: Int, count: Int) -> Bool {
  @line_of_part.size == count <= @parts.size
    and (every line in @line_of_part { line < @line_ends.size })
    and (every line, size in @line_ends { size == keys_at(@line_keys(), line) })
    and every a in 0..count {
      every b in 0..count {
        @line_of_part[a] != @line_of_part[b]
          or are_in_line(@parts[a].shape, @parts[b].shape, column)
      }
    }
}

// The parts in `by_line[start..count]` are still to be joined.
spec fn Joiner.is_at(self, start: Int, count: Int, sets: Sets) -> Bool {
  0 <= start <= count <= @by_line.size
    and are_joining(@parts, @open, @by_line[start..count], @origins, @joins, sets)
}

spec fn Joiner.is_open_exact(self, sets: Sets) -> Bool {
  every part in @open { part.is_exact(@origins, @joins, sets) }
}

// The open part has the parcel, or will once these zones are added to it.
spec fn will_have(
  open: [Part],
  at: Int,
  added: [(Int, SetId)],
  axis: Int,
  sets: Sets,
  point: Point,
) -> Bool {
  0 <= at < open.size and 0 <= axis < 2 and {
    own = open[at].shape.parcels(sets)
    own.extent.has(point)
      and own.zones(1 - axis).has(point.zones[1 - axis])
      and (own.zones(axis).has(point.zones[axis]) or any each in added {
        each.0 == at and set_at(sets.column(axis), each.1).has(point.zones[axis])
      })
  }
}

spec fn Joiner.will_be_exact(self, added: [(Int, SetId)], axis: Int, sets: Sets) -> Bool {
  (every each in added {
    0 <= each.0 < @open.size and 0 <= each.1 < sets.column(axis).size
  })
    and every at, part in @open {
      every point: Point {
        will_have(@open, at, added, axis, sets, point)
          == gathers(@origins, @joins, part.first, point)
      }
    }
}

// The first few of `added` have been added to the open part at `at`. `ids` are their sets and its
// own.
proof fn zones_join(
  open: [Part],
  before: [Part],
  at: Int,
  added: [(Int, SetId)],
  ids: [SetId],
  axis: Int,
  earlier: Sets,
  sets: Sets,
) {
  require 0 <= axis < 2,
    0 <= at < open.size == before.size,
    0 < ids.size <= added.size + 1,
    sets.extends(earlier)
  require every k, part in before {
    part.shape.is_proper(earlier) and (k == at or open[k] == part)
  }

  require every each in added { 0 <= each.1 < earlier.column(axis).size }
  require every k in 0..ids.size - 1 { added[k] == (at, ids[k]) }
  require ids[ids.size - 1] == before[at].shape.lanes[6 + axis]
  require are_in_line(open[at].shape, before[at].shape, range_columns + axis)
  require 0 <= open[at].shape.lanes[6 + axis] < sets.column(axis).size
  require every zone: Int {
    sets.column(axis)[open[at].shape.lanes[6 + axis]].has(zone)
      == any id in ids { set_at(sets.column(axis), id).has(zone) }
  }

  claim open[at].shape.is_proper(sets)
  claim every k in 0..open.size {
    every point: Point {
      will_have(open, k, added[ids.size - 1..], axis, sets, point)
        == will_have(before, k, added, axis, earlier, point)
    }
  }

  prove every id in 0..earlier.column(axis).size {
    set_at(sets.column(axis), id) == set_at(earlier.column(axis), id)
  }

  prove every part in before { part.shape.parcels(sets) == part.shape.parcels(earlier) }
}

// They're in a line, and the first starts no later.
spec fn precedes(a: Shape, b: Shape, axis: Int) -> Bool {
  0 <= axis < 3 and are_in_line(a, b, axis) and a.lanes[axis] <= b.lanes[axis]
}

proof fn ranges_join(joined: Shape, a: Shape, b: Shape, axis: Int, sets: Sets) {
  require a.is_proper(sets),
    b.is_proper(sets),
    precedes(a, b, axis),
    1 - a.lanes[3 + axis] >= b.lanes[axis]
  require joined.has_zones_of(a), joined.extent() == a.extent().around(b.extent())
  claim joined.is_proper(sets)
    and are_in_line(joined, a, axis)
    and joined.lanes[axis] == a.lanes[axis]
  claim every point: Point {
    joined.parcels(sets).has(point) == (a.parcels(sets).has(point) or b.parcels(sets).has(point))
  }
}

proof fn same_firsts(parts: [Part], earlier: [Part]) {
  require parts.size == earlier.size, every at, part in parts { part.first == earlier[at].first }
  claim every first: Int { with_first(parts, first) == with_first(earlier, first) }
}

spec fn Joiner.line_start(self, line: Int) -> Int {
  if 0 < line <= @line_ends.size { @line_ends[line - 1] } else { 0 }
}

spec fn Joiner.are_lines_from(self, first: Int, column: Int, count: Int) -> Bool {
  @line_start(@line_ends.size) == count <= @by_line.size
    and (every later in 0..=@line_ends.size {
      every line in 0..later { @line_start(line) <= @line_start(later) }
    })
    and every line in max(first, 0)..@line_ends.size {
      is_line(@by_line[@line_start(line)..@line_start(line + 1)], column)
    }
}

// Tidying

pub spec fn are_disjoint(pieces: [Parcels]) -> Bool {
  every point: Point { holders(pieces, point) <= 1 }
}

pub spec fn have_same_parcels(pieces: [Parcels], earlier: [Parcels]) -> Bool {
  every point: Point { holders(pieces, point) == holders(earlier, point) }
}

proof fn one_holder(pieces: [Parcels], point: Point) {
  decreases pieces.size
  claim (holders(pieces, point) <= 1) == every later in 0..pieces.size {
    every at in 0..later { not (pieces[at].has(point) and pieces[later].has(point)) }
  }

  if pieces.size > 0 { one_holder(pieces[..pieces.size - 1], point) }
}

proof fn joining_keeps_holders(
  pieces: [Parcels],
  earlier: [Parcels],
  parts: [Part],
  origins: [Origin],
  joins: [Join],
  sets: Sets,
  point: Point,
) {
  require are_joined(parts, origins, joins, sets), holders(earlier, point) <= 1
  require origins.size == earlier.size,
    every at, origin in origins { origin.parcels == earlier[at] }
  require parts.size == pieces.size,
    every at, part in parts { part.shape.parcels(sets) == pieces[at] }
  claim holders(pieces, point) == holders(earlier, point)

  one_holder(earlier, point)
  owners_follow_joins(joins, origins.size)
  prove every at in 0..earlier.size {
    if earlier[at].has(point) {
      holders(pieces, point) == with_first(parts, owner(joins, at)) and holders(pieces, point) == 1
    }
  } by {
    prove every k, part in parts { pieces[k].has(point) == (part.first == owner(joins, at)) }
  }

  prove holders(earlier, point) > 0 or every piece in pieces { not piece.has(point) }
}

spec fn is_corner(corner: Corner, piece: Parcels) -> Bool { piece.has(point_at(corner)) }

spec fn point_at(corner: Corner) -> Point {
  size = 1 << 32
  Point {
    ranks: [corner.1 / size, corner.1 % size, corner.2],
    zones: [corner.0 / size, corner.0 % size],
  }
}

spec fn comes_before(a: Corner, b: Corner) -> Bool {
  a.0 < b.0 or (a.0 == b.0 and (a.1 < b.1 or (a.1 == b.1 and a.2 < b.2)))
}

spec fn lower_corners(corners: [Corner], own: Corner) -> Int {
  corners.count(other => comes_before(other, own))
}

proof fn places_differ(corners: [Corner], pieces: [Parcels]) {
  require are_disjoint(pieces), corners.size == pieces.size
  require every at, corner in corners { is_corner(corner, pieces[at]) }
  claim every later in 0..corners.size {
    every at in 0..later {
      lower_corners(corners, corners[at]) != lower_corners(corners, corners[later])
    }
  }
}

proof fn order_is_ignored(pieces: [Shape], earlier: [Shape], sets: Sets) {
  require is_permutation(pieces, earlier), are_proper(earlier, sets)
  claim are_proper(pieces, sets)
    and have_same_parcels(parcels_of(pieces, sets), parcels_of(earlier, sets))
}
