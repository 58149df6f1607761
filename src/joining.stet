// Joins shapes that differ in just one column, and so make up a larger shape between them.
part proofs/joining

import ./buckets {
  all_dealt, are_dealt, buckets_adjoin, deal_one, keys_at, keys_below, none_is_lost, scattered,
}
import ./hashing { golden }
import ./max_tree { MaxTree }
import ./parcels { Parcels, Point, Sets, holders, set_at }
import ./shapes { Shape, are_proper, parcels_of }
import ./zone_pool { Pool, have_grown, sets_of }
import ./zone_store { SetId }

// Rules that are joined stand where the `first` of them did, and could stand as high as `highest`.
pub data Part { shape: Shape, first: u32 = 0, highest: u32 = 0 }

inline fn Part.may_join(self, other: Part) -> Bool {
  max(@highest, other.highest) <= min(@first, other.first)
}

// The parts that these rules were the first of have been joined.
pub data Join { upper: u32, lower: u32 }

// Columns 0 to 2 are a shape's ranges, and the rest are its zones.
const range_columns = 3
const columns = 5

const lanes_of_column: [u32; columns] = [
  0b0000_1001, 0b0001_0010, 0b0010_0100, 0b0100_0000, 0b1000_0000,
]

// One thread's room to work in. A line is the parts that are the same in all columns but one.
pub type Joiner {
  pub parts: List<Part> = [],
  pub joins: List<Join> = [],
  by_line: List<Part> = [],
  line_ends: List<u32> = [],
  line_of_part: List<u32> = [],
  slots: List<u32> = [],
  open: List<Part> = [],
  older: MaxTree = MaxTree.new(),        // In a line of zones, the older open parts by `first`.
  added_zones: List<(Int, SetId)> = [],  // Each is for the open part at that position.
  pub readonly origins: ProofOnly<List<Origin>> = proof_only([]),
}

pub fn Joiner.new() -> Joiner { Joiner {} }

// Joins `parts` until no two are left that fit together and may join, and sets `joins`.
pub simd fn Joiner.join_all(edit self, edit pools: [Pool; 2]) {
  proved require are_unjoined(@parts, sets_of(pools))
  claim have_grown(pools, old pools) and @origins == origins_of(old @parts, sets_of(old pools))
  claim are_joined(@parts, @origins, @joins, sets_of(pools))

  @joins.clear()
  @open.clear()
  @origins = proof_only(origins_of(@parts, sets_of(pools)))
  proof joining_begins(@parts, sets_of(pools))
  var column = 0, quiet_passes = 0
  while quiet_passes < columns and @parts.size > 1 {
    // After each pass, every part is still just the origins that it owns.
    invariant are_joined(@parts, @origins, @joins, sets_of(pools))

    before = @parts.size
    @find_lines(column)
    if @line_ends.size < before { @join_lines(column, edit pools) }
    quiet_passes = if @parts.size == before { quiet_passes + 1 } else { 0 }
    column = (column + 1) % columns
  }
}

const vacant = u32.max_value()

const multipliers: [u32; 8] = [
  0x9e37_79b1, 0x85eb_ca77, 0xc2b2_ae3d, 0x27d4_eb2f, 0x1656_67b1, 0xd3a2_646d, 0xfd70_46c5,
  0xb55a_4f09,
]

// Numbers the lines in the order of their first parts, and leaves their sizes in `line_ends`.
inline fn Joiner.find_lines(edit self, column: Int) {
  proved require 0 <= column < columns
  claim @has_lines(column, @parts.size)

  ignored = lanes_of_column[column]
  prove every lane in 0..8 { has_bit(ignored, lane) == is_lane_of(column, lane) }

  var factors = multipliers
  for k in 0..8 {
    factors[k] = if ((ignored >> k) & 1) != 0 { 0 } else { factors[k] }
  }

  // A hash table of each line's first part.
  slot_bits = (@parts.size * 2).bit_width()
  @slots.clear()
  @slots.grow_to(1 << slot_bits, vacant)
  @line_ends.clear()
  @line_of_part.clear()
  for at, part in @parts {
    invariant @has_lines(column, at)

    var hash: u32 = 0
    for k in 0..8 { hash = hash +% u32.wrap(part.shape.lanes[k]) *% factors[k] }

    var slot = Int((u64(hash) *% golden) >> (64 - slot_bits))
    while @slots[slot] != vacant
        and (@parts[@slots[slot]].shape.differences(part.shape) & ~ignored) != 0 {
      slot = (slot + 1) & (@slots.size - 1)
    }

    if @slots[slot] == vacant {
      @slots[slot] = u32(at)
      @line_of_part.push(u32(@line_ends.size))
      @line_ends.push(1)
    } else {
      line = @line_of_part[@slots[slot]]
      @line_of_part.push(line)
      @line_ends[line] += 1
    }
  }
}

inline fn Joiner.join_lines(edit self, column: Int, edit pools: [Pool; 2]) {
  proved require 0 <= column < columns, @has_lines(column, @parts.size), @open.is_empty()
  proved require are_joined(@parts, @origins, @joins, sets_of(pools))
  claim have_grown(pools, old pools) and @open.is_empty()
  claim are_joined(@parts, @origins, @joins, sets_of(pools))

  spec count = @parts.size
  @sort_by_line(proof_only(column), proof_only(sets_of(pools)))
  @parts.clear()
  var start: Size = 0
  for line in 0..@line_ends.size {
    invariant start == @line_start(line) and @open.is_empty() and have_grown(pools, old pools)
    invariant @is_at(start, count, sets_of(pools)) and @are_lines_from(line, column, count)

    end = @line_ends[line]
    prove start <= end <= count and is_line(@by_line[start..end], column)
    if end - start == 1 {
      prove @by_line[start..count] == [@by_line[start]] + @by_line[end..count]
      @parts.push(@by_line[start])
    } else if column < range_columns {
      @join_ranges(start, end, column, proof_only(count), proof_only(sets_of(pools)))
    } else {
      @join_zones(start, end, column - range_columns, edit pools, proof_only(count))
    }

    start = end
  }
}

inline fn Joiner.sort_by_line(edit self, column: ProofOnly<Int>, sets: ProofOnly<Sets>) {
  proved require @has_lines(column, @parts.size), are_joined(@parts, @origins, @joins, sets)
  claim @are_lines_from(0, column, @parts.size)
  claim are_joining([], [], @by_line[..@parts.size], @origins, @joins, sets)

  spec keys = @line_keys()
  proof buckets_adjoin(keys)

  // Each line's number starts as its start, and moves on to its end.
  var total: u32 = 0
  for line, edit size in @line_ends {
    invariant total == keys_below(keys, line)
    invariant every k in 0..@line_ends.size {
      @line_ends[k] == if k < line { keys_below(keys, k) } else { keys_at(keys, k) }
    }

    (size, total) = (total, total + size)
  }

  @by_line.grow_to(@parts.size, @parts[0])
  for at, part in @parts {
    invariant are_dealt(@by_line, @line_ends, @parts, keys, at)

    proof deal_one(@by_line, @line_ends, @parts, keys, at)
    edit next = @line_ends[@line_of_part[at]]
    @by_line[next] = part
    next += 1
  }

  proof all_dealt(@by_line, @line_ends, @parts, keys)
  proof none_is_lost(@by_line, @parts, keys, @line_ends.size)
  prove every line in 0..@line_ends.size {
    is_line(@by_line[keys_below(keys, line)..keys_below(keys, line + 1)], column)
  }
}

inline fn Joiner.join_ranges(
  edit self,
  start: Size,
  end: Size,
  axis: Int,
  count: ProofOnly<Int>,
  sets: ProofOnly<Sets>,
) {
  proved require 0 <= axis < range_columns, start <= end <= count, @is_at(start, count, sets)
  proved require @open.is_empty(), is_line(@by_line[start..end], axis)
  claim @is_at(end, count, sets) and @open.is_empty()
  claim @by_line.size == old @by_line.size
    and every at in end..count { @by_line[at] == (old @by_line)[at] }

  edit line = @by_line[start..end]
  if not line.is_sorted_by(part => part.shape.low(axis)) {
    line.sort_by(part => part.shape.low(axis))
  }

  prove is_permutation(@by_line[start..end], (old @by_line)[start..end])
  prove @by_line[start..count] == @by_line[start..end] + (old @by_line)[end..count]
  prove every at in start..end {
    are_in_line(@by_line[at].shape, (old @by_line)[start].shape, axis)
  }

  prove every later in start..end {
    every at in start..later {
      @by_line[at].shape.lanes[axis] <= @by_line[later].shape.lanes[axis]
    }
  }

  for at in start..end {
    invariant @is_at(at, count, sets) and @is_open_exact(sets)
    invariant every each in @open {
      every later in at..end { precedes(each.shape, @by_line[later].shape, axis) }
    }

    part = @by_line[at]

    // In this order, a range that doesn't reach this part won't reach a later one.
    for other in reverse 0..@open.size {
      invariant @is_at(at, count, sets) and @is_open_exact(sets) and other <= @open.size
      invariant every each in @open {
        every later in at..end { precedes(each.shape, @by_line[later].shape, axis) }
      }

      invariant every k in other..@open.size {
        1 - @open[k].shape.lanes[3 + axis] >= part.shape.lanes[axis]
      }

      if @open[other].shape.high(axis) + 1 < part.shape.low(axis) {
        @parts.push(@open.remove(other))
      }
    }

    partner = @open.find_last_where(other => other.may_join(part))
    @place(part, partner, proof_only(at), count, sets)
    if partner is some(other) {
      spec before = @open
      @open[other].shape = @open[other].shape.around_ranges(part.shape)
      proof ranges_join(@open[other].shape, before[other].shape, part.shape, axis, sets)
    }
  }

  @close_line()
}

// Any two sets of zones make a set. Each union is made just once, when all its sets are known.
fn Joiner.join_zones(
  edit self,
  start: Size,
  end: Size,
  axis: Int,
  edit pools: [Pool; 2],
  count: ProofOnly<Int>,
) {
  spec sets = sets_of(old pools)
  proved require 0 <= axis < 2, start <= end <= count, @is_at(start, count, sets_of(pools))
  proved require @open.is_empty(), is_line(@by_line[start..end], range_columns + axis)
  claim have_grown(pools, old pools) and @is_at(end, count, sets_of(pools)) and @open.is_empty()

  @added_zones.clear()
  for at in start..end {
    invariant @is_at(at, count, sets) and @will_be_exact(@added_zones, axis, sets)
    invariant every each in @open {
      are_in_line(each.shape, @by_line[start].shape, range_columns + axis)
    }

    part = @by_line[at]
    prove part.is_right(@origins, @joins, sets)
      and are_in_line(part.shape, @by_line[start].shape, range_columns + axis)
    partner = @find_partner(part)
    @update_older(part, partner)
    @place(part, partner, proof_only(at), count, proof_only(sets))
    if partner is some(other) { @added_zones.push((other, part.shape.zones(axis))) }
  }

  for part in @open[..@older_count()] { @older.remove(part.first) }

  @added_zones.sort()
  var next: Size = 0, ids = List<SetId>()
  while next < @added_zones.size {
    invariant next <= @added_zones.size and have_grown(pools, old pools)
    invariant @is_at(end, count, sets_of(pools))
      and @will_be_exact(@added_zones[next..], axis, sets_of(pools))

    (first, other) = (next, @added_zones[next].0)
    ids.clear()
    while next < @added_zones.size and @added_zones[next].0 == other {
      invariant first <= next <= @added_zones.size and ids.size == next - first
      invariant every k in first..next { @added_zones[k] == (other, ids[k - first]) }

      ids.push(@added_zones[next].1)
      next += 1
    }

    spec (before, earlier) = (@open, sets_of(pools))
    shape = @open[other].shape
    ids.push(shape.zones(axis))
    @open[other].shape = shape.with_zones(axis, pools[axis].union(ids))
    proof joining_with_more_sets(
      @parts,
      before,
      @by_line[end..count],
      @origins,
      @joins,
      earlier,
      sets_of(pools),
    )
    proof same_firsts(@open, before)
    proof zones_join(
      @open,
      before,
      other,
      @added_zones[first..],
      ids,
      axis,
      earlier,
      sets_of(pools),
    )
    prove @added_zones[first..][ids.size - 1..] == @added_zones[next..]
  }

  @close_line()
}

// A line of zones can have an open part for each postal code. Only this many of the last are gone
// through one by one, and the rest are in `older`.
const recent_parts = 8

inline fn Joiner.older_count(self) -> Size { max(@open.size - recent_parts, 0) }

// Returns the last open part of a line of zones that this one may join.
inline fn Joiner.find_partner(self, part: Part) -> Int? {
  claim if result is some(at) { 0 <= at < @open.size and @open[at].may_join(part) }

  older = @older_count()
  if @open[older..].find_last_where(other => other.may_join(part)) is some(at) { return older + at }
  if older == 0 { return none }

  // Two parts may join if there's a place where both could stand, and no two open ones have any. So
  // of those that stand below this part, only the nearest could come up to it.
  var partner: Int? = none
  for found in [@older.largest(part.highest, part.first), @older.next_after(part.first)] {
    if found is some(at) and at > (partner else -1) and @open[at].may_join(part) { partner = at }
  }

  partner
}

// Makes `older` what it has to be once the part is placed.
inline fn Joiner.update_older(edit self, part: Part, partner: Int?) {
  older = @older_count()
  if partner is some(at) and at < older and part.first < @open[at].first {
    @older.remove(@open[at].first)
    @older.put(part.first, at)
  } else if partner is none and @open.size >= recent_parts {
    @older.put(@open[older].first, older)
  }
}

// Joins the part to its partner among the open ones, for the caller to widen. If it has none, this
// opens the part.
inline fn Joiner.place(
  edit self,
  part: Part,
  partner: Int?,
  next: ProofOnly<Int>,
  count: ProofOnly<Int>,
  sets: ProofOnly<Sets>,
) {
  proved require @is_at(next, count, sets), next < count, part == @by_line[next]
  proved require if partner is some(at) { 0 <= at < @open.size and @open[at].may_join(part) }
  claim @is_at(next + 1, count, sets)
  claim if partner is none { @open == old @open + [part] and @joins == old @joins }
  claim if partner is some(at) {
    0 <= at < @open.size == old @open.size and every k, each in @open {
      each.shape == (old @open)[k].shape and every point: Point {
        gathers(@origins, @joins, each.first, point)
          == (gathers(@origins, old @joins, (old @open)[k].first, point)
            or (k == at and part.shape.parcels(sets).has(point)))
      }
    }
  }

  spec waiting = @by_line[next..count]
  at = partner else {
    @open.push(part)
    return
  }

  proof one_more_join(@parts, @open, waiting, @origins, @joins, sets, at)
  edit other = @open[at]
  @joins.push(Join { upper: min(other.first, part.first), lower: max(other.first, part.first) })
  other.first = min(other.first, part.first)
  other.highest = max(other.highest, part.highest)
}

inline fn Joiner.close_line(edit self) {
  claim @parts == old @parts + old @open and @open.is_empty()

  for part in @open { @parts.push(part) }
  @open.clear()
}

// Most rules win so few pieces that it's quickest to compare every two.
const few_pieces = 16

// Leaves the same parcels in fewer pieces, in order of their zones and then their amounts. The
// pieces are disjoint.
pub inline fn Joiner.tidy(edit self, edit pieces: List<Shape>, edit pools: [Pool; 2]) {
  spec earlier = parcels_of(old pieces, sets_of(old pools))
  proved require are_proper(pieces, sets_of(pools)),
    are_disjoint(parcels_of(pieces, sets_of(pools)))
  claim have_grown(pools, old pools) and are_proper(pieces, sets_of(pools))
  claim have_same_parcels(parcels_of(pieces, sets_of(pools)), earlier)

  if pieces.size < 2 { return }
  if pieces.size > few_pieces or may_fit_together(pieces) { @join_pieces(edit pieces, edit pools) }
  spec unsorted = pieces
  if pieces.size > few_pieces {
    sort_many(edit pieces, pools)
  } else {
    sort_few(edit pieces, pools)
  }

  proof order_is_ignored(pieces, unsorted, sets_of(pools))
}

inline fn may_fit_together(pieces: [Shape]) -> Bool {
  for at in 1..pieces.size {
    piece = pieces[at].loaded()
    for other in pieces[..at] {
      differences = piece.differences(other)
      differing = (differences | ((differences >> 3) & 7)) & 0b1100_0111
      if differing.count_ones() > 1 { continue }
      axis = differing.trailing_zeros()
      if axis >= range_columns
          or piece.low(axis) == other.high(axis) + 1
          or other.low(axis) == piece.high(axis) + 1 {
        return true
      }
    }
  }

  false
}

fn Joiner.join_pieces(edit self, edit pieces: List<Shape>, edit pools: [Pool; 2]) {
  spec earlier = parcels_of(old pieces, sets_of(old pools))
  proved require are_proper(pieces, sets_of(pools)),
    are_disjoint(parcels_of(pieces, sets_of(pools)))
  claim have_grown(pools, old pools) and are_proper(pieces, sets_of(pools))
  claim have_same_parcels(parcels_of(pieces, sets_of(pools)), earlier)

  @parts.clear()
  for at, shape in pieces {
    invariant @parts.size == at
      and every k, part in @parts { part == Part { shape: pieces[k], first: u32(k) } }

    @parts.push(Part { shape, first: u32(at) })
  }

  @join_all(edit pools)
  pieces.clear()
  for at, part in @parts {
    invariant pieces.size == at and every k in 0..at { pieces[k] == @parts[k].shape }

    pieces.push(part.shape)
  }

  spec joined = parcels_of(pieces, sets_of(pools))
  prove every point: Point { holders(joined, point) == holders(earlier, point) } by {
    joining_keeps_holders(joined, earlier, @parts, @origins, @joins, sets_of(pools), point)
  }
}

// A piece's smallest parcel. No two disjoint pieces have the same.
type Corner = (u64, u64, u32)

inline fn corner(piece: Shape, pools: [Pool; 2]) -> Corner {
  claim if piece.is_proper(sets_of(pools)) { is_corner(result, piece.parcels(sets_of(pools))) }

  zones = (u64(pools[0].lowest(piece.zones(0))) << 32) | u64(pools[1].lowest(piece.zones(1)))
  (zones, (u64(piece.low(0)) << 32) | u64(piece.low(1)), u32(piece.low(2)))
}

fn sort_many(edit pieces: [Shape], pools: [Pool; 2]) {
  claim is_permutation(pieces, old pieces)

  pieces.sort_by(piece => corner(piece, pools))
}

// Each piece's place is the number of corners before its own, which takes no branch to count.
inline fn sort_few(edit pieces: [Shape], pools: [Pool; 2]) {
  require pieces.size <= few_pieces
  proved require are_proper(pieces, sets_of(pools)),
    are_disjoint(parcels_of(pieces, sets_of(pools)))
  claim is_permutation(pieces, old pieces)

  var corners = [(u64(0), u64(0), u32(0)); few_pieces]
  var unsorted = [Shape { lanes: [0; 8] }; few_pieces]
  for at, piece in pieces {
    invariant every k in 0..at {
      unsorted[k] == pieces[k] and is_corner(corners[k], pieces[k].parcels(sets_of(pools)))
    }

    corners[at] = corner(piece, pools)
    unsorted[at].store(piece)
  }

  spec all = corners[..pieces.size]
  spec places = all.map(own => lower_corners(all, own))
  proof places_differ(all, parcels_of(pieces, sets_of(pools)))
  for at in 0..pieces.size {
    invariant every k in 0..at {
      0 <= places[k] < pieces.size and pieces[places[k]] == unsorted[k]
    }

    own = corners[at]
    var place = 0
    for k, other in corners[..pieces.size] {
      invariant place == lower_corners(all[..k], own)

      is_lower = (other.1 < own.1) | ((other.1 == own.1) & (other.2 < own.2))
      place += Int((other.0 < own.0) | ((other.0 == own.0) & is_lower))
    }

    pieces[place].store(unsorted[at])
  }

  proof scattered(pieces, old pieces, places)
}
