// Joins shapes that differ in just one column, and so make up a larger shape between them.
import ./shapes { Shape }
import ./zone_pool { Pool }
import ./zone_sets { SetId, golden }

// Rules that are joined stand where the `first` of them did, and could stand as high as `highest`.
pub data Part { shape: Shape, first: u32 = 0, highest: u32 = 0 }

inline fn Part.may_join(self, other: Part) -> Bool {
  max(@highest, other.highest) <= min(@first, other.first)
}

// The parts that these rules were the first of have been joined.
pub data Join { upper: u32, lower: u32 }

// Columns 0 to 2 are a shape's ranges, and the rest are its zones.
const range_columns = 3
const columns = 5

const lanes_of_column: [u32; columns] = [
  0b0000_1001, 0b0001_0010, 0b0010_0100, 0b0100_0000, 0b1000_0000,
]

// One thread's room to work in. A line is the parts that are the same in all columns but one.
pub type Joiner {
  pub parts: List<Part> = [],
  pub joins: List<Join> = [],
  by_line: List<Part> = [],
  line_ends: List<u32> = [],
  line_of_part: List<u32> = [],
  slots: List<u32> = [],
  open: List<Part> = [],
  added_zones: List<(Int, SetId)> = [],  // Each is for the open part at that position.
}

pub fn Joiner.new() -> Joiner { Joiner {} }

// Joins `parts` until no two are left that fit together and may join, and adds to `joins`.
pub simd fn Joiner.join_all(edit self, edit pools: [Pool; 2]) {
  var column = 0, quiet_passes = 0
  while quiet_passes < columns and @parts.size > 1 {
    before = @parts.size
    @find_lines(column)
    if @line_ends.size < before { @join_lines(column, edit pools) }
    quiet_passes = if @parts.size == before { quiet_passes + 1 } else { 0 }
    column = (column + 1) % columns
  }
}

const vacant = u32.max_value()

const multipliers: [u32; 8] = [
  0x9e37_79b1, 0x85eb_ca77, 0xc2b2_ae3d, 0x27d4_eb2f, 0x1656_67b1, 0xd3a2_646d, 0xfd70_46c5,
  0xb55a_4f09,
]

// Numbers the lines in the order of their first parts, and leaves their sizes in `line_ends`.
inline fn Joiner.find_lines(edit self, column: Int) {
  ignored = lanes_of_column[column]
  var factors = multipliers
  for k in 0..8 {
    factors[k] = if ((ignored >> k) & 1) != 0 { 0 } else { factors[k] }
  }

  // A hash table of each line's first part.
  slot_bits = (@parts.size * 2).bit_width()
  @slots.clear()
  @slots.grow_to(1 << slot_bits, vacant)
  @line_ends.clear()
  @line_of_part.clear()
  for at, part in @parts {
    var hash: u32 = 0
    for k in 0..8 { hash = hash +% u32.wrap(part.shape.lanes[k]) *% factors[k] }

    var slot = Int((u64(hash) *% golden) >> (64 - slot_bits))
    while @slots[slot] != vacant
        and (@parts[@slots[slot]].shape.differences(part.shape) & ~ignored) != 0 {
      slot = (slot + 1) & (@slots.size - 1)
    }

    if @slots[slot] == vacant {
      @slots[slot] = u32(at)
      @line_of_part.push(u32(@line_ends.size))
      @line_ends.push(1)
    } else {
      line = @line_of_part[@slots[slot]]
      @line_of_part.push(line)
      @line_ends[line] += 1
    }
  }
}

inline fn Joiner.join_lines(edit self, column: Int, edit pools: [Pool; 2]) {
  // Each line's number starts as its start, and moves on to its end.
  var total: u32 = 0
  for edit size in @line_ends { (size, total) = (total, total + size) }
  @by_line.grow_to(@parts.size, @parts[0])
  for at, part in @parts {
    edit next = @line_ends[@line_of_part[at]]
    @by_line[next] = part
    next += 1
  }

  @parts.clear()
  var start: Size = 0
  for line in 0..@line_ends.size {
    end = @line_ends[line]
    if end - start == 1 {
      @parts.push(@by_line[start])
    } else if column < range_columns {
      @join_ranges(start, end, column)
    } else {
      @join_zones(start, end, column - range_columns, edit pools[column - range_columns])
    }

    start = end
  }
}

inline fn Joiner.join_ranges(edit self, start: Size, end: Size, axis: Int) {
  edit line = @by_line[start..end]
  if not line.is_sorted_by(part => part.shape.low(axis)) {
    line.sort_by(part => part.shape.low(axis))
  }

  for at in start..end {
    part = @by_line[at]

    // In this order, a range that doesn't reach this part won't reach a later one.
    for other in reverse 0..@open.size {
      if @open[other].shape.high(axis) + 1 < part.shape.low(axis) {
        @parts.push(@open.remove(other))
      }
    }

    if @place(part) is some(other) {
      @open[other].shape = @open[other].shape.around_ranges(part.shape)
    }
  }

  @close_line()
}

// Any two sets of zones make a set. Each union is made just once, when all its sets are known.
fn Joiner.join_zones(edit self, start: Size, end: Size, axis: Int, edit pool: Pool) {
  for at in start..end {
    part = @by_line[at]
    if @place(part) is some(other) { @added_zones.push((other, part.shape.zones(axis))) }
  }

  @added_zones.sort()
  for added in @added_zones.chunks_by(each => each.0) {
    edit shape = @open[added[0].0].shape
    shape = shape.with_zones(axis, pool.union(added.map(each => each.1) + [shape.zones(axis)]))
  }

  @added_zones.clear()
  @close_line()
}

// Joins the part to the last open one that it may, and returns which, for the caller to widen.
// Otherwise it opens the part.
inline fn Joiner.place(edit self, part: Part) -> Int? {
  at = @open.find_last_where(other => other.may_join(part)) else {
    @open.push(part)
    return none
  }

  edit other = @open[at]
  @joins.push(Join { upper: min(other.first, part.first), lower: max(other.first, part.first) })
  other.first = min(other.first, part.first)
  other.highest = max(other.highest, part.highest)
  at
}

inline fn Joiner.close_line(edit self) {
  for part in @open { @parts.push(part) }
  @open.clear()
}

// Most rules win so few pieces that it's quickest to compare every two.
const few_pieces = 16

// Leaves the same parcels in fewer pieces, in order of their zones and then their amounts. The
// pieces are disjoint.
pub inline fn Joiner.tidy(edit self, edit pieces: List<Shape>, edit pools: [Pool; 2]) {
  if pieces.size < 2 { return }
  if pieces.size > few_pieces or may_fit_together(pieces) { @join_pieces(edit pieces, edit pools) }
  if pieces.size > few_pieces {
    sort_many(edit pieces, pools)
  } else {
    sort_few(edit pieces, pools)
  }
}

inline fn may_fit_together(pieces: [Shape]) -> Bool {
  for at in 1..pieces.size {
    piece = pieces[at].loaded()
    for other in pieces[..at] {
      differences = piece.differences(other)
      differing = (differences | ((differences >> 3) & 7)) & 0b1100_0111
      if differing.count_ones() > 1 { continue }
      axis = differing.trailing_zeros()
      if axis >= range_columns
          or piece.low(axis) == other.high(axis) + 1
          or other.low(axis) == piece.high(axis) + 1 {
        return true
      }
    }
  }

  false
}

fn Joiner.join_pieces(edit self, edit pieces: List<Shape>, edit pools: [Pool; 2]) {
  @parts.clear()
  for shape in pieces { @parts.push(Part { shape }) }
  @join_all(edit pools)
  @joins.clear()

  pieces.clear()
  for part in @parts { pieces.push(part.shape) }
}

// A piece's smallest parcel. No two disjoint pieces have the same.
type Corner = (u64, u64, u32)

inline fn corner(piece: Shape, pools: [Pool; 2]) -> Corner {
  zones = (u64(pools[0].lowest(piece.zones(0))) << 32) | u64(pools[1].lowest(piece.zones(1)))
  (zones, (u64(piece.low(0)) << 32) | u64(piece.low(1)), u32(piece.low(2)))
}

fn sort_many(edit pieces: [Shape], pools: [Pool; 2]) {
  pieces.sort_by(piece => corner(piece, pools))
}

// Each piece's place is the number of corners before its own, which takes no branch to count.
inline fn sort_few(edit pieces: [Shape], pools: [Pool; 2]) {
  require pieces.size <= few_pieces

  var corners = [(u64(0), u64(0), u32(0)); few_pieces]
  var unsorted = [Shape { lanes: [0; 8] }; few_pieces]
  for at, piece in pieces {
    corners[at] = corner(piece, pools)
    unsorted[at].store(piece)
  }

  for at in 0..pieces.size {
    own = corners[at]
    var place = 0
    for other in corners[..pieces.size] {
      is_lower = (other.1 < own.1) | ((other.1 == own.1) & (other.2 < own.2))
      place += Int((other.0 < own.0) | ((other.0 == own.0) & is_lower))
    }

    pieces[place].store(unsorted[at])
  }
}
