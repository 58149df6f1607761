// When a piece with many holes is cut between two sets of zones, each of its parts would go through
// all the holes, to find the few on its side. A marking does that once, with a byte for each hole.
import masks
import ./members { Members, counts_decide }
import ./zone_pool { Pool }
import ./zone_store { SetId }

pub const touches_inside: u8 = 1
pub const touches_outside: u8 = 2
pub const holds_outside: u8 = 4

// `by_set` is 0 for a set that no hole has. `marks` is in the order of the holes, except that the
// first `stale` holes may have been reordered. It's padded with zeros to a multiple of 64.
pub type Marking {
  pub readonly axis: Int,
  pub readonly stale: Size = 0,
  pub readonly cut: ProofOnly<Cut>,
  by_set: List<u8>,
  marks: List<u8>,
}
  claim 0 <= @axis < 2 and @stale <= @cut.holes <= @marks.size
  claim every at in @cut.holes..@marks.size { @marks[at] == 0 }
  claim every id, mark in @by_set { mark == 0 or @cut.gives(mark, id) }

// What a marking was made for: the table's sets, each rule's id among them, the two sides, and how
// many holes there were.
pub spec data Cut {
  sets: List<Members>,
  ids: List<u32>,
  inside: Members,
  outside: Members,
  holes: Int,
}

pub spec fn Cut.gives(self, mark: u8, id: Int) -> Bool {
  0 <= id < @sets.size
    and ((mark & touches_inside) != 0) == @sets[id].overlaps(@inside)
    and ((mark & touches_outside) != 0) == @sets[id].overlaps(@outside)
}

// A rule's mark, which is 0 unless it's known.
pub spec fn Marking.of_rule(self, rule: Int) -> u8 {
  claim result == 0 or (0 <= rule < @cut.ids.size and @cut.gives(result, @cut.ids[rule]))

  if @cut.ids.get(rule) is some(id) { @by_set.get(id) else 0 } else { 0 }
}

pub spec fn Marking.at(self, position: Int) -> u8 { @marks.get(position) else 0 }

// Each hole has a mark, and those that aren't stale are in their places.
pub spec fn Marking.follows(self, holes: [u32]) -> Bool {
  @cut.holes <= holes.size
    and (every at in 0..@cut.holes { @of_rule(holes[at]) != 0 })
    and every at in @stale..@cut.holes { @at(at) == @of_rule(holes[at]) }
}

// They differ only in where the marks are.
pub spec fn Marking.is_like(self, other: Marking) -> Bool {
  @axis == other.axis and @cut == other.cut and @by_set == other.by_set
}

// `sets` has each rule's set in this column. Each hole has a zone of `inside` or of `outside`.
pub simd fn Marking.of(
  sets: [u32],
  holes: [u32],
  axis: Int,
  inside: SetId,
  outside: SetId,
  pool: Pool,
) -> Marking {
  require 0 <= axis < 2
  proved require pool.knows(inside), pool.knows(outside)
  spec cut = Cut {
    sets: pool.given_sets(),
    ids: sets,
    inside: pool.sets()[inside],
    outside: pool.sets()[outside],
    holes: holes.size,
  }

  claim result.axis == axis and result.cut == cut and result.stale == 0 and result.follows(holes)

  var by_set = List.filled(pool.given_count(), u8(0))
  var marks = List.filled(holes.size.round_up(64), u8(0))
  var at = mark_known(sets, holes, by_set, edit marks, 0)
  while at < holes.size {
    invariant every id, mark in by_set { mark == 0 or cut.gives(mark, id) }
    invariant every k in 0..at { is_marked(sets, holes, by_set, marks, k) }
    invariant at == holes.size or (sets.get(holes[at]) is some(id) and by_set.get(id) == 0)

    set = SetId(sets[holes[at]])
    proof counts_decide(cut.sets[set], cut.inside)
    proof counts_decide(cut.sets[set], cut.outside)
    count = pool.bits(set).count_shared(pool.bits(outside))
    touches = pool.bits(set).count_shared(pool.bits(inside)) > 0
    by_set[set] = u8(touches) * touches_inside
      + u8(count > 0) * touches_outside
      + u8(count == pool.count(outside)) * holds_outside
    at = mark_known(sets, holes, by_set, edit marks, at)
  }

  Marking { axis, by_set, marks, cut: proof_only(cut) }
}

spec fn is_marked(sets: [u32], holes: [u32], by_set: [u8], marks: [u8], at: Int) -> Bool {
  0 <= at < min(holes.size, marks.size)
    and marks[at] != 0
    and sets.get(holes[at]) is some(id)
    and by_set.get(id) == marks[at]
}

// Marks the holes from `start` on, and returns the first whose set has no mark yet.
fn mark_known(sets: [u32], holes: [u32], by_set: [u8], edit marks: [u8], start: Size) -> Size {
  require start <= holes.size <= marks.size
  claim start <= result <= holes.size
  claim result == holes.size or (sets.get(holes[result]) is some(id) and by_set.get(id) == 0)
  claim every at in 0..marks.size {
    if start <= at < result {
      is_marked(sets, holes, by_set, marks, at)
    } else {
      marks[at] == (old marks)[at]
    }
  }

  for at in start..holes.size {
    mark = by_set[sets[holes[at]]]
    if mark == 0 { return at }
    marks[at] = mark
  }

  holes.size
}

// Notes that the first `count` holes are going to be reordered.
pub fn Marking.expire(edit self, count: Size) {
  proved require count <= @cut.holes
  claim @is_like(old self)
    and @stale == count
    and every at in 0..@cut.holes { @at(at) == (old self).at(at) }

  @stale = count
}

pub fn Marking.refresh(edit self, sets: [u32], holes: [u32]) {
  proved require sets == @cut.ids, @follows(holes)
  claim @is_like(old self) and every at in 0..@cut.holes { @at(at) == @of_rule(holes[at]) }

  _ = mark_known(sets, holes[..@stale], @by_set, edit @marks, 0)
}

// Gives a hole's mark to the position that it has been moved to.
pub inline fn Marking.move(edit self, from: Int, to: Int) {
  proved require to < @cut.holes
  claim @is_like(old self) and every at in 0..@cut.holes {
    @at(at) == (old self).at(if at == to { from } else { at })
  }

  @marks[to] = @marks[from]
}

// A bit for each of the 64 holes from `first` on that has this mark.
pub inline fn Marking.having(self, mark: u8, first: Size) -> u64 {
  claim every k in 0..64 {
    has_bit(result, k) == (first + k < @cut.holes and (@at(first + k) & mark) != 0)
  }

  marks = @marks[first..][..64]
  masks.bitmask_x64(k => (marks[k] & mark) != 0)
}
