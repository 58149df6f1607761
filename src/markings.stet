// When a piece with many holes is cut between two sets of zones, each of its parts would go through
// all the holes, to find the few on its side. A marking does that once, with a byte for each hole.
import masks
import ./zone_pool { Pool }
import ./zone_sets { SetId }

pub const touches_inside: u8 = 1
pub const touches_outside: u8 = 2
pub const holds_outside: u8 = 4

// `by_set` is 0 for a set that no hole has. `marks` is in the order of the holes, except that the
// first `stale` holes may have been reordered. It's padded with zeros to a multiple of 64.
pub type Marking { pub readonly axis: Int, by_set: List<u8>, marks: List<u8>, stale: Size = 0 }

// `sets` has each rule's set in this column. Each hole has a zone of `inside` or of `outside`.
pub simd fn Marking.of(
  sets: [u32],
  holes: [u32],
  axis: Int,
  inside: SetId,
  outside: SetId,
  pool: Pool,
) -> Marking {
  var by_set = List.filled(pool.given_count(), u8(0))
  var marks = List.filled(holes.size.round_up(64), u8(0))
  var at = mark_known(sets, holes, by_set, edit marks, 0)
  while at < holes.size {
    set = SetId(sets[holes[at]])
    count = pool.bits(set).count_shared(pool.bits(outside))
    touches = pool.bits(set).count_shared(pool.bits(inside)) > 0
    by_set[set] = u8(touches) * touches_inside
      + u8(count > 0) * touches_outside
      + u8(count == pool.count(outside)) * holds_outside
    at = mark_known(sets, holes, by_set, edit marks, at)
  }

  Marking { axis, by_set, marks }
}

// Marks the holes from `start` on, and returns the first whose set has no mark yet.
fn mark_known(sets: [u32], holes: [u32], by_set: [u8], edit marks: [u8], start: Size) -> Size {
  require holes.size <= marks.size

  for at in start..holes.size {
    mark = by_set[sets[holes[at]]]
    if mark == 0 { return at }
    marks[at] = mark
  }

  holes.size
}

// Notes that the first `count` holes are going to be reordered.
pub fn Marking.expire(edit self, count: Size) { @stale = count }

pub fn Marking.refresh(edit self, sets: [u32], holes: [u32]) {
  _ = mark_known(sets, holes[..@stale], @by_set, edit @marks, 0)
}

// Gives a hole's mark to the position that it has been moved to.
pub inline fn Marking.move(edit self, from: Int, to: Int) { @marks[to] = @marks[from] }

// A bit for each of the 64 holes from `first` on that has this mark.
pub inline fn Marking.having(self, mark: u8, first: Size) -> u64 {
  marks = @marks[first..][..64]
  masks.bitmask_x64(k => (marks[k] & mark) != 0)
}
