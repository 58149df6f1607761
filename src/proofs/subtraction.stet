// The terms and lemmas of the proof that a search finds just the remainder.
part of subtraction

spec fn are_ids(ids: [u32], rules: [Shape], axis: Int) -> Bool {
  0 <= axis < 2
    and ids.size == rules.size
    and every at, id in ids { id == rules[at].lanes[6 + axis] }
}

spec fn has_ids(marking: Marking, rule_sets: [List<u32>; 2], rule_count: Int) -> Bool {
  marking.cut.ids == rule_sets[marking.axis] and marking.cut.ids.size == rule_count
}

spec fn is_for(marking: Marking, table: [Parcels]) -> Bool {
  marking.cut.ids.size == table.size and every at, rule in table {
    marking.cut.sets.get(marking.cut.ids[at]) == rule.zones(marking.axis)
  }
}

// Gathering

spec fn Solver.can_gather(self, piece: Shape, holes: [u32]) -> Bool {
  @is_sound() and piece.is_proper(@sets()) and every hole in holes { hole < @rules.size }
}

// Of the first `next` holes, just the first `count` overlap the piece.
spec fn has_sorted(
  holes: [u32],
  earlier: [u32],
  table: [Parcels],
  piece: Parcels,
  count: Int,
  next: Int,
) -> Bool {
  0 <= count <= next and is_reordered(holes, earlier, next) and every at, hole in holes {
    hole < table.size and (at >= next or table[hole].overlaps(piece) == (at < count))
  }
}

spec fn is_gathered(
  count: Int?,
  holes: [u32],
  earlier: [u32],
  table: [Parcels],
  piece: Parcels,
) -> Bool {
  match count {
    some(overlapping) => has_sorted(holes, earlier, table, piece, overlapping, holes.size)
    none => is_reordered(holes, earlier, holes.size)
      and any hole in earlier { hole < table.size and table[hole].contains(piece) }
  }
}

proof fn sorted_past(
  holes: [u32],
  earlier: [u32],
  table: [Parcels],
  piece: Parcels,
  count: Int,
  next: Int,
  end: Int,
) {
  require has_sorted(holes, earlier, table, piece, count, next), next <= end <= holes.size
  require every at in next..end { not table[earlier[at]].overlaps(piece) }
  claim has_sorted(holes, earlier, table, piece, count, end)
}

proof fn sorted_one_more(
  holes: [u32],
  earlier: [u32],
  table: [Parcels],
  piece: Parcels,
  count: Int,
  at: Int,
) {
  require has_sorted(holes, earlier, table, piece, count, at),
    at < holes.size,
    table[earlier[at]].overlaps(piece)
  claim has_sorted(
    holes.with_item_at(at, holes[count]).with_item_at(count, holes[at]),
    earlier,
    table,
    piece,
    count + 1,
    at + 1,
  )
}

spec fn swapped_with(at: Int, low: Int, high: Int) -> Int {
  if low <= at < low + 64 {
    at - low + high
  } else if high <= at < high + 64 {
    at - high + low
  } else {
    at
  }
}

spec fn are_swapped(holes: [u32], earlier: [u32], low: Int, high: Int) -> Bool {
  0 <= low
    and low + 64 <= high
    and high + 64 <= holes.size == earlier.size
    and every at, hole in holes { hole == earlier[swapped_with(at, low, high)] }
}

proof fn sorted_block_more(
  holes: [u32],
  before: [u32],
  earlier: [u32],
  table: [Parcels],
  piece: Parcels,
  count: Int,
  first: Int,
) {
  require has_sorted(before, earlier, table, piece, count, first),
    are_swapped(holes, before, count, first)
  require every at in first..first + 64 { table[earlier[at]].overlaps(piece) }
  claim has_sorted(holes, earlier, table, piece, count + 64, first + 64)

  prove every at in 0..first + 64 { before[at] == holes[swapped_with(at, count, first)] }
}

proof fn reordered_within(holes: [u32], earlier: [u32], count: Int) {
  require 0 <= count <= holes.size == earlier.size, holes[count..] == earlier[count..]
  require is_reordered(holes[..count], earlier[..count], count)
  claim is_reordered(holes, earlier, count)
}

proof fn same_takings(table: [Parcels], holes: [u32], earlier: [u32]) {
  require is_reordered(holes, earlier, holes.size)
  claim every point: Point {
    is_taken(table, holes, point) == is_taken(table, earlier, point)
  }

  claim every hole in holes { earlier.has(hole) }
}

// What a piece's zoning promises

spec fn Zoning.is_marked(self) -> Bool { self is :inside | :outside }

// A marked piece has one side's zones in the marking's column.
spec fn is_on_side(piece: Parcels, zoning: Zoning, marking: Marking) -> Bool {
  piece.zones(marking.axis)
    .is_same(if zoning is :inside { marking.cut.inside } else { marking.cut.outside })
}

// What's taken for granted of a piece's candidates, and so isn't looked at. The axis is that of the
// piece's marking.
spec fn is_granted(hole: Parcels, piece: Parcels, zoning: Zoning, axis: Int) -> Bool {
  match zoning {
    :same => hole.shares_zones(piece)
    :changed => true
    :inside => axis == 0 or hole.from.overlaps(piece.from)
    :outside =>
      hole.extent.overlaps(piece.extent) and hole.zones(1 - axis).overlaps(piece.zones(1 - axis))
  }
}

// So a part has to keep this much of the piece that it's cut from.
spec fn keeps_granted(part: Parcels, whole: Parcels, zoning: Zoning, axis: Int) -> Bool {
  match zoning {
    :same => part.from == whole.from and part.to == whole.to
    :changed => true
    :inside => axis == 0 or part.from == whole.from
    :outside => part.extent == whole.extent and part.zones(1 - axis) == whole.zones(1 - axis)
  }
}

spec fn is_prepared(
  piece: Parcels,
  zoning: Zoning,
  markings: [Marking],
  candidates: [u32],
  table: [Parcels],
) -> Bool {
  if not zoning.is_marked() {
    return every hole in candidates {
      hole < table.size and is_granted(table[hole], piece, zoning, 0)
    }
  }

  markings.last() is some(top)
    and is_for(top, table)
    and top.cut.holes == candidates.size
    and top.follows(candidates)
    and is_on_side(piece, zoning, top)
    and every hole in candidates {
      hole < table.size and is_granted(table[hole], piece, zoning, top.axis)
    }
}

// What becomes of the markings when a piece gathers `count` of its candidates.
spec fn markings_move_on(
  markings: [Marking],
  earlier: [Marking],
  zoning: Zoning,
  candidates: [u32],
  count: Int,
) -> Bool {
  if not zoning.is_marked() { return markings == earlier }
  was = earlier.last() else return false
  if zoning is :outside { return markings == earlier[..earlier.size - 1] }
  markings.size == earlier.size
    and markings[..markings.size - 1] == earlier[..earlier.size - 1]
    and markings.last() is some(top)
    and top.is_like(was)
    and count <= top.stale
    and top.follows(candidates)
}

// Pushing a piece's parts

spec fn Stack.turns_since(self, earlier: Stack) -> [Turn] {
  @turns[min(earlier.size, @size)..@size]
}

spec fn Solver.pushed(self, earlier: Solver) -> [Parcels] {
  parcels_of(@stack.since(earlier.stack), @sets())
}

spec fn Solver.has_pushed(self, earlier: Solver) -> Bool {
  @stack.extends(earlier.stack) and are_proper(@stack.since(earlier.stack), @sets())
}

// Only a piece with many holes may be cut in halves.
spec fn divides(parts: [Parcels], whole: Parcels, hole: Parcels, hole_count: Int) -> Bool {
  is_without(parts, whole, hole) or (hole_count >= many_holes and is_partition(parts, whole))
}

spec fn has_new_marking(
  markings: [Marking],
  earlier: [Marking],
  holes: [u32],
  table: [Parcels],
) -> Bool {
  markings.size == earlier.size + 1
    and earlier.is_prefix_of(markings)
    and markings.last() is some(top)
    and is_for(top, table)
    and top.cut.holes == holes.size
    and top.stale == 0
    and top.follows(holes)
}

// Either no part is marked, or the first is outside a new marking and the rest are inside it.
spec fn is_queue(
  parts: [Parcels],
  turns: [Turn],
  markings: [Marking],
  earlier: [Marking],
  whole: Parcels,
  holes: [u32],
  table: [Parcels],
) -> Bool {
  if parts.size != turns.size or (any turn in turns { turn.candidates != holes.size }) {
    return false
  }

  if markings.size == earlier.size {
    return markings == earlier and every at, turn in turns {
      not turn.zoning.is_marked() and keeps_granted(parts[at], whole, turn.zoning, 0)
    }
  }

  has_new_marking(markings, earlier, holes, table)
    and turns.size > 0
    and markings.last() is some(top)
    and every at, turn in turns {
      turn.zoning == (if at == 0 { Zoning.outside } else { Zoning.inside })
        and is_on_side(parts[at], turn.zoning, top)
        and keeps_granted(parts[at], whole, turn.zoning, top.axis)
    }
}

spec fn Solver.has_queued(self, earlier: Solver, whole: Parcels, holes: [u32]) -> Bool {
  is_queue(
    @pushed(earlier),
    @stack.turns_since(earlier.stack),
    @markings,
    earlier.markings,
    whole,
    holes,
    earlier.table(),
  )
}

// More parts with the zones of `core` can be pushed with this zoning.
spec fn Solver.can_queue(
  self,
  earlier: Solver,
  zoning: Zoning,
  core: Parcels,
  whole: Parcels,
) -> Bool {
  match zoning {
    :same => @stack.size == earlier.stack.size and @markings == earlier.markings and core == whole
    :changed => @markings == earlier.markings
    :inside => @markings.size > earlier.markings.size
      and @markings.last() is some(top)
      and is_on_side(core, zoning, top)
      and keeps_granted(core, whole, zoning, top.axis)
    :outside => false
  }
}

proof fn pushed_more(solver: Solver, between: Solver, earlier: Solver) {
  require between.has_pushed(earlier),
    solver.has_pushed(between),
    solver.sets().extends(between.sets())
  claim solver.has_pushed(earlier)
    and solver.pushed(earlier) == between.pushed(earlier) + solver.pushed(between)
  claim solver.stack.turns_since(earlier.stack)
    == between.stack.turns_since(earlier.stack) + solver.stack.turns_since(between.stack)

  parcels_stay(between.stack.since(earlier.stack), between.sets(), solver.sets())
  prove solver.stack.since(earlier.stack)
    == between.stack.since(earlier.stack) + solver.stack.since(between.stack)
}

proof fn pushed_one(solver: Solver, between: Solver, earlier: Solver, part: Shape, turn: Turn) {
  require between.has_pushed(earlier),
    solver.stack.extends(between.stack),
    solver.sets().extends(between.sets())
  require solver.stack.size == between.stack.size + 1, part.is_proper(solver.sets())
  require solver.stack.pieces[between.stack.size] == part,
    solver.stack.turns[between.stack.size] == turn
  claim solver.has_pushed(earlier)
    and solver.pushed(earlier) == between.pushed(earlier) + [part.parcels(solver.sets())]
  claim solver.stack.turns_since(earlier.stack) == between.stack.turns_since(earlier.stack) + [turn]

  pushed_more(solver, between, earlier)
}

proof fn queued_more(
  solver: Solver,
  between: Solver,
  earlier: Solver,
  turn: Turn,
  core: Parcels,
  whole: Parcels,
  holes: [u32],
) {
  require between.has_pushed(earlier), solver.has_pushed(between), solver.sets() == between.sets()
  require between.has_queued(earlier, whole, holes),
    between.can_queue(earlier, turn.zoning, core, whole)
  require solver.markings == between.markings, turn.candidates == holes.size
  require every at in between.stack.size..solver.stack.size { solver.stack.turns[at] == turn }
  require every part in solver.pushed(between) { part.from == core.from and part.to == core.to }
  claim solver.has_queued(earlier, whole, holes)

  pushed_more(solver, between, earlier)
}

proof fn part_is_inside(parts: [Parcels], whole: Parcels, hole: Parcels, hole_count: Int, at: Int) {
  require divides(parts, whole, hole, hole_count),
    0 <= at < parts.size,
    parts[at].is_proper(),
    whole.is_proper()
  claim whole.contains(parts[at])

  columns_decide(whole, parts[at])
}

// The state of a search

spec data Work {
  pieces: List<Parcels>,
  turns: List<Turn>,
  markings: List<Marking>,
  holes: List<u32>,
}

spec fn Solver.waiting(self) -> [Parcels] { parcels_of(@stack.waiting(), @sets()) }

spec fn Solver.work(self, holes: [u32]) -> Work {
  Work { pieces: @waiting(), turns: @stack.waiting_turns(), markings: @markings, holes }
}

spec fn Solver.is_searching(self, holes: [u32]) -> Bool {
  @is_sound()
    and are_proper(@pieces, @sets())
    and are_proper(@stack.waiting(), @sets())
    and (every hole in holes { hole < @rules.size })
    and @work(holes).is_sound(@table())
}

// A parcel that's taken is never found. Any other is in as many pieces as it was, plus `more`.
spec fn Solver.has_kept_count(
  self,
  earlier: Solver,
  point: Point,
  is_gone: Bool,
  more: Int,
) -> Bool {
  if is_gone {
    return holders(@found(), point) == holders(earlier.found(), point)
  }

  holders(@found(), point) + holders(@waiting(), point)
    == holders(earlier.found(), point) + holders(earlier.waiting(), point) + more
}

// How many markings the first `count` turns have. Each belongs to an `outside` turn.
spec fn level(turns: [Turn], count: Int) -> Int {
  decreases count
  claim result >= 0

  if not 0 < count <= turns.size {
    0
  } else {
    level(turns, count - 1) + Int(turns[count - 1].zoning is :outside)
  }
}

proof fn levels_rise(turns: [Turn], count: Int) {
  require 0 <= count <= turns.size
  decreases count
  claim every fewer in 0..count + 1 { level(turns, fewer) <= level(turns, count) }

  if count > 0 { levels_rise(turns, count - 1) }
}

proof fn levels_stay(turns: [Turn], more: [Turn], count: Int) {
  require 0 <= count <= turns.size, turns.is_prefix_of(more)
  decreases count
  claim every fewer in 0..count + 1 { level(more, fewer) == level(turns, fewer) }

  if count > 0 { levels_stay(turns, more, count - 1) }
}

// The piece's candidates are all the holes that overlap it, and its zoning is true.
spec fn Work.suits(self, at: Int, table: [Parcels]) -> Bool {
  require 0 <= at < @turns.size == @pieces.size

  (piece, turn, own) = (@pieces[at], @turns[at], level(@turns, at + 1))
  axis = if turn.zoning.is_marked() and @markings.get(own - 1) is some(marking) {
    marking.axis
  } else {
    0
  }

  turn.candidates <= @holes.size
    and (every k, hole in @holes {
      hole < table.size
        and if k < turn.candidates {
          is_granted(table[hole], piece, turn.zoning, axis)
        } else {
          not table[hole].overlaps(piece)
        }
    })
    and (not turn.zoning.is_marked()
      or (@markings.get(own - 1) is some(its)
        and its.cut.holes == turn.candidates
        and is_on_side(piece, turn.zoning, its)))
}

// A piece reorders only holes that are candidates of those below it, and are stale in the markings
// below it. A marking's pieces are together.
spec fn Work.is_nested(self, at: Int) -> Bool {
  require 0 <= at < @turns.size

  (turn, own) = (@turns[at], level(@turns, at + 1))
  (every below in 0..at { turn.candidates <= @turns[below].candidates })
    and (every k in 0..min(own - Int(turn.zoning.is_marked()), @markings.size) {
      turn.candidates <= @markings[k].stale
    })
    and (turn.zoning is not :inside or every below in 0..at {
      level(@turns, below + 1) < own or @turns[below].zoning.is_marked()
    })
}

spec fn Work.is_sound(self, table: [Parcels]) -> Bool {
  opaque
  @turns.size == @pieces.size
    and @markings.size == level(@turns, @turns.size)
    and (every marking in @markings { is_for(marking, table) and marking.follows(@holes) })
    and every at in 0..@turns.size { @suits(at, table) and @is_nested(at) }
}

// The first `count` holes can be reordered.
spec fn Work.has_room(self, count: Int) -> Bool {
  0 <= count <= @holes.size
    and (every turn in @turns { count <= turn.candidates })
    and every marking in @markings { count <= marking.stale }
}

proof fn reordering_is_safe(work: Work, table: [Parcels], holes: [u32], count: Int) {
  spec next = Work { ..work, holes }

  require work.is_sound(table), work.has_room(count), is_reordered(holes, work.holes, count)

  claim next.is_sound(table)
}

// The top piece has been popped, and has gathered `count` holes.
proof fn top_is_done(work: Work, next: Work, table: [Parcels], count: Int) {
  spec top = work.turns.size - 1

  require work.is_sound(table), work.turns.size > 0, work.pieces.size == work.turns.size
  require next.pieces == work.pieces[..top], next.turns == work.turns[..top]
  require 0 <= count <= work.turns[top].candidates,
    is_reordered(next.holes, work.holes, work.turns[top].candidates)
  require markings_move_on(
    next.markings,
    work.markings,
    work.turns[top].zoning,
    next.holes[..work.turns[top].candidates],
    count,
  )

  claim next.is_sound(table) and next.has_room(count)

  levels_stay(next.turns, work.turns, top)
  levels_rise(work.turns, top)
}

proof fn levels_go_on(turns: [Turn], added: [Turn], count: Int) {
  require 0 <= count <= added.size, every at in 1..added.size { added[at].zoning is not :outside }
  decreases count
  claim every at in 0..count {
    level(turns + added, turns.size + at + 1)
      == level(turns, turns.size) + Int(added[0].zoning is :outside)
  }

  if count > 0 { levels_go_on(turns, added, count - 1) }
}

proof fn parts_can_wait(
  work: Work,
  parts: [Parcels],
  turns: [Turn],
  markings: [Marking],
  table: [Parcels],
  whole: Parcels,
  count: Int,
) {
  spec next = Work {
    pieces: work.pieces + parts,
    turns: work.turns + turns,
    markings,
    holes: work.holes,
  }

  require work.is_sound(table), work.has_room(count)
  require every at, hole in work.holes {
    hole < table.size and table[hole].overlaps(whole) == (at < count)
  }

  require every part in parts {
    every rule in table {
      if rule.overlaps(part) { rule.overlaps(whole) }
    }
  }

  require is_queue(parts, turns, markings, work.markings, whole, work.holes[..count], table)

  claim next.is_sound(table)

  size = work.turns.size
  unfold work.is_sound(table)
  unfold next.is_sound(table)
  levels_rise(work.turns, size)
  levels_go_on(work.turns, turns, turns.size)

  prove every k, marking in work.markings { markings[k] == marking }
}
