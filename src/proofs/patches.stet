// The terms and lemmas of the proof that a patch finds just the remainder.
part of patches

// What stays the same through one search: each axis's cuts, and each hole's zones, by its number.
spec data Plan { cuts: List<List<i32>>, origins: List<Members>, destinations: List<Members> }

spec fn Axis.used(self) -> [i32] { @cuts[..@count.clamp(0, max_ranks)] }
spec fn Patch.cuts(self) -> List<List<i32>> { [@axes[0].used(), @axes[1].used(), @axes[2].used()] }

spec fn rise(cuts: [i32], count: Int) -> Bool {
  0 <= count <= min(cuts.size, max_ranks) and every later in 0..count {
    cuts[later] >= 0 and every at in 0..later { cuts[at] < cuts[later] }
  }
}

spec fn Axis.is_ordered(self) -> Bool { rise(@cuts, @count) }

spec fn are_ordered(cuts: [List<i32>]) -> Bool {
  cuts.size == 3 and every axis in 0..3 { rise(cuts[axis], cuts[axis].size) }
}

// Making the keys

// The places are those of the extent's six cuts, and are marked.
spec fn is_noted(places: [u16; 8], fields: [u8], offsets: [i32; 8], extent: Extent) -> Bool {
  (every k in 0..6 { places[k] < fields.size and fields[places[k]] != 0 }) and every axis in 0..3 {
    places[axis] == offsets[axis] + extent.along(axis).low
      and places[3 + axis] == offsets[3 + axis] + extent.along(axis).high
  }
}

// Each place in `start..end` that was marked has the rank of its cut.
spec fn are_ranked(
  cuts: [i32; max_ranks],
  count: Int,
  fields: [u8],
  noted: [u8],
  start: Int,
  end: Int,
  first: Int,
) -> Bool {
  rise(cuts, count)
    and 0 <= start <= end <= min(fields.size, noted.size)
    and (every rank in 0..count { cuts[rank] < first + end - start })
    and every at in start..end {
      noted[at] == 0 or (fields[at] < count and cuts[fields[at]] == first + at - start)
    }
}

spec fn Axis.has_ranked(self, fields: [u8], noted: [u8], start: Int, end: Int, first: Int) -> Bool {
  are_ranked(@cuts, @count, fields, noted, start, end, first)
}

// The places have the ranks of the extent's six cuts.
spec fn is_ranked(places: [u16; 8], fields: [u8], cuts: [List<i32>], extent: Extent) -> Bool {
  cuts.size == 3 and every axis in 0..3 {
    is_cut(cuts[axis], fields, places[axis], extent.along(axis).low)
      and is_cut(cuts[axis], fields, places[3 + axis], extent.along(axis).high + 1)
  }
}

spec fn is_cut(cuts: [i32], fields: [u8], place: Int, cut: Int) -> Bool {
  0 <= place < fields.size and fields[place] < cuts.size and cuts[fields[place]] == cut
}

// From a patch's ranks back to the table's

spec fn fits(cuts: [List<i32>], extent: Extent) -> Bool {
  cuts.size == 3
    and extent.is_proper()
    and every axis in 0..3 { extent.along(axis).high + 1 < cuts[axis].size }
}

spec fn widened(cuts: [List<i32>], axis: Int, ranks: Ranks) -> Ranks {
  own = cuts.get(axis) else return ranks
  Ranks { low: own.get(ranks.low) else 0, high: (own.get(ranks.high + 1) else 0) - 1 }
}

spec fn expanded(cuts: [List<i32>], extent: Extent) -> Extent {
  Extent {
    weight: widened(cuts, 0, extent.weight),
    size: widened(cuts, 1, extent.size),
    value: widened(cuts, 2, extent.value),
  }
}

spec fn stands_for(key: Key, cuts: [List<i32>], extent: Extent) -> Bool {
  keys.is_key(key) and fits(cuts, extent_of(key)) and expanded(cuts, extent_of(key)) == extent
}

spec fn Plan.fits(self, extent: Extent) -> Bool { fits(@cuts, extent) }

spec fn Plan.expanded(self, own: Parcels) -> Parcels {
  Parcels { ..own, extent: expanded(@cuts, own.extent) }
}

// The last of the first `count` cuts that isn't above the table's rank, or -1.
spec fn rank_among(cuts: [i32], count: Int, rank: Int) -> Int {
  decreases count
  claim -1 <= result < max_ranks
  claim if rise(cuts, count) {
    result < count and every at in 0..count { (cuts[at] <= rank) == (at <= result) }
  }

  if not 0 < count <= min(cuts.size, max_ranks) { return -1 }
  if cuts[count - 1] <= rank { count - 1 } else { rank_among(cuts, count - 1, rank) }
}

// The same parcel, in the patch's ranks.
spec fn Plan.local(self, point: Point) -> Point {
  opaque

  require @cuts.size == 3

  ranks = [
    rank_among(@cuts[0], @cuts[0].size, point.ranks[0]),
    rank_among(@cuts[1], @cuts[1].size, point.ranks[1]),
    rank_among(@cuts[2], @cuts[2].size, point.ranks[2]),
  ]

  Point { ranks, zones: point.zones }
}

proof fn expands_exactly(plan: Plan, own: Parcels, point: Point) {
  require are_ordered(plan.cuts), plan.fits(own.extent)
  claim plan.expanded(own).has(point) == own.has(plan.local(point))
}

proof fn inside_stays_inside(plan: Plan, outer: Extent, inner: Extent) {
  require are_ordered(plan.cuts), plan.fits(outer), plan.fits(inner)
  require expanded(plan.cuts, outer).contains(expanded(plan.cuts, inner))
  claim outer.contains(inner)
}

proof fn remainder_expands(
  plan: Plan,
  left: [Parcels],
  own: Parcels,
  start: [Key],
  table: [Parcels],
  holes: [u32],
) {
  spec whole = plan.expanded(own)

  require are_ordered(plan.cuts),
    plan.fits(own.extent),
    every each in left { plan.fits(each.extent) }
  require start.size == holes.size,
    every number, hole in holes {
      hole < table.size
        and plan.fits(extent_of(start[number]))
        and plan.expanded(plan.hole(start[number]))
          == Parcels { ..table[hole], extent: whole.extent.within(table[hole].extent) }
    }

  require every point: Point {
    holders(left, point) == Int(own.has(point) and not plan.takes(start, point))
  }

  claim is_remainder(left.map(each => plan.expanded(each)), whole, table, holes)

  prove every point: Point {
    holders(left.map(each => plan.expanded(each)), point)
      == Int(whole.has(point) and not is_taken(table, holes, point))
  } by {
    expands_exactly(plan, own, point)
    prove every each in left {
      plan.expanded(each).has(point) == each.has(plan.local(point))
    }

    prove holders(left.map(each => plan.expanded(each)), point) == holders(left, plan.local(point))
    prove every number in 0..holes.size {
      plan.hole(start[number]).has(plan.local(point))
        == (whole.extent.has(point) and table[holes[number]].has(point))
    }
  }
}

// Holes and routes

spec fn Plan.hole(self, key: Key) -> Parcels {
  Parcels {
    extent: extent_of(key),
    from: set_at(@origins, number_of(key)),
    to: set_at(@destinations, number_of(key)),
  }
}

spec fn Plan.is_hole(self, key: Key) -> Bool {
  keys.is_proper(key) and number_of(key) < @origins.size
}

spec fn Plan.are_holes(self, holes: [Key]) -> Bool {
  every hole in holes { @is_hole(hole) }
}

spec fn Plan.takes(self, holes: [Key], point: Point) -> Bool {
  any hole in holes { @hole(hole).has(point) }
}

spec fn Plan.all_overlap(self, holes: [Key], whole: Parcels) -> Bool {
  every hole in holes { @hole(hole).overlaps(whole) }
}

spec fn has_number(holes: [Key], number: Int) -> Bool {
  any hole in holes { number_of(hole) == number }
}

spec fn Route.parcels(self, piece: Key, sets: Sets) -> Parcels {
  Parcels { extent: extent_of(piece), from: set_at(sets.from, @from), to: set_at(sets.to, @to) }
}

spec fn Route.is_known(self, sets: Sets) -> Bool {
  0 <= @from < sets.from.size
    and 0 <= @to < sets.to.size
    and @pairs == sets.from[@from].count() * sets.to[@to].count()
}

spec fn Route.is_proper(self, sets: Sets) -> Bool {
  @is_known(sets) and not sets.from[@from].is_empty() and not sets.to[@to].is_empty()
}

spec fn Route.shared_with(self, hole: Parcels, sets: Sets) -> Int {
  set_at(sets.from, @from).shared(hole.from) * set_at(sets.to, @to).shared(hole.to)
}

// What a hole's count of shared pairs says.
spec fn is_counted(shared: Int, pairs: Int, whole: Parcels, hole: Parcels) -> Bool {
  (shared != 0) == hole.shares_zones(whole)
    and (shared != pairs or (hole.from.contains(whole.from) and hole.to.contains(whole.to)))
}

spec fn parcels_of_parts(parts: [(Key, Route)], sets: Sets) -> [Parcels] {
  parts.map(part => part.1.parcels(part.0, sets))
}

spec fn are_parts_of(parts: [(Key, Route)], piece: Key, sets: Sets) -> Bool {
  every part in parts {
    keys.is_proper(part.0)
      and extent_of(piece).contains(extent_of(part.0))
      and part.1.is_proper(sets)
  }
}

// The state of a search

// The patch's fields agree with its plan, and `found` with `left`.
spec fn Patch.is_ready(self, pools: [Pool; 2]) -> Bool {
  sets = sets_of(pools)
  are_ordered(@plan.cuts)
    and @plan.cuts == @cuts()
    and @plan.origins.size == @plan.destinations.size <= max_holes
    and 0 <= @origins < sets.from.size
    and (every number in 0..@plan.origins.size {
      given_to(pools).from.get(@from[number]) == @plan.origins[number]
        and given_to(pools).to.get(@to[number]) == @plan.destinations[number]
        and sets.from[@origins].overlaps(@plan.origins[number])
    })
    and @found.size == @left.size
    and every at, shape in @found {
      @plan.fits(@left[at].extent)
        and shape.is_proper(sets)
        and shape.parcels(sets) == @plan.expanded(@left[at])
    }
}

spec fn Patch.has_counted(self, count: Int, route: Route, sets: Sets) -> Bool {
  0 <= count <= max_holes and every hole in @keys[..count] {
    @shared[number_of(hole)] == route.shared_with(@plan.hole(hole), sets)
  }
}

spec fn Patch.can_subtract(self, piece: Key, route: Route, count: Int, pools: [Pool; 2]) -> Bool {
  @is_ready(pools)
    and keys.is_key(piece)
    and @plan.fits(extent_of(piece))
    and route.is_proper(sets_of(pools))
    and @has_counted(count, route, sets_of(pools))
    and @plan.are_holes(@keys[..count])
}

spec fn Patch.has_reordered(self, earlier: Patch, count: Int) -> Bool {
  is_reordered(@keys, earlier.keys, count) and @shared == earlier.shared
}

// It has found just those parcels of `whole` that none of the first `count` holes takes, once each.
spec fn Patch.has_subtracted(self, earlier: Patch, whole: Parcels, count: Int) -> Bool {
  @has_reordered(earlier, count) and every point: Point {
    holders(@left, point)
      == holders(earlier.left, point)
        + Int(whole.has(point) and not @plan.takes(earlier.keys[..count], point))
  }
}

proof fn same_holes(plan: Plan, holes: [Key], earlier: [Key], count: Int) {
  require is_reordered(holes, earlier, count)
  claim every hole in holes[..count] { earlier[..count].has(hole) }
  claim every point: Point {
    plan.takes(holes[..count], point) == plan.takes(earlier[..count], point)
  }
}

// Of the first `next` holes, just the first `count` overlap the piece.
spec fn Plan.has_sorted(
  self,
  holes: [Key],
  earlier: [Key],
  whole: Parcels,
  count: Int,
  next: Int,
) -> Bool {
  0 <= count <= next
    and is_reordered(holes, earlier, next)
    and every at in 0..next { @hole(holes[at]).overlaps(whole) == (at < count) }
}

proof fn sorted_past(
  plan: Plan,
  holes: [Key],
  earlier: [Key],
  whole: Parcels,
  count: Int,
  next: Int,
  end: Int,
) {
  require plan.has_sorted(holes, earlier, whole, count, next), next <= end <= holes.size
  require every at in next..end { not plan.hole(earlier[at]).overlaps(whole) }
  claim plan.has_sorted(holes, earlier, whole, count, end)
}

proof fn sorted_one_more(
  plan: Plan,
  holes: [Key],
  earlier: [Key],
  whole: Parcels,
  count: Int,
  at: Int,
) {
  require plan.has_sorted(holes, earlier, whole, count, at),
    at < holes.size,
    plan.hole(earlier[at]).overlaps(whole)
  claim plan.has_sorted(
    holes.with_item_at(at, holes[count]).with_item_at(count, holes[at]),
    earlier,
    whole,
    count + 1,
    at + 1,
  )
}
