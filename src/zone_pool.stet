// Arithmetic on one column's sets of zones, by id, for one thread.
//
// A pool reads the table's sets, and numbers the ones that it makes after those. The same two sets
// meet again and again down a rate card, so it remembers its recent answers.
import ./zone_sets { Bits, Block, Draft, SetId, Store }

// What's known of two sets: how many zones of `set` are in `other`, and which they are and which
// they aren't. Those last are `unknown` until they're asked for.
type Answer { set: SetId, other: SetId, shared: i32, inside: SetId, outside: SetId }

const unknown: SetId = -1

const no_answer = Answer {
  set: unknown,
  other: unknown,
  shared: 0,
  inside: unknown,
  outside: unknown,
}

const answer_count = 1024

pub type Pool {
  given: read Store,
  made: Store,
  draft: Draft,
  part_blocks: List<Block> = [],
  answers: [Answer; answer_count],
  pub readonly era: Int = 0,  // When this changes, the ids of the sets that it made are void.
}

pub fn Pool.over(given: Store) -> Pool {
  Pool { given, made: Store.new(), draft: Draft.new(), answers: [no_answer; answer_count] }
}

// How many sets the table has.
pub fn Pool.given_count(self) -> Size { @given.size() }

pub inline fn Pool.bits(self, id: SetId) -> Bits { @made.bits_after(@given, id) }

pub inline fn Pool.count(self, id: SetId) -> Int {
  if id < @given.size() { @given.count(id) } else { @made.count(id - @given.size()) }
}

pub inline fn Pool.lowest(self, id: SetId) -> Int {
  if id < @given.size() { @given.lowest(id) } else { @made.lowest(id - @given.size()) }
}

// Returns where the answer about these two is, having counted their shared zones if need be.
inline fn Pool.answer_at(edit self, set: SetId, other: SetId) -> Int {
  at = Int((set *% 397 +% other) & (answer_count - 1))
  if @answers[at].set != set or @answers[at].other != other { @ask(at, set, other) }
  at
}

simd fn Pool.ask(edit self, at: Int, set: SetId, other: SetId) {
  @answers[at] = Answer {
    ..no_answer,
    set,
    other,
    shared: i32(@bits(set).count_shared(@bits(other))),
  }
}

// Counts the zones that are in both sets.
pub inline fn Pool.shared(edit self, a: SetId, b: SetId) -> Int {
  at = @answer_at(a, b)
  @answers[at].shared
}

pub inline fn Pool.overlaps(edit self, a: SetId, b: SetId) -> Bool { @shared(a, b) > 0 }

pub inline fn Pool.contains(edit self, outer: SetId, inner: SetId) -> Bool {
  outer == inner or @shared(inner, outer) == @count(inner)
}

// Returns the zones of `set` that are in `other`, which it overlaps.
pub inline fn Pool.inside(edit self, set: SetId, other: SetId) -> SetId {
  at = @answer_at(set, other)
  if @answers[at].inside == unknown { @find_inside(at) }
  @answers[at].inside
}

fn Pool.find_inside(edit self, at: Int) {
  Answer { set, other, shared, .. } = @answers[at]
  @answers[at].inside = if shared == @count(set) {
    set
  } else if shared == @count(other) {
    other
  } else {
    @part(set, other, 0)
  }
}

// Returns the zones of `set` that aren't in `other`, which doesn't contain it.
pub inline fn Pool.outside(edit self, set: SetId, other: SetId) -> SetId {
  at = @answer_at(set, other)
  if @answers[at].outside == unknown { @answers[at].outside = @part(set, other, u64.max_value()) }
  @answers[at].outside
}

// Returns the zones of `set` that are in `other`, once its bits are flipped by `flip`.
simd fn Pool.part(edit self, set: SetId, other: SetId, flip: u64) -> SetId {
  (whole, cutter) = (@made.bits_after(@given, set), @made.bits_after(@given, other))
  @part_blocks.grow_to(whole.blocks.size, zone_sets.empty_block)
  for at, own in whole.blocks {
    edit block = @part_blocks[at]
    if cutter.blocks.get(whole.first + at - cutter.first) is some(others) {
      for k in 0..8 { block[k] = own[k] & (others[k] ^ flip) }
    } else {
      for k in 0..8 { block[k] = own[k] & flip }
    }
  }

  (first, size) = (whole.first, whole.blocks.size)
  @made.add_after(@given, zone_sets.trimmed(first, @part_blocks[..size]))
}

// Returns the lower half of the set's zones, and the upper, which has any odd one.
pub fn Pool.halves(edit self, set: SetId) -> (SetId, SetId) {
  var lower = Draft.new(), left = @count(set) / 2
  @bits(set).each(zone => {
    if left > 0 { lower.add(zone) }
    left -= 1
  })

  half = @add(lower.bits())
  (half, @outside(set, half))
}

pub fn Pool.union(edit self, sets: [SetId]) -> SetId {
  for set in sets { @draft.add_all(@made.bits_after(@given, set)) }
  id = @made.add_after(@given, @draft.bits())
  @draft.clear()
  id
}

// Returns the set's id, and stores it if it's new.
pub fn Pool.add(edit self, bits: Bits) -> SetId { @made.add_after(@given, bits) }

// Roughly how many bytes the sets that it has made take.
pub inline fn Pool.bytes(self) -> Int { @made.bytes() }

// Drops the sets that it has made, except those that `keep` passes to the function that it's given.
// That returns a set's new id.
pub fn Pool.keep_only(edit self, keep: fn(fn(SetId) -> SetId)) {
  var kept = Store.new()
  keep(id => if id < @given.size() { id } else { kept.add_after(@given, @bits(id)) })
  @made = kept
  @answers.fill(no_answer)
  @era += 1
}
