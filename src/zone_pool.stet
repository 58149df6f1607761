// Arithmetic on one column's sets of zones, by id, for one thread.
//
// A pool reads the table's sets, and numbers the ones that it makes after those. The same two sets
// meet again and again down a rate card, so it remembers its recent answers.
import hint
import ./zone_sets { Bits, Draft, SetId, Store, golden }

// What's known of a pair of sets. `inside` and `outside` are `unknown` until they're asked for.
type Answer { pair: u64, shared: i32, inside: SetId, outside: SetId }

const unknown: SetId = -1
const no_answer = Answer { pair: u64.max_value(), shared: 0, inside: unknown, outside: unknown }
const answer_bits = 10

pub type Pool {
  given: read Store,
  made: Store,
  draft: Draft,
  answers: [Answer; 1 << answer_bits],
  pub readonly era: Int = 0,  // When this changes, the ids of the sets that it made are void.
}

pub fn Pool.over(given: Store) -> Pool {
  Pool { given, made: Store.new(), draft: Draft.new(), answers: [no_answer; 1 << answer_bits] }
}

pub inline fn Pool.bits(self, id: SetId) -> Bits { @made.bits_after(@given, id) }

pub inline fn Pool.count(self, id: SetId) -> Int {
  if id < @given.size() { @given.count(id) } else { @made.count(id - @given.size()) }
}

pub inline fn Pool.lowest(self, id: SetId) -> Int {
  if id < @given.size() { @given.lowest(id) } else { @made.lowest(id - @given.size()) }
}

// Returns where the answer about these two is, having counted their shared zones if need be.
inline fn Pool.answer_at(edit self, a: SetId, b: SetId) -> Int {
  pair = (u64(a) << 32) | u64(b)
  at = Int((pair *% golden) >> (64 - answer_bits))
  if @answers[at].pair != pair {
    @answers[at] = Answer { ..no_answer, pair, shared: @count_shared(a, b) }
  }

  at
}

fn Pool.count_shared(self, a: SetId, b: SetId) -> i32 {
  hint.no_inline()
  i32(@bits(a).count_shared(@bits(b)))
}

// Counts the zones that are in both sets.
pub inline fn Pool.shared(edit self, a: SetId, b: SetId) -> Int {
  at = @answer_at(a, b)
  @answers[at].shared
}

pub inline fn Pool.overlaps(edit self, a: SetId, b: SetId) -> Bool { @shared(a, b) > 0 }

pub inline fn Pool.contains(edit self, outer: SetId, inner: SetId) -> Bool {
  outer == inner or @shared(inner, outer) == @count(inner)
}

// Returns the zones of `set` that are in `cutter`, and the rest if there are any. The two overlap.
pub inline fn Pool.split(edit self, set: SetId, cutter: SetId) -> (SetId, SetId?) {
  if @contains(cutter, set) { return (set, none) }
  at = @answer_at(set, cutter)
  if @answers[at].inside == unknown { @make_parts(at, set, cutter) }
  (@answers[at].inside, @answers[at].outside)
}

fn Pool.make_parts(edit self, at: Int, set: SetId, cutter: SetId) {
  hint.no_inline()
  @draft_all(set)
  @draft_without(cutter)
  @answers[at].outside = @finish_draft()
  @draft_all(set)
  @draft_without(@answers[at].outside)
  @answers[at].inside = @finish_draft()
}

// Returns the lower half of the set's zones, and the upper, which has any odd one.
pub fn Pool.halves(edit self, set: SetId) -> (SetId, SetId) {
  var lower = Draft.new(), left = @count(set) / 2
  @bits(set).each(zone => {
    if left > 0 { lower.add(zone) }
    left -= 1
  })

  (inside, outside) = @split(set, @add(lower.bits()))
  (inside, outside else panic("half of a set isn't all of it"))
}

pub fn Pool.union(edit self, sets: [SetId]) -> SetId {
  for set in sets { @draft_all(set) }
  @finish_draft()
}

fn Pool.draft_all(edit self, id: SetId) { @draft.add_all(@made.bits_after(@given, id)) }
fn Pool.draft_without(edit self, id: SetId) { @draft.remove_all(@made.bits_after(@given, id)) }

fn Pool.finish_draft(edit self) -> SetId {
  id = @made.add_after(@given, @draft.bits())
  @draft.clear()
  id
}

// Returns the set's id, and stores it if it's new.
pub fn Pool.add(edit self, bits: Bits) -> SetId { @made.add_after(@given, bits) }

// Roughly how many bytes the sets that it has made take.
pub inline fn Pool.bytes(self) -> Int { @made.bytes() }

// Drops the sets that it has made, except those that `keep` passes to the function that it's given.
// That returns a set's new id.
pub fn Pool.keep_only(edit self, keep: fn(fn(SetId) -> SetId)) {
  var kept = Store.new()
  keep(id => if id < @given.size() { id } else { kept.add_after(@given, @bits(id)) })
  @made = kept
  @answers.fill(no_answer)
  @era += 1
}
