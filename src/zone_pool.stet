// Arithmetic on one column's sets of zones, by id, for one thread.
//
// A pool reads the table's sets, and numbers the ones that it makes after those. The same two sets
// meet again and again down a rate card, so it remembers its recent answers.
import ./members { Members, counts_decide }
import ./parcels { Sets }
import ./zone_drafts { Draft, Encoder }
import ./zone_sets { Bits, Block }
import ./zone_store { SetId, Store }

// What's known of two sets: how many zones of `set` are in `other`, and which they are and which
// they aren't. Those last are `unknown` until they're asked for.
type Answer { set: SetId, other: SetId, shared: i32, inside: SetId, outside: SetId }

const unknown: SetId = -1

const no_answer = Answer {
  set: unknown,
  other: unknown,
  shared: 0,
  inside: unknown,
  outside: unknown,
}

const answer_count = 1024

pub type Pool {
  given: read Store,
  made: Store,
  draft: Draft,
  encoder: Encoder = Encoder.new(),
  answers: [Answer; answer_count],
  pub readonly era: Int = 0,  // When this changes, the ids of the sets that it made are void.
}
  // No answer is out of date.
  claim every at in 0..answer_count { @answers[at].is_right(@given.sets + @made.sets) }
  claim every zone: Int { not @draft.has(zone) }

  // An id means the same set for as long as the era lasts.
  claim every pub method {
    @given_sets() == (old self).given_sets() and (@era > old @era or @extends(old self))
  }

spec fn Answer.is_right(self, sets: [Members]) -> Bool {
  @set == unknown
    or (0 <= @set < sets.size
      and 0 <= @other < sets.size
      and @shared == sets[@set].shared(sets[@other])
      and (@inside == unknown
        or (0 <= @inside < sets.size
          and sets[@inside].is_part(sets[@set], sets[@other], true)
          and (@inside == @set) == sets[@other].contains(sets[@set])))
      and (@outside == unknown
        or (0 <= @outside < sets.size and sets[@outside].is_part(sets[@set], sets[@other], false))))
}

// Each id's set. The table's come first.
pub spec fn Pool.sets(self) -> [Members] {
  claim every set in result { set.limit() <= Int.max_value() }

  @given.sets + @made.sets
}

pub spec fn Pool.given_sets(self) -> [Members] { @given.sets }
pub spec fn Pool.knows(self, id: Int) -> Bool { 0 <= id < @sets().size }

pub spec fn Pool.extends(self, earlier: Pool) -> Bool {
  @era == earlier.era
    and @given.sets == earlier.given.sets
    and earlier.made.sets.is_prefix_of(@made.sets)
}

pub spec fn sets_of(pools: [Pool; 2]) -> Sets {
  Sets { from: pools[0].sets(), to: pools[1].sets() }
}

pub spec fn given_to(pools: [Pool; 2]) -> Sets {
  claim sets_of(pools).extends(result)

  Sets { from: pools[0].given_sets(), to: pools[1].given_sets() }
}

// They may have made more sets, but every id still means what it did.
pub spec fn have_grown(pools: [Pool; 2], earlier: [Pool; 2]) -> Bool {
  claim if result {
    sets_of(pools).extends(sets_of(earlier)) and given_to(pools) == given_to(earlier)
  }

  pools[0].extends(earlier[0]) and pools[1].extends(earlier[1])
}

pub fn Pool.over(given: Store) -> Pool {
  claim result.given_sets() == given.sets

  Pool { given, made: Store.new(), draft: Draft.new(), answers: [no_answer; answer_count] }
}

// How many sets the table has.
pub fn Pool.given_count(self) -> Size { @given.size() }

pub inline fn Pool.bits(self, id: SetId) -> Bits {
  claim @knows(id) and result.members() == @sets()[id]

  @made.bits_after(@given, id)
}

pub inline fn Pool.count(self, id: SetId) -> Int {
  claim @knows(id) and result == @sets()[id].count()

  if id < @given.size() { @given.count(id) } else { @made.count(id - @given.size()) }
}

pub inline fn Pool.lowest(self, id: SetId) -> Int {
  claim @knows(id) and (@sets()[id].is_empty() or @sets()[id].has(result))
  claim 0 <= result <= u32.max_value()

  if id < @given.size() { @given.lowest(id) } else { @made.lowest(id - @given.size()) }
}

// Returns where the answer about these two is, having counted their shared zones if need be.
inline fn Pool.answer_at(edit self, set: SetId, other: SetId) -> Int {
  claim @extends(old self) and @sets() == (old self).sets()
  claim 0 <= result < answer_count
    and @answers[result].set == set
    and @answers[result].other == other

  at = Int((set *% 397 +% other) & (answer_count - 1))
  if @answers[at].set != set or @answers[at].other != other { @ask(at, set, other) }
  at
}

simd fn Pool.ask(edit self, at: Int, set: SetId, other: SetId) {
  claim @extends(old self) and @sets() == (old self).sets()
  claim 0 <= at < answer_count and @answers[at].set == set and @answers[at].other == other

  @answers[at] = Answer {
    ..no_answer,
    set,
    other,
    shared: i32(@bits(set).count_shared(@bits(other))),
  }
}

// Counts the zones that are in both sets.
pub inline fn Pool.shared(edit self, a: SetId, b: SetId) -> Int {
  claim @extends(old self) and @sets() == (old self).sets()
  claim if @knows(a) and @knows(b) { result == @sets()[a].shared(@sets()[b]) }

  at = @answer_at(a, b)
  @answers[at].shared
}

pub inline fn Pool.overlaps(edit self, a: SetId, b: SetId) -> Bool {
  claim @extends(old self) and @sets() == (old self).sets()
  claim if @knows(a) and @knows(b) { result == @sets()[a].overlaps(@sets()[b]) }

  proof if @knows(a) and @knows(b) { counts_decide(@sets()[a], @sets()[b]) }
  @shared(a, b) > 0
}

pub inline fn Pool.contains(edit self, outer: SetId, inner: SetId) -> Bool {
  claim @extends(old self) and @sets() == (old self).sets()
  claim if @knows(outer) and @knows(inner) { result == @sets()[outer].contains(@sets()[inner]) }

  proof if @knows(outer) and @knows(inner) { counts_decide(@sets()[inner], @sets()[outer]) }
  outer == inner or @shared(inner, outer) == @count(inner)
}

// Returns the zones of `set` that are in `other`, which it overlaps.
pub inline fn Pool.inside(edit self, set: SetId, other: SetId) -> SetId {
  claim @extends(old self)
  claim if (old self).knows(set) and (old self).knows(other) {
    @knows(result)
      and @sets()[result].is_part(@sets()[set], @sets()[other], true)
      and (result == set) == @sets()[other].contains(@sets()[set])
  }

  at = @answer_at(set, other)
  if @answers[at].inside == unknown { @find_inside(at) }
  @answers[at].inside
}

fn Pool.find_inside(edit self, at: Int) {
  require 0 <= at < answer_count
  claim @extends(old self) and @answers[at].inside != unknown
  claim @answers[at].set == old @answers[at].set and @answers[at].other == old @answers[at].other

  Answer { set, other, shared, .. } = @answers[at]
  proof if set != unknown {
    counts_decide(@sets()[set], @sets()[other])
    counts_decide(@sets()[other], @sets()[set])
  }

  @answers[at].inside = if shared == @count(set) {
    set
  } else if shared == @count(other) {
    other
  } else {
    @part(set, other, 0)
  }
}

// Returns the zones of `set` that aren't in `other`, which doesn't contain it.
pub inline fn Pool.outside(edit self, set: SetId, other: SetId) -> SetId {
  claim @extends(old self)
  claim if (old self).knows(set) and (old self).knows(other) {
    @knows(result) and @sets()[result].is_part(@sets()[set], @sets()[other], false)
  }

  at = @answer_at(set, other)
  if @answers[at].outside == unknown { @answers[at].outside = @part(set, other, u64.max_value()) }
  @answers[at].outside
}

// Returns the zones of `set` that are in `other`, once its bits are flipped by `flip`.
simd fn Pool.part(edit self, set: SetId, other: SetId, flip: u64) -> SetId {
  proved require flip == 0 or flip == u64.max_value()
  claim @extends(old self) and @answers == old @answers
  claim (old self).knows(set) and (old self).knows(other) and @knows(result)
  claim @sets()[result].is_part(@sets()[set], @sets()[other], flip == 0)

  (whole, cutter) = (@made.bits_after(@given, set), @made.bits_after(@given, other))
  @encoder.start(whole.first)
  var at: Int = whole.first
  while at < whole.end() {
    invariant @encoder.is_open()
      and @encoder.members().end() == at
      and whole.first <= at <= whole.end()
    invariant every done: Int {
      every k in 0..8 {
        @encoder.members().word(done, k)
          == if done < at {
            whole.members().word(done, k) & (cutter.members().word(done, k) ^ flip)
          } else {
            0
          }
      }
    }

    ((own, own_end), (others, others_end)) = (whole.block(at), cutter.block(at))
    var block: Block = [0; 8]
    for k in 0..8 { block[k] = own[k] & (others[k] ^ flip) }
    at = min(own_end, others_end)
    @encoder.add(block, at)
  }

  prove @encoder.members().is_part(whole.members(), cutter.members(), flip == 0)
  @encoder.finish()
  @made.add_after(@given, @encoder.bits())
}

// Returns the lower half of the set's zones, and the upper, which has any odd one.
pub fn Pool.halves(edit self, set: SetId) -> (SetId, SetId) {
  claim @extends(old self) and (old self).knows(set) and @knows(result.0) and @knows(result.1)
  claim every zone: Int {
    Int(@sets()[result.0].has(zone)) + Int(@sets()[result.1].has(zone))
      == Int(@sets()[set].has(zone))
  }

  claim if @sets()[set].count() >= 2 {
    not @sets()[result.0].is_empty() and not @sets()[result.1].is_empty()
  }

  var lower = Draft.of_lowest(@bits(set), @count(set) / 2)
  half = lower.with_bits(bits => @add(bits))
  (half, @outside(set, half))
}

pub fn Pool.union(edit self, sets: [SetId]) -> SetId {
  claim @extends(old self) and @knows(result) and every set in sets { (old self).knows(set) }
  claim every zone: Int {
    @sets()[result].has(zone) == any set in sets { @sets()[set].has(zone) }
  }

  spec known = @sets()
  for at, set in sets {
    invariant every zone: Int {
      @draft.has(zone) == any done in sets[..at] { known[done].has(zone) }
    }

    @draft.add_all(@made.bits_after(@given, set))
  }

  id = @draft.with_bits(bits => @made.add_after(@given, bits))
  @draft.clear()
  id
}

// Returns the set's id, and stores it if it's new.
pub fn Pool.add(edit self, bits: Bits) -> SetId {
  claim @extends(old self) and @knows(result) and @sets()[result] == bits.members()

  @made.add_after(@given, bits)
}

// Roughly how many bytes the sets that it has made take.
pub inline fn Pool.bytes(self) -> Int { @made.bytes() }

// Drops the sets that it has made, except these, which may get new ids.
pub fn Pool.keep_only(edit self, edit ids: [SetId]) {
  spec sets = (old self).sets()
  proved require every id in ids { @knows(id) }
  claim every at, id in ids { @knows(id) and @sets()[id] == sets[(old ids)[at]] }

  var kept = Store.new()
  for at in 0..ids.size {
    invariant every k in 0..at { (@given.sets + kept.sets).get(ids[k]) == sets[(old ids)[k]] }

    if ids[at] >= @given.size() { ids[at] = kept.add_after(@given, @bits(ids[at])) }
  }

  @made = kept
  @answers.fill(no_answer)
  @era += 1
}
