// Sets of numbered zones. A large table repeats a few sets many times, so each is stored once and
// known by its id. Two sets of one store are equal exactly when their ids are.
import masks
import ./hashing { golden, mix }
import ./members { Members, none_shared, repeats_shared, shared_below, shared_in_words }

pub type SetId = i32

// Sets are stored in whole blocks, so that their loops are a few vector instructions.
pub type Block = [u64; 8]

const block_zones = 512
const empty_block: Block = [0; 8]

inline fn is_empty(block: Block) -> Bool {
  claim result == (block == empty_block)

  nonzero_words(block) == 0
}

inline fn are_equal(a: Block, b: Block) -> Bool {
  claim result == (a == b)

  var differences: u64 = 0
  for k in 0..8 { differences |= a[k] ^ b[k] }
  differences == 0
}

inline fn nonzero_words(block: Block) -> u64 {
  claim result < 256 and every k in 0..8 { has_bit(result, k) == (block[k] != 0) }

  var found: u32 = 0
  for k in 0..8 {
    found |= if block[k] != 0 { u32(1) << k } else { 0 }
  }

  found
}

// A set's bits, from block number `first` on. Neither the first block nor the last is empty.
//
// A set that's mostly repeats of a few blocks, such as all postal codes but one, is *packed*. Then
// each block stands for all those up to its item of `ends`. Any other set has no `ends`.
pub type Bits { pub readonly first: Size, blocks: [Block], ends: [u32] }
  claim @ends.is_empty() or are_ends(@ends, @first, @blocks.size)

spec fn are_ends(ends: [u32], first: Int, count: Int) -> Bool {
  ends.size == count and every later, end in ends {
    first < end and every at in 0..later { ends[at] < end }
  }
}

// Each of the first `count` blocks stands for at least one.
proof fn ends_rise(ends: [u32], first: Int, count: Int) {
  require are_ends(ends, first, ends.size), 0 <= count <= ends.size
  decreases count
  claim every later in 0..count {
    ends[later] > first + later and every at in 0..later { ends[later] - ends[at] >= later - at }
  }

  if count > 0 { ends_rise(ends, first, count - 1) }
}

inline fn Bits.is_packed(self) -> Bool { not @ends.is_empty() }

pub inline fn Bits.end(self) -> Int {
  claim result == @members().end()

  if @ends.last() is some(end) { end } else { @first + @blocks.size }
}

pub spec fn Bits.members(self) -> Members {
  Members { first: @first, blocks: @blocks, ends: @ends }
}

// Returns the block with this number, and the number up to which it's known to be repeated.
pub inline fn Bits.block(self, number: Size) -> (Block, Int) {
  claim number < result.1 and @members().repeats(result.0, number, result.1)
  claim number >= @members().end() or result.1 <= @members().end()

  if number < @first { return (empty_block, @first) }
  if number >= @end() { return (empty_block, Int.max_value()) }
  if not @is_packed() { return (@blocks[number - @first], number + 1) }
  at = @ends.partition_point(end => end <= number)
  (@blocks[at], @ends[at])
}

pub inline fn Bits.has(self, zone: Size) -> Bool {
  claim result == @members().has(zone)

  (block, _) = @block(zone / block_zones)
  ((block[zone / 64 % 8] >> (zone % 64)) & 1) != 0
}

// Visits the zones in order.
pub inline fn Bits.each(self, visit: fn(Int)) {
  var at: Int = @first
  while at < @end() {
    (block, end) = @block(at)
    words = nonzero_words(block)
    each_bit(words, word => {
      start = at * block_zones + word * 64
      each_bit(block[word], bit => visit(start + bit))
    })

    at = if words == 0 { end } else { at + 1 }
  }
}

// Goes through a set's zones, for a loop whose proof has to know that it misses none. `rest` has
// what's left of the word before `next_word`.
pub type Walk { bits: Bits, next_word: Int, rest: u64 = 0 }
  claim 8 * @bits.first <= @next_word <= 8 * @bits.members().end()
  claim every k in 0..64 {
    if has_bit(@rest, k) { @bits.members().has(64 * (@next_word - 1) + k) }
  }

// The zone is still to come.
pub spec fn Walk.has(self, zone: Int) -> Bool {
  opaque
  @bits.members().has(zone)
    and (zone >= 64 * @next_word or has_bit(@rest, zone - 64 * (@next_word - 1)))
}

pub inline fn Bits.walk(self) -> Walk {
  claim every zone: Int { result.has(zone) == @members().has(zone) }

  Walk { bits: self, next_word: 8 * @first }
}

pub inline fn Walk.next(edit self) -> Int? {
  claim every zone: Int { @has(zone) == ((old self).has(zone) and result != zone) }
  claim if result is some(zone) {
    (old self).has(zone)
  } else {
    every zone: Int { not @has(zone) }
  }

  while @rest == 0 {
    if @next_word == 8 * @bits.end() { return none }
    (block, end) = @bits.block(@next_word / 8)
    if end > @next_word / 8 + 1 and is_empty(block) {
      @next_word = 8 * end
      continue
    }

    @rest = block[@next_word % 8]
    @next_word += 1
  }

  zone = 64 * (@next_word - 1) + masks.first_set_bit(@rest)
  @rest = masks.clear_first_set_bit(@rest)
  zone
}

pub inline fn each_bit(mask: u64, visit: fn(Int)) {
  var left = mask
  while left != 0 {
    visit(masks.first_set_bit(left))
    left = masks.clear_first_set_bit(left)
  }
}

// Returns the lowest zone that's in both sets.
pub inline fn Bits.first_shared(self, other: Bits) -> Int? {
  claim if result is some(zone) { @members().has(zone) and other.members().has(zone) }
  claim (result is none) == not @members().overlaps(other.members())

  var at: Int = max(@first, other.first)
  while at < min(@end(), other.end()) {
    invariant every zone in 0..512 * at { not (@members().has(zone) and other.members().has(zone)) }

    ((own, own_end), (others, others_end)) = (@block(at), other.block(at))
    var words: u32 = 0
    for k in 0..8 {
      words |= if (own[k] & others[k]) != 0 { u32(1) << k } else { 0 }
    }

    prove words < 256 and every k in 0..8 { has_bit(words, k) == ((own[k] & others[k]) != 0) }
    if words == 0 {
      at = min(own_end, others_end)
      continue
    }

    word = words.trailing_zeros()
    return at * block_zones + word * 64 + (own[word] & others[word]).trailing_zeros()
  }

  none
}

pub inline fn Bits.count_shared(self, other: Bits) -> Int {
  claim result == @members().shared(other.members())

  spec (a, b) = (@members(), other.members())
  if @is_packed() { return @count_repeats(other) }
  if other.is_packed() { return other.count_repeats(self) }

  var count = 0
  for at in max(@first, other.first)..min(@end(), other.end()) {
    invariant count == shared_below(a, b, 512 * at)

    (own, others) = (@blocks[at - @first], other.blocks[at - other.first])
    proof repeats_shared(a, b, own, others, at, at + 1)
    count += shared_in(own, others)
  }

  count
}

// The same, for a packed set.
simd fn Bits.count_repeats(self, other: Bits) -> Int {
  claim result == @members().shared(other.members())

  spec (a, b) = (@members(), other.members())
  end = min(@end(), other.end())
  var count = 0, at: Int = max(@first, other.first)
  proof none_shared(a, b, 0, 512 * at)
  while at < end {
    invariant max(@first, other.first) <= at and count == shared_below(a, b, 512 * at)

    (own, own_end) = @block(at)
    if is_empty(own) {
      proof none_shared(a, b, 512 * at, 512 * own_end)
      at = own_end
    } else if other.is_packed() {
      (others, others_end) = other.block(at)
      next = min(own_end, others_end)
      proof repeats_shared(a, b, own, others, at, next)
      (count, at) = (count + (next - at) * shared_in(own, others), next)
    } else {
      next = min(own_end, end)
      for k, others in other.blocks[at - other.first..next - other.first] {
        invariant count == shared_below(a, b, 512 * (at + k))

        proof repeats_shared(a, b, own, others, at + k, at + k + 1)
        count += shared_in(own, others)
      }

      at = next
    }
  }

  count
}

inline fn shared_in(a: Block, b: Block) -> Int {
  claim result == shared_in_words(a, b, 8)

  var count = 0
  for k in 0..8 { count += (a[k] & b[k]).count_ones() }

  count
}

inline fn Bits.equals(self, other: Bits) -> Bool {
  claim result == (@members() == other.members())

  if @first != other.first or @blocks.size != other.blocks.size or @ends != other.ends {
    return false
  }

  var differences: u64 = 0
  for at, block in @blocks {
    invariant (differences == 0) == every done in 0..at { @blocks[done] == other.blocks[done] }

    for k in 0..8 { differences |= block[k] ^ other.blocks[at][k] }
  }

  differences == 0
}

inline fn Bits.hash(self) -> u64 {
  var hash = u64(@first)
  for block in @blocks {
    hash = mix(hash +% mix(block[0], block[1]), mix(block[2], block[3]))
      +% mix(mix(block[4], block[5]), mix(block[7], block[6]) +% 1)
  }

  for end in @ends { hash = mix(hash, end) }
  hash *% golden
}

// Takes a set's blocks in order, and gives it the one form that it's stored in, packed or not.
pub type Encoder {
  first: Size = 0,
  blocks: List<Block> = [],
  ends: List<u32> = [],
  unpacked: List<Block> = [],
}
  claim @ends.is_empty() or are_ends(@ends, @first, @blocks.size)

// It can be given more blocks.
pub spec fn Encoder.is_open(self) -> Bool { @ends.size == @blocks.size }

pub spec fn Encoder.members(self) -> Members {
  Members { first: @first, blocks: @blocks, ends: @ends }
}

pub fn Encoder.new() -> Encoder { Encoder {} }

// Begins a set at this block.
pub inline fn Encoder.start(edit self, first: Size) {
  claim @is_open() and @members() == Members { first, blocks: [] }

  @first = first
  @blocks.clear()
  @ends.clear()
}

// Repeats the block from the set's end up to this one.
pub inline fn Encoder.add(edit self, block: Block, end: Size) {
  spec earlier = (old self).members()
  proved require @is_open(), @members().end() < end
  claim @is_open() and @members().end() == end and every at: Int {
    every k in 0..8 {
      @members().word(at, k)
        == if earlier.end() <= at < end { block[k] } else { earlier.word(at, k) }
    }
  }

  if @blocks.is_empty() and is_empty(block) {
    @first = end
  } else if not @blocks.is_empty() and are_equal(@blocks[@blocks.size - 1], block) {
    @ends[@ends.size - 1] = u32(end)
  } else {
    @blocks.push(block)
    @ends.push(u32(end))
  }
}

// A packed set's blocks have to be searched for, so it's only packed if that makes it this many
// times smaller.
const min_saving = 8

// Equal sets have equal `bits` after this.
pub inline fn Encoder.finish(edit self) {
  proved require @is_open()
  claim @members().is_same((old self).members())

  if @blocks.last() is some(last) and is_empty(last) {
    @blocks.truncate(@blocks.size - 1)
    @ends.truncate(@blocks.size)
  }

  end = @ends.last() else {
    @first = 0
    return
  }

  if end - @first < min_saving * @blocks.size { @unpack() }
}

inline fn Encoder.unpack(edit self) {
  spec packed = (old self).members()
  proved require @is_open(), @ends.size > 0
  claim @members().is_same(packed)

  proof ends_rise(@ends, @first, @ends.size)
  if @ends[@ends.size - 1] - @first > @blocks.size {
    @unpacked.clear()
    for at, block in @blocks {
      invariant @unpacked.size == if at == 0 { 0 } else { @ends[at - 1] - @first }
      invariant every done, own in @unpacked {
        every k in 0..8 { own[k] == packed.word(@first + done, k) }
      }

      @unpacked.grow_to(@ends[at] - @first, block)
    }

    swap(edit @blocks, edit @unpacked)
  }

  @ends.clear()
}

pub inline fn Encoder.bits(self) -> Bits {
  claim result.members() == @members()

  Bits { first: @first, blocks: @blocks, ends: @ends }
}

// A set that's being put together. Only the blocks from `start` up to `end` can have zones.
pub type Draft {
  blocks: List<Block> = [],
  start: Size = 0,
  end: Size = 0,
  encoder: Encoder = Encoder.new(),
}
  claim @start <= @end <= @blocks.size
  claim every at in 0..@blocks.size { @start <= at < @end or @blocks[at] == empty_block }

pub spec fn Draft.has(self, zone: Int) -> Bool { Members { first: 0, blocks: @blocks }.has(zone) }

pub fn Draft.new() -> Draft {
  claim every zone: Int { not result.has(zone) }

  Draft {}
}

inline fn Draft.reach(edit self, start: Size, end: Size) {
  proved require start <= end
  claim @start <= start and end <= @end
  claim every zone: Int { @has(zone) == (old self).has(zone) }

  if end > @blocks.size { @blocks.grow_to(end, empty_block) }
  @start = if @end == 0 { start } else { min(@start, start) }
  @end = max(@end, end)
}

pub inline fn Draft.add(edit self, zone: Size) {
  claim every other: Int { @has(other) == ((old self).has(other) or other == zone) }

  @reach(zone / block_zones, zone / block_zones + 1)
  @blocks[zone / block_zones][zone / 64 % 8] |= u64(1) << (zone % 64)
}

pub fn Draft.add_all(edit self, bits: Bits) {
  claim every zone: Int {
    @has(zone) == ((old self).has(zone) or bits.members().has(zone))
  }

  @reach(bits.first, bits.end())
  spec before = @blocks
  var start: Int = bits.first
  while start < bits.end() {
    invariant bits.first <= start <= bits.end()
      and has_added(@blocks, before, bits.members(), start)

    (block, end) = bits.block(start)
    for at in start..end {
      edit own = @blocks[at]
      for k in 0..8 { own[k] |= block[k] }
    }

    start = end
  }
}

// The set's blocks have been added up to number `end`.
spec fn has_added(blocks: [Block], before: [Block], set: Members, end: Int) -> Bool {
  blocks.size == before.size and every at in 0..blocks.size {
    every k in 0..8 {
      blocks[at][k] == if at < end { before[at][k] | set.word(at, k) } else { before[at][k] }
    }
  }
}

// The set's lowest zones, of which it has more than `count`.
pub fn Draft.of_lowest(bits: Bits, count: Size) -> Draft {
  spec set = bits.members()
  claim every zone: Int {
    if result.has(zone) { set.has(zone) }
  }

  claim if 0 < count < set.count() {
    any zone in 0..set.limit() { result.has(zone) }
  }

  claim if count < set.count() {
    any zone in 0..set.limit() { set.has(zone) and not result.has(zone) }
  }

  var draft = Draft.new(), left = count, block = empty_block
  for word in 8 * bits.first..8 * bits.end() {
    invariant count - left == shared_below(set, set, 64 * word)
    invariant word % 8 == 0 or every k in 0..8 { block[k] == set.word(word / 8, k) }

    if word % 8 == 0 { block = bits.block(word / 8).0 }
    var rest = block[word % 8]
    spec var from = 0
    while rest != 0 {
      invariant 0 <= from <= 64
      invariant every k in 0..64 { has_bit(rest, k) == (k >= from and set.has(64 * word + k)) }
      invariant every zone: Int {
        draft.has(zone) == (set.has(zone) and zone < 64 * word + from)
      }

      invariant count - left == shared_below(set, set, 64 * word + from)
      invariant left == count or any zone in 0..set.limit() { draft.has(zone) }

      next = 64 * word + masks.first_set_bit(rest)
      if left == 0 { return draft }

      proof none_shared(set, set, 64 * word + from, next)
      draft.add(next)
      spec from = next - 64 * word + 1
      (left, rest) = (left - 1, masks.clear_first_set_bit(rest))
    }
  }

  draft
}

// Swaps the zones that are in the set for the others of the first `count`.
pub fn Draft.complement(edit self, count: Size) {
  @reach(0, count.ceil_div(block_zones))
  for word in 0..count.ceil_div(64) {
    @blocks[word / 8][word % 8] ^= u64.max_value() >> max((word + 1) * 64 - count, 0)
  }
}

// Lends the set to `use`, in the form that it's stored in.
pub inline fn Draft.with_bits<R: Owned>(edit self, use: fn(Bits) -> R) -> R {
  @encode()
  use(@encoder.bits())
}

inline fn Draft.encode(edit self) {
  claim every zone: Int { @encoder.members().has(zone) == @has(zone) }

  @encoder.start(@start)
  for at in @start..@end {
    invariant @encoder.is_open() and @encoder.members().end() == at
    invariant every done: Int {
      every k in 0..8 {
        @encoder.members().word(done, k) == if @start <= done < at { @blocks[done][k] } else { 0 }
      }
    }

    @encoder.add(@blocks[at], at + 1)
  }

  @encoder.finish()
}

pub fn Draft.clear(edit self) {
  claim every zone: Int { not @has(zone) }

  @blocks[@start..@end].fill(empty_block)
  (@start, @end) = (0, 0)
}

// Where a set's blocks and any ends are in its store, and what's often asked about it.
type Entry { at: Size, ends_at: u32?, first: u32, size: u32, count: u32, lowest: u32, hash: u64 }

// `slots` is a hash table of ids, at most half full.
pub type Store {
  entries: List<Entry> = [],
  blocks: List<Block> = [],
  ends: List<u32> = [],
  slots: List<SetId> = [vacant],
  pub readonly sets: ProofOnly<List<Members>> = proof_only([]),  // By id.
}
  claim @sets.size == @entries.size
  claim every id in 0..@sets.size { @sets[id].limit() <= Int.max_value() }
  claim every id in 0..@entries.size { describes(@entries[id], @blocks, @ends, @sets[id]) }

spec fn describes(entry: Entry, blocks: [Block], ends: [u32], set: Members) -> Bool {
  entry.at + entry.size <= blocks.size
    and set.first == entry.first
    and set.blocks == blocks[entry.at..entry.at + entry.size]
    and match entry.ends_at {
      some(at) => at + entry.size <= ends.size
        and set.ends == ends[at..at + entry.size]
        and are_ends(set.ends, set.first, entry.size)
      none => set.ends.is_empty()
    }
    and entry.count == set.count()
    and (entry.count == 0 or set.has(entry.lowest))
}

const vacant: SetId = -1

pub fn Store.new() -> Store {
  claim result.sets.size == 0

  Store {}
}

// The ids run from 0 up to this.
pub inline fn Store.size(self) -> Size {
  claim result == @sets.size

  @entries.size
}

pub inline fn Store.bits(self, id: Int) -> Bits {
  claim 0 <= id < @sets.size and result.members() == @sets[id]

  entry = @entries[id]
  ends = if entry.ends_at is some(at) { @ends[at..][..entry.size] } else { @ends[..0] }
  Bits { first: entry.first, blocks: @blocks[entry.at..][..entry.size], ends }
}

pub inline fn Store.count(self, id: Int) -> Int {
  claim 0 <= id < @sets.size and result == @sets[id].count()

  @entries[id].count
}

pub inline fn Store.lowest(self, id: Int) -> Int {
  claim 0 <= id < @sets.size and (@sets[id].count() == 0 or @sets[id].has(result))

  @entries[id].lowest
}

inline fn Store.slot_of(self, hash: u64) -> Int { Int(hash >> 32) & (@slots.size - 1) }

inline fn Store.find(self, bits: Bits, hash: u64) -> SetId? {
  claim if result is some(id) { 0 <= id < @sets.size and @sets[id] == bits.members() }

  var slot = @slot_of(hash)
  while @slots[slot] != vacant {
    id = @slots[slot]
    if @entries[id].hash == hash and @bits(id).equals(bits) { return id }
    slot = (slot + 1) & (@slots.size - 1)
  }

  none
}

// Returns the set's id, and stores it if it's new.
pub simd fn Store.add(edit self, bits: Bits) -> SetId {
  claim (old @sets).is_prefix_of(@sets) and @sets.get(result) == bits.members()

  @add_hashed(bits, bits.hash())
}

// The same, for a store whose ids go on from those of an earlier one, which may have the set.
pub simd fn Store.add_after(edit self, earlier: Store, bits: Bits) -> SetId {
  claim (old @sets).is_prefix_of(@sets) and (earlier.sets + @sets).get(result) == bits.members()

  hash = bits.hash()
  earlier.find(bits, hash) else SetId(earlier.size() + @add_hashed(bits, hash))
}

pub inline fn Store.bits_after(self, earlier: Store, id: SetId) -> Bits {
  claim (earlier.sets + @sets).get(id) == result.members()

  if id < earlier.size() { earlier.bits(id) } else { @bits(id - earlier.size()) }
}

inline fn Store.add_hashed(edit self, bits: Bits, hash: u64) -> SetId {
  claim (old @sets).is_prefix_of(@sets) and @sets.get(result) == bits.members()

  if @find(bits, hash) is some(id) { return id }

  id = SetId(@entries.size)
  @entries.push(Entry {
    at: @blocks.size,
    ends_at: if bits.is_packed() { u32(@ends.size) } else { none },
    first: u32(bits.first),
    size: u32(bits.blocks.size),
    count: u32(bits.count_shared(bits)),
    lowest: u32(bits.first_shared(bits) else 0),
    hash,
  })

  @blocks.extend(bits.blocks)
  @ends.extend(bits.ends)
  @sets = proof_only(@sets + [bits.members()])
  if @entries.size * 2 <= @slots.size { @place(id) } else { @grow() }
  id
}

fn Store.place(edit self, id: SetId) {
  var slot = @slot_of(@entries[id].hash)
  while @slots[slot] != vacant { slot = (slot + 1) & (@slots.size - 1) }
  @slots[slot] = id
}

fn Store.grow(edit self) {
  @slots = List.filled(@slots.size * 4, vacant)
  for id in 0..@entries.size { @place(SetId(id)) }
}

// Roughly how many bytes its sets take.
pub fn Store.bytes(self) -> Int { @blocks.size * 64 + @ends.size * 4 + @entries.size * 40 }
