// Sets of numbered zones. A large table repeats a few sets many times, so each is stored once and
// known by its id. Two sets of one store are equal exactly when their ids are.
import masks
import ./members { Members, none_shared, shared_below, word_shared }

pub type SetId = i32

// Sets are stored in whole blocks, so that their loops are a few vector instructions.
pub type Block = [u64; 8]

const block_zones = 512
pub const empty_block: Block = [0; 8]

inline fn is_empty(block: Block) -> Bool {
  claim result == (block == empty_block)

  nonzero_words(block) == 0
}

inline fn nonzero_words(block: Block) -> u64 {
  claim result < 256 and every k in 0..8 { has_bit(result, k) == (block[k] != 0) }

  var found: u32 = 0
  for k in 0..8 {
    found |= if block[k] != 0 { u32(1) << k } else { 0 }
  }

  found
}

// A set's bits, from block number `first` on. Neither the first block nor the last is empty.
pub data Bits { first: Size, blocks: [Block] }

pub inline fn Bits.end(self) -> Int { @first + @blocks.size }

pub spec fn Bits.members(self) -> Members { Members { first: @first, blocks: @blocks } }

pub fn Bits.has(self, zone: Size) -> Bool {
  claim result == @members().has(zone)

  @blocks.get(zone / block_zones - @first) is some(block)
    and ((block[zone / 64 % 8] >> (zone % 64)) & 1) != 0
}

// Visits the zones in order.
pub inline fn Bits.each(self, visit: fn(Int)) {
  for at, block in @blocks {
    each_bit(nonzero_words(block), word => {
      start = (@first + at) * block_zones + word * 64
      each_bit(block[word], bit => visit(start + bit))
    })
  }
}

// Goes through a set's zones, for a loop whose proof has to know that it misses none. `rest` has
// what's left of the word before `next_word`.
pub type Walk { bits: Bits, next_word: Int, rest: u64 = 0 }
  claim 8 * @bits.first <= @next_word <= 8 * (@bits.first + @bits.blocks.size)
  claim every k in 0..64 {
    if has_bit(@rest, k) { @bits.members().has(64 * (@next_word - 1) + k) }
  }

// The zone is still to come.
pub spec fn Walk.has(self, zone: Int) -> Bool {
  opaque
  @bits.members().has(zone)
    and (zone >= 64 * @next_word or has_bit(@rest, zone - 64 * (@next_word - 1)))
}

pub inline fn Bits.walk(self) -> Walk {
  claim every zone: Int { result.has(zone) == @members().has(zone) }

  Walk { bits: self, next_word: 8 * @first }
}

pub inline fn Walk.next(edit self) -> Int? {
  claim every zone: Int { @has(zone) == ((old self).has(zone) and result != zone) }
  claim if result is some(zone) {
    (old self).has(zone)
  } else {
    every zone: Int { not @has(zone) }
  }

  while @rest == 0 {
    if @next_word == 8 * @bits.end() { return none }
    @rest = @bits.blocks[@next_word / 8 - @bits.first][@next_word % 8]

    @next_word += 1
  }

  zone = 64 * (@next_word - 1) + masks.first_set_bit(@rest)
  @rest = masks.clear_first_set_bit(@rest)
  zone
}

pub inline fn each_bit(mask: u64, visit: fn(Int)) {
  var left = mask
  while left != 0 {
    visit(masks.first_set_bit(left))
    left = masks.clear_first_set_bit(left)
  }
}

// Returns the lowest zone that's in both sets.
pub inline fn Bits.first_shared(self, other: Bits) -> Int? {
  claim if result is some(zone) { @members().has(zone) and other.members().has(zone) }
  claim (result is none) == not @members().overlaps(other.members())

  for at in max(@first, other.first)..min(@end(), other.end()) {
    invariant every zone in 0..512 * at { not (@members().has(zone) and other.members().has(zone)) }

    (own, others) = (@blocks[at - @first], other.blocks[at - other.first])
    var words: u32 = 0
    for k in 0..8 {
      words |= if (own[k] & others[k]) != 0 { u32(1) << k } else { 0 }
    }

    prove words < 256 and every k in 0..8 { has_bit(words, k) == ((own[k] & others[k]) != 0) }
    if words == 0 { continue }
    word = words.trailing_zeros()
    return at * block_zones + word * 64 + (own[word] & others[word]).trailing_zeros()
  }

  none
}

pub inline fn Bits.count_shared(self, other: Bits) -> Int {
  claim result == @members().shared(other.members())

  spec (a, b) = (@members(), other.members())
  var count = 0
  for at in max(@first, other.first)..min(@end(), other.end()) {
    invariant count == shared_below(a, b, 512 * at)

    (own, others) = (@blocks[at - @first], other.blocks[at - other.first])
    var in_block = 0
    for k in 0..8 {
      invariant count + in_block == shared_below(a, b, 512 * at + 64 * k)

      proof word_shared(a, b, at, k)
      in_block += (own[k] & others[k]).count_ones()
    }

    count += in_block
  }

  count
}

inline fn Bits.equals(self, other: Bits) -> Bool {
  claim result == (@members() == other.members())

  if @first != other.first or @blocks.size != other.blocks.size { return false }
  var differences: u64 = 0
  for at, block in @blocks {
    invariant (differences == 0) == every done in 0..at { @blocks[done] == other.blocks[done] }

    for k in 0..8 { differences |= block[k] ^ other.blocks[at][k] }
  }

  differences == 0
}

inline fn Bits.hash(self) -> u64 {
  var hash = u64(@first)
  for block in @blocks {
    hash = mix(hash +% mix(block[0], block[1]), mix(block[2], block[3]))
      +% mix(mix(block[4], block[5]), mix(block[7], block[6]) +% 1)
  }

  hash *% golden
}

// Hashes two words into one.
pub inline fn mix(a: u64, b: u64) -> u64 {
  (x, y) = (a ^ golden, b ^ 0xd6e8_feb8_6659_fd93)
  (x *% y) ^ x.mul_high(y)
}

// 2^64 over the golden ratio. The high bits of a product with it are well mixed.
pub const golden: u64 = 0x9e37_79b9_7f4a_7c15

// A set that's being put together. Only the blocks from `start` up to `end` can have zones.
pub type Draft { blocks: List<Block> = [], start: Size = 0, end: Size = 0 }
  claim @start <= @end <= @blocks.size
  claim every at in 0..@blocks.size { @start <= at < @end or @blocks[at] == empty_block }

pub spec fn Draft.has(self, zone: Int) -> Bool { Members { first: 0, blocks: @blocks }.has(zone) }

pub fn Draft.new() -> Draft {
  claim every zone: Int { not result.has(zone) }

  Draft {}
}

inline fn Draft.reach(edit self, start: Size, end: Size) {
  proved require start <= end
  claim @start <= start and end <= @end
  claim every zone: Int { @has(zone) == (old self).has(zone) }

  if end > @blocks.size { @blocks.grow_to(end, empty_block) }
  @start = if @end == 0 { start } else { min(@start, start) }
  @end = max(@end, end)
}

pub inline fn Draft.add(edit self, zone: Size) {
  claim every other: Int { @has(other) == ((old self).has(other) or other == zone) }

  @reach(zone / block_zones, zone / block_zones + 1)
  @blocks[zone / block_zones][zone / 64 % 8] |= u64(1) << (zone % 64)
}

pub fn Draft.add_all(edit self, bits: Bits) {
  claim every zone: Int {
    @has(zone) == ((old self).has(zone) or bits.members().has(zone))
  }

  @reach(bits.first, bits.end())
  spec before = @blocks
  for at, block in bits.blocks {
    invariant every b in 0..@blocks.size {
      bits.first <= b < bits.first + at or @blocks[b] == before[b]
    }

    invariant every b in bits.first..bits.first + at {
      every k in 0..8 {
        @blocks[b][k] == before[b][k] | bits.blocks[b - bits.first][k]
      }
    }

    edit own = @blocks[bits.first + at]
    for k in 0..8 { own[k] |= block[k] }
  }
}

// The set's lowest zones, of which it has more than `count`.
pub fn Draft.of_lowest(bits: Bits, count: Size) -> Draft {
  spec set = bits.members()
  claim every zone: Int {
    if result.has(zone) { set.has(zone) }
  }

  claim if 0 < count < set.count() {
    any zone in 0..set.limit() { result.has(zone) }
  }

  claim if count < set.count() {
    any zone in 0..set.limit() { set.has(zone) and not result.has(zone) }
  }

  var draft = Draft.new(), left = count
  proof none_shared(set, set, 0, 512 * bits.first)
  for word in 8 * bits.first..8 * bits.end() {
    invariant count - left == shared_below(set, set, 64 * word)

    var rest = bits.blocks[word / 8 - bits.first][word % 8]
    spec var from = 0
    while rest != 0 {
      invariant 0 <= from <= 64
      invariant every k in 0..64 { has_bit(rest, k) == (k >= from and set.has(64 * word + k)) }
      invariant every zone: Int {
        draft.has(zone) == (set.has(zone) and zone < 64 * word + from)
      }

      invariant count - left == shared_below(set, set, 64 * word + from)
      invariant left == count or any zone in 0..set.limit() { draft.has(zone) }

      next = 64 * word + masks.first_set_bit(rest)
      if left == 0 { return draft }

      proof none_shared(set, set, 64 * word + from, next)
      draft.add(next)
      spec from = next - 64 * word + 1
      (left, rest) = (left - 1, masks.clear_first_set_bit(rest))
    }

    proof none_shared(set, set, 64 * word + from, 64 * word + 64)
  }

  draft
}

// Swaps the zones that are in the set for the others of the first `count`.
pub fn Draft.complement(edit self, count: Size) {
  @reach(0, count.ceil_div(block_zones))
  for word in 0..count.ceil_div(64) {
    @blocks[word / 8][word % 8] ^= u64.max_value() >> max((word + 1) * 64 - count, 0)
  }
}

pub inline fn Draft.bits(self) -> Bits {
  claim every zone: Int { result.members().has(zone) == @has(zone) }

  trimmed(@start, @blocks[@start..@end])
}

pub fn Draft.clear(edit self) {
  claim every zone: Int { not @has(zone) }

  @blocks[@start..@end].fill(empty_block)
  (@start, @end) = (0, 0)
}

// The set that has these blocks, from number `first` on.
pub inline fn trimmed(first: Size, blocks: [Block]) -> Bits {
  claim every zone: Int {
    result.members().has(zone) == Members { first, blocks }.has(zone)
  }

  var start: Size = 0, end = blocks.size
  while end > 0 and is_empty(blocks[end - 1]) {
    invariant every at in end..blocks.size { blocks[at] == empty_block }

    end -= 1
  }

  while start < end and is_empty(blocks[start]) {
    invariant every at in 0..start { blocks[at] == empty_block }

    start += 1
  }

  Bits { first: if end == 0 { 0 } else { first + start }, blocks: blocks[start..end] }
}

// Where a set's blocks are in its store, and what's often asked about it.
type Entry { at: Size, first: u32, size: u32, count: u32, lowest: u32, hash: u64 }

// `slots` is a hash table of ids, at most half full.
pub type Store {
  entries: List<Entry> = [],
  blocks: List<Block> = [],
  slots: List<SetId> = [vacant],
  pub readonly sets: ProofOnly<List<Members>> = proof_only([]),  // By id.
}
  claim @sets.size == @entries.size
  claim every id in 0..@sets.size { @sets[id].limit() <= Int.max_value() }
  claim every id in 0..@entries.size { describes(@entries[id], @blocks, @sets[id]) }

spec fn describes(entry: Entry, blocks: [Block], set: Members) -> Bool {
  entry.at + entry.size <= blocks.size
    and set.first == entry.first
    and set.blocks == blocks[entry.at..entry.at + entry.size]
    and entry.count == set.count()
    and (entry.count == 0 or set.has(entry.lowest))
}

const vacant: SetId = -1

pub fn Store.new() -> Store {
  claim result.sets.size == 0

  Store {}
}

// The ids run from 0 up to this.
pub inline fn Store.size(self) -> Size {
  claim result == @sets.size

  @entries.size
}

pub inline fn Store.bits(self, id: Int) -> Bits {
  claim 0 <= id < @sets.size and result.members() == @sets[id]

  entry = @entries[id]
  Bits { first: entry.first, blocks: @blocks[entry.at..][..entry.size] }
}

pub inline fn Store.count(self, id: Int) -> Int {
  claim 0 <= id < @sets.size and result == @sets[id].count()

  @entries[id].count
}

pub inline fn Store.lowest(self, id: Int) -> Int {
  claim 0 <= id < @sets.size and (@sets[id].count() == 0 or @sets[id].has(result))

  @entries[id].lowest
}

inline fn Store.slot_of(self, hash: u64) -> Int { Int(hash >> 32) & (@slots.size - 1) }

inline fn Store.find(self, bits: Bits, hash: u64) -> SetId? {
  claim if result is some(id) { 0 <= id < @sets.size and @sets[id] == bits.members() }

  var slot = @slot_of(hash)
  while @slots[slot] != vacant {
    id = @slots[slot]
    if @entries[id].hash == hash and @bits(id).equals(bits) { return id }
    slot = (slot + 1) & (@slots.size - 1)
  }

  none
}

// Returns the set's id, and stores it if it's new.
pub simd fn Store.add(edit self, bits: Bits) -> SetId {
  claim (old @sets).is_prefix_of(@sets) and @sets.get(result) == bits.members()

  @add_hashed(bits, bits.hash())
}

// The same, for a store whose ids go on from those of an earlier one, which may have the set.
pub simd fn Store.add_after(edit self, earlier: Store, bits: Bits) -> SetId {
  claim (old @sets).is_prefix_of(@sets) and (earlier.sets + @sets).get(result) == bits.members()

  hash = bits.hash()
  earlier.find(bits, hash) else SetId(earlier.size() + @add_hashed(bits, hash))
}

pub inline fn Store.bits_after(self, earlier: Store, id: SetId) -> Bits {
  claim (earlier.sets + @sets).get(id) == result.members()

  if id < earlier.size() { earlier.bits(id) } else { @bits(id - earlier.size()) }
}

inline fn Store.add_hashed(edit self, bits: Bits, hash: u64) -> SetId {
  claim (old @sets).is_prefix_of(@sets) and @sets.get(result) == bits.members()

  if @find(bits, hash) is some(id) { return id }

  id = SetId(@entries.size)
  @entries.push(Entry {
    at: @blocks.size,
    first: u32(bits.first),
    size: u32(bits.blocks.size),
    count: u32(bits.count_shared(bits)),
    lowest: u32(bits.first_shared(bits) else 0),
    hash,
  })

  @blocks.extend(bits.blocks)
  @sets = proof_only(@sets + [bits.members()])
  if @entries.size * 2 <= @slots.size { @place(id) } else { @grow() }
  id
}

fn Store.place(edit self, id: SetId) {
  var slot = @slot_of(@entries[id].hash)
  while @slots[slot] != vacant { slot = (slot + 1) & (@slots.size - 1) }
  @slots[slot] = id
}

fn Store.grow(edit self) {
  @slots = List.filled(@slots.size * 4, vacant)
  for id in 0..@entries.size { @place(SetId(id)) }
}

// Roughly how many bytes its sets take.
pub fn Store.bytes(self) -> Int { @blocks.size * 64 + @entries.size * 40 }
