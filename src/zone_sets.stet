// Sets of numbered zones. A large table repeats a few sets many times, so each is stored once and
// known by its id. Two sets of one store are equal exactly when their ids are.
import masks

pub type SetId = i32

// Sets are stored in whole blocks, so that their loops are a few vector instructions.
pub type Block = [u64; 8]

const block_zones = 512
pub const empty_block: Block = [0; 8]

inline fn is_empty(block: Block) -> Bool { nonzero_words(block) == 0 }

inline fn nonzero_words(block: Block) -> u64 {
  var found: u32 = 0
  for k in 0..8 {
    found |= if block[k] != 0 { u32(1) << k } else { 0 }
  }

  found
}

// A set's bits, from block number `first` on. Neither the first block nor the last is empty.
pub data Bits { first: Size, blocks: [Block] }

pub inline fn Bits.end(self) -> Int { @first + @blocks.size }

pub fn Bits.has(self, zone: Size) -> Bool {
  @blocks.get(zone / block_zones - @first) is some(block)
    and ((block[zone / 64 % 8] >> (zone % 64)) & 1) != 0
}

pub inline fn Bits.highest(self) -> Int? {
  block = try @blocks.last()
  word = nonzero_words(block).bit_width() - 1
  (@end() - 1) * block_zones + word * 64 + block[word].bit_width() - 1
}

// Visits the zones in order.
pub inline fn Bits.each(self, visit: fn(Int)) {
  for at, block in @blocks {
    each_bit(nonzero_words(block), word => {
      start = (@first + at) * block_zones + word * 64
      each_bit(block[word], bit => visit(start + bit))
    })
  }
}

pub inline fn each_bit(mask: u64, visit: fn(Int)) {
  var left = mask
  while left != 0 {
    visit(masks.first_set_bit(left))
    left = masks.clear_first_set_bit(left)
  }
}

// Returns the lowest zone that's in both sets.
pub inline fn Bits.first_shared(self, other: Bits) -> Int? {
  for at in max(@first, other.first)..min(@end(), other.end()) {
    (own, others) = (@blocks[at - @first], other.blocks[at - other.first])
    var words: u32 = 0
    for k in 0..8 {
      words |= if (own[k] & others[k]) != 0 { u32(1) << k } else { 0 }
    }

    if words == 0 { continue }
    word = words.trailing_zeros()
    return at * block_zones + word * 64 + (own[word] & others[word]).trailing_zeros()
  }

  none
}

pub inline fn Bits.count_shared(self, other: Bits) -> Int {
  var count = 0
  for at in max(@first, other.first)..min(@end(), other.end()) {
    (own, others) = (@blocks[at - @first], other.blocks[at - other.first])
    var in_block = 0
    for k in 0..8 { in_block += (own[k] & others[k]).count_ones() }
    count += in_block
  }

  count
}

inline fn Bits.equals(self, other: Bits) -> Bool {
  if @first != other.first or @blocks.size != other.blocks.size { return false }
  var differences: u64 = 0
  for at, block in @blocks {
    for k in 0..8 { differences |= block[k] ^ other.blocks[at][k] }
  }

  differences == 0
}

inline fn Bits.hash(self) -> u64 {
  var hash = u64(@first)
  for block in @blocks {
    hash = mix(hash +% mix(block[0], block[1]), mix(block[2], block[3]))
      +% mix(mix(block[4], block[5]), mix(block[7], block[6]) +% 1)
  }

  hash *% golden
}

// Hashes two words into one.
pub inline fn mix(a: u64, b: u64) -> u64 {
  (x, y) = (a ^ golden, b ^ 0xd6e8_feb8_6659_fd93)
  (x *% y) ^ x.mul_high(y)
}

// 2^64 over the golden ratio. The high bits of a product with it are well mixed.
pub const golden: u64 = 0x9e37_79b9_7f4a_7c15

// A set that's being put together. Only the blocks from `start` up to `end` can have zones.
pub type Draft { blocks: List<Block> = [], start: Size = 0, end: Size = 0 }

pub fn Draft.new() -> Draft { Draft {} }

inline fn Draft.reach(edit self, start: Size, end: Size) {
  if end > @blocks.size { @blocks.grow_to(end, empty_block) }
  @start = if @end == 0 { start } else { min(@start, start) }
  @end = max(@end, end)
}

pub inline fn Draft.add(edit self, zone: Size) {
  @reach(zone / block_zones, zone / block_zones + 1)
  @blocks[zone / block_zones][zone / 64 % 8] |= u64(1) << (zone % 64)
}

pub fn Draft.add_all(edit self, bits: Bits) {
  @reach(bits.first, bits.end())
  for at, block in bits.blocks {
    edit own = @blocks[bits.first + at]
    for k in 0..8 { own[k] |= block[k] }
  }
}

// Swaps the zones that are in the set for the others of the first `count`.
pub fn Draft.complement(edit self, count: Size) {
  @reach(0, count.ceil_div(block_zones))
  for word in 0..count.ceil_div(64) {
    @blocks[word / 8][word % 8] ^= u64.max_value() >> max((word + 1) * 64 - count, 0)
  }
}

pub inline fn Draft.bits(self) -> Bits { trimmed(@start, @blocks[@start..@end]) }

pub fn Draft.clear(edit self) {
  @blocks[@start..@end].fill(empty_block)
  (@start, @end) = (0, 0)
}

// The set that has these blocks, from number `first` on.
pub inline fn trimmed(first: Size, blocks: [Block]) -> Bits {
  var start: Size = 0, end = blocks.size
  while end > 0 and is_empty(blocks[end - 1]) { end -= 1 }
  while start < end and is_empty(blocks[start]) { start += 1 }
  Bits { first: if end == 0 { 0 } else { first + start }, blocks: blocks[start..end] }
}

// Where a set's blocks are in its store, and what's often asked about it.
type Entry { at: Size, first: u32, size: u32, count: u32, lowest: u32, hash: u64 }

// `slots` is a hash table of ids, at most half full.
pub type Store {
  entries: List<Entry> = [],
  blocks: List<Block> = [],
  slots: List<SetId> = [vacant],
}

const vacant: SetId = -1

pub fn Store.new() -> Store { Store {} }

// The ids run from 0 up to this.
pub inline fn Store.size(self) -> Size { @entries.size }

pub inline fn Store.bits(self, id: Int) -> Bits {
  entry = @entries[id]
  Bits { first: entry.first, blocks: @blocks[entry.at..][..entry.size] }
}

pub inline fn Store.count(self, id: Int) -> Int { @entries[id].count }

pub inline fn Store.lowest(self, id: Int) -> Int { @entries[id].lowest }

inline fn Store.slot_of(self, hash: u64) -> Int { Int(hash >> 32) & (@slots.size - 1) }

inline fn Store.find(self, bits: Bits, hash: u64) -> SetId? {
  var slot = @slot_of(hash)
  while @slots[slot] != vacant {
    id = @slots[slot]
    if @entries[id].hash == hash and @bits(id).equals(bits) { return id }
    slot = (slot + 1) & (@slots.size - 1)
  }

  none
}

// Returns the set's id, and stores it if it's new.
pub simd fn Store.add(edit self, bits: Bits) -> SetId { @add_hashed(bits, bits.hash()) }

// The same, for a store whose ids go on from those of an earlier one, which may have the set.
pub simd fn Store.add_after(edit self, earlier: Store, bits: Bits) -> SetId {
  hash = bits.hash()
  earlier.find(bits, hash) else SetId(earlier.size() + @add_hashed(bits, hash))
}

pub inline fn Store.bits_after(self, earlier: Store, id: SetId) -> Bits {
  if id < earlier.size() { earlier.bits(id) } else { @bits(id - earlier.size()) }
}

inline fn Store.add_hashed(edit self, bits: Bits, hash: u64) -> SetId {
  if @find(bits, hash) is some(id) { return id }

  id = SetId(@entries.size)
  @entries.push(Entry {
    at: @blocks.size,
    first: u32(bits.first),
    size: u32(bits.blocks.size),
    count: u32(bits.count_shared(bits)),
    lowest: u32(bits.first_shared(bits) else 0),
    hash,
  })

  @blocks.extend(bits.blocks)
  if @entries.size * 2 <= @slots.size { @place(id) } else { @grow() }
  id
}

fn Store.place(edit self, id: SetId) {
  var slot = @slot_of(@entries[id].hash)
  while @slots[slot] != vacant { slot = (slot + 1) & (@slots.size - 1) }
  @slots[slot] = id
}

fn Store.grow(edit self) {
  @slots = List.filled(@slots.size * 4, vacant)
  for id in 0..@entries.size { @place(SetId(id)) }
}

// Roughly how many bytes its sets take.
pub fn Store.bytes(self) -> Int { @blocks.size * 64 + @entries.size * 40 }
