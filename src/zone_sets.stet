// Sets of numbered zones. A large table repeats a few sets many times, so each is stored once and
// known by its id. Two sets of one store are equal exactly when their ids are.
import masks

pub type SetId = i32

// A set's bits, from word number `first` on. Neither the first word nor the last is zero.
pub data Bits { first: Size, words: [u64] }

pub inline fn Bits.end(self) -> Int { @first + @words.size }

// The words from number `start` up to `end`.
pub inline fn Bits.between(self, start: Int, end: Int) -> [u64] {
  @words[start - @first..end - @first]
}

pub fn Bits.has(self, zone: Size) -> Bool {
  @first <= zone / 64 < @end() and ((@words[zone / 64 - @first] >> (zone % 64)) & 1) != 0
}

pub fn Bits.highest(self) -> Int? { (@end() - 1) * 64 + (try @words.last()).bit_width() - 1 }

// Visits the zones in order.
pub inline fn Bits.each(self, visit: fn(Int)) {
  for at, word in @words { each_bit(word, bit => visit((@first + at) * 64 + bit)) }
}

pub inline fn each_bit(mask: u64, visit: fn(Int)) {
  var left = mask
  while left != 0 {
    visit(masks.first_set_bit(left))
    left = masks.clear_first_set_bit(left)
  }
}

// Returns the lowest zone that's in both sets.
pub inline fn Bits.first_shared(self, other: Bits) -> Int? {
  for at in max(@first, other.first)..min(@end(), other.end()) {
    both = @words[at - @first] & other.words[at - other.first]
    if both != 0 { return at * 64 + both.trailing_zeros() }
  }

  none
}

pub simd fn Bits.count_shared(self, other: Bits) -> Int {
  (start, end) = (max(@first, other.first), min(@end(), other.end()))
  if start >= end { return 0 }
  (own, others) = (@between(start, end), other.between(start, end))
  var count = 0
  for at in 0..own.size { count += (own[at] & others[at]).count_ones() }
  count
}

inline fn Bits.hash(self) -> u64 {
  var sum = u64(@first)
  for word in @words {
    sum = sum.rotate_left(23) +% ((word *% golden) ^ word.mul_high(golden))
  }

  sum *% golden
}

// 2^64 over the golden ratio. The high bits of a product with it are well mixed.
pub const golden: u64 = 0x9e37_79b9_7f4a_7c15

// A set that's being put together. Only the words from `start` up to `end` can be other than zero.
pub type Draft { words: List<u64> = [], start: Size = 0, end: Size = 0 }

pub fn Draft.new() -> Draft { Draft {} }

inline fn Draft.reach(edit self, start: Size, end: Size) {
  if end > @words.size { @words.grow_to(end, 0) }
  @start = if @end == 0 { start } else { min(@start, start) }
  @end = max(@end, end)
}

pub inline fn Draft.add(edit self, zone: Size) {
  @reach(zone / 64, zone / 64 + 1)
  @words[zone / 64] |= u64(1) << (zone % 64)
}

pub fn Draft.add_all(edit self, bits: Bits) {
  @reach(bits.first, bits.end())
  for at, word in bits.words { @words[bits.first + at] |= word }
}

// Swaps the zones that are in the set for the others of the first `count`.
pub fn Draft.complement(edit self, count: Size) {
  @reach(0, count.ceil_div(64))
  for edit word in @words[..count / 64] { word = ~word }
  if count % 64 != 0 { @words[count / 64] ^= (u64(1) << (count % 64)) - 1 }
}

pub fn Draft.bits(self) -> Bits { trimmed(@start, @words[@start..@end]) }

pub fn Draft.clear(edit self) {
  @words[@start..@end].fill(0)
  (@start, @end) = (0, 0)
}

// The set that has these words, from number `first` on.
pub inline fn trimmed(first: Size, words: [u64]) -> Bits {
  var start: Size = 0, end = words.size
  while end > 0 and words[end - 1] == 0 { end -= 1 }
  while start < end and words[start] == 0 { start += 1 }
  Bits { first: if end == 0 { 0 } else { first + start }, words: words[start..end] }
}

// Where a set's words are in its store, and what's often asked about it.
type Entry { at: Size, first: u32, size: u32, count: u32, lowest: u32, hash: u64 }

// `slots` is a hash table of ids, at most half full.
pub type Store { entries: List<Entry> = [], words: List<u64> = [], slots: List<SetId> = [vacant] }

const vacant: SetId = -1

pub fn Store.new() -> Store { Store {} }

// The ids run from 0 up to this.
pub inline fn Store.size(self) -> Size { @entries.size }

pub inline fn Store.bits(self, id: Int) -> Bits {
  entry = @entries[id]
  Bits { first: entry.first, words: @words[entry.at..][..entry.size] }
}

pub inline fn Store.count(self, id: Int) -> Int { @entries[id].count }

pub inline fn Store.lowest(self, id: Int) -> Int { @entries[id].lowest }

inline fn Store.slot_of(self, hash: u64) -> Int { Int(hash >> 32) & (@slots.size - 1) }

inline fn Store.find(self, bits: Bits, hash: u64) -> SetId? {
  var slot = @slot_of(hash)
  while @slots[slot] != vacant {
    id = @slots[slot]
    if @entries[id].hash == hash and @bits(id) == bits { return id }
    slot = (slot + 1) & (@slots.size - 1)
  }

  none
}

// Returns the set's id, and stores it if it's new.
pub simd fn Store.add(edit self, bits: Bits) -> SetId { @add_hashed(bits, bits.hash()) }

// The same, for a store whose ids go on from those of an earlier one, which may have the set.
pub simd fn Store.add_after(edit self, earlier: Store, bits: Bits) -> SetId {
  hash = bits.hash()
  earlier.find(bits, hash) else SetId(earlier.size() + @add_hashed(bits, hash))
}

pub inline fn Store.bits_after(self, earlier: Store, id: SetId) -> Bits {
  if id < earlier.size() { earlier.bits(id) } else { @bits(id - earlier.size()) }
}

inline fn Store.add_hashed(edit self, bits: Bits, hash: u64) -> SetId {
  if @find(bits, hash) is some(id) { return id }

  id = SetId(@entries.size)
  @entries.push(Entry {
    at: @words.size,
    first: u32(bits.first),
    size: u32(bits.words.size),
    count: u32(bits.words.sum(word => word.count_ones())),
    lowest: u32(bits.first_shared(bits) else 0),
    hash,
  })

  @words.extend(bits.words)
  if @entries.size * 2 <= @slots.size { @place(id) } else { @grow() }
  id
}

fn Store.place(edit self, id: SetId) {
  var slot = @slot_of(@entries[id].hash)
  while @slots[slot] != vacant { slot = (slot + 1) & (@slots.size - 1) }
  @slots[slot] = id
}

fn Store.grow(edit self) {
  @slots = List.filled(@slots.size * 4, vacant)
  for id in 0..@entries.size { @place(SetId(id)) }
}

// Roughly how many bytes its sets take.
pub fn Store.bytes(self) -> Int { @words.size * 8 + @entries.size * 40 }
