// Remembers a number for each of the texts that it has seen lately. A table's column repeats a few
// cells many times, and this lets each be parsed once.
import ./hashing { golden, mix }

// This many bytes can be read from the start of any text, even if it's shorter.
pub const padding = 16

// `head` and `tail` are a text's first 16 bytes. If it's longer, all of it is in `texts` at
// `start`.
type Slot { head: u64, tail: u64, size: Int, start: u32, value: i32 }

const vacant = Slot { head: 0, tail: 0, size: -1, start: 0, value: 0 }

// If it would grow past either of these, it starts again.
const max_slots = 1 << 14
const max_text_bytes = 1 << 18

// A hash table that's at most a quarter full, so that the first slot is nearly always the right
// one.
pub type Memo { slots: List<Slot>, used: Size = 0, texts: List<u8> = [] }

pub fn Memo.new() -> Memo { Memo { slots: List.filled(16, vacant) } }

// Masks that keep the first n bytes of a head and a tail.
const first_bytes: List<(u64, u64)> = List.filled_by(17, n => (low_bytes(n), low_bytes(n - 8)))

fn low_bytes(n: Int) -> u64 {
  if n <= 0 { 0 } else if n >= 8 { u64.max_value() } else { (u64(1) << (8 * n)) - 1 }
}

inline fn key_of(source: [u8], start: Size, size: Size) -> Slot {
  (head_mask, tail_mask) = first_bytes[min(size, 16)]
  first = source[start..][..padding]
  Slot {
    ..vacant,
    head: first.load_le64(0) & head_mask,
    tail: first.load_le64(8) & tail_mask,
    size,
  }
}

fn hash_of_long(text: [u8]) -> u64 {
  var sum = mix(text.load_le64(text.size - 16), text.load_le64(text.size - 8))
  for at in 0..text.size - 16 by 16 {
    sum = sum.rotate_left(23) +% mix(text.load_le64(at), text.load_le64(at + 8))
  }

  sum
}

// Returns the slot that has the key, or the vacant one where it belongs. `long` is its text, if
// that's more than 16 bytes.
inline fn Memo.find(self, key: Slot, long: [u8]) -> Int {
  hash = if key.size <= 16 { mix(key.head, key.tail) } else { hash_of_long(long) }
  var at = Int((hash *% golden) >> 40) & (@slots.size - 1)
  loop {
    slot = @slots[at]
    if (slot.head == key.head) & (slot.tail == key.tail) & (slot.size == key.size) {
      if key.size <= 16 or @long_text(slot) == long { return at }
    } else if slot.size < 0 {
      return at
    }

    at = (at + 1) & (@slots.size - 1)
  }
}

inline fn Memo.long_text(self, slot: Slot) -> [u8] {
  if slot.size <= 16 { [] } else { @texts[slot.start..][..slot.size] }
}

// Looks up `source[start..end]`.
pub inline fn Memo.get(self, source: [u8], start: Size, end: Size) -> i32? {
  slot = @slots[@find(key_of(source, start, end - start), source[start..end])]
  if slot.size < 0 { none } else { slot.value }
}

// Adds a text that it doesn't have.
pub fn Memo.put(edit self, source: [u8], start: Size, end: Size, value: i32) {
  if @used * 4 >= max_slots or @texts.size > max_text_bytes { self = Memo.new() }
  if @used * 4 >= @slots.size { @grow() }

  slot = Slot { ..key_of(source, start, end - start), start: u32(@texts.size), value }
  at = @find(slot, source[start..end])
  @slots[at] = slot
  @used += 1
  if slot.size > 16 { @texts.extend(source[start..end]) }
}

fn Memo.grow(edit self) {
  for slot in replace(edit @slots, List.filled(@slots.size * 4, vacant)) {
    if slot.size < 0 { continue }
    at = @find(slot, @long_text(slot))
    @slots[at] = slot
  }
}
