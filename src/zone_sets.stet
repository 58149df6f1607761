// The form of a set of numbered zones, and how to read one. `zone_drafts` makes them, and
// `zone_store` keeps them.
import masks
import ./members { Members, none_shared, repeats_shared, shared_below, shared_in_words }

// Sets are stored in whole blocks, so that their loops are a few vector instructions.
pub type Block = [u64; 8]

pub const block_zones = 512
pub const empty_block: Block = [0; 8]

pub inline fn is_empty(block: Block) -> Bool {
  claim result == (block == empty_block)

  nonzero_words(block) == 0
}

inline fn nonzero_words(block: Block) -> u64 {
  claim result < 256 and every k in 0..8 { has_bit(result, k) == (block[k] != 0) }

  var found: u32 = 0
  for k in 0..8 {
    found |= if block[k] != 0 { u32(1) << k } else { 0 }
  }

  found
}

// A set's bits, from block number `first` on. Neither the first block nor the last is empty.
//
// A set that's mostly repeats of a few blocks, such as all postal codes but one, is *packed*. Then
// each block stands for all those up to its item of `ends`. Any other set has no `ends`.
pub type Bits { pub readonly first: Size, pub readonly blocks: [Block], pub readonly ends: [u32] }
  claim @ends.is_empty() or are_ends(@ends, @first, @blocks.size)

pub spec fn are_ends(ends: [u32], first: Int, count: Int) -> Bool {
  ends.size == count and every later, end in ends {
    first < end and every at in 0..later { ends[at] < end }
  }
}

pub inline fn Bits.new(first: Size, blocks: [Block], ends: [u32]) -> Bits {
  proved require ends.is_empty() or are_ends(ends, first, blocks.size)
  claim result.members() == Members { first, blocks, ends }

  Bits { first, blocks, ends }
}

pub inline fn Bits.is_packed(self) -> Bool { not @ends.is_empty() }

pub inline fn Bits.end(self) -> Int {
  claim result == @members().end()

  if @ends.last() is some(end) { end } else { @first + @blocks.size }
}

pub spec fn Bits.members(self) -> Members {
  Members { first: @first, blocks: @blocks, ends: @ends }
}

// Returns the block with this number, and the number up to which it's known to be repeated.
pub inline fn Bits.block(self, number: Size) -> (Block, Int) {
  claim number < result.1 and @members().repeats(result.0, number, result.1)
  claim number >= @members().end() or result.1 <= @members().end()

  if number < @first { return (empty_block, @first) }
  if number >= @end() { return (empty_block, Int.max_value()) }
  if not @is_packed() { return (@blocks[number - @first], number + 1) }
  at = @ends.partition_point(end => end <= number)
  (@blocks[at], @ends[at])
}

pub inline fn Bits.has(self, zone: Size) -> Bool {
  claim result == @members().has(zone)

  (block, _) = @block(zone / block_zones)
  ((block[zone / 64 % 8] >> (zone % 64)) & 1) != 0
}

// Visits the zones in order.
pub inline fn Bits.each(self, visit: fn(Int)) {
  var at: Int = @first
  while at < @end() {
    (block, end) = @block(at)
    words = nonzero_words(block)
    each_bit(words, word => {
      start = at * block_zones + word * 64
      each_bit(block[word], bit => visit(start + bit))
    })

    at = if words == 0 { end } else { at + 1 }
  }
}

// Goes through a set's zones, for a loop whose proof has to know that it misses none. `rest` has
// what's left of the word before `next_word`.
pub type Walk { bits: Bits, next_word: Int, rest: u64 = 0 }
  claim 8 * @bits.first <= @next_word <= 8 * @bits.members().end()
  claim every k in 0..64 {
    if has_bit(@rest, k) { @bits.members().has(64 * (@next_word - 1) + k) }
  }

// The zone is still to come.
pub spec fn Walk.has(self, zone: Int) -> Bool {
  opaque
  @bits.members().has(zone)
    and (zone >= 64 * @next_word or has_bit(@rest, zone - 64 * (@next_word - 1)))
}

pub inline fn Bits.walk(self) -> Walk {
  claim every zone: Int { result.has(zone) == @members().has(zone) }

  Walk { bits: self, next_word: 8 * @first }
}

pub inline fn Walk.next(edit self) -> Int? {
  claim every zone: Int { @has(zone) == ((old self).has(zone) and result != zone) }
  claim if result is some(zone) {
    (old self).has(zone)
  } else {
    every zone: Int { not @has(zone) }
  }

  while @rest == 0 {
    if @next_word == 8 * @bits.end() { return none }
    (block, end) = @bits.block(@next_word / 8)
    if end > @next_word / 8 + 1 and is_empty(block) {
      @next_word = 8 * end
      continue
    }

    @rest = block[@next_word % 8]
    @next_word += 1
  }

  zone = 64 * (@next_word - 1) + masks.first_set_bit(@rest)
  @rest = masks.clear_first_set_bit(@rest)
  zone
}

pub inline fn each_bit(mask: u64, visit: fn(Int)) {
  var left = mask
  while left != 0 {
    visit(masks.first_set_bit(left))
    left = masks.clear_first_set_bit(left)
  }
}

// Returns the lowest zone that's in both sets.
pub inline fn Bits.first_shared(self, other: Bits) -> Int? {
  claim if result is some(zone) { @members().has(zone) and other.members().has(zone) }
  claim (result is none) == not @members().overlaps(other.members())

  var at: Int = max(@first, other.first)
  while at < min(@end(), other.end()) {
    invariant every zone in 0..512 * at { not (@members().has(zone) and other.members().has(zone)) }

    ((own, own_end), (others, others_end)) = (@block(at), other.block(at))
    var words: u32 = 0
    for k in 0..8 {
      words |= if (own[k] & others[k]) != 0 { u32(1) << k } else { 0 }
    }

    prove words < 256 and every k in 0..8 { has_bit(words, k) == ((own[k] & others[k]) != 0) }
    if words == 0 {
      at = min(own_end, others_end)
      continue
    }

    word = words.trailing_zeros()
    return at * block_zones + word * 64 + (own[word] & others[word]).trailing_zeros()
  }

  none
}

pub inline fn Bits.count_shared(self, other: Bits) -> Int {
  claim result == @members().shared(other.members())

  spec (a, b) = (@members(), other.members())
  if @is_packed() { return @count_repeats(other) }
  if other.is_packed() { return other.count_repeats(self) }

  var count = 0
  for at in max(@first, other.first)..min(@end(), other.end()) {
    invariant count == shared_below(a, b, 512 * at)

    (own, others) = (@blocks[at - @first], other.blocks[at - other.first])
    proof repeats_shared(a, b, own, others, at, at + 1)
    count += shared_in(own, others)
  }

  count
}

// The same, for a packed set.
simd fn Bits.count_repeats(self, other: Bits) -> Int {
  claim result == @members().shared(other.members())

  spec (a, b) = (@members(), other.members())
  end = min(@end(), other.end())
  var count = 0, at: Int = max(@first, other.first)
  proof none_shared(a, b, 0, 512 * at)
  while at < end {
    invariant max(@first, other.first) <= at and count == shared_below(a, b, 512 * at)

    (own, own_end) = @block(at)
    if is_empty(own) {
      proof none_shared(a, b, 512 * at, 512 * own_end)
      at = own_end
    } else if other.is_packed() {
      (others, others_end) = other.block(at)
      next = min(own_end, others_end)
      proof repeats_shared(a, b, own, others, at, next)
      (count, at) = (count + (next - at) * shared_in(own, others), next)
    } else {
      next = min(own_end, end)
      for k, others in other.blocks[at - other.first..next - other.first] {
        invariant count == shared_below(a, b, 512 * (at + k))

        proof repeats_shared(a, b, own, others, at + k, at + k + 1)
        count += shared_in(own, others)
      }

      at = next
    }
  }

  count
}

inline fn shared_in(a: Block, b: Block) -> Int {
  claim result == shared_in_words(a, b, 8)

  var count = 0
  for k in 0..8 { count += (a[k] & b[k]).count_ones() }

  count
}

pub inline fn Bits.equals(self, other: Bits) -> Bool {
  claim result == (@members() == other.members())

  if @first != other.first or @blocks.size != other.blocks.size or @ends != other.ends {
    return false
  }

  var differences: u64 = 0
  for at, block in @blocks {
    invariant (differences == 0) == every done in 0..at { @blocks[done] == other.blocks[done] }

    for k in 0..8 { differences |= block[k] ^ other.blocks[at][k] }
  }

  differences == 0
}
