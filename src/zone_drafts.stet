// Puts sets of zones together. An `Encoder` takes whole blocks in order, and a `Draft` takes zones
// in any order.
import masks
import ./members { Members, none_shared, shared_below }
import ./zone_sets { Bits, Block, are_ends, block_zones, empty_block, is_empty }

// Takes a set's blocks in order, and gives it the one form that it's stored in, packed or not.
pub type Encoder {
  first: Size = 0,
  blocks: List<Block> = [],
  ends: List<u32> = [],
  unpacked: List<Block> = [],
}
  claim @ends.is_empty() or are_ends(@ends, @first, @blocks.size)

// It can be given more blocks.
pub spec fn Encoder.is_open(self) -> Bool { @ends.size == @blocks.size }

pub spec fn Encoder.members(self) -> Members {
  Members { first: @first, blocks: @blocks, ends: @ends }
}

pub fn Encoder.new() -> Encoder { Encoder {} }

// Begins a set at this block.
pub inline fn Encoder.start(edit self, first: Size) {
  claim @is_open() and @members() == Members { first, blocks: [] }

  @first = first
  @blocks.clear()
  @ends.clear()
}

// Repeats the block from the set's end up to this one.
pub inline fn Encoder.add(edit self, block: Block, end: Size) {
  spec earlier = (old self).members()
  proved require @is_open(), @members().end() < end
  claim @is_open() and @members().end() == end and every at: Int {
    every k in 0..8 {
      @members().word(at, k)
        == if earlier.end() <= at < end { block[k] } else { earlier.word(at, k) }
    }
  }

  if @blocks.is_empty() and is_empty(block) {
    @first = end
  } else if not @blocks.is_empty() and are_equal(@blocks[@blocks.size - 1], block) {
    @ends[@ends.size - 1] = u32(end)
  } else {
    @blocks.push(block)
    @ends.push(u32(end))
  }
}

inline fn are_equal(a: Block, b: Block) -> Bool {
  claim result == (a == b)

  var differences: u64 = 0
  for k in 0..8 { differences |= a[k] ^ b[k] }
  differences == 0
}

// A packed set's blocks have to be searched for, so it's only packed if that makes it this many
// times smaller.
const min_saving = 8

// Equal sets have equal `bits` after this.
pub inline fn Encoder.finish(edit self) {
  proved require @is_open()
  claim @members().is_same((old self).members())

  if @blocks.last() is some(last) and is_empty(last) {
    @blocks.truncate(@blocks.size - 1)
    @ends.truncate(@blocks.size)
  }

  end = @ends.last() else {
    @first = 0
    return
  }

  if end - @first < min_saving * @blocks.size { @unpack() }
}

// Each of the first `count` blocks stands for at least one.
proof fn ends_rise(ends: [u32], first: Int, count: Int) {
  require are_ends(ends, first, ends.size), 0 <= count <= ends.size
  decreases count
  claim every later in 0..count {
    ends[later] > first + later and every at in 0..later { ends[later] - ends[at] >= later - at }
  }

  if count > 0 { ends_rise(ends, first, count - 1) }
}

inline fn Encoder.unpack(edit self) {
  spec packed = (old self).members()
  proved require @is_open(), @ends.size > 0
  claim @members().is_same(packed)

  proof ends_rise(@ends, @first, @ends.size)
  if @ends[@ends.size - 1] - @first > @blocks.size {
    @unpacked.clear()
    for at, block in @blocks {
      invariant @unpacked.size == if at == 0 { 0 } else { @ends[at - 1] - @first }
      invariant every done, own in @unpacked {
        every k in 0..8 { own[k] == packed.word(@first + done, k) }
      }

      @unpacked.grow_to(@ends[at] - @first, block)
    }

    swap(edit @blocks, edit @unpacked)
  }

  @ends.clear()
}

pub inline fn Encoder.bits(self) -> Bits {
  claim result.members() == @members()

  Bits.new(@first, @blocks, @ends)
}

// A set that's being put together. Only the blocks from `start` up to `end` can have zones.
pub type Draft {
  blocks: List<Block> = [],
  start: Size = 0,
  end: Size = 0,
  encoder: Encoder = Encoder.new(),
}
  claim @start <= @end <= @blocks.size
  claim every at in 0..@blocks.size { @start <= at < @end or @blocks[at] == empty_block }

pub spec fn Draft.has(self, zone: Int) -> Bool { Members { first: 0, blocks: @blocks }.has(zone) }

pub fn Draft.new() -> Draft {
  claim every zone: Int { not result.has(zone) }

  Draft {}
}

inline fn Draft.reach(edit self, start: Size, end: Size) {
  proved require start <= end
  claim @start <= start and end <= @end
  claim every zone: Int { @has(zone) == (old self).has(zone) }

  if end > @blocks.size { @blocks.grow_to(end, empty_block) }
  @start = if @end == 0 { start } else { min(@start, start) }
  @end = max(@end, end)
}

pub inline fn Draft.add(edit self, zone: Size) {
  claim every other: Int { @has(other) == ((old self).has(other) or other == zone) }

  @reach(zone / block_zones, zone / block_zones + 1)
  @blocks[zone / block_zones][zone / 64 % 8] |= u64(1) << (zone % 64)
}

pub fn Draft.add_all(edit self, bits: Bits) {
  claim every zone: Int {
    @has(zone) == ((old self).has(zone) or bits.members().has(zone))
  }

  @reach(bits.first, bits.end())
  spec before = @blocks
  var start: Int = bits.first
  while start < bits.end() {
    invariant bits.first <= start <= bits.end()
      and has_added(@blocks, before, bits.members(), start)

    (block, end) = bits.block(start)
    for at in start..end {
      edit own = @blocks[at]
      for k in 0..8 { own[k] |= block[k] }
    }

    start = end
  }
}

// The set's blocks have been added up to number `end`.
spec fn has_added(blocks: [Block], before: [Block], set: Members, end: Int) -> Bool {
  blocks.size == before.size and every at in 0..blocks.size {
    every k in 0..8 {
      blocks[at][k] == if at < end { before[at][k] | set.word(at, k) } else { before[at][k] }
    }
  }
}

// The set's lowest zones, of which it has more than `count`.
pub fn Draft.of_lowest(bits: Bits, count: Size) -> Draft {
  spec set = bits.members()
  claim every zone: Int {
    if result.has(zone) { set.has(zone) }
  }

  claim if 0 < count < set.count() {
    any zone in 0..set.limit() { result.has(zone) }
  }

  claim if count < set.count() {
    any zone in 0..set.limit() { set.has(zone) and not result.has(zone) }
  }

  var draft = Draft.new(), left = count, block = empty_block
  for word in 8 * bits.first..8 * bits.end() {
    invariant count - left == shared_below(set, set, 64 * word)
    invariant word % 8 == 0 or every k in 0..8 { block[k] == set.word(word / 8, k) }

    if word % 8 == 0 { block = bits.block(word / 8).0 }
    var rest = block[word % 8]
    spec var from = 0
    while rest != 0 {
      invariant 0 <= from <= 64
      invariant every k in 0..64 { has_bit(rest, k) == (k >= from and set.has(64 * word + k)) }
      invariant every zone: Int {
        draft.has(zone) == (set.has(zone) and zone < 64 * word + from)
      }

      invariant count - left == shared_below(set, set, 64 * word + from)
      invariant left == count or any zone in 0..set.limit() { draft.has(zone) }

      next = 64 * word + masks.first_set_bit(rest)
      if left == 0 { return draft }

      proof none_shared(set, set, 64 * word + from, next)
      draft.add(next)
      spec from = next - 64 * word + 1
      (left, rest) = (left - 1, masks.clear_first_set_bit(rest))
    }
  }

  draft
}

// Swaps the zones that are in the set for the others of the first `count`.
pub fn Draft.complement(edit self, count: Size) {
  @reach(0, count.ceil_div(block_zones))
  for word in 0..count.ceil_div(64) {
    @blocks[word / 8][word % 8] ^= u64.max_value() >> max((word + 1) * 64 - count, 0)
  }
}

// Lends the set to `use`, in the form that it's stored in.
pub inline fn Draft.with_bits<R: Owned>(edit self, use: fn(Bits) -> R) -> R {
  @encode()
  use(@encoder.bits())
}

inline fn Draft.encode(edit self) {
  claim every zone: Int { @encoder.members().has(zone) == @has(zone) }

  @encoder.start(@start)
  for at in @start..@end {
    invariant @encoder.is_open() and @encoder.members().end() == at
    invariant every done: Int {
      every k in 0..8 {
        @encoder.members().word(done, k) == if @start <= done < at { @blocks[done][k] } else { 0 }
      }
    }

    @encoder.add(@blocks[at], at + 1)
  }

  @encoder.finish()
}

pub fn Draft.clear(edit self) {
  claim every zone: Int { not @has(zone) }

  @blocks[@start..@end].fill(empty_block)
  (@start, @end) = (0, 0)
}
