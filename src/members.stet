// What a stored set of zones means, for proofs. None of this is compiled.

// Zone 512 * b + 64 * w + k is bit k of word w of block b. The blocks start at number `first`. If
// there are `ends`, each block is repeated up to its own.
pub spec data Members { first: Int, blocks: List<[u64; 8]>, ends: List<u32> = [] }

pub spec fn Members.end(self) -> Int {
  if @ends.size == 0 { @first + @blocks.size } else { @ends[@ends.size - 1] }
}

pub spec fn Members.word(self, block: Int, word: Int) -> u64 {
  at = if @ends.size == 0 { block - @first } else { @ends.find_where(end => end > block) else -1 }
  if @first <= block < @end() and 0 <= at < @blocks.size and 0 <= word < 8 {
    @blocks[at][word]
  } else {
    0
  }
}

// The blocks from number `start` up to `end` are all this one.
pub spec fn Members.repeats(self, block: [u64; 8], start: Int, end: Int) -> Bool {
  every at in start..end {
    every word in 0..8 { @word(at, word) == block[word] }
  }
}

pub spec fn Members.has(self, zone: Int) -> Bool {
  opaque

  claim if result { 0 <= zone and 512 * @first <= zone < @limit() }

  zone >= 0 and has_bit(@word(zone / 512, zone / 64 % 8), zone % 64)
}

// Every member is below this.
pub spec fn Members.limit(self) -> Int { 512 * @end() }

pub spec fn Members.is_empty(self) -> Bool {
  every zone: Int { not @has(zone) }
}

pub spec fn Members.overlaps(self, other: Members) -> Bool {
  any zone: Int { @has(zone) and other.has(zone) }
}

pub spec fn Members.contains(self, other: Members) -> Bool {
  every zone: Int {
    if other.has(zone) { @has(zone) }
  }
}

// These are just the zones of `set` that are in `other`, or just those that aren't.
pub spec fn Members.is_part(self, set: Members, other: Members, is_inside: Bool) -> Bool {
  every zone: Int {
    @has(zone) == (set.has(zone) and other.has(zone) == is_inside)
  }
}

pub spec fn Members.is_same(self, other: Members) -> Bool {
  every zone: Int { @has(zone) == other.has(zone) }
}

pub spec fn shared_below(a: Members, b: Members, limit: Int) -> Int {
  decreases limit
  claim result >= 0

  if limit <= 0 {
    0
  } else {
    shared_below(a, b, limit - 1) + Int(a.has(limit - 1) and b.has(limit - 1))
  }
}

// How many zones are in both.
pub spec fn Members.shared(self, other: Members) -> Int {
  opaque

  claim result >= 0

  shared_below(self, other, @limit())
}

pub spec fn Members.count(self) -> Int { @shared(self) }

// The code only counts zones. This is what the counts say about the sets.
pub proof fn counts_decide(a: Members, b: Members) {
  require a.limit() <= Int.max_value()
  claim a.shared(b) == b.shared(a)
  claim a.shared(b) <= a.count()
  claim (a.shared(b) > 0) == a.overlaps(b)
  claim (a.shared(b) == a.count()) == b.contains(a)
}

pub proof fn none_shared(a: Members, b: Members, start: Int, end: Int) {
  require start <= end, every zone in start..end { not (a.has(zone) and b.has(zone)) }
  decreases end - start
  claim shared_below(a, b, end) == shared_below(a, b, start)

  if start < end { none_shared(a, b, start, end - 1) }
}

pub proof fn word_has(set: Members, block: Int, word: Int, bit: Int) {
  require 0 <= block, 0 <= word < 8, 0 <= bit < 64
  claim set.has(512 * block + 64 * word + bit) == has_bit(set.word(block, word), bit)
}

proof fn word_shared(a: Members, b: Members, block: Int, word: Int) {
  require 0 <= block, 0 <= word < 8
  claim shared_below(a, b, 512 * block + 64 * word + 64)
    == shared_below(a, b, 512 * block + 64 * word)
      + (a.word(block, word) & b.word(block, word)).count_ones()

  bits_shared(a, b, block, word, 64)
}

// How many zones the first `words` words of two blocks share.
pub spec fn shared_in_words(a: [u64; 8], b: [u64; 8], words: Int) -> Int {
  decreases words

  if not 0 < words <= 8 { return 0 }
  shared_in_words(a, b, words - 1) + (a[words - 1] & b[words - 1]).count_ones()
}

// Each repeat of two blocks shares as many zones.
pub proof fn repeats_shared(
  a: Members,
  b: Members,
  own: [u64; 8],
  others: [u64; 8],
  start: Int,
  end: Int,
) {
  require 0 <= start <= end, a.repeats(own, start, end), b.repeats(others, start, end)
  decreases end - start
  claim shared_below(a, b, 512 * end)
    == shared_below(a, b, 512 * start) + (end - start) * shared_in_words(own, others, 8)

  if start < end {
    repeats_shared(a, b, own, others, start, end - 1)
    words_shared(a, b, own, others, end - 1, 8)
  }
}

proof fn words_shared(
  a: Members,
  b: Members,
  own: [u64; 8],
  others: [u64; 8],
  block: Int,
  words: Int,
) {
  require 0 <= block, 0 <= words <= 8
  require every k in 0..8 { a.word(block, k) == own[k] and b.word(block, k) == others[k] }
  decreases words
  claim shared_below(a, b, 512 * block + 64 * words)
    == shared_below(a, b, 512 * block) + shared_in_words(own, others, words)

  if words > 0 {
    words_shared(a, b, own, others, block, words - 1)
    word_shared(a, b, block, words - 1)
  }
}

proof fn bits_shared(a: Members, b: Members, block: Int, word: Int, count: Int) {
  require 0 <= block, 0 <= word < 8, 0 <= count <= 64
  decreases count
  claim shared_below(a, b, 512 * block + 64 * word + count)
    == shared_below(a, b, 512 * block + 64 * word)
      + ones_below(a.word(block, word) & b.word(block, word), count)

  if count > 0 {
    bits_shared(a, b, block, word, count - 1)
    word_has(a, block, word, count - 1)
    word_has(b, block, word, count - 1)
    one_more_bit(a.word(block, word) & b.word(block, word), count - 1)
  }
}

spec fn ones_below(word: u64, count: Int) -> Int {
  if count <= 0 {
    0
  } else if count >= 64 {
    word.count_ones()
  } else {
    (word & ((u64(1) <<% count) -% 1)).count_ones()
  }
}

proof fn one_more_bit(word: u64, bit: Int) {
  require 0 <= bit < 64
  claim ones_below(word, bit + 1) == ones_below(word, bit) + Int(has_bit(word, bit))
}

spec fn total_shared(set: Members, others: [Members], count: Int, limit: Int) -> Int {
  decreases count

  if not 0 < count <= others.size { return 0 }
  total_shared(set, others, count - 1, limit) + shared_below(set, others[count - 1], limit)
}

// What the first `count` of the others share with the set, added up.
pub spec fn Members.shared_with_all(self, others: [Members], count: Int) -> Int {
  total_shared(self, others, count, @limit())
}

// Sets that have too few of its zones between them leave one out.
pub proof fn too_few_leave_one(set: Members, others: [Members]) {
  require set.limit() <= Int.max_value(), set.shared_with_all(others, others.size) < set.count()
  claim any zone: Int {
    set.has(zone) and every other in others { not other.has(zone) }
  }

  leave_one_below(set, others, set.limit())
}

proof fn leave_one_below(set: Members, others: [Members], limit: Int) {
  decreases limit
  claim shared_below(set, set, limit) <= total_shared(set, others, others.size, limit)
    or any zone in 0..limit {
      set.has(zone) and every other in others { not other.has(zone) }
    }

  if limit > 0 { leave_one_below(set, others, limit - 1) }
  total_grows(set, others, others.size, limit)
}

proof fn total_grows(set: Members, others: [Members], count: Int, limit: Int) {
  require 0 <= count <= others.size
  decreases count
  claim total_shared(set, others, count, limit) >= 0
  claim total_shared(set, others, count, limit)
    >= total_shared(set, others, count, limit - 1)
      + Int(set.has(limit - 1) and any at in 0..count { others[at].has(limit - 1) })

  if count > 0 { total_grows(set, others, count - 1, limit) }
}
