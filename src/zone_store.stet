// Keeps sets of zones. A large table repeats a few sets many times, so each is stored once and
// known by its id. Two sets of one store are equal exactly when their ids are.
import ./hashing { golden, mix }
import ./members { Members }
import ./zone_sets { Bits, Block, are_ends }

pub type SetId = i32

// Where a set's blocks and any ends are in its store, and what's often asked about it.
type Entry { at: Size, ends_at: u32?, first: u32, size: u32, count: u32, lowest: u32, hash: u64 }

// `slots` is a hash table of ids, at most half full.
pub type Store {
  entries: List<Entry> = [],
  blocks: List<Block> = [],
  ends: List<u32> = [],
  slots: List<SetId> = [vacant],
  pub readonly sets: ProofOnly<List<Members>> = proof_only([]),  // By id.
}
  claim @sets.size == @entries.size
  claim every id in 0..@sets.size { @sets[id].limit() <= Int.max_value() }
  claim every id in 0..@entries.size { describes(@entries[id], @blocks, @ends, @sets[id]) }

spec fn describes(entry: Entry, blocks: [Block], ends: [u32], set: Members) -> Bool {
  entry.at + entry.size <= blocks.size
    and set.first == entry.first
    and set.blocks == blocks[entry.at..entry.at + entry.size]
    and match entry.ends_at {
      some(at) => at + entry.size <= ends.size
        and set.ends == ends[at..at + entry.size]
        and are_ends(set.ends, set.first, entry.size)
      none => set.ends.is_empty()
    }
    and entry.count == set.count()
    and (entry.count == 0 or set.has(entry.lowest))
}

const vacant: SetId = -1

pub fn Store.new() -> Store {
  claim result.sets.size == 0

  Store {}
}

// The ids run from 0 up to this.
pub inline fn Store.size(self) -> Size {
  claim result == @sets.size

  @entries.size
}

pub inline fn Store.bits(self, id: Int) -> Bits {
  claim 0 <= id < @sets.size and result.members() == @sets[id]

  entry = @entries[id]
  ends = if entry.ends_at is some(at) { @ends[at..][..entry.size] } else { @ends[..0] }
  Bits.new(entry.first, @blocks[entry.at..][..entry.size], ends)
}

pub inline fn Store.count(self, id: Int) -> Int {
  claim 0 <= id < @sets.size and result == @sets[id].count()

  @entries[id].count
}

pub inline fn Store.lowest(self, id: Int) -> Int {
  claim 0 <= id < @sets.size and (@sets[id].count() == 0 or @sets[id].has(result))

  @entries[id].lowest
}

inline fn hash_of(bits: Bits) -> u64 {
  var hash = u64(bits.first)
  for block in bits.blocks {
    hash = mix(hash +% mix(block[0], block[1]), mix(block[2], block[3]))
      +% mix(mix(block[4], block[5]), mix(block[7], block[6]) +% 1)
  }

  for end in bits.ends { hash = mix(hash, end) }
  hash *% golden
}

inline fn Store.slot_of(self, hash: u64) -> Int { Int(hash >> 32) & (@slots.size - 1) }

inline fn Store.find(self, bits: Bits, hash: u64) -> SetId? {
  claim if result is some(id) { 0 <= id < @sets.size and @sets[id] == bits.members() }

  var slot = @slot_of(hash)
  while @slots[slot] != vacant {
    id = @slots[slot]
    if @entries[id].hash == hash and @bits(id).equals(bits) { return id }
    slot = (slot + 1) & (@slots.size - 1)
  }

  none
}

// Returns the set's id, and stores it if it's new.
pub simd fn Store.add(edit self, bits: Bits) -> SetId {
  claim (old @sets).is_prefix_of(@sets) and @sets.get(result) == bits.members()

  @add_hashed(bits, hash_of(bits))
}

// The same, for a store whose ids go on from those of an earlier one, which may have the set.
pub simd fn Store.add_after(edit self, earlier: Store, bits: Bits) -> SetId {
  claim (old @sets).is_prefix_of(@sets) and (earlier.sets + @sets).get(result) == bits.members()

  hash = hash_of(bits)
  earlier.find(bits, hash) else SetId(earlier.size() + @add_hashed(bits, hash))
}

pub inline fn Store.bits_after(self, earlier: Store, id: SetId) -> Bits {
  claim (earlier.sets + @sets).get(id) == result.members()

  if id < earlier.size() { earlier.bits(id) } else { @bits(id - earlier.size()) }
}

inline fn Store.add_hashed(edit self, bits: Bits, hash: u64) -> SetId {
  claim (old @sets).is_prefix_of(@sets) and @sets.get(result) == bits.members()

  if @find(bits, hash) is some(id) { return id }

  id = SetId(@entries.size)
  @entries.push(Entry {
    at: @blocks.size,
    ends_at: if bits.is_packed() { u32(@ends.size) } else { none },
    first: u32(bits.first),
    size: u32(bits.blocks.size),
    count: u32(bits.count_shared(bits)),
    lowest: u32(bits.first_shared(bits) else 0),
    hash,
  })

  @blocks.extend(bits.blocks)
  @ends.extend(bits.ends)
  @sets = proof_only(@sets + [bits.members()])
  if @entries.size * 2 <= @slots.size { @place(id) } else { @grow() }
  id
}

fn Store.place(edit self, id: SetId) {
  var slot = @slot_of(@entries[id].hash)
  while @slots[slot] != vacant { slot = (slot + 1) & (@slots.size - 1) }
  @slots[slot] = id
}

fn Store.grow(edit self) {
  @slots = List.filled(@slots.size * 4, vacant)
  for id in 0..@entries.size { @place(SetId(id)) }
}

// Roughly how many bytes its sets take.
pub fn Store.bytes(self) -> Int { @blocks.size * 64 + @ends.size * 4 + @entries.size * 40 }
