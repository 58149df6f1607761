import bitset { BitSet }
import random { Rng }

// These are on each side of the edges of words and blocks.
const zone_numbers: [Size; 8] = [0, 1, 63, 64, 511, 512, 1024, 2000]

fn draw_set(edit rng: Rng) -> BitSet {
  BitSet.of(rng.sample(zone_numbers, 1 + rng.below(zone_numbers.size)))
}

const far_numbers: [Size; 8] = [0, 7, 512, 8191, 8192, 20_000, 20_480, 40_000]

// It's made of full stretches, of a few zones, and of patterns that repeat in every block or in
// none. So some are packed, and some aren't.
fn draw_long_set(edit rng: Rng) -> BitSet {
  var set = BitSet.of([far_numbers[rng.below(far_numbers.size)]])
  for _ in 0..rng.below(4) {
    (start, end) = (far_numbers[rng.below(8)], far_numbers[rng.below(8)])
    match rng.below(4) {
      0 => for zone in start..end by 256 { set.add(zone) }
      1 => for zone in start..end by 301 { set.add(zone) }
      else => if start < end { _ = set.add_range(start, end) }
    }
  }

  if set.count() > 1 and rng.chance(0.5) { set.remove(far_numbers[rng.below(8)]) }
  set
}

fn draft_of(set: BitSet) -> Draft {
  var draft = Draft.new()
  for zone in set.list().reversed() { draft.add(zone) }
  draft
}

fn Pool.add_set(edit self, set: BitSet) -> SetId {
  var draft = draft_of(set)
  draft.with_bits(bits => @add(bits))
}

fn add_set(edit store: Store, set: BitSet) -> SetId {
  var draft = draft_of(set)
  draft.with_bits(bits => store.add(bits))
}

fn plain(bits: Bits) -> BitSet {
  var set = BitSet.new()
  bits.each(zone => { set.add(zone) })
  set
}

fn walked(bits: Bits) -> List<Size> {
  var zones = List<Size>(), walk = bits.walk()
  while walk.next() is some(zone) { zones.push(zone) }
  zones
}

fn compare_with_plain(seed: u64, rounds: Size, draw: fn(edit Rng) -> BitSet) {
  var rng = random.new(seed), store = Store.new()
  for _ in 0..rounds * 2 / 5 { _ = add_set(edit store, draw(edit rng)) }

  var pool = Pool.over(store)
  for _ in 0..rounds {
    (a, b) = (draw(edit rng), draw(edit rng))
    first = pool.add_set(a)
    second = pool.add_set(b)
    expect (first == second) == (a == b)
    expect pool.count(first) == a.count() and pool.lowest(first) == a.first_from(0)
    expect (zone_numbers.list() + far_numbers.list()).all(
      zone => pool.bits(first).has(zone) == a.has(zone)
    )
    expect plain(pool.bits(first)) == a and walked(pool.bits(first)) == a.list()
    expect pool.shared(first, second) == a.count_shared(b)
    expect pool.contains(first, second) == a.has_all(b)

    var both = copy a, rest = copy a, either = copy a
    both.retain_all(b)
    rest.remove_all(b)
    either.add_all(b)
    expect pool.bits(first).first_shared(pool.bits(second)) == both.first_from(0)
    expect pool.union([first, second]) == pool.add_set(either)
    if not a.has_any(b) { continue }

    expect pool.inside(first, second) == pool.add_set(both)
    if b.has_all(a) { continue }
    expect pool.outside(first, second) == pool.add_set(rest)
  }
}

test "a pool's answers are a plain bit set's, and equal sets have one id" (seed: u64) {
  compare_with_plain(seed, 50, draw_set)
}

test "the same goes for sets that are long enough to be packed" (seed: u64) {
  set_time_limit(120s)
  compare_with_plain(seed, 5, draw_long_set)
}

test "a set of all zones but one takes the same room, however many there are" {
  sizes = [100_000, 1_000_000].map(count => {
    var store = Store.new(), draft = draft_of(BitSet.of([5000]))
    draft.complement(count)
    expect store.count(draft.with_bits(bits => store.add(bits))) == count - 1
    store.bytes()
  })

  expect sizes[0] == sizes[1]
}

test "halves and complements" (seed: u64) {
  var rng = random.new(seed)
  set = draw_set(edit rng)
  count = each(2001, 2048, 2049, 30_000)
  var draft = draft_of(set)
  draft.complement(count)
  expect draft.with_bits(plain) == set.complement(count)

  store = Store.new()
  var pool = Pool.over(store)
  (lower, upper) = pool.halves(draft.with_bits(bits => pool.add(bits)))
  zones = set.complement(count).list()
  expect plain(pool.bits(lower)).list() == zones[..zones.size / 2]
  expect plain(pool.bits(upper)).list() == zones[zones.size / 2..]
}

test "a set that's kept has the same zones under its new id" {
  var store = Store.new()
  given = add_set(edit store, BitSet.of([1, 2, 3]))
  var pool = Pool.over(store)
  _ = pool.shared(pool.add_set(BitSet.of([9])), given)

  var ids = [given, pool.add_set(BitSet.of([2, 3, 99]))]
  pool.keep_only(edit ids)
  expect ids == [0, 1] and plain(pool.bits(ids[1])).list() == [2, 3, 99]
  expect pool.shared(ids[1], given) == 2
}
