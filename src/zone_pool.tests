import bitset { BitSet }
import random { Rng }

// These are on each side of the edges of words and blocks.
const zone_numbers: [Size; 8] = [0, 1, 63, 64, 511, 512, 1024, 2000]

fn draw_set(edit rng: Rng) -> BitSet {
  BitSet.of(rng.sample(zone_numbers, 1 + rng.below(zone_numbers.size)))
}

fn draft_of(set: BitSet) -> Draft {
  var draft = Draft.new()
  for zone in set.list().reversed() { draft.add(zone) }
  draft
}

fn plain(bits: Bits) -> BitSet {
  var set = BitSet.new()
  bits.each(zone => { set.add(zone) })
  set
}

test "a pool's answers are a plain bit set's, and equal sets have one id" (seed: u64) {
  var rng = random.new(seed), store = Store.new()
  for _ in 0..20 { _ = store.add(draft_of(draw_set(edit rng)).bits()) }

  var pool = Pool.over(store)
  for _ in 0..50 {
    (a, b) = (draw_set(edit rng), draw_set(edit rng))
    first = pool.add(draft_of(a).bits())
    second = pool.add(draft_of(b).bits())
    expect (first == second) == (a == b)
    expect pool.count(first) == a.count() and pool.lowest(first) == a.first_from(0)
    expect zone_numbers.all(zone => pool.bits(first).has(zone) == a.has(zone))
    expect pool.shared(first, second) == a.count_shared(b)
    expect pool.contains(first, second) == a.has_all(b)

    var both = copy a, rest = copy a, either = copy a
    both.retain_all(b)
    rest.remove_all(b)
    either.add_all(b)
    expect pool.bits(first).first_shared(pool.bits(second)) == both.first_from(0)
    expect pool.union([first, second]) == pool.add(draft_of(either).bits())
    if not a.has_any(b) { continue }

    expect pool.inside(first, second) == pool.add(draft_of(both).bits())
    if b.has_all(a) { continue }
    expect pool.outside(first, second) == pool.add(draft_of(rest).bits())
  }
}

test "halves and complements" (seed: u64) {
  var rng = random.new(seed)
  set = draw_set(edit rng)
  count = each(2001, 2048, 2049)
  var draft = draft_of(set)
  draft.complement(count)
  expect plain(draft.bits()) == set.complement(count)

  store = Store.new()
  var pool = Pool.over(store)
  (lower, upper) = pool.halves(pool.add(draft.bits()))
  zones = set.complement(count).list()
  expect plain(pool.bits(lower)).list() == zones[..zones.size / 2]
  expect plain(pool.bits(upper)).list() == zones[zones.size / 2..]
}

test "a set that's kept has the same zones under its new id" {
  var store = Store.new()
  given = store.add(draft_of(BitSet.of([1, 2, 3])).bits())
  var pool = Pool.over(store)
  _ = pool.shared(pool.add(draft_of(BitSet.of([9])).bits()), given)

  var ids = [given, pool.add(draft_of(BitSet.of([2, 3, 99])).bits())]
  pool.keep_only(edit ids)
  expect ids == [0, 1] and plain(pool.bits(ids[1])).list() == [2, 3, 99]
  expect pool.shared(ids[1], given) == 2
}
