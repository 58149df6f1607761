// What a counting sort does, for proofs. It deals each item to the bucket that its key names, and
// the buckets lie one after another.

// Where a key's bucket starts.
pub spec fn keys_below(keys: [Int], key: Int) -> Int { keys.count(other => other < key) }

pub spec fn keys_at(keys: [Int], key: Int) -> Int { keys.count(other => other == key) }

pub proof fn buckets_adjoin(keys: [Int]) {
  claim every key: Int {
    keys_below(keys, key + 1) == keys_below(keys, key) + keys_at(keys, key)
  }

  claim every later: Int {
    every key: Int {
      key > later or keys_below(keys, key) <= keys_below(keys, later)
    }
  }
}

// Those of the first `count` items that have this key, in order.
pub spec fn bucket<T: Exact>(items: [T], keys: [Int], key: Int, count: Int) -> [T] {
  decreases count
  claim if 0 <= count <= min(items.size, keys.size) {
    result.size == keys_at(keys[..count], key)
      and (every item in result {
        any at in 0..count { keys[at] == key and identical(items[at], item) }
      })
      and every at in 0..count {
        keys[at] != key or any item in result { identical(items[at], item) }
      }
  }

  if not 0 < count <= min(items.size, keys.size) { return [] }
  earlier = bucket(items, keys, key, count - 1)
  if keys[count - 1] == key { earlier + [items[count - 1]] } else { earlier }
}

// The first `count` items have been dealt, and `ends` has where each bucket has got to. An item
// whose key is past the last bucket is left out.
pub spec fn are_dealt<T: Exact>(
  dealt: [T],
  ends: [u32],
  items: [T],
  keys: [Int],
  count: Int,
) -> Bool {
  0 <= count <= items.size == keys.size and every key, end in ends {
    own = bucket(items, keys, key, count)
    end == keys_below(keys, key) + own.size and every at, item in own {
      keys_below(keys, key) + at < dealt.size and identical(dealt[keys_below(keys, key) + at], item)
    }
  }
}

pub proof fn deal_one<T: Exact>(dealt: [T], ends: [u32], items: [T], keys: [Int], count: Int) {
  require are_dealt(dealt, ends, items, keys, count), count < items.size
  claim if 0 <= keys[count] < ends.size and ends[keys[count]] < min(dealt.size, u32.max_value()) {
    are_dealt(
      dealt.with_item_at(ends[keys[count]], items[count]),
      ends.with_item_at(keys[count], ends[keys[count]] + 1),
      items,
      keys,
      count + 1,
    )
  }

  buckets_adjoin(keys)
  prove every key: Int { keys_at(keys[..count + 1], key) <= keys_at(keys, key) }
  prove every key in 0..ends.size {
    ends[key] + Int(key == keys[count]) <= keys_below(keys, key + 1)
  }
}

// Each key's bucket is full, and where it belongs.
pub spec fn has_buckets<T: Exact>(dealt: [T], items: [T], keys: [Int], key_count: Int) -> Bool {
  items.size == keys.size and every key in 0..key_count {
    keys_below(keys, key) <= keys_below(keys, key + 1) <= dealt.size
      and identical(
        dealt[keys_below(keys, key)..keys_below(keys, key + 1)],
        bucket(items, keys, key, items.size),
      )
  }
}

pub proof fn all_dealt<T: Exact>(dealt: [T], ends: [u32], items: [T], keys: [Int]) {
  require are_dealt(dealt, ends, items, keys, items.size), keys_below(keys, ends.size) <= dealt.size
  claim has_buckets(dealt, items, keys, ends.size)
  claim every key, end in ends { end == keys_below(keys, key + 1) }

  buckets_adjoin(keys)
  prove keys[..items.size] == keys
}

// How many of the first `count` items are this one, and have a key below this.
spec fn copies_below<T: Exact>(items: [T], keys: [Int], item: T, key: Int, count: Int) -> Int {
  decreases count

  if not 0 < count <= min(items.size, keys.size) { return 0 }
  copies_below(items, keys, item, key, count - 1)
    + Int(keys[count - 1] < key and identical(items[count - 1], item))
}

proof fn copies_add_up<T: Exact>(items: [T], keys: [Int], item: T, key: Int, count: Int) {
  require 0 <= count <= items.size == keys.size
  decreases count
  claim copies_below(items, keys, item, key + 1, count)
    == copies_below(items, keys, item, key, count) + bucket(items, keys, key, count).count_of(item)
  claim if (every other in keys { other >= key }) {
    copies_below(items, keys, item, key, count) == 0
  }

  claim if (every other in keys { other < key }) {
    copies_below(items, keys, item, key, count) == items[..count].count_of(item)
  }

  if count > 0 { copies_add_up(items, keys, item, key, count - 1) }
}

proof fn copies_are_dealt<T: Exact>(dealt: [T], items: [T], keys: [Int], item: T, key: Int) {
  require has_buckets(dealt, items, keys, key), key >= 0, every other in keys { other >= 0 }
  decreases key
  claim keys_below(keys, key) <= dealt.size
    and dealt[..keys_below(keys, key)].count_of(item)
      == copies_below(items, keys, item, key, items.size)

  copies_add_up(items, keys, item, max(key - 1, 0), items.size)
  if key > 0 { copies_are_dealt(dealt, items, keys, item, key - 1) }
}

pub proof fn none_is_lost<T: Exact>(dealt: [T], items: [T], keys: [Int], key_count: Int) {
  require has_buckets(dealt, items, keys, key_count), key_count >= 0
  require every key in keys { 0 <= key < key_count }
  claim keys_below(keys, key_count) == items.size <= dealt.size
    and is_permutation(dealt[..items.size], items)

  prove keys_below(keys, key_count) == items.size <= dealt.size
  prove every item in dealt[..items.size] + items {
    dealt[..items.size].count_of(item) == items.count_of(item)
  } by {
    copies_are_dealt(dealt, items, keys, item, key_count)
    copies_add_up(items, keys, item, key_count, items.size)
  }
}

// If each item goes to a place of its own, none is lost.
pub proof fn scattered<T: Exact>(moved: [T], items: [T], places: [Int]) {
  require moved.size == items.size == places.size
  require every at, place in places {
    0 <= place < moved.size and identical(moved[place], items[at])
  }

  require every later in 0..places.size {
    every at in 0..later { places[at] != places[later] }
  }

  decreases items.size
  claim is_permutation(moved, items)

  if items.size > 0 {
    last = items.size - 1
    gap = places[last]
    scattered(
      moved[..gap] + moved[gap + 1..],
      items[..last],
      places[..last].map(place => place - Int(place > gap)),
    )
  }
}
