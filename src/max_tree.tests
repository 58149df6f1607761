import random

test "a tree's answers are a plain list's" (seed: u64) {
  var rng = random.new(seed), tree = MaxTree.new()
  count = 1 + rng.below(70)
  var plain = List<Int?>.filled(count, none)
  for _ in 0..100 {
    (at, number) = (rng.below(count), rng.below(50))
    if plain[at] is not none and rng.chance(0.7) {
      plain[at] = none
      tree.remove(at)
    } else {
      plain[at] = number
      tree.put(at, number)
    }

    start = rng.below(count)
    end = start + rng.below(count + 1 - start)
    expect tree.largest(start, end) == plain[start..end].filter_map(each => each).max()
    expect tree.next_after(start) == plain[start + 1..].filter_map(each => each).first()
  }
}
