import random

// Texts that differ in one byte, or only in their size, are the likeliest to be confused.
test "a memo gives a text's own number, or none" (seed: u64) {
  var rng = random.new(seed), memo = Memo.new(), numbers = Map<List<u8>, i32>()
  for _ in 0..400 {
    var text = List.filled(rng.below(40), u8(0))
    if not text.is_empty() { text[rng.below(text.size)] = u8(rng.below(2)) }
    source = concat([rng.bytes(3), text, rng.bytes(padding)])

    expect memo.get(source, 3, 3 + text.size) == numbers.get(text)
    if not numbers.has(text) {
      memo.put(source, 3, 3 + text.size, i32(numbers.size))
      numbers[text] = i32(numbers.size)
    }
  }
}

test "a full memo forgets the old texts, and goes on" {
  width = each(5, 200)
  var memo = Memo.new()
  for n in 0..5000 {
    source = n.zero_pad(width) + " ".repeat(padding)
    expect memo.get(source, 0, width) is none
    memo.put(source, 0, width, i32(n))
    expect memo.get(source, 0, width) == i32(n)
  }

  expect memo.get("0".repeat(width + padding), 0, width) is none
}
