test "a buffer holds what was added, whatever the sizes" (pieces: List<List<u8>>, skipped: u8) {
  var strings = Strings.new(), buffer = Buffer.new(), expected = List<u8>()
  for piece in pieces { strings.push(piece) }
  expect strings.size() == pieces.size

  for at, piece in pieces {
    expect strings.at(at) == piece
    start = min(skipped % 40, piece.size)
    buffer.add_item(strings, at)
    buffer.add_part(piece, start, piece.size)
    buffer.add(piece)
    expected.extend(concat([piece, piece[start..], piece]))
  }

  expect buffer.text() == expected
}

test "a number is written as usual" (drawn: u32) {
  n = each(0, 1, 9, 10, 1000, 9999, 10_000, 10_001, 99_999_999, 100_000_000, Int(drawn) / 50)
  var buffer = Buffer.new()
  buffer.add_number(n)
  expect buffer.text() == "{n}".bytes
}

test "spans can be moved and repeated" (pieces: List<List<u8>>) {
  var buffer = Buffer.new(), kept = Buffer.new(), expected = List<u8>(), spans = List<Span>()
  for piece in pieces {
    start = buffer.size
    buffer.add(piece.repeat(3))
    moved = buffer.move_to(start, edit kept)
    buffer.add_span(kept, moved)
    buffer.add_short(Short.of(piece.first_items(max_short)))
    spans.push(Span { start, end: buffer.size })
    expected.extend(concat([piece.repeat(3), piece.first_items(max_short)]))
  }

  for span in spans { buffer.repeat(span) }
  expect buffer.text() == expected.repeat(2)
}

test "texts of up to seven bytes are tiny" (pieces: List<List<u8>>) {
  var buffer = Buffer.new()
  buffer.add_tinies(pieces.size, add => {
    for tiny in pieces.filter_map(piece => Tiny.of(piece)) { add(tiny) }
  })

  expect buffer.text() == pieces.filter(piece => piece.size <= 7).flatten()
}
