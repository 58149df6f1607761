// Text for reports, put together from many short pieces.

// A short piece is copied as a fixed number of bytes, up to this, whatever its size. That needs no
// call and no branch, and the next piece overwrites the excess.
const stride = 64

// The most that a buffer fills with zeros before it's needed.
const max_spare = 16_384

// Only the first `size` bytes are text. At least a stride of spare ones follows.
pub type Buffer { bytes: List<u8>, pub readonly size: Size = 0 }
  claim @size <= @bytes.size

pub fn Buffer.new() -> Buffer { Buffer { bytes: List.filled(stride, u8(0)) } }

pub inline fn Buffer.text(self) -> [u8] { @bytes[..@size] }

pub fn Buffer.clear(edit self) { @size = 0 }

pub inline fn Buffer.drop_last(edit self, count: Size) { @size -= count }

pub inline fn Buffer.add(edit self, piece: [u8]) {
  claim @text() == (old self).text() + piece

  at = @size
  if at + piece.size + stride > @bytes.size {
    @add_long(piece)
    return
  }

  @bytes[at..at + piece.size].copy_from(piece)
  @size = at + piece.size
}

fn Buffer.add_long(edit self, piece: [u8]) {
  claim @text() == (old self).text() + piece

  start = @make_room(piece.size)
  @bytes[start..@size].copy_from(piece)
}

// Adds bytes for the caller to fill in, and returns where they start.
inline fn Buffer.make_room(edit self, count: Size) -> Size {
  claim result == old @size and @size == old @size + count
  claim (old self).text().is_prefix_of(@text())

  @size += count
  if @size + 2 * stride > @bytes.size {
    @bytes.grow_to(@size + 2 * stride + min(@size, max_spare), 0)
  }

  @size - count
}

// Adds `source[start..end]`. It's quickest if that's at most `width` bytes, and `source` goes on
// that far.
pub inline fn Buffer.add_part(edit self, source: [u8], start: Size, end: Size, width: Size = 32) {
  require width <= stride
  claim start <= end <= source.size and @text() == (old self).text() + source[start..end]

  (at, size) = (@size, end - start)
  if 0 <= size <= width and start + width <= source.size and at + 2 * stride <= @bytes.size {
    @bytes[at..at + width].copy_from(source[start..start + width])
    @size = at + size
  } else {
    @add_long(source[start..end])
  }
}

// Where some text is in a buffer.
pub data Span { start: Size = 0, end: Size = 0 }

pub spec fn Buffer.holds(self, span: Span) -> Bool { span.start <= span.end <= @size }

pub spec fn Buffer.text_at(self, span: Span) -> [u8] {
  if @holds(span) { @text()[span.start..span.end] } else { [] }
}

pub inline fn Buffer.add_span(edit self, other: Buffer, span: Span) {
  claim if other.holds(span) { @text() == (old self).text() + other.text_at(span) }

  @add_part(other.bytes, span.start, span.end, stride)
}

// Adds some of its own text again.
pub inline fn Buffer.repeat(edit self, span: Span) {
  (at, size) = (@size, span.end - span.start)
  if 0 <= size <= stride and span.start + stride <= at and at + 2 * stride <= @bytes.size {
    @bytes.copy32(span.start, at)
    @bytes.copy32(span.start + 32, at + 32)
    @size = at + size
  } else {
    @repeat_long(span)
  }
}

fn Buffer.repeat_long(edit self, span: Span) {
  start = @make_room(span.end - span.start)
  @bytes.copy_items(span.start, start, span.end - span.start)
}

// Moves the text from `start` on to the end of another buffer.
pub inline fn Buffer.move_to(edit self, start: Size, edit other: Buffer) -> Span {
  claim start <= old @size and @text() == (old self).text()[..start]
  claim other.text() == (old other).text() + (old self).text()[start..]
  claim result.start == old other.size and result.end == other.size

  before = other.size
  other.add_part(@bytes, start, @size, stride)
  @size = start
  Span { start: before, end: other.size }
}

pub inline fn Buffer.add_item(edit self, strings: Strings, at: Int) {
  claim @text() == (old self).text() + strings.item(at)

  @add_part(strings.buffer.bytes, strings.starts[at], strings.starts[at + 1])
}

// A text with a size limit, which takes the least work to add.
pub type Short { bytes: [u8; max_short], size: u8 }

pub spec fn Short.text(self) -> [u8] { @bytes[..min(@size, max_short)] }

pub const max_short = 23

pub fn Short.of(text: [u8]) -> Short {
  require text.size <= max_short
  claim result.text() == text

  var short = Short { bytes: [0; max_short], size: u8(text.size) }
  short.bytes[..text.size].copy_from(text)
  short
}

pub inline fn Buffer.add_short(edit self, short: Short) {
  claim @text() == (old self).text() + short.text()

  @add_part(short.bytes, 0, short.size, max_short)
}

// A text of up to seven bytes, with its size in the eighth.
pub type Tiny { bits: u64 }

pub fn Tiny.of(text: [u8]) -> Tiny? {
  if text.size > 7 { return none }
  Tiny { bits: text.load_le64_padded() | (u64(text.size) << 56) }
}

// Adds the texts that `fill` passes on, of which there are at most `count`.
pub inline fn Buffer.add_tinies(edit self, count: Size, fill: fn(fn(Tiny))) {
  start = @make_room(8 * count)
  edit room = @bytes[start..]
  var at = 0
  fill(tiny => {
    room.store_le64(at, tiny.bits)
    at += Int(tiny.bits >> 56)
  })

  @drop_last(8 * count - at)
}

// The four digits of each number below 10,000, with the first in the lowest byte.
const four_digits: List<u32> = List.filled_by(10_000, n => n.zero_pad(4).bytes.load_le32(0))

pub inline fn Buffer.add_number(edit self, n: Size) {
  if n == 0 or n >= 100_000_000 {
    @add_long("{n}")
    return
  }

  digits = u64(four_digits[n / 10_000]) | (u64(four_digits[n % 10_000]) << 32)
  leading_zeros = (digits & 0x0f0f_0f0f_0f0f_0f0f).trailing_zeros() / 8
  @add_part((digits >> (8 * leading_zeros)).le_bytes(), 0, 8 - leading_zeros, 8)
}

// A list of strings in one block of memory. Each ends where the next starts.
pub type Strings { buffer: Buffer, starts: List<Size> = [0] }

pub fn Strings.new() -> Strings { Strings { buffer: Buffer.new() } }

pub inline fn Strings.size(self) -> Size { @starts.size - 1 }

pub inline fn Strings.at(self, at: Int) -> [u8] { @buffer.bytes[@starts[at]..@starts[at + 1]] }

// What `at` returns, or nothing where that would panic.
pub spec fn Strings.item(self, at: Int) -> [u8] {
  if 0 <= at < @starts.size - 1 and @starts[at] <= @starts[at + 1] <= @buffer.bytes.size {
    @buffer.bytes[@starts[at]..@starts[at + 1]]
  } else {
    []
  }
}

// Makes room for it to grow this many times as large.
pub fn Strings.reserve_times(edit self, factor: Size) {
  @starts.reserve_exact(@starts.size * factor)
  @buffer.bytes.reserve_exact(@buffer.size * factor + max_spare)
}

pub fn Strings.push(edit self, text: [u8]) { @push_part(text, 0, text.size) }

pub inline fn Strings.push_part(edit self, source: [u8], start: Size, end: Size) {
  @buffer.add_part(source, start, end)
  @starts.push(@buffer.size)
}
