// Text for reports, put together from many short pieces.

import hint

// A short piece is copied this many bytes at a time, whatever its size. That needs no call and no
// branch, and the next piece overwrites the excess.
const stride = 32

// Only the first `size` bytes are text. At least a stride of spare ones follows.
pub type Buffer { bytes: List<u8>, pub readonly size: Size = 0 }

pub fn Buffer.new() -> Buffer { Buffer { bytes: List.filled(stride, u8(0)) } }

pub inline fn Buffer.text(self) -> [u8] { @bytes[..@size] }

pub fn Buffer.clear(edit self) { @size = 0 }

pub inline fn Buffer.drop_last(edit self, count: Size) { @size -= count }

// Returns the next `count` bytes, which may hold anything, and a stride more.
inline fn Buffer.room(edit self, count: Size) -> edit [u8] {
  if @size + count + stride > @bytes.size { @grow(count) }
  @bytes[@size..][..count + stride]
}

fn Buffer.grow(edit self, count: Size) {
  hint.no_inline()
  @bytes.grow_to(@size + count + stride + min(@size, 16_384), 0)
}

pub inline fn Buffer.add(edit self, piece: [u8]) {
  @room(piece.size)[..piece.size].copy_from(piece)
  @size += piece.size
}

// Adds `source[start..end]`. It's quickest if that's short, and `source` goes on for a stride.
pub inline fn Buffer.add_part(edit self, source: [u8], start: Size, end: Size) {
  if end - start > stride or start + stride > source.size {
    @add_long(source[start..end])
    return
  }

  @room(stride)[..stride].copy_from(source[start..][..stride])
  @size += end - start
}

fn Buffer.add_long(edit self, piece: [u8]) {
  hint.no_inline()
  @add(piece)
}

pub inline fn Buffer.add_from(edit self, other: Buffer, start: Size, end: Size) {
  @add_part(other.bytes, start, end)
}

pub inline fn Buffer.add_item(edit self, strings: Strings, at: Int) {
  @add_from(strings.buffer, strings.starts[at], strings.starts[at + 1])
}

// The four digits of each number below 10,000, with the first in the lowest byte.
const four_digits: List<u32> = List.filled_by(10_000, n => n.zero_pad(4).bytes.load_le32(0))

pub inline fn Buffer.add_number(edit self, n: Size) {
  if n == 0 or n >= 100_000_000 {
    @add_long("{n}")
    return
  }

  digits = u64(four_digits[n / 10_000]) | (u64(four_digits[n % 10_000]) << 32)
  leading_zeros = (digits & 0x0f0f_0f0f_0f0f_0f0f).trailing_zeros() / 8
  @room(8).store_le64(0, digits >> (8 * leading_zeros))
  @size += 8 - leading_zeros
}

// A list of strings in one block of memory. Each ends where the next starts.
pub type Strings { buffer: Buffer, starts: List<Size> = [0] }

pub fn Strings.new() -> Strings { Strings { buffer: Buffer.new() } }

pub inline fn Strings.size(self) -> Size { @starts.size - 1 }

pub inline fn Strings.at(self, at: Int) -> [u8] { @buffer.bytes[@starts[at]..@starts[at + 1]] }

pub fn Strings.push(edit self, text: [u8]) { @push_part(text, 0, text.size) }

pub inline fn Strings.push_part(edit self, source: [u8], start: Size, end: Size) {
  @buffer.add_part(source, start, end)
  @starts.push(@buffer.size)
}
