// What the hash tables share.

// Hashes two words into one.
pub inline fn mix(a: u64, b: u64) -> u64 {
  (x, y) = (a ^ golden, b ^ 0xd6e8_feb8_6659_fd93)
  (x *% y) ^ x.mul_high(y)
}

// 2^64 over the golden ratio. The high bits of a product with it are well mixed.
pub const golden: u64 = 0x9e37_79b9_7f4a_7c15
