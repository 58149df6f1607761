// What an outcome may hold. Outcomes are compared exactly, so a character that doesn't show would
// make two services of one.

pub type Outcome = Text where first_hidden(it) is none

pub fn first_hidden(text: Str) -> Char? {
  if text.is_ascii() { none } else { text.chars.first_where(is_hidden) }
}

// The joiners U+200C and U+200D aren't among these, since Persian and Hindi need them.
fn is_hidden(c: Char) -> Bool {
  is_invisible = Int(c) is 0xad | 0x200b | 0x2060..=0x2064 | 0xfeff
  passes_for_space = Int(c) is 0xa0 | 0x2000..=0x200a | 0x202f | 0x205f
  is_invisible or passes_for_space
}
