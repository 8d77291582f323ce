// The walk over all of Unicode.

// Returns every character, in order.
pub fn all_characters() -> List<Char> {
  var found = List<Char>()
  for code in 0..0x11_0000 {
    if Char.of(u32(code)) is some(char) { found.push(char) }
  }

  found
}
