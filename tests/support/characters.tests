// The walk over all of Unicode.

import unicode

// Returns every character, in order.
pub fn all_characters() -> List<Char> {
  var found = List<Char>()
  for code in 0..0x11_0000 {
    if Char.of(u32(code)) is some(char) { found.push(char) }
  }

  found
}

// Returns the first character of each Unicode category in each size that UTF-8 has.
pub fn one_of_each_category() -> List<Char> {
  var seen = Set<(unicode.Category, Int)>(), found = List<Char>()
  for char in all_characters() {
    if seen.add((unicode.category(char), char.utf8_size())) { found.push(char) }
  }

  found
}
