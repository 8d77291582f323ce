// Reads rows of *spaced words*, in which every byte that isn't in a word is zero. The lists'
// entries and the titles are both matched in this form.

// A row has this many bytes after the zero that ends its words, so that no load has to stop short.
// They may be anything.
pub const padding = 32

// Returns the hash of the first eight bytes of the word that starts at `at`.
pub inline fn hash_at(row: [u8], at: Size) -> u64 {
  bytes = row.load_le64(at)
  zeros = (bytes -% 0x0101_0101_0101_0101) & ~bytes & 0x8080_8080_8080_8080  // Exact to the first.
  (bytes & (zeros ^ (zeros -% 1))) *% 0x9e37_79b9_7f4a_7c15
}

// Returns where the first word from `from` on starts.
pub fn next_word(row: [u8], from: Size) -> Size? {
  require from + padding <= row.size

  from + try row[from..row.size - padding].find_where(byte => byte != 0)
}

// Returns the hashes of a phrase's first word and, if it has more, its second. It begins the row.
pub fn first_hashes(row: [u8], size: Size) -> (u64, u64?) {
  (hash_at(row, 0), row[..size].find(0).map(end => hash_at(row, end + 1)))
}
