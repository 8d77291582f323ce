// Reads rows of *spaced words*, in which every byte that isn't in a word is zero. The lists'
// entries and the titles are both matched in this form.

part proofs/spaced

import unicode

// A row has this many bytes after the zero that ends its words, so that no load has to stop short.
// They may be anything.
pub const padding = 32

const multiplier: u64 = 0x9e37_79b9_7f4a_7c15

pub spec fn is_row(row: [u8]) -> Bool { row.size > padding and row[row.size - padding - 1] == 0 }

// A row's words, without its padding.
pub spec fn words_of(row: [u8]) -> [u8] { row[..max(row.size - padding, 0)] }

pub spec fn is_whole_word(bytes: [u8]) -> Bool {
  bytes.size > 0 and not bytes.has(0) and not bytes.has(1)
}

// A word is at `at`, and none of the row's words has a 1.
pub spec fn has_word_at(row: [u8], at: Int) -> Bool {
  byte_or_zero(row, at) != 0 and every k in 0..row.size - padding { row[k] != 1 }
}

pub spec fn byte_or_zero(bytes: [u8], at: Int) -> u8 {
  if 0 <= at < bytes.size { bytes[at] } else { 0 }
}

// Where the word that starts at `at` ends.
pub spec fn word_end(bytes: [u8], at: Int) -> Int {
  decreases bytes.size - at
  claim result >= at, at < 0 or result <= max(at, bytes.size), byte_or_zero(bytes, result) == 0
  claim every k in at..result { byte_or_zero(bytes, k) != 0 }

  if byte_or_zero(bytes, at) == 0 { at } else { word_end(bytes, at + 1) }
}

// Where the first word from `at` on starts, or the size if there's none.
pub spec fn gap_end(words: [u8], at: Int) -> Int {
  decreases words.size - at
  claim result >= at,
    result <= max(at, words.size),
    result >= words.size or byte_or_zero(words, result) != 0
  claim every k in at..result { byte_or_zero(words, k) == 0 }

  if at >= words.size or byte_or_zero(words, at) != 0 { at } else { gap_end(words, at + 1) }
}

// A listed phrase, as its words with one zero between them. It's strict if it's a protected
// spelling, whose case has to agree, or a Turkish house spelling, whose dots have to.
pub spec data Phrase { bytes: List<u8>, is_strict: Bool }

// No word has a 1, so the table can end its records with that.
pub spec fn is_phrase(bytes: [u8]) -> Bool {
  bytes.size > 0 and bytes[0] != 0 and every k in 0..bytes.size {
    bytes[k] != 1 and (bytes[k] != 0 or byte_or_zero(bytes, k + 1) != 0)
  }
}

// Where the phrase ends if its bytes from `from` on are the words at `at`, and otherwise -1. Each
// of its zeros matches a whole gap.
pub spec fn phrase_end(phrase: [u8], from: Int, words: [u8], at: Int) -> Int {
  decreases phrase.size - from
  claim result == -1 or 0 <= at <= result < words.size

  if not (0 <= at < words.size) or words[at] != byte_or_zero(phrase, from) { return -1 }
  if from >= phrase.size { return at }
  phrase_end(phrase, from + 1, words, if words[at] == 0 { gap_end(words, at) } else { at + 1 })
}

// A match that begins at `start` ends with a word. One that ends at `start` is no match.
pub spec fn is_match_end(row: [u8], start: Int, end: Int) -> Bool {
  0 <= start <= end < row.size - padding and (end == start or row[end] == 0)
}

// The hash of the word that starts at `at`. Nothing after the word affects it.
pub spec fn word_hash(bytes: [u8], at: Int) -> u64 { u64.wrap(head(bytes, at, 8)) *% multiplier }

// Returns the hash of the first eight bytes of the word that starts at `at`.
pub inline fn hash_at(row: [u8], at: Size) -> u64 {
  require at + 8 <= row.size
  claim result == word_hash(row, at) by { loads_the_head(row, at) }

  before_zero(row.load_le64(at)) *% multiplier
}

// Clears the bytes from the first zero on.
inline fn before_zero(bytes: u64) -> u64 {
  zeros = (bytes -% 0x0101_0101_0101_0101) & ~bytes & 0x8080_8080_8080_8080  // Exact to the first.
  bytes & (zeros ^ (zeros -% 1))
}

// Returns where the first word from `from` on starts.
pub fn next_word(row: [u8], from: Size) -> Size? {
  require from + padding <= row.size
  claim (result else row.size - padding) == gap_end(words_of(row), from)
  claim if result is some(at) { from <= at < row.size - padding }

  from + try row[from..row.size - padding].find_where(byte => byte != 0)
}
