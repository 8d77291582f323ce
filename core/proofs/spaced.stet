// Lemmas about words and their hashes.

part of spaced

// The number that a word's first `count` bytes make, lowest first.
spec fn head(bytes: [u8], at: Int, count: Int) -> Int {
  decreases count
  claim result >= 0

  if count <= 0 or byte_or_zero(bytes, at) == 0 { return 0 }
  byte_or_zero(bytes, at) + 256 * head(bytes, at + 1, count - 1)
}

spec fn nth_byte(bytes: u64, n: Int) -> u64 {
  if 0 <= n < 8 { (bytes >> (8 * n)) & 255 } else { 0 }
}

proof fn clears_from_the_first_zero(bytes: u64) {
  claim before_zero(bytes)
    == if nth_byte(bytes, 0) == 0 {
      0
    } else if nth_byte(bytes, 1) == 0 {
      bytes & 0xff
    } else if nth_byte(bytes, 2) == 0 {
      bytes & 0xffff
    } else if nth_byte(bytes, 3) == 0 {
      bytes & 0xff_ffff
    } else if nth_byte(bytes, 4) == 0 {
      bytes & 0xffff_ffff
    } else if nth_byte(bytes, 5) == 0 {
      bytes & 0xff_ffff_ffff
    } else if nth_byte(bytes, 6) == 0 {
      bytes & 0xffff_ffff_ffff
    } else if nth_byte(bytes, 7) == 0 {
      bytes & 0xff_ffff_ffff_ffff
    } else {
      bytes
    } by bits
}

proof fn loads_the_head(row: [u8], at: Size) {
  require at + 8 <= row.size
  claim before_zero(row.load_le64(at)) == head(row, at, 8)

  bytes = row.load_le64(at)
  clears_from_the_first_zero(bytes)
}

// The word at `at` in `bytes` is the one at `other_at` in `other`.
pub spec fn is_same_word(bytes: [u8], at: Int, other: [u8], other_at: Int) -> Bool {
  every k in at..=word_end(bytes, at) {
    byte_or_zero(bytes, k) == byte_or_zero(other, k - at + other_at)
  }
}

proof fn same_head(bytes: [u8], at: Int, other: [u8], other_at: Int, count: Int) {
  require is_same_word(bytes, at, other, other_at)
  decreases count
  claim head(bytes, at, count) == head(other, other_at, count)

  if count > 0 and byte_or_zero(bytes, at) != 0 {
    same_head(bytes, at + 1, other, other_at + 1, count - 1)
  }
}

// A word gets the same hash wherever it stands, in a title or in a phrase.
pub proof fn same_word_same_hash(bytes: [u8], at: Int, other: [u8], other_at: Int) {
  require is_same_word(bytes, at, other, other_at)
  claim word_hash(bytes, at) == word_hash(other, other_at)

  same_head(bytes, at, other, other_at, 8)
}

// If a phrase matches, its next word is the one in the title, and the rest matches after that.
pub proof fn matches_by_words(phrase: [u8], from: Int, words: [u8], at: Int) {
  require 0 <= from <= phrase.size, phrase_end(phrase, from, words, at) >= 0
  decreases phrase.size - from

  spec to = word_end(phrase, from)
  spec end = at + to - from

  claim word_end(words, at) == end, end < words.size, is_same_word(phrase, from, words, at)
  claim phrase_end(phrase, from, words, at)
    == if to == phrase.size { end } else { phrase_end(phrase, to + 1, words, gap_end(words, end)) }

  if byte_or_zero(phrase, from) != 0 { matches_by_words(phrase, from + 1, words, at + 1) }
}

pub proof fn matches_itself(phrase: [u8], from: Int, words: [u8], start: Int) {
  require 0 <= from <= phrase.size,
    0 <= start,
    start + phrase.size < words.size,
    words[start + phrase.size] == 0
  require is_phrase(phrase), every k in 0..phrase.size { words[start + k] == phrase[k] }
  decreases phrase.size - from
  claim phrase_end(phrase, from, words, start + from) == start + phrase.size

  if from < phrase.size { matches_itself(phrase, from + 1, words, start) }
}

spec fn has_single_gaps(bytes: [u8]) -> Bool {
  every k in 0..bytes.size { bytes[k] != 0 or byte_or_zero(bytes, k + 1) != 0 }
}

// Folding goes a character at a time and keeps each zero. So if it adds none, none has moved.
proof fn folds_between_gaps(text: [u8]) {
  require is_utf8(text)
  decreases text.size

  spec folded = unicode.folded(text)

  claim folded.count_of(0) >= text.count_of(0)
  claim if folded.count_of(0) == text.count_of(0) {
    (byte_or_zero(folded, 0) == 0) == (byte_or_zero(text, 0) == 0)
      and (has_single_gaps(folded) or not has_single_gaps(text))
  }

  if text.size > 0 {
    (first, rest) = (text[..utf8_width(text[0])], text[utf8_width(text[0])..])
    folds_first_char(text)
    folds_between_gaps(rest)
    prove first.count_of(0) == Int(text[0] == 0)
  }
}

proof fn folds_first_char(text: [u8]) {
  require is_utf8(text), text.size > 0

  spec (first, rest) = (text[..utf8_width(text[0])], text[utf8_width(text[0])..])

  claim unicode.folded(text) == unicode.folded(first) + unicode.folded(rest)
  claim unicode.folded(first).size > 0, text[0] != 0 or unicode.folded(first) == [0]
}

// `fold_simple` claims that it adds no 0 or 1, and that's enough to leave a phrase's words whole.
pub proof fn folding_keeps_a_phrase(text: [u8]) {
  spec folded = unicode.folded(text)

  require is_utf8(text),
    folded.count_of(0) == text.count_of(0),
    folded.count_of(1) == text.count_of(1)

  claim if is_phrase(text) { is_phrase(folded) }
  claim if text.size == 0 { folded.size == 0 }

  folds_between_gaps(text)
}

// Any phrase that begins with `path` matches from `start` to `at`, and goes on from there.
pub spec fn leads_to(path: [u8], words: [u8], start: Int, at: Int) -> Bool {
  every phrase: Phrase {
    if path.is_prefix_of(phrase.bytes) {
      phrase_end(phrase.bytes, 0, words, start) == phrase_end(phrase.bytes, path.size, words, at)
    }
  }
}

proof fn skips_equal_bytes(phrase: [u8], from: Int, words: [u8], at: Int, count: Int) {
  require from >= 0, at >= 0, count >= 0, from + count <= phrase.size, at + count < words.size
  require every k in at..at + count { words[k] != 0 and words[k] == phrase[k - at + from] }
  decreases count
  claim phrase_end(phrase, from, words, at) == phrase_end(phrase, from + count, words, at + count)

  if count > 0 {
    skips_equal_bytes(phrase, from + 1, words, at + 1, count - 1)
  }
}

pub proof fn leads_past_a_word(path: [u8], words: [u8], start: Int, at: Int) {
  spec to = word_end(words, at)

  require 0 <= at <= to < words.size, leads_to(path, words, start, at)

  claim phrase_end(path + words[at..to], 0, words, start) == to
  claim leads_to(path + words[at..to] + [0], words, start, gap_end(words, to))

  whole = Phrase { bytes: path + words[at..to], is_strict: false }
  skips_equal_bytes(whole.bytes, path.size, words, at, to - at)
  longer = path + words[at..to] + [0]
  prove every phrase: Phrase {
    if longer.is_prefix_of(phrase.bytes) {
      phrase_end(phrase.bytes, 0, words, start)
        == phrase_end(phrase.bytes, longer.size, words, gap_end(words, to))
    }
  } by {
    skips_equal_bytes(phrase.bytes, path.size, words, at, to - at)
  }
}

pub proof fn ends_at_a_zero(phrase: [u8], from: Int, words: [u8], at: Int) {
  require from >= 0
  decreases phrase.size - from
  claim byte_or_zero(words, phrase_end(phrase, from, words, at)) == 0

  if from < phrase.size and 0 <= at < words.size {
    ends_at_a_zero(
      phrase,
      from + 1,
      words,
      if words[at] == 0 { gap_end(words, at) } else { at + 1 },
    )
  }
}
