// What each byte of a title is, in plain terms. Only claims use this, to say what the masks mean.
//
// Each function takes any offset, as if the title had zeros on both sides.

import unicode
import ./bits { block_size }
import ./letters { Case, Kind }
import ./spaced { Phrase, byte_or_zero }

pub spec fn byte_at(title: Str, at: Int) -> u8 {
  if 0 <= at < title.size { title.bytes[at] } else { 0 }
}

// Whether the byte comes after its character's first.
pub spec fn is_inner(title: Str, at: Int) -> Bool { 0x80 <= byte_at(title, at) < 0xc0 }

// The common letters, by their last byte and the one before it.
pub spec fn is_capital(before: u8, byte: u8) -> Bool {
  byte is 'A'..='Z'
    or (before == 0xc3 and byte is 0x80..=0x96 | 0x98..=0x9d)  // À to Ý, without ×.
    or (before == 0xc4 and byte is 0x9e | 0xb0)                // Ğ and İ.
    or (before == 0xc5 and byte == 0x9e)                       // Ş.
}

pub spec fn is_small(before: u8, byte: u8) -> Bool {
  byte is 'a'..='z'
    or (before == 0xc3 and byte is 0xa0..=0xb6 | 0xb8..=0xbd)  // à to ý, without ÷.
    or (before == 0xc4 and byte is 0x9f | 0xb1)                // ğ and ı.
    or (before == 0xc5 and byte == 0x9f)                       // ş.
}

pub spec fn is_any_i(before: u8, byte: u8) -> Bool {
  byte is 'i' | 'I' or (before == 0xc4 and byte is 0xb0 | 0xb1)
}

pub spec fn is_second(before: u8, byte: u8) -> Bool {
  byte >= 0x80 and (is_capital(before, byte) or is_small(before, byte))
}

// Whether a character starts here that's neither ASCII nor a common letter.
pub spec fn is_uncommon(title: Str, at: Int) -> Bool {
  byte_at(title, at) >= 0xc0 and not is_second(byte_at(title, at), byte_at(title, at + 1))
}

// The kind that a byte has unless it starts an uncommon character. An inner byte counts as a mark,
// since it too belongs to what's before it.
pub spec fn common_kind(byte: u8) -> Kind {
  match byte {
    'a'..='z' | 'A'..='Z' | 0xc0..=0xff => :letter
    '0'..='9' => :digit
    '-' | '_' | '/' | '.' => :joiner
    '\'' => :apostrophe
    0x80..=0xbf => :mark
    else => :other
  }
}

pub spec fn looked_up_kind(title: Str, at: Int) -> Kind {
  opaque

  if not (0 <= at < title.size <= Size.max_items()) { return :other }
  if title.bytes.decode_char(at) is some((char, _)) { letters.kind(char) } else { :other }
}

pub spec fn kind_at(title: Str, at: Int) -> Kind {
  if is_uncommon(title, at) { looked_up_kind(title, at) } else { common_kind(byte_at(title, at)) }
}

pub spec fn in_word(title: Str, at: Int) -> Bool {
  if not (0 <= at < title.size) { return false }
  if kind_at(title, at) is :mark {
    in_word(title, at - 1)
  } else {
    kind_at(title, at) is :letter | :digit
  }
}

// A compound is a run of words, joiners and apostrophes.
pub spec fn in_compound(title: Str, at: Int) -> Bool {
  if not (0 <= at < title.size) { return false }
  if kind_at(title, at) is :mark {
    in_compound(title, at - 1)
  } else {
    kind_at(title, at) is not :other
  }
}

// Whether a letter starts here that has to be converted singly: an uncommon one, or an i or I that
// has a mark.
pub spec fn is_rare(title: Str, at: Int) -> Bool {
  if is_uncommon(title, at) { return kind_at(title, at) is :letter }
  byte_at(title, at) is 'i' | 'I' and is_uncommon(title, at + 1) and kind_at(title, at + 1) is :mark
}

pub spec fn char_start(title: Str, at: Int) -> Int {
  if not is_inner(title, at) { return at }
  if not is_inner(title, at - 1) { return at - 1 }
  if not is_inner(title, at - 2) { at - 2 } else { at - 3 }
}

// Whether an i or I starts here that has a combining dot above. The two count as one letter.
pub spec fn is_i_with_dot(title: Str, at: Int) -> Bool {
  byte_at(title, at) < 0x80
    and is_rare(title, at)
    and byte_at(title, at + 1) == 0xcc
    and byte_at(title, at + 2) == 0x87
}

// Any other character counts as a letter here, even if it's a space.
pub spec fn letter_size(title: Str, at: Int) -> Int {
  if is_i_with_dot(title, at) { 3 } else { utf8_width(byte_at(title, at)) }
}

pub spec fn letter_start(title: Str, at: Int) -> Int {
  start = char_start(title, at)
  if is_i_with_dot(title, start - 1) { start - 1 } else { start }
}

pub spec fn starts_letter(title: Str, at: Int) -> Bool {
  0 <= at < title.size and letter_start(title, at) == at
}

// Whether this is the last byte of an apostrophe that follows a word.
pub spec fn ends_apostrophe(title: Str, at: Int) -> Bool {
  start = char_start(title, at)
  not is_inner(title, at + 1) and kind_at(title, start) is :apostrophe and in_word(title, start - 1)
}

pub spec fn starts_word(title: Str, at: Int) -> Bool {
  in_word(title, at) and not in_word(title, at - 1)
}

// Whether the bytes from `start` to `end` are one whole word or suffix.
pub spec fn is_word(title: Str, start: Int, end: Int) -> Bool {
  0 <= start < end <= title.size
    and not in_word(title, start - 1)
    and not in_word(title, end)
    and every at in start..end { in_word(title, at) }
}

// Whether a word starts here that isn't a suffix.
pub spec fn is_initial(title: Str, at: Int) -> Bool {
  starts_word(title, at) and not ends_apostrophe(title, at - 1)
}

// Whether the byte's compound has a digit here or earlier.
pub spec fn follows_digit(title: Str, at: Int) -> Bool {
  0 <= at < title.size
    and in_compound(title, at)
    and (kind_at(title, at) is :digit or follows_digit(title, at - 1))
}

// Whether the byte's compound has a digit anywhere, which makes it a size or a stock code.
pub spec fn in_code(title: Str, at: Int) -> Bool {
  decreases title.size - at

  0 <= at < title.size
    and in_compound(title, at)
    and (follows_digit(title, at) or in_code(title, at + 1))
}

// Whether the letter that starts at `at` should be a capital.
pub spec fn wants_capital(title: Str, at: Int, case: Case) -> Bool {
  case is :upper or (case is :title and is_initial(title, at))
}

// Whether this is the last byte of a common letter that's in the wrong case.
pub spec fn is_in_wrong_case(title: Str, at: Int, case: Case) -> Bool {
  (before, byte) = (byte_at(title, at - 1), byte_at(title, at))
  start = if byte < 0x80 { at } else { at - 1 }
  not is_rare(title, at)
    and if wants_capital(title, start, case) {
      is_small(before, byte)
    } else {
      is_capital(before, byte)
    }
}

// Whether the title's words have only ASCII and the common letters. Most Turkish titles do.
pub spec fn is_ordinary(title: Str) -> Bool {
  every at in 0..title.size { not (is_uncommon(title, at) and in_word(title, at)) }
}

// The title with a zero for each byte that isn't in a word, and more up to a whole number of
// blocks.
pub spec fn spelled_words(title: Str) -> [u8] {
  opaque

  claim result.size == (title.size / block_size + 1) * block_size
  claim every at in 0..result.size {
    result[at] == if in_word(title, at) { byte_at(title, at) } else { 0 }
  }

  range_list(0, (title.size / block_size + 1) * block_size)
    .map(at => if in_word(title, at) { byte_at(title, at) } else { 0 })
}

// The same bytes, with the common letters case-folded.
pub spec fn folded(bytes: [u8]) -> [u8] {
  opaque

  claim result.size == bytes.size
  claim every at in 0..bytes.size {
    result[at] == letters.folded_byte(byte_or_zero(bytes, at - 1), bytes[at])
  }

  range_list(0, bytes.size)
    .map(at => letters.folded_byte(byte_or_zero(bytes, at - 1), byte_or_zero(bytes, at)))
}

// The words in an entry's first `size` bytes, with a zero between each two.
pub spec fn joined_words(entry: Str, size: Int) -> [u8] {
  claim result.size == 0 or spaced.is_phrase(result)

  if size <= 0 { return [] }
  (before, at) = (joined_words(entry, size - 1), size - 1)
  if not in_word(entry, at) { return before }
  if starts_word(entry, at) and before.size > 0 {
    before + [0, byte_at(entry, at)]
  } else {
    before + [byte_at(entry, at)]
  }
}

// The phrase that a list's entry stands for. A foreign one is case-folded.
pub spec fn phrase_of(entry: Str, is_protected: Bool) -> Phrase {
  words = joined_words(entry, entry.size)
  Phrase { bytes: if is_protected { words } else { unicode.folded(words) }, is_protected }
}

// Where a phrase ends if the title has it at `start`, and otherwise -1.
pub spec fn occurrence_end(phrase: Phrase, title: Str, start: Int) -> Int {
  words = if phrase.is_protected { spelled_words(title) } else { folded(spelled_words(title)) }
  if is_initial(title, start) { spaced.phrase_end(phrase.bytes, 0, words, start) } else { -1 }
}

proof fn whole_char(title: Str, at: Int) {
  require 0 <= at < title.size, not is_inner(title, at)
  claim utf8_whole(title.bytes, at), not is_inner(title, at + utf8_width(title.bytes[at]))

  utf8_part(title.bytes, at, title.size)
  utf8_rest(title.bytes[at..])
}

// What valid UTF-8 says about the bytes around an offset.
pub proof fn utf8_around(title: Str, at: Int) {
  spec start = char_start(title, at)

  decreases at

  claim if 0 <= at < title.size {
    0 <= start <= at
      and utf8_whole(title.bytes, start)
      and at < start + utf8_width(title.bytes[start]) <= title.size
      and not is_inner(title, start + utf8_width(title.bytes[start]))
  }

  if 0 <= at < title.size {
    if not is_inner(title, at) {
      whole_char(title, at)
    } else {
      utf8_rest(title.bytes)
      utf8_around(title, at - 1)
      prove start == char_start(title, at - 1)
    }
  }
}

// A character's bytes are all in a word or a compound, or none is.
pub proof fn goes_with_its_start(title: Str, at: Int) {
  spec start = char_start(title, at)

  claim in_word(title, at) == in_word(title, start)
  claim in_compound(title, at) == in_compound(title, start)
}

pub proof fn words_are_in_compounds(title: Str, at: Int) {
  claim if in_word(title, at) { in_compound(title, at) }
}

// A rare letter is in a word, and so are the bytes that go with it.
pub proof fn rare_letters_are_in_words(title: Str, at: Int) {
  claim if is_rare(title, at) {
    in_word(title, at) and in_word(title, at + 1) and not is_ordinary(title)
  }
}

// The letters follow one another, and each byte is in one.
pub proof fn letter_around(title: Str, at: Int) {
  require 0 <= at < title.size

  spec start = letter_start(title, at)
  spec end = start + letter_size(title, start)

  claim starts_letter(title, start), not is_inner(title, start), start <= at < end <= title.size
  claim end == title.size or starts_letter(title, end)
  claim every other in start..end { letter_start(title, other) == start }

  utf8_around(title, at)
}

pub proof fn digit_makes_a_code(title: Str, digit: Int, at: Int) {
  require kind_at(title, digit) is :digit,
    every other in min(at, digit)..=max(at, digit) { in_compound(title, other) }
  decreases max(at - digit, digit - at)
  claim in_code(title, at)

  if at < digit { digit_makes_a_code(title, digit, at + 1) }
  if at > digit { digit_makes_a_code(title, digit, at - 1) }
}

// A foreign phrase that matches an i or I has an i of its own.
pub proof fn phrase_has_the_i(phrase: [u8], from: Int, title: Str, start: Int, at: Int) {
  spec words = folded(spelled_words(title))

  require from >= 0,
    start >= 0,
    start <= at < spaced.phrase_end(phrase, from, words, start),
    byte_at(title, at) is 'i' | 'I'
  decreases phrase.size - from

  claim phrase.has('i')

  if start < at {
    phrase_has_the_i(
      phrase,
      from + 1,
      title,
      if words[start] == 0 { spaced.gap_end(words, start) } else { start + 1 },
      at,
    )
  }
}

proof fn joins_a_plain_word(entry: Str, size: Int) {
  require 0 <= size <= entry.size, every byte in entry.bytes { byte.is_letter() }
  decreases size
  claim joined_words(entry, size) == entry.bytes[..size]

  if size > 0 { joins_a_plain_word(entry, size - 1) }
}

// A spelling of ASCII letters is found wherever it stands between spaces.
pub proof fn finds_a_plain_word(entry: Str, title: Str, start: Int) {
  spec end = start + entry.size

  require entry.size > 0,
    every byte in entry.bytes { byte.is_letter() },
    appears_at(title.bytes, entry.bytes, start)
  require start == 0 or title[start - 1] == ' ', end == title.size or title[end] == ' '

  claim occurrence_end(phrase_of(entry, is_protected: true), title, start) == end

  joins_a_plain_word(entry, entry.size)

  spaced.matches_a_whole_word(entry.bytes, 0, spelled_words(title), start)
}

// The tables above agree with `letters.kind`. No letter from U+0180 on is common.
pub proof fn common_characters_have_their_kind() {
  claim every code in 0..0x80 { common_kind(u8(code)) == letters.kind(Char(u8(code))) }
  claim every code in 0x80..0x180 {
    not is_second(u8(0xc0 + code / 64), u8(0x80 + code % 64))
      or letters.kind(Char.of(u32(code)) else ' ') is :letter
  }
}
