// What each byte of a title is, in plain terms. Only claims use this, to say what the masks mean.
//
// Each function takes any offset, as if the title had zeros on both sides.

part proofs/model

import unicode
import ./bits { block_size }
import ./letters { Case, Kind }
import ./spaced { Phrase, byte_or_zero }

pub spec fn byte_at(title: Str, at: Int) -> u8 {
  if 0 <= at < title.size { title.bytes[at] } else { 0 }
}

// Whether the byte comes after its character's first.
pub spec fn is_inner(title: Str, at: Int) -> Bool { 0x80 <= byte_at(title, at) < 0xc0 }

// The common letters, by their last byte and the one before it.
pub spec fn is_capital(before: u8, byte: u8) -> Bool {
  byte is 'A'..='Z'
    or (before == 0xc3 and byte is 0x80..=0x96 | 0x98..=0x9d)  // À to Ý, without ×.
    or (before == 0xc4 and byte is 0x9e | 0xb0)                // Ğ and İ.
    or (before == 0xc5 and byte == 0x9e)                       // Ş.
}

pub spec fn is_small(before: u8, byte: u8) -> Bool {
  byte is 'a'..='z'
    or (before == 0xc3 and byte is 0xa0..=0xb6 | 0xb8..=0xbd)  // à to ý, without ÷.
    or (before == 0xc4 and byte is 0x9f | 0xb1)                // ğ and ı.
    or (before == 0xc5 and byte == 0x9f)                       // ş.
}

pub spec fn is_any_i(before: u8, byte: u8) -> Bool {
  byte is 'i' | 'I' or (before == 0xc4 and byte is 0xb0 | 0xb1)
}

pub spec fn is_second(before: u8, byte: u8) -> Bool {
  byte >= 0x80 and (is_capital(before, byte) or is_small(before, byte))
}

// Whether a character starts here that's neither ASCII nor a common letter.
pub spec fn is_uncommon(title: Str, at: Int) -> Bool {
  byte_at(title, at) >= 0xc0 and not is_second(byte_at(title, at), byte_at(title, at + 1))
}

// The kind that a byte has unless it starts an uncommon character. An inner byte counts as a mark,
// since it too belongs to what's before it.
pub spec fn common_kind(byte: u8) -> Kind {
  match byte {
    'a'..='z' | 'A'..='Z' | 0xc0..=0xff => :letter
    '0'..='9' => :digit
    '-' | '_' | '/' | '.' => :joiner
    '\'' | '`' => :apostrophe
    0x80..=0xbf => :mark
    else => :other
  }
}

pub spec fn looked_up_kind(title: Str, at: Int) -> Kind {
  opaque

  if not (0 <= at < title.size <= Size.max_items()) { return :other }
  if title.bytes.decode_char(at) is some((char, _)) { letters.kind(char) } else { :other }
}

pub spec fn kind_at(title: Str, at: Int) -> Kind {
  if is_uncommon(title, at) { looked_up_kind(title, at) } else { common_kind(byte_at(title, at)) }
}

pub spec fn in_word(title: Str, at: Int) -> Bool {
  if not (0 <= at < title.size) { return false }
  if kind_at(title, at) is :mark {
    in_word(title, at - 1)
  } else {
    kind_at(title, at) is :letter | :digit
  }
}

pub spec fn is_ascii_closer(byte: u8) -> Bool { byte is '.' | '!' | '+' | '%' | '$' | ')' }

// Whether one of the fourteen characters starts here that take a suffix as a word does.
pub spec fn is_closer(title: Str, at: Int) -> Bool {
  if is_uncommon(title, at) {
    is_looked_up_closer(title, at)
  } else {
    is_ascii_closer(byte_at(title, at))
  }
}

pub spec fn is_looked_up_closer(title: Str, at: Int) -> Bool {
  opaque

  0 <= at < title.size <= Size.max_items()
    and title.bytes.decode_char(at) is some((char, _))
    and letters.is_closer(char)
}

// A stem is a word or a closer, with its marks.
pub spec fn in_stem(title: Str, at: Int) -> Bool {
  if not (0 <= at < title.size) { return false }
  if kind_at(title, at) is :mark {
    in_stem(title, at - 1)
  } else {
    kind_at(title, at) is :letter | :digit or is_closer(title, at)
  }
}

// A compound is a run of words, joiners and apostrophes.
pub spec fn in_compound(title: Str, at: Int) -> Bool {
  if not (0 <= at < title.size) { return false }
  if kind_at(title, at) is :mark {
    in_compound(title, at - 1)
  } else {
    kind_at(title, at) is not :other
  }
}

// Whether a letter starts here that has to be converted singly: an uncommon one, or an i or I that
// has a mark.
pub spec fn is_rare(title: Str, at: Int) -> Bool {
  if is_uncommon(title, at) { return kind_at(title, at) is :letter }
  byte_at(title, at) is 'i' | 'I' and is_uncommon(title, at + 1) and kind_at(title, at + 1) is :mark
}

pub spec fn char_start(title: Str, at: Int) -> Int {
  if not is_inner(title, at) { return at }
  if not is_inner(title, at - 1) { return at - 1 }
  if not is_inner(title, at - 2) { at - 2 } else { at - 3 }
}

// Whether an i or I starts here that has a combining dot above. The two count as one letter.
pub spec fn is_i_with_dot(title: Str, at: Int) -> Bool {
  byte_at(title, at) < 0x80
    and is_rare(title, at)
    and byte_at(title, at + 1) == 0xcc
    and byte_at(title, at + 2) == 0x87
}

// Any other character counts as a letter here, even if it's a space.
pub spec fn letter_size(title: Str, at: Int) -> Int {
  if is_i_with_dot(title, at) { 3 } else { utf8_width(byte_at(title, at)) }
}

pub spec fn letter_start(title: Str, at: Int) -> Int {
  start = char_start(title, at)
  if is_i_with_dot(title, start - 1) { start - 1 } else { start }
}

pub spec fn starts_letter(title: Str, at: Int) -> Bool {
  0 <= at < title.size and letter_start(title, at) == at
}

// Whether this is the last byte of an apostrophe that follows a stem, or of one of its marks.
pub spec fn ends_apostrophe(title: Str, at: Int) -> Bool {
  decreases max(at + 1, 0)

  if not (0 <= at < title.size) or is_inner(title, at + 1) { return false }
  start = char_start(title, at)
  if kind_at(title, start) is :mark { return ends_apostrophe(title, start - 1) }
  kind_at(title, start) is :apostrophe and in_stem(title, start - 1)
}

pub spec fn starts_word(title: Str, at: Int) -> Bool {
  in_word(title, at) and not in_word(title, at - 1)
}

// Whether the bytes from `start` to `end` are one whole word or suffix.
pub spec fn is_word(title: Str, start: Int, end: Int) -> Bool {
  0 <= start < end <= title.size
    and not in_word(title, start - 1)
    and not in_word(title, end)
    and every at in start..end { in_word(title, at) }
}

// Whether a word starts here that isn't a suffix.
pub spec fn is_initial(title: Str, at: Int) -> Bool {
  starts_word(title, at) and not ends_apostrophe(title, at - 1)
}

// Whether a word has `count` more characters from `at` on, not counting marks.
pub spec fn has_characters(title: Str, at: Int, count: Int) -> Bool {
  decreases title.size - at

  if count <= 0 { return true }
  0 <= at < title.size
    and in_word(title, at)
    and has_characters(title, at + 1, count - Int(kind_at(title, at) is not :mark))
}

// Whether an entry may begin here. After an apostrophe, a short word is taken for a suffix.
pub spec fn may_begin_name(title: Str, at: Int) -> Bool {
  is_initial(title, at) or (starts_word(title, at) and has_characters(title, at, 4))
}

// Whether the byte's compound has a digit here or earlier.
pub spec fn follows_digit(title: Str, at: Int) -> Bool {
  0 <= at < title.size
    and in_compound(title, at)
    and (kind_at(title, at) is :digit or follows_digit(title, at - 1))
}

// Whether the byte's compound has a digit anywhere, which makes it a size or a stock code.
pub spec fn in_code(title: Str, at: Int) -> Bool {
  decreases title.size - at

  0 <= at < title.size
    and in_compound(title, at)
    and (follows_digit(title, at) or in_code(title, at + 1))
}

// Whether a consonant starts here, typed as a capital.
pub spec fn is_consonant(title: Str, at: Int) -> Bool {
  match (byte_at(title, at), byte_at(title, at + 1)) {
    ('B' | 'C' | 'D' | 'F' | 'G' | 'H' | 'J' | 'K' | 'L' | 'M', _) => true
    ('N' | 'P' | 'Q' | 'R' | 'S' | 'T' | 'V' | 'W' | 'X' | 'Z', _) => true
    (0xc3, 0x87) | (0xc4 | 0xc5, 0x9e) => true  // Ç, Ğ and Ş.
    else => false
  }
}

// Whether a capital V or X is here, or an I whose marks are all decorations.
pub spec fn is_numeral(title: Str, at: Int) -> Bool {
  byte_at(title, at) is 'V' | 'X'
    or (byte_at(title, at) == 'I' and (not is_rare(title, at) or is_only_decorated(title, at)))
}

pub spec fn is_only_decorated(title: Str, at: Int) -> Bool {
  opaque

  0 <= at < title.size <= Size.max_items()
    and title.is_boundary(at + 1)
    and letters.is_only_decorated(title, at)
}

// An abbreviation takes all its letters from one of these.
pub spec type Alphabet = consonants | numerals

pub spec fn Alphabet.has(self, title: Str, at: Int) -> Bool {
  if self is :consonants { is_consonant(title, at) } else { is_numeral(title, at) }
}

// A word that isn't a suffix has two or more letters of one alphabet, and nothing else but marks.
pub spec fn is_abbreviation(title: Str, start: Int, end: Int) -> Bool {
  is_word(title, start, end)
    and is_initial(title, start)
    and (is_spelled_in(title, start, end, :consonants)
      or is_spelled_in(title, start, end, :numerals))
}

pub spec fn is_spelled_in(title: Str, start: Int, end: Int, alphabet: Alphabet) -> Bool {
  (every at in start..end { alphabet.has(title, at) or kind_at(title, at) is :mark })
    and any at in start + 1..end { alphabet.has(title, at) }
}

pub spec fn has_no_other_letter(title: Str, start: Int, end: Int, alphabet: Alphabet) -> Bool {
  every at in start..end { alphabet.has(title, at) or kind_at(title, at) is not :letter }
}

// A word that isn't a suffix takes all its letters from one Alphabet. It's an abbreviation, or else
// it has one letter or a digit, and comes out as typed anyway.
pub spec fn is_one_alphabet_word(title: Str, start: Int, end: Int) -> Bool {
  is_word(title, start, end)
    and is_initial(title, start)
    and (has_no_other_letter(title, start, end, :consonants)
      or has_no_other_letter(title, start, end, :numerals))
}

pub spec fn in_one_alphabet_word(title: Str, at: Int) -> Bool {
  opaque

  any start in 0..=at {
    any end in at + 1..=title.size { is_one_alphabet_word(title, start, end) }
  }
}

// Whether a byte is marked as a capital, unless it's in a house spelling. Only title text looks for
// abbreviations.
pub spec fn is_usual_capital(title: Str, at: Int, case: Case) -> Bool {
  is_initial(title, at) or (case is :title and in_one_alphabet_word(title, at))
}

// Whether the letter that starts at `at` should be a capital, unless it's in a house spelling.
pub spec fn wants_capital(title: Str, at: Int, case: Case) -> Bool {
  case is :upper or (case is :title and is_usual_capital(title, at, case))
}

// Whether a dot above starts here that a decoration parts from its i or I.
pub spec fn is_parted_dot(title: Str, at: Int) -> Bool {
  opaque

  0 <= at < title.size <= Size.max_items()
    and in_word(title, at)
    and not is_rare(title, at)
    and letters.i_of_parted_dot(title, at) is not none
}

// Where such a dot's i or I is.
pub spec fn i_of_parted_dot(title: Str, at: Int) -> Int {
  opaque

  if 0 <= at < title.size <= Size.max_items() {
    letters.i_of_parted_dot(title, at) else at
  } else {
    at
  }
}

// Whether the title's words have only ASCII and the common letters. Most Turkish titles do.
pub spec fn is_ordinary(title: Str) -> Bool {
  every at in 0..title.size { not (is_uncommon(title, at) and in_word(title, at)) }
}

// The title with a zero for each byte that isn't in a word, and more up to a whole number of
// blocks.
pub spec fn spelled_words(title: Str) -> [u8] {
  opaque

  claim result.size == (title.size / block_size + 1) * block_size
  claim every at in 0..result.size {
    result[at] == if in_word(title, at) { byte_at(title, at) } else { 0 }
  }

  range_list(0, (title.size / block_size + 1) * block_size)
    .map(at => if in_word(title, at) { byte_at(title, at) } else { 0 })
}

// The same bytes, with the common letters case-folded.
pub spec fn folded(bytes: [u8]) -> [u8] {
  opaque

  claim result.size == bytes.size
  claim every at in 0..bytes.size {
    result[at] == letters.folded_byte(byte_or_zero(bytes, at - 1), bytes[at])
  }

  range_list(0, bytes.size)
    .map(at => letters.folded_byte(byte_or_zero(bytes, at - 1), byte_or_zero(bytes, at)))
}

// The words in an entry's first `size` bytes, with a zero between each two.
pub spec fn joined_words(entry: Str, size: Int) -> [u8] {
  claim result.size == 0 or spaced.is_phrase(result)

  if size <= 0 { return [] }
  (before, at) = (joined_words(entry, size - 1), size - 1)
  if not in_word(entry, at) { return before }
  if starts_word(entry, at) and before.size > 0 {
    before + [0, byte_at(entry, at)]
  } else {
    before + [byte_at(entry, at)]
  }
}

// The phrase that a list's entry stands for. A foreign one is case-folded.
pub spec fn phrase_of(entry: Str, is_protected: Bool) -> Phrase {
  words = joined_words(entry, entry.size)
  Phrase {
    bytes: if is_protected { words } else { unicode.folded(words) },
    is_strict: is_protected,
  }
}

// The phrase is one of the entry's, or if it's foreign, one of that entry's with i for İ.
pub spec fn stands_for(entry: Str, phrase: Phrase) -> Bool {
  opaque

  has_form(entry, phrase)
    or (not phrase.is_strict
      and entry.size <= Size.max_items()
      and letters.with_i_for_dotted_capitals(entry) is some(with_i)
      and has_form(with_i, phrase))
}

// The phrase is the entry's as it's listed, or without its decorations, or then composed or
// decomposed.
pub spec fn has_form(entry: Str, phrase: Phrase) -> Bool {
  opaque

  any form: Text {
    is_form_of(form, entry) and phrase == phrase_of(form, phrase.is_strict)
  }
}

pub spec fn is_form_of(form: Str, entry: Str) -> Bool {
  form == entry or any bare: Text {
    bare.bytes == letters.without_decorations(entry.bytes)
      and (form == bare or form == unicode.nfc(bare) or form == unicode.nfd(bare))
  }
}

// Where a phrase ends if the title has it at `start`, and otherwise -1.
pub spec fn occurrence_end(phrase: Phrase, title: Str, start: Int) -> Int {
  words = if phrase.is_strict { spelled_words(title) } else { folded(spelled_words(title)) }
  if may_begin_name(title, start) { spaced.phrase_end(phrase.bytes, 0, words, start) } else { -1 }
}

// The word at `start`, as it's compared in a title that isn't ordinary. `is_bare` leaves out its
// decorations.
pub spec fn compared_word(title: Str, start: Int, is_bare: Bool, is_folded: Bool) -> [u8] {
  opaque

  end = spaced.word_end(spelled_words(title), start)
  if not (0 <= start <= end <= title.size) { return [] }
  typed = title.bytes[start..end]
  if every at in start..end { not is_uncommon(title, at) } {
    return if is_folded { folded(spelled_words(title))[start..end] } else { typed }
  }

  word = if is_bare { letters.without_decorations(typed) } else { typed }
  if is_folded { unicode.folded(word) } else { word }
}

// All such words that start in the title's first `size` bytes, with a zero after each.
pub spec fn compared_words(title: Str, size: Int, is_bare: Bool, is_folded: Bool) -> [u8] {
  if size <= 0 { return [] }
  before = compared_words(title, size - 1, is_bare, is_folded)
  if not starts_word(title, size - 1) { return before }
  before + compared_word(title, size - 1, is_bare, is_folded) + [0]
}

// Those words have the phrase, from the one at `start` to the one that `at` is in, or further.
pub spec fn reaches(phrase: Phrase, title: Str, start: Int, at: Int, is_bare: Bool) -> Bool {
  is_folded = not phrase.is_strict
  words = compared_words(title, title.size, is_bare, is_folded)
  from = compared_words(title, start, is_bare, is_folded).size
  to = compared_words(title, at + 1, is_bare, is_folded).size - 1
  may_begin_name(title, start)
    and in_word(title, at)
    and to <= spaced.phrase_end(phrase.bytes, 0, words, from)
}

// The byte at `at` lies where the title has the phrase.
pub spec fn covers(phrase: Phrase, title: Str, at: Int) -> Bool {
  opaque

  any start in 0..=at {
    at < occurrence_end(phrase, title, start)
      or (not is_ordinary(title)
        and any is_bare: Bool { reaches(phrase, title, start, at, is_bare) })
  }
}

// The byte at `at` lies where the title has one of a list's entries.
pub spec fn has_entry_at(entries: [Str], title: Str, at: Int, is_protected: Bool) -> Bool {
  any entry in entries {
    any phrase: Phrase {
      phrase.is_strict == is_protected and stands_for(entry, phrase) and covers(phrase, title, at)
    }
  }
}

// What the byte at `at` adds to the *key* by which a text is compared with house spellings. A word
// is case-folded and has a zero after it. A dotted i gives i, and a dotless one gives I.
pub spec fn key_part(text: Str, at: Int) -> [u8] {
  opaque

  (before, byte, next) = (byte_at(text, at - 1), byte_at(text, at), byte_at(text, at + 1))
  if not in_word(text, at) {
    return if in_word(text, at - 1) { [0] } else { [] }
  }

  if is_rare(text, at) or is_uncommon(text, at) { return looked_up_key(text, at) }
  if is_inner(text, at) and (is_any_i(before, byte) or not is_second(before, byte)) { return [] }
  if byte == 'I' or (byte == 0xc4 and next == 0xb1) { return ['I'] }
  if byte == 0xc4 and next == 0xb0 { ['i'] } else { [letters.folded_byte(before, byte)] }
}

pub spec fn looked_up_key(text: Str, at: Int) -> [u8] {
  (byte, end) = (byte_at(text, at), at + utf8_width(byte_at(text, at)))
  if not (0 <= at < end <= text.size <= Size.max_items()) { return [] }
  if not (text.is_boundary(at) and text.is_boundary(end)) { return [] }
  if byte is 'i' | 'I' {
    return if letters.is_dotted(text, at) { ['i'] } else { ['I'] }
  }

  if letters.is_ignored(text, at) { [] } else { unicode.folded(text.bytes[at..end]) }
}

// The key of a text's first `size` bytes.
pub spec fn key(text: Str, size: Int) -> [u8] {
  if size <= 0 { [] } else { key(text, size - 1) + key_part(text, size - 1) }
}

// Where the part for the byte at `at` begins in the text's key.
pub spec fn key_offset(text: Str, at: Int) -> Int {
  opaque

  claim result >= 0

  key(text, at).size
}

// A foreign house spelling makes no difference between the two i's.
pub spec fn dotted(bytes: [u8]) -> [u8] {
  opaque

  claim result.size == bytes.size
  claim every at in 0..bytes.size {
    result[at] == if bytes[at] == 'I' { 'i' } else { bytes[at] }
  }

  bytes.map(byte => if byte == 'I' { 'i' } else { byte })
}

// All of a text's words, as one of the two lists of house spellings compares them.
pub spec fn house_words(text: Str, is_turkish: Bool) -> [u8] {
  whole = key(text, text.size + 1)
  if is_turkish { whole } else { dotted(whole) }
}

// A house spelling is compared in the same forms as any other entry.
pub spec fn is_house_form(form: Str, entry: Str) -> Bool {
  opaque

  is_form_of(form, entry)
}

// The phrase that a house spelling stands for, which leaves out the last zero.
pub spec fn house_phrase(entry: Str, is_turkish: Bool) -> [u8] {
  words = house_words(entry, is_turkish)
  words[..max(words.size - 1, 0)]
}

// Some of a title's bytes, taken for a house spelling of one of the two lists.
pub spec data Occurrence { start: Int, end: Int, is_turkish: Bool }

// It has whole words, and an entry may begin with the first.
pub spec fn Occurrence.fits(self, title: Str) -> Bool {
  0 <= @start < @end <= title.size
    and may_begin_name(title, @start)
    and in_word(title, @end - 1)
    and not in_word(title, @end)
}

// Its words, in the form of a house spelling's phrase.
pub spec fn Occurrence.phrase(self, title: Str) -> [u8] {
  opaque

  (words, from, to) =
    (house_words(title, @is_turkish), key_offset(title, @start), key_offset(title, @end))
  if from <= to <= words.size { words[from..to] } else { [] }
}

// It starts first, or else has more words, or else is the Turkish one.
pub spec fn Occurrence.beats(self, other: Occurrence) -> Bool {
  if @start != other.start { return @start < other.start }
  if @end != other.end { @end > other.end } else { @is_turkish and not other.is_turkish }
}

// Whether the character at `at` is a capital.
pub spec fn is_capital_at(text: Str, at: Int) -> Bool {
  0 <= at < text.size <= Size.max_items()
    and text.bytes.decode_char(at) is some((char, _))
    and letters.case_of(char) is not :lower
}
