// Lemmas about the model.

part of model

proof fn whole_char(title: Str, at: Int) {
  require 0 <= at < title.size, not is_inner(title, at)
  claim utf8_whole(title.bytes, at), not is_inner(title, at + utf8_width(title.bytes[at]))

  utf8_part(title.bytes, at, title.size)
  utf8_rest(title.bytes[at..])
}

// What valid UTF-8 says about the bytes around an offset.
pub proof fn utf8_around(title: Str, at: Int) {
  spec start = char_start(title, at)

  decreases at

  claim if 0 <= at < title.size {
    0 <= start <= at
      and utf8_whole(title.bytes, start)
      and at < start + utf8_width(title.bytes[start]) <= title.size
      and not is_inner(title, start + utf8_width(title.bytes[start]))
  }

  if 0 <= at < title.size {
    if not is_inner(title, at) {
      whole_char(title, at)
    } else {
      utf8_rest(title.bytes)
      utf8_around(title, at - 1)
      prove start == char_start(title, at - 1)
    }
  }
}

// A character's bytes are all in a word, a stem or a compound, or none is.
pub proof fn goes_with_its_start(title: Str, at: Int) {
  spec start = char_start(title, at)

  claim in_word(title, at) == in_word(title, start)
  claim in_stem(title, at) == in_stem(title, start)
  claim in_compound(title, at) == in_compound(title, start)
}

pub proof fn words_are_in_compounds(title: Str, at: Int) {
  claim if in_word(title, at) { in_compound(title, at) }
}

// A rare letter is in a word, and so are the bytes that go with it.
pub proof fn rare_letters_are_in_words(title: Str, at: Int) {
  claim if is_rare(title, at) {
    in_word(title, at) and in_word(title, at + 1) and not is_ordinary(title)
  }
}

// The letters follow one another, and each byte is in one.
pub proof fn letter_around(title: Str, at: Int) {
  require 0 <= at < title.size

  spec start = letter_start(title, at)
  spec end = start + letter_size(title, start)

  claim starts_letter(title, start), not is_inner(title, start), start <= at < end <= title.size
  claim end == title.size or starts_letter(title, end)
  claim every other in start..end { letter_start(title, other) == start }

  utf8_around(title, at)
}

pub proof fn digit_makes_a_code(title: Str, digit: Int, at: Int) {
  require kind_at(title, digit) is :digit,
    every other in min(at, digit)..=max(at, digit) { in_compound(title, other) }
  decreases max(at - digit, digit - at)
  claim in_code(title, at)

  if at < digit { digit_makes_a_code(title, digit, at + 1) }
  if at > digit { digit_makes_a_code(title, digit, at - 1) }
}

// A byte is in only one word.
pub proof fn goes_by_its_word(title: Str, start: Int, end: Int, at: Int) {
  require is_word(title, start, end), start <= at < end
  claim in_one_alphabet_word(title, at) == is_one_alphabet_word(title, start, end)
}

// A foreign phrase that matches an i or I has an i of its own.
pub proof fn phrase_has_the_i(phrase: [u8], from: Int, title: Str, start: Int, at: Int) {
  spec words = folded(spelled_words(title))

  require from >= 0,
    start >= 0,
    start <= at < spaced.phrase_end(phrase, from, words, start),
    byte_at(title, at) is 'i' | 'I'
  decreases phrase.size - from

  claim phrase.has('i')

  if start < at {
    phrase_has_the_i(
      phrase,
      from + 1,
      title,
      if words[start] == 0 { spaced.gap_end(words, start) } else { start + 1 },
      at,
    )
  }
}

proof fn joins_a_plain_word(entry: Str, size: Int) {
  require 0 <= size <= entry.size, every byte in entry.bytes { byte.is_letter() }
  decreases size
  claim joined_words(entry, size) == entry.bytes[..size]

  if size > 0 { joins_a_plain_word(entry, size - 1) }
}

// A spelling of ASCII letters is found between spaces, and after an apostrophe if it's long enough.
pub proof fn finds_a_plain_word(entry: Str, title: Str, start: Int) {
  spec end = start + entry.size

  require entry.size > 0,
    every byte in entry.bytes { byte.is_letter() },
    appears_at(title.bytes, entry.bytes, start)
  require start == 0
    or title[start - 1] == ' '
    or (title[start - 1] is '\'' | '`' and entry.size >= 4)
  require end == title.size or title[end] == ' '

  claim occurrence_end(phrase_of(entry, is_protected: true), title, start) == end

  joins_a_plain_word(entry, entry.size)
  if entry.size >= 4 { unfold has_characters(title, start, 4) 5 }

  spaced.matches_itself(entry.bytes, 0, spelled_words(title), start)
}

// The tables above agree with `letters`. No letter from U+0180 on is common.
pub proof fn common_characters_have_their_kind() {
  claim every code in 0..0x80 { common_kind(u8(code)) == letters.kind(Char(u8(code))) }
  claim every code in 0..0x80 {
    is_ascii_closer(u8(code)) == letters.is_closer(Char(u8(code)))
  }

  claim every code in 0x80..0x180 {
    not is_second(u8(0xc0 + code / 64), u8(0x80 + code % 64))
      or letters.kind(Char.of(u32(code)) else ' ') is :letter
  }
}

// A byte is a mark to the model if it's inside a character. Otherwise it goes by its character.
pub proof fn has_its_kind(title: Str, at: Int) {
  require 0 <= at < title.size <= Size.max_items()
  claim (kind_at(title, at) is not :mark)
    == (title.bytes.decode_char(at) is some((char, _)) and letters.kind(char) is not :mark)
  claim if title.bytes.decode_char(at) is some((char, _)) {
    kind_at(title, at) == letters.kind(char) and is_closer(title, at) == letters.is_closer(char)
  }

  utf8_around(title, at)
  common_characters_have_their_kind()
}

pub proof fn closer_is_a_stem(title: Str, closer: Char, end: Int) {
  spec start = end - closer.utf8_size()

  require title.size <= Size.max_items(), letters.is_closer(closer)
  require appears_at(title.bytes, utf8_of(Int(closer)), start)

  claim in_stem(title, end - 1)

  prove title.bytes.decode_char(start) == (closer, closer.utf8_size())
  prove letters.kind(closer) is not :mark by {
    prove every code in 0..0x2123 {
      Char.of(u32(code)) is some(other)
        and (not letters.is_closer(other) or letters.kind(other) is not :mark)
    }
  }

  has_its_kind(title, start)
}

pub proof fn micro_sign_is_rare(title: Str, at: Int) {
  require title.size <= Size.max_items(), appears_at(title.bytes, "\u{b5}", at)
  claim starts_letter(title, at), is_rare(title, at), kind_at(title, at) is :letter
  claim in_word(title, at), in_word(title, at + 1), not in_one_alphabet_word(title, at + 1)
}

pub proof fn compares_no_gap(title: Str, from: Int, to: Int, is_bare: Bool, is_folded: Bool) {
  require 0 <= from <= to, every at in from..to { not starts_word(title, at) }
  decreases to - from
  claim compared_words(title, to, is_bare, is_folded)
    == compared_words(title, from, is_bare, is_folded)

  if from < to { compares_no_gap(title, from, to - 1, is_bare, is_folded) }
}

pub proof fn compares_in_order(title: Str, from: Int, to: Int, is_bare: Bool, is_folded: Bool) {
  require 0 <= from <= to
  decreases to - from
  claim compared_words(title, from, is_bare, is_folded)
    .is_prefix_of(compared_words(title, to, is_bare, is_folded))

  if from < to { compares_in_order(title, from, to - 1, is_bare, is_folded) }
}

// A word has no 0 or 1, and doesn't begin with a decoration.
pub proof fn word_is_whole(title: Str, start: Int, end: Int) {
  require is_word(title, start, end), title.size <= Size.max_items()

  spec typed = title.bytes[start..end]

  claim spaced.word_end(spelled_words(title), start) == end
  claim spaced.is_whole_word(typed), spaced.is_whole_word(folded(spelled_words(title))[start..end])
  claim letters.without_decorations(typed).size > 0

  has_its_kind(title, start)
  utf8_around(title, start)
  utf8_around(title, end)
  prove every at in start..end { title.bytes[at] > 1 }
  prove start + utf8_width(title.bytes[start]) <= end
  if title.bytes.decode_char(start) is some((first, _)) {
    decoration_is_a_mark(first)
    prove utf8_chars(typed)[0] == Int(first)
    prove Char.of(u32.wrap(Int(first))) == first
  }
}

proof fn decoration_is_a_mark(char: Char) {
  claim if letters.is_decoration(char) { letters.kind(char) is :mark }

  // The characters that `kind` names are all among these.
  prove every code in 0..0x2020 {
    Char.of(u32(code)) is some(other)
      and (not letters.is_decoration(other) or letters.kind(other) is :mark)
  }
}

// A parted dot has two bytes, and follows a whole decoration.
pub proof fn around_a_parted_dot(title: Str, at: Int) {
  require is_parted_dot(title, at)

  spec before = letter_start(title, at - 1)

  claim at > 0, starts_letter(title, at), letter_size(title, at) == 2, not is_rare(title, at)
  claim byte_at(title, at) == 0xcc, byte_at(title, at + 1) == 0x87, not is_ordinary(title)
  claim starts_letter(title, before), before + letter_size(title, before) == at
  claim is_uncommon(title, before), not is_rare(title, before), not is_parted_dot(title, before)

  utf8_around(title, at)
  utf8_around(title, at - 1)
  letter_around(title, at - 1)
  start = char_start(title, at - 1)
  has_its_kind(title, start)
  if title.bytes.decode_char(start) is some((char, _)) {
    prove letters.is_decoration(char)
    decoration_is_a_mark(char)
    prove char != '\u{307}'
  }
}

// Only marks lie between a parted dot and its i, so they're in the same word.
pub proof fn dot_is_in_the_word_of_its_i(title: Str, start: Int, end: Int, at: Int) {
  require is_parted_dot(title, at), is_word(title, start, end), start <= at < end
  claim start <= i_of_parted_dot(title, at) < at

  has_its_kind(title, start)
  prove kind_at(title, start) is not :mark
  if title.bytes.decode_char(start) is some((char, _)) { decoration_is_a_mark(char) }
}

// The byte that's `k`th in the part for `at` is a zero only between words, and it's inside a
// character of the key just if it's inside one of the text.
pub spec fn is_key_byte(text: Str, at: Int, k: Int, byte: u8) -> Bool {
  byte != 1
    and (byte != 0) == in_word(text, at)
    and (byte != 0 or (in_word(text, at - 1) and k == 0))
    and (0x80 <= byte < 0xc0) == (k > 0 or (in_word(text, at) and is_inner(text, at)))
}

proof fn about_looked_up_key(text: Str, at: Int) {
  require text.size <= Size.max_items(), is_rare(text, at) or is_uncommon(text, at)

  spec part = looked_up_key(text, at)

  claim every k in 0..part.size { (0x80 <= part[k] < 0xc0) == (k > 0) }
  claim kind_at(text, at) is :mark or part.size > 0

  utf8_around(text, at)
  has_its_kind(text, at)
  if text.bytes.decode_char(at) is some((char, size)) {
    decoration_is_a_mark(char)
    prove letters.kind('\u{307}') is :mark
    prove text.bytes[at..at + size] == utf8_of(Int(char))
    utf8_one(Int(char))
    prove unicode.folded(utf8_of(Int(char))) == utf8_of(Int(unicode.fold_char(char)))
  }
}

// Only `fold_simple` knows that folding gives no 0 or 1, so this has to be told.
pub proof fn about_key_part(text: Str, at: Int) {
  spec part = key_part(text, at)

  require text.size <= Size.max_items()
  require not (in_word(text, at) and is_uncommon(text, at)) or not (part.has(0) or part.has(1))

  claim every k in 0..part.size { is_key_byte(text, at, k, part[k]) }

  if is_rare(text, at) or is_uncommon(text, at) { about_looked_up_key(text, at) }
}

// Each letter adds to the key, and so do a word's start and its end.
pub proof fn key_part_size(text: Str, at: Int) {
  require text.size <= Size.max_items()
  claim in_word(text, at) or key_part(text, at) == if in_word(text, at - 1) { [0] } else { [] }
  claim if starts_word(text, at) or kind_at(text, at) is :letter { key_part(text, at).size > 0 }
  claim at < 0 or key_offset(text, at + 1) == key_offset(text, at) + key_part(text, at).size

  if is_rare(text, at) or is_uncommon(text, at) { about_looked_up_key(text, at) }
}

pub proof fn key_grows(text: Str, size: Int, later: Int) {
  require size <= later
  decreases later - size
  claim key(text, size).is_prefix_of(key(text, later)),
    key_offset(text, size) <= key_offset(text, later)

  if size < later { key_grows(text, size, later - 1) }
}

// Between words, the key so far ends with a zero.
pub proof fn key_ends_a_word(text: Str, size: Int) {
  require not in_word(text, size - 1)
  decreases size
  claim spaced.byte_or_zero(key(text, size), key_offset(text, size) - 1) == 0

  if size > 0 and not in_word(text, size - 2) { key_ends_a_word(text, size - 1) }
}
