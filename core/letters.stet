// The rules for one character: what part it plays in a word, and how its case changes.

import unicode

// The case of a whole text or of one letter. A letter's title case is the one that begins a word.
pub type Case = upper | lower | title

// What's asked of one letter. `listed_upper` is an uppercase letter that a house spelling lists, in
// title text. Nothing else makes a capital of ß or a micro sign.
pub table Wanted | case: Case {
  upper          | :upper
  lower          | :lower
  title          | :title
  listed_upper   | :upper
}

// Turkish pairs i with İ and ı with I. The foreign convention is Unicode's, which pairs i with I.
// In a foreign house spelling, İ and ı are taken for that pair too.
pub type Convention = turkish | foreign | plain_i

// A `mark` belongs to the character before it. A `joiner` holds the parts of a stock code together,
// and so does an `apostrophe`, which also sets a suffix off from a name.
pub type Kind = letter | digit | mark | joiner | apostrophe | other

const soft_hyphen: Char = '\u{ad}'
const dot_above: Char = '\u{307}'
const micro_sign: Char = '\u{b5}'
const small_mu: Char = '\u{3bc}'

pub fn kind(char: Char) -> Kind {
  match char {
    '\'' | '’' | '`' | '´' | '‘' | '\u{2bc}' => :apostrophe     // The last is a letter to Unicode.
    '-' | '_' | '/' | '.' | '\u{2010}' | '\u{2011}' => :joiner  // The last two are hyphens too.
    else => match unicode.category(char) {
      :uppercase_letter | :lowercase_letter | :titlecase_letter => :letter
      :modifier_letter | :other_letter => :letter
      :decimal_number | :letter_number | :other_number => :digit
      :nonspacing_mark | :spacing_mark | :enclosing_mark => :mark
      else => if char == soft_hyphen { :mark } else { :other }
    }
  }
}

// A *closer* takes a suffix as a word does, as in "A.Ş.'nin" and "Nike®'ın".
pub fn is_closer(char: Char) -> Bool {
  char is '.' | '!' | '+' | '%' | '$' | ')' | '°' | '®' | '™' | '©' | '₺' | '€' | '£' | '”'
}

// Whether this is a mark that's no part of a word's spelling. It's invisible, or it draws a line
// over, under or through its letter, or a shape around it.
pub fn is_decoration(char: Char) -> Bool {
  match unicode.category(char) {
    :nonspacing_mark => unicode.is_default_ignorable(char) or is_line(char)
    :enclosing_mark => true
    else => char == soft_hyphen
  }
}

fn is_line(mark: Char) -> Bool {
  mark is '\u{305}' | '\u{332}'..='\u{338}' | '\u{33f}' | '\u{35e}' | '\u{35f}'
}

pub spec fn without_decorations(text: [u8]) -> [u8] {
  utf8_chars(text).flat_map(code => match Char.of(u32.wrap(code)) {
    some(char) if not is_decoration(char) => utf8_of(Int(char))
    else => []
  })
}

pub fn undecorated(text: Str) -> Text {
  claim result.bytes == without_decorations(text.bytes)
  claim every byte in result.bytes { text.bytes.has(byte) }

  var bare = ""
  bare.reserve(text.size)
  for char in text.chars {
    invariant bare.bytes + without_decorations(_rest.bytes) == without_decorations(text.bytes)
    invariant every byte in bare.bytes + _rest.bytes { text.bytes.has(byte) }

    if not is_decoration(char) { bare.push_char(char) }
  }

  bare
}

// Returns a text with i for every İ, whole or decomposed, and without its decorations. It's none if
// there's no İ.
pub fn with_i_for_dotted_capitals(text: Str) -> Text? {
  if text.bytes.is_ascii() { return none }
  bare = undecorated(text)
  replaced = bare.replace("İ", "i").replace("I\u{307}", "i")
  if replaced == bare { none } else { replaced }
}

// Returns the marks that a text begins with.
pub fn leading_marks(text: Str) -> Str {
  claim result.size <= text.size

  unicode.split_prefix_where(text, char => kind(char) is :mark).0
}

// Returns where the marks from `at` on end.
inline fn after_marks(text: Str, at: Size) -> Size {
  require at <= text.size, text.is_boundary(at)
  claim result <= text.size

  at + leading_marks(text[at..]).size
}

// Whether the marks of the ASCII letter at `at` are all decorations.
pub fn is_only_decorated(text: Str, at: Size) -> Bool {
  require at < text.size, text.is_boundary(at + 1)
  claim if result { not appears_at(text.bytes, "\u{307}", at + 1) }
  claim never panics
  claim terminates

  for char in text[at + 1..].chars {
    if not is_decoration(char) { return kind(char) is not :mark }
  }

  true
}

// Whether this mark makes another letter of an I, as the circumflex does in Î. The three that are
// named stand for other accents, and only compose once they've been replaced by those.
fn is_accent(mark: Char) -> Bool {
  unicode.compose_chars('I', mark) is not none or mark is '\u{340}' | '\u{341}' | '\u{344}'
}

// A character that has no case counts as small.
pub fn case_of(char: Char) -> Case {
  match unicode.category(char) {
    :uppercase_letter => :upper
    :titlecase_letter => :title
    else => :lower
  }
}

pub fn change_case(letter: Char, case: Case, convention: Convention) -> Char {
  claim if convention is :turkish and letter is 'i' | 'İ' {
    result == if case is :lower { 'i' } else { 'İ' }
  }

  claim if convention is :turkish and letter is 'ı' | 'I' {
    result == if case is :lower { 'ı' } else { 'I' }
  }

  claim if convention is :foreign and letter is 'i' | 'I' {
    result == if case is :lower { 'i' } else { 'I' }
  }

  claim if convention is :plain_i and letter is 'i' | 'I' | 'İ' | 'ı' {
    result == if case is :lower { 'i' } else { 'I' }
  }

  // No letter grows by more than one byte.
  claim result.utf8_size() <= letter.utf8_size() + 1 by { small_letters_stay_small(letter) }

  (small, capital): (Char, Char) = match letter {
    'i' | 'I' if convention is :foreign => ('i', 'I')
    'i' | 'I' | 'İ' | 'ı' if convention is :plain_i => ('i', 'I')
    'i' | 'İ' => ('i', 'İ')
    'ı' | 'I' => ('ı', 'I')
    else => return match case {
      :upper => unicode.upper_char(letter)
      :lower => unicode.lower_char(letter)
      :title => unicode.title_char(letter)
    }
  }

  if case is :lower { small } else { capital }
}

spec fn grows_by_one_at_most(letter: Char) -> Bool {
  limit = letter.utf8_size() + 1
  unicode.upper_char(letter).utf8_size() <= limit
    and unicode.lower_char(letter).utf8_size() <= limit
    and unicode.title_char(letter).utf8_size() <= limit
}

// Only a character of one or two bytes has room to grow by two, so the prover tries all of those.
proof fn small_letters_stay_small(letter: Char) {
  claim grows_by_one_at_most(letter)

  prove every code in 0..0x800 {
    Char.of(u32(code)) is some(small) and grows_by_one_at_most(small)
  }

  if Int(letter) < 0x800 { prove Char.of(u32(Int(letter))) == letter }
}

// Takes the last byte of a common letter other than ı and İ, and changes its case if asked to.
pub inline fn flipped(byte: u8, is_changed: Bool) -> u8 {
  case_bit: u8 = if (byte | 1) == 0x9f { 0x01 } else { 0x20 }  // Ğ, ğ, Ş and ş end so.
  byte ^ if is_changed { case_bit } else { 0 }
}

// Case-folds a byte of a common letter, given the byte before it. İ stays apart from i.
pub fn folded_byte(before: u8, byte: u8) -> u8 {
  match (before, byte) {
    (_, 'A'..='Z') | (0xc3, 0x80..=0x96 | 0x98..=0x9d) => byte + 0x20
    (0xc4 | 0xc5, 0x9e) => 0x9f
    else => byte
  }
}

// Returns the character that starts at `at`, and its size.
pub fn char_at(text: Str, at: Size) -> (Char, Size) {
  require at < text.size, text.is_boundary(at)
  claim text.bytes.decode_char(at) == result
  claim never panics

  proof utf8_part(text.bytes, at, text.size)
  text.bytes.decode_char(at) else panic("a character starts here")
}

// Changes the case of the letter at `at`, with every rule that's special to some letter. Returns
// the new letter, and the number of bytes that it replaces. `is_in_word` is asked about the bytes
// around a Σ, and may be given the text's size.
pub inline fn change_case_at(
  text: Str,
  at: Size,
  wanted: Wanted,
  convention: Convention,
  is_in_word: fn(Size) -> Bool,
) -> (Char, Size) {
  require at < text.size, text.is_boundary(at)
  spec has_dot = text[at] is 'i' | 'I' and appears_at(text.bytes, "\u{307}", at + 1)

  claim result.1 == if has_dot { 3 } else { utf8_width(text[at]) }
  claim result.0.utf8_size() <= result.1 + 1
  claim if convention is :plain_i and text[at] is 'i' | 'I' {
    result.0 == if wanted is :lower { 'i' } else { 'I' }
  }

  claim if text[at] == 'I' and not has_dot and wanted is not :lower { result.0 == 'I' }
  claim if appears_at(text.bytes, "\u{b5}", at) and wanted is not :listed_upper {
    result.0 == '\u{b5}'
  }

  (letter, size) = char_at(text, at)
  match letter {
    'i' | 'I' => if text.bytes.decode_char(at + size) is some((next, next_size)) {
      if next == dot_above {
        return (change_case('İ', wanted.case, convention), size + next_size)
      }

      if leading_marks(text[at + size..]).chars.any(is_accent) {
        return (change_case(letter, wanted.case, :foreign), size)
      }
    }

    'ß' if wanted is :listed_upper => return ('ẞ', size)

    // A micro sign stays small, since its capital looks like M.
    '\u{b5}' | '\u{3bc}' if wanted is :upper | :title and is_micro(text, at) =>
      return (letter, size)

    // A small sigma has another form at the end of a word of several letters.
    'Σ' if wanted is :lower and at > 0 and is_in_word(at - 1) => {
      if not is_in_word(after_marks(text, at + size)) { return ('ς', size) }
    }

    else => {}
  }

  (change_case(letter, wanted.case, convention), size)
}

// Whether the letter at `at` stands for a millionth, as in "µg". A Greek mu is often typed for the
// sign, and is taken for it before an ASCII letter.
fn is_micro(text: Str, at: Size) -> Bool {
  require at < text.size, text.is_boundary(at)

  (letter, size) = char_at(text, at)
  if letter != small_mu { return letter == micro_sign }
  next = after_marks(text, at + size)
  next < text.size and text[next].is_letter()
}

// If a dot above is at `at` that belongs to an i or I, returns where that letter is. Only
// decorations may part them.
pub fn i_of_dot(text: Str, at: Size) -> Size? {
  require at < text.size, text.is_boundary(at)
  claim if result is some(i) {
    char_at(text, at).0 == dot_above
      and i < at
      and text[i] is 'i' | 'I'
      and every later in i + 1..at {
        if text.bytes.decode_char(later) is some((char, _)) { is_decoration(char) }
      }
  }

  if char_at(text, at).0 != dot_above { return none }
  for before in reverse 0..at {
    invariant every later in before..at {
      if text.bytes.decode_char(later) is some((char, _)) { is_decoration(char) }
    }

    if text.bytes.decode_char(before) is some((char, _)) and not is_decoration(char) {
      return if char is 'i' | 'I' { before } else { none }
    }
  }

  none
}

// The same, if something does part the dot from its i. It takes any offset.
pub fn i_of_parted_dot(text: Str, at: Size) -> Size? {
  claim never panics
  claim terminates

  if 0 < at < text.size and text[at] == 0xcc and text[at - 1] >= 0x80 {
    i_of_dot(text, at)
  } else {
    none
  }
}

// Whether the character at `at` is left out when a word is compared with a house spelling.
pub fn is_ignored(text: Str, at: Size) -> Bool {
  require at < text.size, text.is_boundary(at)
  claim never panics
  claim terminates

  is_decoration(char_at(text, at).0) or i_of_dot(text, at) is not none
}

// Whether the i or I at `at` is a dotted one, as it is to Turkish lowercase.
pub fn is_dotted(text: Str, at: Size) -> Bool {
  require at < text.size, text.is_boundary(at + 1)
  claim never panics
  claim terminates

  text[at] == 'i' or leading_marks(text[at + 1..]).chars.any(is_accent)
}
