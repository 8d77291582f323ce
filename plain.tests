// The plain version, which the tests compare the package with. It goes a character at a time, tries
// every entry at every word, and calls none of the package's code.

import unicode
import ./core/letters { Case }

// `places` has the source offset and the output offset of each letter, and then of the end.
pub data Answer { text: Text, places: List<(Int, Int)> }

// A word is the characters from `start` to `end`. A suffix, as in "Nike'ın", counts as one too.
data Word { start: Int, end: Int, text: Text, is_suffix: Bool }

fn is_in(char: Char, group: Str) -> Bool { unicode.category(char).label.starts_with(group) }

fn is_mark(char: Char) -> Bool { is_in(char, "M") or char == '\u{ad}' }

// Tests each character, except that a mark gets the answer of the character before it.
fn flags(chars: [Char], is_set: fn(Char) -> Bool) -> List<Bool> {
  var found = List<Bool>()
  for char in chars {
    found.push(if is_mark(char) { found.last() else false } else { is_set(char) })
  }

  found
}

fn runs(is_set: [Bool]) -> List<(Int, Int)> {
  var found = List<(Int, Int)>(), start = 0
  for at in 0..=is_set.size {
    if at < is_set.size and is_set[at] { continue }
    if start < at { found.push((start, at)) }
    start = at + 1
  }

  found
}

fn is_apostrophe(char: Char) -> Bool { "'’`´‘\u{2bc}".contains("{char}") }

fn is_alphanumeric(char: Char) -> Bool {
  (is_in(char, "L") or is_in(char, "N")) and not is_apostrophe(char)
}

fn words_of(chars: [Char]) -> List<Word> {
  may_take_suffix =
    flags(chars, char => is_alphanumeric(char) or ".!+%°®™©₺$€£)”".contains("{char}"))
  var suffix_starts = Set<Int>()
  for at in 1..chars.size {
    if is_apostrophe(chars[at]) and may_take_suffix[at - 1] {
      suffix_starts.add(at + 1 + marks_after(chars, at).size)
    }
  }

  runs(flags(chars, is_alphanumeric)).map(((start, end)) => Word {
    start,
    end,
    text: Text.from_chars(chars[start..end]),
    is_suffix: suffix_starts.has(start),
  })
}

fn is_decoration(char: Char) -> Bool {
  lines = "\u{305}\u{332}\u{333}\u{334}\u{335}\u{336}\u{337}\u{338}\u{33f}\u{35e}\u{35f}"
  is_mark(char)
    and (unicode.is_default_ignorable(char) or is_in(char, "Me") or lines.contains("{char}"))
}

fn undecorated(text: Str) -> Text {
  Text.from_chars(text.char_list().filter(char => not is_decoration(char)))
}

fn may_begin_name(word: Word) -> Bool {
  not word.is_suffix or word.text.char_list().count(char => not is_mark(char)) >= 4
}

fn is_numeral(word: Word) -> Bool {
  chars = undecorated(word.text).char_list()
  for at, char in chars {
    if char == 'I' and not marks_after(chars, at).is_empty() { return false }
  }

  chars.all(char => is_mark(char) or char is 'I' | 'V' | 'X')
}

fn is_abbreviation(word: Word) -> Bool {
  consonants = "BCÇDFGĞHJKLMNPQRSŞTVWXZ".char_list()
  typed = word.text.char_list().filter(char => not is_mark(char))
  not word.is_suffix
    and typed.size >= 2
    and (typed.all(char => consonants.has(char)) or is_numeral(word))
}

// Says for each word whether it's part of an occurrence of some entry.
fn listed(words: [Word], entries: [Text], key: fn(Str) -> Text) -> List<Bool> {
  keys = words.map(word => key(undecorated(word.text)))
  var found = List.filled(words.size, false)
  for entry in entries.map(entry => undecorated(entry)) {
    for form in [entry, unicode.nfc(entry), unicode.nfd(entry)] {
      wanted = words_of(form.char_list()).map(word => key(word.text))
      for first, word in words {
        end = first + wanted.size
        if end <= words.size and keys[first..end] == wanted and may_begin_name(word) {
          found[first..end].fill(true)
        }
      }
    }
  }

  found
}

// Says for each character whether it's in a size or a stock code.
fn in_codes(chars: [Char]) -> List<Bool> {
  joiners = "-_/.\u{2010}\u{2011}".char_list()
  is_joined =
    flags(chars, char => is_alphanumeric(char) or is_apostrophe(char) or joiners.has(char))
  var found = List.filled(chars.size, false)
  for (start, end) in runs(is_joined) {
    found[start..end].fill(chars[start..end].any(char => is_in(char, "N")))
  }

  found
}

fn marks_after(chars: [Char], at: Int) -> [Char] {
  rest = chars[at + 1..]
  rest[..rest.find_where(char => not is_mark(char)) else rest.size]
}

fn is_accent(mark: Char) -> Bool { not unicode.nfc("I{mark}").starts_with("I") }

fn recased(letter: Char, case: Case, is_turkish: Bool) -> Char {
  if is_turkish and letter == 'i' and case is not :lower { return 'İ' }
  if is_turkish and letter == 'I' and case is :lower { return 'ı' }
  match case {
    :upper => unicode.upper_char(letter)
    :lower => unicode.lower_char(letter)
    :title => unicode.title_char(letter)
  }
}

// Whether this is a dot above that follows an i or I, with nothing but decorations between them.
fn is_dot_of_i(chars: [Char], at: Int) -> Bool {
  chars[at] == '\u{307}'
    and chars[..at].last_where(char => not is_decoration(char)) is some('i' | 'I')
}

// Has i for every İ, whole or decomposed.
fn with_i_for_dotted_capitals(entry: Text) -> Text {
  var chars = List<Char>(), last = ' '
  for char in undecorated(entry).chars {
    if last == 'I' and char == '\u{307}' {
      chars[chars.size - 1] = 'i'
    } else {
      chars.push(if char == 'İ' { 'i' } else { char })
    }

    last = char
  }

  Text.from_chars(chars)
}

// The positions of the characters that count when a word is compared with a house spelling's.
fn compared_places(chars: [Char], word: Word) -> List<Int> {
  List
    .filled_by(word.end - word.start, offset => word.start + offset)
    .filter(at => not is_decoration(chars[at]) and not is_dot_of_i(chars, at))
}

fn house_key(chars: [Char], word: Word, is_foreign: Bool) -> List<Char> {
  compared_places(chars, word).map(at => match chars[at] {
    'i' | 'I' | 'İ' | 'ı' if is_foreign => 'i'
    'I' => if marks_after(chars, at).any(is_accent) { 'i' } else { 'ı' }
    'İ' => 'i'
    else => unicode.fold_char(chars[at])
  })
}

// A house spelling covers a word, and has these letters for it. The lowest rank wins.
data Cover { rank: (Int, Int, Bool, Int), is_foreign: Bool, letters: List<Char> }

// Adds every occurrence of each of one list's house spellings to the covers of its words.
fn add_covers(
  chars: [Char],
  words: [Word],
  entries: [Text],
  is_foreign: Bool,
  edit covers: [List<Cover>],
) {
  keys = words.map(word => house_key(chars, word, is_foreign))
  for number, entry in entries.map(entry => undecorated(entry)) {
    for form in [entry, unicode.nfc(entry), unicode.nfd(entry)].map(form => form.char_list()) {
      entry_words = words_of(form)
      wanted = entry_words.map(word => house_key(form, word, is_foreign))
      for first, word in words {
        end = first + wanted.size
        if end > words.size or keys[first..end] != wanted or not may_begin_name(word) { continue }
        for offset, entry_word in entry_words {
          covers[first + offset].push(Cover {
            rank: (first, -wanted.size, is_foreign, number),
            is_foreign,
            letters: compared_places(form, entry_word).map(at => form[at]),
          })
        }
      }
    }
  }
}

fn case_of(letter: Char) -> Case {
  if is_in(letter, "Lu") { :upper } else if is_in(letter, "Lt") { :title } else { :lower }
}

pub fn convert(
  title: Str,
  case: Case,
  foreign: [Text],
  protected: [Text],
  foreign_house: [Text] = [],
  turkish_house: [Text] = [],
) -> Answer {
  chars = title.char_list()
  words = words_of(chars)
  is_foreign = listed(words, foreign + foreign.map(with_i_for_dotted_capitals), unicode.fold_simple)
  is_protected = listed(words, protected, text => "{text}")
  is_code = in_codes(chars)
  var covers = List.filled(words.size, List<Cover>())
  add_covers(chars, words, foreign_house, is_foreign: true, edit covers)
  add_covers(chars, words, turkish_house, is_foreign: false, edit covers)

  // What each character becomes. It's none for a dot above that became part of its i.
  var output: List<Char?> = chars.map(char => some(char))
  for index, word in words {
    if is_protected[index] or is_code[word.start] { continue }
    cover = covers[index].min_by(cover => cover.rank)
    has_plain_i = cover?.is_foreign else false
    places = if cover is none { [] } else { compared_places(chars, word) }
    is_all_capitals = is_abbreviation(word)
    for at in word.start..word.end {
      letter = chars[at]
      if is_dot_of_i(chars, at) {
        owner = chars[..at].find_last_where(char => not is_mark(char)) else panic("it has an i")
        if has_plain_i or output[owner] == 'i' { output[at] = none }
      }

      if is_mark(letter) { continue }
      marks = marks_after(chars, at)
      is_last = at + 1 + marks.size == word.end
      is_initial = at == word.start and not word.is_suffix
      var wanted = if case is :title and not is_initial { Case.lower } else { case }
      if case is :title and is_all_capitals { wanted = :upper }
      var house_letter: Char? = none
      if case is :title and cover is some(winner) {
        model = winner.letters[places.find(at) else panic("every letter is compared")]
        (wanted, house_letter) = (case_of(model), model)
      }

      next_letter = chars[at + 1..word.end].first_where(char => not is_mark(char))
      is_micro =
        letter == '\u{b5}' or (letter == '\u{3bc}' and next_letter is some('a'..='z' | 'A'..='Z'))
      if is_micro and house_letter != '\u{39c}' {
        output[at] = letter
      } else if has_plain_i and letter is 'i' | 'I' | 'İ' | 'ı' {
        output[at] = if wanted is :lower { 'i' } else { 'I' }
      } else if house_letter == 'ẞ' {
        output[at] = 'ẞ'
      } else if letter is 'i' | 'I' and marks.first() == '\u{307}' {
        output[at] = recased('İ', wanted, true)
        output[at + 1] = none
      } else if letter == 'Σ' and wanted is :lower and word.start < at and is_last {
        output[at] = 'ς'
      } else {
        has_accent = marks.any(is_accent)
        output[at] = recased(letter, wanted, not is_foreign[index] and not has_accent)
      }
    }
  }

  var answer = Answer { text: "", places: [] }, offset = 0
  for at, char in chars {
    if output[at] is some(written) {
      answer.places.push((offset, answer.text.size))
      answer.text.push_char(written)
    }

    offset += char.utf8_size()
  }

  answer.places.push((offset, answer.text.size))
  answer
}

test "the plain version follows each convention, and spares brands and codes" {
  title = "NIKE'ın iPhone kılıfı İNCE tsh-41-blk"
  cased = Case.all.map(case => convert(title, case, ["Nike"], ["iPhone"]).text)
  expect cased == [
    "NIKE'IN iPhone KILIFI İNCE tsh-41-blk",
    "nike'ın iPhone kılıfı ince tsh-41-blk",
    "Nike'ın iPhone Kılıfı İnce tsh-41-blk",
  ]
}

test "the plain version's offsets follow letters that change their size" {
  expect convert("iıa", :upper, [], []).places == [(0, 0), (1, 2), (3, 3), (4, 4)]
  expect convert("I\u{307}A", :lower, [], []).places == [(0, 0), (3, 1), (4, 2)]
}

test "the plain version restores house spellings, and each word goes by one match" {
  title = "NİKE AIR WINFLO İLE ILE nıke XL"
  house: List<Text> = ["AIR Winflo", "NIKE", "Nike Air", "nike air", "xl"]
  cased = Case.all.map(case => convert(title, case, [], ["XL"], house, ["ile"]).text)
  expect cased == [
    "NIKE AIR WINFLO İLE ILE NIKE XL",
    "nike air winflo ile ıle nike XL",
    "Nike Air Winflo ile Ile NIKE XL",
  ]
}
