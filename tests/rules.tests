// The harm that must never happen, tested as a caller sees it and without the plain version.

import random
import turkishcase { Case, Lexicon }
import unicode
import ./support/calls { converted, converted_word, lexicon_of }
import ./support/characters { all_characters }
import ./support/variants {
  decorated, decorations, near_misses, other_spellings, undecorated, without_case,
}
import ./support/words { Letter, any_phrase, any_word, made_up_name, spelled }

test "a Turkish word keeps its letters" (
  before: Text,
  word: List<Letter>,
  after: Text,
  case: Case,
) {
  names = Lexicon.new(foreign: ["Nike", "slim fit"], protected: ["iPhone"])
  typed = spelled(word, (_, letter) => letter.is_capital)
  is_abbreviation =
    typed.chars.all(char => char is 'Ç' | 'Ğ' | 'Ş' | 'K') or typed.chars.all(char => char == 'I')
  wanted =
    spelled(word, (at, _) => case is :upper or (case is :title and (at == 0 or is_abbreviation)))
  expect converted_word(before, typed, after, case, names) == wanted
}

fn first_letter(text: Str) -> Char { unicode.nfc(text).char_list()[0] }

// Unicode's composed form says whether the marks make another letter of it, such as î.
test "an i or I with marks changes as the letter that it spells would by itself" {
  set_time_limit(120s)
  names = Lexicon.new()
  for mark in all_characters() {
    if not unicode.category(mark).label.starts_with("M") { continue }
    for typed in ["i{mark}", "I{mark}", "i\u{336}{mark}", "I\u{336}{mark}"] {
      for case in Case.all {
        alone = converted("{first_letter(typed)}", case, names)
        expect first_letter(converted(typed, case, names)) == first_letter(alone)
      }
    }
  }
}

test "a foreign word gains no İ or ı" (before: Text, word: List<Letter>, after: Text, case: Case) {
  typed = spelled(word, (_, letter) => letter.is_capital).replace("ı", "i").replace("İ", "I")
  cased = converted_word(before, typed, after, case, Lexicon.new(foreign: [unicode.upper(typed)]))
  expect not cased.contains("İ") and not cased.contains("ı")
}

test "a foreign name is spared whichever dotted i its entry was typed with" (seed: u32) {
  var rng = random.new(seed)
  name = List.filled_by(1 + rng.below(3), _ => any_word(edit rng, 1 + rng.below(9))).join(" ")
  any_i = ["i", "I", "İ", "I\u{307}"]
  var entry = ""
  for char in name.chars {
    if char is 'i' | 'I' { entry.add(any_i[rng.below(any_i.size)]) } else { entry.push_char(char) }
  }

  names = Lexicon.new(foreign: [decorated(edit rng, entry)])
  for typed in [name, unicode.nfc(name), unicode.nfd(name)] {
    lower = unicode.lower(typed)
    upper = Text.from_chars(lower.char_list().map(unicode.upper_char))  // This leaves ß as it is.
    expect converted(lower, :upper, names) == upper
    expect converted(upper, :lower, names) == lower
  }
}

test "a protected spelling is never altered" (before: Text, name: Text, after: Text, case: Case) {
  names = Lexicon.new(foreign: [name, before], protected: [after, name])
  expect converted_word(before, name, after, case, names) == name
}

test "a word with a digit is never altered" (
  before: Text,
  left: List<Letter>,
  digit: u8,
  right: List<Letter>,
  case: Case,
) {
  halves = [left, right].map(half => spelled(half, (_, letter) => letter.is_capital))
  word = halves.join("{digit % 10}")
  expect converted_word(before, word, before, case, Lexicon.new(foreign: [word])) == word
}

test "only the case of letters changes" (title: Text, case: Case) {
  expect without_case(converted(title, case)) == without_case(title)
}

test "a listed name is spared whatever letter it has, in either case" {
  set_time_limit(120s)
  var pairs = List<(Text, Text)>()
  for letter in all_characters() {
    folded = unicode.fold_char(letter)
    if folded != letter and unicode.is_letter(letter) { pairs.push(("{letter}i", "{folded}i")) }
  }

  for (one, other) in pairs {
    for (entry, typed) in [(one, other), (other, one)] {
      expect converted(typed, :upper, Lexicon.new(foreign: [entry])).ends_with("I")
      expect converted(entry, :upper, Lexicon.new(protected: [entry])) == entry
    }
  }
}

test "decorating a title or a list changes nothing else" (seed: u32, case: Case) {
  var rng = random.new(seed)
  title = any_phrase(edit rng, rng.below(30))
  foreign = List.filled_by(6, _ => any_phrase(edit rng, 1 + rng.below(2)))
  protected = List.filled_by(4, _ => any_phrase(edit rng, 1 + rng.below(2)))
  names = lexicon_of(foreign, protected)
  decorated_names = lexicon_of(
    foreign.map(entry => decorated(edit rng, entry)),
    protected.map(entry => decorated(edit rng, entry)),
  )

  wanted = converted(title, case, names)
  for typed in [title, decorated(edit rng, title)] {
    expect undecorated(converted(typed, case, names)) == wanted
    expect undecorated(converted(typed, case, decorated_names)) == wanted
  }
}

test "decorations between an i and its dot change nothing else about a small letter" (
  before: Text,
  word: List<Letter>,
  after: Text,
  seed: u32,
  case: Case,
) {
  var rng = random.new(seed)
  whole = spelled(word, (_, letter) => letter.is_capital)
  names = Lexicon.new(
    turkish_house: List.filled(rng.below(2), spelled(word, (_, _) => rng.below(2) == 0)[..])
  )
  var typed = "", wanted = ""
  letters = converted_word(before, whole, after, case, names).char_list()
  for at, letter in whole.char_list() {
    if letter is not 'i' | 'İ' {
      typed.push_char(letter)
      wanted.push_char(letters[at])
      continue
    }

    marks = decorated(edit rng, "{decorations.char_list()[rng.below(decorations.char_count())]}")
    typed.add("{["i", "I"][rng.below(2)]}{marks}\u{307}")
    wanted.add(if letters[at] == 'i' { "i{marks}" } else { "I{marks}\u{307}" })
  }

  expect converted_word(before, typed, after, case, names) == wanted
}

// So many fill some of the table's groups, and some unlisted words get through the filter.
test "long lists spare each of their names, and no other word" {
  set_time_limit(120s)
  stems = List.filled_by(4000, number => made_up_name(number))
  foreign = stems.flat_map(stem => ["{stem}i", "{stem}x fit"])
  protected = stems.map(stem => "i{stem}X")
  names = lexicon_of(foreign, protected)
  rare = each("", " ẞ")
  for stem in stems {
    title = "{stem}i {stem}x - fit i{stem}X i{stem}x {stem}ii {stem}y fit{rare}"
    big = unicode.upper(stem)
    expect converted(title, :upper, names)
      == "{big}I {big}X - FIT i{stem}X İ{big}X {big}İİ {big}Y FİT{rare}"
  }
}

// A phrase is compared in other ways if it's long or its gaps are, if many others begin as it does,
// and if the title has an uncommon letter or a decoration.
test "an entry spares nothing that only nearly matches it" (seed: u32, is_protected: Bool) {
  set_time_limit(120s)
  var rng = random.new(seed)
  words = "i şi fit mini limited édition collection timberlandçizmesi".words().list()
  entry = List.filled_by(1 + rng.below(9), _ => words[rng.below(words.size)]).join(" ")
  alike = List.filled_by(rng.below(2) * 6, number => "{entry} x {made_up_name(number)}")
  entries = alike + [entry]
  (names, no_names) =
    (if is_protected { lexicon_of([], entries) } else { lexicon_of(entries, []) }, Lexicon.new())

  gap = [" ", " ", " - "][rng.below(3)]
  after = [" iI", " iI", " iI ẞ", " i\u{ad}I"][rng.below(4)]
  for miss in near_misses(entry) + if is_protected { other_spellings(entry) } else { [] } {
    if " {miss} ".contains(" {entry} ") { continue }
    title = "Ii {miss.replace(" ", gap)}{after}"
    expect converted(title, :upper, names) == converted(title, :upper, no_names)
  }

  // The entry itself is spared, and the words around it aren't.
  typed = entry.replace(" ", gap)
  expect converted("Ii {typed}{after}", :upper, names)
    == "Iİ {if is_protected { typed } else { unicode.upper(typed) }}"
      + converted(after, :upper, no_names)
}
