// The harm that must never happen, tested as a caller sees it and without the plain version.

import random
import turkishcase { Case, Lexicon }
import unicode
import ./support/calls { converted, converted_word, lexicon_of, title_text }
import ./support/characters { all_characters }
import ./support/variants {
  apostrophes_and_rest, decorated, decorations, mistyped, near_misses, other_spellings, retyped,
  undecorated, without_case,
}
import ./support/words { Letter, any_phrase, any_word, made_up_name, spelled }

test "a Turkish word keeps its letters" (
  before: Text,
  word: List<Letter>,
  after: Text,
  case: Case,
) {
  names = Lexicon.new(foreign: ["Nike", "slim fit"], protected: ["iPhone"])
  typed = spelled(word, (_, letter) => letter.is_capital)
  is_abbreviation =
    typed.chars.all(char => char is 'Ç' | 'Ğ' | 'Ş' | 'K') or typed.chars.all(char => char == 'I')
  wanted =
    spelled(word, (at, _) => case is :upper or (case is :title and (at == 0 or is_abbreviation)))
  expect converted_word(before, typed, after, case, names) == wanted
}

fn first_letter(text: Str) -> Char { unicode.nfc(text).char_list()[0] }

// Unicode's composed form says whether the marks make another letter of it, such as î.
test "an i or I with marks changes as the letter that it spells would by itself" {
  set_time_limit(120s)
  names = Lexicon.new()
  for mark in all_characters() {
    if not unicode.category(mark).label.starts_with("M") { continue }
    for typed in ["i{mark}", "I{mark}", "i\u{336}{mark}", "I\u{336}{mark}"] {
      for case in Case.all {
        alone = converted("{first_letter(typed)}", case, names)
        expect first_letter(converted(typed, case, names)) == first_letter(alone)
      }
    }
  }
}

test "a foreign word gains no İ or ı" (before: Text, word: List<Letter>, after: Text, case: Case) {
  typed = spelled(word, (_, letter) => letter.is_capital).replace("ı", "i").replace("İ", "I")
  cased = converted_word(before, typed, after, case, Lexicon.new(foreign: [unicode.upper(typed)]))
  expect not cased.contains("İ") and not cased.contains("ı")
}

test "a foreign name is spared whichever dotted i its entry was typed with" (seed: u32) {
  var rng = random.new(seed)
  name = List.filled_by(1 + rng.below(3), _ => any_word(edit rng, 1 + rng.below(9))).join(" ")
  any_i = ["i", "I", "İ", "I\u{307}"]
  var entry = ""
  for char in name.chars {
    if char is 'i' | 'I' { entry.add(any_i[rng.below(any_i.size)]) } else { entry.push_char(char) }
  }

  names = Lexicon.new(foreign: [decorated(edit rng, entry)])
  for typed in [name, unicode.nfc(name), unicode.nfd(name)] {
    lower = unicode.lower(typed)
    upper = Text.from_chars(lower.char_list().map(unicode.upper_char))  // This leaves ß as it is.
    expect converted(lower, :upper, names) == upper
    expect converted(upper, :lower, names) == lower
  }
}

test "a protected spelling is never altered" (before: Text, name: Text, after: Text, case: Case) {
  names = Lexicon.new(foreign: [name, before], protected: [after, name])
  expect converted_word(before, name, after, case, names) == name
}

test "a word with a digit is never altered" (
  before: Text,
  left: List<Letter>,
  digit: u8,
  right: List<Letter>,
  case: Case,
) {
  halves = [left, right].map(half => spelled(half, (_, letter) => letter.is_capital))
  word = halves.join("{digit % 10}")
  expect converted_word(before, word, before, case, Lexicon.new(foreign: [word])) == word
}

test "only the case of letters changes" (title: Text, case: Case) {
  expect without_case(converted(title, case)) == without_case(title)
}

test "a listed name is spared whatever letter it has, in either case" {
  set_time_limit(120s)
  var pairs = List<(Text, Text)>()
  for letter in all_characters() {
    folded = unicode.fold_char(letter)
    if folded != letter and unicode.is_letter(letter) { pairs.push(("{letter}i", "{folded}i")) }
  }

  for (one, other) in pairs {
    for (entry, typed) in [(one, other), (other, one)] {
      expect converted(typed, :upper, Lexicon.new(foreign: [entry])).ends_with("I")
      expect converted(entry, :upper, Lexicon.new(protected: [entry])) == entry
    }
  }
}

test "decorating a title or a list changes nothing else" (seed: u32, case: Case) {
  var rng = random.new(seed)
  title = any_phrase(edit rng, rng.below(30))
  foreign = List.filled_by(6, _ => any_phrase(edit rng, 1 + rng.below(2)))
  protected = List.filled_by(4, _ => any_phrase(edit rng, 1 + rng.below(2)))
  names = lexicon_of(foreign, protected)
  decorated_names = lexicon_of(
    foreign.map(entry => decorated(edit rng, entry)),
    protected.map(entry => decorated(edit rng, entry)),
  )

  wanted = converted(title, case, names)
  for typed in [title, decorated(edit rng, title)] {
    expect undecorated(converted(typed, case, names)) == wanted
    expect undecorated(converted(typed, case, decorated_names)) == wanted
  }
}

test "decorations between an i and its dot change nothing else about a small letter" (
  before: Text,
  word: List<Letter>,
  after: Text,
  seed: u32,
  case: Case,
) {
  var rng = random.new(seed)
  whole = spelled(word, (_, letter) => letter.is_capital)
  names = Lexicon.new(
    turkish_house: List.filled(rng.below(2), spelled(word, (_, _) => rng.below(2) == 0)[..])
  )
  var typed = "", wanted = ""
  letters = converted_word(before, whole, after, case, names).char_list()
  for at, letter in whole.char_list() {
    if letter is not 'i' | 'İ' {
      typed.push_char(letter)
      wanted.push_char(letters[at])
      continue
    }

    marks = decorated(edit rng, "{decorations.char_list()[rng.below(decorations.char_count())]}")
    typed.add("{["i", "I"][rng.below(2)]}{marks}\u{307}")
    wanted.add(if letters[at] == 'i' { "i{marks}" } else { "I{marks}\u{307}" })
  }

  expect converted_word(before, typed, after, case, names) == wanted
}

test "typing one apostrophe for another changes nothing else" (seed: u32, case: Case) {
  var rng = random.new(seed)
  quoted = "'{any_phrase(edit rng, 2)}' {decorated(edit rng, any_phrase(edit rng, rng.below(2)))}"
  title = any_phrase(edit rng, rng.below(30)) + quoted
  foreign = List.filled_by(6, _ => any_phrase(edit rng, 1 + rng.below(2)))
  protected = List.filled_by(4, _ => any_phrase(edit rng, 1 + rng.below(2)))
  names = lexicon_of(foreign, protected)
  retyped_names = lexicon_of(
    foreign.map(entry => retyped(edit rng, entry)),
    protected.map(entry => retyped(edit rng, entry)),
  )

  (_, wanted) = apostrophes_and_rest(converted(title, case, names))
  for typed in [title, retyped(edit rng, title)] {
    for lists in [names, retyped_names] {
      expect apostrophes_and_rest(converted(typed, case, lists))
        == (apostrophes_and_rest(typed).0, wanted)
    }
  }
}

test "only a first word of four characters or more lets a name follow an apostrophe" (seed: u32) {
  var rng = random.new(seed)
  margin = " ".repeat(rng.below(70))
  for size in 1..=6 {
    name = any_word(edit rng, size) + ["", " Italy", "'in"][rng.below(3)]
    for names in [lexicon_of([name], []), lexicon_of([], [name])] {
      for case in [Case.upper, Case.lower] {
        before = retyped(edit rng, "{margin}語'")
        apart = turkishcase.convert(name, case, if size >= 4 { names } else { Lexicon.new() })
        expect converted(before + name, case, names) == before + apart.text
      }
    }
  }
}

const closers = "!$%)+.£©®°”€₺™"

test "a suffix is treated alike after a word and after each of the fourteen characters" (
  before: Text,
  seed: u32,
  case: Case,
) {
  var rng = random.new(seed)
  names = Lexicon.new(["in", "fit", "Timberland"], ["iPhone", "Σ"], ["Céline", "Tv"], ["IŞIK"])
  for suffix in ["IN", "TV", any_word(edit rng, 1 + rng.below(5)), any_phrase(edit rng, 1)] {
    ending = decorated(edit rng, retyped(edit rng, "'{suffix} {any_phrase(edit rng, 2)}"))
    after_word = converted("語{ending}", case, names)["語".size..]
    for closer in closers.chars {
      // The space keeps the suffix out of any code that `before` ends with.
      stem = "{before} {["", "a", "(", "'"][rng.below(4)]}{decorated(edit rng, "{closer}")}"
      cased = turkishcase.convert(stem + ending, case, names)
      start = cased.to_output(stem.size) else panic("the ending is in the title")
      expect cased.text[start..] == after_word
    }
  }
}

test "outside a word, only the fourteen characters take a suffix" {
  set_time_limit(120s)
  names = Lexicon.new()
  var found = ""
  for char in all_characters() {
    if unicode.category(char).label[0] is 'L' | 'N' { continue }
    if title_text("{char}'a", names).ends_with("a") { found.push_char(char) }
  }

  expect found == closers
}

// So many fill some of the table's groups, and some unlisted words get through the filter.
test "long lists spare each of their names, and no other word" {
  set_time_limit(120s)
  stems = List.filled_by(4000, number => made_up_name(number))
  foreign = stems.flat_map(stem => ["{stem}i", "{stem}x fit"])
  protected = stems.map(stem => "i{stem}X")
  names = lexicon_of(foreign, protected)
  rare = each("", " ẞ")
  for stem in stems {
    title = "{stem}i {stem}x - fit i{stem}X i{stem}x {stem}ii {stem}y fit{rare}"
    big = unicode.upper(stem)
    expect converted(title, :upper, names)
      == "{big}I {big}X - FIT i{stem}X İ{big}X {big}İİ {big}Y FİT{rare}"
  }
}

// A phrase is compared in other ways if it's long or its gaps are, if many others begin as it does,
// and if the title has an uncommon letter or a decoration.
test "an entry spares nothing that only nearly matches it" (seed: u32, is_protected: Bool) {
  set_time_limit(120s)
  var rng = random.new(seed)
  words = "i şi fit mini limited édition collection timberlandçizmesi".words().list()
  entry = List.filled_by(1 + rng.below(9), _ => words[rng.below(words.size)]).join(" ")
  alike = List.filled_by(rng.below(2) * 6, number => "{entry} x {made_up_name(number)}")
  entries = alike + [entry]
  (names, no_names) =
    (if is_protected { lexicon_of([], entries) } else { lexicon_of(entries, []) }, Lexicon.new())

  gap = [" ", " ", " - "][rng.below(3)]
  after = [" iI", " iI", " iI ẞ", " i\u{ad}I"][rng.below(4)]
  for miss in near_misses(entry) + if is_protected { other_spellings(entry) } else { [] } {
    if " {miss} ".contains(" {entry} ") { continue }
    title = "Ii {miss.replace(" ", gap)}{after}"
    expect converted(title, :upper, names) == converted(title, :upper, no_names)
  }

  // The entry itself is spared, and the words around it aren't.
  typed = entry.replace(" ", gap)
  expect converted("Ii {typed}{after}", :upper, names)
    == "Iİ {if is_protected { typed } else { unicode.upper(typed) }}"
      + converted(after, :upper, no_names)
}

test "however a house spelling was typed, it comes out as listed" (
  before: Text,
  word: List<Letter>,
  after: Text,
  seed: u32,
) {
  var rng = random.new(seed)
  entry = spelled(word, (_, letter) => letter.is_capital)
  typed = mistyped(edit rng, entry, is_foreign: false)
  expect converted_word(before, typed, after, :title, Lexicon.new(turkish_house: [entry])) == entry

  names = Lexicon.new(foreign_house: [entry])
  wanted = entry.replace("İ", "I").replace("ı", "i")
  foreign = decorated(edit rng, mistyped(edit rng, entry, is_foreign: true))
  expect Case.all.map(case => undecorated(converted_word(before, foreign, after, case, names)))
    == [unicode.upper(wanted), unicode.lower(wanted), wanted]
}

test "a word that no house spelling matches comes out as it would without them" (
  seed: u32,
  case: Case,
) {
  var rng = random.new(seed)
  (foreign, protected) = (["fit in", "Céline"], ["iPhone"])
  names = Lexicon.new(foreign, protected, ["aDIDAS", "fit xx", "TIMBERLAN"], ["ve", "Işik"])
  (before, after) = (any_phrase(edit rng, rng.below(20)), any_phrase(edit rng, rng.below(20)))
  without = [before, after].map(part => converted(part, case, Lexicon.new(foreign, protected)))
  restored = converted("ADİDAS VE", case, names)
  expect converted("{before} ADİDAS VE {after}", case, names) == without.join(" {restored} ")
}

test "a house spelling restores nothing that only nearly matches it" (seed: u32, is_foreign: Bool) {
  set_time_limit(120s)
  var rng = random.new(seed)
  words = "i şİ fIt mini LIMITED éditıon collectioN timberlandÇizmesi".words().list()
  entry = List.filled_by(1 + rng.below(9), _ => words[rng.below(words.size)]).join(" ")
  entries = List.filled_by(rng.below(2) * 6, number => "{entry} x {made_up_name(number)}") + [entry]
  names = if is_foreign {
    lexicon_of(foreign_house: entries)
  } else {
    lexicon_of(turkish_house: entries)
  }

  for miss in near_misses(entry) {
    if " {without_case(miss)} ".contains(" {without_case(entry)} ") { continue }
    expect title_text(miss, names) == title_text(miss)
  }
}

test "25,000 house spellings are each restored, and no word that's like them" {
  set_time_limit(120s)
  stems = List.filled_by(12_500, number => made_up_name(number))
  (foreign, turkish) = (stems.map(stem => "i{stem}X"), stems.map(stem => "ı{stem} İLE"))
  names = lexicon_of(foreign_house: foreign, turkish_house: turkish)

  for stem in stems {
    big = unicode.upper(stem)
    expect title_text("İ{big}X I{big} ile İ{big}Y İ{big} ile", names)
      == "i{stem}X ı{stem} İLE İ{stem}y İ{stem} İle"
  }
}

// The first B is a capital either way, and the last stays one only in an abbreviation.
test "only the 23 consonants make an abbreviation" {
  set_time_limit(120s)
  names = Lexicon.new()
  var consonants = ""
  for letter in all_characters() {
    if not unicode.is_letter(letter) { continue }
    if title_text("B{letter}B", names).ends_with("B") { consonants.push_char(letter) }
  }

  expect consonants == "BCDFGHJKLMNPQRSTVWXZÇĞŞ"
}

// Any other word comes out as it does if it was typed in small letters.
test "an abbreviation is unaltered, and a word that's nearly one loses its capitals" (
  before: Text,
  after: Text,
  size: u8,
  seed: u32,
) {
  var rng = random.new(seed)
  names = Lexicon.new()
  consonants = "BCÇDFGĞHJKLMNPQRSŞTVWXZ".char_list()
  var word = List.filled_by(2 + Int(size), _ => consonants[rng.below(consonants.size)])
  typed = decorated(edit rng, Text.from_chars(word))
  expect converted_word(before, typed, after, :title, names) == typed
  expect converted_word(before, "a'{typed}", after, :title, names) == "A'{unicode.lower(typed)}"

  others = "AEIİOÖUÜYÉÑŠЖbçğş".char_list()
  word[rng.below(word.size)] = others[rng.below(others.size)]
  near = decorated(edit rng, Text.from_chars(word))
  lowercase = converted(near, :lower, names)
  is_numeral = word.all(letter => letter is 'I' | 'V' | 'X')
  expect converted_word(before, near, after, :title, names)
    == if is_numeral { near } else { title_text(lowercase, names) }
}

test "only I, V and X make a numeral, and only a decoration may follow its I" {
  set_time_limit(120s)
  names = Lexicon.new()
  var found = ""
  for char in all_characters() {
    group = unicode.category(char).label[0]
    if group is not 'L' | 'M' { continue }
    keeps_capital = title_text("XI{char}V", names).ends_with("V")
    if keeps_capital and group == 'L' { found.push_char(char) }

    // A decoration is a mark that doesn't keep an entry from matching.
    if group == 'M' {
      expect keeps_capital == converted("x{char}i", :upper, Lexicon.new(["xi"])).ends_with("I")
    }
  }

  expect found == "IVX"
}

test "a numeral is unaltered, and a word that's nearly one loses its capitals" (
  before: Text,
  after: Text,
  size: u8,
  seed: u32,
) {
  var rng = random.new(seed)
  names = Lexicon.new()
  var word: List<Str> = List.filled_by(1 + Int(size), _ => ["I", "V", "X"][rng.below(3)])
  word.insert(rng.below(word.size + 1), "I")
  typed = decorated(edit rng, word.join(""))
  expect converted_word(before, typed, after, :title, names) == typed

  others = "L M A İ Î I\u{307} I\u{302} I\u{332}\u{301} i ı v x".words().list()
  word.insert(rng.below(word.size + 1), others[rng.below(others.size)])
  near = word.join("")
  lowercase = converted(near, :lower, names)
  expect converted_word(before, near, after, :title, names) == title_text(lowercase, names)
}

// The word may be a suffix or on any list, so long as no house spelling has a capital for the sign.
test "a micro sign never becomes a capital" (before: Text, after: Text, seed: u32, case: Case) {
  var rng = random.new(seed)
  left = ["", "", "TV", any_word(edit rng, 1 + rng.below(3))][rng.below(4)]
  right = ["", "g", "G", "π", any_word(edit rng, 1 + rng.below(3))][rng.below(5)]
  entry = "{unicode.upper(left)}{["\u{b5}", "\u{3bc}"][rng.below(2)]}{unicode.upper(right)}"
  lists = List.filled_by(4, _ => List.filled(rng.below(2), entry[..]))
  start = "{before} {["", "a'", "a-"][rng.below(3)]}{left}"
  title = start + decorated(edit rng, "\u{b5}{right} ") + after
  cased = turkishcase.convert(title, case, Lexicon.new(lists[0], lists[1], lists[2], lists[3]))
  at = cased.to_output(start.size) else panic("the sign is in the title")
  expect cased.text[at..].starts_with("\u{b5}")
}

test "a Greek mu stays small just before an ASCII letter, past any marks" {
  set_time_limit(120s)
  names = Lexicon.new()
  marks = each("", "\u{301}\u{ad}")
  var found = ""
  for next in all_characters() {
    if unicode.category(next).label[0] == 'N' { continue }  // That makes a code, which is kept.
    if converted("\u{3bc}{marks}{next} a", :upper, names).starts_with("\u{3bc}") {
      found.push_char(next)
    }
  }

  expect found == "ABCDEFGHIJKLMNOPQRSTUVWXYZabcdefghijklmnopqrstuvwxyz"
}
