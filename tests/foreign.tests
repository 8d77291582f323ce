// The foreign list, as a caller sees it.

import random
import turkishcase { Case, Lexicon }
import unicode
import ./support/calls { cases, converted, converted_word }
import ./support/variants { decorated }
import ./support/words { Letter, any_word, spelled }

test "a foreign word has no Turkish i, however it's written" {
  title = "{each("nike", "NIKE", "nIkE")} içlik"
  expect cases(title, Lexicon.new(["Nike"])) == "NIKE İÇLİK | nike içlik | Nike İçlik"
  expect cases("CÉLINE Citroën", Lexicon.new(["céline", "CITROËN"]))
    .starts_with("CÉLINE CITROËN | céline citroën")
  expect cases("ŠKODA CITIGO", Lexicon.new(["škoda citigo"]))
    == "ŠKODA CITIGO | škoda citigo | Škoda Citigo"
}

test "a word with İ or ı isn't taken for a foreign one" {
  expect cases("kıtIr KİLIT", Lexicon.new(["kitir", "kilit"]))
    == "KITIR KİLIT | kıtır kilıt | Kıtır Kilıt"
}

test "a foreign entry with İ also counts as that entry with i" {
  i = each("İ", "I\u{307}", "İ\u{332}", "I\u{332}\u{307}")
  entry = "TOMMY H{i}LF{i}GER"
  expect cases(each("TOMMY HILFIGER", "Tommy Hilfiger"), Lexicon.new([entry]))
    == "TOMMY HILFIGER | tommy hilfiger | Tommy Hilfiger"
  expect cases("TOMMY HİLFİGER", Lexicon.new([entry])).starts_with("TOMMY HİLFİGER |")
  expect cases("kıt", Lexicon.new(["K{i}T"])) == "KIT | kıt | Kıt"
}

test "a foreign entry with İ still matches as it's listed" {
  expect cases("TOMMY HİLFIGER", Lexicon.new(["Tommy Hİlfiger"])).contains("| tommy hilfiger |")
}

test "a foreign entry's ı matches only ı" {
  expect cases("NIKE KADIN", Lexicon.new(["NİKE Kadın"])).contains("| nıke kadın |")
  expect cases("NIKE Kadın", Lexicon.new(["NİKE Kadın"])).contains("| nike kadın |")
}

// The rules, on generated input and without the plain version.

test "a foreign word gains no İ or ı" (before: Text, word: List<Letter>, after: Text, case: Case) {
  typed = spelled(word, (_, letter) => letter.is_capital).replace("ı", "i").replace("İ", "I")
  cased = converted_word(before, typed, after, case, Lexicon.new(foreign: [unicode.upper(typed)]))
  expect not cased.contains("İ") and not cased.contains("ı")
}

test "a foreign name is spared whichever dotted i its entry was typed with" (seed: u32) {
  var rng = random.new(seed)
  name = List.filled_by(1 + rng.below(3), _ => any_word(edit rng, 1 + rng.below(9))).join(" ")
  any_i = ["i", "I", "İ", "I\u{307}"]
  var entry = ""
  for char in name.chars {
    if char is 'i' | 'I' { entry.add(any_i[rng.below(any_i.size)]) } else { entry.push_char(char) }
  }

  names = Lexicon.new(foreign: [decorated(edit rng, entry)])
  for typed in [name, unicode.nfc(name), unicode.nfd(name)] {
    lower = unicode.lower(typed)
    upper = Text.from_chars(lower.char_list().map(unicode.upper_char))  // This leaves ß as it is.
    expect converted(lower, :upper, names) == upper
    expect converted(upper, :lower, names) == lower
  }
}
