// Abbreviations, as a caller sees them.

import random
import turkishcase { Lexicon }
import unicode
import ./support/calls { converted, converted_word, expect_offsets, title_text }
import ./support/characters { all_characters }
import ./support/variants { decorated }

test "an abbreviation has its capitals in title text, and is like any word in the other cases" {
  title = "LCD TV ASKI APARATI"
  expect title_text(title) == "LCD TV Askı Aparatı"
  expect converted(title, :lower) == "lcd tv askı aparatı"
  expect converted(title, :upper) == title
}

test "each word is judged by itself" {
  expect title_text("TSH-BLK ERKEK TİŞÖRT XXL") == "TSH-BLK Erkek Tişört XXL"
  expect title_text("TSH-MOR") == "TSH-Mor"
  expect title_text("dolap (PVC/MDF)") == "Dolap (PVC/MDF)"
}

test "an abbreviation is typed all in capitals" {
  expect title_text("lcd Lcd LCd lCD LCD") == "Lcd Lcd Lcd Lcd LCD"
}

test "an abbreviation has no vowel and no Y" {
  expect title_text("DRY GYM LED DR. OETKER") == "Dry Gym Led DR. Oetker"
}

test "what follows a word and an apostrophe is no abbreviation" {
  expect title_text("TV'NİN KUMANDASI") == "TV'nin Kumandası"
  expect title_text("WE’LL") == "We’ll"
  expect title_text("'HD' FİLM") == "'HD' Film"
  expect title_text("L'XXXL TV'\u{ad}LL") == "L'xxxl TV'\u{ad}ll"
}

test "marks and soft hyphens are passed over" {
  expect title_text("ŞRJ KABLOSU") == "ŞRJ Kablosu"
  expect title_text("S\u{327}RJ KABLOSU") == "S\u{327}RJ Kablosu"
  expect title_text("PV\u{ad}C") == "PV\u{ad}C"
  expect title_text("PV\u{ad}CA A\u{ad}PV") == "Pv\u{ad}ca A\u{ad}pv"
  expect title_text("S\u{30c}KD ŠKD") == "S\u{30c}KD Škd"
}

test "offsets lead past an abbreviation and back" {
  cased = turkishcase.convert("KILIF PVC İÇ", :title, Lexicon.new())
  expect cased.text == "Kılıf PVC İç"
  expect_offsets(cased, [(6, 8), (10, 12), (14, 16)])
}

test "an abbreviation may stand among listed names" {
  names = Lexicon.new(foreign: ["slim fit"], foreign_house: ["Céline"])
  expect title_text("CÉLINE SLIM FIT PVC MONT", names) == "Céline Slim Fit PVC Mont"
  expect title_text("CE\u{301}LINE SLIM FIT PVC MONT", names) == "Ce\u{301}line Slim Fit PVC Mont"
}

test "a house spelling outranks an abbreviation, and a foreign entry doesn't" {
  names = Lexicon.new(["Mr Big"], [], ["ml", "Dr. Oetker", "LED"], ["Şt"])
  expect title_text("50 ML PVC ŞT MR BIG", names) == "50 ml PVC Şt MR Big"
  expect title_text("DR. OETKER LED DR. NO", names) == "Dr. Oetker LED DR. No"
}

test "a Roman numeral is an abbreviation" {
  title = "CANON MARK II"
  expect title_text(title) == "Canon Mark II"
  expect converted(title, :lower) == "canon mark ıı"
  expect converted(title, :upper) == title
  expect title_text("XVIII. YÜZYIL") == "XVIII. Yüzyıl"
  expect title_text("IV'ÜN") == "IV'ün"
}

test "a numeral has only the capitals I, V and X, and is no suffix" {
  expect title_text("KIVI MIX V{each("İ", "I\u{307}")} vii") == "Kıvı Mıx Vi Vii"
  expect title_text("XLII ii A'II") == "Xlıı İi A'ıı"
}

test "a numeral's I may have decorations, and no other mark" {
  expect title_text("X\u{332}I\u{332}I\u{ad}\u{fe0f}") == "X\u{332}I\u{332}I\u{ad}\u{fe0f}"
  expect title_text("VI\u{302} VI\u{332}\u{302}I") == "Vi\u{302} Vi\u{332}\u{302}ı"
  expect title_text("IV\u{301}") == "IV\u{301}"
}

test "a house spelling outranks a numeral, and a foreign entry only mends its lowercase" {
  expect title_text("MARK II", Lexicon.new(foreign_house: ["ii"])) == "Mark ii"
  expect title_text("MARK II", Lexicon.new(["II"])) == "Mark II"
  expect converted("MARK II", :lower, Lexicon.new(["II"])) == "mark ii"
}

// The rules, on generated input and without the plain version.

// The first B is a capital either way, and the last stays one only in an abbreviation.
test "only the 23 consonants make an abbreviation" {
  set_time_limit(120s)
  names = Lexicon.new()
  var consonants = ""
  for letter in all_characters() {
    if not unicode.is_letter(letter) { continue }
    if title_text("B{letter}B", names).ends_with("B") { consonants.push_char(letter) }
  }

  expect consonants == "BCDFGHJKLMNPQRSTVWXZÇĞŞ"
}

// Any other word comes out as it does if it was typed in small letters.
test "an abbreviation is unaltered, and a word that's nearly one loses its capitals" (
  before: Text,
  after: Text,
  size: u8,
  seed: u32,
) {
  var rng = random.new(seed)
  names = Lexicon.new()
  consonants = "BCÇDFGĞHJKLMNPQRSŞTVWXZ".char_list()
  var word = List.filled_by(2 + Int(size), _ => consonants[rng.below(consonants.size)])
  typed = decorated(edit rng, Text.from_chars(word))
  expect converted_word(before, typed, after, :title, names) == typed
  expect converted_word(before, "a'{typed}", after, :title, names) == "A'{unicode.lower(typed)}"

  others = "AEIİOÖUÜYÉÑŠЖbçğş".char_list()
  word[rng.below(word.size)] = others[rng.below(others.size)]
  near = decorated(edit rng, Text.from_chars(word))
  lowercase = converted(near, :lower, names)
  is_numeral = word.all(letter => letter is 'I' | 'V' | 'X')
  expect converted_word(before, near, after, :title, names)
    == if is_numeral { near } else { title_text(lowercase, names) }
}

test "only I, V and X make a numeral, and only a decoration may follow its I" {
  set_time_limit(120s)
  names = Lexicon.new()
  var found = ""
  for char in all_characters() {
    group = unicode.category(char).label[0]
    if group is not 'L' | 'M' { continue }
    keeps_capital = title_text("XI{char}V", names).ends_with("V")
    if keeps_capital and group == 'L' { found.push_char(char) }

    // A decoration is a mark that doesn't keep an entry from matching.
    if group == 'M' {
      expect keeps_capital == converted("x{char}i", :upper, Lexicon.new(["xi"])).ends_with("I")
    }
  }

  expect found == "IVX"
}

test "a numeral is unaltered, and a word that's nearly one loses its capitals" (
  before: Text,
  after: Text,
  size: u8,
  seed: u32,
) {
  var rng = random.new(seed)
  names = Lexicon.new()
  var word: List<Str> = List.filled_by(1 + Int(size), _ => ["I", "V", "X"][rng.below(3)])
  word.insert(rng.below(word.size + 1), "I")
  typed = decorated(edit rng, word.join(""))
  expect converted_word(before, typed, after, :title, names) == typed

  others = "L M A İ Î I\u{307} I\u{302} I\u{332}\u{301} i ı v x".words().list()
  word.insert(rng.below(word.size + 1), others[rng.below(others.size)])
  near = word.join("")
  lowercase = converted(near, :lower, names)
  expect converted_word(before, near, after, :title, names) == title_text(lowercase, names)
}
