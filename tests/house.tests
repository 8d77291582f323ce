// House spellings, as a caller sees them.

import random
import turkishcase { Case, Lexicon }
import unicode
import ./support/calls { cases, converted, converted_word, expect_offsets, lexicon_of, title_text }
import ./support/variants { decorated, mistyped, near_misses, undecorated, without_case }
import ./support/words { Letter, any_phrase, made_up_name, spelled }

fn shop(protected: [Str] = ["XL"]) -> Lexicon {
  Lexicon.new(
    foreign: ["slim fit", "Ile de France"],
    protected: protected,
    foreign_house: ["LC Waikiki", "iPhone", "adidas", "O'Neill", "Hermès", "USB", "XL", "S", "ml"],
    turkish_house: ["ve", "ile", "için", "İGS"],
  )
}

test "a foreign house spelling has a plain i, however it was typed" {
  title = each("LC WAİKİKİ SLIM FIT GÖMLEK VE KEMER", "lc waıkıkı slim fit gömlek ve kemer")
  expect cases(title, shop())
    == "LC WAIKIKI SLIM FIT GÖMLEK VE KEMER | lc waikiki slim fit gömlek ve kemer"
      + " | LC Waikiki Slim Fit Gömlek ve Kemer"
}

test "a foreign house spelling has a plain i, however it was listed" {
  (listed, typed) = (each("İ", "I", "I\u{307}"), each("i", "I", "İ", "ı", "i\u{307}", "I\u{307}"))
  names = Lexicon.new(foreign_house: ["{listed}kı"])
  expect cases("{typed}K{typed}", names) == "IKI | iki | Iki"
}

test "a house spelling's suffix is treated as any other" {
  expect cases("İPHONE'UN KILIFI İLE usb kablo", shop())
    == "IPHONE'UN KILIFI İLE USB KABLO | iphone'un kılıfı ile usb kablo"
      + " | iPhone'un Kılıfı ile USB Kablo"
  expect title_text("ADIDAS'S s beden", shop()) == "adidas's S Beden"
}

test "offsets follow a restored letter that changes its size" {
  expect_offsets(turkishcase.convert("İPHONE'UN KILIFI İLE usb kablo", :title, shop()), [
    (2, 1),
    (18, 20),
    (32, 33),
  ])
  expect turkishcase.convert("İPHONE'UN KILIFI İLE usb kablo", :title, shop()).to_output(1) == 0
}

test "a foreign house spelling loses a combining dot above" {
  expect cases("ADI\u{307}DAS TAYT", shop()) == "ADIDAS TAYT | adidas tayt | adidas Tayt"
  expect_offsets(turkishcase.convert("ADI\u{307}DAS TAYT", each(Case.all), shop()), [(5, 3)])
}

// Decomposing an underlined İ puts the underline before the dot.
test "a foreign house spelling loses a dot that a decoration parts from its i" {
  mark = each("\u{332}", "\u{ad}\u{e0100}")
  title = "ADI{mark}\u{307}DAS"
  expect cases(title, shop()) == "ADI{mark}DAS | adi{mark}das | adi{mark}das"
  expect_offsets(turkishcase.convert(title, each(Case.all), shop()), [
    (3, 3),
    (5 + mark.size, 3 + mark.size),
  ])
  expect cases(title, shop(protected: ["ADİDAS"])) == "{title} | {title} | {title}"
  expect title_text("I{mark}\u{307}LE", shop()) == "i{mark}le"
}

test "a dot above after İ or ı is one more mark" {
  title = each("adı\u{307}das", "ADİ\u{307}DAS")
  expect cases(title, shop()) == cases(title, Lexicon.new())
}

test "codes and protected spellings come first, word by word" {
  expect cases("İPHONE-15 50ML xl XL", shop())
    == "İPHONE-15 50ML XL XL | İPHONE-15 50ML xl XL | İPHONE-15 50ML XL XL"
  expect title_text("lc WAİKİKİ", shop(protected: ["XL", "WAİKİKİ"])) == "LC WAİKİKİ"
  expect title_text("İPHONE 15 pro", Lexicon.new(foreign_house: ["iPhone 15 PRO"]))
    == "iPhone 15 PRO"
}

test "a foreign house spelling takes a Turkish word, unless that's a house spelling too" {
  expect title_text("kıt kit KIT", Lexicon.new(foreign_house: ["Kit"])) == "Kit Kit Kit"
  expect cases("kıt kit KIT", Lexicon.new(foreign_house: ["Kit"], turkish_house: ["Kıt"]))
    == "KIT KIT KIT | kıt kit kıt | Kıt Kit Kıt"
}

test "matches may overlap, and each counts" {
  names = Lexicon.new(foreign_house: ["AIR Winflo", "NIKE", "Nike Air", "nike air"])
  expect title_text("NIKE AIR WINFLO nıke", names) == "Nike Air Winflo NIKE"
}

test "title text has the listed capitals, and the title's own punctuation" {
  expect title_text("TERRE D'HERMÈS 50 ML", shop()) == "Terre D'Hermès 50 ml"
  expect title_text("o´neıll mayo", shop()) == "O´Neill Mayo"
  expect title_text("lc-waikiki", shop()) == "LC-Waikiki"
  expect title_text("İPHONE'UN KILIFI İLE LC-WAİKİKİ", shop()) == "iPhone'un Kılıfı ile LC-Waikiki"
  expect title_text("HERME\u{300}S", shop()) == "Herme\u{300}s"
  expect title_text("Usb Ve Kablo", shop()) == "USB ve Kablo"
}

test "a Turkish house spelling matches only if the dots agree" {
  expect title_text("igs IGS ILE İÇİN", shop()) == "İGS Igs Ile için"
  expect title_text("I\u{307}LE i\u{307}gs", shop()) == "ile İGS"
}

test "a Turkish house spelling that's on the foreign list stays foreign" {
  expect cases("ile de france ile", shop())
    == "ILE DE FRANCE İLE | ile de france ile | ile De France ile"

  // Without the house spelling no i would change here, so the foreign list wouldn't be needed.
  expect title_text("Mini", Lexicon.new(["mini"], turkish_house: ["MİNİ"])) == "MINI"
}

test "a house spelling begins after an apostrophe only if its first word is long enough" {
  expect title_text("ALİ'S s D'USB d'iphone", shop()) == "Ali's S D'usb D'iPhone"
}

test "a word goes by the match that starts first, then the longest, then the first listed" {
  names = Lexicon.new(turkish_house: ["B c", "A", "a b", "A B", "C D E", "d"])
  expect title_text("a b c d e a d", names) == "a b c D E A d"
}

test "a letter with two capitals takes the listed one" {
  names = Lexicon.new(turkish_house: ["ǄA", "ǅe", "ǆo", "GROẞ", "WEIß", "οδος"])
  expect title_text("ǆa ǄE ǅo groß WEIẞ ΟΔΟΣ", names) == "ǄA ǅe ǆo GROẞ WEIß οδος"
  expect cases("groß", names) == "GROß | groß | GROẞ"
}

test "a house spelling with no word is ignored" {
  names = Lexicon.new(foreign_house: ["", "&"], turkish_house: [" ", "\u{301}"])
  expect cases("bir & iki", names) == cases("bir & iki", Lexicon.new())
}

test "a long house spelling that overlaps itself doesn't take long to match" {
  entry = "Zi zI ".repeat(500)
  expect title_text("zİ ".repeat(3000), Lexicon.new(foreign_house: [entry]))
    == entry + "zI ".repeat(2000)
}

// The rules, on generated input and without the plain version.

test "however a house spelling was typed, it comes out as listed" (
  before: Text,
  word: List<Letter>,
  after: Text,
  seed: u32,
) {
  var rng = random.new(seed)
  entry = spelled(word, (_, letter) => letter.is_capital)
  typed = mistyped(edit rng, entry, is_foreign: false)
  expect converted_word(before, typed, after, :title, Lexicon.new(turkish_house: [entry])) == entry

  names = Lexicon.new(foreign_house: [entry])
  wanted = entry.replace("İ", "I").replace("ı", "i")
  foreign = decorated(edit rng, mistyped(edit rng, entry, is_foreign: true))
  expect Case.all.map(case => undecorated(converted_word(before, foreign, after, case, names)))
    == [unicode.upper(wanted), unicode.lower(wanted), wanted]
}

test "a word that no house spelling matches comes out as it would without them" (
  seed: u32,
  case: Case,
) {
  var rng = random.new(seed)
  (foreign, protected) = (["fit in", "Céline"], ["iPhone"])
  names = Lexicon.new(foreign, protected, ["aDIDAS", "fit xx", "TIMBERLAN"], ["ve", "Işik"])
  (before, after) = (any_phrase(edit rng, rng.below(20)), any_phrase(edit rng, rng.below(20)))
  without = [before, after].map(part => converted(part, case, Lexicon.new(foreign, protected)))
  restored = converted("ADİDAS VE", case, names)
  expect converted("{before} ADİDAS VE {after}", case, names) == without.join(" {restored} ")
}

test "a house spelling restores nothing that only nearly matches it" (seed: u32, is_foreign: Bool) {
  set_time_limit(120s)
  var rng = random.new(seed)
  words = "i şİ fIt mini LIMITED éditıon collectioN timberlandÇizmesi".words().list()
  entry = List.filled_by(1 + rng.below(9), _ => words[rng.below(words.size)]).join(" ")
  entries = List.filled_by(rng.below(2) * 6, number => "{entry} x {made_up_name(number)}") + [entry]
  names = if is_foreign {
    lexicon_of(foreign_house: entries)
  } else {
    lexicon_of(turkish_house: entries)
  }

  for miss in near_misses(entry) {
    if " {without_case(miss)} ".contains(" {without_case(entry)} ") { continue }
    expect title_text(miss, names) == title_text(miss)
  }
}

test "25,000 house spellings are each restored, and no word that's like them" {
  set_time_limit(120s)
  stems = List.filled_by(12_500, number => made_up_name(number))
  (foreign, turkish) = (stems.map(stem => "i{stem}X"), stems.map(stem => "ı{stem} İLE"))
  names = lexicon_of(foreign_house: foreign, turkish_house: turkish)

  for stem in stems {
    big = unicode.upper(stem)
    expect title_text("İ{big}X I{big} ile İ{big}Y İ{big} ile", names)
      == "i{stem}X ı{stem} İLE İ{stem}y İ{stem} İle"
  }
}
