// House spellings, as a caller sees them.

import turkishcase { Case, Lexicon }

fn shop(protected: [Str] = ["XL"]) -> Lexicon {
  Lexicon.new(
    foreign: ["slim fit", "Ile de France"],
    protected: protected,
    foreign_house: ["LC Waikiki", "iPhone", "adidas", "O'Neill", "Hermès", "USB", "XL", "S", "ml"],
    turkish_house: ["ve", "ile", "için", "İGS"],
  )
}

fn title_text(title: Str, names: Lexicon) -> Text { turkishcase.convert(title, :title, names).text }

// Returns the title in uppercase, lowercase and title text.
fn cases(title: Str, names: Lexicon) -> Text {
  Case.all.map(case => copy turkishcase.convert(title, case, names).text).join(" | ")
}

test "title text has the listed capitals, and the title's own punctuation" {
  expect title_text("TERRE D'HERMÈS 50 ML", shop()) == "Terre D'Hermès 50 ml"
  expect title_text("lc-waikiki", shop()) == "LC-Waikiki"
  expect title_text("HERME\u{300}S", shop()) == "Herme\u{300}s"
  expect title_text("Usb Ve Kablo", shop()) == "USB ve Kablo"
}

test "a Turkish house spelling matches only if the dots agree" {
  expect title_text("igs IGS ILE İÇİN", shop()) == "İGS Igs Ile için"
  expect title_text("I\u{307}LE i\u{307}gs", shop()) == "ile İGS"
}

test "a Turkish house spelling that's on the foreign list stays foreign" {
  expect cases("ile de france ile", shop())
    == "ILE DE FRANCE İLE | ile de france ile | ile De France ile"

  // Without the house spelling no i would change here, so the foreign list wouldn't be needed.
  expect title_text("Mini", Lexicon.new(["mini"], turkish_house: ["MİNİ"])) == "MINI"
}

test "a house spelling begins after an apostrophe only if its first word is long enough" {
  expect title_text("ALİ'S s D'USB d'iphone", shop()) == "Ali's S D'usb D'iPhone"
}

test "a word goes by the match that starts first, then the longest, then the first listed" {
  names = Lexicon.new(turkish_house: ["B c", "A", "a b", "A B", "C D E", "d"])
  expect title_text("a b c d e a d", names) == "a b c D E A d"
}

test "a letter with two capitals takes the listed one" {
  names = Lexicon.new(turkish_house: ["ǄA", "ǅe", "ǆo", "GROẞ", "WEIß", "οδος"])
  expect title_text("ǆa ǄE ǅo groß WEIẞ ΟΔΟΣ", names) == "ǄA ǅe ǆo GROẞ WEIß οδος"
  expect cases("groß", names) == "GROß | groß | GROẞ"
}

test "a house spelling with no word is ignored" {
  names = Lexicon.new(foreign_house: ["", "&"], turkish_house: [" ", "\u{301}"])
  expect cases("bir & iki", names) == cases("bir & iki", Lexicon.new())
}
