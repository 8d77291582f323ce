// Abbreviations, as a caller sees them.

import turkishcase { Lexicon }
import ./support/calls { converted, expect_offsets, title_text }

test "an abbreviation has its capitals in title text, and is like any word in the other cases" {
  title = "LCD TV ASKI APARATI"
  expect title_text(title) == "LCD TV Askı Aparatı"
  expect converted(title, :lower) == "lcd tv askı aparatı"
  expect converted(title, :upper) == title
}

test "each word is judged by itself" {
  expect title_text("TSH-BLK ERKEK TİŞÖRT XXL") == "TSH-BLK Erkek Tişört XXL"
  expect title_text("TSH-MOR") == "TSH-Mor"
  expect title_text("dolap (PVC/MDF)") == "Dolap (PVC/MDF)"
}

test "an abbreviation is typed all in capitals" {
  expect title_text("lcd Lcd LCd lCD LCD") == "Lcd Lcd Lcd Lcd LCD"
}

test "an abbreviation has no vowel and no Y" {
  expect title_text("DRY GYM LED DR. OETKER") == "Dry Gym Led DR. Oetker"
}

test "what follows a word and an apostrophe is no abbreviation" {
  expect title_text("TV'NİN KUMANDASI") == "TV'nin Kumandası"
  expect title_text("WE’LL") == "We’ll"
  expect title_text("'HD' FİLM") == "'HD' Film"
  expect title_text("L'XXXL TV'\u{ad}LL") == "L'xxxl TV'\u{ad}ll"
}

test "marks and soft hyphens are passed over" {
  expect title_text("ŞRJ KABLOSU") == "ŞRJ Kablosu"
  expect title_text("S\u{327}RJ KABLOSU") == "S\u{327}RJ Kablosu"
  expect title_text("PV\u{ad}C") == "PV\u{ad}C"
  expect title_text("PV\u{ad}CA A\u{ad}PV") == "Pv\u{ad}ca A\u{ad}pv"
  expect title_text("S\u{30c}KD ŠKD") == "S\u{30c}KD Škd"
}

test "offsets lead past an abbreviation and back" {
  cased = turkishcase.convert("KILIF PVC İÇ", :title, Lexicon.new())
  expect cased.text == "Kılıf PVC İç"
  expect_offsets(cased, [(6, 8), (10, 12), (14, 16)])
}

test "an abbreviation may stand among listed names" {
  names = Lexicon.new(foreign: ["slim fit"], foreign_house: ["Céline"])
  expect title_text("CÉLINE SLIM FIT PVC MONT", names) == "Céline Slim Fit PVC Mont"
  expect title_text("CE\u{301}LINE SLIM FIT PVC MONT", names) == "Ce\u{301}line Slim Fit PVC Mont"
}

test "a house spelling outranks an abbreviation, and a foreign entry doesn't" {
  names = Lexicon.new(["Mr Big"], [], ["ml", "Dr. Oetker", "LED"], ["Şt"])
  expect title_text("50 ML PVC ŞT MR BIG", names) == "50 ml PVC Şt MR Big"
  expect title_text("DR. OETKER LED DR. NO", names) == "Dr. Oetker LED DR. No"
}

test "a Roman numeral is an abbreviation" {
  title = "CANON MARK II"
  expect title_text(title) == "Canon Mark II"
  expect converted(title, :lower) == "canon mark ıı"
  expect converted(title, :upper) == title
  expect title_text("XVIII. YÜZYIL") == "XVIII. Yüzyıl"
  expect title_text("IV'ÜN") == "IV'ün"
}

test "a numeral has only the capitals I, V and X, and is no suffix" {
  expect title_text("KIVI MIX V{each("İ", "I\u{307}")} vii") == "Kıvı Mıx Vi Vii"
  expect title_text("XLII ii A'II") == "Xlıı İi A'ıı"
}

test "a numeral's I may have decorations, and no other mark" {
  expect title_text("X\u{332}I\u{332}I\u{ad}\u{fe0f}") == "X\u{332}I\u{332}I\u{ad}\u{fe0f}"
  expect title_text("VI\u{302} VI\u{332}\u{302}I") == "Vi\u{302} Vi\u{332}\u{302}ı"
  expect title_text("IV\u{301}") == "IV\u{301}"
}

test "a house spelling outranks a numeral, and a foreign entry only mends its lowercase" {
  expect title_text("MARK II", Lexicon.new(foreign_house: ["ii"])) == "Mark ii"
  expect title_text("MARK II", Lexicon.new(["II"])) == "Mark II"
  expect converted("MARK II", :lower, Lexicon.new(["II"])) == "mark ii"
}
