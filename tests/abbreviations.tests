// Abbreviations, as a caller sees them.

import turkishcase { Lexicon }

fn title_text(title: Str, names: Lexicon = Lexicon.new()) -> Text {
  turkishcase.convert(title, :title, names).text
}

test "an abbreviation has its capitals in title text, and is like any word in the other cases" {
  title = "LCD TV ASKI APARATI"
  expect title_text(title) == "LCD TV Askı Aparatı"
  expect turkishcase.convert(title, :lower, Lexicon.new()).text == "lcd tv askı aparatı"
  expect turkishcase.convert(title, :upper, Lexicon.new()).text == title
}

test "each word is judged by itself" {
  expect title_text("TSH-BLK ERKEK TİŞÖRT XXL") == "TSH-BLK Erkek Tişört XXL"
  expect title_text("TSH-MOR") == "TSH-Mor"
  expect title_text("dolap (PVC/MDF)") == "Dolap (PVC/MDF)"
}

test "an abbreviation is typed all in capitals" {
  expect title_text("lcd Lcd LCd lCD LCD") == "Lcd Lcd Lcd Lcd LCD"
}

test "an abbreviation has no vowel and no Y" {
  expect title_text("DRY GYM LED DR. OETKER") == "Dry Gym Led DR. Oetker"
}

test "what follows a word and an apostrophe is no abbreviation" {
  expect title_text("TV'NİN KUMANDASI") == "TV'nin Kumandası"
  expect title_text("WE’LL") == "We’ll"
  expect title_text("'HD' FİLM") == "'HD' Film"
  expect title_text("L'XXXL TV'\u{ad}LL") == "L'xxxl TV'\u{ad}ll"
}

test "marks and soft hyphens are passed over" {
  expect title_text("ŞRJ KABLOSU") == "ŞRJ Kablosu"
  expect title_text("S\u{327}RJ KABLOSU") == "S\u{327}RJ Kablosu"
  expect title_text("PV\u{ad}C") == "PV\u{ad}C"
  expect title_text("PV\u{ad}CA A\u{ad}PV") == "Pv\u{ad}ca A\u{ad}pv"
  expect title_text("S\u{30c}KD ŠKD") == "S\u{30c}KD Škd"
}

test "offsets lead past an abbreviation and back" {
  cased = turkishcase.convert("KILIF PVC İÇ", :title, Lexicon.new())
  expect cased.text == "Kılıf PVC İç"
  for (source, output) in [(6, 8), (10, 12), (14, 16)] {
    expect cased.to_output(source) == output and cased.to_source(output) == source
  }
}

test "an abbreviation may stand among listed names" {
  names = Lexicon.new(foreign: ["slim fit"], foreign_house: ["Céline"])
  expect title_text("CÉLINE SLIM FIT PVC MONT", names) == "Céline Slim Fit PVC Mont"
  expect title_text("CE\u{301}LINE SLIM FIT PVC MONT", names) == "Ce\u{301}line Slim Fit PVC Mont"
}

test "a house spelling outranks an abbreviation, and a foreign entry doesn't" {
  names = Lexicon.new(["Mr Big"], [], ["ml", "Dr. Oetker", "LED"], ["Şt"])
  expect title_text("50 ML PVC ŞT MR BIG", names) == "50 ml PVC Şt MR Big"
  expect title_text("DR. OETKER LED DR. NO", names) == "Dr. Oetker LED DR. No"
}
