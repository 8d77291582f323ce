// The limits that a seller will meet. These answers aren't ideal, but callers may rely on them.

import turkishcase { Lexicon }
import ./support/calls { cases, converted, expect_offsets, title_text }

fn unchanged(title: Str) -> Text { "{title} | {title} | {title}" }

test "markup is cased as words" {
  expect cases("H&amp;M ipek&nbsp;şal", Lexicon.new(protected: ["H&M"]))
    == "H&AMP;M İPEK&NBSP;ŞAL | h&amp;m ipek&nbsp;şal | H&Amp;M İpek&Nbsp;Şal"
}

test "a phrase matches across a comma or a line's end" {
  expect cases("H, M", Lexicon.new(protected: ["H&M"])) == unchanged("H, M")
  expect title_text("ŞAL MAVİ\nJEANS CEKET", Lexicon.new(turkish_house: ["mavi jeans"]))
    == "Şal mavi\njeans Ceket"
}

test "an entry's symbols don't count" {
  expect cases("VİTAMİN C", Lexicon.new(protected: ["C++"])) == "VİTAMİN C | vitamin C | Vitamin C"
}

test "a name is missed if it's partly decomposed, or has lost its accents" {
  names = Lexicon.new(protected: ["Éléa"])
  for name in ["Éléa", "E\u{301}le\u{301}a"] { expect cases(name, names) == unchanged(name) }
  expect converted("E\u{301}léa", :lower, names) == "e\u{301}léa"
  expect cases("CELINE", Lexicon.new(["Céline"])) == "CELINE | celıne | Celıne"
}

test "a house spelling does nothing in a code" {
  names = Lexicon.new(foreign_house: ["PS5", "adidas"])
  expect cases("ps5 kılıfı", names) == "ps5 KILIFI | ps5 kılıfı | ps5 Kılıfı"
  cased = turkishcase.convert("ADİDAS-42 ADİDAS 42", :title, names)
  expect cased.text == "ADİDAS-42 adidas 42"
  expect_offsets(cased, [(11, 11), (19, 18), (21, 20)])
}

test "an en dash or a # doesn't join a code" {
  expect cases("Tsh–2041–Blk") == "TSH–2041–BLK | tsh–2041–blk | Tsh–2041–Blk"
  expect cases("Tsh\u{2011}2041\u{2011}Blk") == unchanged("Tsh\u{2011}2041\u{2011}Blk")
  expect cases("ab#123") == "AB#123 | ab#123 | Ab#123"
}

test "a house spelling can take a suffix of four letters, or part of a stock code with no digit" {
  names = Lexicon.new(foreign_house: ["Lara", "ml"])
  expect title_text("Samsung'lara", names) == "Samsung'Lara"
  expect title_text("TSH-ML-BLK", names) == "TSH-ml-BLK"
}

test "a ligature is never a capital" {
  expect cases("ﬁyonklu etek") == "ﬁYONKLU ETEK | ﬁyonklu etek | ﬁyonklu Etek"
}
