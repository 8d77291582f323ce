// Turkish letters, codes and offsets, as a caller sees them. tests/ has the other subjects.

import ./tests/support/calls { cases, converted, converted_word, expect_offsets }
import ./tests/support/variants { without_case }
import ./tests/support/words { Letter, spelled }

test "Turkish words keep their dots, and gain none" {
  expect cases("kırmızı İPEK") == "KIRMIZI İPEK | kırmızı ipek | Kırmızı İpek"
  expect cases("IŞIK ince") == "IŞIK İNCE | ışık ince | Işık İnce"
  expect cases("çğöşü ÇĞÖŞÜ kâğıt") == "ÇĞÖŞÜ ÇĞÖŞÜ KÂĞIT | çğöşü çğöşü kâğıt | Çğöşü Çğöşü Kâğıt"
  expect cases("") == " |  | "
}

test "a word with a digit is never altered" {
  code = each("2xL", "tsh-2041-BLK", "Ki_7/mi.b", "3'lü", "100mI", "m²", "½iI", "ı٣İ")
  expect cases("İç {code}, iç") == "İÇ {code}, İÇ | iç {code}, iç | İç {code}, İç"
}

test "offsets follow letters that grow and shrink" {
  cased = convert("iki kış", :upper, Lexicon.new())
  expect cased.text == "İKİ KIŞ"
  expect_offsets(cased, [(0, 0), (1, 2), (2, 3), (3, 5), (4, 6), (5, 7), (7, 8), (9, 10)])
}

// The rules, on generated input and without the plain version.

test "a Turkish word keeps its letters" (
  before: Text,
  word: List<Letter>,
  after: Text,
  case: Case,
) {
  names = Lexicon.new(foreign: ["Nike", "slim fit"], protected: ["iPhone"])
  typed = spelled(word, (_, letter) => letter.is_capital)
  is_abbreviation =
    typed.chars.all(char => char is 'Ç' | 'Ğ' | 'Ş' | 'K') or typed.chars.all(char => char == 'I')
  wanted =
    spelled(word, (at, _) => case is :upper or (case is :title and (at == 0 or is_abbreviation)))
  expect converted_word(before, typed, after, case, names) == wanted
}

test "a word with a digit is never altered, whatever surrounds it" (
  before: Text,
  left: List<Letter>,
  digit: u8,
  right: List<Letter>,
  case: Case,
) {
  halves = [left, right].map(half => spelled(half, (_, letter) => letter.is_capital))
  word = halves.join("{digit % 10}")
  expect converted_word(before, word, before, case, Lexicon.new(foreign: [word])) == word
}

test "only the case of letters changes" (title: Text, case: Case) {
  expect without_case(converted(title, case)) == without_case(title)
}
