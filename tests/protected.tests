// The protected list, as a caller sees it.

import turkishcase { Case, Lexicon }
import ./support/calls { cases, converted_word, lexicon_of }

test "a protected spelling is never altered, and other spellings are" {
  expect cases("Mavi mavi", Lexicon.new(protected: ["Mavi"])) == "Mavi MAVİ | Mavi mavi | Mavi Mavi"
  expect cases("iPhone'un", Lexicon.new(["iphone"], ["iPhone"]))
    == "iPhone'UN | iPhone'un | iPhone'un"
  expect cases("S LEVI'S", Lexicon.new(["Levi's"], ["S"])) == "S LEVI'S | S levi's | S Levi's"
}

test "a protected spelling's İ matches only İ" {
  expect cases("KiT", Lexicon.new(protected: ["KİT"])) == "KİT | kit | Kit"
}

test "a protected spelling matches only in its listed case when many begin alike" {
  protected = ["a", "b", "c", "d", "e", "f"].map(last => "mavi jeans {last}")
  expect cases("Mavi Jeans F", lexicon_of(protected: protected))
    == "MAVİ JEANS F | mavi jeans f | Mavi Jeans F"
}

// The rules, on generated input and without the plain version.

test "a protected spelling is never altered" (before: Text, name: Text, after: Text, case: Case) {
  names = Lexicon.new(foreign: [name, before], protected: [after, name])
  expect converted_word(before, name, after, case, names) == name
}
