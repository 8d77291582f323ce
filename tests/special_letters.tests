// The micro sign, ß, the final Σ and other alphabets, as a caller sees them.

import random
import turkishcase { Case, Lexicon }
import unicode
import ./support/calls { cases, converted }
import ./support/characters { all_characters }
import ./support/variants { decorated }
import ./support/words { any_word }

const micro = "\u{b5}"
const mu = "\u{3bc}"
const capital_mu = "\u{39c}"

test "other alphabets follow Unicode" {
  expect cases("ΟΔΟΣ Σ шёлк") == "ΟΔΟΣ Σ ШЁЛК | οδος σ шёлк | Οδος Σ Шёлк"
  expect cases("Größe ǆÿ") == "GRÖßE ǄŸ | größe ǆÿ | Größe ǅÿ"
}

test "a microgram doesn't read as a milligram" {
  m = each(micro, mu)
  expect cases("B12 1000 {m}g") == "B12 1000 {m}G | B12 1000 {m}g | B12 1000 {m}g"
}

test "a Greek word still gets its capitals" { expect cases("μπλε") == "ΜΠΛΕ | μπλε | Μπλε" }

test "by itself a micro sign stays, and a mu doesn't" {
  expect cases("5 {micro} a") == "5 {micro} A | 5 {micro} a | 5 {micro} A"
  expect cases("5 {mu} a") == "5 {capital_mu} A | 5 {mu} a | 5 {capital_mu} A"
}

test "only a house spelling's capital changes it, and only in title text" {
  m = each(micro, mu)
  expect cases("{m}g", Lexicon.new(foreign_house: ["{capital_mu}G"]))
    == "{m}G | {m}g | {capital_mu}G"
  expect cases("{m}g", Lexicon.new(turkish_house: ["{micro}G"])) == "{m}G | {m}g | {m}G"
}

// The rules, on generated input and without the plain version.

// The word may be a suffix or on any list, so long as no house spelling has a capital for the sign.
test "a micro sign never becomes a capital" (before: Text, after: Text, seed: u32, case: Case) {
  var rng = random.new(seed)
  left = ["", "", "TV", any_word(edit rng, 1 + rng.below(3))][rng.below(4)]
  right = ["", "g", "G", "π", any_word(edit rng, 1 + rng.below(3))][rng.below(5)]
  entry = "{unicode.upper(left)}{["\u{b5}", "\u{3bc}"][rng.below(2)]}{unicode.upper(right)}"
  lists = List.filled_by(4, _ => List.filled(rng.below(2), entry[..]))
  start = "{before} {["", "a'", "a-"][rng.below(3)]}{left}"
  title = start + decorated(edit rng, "\u{b5}{right} ") + after
  cased = turkishcase.convert(title, case, Lexicon.new(lists[0], lists[1], lists[2], lists[3]))
  at = cased.to_output(start.size) else panic("the sign is in the title")
  expect cased.text[at..].starts_with("\u{b5}")
}

test "a Greek mu stays small just before an ASCII letter, past any marks" {
  set_time_limit(120s)
  names = Lexicon.new()
  marks = each("", "\u{301}\u{ad}")
  var found = ""
  for next in all_characters() {
    if unicode.category(next).label[0] == 'N' { continue }  // That makes a code, which is kept.
    if converted("\u{3bc}{marks}{next} a", :upper, names).starts_with("\u{3bc}") {
      found.push_char(next)
    }
  }

  expect found == "ABCDEFGHIJKLMNOPQRSTUVWXYZabcdefghijklmnopqrstuvwxyz"
}
