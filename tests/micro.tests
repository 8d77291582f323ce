// The micro sign, as a caller sees it.

import turkishcase { Case, Lexicon }
import ./support/calls { cases }

const micro = "\u{b5}"
const mu = "\u{3bc}"
const capital_mu = "\u{39c}"

test "a microgram doesn't read as a milligram" {
  m = each(micro, mu)
  expect cases("B12 1000 {m}g") == "B12 1000 {m}G | B12 1000 {m}g | B12 1000 {m}g"
}

test "a Greek word still gets its capitals" { expect cases("μπλε") == "ΜΠΛΕ | μπλε | Μπλε" }

test "by itself a micro sign stays, and a mu doesn't" {
  expect cases("5 {micro} a") == "5 {micro} A | 5 {micro} a | 5 {micro} A"
  expect cases("5 {mu} a") == "5 {capital_mu} A | 5 {mu} a | 5 {capital_mu} A"
}

test "only a house spelling's capital changes it, and only in title text" {
  m = each(micro, mu)
  expect cases("{m}g", Lexicon.new(foreign_house: ["{capital_mu}G"]))
    == "{m}G | {m}g | {capital_mu}G"
  expect cases("{m}g", Lexicon.new(turkish_house: ["{micro}G"])) == "{m}G | {m}g | {m}G"
}
