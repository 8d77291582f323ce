// Compares the package's answers with the plain version's.

import turkishcase { Case, Cased, Converter }
import /plain
import ./calls { lexicon_of }

// The entries of a Lexicon, which the plain version takes as they are.
pub data Lists {
  foreign: List<Text> = [],
  protected: List<Text> = [],
  foreign_house: List<Text> = [],
  turkish_house: List<Text> = [],
}

// Compares a title's three cases, from `convert` and from a Converter.
pub fn expect_plain(title: Str, lists: Lists = Lists {}) {
  var converter = Converter.new(), cased = Cased.new()
  expect_plain_with(title, lists, edit converter, edit cased)
}

// The same, with a Converter and a Cased that earlier titles have been through.
pub fn expect_plain_with(title: Str, lists: Lists, edit converter: Converter, edit cased: Cased) {
  Lists { foreign, protected, foreign_house, turkish_house } = lists
  names = lexicon_of(foreign, protected, foreign_house, turkish_house)
  for case in Case.all {
    answer = plain.convert(title, case, foreign, protected, foreign_house, turkish_house)
    expect_answer(turkishcase.convert(title, case, names), answer)
    converter.convert(title, case, names, edit cased)
    expect_answer(cased, answer)
  }
}

// Compares the text, and every offset in both directions, with the plain version's.
pub fn expect_answer(cased: Cased, answer: plain.Answer) {
  expect cased.text == answer.text
  for index in 1..answer.places.size {
    (source, output) = answer.places[index - 1]
    (source_end, output_end) = answer.places[index]
    for at in source..source_end { expect cased.to_output(at) == output }
    for at in output..output_end { expect cased.to_source(at) == source }
  }

  (source_size, output_size) = answer.places[answer.places.size - 1]
  expect cased.to_output(source_size) == output_size and cased.to_source(output_size) == source_size
  expect cased.to_output(-1) is none and cased.to_output(source_size + 1) is none
  expect cased.to_source(-1) is none and cased.to_source(output_size + 1) is none
}
