// Short ways for a test to call the package.

import turkishcase { Case, Cased, Lexicon }

pub fn strs(entries: [Text]) -> List<Str> { entries.map(entry => entry[..]) }

// The same as `Lexicon.new`, for entries that a test has made.
pub fn lexicon_of(
  foreign: [Text] = [],
  protected: [Text] = [],
  foreign_house: [Text] = [],
  turkish_house: [Text] = [],
) -> Lexicon {
  Lexicon.new(strs(foreign), strs(protected), strs(foreign_house), strs(turkish_house))
}

pub fn converted(title: Str, case: Case, names: Lexicon = Lexicon.new()) -> Text {
  turkishcase.convert(title, case, names).text
}

pub fn title_text(title: Str, names: Lexicon = Lexicon.new()) -> Text {
  converted(title, :title, names)
}

// Returns the title in uppercase, lowercase and title text.
pub fn cases(title: Str, names: Lexicon = Lexicon.new()) -> Text {
  Case.all.map(case => converted(title, case, names)).join(" | ")
}

// Converts a word between two other texts, and returns the part that the offsets say it became.
pub fn converted_word(before: Str, word: Str, after: Str, case: Case, names: Lexicon) -> Text {
  cased = turkishcase.convert("{before} {word} {after}", case, names)
  start = cased.to_output(before.size + 1) else panic("the word is in the title")
  end = cased.to_output(before.size + 1 + word.size) else panic("the word is in the title")
  cased.text[start..end]
}

// Each offset in the title leads to the one that's paired with it, and back again.
pub fn expect_offsets(cased: Cased, pairs: [(Int, Int)]) {
  for (source, output) in pairs {
    expect cased.to_output(source) == output and cased.to_source(output) == source
  }
}
