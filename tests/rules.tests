// The harm that must never happen, tested as a caller sees it and without the plain version.

import turkishcase { Case, Lexicon }
import unicode

type Pair = Int where 0 <= it < 8
type Letter { pair: Pair, is_capital: Bool }

const small = "iıaçğşök"
const capital = "İIAÇĞŞÖK"

fn spelled(word: [Letter], is_capital: fn(Int, Letter) -> Bool) -> Text {
  var text = ""
  for at, letter in word {
    alphabet = if is_capital(at, letter) { capital } else { small }
    text.push_char(alphabet.char_list()[letter.pair])
  }

  text
}

// Converts a word between two other texts, and returns the part that the offsets say it became.
fn converted_word(before: Str, word: Str, after: Str, case: Case, names: Lexicon) -> Text {
  cased = turkishcase.convert("{before} {word} {after}", case, names)
  start = cased.to_output(before.size + 1) else panic("the word is in the title")
  end = cased.to_output(before.size + 1 + word.size) else panic("the word is in the title")
  cased.text[start..end]
}

test "a Turkish word keeps its letters" (
  before: Text,
  word: List<Letter>,
  after: Text,
  case: Case,
) {
  names = Lexicon.new(foreign: ["Nike", "slim fit"], protected: ["iPhone"])
  typed = spelled(word, (_, letter) => letter.is_capital)
  wanted = spelled(word, (at, _) => case is :upper or (case is :title and at == 0))
  expect converted_word(before, typed, after, case, names) == wanted
}

test "a foreign word gains no İ or ı" (before: Text, word: List<Letter>, after: Text, case: Case) {
  typed = spelled(word, (_, letter) => letter.is_capital).replace("ı", "i").replace("İ", "I")
  cased = converted_word(before, typed, after, case, Lexicon.new(foreign: [unicode.upper(typed)]))
  expect not cased.contains("İ") and not cased.contains("ı")
}

test "a protected spelling is never altered" (before: Text, name: Text, after: Text, case: Case) {
  names = Lexicon.new(foreign: [name, before], protected: [after, name])
  expect converted_word(before, name, after, case, names) == name
}

test "a word with a digit is never altered" (
  before: Text,
  left: List<Letter>,
  digit: u8,
  right: List<Letter>,
  case: Case,
) {
  halves = [left, right].map(half => spelled(half, (_, letter) => letter.is_capital))
  word = halves.join("{digit % 10}")
  expect converted_word(before, word, before, case, Lexicon.new(foreign: [word])) == word
}

fn without_case(text: Str) -> Text {
  unicode.fold_simple(text.replace("\u{307}", "").replace("İ", "i").replace("ı", "i"))
}

test "only the case of letters changes" (title: Text, case: Case) {
  expect without_case(turkishcase.convert(title, case, Lexicon.new()).text) == without_case(title)
}
