// Generates words and phrases for the tests of the rules, which don't use the plain version.

import random

pub type Pair = Int where 0 <= it < 8
pub data Letter { pair: Pair, is_capital: Bool }

const small = "iıaçğşök"
const capital = "İIAÇĞŞÖK"

// Writes a Turkish word. `is_capital` is given each position and its letter.
pub fn spelled(word: [Letter], is_capital: fn(Int, Letter) -> Bool) -> Text {
  var text = ""
  for at, letter in word {
    alphabet = if is_capital(at, letter) { capital } else { small }
    text.push_char(alphabet.char_list()[letter.pair])
  }

  text
}

// Has `size` characters, one of which is an i or I. The others may be of any width, and have marks.
pub fn any_word(edit rng: random.Rng, size: Int) -> Text {
  others = ["a", "B", "ş", "É", "ж", "ẞ", "語", "𐐨", "e\u{301}", "x\u{ad}", "K\u{332}\u{20e3}"]
  kinds = if rng.below(2) == 0 { 4 } else { others.size }  // The first four are common letters.
  var chars: List<Text> = List.filled_by(size, _ => "{others[rng.below(kinds)]}")
  chars[rng.below(size)] = if rng.below(2) == 0 { "i" } else { "I" }
  chars.join("")
}

pub fn any_phrase(edit rng: random.Rng, word_count: Int) -> Text {
  words = "fit FIT in IN iPhone Işık Céline CE\u{301}LINE ΟΔΟΣ Σ TIMBERLAND 2xL".words().list()
  gaps = [" ", " ", " ", "-", "'", "’", " ❤ "]
  List
    .filled_by(word_count, _ => words[rng.below(words.size)] + gaps[rng.below(gaps.size)])
    .join("")
}

// Spells a number in letters, since a word with a digit is kept anyway.
pub fn made_up_name(number: Int) -> Text {
  Text.from_chars(
    "{number}".char_list().map(digit => "açeğkmöşuz".char_list()[Int(digit) - Int('0')])
  )
}
