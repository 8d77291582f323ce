// Other ways of typing a text, and ways of ignoring the difference.

import random
import unicode

// A soft hyphen, a grapheme joiner, two variation selectors, three lines and a keycap.
pub const decorations = "\u{ad}\u{34f}\u{fe0f}\u{e0100}\u{305}\u{332}\u{336}\u{20e3}"

pub fn decorated(edit rng: random.Rng, text: Str) -> Text {
  marks = decorations.char_list()
  var result = ""
  for char in text.chars {
    result.push_char(char)
    while rng.below(4) == 0 { result.push_char(marks[rng.below(marks.size)]) }
  }

  result
}

pub fn undecorated(text: Str) -> Text {
  Text.from_chars(text.char_list().filter(char => not decorations.contains("{char}")))
}

const apostrophes = "'’`´‘\u{2bc}"

// Types each apostrophe as any of the six.
pub fn retyped(edit rng: random.Rng, text: Str) -> Text {
  choices = apostrophes.char_list()
  Text.from_chars(text.char_list().map(char => {
    if choices.has(char) { choices[rng.below(choices.size)] } else { char }
  }))
}

// Returns the apostrophes as they're typed, and the text with a ' for each.
pub fn apostrophes_and_rest(text: Str) -> (List<Char>, Text) {
  (chars, choices) = (text.char_list(), apostrophes.char_list())
  rest = Text.from_chars(chars.map(char => if choices.has(char) { '\'' } else { char }))
  (chars.filter(char => choices.has(char)), rest)
}

// Types each letter in either case. With `is_foreign`, it also types each i with any dot or none.
pub fn mistyped(edit rng: random.Rng, text: Str, is_foreign: Bool) -> Text {
  var typed = ""
  for char in text.chars {
    choices: List<Text> = match char {
      'i' | 'I' | 'İ' | 'ı' if is_foreign => ["i", "I", "İ", "ı", "i\u{307}", "I\u{307}"]
      'i' | 'İ' => ["i", "İ", "I\u{307}"]
      'ı' | 'I' => ["ı", "I"]
      else => ["{unicode.upper_char(char)}", "{unicode.lower_char(char)}"]
    }

    typed.add(choices[rng.below(choices.size)])
  }

  typed
}

pub fn without_case(text: Str) -> Text {
  unicode.fold_simple(text.replace("\u{307}", "").replace("İ", "i").replace("ı", "i"))
}

// Each differs from the phrase at one place. A letter is changed, or a character is left out, or a
// letter or a space is put in.
pub fn near_misses(phrase: Str) -> List<Text> {
  var found = List<Text>()
  for (at, char) in unicode.char_indices(phrase) {
    (before, after) = (phrase[..at], phrase[at + char.utf8_size()..])
    found.push("{before}q{after}")
    found.push("{before}{after}")
    found.push("{before}{char}q{after}")
    found.push("{before}q{char}{after}")
    found.push("{before}{char} {after}")
  }

  found.filter(miss => miss.words().list() != phrase.words().list())
}

// Each differs from the phrase in the case of one letter.
pub fn other_spellings(phrase: Str) -> List<Text> {
  unicode.char_indices(phrase)
    .map(((at, char)) => {
      "{phrase[..at]}{unicode.upper_char(char)}{phrase[at + char.utf8_size()..]}"
    })
    .filter(spelling => spelling != phrase)
}
