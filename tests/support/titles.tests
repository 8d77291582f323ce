// Generates awkward titles from a few pieces, and entries that are likely to match them.

import random
import unicode

// Few pieces, so that a title and an entry often share words.
pub const common_pieces =
  "i I ı İ in IN fit Fit FIT şi Şİ Ği çiğ É é k K Timberland TIMBERLAND timberlake 7"

pub const pieces_without_i = "ı İ şık Şık ŞAL ğ Ğ É é k K Pantolonu PANTOLONU pantolonlar 7"

pub const uncommon_pieces =
  "Σ ς ß ẞ \u{212a} ſ Ⱥ ⱥ ǆ Þ 𐐨 語 \u{307} \u{302} \u{345} \u{ad} \u{332} ² Ⅷ"
    + " \u{b5} \u{3bc} \u{39c} I\u{332}\u{307} i\u{ad}\u{fe0f}\u{307}"

const gaps = " | | | | ||||-|'|’|`|´|‘|\u{2bc}|.|/|_|&|, |\n|\u{0}|×|\u{a0}|\u{2011}|❤\u{fe0f}|👗"
  + "|.'|)’|™\u{fe0f}'|''"

pub fn any_words(edit rng: random.Rng, count: Int, pieces: [Str]) -> List<Text> {
  endings = gaps.split('|').list()
  List.filled_by(count, _ => pieces[rng.below(pieces.size)] + endings[rng.below(endings.size)])
}

// Takes up to three words of the title, so that the entry is likely to match.
pub fn any_entry(edit rng: random.Rng, words: [Text]) -> Text {
  phrase = words[rng.below(words.size)..].first_items(1 + rng.below(3)).join("")
  match rng.below(6) {
    0 => unicode.upper(phrase)
    1 => unicode.lower(phrase)
    2 => phrase.replace("i", "İ")
    3 => unicode.upper(phrase).replace("I", "I\u{307}")
    else => phrase
  }
}

// The same for a house spelling, in which each letter may have another case, and each i another
// dot.
pub fn any_house_entry(edit rng: random.Rng, words: [Text]) -> Text {
  any_i = ["i", "I", "İ", "ı", "I\u{307}"]
  var entry = ""
  for char in any_entry(edit rng, words).chars {
    match rng.below(6) {
      0 => entry.push_char(unicode.upper_char(char))
      1 => entry.push_char(unicode.lower_char(char))
      2 => entry.push_char(unicode.title_char(char))
      3 if char is 'i' | 'I' | 'İ' | 'ı' => entry.add(any_i[rng.below(any_i.size)])
      else => entry.push_char(char)
    }
  }

  entry
}
