// Combining marks, decorations and the dot above, as a caller sees them.

import random
import turkishcase { Case, Lexicon }
import unicode
import ./support/calls { cases, converted, converted_word, lexicon_of, title_text }
import ./support/characters { all_characters }
import ./support/variants { decorated, decorations, undecorated }
import ./support/words { Letter, any_phrase, spelled }

test "marks stay with their letters" {
  expect cases("I\u{307}ç i\u{307}ç") == "İÇ İÇ | iç iç | İç İç"
  expect cases("milli\u{302}") == "MİLLI\u{302} | milli\u{302} | Milli\u{302}"
  expect title_text("❤\u{fe0f}el\u{ad}bise") == "❤\u{fe0f}El\u{ad}bise"
}

test "a Turkish i keeps its dot, and gains none, under a mark that isn't an accent" {
  mark = each("\u{fe0f}", "\u{332}", "\u{336}")  // Half of an emoji, an underline and a stroke.
  expect cases("ekoseli{mark}") == "EKOSELİ{mark} | ekoseli{mark} | Ekoseli{mark}"
  expect cases("SARI{mark}") == "SARI{mark} | sarı{mark} | Sarı{mark}"
}

test "an underlined İ that's decomposed has only one dot as a small letter" {
  title = "DI\u{332}\u{307}Z"
  expect cases(title) == "{title} | di\u{332}z | Di\u{332}z"
  cased = turkishcase.convert(title, :lower, Lexicon.new())
  expect [4, 6, 7].filter_map(at => cased.to_output(at)) == [2, 4, 5]
  expect [2, 4, 5].filter_map(at => cased.to_source(at)) == [2, 6, 7]
}

test "a dot that's parted from its i stays on a capital, and in a word that's kept" {
  dotted = "\u{332}\u{307}"
  expect cases("i{dotted}z") == "I{dotted}Z | i\u{332}z | I{dotted}z"
  expect cases("i{dotted}z-1") == "i{dotted}z-1 | i{dotted}z-1 | i{dotted}z-1"
  expect cases("i{dotted}z", Lexicon.new(protected: ["i\u{307}z"]))
    == "i{dotted}z | i{dotted}z | i{dotted}z"
}

test "a mark of any kind stays in its word, and in its code" {
  mark = each("\u{301}", "\u{93e}", "\u{20e3}")  // Nonspacing, spacing and enclosing.
  expect cases("a{mark}b") == "A{mark}B | a{mark}b | A{mark}b"
  expect cases("1{mark}xL") == "1{mark}xL | 1{mark}xL | 1{mark}xL"
}

test "a mark doesn't part a suffix from its apostrophe, or keep a Σ from ending its word" {
  mark = each("\u{ad}", "\u{fe0f}\u{332}")
  expect cases("izmir'{mark}in").ends_with("| İzmir'{mark}in")
  expect cases("ΟΔΟΣ{mark} ΟΣ{mark}Ο").contains("| οδος{mark} οσ{mark}ο |")
}

test "an i before a soft hyphen follows its word's convention" {
  title = "ni\u{ad}ke NI\u{ad}KE"
  expect cases(title, Lexicon.new(["Ni\u{ad}ke"]))
    .starts_with("NI\u{ad}KE NI\u{ad}KE | ni\u{ad}ke ni\u{ad}ke |")
  expect cases(title).starts_with("Nİ\u{ad}KE NI\u{ad}KE | ni\u{ad}ke nı\u{ad}ke |")
}

test "a name is spared whatever decorates its letters" {
  mark = each("\u{ad}", "\u{fe0f}", "\u{332}")
  expect cases("TIM{mark}BERLAND", Lexicon.new(["Timberland"])).contains("| tim{mark}berland |")
  expect cases("nike{mark}", Lexicon.new(["Nike"])).starts_with("NIKE{mark} |")
  expect cases("nike", Lexicon.new(["Nike{mark}"])).starts_with("NIKE |")
  expect cases("iPhone{mark}", Lexicon.new(protected: ["iPhone"]))
    == "iPhone{mark} | iPhone{mark} | iPhone{mark}"
  expect cases("LC Wai{mark}kiki", Lexicon.new(protected: ["LC Waikiki"]))
    .starts_with("LC Wai{mark}kiki |")
}

test "a title's only decoration is found wherever a block ends" {
  title = " ".repeat(each(0..=64)) + each("Ⱥ\u{ad}i", "Ⱥi\u{fe0f}")
  expect converted(title, :upper, Lexicon.new(protected: ["Ⱥi"])) == title
  expect not converted(title, :upper, Lexicon.new(foreign: ["Ⱥi"])).contains("İ")
}

// The rules, on generated input and without the plain version.

fn first_letter(text: Str) -> Char { unicode.nfc(text).char_list()[0] }

// Unicode's composed form says whether the marks make another letter of it, such as î.
test "an i or I with marks changes as the letter that it spells would by itself" {
  set_time_limit(120s)
  names = Lexicon.new()
  for mark in all_characters() {
    if not unicode.category(mark).label.starts_with("M") { continue }
    for typed in ["i{mark}", "I{mark}", "i\u{336}{mark}", "I\u{336}{mark}"] {
      for case in Case.all {
        alone = converted("{first_letter(typed)}", case, names)
        expect first_letter(converted(typed, case, names)) == first_letter(alone)
      }
    }
  }
}

test "decorating a title or a list changes nothing else" (seed: u32, case: Case) {
  var rng = random.new(seed)
  title = any_phrase(edit rng, rng.below(30))
  foreign = List.filled_by(6, _ => any_phrase(edit rng, 1 + rng.below(2)))
  protected = List.filled_by(4, _ => any_phrase(edit rng, 1 + rng.below(2)))
  names = lexicon_of(foreign, protected)
  decorated_names = lexicon_of(
    foreign.map(entry => decorated(edit rng, entry)),
    protected.map(entry => decorated(edit rng, entry)),
  )

  wanted = converted(title, case, names)
  for typed in [title, decorated(edit rng, title)] {
    expect undecorated(converted(typed, case, names)) == wanted
    expect undecorated(converted(typed, case, decorated_names)) == wanted
  }
}

test "decorations between an i and its dot change nothing else about a small letter" (
  before: Text,
  word: List<Letter>,
  after: Text,
  seed: u32,
  case: Case,
) {
  var rng = random.new(seed)
  whole = spelled(word, (_, letter) => letter.is_capital)
  names = Lexicon.new(
    turkish_house: List.filled(rng.below(2), spelled(word, (_, _) => rng.below(2) == 0)[..])
  )
  var typed = "", wanted = ""
  letters = converted_word(before, whole, after, case, names).char_list()
  for at, letter in whole.char_list() {
    if letter is not 'i' | 'İ' {
      typed.push_char(letter)
      wanted.push_char(letters[at])
      continue
    }

    marks = decorated(edit rng, "{decorations.char_list()[rng.below(decorations.char_count())]}")
    typed.add("{["i", "I"][rng.below(2)]}{marks}\u{307}")
    wanted.add(if letters[at] == 'i' { "i{marks}" } else { "I{marks}\u{307}" })
  }

  expect converted_word(before, typed, after, case, names) == wanted
}
