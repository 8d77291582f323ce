// How an entry of the foreign list or the protected one matches, as a caller sees it.

import random
import turkishcase { Lexicon }
import unicode
import ./support/calls { cases, converted, lexicon_of }
import ./support/characters { all_characters }
import ./support/variants { near_misses, other_spellings }
import ./support/words { made_up_name }

test "an entry matches only whole words" {
  expect cases("fitil profit", Lexicon.new(["fit"], ["til"]))
    == "FİTİL PROFİT | fitil profit | Fitil Profit"
  expect cases("TIMBERLANDI", Lexicon.new(["Timberland"])).contains("tımberlandı")
}

test "a phrase matches only as a whole, whatever separates its words" {
  gap = each(" ", "  ", "\u{a0}", "-", " & ")
  expect cases("made{gap}in italy in", Lexicon.new(["Made in Italy"]))
    .starts_with("MADE{gap}IN ITALY İN |")
  expect cases("made in çin", Lexicon.new(["Made in Italy"])).starts_with("MADE İN ÇİN |")
  expect cases("H{gap}M M", Lexicon.new(protected: ["H&M"])).contains("| H{gap}M m |")
  expect cases("L’OCCITANE", Lexicon.new(["L'Occitane"])).contains("| l’occitane |")
}

test "entries that overlap all count" {
  expect cases("aA bB cC dD", Lexicon.new(protected: ["aA bB", "bB cC", "aA"]))
    .starts_with("aA bB cC DD |")
}

test "an entry matches its composed and decomposed forms" {
  expect cases("Ce\u{301}line", Lexicon.new(["céline"])).starts_with("CE\u{301}LINE |")
  expect cases("Chloé", Lexicon.new(protected: ["Chloe\u{301}"])) == "Chloé | Chloé | Chloé"
}

test "an entry with no word is ignored" {
  expect cases("bir & iki", Lexicon.new(["", "&"], [" ", "&"])) == cases("bir & iki")
}

test "a title in which little changes still spares its names" {
  names = Lexicon.new(["slim fit"], ["LC Waikiki"])
  gap = " ".repeat(each(1..=70))
  expect converted("lc{gap}şık 2XL", :lower, names) == "lc{gap}şık 2XL"
  expect converted("LC{gap}Waikiki Şık", :lower, names) == "LC{gap}Waikiki şık"
  expect converted("SLIM{gap}FiT", :upper, names) == "SLIM{gap}FIT"
}

test "a long entry that overlaps itself doesn't take long to match" {
  entry = "Z\nz.".repeat(1000)
  title = entry.repeat(3)
  expect converted(title, :upper, Lexicon.new(protected: [entry])) == title
}

test "a long entry doesn't match a title that ends otherwise" {
  foreign = ["Limited Edition Signature Collection Mini"]
  expect cases("limited edition signature collection mavi", Lexicon.new(foreign))
    .starts_with("LİMİTED EDİTİON SİGNATURE COLLECTİON MAVİ |")
}

// The rules, on generated input and without the plain version.

test "a listed name is spared whatever letter it has, in either case" {
  set_time_limit(120s)
  var pairs = List<(Text, Text)>()
  for letter in all_characters() {
    folded = unicode.fold_char(letter)
    if folded != letter and unicode.is_letter(letter) { pairs.push(("{letter}i", "{folded}i")) }
  }

  for (one, other) in pairs {
    for (entry, typed) in [(one, other), (other, one)] {
      expect converted(typed, :upper, Lexicon.new(foreign: [entry])).ends_with("I")
      expect converted(entry, :upper, Lexicon.new(protected: [entry])) == entry
    }
  }
}

// So many fill some of the table's groups, and some unlisted words get through the filter.
test "long lists spare each of their names, and no other word" {
  set_time_limit(120s)
  stems = List.filled_by(4000, number => made_up_name(number))
  foreign = stems.flat_map(stem => ["{stem}i", "{stem}x fit"])
  protected = stems.map(stem => "i{stem}X")
  names = lexicon_of(foreign, protected)
  rare = each("", " ẞ")
  for stem in stems {
    title = "{stem}i {stem}x - fit i{stem}X i{stem}x {stem}ii {stem}y fit{rare}"
    big = unicode.upper(stem)
    expect converted(title, :upper, names)
      == "{big}I {big}X - FIT i{stem}X İ{big}X {big}İİ {big}Y FİT{rare}"
  }
}

// A phrase is compared in other ways if it's long or its gaps are, if many others begin as it does,
// and if the title has an uncommon letter or a decoration.
test "an entry spares nothing that only nearly matches it" (seed: u32, is_protected: Bool) {
  set_time_limit(120s)
  var rng = random.new(seed)
  words = "i şi fit mini limited édition collection timberlandçizmesi".words().list()
  entry = List.filled_by(1 + rng.below(9), _ => words[rng.below(words.size)]).join(" ")
  alike = List.filled_by(rng.below(2) * 6, number => "{entry} x {made_up_name(number)}")
  entries = alike + [entry]
  (names, no_names) =
    (if is_protected { lexicon_of([], entries) } else { lexicon_of(entries, []) }, Lexicon.new())

  gap = [" ", " ", " - "][rng.below(3)]
  after = [" iI", " iI", " iI ẞ", " i\u{ad}I"][rng.below(4)]
  for miss in near_misses(entry) + if is_protected { other_spellings(entry) } else { [] } {
    if " {miss} ".contains(" {entry} ") { continue }
    title = "Ii {miss.replace(" ", gap)}{after}"
    expect converted(title, :upper, names) == converted(title, :upper, no_names)
  }

  // The entry itself is spared, and the words around it aren't.
  typed = entry.replace(" ", gap)
  expect converted("Ii {typed}{after}", :upper, names)
    == "Iİ {if is_protected { typed } else { unicode.upper(typed) }}"
      + converted(after, :upper, no_names)
}
