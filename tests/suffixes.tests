// Apostrophes and suffixes, as a caller sees them.

import random
import turkishcase { Case, Lexicon }
import unicode
import ./support/calls { cases, converted, lexicon_of, title_text }
import ./support/characters { all_characters }
import ./support/variants { apostrophes_and_rest, decorated, retyped }
import ./support/words { any_phrase, any_word }

fn clothes_shop() -> Lexicon { Lexicon.new(["Calvin Klein", "Nike", "in"], ["Hermès"]) }

fn perfume_shop() -> Lexicon {
  Lexicon.new(["Issey", "Nike", "in", "in Italy", "Levi's"], ["Hermès", "iPhone", "S", "XL"])
}

const closers = "!$%)+.£©®°”€₺™"

test "a suffix doesn't begin a word in title case" {
  expect title_text("İZMİR'İN ali’nin 'iyi' mavi-gri") == "İzmir'in Ali’nin 'İyi' Mavi-Gri"
}

test "a foreign word's suffix is Turkish, even if that's listed too" {
  expect cases("Nike'in", Lexicon.new(["nike", "in"])) == "NIKE'İN | nike'in | Nike'in"
}

test "a listed name is spared after an apostrophe, and gains no capital" {
  expect cases("Terre d'Hermès parfüm", perfume_shop())
    == "TERRE D'Hermès PARFÜM | terre d'Hermès parfüm | Terre D'Hermès Parfüm"
  expect cases("L'EAU D'ISSEY KADIN", perfume_shop())
    == "L'EAU D'ISSEY KADIN | l'eau d'issey kadın | L'eau D'issey Kadın"
  expect cases("l'eau d'issey", perfume_shop()).starts_with("L'EAU D'ISSEY |")
}

test "a phrase whose first word is short doesn't begin after an apostrophe" {
  expect cases("nike'in italy serisi", perfume_shop()).starts_with("NIKE'İN İTALY SERİSİ |")
}

test "a mistyped apostrophe sets off a suffix" {
  expect cases("Nike´ın içliği", perfume_shop())
    == "NIKE´IN İÇLİĞİ | nike´ın içliği | Nike´ın İçliği"
  expect cases("nike‘in", perfume_shop()).starts_with("NIKE‘İN |")
  expect cases("‘ipek’ şal", perfume_shop()).ends_with("| ‘İpek’ Şal")
  expect cases("LEVI‘S", perfume_shop()).contains("| levi‘s |")
  expect cases("LEVI`S S BEDEN", perfume_shop())
    == "LEVI`S S BEDEN | levi`s S beden | Levi`s S Beden"
}

test "a mistyped apostrophe joins a code" {
  expect cases("3`lü çorap", perfume_shop()).ends_with("| 3`lü Çorap")
}

test "the apostrophe that Unicode calls a letter ends a name" {
  cased = turkishcase.convert("iPhone\u{2bc}un kılıfı", :upper, Lexicon.new(protected: ["iPhone"]))
  expect cased.text == "iPhone\u{2bc}UN KILIFI"
  expect [11, 14, 20].filter_map(at => cased.to_output(at)) == [11, 13, 17]
}

test "a suffix after a full stop or a symbol has no capital in title text" {
  expect title_text("U.S. Polo Assn.'in gömleği") == "U.S. Polo Assn.'in Gömleği"
  expect title_text("KOTON A.Ş.’NİN ÜRÜNÜ") == "Koton A.Ş.’nin Ürünü"
  expect title_text("100 ₺'lik çek") == "100 ₺'lik Çek"
  expect title_text("30°'de yıkanır") == "30°'de Yıkanır"
  expect title_text("Nike®'ın") == "Nike®'ın"
  expect title_text("Nike®\u{fe0f}'ın") == "Nike®\u{fe0f}'ın"
}

test "a suffix after a symbol is Turkish, even if it's listed" {
  expect cases("Calvin Klein®'in", clothes_shop())
    == "CALVIN KLEIN®'İN | calvin klein®'in | Calvin Klein®'in"
  expect cases("NIKE™'IN", clothes_shop()) == "NIKE™'IN | nike™'ın | Nike™'ın"
}

test "a long enough name is spared after a full stop and an apostrophe" {
  expect cases("Dr.'Hermès", clothes_shop()).starts_with("DR.'Hermès |")
}

test "a quote opens after any other character, and is misread after a full stop" {
  expect title_text("renk:'mavi' ('ipek') şal. 'yeni'") == "Renk:'Mavi' ('İpek') Şal. 'Yeni'"
  expect title_text("''bahar''") == "''Bahar''"
  expect title_text("şal.'yeni'") == "Şal.'yeni'"
}

test "a symbol doesn't join a suffix to a code" {
  expect cases("100₺'LİK 3.'LÜ", clothes_shop())
    == "100₺'LİK 3.'LÜ | 100₺'lik 3.'LÜ | 100₺'lik 3.'LÜ"
}

// The rules, on generated input and without the plain version.

test "typing one apostrophe for another changes nothing else" (seed: u32, case: Case) {
  var rng = random.new(seed)
  quoted = "'{any_phrase(edit rng, 2)}' {decorated(edit rng, any_phrase(edit rng, rng.below(2)))}"
  title = any_phrase(edit rng, rng.below(30)) + quoted
  foreign = List.filled_by(6, _ => any_phrase(edit rng, 1 + rng.below(2)))
  protected = List.filled_by(4, _ => any_phrase(edit rng, 1 + rng.below(2)))
  names = lexicon_of(foreign, protected)
  retyped_names = lexicon_of(
    foreign.map(entry => retyped(edit rng, entry)),
    protected.map(entry => retyped(edit rng, entry)),
  )

  (_, wanted) = apostrophes_and_rest(converted(title, case, names))
  for typed in [title, retyped(edit rng, title)] {
    for lists in [names, retyped_names] {
      expect apostrophes_and_rest(converted(typed, case, lists))
        == (apostrophes_and_rest(typed).0, wanted)
    }
  }
}

test "only a first word of four characters or more lets a name follow an apostrophe" (seed: u32) {
  var rng = random.new(seed)
  margin = " ".repeat(rng.below(70))
  for size in 1..=6 {
    name = any_word(edit rng, size) + ["", " Italy", "'in"][rng.below(3)]
    for names in [lexicon_of([name], []), lexicon_of([], [name])] {
      for case in [Case.upper, Case.lower] {
        before = retyped(edit rng, "{margin}語'")
        apart = turkishcase.convert(name, case, if size >= 4 { names } else { Lexicon.new() })
        expect converted(before + name, case, names) == before + apart.text
      }
    }
  }
}

test "a suffix is treated alike after a word and after each of the fourteen characters" (
  before: Text,
  seed: u32,
  case: Case,
) {
  var rng = random.new(seed)
  names = Lexicon.new(["in", "fit", "Timberland"], ["iPhone", "Σ"], ["Céline", "Tv"], ["IŞIK"])
  for suffix in ["IN", "TV", any_word(edit rng, 1 + rng.below(5)), any_phrase(edit rng, 1)] {
    ending = decorated(edit rng, retyped(edit rng, "'{suffix} {any_phrase(edit rng, 2)}"))
    after_word = converted("語{ending}", case, names)["語".size..]
    for closer in closers.chars {
      // The space keeps the suffix out of any code that `before` ends with.
      stem = "{before} {["", "a", "(", "'"][rng.below(4)]}{decorated(edit rng, "{closer}")}"
      cased = turkishcase.convert(stem + ending, case, names)
      start = cased.to_output(stem.size) else panic("the ending is in the title")
      expect cased.text[start..] == after_word
    }
  }
}

test "outside a word, only the fourteen characters take a suffix" {
  set_time_limit(120s)
  names = Lexicon.new()
  var found = ""
  for char in all_characters() {
    if unicode.category(char).label[0] is 'L' | 'N' { continue }
    if title_text("{char}'a", names).ends_with("a") { found.push_char(char) }
  }

  expect found == closers
}
