// The text and every offset are those of the plain version, in plain.tests.

import random
import turkishcase { Case, Cased, Converter, Lexicon }
import unicode
import /bench/feed { Feed }
import /core/letters
import /plain
import ./support/characters { all_characters, one_of_each_category }
import ./support/comparing { Lists, expect_answer, expect_plain, expect_plain_with }
import ./support/titles {
  any_entry, any_house_entry, any_words, common_pieces, pieces_without_i, uncommon_pieces,
}

// Generated titles and lists.

test "generated titles and entries match the plain version" (seed: u32, count: u8) {
  set_time_limit(120s)
  var rng = random.new(seed), converter = Converter.new(), cased = Cased.new()

  // Less is done for a title with no i, and more for one with an uncommon character.
  for pieces in ["{pieces_without_i}", "{common_pieces}", "{common_pieces} {uncommon_pieces}"] {
    words = any_words(edit rng, 1 + count % 100, pieces.words().list())
    title = words.join("")
    foreign = List.filled_by(rng.below(8), _ => any_entry(edit rng, words))
    protected = List.filled_by(rng.below(5), _ => any_entry(edit rng, words))
    trace((title, foreign, protected))
    expect_plain_with(title, Lists { foreign, protected }, edit converter, edit cased)
  }
}

test "generated titles and house spellings match the plain version" (seed: u32, count: u8) {
  set_time_limit(120s)
  var rng = random.new(seed), converter = Converter.new(), cased = Cased.new()
  dotted = "i\u{307} I\u{307}n I\u{332}\u{307} i\u{ad}\u{307}"

  // With very few pieces, the matches often overlap and tie.
  for pieces in [
    "a ı i",
    "{pieces_without_i}",
    "{common_pieces}",
    "{common_pieces} {dotted} {uncommon_pieces}",
  ] {
    words = any_words(edit rng, 1 + count % 60, pieces.words().list())
    lists = Lists {
      foreign: List.filled_by(rng.below(4), _ => any_entry(edit rng, words)),
      protected: List.filled_by(rng.below(3), _ => any_entry(edit rng, words)),
      foreign_house: List.filled_by(rng.below(8), _ => any_house_entry(edit rng, words)),
      turkish_house: List.filled_by(rng.below(8), _ => any_house_entry(edit rng, words)),
    }

    trace((words.join(""), lists))
    expect_plain_with(words.join(""), lists, edit converter, edit cased)
  }
}

test "generated abbreviations match the plain version" (seed: u32, count: u8) {
  set_time_limit(120s)
  var rng = random.new(seed), converter = Converter.new(), cased = Cased.new()
  consonants = "B TV PVC Ç Ğ Ş ŞRJ {"XL".repeat(20)}"
  for pieces in [
    "{consonants} A Y İ Ö k ş 7",
    "{consonants} S\u{327} V\u{ad} I\u{307} \u{332} Ñ Š Þ ẞ \u{212a} ²",
    "I II V X {"XI".repeat(20)} L İ i I\u{332} I\u{307} \u{ad} \u{302} Ⅷ",
  ] {
    words = any_words(edit rng, 1 + count % 60, pieces.words().list())
    entries = List.filled_by(4, _ => List.filled_by(rng.below(3), _ => any_entry(edit rng, words)))
    trace((words.join(""), entries))
    drawn = Lists {
      foreign: entries[0],
      protected: entries[1],
      foreign_house: entries[2],
      turkish_house: entries[3],
    }

    for lists in [Lists {}, drawn] {
      expect_plain_with(words.join(""), lists, edit converter, edit cased)
    }
  }
}

test "a marketplace's titles match the plain version" {
  set_time_limit(120s)
  var feed = Feed.new(1, protected_count: 10, word_count: 100)
  var converter = Converter.new(), cased = Cased.new()
  lists = Lists { foreign: feed.foreign, protected: feed.protected }
  for _ in 0..150 {
    expect_plain_with(feed.title().text, lists, edit converter, edit cased)
  }
}

// Hard titles, with a block's edge at each of their bytes.

test "it matches the plain version wherever a block ends" {
  title = " ".repeat(each(0..=64)) + "ıİş'İ’i I\u{307}Ⱥⱥ\u{212a}𐐨 ΑΣ a-é/1 çI\u{302} iI"
  expect_plain(title)
}

test "it matches the plain version when every letter changes its size" {
  title = each("i", "I", "ı", "İ", "Ⱥ", "ⱥ", "\u{212a}", "I\u{307}").repeat(each(63, 64, 200))
  expect_plain(title)
}

test "a dot that's parted from its i matches the plain version wherever a block ends" {
  dot = each("\u{332}", "\u{ad}\u{e0100}", "\u{336}".repeat(40)) + "\u{307}"
  title =
    " ".repeat(each(0..=64)) + "I{dot}I{dot}{dot} a'i{dot} ı{dot} I\u{307}{dot} fi{dot}t xi{dot}"
  expect_plain(title, Lists { foreign: ["fi\u{307}t"], turkish_house: ["xİ"] })
}

test "every apostrophe matches the plain version wherever a block ends" {
  a = each("'", "’", "`", "´", "‘", "\u{2bc}")
  title = " ".repeat(each(0..=64)) + "d{a}issey{a}in {a}ip{a}{a}ip ß{a}S ®{a}ip 3{a}lü ΑΣ{a}\u{ad}i"
  expect_plain(title, Lists { foreign: ["Issey", "in"], protected: ["S"] })
}

test "a suffix after a symbol matches the plain version wherever a block ends" {
  a = each("'", "’")
  title = " ".repeat(each(0..=64))
    + "a.{a}in ₺{a}issey %\u{332}{a}S ®\u{fe0f}\u{332}{a}\u{ad}TV ×\u{332}{a}in !{a}{a}in ”é{a}in"
  expect_plain(title, Lists { foreign: ["Issey", "in"], protected: ["S"] })
}

test "entries are found wherever a block ends" {
  long = "Mi".repeat(70)
  title = " ".repeat(each(0..=64)) + "FIT Çiğli TIMBERLAND’in {long} x{long} Di\u{212a} LC Waikiki"
  lists = Lists { foreign: ["fit", "timberland", long, "dik"], protected: ["Çiğli", "LC Waikiki"] }
  expect_plain(title, lists)
}

test "house spellings match the plain version wherever a block ends" {
  long = "mİ".repeat(50)
  words = each(
    "LC  WAİKİKİ'Yİ çığ İLE d’ıphone {long}",
    "ǆǆ I\u{307}I\u{332}\u{307}ı groß ⱥ\u{212a} \u{b5}\u{b5}g \u{3bc}g",
  )
  foreign: List<Text> = ["LC Waikiki", "iPhone", "Mi".repeat(50), "iIi", "Ⱥk"]
  turkish: List<Text> = ["ÇıĞ", "ile", "Ǆǅ", "GROẞ", "\u{39c}\u{b5}G"]
  title = " ".repeat(each(0..=64)) + words
  expect_plain(title, Lists { foreign_house: foreign, turkish_house: turkish })
}

test "abbreviations match the plain version wherever a block ends" {
  long = "ŞR".repeat(50)
  words =
    each("TV", "ÇĞŞ BÇ BÖ BÇa aBÇ TV'LL S\u{327}R\u{ad} BCẞ", "{long} {long}A A{long} a'{long}")
  title = " ".repeat(each(0..=64)) + words
  expect_plain(title)
}

test "numerals match the plain version wherever a block ends" {
  long = "XI".repeat(50)
  words = each(
    "II",
    "VII VIİ IIL LII IIı II'II XI\u{332}I XI\u{332}\u{302}I IV\u{301} IIẞ",
    "{long} {long}L L{long} a'{long} {long}\u{302}",
  )
  title = " ".repeat(each(0..=64)) + words
  expect_plain(title)
}

// Lists that crowd one part of the table.

test "entries are found when many begin alike" {
  foreign = List.filled_by(40, size => "Calvin Klein {"i".repeat(size + 1)}")
  protected = List.filled_by(40, size => "Timberland{"i".repeat(size)}")
  (tail, rare) = ("I".repeat(each(0, 1, 20, 40, 41)), each("", " ẞ"))
  title = "CALVIN  KLEIN {tail} Timberland{tail.lower_ascii()} TIMBERLAND{tail}{rare}"
  expect_plain(title, Lists { foreign, protected })
}

test "house spellings match the plain version when many begin alike" {
  foreign = List.filled_by(30, size => "Calvin KLEIN {"iI".repeat(size + 1)}")
  turkish = List.filled_by(30, size => "calvin klein {"Iı".repeat(2 * size + 1)}")
  title = "CALVİN - KLEİN {each("I", "İ").repeat(each(2, 4, 58, 60, 62))}"
  expect_plain(title, Lists { foreign_house: foreign, turkish_house: turkish })
}

// All of Unicode.

test "every character that has a case, and all of two bytes, match the plain version" {
  set_time_limit(120s)
  var title = ""
  for char in all_characters() {
    if Int(char) < 0x800 or unicode.upper_char(char) != char or unicode.lower_char(char) != char {
      title.add("{char}a{char} ")
    }
  }

  expect_plain(title)
}

test "every character that has a case matches the plain version in a house spelling" {
  set_time_limit(120s)
  var converter = Converter.new(), cased = Cased.new()
  for char in all_characters() {
    (upper, lower) = (unicode.upper_char(char), unicode.lower_char(char))
    if upper == char and lower == char and char != 'ß' { continue }
    title = "{char}{char}ı {upper}{lower}ı x{char}{char}"
    lists = Lists { foreign_house: ["{char}{lower}i"], turkish_house: ["x{upper}{char}"] }
    expect_plain_with(title, lists, edit converter, edit cased)
  }
}

test "every mark matches the plain version, in a name and after an i" {
  set_time_limit(120s)
  lists = Lists { foreign: ["fit"], protected: ["xL"] }
  for mark in all_characters() {
    if letters.kind(mark) is not :mark { continue }
    title = "fit{mark} x{mark}L i{mark}"
    expect_plain(title, lists)
  }
}

test "a character of every category matches the plain version, wherever it is in a word" {
  set_time_limit(120s)
  for c in one_of_each_category() {
    title = "{c}aB aB{c}cD i{c} I{c} 1{c}aB aB{c}1 a-{c}-1 a{c}'iI a'{c}iI ΑΣ{c} Fit{c}in Xi{c}Yi"
    expect_plain(title, Lists { foreign: ["fit in"], protected: ["Xi{c}Yi"] })
  }
}

// Memory that is reused.

test "a Converter forgets each title" (titles: List<(Text, Case)>) {
  var converter = Converter.new(), cased = Cased.new()
  for (title, case) in titles {
    converter.convert(title, case, Lexicon.new(), edit cased)
    expect_answer(cased, plain.convert(title, case, [], []))
  }
}

test "a Converter goes between short and long titles, changed or not" {
  var converter = Converter.new(), cased = Cased.new()
  names = Lexicon.new(["Nike"])
  for count in [30, 1, 12, 0, 11, 40, 13] {
    for title in ["nike içlik ışık ".repeat(count), "KAZAK 2XL ŞAL ÖRGÜ".repeat(count)] {
      converter.convert(title, :upper, names, edit cased)
      expect_answer(cased, plain.convert(title, :upper, ["Nike"], []))
    }
  }
}
