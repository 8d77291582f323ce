import random
import unicode
import ./bench/feed { Feed }
import ./plain
import ./tests/support/calls { cases, converted, expect_offsets, lexicon_of, strs, title_text }
import ./tests/support/characters { all_characters }
import ./tests/support/comparing { Lists, expect_answer, expect_plain, expect_plain_with }

test "Turkish words keep their dots, and gain none" {
  expect cases("kırmızı İPEK") == "KIRMIZI İPEK | kırmızı ipek | Kırmızı İpek"
  expect cases("IŞIK ince") == "IŞIK İNCE | ışık ince | Işık İnce"
  expect cases("çğöşü ÇĞÖŞÜ kâğıt") == "ÇĞÖŞÜ ÇĞÖŞÜ KÂĞIT | çğöşü çğöşü kâğıt | Çğöşü Çğöşü Kâğıt"
  expect cases("") == " |  | "
}

test "a word with a digit is never altered" {
  code = each("2xL", "tsh-2041-BLK", "Ki_7/mi.b", "3'lü", "100mI", "m²", "½iI", "ı٣İ")
  expect cases("İç {code}, iç") == "İÇ {code}, İÇ | iç {code}, iç | İç {code}, İç"
}

test "a suffix doesn't begin a word in title case" {
  expect title_text("İZMİR'İN ali’nin 'iyi' mavi-gri") == "İzmir'in Ali’nin 'İyi' Mavi-Gri"
}

test "marks stay with their letters" {
  expect cases("I\u{307}ç i\u{307}ç") == "İÇ İÇ | iç iç | İç İç"
  expect cases("milli\u{302}") == "MİLLI\u{302} | milli\u{302} | Milli\u{302}"
  expect title_text("❤\u{fe0f}el\u{ad}bise") == "❤\u{fe0f}El\u{ad}bise"
}

test "a Turkish i keeps its dot, and gains none, under a mark that isn't an accent" {
  mark = each("\u{fe0f}", "\u{332}", "\u{336}")  // Half of an emoji, an underline and a stroke.
  expect cases("ekoseli{mark}") == "EKOSELİ{mark} | ekoseli{mark} | Ekoseli{mark}"
  expect cases("SARI{mark}") == "SARI{mark} | sarı{mark} | Sarı{mark}"
}

test "an underlined İ that's decomposed has only one dot as a small letter" {
  title = "DI\u{332}\u{307}Z"
  expect cases(title) == "{title} | di\u{332}z | Di\u{332}z"
  cased = convert(title, :lower, Lexicon.new())
  expect [4, 6, 7].filter_map(at => cased.to_output(at)) == [2, 4, 5]
  expect [2, 4, 5].filter_map(at => cased.to_source(at)) == [2, 6, 7]
}

test "a dot that's parted from its i stays on a capital, and in a word that's kept" {
  dotted = "\u{332}\u{307}"
  expect cases("i{dotted}z") == "I{dotted}Z | i\u{332}z | I{dotted}z"
  expect cases("i{dotted}z-1") == "i{dotted}z-1 | i{dotted}z-1 | i{dotted}z-1"
  expect cases("i{dotted}z", Lexicon.new(protected: ["i\u{307}z"]))
    == "i{dotted}z | i{dotted}z | i{dotted}z"
}

test "a mark of any kind stays in its word, and in its code" {
  mark = each("\u{301}", "\u{93e}", "\u{20e3}")  // Nonspacing, spacing and enclosing.
  expect cases("a{mark}b") == "A{mark}B | a{mark}b | A{mark}b"
  expect cases("1{mark}xL") == "1{mark}xL | 1{mark}xL | 1{mark}xL"
}

test "a mark doesn't part a suffix from its apostrophe, or keep a Σ from ending its word" {
  mark = each("\u{ad}", "\u{fe0f}\u{332}")
  expect cases("izmir'{mark}in").ends_with("| İzmir'{mark}in")
  expect cases("ΟΔΟΣ{mark} ΟΣ{mark}Ο").contains("| οδος{mark} οσ{mark}ο |")
}

test "other alphabets follow Unicode" {
  expect cases("ΟΔΟΣ Σ шёлк") == "ΟΔΟΣ Σ ШЁЛК | οδος σ шёлк | Οδος Σ Шёлк"
  expect cases("Größe ǆÿ") == "GRÖßE ǄŸ | größe ǆÿ | Größe ǅÿ"
}

test "a foreign word has no Turkish i, however it's written" {
  title = "{each("nike", "NIKE", "nIkE")} içlik"
  expect cases(title, Lexicon.new(["Nike"])) == "NIKE İÇLİK | nike içlik | Nike İçlik"
  expect cases("CÉLINE Citroën", Lexicon.new(["céline", "CITROËN"]))
    .starts_with("CÉLINE CITROËN | céline citroën")
  expect cases("ŠKODA CITIGO", Lexicon.new(["škoda citigo"]))
    == "ŠKODA CITIGO | škoda citigo | Škoda Citigo"
}

test "an i before a soft hyphen follows its word's convention" {
  title = "ni\u{ad}ke NI\u{ad}KE"
  expect cases(title, Lexicon.new(["Ni\u{ad}ke"]))
    .starts_with("NI\u{ad}KE NI\u{ad}KE | ni\u{ad}ke ni\u{ad}ke |")
  expect cases(title).starts_with("Nİ\u{ad}KE NI\u{ad}KE | ni\u{ad}ke nı\u{ad}ke |")
}

test "a name is spared whatever decorates its letters" {
  mark = each("\u{ad}", "\u{fe0f}", "\u{332}")
  expect cases("TIM{mark}BERLAND", Lexicon.new(["Timberland"])).contains("| tim{mark}berland |")
  expect cases("nike{mark}", Lexicon.new(["Nike"])).starts_with("NIKE{mark} |")
  expect cases("nike", Lexicon.new(["Nike{mark}"])).starts_with("NIKE |")
  expect cases("iPhone{mark}", Lexicon.new(protected: ["iPhone"]))
    == "iPhone{mark} | iPhone{mark} | iPhone{mark}"
  expect cases("LC Wai{mark}kiki", Lexicon.new(protected: ["LC Waikiki"]))
    .starts_with("LC Wai{mark}kiki |")
}

test "a foreign word's suffix is Turkish, even if that's listed too" {
  expect cases("Nike'in", Lexicon.new(["nike", "in"])) == "NIKE'İN | nike'in | Nike'in"
}

// The same as `cases`, with a perfume and fashion shop's lists.
fn shop_cases(title: Str) -> Text {
  cases(
    title,
    Lexicon.new(["Issey", "Nike", "in", "in Italy", "Levi's"], ["Hermès", "iPhone", "S", "XL"]),
  )
}

test "a listed name is spared after an apostrophe, and gains no capital" {
  expect shop_cases("Terre d'Hermès parfüm")
    == "TERRE D'Hermès PARFÜM | terre d'Hermès parfüm | Terre D'Hermès Parfüm"
  expect shop_cases("L'EAU D'ISSEY KADIN")
    == "L'EAU D'ISSEY KADIN | l'eau d'issey kadın | L'eau D'issey Kadın"
  expect shop_cases("l'eau d'issey").starts_with("L'EAU D'ISSEY |")
}

test "a phrase whose first word is short doesn't begin after an apostrophe" {
  expect shop_cases("nike'in italy serisi").starts_with("NIKE'İN İTALY SERİSİ |")
}

test "a mistyped apostrophe sets off a suffix" {
  expect shop_cases("Nike´ın içliği") == "NIKE´IN İÇLİĞİ | nike´ın içliği | Nike´ın İçliği"
  expect shop_cases("nike‘in").starts_with("NIKE‘İN |")
  expect shop_cases("‘ipek’ şal").ends_with("| ‘İpek’ Şal")
  expect shop_cases("LEVI‘S").contains("| levi‘s |")
  expect shop_cases("LEVI`S S BEDEN") == "LEVI`S S BEDEN | levi`s S beden | Levi`s S Beden"
}

test "a mistyped apostrophe joins a code" {
  expect shop_cases("3`lü çorap").ends_with("| 3`lü Çorap")
}

test "the apostrophe that Unicode calls a letter ends a name" {
  cased = convert("iPhone\u{2bc}un kılıfı", :upper, Lexicon.new(protected: ["iPhone"]))
  expect cased.text == "iPhone\u{2bc}UN KILIFI"
  expect [11, 14, 20].filter_map(at => cased.to_output(at)) == [11, 13, 17]
}

test "an entry matches only whole words" {
  expect cases("fitil profit", Lexicon.new(["fit"], ["til"]))
    == "FİTİL PROFİT | fitil profit | Fitil Profit"
  expect cases("TIMBERLANDI", Lexicon.new(["Timberland"])).contains("tımberlandı")
}

test "a word with İ or ı isn't taken for a foreign one" {
  expect cases("kıtIr KİLIT", Lexicon.new(["kitir", "kilit"]))
    == "KITIR KİLIT | kıtır kilıt | Kıtır Kilıt"
}

test "a foreign entry with İ also counts as that entry with i" {
  i = each("İ", "I\u{307}", "İ\u{332}", "I\u{332}\u{307}")
  entry = "TOMMY H{i}LF{i}GER"
  expect cases(each("TOMMY HILFIGER", "Tommy Hilfiger"), Lexicon.new([entry]))
    == "TOMMY HILFIGER | tommy hilfiger | Tommy Hilfiger"
  expect cases("TOMMY HİLFİGER", Lexicon.new([entry])).starts_with("TOMMY HİLFİGER |")
  expect cases("kıt", Lexicon.new(["K{i}T"])) == "KIT | kıt | Kıt"
}

test "a foreign entry with İ still matches as it's listed" {
  expect cases("TOMMY HİLFIGER", Lexicon.new(["Tommy Hİlfiger"])).contains("| tommy hilfiger |")
}

test "a foreign entry's ı matches only ı" {
  expect cases("NIKE KADIN", Lexicon.new(["NİKE Kadın"])).contains("| nıke kadın |")
  expect cases("NIKE Kadın", Lexicon.new(["NİKE Kadın"])).contains("| nike kadın |")
}

test "a protected spelling's İ matches only İ" {
  expect cases("KiT", Lexicon.new(protected: ["KİT"])) == "KİT | kit | Kit"
}

test "a protected spelling is never altered, and other spellings are" {
  expect cases("Mavi mavi", Lexicon.new(protected: ["Mavi"])) == "Mavi MAVİ | Mavi mavi | Mavi Mavi"
  expect cases("iPhone'un", Lexicon.new(["iphone"], ["iPhone"]))
    == "iPhone'UN | iPhone'un | iPhone'un"
  expect cases("S LEVI'S", Lexicon.new(["Levi's"], ["S"])) == "S LEVI'S | S levi's | S Levi's"
}

test "a phrase matches only as a whole, whatever separates its words" {
  gap = each(" ", "  ", "\u{a0}", "-", " & ")
  expect cases("made{gap}in italy in", Lexicon.new(["Made in Italy"]))
    .starts_with("MADE{gap}IN ITALY İN |")
  expect cases("made in çin", Lexicon.new(["Made in Italy"])).starts_with("MADE İN ÇİN |")
  expect cases("H{gap}M M", Lexicon.new(protected: ["H&M"])).contains("| H{gap}M m |")
  expect cases("L’OCCITANE", Lexicon.new(["L'Occitane"])).contains("| l’occitane |")
}

test "entries that overlap all count" {
  expect cases("aA bB cC dD", Lexicon.new(protected: ["aA bB", "bB cC", "aA"]))
    .starts_with("aA bB cC DD |")
}

test "an entry matches its composed and decomposed forms" {
  expect cases("Ce\u{301}line", Lexicon.new(["céline"])).starts_with("CE\u{301}LINE |")
  expect cases("Chloé", Lexicon.new(protected: ["Chloe\u{301}"])) == "Chloé | Chloé | Chloé"
}

test "a title in which little changes still spares its names" {
  names = Lexicon.new(["slim fit"], ["LC Waikiki"])
  gap = " ".repeat(each(1..=70))
  expect converted("lc{gap}şık 2XL", :lower, names) == "lc{gap}şık 2XL"
  expect converted("LC{gap}Waikiki Şık", :lower, names) == "LC{gap}Waikiki şık"
  expect converted("SLIM{gap}FiT", :upper, names) == "SLIM{gap}FIT"
}

test "an entry with no word is ignored" {
  expect cases("bir & iki", Lexicon.new(["", "&"], [" ", "&"])) == cases("bir & iki")
}

test "a long entry that overlaps itself doesn't take long to match" {
  entry = "Z\nz.".repeat(1000)
  title = entry.repeat(3)
  expect converted(title, :upper, Lexicon.new(protected: [entry])) == title
}

test "entries are found when many begin alike" {
  foreign = List.filled_by(40, size => "Calvin Klein {"i".repeat(size + 1)}")
  protected = List.filled_by(40, size => "Timberland{"i".repeat(size)}")
  (tail, rare) = ("I".repeat(each(0, 1, 20, 40, 41)), each("", " ẞ"))
  title = "CALVIN  KLEIN {tail} Timberland{tail.lower_ascii()} TIMBERLAND{tail}{rare}"
  expect_plain(title, Lists { foreign, protected })
}

test "a long entry doesn't match a title that ends otherwise" {
  foreign = ["Limited Edition Signature Collection Mini"]
  expect cases("limited edition signature collection mavi", Lexicon.new(foreign))
    .starts_with("LİMİTED EDİTİON SİGNATURE COLLECTİON MAVİ |")
}

test "a protected spelling matches only in its listed case when many begin alike" {
  protected = ["a", "b", "c", "d", "e", "f"].map(last => "mavi jeans {last}")
  expect cases("Mavi Jeans F", lexicon_of(protected: protected))
    == "MAVİ JEANS F | mavi jeans f | Mavi Jeans F"
}

test "entries are found wherever a block ends" {
  long = "Mi".repeat(70)
  title = " ".repeat(each(0..=64)) + "FIT Çiğli TIMBERLAND’in {long} x{long} Di\u{212a} LC Waikiki"
  lists = Lists { foreign: ["fit", "timberland", long, "dik"], protected: ["Çiğli", "LC Waikiki"] }
  expect_plain(title, lists)
}

test "a title's only decoration is found wherever a block ends" {
  title = " ".repeat(each(0..=64)) + each("Ⱥ\u{ad}i", "Ⱥi\u{fe0f}")
  expect converted(title, :upper, Lexicon.new(protected: ["Ⱥi"])) == title
  expect not converted(title, :upper, Lexicon.new(foreign: ["Ⱥi"])).contains("İ")
}

test "offsets follow letters that grow and shrink" {
  cased = convert("iki kış", :upper, Lexicon.new())
  expect cased.text == "İKİ KIŞ"
  expect_offsets(cased, [(0, 0), (1, 2), (2, 3), (3, 5), (4, 6), (5, 7), (7, 8), (9, 10)])
}

test "it matches the plain version wherever a block ends" {
  title = " ".repeat(each(0..=64)) + "ıİş'İ’i I\u{307}Ⱥⱥ\u{212a}𐐨 ΑΣ a-é/1 çI\u{302} iI"
  expect_plain(title)
}

test "a dot that's parted from its i matches the plain version wherever a block ends" {
  dot = each("\u{332}", "\u{ad}\u{e0100}", "\u{336}".repeat(40)) + "\u{307}"
  title =
    " ".repeat(each(0..=64)) + "I{dot}I{dot}{dot} a'i{dot} ı{dot} I\u{307}{dot} fi{dot}t xi{dot}"
  expect_plain(title, Lists { foreign: ["fi\u{307}t"], turkish_house: ["xİ"] })
}

test "every apostrophe matches the plain version wherever a block ends" {
  a = each("'", "’", "`", "´", "‘", "\u{2bc}")
  title = " ".repeat(each(0..=64)) + "d{a}issey{a}in {a}ip{a}{a}ip ß{a}S ®{a}ip 3{a}lü ΑΣ{a}\u{ad}i"
  expect_plain(title, Lists { foreign: ["Issey", "in"], protected: ["S"] })
}

test "a suffix after a symbol matches the plain version wherever a block ends" {
  a = each("'", "’")
  title = " ".repeat(each(0..=64))
    + "a.{a}in ₺{a}issey %\u{332}{a}S ®\u{fe0f}\u{332}{a}\u{ad}TV ×\u{332}{a}in !{a}{a}in ”é{a}in"
  expect_plain(title, Lists { foreign: ["Issey", "in"], protected: ["S"] })
}

test "it matches the plain version when every letter changes its size" {
  title = each("i", "I", "ı", "İ", "Ⱥ", "ⱥ", "\u{212a}", "I\u{307}").repeat(each(63, 64, 200))
  expect_plain(title)
}

test "a Converter forgets each title" (titles: List<(Text, Case)>) {
  var converter = Converter.new(), cased = Cased.new()
  for (title, case) in titles {
    converter.convert(title, case, Lexicon.new(), edit cased)
    expect_answer(cased, plain.convert(title, case, [], []))
  }
}

test "a Converter goes between short and long titles, changed or not" {
  var converter = Converter.new(), cased = Cased.new()
  names = Lexicon.new(["Nike"])
  for count in [30, 1, 12, 0, 11, 40, 13] {
    for title in ["nike içlik ışık ".repeat(count), "KAZAK 2XL ŞAL ÖRGÜ".repeat(count)] {
      converter.convert(title, :upper, names, edit cased)
      expect_answer(cased, plain.convert(title, :upper, ["Nike"], []))
    }
  }
}

// Few pieces, so that a title and an entry often share words.
const common_pieces =
  "i I ı İ in IN fit Fit FIT şi Şİ Ği çiğ É é k K Timberland TIMBERLAND timberlake 7"

const pieces_without_i = "ı İ şık Şık ŞAL ğ Ğ É é k K Pantolonu PANTOLONU pantolonlar 7"

const rare_pieces = "Σ ς ß ẞ \u{212a} ſ Ⱥ ⱥ ǆ Þ 𐐨 語 \u{307} \u{302} \u{345} \u{ad} \u{332} ² Ⅷ"
  + " \u{b5} \u{3bc} \u{39c} I\u{332}\u{307} i\u{ad}\u{fe0f}\u{307}"

const gaps = " | | | | ||||-|'|’|`|´|‘|\u{2bc}|.|/|_|&|, |\n|\u{0}|×|\u{a0}|\u{2011}|❤\u{fe0f}|👗"
  + "|.'|)’|™\u{fe0f}'|''"

fn any_words(edit rng: random.Rng, count: Int, pieces: [Str]) -> List<Text> {
  endings = gaps.split('|').list()
  List.filled_by(count, _ => pieces[rng.below(pieces.size)] + endings[rng.below(endings.size)])
}

// Takes up to three words of the title, so that the entry is likely to match.
fn any_entry(edit rng: random.Rng, words: [Text]) -> Text {
  phrase = words[rng.below(words.size)..].first_items(1 + rng.below(3)).join("")
  match rng.below(6) {
    0 => unicode.upper(phrase)
    1 => unicode.lower(phrase)
    2 => phrase.replace("i", "İ")
    3 => unicode.upper(phrase).replace("I", "I\u{307}")
    else => phrase
  }
}

test "generated titles and entries match the plain version" (seed: u32, count: u8) {
  set_time_limit(120s)
  var rng = random.new(seed), converter = Converter.new(), cased = Cased.new()

  // Less is done for a title with no i, and more for one with a rare letter.
  for pieces in ["{pieces_without_i}", "{common_pieces}", "{common_pieces} {rare_pieces}"] {
    words = any_words(edit rng, 1 + count % 100, pieces.words().list())
    title = words.join("")
    foreign = List.filled_by(rng.below(8), _ => any_entry(edit rng, words))
    protected = List.filled_by(rng.below(5), _ => any_entry(edit rng, words))
    trace((title, foreign, protected))
    expect_plain_with(title, Lists { foreign, protected }, edit converter, edit cased)
  }
}

// The same for a house spelling, in which each letter may have another case, and each i another
// dot.
fn any_house_entry(edit rng: random.Rng, words: [Text]) -> Text {
  any_i = ["i", "I", "İ", "ı", "I\u{307}"]
  var entry = ""
  for char in any_entry(edit rng, words).chars {
    match rng.below(6) {
      0 => entry.push_char(unicode.upper_char(char))
      1 => entry.push_char(unicode.lower_char(char))
      2 => entry.push_char(unicode.title_char(char))
      3 if char is 'i' | 'I' | 'İ' | 'ı' => entry.add(any_i[rng.below(any_i.size)])
      else => entry.push_char(char)
    }
  }

  entry
}

test "generated titles and house spellings match the plain version" (seed: u32, count: u8) {
  set_time_limit(120s)
  var rng = random.new(seed), converter = Converter.new(), cased = Cased.new()
  dotted = "i\u{307} I\u{307}n I\u{332}\u{307} i\u{ad}\u{307}"

  // With very few pieces, the matches often overlap and tie.
  for pieces in [
    "a ı i",
    "{pieces_without_i}",
    "{common_pieces}",
    "{common_pieces} {dotted} {rare_pieces}",
  ] {
    words = any_words(edit rng, 1 + count % 60, pieces.words().list())
    lists = Lists {
      foreign: List.filled_by(rng.below(4), _ => any_entry(edit rng, words)),
      protected: List.filled_by(rng.below(3), _ => any_entry(edit rng, words)),
      foreign_house: List.filled_by(rng.below(8), _ => any_house_entry(edit rng, words)),
      turkish_house: List.filled_by(rng.below(8), _ => any_house_entry(edit rng, words)),
    }

    trace((words.join(""), lists))
    expect_plain_with(words.join(""), lists, edit converter, edit cased)
  }
}

test "house spellings match the plain version wherever a block ends" {
  long = "mİ".repeat(50)
  words = each(
    "LC  WAİKİKİ'Yİ çığ İLE d’ıphone {long}",
    "ǆǆ I\u{307}I\u{332}\u{307}ı groß ⱥ\u{212a} \u{b5}\u{b5}g \u{3bc}g",
  )
  foreign: List<Text> = ["LC Waikiki", "iPhone", "Mi".repeat(50), "iIi", "Ⱥk"]
  turkish: List<Text> = ["ÇıĞ", "ile", "Ǆǅ", "GROẞ", "\u{39c}\u{b5}G"]
  title = " ".repeat(each(0..=64)) + words
  expect_plain(title, Lists { foreign_house: foreign, turkish_house: turkish })
}

test "house spellings match the plain version when many begin alike" {
  foreign = List.filled_by(30, size => "Calvin KLEIN {"iI".repeat(size + 1)}")
  turkish = List.filled_by(30, size => "calvin klein {"Iı".repeat(2 * size + 1)}")
  title = "CALVİN - KLEİN {each("I", "İ").repeat(each(2, 4, 58, 60, 62))}"
  expect_plain(title, Lists { foreign_house: foreign, turkish_house: turkish })
}

test "every character that has a case matches the plain version in a house spelling" {
  set_time_limit(120s)
  var converter = Converter.new(), cased = Cased.new()
  for char in all_characters() {
    (upper, lower) = (unicode.upper_char(char), unicode.lower_char(char))
    if upper == char and lower == char and char != 'ß' { continue }
    title = "{char}{char}ı {upper}{lower}ı x{char}{char}"
    lists = Lists { foreign_house: ["{char}{lower}i"], turkish_house: ["x{upper}{char}"] }
    expect_plain_with(title, lists, edit converter, edit cased)
  }
}

test "generated abbreviations match the plain version" (seed: u32, count: u8) {
  set_time_limit(120s)
  var rng = random.new(seed), converter = Converter.new(), cased = Cased.new()
  consonants = "B TV PVC Ç Ğ Ş ŞRJ {"XL".repeat(20)}"
  for pieces in [
    "{consonants} A Y İ Ö k ş 7",
    "{consonants} S\u{327} V\u{ad} I\u{307} \u{332} Ñ Š Þ ẞ \u{212a} ²",
    "I II V X {"XI".repeat(20)} L İ i I\u{332} I\u{307} \u{ad} \u{302} Ⅷ",
  ] {
    words = any_words(edit rng, 1 + count % 60, pieces.words().list())
    entries = List.filled_by(4, _ => List.filled_by(rng.below(3), _ => any_entry(edit rng, words)))
    trace((words.join(""), entries))
    drawn = Lists {
      foreign: entries[0],
      protected: entries[1],
      foreign_house: entries[2],
      turkish_house: entries[3],
    }

    for lists in [Lists {}, drawn] {
      expect_plain_with(words.join(""), lists, edit converter, edit cased)
    }
  }
}

test "abbreviations match the plain version wherever a block ends" {
  long = "ŞR".repeat(50)
  words =
    each("TV", "ÇĞŞ BÇ BÖ BÇa aBÇ TV'LL S\u{327}R\u{ad} BCẞ", "{long} {long}A A{long} a'{long}")
  title = " ".repeat(each(0..=64)) + words
  expect_plain(title)
}

test "numerals match the plain version wherever a block ends" {
  long = "XI".repeat(50)
  words = each(
    "II",
    "VII VIİ IIL LII IIı II'II XI\u{332}I XI\u{332}\u{302}I IV\u{301} IIẞ",
    "{long} {long}L L{long} a'{long} {long}\u{302}",
  )
  title = " ".repeat(each(0..=64)) + words
  expect_plain(title)
}

test "a marketplace's titles match the plain version" {
  set_time_limit(120s)
  var feed = Feed.new(1, protected_count: 10, word_count: 100)
  var converter = Converter.new(), cased = Cased.new()
  lists = Lists { foreign: feed.foreign, protected: feed.protected }
  for _ in 0..150 {
    expect_plain_with(feed.title().text, lists, edit converter, edit cased)
  }
}

test "every character that has a case, and all of two bytes, match the plain version" {
  set_time_limit(120s)
  var title = ""
  for char in all_characters() {
    if Int(char) < 0x800 or unicode.upper_char(char) != char or unicode.lower_char(char) != char {
      title.add("{char}a{char} ")
    }
  }

  expect_plain(title)
}

// Returns the first character of each Unicode category in each size that UTF-8 has.
fn one_of_each_category() -> List<Char> {
  var seen = Set<(unicode.Category, Int)>(), found = List<Char>()
  for char in all_characters() {
    if seen.add((unicode.category(char), char.utf8_size())) { found.push(char) }
  }

  found
}

test "every mark matches the plain version, in a name and after an i" {
  set_time_limit(120s)
  lists = Lists { foreign: ["fit"], protected: ["xL"] }
  for mark in all_characters() {
    if letters.kind(mark) is not :mark { continue }
    title = "fit{mark} x{mark}L i{mark}"
    expect_plain(title, lists)
  }
}

test "a character of every category matches the plain version, wherever it is in a word" {
  set_time_limit(120s)
  for c in one_of_each_category() {
    title = "{c}aB aB{c}cD i{c} I{c} 1{c}aB aB{c}1 a-{c}-1 a{c}'iI a'{c}iI ΑΣ{c} Fit{c}in Xi{c}Yi"
    expect_plain(title, Lists { foreign: ["fit in"], protected: ["Xi{c}Yi"] })
  }
}
