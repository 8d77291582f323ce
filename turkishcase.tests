// Examples of what a caller sees.

import ./tests/support/calls { cases, converted, expect_offsets, lexicon_of, title_text }

test "Turkish words keep their dots, and gain none" {
  expect cases("kırmızı İPEK") == "KIRMIZI İPEK | kırmızı ipek | Kırmızı İpek"
  expect cases("IŞIK ince") == "IŞIK İNCE | ışık ince | Işık İnce"
  expect cases("çğöşü ÇĞÖŞÜ kâğıt") == "ÇĞÖŞÜ ÇĞÖŞÜ KÂĞIT | çğöşü çğöşü kâğıt | Çğöşü Çğöşü Kâğıt"
  expect cases("") == " |  | "
}

test "a word with a digit is never altered" {
  code = each("2xL", "tsh-2041-BLK", "Ki_7/mi.b", "3'lü", "100mI", "m²", "½iI", "ı٣İ")
  expect cases("İç {code}, iç") == "İÇ {code}, İÇ | iç {code}, iç | İç {code}, İç"
}

test "marks stay with their letters" {
  expect cases("I\u{307}ç i\u{307}ç") == "İÇ İÇ | iç iç | İç İç"
  expect cases("milli\u{302}") == "MİLLI\u{302} | milli\u{302} | Milli\u{302}"
  expect title_text("❤\u{fe0f}el\u{ad}bise") == "❤\u{fe0f}El\u{ad}bise"
}

test "a Turkish i keeps its dot, and gains none, under a mark that isn't an accent" {
  mark = each("\u{fe0f}", "\u{332}", "\u{336}")  // Half of an emoji, an underline and a stroke.
  expect cases("ekoseli{mark}") == "EKOSELİ{mark} | ekoseli{mark} | Ekoseli{mark}"
  expect cases("SARI{mark}") == "SARI{mark} | sarı{mark} | Sarı{mark}"
}

test "an underlined İ that's decomposed has only one dot as a small letter" {
  title = "DI\u{332}\u{307}Z"
  expect cases(title) == "{title} | di\u{332}z | Di\u{332}z"
  cased = convert(title, :lower, Lexicon.new())
  expect [4, 6, 7].filter_map(at => cased.to_output(at)) == [2, 4, 5]
  expect [2, 4, 5].filter_map(at => cased.to_source(at)) == [2, 6, 7]
}

test "a dot that's parted from its i stays on a capital, and in a word that's kept" {
  dotted = "\u{332}\u{307}"
  expect cases("i{dotted}z") == "I{dotted}Z | i\u{332}z | I{dotted}z"
  expect cases("i{dotted}z-1") == "i{dotted}z-1 | i{dotted}z-1 | i{dotted}z-1"
  expect cases("i{dotted}z", Lexicon.new(protected: ["i\u{307}z"]))
    == "i{dotted}z | i{dotted}z | i{dotted}z"
}

test "a mark of any kind stays in its word, and in its code" {
  mark = each("\u{301}", "\u{93e}", "\u{20e3}")  // Nonspacing, spacing and enclosing.
  expect cases("a{mark}b") == "A{mark}B | a{mark}b | A{mark}b"
  expect cases("1{mark}xL") == "1{mark}xL | 1{mark}xL | 1{mark}xL"
}

test "a mark doesn't part a suffix from its apostrophe, or keep a Σ from ending its word" {
  mark = each("\u{ad}", "\u{fe0f}\u{332}")
  expect cases("izmir'{mark}in").ends_with("| İzmir'{mark}in")
  expect cases("ΟΔΟΣ{mark} ΟΣ{mark}Ο").contains("| οδος{mark} οσ{mark}ο |")
}

test "a foreign word has no Turkish i, however it's written" {
  title = "{each("nike", "NIKE", "nIkE")} içlik"
  expect cases(title, Lexicon.new(["Nike"])) == "NIKE İÇLİK | nike içlik | Nike İçlik"
  expect cases("CÉLINE Citroën", Lexicon.new(["céline", "CITROËN"]))
    .starts_with("CÉLINE CITROËN | céline citroën")
  expect cases("ŠKODA CITIGO", Lexicon.new(["škoda citigo"]))
    == "ŠKODA CITIGO | škoda citigo | Škoda Citigo"
}

test "an i before a soft hyphen follows its word's convention" {
  title = "ni\u{ad}ke NI\u{ad}KE"
  expect cases(title, Lexicon.new(["Ni\u{ad}ke"]))
    .starts_with("NI\u{ad}KE NI\u{ad}KE | ni\u{ad}ke ni\u{ad}ke |")
  expect cases(title).starts_with("Nİ\u{ad}KE NI\u{ad}KE | ni\u{ad}ke nı\u{ad}ke |")
}

test "a name is spared whatever decorates its letters" {
  mark = each("\u{ad}", "\u{fe0f}", "\u{332}")
  expect cases("TIM{mark}BERLAND", Lexicon.new(["Timberland"])).contains("| tim{mark}berland |")
  expect cases("nike{mark}", Lexicon.new(["Nike"])).starts_with("NIKE{mark} |")
  expect cases("nike", Lexicon.new(["Nike{mark}"])).starts_with("NIKE |")
  expect cases("iPhone{mark}", Lexicon.new(protected: ["iPhone"]))
    == "iPhone{mark} | iPhone{mark} | iPhone{mark}"
  expect cases("LC Wai{mark}kiki", Lexicon.new(protected: ["LC Waikiki"]))
    .starts_with("LC Wai{mark}kiki |")
}

test "an entry matches only whole words" {
  expect cases("fitil profit", Lexicon.new(["fit"], ["til"]))
    == "FİTİL PROFİT | fitil profit | Fitil Profit"
  expect cases("TIMBERLANDI", Lexicon.new(["Timberland"])).contains("tımberlandı")
}

test "a word with İ or ı isn't taken for a foreign one" {
  expect cases("kıtIr KİLIT", Lexicon.new(["kitir", "kilit"]))
    == "KITIR KİLIT | kıtır kilıt | Kıtır Kilıt"
}

test "a foreign entry with İ also counts as that entry with i" {
  i = each("İ", "I\u{307}", "İ\u{332}", "I\u{332}\u{307}")
  entry = "TOMMY H{i}LF{i}GER"
  expect cases(each("TOMMY HILFIGER", "Tommy Hilfiger"), Lexicon.new([entry]))
    == "TOMMY HILFIGER | tommy hilfiger | Tommy Hilfiger"
  expect cases("TOMMY HİLFİGER", Lexicon.new([entry])).starts_with("TOMMY HİLFİGER |")
  expect cases("kıt", Lexicon.new(["K{i}T"])) == "KIT | kıt | Kıt"
}

test "a foreign entry with İ still matches as it's listed" {
  expect cases("TOMMY HİLFIGER", Lexicon.new(["Tommy Hİlfiger"])).contains("| tommy hilfiger |")
}

test "a foreign entry's ı matches only ı" {
  expect cases("NIKE KADIN", Lexicon.new(["NİKE Kadın"])).contains("| nıke kadın |")
  expect cases("NIKE Kadın", Lexicon.new(["NİKE Kadın"])).contains("| nike kadın |")
}

test "a protected spelling's İ matches only İ" {
  expect cases("KiT", Lexicon.new(protected: ["KİT"])) == "KİT | kit | Kit"
}

test "a protected spelling is never altered, and other spellings are" {
  expect cases("Mavi mavi", Lexicon.new(protected: ["Mavi"])) == "Mavi MAVİ | Mavi mavi | Mavi Mavi"
  expect cases("iPhone'un", Lexicon.new(["iphone"], ["iPhone"]))
    == "iPhone'UN | iPhone'un | iPhone'un"
  expect cases("S LEVI'S", Lexicon.new(["Levi's"], ["S"])) == "S LEVI'S | S levi's | S Levi's"
}

test "a phrase matches only as a whole, whatever separates its words" {
  gap = each(" ", "  ", "\u{a0}", "-", " & ")
  expect cases("made{gap}in italy in", Lexicon.new(["Made in Italy"]))
    .starts_with("MADE{gap}IN ITALY İN |")
  expect cases("made in çin", Lexicon.new(["Made in Italy"])).starts_with("MADE İN ÇİN |")
  expect cases("H{gap}M M", Lexicon.new(protected: ["H&M"])).contains("| H{gap}M m |")
  expect cases("L’OCCITANE", Lexicon.new(["L'Occitane"])).contains("| l’occitane |")
}

test "entries that overlap all count" {
  expect cases("aA bB cC dD", Lexicon.new(protected: ["aA bB", "bB cC", "aA"]))
    .starts_with("aA bB cC DD |")
}

test "an entry matches its composed and decomposed forms" {
  expect cases("Ce\u{301}line", Lexicon.new(["céline"])).starts_with("CE\u{301}LINE |")
  expect cases("Chloé", Lexicon.new(protected: ["Chloe\u{301}"])) == "Chloé | Chloé | Chloé"
}

test "a title in which little changes still spares its names" {
  names = Lexicon.new(["slim fit"], ["LC Waikiki"])
  gap = " ".repeat(each(1..=70))
  expect converted("lc{gap}şık 2XL", :lower, names) == "lc{gap}şık 2XL"
  expect converted("LC{gap}Waikiki Şık", :lower, names) == "LC{gap}Waikiki şık"
  expect converted("SLIM{gap}FiT", :upper, names) == "SLIM{gap}FIT"
}

test "an entry with no word is ignored" {
  expect cases("bir & iki", Lexicon.new(["", "&"], [" ", "&"])) == cases("bir & iki")
}

test "a long entry that overlaps itself doesn't take long to match" {
  entry = "Z\nz.".repeat(1000)
  title = entry.repeat(3)
  expect converted(title, :upper, Lexicon.new(protected: [entry])) == title
}

test "a long entry doesn't match a title that ends otherwise" {
  foreign = ["Limited Edition Signature Collection Mini"]
  expect cases("limited edition signature collection mavi", Lexicon.new(foreign))
    .starts_with("LİMİTED EDİTİON SİGNATURE COLLECTİON MAVİ |")
}

test "a protected spelling matches only in its listed case when many begin alike" {
  protected = ["a", "b", "c", "d", "e", "f"].map(last => "mavi jeans {last}")
  expect cases("Mavi Jeans F", lexicon_of(protected: protected))
    == "MAVİ JEANS F | mavi jeans f | Mavi Jeans F"
}

test "a title's only decoration is found wherever a block ends" {
  title = " ".repeat(each(0..=64)) + each("Ⱥ\u{ad}i", "Ⱥi\u{fe0f}")
  expect converted(title, :upper, Lexicon.new(protected: ["Ⱥi"])) == title
  expect not converted(title, :upper, Lexicon.new(foreign: ["Ⱥi"])).contains("İ")
}

test "offsets follow letters that grow and shrink" {
  cased = convert("iki kış", :upper, Lexicon.new())
  expect cased.text == "İKİ KIŞ"
  expect_offsets(cased, [(0, 0), (1, 2), (2, 3), (3, 5), (4, 6), (5, 7), (7, 8), (9, 10)])
}
