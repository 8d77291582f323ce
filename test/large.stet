// Converts a catalog of nearly 60 MB as one text, with a list of 50,000 names, and again with as
// many house spellings.

import turkishcase { Case, Lexicon }

const line_count = 600_000

// Its size is odd, so each of its letters comes to lie across the edge of a block.
const line = "TIMBERLAND'in kışlık İÇLİK ŞRJL iPhone tsh-41-Blk Ⱥ👗 şık!\n"
  + "NIKE®'IN XII 5 \u{b5}g DI\u{332}\u{307}Z\n"

table converted_line(case: Case) -> Str {
  :upper => "TIMBERLAND'İN KIŞLIK İÇLİK ŞRJL iPhone tsh-41-Blk Ⱥ👗 ŞIK!\n"
  :lower => "timberland'in kışlık içlik şrjl iPhone tsh-41-Blk ⱥ👗 şık!\n"
  :title => "Timberland'in Kışlık İçlik ŞRJL iPhone tsh-41-Blk Ⱥ👗 Şık!\n"
}

table restored_line(case: Case) -> Str {
  :upper => "TIMBERLAND'İN KIŞLIK IÇLIK ŞRJL iPhone tsh-41-Blk Ⱥ👗 ŞIK!\n"
  :lower => "timberland'in kışlık içlik şrjl iPhone tsh-41-Blk ⱥ👗 şık!\n"
  :title => "TimberLand'in kışlık içlIk ŞRJL iPhone tsh-41-Blk ⱥ👗 ŞIK!\n"
}

// The second half of the line, which no house spelling matches.
table converted_end(case: Case) -> Str {
  :upper => "NIKE®'IN XII 5 \u{b5}G DI\u{332}\u{307}Z\n"
  :lower => "nike®'ın xıı 5 \u{b5}g di\u{332}z\n"
  :title => "Nike®'ın XII 5 \u{b5}g Di\u{332}z\n"
}

type Mismatch = text(Case) | offset(Case, Int)

fn check(catalog: Str, case: Case, names: Lexicon, wanted: Str) {
  cased = turkishcase.convert(catalog, case, names)
  if cased.text != wanted.repeat(line_count) { fail Mismatch.text(case) }
  for number in 0..=line_count {
    (source, output) = (number * line.size, number * wanted.size)
    if cased.to_output(source) != output or cased.to_source(output) != source {
      fail Mismatch.offset(case, source)
    }
  }
}

fn main() {
  // The others share their first eight bytes with the name that's in the catalog.
  others = List.filled_by(50_000, number => "Timberland{number}")
  alike = others.map(name => name[..])
  names = Lexicon.new(alike + ["Timberland", "NİKE"], ["iPhone"])
  house_names = Lexicon.new(
    foreign: ["NİKE"],
    protected: ["iPhone"],
    foreign_house: alike + ["TimberLand", "içlIk", "IPHONE"],
    turkish_house: ["kışlık", "ⱥ ŞIK"],
  )

  catalog = line.repeat(line_count)
  for case in Case.all {
    check(catalog, case, names, converted_line(case) + converted_end(case))
    check(catalog, case, house_names, restored_line(case) + converted_end(case))
  }
}
