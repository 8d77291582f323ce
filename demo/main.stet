// A program that uses the package. It tidies three listings, and then carries a search match over
// from a seller's title to the uppercase one.

import turkishcase { Case, Lexicon }

fn main() {
  names = Lexicon.new(foreign: ["Nike", "Tommy Hilfiger", "slim fit"], protected: [
    "iPhone", "LC Waikiki", "XL",
  ])

  for title in [
    "TOMMY HILFIGER slim fit çizgili gömlek XL",
    "LC Waikiki KIŞLIK İÇLİK tsh-2041-Blk",
    "nike'ın iPhone kılıfı",
  ] {
    for case in Case.all { Console.print(turkishcase.convert(title, case, names).text) }
  }

  title = "kırmızı ipek elbise"
  cased = turkishcase.convert(title, :upper, names)
  found = title.bytes.find_bytes("ipek") else panic("the title has this word")
  start = cased.to_output(found) else panic("the match is in the title")
  end = cased.to_output(found + "ipek".size) else panic("the match is in the title")
  Console.print("{cased.text[..start]}[{cased.text[start..end]}]{cased.text[end..]}")
}
