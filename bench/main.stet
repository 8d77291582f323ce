// Times the package on a made-up catalog, beside ordinary Unicode conversion.

import random
import turkishcase { Case, Cased, Converter, Lexicon }
import unicode
import extra/timing

const turkish = """
  kadın erkek çocuk kırmızı siyah yeşil lacivert gri çiçekli çizgili kışlık yazlık ince kalın uzun
  kollu elbise gömlek pantolon ayakkabı çanta tişört kazak içlik ipek pamuklu deri örgü düğmeli ve
  Kadın Erkek Işıltılı İnce Şık Günlük Bisiklet Yaka Yüksek Bel İNDİRİMLİ YENİ SEZON KAPÜŞONLU
  """
const foreign = "Nike|adidas|Tommy Hilfiger|Calvin Klein|slim fit|oversize|LEVI'S|Timberland"
const protected = "iPhone|LC Waikiki|H&M|XL|DeFacto"

// A title has a name, five to ten Turkish words and, half of the time, a stock code.
fn catalog(edit rng: random.Rng, count: Size) -> List<Text> {
  words = turkish.words().list()
  names = foreign.split('|').list() + protected.split('|').list()
  List.filled_by(count, _ => {
    var title: Text = names[rng.below(names.size)]
    for _ in 0..5 + rng.below(6) { title.add(" {words[rng.below(words.size)]}") }
    if rng.below(2) == 0 { title.add(" tsh-{rng.below(10_000)}-Blk") }
    title
  })
}

// Adds made-up names to a list, so that it's as long as a marketplace's.
fn padded(edit rng: random.Rng, list: Str, count: Size) -> List<Text> {
  var names: List<Text> = list.split('|').map(name => "{name}")
  while names.size < count {
    names.push(Text.from_chars(List.filled_by(8, _ => Char(u8('a' + rng.below(26))))) + "i")
  }

  names
}

fn main() {
  var rng = random.new(1)
  titles = catalog(edit rng, 100_000)
  whole = titles.join("\n")
  (many_foreign, many_protected) =
    (padded(edit rng, foreign, 5000), padded(edit rng, protected, 1000))
  names = Lexicon.new(many_foreign.map(name => name[..]), many_protected.map(name => name[..]))
  Console.print("{titles.size} titles of {whole.size / titles.size} bytes on average")

  each_title = timing.inputs_with_size(titles, "B", title => title.size)
  one_text = timing.inputs_with_size([whole], "B", text => text.size)
  var converter = Converter.new(), cased = Cased.new()
  report = timing.run(timing.Options { rounds: 20 }, (edit bench) => {
    bench.time("unicode.upper", each_title, title => unicode.upper(title))
    bench.time(
      "convert upper",
      each_title,
      title => copy turkishcase.convert(title, :upper, names).text,
    )
    for case in Case.all {
      bench.time("Converter {case.name}", each_title, title => {
        converter.convert(title, case, names, edit cased)
        cased.text.size
      })
    }

    bench.time("Converter upper, all as one text", one_text, text => {
      converter.convert(text, :upper, names, edit cased)
      cased.text.size
    })
  })

  Console.print(report.text())
}
