// Times the package on a nightly feed of five million titles, or as many as its argument says.
// It then times tiny and unusual texts. The checksums let two builds' answers be compared.

import turkishcase { Case, Cased, Converter, Lexicon }
import ./feed { Feed, Title }

// The feed is made a batch at a time, so that it needn't all be in memory.
const batch_size = 10_000

type Score { time: Duration = 0s, checksum: Int = 0 }

fn Score.add(edit self, work: fn() -> Int) {
  start = Clock.monotonic()
  @checksum += work()
  @time += Clock.monotonic() - start
}

fn Score.print(self, label: Str, calls: Int) {
  nanoseconds = @time.float_seconds() * 1e9 / F64(calls)
  Console.print("{label}: {@time.ms()} ms, {nanoseconds.to_fixed(1)} ns a call ({@checksum})")
}

// For one title in five, this maps a word's start and end to the output and back.
inline fn checksum(number: Int, title: Title, cased: Cased) -> Int {
  if number % 5 != 0 { return cased.text.size }
  cased.text.size + there_and_back(cased, title.start) + there_and_back(cased, title.end)
}

fn there_and_back(cased: Cased, offset: Int) -> Int {
  output = cased.to_output(offset) else panic("the word is in the title")
  output + (cased.to_source(output) else panic("the word is in the text"))
}

fn with_converter(titles: [Title], names: Lexicon) -> Int {
  var converter = Converter.new(), cased = Cased.new(), sum = 0
  for number, title in titles {
    for case in Case.all {
      converter.convert(title.text, case, names, edit cased)
      sum += checksum(number, title, cased)
    }
  }

  sum
}

fn without_converter(titles: [Title], names: Lexicon) -> Int {
  var sum = 0
  for number, title in titles {
    for case in Case.all {
      sum += checksum(number, title, turkishcase.convert(title.text, case, names))
    }
  }

  sum
}

fn in_one_case(titles: [Title], case: Case, names: Lexicon) -> Int {
  var sum = 0
  for number, title in titles {
    sum += checksum(number, title, turkishcase.convert(title.text, case, names))
  }

  sum
}

fn time_text(label: Str, text: Str, names: Lexicon) {
  titles = [Title { text, start: 0, end: text.size }]
  count = 1 + 4_000_000 / (text.size + 16)
  var score = Score {}
  score.add(() => {
    var sum = 0
    for _ in 0..count { sum += without_converter(titles, names) }
    sum
  })

  score.print("{label}, {text.size} bytes", 3 * count)
}

fn main() {
  count = Env.args().first()?.to_int() else 5_000_000
  var feed = Feed.new(1)
  (foreign_names, protected_names) = (copy feed.foreign, copy feed.protected)
  (foreign, protected) =
    (foreign_names.map(name => name[..]), protected_names.map(name => name[..]))
  start = Clock.monotonic()
  names = Lexicon.new(foreign, protected)
  Console.print("Lexicon.new: {Clock.monotonic() - start}")

  // Every listed name is a house spelling too, so nine titles in ten have one to restore.
  house_start = Clock.monotonic()
  house_names = Lexicon.new(foreign, protected, foreign + protected, ["ve", "ile", "için"])
  Console.print("Lexicon.new, with house spellings: {Clock.monotonic() - house_start}")

  var house_reused = Score {}, house_fresh = Score {}
  var reused = Score {}, fresh = Score {}, titles = List<Title>()
  var by_case = List.filled(Case.all.size, Score {})
  for done in 0..count by batch_size {
    titles = List.filled_by(min(batch_size, count - done), _ => feed.title())
    reused.add(() => with_converter(titles, names))
    fresh.add(() => without_converter(titles, names))
    for case in Case.all {
      by_case[Int(case)].add(() => in_one_case(titles, case, names))
    }

    house_reused.add(() => with_converter(titles, house_names))
    house_fresh.add(() => without_converter(titles, house_names))
  }

  reused.print("the feed, with a Converter", 3 * count)
  fresh.print("the feed, with convert", 3 * count)
  for case in Case.all {
    by_case[Int(case)].print("the feed, {case.name} alone", count)
  }

  house_reused.print("the feed with house spellings, with a Converter", 3 * count)
  house_fresh.print("the feed with house spellings, with convert", 3 * count)
  time_text("one word", "ipek", names)
  time_text("Cyrillic", "Женское шёлковое платье с длинным рукавом", names)
  time_text("decomposed", "I\u{307}nce c\u{327}izgili go\u{308}mlek, Größe 38, GROẞ", names)
  time_text("nothing but i", "iıİI".repeat(20), names)
  whole = titles.first_items(1000).map(title => title.text[..]).join("\n")
  time_text("many titles as one text", whole, names)
  time_text("a long text with one rare letter", "kırmızı ipek elbise ".repeat(4000) + "ß", names)
}
