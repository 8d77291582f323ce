import ./trie

fn spaced(text: Str) -> List<u8> {
  text.bytes.replace(" ", [0]) + List.filled(trie.padding, u8(0))
}

fn filter_of(phrases: [Text]) -> Filter {
  var filter = Filter.new(phrases.size)
  for phrase in phrases { filter.add(spaced(phrase), 0, phrase.size) }
  filter
}

fn Filter.passes_words(self, first: Str, second: Str) -> Bool {
  @passes(pattern(hash_at(spaced(first), 0)), hash_at(spaced(second), 0))
}

test "a word's hash doesn't depend on what follows it" {
  word = "x".repeat(each(1..=9))
  expect hash_at(spaced("{word} \u{1}ş"), 0) == hash_at(spaced(word), 0)
}

test "every listed phrase passes, and few other words do" {
  numbers = List.filled_by(1000, number => number)
  filter = filter_of(numbers.flat_map(n => ["one{n}", "mavi{n} two{n} three"]))
  expect numbers.all(n => filter.passes_words("one{n}", "one{n}"))
  expect numbers.all(n => filter.passes_words("mavi{n}", "two{n}"))
  expect numbers.count(n => filter.passes_words("mavi{n}", "mavi{n}")) < 10
  expect numbers.count(n => filter.passes_words("mavi{n}", "other{n}")) < 10
}
