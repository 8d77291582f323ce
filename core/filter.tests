import ./spaced

fn hash_of(word: Str) -> u64 { spaced.hash_at(concat([word, [u8(0); 8]]), 0) }

fn Filter.passes_words(self, first: Str, second: Str) -> Bool {
  @passes(pattern(hash_of(first)), hash_of(second))
}

test "every listed phrase passes, and few other words do" {
  numbers = List.filled_by(1000, number => number)
  var filter = Filter.new(2 * numbers.size)
  for n in numbers {
    filter.add(hash_of("one{n}"), none)
    filter.add(hash_of("mavi{n}"), hash_of("two{n}"))
  }

  expect numbers.all(n => filter.passes_words("one{n}", "one{n}"))
  expect numbers.all(n => filter.passes_words("mavi{n}", "two{n}"))
  expect numbers.count(n => filter.passes_words("mavi{n}", "mavi{n}")) < 10
  expect numbers.count(n => filter.passes_words("mavi{n}", "other{n}")) < 10
}
