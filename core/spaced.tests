// Makes a row from a text with spaces between its words.
fn row_of(text: Str) -> List<u8> {
  text.bytes.replace(" ", [0]) + List.filled(1 + padding, u8(0))
}

test "a word's hash doesn't depend on what follows it" {
  word = "x".repeat(each(1..=9))
  expect hash_at(row_of("{word} \u{1}ş"), 0) == hash_at(row_of(word), 0)
}

test "the padding has no words" {
  row = [u8('a'), 0, 0, 'b', 0] + List.filled(padding, u8('c'))
  expect next_word(row, 1) == 3 and next_word(row, 4) is none
}
