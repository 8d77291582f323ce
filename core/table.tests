import random

// Every phrase gets this key, so each is compared with every title, and the group soon fills.
const key: u64 = 0x0123_4567_89ab_cdef

fn table_of(phrases: [Text], is_strict: Bool = false) -> Table {
  var table = Table.new(phrases.size, phrases.sum(phrase => phrase.size + 1))
  for phrase in phrases { table.add(key, phrase.bytes.replace(" ", [0]), is_strict) }
  table
}

// Returns the longest phrase of one list that the text begins with. The row's padding repeats "b ".
fn matched(table: Table, text: Str, in_strict: Bool = false) -> Text {
  row = "{text} {"b ".repeat(padding / 2)}".bytes.replace(" ", [0])
  ends = table.find(key, Words { loose: row, strict: row }, 0)
  text[..if in_strict { ends.strict } else { ends.loose }]
}

test "the longest phrase matches, whatever the gaps" {
  table = table_of(List.filled_by(each(0, slot_count), n => "{n}") + ["a", "a b c", "b"])
  expect matched(table, "a   b c d") == "a   b c"
  expect matched(table, "a b d") == "a" and matched(table, "a b  ") == "a"
  expect matched(table, "ab") == "" and matched(table, "c") == ""
}

test "a word matches only whole, however long it is" {
  (listed, typed) = ("x".repeat(each(1..=34)), "x".repeat(each(1..=34)))
  expect matched(table_of([listed]), typed) == if listed == typed { typed } else { "" }
  expect matched(table_of(["{listed} x"]), typed) == ""
  expect matched(table_of([listed + "x"]), "{listed} x") == ""
}

expect matched(table_of(["a b"]), "a") == ""

// There are few different words, so the phrases often share their first ones.
fn any_phrase(edit rng: random.Rng) -> Text {
  List.filled_by(1 + rng.below(4), _ => "{rng.below(12)}").join(" ")
}

test "it agrees with trying every phrase" (seed: u32, count: u8, is_strict: Bool) {
  var rng = random.new(seed)
  phrases = List.filled_by(count % 64, _ => any_phrase(edit rng))
  table = table_of(phrases, is_strict)
  for text in phrases + List.filled_by(50, _ => any_phrase(edit rng)) {
    longest = phrases.filter(phrase => "{text} ".starts_with("{phrase} ")).max() else ""
    expect matched(table, text, is_strict) == longest
    expect matched(table, text, not is_strict) == ""
  }
}

test "phrases with different tags are found when their group is full" {
  var table = Table.new(1, 1000)
  keys = List.filled_by(2 * slot_count, n => key + (u64(n) << 32))
  for n, own_key in keys { table.add(own_key, "{n}", is_strict: n % 2 == 0) }
  for n, own_key in keys {
    row = concat(["{n}", [u8(0); 1 + padding]])
    ends = table.find(own_key, Words { loose: row, strict: row }, 0)
    size = "{n}".size
    expect (ends.strict, ends.loose) == if n % 2 == 0 { (size, 0) } else { (0, size) }
  }
}

test "a phrase that's listed again takes no more room" {
  expect table_of(["a", "a b", "a"]).records == table_of(["a", "a b"]).records
}

test "a phrase whose offset wouldn't fit in a slot is still found" {
  var table = Table.new(2, 0)
  for phrase in ["first", "second"] { table.add(key, phrase, false) }
  expect matched(table, "first") == "first" and matched(table, "second") == "second"
}
