import random

fn spaced(text: Str) -> List<u8> { text.bytes.replace(" ", [0]) + List.filled(padding, u8(0)) }

fn trie_of(phrases: [Text], unit: Size = 1) -> Trie {
  var spans = List<(Size, Size)>(), start: Size = 0
  for phrase in phrases {
    spans.push((start, start + phrase.size))
    start += phrase.size + 1
  }

  with_unit(spaced(phrases.join(" ")), spans, unit)
}

// Returns the longest phrase that the text begins with.
fn matched(trie: Trie, text: Str) -> Str {
  from text

  text[..trie.match_end(spaced(text), 0, text.size)]
}

test "the longest phrase matches, whatever the gaps" {
  trie = trie_of(["a", "a b c", "b"])
  expect matched(trie, "a   b c d") == "a   b c"
  expect matched(trie, "a b d") == "a" and matched(trie, "a b  ") == "a"
  expect matched(trie, "ab") == "" and matched(trie, "c") == ""
}

test "a word matches only whole, however long it is" {
  (listed, typed) = ("x".repeat(each(1..=33)), "x".repeat(each(1..=33)))
  expect matched(trie_of([listed]), typed) == if listed == typed { typed } else { "" }
  expect matched(trie_of(["{listed} x"]), typed) == ""
  expect matched(trie_of([listed + "x"]), "{listed} x") == ""
}

// There are few different words, so the phrases often share their first ones.
fn any_phrase(edit rng: random.Rng) -> Text {
  List.filled_by(1 + rng.below(4), _ => "{rng.below(12)}").join(" ")
}

test "it agrees with trying every phrase" (seed: u32, count: u8) {
  var rng = random.new(seed)
  phrases = List.filled_by(count, _ => any_phrase(edit rng))
  trie = trie_of(phrases, unit: 1 + rng.below(3))
  for text in phrases + List.filled_by(50, _ => any_phrase(edit rng)) {
    longest = phrases.filter(phrase => "{text} ".starts_with("{phrase} ")).max() else ""
    expect matched(trie, text) == longest
  }
}

test "with no bits for tags, a word is still found only below its own parent" {
  var trie = trie_of(List.filled(4, "x"))
  trie.place_mask = ~is_branch
  trie.slots.fill(0)
  for phrase in ["a b", "a c", "d b", "d e"] { trie.add(spaced(phrase), 0, phrase.size) }
  expect matched(trie, "a c") == "a c" and matched(trie, "d e") == "d e"
  expect matched(trie, each("a e", "d c", "c", "e")) == ""
}

test "a search goes on from the last group to the first" {
  sample = trie_of(List.filled(group_size + 2, "1000"))
  words = List
    .filled_by(200, number => "{1000 + number}")
    .filter(word => sample.home(root, spaced(word), 0).0 == sample.slots.size - group_size)

  trie = trie_of(words[..group_size + 2])
  expect trie.slots[0] != 0
  for word in words[..group_size + 2] { expect matched(trie, word) == word }
  expect matched(trie, words[group_size + 2]) == ""
}
