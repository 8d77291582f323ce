// A set of phrases, as a trie with a step for each word. It's slower than the table, but it doesn't
// matter to it how many phrases begin alike.

part proofs/trie

import ./spaced { Phrase, is_phrase, padding, phrase_end, word_end, words_of }

// Words and nodes are known by numbers. The root's is 0, and `children` is by parent and word.
pub type Trie {
  words: Map<List<u8>, Size> = Map(),
  children: Map<(Size, Size), Size> = Map(),
  phrase_ends: Set<Size> = Set(),
}

pub spec fn Trie.holds(self, phrase: [u8]) -> Bool {
  opaque

  @leads_to_an_end(phrase, 0, 0)
}

pub fn Trie.new() -> Trie { Trie {} }

// Takes a phrase whose words have one zero between them.
pub fn Trie.add(edit self, phrase: [u8]) {
  claim @holds(phrase)
  claim every other: Phrase {
    if (old self).holds(other.bytes) { @holds(other.bytes) }
  } by {
    walk_survives(self, old self, other.bytes, 0, 0, other.bytes.size + 1)
  }

  var node: Size = 0, from = 0
  while from <= phrase.size {
    invariant 0 <= from <= phrase.size + 1, @extends(old self), @walk(phrase, 0, 0, from) == node

    spec was = self
    to = from + phrase[from..].find_or_end(0)
    (unused_word, unused_node) = (@words.size, @children.size + 1)
    number = @words.get_or_insert(phrase[from..to], unused_word)
    node = @children.get_or_insert((node, number), unused_node)
    prove to == word_end(phrase, from)
    proof walk_survives(self, was, phrase, 0, 0, from)
    proof walk_further(self, phrase, 0, 0, from)
    from = to + 1
  }

  spec was = self
  @phrase_ends.add(node)
  proof walk_survives(self, was, phrase, 0, 0, from)
}

// Returns where the longest phrase that begins at `start` in a row of spaced words ends, or `start`
// if there's none.
pub fn Trie.match_end(self, row: [u8], start: Size) -> Size {
  proved require spaced.is_row(row), start < row.size - padding
  claim spaced.is_match_end(row, start, result)
  claim every phrase: Phrase {
    if @holds(phrase.bytes) and is_phrase(phrase.bytes) {
      phrase_end(phrase.bytes, 0, words_of(row), start) <= result
    }
  }

  var node: Size = 0, from = start, longest = start
  spec var passed = 0
  loop {
    invariant longest <= from < row.size - padding,
      passed >= 0,
      spaced.is_match_end(row, start, longest)
    invariant @is_on_the_way(words_of(row), start, longest, passed, node, from)
    decreases row.size - from

    to = from + row[from..].find_or_end(0)
    prove to == word_end(words_of(row), from),
      to < row.size - padding,
      row[from..to] == words_of(row)[from..to]
    proof takes_a_step(self, words_of(row), start, longest, passed, node, from)
    number = @words.get(row[from..to]) else return longest
    node = @children.get((node, number)) else return longest
    if @phrase_ends.has(node) { longest = to }
    spec passed += to - from + 1
    from = spaced.next_word(row, to) else return longest
  }
}
