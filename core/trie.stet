// A set of phrases, as a trie with a step for each word. It's slower than the table, but it doesn't
// matter to it how many phrases begin alike.

part proofs/trie

import ./spaced { Phrase, is_phrase, padding, phrase_end, word_end, words_of }

// Words and nodes are known by numbers. The root's is 0, and `children` is by parent and word.
pub type Trie {
  words: Map<List<u8>, Size> = Map(),
  children: Map<(Size, Size), Size> = Map(),
  phrase_ends: Set<Size> = Set(),

  // All that was added, and what each number stands for. A path has a zero after each word.
  pub readonly added: ProofOnly<List<List<u8>>> = proof_only([]),
  spellings: ProofOnly<List<List<u8>>> = proof_only([]),
  paths: ProofOnly<List<List<u8>>> = proof_only([[]]),
}
  claim @is_numbered(), @ends_only_phrases()

pub spec fn Trie.holds(self, phrase: [u8]) -> Bool {
  opaque

  @leads_to_an_end(phrase, 0, 0)
}

// A phrase that was added begins at `start`, and ends at `end`.
pub spec fn Trie.has_match(self, words: [u8], start: Int, end: Int) -> Bool {
  any phrase in @added { phrase_end(phrase, 0, words, start) == end }
}

pub fn Trie.new() -> Trie {
  claim result.added.size == 0

  Trie {}
}

// Takes a phrase whose words have one zero between them.
pub fn Trie.add(edit self, phrase: [u8]) {
  claim @holds(phrase), @added == old @added + [phrase]
  claim every other: Phrase {
    if (old self).holds(other.bytes) { @holds(other.bytes) }
  } by {
    walk_survives(self, old self, other.bytes, 0, 0, other.bytes.size + 1)
  }

  var node: Size = 0, from = 0
  while from <= phrase.size {
    invariant 0 <= from <= phrase.size + 1, @extends(old self), @walk(phrase, 0, 0, from) == node
    invariant @is_numbered(), @ends_only_phrases(), @added == old @added
    invariant node < @paths.size, @paths[node] == (phrase + [0])[..from]

    spec was = self
    to = from + phrase[from..].find_or_end(0)
    (unused_word, unused_node) = (@words.size, @children.size + 1)
    number = @words.get_or_insert(phrase[from..to], unused_word)
    @spellings =
      proof_only(if number == unused_word { @spellings + [phrase[from..to]] } else { @spellings })
    node = @children.get_or_insert((node, number), unused_node)
    @paths =
      proof_only(if node == unused_node { @paths + [(phrase + [0])[..to + 1]] } else { @paths })
    prove (phrase + [0])[..to + 1] == (phrase + [0])[..from] + phrase[from..to] + [0]
    prove to == word_end(phrase, from)
    proof walk_survives(self, was, phrase, 0, 0, from)
    proof walk_further(self, phrase, 0, 0, from)
    from = to + 1
  }

  spec was = self
  @phrase_ends.add(node)
  @added = proof_only(@added + [phrase])
  proof walk_survives(self, was, phrase, 0, 0, from)
}

// Returns where the longest phrase that begins at `start` in a row of spaced words ends, or `start`
// if there's none.
pub fn Trie.match_end(self, row: [u8], start: Size) -> Size {
  proved require spaced.is_row(row), start < row.size - padding
  claim spaced.is_match_end(row, start, result)
  claim every phrase: Phrase {
    if @holds(phrase.bytes) and is_phrase(phrase.bytes) {
      phrase_end(phrase.bytes, 0, words_of(row), start) <= result
    }
  }

  claim result == start or @has_match(words_of(row), start, result)

  var node: Size = 0, from = start, longest = start
  spec var passed = 0
  loop {
    invariant longest <= from < row.size - padding,
      passed >= 0,
      spaced.is_match_end(row, start, longest)

    // Each longer match is still ahead.
    invariant @is_on_the_way(words_of(row), start, longest, passed, node, from)

    // The words so far are the node's path, so only a phrase that was added can end here.
    invariant longest == start or @has_match(words_of(row), start, longest),
      node < @paths.size,
      spaced.leads_to(@paths[node], words_of(row), start, from)
    decreases row.size - from

    to = from + row[from..].find_or_end(0)
    prove to == word_end(words_of(row), from),
      to < row.size - padding,
      row[from..to] == words_of(row)[from..to]
    proof takes_a_step(self, words_of(row), start, longest, passed, node, from)
    number = @words.get(row[from..to]) else return longest
    spec parent = node
    node = @children.get((node, number)) else return longest
    proof follows_a_path(self, words_of(row), start, from, parent, number, node)
    if @phrase_ends.has(node) { longest = to }
    spec passed += to - from + 1
    from = spaced.next_word(row, to) else return longest
  }
}
