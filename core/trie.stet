// A set of phrases, as a trie with a step for each word. It's slower than the table, but it doesn't
// matter to it how many phrases begin alike.

import ./spaced

// Words and nodes are known by numbers. The root's is 0, and `children` is by parent and word.
pub type Trie {
  words: Map<List<u8>, Size> = Map(),
  children: Map<(Size, Size), Size> = Map(),
  phrase_ends: Set<Size> = Set(),
}

pub fn Trie.new() -> Trie { Trie {} }

// Takes a phrase whose words have one zero between them.
pub fn Trie.add(edit self, phrase: [u8]) {
  var node: Size = 0
  for word in phrase.split(0) {
    (unused_word, unused_node) = (@words.size, @children.size + 1)
    number = @words.get_or_insert(word, unused_word)
    node = @children.get_or_insert((node, number), unused_node)
  }

  @phrase_ends.add(node)
}

// Returns where the longest phrase that begins at `start` in a row of spaced words ends, or `start`
// if there's none.
pub fn Trie.match_end(self, row: [u8], start: Size) -> Size {
  var node: Size = 0, from = start, longest = start
  loop {
    to = from + row[from..].find_or_end(0)
    number = @words.get(row[from..to]) else return longest
    node = @children.get((node, number)) else return longest
    if @phrase_ends.has(node) { longest = to }
    from = spaced.next_word(row, to) else return longest
  }
}
