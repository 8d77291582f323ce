// A set of phrases, as a trie with a step for each word. It's slower than the table, but it doesn't
// matter to it how many phrases begin alike.

import ./spaced

// A node is a number, and the root is 0.
pub type Trie { children: Map<(Size, List<u8>), Size> = Map(), phrase_ends: Set<Size> = Set() }

pub fn Trie.new() -> Trie { Trie {} }

// Takes a phrase whose words have one zero between them.
pub fn Trie.add(edit self, phrase: [u8]) {
  var node: Size = 0
  for word in phrase.split(0) {
    unused = @children.size + 1
    node = @children.get_or_insert((node, copy word), unused)
  }

  @phrase_ends.add(node)
}

// Returns where the longest phrase that begins at `start` in a row of spaced words ends, or `start`
// if there's none.
pub fn Trie.match_end(self, row: [u8], start: Size) -> Size {
  var node: Size = 0, from = start, longest = start
  loop {
    to = from + row[from..].find_or_end(0)
    node = @children.get((node, row[from..to])) else return longest
    if @phrase_ends.has(node) { longest = to }
    from = spaced.next_word(row, to) else return longest
  }
}
