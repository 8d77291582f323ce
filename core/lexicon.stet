// The middle stage: finds the foreign words and protected spellings in a title.
//
// Most words aren't listed, and a filter on their first eight bytes turns them away with no branch.
// The few that pass are looked up in a trie, which has a step for each word of an entry.

import unicode
import ./bits { block_size }
import ./scan { Scan }

// The foreign entries are case-folded, and the protected ones are as they were listed.
pub type Lexicon { foreign: Trie, protected: Trie, filter: List<u8> }

// The root is the first node.
type Trie { nodes: List<Node> = [Node {}] }
type Node { ends_entry: Bool = false, next: Map<List<u8>, Size> = Map() }

// Each place in the filter has these two bits.
const may_be_foreign: u8 = 1
const may_be_protected: u8 = 2

// For the bits that say which of eight bytes are in words, this selects the first word's bytes.
const prefix_masks: List<u64> = List.filled_by(256, in_word => {
  size = (~in_word).trailing_zeros()
  if size == 8 { ~u64(0) } else { bits.below(8 * size) }
})

// Each entry may be a word or a phrase. It matches whole words, whatever separates them. A foreign
// entry matches in any case, and a protected one only as it's spelled.
pub fn Lexicon.new(foreign: [Str] = [], protected: [Str] = []) -> Lexicon {
  // This gives each entry 32 places or more, so few unlisted words pass the filter.
  filter_size = 32 * (foreign.size + protected.size + 32)
  var lexicon = Lexicon {
    foreign: Trie {},
    protected: Trie {},
    filter: List.filled(filter_size, 0),
  }

  each_form(foreign, words => {
    // The conventions differ only for i, so an entry without one would change nothing.
    folded = words.map(word => unicode.fold_simple(word))
    if not folded.any(word => word.has('i')) { return }
    lexicon.foreign.add(folded.map(word => word[..]))
    lexicon.let_pass(words[0], may_be_foreign)
  })

  each_form(protected, words => {
    lexicon.protected.add(words)
    lexicon.let_pass(words[0], may_be_protected)
  })

  lexicon
}

// Calls `add` with the words of each entry that has any, as listed, composed and decomposed.
fn each_form(entries: [Str], add: fn([Str])) {
  var scan = Scan {}
  for entry in entries {
    var forms: List<Text> = [entry]
    forms.push_unique(unicode.nfc(entry))
    forms.push_unique(unicode.nfd(entry))
    for form in forms {
      scan.read(form)
      words = scan.words(form)
      if not words.is_empty() { add(words) }
    }
  }
}

fn Trie.add(edit self, words: [Str]) {
  var node: Size = 0
  for word in words {
    unused = @nodes.size
    node = @nodes[node].next.get_or_insert(word.bytes, unused)
    if node == unused { @nodes.push(Node {}) }
  }

  @nodes[node].ends_entry = true
}

fn Lexicon.let_pass(edit self, first_word: Str, flag: u8) {
  prefix = unicode.fold_simple(first_word).bytes.first_items(8).load_le64_padded()
  @filter[filter_place(prefix, @filter.size)] |= flag
}

// Returns the place in the filter for words whose folding begins with these eight bytes.
inline fn filter_place(prefix: u64, filter_size: Size) -> Int {
  Int((prefix *% 0x9e37_79b9_7f4a_7c15).mul_high(u64(filter_size)))
}

// Adds the listed words of a scanned title to its `foreign` and `kept` masks.
pub simd fn mark(lexicon: Lexicon, title: Str, edit scan: Scan) {
  for index in 0..scan.blocks.size {
    (foreign, protected) = lexicon.candidates(scan, index)
    bits.each_lane(foreign, lane => {
      start = index * block_size + lane
      end = lexicon.foreign.match_end(scan, start, (node, from, to) => {
        if scan.is_folded(from, to) { return copy node.next.get(scan.folded[from..to]) }
        copy node.next.get(unicode.fold_simple(title[from..to]).bytes)
      })

      scan.mark_foreign(start, end)
    })

    bits.each_lane(protected, lane => {
      start = index * block_size + lane
      end = lexicon.protected.match_end(scan, start, (node, from, to) => {
        copy node.next.get(title.bytes[from..to])
      })

      scan.mark_kept(start, end)
    })
  }
}

// Returns the initials in one block that may begin a foreign entry, and a protected one.
inline fn Lexicon.candidates(self, scan: Scan, index: Size) -> (u64, u64) {
  block = scan.blocks[index]
  var next_word: u64 = 0, is_folded = block.is_folded()
  if scan.blocks.get(index + 1) is some(next) {
    (next_word, is_folded) = (next.word, is_folded and next.is_folded())
  }

  if not is_folded { return (block.initial, block.initial) }

  row = scan.folded[index * block_size..][..block_size + 8]
  var foreign: u64 = 0, protected: u64 = 0
  bits.each_lane(block.initial, lane => {
    ahead = (block.word >> lane) | ((next_word <<% 1) <<% (63 - lane))
    prefix = row.load_le64(lane) & prefix_masks[Int(ahead & 0xff)]
    flags = @filter[filter_place(prefix, @filter.size)]
    foreign |= u64(flags & may_be_foreign) <<% lane
    protected |= u64(flags / may_be_protected) <<% lane
  })

  (foreign, protected)
}

// Returns where the longest entry that begins at `start` ends, or `start` if there's none.
// `child` looks up the word between two offsets in a node.
inline fn Trie.match_end(
  self,
  scan: Scan,
  start: Size,
  child: fn(Node, Size, Size) -> Size?,
) -> Size {
  var node: Size = 0, from = start, longest = start
  loop {
    to = scan.word_end(from)
    node = child(@nodes[node], from, to) else return longest
    if @nodes[node].ends_entry { longest = to }
    if @nodes[node].next.is_empty() { return longest }
    from = scan.next_word(to) else return longest
  }
}
