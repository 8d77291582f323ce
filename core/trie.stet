// A set of phrases, as a trie with a step for each word.
//
// Phrases and titles are given as rows of *spaced words*, in which every byte that isn't in a word
// is zero. The trie stores each phrase as one *record*, from the first word that no earlier phrase
// shares, so most matches read just one line of a hash table and one of the records.

import masks

// A row needs a zero after its last word, and this many bytes in all, so that no load stops short.
pub const padding = 16

const group_size = 16

// In a record, each word is followed by a byte of these flags, which is less than any word's bytes.
// The offset of that byte stands for the trie's node.
const ends_word: u8 = 8  // It's always set.
const ends_phrase: u8 = 1
const continues: u8 = 2  // The record has another word.
const branches: u8 = 4   // Other records go on from this node.
const max_flags: u8 = 15

const root = 0

// A record that doesn't start at the root has this bit in its slot, and its parent's offset in the
// eight bytes before it.
const is_branch: u32 = 1 << 31

pub type Trie {
  records: List<u8>,

  // A slot is 0 if it's free. Otherwise the bits of `place_mask` say where a record is, and the
  // others are a tag from its hash. It's in the first group with room, from the one the hash chose.
  slots: List<u32>,
  place_mask: u32,

  // A place counts units of this many bytes. It's 1 unless the records fill gigabytes.
  unit: Size,
}

// For each size up to 16, this selects that many bytes of two u64s.
const size_masks: List<(u64, u64)> = List.filled_by(17, size => {
  ones = List.filled(size, u8(0xff)) + List.filled(16 - size, u8(0))
  (ones.load_le64(0), ones.load_le64(8))
})

// Takes a row of phrases, and the offsets where each starts and ends.
pub fn Trie.new(row: [u8], phrases: [(Size, Size)]) -> Trie {
  with_unit(row, phrases, 1 + (max_size(row, phrases) >> 30))
}

// Each phrase adds at most its words and a parent's offset to the records.
fn max_size(row: [u8], phrases: [(Size, Size)]) -> Int { 1 + row.size + 8 * phrases.size }

fn with_unit(row: [u8], phrases: [(Size, Size)], unit: Size) -> Trie {
  // There may also be a gap of less than a unit before each record.
  place_bits = (max_size(row, phrases) / unit + phrases.size).bit_width()
  if place_bits > 31 { panic("a list has a billion entries") }
  var trie = Trie {
    records: [0],
    slots: List.filled((phrases.size * 3 / 2 + 1).round_up(group_size), 0),
    place_mask: u32((1 << place_bits) - 1),
    unit,
  }

  trie.records.reserve(row.size)
  trie.records.grow_by(padding, 0)
  for (start, end) in phrases { trie.add(row, start, end) }
  trie.records.shrink_to_fit()
  trie
}

fn Trie.add(edit self, row: [u8], start: Size, end: Size) {
  var node: Size = root, at = start
  while at < end {
    (child, size) = @child(node, row, at) else return @add_record(node, row, at, end)
    (node, at) = (child, at + size + 1)
  }

  @records[node] |= ends_phrase
}

fn Trie.add_record(edit self, parent: Size, row: [u8], start: Size, end: Size) {
  header_size = if parent == root { 0 } else { 8 }
  offset = (@records.size - padding + header_size).round_up(@unit)
  @records.grow_to(offset + end - start + 1 + padding, 0)
  for at in start..end {
    @records[offset + at - start] = max(row[at], ends_word | continues)
  }

  @records[offset + end - start] = ends_word | ends_phrase
  if parent != root {
    @records.store_le64(offset - header_size, u64(parent))
    @records[parent] |= branches
  }

  (home, tag) = @home(parent, row, start)
  later = @slots[home..].find(0).map(distance => home + distance)
  free = later else @slots.find(0) else panic("a third of the slots are free")
  @slots[free] = tag | u32(offset / @unit)
}

// Returns the first slot to search for the word at `start` below a node, and the tag to look for.
inline fn Trie.home(self, parent: Size, row: [u8], start: Size) -> (Size, u32) {
  var hash = u64(parent), at = start
  loop {
    ahead = row[at..][..16]
    size = masks.bitmask_x16(k => ahead[k] == 0).trailing_zeros()
    (low, high) = size_masks[size]
    hash = (hash +% (ahead.load_le64(0) & low)) *% 0x9e37_79b9_7f4a_7c15
    hash = (hash ^ (hash >> 32) ^ (ahead.load_le64(8) & high)) *% 0xd6e8_feb8_6659_fd93
    if size < 16 { break }
    at += 16
  }

  tag = u32.wrap(hash >> 16) & ~@place_mask
  home = Int(hash.mul_high(u64(@slots.size))) & ~(group_size - 1)
  (home, if parent == root { tag & ~is_branch } else { tag | is_branch })
}

// Returns the size of the word at `start`, if it's the one at `offset` in the records.
inline fn Trie.word_size(self, offset: Size, row: [u8], start: Size) -> Size? {
  var size = 0
  loop {
    (typed, listed) = (row[start + size..][..16], @records[offset + size..][..16])
    differing = masks.bitmask_x16(k => typed[k] != listed[k])
    if differing != 0 {
      lane = differing.trailing_zeros()
      return if typed[lane] == 0 and listed[lane] <= max_flags { size + lane } else { none }
    }

    size += 16
  }
}

// Looks for a record that goes on from a node with the word at `start`. Returns that word's node,
// and its size.
inline fn Trie.find(self, parent: Size, row: [u8], start: Size) -> (Size, Size)? {
  (home, tag) = @home(parent, row, start)
  var first = home
  loop {
    group = @slots[first..][..group_size]
    var matches = u64(masks.bitmask_x16(k => (group[k] & ~@place_mask) == tag))
    while matches != 0 {
      offset = Int(group[matches.trailing_zeros()] & @place_mask) * @unit
      if parent == root or @records.load_le64(offset - 8) == u64(parent) {
        if @word_size(offset, row, start) is some(size) { return (offset + size, size) }
      }

      matches &= matches - 1
    }

    if group[group_size - 1] == 0 { return none }
    first = if first + group_size < @slots.size { first + group_size } else { 0 }
  }
}

// Returns the node that the word at `start` leads to from another, and the word's size.
inline fn Trie.child(self, node: Size, row: [u8], start: Size) -> (Size, Size)? {
  if node != root {
    if (@records[node] & continues) != 0 and @word_size(node + 1, row, start) is some(size) {
      return (node + 1 + size, size)
    }

    if (@records[node] & branches) == 0 { return none }
  }

  @find(node, row, start)
}

// Returns where the longest phrase that begins at `start` ends, or `start` if there's none. The
// row's words stop at `end`.
pub inline fn Trie.match_end(self, row: [u8], start: Size, end: Size) -> Size {
  (first, first_size) = @find(root, row, start) else return start
  var node = first, at = start + first_size, longest = start
  loop {
    flags = @records[node]
    if (flags & ends_phrase) != 0 { longest = at }
    if (flags & (continues | branches)) == 0 { return longest }
    loop {
      at += 1
      if at >= end { return longest }
      if row[at] != 0 { break }
    }

    (child, size) = @child(node, row, at) else return longest
    (node, at) = (child, at + size)
  }
}
