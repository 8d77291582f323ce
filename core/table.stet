// A hash table of both lists' phrases, keyed by how their first two words begin. A match usually
// reads one line of slots and one record, and compares the whole phrase at once.

import masks
import ./spaced { padding }
import ./trie { Trie }

// A title's two rows of spaced words, case-folded and as they're typed.
pub data Words { folded: [u8], spelled: [u8] }

pub type Table {
  // Each record is a phrase with a zero between its words, and then `record_end`.
  records: List<u8>,
  groups: List<Group>,

  // The bits of a slot that have its record's offset.
  offset_mask: u32,

  // These have the phrases that found no room in their group.
  more_foreign: Trie,
  more_protected: Trie,
}

// A slot is 0 if it's free. Otherwise it has `protected_bit`, a tag from the key, and an offset.
// The last item isn't a slot. It has a bit for each key of the group whose phrase is in a trie.
type Group = [u32; 16]

const slot_count = 15
const max_alike = 4  // A match is compared with every record that has its tag.
const protected_bit: u32 = 1 << 31
const record_end: u8 = 1  // No word has this byte.

// Takes a guess at the phrases' number and size. Too many, or four times the size, go in the tries.
pub fn Table.new(phrase_count: Size, size: Size) -> Table {
  var records: List<u8> = List.filled(1 + padding, 0)
  records.reserve_exact(size)
  Table {
    records,
    groups: List.filled(phrase_count / 9 + 1, [0; 16]),  // About one phrase in 200 finds no room.
    offset_mask: u32((1 << min((4 * size + 1).bit_width(), 31)) - 1),
    more_foreign: Trie.new(),
    more_protected: Trie.new(),
  }
}

// A phrase of one word has that word's hash as its key, and a longer one has this.
pub inline fn pair_key(first: u64, second: u64) -> u64 { first +% second.rotate_left(29) }

inline fn Table.group_index(self, key: u64) -> Int { Int(key.mul_high(u64(@groups.size))) }

inline fn Table.tag(self, key: u64) -> u32 { u32.wrap(key >> 16) & ~(@offset_mask | protected_bit) }

inline fn overflow_bit(key: u64, is_protected: Bool) -> u32 {
  u32(1) << (Int((key >> 40) & 30) + Int(is_protected))
}

// Takes a phrase whose words have one zero between them. A foreign one has to be case-folded.
pub fn Table.add(edit self, key: u64, phrase: [u8], is_protected: Bool) {
  offset = @records.size - padding
  label = @tag(key) | if is_protected { protected_bit } else { 0 }
  edit group = @groups[@group_index(key)]
  var alike = 0
  for edit slot in group[..slot_count] {
    if slot == 0 and alike < max_alike and offset <= Int(@offset_mask) {
      slot = label | u32(offset)
      @records.grow_by(phrase.size + 1, 0)
      @records[offset..][..phrase.size].copy_from(phrase)
      @records[offset + phrase.size] = record_end
      return
    }

    if (slot & ~@offset_mask) == label {
      rest = @records[Int(slot & @offset_mask)..].strip_prefix(phrase)
      if rest?.first() == record_end { return }
      alike += 1
    }
  }

  group[slot_count] |= overflow_bit(key, is_protected)
  if is_protected { @more_protected.add(phrase) } else { @more_foreign.add(phrase) }
}

pub fn Table.shrink_to_fit(edit self) { @records.shrink_to_fit() }

// Finds the phrases with this key that begin at `start`, and perhaps others that do. Calls `visit`
// with where each ends and whether it's protected, or with `start` for some that don't match.
pub inline fn Table.each_match(self, key: u64, words: Words, start: Size, visit: fn(Size, Bool)) {
  group = @groups[@group_index(key)]
  (tag, tag_mask) = (@tag(key), ~(@offset_mask | protected_bit))
  var matches = u64(masks.bitmask_x16(k => (group[k] & tag_mask) == tag)) & ((1 << slot_count) - 1)
  while matches != 0 {
    slot = group[matches.trailing_zeros()]
    matches &= matches - 1
    is_protected = slot >= protected_bit
    row = if is_protected { words.spelled } else { words.folded }
    visit(match_end(@records[Int(slot & @offset_mask)..], row, start), is_protected)
  }

  if group[slot_count] == 0 { return }
  if (group[slot_count] & overflow_bit(key, false)) != 0 {
    visit(@more_foreign.match_end(words.folded, start), false)
  }

  if (group[slot_count] & overflow_bit(key, true)) != 0 {
    visit(@more_protected.match_end(words.spelled, start), true)
  }
}

// Returns where a record's phrase ends, if it begins at `start`, and otherwise `start`.
inline fn match_end(record: [u8], row: [u8], start: Size) -> Size {
  (listed, typed) = (record[..32], row[start..][..32])
  size = masks.bitmask_x32(k => listed[k] != typed[k]).trailing_zeros()
  if size < 32 {
    if typed[size] != 0 { return start }
    if listed[size] == record_end and start + size < row.size - padding { return start + size }
  }

  match_end_slowly(record, row, start)
}

// The same, for a phrase of any size, with any number of zeros between its words in the row.
fn match_end_slowly(record: [u8], row: [u8], start: Size) -> Size {
  var at = start
  for byte in record {
    if byte == record_end { break }
    if row[at] != byte { return start }
    at = if byte == 0 { spaced.next_word(row, at) else return start } else { at + 1 }
  }

  if row[at] == 0 { at } else { start }
}
