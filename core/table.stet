// A hash table of two lists' phrases, keyed by how their first two words begin. A match usually
// reads one line of slots and one record, and compares the whole phrase at once.
//
// Each list is compared with its own row of a title's words. The *loose* one's row ignores some
// difference, such as case, that the *strict* one's keeps.

part proofs/table

import masks
import ./bits
import ./spaced { Phrase, is_match_end, is_phrase, is_row, padding, phrase_end, words_of }
import ./trie { Trie }

// A title's two rows of spaced words, in which each word has the same place.
pub data Words { loose: [u8], strict: [u8] }

// Where the longest match in each list ends. With none, it's where the search began.
pub data Ends { loose: Size, strict: Size }

pub type Table {
  // Each record is a phrase with a zero between its words, and then `record_end`.
  records: List<u8>,
  groups: List<Group>,

  // The bits of a slot that have its record's offset.
  offset_mask: u32,

  // These have the phrases that found no room in their group.
  more_loose: Trie,
  more_strict: Trie,

  // All that was added.
  pub readonly added: ProofOnly<List<Phrase>> = proof_only([]),
}
  claim @groups.size > 0, @offset_mask < strict_bit
  // The records have zeros on both sides, and each slot leads to a place among them.
  claim @records.size > padding and @records[0] == 0
  claim every at in @records.size - padding..@records.size { @records[at] == 0 }
  claim every group in @groups {
    every k in 0..slot_count { Int(group[k] & @offset_mask) < @records.size - padding }
  }
  claim (@offset_mask & (@offset_mask + 1)) == 0
  // The slots and the tries have nothing else.
  claim slots_have_only(@added, @groups, @offset_mask, @records)
  claim trie_has_only(@added, @more_loose.added, is_strict: false)
  claim trie_has_only(@added, @more_strict.added, is_strict: true)

// A slot is 0 if it's free. Otherwise it has `strict_bit`, a tag from the key, and an offset.
// The last item isn't a slot. It has a bit for each key of the group whose phrase is in a trie.
type Group = [u32; 16]

// A slot's offset has at most 31 bits, so the records are never much larger than this.
const max_size = 1 << 31

const slot_count = 15
const max_alike = 4  // A match is compared with every record that has its tag.
const strict_bit: u32 = 1 << 31
const record_end: u8 = 1  // No word has this byte.

// Whether the phrase has been added with this key.
pub spec fn Table.holds(self, key: u64, phrase: Phrase) -> Bool {
  opaque

  group = @groups[@group_index(key)]
  trie = if phrase.is_strict { @more_strict } else { @more_loose }
  is_phrase(phrase.bytes)
    and ((any k in 0..slot_count { @is_in_slot(group[k], key, phrase) })
      or ((group[slot_count] & overflow_bit(key, phrase.is_strict)) != 0
        and trie.holds(phrase.bytes)))
}

// Takes a guess at the phrases' number and size. Too many, or four times the size, go in the tries.
pub fn Table.new(phrase_count: Size, size: Size) -> Table {
  claim result.added.size == 0

  var records: List<u8> = List.filled(1 + padding, 0)
  records.reserve_exact(size)
  Table {
    records,
    groups: List.filled(phrase_count / 9 + 1, [0; 16]),  // About one phrase in 200 finds no room.
    offset_mask: u32((1 << min((4 * size + 1).bit_width(), 31)) - 1),
    more_loose: Trie.new(),
    more_strict: Trie.new(),
  }
}

// Guesses how many phrases a list gives, and their size. A wrong guess only costs time or memory.
// An ASCII entry gives one if it's wanted, and any other usually gives a decomposed form too.
pub fn estimate(entries: [Str], is_wanted: fn(Str) -> Bool) -> (Size, Size) {
  claim result.1 <= max_size

  var count: Size = 0, size: Size = 0
  for entry in entries {
    forms = if entry.bytes.is_ascii() { Int(is_wanted(entry)) } else { 2 }
    (count, size) = (count + forms, min(size + forms * (entry.size + 1), max_size))
  }

  (count, size)
}

inline fn Table.group_index(self, key: u64) -> Int {
  claim 0 <= result < @groups.size

  Int(key.mul_high(u64(@groups.size)))
}

inline fn Table.tag(self, key: u64) -> u32 { u32.wrap(key >> 16) & ~(@offset_mask | strict_bit) }

inline fn overflow_bit(key: u64, is_strict: Bool) -> u32 {
  u32(1) << (Int((key >> 40) & 30) + Int(is_strict))
}

// Takes a phrase as its list's row would have it, with one zero between its words.
pub fn Table.add(edit self, key: u64, phrase: [u8], is_strict: Bool) {
  spec new = Phrase { bytes: phrase, is_strict }

  proved require is_phrase(phrase)
  claim @holds(key, new), @added == old @added or @added == old @added + [new]
  claim every other_key: u64, other: Phrase {
    if (old self).holds(other_key, other) { @holds(other_key, other) }
  } by {
    still_holds(self, old self, other_key, other)
  }

  offset = @records.size - padding
  label = @label(key, is_strict)
  index = @group_index(key)
  var alike = 0
  for k in 0..slot_count {
    slot = @groups[index][k]
    if slot == 0 and alike < max_alike and offset <= Int(@offset_mask) {
      proof slot_parts(@offset_mask, key, is_strict, u32(offset))
      @groups[index][k] = label | u32(offset)
      @records.grow_by(phrase.size + 1, 0)
      @records[offset..][..phrase.size].copy_from(phrase)
      @records[offset + phrase.size] = record_end
      @added = proof_only(@added + [new])
      prove is_slot_of(@groups[index][k], @offset_mask, @records, new)
      return
    }

    if (slot & ~@offset_mask) == label {
      rest = @records[Int(slot & @offset_mask)..].strip_prefix(phrase)
      if rest?.first() == record_end { return }

      alike += 1
    }
  }

  proof keeps_its_bits(@groups[index][slot_count], overflow_bit(key, is_strict))
  @groups[index][slot_count] |= overflow_bit(key, is_strict)
  if is_strict { @more_strict.add(phrase) } else { @more_loose.add(phrase) }
  @added = proof_only(@added + [new])
  proof slots_gain_only(new, @groups, @records, old self)
  prove @extends(old self)
}

inline fn Table.label(self, key: u64, is_strict: Bool) -> u32 {
  @tag(key) | if is_strict { strict_bit } else { 0 }
}

pub fn Table.shrink_to_fit(edit self) {
  claim identical(self, old self)

  @records.shrink_to_fit()
}

// Finds the phrases with this key that begin at `start`, and perhaps others that do.
pub inline fn Table.find(self, key: u64, words: Words, start: Size) -> Ends {
  proved require is_row(words.loose), is_row(words.strict), words.loose.size == words.strict.size
  proved require start < words.loose.size - padding
  claim is_match_end(words.loose, start, result.loose),
    is_match_end(words.strict, start, result.strict)
  claim every phrase: Phrase {
    if @holds(key, phrase) { result.reaches(phrase, words, start) }
  }

  // It finds nothing else, and compares each list with its own row.
  claim @is_listed_up_to(words.loose, start, result.loose, is_strict: false),
    @is_listed_up_to(words.strict, start, result.strict, is_strict: true)

  group = @groups[@group_index(key)]
  (tag, tag_mask) = (@tag(key), ~(@offset_mask | strict_bit))
  matches = u64(masks.bitmask_x16(k => (group[k] & tag_mask) == tag)) & ((1 << slot_count) - 1)

  var ends = Ends { loose: start, strict: start }
  for lane in bits.lanes(matches) {
    invariant every k in 0..min(_rest.lane(), slot_count) {
      every phrase: Phrase {
        if is_phrase(phrase.bytes) and has_bit(matches, k) and @is_in_slot(group[k], key, phrase) {
          ends.reaches(phrase, words, start)
        }
      }
    }

    invariant @is_listed_up_to(words.loose, start, ends.loose, is_strict: false),
      @is_listed_up_to(words.strict, start, ends.strict, is_strict: true)

    slot = group[lane]
    is_strict = slot >= strict_bit
    proof label_parts(@offset_mask, key, slot)
    row = if is_strict { words.strict } else { words.loose }
    end = match_end(@records[Int(slot & @offset_mask)..], row, start)
    proof slot_matches_only_its_phrase(self, @group_index(key), lane, row, start, end)

    ends.loose = max(ends.loose, if is_strict { start } else { end })
    ends.strict = max(ends.strict, if is_strict { end } else { start })
  }

  prove every k in 0..slot_count {
    every phrase: Phrase {
      if @is_in_slot(group[k], key, phrase) { has_bit(matches, k) }
    }
  } by {
    label_parts(@offset_mask, key, group[k])
  }

  if group[slot_count] == 0 { return ends }
  if (group[slot_count] & overflow_bit(key, false)) != 0 {
    ends.loose = max(ends.loose, @more_loose.match_end(words.loose, start))
  }

  if (group[slot_count] & overflow_bit(key, true)) != 0 {
    ends.strict = max(ends.strict, @more_strict.match_end(words.strict, start))
  }

  ends
}

// Either nothing lies between `start` and `end`, or one of that list's phrases does.
pub spec fn Table.is_listed_up_to(self, row: [u8], start: Int, end: Int, is_strict: Bool) -> Bool {
  opaque

  end == start or not spaced.has_word_at(row, start) or any phrase in @added {
    phrase.is_strict == is_strict and phrase_end(phrase.bytes, 0, words_of(row), start) == end
  }
}

// If the phrase matches at `start`, its list's end is no earlier than its own.
pub spec fn Ends.reaches(self, phrase: Phrase, words: Words, start: Int) -> Bool {
  if phrase.is_strict {
    phrase_end(phrase.bytes, 0, words_of(words.strict), start) <= @strict
  } else {
    phrase_end(phrase.bytes, 0, words_of(words.loose), start) <= @loose
  }
}

// Returns where a record's phrase ends, if it begins at `start`, and otherwise `start`.
inline fn match_end(record: [u8], row: [u8], start: Size) -> Size {
  proved require record.size >= padding, is_row(row), start < row.size - padding
  claim is_match_end(row, start, result)
  claim every phrase: Phrase {
    if is_phrase(phrase.bytes) and is_record(record, phrase.bytes) {
      phrase_end(phrase.bytes, 0, words_of(row), start) <= result
    }
  }

  claim matches_only_its_phrase(record, row, start, result)

  (listed, typed) = (record[..32], row[start..][..32])
  size = masks.bitmask_x32(k => listed[k] != typed[k]).trailing_zeros()
  if size < 32 {
    prove every phrase: Phrase {
      end = phrase_end(phrase.bytes, 0, words_of(row), start)
      if is_phrase(phrase.bytes) and is_record(record, phrase.bytes) and end >= 0 {
        typed[size] == 0 and (listed[size] != record_end or end == start + size)
      }
    } by {
      matches_after_equal_bytes(record, phrase.bytes, row, start, size)
    }

    if typed[size] != 0 { return start }
    if listed[size] == record_end and start + size < row.size - padding {
      proof equal_bytes_match(record, row, start, size)
      return start + size
    }
  }

  match_end_slowly(record, row, start)
}

// The same, for a phrase of any size, with any number of zeros between its words in the row.
fn match_end_slowly(record: [u8], row: [u8], start: Size) -> Size {
  proved require is_row(row), start < row.size - padding
  claim is_match_end(row, start, result)
  claim every phrase: Phrase {
    if is_phrase(phrase.bytes) and is_record(record, phrase.bytes) {
      phrase_end(phrase.bytes, 0, words_of(row), start) <= result
    }
  }

  claim matches_only_its_phrase(record, row, start, result)

  var at = start
  for _from, byte in record {
    invariant start <= at < row.size - padding, _from == 0 or record[0] == row[start]
    invariant every phrase: Phrase {
      if is_phrase(phrase.bytes) and is_record(record, phrase.bytes) {
        _from <= phrase.bytes.size
          and phrase_end(phrase.bytes, 0, words_of(row), start)
            == phrase_end(phrase.bytes, _from, words_of(row), at)
      }
    }

    if byte == record_end { break }
    if row[at] != byte { return start }
    at = if byte == 0 { spaced.next_word(row, at) else return start } else { at + 1 }
  }

  if row[at] == 0 { at } else { start }
}
