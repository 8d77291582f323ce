// Why a phrase that's been added to the table is found, and no other is.

part of table

// The bytes begin with this phrase's record.
spec fn is_record(record: [u8], phrase: [u8]) -> Bool {
  phrase.size < record.size
    and record[phrase.size] == record_end
    and every k in 0..phrase.size { record[k] == phrase[k] }
}

spec fn Table.is_in_slot(self, slot: u32, key: u64, phrase: Phrase) -> Bool {
  offset = Int(slot & @offset_mask)
  (slot & ~@offset_mask) == @label(key, phrase.is_strict)
    and offset + phrase.bytes.size < @records.size - padding
    and @records[offset + phrase.bytes.size] == record_end
    and every k in 0..phrase.bytes.size { @records[offset + k] == phrase.bytes[k] }
}

spec fn label_of(offset_mask: u32, key: u64, is_strict: Bool) -> u32 {
  (u32.wrap(key >> 16) & ~(offset_mask | strict_bit)) | if is_strict { strict_bit } else { 0 }
}

proof fn slot_parts(offset_mask: u32, key: u64, is_strict: Bool, offset: u32) {
  require offset <= offset_mask < strict_bit, (offset_mask & (offset_mask + 1)) == 0

  spec label = label_of(offset_mask, key, is_strict)

  claim ((label | offset) & offset_mask) == offset,
    ((label | offset) & ~offset_mask) == label by bits
  claim ((label | offset) >= strict_bit) == is_strict by bits
}

proof fn label_parts(offset_mask: u32, key: u64, slot: u32) {
  require offset_mask < strict_bit

  spec tag_mask = ~(offset_mask | strict_bit)

  claim if (slot & ~offset_mask) == label_of(offset_mask, key, true) {
    slot >= strict_bit and (slot & tag_mask) == (u32.wrap(key >> 16) & tag_mask)
  } by bits

  claim if (slot & ~offset_mask) == label_of(offset_mask, key, false) {
    slot < strict_bit and (slot & tag_mask) == (u32.wrap(key >> 16) & tag_mask)
  } by bits
}

proof fn keeps_its_bits(mask: u32, more: u32) {
  claim (mask & ~(mask | more)) == 0, ((mask | more) & more) == more by bits
}

// Nothing that the table had has been moved or written over.
spec fn Table.extends(self, was: Table) -> Bool {
  @offset_mask == was.offset_mask
    and @groups.size == was.groups.size
    and @records.size >= was.records.size
    and (every at in 0..was.records.size - padding { @records[at] == was.records[at] })
    and (every i in 0..@groups.size, k in 0..slot_count {
      was.groups[i][k] == 0 or @groups[i][k] == was.groups[i][k]
    })
    and (every i in 0..@groups.size { (was.groups[i][slot_count] & ~@groups[i][slot_count]) == 0 })
    and (every phrase: Phrase {
      if was.more_loose.holds(phrase.bytes) { @more_loose.holds(phrase.bytes) }
    })
    and (every phrase: Phrase {
      if was.more_strict.holds(phrase.bytes) { @more_strict.holds(phrase.bytes) }
    })
}

proof fn still_holds(table: Table, was: Table, key: u64, phrase: Phrase) {
  require table.extends(was)
  claim if was.holds(key, phrase) { table.holds(key, phrase) }

  index = was.group_index(key)
  prove index == table.group_index(key)
  prove every k in 0..slot_count {
    if is_phrase(phrase.bytes) and was.is_in_slot(was.groups[index][k], key, phrase) {
      table.is_in_slot(table.groups[index][k], key, phrase)
    }
  }
}

// While a record and a row are the same, a match goes a byte at a time in both.
proof fn matches_after_equal_bytes(record: [u8], phrase: [u8], row: [u8], start: Int, size: Int) {
  require is_phrase(phrase),
    is_record(record, phrase),
    phrase_end(phrase, 0, words_of(row), start) >= 0
  require 0 <= size < record.size,
    start + size < row.size,
    every k in 0..size { record[k] == row[start + k] }
  decreases size

  spec end = phrase_end(phrase, 0, words_of(row), start)

  claim size <= phrase.size, start + size < row.size - padding
  claim end == phrase_end(phrase, size, words_of(row), start + size)
    or (size < phrase.size and phrase[size] != 0 and row[start + size] == 0)

  if size > 0 {
    matches_after_equal_bytes(record, phrase, row, start, size - 1)
  }
}

// The slot leads to this phrase's record, and says which list it's in.
spec fn is_slot_of(slot: u32, offset_mask: u32, records: [u8], phrase: Phrase) -> Bool {
  offset = Int(slot & offset_mask)
  is_phrase(phrase.bytes)
    and (slot >= strict_bit) == phrase.is_strict
    and offset + phrase.bytes.size < records.size - padding
    and records[offset + phrase.bytes.size] == record_end
    and every k in 0..phrase.bytes.size { records[offset + k] == phrase.bytes[k] }
}

spec fn slots_have_only(added: [Phrase], groups: [Group], offset_mask: u32, records: [u8]) -> Bool {
  opaque

  every i in 0..groups.size, k in 0..slot_count {
    groups[i][k] == 0
      or any phrase in added { is_slot_of(groups[i][k], offset_mask, records, phrase) }
  }
}

spec fn trie_has_only(added: [Phrase], listed: [List<u8>], is_strict: Bool) -> Bool {
  every bytes in listed { added.has(Phrase { bytes, is_strict }) }
}

// Each slot is as it was, or is the new phrase's.
proof fn slots_gain_only(new: Phrase, groups: [Group], records: [u8], was: Table) {
  require groups.size == was.groups.size, records.size >= was.records.size
  require every at in 0..was.records.size - padding { records[at] == was.records[at] }
  require every i in 0..groups.size, k in 0..slot_count {
    groups[i][k] == was.groups[i][k] or is_slot_of(groups[i][k], was.offset_mask, records, new)
  }

  spec added = was.added + [new]

  claim slots_have_only(added, groups, was.offset_mask, records)
}

// A match with a record is one with its phrase. A free slot leads to a zero, which matches nothing.
spec fn matches_only_its_phrase(record: [u8], row: [u8], start: Int, end: Int) -> Bool {
  end == start
    or not spaced.has_word_at(row, start)
    or (spaced.byte_or_zero(record, 0) != 0 and every phrase: Phrase {
      if is_phrase(phrase.bytes) and is_record(record, phrase.bytes) {
        phrase_end(phrase.bytes, 0, words_of(row), start) == end
      }
    })
}

proof fn equal_bytes_match(record: [u8], row: [u8], start: Int, size: Int) {
  require 0 <= size < record.size, start >= 0, start + size < row.size - padding
  require every k in 0..size { record[k] == row[start + k] }
  require record[size] == record_end, row[start + size] == 0
  claim matches_only_its_phrase(record, row, start, start + size)

  if spaced.has_word_at(row, start) {
    prove every phrase: Phrase {
      if is_phrase(phrase.bytes) and is_record(record, phrase.bytes) {
        phrase_end(phrase.bytes, 0, words_of(row), start) == start + size
      }
    } by {
      spaced.matches_itself(phrase.bytes, 0, words_of(row), start)
    }
  }
}

proof fn slot_matches_only_its_phrase(
  table: Table,
  index: Int,
  lane: Int,
  row: [u8],
  start: Int,
  end: Int,
) {
  require 0 <= index < table.groups.size, 0 <= lane < slot_count

  spec slot = table.groups[index][lane]
  spec record = table.records[Int(slot & table.offset_mask)..]

  require matches_only_its_phrase(record, row, start, end)

  claim table.is_listed_up_to(row, start, end, is_strict: slot >= strict_bit)

  unfold slots_have_only(table.added, table.groups, table.offset_mask, table.records)
}
