// A scanned title's words: where each ends, whether an entry may begin with it, and the rows of
// spaced words in which entries are matched.

part proofs/title_words

import ./bits { Row, block_of, block_size, has, lane_of }
import ./letters { flipped }
import ./masking { Block, is_in_word, unclassified_bit, word_bit }
import ./model { byte_at }
import ./scan { is_copy, is_scanned, scanned_at }

// A shorter word after an apostrophe is taken for a suffix, whatever is listed.
const min_name_length = 4

// Returns the end of the word or suffix that begins at `start`.
pub inline fn word_end(title: ProofOnly<Str>, blocks: [Block], start: Size) -> Size {
  proved require is_scanned(blocks, title), model.starts_word(title, start)
  claim model.is_word(title, start, result), title.is_boundary(start), title.is_boundary(result)

  proof words_by_mask(blocks, title)
  var index = block_of(start)
  var outside = ~blocks[index].word & ~bits.below(lane_of(start))
  loop {
    invariant block_of(start) <= index < blocks.size
    invariant every at in start..index * block_size { model.in_word(title, at) }
    invariant every at in index * block_size..(index + 1) * block_size {
      has_bit(outside, at - index * block_size) == (at >= start and not word_bit(blocks, at))
    }

    decreases blocks.size - index

    proof bits.lowest_lane(outside)
    if outside != 0 { return index * block_size + outside.trailing_zeros() }
    prove not word_bit(blocks, title.size)
    prove every at in start..(index + 1) * block_size { word_bit(blocks, at) }
    index += 1
    outside = ~blocks[index].word
  }
}

// Whether the word from `start` to `end` has a character that had to be looked up.
pub fn has_uncommon(title: ProofOnly<Str>, blocks: [Block], start: Size, end: Size) -> Bool {
  require start <= end < blocks.size * block_size
  proved require is_scanned(blocks, title), model.is_word(title, start, end)
  claim result == any at in start..end { model.is_uncommon(title, at) } by {
    uncommon_by_mask(blocks, title, start, end)
  }

  var found: u64 = 0
  bits.each_block(start, end, (index, span) => {
    invariant found == 0 or any at in start..end { unclassified_bit(blocks, at) }
    invariant found != 0
      or every at in start..min(end, index * block_size) { not unclassified_bit(blocks, at) }

    spec both = blocks[index].unclassified & span
    proof bits.lowest_lane(both)
    prove both == 0 or unclassified_bit(blocks, index * block_size + both.trailing_zeros())
    found |= blocks[index].unclassified & span
  })

  found != 0
}

// Whether an entry may begin at `at`.
pub inline fn may_begin_name(title: Str, blocks: [Block], at: Size) -> Bool {
  proved require is_scanned(blocks, title), at <= title.size
  claim result == model.may_begin_name(title, at)

  (block, lane) = (blocks[block_of(at)], lane_of(at))
  has(block.initial, lane) or (has(block.start, lane) and is_long_enough(title, blocks, at))
}

// Whether the word at `start` has enough characters for a name, not counting marks.
fn is_long_enough(title: Str, blocks: [Block], start: Size) -> Bool {
  proved require is_scanned(blocks, title), start <= title.size
  claim result == model.has_characters(title, start, min_name_length)

  proof words_by_mask(blocks, title)
  var missing = min_name_length
  for at in start..title.size {
    invariant missing > 0
    invariant model.has_characters(title, start, min_name_length)
      == model.has_characters(title, at, missing)

    if not is_in_word(blocks, at) { return false }
    proof model.has_its_kind(title, at)
    if title.bytes.decode_char(at) is some((char, _)) and letters.kind(char) is not :mark {
      missing -= 1
      if missing == 0 { return true }
    }
  }

  false
}

// The rows have the title's folded words and then its spelled ones, each up to `done`.
pub spec fn has_words(rows: [u8], title: Str, done: Int) -> Bool {
  spelled = model.spelled_words(title)
  done <= spelled.size
    and rows.size >= 2 * spelled.size
    and (every at in 0..done { rows[at] == model.folded(spelled)[at] })
    and (every at in 0..done { rows[spelled.size + at] == spelled[at] })
}

// Copies the title's words to two rows, one after the other, in which the remaining bytes are zero.
// In the first, the common letters are case-folded too.
pub inline fn space_words(title: ProofOnly<Str>, bytes: [u8], blocks: [Block], edit rows: [u8]) {
  require bytes.size >= blocks.size * block_size, rows.size >= 2 * blocks.size * block_size
  proved require is_scanned(blocks, title), is_copy(bytes, title)
  claim has_words(rows, title, blocks.size * block_size)

  bits.each_index(blocks.size, index => {
    (spelled, folded) = spaced_rows(blocks[index], bytes[index * block_size..][..block_size])
    prove every at in index * block_size..(index + 1) * block_size {
      spelled[at - index * block_size] == model.spelled_words(title)[at]
        and folded[at - index * block_size] == model.folded(model.spelled_words(title))[at]
    } by {
      spaced_at(blocks, title, at)
    }

    rows[(blocks.size + index) * block_size..][..block_size].copy_from(spelled)
    rows[index * block_size..][..block_size].copy_from(folded)
  })
}

pub inline fn spaced_rows(block: Block, source: [u8]) -> (Row, Row) {
  require source.size == block_size
  claim every k in 0..block_size {
    (result.0[k], result.1[k]) == spaced_bytes(block, k, source[k])
  }

  var spelled: Row = [0; block_size], folded: Row = [0; block_size]
  for k in 0..block_size {
    spelled[k] = if has(block.word, k) { source[k] } else { 0 }
  }

  // Folding is lowercasing, except that İ stays apart from i.
  capitals = block.upper & ~(block.any_i & block.second)
  for k in 0..block_size { folded[k] = flipped(spelled[k], has(capitals, k)) }
  (spelled, folded)
}
