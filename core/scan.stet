// The first stage: describes each 64 bytes of a title by masks, and keeps its codes.
//
// Vector code classifies ASCII and the *common* two-byte letters, which are Turkish's and most of
// Latin-1's. Any other character is *uncommon*. It's looked up singly, and corrects the masks.
// A *rare* letter is an uncommon one, or an i or I that has a mark.

part proofs/scan

import masks { Lane64 }
import ./bits { Row, advance, bit, block_of, block_size, has, lane_of }
import ./letters
import ./masking {
  Block, apostrophe_bit, block_before, compound_bit, has_no_spelling_marks, initial_bit, is_in_word,
  kept_bit, rare_bit, start_bit, unclassified_bit, word_bit,
}
import ./model { byte_at }

// The masks say what the model does. That leaves out `kept`, `foreign`, `plain_i`, `capital` and
// `changed`, which later stages alter.
pub spec fn is_scanned(blocks: [Block], title: Str) -> Bool {
  blocks.size == title.size / block_size + 1
    and every index in 0..blocks.size { describes(fixed_part(blocks[index]), title, index) }
}

// The sizes and stock codes are kept, and nothing else is marked yet.
pub spec fn keeps_only_codes(blocks: [Block], title: Str) -> Bool {
  (every at in 0..blocks.size * block_size { kept_bit(blocks, at) == model.in_code(title, at) })
    and every index in 0..blocks.size { blocks[index].foreign == 0 }
}

// The bytes begin with the title, and zeros to the end of its last block.
pub spec fn is_copy(bytes: [u8], title: Str) -> Bool {
  size = (title.size / block_size + 1) * block_size
  bytes.size >= size and every at in 0..size { bytes[at] == byte_at(title, at) }
}

// There's always a bit for the position after the title's last byte.
pub inline fn block_count(title: Str) -> Size { block_of(title.size) + 1 }

// Describes a title in `blocks`, and copies it to `bytes` with zeros to the end of the last block.
pub inline fn read(title: Str, edit bytes: [u8], edit blocks: [Block]) {
  require blocks.size == block_count(title), bytes.size >= blocks.size * block_size
  claim is_scanned(blocks, title), keeps_only_codes(blocks, title), has_no_spelling_marks(blocks)
  claim is_copy(bytes, title)

  unclassified = read_common(title, edit bytes, edit blocks)
  proof after_first_pass(blocks, title)
  if unclassified != 0 {
    classify_rest(title, edit blocks)
  } else {
    proof nothing_to_look_up(blocks, title)
  }

  spec classified = blocks
  late = find_initials_and_codes(edit blocks)
  proof after_forward_fill(blocks, classified, title)

  // Filling backward takes longer, and only a code that doesn't begin with a digit needs it.
  spec filled = blocks
  if late != 0 {
    masking.fill_backward(edit blocks, :kept, runs: :compound)
    proof after_backward_fill(blocks, filled, title)
  } else {
    proof nothing_to_fill(blocks, title)
  }
}

// Does the vector code's part. Returns 0 if it leaves no character to be looked up.
inline fn read_common(title: Str, edit bytes: [u8], edit blocks: [Block]) -> u64 {
  require blocks.size == block_count(title), bytes.size >= blocks.size * block_size
  claim is_copy(bytes, title)
  claim every i in 0..blocks.size { is_first_pass(blocks[i], title, i) }
  claim result != 0 or every block in blocks { block.unclassified == 0 }

  var last_row: Row = [0; block_size], last_word: u64 = 0, unclassified: u64 = 0
  bits.each_index(blocks.size, index => {
    invariant unclassified != 0 or every i in 0..index { blocks[i].unclassified == 0 }

    row = row_at(title, index)
    bytes[index * block_size..][..block_size].copy_from(row)
    blocks[index] = classify_common(row, last_row, last_word)
    proof first_pass(blocks[index], row, last_row, last_word, title, index)
    unclassified |= blocks[index].unclassified
    (last_row, last_word) = (row, blocks[index].word)
  })

  unclassified
}

inline fn row_at(title: Str, index: Size) -> Row {
  require index < block_count(title)
  claim every k in 0..block_size { result[k] == byte_at(title, index * block_size + k) }

  var row: Row = [0; block_size]
  rest = title.bytes[index * block_size..]
  if index + 1 < block_count(title) {
    row.copy_from(rest[..block_size])
  } else {
    row[..rest.size].copy_from(rest)
  }

  row
}

inline fn is_between(byte: u8, low: u8, count: u8) -> Bool { byte -% low < count }

// Until `classify_rest` has run, every character beyond ASCII counts as part of a word.
inline fn classify_common(row: Row, last_row: Row, last_word: u64) -> Block {
  claim is_classified(result, row, last_row[block_size - 1], has_bit(last_word, 63))

  var before: Row = [0; block_size], small: Row = [0; block_size]
  for k in 0..block_size {
    before[k] = if k == 0 { last_row[block_size - 1] } else { row[k - 1] }
  }

  for k in 0..block_size { small[k] = row[k] | 0x20 }

  // These are à to ý without ÷, then ğ and ş, and then ı, each with its capital.
  latin = masks.bitmask_x64(k => (before[k] == 0xc3) & (small[k] < 0xbe) & (small[k] != 0xb7))
  g_or_s = masks.bitmask_x64(k => ((before[k] | 1) == 0xc5) & ((row[k] | 1) == 0x9f))
  wide_i = masks.bitmask_x64(k => (before[k] == 0xc4) & ((row[k] | 1) == 0xb1))
  second = latin | g_or_s | wide_i

  letter = masks.bitmask_x64(k => is_between(small[k], 'a', 26)) | second
  is_small = masks.bitmask_x64(k => (row[k] & if before[k] >= 0xc4 { u8(0x01) } else { 0x20 }) != 0)
  digit = masks.bitmask_x64(k => is_between(row[k], '0', 10))
  joiner = masks.bitmask_x64(k => is_between(row[k], '-', 3) | (row[k] == '_'))  // - . / _
  apostrophe = masks.bitmask_x64(k => (row[k] == '\'') | (row[k] == '`'))
  after_closer = masks.bitmask_x64(k => before[k] is '.' | '!' | '+' | '%' | '$' | ')')
  word = letter | digit | masks.bitmask_x64(k => row[k] >= 0x80)
  prove every k in 0..block_size {
    before[k] == (if k == 0 { last_row[block_size - 1] } else { row[k - 1] })
      and small[k] == row[k] | 0x20
  }

  prove every k in 0..block_size {
    if before[k] < 0xc0 or 0x80 <= row[k] < 0xc0 {
      has_bit(second, k) == model.is_second(before[k], row[k])
        and (has_bit(letter, k) and has_bit(is_small, k)) == model.is_small(before[k], row[k])
        and (has_bit(letter, k) and not has_bit(is_small, k)) == model.is_capital(before[k], row[k])
    }
  }

  Block {
    word,
    apostrophe: apostrophe & (advance(word, last_word) | after_closer),
    compound: word | joiner | apostrophe,
    kept: digit,
    upper: letter & ~is_small,
    lower: letter & is_small,
    any_i: masks.bitmask_x64(k => small[k] == 'i') | wide_i,
    second,
    unclassified: masks.bitmask_x64(k => before[k] >= 0xc0) & ~second,
  }
}

fn classify_rest(title: Str, edit blocks: [Block]) {
  proved require blocks.size == block_count(title)
  proved require marks_uncommon(blocks, title), is_corrected(blocks, title, 0)
  claim keeps_letters(blocks, old blocks), is_corrected(blocks, title, title.size)

  spec var done = 0
  for index in 0..blocks.size {
    invariant every at in done..index * block_size - 1 { not model.is_uncommon(title, at) }

    prove every k in 0..block_size {
      has_bit(blocks[index].unclassified, k) == model.is_uncommon(title, index * block_size + k - 1)
    }

    for lane in bits.lanes(blocks[index].unclassified) {
      invariant 0 <= done <= max(index * block_size + _rest.lane() - 1, 0), done <= title.size
      invariant every at in done..index * block_size + _rest.lane() - 1 {
        not model.is_uncommon(title, at)
      }

      at = index * block_size + lane - 1
      proof pass_over(blocks, title, done, at)
      classify_char(title, at, edit blocks)
      spec done = at + 1
    }
  }
}

// Corrects the masks for the character at `at`. Those before it have to be right already.
fn classify_char(title: Str, at: Size, edit blocks: [Block]) {
  proved require blocks.size == block_count(title)
  proved require model.is_uncommon(title, at), is_corrected(blocks, title, at)
  claim keeps_letters(blocks, old blocks)
  claim is_corrected(blocks, title, at + 1) by { after_correction(blocks, old blocks, title, at) }

  proof before_correction(blocks, title, at)
  (char, size) = letters.char_at(title, at)
  kind = letters.kind(char)
  prove kind == model.kind_at(title, at), at + size == char_end(title, at)
  if kind is :letter { return mark_rare(edit blocks, at) }

  follows_word = at > 0 and is_in_word(blocks, at - 1)
  follows_apostrophe = at > 0 and has(blocks[block_of(at - 1)].apostrophe, lane_of(at - 1))
  (is_word, is_compound) = match kind {
    :letter | :digit => (true, true)
    :mark => (follows_word, at > 0 and has(blocks[block_of(at - 1)].compound, lane_of(at - 1)))
    :joiner | :apostrophe => (false, true)
    :other => (false, false)
  }

  prove is_word == model.in_word(title, at), is_compound == model.in_compound(title, at)
  (last, next) = (at + size - 1, at + size)
  narrow(edit blocks, at, next, is_word, is_compound)
  if has(blocks[block_of(next)].apostrophe, lane_of(next)) and not follows_stem(title, next) {
    blocks[block_of(next)].apostrophe &= ~bit(lane_of(next))
  }

  match kind {
    :digit => blocks[block_of(at)].kept |= bit(lane_of(at))
    :apostrophe if follows_stem(title, at) =>
      blocks[block_of(last)].apostrophe |= bit(lane_of(last))
    :mark if follows_apostrophe => blocks[block_of(last)].apostrophe |= bit(lane_of(last))
    :mark if follows_word and title[at - 1] is 'i' | 'I' => mark_rare(edit blocks, at - 1)
    else => {}
  }
}

// Whether a *stem* ends at `end`. That's a word or a closer, with any marks after it.
fn follows_stem(title: Str, end: Size) -> Bool {
  require end <= title.size
  claim result == model.in_stem(title, end - 1)

  for at in reverse 0..end {
    invariant model.in_stem(title, end - 1) == model.in_stem(title, at - 1)

    proof model.has_its_kind(title, at)
    if title.bytes.decode_char(at) is some((char, _)) and letters.kind(char) is not :mark {
      return letters.kind(char) is :letter | :digit or letters.is_closer(char)
    }
  }

  false
}

// Takes one character out of its word or its compound, unless it belongs there.
fn narrow(edit blocks: [Block], start: Size, end: Size, is_word: Bool, is_compound: Bool) {
  require start < end <= start + 4, end < blocks.size * block_size
  claim every i in 0..blocks.size {
    blocks[i] == Block { ..(old blocks)[i], word: blocks[i].word, compound: blocks[i].compound }
  }

  claim every at in 0..blocks.size * block_size {
    word_bit(blocks, at) == (word_bit(old blocks, at) and (is_word or not (start <= at < end)))
  }

  claim every at in 0..blocks.size * block_size {
    compound_bit(blocks, at)
      == (compound_bit(old blocks, at) and (is_compound or not (start <= at < end)))
  }

  if not is_word { masking.set_span(edit blocks, :word, start, end, to: false) }
  if not is_compound {
    masking.set_span(edit blocks, :compound, start, end, to: false)
  }
}

inline fn mark_rare(edit blocks: [Block], at: Size) {
  blocks[block_of(at)].rare |= bit(lane_of(at))
}

// Marks where words begin, and widens `kept` from each digit to the end of its compound. Returns 0
// if no compound has more before its first digit.
inline fn find_initials_and_codes(edit blocks: [Block]) -> u64 {
  claim every i in 0..blocks.size {
    blocks[i] == filled_forward((old blocks)[i], block_before(blocks, i))
  }

  claim result != 0
    or every i in 0..blocks.size { late_digits(blocks[i], block_before(blocks, i)) == 0 }

  var last = Block {}, late: u64 = 0
  bits.each_index(blocks.size, index => {
    invariant last == block_before(blocks, index)
    invariant every i in 0..index {
      blocks[i] == filled_forward((old blocks)[i], block_before(blocks, i))
    }

    invariant late != 0
      or every i in 0..index { late_digits(blocks[i], block_before(blocks, i)) == 0 }

    edit block = blocks[index]
    block.start = block.word & ~advance(block.word, last.word)
    block.initial = block.start & ~advance(block.apostrophe, last.apostrophe)
    block.capital = block.initial
    block.kept = bits.fill_forward(block.kept | (last.kept >> 63), block.compound)
    late |= late_digits(block, last)
    last = block
  })

  late
}

// The kept bytes that follow one of their compound that isn't kept.
inline fn late_digits(block: Block, last: Block) -> u64 {
  block.kept & advance(block.compound & ~block.kept, last.compound & ~last.kept)
}

// Sizes the lists for a title, with a block of `bytes` to spare, and reads it.
pub simd fn read_any(title: Str, edit bytes: List<u8>, edit blocks: List<Block>) {
  claim is_scanned(blocks, title), keeps_only_codes(blocks, title), has_no_spelling_marks(blocks)
  claim bytes.size >= (blocks.size + 1) * block_size
  claim is_copy(bytes, title)

  count = block_count(title)
  bytes.grow_to((count + 1) * block_size, 0)
  blocks.grow_to(count, Block {})
  blocks.truncate(count)
  read(title, edit bytes, edit blocks)
}
