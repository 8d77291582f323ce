// Reads a text's words in the form in which house spellings are compared. They're case-folded and
// have no decorations, and an i is one byte however it was typed.

part proofs/keys

import masks { Lane64 }
import unicode
import ./bits { Row, advance, block_size, has }
import ./letters
import ./masking { Block }
import ./model { byte_at, key, key_offset, key_part }
import ./scan { is_scanned }
import ./spaced { padding }
import ./title_words

// Two rows of spaced words, with one zero after each word. They differ only for a dotless i, which
// is I in `turkish` and i in `foreign`.
pub type Keys {
  pub readonly turkish: List<u8> = [],
  pub readonly foreign: List<u8> = [],

  // The offset in the text that each byte came from. For a zero, that's its word's end.
  pub readonly sources: List<Size> = [],
}

pub fn Keys.new() -> Keys { Keys {} }

// These are the text's keys.
pub spec fn Keys.are_of(self, text: Str) -> Bool {
  opaque

  is_key(@turkish[..min(@sources.size, @turkish.size)], @sources, text, text.size + 1)
    and text.size <= Size.max_items()
    and @turkish.size == @sources.size + padding
    and @foreign == model.dotted(@turkish)
}

// Replaces the keys with those of another text. `bytes` is the scan's copy of it.
pub simd fn Keys.read(edit self, text: Str, bytes: [u8], blocks: [Block]) {
  require bytes.size > blocks.size * block_size
  proved require is_scanned(blocks, text), scan.is_copy(bytes, text)
  claim @are_of(text)

  // As locals, the lists keep their sizes in registers.
  var row = @turkish.take(), sources = @sources.take()
  row.clear()
  row.reserve(text.size + 1 + padding)
  sources.clear()
  sources.reserve(text.size + 1)
  for index in 0..blocks.size {
    // The row is the key of the blocks before this one.
    invariant is_key(row, sources, text, index * block_size)

    read_block(text, bytes, blocks, index, edit row, edit sources)
  }

  proof adds_nothing(text, text.size + 1, blocks.size * block_size)
  row.grow_by(padding, 0)
  @foreign.clear()
  @foreign.extend(row)
  for edit byte in @foreign {
    byte = if byte == 'I' { 'i' } else { byte }
  }

  (@turkish, @sources) = (row, sources)
}

// The same, for a text that hasn't been scanned. `bytes` and `blocks` are scratch.
pub fn Keys.scan(edit self, text: Str, edit bytes: List<u8>, edit blocks: List<Block>) {
  claim @are_of(text)

  scan.read_any(text, edit bytes, edit blocks)
  @read(text, bytes, blocks)
}

inline fn read_block(
  text: Str,
  bytes: [u8],
  blocks: [Block],
  index: Size,
  edit row: List<u8>,
  edit sources: List<Size>,
) {
  require index < blocks.size, bytes.size > blocks.size * block_size
  proved require is_scanned(blocks, text), scan.is_copy(bytes, text)
  proved require is_key(row, sources, text, index * block_size)
  claim is_key(row, sources, text, (index + 1) * block_size)

  lanes = sort_lanes(proof_only(text), bytes, blocks, index)
  spec var done = index * block_size
  for lane in bits.lanes(lanes.keyed) {
    invariant is_key(row, sources, text, done),
      index * block_size <= done <= index * block_size + _rest.lane()
    invariant every at in done..index * block_size + _rest.lane() { key_part(text, at).size == 0 }

    at = index * block_size + lane
    proof adds_nothing(text, done, at)
    spec (was_row, was_sources) = (row, sources)
    prove lanes.describes(lane, text, at)
    if has(lanes.looked_up, lane) {
      push_key(text, at, edit row, edit sources)
    } else {
      row.push(lanes.common[lane])
      sources.push(at)
    }

    proof adds_a_part(row, sources, was_row, was_sources, text, at)
    spec done = at + 1
  }

  proof adds_nothing(text, done, (index + 1) * block_size)
}

// What each byte of a block adds to the key. That's nothing unless it's `keyed`, and otherwise its
// byte in `common`, unless it has to be `looked_up`.
type KeyLanes { keyed: u64, looked_up: u64, common: Row }

inline fn sort_lanes(text: ProofOnly<Str>, bytes: [u8], blocks: [Block], index: Size) -> KeyLanes {
  require index < blocks.size, bytes.size > blocks.size * block_size
  proved require is_scanned(blocks, text), scan.is_copy(bytes, text)
  claim every at in index * block_size..(index + 1) * block_size {
    result.describes(at - index * block_size, text, at)
  }

  block = blocks[index]
  source = bytes[index * block_size..][..block_size + 1]
  beyond_ascii = masks.bitmask_x64(k => source[k] >= 0x80)
  lanes = KeyLanes {
    keyed: keyed(block, if index > 0 { blocks[index - 1].word } else { 0 }),
    looked_up: looked_up(
      block,
      beyond_ascii,
      if index + 1 < blocks.size { blocks[index + 1].second } else { 0 },
    ),
    common: common_keys(block, source),
  }

  prove every at in index * block_size..(index + 1) * block_size {
    lanes.describes(at - index * block_size, text, at)
  } by {
    sorted_lane(lanes, text, bytes, blocks, index, beyond_ascii, at - index * block_size)
  }

  lanes
}

// The bytes of a word but the second of an İ or ı, and the byte after it.
inline fn keyed(block: Block, last_word: u64) -> u64 {
  (block.word | advance(block.word, last_word)) & ~(block.any_i & block.second)
}

// The bytes of a word's uncommon characters, and each i that has a mark.
inline fn looked_up(block: Block, beyond_ascii: u64, next_second: u64) -> u64 {
  common = block.second | (block.second >> 1) | (next_second <<% 63)
  block.rare | (block.word & beyond_ascii & ~common)
}

// `source` has a block's bytes, and the one after them.
inline fn common_keys(block: Block, source: [u8]) -> Row {
  require source.size == block_size + 1
  claim every k in 0..block_size {
    (spelled, folded) = title_words.spaced_bytes(block, k, source[k])
    result[k] == common_key(spelled, folded, source[k + 1])
  }

  (spelled, folded) = title_words.spaced_rows(block, source[..block_size])
  var row: Row = [0; block_size]
  for k in 0..block_size { row[k] = common_key(spelled[k], folded[k], source[k + 1]) }
  row
}

inline fn common_key(spelled: u8, folded: u8, next: u8) -> u8 {
  is_dotted = (spelled == 0xc4) & (next == 0xb0)                        // İ
  is_dotless = ((spelled == 0xc4) & (next == 0xb1)) | (spelled == 'I')  // ı or I
  if is_dotless { 'I' } else if is_dotted { 'i' } else { folded }
}

fn push_key(text: Str, at: Size, edit row: List<u8>, edit sources: List<Size>) {
  spec part = model.looked_up_key(text, at)

  require at < text.size
  proved require sources.size == row.size
  claim gains(row, sources, old row, old sources, part, at)
  claim text[at] <= 1 or not (part.has(0) or part.has(1))

  if not text.is_boundary(at) { return }
  if text[at] is 'i' | 'I' {
    row.push(if letters.is_dotted(text, at) { 'i' } else { 'I' })
  } else if not letters.is_ignored(text, at) {
    char = text[at..at + letters.char_at(text, at).1]
    row.extend(unicode.fold_simple(char))
  }

  sources.grow_to(row.size, at)
}
