// Reads a text's words in the form in which house spellings are compared. They're case-folded and
// have no decorations, and an i is one byte however it was typed.

import masks
import ./bits { Row, advance, block_size, has }
import ./letters
import ./scan { Block, is_scanned }
import ./spaced { padding }

// Two rows of spaced words, with one zero after each word. They differ only for a dotless i, which
// is I in `turkish` and i in `foreign`.
pub type Keys {
  pub readonly turkish: List<u8> = [],
  pub readonly foreign: List<u8> = [],

  // The offset in the text that each byte came from. For a zero, that's its word's end.
  pub readonly sources: List<Size> = [],
}

pub fn Keys.new() -> Keys { Keys {} }

// Replaces the keys with those of another text. `bytes` is the scan's copy of it.
pub simd fn Keys.read(edit self, text: Str, bytes: [u8], blocks: [Block]) {
  proved require is_scanned(blocks, text), scan.is_copy(bytes, text)
  require bytes.size > blocks.size * block_size

  var turkish = @turkish.take(), sources = @sources.take()
  turkish.clear()
  sources.clear()
  turkish.reserve(text.size + 1 + padding)
  sources.reserve(text.size + 1)
  for index in 0..blocks.size {
    block = blocks[index]
    last_word = if index > 0 { blocks[index - 1].word } else { 0 }
    next_second = if index + 1 < blocks.size { blocks[index + 1].second } else { 0 }
    row = common_keys(block, bytes[index * block_size..][..block_size + 1])
    wide = masks.bitmask_x64(k => bytes[index * block_size..][..block_size][k] >= 0x80)
    singly = block.rare
      | (block.word & wide & ~(block.second | (block.second >> 1) | (next_second <<% 63)))
    for lane in bits.lanes(
      (block.word | advance(block.word, last_word)) & ~(block.any_i & block.second)
    ) {
      at = index * block_size + lane
      if has(singly, lane) {
        push_key(text, at, edit turkish, edit sources)
      } else {
        turkish.push(row[lane])
        sources.push(at)
      }
    }
  }

  turkish.grow_by(padding, 0)
  @foreign.clear()
  @foreign.extend(turkish)
  for edit byte in @foreign {
    byte = if byte == 'I' { 'i' } else { byte }
  }

  (@turkish, @sources) = (turkish, sources)
}

fn push_key(text: Str, at: Size, edit row: List<u8>, edit sources: List<Size>) {
  if text.is_boundary(at) and letters.key_char(text, at) is some(char) {
    for index in 0..char.utf8_size() {
      row.push(letters.utf8_byte(char, index))
      sources.push(at)
    }
  }
}

inline fn common_keys(block: Block, source: [u8]) -> Row {
  require source.size == block_size + 1

  (spelled, folded) = scan.spaced_rows(block, source[..block_size])
  var row: Row = [0; block_size]
  for k in 0..block_size {
    is_dotted = (spelled[k] == 0xc4) & (source[k + 1] == 0xb0)
    is_dotless = ((spelled[k] == 0xc4) & (source[k + 1] == 0xb1)) | (spelled[k] == 'I')
    row[k] = if is_dotless { 'I' } else if is_dotted { 'i' } else { folded[k] }
  }

  row
}
