// Reads a text's words in the form in which house spellings are compared. They're case-folded and
// have no decorations, and an i is one byte however it was typed.

import ./letters
import ./scan { Block, is_in_word, is_scanned }
import ./spaced { padding }

// Two rows of spaced words, with one zero after each word. They differ only for a dotless i, which
// is I in `turkish` and i in `foreign`.
pub type Keys {
  pub readonly turkish: List<u8> = [],
  pub readonly foreign: List<u8> = [],

  // The offset in the text that each byte came from. For a zero, that's its word's end.
  pub readonly sources: List<Size> = [],
}

pub fn Keys.new() -> Keys { Keys {} }

// Replaces the keys with those of another text.
pub fn Keys.read(edit self, text: Str, blocks: [Block]) {
  proved require is_scanned(blocks, text)

  @turkish.clear()
  @sources.clear()
  for at in 0..=text.size {
    if not is_in_word(blocks, at) {
      if at > 0 and is_in_word(blocks, at - 1) { @turkish.push(0) }
    } else if text.is_boundary(at) and letters.key_char(text, at) is some(char) {
      @turkish.extend("{char}")
    }

    @sources.grow_to(@turkish.size, at)
  }

  @turkish.grow_by(padding, 0)
  @foreign.clear()
  @foreign.extend(@turkish)
  for edit byte in @foreign {
    byte = if byte == 'I' { 'i' } else { byte }
  }
}
