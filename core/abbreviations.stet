// Finds the abbreviations in a title, and marks them as capitals for title text.
//
// It doesn't count letters or look for digits. A word of one letter has its capital anyway, and one
// with a digit is kept.

import masks
import ./bits { block_size }
import ./scan { Block }

// Adds every byte of each abbreviation to `capital`. `bytes` is the scan's copy of the title.
// It isn't inlined, since that slows uppercase and lowercase.
pub simd fn mark(bytes: [u8], edit blocks: [Block]) {
  require bytes.size >= blocks.size * block_size

  // Filling backward takes longer, and most titles have nothing to fill.
  if mark_ends(bytes, edit blocks) != 0 { fill_words_backward(edit blocks) }
}

// Follows the consonants from each initial, and marks the word's last byte if they reach it.
// Returns 0 if that adds no capital.
inline fn mark_ends(bytes: [u8], edit blocks: [Block]) -> u64 {
  require bytes.size >= blocks.size * block_size

  var last_run: u64 = 0, added: u64 = 0
  bits.each_index(blocks.size, index => {
    next_word = if index + 1 < blocks.size { blocks[index + 1].word } else { 0 }
    edit block = blocks[index]
    others = other_letters(block, bytes[index * block_size..][..block_size])
    run = bits.fill_forward(block.initial | (last_run >> 63), block.word & ~others)
    ends = run & ~((block.word >> 1) | (next_word <<% 63))
    block.capital |= ends
    added |= ends & ~block.initial
    last_run = run
  })

  added
}

// One byte of each letter that isn't a capital consonant.
inline fn other_letters(block: Block, source: [u8]) -> u64 {
  require source.size == block_size

  vowels = masks.bitmask_x64(k => source[k] is 'A' | 'E' | 'I' | 'O' | 'U' | 'Y')
  turkish = masks.bitmask_x64(k => source[k] is 0x87 | 0x9e)  // Ç, Ğ and Ş end so.
  block.lower | block.rare | vowels | (block.upper & block.second & ~turkish)
}

// Widens `capital` to the start of each word.
inline fn fill_words_backward(edit blocks: [Block]) {
  var next_capital: u64 = 0
  bits.each_index(blocks.size, from_last => {
    edit block = blocks[blocks.size - 1 - from_last]
    block.capital = bits.fill_backward(block.capital | (next_capital <<% 63), block.word)
    next_capital = block.capital
  })
}
