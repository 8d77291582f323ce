// Finds the abbreviations in a title, and marks them as capitals for title text.
//
// It doesn't count letters or look for digits. A word of one letter has its capital anyway, and one
// with a digit is kept.

part proofs/abbreviations

import masks { Lane64 }
import ./bits { block_size }
import ./model { byte_at }
import ./scan { Block, capital_bit, is_scanned, word_bit }

// Adds every byte of each abbreviation to `capital`. `bytes` is the scan's copy of the title.
// It isn't inlined, since that slows uppercase and lowercase.
pub simd fn mark(title: ProofOnly<Str>, bytes: [u8], edit blocks: [Block]) {
  require bytes.size >= blocks.size * block_size
  proved require is_scanned(blocks, title),
    scan.has_no_house_marks(blocks),
    scan.is_copy(bytes, title)
  claim differ_by_capitals(blocks, old blocks), scan.has_usual_capitals(blocks, title, :title)

  added = mark_ends(title, bytes, edit blocks)

  // Filling backward takes longer, and most titles have nothing to fill.
  spec ended = blocks
  if added != 0 {
    fill_words_backward(edit blocks)
    proof after_filling(blocks, ended, title)
  } else {
    proof nothing_to_fill(blocks, title)
  }
}

// Follows the consonants from each initial, and marks the word's last byte if they reach it.
// Returns 0 if that adds no capital.
inline fn mark_ends(title: ProofOnly<Str>, bytes: [u8], edit blocks: [Block]) -> u64 {
  require bytes.size >= blocks.size * block_size
  proved require is_scanned(blocks, title),
    scan.has_no_house_marks(blocks),
    scan.is_copy(bytes, title)
  claim differ_by_capitals(blocks, old blocks), has_ends(blocks, title, blocks.size)
  claim result != 0 or every block in blocks { block.capital == block.initial }

  var last_run: u64 = 0, added: u64 = 0
  bits.each_index(blocks.size, index => {
    invariant differ_by_capitals(blocks, old blocks), has_ends(blocks, title, index)
    invariant has_bit(last_run, 63) == in_run(title, index * block_size - 1)

    next_word = if index + 1 < blocks.size { blocks[index + 1].word } else { 0 }
    edit block = blocks[index]
    others = other_letters(block, bytes[index * block_size..][..block_size])
    run = bits.fill_forward(block.initial | (last_run >> 63), block.word & ~others)
    ends = run & ~((block.word >> 1) | (next_word <<% 63))
    proof ends_in_block(old blocks, title, index, others, last_run, run, next_word)
    block.capital |= ends
    prove (added | (block.capital ^ block.initial)) != 0
      or (added == 0 and block.capital == block.initial)
    added |= block.capital ^ block.initial
    last_run = run
  })

  added
}

// One byte of each letter that isn't a capital consonant.
inline fn other_letters(block: Block, source: [u8]) -> u64 {
  require source.size == block_size
  claim every k in 0..block_size { has_bit(result, k) == is_other_lane(block, k, source[k]) }

  vowels = masks.bitmask_x64(k => source[k] is 'A' | 'E' | 'I' | 'O' | 'U' | 'Y')
  turkish = masks.bitmask_x64(k => source[k] is 0x87 | 0x9e)  // Ç, Ğ and Ş end so.
  block.lower | block.rare | vowels | (block.upper & block.second & ~turkish)
}

// Widens `capital` to the start of each word.
inline fn fill_words_backward(edit blocks: [Block]) {
  claim is_backward_fill(blocks, old blocks)

  var next_capital: u64 = 0
  bits.each_index(blocks.size, from_last => {
    invariant next_capital == capital_after(blocks, blocks.size - 1 - from_last)
    invariant every i in 0..blocks.size - from_last { blocks[i] == (old blocks)[i] }
    invariant every i in blocks.size - from_last..blocks.size {
      blocks[i] == filled_backward((old blocks)[i], capital_after(blocks, i))
    }

    edit block = blocks[blocks.size - 1 - from_last]
    block.capital = bits.fill_backward(block.capital | (next_capital <<% 63), block.word)
    next_capital = block.capital
  })
}
