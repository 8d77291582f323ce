// Finds the abbreviations in a title, and marks them as capitals for title text. An abbreviation's
// letters are all consonants, or all Roman numerals.
//
// It doesn't count letters or look for digits. A word of one letter has its capital anyway, and one
// with a digit is kept.

part proofs/abbreviations

import masks { Lane64 }
import ./bits { bit, block_size }
import ./letters
import ./masking { Block, capital_bit }
import ./model { Alphabet, byte_at }
import ./scan { is_scanned }

// Adds every byte of each abbreviation to `capital`. `bytes` is the scan's copy of the title.
// It isn't inlined, since that slows uppercase and lowercase.
pub simd fn mark(title: Str, bytes: [u8], edit blocks: [Block]) {
  require bytes.size >= blocks.size * block_size
  proved require is_scanned(blocks, title),
    masking.has_no_spelling_marks(blocks),
    scan.is_copy(bytes, title)
  claim masking.differ_by(:capital, blocks, old blocks),
    masking.has_usual_capitals(blocks, title, :title)

  added = mark_ends(title, bytes, edit blocks)

  // Filling backward takes longer, and most titles have nothing to fill.
  spec ended = blocks
  if added != 0 {
    masking.fill_backward(edit blocks, :capital, runs: :word)
    proof after_filling(blocks, ended, title)
  } else {
    proof nothing_to_fill(blocks, title)
  }
}

// Follows the consonants and the numerals from each initial, and marks the word's last byte if
// either reach it. Returns 0 if that adds no capital.
inline fn mark_ends(title: Str, bytes: [u8], edit blocks: [Block]) -> u64 {
  require bytes.size >= blocks.size * block_size
  proved require is_scanned(blocks, title),
    masking.has_no_spelling_marks(blocks),
    scan.is_copy(bytes, title)
  claim masking.differ_by(:capital, blocks, old blocks), has_ends(blocks, title, blocks.size)
  claim result != 0 or every block in blocks { block.capital == block.initial }

  var consonants: u64 = 0, numerals: u64 = 0, added: u64 = 0
  bits.each_index(blocks.size, index => {
    // Each alphabet's run carries over from the last byte of the block before.
    invariant has_bit(consonants, 63) == in_run(title, index * block_size - 1, :consonants),
      has_bit(numerals, 63) == in_run(title, index * block_size - 1, :numerals)

    next_word = if index + 1 < blocks.size { blocks[index + 1].word } else { 0 }
    edit block = blocks[index]
    source = bytes[index * block_size..][..block_size]
    proof scanned_block(title, index, block, source)
    (no_consonants, no_numerals) =
      (non_consonants(block, source), non_numerals(title, index, block, source))
    proof runs_in_block(old blocks, title, index, no_consonants, consonants, :consonants)
    proof runs_in_block(old blocks, title, index, no_numerals, numerals, :numerals)
    (consonants, numerals) =
      (runs(block, no_consonants, consonants), runs(block, no_numerals, numerals))
    ends = (consonants | numerals) & ~((block.word >> 1) | (next_word <<% 63))
    proof ends_in_block(old blocks, title, index, consonants, numerals, next_word)
    block.capital |= ends
    prove (added | (block.capital ^ block.initial)) != 0
      or (added == 0 and block.capital == block.initial)
    added |= block.capital ^ block.initial
  })

  added
}

// The bytes from each initial up to the first of `others`. `last_runs` is the block before's.
inline fn runs(block: Block, others: u64, last_runs: u64) -> u64 {
  bits.fill_forward(block.initial | (last_runs >> 63), block.word & ~others)
}

// One byte of each letter that isn't a capital consonant.
inline fn non_consonants(block: Block, source: [u8]) -> u64 {
  require source.size == block_size
  claim every k in 0..block_size { has_bit(result, k) == is_non_consonant(block, k, source[k]) }

  vowels = masks.bitmask_x64(k => source[k] is 'A' | 'E' | 'I' | 'O' | 'U' | 'Y')
  turkish = masks.bitmask_x64(k => source[k] is 0x87 | 0x9e)  // Ç, Ğ and Ş end so.
  block.lower | block.rare | vowels | (block.upper & block.second & ~turkish)
}

// One byte of each letter but a V, an X and an I that has no mark or only decorations.
inline fn non_numerals(title: Str, index: Size, block: Block, source: [u8]) -> u64 {
  require source.size == block_size
  proved require is_block_of(title, index, block, source)
  claim marks_others(result, title, index, :numerals)

  numerals = masks.bitmask_x64(k => source[k] is 'I' | 'V' | 'X')
  var others = (block.lower | block.upper | block.rare) & ~numerals
  spec plain = others
  marked = block.rare & numerals
  prove every k in 0..block_size {
    at = index * block_size + k
    is_other(title, at, :numerals)
        == (has_bit(plain, k) or (has_bit(marked, k) and not model.is_only_decorated(title, at)))
      and (not has_bit(marked, k) or (0 <= at < title.size and title.is_boundary(at + 1)))
  }

  for lane in bits.lanes(marked) {
    invariant every k in 0..block_size {
      has_bit(others, k)
        == if k < _rest.lane() {
          is_other(title, index * block_size + k, :numerals)
        } else {
          has_bit(plain, k)
        }
    }

    if not letters.is_only_decorated(title, index * block_size + lane) { others |= bit(lane) }
  }

  others
}
