// The masks, a byte at a time.

part of masking

pub spec fn word_bit(blocks: [Block], at: Int) -> Bool {
  0 <= at < blocks.size * block_size and has_bit(blocks[at / block_size].word, at % block_size)
}

pub spec fn start_bit(blocks: [Block], at: Int) -> Bool {
  0 <= at < blocks.size * block_size and has_bit(blocks[at / block_size].start, at % block_size)
}

pub spec fn initial_bit(blocks: [Block], at: Int) -> Bool {
  0 <= at < blocks.size * block_size and has_bit(blocks[at / block_size].initial, at % block_size)
}

pub spec fn apostrophe_bit(blocks: [Block], at: Int) -> Bool {
  0 <= at < blocks.size * block_size
    and has_bit(blocks[at / block_size].apostrophe, at % block_size)
}

pub spec fn compound_bit(blocks: [Block], at: Int) -> Bool {
  0 <= at < blocks.size * block_size and has_bit(blocks[at / block_size].compound, at % block_size)
}

pub spec fn kept_bit(blocks: [Block], at: Int) -> Bool {
  0 <= at < blocks.size * block_size and has_bit(blocks[at / block_size].kept, at % block_size)
}

pub spec fn foreign_bit(blocks: [Block], at: Int) -> Bool {
  0 <= at < blocks.size * block_size and has_bit(blocks[at / block_size].foreign, at % block_size)
}

pub spec fn plain_i_bit(blocks: [Block], at: Int) -> Bool {
  0 <= at < blocks.size * block_size and has_bit(blocks[at / block_size].plain_i, at % block_size)
}

pub spec fn capital_bit(blocks: [Block], at: Int) -> Bool {
  0 <= at < blocks.size * block_size and has_bit(blocks[at / block_size].capital, at % block_size)
}

pub spec fn changed_bit(blocks: [Block], at: Int) -> Bool {
  0 <= at < blocks.size * block_size and has_bit(blocks[at / block_size].changed, at % block_size)
}

pub spec fn rare_bit(blocks: [Block], at: Int) -> Bool {
  0 <= at < blocks.size * block_size and has_bit(blocks[at / block_size].rare, at % block_size)
}

pub spec fn unclassified_bit(blocks: [Block], at: Int) -> Bool {
  0 <= at < blocks.size * block_size
    and has_bit(blocks[at / block_size].unclassified, at % block_size)
}

pub proof fn same_spelling_bits(blocks: [Block], was: [Block]) {
  require has_same_spelling_marks(blocks, was)
  claim every at in -1..blocks.size * block_size {
    plain_i_bit(blocks, at) == plain_i_bit(was, at)
      and capital_bit(blocks, at) == capital_bit(was, at)
  }
}

pub spec fn block_before(blocks: [Block], index: Int) -> Block {
  if 0 < index <= blocks.size { blocks[index - 1] } else { Block {} }
}

spec fn lanes_of(block: Block, mask: Mask) -> u64 {
  match mask {
    :word => block.word
    :compound => block.compound
    :kept => block.kept
    :foreign => block.foreign
    :plain_i => block.plain_i
    :capital => block.capital
  }
}

spec fn with_lanes(block: Block, mask: Mask, lanes: u64) -> Block {
  match mask {
    :word => Block { ..block, word: lanes }
    :compound => Block { ..block, compound: lanes }
    :kept => Block { ..block, kept: lanes }
    :foreign => Block { ..block, foreign: lanes }
    :plain_i => Block { ..block, plain_i: lanes }
    :capital => Block { ..block, capital: lanes }
  }
}

pub spec fn mask_bit(blocks: [Block], mask: Mask, at: Int) -> Bool {
  0 <= at < blocks.size * block_size
    and has_bit(lanes_of(blocks[at / block_size], mask), at % block_size)
}

// The blocks differ at most in this mask.
pub spec fn differ_by(mask: Mask, blocks: [Block], was: [Block]) -> Bool {
  blocks.size == was.size and every i in 0..blocks.size {
    blocks[i] == with_lanes(was[i], mask, lanes_of(blocks[i], mask))
  }
}

spec fn lanes_after(blocks: [Block], mask: Mask, index: Int) -> u64 {
  if 0 <= index + 1 < blocks.size { lanes_of(blocks[index + 1], mask) } else { 0 }
}

spec fn filled_backward(block: Block, mask: Mask, runs: Mask, next: u64) -> Block {
  seeds = lanes_of(block, mask) | (next <<% 63)
  with_lanes(block, mask, bits.fill_backward(seeds, lanes_of(block, runs)))
}

pub spec fn is_backward_fill(blocks: [Block], was: [Block], mask: Mask, runs: Mask) -> Bool {
  blocks.size == was.size and every i in 0..blocks.size {
    blocks[i] == filled_backward(was[i], mask, runs, lanes_after(blocks, mask, i))
  }
}

proof fn backward_lane(block: Block, was: Block, mask: Mask, runs: Mask, next: u64, k: Lane64) {
  require block == filled_backward(was, mask, runs, next)

  spec filled = lanes_of(block, mask)

  claim has_bit(filled, k)
    == (has_bit(lanes_of(was, runs), k)
      and (has_bit(lanes_of(was, mask), k)
        or if k == 63 { has_bit(next, 0) } else { has_bit(filled, k + 1) }))
}

// The backward fill passes from each byte to the one before, across a block's edge too.
pub proof fn backward_at(blocks: [Block], was: [Block], mask: Mask, runs: Mask, at: Int) {
  require is_backward_fill(blocks, was, mask, runs), 0 <= at < blocks.size * block_size
  claim mask_bit(blocks, mask, at)
    == (mask_bit(was, runs, at) and (mask_bit(was, mask, at) or mask_bit(blocks, mask, at + 1)))

  index = at / block_size
  next = lanes_after(blocks, mask, index)
  backward_lane(blocks[index], was[index], mask, runs, next, at % block_size)
}
