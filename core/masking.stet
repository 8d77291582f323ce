// The masks by which the stages describe a title, and the ways in which they read and alter them.

part proofs/masking

import masks { Lane64 }
import ./bits { bit, block_of, block_size, has, lane_of }
import ./letters { Case, Wanted }
import ./model

// 64 bytes of a title. The scan fills it in, and later stages alter only `kept`, `foreign`,
// `plain_i`, `capital` and `changed`.
pub data Block {
  word: u64 = 0,          // Every byte of a word.
  start: u64 = 0,         // The first byte of a word.
  initial: u64 = 0,       // The first byte of a word, unless it's a suffix.
  apostrophe: u64 = 0,    // The last byte of an apostrophe that follows a stem, or of its marks.
  compound: u64 = 0,      // Every byte of a word, a joiner or an apostrophe.
  kept: u64 = 0,          // The bytes that mustn't be altered.
  foreign: u64 = 0,       // The bytes that follow the foreign convention.
  plain_i: u64 = 0,       // The bytes of a foreign house spelling, whose İ and ı become i or I.
  capital: u64 = 0,       // A capital in title text, by its first byte at least. See `wanted_at`.
  upper: u64 = 0,         // The last byte of a common capital.
  lower: u64 = 0,         // The last byte of a common small letter.
  any_i: u64 = 0,         // The last byte of an i, I, ı or İ.
  second: u64 = 0,        // The second byte of a common letter that has two.
  unclassified: u64 = 0,  // The second byte of a character that has to be looked up.
  rare: u64 = 0,          // The first byte of a letter that has to be converted singly.
  changed: u64 = 0,       // The last byte of a common letter that's in the wrong case.
}

// Names one of a block's masks. The functions that take one are inlined, so choosing it is free.
pub type Mask = word | compound | kept | foreign | plain_i | capital

inline fn Block.lanes(self, mask: Mask) -> u64 {
  claim result == lanes_of(self, mask)

  match mask {
    :word => @word
    :compound => @compound
    :kept => @kept
    :foreign => @foreign
    :plain_i => @plain_i
    :capital => @capital
  }
}

inline fn Block.set_lanes(edit self, mask: Mask, lanes: u64) {
  claim self == with_lanes(old self, mask, lanes), lanes_of(self, mask) == lanes

  match mask {
    :word => @word = lanes
    :compound => @compound = lanes
    :kept => @kept = lanes
    :foreign => @foreign = lanes
    :plain_i => @plain_i = lanes
    :capital => @capital = lanes
  }
}

// The *spelling marks* are `capital` and `plain_i`. Until abbreviations or house spellings are
// marked, only the initials are capitals and no i is plain.
pub spec fn has_no_spelling_marks(blocks: [Block]) -> Bool {
  every index in 0..blocks.size {
    blocks[index].plain_i == 0 and blocks[index].capital == blocks[index].initial
  }
}

pub spec fn has_usual_capitals(blocks: [Block], title: Str, case: Case) -> Bool {
  every at in 0..title.size {
    capital_bit(blocks, at) == model.is_usual_capital(title, at, case)
  }
}

pub spec fn differ_by_spelling_marks(blocks: [Block], was: [Block]) -> Bool {
  blocks.size == was.size and every i in 0..blocks.size {
    blocks[i] == Block { ..was[i], plain_i: blocks[i].plain_i, capital: blocks[i].capital }
  }
}

pub spec fn has_same_spelling_marks(blocks: [Block], was: [Block]) -> Bool {
  blocks.size == was.size and every i in 0..blocks.size {
    blocks[i].plain_i == was[i].plain_i and blocks[i].capital == was[i].capital
  }
}

pub spec fn marks_whole_characters(blocks: [Block], title: Str) -> Bool {
  every at in 1..title.size {
    if model.is_inner(title, at) { plain_i_bit(blocks, at - 1) == plain_i_bit(blocks, at) }
  }
}

pub spec fn keeps_whole_words(blocks: [Block], title: Str) -> Bool {
  every at in 1..title.size {
    if model.in_word(title, at - 1) and model.in_word(title, at) {
      kept_bit(blocks, at - 1) == kept_bit(blocks, at)
    }
  }
}

pub inline fn is_in_word(blocks: [Block], at: Size) -> Bool {
  require at < blocks.size * block_size
  claim result == word_bit(blocks, at)

  has(blocks[block_of(at)].word, lane_of(at))
}

// Sets or clears one mask's bits for the bytes from `start` to `end`.
pub inline fn set_span(edit blocks: [Block], mask: Mask, start: Size, end: Size, to: Bool) {
  require start <= end < blocks.size * block_size
  claim differ_by(mask, blocks, old blocks)
  claim every at in 0..blocks.size * block_size {
    mask_bit(blocks, mask, at)
      == if start <= at < end { to } else { mask_bit(old blocks, mask, at) }
  }

  bits.each_block(start, end, (index, span) => {
    invariant every at in 0..blocks.size * block_size {
      if mask_bit(blocks, mask, at) != mask_bit(old blocks, mask, at) {
        start <= at < end and mask_bit(blocks, mask, at) == to
      }
    }

    invariant every at in start..min(end, index * block_size) { mask_bit(blocks, mask, at) == to }

    lanes = blocks[index].lanes(mask)
    blocks[index].set_lanes(mask, if to { lanes | span } else { lanes & ~span })
  })
}

// Spreads each bit of `mask` back to the start of its run of bits in `runs`.
pub inline fn fill_backward(edit blocks: [Block], mask: Mask, runs: Mask) {
  claim is_backward_fill(blocks, old blocks, mask, runs)

  var next: u64 = 0
  bits.each_index(blocks.size, from_last => {
    invariant next == lanes_after(blocks, mask, blocks.size - 1 - from_last)
    invariant every i in 0..blocks.size - from_last { blocks[i] == (old blocks)[i] }
    invariant every i in blocks.size - from_last..blocks.size {
      blocks[i] == filled_backward((old blocks)[i], mask, runs, lanes_after(blocks, mask, i))
    }

    edit block = blocks[blocks.size - 1 - from_last]
    next = bits.fill_backward(block.lanes(mask) | (next <<% 63), block.lanes(runs))
    block.set_lanes(mask, next)
  })
}

// Marks a capital that a house spelling lists. Beyond ASCII, an uppercase one is marked at its
// second byte too, which `wanted_at` reads as `:listed_upper`. That gives Ǆ and not ǅ, and lets ß
// and a micro sign become capitals. A mask of its own would make every title's blocks larger and
// slower.
pub inline fn mark_listed_capital(title: Str, edit blocks: [Block], at: Size, case: Case) {
  require at < title.size < blocks.size * block_size

  spec last = at + Int(case is :upper and title[at] >= 0xc0)

  claim every i in 0..blocks.size {
    blocks[i] == Block { ..(old blocks)[i], capital: blocks[i].capital }
  }

  claim every other in 0..blocks.size * block_size {
    capital_bit(blocks, other) == (capital_bit(old blocks, other) or at <= other <= last)
  }

  second = at + Int(case is :upper and title[at] >= 0xc0)
  blocks[block_of(at)].capital |= bit(lane_of(at))
  blocks[block_of(second)].capital |= bit(lane_of(second))
}

// Returns what's asked of the rare letter at `at`, in a text of this case. An abbreviation has
// every byte marked, but none of its rare letters is beyond ASCII, so none is taken for a listed
// one.
pub inline fn wanted_at(title: Str, blocks: [Block], at: Size, case: Case) -> Wanted {
  require at < title.size < blocks.size * block_size

  match case {
    :upper => :upper
    :lower => :lower
    :title if not has(blocks[block_of(at)].capital, lane_of(at)) => :lower
    :title if title[at] >= 0xc0 and has(blocks[block_of(at + 1)].capital, lane_of(at + 1)) =>
      :listed_upper
    :title => :title
  }
}
