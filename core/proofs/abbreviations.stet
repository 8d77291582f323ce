// Why the two fills mark just the words whose letters are all capital consonants.

part of abbreviations

pub spec fn differ_by_capitals(blocks: [Block], was: [Block]) -> Bool {
  blocks.size == was.size
    and every i in 0..blocks.size { blocks[i] == Block { ..was[i], capital: blocks[i].capital } }
}

spec fn is_other_lane(block: Block, lane: Int, byte: u8) -> Bool {
  has_bit(block.lower, lane)
    or has_bit(block.rare, lane)
    or byte is 'A' | 'E' | 'I' | 'O' | 'U' | 'Y'
    or (has_bit(block.upper, lane) and has_bit(block.second, lane) and byte is not 0x87 | 0x9e)
}

// Whether `other_letters` has this byte.
spec fn is_other(title: Str, at: Int) -> Bool {
  (before, byte) = (byte_at(title, at - 1), byte_at(title, at))
  model.is_small(before, byte)
    or model.is_rare(title, at)
    or byte is 'A' | 'E' | 'I' | 'O' | 'U' | 'Y'
    or (model.is_capital(before, byte) and byte >= 0x80 and byte is not 0x87 | 0x9e)
}

// A run goes from an initial up to the word's first other letter.
spec fn in_run(title: Str, at: Int) -> Bool {
  0 <= at < title.size
    and model.in_word(title, at)
    and not is_other(title, at)
    and (model.is_initial(title, at) or in_run(title, at - 1))
}

spec fn ends_word_and_run(title: Str, at: Int) -> Bool {
  in_run(title, at) and not model.in_word(title, at + 1)
}

// The byte's word is one run.
spec fn in_whole_run(title: Str, at: Int) -> Bool {
  decreases title.size - at

  0 <= at < title.size
    and model.in_word(title, at)
    and (ends_word_and_run(title, at) or in_whole_run(title, at + 1))
}

spec fn marks_ends(capital: u64, title: Str, index: Int) -> Bool {
  opaque

  every lane in 0..block_size {
    at = index * block_size + lane
    has_bit(capital, lane) == (model.is_initial(title, at) or ends_word_and_run(title, at))
  }
}

// The first `count` blocks are as `mark_ends` leaves them.
spec fn has_ends(blocks: [Block], title: Str, count: Int) -> Bool {
  count <= blocks.size and every i in 0..count { marks_ends(blocks[i].capital, title, i) }
}

// The masks that `mark_ends` works out for one block.
spec fn is_forward_fill(
  block: Block,
  title: Str,
  index: Int,
  others: u64,
  last_run: u64,
  run: u64,
) -> Bool {
  has_bit(last_run, 63) == in_run(title, index * block_size - 1)
    and run == bits.fill_forward(block.initial | (last_run >> 63), block.word & ~others)
    and every k in 0..block_size {
      has_bit(others, k) == is_other_lane(block, k, byte_at(title, index * block_size + k))
    }
}

proof fn run_at(
  blocks: [Block],
  title: Str,
  index: Int,
  others: u64,
  last_run: u64,
  run: u64,
  k: Lane64,
) {
  require is_scanned(blocks, title), 0 <= index < blocks.size
  require is_forward_fill(blocks[index], title, index, others, last_run, run)
  decreases k
  claim has_bit(run, k) == in_run(title, index * block_size + k)

  at = index * block_size + k
  scan.scanned_at(blocks, title, at)
  prove has_bit(others, k) == is_other(title, at)
  if k > 0 { run_at(blocks, title, index, others, last_run, run, k - 1) }
}

spec fn with_ends(block: Block, run: u64, next_word: u64) -> u64 {
  block.initial | (run & ~((block.word >> 1) | (next_word <<% 63)))
}

proof fn ends_in_block(
  blocks: [Block],
  title: Str,
  index: Int,
  others: u64,
  last_run: u64,
  run: u64,
  next_word: u64,
) {
  require is_scanned(blocks, title), 0 <= index < blocks.size
  require is_forward_fill(blocks[index], title, index, others, last_run, run)
  require next_word == if index + 1 < blocks.size { blocks[index + 1].word } else { 0 }

  spec capital = with_ends(blocks[index], run, next_word)

  claim marks_ends(capital, title, index)
  claim has_bit(run, 63) == in_run(title, (index + 1) * block_size - 1)

  run_at(blocks, title, index, others, last_run, run, 63)
  prove every k in 0..block_size {
    at = index * block_size + k
    has_bit(capital, k) == (model.is_initial(title, at) or ends_word_and_run(title, at))
  } by {
    run_at(blocks, title, index, others, last_run, run, k)
    if k < 63 or index + 1 < blocks.size {
      scan.scanned_at(blocks, title, index * block_size + k + 1)
    }
  }
}

proof fn ends_at(blocks: [Block], title: Str, at: Int) {
  require has_ends(blocks, title, blocks.size), 0 <= at < blocks.size * block_size
  claim capital_bit(blocks, at) == (model.is_initial(title, at) or ends_word_and_run(title, at))
}

spec fn capital_after(blocks: [Block], index: Int) -> u64 {
  if 0 <= index + 1 < blocks.size { blocks[index + 1].capital } else { 0 }
}

spec fn filled_backward(block: Block, next_capital: u64) -> Block {
  Block { ..block, capital: bits.fill_backward(block.capital | (next_capital <<% 63), block.word) }
}

spec fn is_backward_fill(blocks: [Block], was: [Block]) -> Bool {
  blocks.size == was.size and every i in 0..blocks.size {
    blocks[i] == filled_backward(was[i], capital_after(blocks, i))
  }
}

proof fn backward_lane(block: Block, was: Block, next_capital: u64, k: Lane64) {
  require block == filled_backward(was, next_capital)
  claim has_bit(block.capital, k)
    == (has_bit(was.word, k)
      and (has_bit(was.capital, k)
        or if k == 63 { has_bit(next_capital, 0) } else { has_bit(block.capital, k + 1) }))
}

proof fn backward_at(blocks: [Block], was: [Block], at: Int) {
  require is_backward_fill(blocks, was), 0 <= at < blocks.size * block_size
  claim capital_bit(blocks, at)
    == (word_bit(was, at) and (capital_bit(was, at) or capital_bit(blocks, at + 1)))

  index = at / block_size
  backward_lane(blocks[index], was[index], capital_after(blocks, index), at % block_size)
}

// An initial spreads nowhere, since it's the first byte of its word.
proof fn filled_at(blocks: [Block], was: [Block], title: Str, at: Int) {
  require is_backward_fill(blocks, was), is_scanned(was, title), has_ends(was, title, was.size)
  require 0 <= at <= blocks.size * block_size
  decreases blocks.size * block_size - at
  claim capital_bit(blocks, at) == (model.is_initial(title, at) or in_whole_run(title, at))

  if at < blocks.size * block_size {
    backward_at(blocks, was, at)
    filled_at(blocks, was, title, at + 1)
  }
}

proof fn after_filling(blocks: [Block], was: [Block], title: Str) {
  require is_backward_fill(blocks, was), is_scanned(was, title), has_ends(was, title, was.size)
  claim scan.has_usual_capitals(blocks, title, :title)

  prove every at in 0..title.size {
    capital_bit(blocks, at) == model.is_usual_capital(title, at, :title)
  } by {
    filled_at(blocks, was, title, at)
    whole_runs_are_consonants(title, at)
  }
}

proof fn already_filled(blocks: [Block], title: Str, at: Int) {
  require is_scanned(blocks, title), has_ends(blocks, title, blocks.size), at >= 0
  require every block in blocks { block.capital == block.initial }
  decreases title.size - at
  claim model.is_initial(title, at) or not in_whole_run(title, at)

  if at < title.size {
    ends_at(blocks, title, at)
    already_filled(blocks, title, at + 1)
  }
}

proof fn nothing_to_fill(blocks: [Block], title: Str) {
  require is_scanned(blocks, title), has_ends(blocks, title, blocks.size)
  require every block in blocks { block.capital == block.initial }
  claim scan.has_usual_capitals(blocks, title, :title)

  prove every at in 0..title.size {
    capital_bit(blocks, at) == model.is_usual_capital(title, at, :title)
  } by {
    already_filled(blocks, title, at)
    whole_runs_are_consonants(title, at)
  }
}

// The mask has a common letter's last byte, where the model goes by its first.
proof fn others_are_no_consonants(title: Str, start: Int, end: Int) {
  require model.is_word(title, start, end)
  claim model.has_only_consonants(title, start, end)
    == every at in start..end { not is_other(title, at) }

  prove every at in start..end {
    first = if model.is_inner(title, at) { at - 1 } else { at }
    if is_other(title, at) {
      start <= first
        and model.kind_at(title, first) is :letter
        and not model.is_consonant(title, first)
    }
  }

  prove every at in start..end {
    if model.kind_at(title, at) is :letter and not model.is_consonant(title, at) {
      is_other(title, at) or (at + 1 < end and is_other(title, at + 1))
    }
  }
}

spec fn word_start(title: Str, at: Int) -> Int {
  decreases max(at, 0)
  claim result <= at, at < 0 or result >= 0, not model.in_word(title, result - 1)
  claim every k in result..at { model.in_word(title, k) }

  if at > 0 and model.in_word(title, at - 1) { word_start(title, at - 1) } else { at }
}

spec fn word_end(title: Str, at: Int) -> Int {
  decreases title.size - at
  claim at <= result <= max(at, title.size), not model.in_word(title, result)
  claim every k in at..result { model.in_word(title, k) }

  if at < title.size and model.in_word(title, at) { word_end(title, at + 1) } else { at }
}

proof fn run_in_word(title: Str, start: Int, end: Int, at: Int) {
  require model.is_word(title, start, end), start <= at < end
  decreases at - start
  claim in_run(title, at)
    == (model.is_initial(title, start) and every k in start..=at { not is_other(title, k) })

  if start < at { run_in_word(title, start, end, at - 1) }
}

proof fn whole_run_in_word(title: Str, start: Int, end: Int, at: Int) {
  require model.is_word(title, start, end), start <= at < end
  decreases end - at
  claim in_whole_run(title, at) == model.is_consonant_word(title, start, end)

  if at + 1 < end {
    whole_run_in_word(title, start, end, at + 1)
  } else {
    run_in_word(title, start, end, at)
    others_are_no_consonants(title, start, end)
  }
}

proof fn whole_runs_are_consonants(title: Str, at: Int) {
  require 0 <= at < title.size
  claim in_whole_run(title, at) == model.in_consonant_word(title, at)

  if model.in_word(title, at) {
    (start, end) = (word_start(title, at), word_end(title, at))
    whole_run_in_word(title, start, end, at)
  }
}
