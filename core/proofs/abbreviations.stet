// Why the two fills mark just the words whose letters are all of one alphabet.

part of abbreviations

spec fn is_non_consonant(block: Block, lane: Int, byte: u8) -> Bool {
  has_bit(block.lower, lane)
    or has_bit(block.rare, lane)
    or byte is 'A' | 'E' | 'I' | 'O' | 'U' | 'Y'
    or (has_bit(block.upper, lane) and has_bit(block.second, lane) and byte is not 0x87 | 0x9e)
}

// Whether `non_consonants` or `non_numerals` has this byte.
spec fn is_other(title: Str, at: Int, alphabet: Alphabet) -> Bool {
  (before, byte) = (byte_at(title, at - 1), byte_at(title, at))
  if alphabet is :numerals {
    return (model.is_small(before, byte)
        or model.is_capital(before, byte)
        or model.is_rare(title, at))
      and not model.is_numeral(title, at)
  }

  model.is_small(before, byte)
    or model.is_rare(title, at)
    or byte is 'A' | 'E' | 'I' | 'O' | 'U' | 'Y'
    or (model.is_capital(before, byte) and byte >= 0x80 and byte is not 0x87 | 0x9e)
}

spec fn marks_others(mask: u64, title: Str, index: Int, alphabet: Alphabet) -> Bool {
  every k in 0..block_size {
    has_bit(mask, k) == is_other(title, index * block_size + k, alphabet)
  }
}

// These are the masks and the bytes of one of the title's blocks.
spec fn is_block_of(title: Str, index: Int, block: Block, source: [u8]) -> Bool {
  source.size == block_size and every k in 0..block_size {
    at = index * block_size + k
    scan.describes_lane(block, k, title, at) and source[k] == byte_at(title, at)
  }
}

proof fn scanned_block(title: Str, index: Int, block: Block, source: [u8]) {
  require scan.describes(scan.fixed_part(block), title, index), source.size == block_size
  require every k in 0..block_size { source[k] == byte_at(title, index * block_size + k) }
  claim is_block_of(title, index, block, source)
}

// A run goes from an initial up to the word's first other letter.
spec fn in_run(title: Str, at: Int, alphabet: Alphabet) -> Bool {
  0 <= at < title.size
    and model.in_word(title, at)
    and not is_other(title, at, alphabet)
    and (model.is_initial(title, at) or in_run(title, at - 1, alphabet))
}

spec fn ends_word_and_run(title: Str, at: Int) -> Bool {
  (in_run(title, at, :consonants) or in_run(title, at, :numerals))
    and not model.in_word(title, at + 1)
}

// The byte's word is one run.
spec fn in_whole_run(title: Str, at: Int) -> Bool {
  decreases title.size - at

  0 <= at < title.size
    and model.in_word(title, at)
    and (ends_word_and_run(title, at) or in_whole_run(title, at + 1))
}

spec fn marks_ends(capital: u64, title: Str, index: Int) -> Bool {
  opaque

  every lane in 0..block_size {
    at = index * block_size + lane
    has_bit(capital, lane) == (model.is_initial(title, at) or ends_word_and_run(title, at))
  }
}

// The first `count` blocks are as `mark_ends` leaves them.
spec fn has_ends(blocks: [Block], title: Str, count: Int) -> Bool {
  count <= blocks.size and every i in 0..count { marks_ends(blocks[i].capital, title, i) }
}

spec fn marks_runs(mask: u64, title: Str, index: Int, alphabet: Alphabet) -> Bool {
  every k in 0..block_size {
    has_bit(mask, k) == in_run(title, index * block_size + k, alphabet)
  }
}

// What `runs` is given for one block.
spec fn are_bounds(
  title: Str,
  index: Int,
  others: u64,
  last_runs: u64,
  alphabet: Alphabet,
) -> Bool {
  has_bit(last_runs, 63) == in_run(title, index * block_size - 1, alphabet)
    and marks_others(others, title, index, alphabet)
}

proof fn run_at(
  blocks: [Block],
  title: Str,
  index: Int,
  others: u64,
  last_runs: u64,
  alphabet: Alphabet,
  k: Lane64,
) {
  require is_scanned(blocks, title), 0 <= index < blocks.size
  require are_bounds(title, index, others, last_runs, alphabet)
  decreases k
  claim has_bit(runs(blocks[index], others, last_runs), k)
    == in_run(title, index * block_size + k, alphabet)

  scan.scanned_at(blocks, title, index * block_size + k)
  if k > 0 {
    run_at(blocks, title, index, others, last_runs, alphabet, k - 1)
  }
}

proof fn runs_in_block(
  blocks: [Block],
  title: Str,
  index: Int,
  others: u64,
  last_runs: u64,
  alphabet: Alphabet,
) {
  require is_scanned(blocks, title), 0 <= index < blocks.size
  require are_bounds(title, index, others, last_runs, alphabet)

  spec mask = runs(blocks[index], others, last_runs)

  claim marks_runs(mask, title, index, alphabet)
  claim has_bit(mask, 63) == in_run(title, (index + 1) * block_size - 1, alphabet)

  prove every k in 0..block_size {
    has_bit(mask, k) == in_run(title, index * block_size + k, alphabet)
  } by {
    run_at(blocks, title, index, others, last_runs, alphabet, k)
  }
}

spec fn with_ends(block: Block, run: u64, next_word: u64) -> u64 {
  block.initial | (run & ~((block.word >> 1) | (next_word <<% 63)))
}

proof fn ends_in_block(
  blocks: [Block],
  title: Str,
  index: Int,
  consonants: u64,
  numerals: u64,
  next_word: u64,
) {
  require is_scanned(blocks, title), 0 <= index < blocks.size
  require marks_runs(consonants, title, index, :consonants),
    marks_runs(numerals, title, index, :numerals)
  require next_word == if index + 1 < blocks.size { blocks[index + 1].word } else { 0 }

  spec capital = with_ends(blocks[index], consonants | numerals, next_word)

  claim marks_ends(capital, title, index)

  prove every k in 0..block_size {
    at = index * block_size + k
    has_bit(capital, k) == (model.is_initial(title, at) or ends_word_and_run(title, at))
  }
}

proof fn ends_at(blocks: [Block], title: Str, at: Int) {
  require has_ends(blocks, title, blocks.size), 0 <= at < blocks.size * block_size
  claim capital_bit(blocks, at) == (model.is_initial(title, at) or ends_word_and_run(title, at))
}

// An initial spreads nowhere, since it's the first byte of its word.
proof fn filled_at(blocks: [Block], was: [Block], title: Str, at: Int) {
  require masking.is_backward_fill(blocks, was, :capital, :word),
    is_scanned(was, title),
    has_ends(was, title, was.size)
  require 0 <= at <= blocks.size * block_size
  decreases blocks.size * block_size - at
  claim capital_bit(blocks, at) == (model.is_initial(title, at) or in_whole_run(title, at))

  if at < blocks.size * block_size {
    masking.backward_at(blocks, was, :capital, :word, at)
    filled_at(blocks, was, title, at + 1)
  }
}

proof fn after_filling(blocks: [Block], was: [Block], title: Str) {
  require masking.is_backward_fill(blocks, was, :capital, :word),
    is_scanned(was, title),
    has_ends(was, title, was.size)
  claim masking.has_usual_capitals(blocks, title, :title)

  prove every at in 0..title.size {
    capital_bit(blocks, at) == model.is_usual_capital(title, at, :title)
  } by {
    filled_at(blocks, was, title, at)
    whole_runs_are_one_alphabet_words(title, at)
  }
}

proof fn already_filled(blocks: [Block], title: Str, at: Int) {
  require is_scanned(blocks, title), has_ends(blocks, title, blocks.size), at >= 0
  require every block in blocks { block.capital == block.initial }
  decreases title.size - at
  claim model.is_initial(title, at) or not in_whole_run(title, at)

  if at < title.size {
    ends_at(blocks, title, at)
    already_filled(blocks, title, at + 1)
  }
}

proof fn nothing_to_fill(blocks: [Block], title: Str) {
  require is_scanned(blocks, title), has_ends(blocks, title, blocks.size)
  require every block in blocks { block.capital == block.initial }
  claim masking.has_usual_capitals(blocks, title, :title)

  prove every at in 0..title.size {
    capital_bit(blocks, at) == model.is_usual_capital(title, at, :title)
  } by {
    already_filled(blocks, title, at)
    whole_runs_are_one_alphabet_words(title, at)
  }
}

// The mask has a common letter's last byte, where the model goes by its first.
proof fn others_are_outside(title: Str, start: Int, end: Int, alphabet: Alphabet) {
  require model.is_word(title, start, end)
  claim model.has_no_other_letter(title, start, end, alphabet)
    == every at in start..end { not is_other(title, at, alphabet) }
}

spec fn word_start(title: Str, at: Int) -> Int {
  decreases max(at, 0)
  claim result <= at, at < 0 or result >= 0, not model.in_word(title, result - 1)
  claim every k in result..at { model.in_word(title, k) }

  if at > 0 and model.in_word(title, at - 1) { word_start(title, at - 1) } else { at }
}

spec fn word_end(title: Str, at: Int) -> Int {
  decreases title.size - at
  claim at <= result <= max(at, title.size), not model.in_word(title, result)
  claim every k in at..result { model.in_word(title, k) }

  if at < title.size and model.in_word(title, at) { word_end(title, at + 1) } else { at }
}

proof fn run_in_word(title: Str, start: Int, end: Int, at: Int, alphabet: Alphabet) {
  require model.is_word(title, start, end), start <= at < end
  decreases at - start
  claim in_run(title, at, alphabet)
    == (model.is_initial(title, start)
      and every k in start..=at { not is_other(title, k, alphabet) })

  if start < at { run_in_word(title, start, end, at - 1, alphabet) }
}

proof fn whole_run_in_word(title: Str, start: Int, end: Int, at: Int) {
  require model.is_word(title, start, end), start <= at < end
  decreases end - at
  claim in_whole_run(title, at) == model.is_one_alphabet_word(title, start, end)

  if at + 1 < end {
    whole_run_in_word(title, start, end, at + 1)
  } else {
    run_in_word(title, start, end, at, :consonants)
    run_in_word(title, start, end, at, :numerals)

    // A run reaches the word's end just if the word has no letter from outside its alphabet.
    others_are_outside(title, start, end, :numerals)
    others_are_outside(title, start, end, :consonants)
  }
}

proof fn whole_runs_are_one_alphabet_words(title: Str, at: Int) {
  require 0 <= at < title.size
  claim in_whole_run(title, at) == model.in_one_alphabet_word(title, at)

  if model.in_word(title, at) {
    (start, end) = (word_start(title, at), word_end(title, at))
    whole_run_in_word(title, start, end, at)
  }
}
