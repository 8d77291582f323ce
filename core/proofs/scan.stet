// What the masks hold at each point of the scan.

part of scan

// The masks that depend only on a byte and the one before it.
spec fn marks_letter(block: Block, lane: Int, before: u8, byte: u8) -> Bool {
  has_bit(block.upper, lane) == model.is_capital(before, byte)
    and has_bit(block.lower, lane) == model.is_small(before, byte)
    and has_bit(block.any_i, lane) == model.is_any_i(before, byte)
    and has_bit(block.second, lane) == model.is_second(before, byte)
    and has_bit(block.unclassified, lane) == (before >= 0xc0 and not model.is_second(before, byte))
}

// The other masks, as the vector code leaves them.
spec fn marks_kind(block: Block, lane: Int, before: u8, byte: u8, follows_word: Bool) -> Bool {
  kind = model.common_kind(byte)
  has_bit(block.word, lane) == (kind is :letter | :digit | :mark)
    and has_bit(block.compound, lane) == (kind is not :other)
    and has_bit(block.kept, lane) == (kind is :digit)
    and has_bit(block.apostrophe, lane)
      == (kind is :apostrophe and (follows_word or model.is_ascii_closer(before)))
}

spec fn has_letters(block: Block, title: Str, index: Int) -> Bool {
  every lane in 0..block_size {
    at = index * block_size + lane
    marks_letter(block, lane, byte_at(title, at - 1), byte_at(title, at))
  }
}

spec fn is_unmarked(block: Block) -> Bool { block.foreign == 0 and block.plain_i == 0 }

// A block as `classify_common` leaves it.
spec fn is_first_pass(block: Block, title: Str, index: Int) -> Bool {
  opaque

  has_letters(block, title, index)
    and block.rare == 0
    and is_unmarked(block)
    and every lane in 0..block_size {
      at = index * block_size + lane
      marks_kind(
        block,
        lane,
        byte_at(title, at - 1),
        byte_at(title, at),
        model.common_kind(byte_at(title, at - 1)) is :letter | :digit | :mark,
      )
    }
}

spec fn is_classified(block: Block, row: Row, last_byte: u8, was_word: Bool) -> Bool {
  opaque

  block.rare == 0 and is_unmarked(block) and every k in 0..block_size {
    before = if k == 0 { last_byte } else { row[k - 1] }
    follows_word = if k == 0 { was_word } else { has_bit(block.word, k - 1) }
    if before < 0xc0 or 0x80 <= row[k] < 0xc0 {
      marks_letter(block, k, before, row[k]) and marks_kind(block, k, before, row[k], follows_word)
    }
  }
}

// What the scan carries into a block from the one before it.
spec fn leads_up_to(last_row: Row, last_word: u64, title: Str, index: Int) -> Bool {
  byte = byte_at(title, index * block_size - 1)
  last_row[block_size - 1] == byte
    and has_bit(last_word, 63) == (model.common_kind(byte) is :letter | :digit | :mark)
}

proof fn first_pass(block: Block, row: Row, last_row: Row, last_word: u64, title: Str, index: Int) {
  require is_classified(block, row, last_row[block_size - 1], has_bit(last_word, 63))
  require leads_up_to(last_row, last_word, title, index)
  require every k in 0..block_size { row[k] == byte_at(title, index * block_size + k) }
  claim is_first_pass(block, title, index), leads_up_to(row, block.word, title, index + 1)

  prove every k in 0..block_size {
    byte_at(title, index * block_size + k - 1) < 0xc0 or 0x80 <= row[k] < 0xc0
  } by {
    model.utf8_around(title, index * block_size + k - 1)
  }
}

// Whether the byte is in an uncommon character that starts at `done` or later.
spec fn is_pending(title: Str, at: Int, done: Int) -> Bool {
  model.is_uncommon(title, model.char_start(title, at)) and model.char_start(title, at) >= done
}

// The masks that `classify_char` corrects are right at `at`, but for the characters from `done` on.
spec fn is_corrected_at(blocks: [Block], title: Str, at: Int, done: Int) -> Bool {
  pending = is_pending(title, at, done)
  word_bit(blocks, at) == (pending or model.in_word(title, at))
    and compound_bit(blocks, at) == (pending or model.in_compound(title, at))
    and kept_bit(blocks, at) == (not pending and model.kind_at(title, at) is :digit)
    and rare_bit(blocks, at) == (model.is_rare(title, at) and not is_pending(title, at + 1, done))
    and apostrophe_bit(blocks, at)
      == ((not pending and model.ends_apostrophe(title, at))
        or (model.common_kind(byte_at(title, at)) is :apostrophe
          and is_pending(title, at - 1, done)))
}

spec fn is_corrected(blocks: [Block], title: Str, done: Int) -> Bool {
  opaque

  every at in 0..blocks.size * block_size { is_corrected_at(blocks, title, at, done) }
}

spec fn has_same_letters(block: Block, was: Block) -> Bool {
  block.upper == was.upper
    and block.lower == was.lower
    and block.any_i == was.any_i
    and block.second == was.second
    and block.unclassified == was.unclassified
    and block.foreign == was.foreign
    and block.plain_i == was.plain_i
}

spec fn keeps_letters(blocks: [Block], was: [Block]) -> Bool {
  blocks.size == was.size and every i in 0..blocks.size { has_same_letters(blocks[i], was[i]) }
}

proof fn first_pass_at(blocks: [Block], title: Str, at: Int) {
  require 0 <= at < blocks.size * block_size,
    is_first_pass(blocks[at / block_size], title, at / block_size)
  claim is_corrected_at(blocks, title, at, 0)
  claim unclassified_bit(blocks, at) == model.is_uncommon(title, at - 1)

  first_guess(title, at - 1)
  model.utf8_around(title, at)
}

// The vector code takes an uncommon character for a letter, and is right about the others.
proof fn first_guess(title: Str, at: Int) {
  spec kind = model.common_kind(byte_at(title, at))

  claim (kind is :letter | :digit | :mark) == (is_pending(title, at, 0) or model.in_word(title, at))
  claim (kind is :letter | :digit | :mark or model.is_ascii_closer(byte_at(title, at)))
    == (is_pending(title, at, 0) or model.in_stem(title, at))
  claim (kind is not :other) == (is_pending(title, at, 0) or model.in_compound(title, at))

  model.utf8_around(title, at)
}

proof fn after_first_pass(blocks: [Block], title: Str) {
  require every i in 0..blocks.size { is_first_pass(blocks[i], title, i) }
  claim is_corrected(blocks, title, 0), marks_uncommon(blocks, title)
  claim every i in 0..blocks.size { has_letters(blocks[i], title, i) and is_unmarked(blocks[i]) }

  prove every at in 0..blocks.size * block_size {
    is_corrected_at(blocks, title, at, 0)
      and unclassified_bit(blocks, at) == model.is_uncommon(title, at - 1)
  } by {
    first_pass_at(blocks, title, at)
  }
}

spec fn marks_uncommon(blocks: [Block], title: Str) -> Bool {
  every at in 0..blocks.size * block_size {
    unclassified_bit(blocks, at) == model.is_uncommon(title, at - 1)
  }
}

// There's nothing to correct where no uncommon character starts.
proof fn pass_over(blocks: [Block], title: Str, done: Int, next: Int) {
  require is_corrected(blocks, title, done), done <= next
  require every at in done..next { not model.is_uncommon(title, at) }
  claim is_corrected(blocks, title, next)
}

// All that `classify_char` does to the masks at `at`, for the character from `start` to `end`.
spec fn is_correction_at(
  blocks: [Block],
  was: [Block],
  title: Str,
  start: Int,
  end: Int,
  at: Int,
) -> Bool {
  kind = model.kind_at(title, start)
  is_inside = start <= at < end
  word_bit(blocks, at) == (if is_inside { model.in_word(title, start) } else { word_bit(was, at) })
    and compound_bit(blocks, at)
      == (if is_inside { model.in_compound(title, start) } else { compound_bit(was, at) })
    and kept_bit(blocks, at) == (kept_bit(was, at) or (at == start and kind is :digit))
    and rare_bit(blocks, at)
      == (rare_bit(was, at)
        or (at == start and kind is :letter)
        or (at == start - 1 and kind is :mark and byte_at(title, at) is 'i' | 'I'))
    and apostrophe_bit(blocks, at)
      == ((apostrophe_bit(was, at) and (at != end or model.in_stem(title, start)))
        or (at == end - 1 and kind is :apostrophe and model.in_stem(title, start - 1))
        or (at == end - 1 and kind is :mark and model.ends_apostrophe(title, start - 1)))
}

spec fn char_end(title: Str, start: Int) -> Int { start + utf8_width(byte_at(title, start)) }

proof fn pending_char(title: Str, start: Int, at: Int) {
  require model.is_uncommon(title, start)
  claim is_pending(title, at, start)
    == (is_pending(title, at, start + 1) or start <= at < char_end(title, start))
  claim if start <= at < char_end(title, start) {
    model.char_start(title, at) == start
      and model.is_inner(title, at + 1) == (at + 1 < char_end(title, start))
  }

  model.utf8_around(title, start)
}

// What `classify_char` finds in the masks.
proof fn before_correction(blocks: [Block], title: Str, start: Int) {
  require blocks.size == title.size / block_size + 1
  require model.is_uncommon(title, start), is_corrected(blocks, title, start)
  claim word_bit(blocks, start - 1) == model.in_word(title, start - 1)
  claim compound_bit(blocks, start - 1) == model.in_compound(title, start - 1)
  claim apostrophe_bit(blocks, start - 1) == model.ends_apostrophe(title, start - 1)
  claim every at in start..char_end(title, start) {
    word_bit(blocks, at) and compound_bit(blocks, at)
  }

  claim utf8_whole(title.bytes, start), char_end(title, start) <= title.size
  claim model.in_stem(title, char_end(title, start) - 1) == model.in_stem(title, start)

  pending_char(title, start, char_end(title, start) - 1)
  model.goes_with_its_start(title, char_end(title, start) - 1)
  model.utf8_around(title, start)
  unfold is_corrected(blocks, title, start)
}

proof fn corrected_at(blocks: [Block], was: [Block], title: Str, start: Int, at: Int) {
  require model.is_uncommon(title, start), is_corrected_at(was, title, at, start)
  require is_correction_at(blocks, was, title, start, char_end(title, start), at)
  claim is_corrected_at(blocks, title, at, start + 1)

  pending_char(title, start, at - 1)
  pending_char(title, start, at)
  pending_char(title, start, at + 1)
  model.goes_with_its_start(title, at - 1)
}

proof fn after_correction(blocks: [Block], was: [Block], title: Str, start: Int) {
  require blocks.size == was.size, model.is_uncommon(title, start), is_corrected(was, title, start)
  require every at in 0..blocks.size * block_size {
    is_correction_at(blocks, was, title, start, char_end(title, start), at)
  }

  claim is_corrected(blocks, title, start + 1)

  prove every at in 0..blocks.size * block_size {
    is_corrected_at(blocks, title, at, start + 1)
  } by {
    corrected_at(blocks, was, title, start, at)
  }
}

proof fn nothing_to_look_up(blocks: [Block], title: Str) {
  require blocks.size == title.size / block_size + 1
  require marks_uncommon(blocks, title), is_corrected(blocks, title, 0)
  require every block in blocks { block.unclassified == 0 }
  claim is_corrected(blocks, title, title.size)

  prove every at in 0..title.size { not model.is_uncommon(title, at) }
}

pub spec fn fixed_part(block: Block) -> Block {
  Block { ..block, kept: 0, foreign: 0, plain_i: 0, capital: 0, changed: 0 }
}

pub spec fn describes_lane(block: Block, lane: Int, title: Str, at: Int) -> Bool {
  marks_letter(block, lane, byte_at(title, at - 1), byte_at(title, at))
    and has_bit(block.word, lane) == model.in_word(title, at)
    and has_bit(block.start, lane) == model.starts_word(title, at)
    and has_bit(block.initial, lane) == model.is_initial(title, at)
    and has_bit(block.rare, lane) == model.is_rare(title, at)
}

pub spec fn describes(block: Block, title: Str, index: Int) -> Bool {
  opaque

  every lane in 0..block_size {
    describes_lane(block, lane, title, index * block_size + lane)
  }
}

// What a scanned title's masks say about one byte.
pub proof fn scanned_at(blocks: [Block], title: Str, at: Int) {
  require is_scanned(blocks, title), 0 <= at < blocks.size * block_size
  claim describes_lane(blocks[at / block_size], at % block_size, title, at)

  block = fixed_part(blocks[at / block_size])
  prove describes_lane(block, at % block_size, title, at)
}

spec fn filled_forward(block: Block, last: Block) -> Block {
  start = block.word & ~advance(block.word, last.word)
  initial = start & ~advance(block.apostrophe, last.apostrophe)
  Block {
    ..block,
    start,
    initial,
    capital: initial,
    kept: bits.fill_forward(block.kept | (last.kept >> 63), block.compound),
  }
}

proof fn forward_lane(block: Block, was: Block, last: Block, k: Lane64) {
  require block == filled_forward(was, last)

  spec before = if k == 0 { last } else { block }
  spec j = if k == 0 { 63 } else { k - 1 }

  claim has_bit(block.start, k) == (has_bit(block.word, k) and not has_bit(before.word, j))
  claim has_bit(block.initial, k) == (has_bit(block.start, k) and not has_bit(before.apostrophe, j))
  claim has_bit(block.kept, k)
    == (has_bit(block.compound, k) and (has_bit(was.kept, k) or has_bit(before.kept, j)))
}

// The forward fill passes from each byte to the next, across a block's edge too.
proof fn forward_at(blocks: [Block], was: [Block], at: Int) {
  require blocks.size == was.size, 0 <= at < blocks.size * block_size
  require blocks[at / block_size]
    == filled_forward(was[at / block_size], block_before(blocks, at / block_size))
  claim start_bit(blocks, at) == (word_bit(blocks, at) and not word_bit(blocks, at - 1))
  claim initial_bit(blocks, at) == (start_bit(blocks, at) and not apostrophe_bit(blocks, at - 1))
  claim kept_bit(blocks, at)
    == (compound_bit(blocks, at) and (kept_bit(was, at) or kept_bit(blocks, at - 1)))

  forward_lane(
    blocks[at / block_size],
    was[at / block_size],
    block_before(blocks, at / block_size),
    at % block_size,
  )
}

// What the masks hold between the two fills.
spec fn is_filled_forward(blocks: [Block], title: Str) -> Bool {
  is_scanned(blocks, title)
    and has_no_spelling_marks(blocks)
    and (every index in 0..blocks.size { blocks[index].foreign == 0 })
    and (every at in 0..blocks.size * block_size {
      compound_bit(blocks, at) == model.in_compound(title, at)
    })
    and (every at in 0..blocks.size * block_size {
      kept_bit(blocks, at) == model.follows_digit(title, at)
    })
}

proof fn fully_corrected(blocks: [Block], title: Str, at: Int) {
  require is_corrected(blocks, title, title.size), at < blocks.size * block_size
  claim word_bit(blocks, at) == model.in_word(title, at)
  claim compound_bit(blocks, at) == model.in_compound(title, at)
  claim kept_bit(blocks, at) == (model.kind_at(title, at) is :digit)
  claim rare_bit(blocks, at) == model.is_rare(title, at)
  claim apostrophe_bit(blocks, at) == model.ends_apostrophe(title, at)

  unfold is_corrected(blocks, title, title.size)
}

spec fn is_forward_fill(blocks: [Block], was: [Block]) -> Bool {
  blocks.size == was.size
    and every i in 0..blocks.size { blocks[i] == filled_forward(was[i], block_before(blocks, i)) }
}

proof fn kept_follows_digit(blocks: [Block], was: [Block], title: Str, at: Int) {
  require is_forward_fill(blocks, was),
    is_corrected(was, title, title.size),
    at < blocks.size * block_size
  decreases at
  claim kept_bit(blocks, at) == model.follows_digit(title, at)
  claim compound_bit(blocks, at) == model.in_compound(title, at)

  if at >= 0 {
    forward_at(blocks, was, at)
    fully_corrected(was, title, at)
    if at > 0 { kept_follows_digit(blocks, was, title, at - 1) }
  }
}

proof fn described_at(blocks: [Block], was: [Block], title: Str, index: Int, lane: Lane64) {
  require is_forward_fill(blocks, was),
    is_corrected(was, title, title.size),
    0 <= index < blocks.size
  require has_letters(was[index], title, index)
  claim describes_lane(fixed_part(blocks[index]), lane, title, index * block_size + lane)

  at = index * block_size + lane
  prove at / block_size == index, at % block_size == lane
  forward_at(blocks, was, at)
  fully_corrected(was, title, at)
  fully_corrected(was, title, at - 1)
  prove word_bit(blocks, at - 1) == word_bit(was, at - 1),
    apostrophe_bit(blocks, at - 1) == apostrophe_bit(was, at - 1)
  prove marks_letter(was[index], lane, byte_at(title, at - 1), byte_at(title, at))
}

proof fn after_forward_fill(blocks: [Block], was: [Block], title: Str) {
  require blocks.size == title.size / block_size + 1
  require is_forward_fill(blocks, was), is_corrected(was, title, title.size)
  require every i in 0..was.size { has_letters(was[i], title, i) and is_unmarked(was[i]) }
  claim is_filled_forward(blocks, title)

  prove every at in 0..blocks.size * block_size {
    kept_bit(blocks, at) == model.follows_digit(title, at)
      and compound_bit(blocks, at) == model.in_compound(title, at)
  } by {
    kept_follows_digit(blocks, was, title, at)
  }

  prove every index in 0..blocks.size { describes(fixed_part(blocks[index]), title, index) } by {
    prove every lane in 0..block_size {
      describes_lane(fixed_part(blocks[index]), lane, title, index * block_size + lane)
    } by {
      described_at(blocks, was, title, index, lane)
    }
  }
}

proof fn kept_is_code(blocks: [Block], was: [Block], title: Str, at: Int) {
  require masking.is_backward_fill(blocks, was, :kept, :compound),
    is_filled_forward(was, title),
    0 <= at <= blocks.size * block_size
  decreases blocks.size * block_size - at
  claim kept_bit(blocks, at) == model.in_code(title, at)

  if at < blocks.size * block_size {
    masking.backward_at(blocks, was, :kept, :compound, at)
    kept_is_code(blocks, was, title, at + 1)
  }
}

proof fn after_backward_fill(blocks: [Block], was: [Block], title: Str) {
  require masking.is_backward_fill(blocks, was, :kept, :compound), is_filled_forward(was, title)
  claim is_scanned(blocks, title), keeps_only_codes(blocks, title), has_no_spelling_marks(blocks)

  prove every at in 0..blocks.size * block_size {
    kept_bit(blocks, at) == model.in_code(title, at)
  } by {
    kept_is_code(blocks, was, title, at)
  }
}

spec fn has_no_late_digits(blocks: [Block]) -> Bool {
  every i in 0..blocks.size { late_digits(blocks[i], block_before(blocks, i)) == 0 }
}

proof fn late_lane(block: Block, last: Block, k: Lane64) {
  require late_digits(block, last) == 0, has_bit(block.kept, k)
  claim if k == 0 {
    has_bit(last.kept, 63) or not has_bit(last.compound, 63)
  } else {
    has_bit(block.kept, k - 1) or not has_bit(block.compound, k - 1)
  }
}

proof fn already_filled(blocks: [Block], title: Str, at: Int) {
  require is_filled_forward(blocks, title), has_no_late_digits(blocks), at >= 0
  decreases title.size - at
  claim model.in_code(title, at) == model.follows_digit(title, at)

  if at < title.size {
    next = at + 1
    already_filled(blocks, title, next)
    if kept_bit(blocks, next) {
      late_lane(
        blocks[next / block_size],
        block_before(blocks, next / block_size),
        next % block_size,
      )
    }
  }
}

proof fn nothing_to_fill(blocks: [Block], title: Str) {
  require is_filled_forward(blocks, title), has_no_late_digits(blocks)
  claim keeps_only_codes(blocks, title)

  prove every at in 0..blocks.size * block_size {
    kept_bit(blocks, at) == model.in_code(title, at)
  } by {
    already_filled(blocks, title, at)
  }
}
