// What the masks hold at each point of the scan.

part of scan

pub spec fn word_bit(blocks: [Block], at: Int) -> Bool {
  0 <= at < blocks.size * block_size and has_bit(blocks[at / block_size].word, at % block_size)
}

pub spec fn start_bit(blocks: [Block], at: Int) -> Bool {
  0 <= at < blocks.size * block_size and has_bit(blocks[at / block_size].start, at % block_size)
}

pub spec fn initial_bit(blocks: [Block], at: Int) -> Bool {
  0 <= at < blocks.size * block_size and has_bit(blocks[at / block_size].initial, at % block_size)
}

pub spec fn apostrophe_bit(blocks: [Block], at: Int) -> Bool {
  0 <= at < blocks.size * block_size
    and has_bit(blocks[at / block_size].apostrophe, at % block_size)
}

pub spec fn compound_bit(blocks: [Block], at: Int) -> Bool {
  0 <= at < blocks.size * block_size and has_bit(blocks[at / block_size].compound, at % block_size)
}

pub spec fn kept_bit(blocks: [Block], at: Int) -> Bool {
  0 <= at < blocks.size * block_size and has_bit(blocks[at / block_size].kept, at % block_size)
}

pub spec fn foreign_bit(blocks: [Block], at: Int) -> Bool {
  0 <= at < blocks.size * block_size and has_bit(blocks[at / block_size].foreign, at % block_size)
}

pub spec fn rare_bit(blocks: [Block], at: Int) -> Bool {
  0 <= at < blocks.size * block_size and has_bit(blocks[at / block_size].rare, at % block_size)
}

pub spec fn unclassified_bit(blocks: [Block], at: Int) -> Bool {
  0 <= at < blocks.size * block_size
    and has_bit(blocks[at / block_size].unclassified, at % block_size)
}

// The masks that depend only on a byte and the one before it.
spec fn marks_letter(block: Block, lane: Int, before: u8, byte: u8) -> Bool {
  has_bit(block.upper, lane) == model.is_capital(before, byte)
    and has_bit(block.lower, lane) == model.is_small(before, byte)
    and has_bit(block.any_i, lane) == model.is_any_i(before, byte)
    and has_bit(block.second, lane) == model.is_second(before, byte)
    and has_bit(block.unclassified, lane) == (before >= 0xc0 and not model.is_second(before, byte))
}

// The other masks, as the vector code leaves them.
spec fn marks_kind(block: Block, lane: Int, byte: u8, follows_word: Bool) -> Bool {
  kind = model.common_kind(byte)
  has_bit(block.word, lane) == (kind is :letter | :digit | :mark)
    and has_bit(block.compound, lane) == (kind is not :other)
    and has_bit(block.kept, lane) == (kind is :digit)
    and has_bit(block.apostrophe, lane) == (kind is :apostrophe and follows_word)
}

spec fn has_letters(block: Block, title: Str, index: Int) -> Bool {
  every lane in 0..block_size {
    at = index * block_size + lane
    marks_letter(block, lane, byte_at(title, at - 1), byte_at(title, at))
  }
}

// A block as `classify_common` leaves it.
spec fn is_first_pass(block: Block, title: Str, index: Int) -> Bool {
  opaque

  has_letters(block, title, index)
    and block.rare == 0
    and block.foreign == 0
    and every lane in 0..block_size {
      at = index * block_size + lane
      marks_kind(
        block,
        lane,
        byte_at(title, at),
        model.common_kind(byte_at(title, at - 1)) is :letter | :digit | :mark,
      )
    }
}

spec fn is_classified(block: Block, row: Row, last_byte: u8, was_word: Bool) -> Bool {
  opaque

  block.rare == 0 and block.foreign == 0 and every k in 0..block_size {
    before = if k == 0 { last_byte } else { row[k - 1] }
    follows_word = if k == 0 { was_word } else { has_bit(block.word, k - 1) }
    if before < 0xc0 or 0x80 <= row[k] < 0xc0 {
      marks_letter(block, k, before, row[k]) and marks_kind(block, k, row[k], follows_word)
    }
  }
}

// What the scan carries into a block from the one before it.
spec fn leads_up_to(last_row: Row, last_word: u64, title: Str, index: Int) -> Bool {
  byte = byte_at(title, index * block_size - 1)
  last_row[block_size - 1] == byte
    and has_bit(last_word, 63) == (model.common_kind(byte) is :letter | :digit | :mark)
}

proof fn first_pass(block: Block, row: Row, last_row: Row, last_word: u64, title: Str, index: Int) {
  require is_classified(block, row, last_row[block_size - 1], has_bit(last_word, 63))
  require leads_up_to(last_row, last_word, title, index)
  require every k in 0..block_size { row[k] == byte_at(title, index * block_size + k) }
  claim is_first_pass(block, title, index), leads_up_to(row, block.word, title, index + 1)

  unfold is_classified(block, row, last_row[block_size - 1], has_bit(last_word, 63))
  unfold is_first_pass(block, title, index)
  prove every k in 0..block_size {
    byte_at(title, index * block_size + k - 1) < 0xc0 or 0x80 <= row[k] < 0xc0
  } by {
    model.utf8_around(title, index * block_size + k - 1)
  }

  prove every k in 0..block_size {
    has_bit(block.word, k) == (model.common_kind(row[k]) is :letter | :digit | :mark)
  }
}
