// Why the rows of spaced words are the model's.

part of title_words

pub spec fn spaced_bytes(block: Block, lane: Int, byte: u8) -> (u8, u8) {
  spelled: u8 = if has_bit(block.word, lane) { byte } else { 0 }
  is_wide_i = has_bit(block.any_i, lane) and has_bit(block.second, lane)
  (spelled, flipped(spelled, has_bit(block.upper, lane) and not is_wide_i))
}

pub proof fn spaced_at(blocks: [Block], title: Str, at: Int) {
  require is_scanned(blocks, title), 0 <= at < blocks.size * block_size

  spec spelled = model.spelled_words(title)

  claim spaced_bytes(blocks[at / block_size], at % block_size, byte_at(title, at))
    == (spelled[at], model.folded(spelled)[at])

  scanned_at(blocks, title, at)
  prove model.in_word(title, at) or not model.is_capital(byte_at(title, at - 1), byte_at(title, at))
  prove if model.is_inner(title, at) { model.in_word(title, at) == model.in_word(title, at - 1) }
}

pub proof fn words_by_mask(blocks: [Block], title: Str) {
  require is_scanned(blocks, title)
  claim every at in 0..blocks.size * block_size { word_bit(blocks, at) == model.in_word(title, at) }
}

pub proof fn starts_by_mask(blocks: [Block], title: Str, index: Int) {
  require is_scanned(blocks, title), 0 <= index < blocks.size
  claim every at in index * block_size..(index + 1) * block_size {
    has_bit(blocks[index].start, at - index * block_size) == model.starts_word(title, at)
  }
}

// An uncommon character's bit is at its second byte, which is in the same word.
proof fn uncommon_by_mask(blocks: [Block], title: Str, start: Int, end: Int) {
  require is_scanned(blocks, title), model.is_word(title, start, end)
  claim (any at in start..end { unclassified_bit(blocks, at) })
    == any at in start..end { model.is_uncommon(title, at) }

  prove every at in start..end {
    if unclassified_bit(blocks, at) { start < at and model.is_uncommon(title, at - 1) }
  } by {
    scanned_at(blocks, title, at)
    model.utf8_around(title, at - 1)
  }

  prove every at in start..end {
    if model.is_uncommon(title, at) { at + 1 < end and unclassified_bit(blocks, at + 1) }
  } by {
    scanned_at(blocks, title, at + 1)
    model.utf8_around(title, at)
  }
}
