// Why the keys are the model's, and what follows from that.

part of keys

// The row is the key of the text's first `size` bytes, and each of its bytes has its source.
spec fn is_key(row: [u8], sources: [Size], text: Str, size: Int) -> Bool {
  row == key(text, size)
    and sources.size == row.size
    and every k in 0..sources.size { comes_from(text, k, row[k], sources[k]) }
}

spec fn comes_from(text: Str, k: Int, byte: u8, at: Int) -> Bool {
  opaque

  key_offset(text, at) <= k < key_offset(text, at + 1)
    and model.is_key_byte(text, at, k - key_offset(text, at), byte)
}

spec fn gains(
  row: [u8],
  sources: [Size],
  was_row: [u8],
  was_sources: [Size],
  part: [u8],
  at: Int,
) -> Bool {
  row == was_row + part
    and sources.size == was_sources.size + part.size
    and every k in 0..sources.size {
      sources[k] == if k < was_sources.size { was_sources[k] } else { at }
    }
}

proof fn adds_a_part(
  row: [u8],
  sources: [Size],
  was_row: [u8],
  was_sources: [Size],
  text: Str,
  at: Int,
) {
  spec part = key_part(text, at)

  require at >= 0, text.size <= Size.max_items(), is_key(was_row, was_sources, text, at)
  require gains(row, sources, was_row, was_sources, part, at)
  require not (model.in_word(text, at) and model.is_uncommon(text, at))
    or not (part.has(0) or part.has(1))

  claim is_key(row, sources, text, at + 1)

  model.about_key_part(text, at)
}

proof fn adds_nothing(text: Str, from: Int, to: Int) {
  require 0 <= from <= to, every at in from..to { key_part(text, at).size == 0 }
  decreases to - from
  claim key(text, to) == key(text, from)

  if from < to { adds_nothing(text, from, to - 1) }
}

spec fn KeyLanes.describes(self, lane: Int, text: Str, at: Int) -> Bool {
  part = key_part(text, at)
  if not (0 <= lane < block_size and has_bit(@keyed, lane)) { return part.size == 0 }
  if has_bit(@looked_up, lane) {
    at < text.size and part == model.looked_up_key(text, at)
  } else {
    part == [@common[lane]] and not (model.in_word(text, at) and model.is_uncommon(text, at))
  }
}

proof fn masks_by_lane(
  block: Block,
  last_word: u64,
  beyond_ascii: u64,
  next_second: u64,
  k: Lane64,
) {
  spec follows_word = if k == 0 { has_bit(last_word, 63) } else { has_bit(block.word, k - 1) }
  spec is_first = if k == 63 { has_bit(next_second, 0) } else { has_bit(block.second, k + 1) }

  claim has_bit(keyed(block, last_word), k)
    == ((has_bit(block.word, k) or follows_word)
      and not (has_bit(block.any_i, k) and has_bit(block.second, k)))
  claim has_bit(looked_up(block, beyond_ascii, next_second), k)
    == (has_bit(block.rare, k)
      or (has_bit(block.word, k)
        and has_bit(beyond_ascii, k)
        and not has_bit(block.second, k)
        and not is_first))
}

proof fn sorted_lane(
  lanes: KeyLanes,
  text: Str,
  bytes: [u8],
  blocks: [Block],
  index: Int,
  beyond_ascii: u64,
  lane: Lane64,
) {
  require 0 <= index < blocks.size, bytes.size > blocks.size * block_size
  require is_scanned(blocks, text), scan.is_copy(bytes, text)

  spec (block, at) = (blocks[index], index * block_size + lane)
  spec last_word = if index > 0 { blocks[index - 1].word } else { 0 }
  spec next_second = if index + 1 < blocks.size { blocks[index + 1].second } else { 0 }
  spec both = title_words.spaced_bytes(block, lane, bytes[at])
  spec (spelled, folded) = (both.0, both.1)

  require lanes.keyed == keyed(block, last_word),
    lanes.looked_up == looked_up(block, beyond_ascii, next_second),
    lanes.common[lane] == common_key(spelled, folded, bytes[at + 1]),
    has_bit(beyond_ascii, lane) == (bytes[at] >= 0x80)

  claim lanes.describes(lane, text, at)

  prove at / block_size == index, at % block_size == lane
  scan.scanned_at(blocks, text, at)
  if at > 0 { scan.scanned_at(blocks, text, at - 1) }
  if at + 1 < blocks.size * block_size { scan.scanned_at(blocks, text, at + 1) }
  title_words.spaced_at(blocks, text, at)
  prove (if lane == 63 { has_bit(next_second, 0) } else { has_bit(block.second, lane + 1) })
    == model.is_second(byte_at(text, at), byte_at(text, at + 1))
  prove if model.in_word(text, at) {
    spelled == byte_at(text, at)
      and folded == letters.folded_byte(byte_at(text, at - 1), byte_at(text, at))
      and bytes[at + 1] == byte_at(text, at + 1)
  } else {
    spelled == 0 and folded == 0
  }

  masks_by_lane(block, last_word, beyond_ascii, next_second, lane)
}

// Where one byte of the rows came from.
pub proof fn byte_has_its_source(keys: Keys, text: Str, k: Int) {
  require keys.are_of(text), 0 <= k < keys.sources.size

  spec at = keys.sources[k]

  claim k < keys.turkish.size,
    keys.foreign.size == keys.turkish.size,
    at <= text.size <= Size.max_items()
  claim key_offset(text, at) <= k < key_offset(text, at + 1)
  claim model.is_key_byte(text, at, k - key_offset(text, at), keys.turkish[k])
  claim model.is_key_byte(text, at, k - key_offset(text, at), keys.foreign[k])
}

// The byte at `k` came from before `at` just if it lies before that offset's part.
pub proof fn sources_keep_their_order(keys: Keys, text: Str, k: Int, at: Int) {
  require keys.are_of(text), 0 <= k < keys.sources.size
  claim (keys.sources[k] < at) == (k < key_offset(text, at))

  source = keys.sources[k]

  // The key only grows, so the earlier offset has the earlier part.
  if source < at {
    model.key_grows(text, source + 1, at)
  } else {
    model.key_grows(text, at, source)
  }
}

// The rows begin with the text's words, and nothing else does.
pub proof fn rows_have_the_words(keys: Keys, text: Str) {
  spec size = keys.sources.size

  require keys.are_of(text)

  claim text.size <= Size.max_items(), size == key_offset(text, text.size + 1)
  claim keys.turkish.size == size + padding, keys.foreign == model.dotted(keys.turkish)
  claim keys.turkish[..size] == model.house_words(text, is_turkish: true)
  claim keys.foreign[..size] == model.house_words(text, is_turkish: false)
}

// Each byte of an offset's part leads back to it.
pub proof fn part_leads_back(keys: Keys, text: Str, at: Int, k: Int) {
  require keys.are_of(text), at <= text.size, key_offset(text, at) <= k < key_offset(text, at + 1)
  claim k < keys.sources.size, keys.sources[k] == at

  model.key_grows(text, at + 1, text.size + 1)
  sources_keep_their_order(keys, text, k, at)
  sources_keep_their_order(keys, text, k, at + 1)
}

// Inside a word or at its end, the key so far doesn't end with a zero.
proof fn word_has_a_key(keys: Keys, text: Str, at: Int) {
  require keys.are_of(text), model.in_word(text, at - 1)
  decreases at

  spec last = key_offset(text, at) - 1

  claim 0 <= last < keys.turkish.size and keys.turkish[last] != 0

  model.key_part_size(text, at - 1)
  if key_part(text, at - 1).size == 0 {
    word_has_a_key(keys, text, at - 1)
  } else {
    part_leads_back(keys, text, at - 1, last)
  }
}

// Between words, the key so far does.
pub proof fn gap_has_a_zero(keys: Keys, text: Str, at: Int) {
  require keys.are_of(text), at <= text.size + 1, not model.in_word(text, at - 1)
  claim spaced.byte_or_zero(keys.turkish, key_offset(text, at) - 1) == 0

  // The key up to there ends so, and the row begins with that key.
  model.key_ends_a_word(text, at)
}

// A row of `size` bytes and its padding, with one zero after each word.
pub spec fn is_spaced(row: [u8], size: Int) -> Bool {
  size >= 0
    and row.size == size + padding
    and spaced.byte_or_zero(row, size - 1) == 0
    and every k in 0..size {
      row[k] != 1 and (row[k] != 0 or spaced.byte_or_zero(row, k - 1) != 0)
    }
}

pub proof fn rows_are_spaced(keys: Keys, text: Str) {
  require keys.are_of(text)
  claim is_spaced(keys.turkish, keys.sources.size), is_spaced(keys.foreign, keys.sources.size)
  claim keys.foreign == model.dotted(keys.turkish)

  gap_has_a_zero(keys, text, text.size + 1)
  prove every k in 0..keys.sources.size {
    keys.turkish[k] != 1 and (keys.turkish[k] != 0 or spaced.byte_or_zero(keys.turkish, k - 1) != 0)
  } by {
    if keys.turkish[k] == 0 { word_has_a_key(keys, text, keys.sources[k]) }
  }
}
