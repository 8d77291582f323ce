// The last stage: writes the output and its offset map from a title's masks.
//
// A common letter changes case by some bits of its last byte, so a whole block is changed where it
// lies. Wherever a letter gains or loses a byte, the rest of the block is then copied out again,
// one place further on or back. Rare letters are changed singly first, and resized in the same way.

part proofs/layout, proofs/rewrite

import masks { Lane64 }
import ./bits { Row, bit, block_of, block_size, has, lane_of }
import ./letters { Case, Convention, flipped }
import ./masking { Block, foreign_bit, is_in_word, kept_bit, plain_i_bit }
import ./model { byte_at, letter_size, letter_start, starts_letter }
import ./offsets { Changes, OffsetMap, is_added, is_dropped, place, width }
import ./scan { is_scanned }
import ./spaced { byte_or_zero }
import ./wrong_case { Work }

// A byte that a rare letter gained, and the source offset of the byte that it goes before.
type Addition { at: Size, byte: u8 }

// Takes the low six bits of the last byte of an i, İ, ı or I. Gives the bits that change when it
// becomes its other Turkish case.
const turkish_i_flips: Row = {
  var flips: Row = [0; block_size]
  for (short, long) in [('i', "İ"), ('I', "ı")] {
    (one, other) = (u8(Int(short)), long.bytes[1])
    (flips[one & 63], flips[other & 63]) = (one ^ other, one ^ other)
  }

  flips
}

// What the letter that starts at `at` should become, given the marks in `blocks`.
pub spec fn converted(title: Str, case: Case, blocks: [Block], at: Int) -> [u8] {
  opaque

  claim 1 <= result.size <= 4
      or not starts_letter(title, at)
      or drops_dot(title, case, blocks, at) by {
    if starts_letter(title, at) { model.letter_around(title, at) }
  }

  last = at + letter_size(title, at) - 1
  if not (0 <= at <= last < title.size) { return [] }
  if kept_bit(blocks, at) { return title.bytes[at..=last] }
  if model.is_rare(title, at) { return utf8_of(Int(rare_result(title, case, blocks, at))) }
  if drops_dot(title, case, blocks, at) { return [] }
  if plain_i_bit(blocks, at) and model.is_any_i(byte_at(title, last - 1), title.bytes[last]) {
    return if wrong_case.wants_capital(blocks, at, case) { ['I'] } else { ['i'] }
  }

  if not wrong_case.is_in_wrong_case(title, last, case, blocks) { return title.bytes[at..=last] }
  other_case(byte_at(title, last - 1), title.bytes[last], foreign_bit(blocks, at))
}

// Whether a dot above starts here that's lost, though it's a letter of its own. A small i has a dot
// already, and a foreign house spelling has none to add.
pub spec fn drops_dot(title: Str, case: Case, blocks: [Block], at: Int) -> Bool {
  model.is_parted_dot(title, at)
    and not kept_bit(blocks, at)
    and (plain_i_bit(blocks, at)
      or not wrong_case.wants_capital(blocks, model.i_of_parted_dot(title, at), case))
}

pub spec fn convention_at(blocks: [Block], at: Int) -> Convention {
  if plain_i_bit(blocks, at) {
    :plain_i
  } else if foreign_bit(blocks, at) {
    :foreign
  } else {
    :turkish
  }
}

// The other case of a common letter, from its last byte and the one before it.
pub spec fn other_case(before: u8, byte: u8, is_foreign: Bool) -> [u8] {
  match (before, byte) {
    (_, 'i') => if is_foreign { ['I'] } else { [0xc4, 0xb0] }  // İ
    (_, 'I') => if is_foreign { ['i'] } else { [0xc4, 0xb1] }  // ı
    (0xc4, 0xb0) => ['i']
    (0xc4, 0xb1) => ['I']
    (0xc4 | 0xc5, 0x9e | 0x9f) => [before, byte ^ 1]
    else => if byte < 0x80 { [byte ^ 0x20] } else { [before, byte ^ 0x20] }
  }
}

// The earlier stages are done with the blocks.
pub spec fn is_ready(blocks: [Block], title: Str, case: Case) -> Bool {
  is_scanned(blocks, title)
    and wrong_case.marks_changes(blocks, title, case)
    and masking.keeps_whole_words(blocks, title)
    and masking.marks_whole_characters(blocks, title)
    and every at in 0..title.size { kept_bit(blocks, at) or not model.in_code(title, at) }
}

// The text has each letter's conversion, one after another, and the changes say where each is.
pub spec fn is_output(
  text: [u8],
  changes: [Changes],
  title: Str,
  case: Case,
  blocks: [Block],
) -> Bool {
  offsets.is_map(changes, title.size)
    and place(changes, title.size) == text.size
    and every at in 0..title.size {
      if starts_letter(title, at) {
        has_letter(text, changes, at, letter_size(title, at), converted(title, case, blocks, at))
      }
    }
}

// The `size` bytes at `at` in the source became these.
pub spec fn has_letter(text: [u8], changes: [Changes], at: Int, size: Int, letter: [u8]) -> Bool {
  appears_at(text, letter, place(changes, at))
    and place(changes, at + size) == place(changes, at) + letter.size
    and every inside in at..at + size {
      place(changes, inside) == place(changes, at) + min(inside - at, letter.size)
        and is_dropped(changes, inside) == (inside - at >= letter.size)
    }
}

// Leaves the output at the start of `out`, and returns its size. It uses up `bytes`.
pub inline fn write(
  title: Str,
  case: Case,
  work: Work,
  blocks: [Block],
  edit bytes: [u8],
  edit out: [u8],
  edit map: OffsetMap,
) -> Size {
  // Each copy takes a whole block, and no block's output is more than twice its size.
  require bytes.size >= (blocks.size + 1) * block_size,
    out.size >= (2 * blocks.size + 1) * block_size
  proved require is_ready(blocks, title, case),
    scan.is_copy(bytes, title),
    work is :uncommon_characters or model.is_ordinary(title)
  proved require map.source_size == title.size, offsets.is_unchanged(map.blocks())
  claim map.source_size == title.size,
    result <= out.size,
    is_output(out[..result], map.blocks(), title, case, blocks)

  var additions = List<Addition>()
  proof nothing_staged(bytes, map.blocks(), title, case, blocks)
  if work is :uncommon_characters {
    additions = change_rare_letters(title, case, blocks, edit bytes, edit map.blocks())
  } else {
    prove every at in 0..title.size { not is_single(title, case, blocks, at) } by {
      model.rare_letters_are_in_words(title, at)
      if model.is_parted_dot(title, at) { model.around_a_parted_dot(title, at) }
    }

    proof stage_past(bytes, map.blocks(), additions, title, case, blocks, 0, title.size)
  }

  spec (staged, rare) = (bytes, map.blocks())
  proof ready_to_lay_out(staged, rare, additions, title, case, blocks)
  end = write_blocks(blocks, edit bytes, edit out, edit map.blocks())
  proof after_layout(out, staged, map.blocks(), rare, additions, title, case, blocks)
  for _done, addition in additions {
    // Only the bytes that rare letters gained are still missing.
    invariant is_written(out, map.blocks(), additions[_done..], title, case, blocks)

    spec was = out
    proof addition_fits(out, map.blocks(), additions, _done, title, case, blocks)
    out[map.to_output(addition.at)] = addition.byte
    proof after_addition(out, was, map.blocks(), additions, _done, title, case, blocks)
  }

  proof all_written(out, map.blocks(), title, case, blocks)
  end - (blocks.size * block_size - title.size)
}

// Changes the common letters, and copies each byte to its place. Returns the last block's end.
inline fn write_blocks(
  blocks: [Block],
  edit bytes: [u8],
  edit out: [u8],
  edit changes: [Changes],
) -> Size {
  require changes.size == blocks.size,
    bytes.size >= (blocks.size + 1) * block_size,
    out.size >= (2 * blocks.size + 1) * block_size
  proved require can_lay_out(blocks, changes)
  claim has_changes(changes, old changes, blocks, blocks.size),
    result == start_of(changes, blocks.size)
  claim is_laid_out(out, blocks, old bytes, changes, blocks.size)

  var to: Size = 0
  bits.each_index(blocks.size, index => {
    invariant every at in index * block_size..bytes.size { bytes[at] == (old bytes)[at] }
    invariant has_changes(changes, old changes, blocks, index), to == start_of(changes, index)
    invariant to <= 2 * index * block_size, index == 0 or to > 0

    // The blocks before this one are in their places.
    invariant is_laid_out(out, blocks, old bytes, changes, index)

    edit source = bytes[index * block_size..][..2 * block_size]
    row = changed_row(blocks[index], source[..block_size])
    source[..block_size].copy_from(row)
    spec (was_out, was_changes) = (out, changes)
    changes[index] = with_common_letters(changes[index], blocks[index], to)
    to = copy_block(changes[index], row, source, edit out)
    proof lays_out_a_block(out, was_out, blocks, old bytes, changes, was_changes, row, index)
  })

  to
}

// The last bytes of the i's that change their size: those that change between i and İ or between ı
// and I, and every İ and ı of a foreign house spelling.
inline fn resized(block: Block) -> u64 {
  shrinking = block.second & (block.changed | block.plain_i)
  growing = block.changed & ~(block.second | block.foreign | block.plain_i)
  (shrinking | growing) & block.any_i & ~block.kept
}

// Changes the last byte of each common letter that's in the wrong case, or that changes its size.
inline fn changed_row(block: Block, source: [u8]) -> Row {
  require source.size == block_size
  claim every k in 0..block_size { result[k] == changed_byte(block, k, source[k]) }

  // Resizing an i changes its case, so one that's in the right case is flipped as well.
  turkish_i = resized(block)
  to_flip = (block.changed & ~block.kept) ^ turkish_i
  var row: Row = [0; block_size], others: Row = [0; block_size]
  for k in 0..block_size { row[k] = flipped(source[k], has(to_flip, k)) }
  for k in 0..block_size { others[k] = row[k] ^ turkish_i_flips[Int(source[k] & 63)] }
  for k in 0..block_size {
    row[k] = if has(turkish_i, k) { others[k] } else { row[k] }
  }

  row
}

// Adds the i's that grow or shrink to a block's other changes.
inline fn with_common_letters(rare: Changes, block: Block, start: Size) -> Changes {
  Changes {
    start,
    added: rare.added | (resized(block) & ~block.second),
    dropped: rare.dropped | (resized(block) & block.second),
  }
}

// Copies a block to its place, and returns where it ends. `source` begins with the same row.
inline fn copy_block(changes: Changes, row: Row, source: [u8], edit out: [u8]) -> Size {
  require source.size == 2 * block_size
  proved require source[..block_size] == row[..], changes.start + 3 * block_size <= out.size
  proved require (changes.added & changes.dropped) == 0,
    changes.start > 0 or not has_bit(changes.dropped, 0)
  claim result == changes.counted(block_size), result > 0
  claim keeps_earlier_bytes(out, old out, changes), is_copied(out, row, changes, block_size)

  var to: Int = changes.start
  out[to..][..block_size].copy_from(row)
  spec var done = 0
  for lane in bits.lanes(changes.added | changes.dropped) {
    invariant 0 <= done <= _rest.lane(), every k in done.._rest.lane() { is_unresized(changes, k) }
    invariant to + done == changes.counted(done),
      every k in done..block_size { out[to + k] == row[k] }

    // The lanes that are done are in their places, and no later copy writes over them.
    invariant is_copied(out, row, changes, done)

    proof copies_a_run(out, row, changes, done, lane)
    spec was = out

    // This is the first byte of İ and ı. If the letter shrinks, the copy writes over it.
    out[to + lane] = 0xc4
    to += 2 * Int((changes.added >> lane) & 1) - 1
    out[to + lane..][..block_size].copy_from(source[lane..][..block_size])
    proof copies_a_resized_byte(out, was, row, changes, lane)
    spec done = lane + 1
  }

  proof copies_a_run(out, row, changes, done, block_size)
  to + block_size
}

// Changes each rare letter in `bytes`, and marks those whose size changes in `changes`. It also
// drops the dots that are parted from their i and not wanted. Returns the bytes that there wasn't
// room for.
fn change_rare_letters(
  title: Str,
  case: Case,
  blocks: [Block],
  edit bytes: [u8],
  edit changes: [Changes],
) -> List<Addition> {
  proved require is_ready(blocks, title, case),
    is_staged(bytes, changes, [], title, case, blocks, 0)
  claim is_staged(bytes, changes, result, title, case, blocks, title.size)

  var additions = List<Addition>()
  spec var done = 0
  for index in 0..blocks.size {
    invariant is_staged(bytes, changes, additions, title, case, blocks, done),
      has_none_to_stage(title, case, blocks, done, index * block_size)

    proof rare_by_mask(blocks, title, case, index)
    block = blocks[index]
    for lane in bits.lanes(maybe_single(block)) {
      invariant is_staged(bytes, changes, additions, title, case, blocks, done),
        has_none_to_stage(title, case, blocks, done, index * block_size + _rest.lane())

      at = index * block_size + lane
      proof stage_past(bytes, changes, additions, title, case, blocks, done, at)
      if has(block.rare, lane) {
        change_rare_letter(title, at, case, blocks, edit bytes, edit changes, edit additions)
      } else if is_spare_dot(title, at, case, blocks) {
        spec (was_bytes, was_changes) = (bytes, changes)
        proof before_staging(bytes, changes, additions, title, case, blocks, at)
        drop_dot(title, at, edit bytes, edit changes)
        proof stages_a_dot(
          bytes, changes, was_bytes, was_changes, additions, title, case, blocks, at,
        )
      }

      spec done = at + 1
    }
  }

  additions
}

// A dot is an uncommon character in a word. Only the next block says whether one starts in the last
// lane, so that's always tried.
inline fn maybe_single(block: Block) -> u64 {
  (block.rare | (block.word & ((block.unclassified >> 1) | bit(63)))) & ~block.kept
}

// Whether a parted dot is at `at`, and its i comes out small or is in a foreign house spelling.
inline fn is_spare_dot(title: Str, at: Size, case: Case, blocks: [Block]) -> Bool {
  require at < title.size < blocks.size * block_size
  claim if model.in_word(title, at) and not model.is_rare(title, at) and not kept_bit(blocks, at) {
    result == drops_dot(title, case, blocks, at)
  }

  i = letters.i_of_parted_dot(title, at) else return false
  is_small = masking.wanted_at(title, blocks, i, case) is :lower
  is_small or has(blocks[block_of(at)].plain_i, lane_of(at))
}

// Changes the rare letter at `at` in `bytes`, and notes what it gains or loses.
inline fn change_rare_letter(
  title: Str,
  at: Size,
  case: Case,
  blocks: [Block],
  edit bytes: [u8],
  edit changes: [Changes],
  edit additions: List<Addition>,
) {
  proved require is_ready(blocks, title, case),
    is_single(title, case, blocks, at),
    model.is_rare(title, at),
    is_staged(bytes, changes, additions, title, case, blocks, at)
  claim is_staged(bytes, changes, additions, title, case, blocks, at + 1) by {
    stages_a_letter(
      bytes,
      changes,
      additions,
      old bytes,
      old changes,
      old additions,
      title,
      case,
      blocks,
      at,
    )
  }

  (letter, size) = rare_letter(title, at, case, blocks)
  put_letter(letter, at, size, edit bytes, edit changes, edit additions)
}

// Writes a letter over the `size` bytes at `at`, and notes what it gains or loses.
inline fn put_letter(
  letter: Char,
  at: Size,
  size: Size,
  edit bytes: [u8],
  edit changes: [Changes],
  edit additions: List<Addition>,
) {
  proved require 1 <= size <= 4,
    letter.utf8_size() <= size + 1,
    at + size <= min(bytes.size, changes.size * block_size)
  claim puts_letter(
    bytes,
    changes,
    additions,
    old bytes,
    old changes,
    old additions,
    at,
    size,
    utf8_of(Int(letter)),
  )

  new_size = letter.utf8_size()
  last = at + size - 1
  for k in 0..min(size, new_size) - 1 {
    invariant every other in 0..bytes.size {
      bytes[other]
        == if at <= other < at + k { utf8_of(Int(letter))[other - at] } else { (old bytes)[other] }
    }

    bytes[at + k] = utf8_byte(letter, k)
  }

  // The last byte stays last, since a dropped byte is written over the one before it.
  bytes[last] = utf8_byte(letter, new_size - 1)
  for gone in at + min(new_size, size)..at + size {
    invariant every other in 0..changes.size * block_size {
      is_dropped(changes, other)
        == (is_dropped(old changes, other) or at + new_size <= other < gone)
    }

    changes[block_of(gone)].dropped |= bit(lane_of(gone))
  }

  if new_size > size {
    additions.push(Addition { at: last, byte: utf8_byte(letter, size - 1) })
    changes[block_of(last)].added |= bit(lane_of(last))
  }
}

// Drops the two bytes of the dot above at `at`.
fn drop_dot(title: Str, at: Size, edit bytes: [u8], edit changes: [Changes]) {
  proved require 0 < at, at + 2 <= min(title.size, min(bytes.size, changes.size * block_size))
  claim drops_two_bytes(bytes, changes, old bytes, old changes, title, at)

  // Both are written over the byte before them, so the last has to put that back.
  bytes[at + 1] = title[at - 1]
  changes[block_of(at)].dropped |= bit(lane_of(at))
  changes[block_of(at + 1)].dropped |= bit(lane_of(at + 1))
}

// Returns what the rare letter at `at` becomes, and the number of bytes that it replaces.
fn rare_letter(title: Str, at: Size, case: Case, blocks: [Block]) -> (Char, Size) {
  require at < title.size < blocks.size * block_size, title.is_boundary(at)
  claim result.0.utf8_size() <= result.1 + 1,
    if model.is_rare(title, at) { result.1 == letter_size(title, at) }
  claim if plain_i_bit(blocks, at) and title[at] is 'i' | 'I' {
    result.0 == if wrong_case.wants_capital(blocks, at, case) { 'I' } else { 'i' }
  }

  claim if title[at] == 'I' and result.1 == 1 and wrong_case.wants_capital(blocks, at, case) {
    result.0 == 'I'
  }

  claim if appears_at(title.bytes, "\u{b5}", at)
      and not (case is :title
        and masking.capital_bit(blocks, at)
        and masking.capital_bit(blocks, at + 1)) {
    result.0 == '\u{b5}'
  }

  claim never panics
  claim terminates

  block = blocks[block_of(at)]
  lane = lane_of(at)
  wanted = masking.wanted_at(title, blocks, at, case)
  convention = if has(block.plain_i, lane) {
    Convention.plain_i
  } else if has(block.foreign, lane) {
    Convention.foreign
  } else {
    Convention.turkish
  }

  letters.change_case_at(title, at, wanted, convention, other => is_in_word(blocks, other))
}

fn utf8_byte(char: Char, index: Size) -> u8 {
  require index < char.utf8_size()
  claim char.utf8_size() == utf8_of(Int(char)).size, result == utf8_of(Int(char))[index]

  size = char.utf8_size()
  shifted = Int(char) >> (6 * (size - 1 - index))
  prefixes: [u8; 4] = [0x00, 0xc0, 0xe0, 0xf0]
  if index == 0 { prefixes[size - 1] | u8(shifted) } else { 0x80 | u8(shifted & 0x3f) }
}
