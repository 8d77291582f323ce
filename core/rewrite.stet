// The last stage: writes the output and its offset map from a title's masks.
//
// A common letter changes case by some bits of its last byte, so a whole block is changed where it
// lies. Wherever a letter gains or loses a byte, the rest of the block is then copied out again,
// one place further on or back. Rare letters are changed singly first, and resized in the same way.

part proofs/layout

import masks { Lane64 }
import ./bits { Row, bit, block_of, block_size, has, lane_of }
import ./letters { Case, Convention }
import ./offsets { Changes, OffsetMap, is_added, is_dropped, place, width }
import ./scan { Block, Work, flipped, is_in_word }

// A byte that a rare letter gained, and the source offset of the byte that it goes before.
type Addition { at: Size, byte: u8 }

// Takes the low six bits of the last byte of an i, İ, ı or I. Gives the bits that change when it
// becomes its other Turkish case.
const turkish_i_flips: Row = {
  var flips: Row = [0; block_size]
  for (short, long) in [('i', "İ"), ('I', "ı")] {
    (one, other) = (u8(Int(short)), long.bytes[1])
    (flips[one & 63], flips[other & 63]) = (one ^ other, one ^ other)
  }

  flips
}

// Leaves the output at the start of `out`, and returns its size. It uses up `bytes`.
pub inline fn write(
  title: Str,
  case: Case,
  work: Work,
  blocks: [Block],
  edit bytes: [u8],
  edit out: [u8],
  edit map: OffsetMap,
) -> Size {
  // Each copy takes a whole block, and no block's output is more than twice its size.
  require bytes.size >= (blocks.size + 1) * block_size,
    out.size >= (2 * blocks.size + 1) * block_size

  edit changes = map.blocks()
  var additions = List<Addition>()
  if work is :rare_letters {
    additions = change_rare_letters(title, case, blocks, edit bytes, edit changes)
  }

  end = write_blocks(blocks, edit bytes, edit out, edit changes)
  for addition in additions { out[map.to_output(addition.at)] = addition.byte }
  end - (blocks.size * block_size - title.size)
}

// Changes the common letters, and copies each byte to its place. Returns the last block's end.
inline fn write_blocks(
  blocks: [Block],
  edit bytes: [u8],
  edit out: [u8],
  edit changes: [Changes],
) -> Size {
  require changes.size == blocks.size,
    bytes.size >= (blocks.size + 1) * block_size,
    out.size >= (2 * blocks.size + 1) * block_size
  proved require can_lay_out(blocks, changes)
  claim has_changes(changes, old changes, blocks, blocks.size),
    result == start_of(changes, blocks.size)
  claim is_laid_out(out, blocks, old bytes, changes, blocks.size)

  var to: Size = 0
  bits.each_index(blocks.size, index => {
    invariant every at in index * block_size..bytes.size { bytes[at] == (old bytes)[at] }
    invariant has_changes(changes, old changes, blocks, index), to == start_of(changes, index)
    invariant to <= 2 * index * block_size, index == 0 or to > 0
    invariant is_laid_out(out, blocks, old bytes, changes, index)

    edit source = bytes[index * block_size..][..2 * block_size]
    row = changed_row(blocks[index], source[..block_size])
    source[..block_size].copy_from(row)
    spec (was_out, was_changes) = (out, changes)
    changes[index] = with_common_letters(changes[index], blocks[index], to)
    to = copy_block(changes[index], row, source, edit out)
    proof lays_out_a_block(out, was_out, blocks, old bytes, changes, was_changes, row, index)
  })

  to
}

// The last bytes of the i's that change between i and İ, or between ı and I.
inline fn resized(block: Block) -> u64 {
  block.changed & ~block.kept & block.any_i & (block.second | ~block.foreign)
}

// Changes the last byte of each common letter that's in the wrong case.
inline fn changed_row(block: Block, source: [u8]) -> Row {
  require source.size == block_size
  claim every k in 0..block_size { result[k] == changed_byte(block, k, source[k]) }

  (changed, turkish_i) = (block.changed & ~block.kept, resized(block))
  var row: Row = [0; block_size], others: Row = [0; block_size]
  for k in 0..block_size { others[k] = source[k] ^ turkish_i_flips[Int(source[k] & 63)] }
  for k in 0..block_size { row[k] = flipped(source[k], has(changed, k)) }
  for k in 0..block_size {
    row[k] = if has(turkish_i, k) { others[k] } else { row[k] }
  }

  row
}

// Adds the i's that grow or shrink to a block's other changes.
inline fn with_common_letters(rare: Changes, block: Block, start: Size) -> Changes {
  Changes {
    start,
    added: rare.added | (resized(block) & ~block.second),
    dropped: rare.dropped | (resized(block) & block.second),
  }
}

// Copies a block to its place, and returns where it ends. `source` begins with the same row.
inline fn copy_block(changes: Changes, row: Row, source: [u8], edit out: [u8]) -> Size {
  require source.size == 2 * block_size
  proved require source[..block_size] == row[..], changes.start + 3 * block_size <= out.size
  proved require (changes.added & changes.dropped) == 0,
    changes.start > 0 or not has_bit(changes.dropped, 0)
  claim result == changes.counted(block_size), result > 0
  claim keeps_earlier_bytes(out, old out, changes), is_copied(out, row, changes, block_size)

  var to: Int = changes.start
  out[to..][..block_size].copy_from(row)
  spec var done = 0
  for lane in bits.lanes(changes.added | changes.dropped) {
    invariant 0 <= done <= _rest.lane(), every k in done.._rest.lane() { is_unresized(changes, k) }
    invariant to + done == changes.counted(done),
      every k in done..block_size { out[to + k] == row[k] }
    invariant keeps_earlier_bytes(out, old out, changes), is_copied(out, row, changes, done)

    proof copies_a_run(out, row, changes, done, lane)
    spec was = out

    // This is the first byte of İ and ı. If the letter shrinks, the copy writes over it.
    out[to + lane] = 0xc4
    to += 2 * Int((changes.added >> lane) & 1) - 1
    prove to + lane + 1 == changes.counted(lane + 1)
    out[to + lane..][..block_size].copy_from(source[lane..][..block_size])
    proof copies_a_resized_byte(out, was, row, changes, lane)
    spec done = lane + 1
  }

  proof copies_a_run(out, row, changes, done, block_size)
  to + block_size
}

// Changes each rare letter in `bytes`, and marks those whose size changes in `changes`. Returns the
// bytes that there wasn't room for.
fn change_rare_letters(
  title: Str,
  case: Case,
  blocks: [Block],
  edit bytes: [u8],
  edit changes: [Changes],
) -> List<Addition> {
  var additions = List<Addition>()
  for index in 0..blocks.size {
    for lane in bits.lanes(blocks[index].rare & ~blocks[index].kept) {
      at = index * block_size + lane
      (letter, size) = rare_letter(title, at, case, blocks)
      new_size = letter.utf8_size()
      last = at + size - 1
      for k in 0..min(size, new_size) - 1 { bytes[at + k] = utf8_byte(letter, k) }

      // The last byte stays last, since a dropped byte is written over the one before it.
      bytes[last] = utf8_byte(letter, new_size - 1)
      for gone in at + new_size..=last { changes[block_of(gone)].dropped |= bit(lane_of(gone)) }

      // No letter grows by more than one byte.
      if new_size > size {
        additions.push(Addition { at: last, byte: utf8_byte(letter, size - 1) })
        changes[block_of(last)].added |= bit(lane_of(last))
      }
    }
  }

  additions
}

// Returns what the rare letter at `at` becomes, and the number of bytes that it replaces.
fn rare_letter(title: Str, at: Size, case: Case, blocks: [Block]) -> (Char, Size) {
  block = blocks[block_of(at)]
  lane = lane_of(at)
  wanted = if case is :title and not has(block.initial, lane) { Case.lower } else { case }
  convention = if has(block.foreign, lane) { Convention.foreign } else { Convention.turkish }
  (letter, size) = letters.change_case_at(title, at, wanted, convention)
  ends_word = at > 0 and is_in_word(blocks, at - 1) and not is_in_word(blocks, at + size)
  if wanted is :lower and ends_word and title[at..at + size] == "Σ" { return ('ς', size) }
  (letter, size)
}

fn utf8_byte(char: Char, index: Size) -> u8 {
  size = char.utf8_size()
  shifted = Int(char) >> (6 * (size - 1 - index))
  prefixes: [u8; 4] = [0x00, 0xc0, 0xe0, 0xf0]
  if index == 0 { prefixes[size - 1] | u8(shifted) } else { 0x80 | u8(shifted & 0x3f) }
}
