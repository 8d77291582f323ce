// The last stage: writes the output and its offset map from a title's masks.
//
// Most letters change case by one bit, so a whole block is changed where it lies. The spans between
// the letters that change their size are then copied out, and only those letters are written
// singly.

import ./bits { advance, block_size, has }
import ./letters { Case, Convention }
import ./offsets { OffsetMap }
import ./scan { Block, Scan, flipped, is_in_word }

// No block's output is more than twice its size, and a span is always copied as a whole block.
const block_room = 4 * block_size

// Leaves the output at the start of `out`, and returns its size. It uses up `scan.bytes`.
pub simd fn write(
  title: Str,
  case: Case,
  edit scan: Scan,
  edit out: List<u8>,
  edit offsets: OffsetMap,
) -> Size {
  offsets.reset(title.size)
  edit bytes = scan.bytes[..]
  var from = 0, to = 0, last_initial: u64 = 0
  for index, block in scan.blocks {
    start = index * block_size
    end = start + block_size
    capitals = match case {
      :upper => ~u64(0)
      :lower => 0
      :title => block.initial | (advance(block.initial, last_initial) & block.second)
    }

    last_initial = block.initial
    changed = ((block.lower & capitals) | (block.upper & ~capitals)) & ~block.kept
    resized = changed & block.any_i & (block.second | ~block.foreign)
    edit row = bytes[start..][..block_size]
    for k in 0..block_size { row[k] = flipped(row[k], has(changed & ~resized, k)) }

    out.grow_to(to + block_room, 0)
    edit room = out[..]
    rare = block.rare & ~block.kept
    var stops = resized | rare
    while stops != 0 {
      lane = stops.trailing_zeros()
      stops &= stops - 1
      at = start + lane
      room[to..][..block_size].copy_from(bytes[from..][..block_size])
      to += at - from
      if has(rare, lane) {
        (letter, size) = rare_letter(title, at, case, scan.blocks)
        store_char(edit room[to..], letter)
        offsets.replace(at, size, letter.utf8_size())
        (from, to) = (at + size, to + letter.utf8_size())
      } else {
        // An ı or İ takes back its first byte, which has been copied, and becomes one byte.
        shrinks = Int(bytes[at] >> 7)
        room.store_le16(to - shrinks, other_i(bytes[at]))
        (from, to) = (at + 1, to + 2 - 2 * shrinks)
      }
    }

    // A rare letter may have reached into the next block.
    if from < end {
      room[to..][..block_size].copy_from(bytes[from..][..block_size])
      (from, to) = (end, to + end - from)
    }

    offsets.finish_block(index, added: resized & ~block.second, dropped: resized & block.second)
  }

  to - (from - title.size)
}

// Takes the last byte of an I, i, İ or ı. Returns its other Turkish case, first byte lowest.
inline fn other_i(last_byte: u8) -> u16 {
  // Bit 7 tells the long letters from the short, bit 5 tells I from i, and bit 0 tells İ from ı.
  others: [u16; 4] = [0xb1c4, 0xb0c4, 0x69, 0x49]
  others[if last_byte >= 0x80 { 2 + (last_byte & 1) } else { (last_byte >> 5) & 1 }]
}

// Returns what the rare letter at `at` becomes, and the number of bytes that it replaces.
fn rare_letter(title: Str, at: Size, case: Case, blocks: [Block]) -> (Char, Size) {
  block = blocks[bits.block_of(at)]
  lane = bits.lane_of(at)
  wanted = if case is :title and not has(block.initial, lane) { Case.lower } else { case }
  convention = if has(block.foreign, lane) { Convention.foreign } else { Convention.turkish }
  (letter, size) = letters.change_case_at(title, at, wanted, convention)
  ends_word = at > 0 and is_in_word(blocks, at - 1) and not is_in_word(blocks, at + size)
  if wanted is :lower and ends_word and title[at..at + size] == "Σ" { return ('ς', size) }
  (letter, size)
}

fn store_char(edit out: [u8], char: Char) {
  code = Int(char)
  size = char.utf8_size()
  prefixes: [u8; 4] = [0x00, 0xc0, 0xe0, 0xf0]
  out[0] = prefixes[size - 1] | u8(code >> (6 * (size - 1)))
  for k in 1..size { out[k] = 0x80 | u8((code >> (6 * (size - 1 - k))) & 0x3f) }
}
