// Takes a title through the three stages. A short one's working memory is on the stack.

import ./bits { block_size }
import ./letters { Case }
import ./lexicon { Lexicon }
import ./offsets { OffsetMap, max_short_blocks }
import ./rewrite
import ./scan { Block, Scan, Work }

// The working memory for a long title.
pub data Scratch { scanned: Scan = Scan {}, rows: List<u8> = [] }

// Replaces `text` and `map` with the converted title's.
pub inline fn run(
  title: Str,
  case: Case,
  names: Lexicon,
  edit scratch: Scratch,
  edit text: Text,
  edit map: OffsetMap,
) {
  // Each short size has its own copy of the code, which needs no loop over the blocks.
  match scan.block_count(title) {
    1 => run_short<1>(title, case, names, edit text, edit map)
    2 => run_short<2>(title, case, names, edit text, edit map)
    3 => run_short<3>(title, case, names, edit text, edit map)
    else => run_long(title, case, names, edit scratch, edit text, edit map)
  }
}

simd fn run_short<count>(
  title: Str,
  case: Case,
  names: Lexicon,
  edit text: Text,
  edit map: OffsetMap,
) {
  require scan.block_count(title) == count, count <= max_short_blocks

  var blocks = [Block {}; count], bytes = [u8(0); (max_short_blocks + 1) * block_size]
  scan.read(title, edit bytes, edit blocks)
  work = scan.find_changes(case, edit blocks)
  map.reset(title.size)
  text.clear()
  if work is :nothing { return text.add(title) }
  var rows = [u8(0); (2 * max_short_blocks + 1) * block_size]
  change(title, case, names, work, edit blocks, edit bytes, edit rows, edit text, edit map)
}

simd fn run_long(
  title: Str,
  case: Case,
  names: Lexicon,
  edit scratch: Scratch,
  edit text: Text,
  edit map: OffsetMap,
) {
  scratch.scanned.read(title)
  edit blocks = scratch.scanned.blocks[..]
  edit bytes = scratch.scanned.bytes[..]
  work = scan.find_changes(case, edit blocks)
  map.reset(title.size)
  text.clear()
  if work is :nothing { return text.add(title) }
  scratch.rows.grow_to((2 * blocks.size + 1) * block_size, 0)
  change(title, case, names, work, edit blocks, edit bytes, edit scratch.rows, edit text, edit map)
}

// `rows` holds the title's two rows of spaced words, and then the output in their place.
inline fn change(
  title: Str,
  case: Case,
  names: Lexicon,
  work: Work,
  edit blocks: [Block],
  edit bytes: [u8],
  edit rows: [u8],
  edit text: Text,
  edit map: OffsetMap,
) {
  scan.space_words(bytes, blocks, edit rows)
  lexicon.mark(names, title, work, rows, edit blocks)
  size = rewrite.write(title, case, work, blocks, edit bytes, edit rows, edit map)
  text.add(rows[..size].utf8() else panic("whole letters were written"))
}
