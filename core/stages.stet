// Takes a title through the three stages. A short one's working memory is on the stack.

import ./bits { block_size }
import ./letters { Case }
import ./lexicon { Lexicon }
import ./offsets { OffsetMap, max_short_blocks }
import ./rewrite
import ./scan { Block, Work }

// The working memory for a long title.
pub data Scratch { blocks: List<Block> = [], rows: List<u8> = [] }

// The standard check for UTF-8 begins by searching for a byte beyond ASCII, which costs a wrongly
// predicted branch. So the output is checked behind these eight bytes, which are six spaces and a
// ç.
const lead_in: u64 = 0xa7c3_2020_2020_2020

// Replaces `text` and `map` with the converted title's.
pub inline fn run(
  title: Str,
  case: Case,
  names: Lexicon,
  edit scratch: Scratch,
  edit text: Text,
  edit map: OffsetMap,
) {
  if scan.block_count(title) <= max_short_blocks {
    run_short(title, case, names, edit text, edit map)
  } else {
    run_long(title, case, names, edit scratch, edit text, edit map)
  }
}

simd fn run_short(title: Str, case: Case, names: Lexicon, edit text: Text, edit map: OffsetMap) {
  require title.size < max_short_blocks * block_size

  var room = [Block {}; max_short_blocks], bytes = [u8(0); (max_short_blocks + 1) * block_size]
  edit blocks = room[..scan.block_count(title)]
  scan.read(title, edit bytes, edit blocks)
  work = scan.find_changes(proof_only(title), case, edit blocks)
  map.reset(title.size)
  text.clear()
  if work is :nothing { return text.add(title) }
  var rows = [u8(0); 2 * (max_short_blocks + 1) * block_size]
  size = change(title, case, names, work, edit blocks, edit bytes, edit rows, edit map)
  text.add(output(rows, size))
}

simd fn run_long(
  title: Str,
  case: Case,
  names: Lexicon,
  edit scratch: Scratch,
  edit text: Text,
  edit map: OffsetMap,
) {
  // The scan's copy of the title is finished with before `text` is written, so they share memory.
  var bytes = replace(edit text, "").into_bytes(), size: Size? = none
  scan.read_any(title, edit bytes, edit scratch.blocks)
  work = scan.find_changes(proof_only(title), case, edit scratch.blocks)
  map.reset(title.size)
  if work is not :nothing {
    scratch.rows.grow_to(2 * (scratch.blocks.size + 1) * block_size, 0)
    size =
      change(title, case, names, work, edit scratch.blocks, edit bytes, edit scratch.rows, edit map)
  }

  bytes.clear()
  text = bytes.into_text() else panic("it's empty")
  text.add(if size is some(written) { output(scratch.rows, written) } else { title })
}

// `rows` holds the title's two rows of spaced words, and then the output in their place. Returns
// the output's size.
inline fn change(
  title: Str,
  case: Case,
  names: Lexicon,
  work: Work,
  edit blocks: [Block],
  edit bytes: [u8],
  edit rows: [u8],
  edit map: OffsetMap,
) -> Size {
  scan.space_words(proof_only(title), bytes, blocks, edit rows)
  lexicon.mark(names, title, work, rows, edit blocks)
  rows.store_le64(0, lead_in)
  rewrite.write(title, case, work, blocks, edit bytes, edit rows[8..], edit map)
}

inline fn output(rows: [u8], size: Size) -> Str {
  (rows[..8 + size].utf8() else panic("whole letters were written"))[8..]
}
