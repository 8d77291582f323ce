// Takes a title through the stages, in this order. A short one's working memory is on the stack.
//
// 1. `scan` describes it by masks, and keeps its codes.
// 2. `abbreviations` marks their capitals, for title text only.
// 3. `house` marks the house spellings, if any are listed.
// 4. `wrong_case` marks the letters to change. With nothing to change, the title is just copied.
// 5. `lexicon` marks the foreign words, and keeps the protected spellings.
// 6. `rewrite` writes the text and its offset map.

part proofs/stages

import ./abbreviations
import ./bits { block_size }
import ./keys { Keys }
import ./letters { Case }
import ./lexicon { Lexicon }
import ./masking { Block }
import ./model { letter_size, starts_letter }
import ./offsets { Changes, OffsetMap, max_short_blocks, place }
import ./rewrite { converted }
import ./scan
import ./spaced { Phrase }
import ./title_words
import ./wrong_case { Work }

// The working memory for a long title, and for finding house spellings.
pub data Workspace { blocks: List<Block> = [], rows: List<u8> = [], keys: Keys? = none }

// The standard check for UTF-8 begins by searching for a byte beyond ASCII, which costs a wrongly
// predicted branch. So the output is checked behind these eight bytes, which are six spaces and a
// ç.
const lead_in: u64 = 0xa7c3_2020_2020_2020

// The blocks as they ended up, which say what was kept, restored or taken for foreign.
pub type Marks = ProofOnly<List<Block>>

// The text and the map are those of the title's conversion, which spares or restores what's listed
// and nothing else.
pub spec fn is_conversion(
  text: [u8],
  map: OffsetMap,
  title: Str,
  case: Case,
  names: Lexicon,
  blocks: [Block],
) -> Bool {
  map.source_size == title.size
    and rewrite.is_ready(blocks, title, case)
    and rewrite.is_output(text, map.blocks(), title, case, blocks)
    and spares(names, title, case, blocks)
    and lexicon.marks_only_listed(names, title, blocks)
    and names.house.has_marked(title, case, blocks)
}

spec fn spares(names: Lexicon, title: Str, case: Case, blocks: [Block]) -> Bool {
  opaque

  every phrase: Phrase {
    every start in 0..title.size {
      every at in start..model.occurrence_end(phrase, title, start) {
        if lexicon.is_listed(names, phrase) and starts_letter(title, at) {
          is_spared(phrase, title, case, blocks, at)
        }
      }
    }
  }
}

// A protected letter stays as it is, and in an ordinary title a foreign i or I stays in ASCII.
pub spec fn is_spared(phrase: Phrase, title: Str, case: Case, blocks: [Block], at: Int) -> Bool {
  letter = converted(title, case, blocks, at)
  if phrase.is_strict { return is_unaltered(letter, title, at) }
  not (model.is_ordinary(title) and model.byte_at(title, at) is 'i' | 'I')
    or letter == ['i']
    or letter == ['I']
}

pub spec fn is_unaltered(letter: [u8], title: Str, at: Int) -> Bool {
  letter.size == letter_size(title, at) and appears_at(title.bytes, letter, at)
}

// Replaces `text` and `map` with the converted title's.
pub inline fn run(
  title: Str,
  case: Case,
  names: Lexicon,
  edit workspace: Workspace,
  edit text: Text,
  edit map: OffsetMap,
) -> Marks {
  claim is_conversion(text.bytes, map, title, case, names, result)

  if scan.block_count(title) <= max_short_blocks {
    run_short(title, case, names, edit workspace.keys, edit text, edit map)
  } else {
    run_long(title, case, names, edit workspace, edit text, edit map)
  }
}

simd fn run_short(
  title: Str,
  case: Case,
  names: Lexicon,
  edit keys: Keys?,
  edit text: Text,
  edit map: OffsetMap,
) -> Marks {
  require title.size < max_short_blocks * block_size
  claim is_conversion(text.bytes, map, title, case, names, result)

  var room = [Block {}; max_short_blocks], bytes = [u8(0); (max_short_blocks + 1) * block_size]
  edit blocks = room[..scan.block_count(title)]
  scan.read(title, edit bytes, edit blocks)
  work = prepare(title, case, names, bytes, edit keys, edit blocks)
  map.reset(title.size)
  text.clear()
  if work is :nothing {
    proof nothing_changes(map, title, case, names, blocks)
    text.add(title)
    return proof_only(blocks)
  }

  var rows = [u8(0); 2 * (max_short_blocks + 1) * block_size]
  size = change(title, case, names, work, edit blocks, edit bytes, edit rows, edit map)
  text.add(output(rows, size))
  proof_only(blocks)
}

simd fn run_long(
  title: Str,
  case: Case,
  names: Lexicon,
  edit workspace: Workspace,
  edit text: Text,
  edit map: OffsetMap,
) -> Marks {
  claim is_conversion(text.bytes, map, title, case, names, result)

  // The scan's copy of the title is finished with before `text` is written, so they share memory.
  var bytes = replace(edit text, "").into_bytes(), size: Size? = none
  scan.read_any(title, edit bytes, edit workspace.blocks)
  work = prepare(title, case, names, bytes, edit workspace.keys, edit workspace.blocks)
  map.reset(title.size)
  if work is not :nothing {
    workspace.rows.grow_to(2 * (workspace.blocks.size + 1) * block_size, 0)
    size = change(
      title,
      case,
      names,
      work,
      edit workspace.blocks,
      edit bytes,
      edit workspace.rows,
      edit map,
    )
  } else {
    proof nothing_changes(map, title, case, names, workspace.blocks)
  }

  bytes.clear()
  text = bytes.into_text() else panic("it's empty")
  text.add(if size is some(written) { output(workspace.rows, written) } else { title })
  proof_only(workspace.blocks)
}

// Marks the abbreviations, then the house spellings, which override them, and then the letters that
// are in the wrong case by their capitals.
inline fn prepare(
  title: Str,
  case: Case,
  names: Lexicon,
  bytes: [u8],
  edit keys: Keys?,
  edit blocks: [Block],
) -> Work {
  proved require bytes.size > blocks.size * block_size, scan.is_copy(bytes, title)
  proved require scan.is_scanned(blocks, title),
    scan.keeps_only_codes(blocks, title),
    masking.has_no_spelling_marks(blocks)
  claim has_found_changes(blocks, title, case, names, result)

  if case is :title { abbreviations.mark(title, bytes, edit blocks) }
  names.house.mark(title, case, bytes, edit keys, edit blocks)
  spec restored = blocks
  work = wrong_case.mark(proof_only(title), case, edit blocks)
  proof masking.same_spelling_bits(blocks, restored)
  work
}

// `rows` holds the title's two rows of spaced words, and then the output in their place. Returns
// the output's size.
inline fn change(
  title: Str,
  case: Case,
  names: Lexicon,
  work: Work,
  edit blocks: [Block],
  edit bytes: [u8],
  edit rows: [u8],
  edit map: OffsetMap,
) -> Size {
  proved require bytes.size >= (blocks.size + 1) * block_size,
    rows.size >= 2 * (blocks.size + 1) * block_size
  proved require has_found_changes(blocks, title, case, names, work), scan.is_copy(bytes, title)
  proved require map.source_size == title.size, offsets.is_unchanged(map.blocks())
  claim has_output(rows, result),
    is_conversion(rows[8..8 + result], map, title, case, names, blocks)

  title_words.space_words(proof_only(title), bytes, blocks, edit rows)
  lexicon.mark(names, title, work, rows, edit blocks)
  proof after_marking(blocks, old blocks, title, case, names, work)
  rows.store_le64(0, lead_in)
  size = rewrite.write(title, case, work, blocks, edit bytes, edit rows[8..], edit map)
  proof output_is_text(rows[8..8 + size], map.blocks(), title, case, blocks, 0)
  size
}

spec fn has_output(rows: [u8], size: Int) -> Bool {
  0 <= size <= rows.size - 8 and is_utf8(rows[..8]) and is_utf8(rows[8..8 + size])
}

inline fn output(rows: [u8], size: Size) -> Str {
  proved require has_output(rows, size)
  claim result.bytes == rows[8..8 + size]

  (rows[..8 + size].utf8() else panic("whole letters were written"))[8..]
}
