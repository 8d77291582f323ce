// Marks the common letters that are in the wrong case, and says how much work is left to do.

part proofs/wrong_case

import masks { Lane64 }
import ./bits { advance, block_size }
import ./letters { Case }
import ./masking { Block, block_before, capital_bit, changed_bit, has_same_spelling_marks }
import ./model { byte_at }
import ./scan { is_scanned, keeps_only_codes, scanned_at }

// What has to change in a title, unless it's protected. `letters_but_no_i` may include ı and İ,
// which change alike in foreign words. `uncommon_characters` means that some word has a letter, a
// digit or a mark that the scan had to look up, whether or not anything changes.
pub type Work = nothing | letters_but_no_i | common_letters | uncommon_characters

// `changed` has the common letters that are in the wrong case, unless they're in a code.
pub spec fn marks_changes(blocks: [Block], title: Str, case: Case) -> Bool {
  every at in 0..blocks.size * block_size {
    changed_bit(blocks, at) == is_to_change(title, at, case, blocks)
  }
}

// Whether the letter that starts at `at` should be a capital.
pub spec fn wants_capital(blocks: [Block], at: Int, case: Case) -> Bool {
  case is :upper or (case is :title and capital_bit(blocks, at))
}

// Whether this is the last byte of a common letter that's in the wrong case.
pub spec fn is_in_wrong_case(title: Str, at: Int, case: Case, blocks: [Block]) -> Bool {
  (before, byte) = (byte_at(title, at - 1), byte_at(title, at))
  start = if byte < 0x80 { at } else { at - 1 }
  not model.is_rare(title, at)
    and if wants_capital(blocks, start, case) {
      model.is_small(before, byte)
    } else {
      model.is_capital(before, byte)
    }
}

pub spec fn is_to_change(title: Str, at: Int, case: Case, blocks: [Block]) -> Bool {
  is_in_wrong_case(title, at, case, blocks) and not model.in_code(title, at)
}

// No stage that's needed is skipped for this kind of work.
pub spec fn is_enough(work: Work, title: Str, case: Case, blocks: [Block]) -> Bool {
  (work is :uncommon_characters) == not model.is_ordinary(title)
    and (work is not :nothing or every i in 0..blocks.size { blocks[i].plain_i == 0 })
    and every at in 0..title.size {
      if is_to_change(title, at, case, blocks) {
        work is not :nothing and not (work is :letters_but_no_i and byte_at(title, at) is 'i' | 'I')
      }
    }
}

// Marks the common letters that are in the wrong case.
pub inline fn mark(title: ProofOnly<Str>, case: Case, edit blocks: [Block]) -> Work {
  proved require is_scanned(blocks, title), keeps_only_codes(blocks, title)
  claim is_scanned(blocks, title), keeps_only_codes(blocks, title)
  claim marks_changes(blocks, title, case), is_enough(result, title, case, blocks)
  claim has_same_spelling_marks(blocks, old blocks)

  everywhere = if case is :upper { ~u64(0) } else { 0 }
  in_title = if case is :title { ~u64(0) } else { 0 }
  var any_changed: u64 = 0, any_i: u64 = 0, any_rare: u64 = 0, last_capital: u64 = 0
  bits.each_index(blocks.size, index => {
    invariant last_capital == block_before(old blocks, index).capital
    invariant every i in 0..index {
      blocks[i] == with_changes((old blocks)[i], block_before(old blocks, i), case)
    }

    invariant any_changed != 0
      or every i in 0..index { blocks[i].changed == 0 and blocks[i].plain_i == 0 }
    invariant any_i != 0 or every i in 0..index { changed_i(blocks[i]) == 0 }
    invariant (any_rare == 0) == every i in 0..index { uncommon_in_words((old blocks)[i]) == 0 }

    edit block = blocks[index]
    capitals = everywhere | (in_title & capital_ends(block, last_capital))
    wrong = (block.lower & capitals) | (block.upper & ~capitals)
    block.changed = wrong & ~(block.kept | block.rare)
    any_changed |= block.changed | block.plain_i
    any_i |= block.changed & block.any_i & ~block.second
    any_rare |= block.unclassified & block.word
    last_capital = block.capital
  })

  proof after_finding_changes(blocks, old blocks, title, case)
  if any_rare != 0 { return :uncommon_characters }
  if any_changed == 0 { return :nothing }
  if any_i == 0 { :letters_but_no_i } else { :common_letters }
}

// Moves each common letter's bit in `capital` to its last byte.
inline fn capital_ends(block: Block, last_capital: u64) -> u64 {
  (block.capital & ~block.second) | (advance(block.capital, last_capital) & block.second)
}
