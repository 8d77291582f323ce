// The middle stage: finds the foreign words and protected spellings in a title.
//
// Most words aren't listed, and a filter turns them away. The few that pass are looked up in a
// trie.

import unicode
import ./bits { block_size }
import ./filter { Filter }
import ./scan { Block, Scan, Work, is_initial, mark_foreign, mark_kept, space_words }
import ./trie { Trie }

// The foreign entries are case-folded, and the protected ones are as they were listed.
pub type Lexicon {
  foreign: Trie,
  protected: Trie,
  protected_filter: Filter,

  // This has both lists, case-folded, so that one pass over a title's words serves for both.
  folded_filter: Filter,
}

// A row of spaced words, and the offsets where each phrase in it starts and ends.
type Phrases { row: Text = "", spans: List<(Size, Size)> = [] }

// Each entry may be a word or a phrase. It matches whole words, whatever separates them. A foreign
// entry matches in any case, and a protected one only as it's spelled.
pub fn Lexicon.new(foreign: [Str] = [], protected: [Str] = []) -> Lexicon {
  // The conventions differ only for i, so a foreign entry without one would change nothing.
  folded = phrases_of(foreign, unicode.fold_char, phrase => phrase.has('i'))
  spelled = phrases_of(protected, char => char, _ => true)
  spelled_folded = phrases_of(protected, unicode.fold_char, _ => true)
  var protected_filter = Filter.new(spelled.spans.size)
  var folded_filter = Filter.new(folded.spans.size + spelled.spans.size)
  spelled.add_to(edit protected_filter)
  spelled_folded.add_to(edit folded_filter)
  folded.add_to(edit folded_filter)
  Lexicon {
    foreign: Trie.new(folded.row.bytes, folded.spans),
    protected: Trie.new(spelled.row.bytes, spelled.spans),
    protected_filter,
    folded_filter,
  }
}

// Takes the words of each entry that has any, as listed, composed and decomposed.
fn phrases_of(entries: [Str], key: fn(Char) -> Char, is_wanted: fn(Str) -> Bool) -> Phrases {
  var phrases = Phrases {}, scan = Scan {}
  for entry in entries {
    each_form(entry, form => {
      start = phrases.row.size
      scan.read(form)
      scan.each_word((from, to) => add_word(edit phrases.row, form[from..to], key))
      if phrases.row.size > start and is_wanted(phrases.row[start..]) {
        phrases.spans.push((start, phrases.row.size - 1))
      } else {
        phrases.row.truncate(start)
      }
    })
  }

  add_padding(edit phrases.row)
  phrases
}

fn each_form(entry: Str, visit: fn(Str)) {
  visit(entry)
  if entry.bytes.is_ascii() { return }
  for form in [unicode.nfc(entry), unicode.nfd(entry)] {
    if form != entry { visit(form) }
  }
}

fn add_word(edit row: Text, word: Str, key: fn(Char) -> Char) {
  for char in word.chars { row.push_char(key(char)) }
  row.push(0)
}

fn add_padding(edit row: Text) {
  for _ in 0..trie.padding { row.push(0) }
}

fn Phrases.add_to(self, edit passing: Filter) {
  for (start, end) in @spans { passing.add(@row.bytes, start, end) }
}

// Adds the listed words of a scanned title to its `foreign` and `kept` masks.
pub simd fn mark(lexicon: Lexicon, title: Str, work: Work, edit scan: Scan) {
  space_words(scan.bytes, scan.blocks, edit scan.spelled, edit scan.folded)
  is_folded = work is :common_letters
  if work is :rare_letters { lexicon.mark_foreign_slowly(title, edit scan) }
  keys = if is_folded { scan.folded[..] } else { scan.spelled[..] }
  passing = if is_folded { lexicon.folded_filter } else { lexicon.protected_filter }

  // No cell has every bit of the first `last_pattern` unless it's full, and then any word passes.
  var last_start = 0, last_pattern = ~u32(0)
  for index in 0..scan.blocks.size {
    bits.each_lane(scan.blocks[index].start, lane => {
      start = index * block_size + lane
      hash = filter.hash_at(keys, start)
      pattern = filter.pattern(hash)
      if passing.passes(last_pattern, hash) {
        lexicon.mark_entries(
          scan.spelled,
          scan.folded,
          last_start,
          title.size,
          is_folded,
          edit scan.blocks,
        )
      }

      if passing.passes(pattern, hash) {
        lexicon.mark_entries(
          scan.spelled,
          scan.folded,
          start,
          title.size,
          is_folded,
          edit scan.blocks,
        )
      }

      (last_start, last_pattern) = (start, pattern)
    })
  }
}

// Marks the entries that begin at `start`.
simd fn Lexicon.mark_entries(
  self,
  spelled: [u8],
  folded: [u8],
  start: Size,
  size: Size,
  is_folded: Bool,
  edit blocks: [Block],
) {
  if not is_initial(blocks, start) { return }
  mark_kept(edit blocks, start, @protected.match_end(spelled, start, size))
  if is_folded {
    mark_foreign(edit blocks, start, @foreign.match_end(folded, start, size))
  }
}

// Folding an uncommon letter may change its size, so this folds the words into a row of their own.
fn Lexicon.mark_foreign_slowly(self, title: Str, edit scan: Scan) {
  var row = ""
  scan.each_word((start, end) => add_word(edit row, title[start..end], unicode.fold_char))
  size = row.size
  add_padding(edit row)

  var at = 0, foreign_end = 0, end: Size = 0
  while scan.next_word(end) is some(start) {
    end = scan.word_end(start)
    if is_initial(scan.blocks, start) {
      foreign_end = max(foreign_end, @foreign.match_end(row.bytes, at, size))
    }

    if at < foreign_end { mark_foreign(edit scan.blocks, start, end) }
    at += row.bytes[at..].find_or_end(0) + 1
  }
}
