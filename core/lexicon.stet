// The middle stage: finds the foreign words and protected spellings in a title.
//
// Most words aren't listed, and a filter turns them away. The few that pass are looked up in a
// trie.

import unicode
import ./bits { block_size }
import ./filter { Filter }
import ./scan { Block, Scan, Work, each_word, is_initial, mark_foreign, mark_kept }
import ./trie { Trie }

// The foreign entries are case-folded, and the protected ones are as they were listed.
pub type Lexicon {
  foreign: Trie,
  protected: Trie,
  protected_filter: Filter,

  // This has both lists, case-folded, so that one pass over a title's words serves for both.
  folded_filter: Filter,
}

// A row of spaced words, and the offsets where each phrase in it starts and ends.
type Phrases { row: Text = "", spans: List<(Size, Size)> = [] }

// Each entry may be a word or a phrase. It matches whole words, whatever separates them. A foreign
// entry matches in any case, and a protected one only as it's spelled.
pub fn Lexicon.new(foreign: [Str] = [], protected: [Str] = []) -> Lexicon {
  // The conventions differ only for i, so a foreign entry without one would change nothing.
  folded = phrases_of(foreign, unicode.fold_char, phrase => phrase.has('i'))
  spelled = phrases_of(protected, char => char, _ => true)
  spelled_folded = phrases_of(protected, unicode.fold_char, _ => true)
  var protected_filter = Filter.new(spelled.spans.size)
  var folded_filter = Filter.new(folded.spans.size + spelled.spans.size)
  spelled.add_to(edit protected_filter)
  spelled_folded.add_to(edit folded_filter)
  folded.add_to(edit folded_filter)
  Lexicon {
    foreign: Trie.new(folded.row.bytes, folded.spans),
    protected: Trie.new(spelled.row.bytes, spelled.spans),
    protected_filter,
    folded_filter,
  }
}

// Takes the words of each entry that has any, as listed, composed and decomposed.
fn phrases_of(entries: [Str], key: fn(Char) -> Char, is_wanted: fn(Str) -> Bool) -> Phrases {
  var phrases = Phrases {}, scanned = Scan {}
  for entry in entries {
    each_form(entry, form => {
      start = phrases.row.size
      scanned.read(form)
      each_word(scanned.blocks, (from, to) => add_word(edit phrases.row, form[from..to], key))
      if phrases.row.size > start and is_wanted(phrases.row[start..]) {
        phrases.spans.push((start, phrases.row.size - 1))
      } else {
        phrases.row.truncate(start)
      }
    })
  }

  add_padding(edit phrases.row)
  phrases
}

fn each_form(entry: Str, visit: fn(Str)) {
  visit(entry)
  if entry.bytes.is_ascii() { return }
  for form in [unicode.nfc(entry), unicode.nfd(entry)] {
    if form != entry { visit(form) }
  }
}

fn add_word(edit row: Text, word: Str, key: fn(Char) -> Char) {
  for char in word.chars { row.push_char(key(char)) }
  row.push(0)
}

fn add_padding(edit row: Text) {
  for _ in 0..trie.padding { row.push(0) }
}

fn Phrases.add_to(self, edit passing: Filter) {
  for (start, end) in @spans { passing.add(@row.bytes, start, end) }
}

// Adds the listed words of a title to its `foreign` and `kept` masks. `spelled` and `folded` are
// its rows of spaced words, with room for the trie's padding.
pub inline fn mark(
  lexicon: Lexicon,
  title: Str,
  work: Work,
  spelled: [u8],
  folded: [u8],
  edit blocks: [Block],
) {
  if work is :rare_letters { lexicon.mark_foreign_slowly(title, edit blocks) }
  wants_foreign = work is :common_letters
  keys = if wants_foreign { folded } else { spelled }
  passing = if wants_foreign { lexicon.folded_filter } else { lexicon.protected_filter }

  // No cell has every bit of the first `last_pattern` unless it's full, and then any word passes.
  var last_start = 0, last_pattern = ~u32(0)
  bits.each_index(blocks.size, index => {
    bits.each_lane(blocks[index].start, lane => {
      start = index * block_size + lane
      hash = filter.hash_at(keys, start)
      pattern = filter.pattern(hash)
      if passing.passes(last_pattern, hash) {
        lexicon.mark_entries(spelled, folded, last_start, wants_foreign, edit blocks)
      }

      if passing.passes(pattern, hash) {
        lexicon.mark_entries(spelled, folded, start, wants_foreign, edit blocks)
      }

      (last_start, last_pattern) = (start, pattern)
    })
  })
}

// Marks the entries that begin at `start`.
simd fn Lexicon.mark_entries(
  self,
  spelled: [u8],
  folded: [u8],
  start: Size,
  wants_foreign: Bool,
  edit blocks: [Block],
) {
  if not is_initial(blocks, start) { return }
  end = blocks.size * block_size
  mark_kept(edit blocks, start, @protected.match_end(spelled, start, end))
  if wants_foreign {
    mark_foreign(edit blocks, start, @foreign.match_end(folded, start, end))
  }
}

// Folding an uncommon letter may change its size, so this folds the words into a row of their own.
fn Lexicon.mark_foreign_slowly(self, title: Str, edit blocks: [Block]) {
  var row = "", words = List<(Size, Size)>()
  each_word(blocks, (start, end) => {
    add_word(edit row, title[start..end], unicode.fold_char)
    words.push((start, end))
  })

  size = row.size
  add_padding(edit row)
  var at = 0, foreign_end = 0
  for (start, end) in words {
    if is_initial(blocks, start) {
      foreign_end = max(foreign_end, @foreign.match_end(row.bytes, at, size))
    }

    if at < foreign_end { mark_foreign(edit blocks, start, end) }
    at += row.bytes[at..].find_or_end(0) + 1
  }
}
