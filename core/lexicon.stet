// The middle stage: finds the foreign words and protected spellings in a title.
//
// Most words aren't listed, and a filter turns them away. The few that pass are looked up in a
// table. Both go by the hashes of words whose common letters are case-folded.

import unicode
import ./bits { block_size }
import ./filter { Filter }
import ./scan { Block, Work, each_word, is_initial, mark_foreign, mark_kept, space_words }
import ./spaced { hash_at, padding }
import ./table { Table, Words, pair_key }

pub type Lexicon { phrases: Table, filters: [Filter; 2] }

// These index `filters`, which lets a title choose one with no branch. Foreign words only matter
// where an i changes.
const protected_only = 0
const both_lists = 1

// Each entry may be a word or a phrase. It matches whole words, whatever separates them. A foreign
// entry matches in any case, and a protected one only as it's spelled.
pub fn Lexicon.new(foreign: [Str] = [], protected: [Str] = []) -> Lexicon {
  (foreign_count, foreign_size) = estimate(foreign, entry => entry.has('i') or entry.has('I'))
  (protected_count, protected_size) = estimate(protected, _ => true)
  count = foreign_count + protected_count
  var lexicon = Lexicon {
    phrases: Table.new(count, foreign_size + protected_size),
    filters: [Filter.new(protected_count), Filter.new(count)],
  }

  lexicon.add(foreign, is_protected: false)
  lexicon.add(protected, is_protected: true)
  lexicon.phrases.shrink_to_fit()
  lexicon
}

// Guesses how many phrases a list gives, and their size. A wrong guess only costs time or memory.
// An ASCII entry gives one if it's wanted, and any other usually gives a decomposed form too.
fn estimate(entries: [Str], is_wanted: fn(Str) -> Bool) -> (Size, Size) {
  var count: Size = 0, size: Size = 0
  for entry in entries {
    forms = if entry.bytes.is_ascii() { Int(is_wanted(entry)) } else { 2 }
    (count, size) = (count + forms, size + forms * (entry.size + 1))
  }

  (count, size)
}

simd fn Lexicon.add(edit self, entries: [Str], is_protected: Bool) {
  var bytes = List<u8>(), blocks = List<Block>(), phrase = "", rows = List<u8>()
  for entry in entries {
    each_form(entry, form => {
      scan.read_any(form, edit bytes, edit blocks)
      phrase.clear()
      each_word(blocks, (start, end) => {
        if not phrase.is_empty() { phrase.push(0) }
        for char in form[start..end].chars {
          phrase.push_char(if is_protected { char } else { unicode.fold_char(char) })
        }
      })

      // The conventions differ only for i, so a foreign entry without one would change nothing.
      if phrase.is_empty() or not (is_protected or phrase.has('i')) { return }

      // The phrase is scanned as a title would be, so that it gets the same hashes.
      scan.read_any(phrase, edit bytes, edit blocks)
      rows.grow_to(2 * blocks.size * block_size, 0)
      space_words(bytes, blocks, edit rows)
      (first, second) = spaced.first_hashes(rows, phrase.size)
      @filters[both_lists].add(first, second)
      if is_protected { @filters[protected_only].add(first, second) }
      @phrases.add(second.map(hash => pair_key(first, hash)) else first, phrase.bytes, is_protected)
    })
  }
}

// Calls `visit` with an entry as it's listed, composed and decomposed.
fn each_form(entry: Str, visit: fn(Str)) {
  visit(entry)
  if entry.bytes.is_ascii() { return }
  for form in [unicode.nfc(entry), unicode.nfd(entry)] {
    if form != entry { visit(form) }
  }
}

// Adds the listed words of a title to its `foreign` and `kept` masks. `rows` has its spaced words.
pub inline fn mark(lexicon: Lexicon, title: Str, work: Work, rows: [u8], edit blocks: [Block]) {
  if work is :rare_letters { lexicon.mark_foreign_slowly(title, rows, edit blocks) }
  passing = lexicon.filters[if work is :common_letters { both_lists } else { protected_only }]

  // The first word has none before it. Only a full cell passes this pattern, which does no harm.
  var last_start = 0, last_pattern = ~u32(0)
  bits.each_index(blocks.size, index => {
    for lane in bits.lanes(blocks[index].start) {
      start = index * block_size + lane
      hash = hash_at(rows, start)
      pattern = filter.pattern(hash)
      if passing.passes(last_pattern, hash) {
        key = pair_key(hash_at(rows, last_start), hash)
        lexicon.mark_entries(key, rows, last_start, edit blocks)
      }

      if passing.passes(pattern, hash) { lexicon.mark_entries(hash, rows, start, edit blocks) }
      (last_start, last_pattern) = (start, pattern)
    }
  })
}

// Marks the entries with this key that begin at `start`.
simd fn Lexicon.mark_entries(self, key: u64, rows: [u8], start: Size, edit blocks: [Block]) {
  if not is_initial(blocks, start) { return }
  half = blocks.size * block_size
  words = Words { folded: rows[..half + padding], spelled: rows[half..][..half + padding] }
  ends = @phrases.find(key, words, start)
  mark_foreign(edit blocks, start, ends.foreign)
  mark_kept(edit blocks, start, ends.protected)
}

// Folding an uncommon letter may change its size, so this folds the words into a row of their own.
fn Lexicon.mark_foreign_slowly(self, title: Str, rows: [u8], edit blocks: [Block]) {
  if blocks.all(block => (block.any_i & ~block.second) == 0) { return }
  var row = List<u8>()
  row.reserve(title.size + 1 + padding)
  each_word(blocks, (start, end) => {
    var rare: u64 = 0
    bits.each_block(start, end, (index, span) => { rare |= blocks[index].unclassified & span })
    if rare == 0 {
      row.extend(rows[start..end])
    } else {
      row.extend(unicode.fold_simple(title[start..end]))
    }

    row.push(0)
  })

  row.grow_by(padding, 0)
  words = Words { folded: row, spelled: row }
  var at = 0, foreign_end = 0, found = List<(Size, Size)>()
  each_word(blocks, (start, end) => {
    next = at + row[at..].find_or_end(0) + 1
    (hash, next_hash) = (hash_at(row, at), hash_at(row, next))

    // A phrase of one word may begin here, and so may a longer one.
    for (cell_hash, key) in [(hash, hash), (next_hash, pair_key(hash, next_hash))] {
      if @filters[both_lists].passes(filter.pattern(hash), cell_hash)
          and is_initial(blocks, start) {
        foreign_end = max(foreign_end, @phrases.find(key, words, at).foreign)
      }
    }

    if at < foreign_end { found.push((start, end)) }
    at = next
  })

  for (start, end) in found { mark_foreign(edit blocks, start, end) }
}
