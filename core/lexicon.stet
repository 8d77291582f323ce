// Finds the foreign words and protected spellings in a title.
//
// In its Lookup the foreign phrases are the loose ones, whose row is case-folded, and the protected
// ones are strict.

part proofs/lexicon

import unicode
import ./bits { block_size }
import ./filter { Filter }
import ./house { House }
import ./letters
import ./lookup { Hashes, Lookup, are_rows, has_two_words, lets_through, pair_key }
import ./masking { Block, foreign_bit, kept_bit }
import ./model { occurrence_end }
import ./scan { is_scanned }
import ./spaced { Phrase, hash_at, is_phrase, padding, word_end, word_hash }
import ./table { Words }
import ./title_words { may_begin_name }
import ./wrong_case { Work }

pub type Lexicon {
  phrases: Lookup,

  // Foreign words only matter where an i changes. Other titles use this, which passes fewer words.
  protected_filter: Filter,
  internal readonly house: House,
}

pub spec fn house_of(names: Lexicon) -> read House { names.house }

// The Lookup has the phrase, and each filter that a title may need it in lets it through.
pub spec fn is_listed(names: Lexicon, phrase: Phrase) -> Bool {
  opaque

  names.phrases.holds(listed_hashes(phrase), phrase)
    and (not phrase.is_strict or lets_through(names.protected_filter, listed_hashes(phrase)))
}

// The entry's phrase is listed, unless it has no word, or it's foreign and has no i.
pub spec fn has_entry(names: Lexicon, entry: Str, is_protected: Bool) -> Bool {
  phrase = model.phrase_of(entry, is_protected)
  is_listed(names, phrase) or phrase.bytes.size == 0 or not (is_protected or phrase.bytes.has('i'))
}

// If a foreign entry has an İ, the same goes for that entry with i.
pub spec fn has_entry_with_i(names: Lexicon, entry: Str) -> Bool {
  entry.size > Size.max_items()
    or if letters.with_i_for_dotted_capitals(entry) is some(with_i) {
      has_entry(names, with_i, is_protected: false)
    }
}

// Each of one list's phrases in the table comes from one of these entries.
pub spec fn has_only(names: Lexicon, entries: [Str], is_protected: Bool) -> Bool {
  every phrase in names.phrases.table.added {
    phrase.is_strict != is_protected or any entry in entries { model.stands_for(entry, phrase) }
  }
}

// Each entry may be a word or a phrase. It matches whole words, whatever separates them. A foreign
// entry matches in any case, and also with i for its İ. A protected one matches only as it's
// spelled. A house spelling matches in any case, and title text gives it the entry's capitals.
pub fn Lexicon.new(
  foreign: [Str] = [],
  protected: [Str] = [],
  foreign_house: [Str] = [],
  turkish_house: [Str] = [],
) -> Lexicon {
  claim every entry in protected { has_entry(result, entry, is_protected: true) }
  claim every entry in foreign { has_entry(result, entry, is_protected: false) }
  claim every entry in foreign { has_entry_with_i(result, entry) }
  claim has_only(result, protected, is_protected: true),
    has_only(result, foreign, is_protected: false)
  claim result.house.lists(foreign_house, turkish_house)

  (foreign_count, foreign_size) = table.estimate(foreign, entry => entry.has('i') or entry.has('I'))
  (protected_count, protected_size) = table.estimate(protected, _ => true)
  count = foreign_count + protected_count
  var lexicon = Lexicon {
    phrases: Lookup.new(count, foreign_size + protected_size),
    protected_filter: Filter.new(protected_count),
    house: House.new(foreign_house, turkish_house),
  }

  lexicon.add(foreign, is_protected: false)
  lexicon.add(protected, is_protected: true)
  lexicon.phrases.shrink_to_fit()
  lexicon
}

// The working memory for adding entries.
type PhraseBuffers { bytes: List<u8> = [], blocks: List<Block> = [], phrase: Text = "" }

// A foreign entry with İ, as a Turkish keyboard types it, also counts as that entry with i.
fn Lexicon.add(edit self, entries: [Str], is_protected: Bool) {
  claim every entry in entries { has_entry(self, entry, is_protected) }
  claim is_protected or every entry in entries { has_entry_with_i(self, entry) }
  claim forgets_nothing(self, old self), gains_only(self, old self, entries, is_protected)
  claim identical(@house, old @house)

  var buffers = PhraseBuffers {}
  for entry in entries {
    invariant gains_only(self, old self, entries, is_protected)

    @add_entry(entry, is_protected, edit buffers)
    if not is_protected and letters.with_i_for_dotted_capitals(entry) is some(with_i) {
      @add_entry(with_i, is_protected, edit buffers)
    }
  }
}

// Adds an entry as it's listed, and without its decorations, also composed and decomposed.
fn Lexicon.add_entry(edit self, entry: Str, is_protected: Bool, edit buffers: PhraseBuffers) {
  claim has_entry(self, entry, is_protected), forgets_nothing(self, old self)
  claim gains_only_forms(self, old self, entry, is_protected), identical(@house, old @house)

  @add_form(entry, is_protected, edit buffers)
  if entry.bytes.is_ascii() { return }
  bare = letters.undecorated(entry)
  for form in [unicode.nfc(bare), unicode.nfd(bare), bare] {
    if form == entry { continue }
    spec before = self
    @add_form(form, is_protected, edit buffers)
    proof gains_a_form(self, before, old self, entry, form, is_protected)
  }
}

fn Lexicon.add_form(edit self, entry: Str, is_protected: Bool, edit buffers: PhraseBuffers) {
  claim has_entry(self, entry, is_protected), forgets_nothing(self, old self)
  claim gains_at_most(self, old self, model.phrase_of(entry, is_protected))

  scan.read_any(entry, edit buffers.bytes, edit buffers.blocks)
  edit phrase = buffers.phrase
  join_words(entry, buffers.blocks, edit phrase)
  if not is_protected {
    phrase = unicode.fold_simple(phrase)
    proof spaced.folding_keeps_a_phrase(model.joined_words(entry, entry.size))
  }

  // The conventions differ only for i, so a foreign entry without one would change nothing.
  if phrase.is_empty() or not (is_protected or phrase.has('i')) { return }
  @add_phrase(phrase.bytes, is_protected, edit buffers.bytes)
}

// Replaces `phrase` with an entry's words, and a zero between each two.
fn join_words(entry: Str, blocks: [Block], edit phrase: Text) {
  proved require is_scanned(blocks, entry)
  claim phrase.bytes == model.joined_words(entry, entry.size)

  phrase.clear()
  spec var done = 0
  for index in 0..blocks.size {
    invariant phrase.bytes == model.joined_words(entry, done),
      is_gap(entry, done, index * block_size)

    proof title_words.starts_by_mask(blocks, entry, index)
    for lane in bits.lanes(blocks[index].start) {
      invariant phrase.bytes == model.joined_words(entry, done),
        is_gap(entry, done, index * block_size + _rest.lane())

      start = index * block_size + lane
      end = title_words.word_end(proof_only(entry), blocks, start)
      proof joins_no_gap(entry, done, start)
      proof joins_a_word(entry, start, end)
      if not phrase.is_empty() { phrase.push(0) }
      phrase.add(entry[start..end])
      spec done = end
    }
  }

  proof joins_no_gap(entry, done, entry.size)
}

// Takes a phrase that's case-folded, unless it's protected. `row` is scratch.
fn Lexicon.add_phrase(edit self, phrase: [u8], is_protected: Bool, edit row: List<u8>) {
  spec added = Phrase { bytes: phrase, is_strict: is_protected }

  proved require is_phrase(phrase)
  claim is_listed(self, added),
    forgets_nothing(self, old self),
    gains_at_most(self, old self, added)

  // A title's words are hashed with their common letters folded, so the phrase's have to be too.
  row.clear()
  for at, byte in phrase {
    before = if at == 0 { 0 } else { phrase[at - 1] }
    row.push(if is_protected { letters.folded_byte(before, byte) } else { byte })
  }

  row.grow_by(padding, 0)
  proof lookup.same_hashes(phrase, hashed_form(added), row, 0)
  hashes = @phrases.add(phrase, row, is_strict: is_protected)
  if is_protected { @protected_filter.add(hashes.first, hashes.second) }
}

// Wherever the title has the phrase, it's kept if it's protected, and otherwise marked as foreign.
pub spec fn is_marked(phrase: Phrase, title: Str, blocks: [Block]) -> Bool {
  every start in 0..title.size { is_marked_at(phrase, title, blocks, start) }
}

pub spec fn is_marked_at(phrase: Phrase, title: Str, blocks: [Block], start: Int) -> Bool {
  every at in start..occurrence_end(phrase, title, start) {
    if phrase.is_strict { kept_bit(blocks, at) } else { foreign_bit(blocks, at) }
  }
}

// One of a list's phrases stands in the title, and takes in the byte at `at`.
pub spec fn has_phrase_at(names: Lexicon, title: Str, at: Int, is_protected: Bool) -> Bool {
  opaque

  any phrase in names.phrases.table.added {
    phrase.is_strict == is_protected and model.covers(phrase, title, at)
  }
}

// Only codes and protected phrases are kept, and only foreign ones are marked as foreign.
pub spec fn marks_only_listed(names: Lexicon, title: Str, blocks: [Block]) -> Bool {
  opaque

  (every at in 0..blocks.size * block_size {
    if kept_bit(blocks, at) {
      model.in_code(title, at) or has_phrase_at(names, title, at, is_protected: true)
    }
  })
    and every at in 0..blocks.size * block_size {
      if foreign_bit(blocks, at) { has_phrase_at(names, title, at, is_protected: false) }
    }
}

// The blocks differ from what they were only by more marks, and no word is partly kept.
pub spec fn adds_marks(blocks: [Block], was: [Block], title: Str) -> Bool {
  opaque

  blocks.size == was.size
    and (every i in 0..blocks.size {
      blocks[i] == Block { ..was[i], kept: blocks[i].kept, foreign: blocks[i].foreign }
    })
    and (every at in 0..blocks.size * block_size { kept_bit(blocks, at) or not kept_bit(was, at) })
    and (every at in 0..blocks.size * block_size {
      foreign_bit(blocks, at) or not foreign_bit(was, at)
    })
    and (not masking.keeps_whole_words(was, title) or masking.keeps_whole_words(blocks, title))
}

// Adds the listed words of a title to its `foreign` and `kept` masks. `rows` has its spaced words.
pub inline fn mark(lexicon: Lexicon, title: Str, work: Work, rows: [u8], edit blocks: [Block]) {
  proved require is_scanned(blocks, title), has_rows(rows, title)
  proved require marks_only_listed(lexicon, title, blocks),
    (work is :uncommon_characters) == not model.is_ordinary(title)
  claim adds_marks(blocks, old blocks, title), marks_only_listed(lexicon, title, blocks)

  // No protected spelling is missed, and in a title of common letters no foreign word is.
  claim every phrase: Phrase {
    if is_listed(lexicon, phrase) and (phrase.is_strict or work is :common_letters) {
      is_marked(phrase, title, blocks)
    }
  }

  if work is :uncommon_characters { lexicon.mark_slowly(title, rows, edit blocks) }

  // An index chooses the filter with no branch. An `if` here would often be wrongly predicted.
  filters: [read Filter; 2] = [lexicon.protected_filter, lexicon.phrases.filter]
  lexicon.mark_by_filter(title, filters[Int(work is :common_letters)], rows, edit blocks)
}

// The first word has none before it. Only a full cell passes this pattern, which does no harm.
type LastWord {
  start: Size = 0,
  pattern: u32 = ~u32(0),
  known_start: ProofOnly<Int> = proof_only(-1),  // The same as `start`, once there's been a word.
}

// Looks up the words and the pairs of words that one of the filters passes.
inline fn Lexicon.mark_by_filter(
  self,
  title: Str,
  passing: Filter,
  rows: [u8],
  edit blocks: [Block],
) {
  proved require is_scanned(blocks, title),
    has_rows(rows, title),
    marks_only_listed(self, title, blocks)
  claim adds_marks(blocks, old blocks, title), marks_only_listed(self, title, blocks)
  claim every phrase: Phrase {
    if @seeks(passing, phrase) { is_marked(phrase, title, blocks) }
  }

  var last = LastWord {}
  bits.each_index(blocks.size, index => {
    // Every listed phrase is marked up to the last word, but for a longer one that begins there.
    invariant @has_found(passing, title, blocks, last.known_start)

    @mark_block(title, passing, rows, index, edit last, edit blocks)
  })

  proof found_all(self, passing, title, rows, blocks, last.known_start)
}

// Looks up the words that start in one block.
inline fn Lexicon.mark_block(
  self,
  title: Str,
  passing: Filter,
  rows: [u8],
  index: Size,
  edit last: LastWord,
  edit blocks: [Block],
) {
  require index < blocks.size
  proved require is_scanned(blocks, title),
    has_rows(rows, title),
    marks_only_listed(self, title, blocks)
  proved require last.is_before(index * block_size, title, rows),
    @has_found(passing, title, blocks, last.known_start)
  claim adds_marks(blocks, old blocks, title), @has_found(passing, title, blocks, last.known_start)
  claim last.is_before((index + 1) * block_size, title, rows),
    marks_only_listed(self, title, blocks)

  proof title_words.starts_by_mask(blocks, title, index)
  for lane in bits.lanes(blocks[index].start) {
    invariant last.is_before(index * block_size + _rest.lane(), title, rows)

    last = @mark_word(title, passing, rows, last, index * block_size + lane, edit blocks)
  }
}

// Looks up the word at `start`, by itself and with the one before it. These are the two tries that
// `Lookup.longest_ends` makes, and they're repeated here for speed. Nearly every word comes this
// way, and looking back saves finding the next word and hashing it twice.
inline fn Lexicon.mark_word(
  self,
  title: Str,
  passing: Filter,
  rows: [u8],
  last: LastWord,
  start: Size,
  edit blocks: [Block],
) -> LastWord {
  proved require is_scanned(blocks, title), has_rows(rows, title), model.starts_word(title, start)
  proved require last.is_before(start, title, rows),
    @has_found(passing, title, blocks, last.known_start)
  proved require marks_only_listed(self, title, blocks)
  claim adds_marks(blocks, old blocks, title), @has_found(passing, title, blocks, start)
  claim marks_only_listed(self, title, blocks)
  claim result.known_start == start, result.is_before(start + 1, title, rows)

  hash = hash_at(rows, start)
  pattern = filter.pattern(hash)
  proof no_marks(blocks, title)
  if passing.passes(last.pattern, hash) {
    key = pair_key(hash_at(rows, last.start), hash)
    @mark_entries(title, key, rows, last.start, edit blocks)
  }

  spec between = blocks
  if passing.passes(pattern, hash) { @mark_entries(title, hash, rows, start, edit blocks) }
  proof found_up_to(
    self,
    passing,
    title,
    rows,
    old blocks,
    between,
    blocks,
    last.known_start,
    start,
  )
  LastWord { start, pattern, known_start: proof_only(start) }
}

// Marks the entries with this key that begin at `start`.
simd fn Lexicon.mark_entries(
  self,
  title: Str,
  key: u64,
  rows: [u8],
  start: Size,
  edit blocks: [Block],
) {
  proved require is_scanned(blocks, title), has_rows(rows, title), start <= title.size
  proved require marks_only_listed(self, title, blocks)
  claim adds_marks(blocks, old blocks, title), @has_looked_up(key, title, blocks, start)
  claim marks_only_listed(self, title, blocks)

  if not may_begin_name(title, blocks, start) { return }
  half = blocks.size * block_size
  words = Words { loose: rows[..half + padding], strict: rows[half..][..half + padding] }
  ends = @phrases.table.find(key, words, start)
  proof found_a_phrase(self, title, words.loose, start, ends.loose, is_protected: false)
  proof found_a_phrase(self, title, words.strict, start, ends.strict, is_protected: true)
  masking.set_span(edit blocks, :foreign, start, ends.loose, to: true)
  spec foreign = blocks
  masking.set_span(edit blocks, :kept, start, ends.strict, to: true)
  prove every at in 0..half {
    foreign_bit(blocks, at) == foreign_bit(foreign, at)
      and kept_bit(foreign, at) == kept_bit(old blocks, at)
  }
}

// Folding an uncommon letter may change a word's size, and so does leaving out a decoration. So
// this copies the words to rows of their own.
fn Lexicon.mark_slowly(self, title: Str, rows: [u8], edit blocks: [Block]) {
  proved require is_scanned(blocks, title), has_rows(rows, title), not model.is_ordinary(title)
  proved require marks_only_listed(self, title, blocks)
  claim adds_marks(blocks, old blocks, title), marks_only_listed(self, title, blocks)

  is_decorated = blocks.any(may_have_mark) and title.chars.any(letters.is_decoration)
  if blocks.any(block => (block.any_i & ~block.second) != 0) {
    row = bare_row(title, rows, blocks, is_decorated, is_folded: true)
    @mark_list(
      title,
      Words { loose: row, strict: row },
      proof_only(is_decorated),
      is_protected: false,
      edit blocks,
    )
  }

  if is_decorated {
    row = bare_row(title, rows, blocks, is_decorated, is_folded: false)
    folded = List.filled_by(
      row.size,
      at => letters.folded_byte(if at == 0 { 0 } else { row[at - 1] }, row[at]),
    )
    @mark_list(
      title,
      Words { loose: folded, strict: row },
      proof_only(is_decorated),
      is_protected: true,
      edit blocks,
    )
  }
}

// A mark in a word is an uncommon character, but not a rare letter. A letter that lies across the
// block's edge passes too, which only costs time.
fn may_have_mark(block: Block) -> Bool {
  (block.unclassified & block.word & ~(block.rare <<% 1)) != 0
}

// Marks one list's phrases. `words` has the title's words, with one zero after each.
fn Lexicon.mark_list(
  self,
  title: Str,
  words: Words,
  is_bare: ProofOnly<Bool>,
  is_protected: Bool,
  edit blocks: [Block],
) {
  proved require is_scanned(blocks, title), not model.is_ordinary(title)
  proved require is_bare_row(words.strict, title, is_bare, not is_protected)
  proved require words.strict.size == padding or are_rows(words),
    is_protected or words.loose == words.strict
  proved require marks_only_listed(self, title, blocks)
  claim adds_marks(blocks, old blocks, title), marks_only_listed(self, title, blocks)

  row = words.strict
  var at: Size = 0, listed_end = 0
  spec var last = -1
  for index in 0..blocks.size {
    invariant is_scanned(blocks, title),
      adds_marks(blocks, old blocks, title),
      marks_only_listed(self, title, blocks)
    invariant is_last_word(title, last, index * block_size),
      at == model.compared_words(title, last + 1, is_bare, not is_protected).size
    invariant listed_end <= at or @has_phrase_up_to(listed_end, title, last, is_bare, is_protected)

    proof title_words.starts_by_mask(blocks, title, index)
    for lane in bits.lanes(blocks[index].start) {
      invariant is_scanned(blocks, title),
        adds_marks(blocks, old blocks, title),
        marks_only_listed(self, title, blocks)
      invariant is_last_word(title, last, index * block_size + _rest.lane()),
        at == model.compared_words(title, last + 1, is_bare, not is_protected).size

      start = index * block_size + lane
      proof model.compares_no_gap(title, last + 1, start, is_bare, not is_protected)
      proof word_in_row(row, title, start, is_bare, not is_protected)
      next = at + row[at..].find_or_end(0) + 1
      if may_begin_name(title, blocks, start) {
        ends = @phrases.longest_ends(words, at, next)
        listed_end = max(listed_end, if is_protected { ends.strict } else { ends.loose })
      }

      prove listed_end <= at or @has_phrase_up_to(listed_end, title, start, is_bare, is_protected)
      if at < listed_end {
        end = title_words.word_end(proof_only(title), blocks, start)
        proof word_in_phrase(self, row, title, start, end, listed_end, is_bare, is_protected)
        spec was = blocks
        if is_protected {
          masking.set_span(edit blocks, :kept, start, end, to: true)
        } else {
          masking.set_span(edit blocks, :foreign, start, end, to: true)
        }

        proof marks_a_phrase(self, title, blocks, was, old blocks, start, end, is_protected)
      }

      at = next
      spec last = start
    }
  }
}

// Returns the title's words without their decorations, and with a zero after each.
fn bare_row(
  title: Str,
  rows: [u8],
  blocks: [Block],
  is_decorated: Bool,
  is_folded: Bool,
) -> List<u8> {
  proved require is_scanned(blocks, title), has_rows(rows, title)
  claim result.size == padding or spaced.is_row(result),
    is_bare_row(result, title, is_decorated, is_folded)

  var row = List<u8>()
  row.reserve(title.size + 1 + padding)
  spec var last = -1
  for index in 0..blocks.size {
    invariant is_last_word(title, last, index * block_size),
      has_words_so_far(row, title, last + 1, is_decorated, is_folded)

    proof title_words.starts_by_mask(blocks, title, index)
    for lane in bits.lanes(blocks[index].start) {
      invariant is_last_word(title, last, index * block_size + _rest.lane()),
        has_words_so_far(row, title, last + 1, is_decorated, is_folded)

      start = index * block_size + lane
      end = title_words.word_end(proof_only(title), blocks, start)
      proof model.word_is_whole(title, start, end)
      spec (was, compared) = (row, model.compared_word(title, start, is_decorated, is_folded))
      if not title_words.has_uncommon(proof_only(title), blocks, start, end) {
        prove rows[start..end] == model.folded(model.spelled_words(title))[start..end]
        row.extend(if is_folded { rows[start..end] } else { title.bytes[start..end] })
      } else {
        bare = if is_decorated { letters.undecorated(title[start..end]) } else { "" }
        word = if is_decorated { bare[..] } else { title[start..end] }
        prove spaced.is_whole_word(word.bytes)
        row.extend(if is_folded { unicode.fold_simple(word) } else { word })
        prove compared.count_of(0) == word.bytes.count_of(0),
          compared.count_of(1) == word.bytes.count_of(1)
      }

      prove row == was + compared, spaced.is_whole_word(compared)
      row.push(0)
      proof adds_a_word(was, title, last + 1, start, is_decorated, is_folded)
      spec last = start
    }
  }

  proof model.compares_no_gap(title, last + 1, title.size, is_decorated, is_folded)
  row.grow_by(padding, 0)
  row
}
