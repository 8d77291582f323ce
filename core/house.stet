// Finds the house spellings in a title, and marks how their letters have to come out.
//
// It has a Lookup of its own, which is given the title's keys, since a house spelling's i may have
// been typed with any number of bytes.

part proofs/house

import unicode
import ./bits { block_size }
import ./keys as key_rows { Keys, is_spaced }
import ./letters { Case }
import ./lookup { Hashes, Lookup }
import ./masking { Block, capital_bit, plain_i_bit }
import ./model { Occurrence, key_offset }
import ./scan { is_scanned }
import ./spaced { Phrase, byte_or_zero, is_phrase, word_end }
import ./table { Words }
import ./title_words

// A capital of a house spelling, by its offset in the phrase. Its case is `:title` for one like ǅ.
type Capital { offset: Size, case: Case }

// The capitals of the first entry that gave each phrase.
type Capitals = Map<List<u8>, List<Capital>>

pub type House {
  // The foreign phrases are its loose ones, and the Turkish phrases are its strict ones.
  phrases: Lookup,
  foreign: Capitals = Map(),
  turkish: Capitals = Map(),
}
  // The Lookup has just the phrases that have capitals, and can find each of them.
  claim every phrase in @phrases.table.added {
    if phrase.is_strict { @turkish.has(phrase.bytes) } else { @foreign.has(phrase.bytes) }
  }

  claim can_find_all(@phrases, @foreign, is_turkish: false)
  claim can_find_all(@phrases, @turkish, is_turkish: true)

spec fn House.list(self, is_turkish: Bool) -> read Capitals {
  if is_turkish { @turkish } else { @foreign }
}

// It has these two lists' entries, and no others.
pub spec fn House.lists(self, foreign: [Str], turkish: [Str]) -> Bool {
  (every entry in foreign { @has_entry(entry, is_turkish: false) })
    and (every entry in turkish { @has_entry(entry, is_turkish: true) })
    and @has_only(foreign, is_turkish: false)
    and @has_only(turkish, is_turkish: true)
}

// The entry's phrase is listed, unless it has no word.
pub spec fn House.has_entry(self, entry: Str, is_turkish: Bool) -> Bool {
  model.house_words(entry, is_turkish).size == 0
    or @list(is_turkish).has(model.house_phrase(entry, is_turkish))
}

// Each of one list's phrases comes from one of these entries, and has its capitals.
pub spec fn House.has_only(self, entries: [Str], is_turkish: Bool) -> Bool {
  every phrase, capitals in @list(is_turkish) { comes_from(entries, phrase, capitals, is_turkish) }
}

// The title has a listed phrase there.
pub spec fn House.matches(self, title: Str, place: Occurrence) -> Bool {
  opaque

  place.fits(title) and @list(place.is_turkish).has(place.phrase(title))
}

pub spec fn House.covers(self, title: Str, place: Occurrence, at: Int) -> Bool {
  @matches(title, place) and place.start <= at < place.end
}

// Of the matches that cover the byte at `at`, this is the one that it goes by.
pub spec fn House.wins(self, title: Str, place: Occurrence, at: Int) -> Bool {
  @covers(title, place, at) and every other: Occurrence {
    if @covers(title, other, at) { not other.beats(place) }
  }
}

// The phrase has a capital for the title's letter at `at`.
pub spec fn House.capitalizes(self, title: Str, place: Occurrence, at: Int) -> Bool {
  opaque

  @list(place.is_turkish).get(place.phrase(title)) is some(capitals)
    and has_capital(capitals, key_offset(title, at) - key_offset(title, place.start))
}

// Each letter of the match is a capital just if the form's letter in the same place is.
pub spec fn House.has_capitals_like(self, form: Str, title: Str, place: Occurrence) -> Bool {
  every at in place.start..place.end {
    every listed in 0..form.size {
      if model.kind_at(form, listed) is :letter
          and key_offset(form, listed) == key_offset(title, at) - key_offset(title, place.start) {
        @capitalizes(title, place, at) == model.is_capital_at(form, listed)
      }
    }
  }
}

// Each byte is marked as the match that wins there says, and with no match it's left as it was.
pub spec fn House.has_marked(self, title: Str, case: Case, blocks: [Block]) -> Bool {
  every at in 0..title.size {
    @is_settled(title, case, at, plain_i_bit(blocks, at), capital_bit(blocks, at))
  }
}

pub spec fn House.is_settled(
  self,
  title: Str,
  case: Case,
  at: Int,
  has_plain_i: Bool,
  is_capital: Bool,
) -> Bool {
  opaque

  (not has_plain_i
      and is_capital == model.is_usual_capital(title, at, case)
      and every place: Occurrence { not @covers(title, place, at) })
    or any place: Occurrence {
      @wins(title, place, at) and @goes_by(title, case, place, at, has_plain_i, is_capital)
    }
}

pub spec fn House.goes_by(
  self,
  title: Str,
  case: Case,
  place: Occurrence,
  at: Int,
  has_plain_i: Bool,
  is_capital: Bool,
) -> Bool {
  has_plain_i != place.is_turkish
    and (case is not :title
      or model.kind_at(title, at) is not :letter
      or is_capital == @capitalizes(title, place, at))
}

pub fn House.new(foreign: [Str], turkish: [Str]) -> House {
  claim result.lists(foreign, turkish)

  (foreign_count, foreign_size) = table.estimate(foreign, _ => true)
  (turkish_count, turkish_size) = table.estimate(turkish, _ => true)
  count = foreign_count + turkish_count
  var house = House { phrases: Lookup.new(count, foreign_size + turkish_size) }
  house.add(foreign, is_turkish: false)
  house.add(turkish, is_turkish: true)
  house.phrases.shrink_to_fit()
  house
}

// The working memory for adding entries.
type KeyBuffers { bytes: List<u8> = [], blocks: List<Block> = [], keys: Keys = Keys.new() }

// Adds each entry as it's listed, and also composed and decomposed.
fn House.add(edit self, entries: [Str], is_turkish: Bool) {
  proved require @list(is_turkish).is_empty()
  claim every entry in entries { @has_entry(entry, is_turkish) }
  claim @has_only(entries, is_turkish),
    identical(@list(not is_turkish), (old self).list(not is_turkish))

  var buffers = KeyBuffers {}
  for index, entry in entries {
    invariant every i in 0..index { @has_entry(entries[i], is_turkish) }
    invariant @has_only(entries, is_turkish),
      identical(@list(not is_turkish), (old self).list(not is_turkish))

    @add_form(entry, is_turkish, edit buffers)
    if entry.bytes.is_ascii() { continue }
    bare = letters.undecorated(entry)
    for form in [unicode.nfc(bare), unicode.nfd(bare)] {
      if form == entry { continue }
      spec before = self
      @add_form(form, is_turkish, edit buffers)
      proof gains_a_form(self, before, entries, index, form, is_turkish)
    }
  }
}

fn House.add_form(edit self, entry: Str, is_turkish: Bool, edit buffers: KeyBuffers) {
  claim @has_entry(entry, is_turkish), gains_at_most(self, old self, entry, is_turkish)

  edit keys = buffers.keys
  keys.scan(entry, edit buffers.bytes, edit buffers.blocks)
  proof key_rows.rows_have_the_words(keys, entry)
  proof key_rows.rows_are_spaced(keys, entry)
  if keys.sources.is_empty() { return }

  phrase = row_of(keys, is_turkish)[..keys.sources.size - 1]
  prove phrase == model.house_phrase(entry, is_turkish), is_phrase(phrase)
  if (if is_turkish { @turkish.has(phrase) } else { @foreign.has(phrase) }) { return }

  proof hashes_agree(phrase, keys.foreign, 0)
  _ = @phrases.add(phrase, keys.foreign, is_strict: is_turkish)
  capitals = capitals_of(entry, keys)
  prove can_find(@phrases, Phrase { bytes: phrase, is_strict: is_turkish }, capitals)
  if is_turkish { @turkish[phrase] = capitals } else { @foreign[phrase] = capitals }
}

inline fn row_of(keys: Keys, is_turkish: Bool) -> [u8] {
  if is_turkish { keys.turkish[..] } else { keys.foreign[..] }
}

fn capitals_of(entry: Str, keys: Keys) -> List<Capital> {
  proved require keys.are_of(entry)
  claim has_capitals_of(entry, result)
  claim every capital in result { is_capital_key(entry, keys, capital.offset) }

  var capitals = List<Capital>()
  for offset, at in keys.sources {
    if not starts_character(keys.foreign[offset]) { continue }
    case = letters.case_of(letters.char_at(entry, at).0)
    if case is not :lower { capitals.push(Capital { offset, case }) }
  }

  proof found_the_capitals(entry, keys, capitals)
  capitals
}

inline fn starts_character(byte: u8) -> Bool { byte is not 0 | 0x80..=0xbf }

// A house spelling that lies from `start` to `end` in a title's keys.
type Match { start: Size, end: Size, is_turkish: Bool }

// Changes the title's masks wherever it has a house spelling. `bytes` is the scan's copy of it.
pub inline fn House.mark(
  self,
  title: Str,
  case: Case,
  bytes: [u8],
  edit reused_keys: Keys?,
  edit blocks: [Block],
) {
  require bytes.size > blocks.size * block_size
  proved require is_scanned(blocks, title), scan.is_copy(bytes, title)
  proved require masking.has_usual_capitals(blocks, title, case),
    every block in blocks { block.plain_i == 0 }
  claim masking.differ_by_spelling_marks(blocks, old blocks),
    masking.marks_whole_characters(blocks, title)
  claim @has_marked(title, case, blocks)

  // A caller who lists none doesn't even pay for empty keys.
  if @foreign.is_empty() and @turkish.is_empty() {
    prove every place: Occurrence { not @matches(title, place) }
    return
  }

  if reused_keys is none { reused_keys = Keys.new() }
  edit keys = reused_keys else panic("they were just made")
  keys.read(title, bytes, blocks)
  @mark_matches(title, case, keys, edit blocks)
}

simd fn House.mark_matches(self, title: Str, case: Case, keys: Keys, edit blocks: [Block]) {
  proved require is_scanned(blocks, title), keys.are_of(title)
  proved require is_unmarked_from(0, title, case, blocks),
    masking.marks_whole_characters(blocks, title)
  claim masking.differ_by_spelling_marks(blocks, old blocks),
    masking.marks_whole_characters(blocks, title)
  claim @has_marked(title, case, blocks)

  proof key_rows.rows_are_spaced(keys, title)

  // The words before `done` go by a match that starts earlier. It's at `limit` in the title.
  var at: Size = 0, done: Size = 0
  spec var limit = 0
  while at < keys.sources.size {
    invariant at <= keys.sources.size, byte_or_zero(keys.foreign, at - 1) == 0

    // The marks up to `limit` are final, and no match that starts before this word goes further.
    invariant @is_marked_up_to(limit, title, case, blocks), is_at(done, limit, keys, title)
    decreases keys.sources.size - at

    next = at + keys.foreign[at..].find_or_end(0) + 1
    found = @best_match(keys, at, next)
    from = max(done, at)
    proof key_rows.byte_has_its_source(keys, title, at)
    if found.end > from and title_words.may_begin_name(title, blocks, keys.sources[at]) {
      spec was = blocks
      proof match_in_title(self, title, keys, found)
      proof bounds_in_title(self, title, keys, found, done, limit)
      @restore(title, case, keys, found, from, edit blocks)
      proof after_restoring(self, title, case, keys, blocks, was, found, limit)
      done = found.end
      spec limit = keys.sources[found.end]
    }

    proof passes_a_word(self, title, keys, found, next, done, limit)
    at = next
  }

  proof passed_all(self, title, case, keys, blocks, limit)
}

// Returns the match with most words that begins at `start`, and of two the Turkish one. With none,
// it's empty. `next` is the next word's start.
inline fn House.best_match(self, keys: Keys, start: Size, next: Size) -> Match {
  proved require are_rows(keys), is_word(keys.foreign, keys.sources.size, start, next)
  claim result.start == start, @is_longest(keys, result)

  ends = @phrases.longest_ends(Words { loose: keys.foreign, strict: keys.turkish }, start, next)
  (foreign_end, turkish_end) = (ends.loose, ends.strict)

  // Each list's end is that of one of its phrases, and none of its phrases ends later.
  proof found_a_phrase(self, keys, start, foreign_end, is_turkish: false)
  proof found_a_phrase(self, keys, start, turkish_end, is_turkish: true)
  prove every end in start..keys.sources.size {
    (end <= foreign_end or not @has_phrase(keys, start, end, is_turkish: false))
      and (end <= turkish_end or not @has_phrase(keys, start, end, is_turkish: true))
  } by {
    if @has_phrase(keys, start, end, false) { is_looked_up(self, keys, start, next, end, false) }
    if @has_phrase(keys, start, end, true) { is_looked_up(self, keys, start, next, end, true) }
  }

  Match { start, end: max(foreign_end, turkish_end), is_turkish: turkish_end >= foreign_end }
}

// Marks a match's words from `from` on.
fn House.restore(
  self,
  title: Str,
  case: Case,
  keys: Keys,
  found: Match,
  from: Size,
  edit blocks: [Block],
) {
  proved require keys.are_of(title), title.size < blocks.size * block_size
  proved require found.start <= from < found.end, @is_match(title, keys, found)
  proved require key_offset(title, keys.sources[from]) == from
  claim masking.differ_by_spelling_marks(blocks, old blocks)
  claim @has_restored(title, case, place_of(keys, found), keys.sources[from], blocks, old blocks)

  proof key_rows.rows_are_spaced(keys, title)
  proof key_rows.byte_has_its_source(keys, title, found.end)
  proof key_rows.sources_keep_their_order(keys, title, from, keys.sources[found.end])
  (start, end) = (keys.sources[from], keys.sources[found.end])
  if not found.is_turkish {
    masking.set_span(edit blocks, :plain_i, start, end, to: true)
  }

  if case is not :title { return }

  phrase = row_of(keys, found.is_turkish)[found.start..found.end]
  listed = if found.is_turkish { @turkish.get(phrase) } else { @foreign.get(phrase) }
  capitals = listed else panic("each phrase in the table has its capitals")
  prove can_find(@phrases, Phrase { bytes: phrase, is_strict: found.is_turkish }, capitals)
  spec plain = blocks
  masking.set_span(edit blocks, :capital, start, end, to: false)
  for _done, capital in capitals {
    invariant blocks.size == plain.size,
      every i in 0..blocks.size {
        blocks[i] == Block { ..plain[i], capital: blocks[i].capital }
      }

    invariant every at in 0..blocks.size * block_size {
      start <= at < end or capital_bit(blocks, at) == capital_bit(plain, at)
    }

    invariant every at in start..end {
      if model.kind_at(title, at) is :letter {
        capital_bit(blocks, at)
          == has_capital(capitals[.._done], key_offset(title, at) - found.start)
      }
    }

    offset = found.start + capital.offset
    proof capital_in_title(title, keys, offset, start, end)
    if offset >= from {
      masking.mark_listed_capital(title, edit blocks, keys.sources[offset], capital.case)
    }
  }
}
