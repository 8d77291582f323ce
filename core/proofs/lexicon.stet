// Why a listed phrase gets through the filter, and is marked wherever a title has it, and why
// nothing else is.

part of lexicon

// The bytes that a phrase's hashes come from.
spec fn hashed_form(phrase: Phrase) -> [u8] {
  if phrase.is_strict { model.folded(phrase.bytes) } else { phrase.bytes }
}

spec fn listed_hashes(phrase: Phrase) -> Hashes {
  lookup.hashes_of(phrase.bytes, hashed_form(phrase), 0)
}

pub spec fn has_rows(rows: [u8], title: Str) -> Bool {
  half = model.spelled_words(title).size
  title_words.has_words(rows, title, half) and rows.size >= 2 * half + padding
}

proof fn no_marks(blocks: [Block], title: Str) { claim adds_marks(blocks, blocks, title) }

proof fn still_marked(phrase: Phrase, title: Str, blocks: [Block], was: [Block], start: Int) {
  require adds_marks(blocks, was, title)
  claim if is_marked_at(phrase, title, was, start) { is_marked_at(phrase, title, blocks, start) }
}

// A word of a phrase that matches has the hash of the title's word.
proof fn word_hashes_agree(phrase: Phrase, from: Int, title: Str, rows: [u8], at: Int) {
  spec spelled = model.spelled_words(title)
  spec words = if phrase.is_strict { spelled } else { model.folded(spelled) }

  require has_rows(rows, title),
    0 <= from <= phrase.bytes.size,
    spaced.phrase_end(phrase.bytes, from, words, at) >= 0
  require spaced.byte_or_zero(phrase.bytes, from - 1) == 0, not model.in_word(title, at - 1)

  claim word_hash(hashed_form(phrase), from) == word_hash(rows, at)

  spaced.matches_by_words(phrase.bytes, from, words, at)

  spaced.same_word_same_hash(hashed_form(phrase), from, rows, at)
}

// Where the word after the one at `start` begins.
spec fn next_start(title: Str, start: Int) -> Int {
  spaced.gap_end(model.spelled_words(title), word_end(model.spelled_words(title), start))
}

// Wherever a phrase stands in a title, the words there have the phrase's hashes.
proof fn hashes_agree(phrase: Phrase, title: Str, rows: [u8], start: Int) {
  require has_rows(rows, title), is_phrase(phrase.bytes), occurrence_end(phrase, title, start) >= 0

  spec next = next_start(title, start)

  claim listed_hashes(phrase).first == word_hash(rows, start)
  claim if has_two_words(phrase.bytes) {
    listed_hashes(phrase).second == word_hash(rows, next)
      and start < next
      and model.starts_word(title, next)
      and every at in start + 1..next { not model.starts_word(title, at) }
  }

  spelled = model.spelled_words(title)
  words = if phrase.is_strict { spelled } else { model.folded(spelled) }
  prove every at in 0..spelled.size {
    (spelled[at] != 0) == model.in_word(title, at) and (words[at] != 0) == model.in_word(title, at)
  }

  word_hashes_agree(phrase, 0, title, rows, start)
  spaced.matches_by_words(phrase.bytes, 0, words, start)
  if has_two_words(phrase.bytes) {
    end = word_end(words, start)
    prove end == word_end(spelled, start)
    prove next == spaced.gap_end(words, end), next > end
    word_hashes_agree(phrase, word_end(phrase.bytes, 0) + 1, title, rows, next)
  }
}

spec fn Lexicon.seeks(self, passing: Filter, phrase: Phrase) -> Bool {
  is_listed(self, phrase) and lets_through(passing, listed_hashes(phrase))
}

spec fn Lexicon.has_looked_up(self, key: u64, title: Str, blocks: [Block], start: Int) -> Bool {
  every phrase: Phrase {
    if @phrases.table.holds(key, phrase) { is_marked_at(phrase, title, blocks, start) }
  }
}

// `last` is where the last word before `done` starts, or -1.
spec fn is_last_word(title: Str, last: Int, done: Int) -> Bool {
  -1 <= last < min(done, title.size)
    and every at in last + 1..done { not model.starts_word(title, at) }
}

spec fn LastWord.is_before(self, done: Int, title: Str, rows: [u8]) -> Bool {
  is_last_word(title, @known_start, done)
    and @start <= title.size
    and (@known_start == -1
      or (@start == @known_start and @pattern == filter.pattern(word_hash(rows, @start))))
}

// A phrase of several words isn't looked up until its second word.
spec fn is_passed(phrase: Phrase, start: Int, last: Int) -> Bool {
  start < last or (start == last and not has_two_words(phrase.bytes))
}

spec fn Lexicon.has_found(self, passing: Filter, title: Str, blocks: [Block], last: Int) -> Bool {
  opaque

  every phrase: Phrase {
    every start in 0..title.size {
      if @seeks(passing, phrase) and is_passed(phrase, start, last) {
        is_marked_at(phrase, title, blocks, start)
      }
    }
  }
}

// The lookups for the word at `start` took the blocks from `first` to `second`, and on to `third`.
spec fn Lexicon.takes_step(
  self,
  passing: Filter,
  title: Str,
  rows: [u8],
  first: [Block],
  second: [Block],
  third: [Block],
  last: Int,
  start: Int,
) -> Bool {
  (last_hash, hash) = (word_hash(rows, last), word_hash(rows, start))
  has_rows(rows, title)
    and @has_found(passing, title, first, last)
    and is_last_word(title, last, start)
    and model.starts_word(title, start)
    and adds_marks(second, first, title)
    and adds_marks(third, second, title)
    and (last == -1
      or not passing.passes(filter.pattern(last_hash), hash)
      or @has_looked_up(pair_key(last_hash, hash), title, second, last))
    and (not passing.passes(filter.pattern(hash), hash)
      or @has_looked_up(hash, title, third, start))
}

proof fn found_at(
  lexicon: Lexicon,
  passing: Filter,
  title: Str,
  rows: [u8],
  first: [Block],
  second: [Block],
  third: [Block],
  last: Int,
  start: Int,
  phrase: Phrase,
  at: Int,
) {
  require lexicon.takes_step(passing, title, rows, first, second, third, last, start),
    0 <= at < title.size
  claim if lexicon.seeks(passing, phrase) and is_passed(phrase, at, start) {
    is_marked_at(phrase, title, third, at)
  }

  if lexicon.seeks(passing, phrase)
      and is_passed(phrase, at, start)
      and occurrence_end(phrase, title, at) >= 0 {
    hashes_agree(phrase, title, rows, at)
    still_marked(phrase, title, second, first, at)
    still_marked(phrase, title, third, second, at)
  }
}

proof fn found_up_to(
  lexicon: Lexicon,
  passing: Filter,
  title: Str,
  rows: [u8],
  first: [Block],
  second: [Block],
  third: [Block],
  last: Int,
  start: Int,
) {
  require lexicon.takes_step(passing, title, rows, first, second, third, last, start)
  claim lexicon.has_found(passing, title, third, start)

  prove every phrase: Phrase {
    every at in 0..title.size {
      if lexicon.seeks(passing, phrase) and is_passed(phrase, at, start) {
        is_marked_at(phrase, title, third, at)
      }
    }
  } by {
    found_at(lexicon, passing, title, rows, first, second, third, last, start, phrase, at)
  }
}

proof fn found_all(
  lexicon: Lexicon,
  passing: Filter,
  title: Str,
  rows: [u8],
  blocks: [Block],
  last: Int,
) {
  require has_rows(rows, title),
    lexicon.has_found(passing, title, blocks, last),
    is_last_word(title, last, title.size)
  claim every phrase: Phrase {
    if lexicon.seeks(passing, phrase) { is_marked(phrase, title, blocks) }
  }

  prove every phrase: Phrase {
    every at in 0..title.size {
      if lexicon.seeks(passing, phrase) and occurrence_end(phrase, title, at) >= 0 {
        is_passed(phrase, at, last)
      }
    }
  } by {
    hashes_agree(phrase, title, rows, at)
  }
}

// What the table found in one of the title's own rows.
proof fn found_a_phrase(
  names: Lexicon,
  title: Str,
  row: [u8],
  start: Int,
  end: Int,
  is_protected: Bool,
) {
  spec spelled = model.spelled_words(title)

  require spaced.words_of(row) == if is_protected { spelled } else { model.folded(spelled) }
  require model.may_begin_name(title, start),
    names.phrases.table.is_listed_up_to(row, start, end, is_protected)

  claim every at in start..end { has_phrase_at(names, title, at, is_protected) }
}

// The row has the words that start in the title's first `size` bytes, and each is whole.
spec fn has_words_so_far(row: [u8], title: Str, size: Int, is_bare: Bool, is_folded: Bool) -> Bool {
  row == model.compared_words(title, size, is_bare, is_folded)
    and (row.size == 0 or row[row.size - 1] == 0)
    and not row.has(1)
    and every start in 0..size {
      if model.starts_word(title, start) {
        spaced.is_whole_word(model.compared_word(title, start, is_bare, is_folded))
      }
    }
}

spec fn is_bare_row(row: [u8], title: Str, is_bare: Bool, is_folded: Bool) -> Bool {
  opaque

  row.size >= padding
    and has_words_so_far(spaced.words_of(row), title, title.size, is_bare, is_folded)
}

proof fn adds_a_word(row: [u8], title: Str, size: Int, start: Int, is_bare: Bool, is_folded: Bool) {
  spec word = model.compared_word(title, start, is_bare, is_folded)

  require has_words_so_far(row, title, size, is_bare, is_folded), spaced.is_whole_word(word)
  require size >= 0, is_last_word(title, size - 1, start), model.starts_word(title, start)

  claim has_words_so_far(row + word + [0], title, start + 1, is_bare, is_folded)

  model.compares_no_gap(title, size, start, is_bare, is_folded)
}

// The word at `start` lies at `at` in the row, and the first zero from there on is its own.
proof fn word_in_row(row: [u8], title: Str, start: Int, is_bare: Bool, is_folded: Bool) {
  require is_bare_row(row, title, is_bare, is_folded), model.starts_word(title, start)

  spec at = model.compared_words(title, start, is_bare, is_folded).size
  spec next = model.compared_words(title, start + 1, is_bare, is_folded).size

  claim at < next <= row.size - padding, spaced.has_word_at(row, at), row[next - 1] == 0
  claim every k in at..next - 1 { row[k] != 0 }
  claim spaced.words_of(row) == model.compared_words(title, title.size, is_bare, is_folded)

  model.compares_in_order(title, start + 1, title.size, is_bare, is_folded)
}

// One of a list's phrases begins with a word up to the one at `last`, and ends at `end` in the row.
spec fn Lexicon.has_phrase_up_to(
  self,
  end: Int,
  title: Str,
  last: Int,
  is_bare: Bool,
  is_protected: Bool,
) -> Bool {
  any start in 0..=last { @has_phrase_from(start, end, title, is_bare, is_protected) }
}

spec fn Lexicon.has_phrase_from(
  self,
  start: Int,
  end: Int,
  title: Str,
  is_bare: Bool,
  is_protected: Bool,
) -> Bool {
  words = model.compared_words(title, title.size, is_bare, not is_protected)
  from = model.compared_words(title, start, is_bare, not is_protected).size
  model.may_begin_name(title, start) and any phrase in @phrases.table.added {
    phrase.is_strict == is_protected and spaced.phrase_end(phrase.bytes, 0, words, from) == end
  }
}

// A phrase ends at a zero, so if it ends after a word's start, it takes in the whole word.
proof fn word_in_phrase(
  names: Lexicon,
  row: [u8],
  title: Str,
  start: Int,
  end: Int,
  listed_end: Int,
  is_bare: Bool,
  is_protected: Bool,
) {
  require is_bare_row(row, title, is_bare, not is_protected),
    not model.is_ordinary(title),
    model.is_word(title, start, end)
  require model.compared_words(title, start, is_bare, not is_protected).size < listed_end
  require names.has_phrase_up_to(listed_end, title, start, is_bare, is_protected)
  claim every at in start..end { has_phrase_at(names, title, at, is_protected) }

  word_in_row(row, title, start, is_bare, not is_protected)
  prove every at in start..end { has_phrase_at(names, title, at, is_protected) } by {
    model.compares_no_gap(title, start + 1, at + 1, is_bare, not is_protected)
    prove every first in 0..=start {
      if names.has_phrase_from(first, listed_end, title, is_bare, is_protected) {
        has_phrase_at(names, title, at, is_protected)
      }
    } by {
      from = model.compared_words(title, first, is_bare, not is_protected).size
      prove every phrase in names.phrases.table.added {
        if phrase.is_strict == is_protected
            and spaced.phrase_end(phrase.bytes, 0, spaced.words_of(row), from) == listed_end {
          model.covers(phrase, title, at)
        }
      } by {
        spaced.ends_at_a_zero(phrase.bytes, 0, spaced.words_of(row), from)
        unfold model.covers(phrase, title, at)
      }
    }
  }
}

// Marking bytes that a phrase takes in only adds marks, and only listed ones.
proof fn marks_a_phrase(
  names: Lexicon,
  title: Str,
  blocks: [Block],
  was: [Block],
  first: [Block],
  start: Int,
  end: Int,
  is_protected: Bool,
) {
  spec mask = if is_protected { masking.Mask.kept } else { masking.Mask.foreign }

  require is_scanned(was, title),
    adds_marks(was, first, title),
    marks_only_listed(names, title, was)
  require model.is_word(title, start, end),
    every at in start..end { has_phrase_at(names, title, at, is_protected) }
  require masking.differ_by(mask, blocks, was),
    every at in 0..blocks.size * block_size {
      masking.mask_bit(blocks, mask, at) == (start <= at < end or masking.mask_bit(was, mask, at))
    }

  claim adds_marks(blocks, first, title), marks_only_listed(names, title, blocks)

  prove every at in 0..blocks.size * block_size {
    kept_bit(blocks, at) == (kept_bit(was, at) or (is_protected and start <= at < end))
  }

  prove every at in 0..blocks.size * block_size {
    foreign_bit(blocks, at) == (foreign_bit(was, at) or (not is_protected and start <= at < end))
  }
}

spec fn forgets_nothing(names: Lexicon, was: Lexicon) -> Bool {
  every phrase: Phrase {
    if is_listed(was, phrase) { is_listed(names, phrase) }
  }
}

spec fn gains_at_most(names: Lexicon, was: Lexicon, new: Phrase) -> Bool {
  every phrase in names.phrases.table.added { phrase == new or was.phrases.table.added.has(phrase) }
}

spec fn gains_only(names: Lexicon, was: Lexicon, entries: [Str], is_protected: Bool) -> Bool {
  every phrase in names.phrases.table.added {
    was.phrases.table.added.has(phrase)
      or (phrase.is_strict == is_protected
        and any entry in entries { model.stands_for(entry, phrase) })
  }
}

spec fn gains_only_forms(names: Lexicon, was: Lexicon, entry: Str, is_protected: Bool) -> Bool {
  every phrase in names.phrases.table.added {
    was.phrases.table.added.has(phrase)
      or (phrase.is_strict == is_protected and model.has_form(entry, phrase))
  }
}

proof fn gains_a_form(
  names: Lexicon,
  before: Lexicon,
  first: Lexicon,
  entry: Str,
  form: Text,
  is_protected: Bool,
) {
  spec phrase = model.phrase_of(form, is_protected)

  require form.size <= Size.max_items(), model.is_form_of(form, entry)
  require gains_only_forms(before, first, entry, is_protected), gains_at_most(names, before, phrase)

  claim gains_only_forms(names, first, entry, is_protected)
}

// The next word after `done` starts no earlier than `to`, and no word from `to` on is done.
spec fn is_gap(entry: Str, done: Int, to: Int) -> Bool {
  0 <= done <= entry.size
    and (done == 0 or not model.in_word(entry, done))
    and every at in min(done, to)..max(done, to) { not model.starts_word(entry, at) }
}

proof fn joins_no_gap(entry: Str, done: Int, to: Int) {
  require 0 <= done <= to,
    done == 0 or not model.in_word(entry, done),
    every at in done..to { not model.starts_word(entry, at) }
  decreases to - done
  claim model.joined_words(entry, to) == model.joined_words(entry, done),
    to == done or not model.in_word(entry, to - 1)

  if done < to { joins_no_gap(entry, done, to - 1) }
}

proof fn joins_a_word(entry: Str, start: Int, end: Int) {
  require 0 <= start < end <= entry.size,
    model.starts_word(entry, start),
    every at in start..end { model.in_word(entry, at) }
  decreases end - start

  spec before = model.joined_words(entry, start)

  claim model.joined_words(entry, end)
    == (if before.size > 0 { before + [0] } else { before }) + entry.bytes[start..end]

  if end > start + 1 { joins_a_word(entry, start, end - 1) }
}
