// Finds the phrases of two lists among a title's words. The Lexicon has one of these for foreign
// words and protected spellings, and the House has another for house spellings.
//
// Most words aren't listed, and a filter turns them away. The few that pass are looked up in a
// table. Both lists go by the hashes of the loose row, so a title's words are hashed only once.

part proofs/lookup

import ./filter { Filter, pattern }
import ./spaced { Phrase, hash_at, is_match_end, is_phrase, padding, word_end, word_hash }
import ./table { Ends, Table, Words }

pub type Lookup { pub readonly table: Table, pub readonly filter: Filter }

// The hashes of a phrase's first word and, if it has more, its second.
pub data Hashes { first: u64, second: u64? = none }

// The phrase's key in the table.
inline fn Hashes.key(self) -> u64 { @second.map(second => pair_key(@first, second)) else @first }

pub inline fn pair_key(first: u64, second: u64) -> u64 { first +% second.rotate_left(29) }

// The table has the phrase under these hashes, and the filter lets them through.
pub spec fn Lookup.holds(self, hashes: Hashes, phrase: Phrase) -> Bool {
  is_phrase(phrase.bytes) and @table.holds(key_of(hashes), phrase) and lets_through(@filter, hashes)
}

// Takes a guess at the phrases' number and size.
pub fn Lookup.new(phrase_count: Size, size: Size) -> Lookup {
  claim result.table.added.size == 0

  Lookup { table: Table.new(phrase_count, size), filter: Filter.new(phrase_count) }
}

// Adds a phrase, and returns its hashes. `row` has the same phrase as a loose row would.
pub inline fn Lookup.add(edit self, phrase: [u8], row: [u8], is_strict: Bool) -> Hashes {
  spec new = Phrase { bytes: phrase, is_strict }

  proved require is_phrase(phrase), row.size >= phrase.size + padding
  claim result == hashes_of(phrase, row, 0), @holds(result, new)
  claim @table.added == old @table.added or @table.added == old @table.added + [new]
  claim every other_hashes: Hashes, other: Phrase {
    if (old self).holds(other_hashes, other) { @holds(other_hashes, other) }
  }

  first_end = phrase.find_or_end(0)
  hashes = Hashes {
    first: hash_at(row, 0),
    second: if first_end < phrase.size { hash_at(row, first_end + 1) } else { none },
  }

  @filter.add(hashes.first, hashes.second)
  @table.add(hashes.key(), phrase, is_strict)
  hashes
}

pub fn Lookup.shrink_to_fit(edit self) {
  claim identical(self, old self)

  @table.shrink_to_fit()
}

// Returns where each list's longest phrase that begins at `start` ends. `next` is the next word's
// start.
pub inline fn Lookup.longest_ends(self, words: Words, start: Size, next: Size) -> Ends {
  proved require are_rows(words), start < next <= words.loose.size - padding
  claim is_match_end(words.loose, start, result.loose),
    is_match_end(words.strict, start, result.strict)
  claim every phrase: Phrase {
    if @is_sought(phrase, words.loose, start, next) { result.reaches(phrase, words, start) }
  }

  claim @table.is_listed_up_to(words.loose, start, result.loose, is_strict: false),
    @table.is_listed_up_to(words.strict, start, result.strict, is_strict: true)

  // A phrase of one word may begin here, and so may a longer one.
  (first, second) = (hash_at(words.loose, start), hash_at(words.loose, next))
  first_pattern = pattern(first)
  var alone = Ends { loose: start, strict: start }
  if @filter.passes(first_pattern, first) { alone = @table.find(first, words, start) }
  if not @filter.passes(first_pattern, second) { return alone }
  longer = @table.find(pair_key(first, second), words, start)
  Ends { loose: max(alone.loose, longer.loose), strict: max(alone.strict, longer.strict) }
}
