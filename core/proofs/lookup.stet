// What a phrase is looked up by.

part of lookup

pub spec fn are_rows(words: Words) -> Bool {
  spaced.is_row(words.loose)
    and spaced.is_row(words.strict)
    and words.loose.size == words.strict.size
}

pub spec fn has_two_words(phrase: [u8]) -> Bool { word_end(phrase, 0) < phrase.size }

// The phrase's hashes, from a loose row that has it at `start`, with one zero between its words.
pub spec fn hashes_of(phrase: [u8], row: [u8], start: Int) -> Hashes {
  next = start + word_end(phrase, 0) + 1
  Hashes {
    first: word_hash(row, start),
    second: if has_two_words(phrase) { word_hash(row, next) } else { none },
  }
}

spec fn key_of(hashes: Hashes) -> u64 {
  if hashes.second is some(second) { pair_key(hashes.first, second) } else { hashes.first }
}

pub spec fn lets_through(passing: Filter, hashes: Hashes) -> Bool {
  passing.passes(pattern(hashes.first), hashes.second else hashes.first)
}

// The phrase is held under the hash of the word at `start`, alone or with that of the one at
// `next`.
pub spec fn Lookup.is_sought(self, phrase: Phrase, row: [u8], start: Int, next: Int) -> Bool {
  (first, second) = (word_hash(row, start), word_hash(row, next))
  @holds(Hashes { first }, phrase) or @holds(Hashes { first, second }, phrase)
}

// Wherever a row has a phrase's loose form, it gives the same hashes as that form does.
pub proof fn same_hashes(phrase: [u8], loose: [u8], row: [u8], start: Int) {
  require start >= 0, start + phrase.size < row.size, row[start + phrase.size] == 0
  require loose.size == phrase.size, every k in 0..phrase.size { row[start + k] == loose[k] }
  claim hashes_of(phrase, row, start) == hashes_of(phrase, loose, 0)

  next = word_end(phrase, 0) + 1
  spaced.same_word_same_hash(loose, 0, row, start)
  if has_two_words(phrase) { spaced.same_word_same_hash(loose, next, row, start + next) }
}
