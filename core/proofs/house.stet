// Why each house spelling is found wherever a title has it, why nothing else is, and why a word
// goes by the match that wins.

part of house

pub spec fn has_capital(capitals: [Capital], offset: Int) -> Bool {
  any capital in capitals { capital.offset == offset }
}

// Each of the entry's letters is among the capitals just if it is one.
spec fn has_capitals_of(entry: Str, capitals: [Capital]) -> Bool {
  opaque

  every at in 0..entry.size {
    if model.kind_at(entry, at) is :letter {
      has_capital(capitals, key_offset(entry, at)) == model.is_capital_at(entry, at)
    }
  }
}

spec fn is_made_from(form: Str, phrase: [u8], capitals: [Capital], is_turkish: Bool) -> Bool {
  phrase == model.house_phrase(form, is_turkish) and has_capitals_of(form, capitals)
}

spec fn comes_from(entries: [Str], phrase: [u8], capitals: [Capital], is_turkish: Bool) -> Bool {
  opaque

  any entry in entries {
    any form: Text {
      model.is_house_form(form, entry) and is_made_from(form, phrase, capitals, is_turkish)
    }
  }
}

// The list has all that it had, and perhaps this form's phrase.
spec fn gains_at_most(house: House, was: House, form: Str, is_turkish: Bool) -> Bool {
  identical(house.list(not is_turkish), was.list(not is_turkish))
    and (every phrase, _ in was.list(is_turkish) { house.list(is_turkish).has(phrase) })
    and every phrase, capitals in house.list(is_turkish) {
      was.list(is_turkish).get(phrase) == capitals
        or is_made_from(form, phrase, capitals, is_turkish)
    }
}

proof fn gains_a_form(
  house: House,
  was: House,
  entries: [Str],
  index: Int,
  form: Text,
  is_turkish: Bool,
) {
  require 0 <= index < entries.size,
    form.size <= Size.max_items(),
    model.is_form_of(form, entries[index])
  require was.has_only(entries, is_turkish), gains_at_most(house, was, form, is_turkish)
  claim house.has_only(entries, is_turkish)
}

spec fn is_capital_key(entry: Str, keys: Keys, k: Int) -> Bool {
  0 <= k < min(keys.sources.size, keys.foreign.size)
    and starts_character(keys.foreign[k])
    and model.is_capital_at(entry, keys.sources[k])
}

// A letter's part begins with a character of the key.
proof fn letter_has_a_key(text: Str, keys: Keys, at: Int) {
  require keys.are_of(text), model.kind_at(text, at) is :letter

  spec k = key_offset(text, at)

  claim k < keys.sources.size,
    k < keys.foreign.size,
    keys.sources[k] == at,
    starts_character(keys.foreign[k])

  model.key_part_size(text, at)
  key_rows.part_leads_back(keys, text, at, k)
}

proof fn found_the_capitals(entry: Str, keys: Keys, capitals: [Capital]) {
  require keys.are_of(entry),
    every capital in capitals { is_capital_key(entry, keys, capital.offset) }
  require every k in 0..keys.sources.size {
    has_capital(capitals, k) or not is_capital_key(entry, keys, k)
  }

  claim has_capitals_of(entry, capitals)

  prove every at in 0..entry.size {
    if model.kind_at(entry, at) is :letter {
      has_capital(capitals, key_offset(entry, at)) == model.is_capital_at(entry, at)
    }
  } by {
    letter_has_a_key(entry, keys, at)
  }
}

spec fn listed_hashes(phrase: [u8]) -> Hashes { lookup.hashes_of(phrase, model.dotted(phrase), 0) }

// The Lookup holds the phrase, and each of its capitals is at one of its characters.
spec fn can_find(phrases: Lookup, phrase: Phrase, capitals: [Capital]) -> Bool {
  phrases.holds(listed_hashes(phrase.bytes), phrase)
    and every capital in capitals { starts_character(byte_or_zero(phrase.bytes, capital.offset)) }
}

spec fn can_find_all(phrases: Lookup, list: Capitals, is_turkish: Bool) -> Bool {
  every bytes, capitals in list {
    can_find(phrases, Phrase { bytes, is_strict: is_turkish }, capitals)
  }
}

// Where the foreign row has a phrase, the words there have the phrase's hashes.
proof fn hashes_agree(phrase: [u8], row: [u8], start: Int) {
  require start >= 0, start + phrase.size < row.size, row[start + phrase.size] == 0
  require every k in 0..phrase.size { row[start + k] == model.dotted(phrase)[k] }
  claim listed_hashes(phrase) == lookup.hashes_of(phrase, row, start)
  claim word_end(row, start) == start + word_end(phrase, 0)

  lookup.same_hashes(phrase, model.dotted(phrase), row, start)
}

spec fn are_rows(keys: Keys) -> Bool {
  is_spaced(keys.turkish, keys.sources.size)
    and is_spaced(keys.foreign, keys.sources.size)
    and keys.foreign == model.dotted(keys.turkish)
}

// A whole word and its zero lie from `start` to `next` in a row of `size` bytes.
spec fn is_word(row: [u8], size: Int, start: Int, next: Int) -> Bool {
  0 <= start < next - 1
    and next <= size <= row.size
    and byte_or_zero(row, start - 1) == 0
    and word_end(row, start) == next - 1
}

// One list's row has one of its phrases from `start` to `end`.
spec fn House.has_phrase(self, keys: Keys, start: Int, end: Int, is_turkish: Bool) -> Bool {
  row = row_of(keys, is_turkish)
  0 <= start < end < min(keys.sources.size, row.size)
    and row[end] == 0
    and @list(is_turkish).has(row[start..end])
}

// No phrase that begins where the match does would beat it.
spec fn House.is_longest(self, keys: Keys, found: Match) -> Bool {
  (found.end == found.start or @has_phrase(keys, found.start, found.end, found.is_turkish))
    and every end in found.start..keys.sources.size {
      (end <= found.end or not @has_phrase(keys, found.start, end, is_turkish: false))
        and (end < found.end + Int(found.is_turkish)
          or not @has_phrase(keys, found.start, end, is_turkish: true))
    }
}

// With only one zero after each word, a row that a phrase matches has its very bytes.
proof fn matches_exactly(phrase: [u8], from: Int, row: [u8], size: Int, at: Int) {
  spec end = spaced.phrase_end(phrase, from, spaced.words_of(row), at)

  require is_spaced(row, size), 0 <= from <= phrase.size, end >= 0
  decreases phrase.size - from

  claim end == at + phrase.size - from, end < size, row[end] == 0
  claim every k in at..end { row[k] == phrase[k - at + from] }

  if from < phrase.size { matches_exactly(phrase, from + 1, row, size, at + 1) }
}

proof fn found_a_phrase(house: House, keys: Keys, start: Int, end: Int, is_turkish: Bool) {
  spec row = row_of(keys, is_turkish)

  require are_rows(keys), byte_or_zero(keys.foreign, start) != 0, end >= start
  require end == start or house.phrases.table.is_listed_up_to(row, start, end, is_turkish)

  claim end == start or house.has_phrase(keys, start, end, is_turkish)

  prove every phrase in house.phrases.table.added {
    if end > start
        and phrase.is_strict == is_turkish
        and spaced.phrase_end(phrase.bytes, 0, spaced.words_of(row), start) == end {
      house.has_phrase(keys, start, end, is_turkish)
    }
  } by {
    matches_exactly(phrase.bytes, 0, row, keys.sources.size, start)
  }
}

// A phrase in the row passes the filter, and has the key of one of the two lookups.
proof fn is_looked_up(house: House, keys: Keys, start: Int, next: Int, end: Int, is_turkish: Bool) {
  require are_rows(keys), is_word(keys.foreign, keys.sources.size, start, next)
  require house.has_phrase(keys, start, end, is_turkish)

  spec row = row_of(keys, is_turkish)
  spec phrase = Phrase { bytes: row[start..end], is_strict: is_turkish }

  claim spaced.phrase_end(phrase.bytes, 0, spaced.words_of(row), start) == end
  claim house.phrases.is_sought(phrase, keys.foreign, start, next)

  hashes_agree(phrase.bytes, keys.foreign, start)
  spaced.matches_itself(phrase.bytes, 0, spaced.words_of(row), start)
}

// Where a match in the keys lies in the title.
spec fn place_of(keys: Keys, found: Match) -> Occurrence {
  Occurrence {
    start: keys.sources.get(found.start) else 0,
    end: keys.sources.get(found.end) else 0,
    is_turkish: found.is_turkish,
  }
}

// The keys and the title agree about the match.
spec fn House.is_match(self, title: Str, keys: Keys, found: Match) -> Bool {
  place = place_of(keys, found)
  @has_phrase(keys, found.start, found.end, found.is_turkish)
    and @matches(title, place)
    and place.fits(title)
    and key_offset(title, place.start) == found.start
    and key_offset(title, place.end) == found.end
    and place.phrase(title) == row_of(keys, found.is_turkish)[found.start..found.end]
}

proof fn match_in_title(house: House, title: Str, keys: Keys, found: Match) {
  require keys.are_of(title), house.has_phrase(keys, found.start, found.end, found.is_turkish)
  require byte_or_zero(keys.foreign, found.start - 1) == 0,
    model.may_begin_name(title, keys.sources[found.start])
  claim house.is_match(title, keys, found)

  place = place_of(keys, found)
  key_rows.byte_has_its_source(keys, title, found.start)
  key_rows.byte_has_its_source(keys, title, found.end)
  if key_offset(title, place.start) < found.start {
    key_rows.part_leads_back(keys, title, place.start, found.start - 1)
    key_rows.byte_has_its_source(keys, title, found.start - 1)
  }

  key_rows.sources_keep_their_order(keys, title, found.start, place.end)
}

proof fn match_in_keys(house: House, title: Str, keys: Keys, place: Occurrence) {
  require keys.are_of(title), house.matches(title, place)

  spec (start, end) = (key_offset(title, place.start), key_offset(title, place.end))

  claim place.fits(title), house.has_phrase(keys, start, end, place.is_turkish)
  claim keys.sources[start] == place.start, keys.sources[end] == place.end
  claim byte_or_zero(keys.foreign, start - 1) == 0

  unfold house.matches(title, place)
  key_rows.rows_have_the_words(keys, title)
  model.key_part_size(title, place.start)
  model.key_part_size(title, place.end)
  key_rows.part_leads_back(keys, title, place.start, start)
  key_rows.part_leads_back(keys, title, place.end, end)
  key_rows.byte_has_its_source(keys, title, end)
  key_rows.gap_has_a_zero(keys, title, place.start)
}

spec fn is_unmarked_from(limit: Int, title: Str, case: Case, blocks: [Block]) -> Bool {
  every at in limit..title.size {
    not plain_i_bit(blocks, at)
      and capital_bit(blocks, at) == model.is_usual_capital(title, at, case)
  }
}

spec fn House.is_settled_from(
  self,
  from: Int,
  to: Int,
  title: Str,
  case: Case,
  blocks: [Block],
) -> Bool {
  every at in from..to {
    @is_settled(title, case, at, plain_i_bit(blocks, at), capital_bit(blocks, at))
  }
}

// The title's first `limit` bytes have their final marks, and the others have none.
spec fn House.is_marked_up_to(self, limit: Int, title: Str, case: Case, blocks: [Block]) -> Bool {
  @is_settled_from(0, limit, title, case, blocks)
    and is_unmarked_from(limit, title, case, blocks)
    and masking.marks_whole_characters(blocks, title)
}

// `done` in the keys is `limit` in the title, which is its start or a word's end.
spec fn is_at(done: Int, limit: Int, keys: Keys, title: Str) -> Bool {
  (done == 0 and limit == 0)
    or (0 < done < keys.sources.size
      and keys.sources[done] == limit
      and key_offset(title, limit) == done
      and model.in_word(title, limit - 1)
      and not model.in_word(title, limit))
}

// Each match that starts before `at` in the keys ends by `limit` in the title.
spec fn House.has_passed(self, at: Int, limit: Int, title: Str) -> Bool {
  every place: Occurrence {
    if @matches(title, place) and key_offset(title, place.start) < at { place.end <= limit }
  }
}

// The part of a match that no earlier one has taken, in the title.
proof fn bounds_in_title(
  house: House,
  title: Str,
  keys: Keys,
  found: Match,
  done: Int,
  limit: Int,
) {
  require keys.are_of(title),
    house.is_match(title, keys, found),
    is_at(done, limit, keys, title),
    done < found.end

  spec (place, from) = (place_of(keys, found), max(done, found.start))

  claim keys.sources[from] == max(limit, place.start), key_offset(title, keys.sources[from]) == from
  claim limit < place.end, not model.is_inner(title, limit)

  if done > 0 {
    key_rows.sources_keep_their_order(keys, title, done, place.start)
    key_rows.sources_keep_their_order(keys, title, done, place.end)
  }
}

// All that `restore` does.
spec fn House.has_restored(
  self,
  title: Str,
  case: Case,
  place: Occurrence,
  start: Int,
  blocks: [Block],
  was: [Block],
) -> Bool {
  (every at in 0..title.size {
    plain_i_bit(blocks, at)
      == (plain_i_bit(was, at) or (start <= at < place.end and not place.is_turkish))
  })
    and (every at in 0..title.size {
      start <= at < place.end or capital_bit(blocks, at) == capital_bit(was, at)
    })
    and every at in start..place.end {
      if case is :title and model.kind_at(title, at) is :letter {
        capital_bit(blocks, at) == @capitalizes(title, place, at)
      }
    }
}

// A match that hasn't been passed starts with this word or later, and doesn't beat its longest.
proof fn rival_comes_later(
  house: House,
  title: Str,
  keys: Keys,
  found: Match,
  limit: Int,
  other: Occurrence,
) {
  require keys.are_of(title), house.is_match(title, keys, found), house.is_longest(keys, found)
  require house.has_passed(found.start, limit, title),
    house.matches(title, other),
    other.end > limit

  spec place = place_of(keys, found)

  claim other.start >= place.start, not other.beats(place)

  match_in_keys(house, title, keys, other)
  key_rows.sources_keep_their_order(keys, title, key_offset(title, other.start), place.start)
  key_rows.sources_keep_their_order(keys, title, found.end, other.end)
}

proof fn after_restoring(
  house: House,
  title: Str,
  case: Case,
  keys: Keys,
  blocks: [Block],
  was: [Block],
  found: Match,
  limit: Int,
) {
  spec place = place_of(keys, found)
  spec start = max(limit, place.start)

  require keys.are_of(title), house.is_match(title, keys, found), house.is_longest(keys, found)
  require 0 <= limit < place.end,
    not model.is_inner(title, limit),
    house.has_passed(found.start, limit, title)
  require house.is_marked_up_to(limit, title, case, was),
    house.has_restored(title, case, place, start, blocks, was)

  claim house.is_marked_up_to(place.end, title, case, blocks)

  prove every other: Occurrence {
    if house.matches(title, other) and other.end > limit {
      other.start >= place.start and not other.beats(place)
    }
  } by {
    rival_comes_later(house, title, keys, found, limit, other)
  }

  prove every at in start..place.end {
    house.is_settled(title, case, at, plain_i_bit(blocks, at), capital_bit(blocks, at))
  }

  prove masking.marks_whole_characters(blocks, title)
}

proof fn passes_a_word(
  house: House,
  title: Str,
  keys: Keys,
  found: Match,
  next: Int,
  done: Int,
  limit: Int,
) {
  require keys.are_of(title), is_word(keys.foreign, keys.sources.size, found.start, next)
  require house.is_longest(keys, found),
    is_at(done, limit, keys, title),
    house.has_passed(found.start, limit, title)
  require found.end <= max(done, found.start)
    or not model.may_begin_name(title, keys.sources[found.start])
  claim house.has_passed(next, limit, title)

  prove every place: Occurrence {
    if house.matches(title, place) and found.start <= key_offset(title, place.start) < next {
      place.end <= limit
    }
  } by {
    match_in_keys(house, title, keys, place)
    key_rows.sources_keep_their_order(keys, title, done, place.end)
  }
}

proof fn passed_all(house: House, title: Str, case: Case, keys: Keys, blocks: [Block], limit: Int) {
  require keys.are_of(title), house.has_passed(keys.sources.size, limit, title)
  require house.is_marked_up_to(limit, title, case, blocks)
  claim house.has_marked(title, case, blocks)

  prove every place: Occurrence {
    if house.matches(title, place) { place.end <= limit }
  }
}

// The character at `offset` in the keys came from one in the title, and from no other letter.
proof fn capital_in_title(title: Str, keys: Keys, offset: Int, start: Int, end: Int) {
  require keys.are_of(title), 0 <= offset < keys.sources.size, offset < key_offset(title, end)
  require starts_character(byte_or_zero(keys.foreign, offset)), not model.in_word(title, end)

  spec source = keys.sources[offset]

  claim source < title.size, source < end, (start <= source) == (key_offset(title, start) <= offset)
  claim title[source] < 0xc0 or (source + 1 < end and model.is_inner(title, source + 1))
  claim every at in start..end {
    if model.kind_at(title, at) is :letter { (key_offset(title, at) == offset) == (at == source) }
  } by {
    letter_has_a_key(title, keys, at)
  }

  key_rows.sources_keep_their_order(keys, title, offset, start)
  key_rows.sources_keep_their_order(keys, title, offset, end)
}

pub proof fn match_has_an_entry(house: House, entries: [Str], title: Str, place: Occurrence) {
  require house.has_only(entries, place.is_turkish), house.matches(title, place)
  claim any entry in entries {
    any form: Text {
      model.is_house_form(form, entry)
        and place.phrase(title) == model.house_phrase(form, place.is_turkish)
        and house.has_capitals_like(form, title, place)
    }
  }
}
