// The rules in NOTES.md, as laws that hold for every title. Each is about any result of `convert`,
// with a Converter or without. core/model.stet says what a word, a letter and a phrase are.

part of turkishcase

// The output has these bytes where the source's offset `at` leads.
spec fn Cased.shows(self, at: Int, bytes: [u8]) -> Bool {
  @to_output(at) is some(output) and appears_at(@text.bytes, bytes, output)
}

// Whether a byte was taken for part of a code or a protected spelling, or of a foreign word.
spec fn Cased.keeps(self, at: Int) -> Bool { masking.kept_bit(@marks, at) }
spec fn Cased.is_foreign(self, at: Int) -> Bool { masking.foreign_bit(@marks, at) }

// Whether a byte was taken for part of a foreign house spelling, and its letter for a capital.
spec fn Cased.has_plain_i(self, at: Int) -> Bool { masking.plain_i_bit(@marks, at) }

spec fn Cased.wants_capital(self, at: Int, case: Case) -> Bool {
  wrong_case.wants_capital(@marks, at, case)
}

// Whether a dot above starts here that's dropped, though a decoration parts it from its i.
spec fn Cased.drops(self, title: Str, case: Case, at: Int) -> Bool {
  rewrite.drops_dot(title, case, @marks, at)
}

// No house spelling's match takes in the byte at `at`.
spec fn is_unmatched(names: Lexicon, title: Str, at: Int) -> Bool {
  every found: Occurrence { not house_of(names).covers(title, found, at) }
}

// What `Lexicon.new(foreign, protected)` guarantees: it lists nothing but those entries.
spec fn lists_only(names: Lexicon, foreign: [Str], protected: [Str]) -> Bool {
  lexicon.has_only(names, foreign, is_protected: false)
    and lexicon.has_only(names, protected, is_protected: true)
}

// Only codes and listed spellings are kept, and only listed words are foreign.
pub proof fn only_listed_words_are_spared(
  cased: Cased,
  title: Str,
  case: Case,
  names: Lexicon,
  foreign: [Str],
  protected: [Str],
  at: Int,
) {
  require is_result(cased, title, case, names), lists_only(names, foreign, protected)
  claim if cased.keeps(at) {
    model.in_code(title, at) or model.has_entry_at(protected, title, at, is_protected: true)
  }

  claim if cased.is_foreign(at) { model.has_entry_at(foreign, title, at, is_protected: false) }
}

// A word that isn't in a code, and that no entry matches, is Turkish and gets the case that's asked
// for. This is about its common letters.
pub proof fn unlisted_word_is_turkish(
  cased: Cased,
  title: Str,
  case: Case,
  names: Lexicon,
  foreign: [Str],
  protected: [Str],
  at: Int,
) {
  require is_result(cased, title, case, names), lists_only(names, foreign, protected)
  require model.starts_letter(title, at),
    model.kind_at(title, at) is :letter,
    not model.is_rare(title, at)
  require not model.in_code(title, at),
    not model.has_entry_at(protected, title, at, is_protected: true),
    not model.has_entry_at(foreign, title, at, is_protected: false),
    is_unmatched(names, title, at)

  spec wanted = if model.wants_capital(title, at, case) { Case.upper } else { Case.lower }

  claim cased.shows(
    at,
    utf8_of(Int(letters.change_case(common_letter(title, at), wanted, :turkish))),
  )

  only_listed_words_are_spared(cased, title, case, names, foreign, protected, at)
  unmatched_word_is_not_restored(cased, title, case, names, at)
  only_case_changes(cased, title, case, names, at)
}

// In a Turkish word, a dotted i stays dotted and a dotless i stays dotless, in every case. This
// leaves out an i or I with a combining mark.
pub proof fn turkish_i_keeps_its_dot(
  cased: Cased,
  title: Str,
  case: Case,
  names: Lexicon,
  at: Int,
) {
  require is_result(cased, title, case, names),
    not cased.is_foreign(at),
    not cased.has_plain_i(at),
    not model.is_rare(title, at)

  spec is_dotted = appears_at(title.bytes, "i", at) or appears_at(title.bytes, "İ", at)
  spec is_dotless = appears_at(title.bytes, "ı", at) or appears_at(title.bytes, "I", at)
  spec is_capital = cased.wants_capital(at, case)

  claim if is_dotted { cased.shows(at, "i") or cased.shows(at, "İ") }
  claim if is_dotless { cased.shows(at, "ı") or cased.shows(at, "I") }
  claim if is_dotted and not cased.keeps(at) {
    if is_capital { cased.shows(at, "İ") } else { cased.shows(at, "i") }
  }

  claim if is_dotless and not cased.keeps(at) {
    if is_capital { cased.shows(at, "I") } else { cased.shows(at, "ı") }
  }

  if is_dotted or is_dotless {
    shows_the_conversion(cased, title, case, names, at)
    unfold rewrite.converted(title, case, cased.marks, at)
  }
}

// A listed foreign word never gains a Turkish İ or ı. This leaves out a title with an uncommon
// letter.
pub proof fn foreign_i_stays_foreign(
  cased: Cased,
  title: Str,
  case: Case,
  names: Lexicon,
  entry: Str,
  start: Int,
  at: Int,
) {
  spec phrase = model.phrase_of(entry, is_protected: false)

  require is_result(cased, title, case, names), lexicon.has_entry(names, entry, is_protected: false)
  require model.is_ordinary(title)
  require 0 <= start <= at < model.occurrence_end(phrase, title, start),
    model.byte_at(title, at) is 'i' | 'I'

  claim cased.shows(at, "i") or cased.shows(at, "I")

  model.phrase_has_the_i(phrase.bytes, 0, title, start, at)
  stages.spares_letter(names, title, case, cased.marks, phrase, start, at)
}

// A protected spelling is never altered, wherever a title has its words.
pub proof fn protected_spelling_is_unaltered(
  cased: Cased,
  title: Str,
  case: Case,
  names: Lexicon,
  entry: Str,
  start: Int,
) {
  spec phrase = model.phrase_of(entry, is_protected: true)
  spec end = model.occurrence_end(phrase, title, start)

  require is_result(cased, title, case, names), lexicon.has_entry(names, entry, is_protected: true)
  require 0 <= start < end <= title.size

  claim cased.shows(start, title.bytes[start..end])

  // The phrase is listed, so each of its letters was spared.
  prove every at in start..end {
    if model.starts_letter(title, at) { is_unaltered(cased, title, case, at) }
  }

  shows_unaltered_letters(cased, title, case, names, start, end)
}

// The same for a spelling of ASCII letters, in terms that need no model. It stands between spaces,
// or has four letters or more and follows an apostrophe.
pub proof fn protected_word_is_unaltered(
  cased: Cased,
  title: Str,
  case: Case,
  names: Lexicon,
  entry: Str,
  start: Int,
) {
  spec end = start + entry.size

  require is_result(cased, title, case, names), lexicon.has_entry(names, entry, is_protected: true)
  require entry.size > 0,
    every byte in entry.bytes { byte.is_letter() },
    appears_at(title.bytes, entry.bytes, start)
  require start == 0
    or title[start - 1] == ' '
    or (title[start - 1] is '\'' | '`' and entry.size >= 4)
  require end == title.size or title[end] == ' '

  claim cased.shows(start, entry.bytes)

  model.finds_a_plain_word(entry, title, start)
  protected_spelling_is_unaltered(cased, title, case, names, entry, start)
}

// A word that contains a digit is never altered, and nor are the words that are joined to it.
pub proof fn code_is_unaltered(
  cased: Cased,
  title: Str,
  case: Case,
  names: Lexicon,
  start: Int,
  digit: Int,
  end: Int,
) {
  require is_result(cased, title, case, names),
    model.starts_letter(title, start),
    start <= digit < end <= title.size
  require model.kind_at(title, digit) is :digit,
    every at in start..end { model.in_compound(title, at) }
  claim cased.shows(start, title.bytes[start..end])

  prove every at in start..end {
    if model.starts_letter(title, at) { is_unaltered(cased, title, case, at) }
  } by {
    model.digit_makes_a_code(title, digit, at)
  }

  shows_unaltered_letters(cased, title, case, names, start, end)
}

// The same for a stock code in ASCII, in terms that need no model.
pub proof fn stock_code_is_unaltered(
  cased: Cased,
  title: Str,
  case: Case,
  names: Lexicon,
  start: Int,
  digit: Int,
  end: Int,
) {
  require is_result(cased, title, case, names),
    0 <= start <= digit < end <= title.size,
    title[digit].is_digit()
  require every at in start..end {
    title[at].is_letter() or title[at].is_digit() or title[at] is '-' | '_' | '/' | '.'
  }

  claim cased.shows(start, title.bytes[start..end])

  code_is_unaltered(cased, title, case, names, start, digit, end)
}

// A word that no house spelling matches has its usual capitals and dots. So the other laws say just
// the same of it as they do with no house spellings.
pub proof fn unmatched_word_is_not_restored(
  cased: Cased,
  title: Str,
  case: Case,
  names: Lexicon,
  at: Int,
) {
  require is_result(cased, title, case, names), 0 <= at < title.size, is_unmatched(names, title, at)
  claim not cased.has_plain_i(at)
  claim cased.wants_capital(at, case) == model.wants_capital(title, at, case)

  unfold house_of(names)
    .is_settled(title, case, at, cased.has_plain_i(at), masking.capital_bit(cased.marks, at))
}

// In title text an abbreviation is as it was typed, all in capitals, unless it's a house spelling.
pub proof fn abbreviation_keeps_its_capitals(
  cased: Cased,
  title: Str,
  names: Lexicon,
  start: Int,
  end: Int,
) {
  require is_result(cased, title, :title, names), model.is_abbreviation(title, start, end)
  require every at in start..end { is_unmatched(names, title, at) }
  claim cased.shows(start, title.bytes[start..end])

  prove every at in start..end {
    if model.starts_letter(title, at) { is_unaltered(cased, title, :title, at) }
  } by {
    model.goes_by_its_word(title, start, end, at)
    unmatched_word_is_not_restored(cased, title, :title, names, at)
    if model.is_parted_dot(title, at) {
      i = model.i_of_parted_dot(title, at)
      model.dot_is_in_the_word_of_its_i(title, start, end, at)
      model.goes_by_its_word(title, start, end, i)
      unmatched_word_is_not_restored(cased, title, :title, names, i)
    }

    if model.starts_letter(title, at) { capital_is_unaltered(title, cased.marks, at) }
  }

  shows_unaltered_letters(cased, title, :title, names, start, end)
}

// The same for an abbreviation in ASCII between spaces, in terms that need no model.
pub proof fn ascii_abbreviation_keeps_its_capitals(
  cased: Cased,
  title: Str,
  names: Lexicon,
  start: Int,
  end: Int,
) {
  require is_result(cased, title, :title, names), 0 <= start, start + 2 <= end <= title.size
  require start == 0 or title[start - 1] == ' ', end == title.size or title[end] == ' '
  require every at in start..end {
    title[at] is 'A'..='Z'
      and title[at] is not 'A' | 'E' | 'I' | 'O' | 'U' | 'Y'
      and is_unmatched(names, title, at)
  }

  claim cased.shows(start, title.bytes[start..end])

  prove model.is_consonant(title, start + 1)

  abbreviation_keeps_its_capitals(cased, title, names, start, end)
}

// The same for a Roman numeral between spaces.
pub proof fn numeral_keeps_its_capitals(
  cased: Cased,
  title: Str,
  names: Lexicon,
  start: Int,
  end: Int,
) {
  require is_result(cased, title, :title, names), 0 <= start, start + 2 <= end <= title.size
  require start == 0 or title[start - 1] == ' ', end == title.size or title[end] == ' '
  require every at in start..end {
    title[at] is 'I' | 'V' | 'X' and is_unmatched(names, title, at)
  }

  claim cased.shows(start, title.bytes[start..end])

  abbreviation_keeps_its_capitals(cased, title, names, start, end)
}

// In title text any other word has a capital only at its start, and a suffix has none, unless it's
// a code or a house spelling.
pub proof fn other_word_has_only_its_initial(
  cased: Cased,
  title: Str,
  names: Lexicon,
  start: Int,
  end: Int,
  at: Int,
) {
  require is_result(cased, title, :title, names), model.is_word(title, start, end)
  require not model.is_abbreviation(title, start, end), not model.in_code(title, at)
  require start <= at < end, model.kind_at(title, at) is :letter, is_unmatched(names, title, at)
  claim cased.wants_capital(at, :title) == (at == start and model.is_initial(title, start))

  prove every other in start..end { model.in_compound(title, other) }

  prove every other in start..end { model.kind_at(title, other) is not :digit } by {
    if model.kind_at(title, other) is :digit { model.digit_makes_a_code(title, other, at) }
  }

  model.goes_by_its_word(title, start, end, at)
  unmatched_word_is_not_restored(cased, title, :title, names, at)
}

// The same for a suffix after one of the fourteen characters, whatever stands before that.
pub proof fn suffix_after_a_closer_has_no_capital(
  cased: Cased,
  title: Str,
  names: Lexicon,
  closer: Char,
  start: Int,
  end: Int,
  at: Int,
) {
  require is_result(cased, title, :title, names), model.is_word(title, start, end)
  require closer is '.' | '!' | '+' | '%' | '°' | '®' | '™' | '©' | '₺' | '$' | '€' | '£' | ')'
    | '”'
  require appears_at(title.bytes, utf8_of(Int(closer)), start - 1 - closer.utf8_size()),
    model.byte_at(title, start - 1) == '\''
  require start <= at < end, model.kind_at(title, at) is :letter
  require not model.in_code(title, at), is_unmatched(names, title, at)
  claim not cased.wants_capital(at, :title)

  model.closer_is_a_stem(title, closer, start - 1)
  prove model.ends_apostrophe(title, start - 1)
  other_word_has_only_its_initial(cased, title, names, start, end, at)
}

// Wherever a title has the words of a listed house spelling, that's a match.
pub proof fn house_spelling_matches(
  names: Lexicon,
  foreign: [Str],
  turkish: [Str],
  entry: Str,
  title: Str,
  start: Int,
  end: Int,
  is_turkish: Bool,
) {
  spec found = Occurrence { start, end, is_turkish }

  require house_of(names).lists(foreign, turkish),
    (if is_turkish { turkish } else { foreign }).has(entry)
  require found.fits(title),
    found.phrase(title).size > 0,
    found.phrase(title) == model.house_phrase(entry, is_turkish)

  claim house_of(names).matches(title, found)
}

// Each match has the words of some form of a listed house spelling, and that form's capitals.
pub proof fn only_house_spellings_match(
  names: Lexicon,
  foreign: [Str],
  turkish: [Str],
  title: Str,
  start: Int,
  end: Int,
  is_turkish: Bool,
) {
  spec found = Occurrence { start, end, is_turkish }

  require house_of(names).lists(foreign, turkish), house_of(names).matches(title, found)

  claim found.fits(title)
  claim any entry in (if is_turkish { turkish } else { foreign }) {
    any form: Text {
      model.is_house_form(form, entry)
        and found.phrase(title) == model.house_phrase(form, is_turkish)
        and house_of(names).has_capitals_like(form, title, found)
    }
  }

  house.match_has_an_entry(
    house_of(names),
    if is_turkish { turkish } else { foreign },
    title,
    found,
  )
}

// A letter goes by the match that wins there, and in title text it takes that one's capitals.
pub proof fn winning_match_is_restored(
  cased: Cased,
  title: Str,
  case: Case,
  names: Lexicon,
  start: Int,
  end: Int,
  is_turkish: Bool,
  at: Int,
) {
  spec found = Occurrence { start, end, is_turkish }

  require is_result(cased, title, case, names),
    0 <= at < title.size,
    house_of(names).wins(title, found, at)

  claim cased.has_plain_i(at) == not is_turkish
  claim if case is :title and model.kind_at(title, at) is :letter {
    cased.wants_capital(at, case) == house_of(names).capitalizes(title, found, at)
  }

  unfold house_of(names)
    .is_settled(title, case, at, cased.has_plain_i(at), masking.capital_bit(cased.marks, at))
}

// A foreign house spelling has no İ or ı in any case, unless it's in a code or a protected
// spelling, or a Turkish house spelling matches there too.
pub proof fn foreign_house_i_is_plain(
  cased: Cased,
  title: Str,
  case: Case,
  names: Lexicon,
  start: Int,
  end: Int,
  is_turkish: Bool,
  at: Int,
) {
  spec found = Occurrence { start, end, is_turkish }

  require is_result(cased, title, case, names),
    house_of(names).covers(title, found, at),
    not cased.keeps(at)
  require every other: Occurrence {
    not (other.is_turkish and house_of(names).covers(title, other, at))
  }

  spec is_i = model.byte_at(title, at) is 'i' | 'I'
    or appears_at(title.bytes, "İ", at)
    or appears_at(title.bytes, "ı", at)

  claim if is_i {
    rewrite.converted(title, case, cased.marks, at)
      == if cased.wants_capital(at, case) { ['I'] } else { ['i'] }
  }

  claim if is_i {
    if cased.wants_capital(at, case) { cased.shows(at, "I") } else { cased.shows(at, "i") }
  }

  claim if model.is_parted_dot(title, at) { cased.drops(title, case, at) }

  prove cased.has_plain_i(at) by {
    unfold house_of(names)
      .is_settled(title, case, at, cased.has_plain_i(at), masking.capital_bit(cased.marks, at))
  }

  if is_i { shows_the_conversion(cased, title, case, names, at) }
}

// A micro sign stays as it is, unless this is title text and a house spelling has a capital for it.
pub proof fn micro_sign_stays_small(cased: Cased, title: Str, case: Case, names: Lexicon, at: Int) {
  require is_result(cased, title, case, names), appears_at(title.bytes, "\u{b5}", at)
  require case is not :title or every found: Occurrence {
    not (house_of(names).wins(title, found, at) and house_of(names).capitalizes(title, found, at))
  }

  claim cased.shows(at, "\u{b5}")

  prove not model.is_usual_capital(title, at + 1, case) by { model.micro_sign_is_rare(title, at) }
  prove case is not :title
      or not (masking.capital_bit(cased.marks, at)
        and masking.capital_bit(cased.marks, at + 1)) by {
    unfold house_of(names)
      .is_settled(title, case, at, cased.has_plain_i(at), masking.capital_bit(cased.marks, at))
    if is_unmatched(names, title, at) {
      unmatched_word_is_not_restored(cased, title, case, names, at + 1)
    }
  }

  shows_the_conversion(cased, title, case, names, at)
}

// All that's ever lost is a dot above that decorations part from its i or I. It goes just if that
// letter is small or in a foreign house spelling, and isn't kept. Its offset then leads to the mark
// before it, and what followed the dot follows that mark.
pub proof fn only_a_spare_dot_is_lost(
  cased: Cased,
  title: Str,
  case: Case,
  names: Lexicon,
  at: Int,
) {
  require is_result(cased, title, case, names)

  spec is_small = not cased.wants_capital(model.i_of_parted_dot(title, at), case)
  spec mark = model.letter_start(title, at - 1)

  claim cased.drops(title, case, at)
    == (model.is_parted_dot(title, at)
      and not cased.keeps(at)
      and (is_small or cased.has_plain_i(at)))
  claim if cased.drops(title, case, at) {
    cased.to_output(mark) is some(output)
      and cased.to_output(at) == output
      and cased.to_output(at + 2) == output + at - mark
  }

  if cased.drops(title, case, at) { dot_leads_to_its_mark(cased, title, case, names, at) }
}

// Nothing else is added, lost or moved: the output is what each character became, in order. That's
// the character itself, unless it's a letter. A common letter becomes what `change_case` makes of
// it.
pub proof fn only_case_changes(cased: Cased, title: Str, case: Case, names: Lexicon, at: Int) {
  require is_result(cased, title, case, names),
    model.starts_letter(title, at),
    not cased.drops(title, case, at)

  spec end = at + model.letter_size(title, at)
  spec next = if cased.drops(title, case, end) { end + 2 } else { end }
  spec became = rewrite.converted(title, case, cased.marks, at)
  spec wanted = if cased.wants_capital(at, case) { Case.upper } else { Case.lower }
  spec convention = rewrite.convention_at(cased.marks, at)

  claim cased.shows(at, became), cased.to_output(next) == (cased.to_output(at) else 0) + became.size
  claim if cased.keeps(at) or model.kind_at(title, at) is not :letter {
    became == title.bytes[at..end]
  }

  claim if not cased.keeps(at)
      and not model.is_rare(title, at)
      and model.kind_at(title, at) is :letter {
    became == utf8_of(Int(letters.change_case(common_letter(title, at), wanted, convention)))
  } by {
    common_letter_changes_case(title, case, cased.marks, at)
  }

  model.letter_around(title, at)
  shows_the_conversion(cased, title, case, names, at)
  if cased.drops(title, case, end) { passes_a_dot(cased, title, case, names, end) }
  leads_to_its_place(cased, title, case, names, next)
}

// The two texts' starts lead to each other, and so do their ends and each letter's starts.
pub proof fn offsets_lead_there_and_back(
  cased: Cased,
  title: Str,
  case: Case,
  names: Lexicon,
  at: Int,
) {
  require is_result(cased, title, case, names), at == title.size or model.starts_letter(title, at)
  require not cased.drops(title, case, at)
  claim cased.to_output(0) == 0, cased.to_output(title.size) == cased.text.size
  claim cased.to_output(at) is some(output) and cased.to_source(output) == at

  leads_to_its_place(cased, title, case, names, title.size)
  leads_to_its_place(cased, title, case, names, at)
  offsets.places_add_up(cased.offsets.blocks(), title.size)
}

// Neither direction of the map ever puts two offsets in the opposite order.
pub proof fn offsets_keep_their_order(cased: Cased, earlier: Int, later: Int) {
  require earlier <= later
  claim if cased.to_output(earlier) is some(first) and cased.to_output(later) is some(second) {
    first <= second
  }

  claim if cased.to_source(earlier) is some(first) and cased.to_source(later) is some(second) {
    first <= second
  }

  offsets.places_add_up(cased.offsets.blocks(), cased.offsets.source_size)
  if 0 <= earlier < later <= cased.offsets.source_size {
    letter_starts_keep_their_order(
      cased,
      cased.offsets.to_output(earlier),
      cased.offsets.to_output(later),
    )
  }
}
