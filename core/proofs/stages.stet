// How the stages' claims add up to a title's conversion.

part of stages

spec fn has_found_changes(
  blocks: [Block],
  title: Str,
  case: Case,
  names: Lexicon,
  work: Work,
) -> Bool {
  scan.is_scanned(blocks, title)
    and scan.keeps_only_codes(blocks, title)
    and wrong_case.marks_changes(blocks, title, case)
    and wrong_case.is_enough(work, title, case, blocks)
    and masking.marks_whole_characters(blocks, title)
    and names.house.has_marked(title, case, blocks)
}

proof fn ready_with_codes(blocks: [Block], title: Str, case: Case, names: Lexicon, work: Work) {
  require has_found_changes(blocks, title, case, names, work)
  claim rewrite.is_ready(blocks, title, case)

  prove every at in 1..title.size {
    if model.in_word(title, at - 1) and model.in_word(title, at) {
      model.in_code(title, at - 1) == model.in_code(title, at)
    }
  } by {
    model.words_are_in_compounds(title, at - 1)
  }
}

// A letter that's kept, or that isn't to change, comes out as it is.
pub proof fn stays_unaltered(title: Str, case: Case, blocks: [Block], at: Int) {
  require rewrite.is_ready(blocks, title, case), starts_letter(title, at)

  spec last = at + letter_size(title, at) - 1

  claim if masking.kept_bit(blocks, at)
      or not (model.is_rare(title, at)
        or masking.plain_i_bit(blocks, at)
        or rewrite.drops_dot(title, case, blocks, at)
        or wrong_case.is_to_change(title, last, case, blocks)) {
    is_unaltered(converted(title, case, blocks, at), title, at)
  }

  model.letter_around(title, at)
  unfold converted(title, case, blocks, at)
}

proof fn spared_letter(
  phrase: Phrase,
  title: Str,
  case: Case,
  blocks: [Block],
  work: Work,
  at: Int,
) {
  require rewrite.is_ready(blocks, title, case),
    wrong_case.is_enough(work, title, case, blocks),
    starts_letter(title, at)
  require work is :nothing
    or if phrase.is_strict {
      masking.kept_bit(blocks, at)
    } else {
      work is not :common_letters or masking.foreign_bit(blocks, at)
    }

  claim is_spared(phrase, title, case, blocks, at)

  model.letter_around(title, at)
  model.rare_letters_are_in_words(title, at)
  if model.is_parted_dot(title, at) { model.around_a_parted_dot(title, at) }
}

proof fn spares_what_is_marked(
  names: Lexicon,
  title: Str,
  case: Case,
  blocks: [Block],
  work: Work,
) {
  require rewrite.is_ready(blocks, title, case), wrong_case.is_enough(work, title, case, blocks)
  require work is :nothing or every phrase: Phrase {
    if lexicon.is_listed(names, phrase) and (phrase.is_strict or work is :common_letters) {
      lexicon.is_marked(phrase, title, blocks)
    }
  }

  claim spares(names, title, case, blocks)

  prove every phrase: Phrase {
    every start in 0..title.size {
      every at in start..model.occurrence_end(phrase, title, start) {
        if lexicon.is_listed(names, phrase) and starts_letter(title, at) {
          is_spared(phrase, title, case, blocks, at)
        }
      }
    }
  } by {
    spared_letter(phrase, title, case, blocks, work, at)
  }
}

proof fn after_marking(
  blocks: [Block],
  was: [Block],
  title: Str,
  case: Case,
  names: Lexicon,
  work: Work,
) {
  require has_found_changes(was, title, case, names, work), lexicon.adds_marks(blocks, was, title)
  require every phrase: Phrase {
    if lexicon.is_listed(names, phrase) and (phrase.is_strict or work is :common_letters) {
      lexicon.is_marked(phrase, title, blocks)
    }
  }

  claim rewrite.is_ready(blocks, title, case), spares(names, title, case, blocks)
  claim names.house.has_marked(title, case, blocks)

  ready_with_codes(was, title, case, names, work)
  masking.same_spelling_bits(blocks, was)
  prove every at in 0..blocks.size * block_size {
    wrong_case.is_to_change(title, at, case, blocks)
      == wrong_case.is_to_change(title, at, case, was)
  }

  spares_what_is_marked(names, title, case, blocks, work)
}

proof fn nothing_changes(map: OffsetMap, title: Str, case: Case, names: Lexicon, blocks: [Block]) {
  require has_found_changes(blocks, title, case, names, :nothing),
    map.source_size == title.size,
    offsets.is_unchanged(map.blocks())
  claim is_conversion(title.bytes, map, title, case, names, blocks)

  ready_with_codes(blocks, title, case, names, :nothing)
  spares_what_is_marked(names, title, case, blocks, :nothing)
  offsets.unchanged_places(map.blocks(), title.size)
  prove every at in 0..title.size {
    if starts_letter(title, at) {
      rewrite.has_letter(
        title.bytes,
        map.blocks(),
        at,
        letter_size(title, at),
        converted(title, case, blocks, at),
      )
    }
  } by {
    model.rare_letters_are_in_words(title, at)
    if model.is_parted_dot(title, at) { model.around_a_parted_dot(title, at) }
    stays_unaltered(title, case, blocks, at)
  }
}

// From any letter on, the output is valid UTF-8.
pub proof fn output_is_text(
  text: [u8],
  changes: [Changes],
  title: Str,
  case: Case,
  blocks: [Block],
  at: Int,
) {
  require rewrite.is_output(text, changes, title, case, blocks),
    at == 0 or at == title.size or starts_letter(title, at)
  decreases title.size - at
  claim 0 <= place(changes, at) <= text.size, is_utf8(text[place(changes, at)..])

  if at < title.size {
    model.letter_around(title, at)
    (next, letter) = (at + letter_size(title, at), converted(title, case, blocks, at))
    output_is_text(text, changes, title, case, blocks, next)
    rewrite.conversion_is_whole(title, case, blocks, at)
    utf8_join(letter, text[place(changes, next)..])
  }
}

pub proof fn spares_letter(
  names: Lexicon,
  title: Str,
  case: Case,
  blocks: [Block],
  phrase: Phrase,
  start: Int,
  at: Int,
) {
  require spares(names, title, case, blocks)
  claim if lexicon.is_listed(names, phrase)
      and starts_letter(title, at)
      and start <= at < model.occurrence_end(phrase, title, start) {
    is_spared(phrase, title, case, blocks, at)
  }
}
