// Lemmas for the laws in rules.stet.

part of turkishcase

proof fn leads_to_its_place(cased: Cased, title: Str, case: Case, names: Lexicon, at: Int) {
  require is_result(cased, title, case, names),
    at == 0 or at == title.size or model.starts_letter(title, at),
    not cased.drops(title, case, at)

  spec changes = cased.offsets.blocks()

  claim cased.to_output(at) == place(changes, at), cased.text.is_boundary(place(changes, at))
  claim not offsets.is_dropped(changes, at)

  stages.output_is_text(cased.text.bytes, changes, title, case, cased.marks, at)
  if place(changes, at) < cased.text.size { utf8_rest(cased.text.bytes[place(changes, at)..]) }
}

proof fn shows_the_conversion(cased: Cased, title: Str, case: Case, names: Lexicon, at: Int) {
  require is_result(cased, title, case, names),
    model.starts_letter(title, at),
    not cased.drops(title, case, at)

  spec became = rewrite.converted(title, case, cased.marks, at)

  claim cased.shows(at, became), cased.to_output(at) == place(cased.offsets.blocks(), at)
  claim rewrite.has_letter(
    cased.text.bytes,
    cased.offsets.blocks(),
    at,
    model.letter_size(title, at),
    became,
  )

  leads_to_its_place(cased, title, case, names, at)
}

// A dropped dot has no place of its own, and a letter that does follows it.
proof fn passes_a_dot(cased: Cased, title: Str, case: Case, names: Lexicon, at: Int) {
  require is_result(cased, title, case, names), cased.drops(title, case, at)
  claim at + 2 == title.size or model.starts_letter(title, at + 2),
    not cased.drops(title, case, at + 2)
  claim place(cased.offsets.blocks(), at + 2) == place(cased.offsets.blocks(), at)

  model.around_a_parted_dot(title, at)
  model.letter_around(title, at)
  if cased.drops(title, case, at + 2) { model.around_a_parted_dot(title, at + 2) }
  unfold rewrite.converted(title, case, cased.marks, at)
}

proof fn dot_leads_to_its_mark(cased: Cased, title: Str, case: Case, names: Lexicon, at: Int) {
  require is_result(cased, title, case, names), cased.drops(title, case, at)

  spec mark = model.letter_start(title, at - 1)
  spec output = place(cased.offsets.blocks(), mark)

  claim cased.to_output(mark) == output, cased.to_output(at) == output
  claim cased.to_output(at + 2) == output + at - mark

  changes = cased.offsets.blocks()
  model.around_a_parted_dot(title, at)
  shows_the_conversion(cased, title, case, names, mark)
  prove rewrite.converted(title, case, cased.marks, mark) == title.bytes[mark..at]

  passes_a_dot(cased, title, case, names, at)
  leads_to_its_place(cased, title, case, names, at + 2)
  prove offsets.is_dropped(changes, at)
}

spec fn is_unaltered(cased: Cased, title: Str, case: Case, at: Int) -> Bool {
  stages.is_unaltered(rewrite.converted(title, case, cased.marks, at), title, at)
}

proof fn shows_unaltered_letters(
  cased: Cased,
  title: Str,
  case: Case,
  names: Lexicon,
  start: Int,
  end: Int,
) {
  require is_result(cased, title, case, names),
    model.starts_letter(title, start),
    start < end <= title.size
  require every at in start..end {
    if model.starts_letter(title, at) { is_unaltered(cased, title, case, at) }
  }

  decreases end - start
  claim cased.shows(start, title.bytes[start..end]),
    cased.to_output(start) == place(cased.offsets.blocks(), start)

  next = start + model.letter_size(title, start)
  model.letter_around(title, start)

  shows_the_conversion(cased, title, case, names, start)
  if next < end {
    shows_unaltered_letters(cased, title, case, names, next, end)
  }
}

// An abbreviation's letter is a capital already, and its marks stay.
proof fn capital_is_unaltered(title: Str, blocks: [masking.Block], at: Int) {
  require title.size <= Size.max_items(),
    rewrite.is_ready(blocks, title, :title),
    model.starts_letter(title, at)
  require model.is_consonant(title, at)
    or model.is_numeral(title, at)
    or model.kind_at(title, at) is :mark
  require masking.capital_bit(blocks, at),
    not masking.plain_i_bit(blocks, at),
    not rewrite.drops_dot(title, :title, blocks, at)
  claim stages.is_unaltered(rewrite.converted(title, :title, blocks, at), title, at)

  model.letter_around(title, at)
  if model.is_rare(title, at) {
    prove model.byte_at(title, at) == 'I', model.is_only_decorated(title, at)
    prove model.letter_size(title, at) == 1
  }
}

// The character of one or two bytes that starts at `at`.
spec fn common_letter(title: Str, at: Int) -> Char {
  char_of(model.byte_at(title, at), model.byte_at(title, at + 1))
}

spec fn char_of(first: u8, second: u8) -> Char {
  Char.of(u32(if first < 0x80 { Int(first) } else { 64 * (Int(first) % 32) + Int(second) % 64 }))
    else ' '
}

// The bulk code's rule for the letter with this code, if it's a common one, is `change_case`'s.
spec fn follows_change_case(code: Int, convention: letters.Convention) -> Bool {
  require 0 <= code < 0x180

  bytes = utf8_of(code)
  (before, byte) = (spaced.byte_or_zero(bytes, bytes.size - 2), bytes[bytes.size - 1])
  letter = Char.of(u32(code)) else ' '
  (upper, lower) = (
    utf8_of(Int(letters.change_case(letter, :upper, convention))),
    utf8_of(Int(letters.change_case(letter, :lower, convention))),
  )
  if convention is :plain_i and model.is_any_i(before, byte) {
    return upper == ['I'] and lower == ['i']
  }

  other = rewrite.other_case(before, byte, convention is :foreign)
  (not model.is_small(before, byte) or (upper == other and lower == bytes))
    and (not model.is_capital(before, byte) or (upper == bytes and lower == other))
}

proof fn common_letters_follow_change_case() {
  claim every code in 0..0x180 {
    follows_change_case(code, :turkish)
      and follows_change_case(code, :foreign)
      and follows_change_case(code, :plain_i)
  }
}

proof fn common_letter_changes_case(title: Str, case: Case, blocks: [masking.Block], at: Int) {
  require model.starts_letter(title, at),
    not masking.kept_bit(blocks, at),
    not model.is_rare(title, at),
    model.kind_at(title, at) is :letter

  spec wanted = if wrong_case.wants_capital(blocks, at, case) { Case.upper } else { Case.lower }
  spec convention = rewrite.convention_at(blocks, at)

  claim rewrite.converted(title, case, blocks, at)
    == utf8_of(Int(letters.change_case(common_letter(title, at), wanted, convention)))

  code = Int(common_letter(title, at))
  model.letter_around(title, at)
  common_letters_follow_change_case()
  prove code < 0x180, utf8_of(code) == title.bytes[at..at + model.letter_size(title, at)]
  prove follows_change_case(code, convention)
  if model.is_parted_dot(title, at) { model.around_a_parted_dot(title, at) }
  unfold rewrite.converted(title, case, blocks, at)
}

proof fn letter_starts_keep_their_order(cased: Cased, earlier: Size, later: Size) {
  require earlier <= later <= cased.text.size
  claim cased.letter_start(earlier) <= cased.letter_start(later)
}
