// Why the output is each letter's conversion, one after another.
//
// A letter is first *staged* where it lies: its new bytes are written over its old ones, and the
// changes note what it gains or loses. Laying the bytes out then gives the new letter.

part of rewrite

spec fn rare_result(title: Str, case: Case, blocks: [Block], at: Int) -> Char {
  if not (0 <= at < title.size < blocks.size * block_size <= Size.max_items() + block_size
      and title.size <= Size.max_items()
      and title.is_boundary(at)) {
    return ' '
  }

  rare_letter(title, at, case, blocks).0
}

// What staging leaves at one byte of the source. `gained` goes before it, if it's added to.
spec data Staged { byte: u8, is_added: Bool, is_dropped: Bool, gained: u8 }

// Byte `k` of the `size` that become `letter`. It was `byte` before.
spec fn staged_part(letter: [u8], size: Int, k: Int, byte: u8) -> Staged {
  is_last = k == size - 1
  is_added = is_last and letter.size > size
  Staged {
    byte: if is_last {
      byte_or_zero(letter, letter.size - 1)
    } else if k < letter.size - 1 {
      byte_or_zero(letter, k)
    } else {
      byte
    },
    is_added,
    is_dropped: k >= letter.size,
    gained: if is_added { byte_or_zero(letter, k) } else { 0 },
  }
}

spec fn unstaged(byte: u8) -> Staged {
  Staged { byte, is_added: false, is_dropped: false, gained: 0 }
}

// A byte of the dot that's dropped at `start`. The last one repeats the byte before the dot.
spec fn dropped_part(title: Str, start: Int, at: Int) -> Staged {
  Staged { ..unstaged(byte_at(title, if at == start { at } else { start - 1 })), is_dropped: true }
}

// What a byte should be once every letter is staged.
spec fn goal(title: Str, case: Case, blocks: [Block], at: Int) -> Staged {
  opaque

  if not (0 <= at < title.size) { return unstaged(0) }
  start = letter_start(title, at)
  if drops_dot(title, case, blocks, start) { return dropped_part(title, start, at) }
  staged_part(
    converted(title, case, blocks, start),
    letter_size(title, start),
    at - start,
    byte_at(title, at),
  )
}

// Whether a letter starts here that's changed singly.
spec fn is_single(title: Str, case: Case, blocks: [Block], at: Int) -> Bool {
  (model.is_rare(title, at) and not kept_bit(blocks, at)) or drops_dot(title, case, blocks, at)
}

// What a byte should be once the rare letters that start before `done` are staged.
spec fn goal_so_far(title: Str, case: Case, blocks: [Block], at: Int, done: Int) -> Staged {
  start = letter_start(title, at)
  if start < done and is_single(title, case, blocks, start) {
    goal(title, case, blocks, at)
  } else {
    unstaged(byte_at(title, at))
  }
}

spec fn holds(bytes: [u8], changes: [Changes], at: Int, wanted: Staged) -> Bool {
  has_byte(bytes, at, wanted.byte)
    and is_added(changes, at) == wanted.is_added
    and is_dropped(changes, at) == wanted.is_dropped
}

spec fn is_to_come(additions: [Addition], at: Int) -> Bool {
  any addition in additions { addition.at == at }
}

spec fn is_gain(addition: Addition, title: Str, case: Case, blocks: [Block]) -> Bool {
  wanted = goal(title, case, blocks, addition.at)
  addition.at < title.size and wanted.is_added and addition.byte == wanted.gained
}

spec fn is_staged(
  bytes: [u8],
  changes: [Changes],
  additions: [Addition],
  title: Str,
  case: Case,
  blocks: [Block],
  done: Int,
) -> Bool {
  opaque

  changes.size == blocks.size
    and bytes.size >= blocks.size * block_size
    and (every at in 0..blocks.size * block_size {
      holds(bytes, changes, at, goal_so_far(title, case, blocks, at, done))
    })
    and (every addition in additions { is_gain(addition, title, case, blocks) })
    and (every at in 0..title.size { not is_added(changes, at) or is_to_come(additions, at) })
}

proof fn nothing_staged(bytes: [u8], changes: [Changes], title: Str, case: Case, blocks: [Block]) {
  require is_scanned(blocks, title),
    scan.is_copy(bytes, title),
    changes.size == blocks.size,
    offsets.is_unchanged(changes)
  claim is_staged(bytes, changes, [], title, case, blocks, 0)
}

spec fn has_none_to_stage(title: Str, case: Case, blocks: [Block], from: Int, to: Int) -> Bool {
  0 <= from <= min(to, title.size)
    and every at in from..to { not is_single(title, case, blocks, at) }
}

proof fn stage_past(
  bytes: [u8],
  changes: [Changes],
  additions: [Addition],
  title: Str,
  case: Case,
  blocks: [Block],
  done: Int,
  next: Int,
) {
  require is_staged(bytes, changes, additions, title, case, blocks, done),
    has_none_to_stage(title, case, blocks, done, next)
  claim is_staged(bytes, changes, additions, title, case, blocks, next)
}

proof fn rare_by_mask(blocks: [Block], title: Str, case: Case, index: Int) {
  require is_scanned(blocks, title), 0 <= index < blocks.size
  claim every at in index * block_size..(index + 1) * block_size {
    lane = at - index * block_size
    if has_bit(maybe_single(blocks[index]), lane) {
      at < title.size
        and has_bit(blocks[index].rare, lane) == model.is_rare(title, at)
        and model.in_word(title, at)
        and not kept_bit(blocks, at)
    } else {
      not is_single(title, case, blocks, at)
    }
  } by {
    scan.scanned_at(blocks, title, at)
    if model.is_parted_dot(title, at) {
      scan.scanned_at(blocks, title, at + 1)
      (block, lane) = (blocks[index], at - index * block_size)
      prove lane == 63 or has_bit(block.unclassified, lane + 1)
      prove has_bit((block.unclassified >> 1) | bit(63), lane)
    }
  }
}

proof fn before_staging(
  bytes: [u8],
  changes: [Changes],
  additions: [Addition],
  title: Str,
  case: Case,
  blocks: [Block],
  start: Int,
) {
  require is_staged(bytes, changes, additions, title, case, blocks, start),
    is_single(title, case, blocks, start)
  claim changes.size == blocks.size, bytes.size >= blocks.size * block_size
  claim 0 <= start, title.is_boundary(start), start + letter_size(title, start) <= title.size
  claim model.is_rare(title, start) or (start > 0 and letter_size(title, start) == 2)
}

// All that `put_letter` does.
spec fn puts_letter(
  bytes: [u8],
  changes: [Changes],
  additions: [Addition],
  was_bytes: [u8],
  was_changes: [Changes],
  was_additions: [Addition],
  start: Int,
  size: Int,
  letter: [u8],
) -> Bool {
  last = start + size - 1
  bytes.size == was_bytes.size
    and changes.size == was_changes.size
    and 0 <= start <= last < bytes.size
    and (every at in 0..bytes.size {
      bytes[at]
        == if start <= at <= last {
          staged_part(letter, size, at - start, was_bytes[at]).byte
        } else {
          was_bytes[at]
        }
    })
    and (every at in 0..changes.size * block_size {
      is_dropped(changes, at) == (is_dropped(was_changes, at) or start + letter.size <= at <= last)
    })
    and (every at in 0..changes.size * block_size {
      is_added(changes, at) == (is_added(was_changes, at) or (at == last and letter.size > size))
    })
    and if letter.size > size {
      additions.size == was_additions.size + 1
        and was_additions.is_prefix_of(additions)
        and additions[was_additions.size].at == last
        and additions[was_additions.size].byte == letter[size - 1]
    } else {
      additions == was_additions
    }
}

proof fn goal_steps(title: Str, case: Case, blocks: [Block], start: Int, at: Int) {
  require is_single(title, case, blocks, start), at >= 0

  spec size = letter_size(title, start)

  claim if start <= at < start + size {
    goal_so_far(title, case, blocks, at, start) == unstaged(byte_at(title, at))
      and goal_so_far(title, case, blocks, at, start + 1) == goal(title, case, blocks, at)
      and goal(title, case, blocks, at)
        == if model.is_rare(title, start) {
          staged_part(converted(title, case, blocks, start), size, at - start, byte_at(title, at))
        } else {
          dropped_part(title, start, at)
        }
  } else {
    goal_so_far(title, case, blocks, at, start + 1) == goal_so_far(title, case, blocks, at, start)
  }

  if drops_dot(title, case, blocks, start) { model.around_a_parted_dot(title, start) }
}

proof fn stages_a_letter(
  bytes: [u8],
  changes: [Changes],
  additions: [Addition],
  was_bytes: [u8],
  was_changes: [Changes],
  was_additions: [Addition],
  title: Str,
  case: Case,
  blocks: [Block],
  start: Int,
) {
  require is_scanned(blocks, title),
    is_staged(was_bytes, was_changes, was_additions, title, case, blocks, start),
    is_single(title, case, blocks, start),
    model.is_rare(title, start)
  require puts_letter(
    bytes,
    changes,
    additions,
    was_bytes,
    was_changes,
    was_additions,
    start,
    letter_size(title, start),
    converted(title, case, blocks, start),
  )
  claim is_staged(bytes, changes, additions, title, case, blocks, start + 1)

  prove every at in 0..blocks.size * block_size {
    holds(bytes, changes, at, goal_so_far(title, case, blocks, at, start + 1))
  } by {
    goal_steps(title, case, blocks, start, at)
  }

  goal_steps(title, case, blocks, start, start + letter_size(title, start) - 1)
}

// All that `drop_dot` does.
spec fn drops_two_bytes(
  bytes: [u8],
  changes: [Changes],
  was_bytes: [u8],
  was_changes: [Changes],
  title: Str,
  start: Int,
) -> Bool {
  bytes.size == was_bytes.size
    and changes.size == was_changes.size
    and (every at in 0..bytes.size {
      bytes[at] == if at == start + 1 { byte_at(title, start - 1) } else { was_bytes[at] }
    })
    and (every at in 0..changes.size * block_size {
      is_dropped(changes, at) == (is_dropped(was_changes, at) or start <= at < start + 2)
    })
    and (every at in 0..changes.size * block_size {
      is_added(changes, at) == is_added(was_changes, at)
    })
}

proof fn stages_a_dot(
  bytes: [u8],
  changes: [Changes],
  was_bytes: [u8],
  was_changes: [Changes],
  additions: [Addition],
  title: Str,
  case: Case,
  blocks: [Block],
  start: Int,
) {
  require is_scanned(blocks, title),
    is_staged(was_bytes, was_changes, additions, title, case, blocks, start),
    drops_dot(title, case, blocks, start)
  require drops_two_bytes(bytes, changes, was_bytes, was_changes, title, start)
  claim is_staged(bytes, changes, additions, title, case, blocks, start + 1)

  model.around_a_parted_dot(title, start)
}

// What the vector code makes of a common letter, from its last byte and the one before it.
spec fn bulk_letter(before: u8, byte: u8, is_changed: Bool, convention: Convention) -> [u8] {
  if convention is :plain_i and model.is_any_i(before, byte) {
    return if model.is_capital(before, byte) != is_changed { ['I'] } else { ['i'] }
  }

  other_case(before, byte, convention is :foreign)
}

// The vector code's bit flips give that letter.
proof fn flips_give_the_letter(before: u8, byte: u8, is_changed: Bool, convention: Convention) {
  require model.is_capital(before, byte) or model.is_small(before, byte)
  require is_changed or (convention is :plain_i and model.is_any_i(before, byte) and byte >= 0x80)

  spec is_resized = model.is_any_i(before, byte) and (byte >= 0x80 or convention is :turkish)
  spec letter = bulk_letter(before, byte, is_changed, convention)
  spec size = if byte < 0x80 { 1 } else { 2 }

  claim letter.size == if is_resized { 3 - size } else { size }
  claim letter[letter.size - 1] == flipped_byte(byte, is_changed, is_resized)
  claim letter.size == 1 or letter[0] == if byte < 0x80 { 0xc4 } else { before }
}

// Whether this is the last byte of a letter that the vector code alters.
spec fn is_altered(title: Str, case: Case, blocks: [Block], at: Int) -> Bool {
  is_wide_i =
    byte_at(title, at) >= 0x80 and model.is_any_i(byte_at(title, at - 1), byte_at(title, at))
  not kept_bit(blocks, at)
    and (wrong_case.is_in_wrong_case(title, at, case, blocks)
      or (plain_i_bit(blocks, at) and is_wide_i))
}

// The vector code stages every letter but the rare ones, and leaves those alone.
proof fn bulk_goal(title: Str, case: Case, blocks: [Block], at: Int) {
  require is_ready(blocks, title, case), 0 <= at < blocks.size * block_size

  spec (block, lane) = (blocks[at / block_size], at % block_size)
  spec rare = goal_so_far(title, case, blocks, at, title.size)
  spec wanted = goal(title, case, blocks, at)
  spec (is_resized, is_second) = (has_bit(resized(block), lane), has_bit(block.second, lane))

  claim wanted.byte == changed_byte(block, lane, rare.byte)
  claim wanted.is_added == (rare.is_added or (is_resized and not is_second))
  claim wanted.is_dropped == (rare.is_dropped or (is_resized and is_second))
  claim not wanted.is_added or rare.is_added or wanted.gained == 0xc4
  claim not (wanted.is_added and wanted.is_dropped), not (wanted.is_dropped and at == 0)

  scan.scanned_at(blocks, title, at)
  is_changed = wrong_case.is_in_wrong_case(title, at, case, blocks) and not kept_bit(blocks, at)
  prove has_bit(block.changed & ~block.kept, lane) == is_changed
  prove is_resized
    == (is_altered(title, case, blocks, at)
      and has_bit(block.any_i, lane)
      and (is_second or convention_at(blocks, at) is :turkish))
  if at < title.size {
    start = letter_start(title, at)
    model.letter_around(title, at)
    if is_altered(title, case, blocks, at) {
      altered_letter(title, case, blocks, at)
      flips_give_the_letter(
        byte_at(title, at - 1),
        byte_at(title, at),
        is_changed,
        convention_at(blocks, start),
      )
    } else if not is_single(title, case, blocks, start) {
      unchanged_byte(title, case, blocks, at)
    }
  }
}

proof fn altered_letter(title: Str, case: Case, blocks: [Block], at: Int) {
  require masking.keeps_whole_words(blocks, title),
    masking.marks_whole_characters(blocks, title),
    is_altered(title, case, blocks, at)

  spec start = if byte_at(title, at) < 0x80 { at } else { at - 1 }

  claim letter_start(title, at) == start,
    letter_size(title, start) == at + 1 - start,
    not is_single(title, case, blocks, start)
  claim plain_i_bit(blocks, start) == plain_i_bit(blocks, at)
  claim converted(title, case, blocks, start) == bulk_letter(
    byte_at(title, at - 1),
    byte_at(title, at),
    wrong_case.is_in_wrong_case(title, at, case, blocks),
    convention_at(blocks, start),
  )

  if drops_dot(title, case, blocks, start) { model.around_a_parted_dot(title, start) }
}

proof fn unchanged_byte(title: Str, case: Case, blocks: [Block], at: Int) {
  require masking.keeps_whole_words(blocks, title),
    masking.marks_whole_characters(blocks, title),
    0 <= at < title.size,
    not is_single(title, case, blocks, letter_start(title, at))
  require not is_altered(title, case, blocks, at)
  claim goal(title, case, blocks, at) == unstaged(byte_at(title, at))

  model.letter_around(title, at)
}

proof fn combined_at(
  bytes: [u8],
  rare: [Changes],
  additions: [Addition],
  title: Str,
  case: Case,
  blocks: [Block],
  at: Int,
) {
  require is_ready(blocks, title, case),
    is_staged(bytes, rare, additions, title, case, blocks, title.size),
    0 <= at < blocks.size * block_size

  spec wanted = goal(title, case, blocks, at)

  claim rare.size == blocks.size, final_byte(blocks, bytes, at) == wanted.byte
  claim has_bit(
    with_common_letters(rare[at / block_size], blocks[at / block_size], 0).added,
    at % block_size,
  ) == wanted.is_added
  claim has_bit(
    with_common_letters(rare[at / block_size], blocks[at / block_size], 0).dropped,
    at % block_size,
  ) == wanted.is_dropped
  claim not wanted.is_added or wanted.gained == 0xc4 or is_to_come(additions, at)
  claim not (wanted.is_added and wanted.is_dropped), not (wanted.is_dropped and at == 0)

  prove holds(bytes, rare, at, goal_so_far(title, case, blocks, at, title.size))
  bulk_goal(title, case, blocks, at)
}

proof fn ready_to_lay_out(
  bytes: [u8],
  rare: [Changes],
  additions: [Addition],
  title: Str,
  case: Case,
  blocks: [Block],
) {
  require is_ready(blocks, title, case),
    is_staged(bytes, rare, additions, title, case, blocks, title.size)
  claim can_lay_out(blocks, rare)

  combined_at(bytes, rare, additions, title, case, blocks, 0)
  prove every i in 0..blocks.size {
    (with_common_letters(rare[i], blocks[i], 0).added
        & with_common_letters(rare[i], blocks[i], 0).dropped)
      == 0
  } by {
    both = with_common_letters(rare[i], blocks[i], 0).added
      & with_common_letters(rare[i], blocks[i], 0).dropped
    if both != 0 {
      combined_at(
        bytes,
        rare,
        additions,
        title,
        case,
        blocks,
        i * block_size + both.trailing_zeros(),
      )
    }
  }
}

// The byte is in the output as staged, apart from a gain that's still to come.
spec fn is_written_at(
  out: [u8],
  changes: [Changes],
  additions: [Addition],
  at: Int,
  wanted: Staged,
) -> Bool {
  is_added(changes, at) == wanted.is_added
    and is_dropped(changes, at) == wanted.is_dropped
    and not (wanted.is_added and wanted.is_dropped)
    and (is_dropped(changes, at + 1)
      or has_byte(out, place(changes, at) + width(changes, at) - 1, wanted.byte))
    and (not wanted.is_added
      or is_to_come(additions, at)
      or has_byte(out, place(changes, at), wanted.gained))
}

spec fn is_written(
  out: [u8],
  changes: [Changes],
  additions: [Addition],
  title: Str,
  case: Case,
  blocks: [Block],
) -> Bool {
  opaque

  offsets.is_map(changes, title.size)
    and place(changes, title.size) <= out.size
    and (every addition in additions { is_gain(addition, title, case, blocks) })
    and every at in 0..title.size {
      is_written_at(out, changes, additions, at, goal(title, case, blocks, at))
    }
}

proof fn changes_meet_the_goal(
  bytes: [u8],
  changes: [Changes],
  rare: [Changes],
  additions: [Addition],
  title: Str,
  case: Case,
  blocks: [Block],
  at: Int,
) {
  require is_ready(blocks, title, case),
    is_staged(bytes, rare, additions, title, case, blocks, title.size)
  require has_changes(changes, rare, blocks, blocks.size), 0 <= at < blocks.size * block_size

  spec wanted = goal(title, case, blocks, at)

  claim is_added(changes, at) == wanted.is_added, is_dropped(changes, at) == wanted.is_dropped
  claim not (wanted.is_added and wanted.is_dropped), not (wanted.is_dropped and at == 0)
  claim at < title.size or not (wanted.is_added or wanted.is_dropped)

  combined_at(bytes, rare, additions, title, case, blocks, at)
}

proof fn after_layout(
  out: [u8],
  bytes: [u8],
  changes: [Changes],
  rare: [Changes],
  additions: [Addition],
  title: Str,
  case: Case,
  blocks: [Block],
) {
  require is_ready(blocks, title, case),
    is_staged(bytes, rare, additions, title, case, blocks, title.size)
  require has_changes(changes, rare, blocks, blocks.size),
    is_laid_out(out, blocks, bytes, changes, blocks.size)
  claim is_written(out, changes, additions, title, case, blocks)
  claim start_of(changes, blocks.size)
    == place(changes, title.size) + blocks.size * block_size - title.size
  claim 0 <= place(changes, title.size) <= out.size

  end = blocks.size * block_size
  prove every at in 0..end {
    not (is_added(changes, at) and is_dropped(changes, at))
      and not (is_dropped(changes, at) and at == 0)
      and (at < title.size or not (is_added(changes, at) or is_dropped(changes, at)))
  } by {
    changes_meet_the_goal(bytes, changes, rare, additions, title, case, blocks, at)
  }

  prove every k in title.size % block_size..block_size {
    is_unresized(changes[blocks.size - 1], k)
  } by {
    prove not is_added(changes, end - block_size + k), not is_dropped(changes, end - block_size + k)
  }

  counts_a_run(changes[blocks.size - 1], title.size % block_size, block_size)
  prove every at in 0..title.size {
    is_written_at(out, changes, additions, at, goal(title, case, blocks, at))
  } by {
    combined_at(bytes, rare, additions, title, case, blocks, at)
  }
}

proof fn addition_fits(
  out: [u8],
  changes: [Changes],
  additions: [Addition],
  done: Int,
  title: Str,
  case: Case,
  blocks: [Block],
) {
  require 0 <= done < additions.size,
    is_written(out, changes, additions[done..], title, case, blocks)

  spec at = additions[done].at

  claim offsets.is_map(changes, title.size), is_gain(additions[done], title, case, blocks)
  claim is_added(changes, at), not is_dropped(changes, at), 0 <= place(changes, at) < out.size

  offsets.places_add_up(changes, title.size)
}

proof fn after_addition(
  out: [u8],
  was: [u8],
  changes: [Changes],
  additions: [Addition],
  done: Int,
  title: Str,
  case: Case,
  blocks: [Block],
) {
  require 0 <= done < additions.size,
    is_written(was, changes, additions[done..], title, case, blocks)
  require out.size == was.size,
    every k in 0..out.size {
      out[k] == if k == place(changes, additions[done].at) { additions[done].byte } else { was[k] }
    }

  claim is_written(out, changes, additions[done + 1..], title, case, blocks)

  added = additions[done].at
  addition_fits(was, changes, additions, done, title, case, blocks)
  prove every at in 0..title.size {
    is_written_at(out, changes, additions[done + 1..], at, goal(title, case, blocks, at))
  } by {
    if at < added { offsets.later_place(changes, title.size, at, added) }
    if at > added { offsets.later_place(changes, title.size, added, at) }
  }
}

// A letter that's been laid out as it was staged has its new bytes in a row.
proof fn letter_from_parts(
  out: [u8],
  changes: [Changes],
  source_size: Int,
  start: Int,
  size: Int,
  letter: [u8],
  bytes: [u8],
) {
  require offsets.is_map(changes, source_size),
    0 <= start,
    1 <= size <= 4,
    start + size <= source_size,
    1 <= letter.size <= size + 1
  require every at in start..start + size {
    is_written_at(
      out,
      changes,
      [],
      at,
      staged_part(letter, size, at - start, byte_or_zero(bytes, at)),
    )
  }

  // If the next letter is dropped, it has put this one's last byte back.
  require not is_dropped(changes, start + size)
    or (letter.size == size and has_byte(out, place(changes, start + size) - 1, letter[size - 1]))
  claim has_letter(out, changes, start, size, letter)

  prove every at in start..start + size {
    place(changes, at + 1) == place(changes, at) + width(changes, at)
  } by {
    offsets.next_place(changes, source_size, at)
  }

  prove every at in start..start + size {
    place(changes, at) == place(changes, start) + min(at - start, letter.size)
  }

  last = start + size - 1
  prove is_written_at(
    out,
    changes,
    [],
    last,
    staged_part(letter, size, size - 1, byte_or_zero(bytes, last)),
  )
}

// A conversion is whole characters, and at most one byte longer than its letter.
pub proof fn conversion_is_whole(title: Str, case: Case, blocks: [Block], at: Int) {
  require starts_letter(title, at)

  spec letter = converted(title, case, blocks, at)

  claim is_utf8(letter), letter.size <= letter_size(title, at) + 1

  last = at + letter_size(title, at) - 1
  if last + 1 < title.size { model.letter_around(title, last + 1) }
  if model.is_rare(title, at) {
    // It becomes one character.
    utf8_one(Int(rare_result(title, case, blocks, at)))
  } else if wrong_case.is_in_wrong_case(title, last, case, blocks) {
    other_case_is_whole(byte_at(title, last - 1), byte_at(title, last), foreign_bit(blocks, at))
  }
}

proof fn other_case_is_whole(before: u8, byte: u8, is_foreign: Bool) {
  require model.is_capital(before, byte) or model.is_small(before, byte)

  spec letter = other_case(before, byte, is_foreign)

  claim is_utf8(letter), letter.size <= 2
}

proof fn letter_is_written(
  out: [u8],
  changes: [Changes],
  title: Str,
  case: Case,
  blocks: [Block],
  start: Int,
) {
  require is_written(out, changes, [], title, case, blocks), starts_letter(title, start)
  claim has_letter(
    out,
    changes,
    start,
    letter_size(title, start),
    converted(title, case, blocks, start),
  )

  (size, letter) = (letter_size(title, start), converted(title, case, blocks, start))
  unfold is_written(out, changes, [], title, case, blocks)
  model.letter_around(title, start)
  conversion_is_whole(title, case, blocks, start)

  if drops_dot(title, case, blocks, start) {
    dot_is_dropped(out, changes, title, case, blocks, start)
  } else {
    if drops_dot(title, case, blocks, start + size) {
      dot_is_dropped(out, changes, title, case, blocks, start + size)
    }

    letter_from_parts(out, changes, title.size, start, size, letter, title.bytes)
  }
}

// A dropped dot leaves nothing, and the decoration before it stays whole.
proof fn dot_is_dropped(
  out: [u8],
  changes: [Changes],
  title: Str,
  case: Case,
  blocks: [Block],
  start: Int,
) {
  require is_written(out, changes, [], title, case, blocks), drops_dot(title, case, blocks, start)

  spec before = letter_start(title, start - 1)

  claim 0 <= before < start < title.size
  claim has_letter(
    out,
    changes,
    start,
    letter_size(title, start),
    converted(title, case, blocks, start),
  )
  claim converted(title, case, blocks, before) == title.bytes[before..start]
  claim has_byte(out, place(changes, start) - 1, byte_at(title, start - 1))

  unfold is_written(out, changes, [], title, case, blocks)
  model.around_a_parted_dot(title, start)
  model.letter_around(title, start)
  if drops_dot(title, case, blocks, start + 2) { model.around_a_parted_dot(title, start + 2) }
  prove goal(title, case, blocks, start) == dropped_part(title, start, start)
  prove goal(title, case, blocks, start + 1) == dropped_part(title, start, start + 1)
  prove not is_dropped(changes, start + 2)
  offsets.next_place(changes, title.size, start)
  offsets.next_place(changes, title.size, start + 1)
  unfold converted(title, case, blocks, before)
}

proof fn all_written(out: [u8], changes: [Changes], title: Str, case: Case, blocks: [Block]) {
  require is_written(out, changes, [], title, case, blocks)
  claim 0 <= place(changes, title.size) <= out.size,
    is_output(out[..place(changes, title.size)], changes, title, case, blocks)

  text = out[..place(changes, title.size)]
  prove every at in 0..title.size {
    if starts_letter(title, at) {
      has_letter(text, changes, at, letter_size(title, at), converted(title, case, blocks, at))
    }
  } by {
    letter_is_written(out, changes, title, case, blocks, at)
    end = at + letter_size(title, at)
    if end < title.size { offsets.later_place(changes, title.size, end, title.size) }
  }
}
