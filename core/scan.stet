// The first stage: describes each 64 bytes of a title by masks.
//
// Vector code classifies ASCII and the *common* two-byte letters, which are Turkish's and most of
// Latin-1's. Any other character is looked up singly, and corrects the masks.

import masks { Lane64 }
import ./bits { advance, below, bit, block_of, block_size, has, lane_of }
import ./letters { Case }

pub data Block {
  word: u64 = 0,          // Every byte of a word.
  start: u64 = 0,         // The first byte of a word.
  initial: u64 = 0,       // The first byte of a word, unless it's a suffix.
  suffix: u64 = 0,        // The byte after an apostrophe that follows a word.
  compound: u64 = 0,      // Every byte of a word, a joiner or an apostrophe.
  kept: u64 = 0,          // The bytes that mustn't be altered.
  foreign: u64 = 0,       // The bytes that follow the foreign convention.
  upper: u64 = 0,         // The last byte of a common capital.
  lower: u64 = 0,         // The last byte of a common small letter.
  any_i: u64 = 0,         // The last byte of an i, I, ı or İ.
  second: u64 = 0,        // The second byte of a common letter that has two.
  unclassified: u64 = 0,  // The first byte of a character that has to be looked up.
  rare: u64 = 0,          // The first byte of a letter that has to be converted singly.
  changed: u64 = 0,       // The last byte of a common letter that's in the wrong case.
}

pub type Scan {
  // The title, a block of zeros, and then enough of anything that no load has to stop short.
  pub bytes: List<u8> = [],

  // The same, with a zero for each byte that isn't in a word.
  pub spelled: List<u8> = [],

  // The same again, with the common letters case-folded.
  pub folded: List<u8> = [],

  // There's always a bit for the position after the title's last byte.
  pub blocks: List<Block> = [],
}

pub fn Scan.read(edit self, title: Str) {
  count = block_of(title.size) + 1
  @bytes.grow_to((count + 1) * block_size, 0)
  @spelled.grow_to((count + 1) * block_size, 0)
  @folded.grow_to((count + 1) * block_size, 0)
  @bytes[..title.size].copy_from(title.bytes)
  @bytes[title.size..][..block_size].fill(0)
  @blocks.grow_to(count, Block {})
  @blocks.truncate(count)
  classify_common(@bytes, edit @blocks)
  classify_rest(title, edit @blocks)
  find_initials_and_codes(edit @blocks)
}

// What a title needs, apart from its stock codes. Only an i depends on the foreign words.
pub type Work = nothing | letters_but_no_i | common_letters | rare_letters

// Marks the common letters that are in the wrong case.
pub inline fn find_changes(case: Case, edit blocks: [Block]) -> Work {
  everywhere = if case is :upper { ~u64(0) } else { 0 }
  at_initials = if case is :title { ~u64(0) } else { 0 }
  var any_changed: u64 = 0, any_i: u64 = 0, any_rare: u64 = 0, last_initial: u64 = 0
  for edit block in blocks {
    initial_ends = block.initial | (advance(block.initial, last_initial) & block.second)
    capitals = everywhere | (at_initials & initial_ends)
    block.changed = ((block.lower & capitals) | (block.upper & ~capitals)) & ~block.kept
    any_changed |= block.changed
    any_i |= block.changed & block.any_i & ~block.second
    any_rare |= block.unclassified & block.word
    last_initial = block.initial
  }

  if any_rare != 0 { return :rare_letters }
  if any_changed == 0 { return :nothing }
  if any_i == 0 { :letters_but_no_i } else { :common_letters }
}

pub simd fn space_words(bytes: [u8], blocks: [Block], edit spelled: [u8], edit folded: [u8]) {
  for index, block in blocks {
    // Folding is lowercasing, except that İ stays apart from i.
    capitals = block.upper & ~(block.any_i & block.second)
    row = bytes[index * block_size..][..block_size]
    var words = [u8(0); block_size]
    for k in 0..block_size {
      words[k] = if has(block.word, k) { row[k] } else { 0 }
    }

    spelled[index * block_size..][..block_size].copy_from(words)
    edit folded_row = folded[index * block_size..][..block_size]
    for k in 0..block_size { folded_row[k] = flipped(words[k], has(capitals, k)) }
  }

  spelled[blocks.size * block_size..][..block_size].fill(0)
  folded[blocks.size * block_size..][..block_size].fill(0)
}

inline fn is_between(byte: u8, low: u8, count: u8) -> Bool { byte -% low < count }

// À to Ý without ×, and Ğ, Ş and İ.
inline fn is_common_upper(first: u8, second: u8) -> Bool {
  ((first == 0xc3) & is_between(second, 0x80, 30) & (second != 0x97))
    | (((first | 1) == 0xc5) & (second == 0x9e))
    | ((first == 0xc4) & (second == 0xb0))
}

// à to ý without ÷, and ğ, ş and ı.
inline fn is_common_lower(first: u8, second: u8) -> Bool {
  ((first == 0xc3) & is_between(second, 0xa0, 30) & (second != 0xb7))
    | (((first | 1) == 0xc5) & (second == 0x9f))
    | ((first == 0xc4) & (second == 0xb1))
}

// Takes the last byte of a common letter other than ı and İ, and changes its case if asked to.
pub inline fn flipped(byte: u8, is_changed: Bool) -> u8 {
  case_bit: u8 = if (byte | 1) == 0x9f { 0x01 } else { 0x20 }  // Ğ, ğ, Ş and ş end so.
  byte ^ if is_changed { case_bit } else { 0 }
}

simd fn classify_common(bytes: [u8], edit blocks: [Block]) {
  // These mark first bytes, whose second bytes may be in the next block.
  var last_upper: u64 = 0, last_lower: u64 = 0, last_i: u64 = 0
  for index in 0..blocks.size {
    row = bytes[index * block_size..][..block_size + 1]
    ascii_upper = masks.bitmask_x64(k => is_between(row[k], 'A', 26))
    ascii_lower = masks.bitmask_x64(k => is_between(row[k], 'a', 26))
    ascii_i = masks.bitmask_x64(k => (row[k] | 0x20) == 'i')
    digit = masks.bitmask_x64(k => is_between(row[k], '0', 10))
    joiner = masks.bitmask_x64(k => is_between(row[k], '-', 3) | (row[k] == '_'))  // - . / _
    unusual = masks.bitmask_x64(k => (row[k] >= 0xc0) | (row[k] == '\''))
    wide_upper = masks.bitmask_x64(k => is_common_upper(row[k], row[k + 1]))
    wide_lower = masks.bitmask_x64(k => is_common_lower(row[k], row[k + 1]))
    wide_i = masks.bitmask_x64(k => (row[k] == 0xc4) & ((row[k + 1] | 1) == 0xb1))

    first = wide_upper | wide_lower
    second = advance(first, last_upper | last_lower)
    word = ascii_upper | ascii_lower | digit | first | second
    block = Block {
      word,
      compound: word | joiner,
      kept: digit,
      upper: ascii_upper | advance(wide_upper, last_upper),
      lower: ascii_lower | advance(wide_lower, last_lower),
      any_i: ascii_i | advance(wide_i, last_i),
      second,
      unclassified: unusual & ~first,
    }

    blocks[index] = block
    (last_upper, last_lower, last_i) = (wide_upper, wide_lower, wide_i)
  }
}

fn classify_rest(title: Str, edit blocks: [Block]) {
  for index in 0..blocks.size {
    bits.each_lane(blocks[index].unclassified, lane => {
      classify_char(title, index * block_size + lane, edit blocks)
    })
  }
}

pub inline fn is_in_word(blocks: [Block], at: Size) -> Bool {
  has(blocks[block_of(at)].word, lane_of(at))
}

// Adds the character at `at` to the masks. Those before it have to be there already.
fn classify_char(title: Str, at: Size, edit blocks: [Block]) {
  (char, size) = letters.char_at(title, at)
  kind = letters.kind(char)
  follows_word = at > 0 and is_in_word(blocks, at - 1)
  (is_word, is_compound) = match kind {
    :letter | :digit => (true, true)
    :mark => (follows_word, at > 0 and has(blocks[block_of(at - 1)].compound, lane_of(at - 1)))
    :joiner | :apostrophe => (false, true)
    :other => return
  }

  for byte_at in at..at + size {
    edit block = blocks[block_of(byte_at)]
    if is_word { block.word |= bit(lane_of(byte_at)) }
    if is_compound { block.compound |= bit(lane_of(byte_at)) }
  }

  match kind {
    :letter => blocks[block_of(at)].rare |= bit(lane_of(at))
    :digit => blocks[block_of(at)].kept |= bit(lane_of(at))
    :apostrophe if follows_word => blocks[block_of(at + size)].suffix |= bit(lane_of(at + size))
    :mark if follows_word and title[at - 1] is 'i' | 'I' => {
      blocks[block_of(at - 1)].make_rare(lane_of(at - 1))
    }
    else => {}
  }
}

fn Block.make_rare(edit self, lane: Lane64) {
  @rare |= bit(lane)
  @upper &= ~bit(lane)
  @lower &= ~bit(lane)
}

// Marks where words begin, and widens `kept` from each digit to the whole of its compound.
fn find_initials_and_codes(edit blocks: [Block]) {
  var last_word: u64 = 0, last_kept: u64 = 0
  for edit block in blocks {
    block.start = block.word & ~advance(block.word, last_word)
    block.initial = block.start & ~block.suffix
    block.kept = bits.fill_forward(block.kept | (last_kept >> 63), block.compound)
    (last_word, last_kept) = (block.word, block.kept)
  }

  var next_kept: u64 = 0
  for index in reverse 0..blocks.size {
    edit block = blocks[index]
    block.kept = bits.fill_backward(block.kept | (next_kept <<% 63), block.compound)
    next_kept = block.kept
  }
}

// Returns the first position from `from` on whose bit is set in `mask`.
inline fn Scan.find(self, from: Size, mask: fn(Block) -> u64) -> Size? {
  var skipped = below(lane_of(from))
  for index in block_of(from)..@blocks.size {
    found = mask(@blocks[index]) & ~skipped
    if found != 0 { return index * block_size + found.trailing_zeros() }
    skipped = 0
  }

  none
}

pub inline fn Scan.next_word(self, from: Size) -> Size? { @find(from, block => block.word) }

pub inline fn Scan.word_end(self, start: Size) -> Size {
  @find(start, block => ~block.word) else panic("the title's end is in no word")
}

// Calls `visit` with the start and end of each word and suffix.
pub fn Scan.each_word(self, visit: fn(Size, Size)) {
  var end: Size = 0
  while @next_word(end) is some(start) {
    end = @word_end(start)
    visit(start, end)
  }
}

pub inline fn is_initial(blocks: [Block], at: Size) -> Bool {
  has(blocks[block_of(at)].initial, lane_of(at))
}

pub inline fn mark_foreign(edit blocks: [Block], start: Size, end: Size) {
  bits.each_block(start, end, (index, span) => { blocks[index].foreign |= span })
}

pub inline fn mark_kept(edit blocks: [Block], start: Size, end: Size) {
  bits.each_block(start, end, (index, span) => { blocks[index].kept |= span })
}
