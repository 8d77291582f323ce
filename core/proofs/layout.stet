// Why each byte ends up where the offset map says, however many letters grow and shrink.

part of rewrite

spec fn changed_byte(block: Block, lane: Int, byte: u8) -> u8 {
  is_resized = has_bit(resized(block), lane)
  flipped_byte(byte, has_bit(block.changed & ~block.kept, lane), is_resized)
}

spec fn flipped_byte(byte: u8, is_changed: Bool, is_resized: Bool) -> u8 {
  flipped(byte, is_changed != is_resized)
    ^ if is_resized { turkish_i_flips[Int(byte & 63)] } else { 0 }
}

spec fn is_unresized(changes: Changes, lane: Int) -> Bool {
  not has_bit(changes.added, lane) and not has_bit(changes.dropped, lane)
}

// A block writes over no earlier byte, unless it begins with one that's dropped.
spec fn keeps_earlier_bytes(out: [u8], was: [u8], changes: Changes) -> Bool {
  out.size == was.size
    and changes.start <= out.size
    and every at in 0..changes.start - Int(has_bit(changes.dropped, 0)) { out[at] == was[at] }
}

spec fn has_byte(out: [u8], at: Int, byte: u8) -> Bool { 0 <= at < out.size and out[at] == byte }

// A byte ends what it became, unless the next one was dropped onto it. One that grew follows 0xc4.
spec fn is_lane_copied(out: [u8], row: Row, changes: Changes, lane: Lane64, done: Int) -> Bool {
  end = changes.counted(lane) + changes.width(lane)
  ((lane + 1 < done and has_bit(changes.dropped, lane + 1)) or has_byte(out, end - 1, row[lane]))
    and (not has_bit(changes.added, lane) or has_byte(out, end - 2, 0xc4))
}

spec fn is_copied(out: [u8], row: Row, changes: Changes, done: Int) -> Bool {
  opaque

  every lane in 0..min(done, block_size) { is_lane_copied(out, row, changes, lane, done) }
}

proof fn counts_a_run(changes: Changes, from: Int, to: Int) {
  require 0 <= from <= to, every k in from..to { is_unresized(changes, k) }
  decreases to - from
  claim every k in from..=to { changes.counted(k) == changes.counted(from) + k - from }

  if from < to { counts_a_run(changes, from, to - 1) }
}

proof fn copies_a_run(out: [u8], row: Row, changes: Changes, from: Int, to: Int) {
  require 0 <= from <= to <= block_size, every k in from..to { is_unresized(changes, k) }
  require is_copied(out, row, changes, from)
  require every k in from..to { has_byte(out, changes.counted(from) + k - from, row[k]) }
  claim is_copied(out, row, changes, to), changes.counted(to) == changes.counted(from) + to - from
  claim to == 0 or has_bit(changes.dropped, 0) or changes.counted(to) > changes.start

  counts_a_run(changes, from, to)
  offsets.lanes_keep_their_order(changes)
}

proof fn copies_a_resized_byte(out: [u8], was: [u8], row: Row, changes: Changes, lane: Lane64) {
  spec (at, is_growing) = (changes.counted(lane), has_bit(changes.added, lane))

  require (changes.added & changes.dropped) == 0, is_growing != has_bit(changes.dropped, lane)
  require is_copied(was, row, changes, lane), out.size == was.size
  require if is_growing {
    has_byte(out, at, 0xc4) and has_byte(out, at + 1, row[lane])
  } else {
    has_byte(out, at - 1, row[lane])
  }

  require every earlier in 0..at - Int(not is_growing) { out[earlier] == was[earlier] }

  claim is_copied(out, row, changes, lane + 1)

  offsets.lanes_keep_their_order(changes)
}

// No byte is both added to and dropped, and the first isn't dropped.
spec fn can_lay_out(blocks: [Block], rare: [Changes]) -> Bool {
  blocks.size == rare.size > 0
    and not has_bit(with_common_letters(rare[0], blocks[0], 0).dropped, 0)
    and every i in 0..blocks.size {
      (with_common_letters(rare[i], blocks[i], 0).added
          & with_common_letters(rare[i], blocks[i], 0).dropped)
        == 0
    }
}

spec fn start_of(changes: [Changes], index: Int) -> Int {
  if 0 < index <= changes.size { changes[index - 1].counted(block_size) } else { 0 }
}

// The first `count` blocks' changes are complete, and the rest still have only the rare letters'.
spec fn has_changes(changes: [Changes], rare: [Changes], blocks: [Block], count: Int) -> Bool {
  changes.size == rare.size == blocks.size
    and 0 <= count <= blocks.size
    and (every i in 0..count {
      changes[i] == with_common_letters(rare[i], blocks[i], changes[i].start)
    })
    and (every i in 0..count { changes[i].start == start_of(changes, i) })
    and (every i in count..blocks.size { changes[i] == rare[i] })
}

spec fn final_byte(blocks: [Block], bytes: [u8], at: Int) -> u8 {
  if not (0 <= at < min(blocks.size * block_size, bytes.size)) { return 0 }
  changed_byte(blocks[at / block_size], at % block_size, bytes[at])
}

// As `is_lane_copied`, for a byte of any block. It also says how near `limit` the byte can be.
spec fn is_placed(out: [u8], byte: u8, changes: [Changes], at: Int, done: Int, limit: Int) -> Bool {
  end = place(changes, at) + width(changes, at)
  is_covered = at + 1 < done and is_dropped(changes, at + 1)
  (is_covered or has_byte(out, end - 1, byte))
    and (not is_added(changes, at) or has_byte(out, end - 2, 0xc4))
    and end + Int(at + 1 < done and not is_covered) <= limit
}

spec fn is_laid_out(
  out: [u8],
  blocks: [Block],
  bytes: [u8],
  changes: [Changes],
  count: Int,
) -> Bool {
  opaque

  every at in 0..count * block_size {
    is_placed(
      out,
      final_byte(blocks, bytes, at),
      changes,
      at,
      count * block_size,
      start_of(changes, count),
    )
  }
}

proof fn earlier_byte_stays(
  out: [u8],
  was_out: [u8],
  byte: u8,
  changes: [Changes],
  was: [Changes],
  index: Int,
  at: Int,
) {
  require changes.size == was.size, 0 <= at < index * block_size, index < changes.size
  require every i in 0..index { changes[i] == was[i] }
  require changes[index].start == start_of(was, index),
    keeps_earlier_bytes(out, was_out, changes[index])
  require is_placed(was_out, byte, was, at, index * block_size, start_of(was, index))
  claim is_placed(out, byte, changes, at, (index + 1) * block_size, start_of(changes, index + 1))

  block = changes[index]
  offsets.lanes_keep_their_order(block)
}

proof fn new_byte_is_placed(out: [u8], row: Row, changes: [Changes], index: Int, at: Int) {
  require 0 <= index < changes.size, index * block_size <= at < (index + 1) * block_size
  require is_copied(out, row, changes[index], block_size)
  claim is_placed(
    out,
    row[at % block_size],
    changes,
    at,
    (index + 1) * block_size,
    start_of(changes, index + 1),
  )

  (block, lane) = (changes[index], at % block_size)
  offsets.lanes_keep_their_order(block)
}

proof fn lays_out_a_block(
  out: [u8],
  was_out: [u8],
  blocks: [Block],
  bytes: [u8],
  changes: [Changes],
  was: [Changes],
  row: Row,
  index: Int,
) {
  require changes.size == was.size == blocks.size,
    0 <= index < changes.size,
    bytes.size >= blocks.size * block_size
  require every i in 0..index { changes[i] == was[i] }
  require every k in 0..block_size {
    row[k] == changed_byte(blocks[index], k, bytes[index * block_size + k])
  }

  require changes[index].start == start_of(was, index),
    is_laid_out(was_out, blocks, bytes, was, index)
  require keeps_earlier_bytes(out, was_out, changes[index]),
    is_copied(out, row, changes[index], block_size)
  claim is_laid_out(out, blocks, bytes, changes, index + 1)

  prove every at in 0..(index + 1) * block_size {
    is_placed(
      out,
      final_byte(blocks, bytes, at),
      changes,
      at,
      (index + 1) * block_size,
      start_of(changes, index + 1),
    )
  } by {
    if at < index * block_size {
      earlier_byte_stays(out, was_out, final_byte(blocks, bytes, at), changes, was, index, at)
    } else {
      new_byte_is_placed(out, row, changes, index, at)
    }
  }
}
