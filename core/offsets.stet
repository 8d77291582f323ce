// The offset map. It has two bits for each byte of the source, which say where the size changed.

import masks { Lane64 }
import ./bits { below, block_of, block_size, has, lane_of }

// A title of up to this many blocks needs no list.
pub const max_short_blocks = 3

// A letter that grows has its last byte in `added`, since none grows by more than one. A letter
// that shrinks has its last byte or two in `dropped`. `start` is where the block begins in the
// output.
pub data Changes { start: Size = 0, added: u64 = 0, dropped: u64 = 0 }

// There's always a block for the position after the source's last byte.
pub type OffsetMap {
  pub readonly source_size: Size = 0,
  short: [Changes; max_short_blocks] = [Changes {}; max_short_blocks],
  long: List<Changes> = [],
}

// Returns the map of an empty text.
pub fn OffsetMap.new() -> OffsetMap { OffsetMap {} }

// Begins a map in which nothing changes.
pub inline fn OffsetMap.reset(edit self, source_size: Size) {
  @source_size = source_size
  count = block_of(source_size) + 1
  if count <= max_short_blocks {
    for index in 0..max_short_blocks { @short[index] = Changes { start: index * block_size } }
  } else {
    @long.clear()
    for index in 0..count { @long.push(Changes { start: index * block_size }) }
  }
}

pub inline fn OffsetMap.blocks(self) -> edit [Changes] {
  count = block_of(@source_size) + 1
  if count <= max_short_blocks { @short[..count] } else { @long[..] }
}

// Returns the output offset of the bytes that `lane` became.
inline fn Changes.place(self, lane: Lane64) -> Int {
  @start + lane + (@added & below(lane)).count_ones() - (@dropped & below(lane)).count_ones()
}

// Returns the offset of a byte of the letter that the byte at `at` is now part of.
pub fn OffsetMap.to_output(self, at: Size) -> Int {
  require at <= @source_size

  block = @blocks()[block_of(at)]
  block.place(lane_of(at)) - Int(has(block.dropped, lane_of(at)))
}

// Returns the source offset of the letter that starts at `at` in the output.
pub simd fn OffsetMap.to_source(self, at: Size) -> Int {
  // It's the last offset with no more than `at` bytes before it, which passes over dropped bytes.
  index = @block_at(at)
  block = @blocks()[index]
  var lane: Lane64 = 0
  for level in 0..6 {
    later = lane | (32 >> level)
    lane = if block.place(later) <= at { later } else { lane }
  }

  index * block_size + lane
}

// Returns the last block that starts no later than `at` in the output.
inline fn OffsetMap.block_at(self, at: Size) -> Int {
  last = block_of(@source_size)
  if last >= max_short_blocks { return @long.partition_point(block => block.start <= at) - 1 }
  var index = 0
  for later in 1..max_short_blocks { index += Int((later <= last) & (@short[later].start <= at)) }
  index
}
