// The offset map. It has two bits for each byte of the source, which say where the size changed.

import ./bits { below, block_of, block_size, has, lane_of }

// A letter that grows has its last byte in `added`, since none grows by more than one. A letter
// that shrinks has its last byte or two in `dropped`. `start` is where the block begins in the
// output.
type Changes { start: Int = 0, added: u64 = 0, dropped: u64 = 0 }

pub type OffsetMap { pub readonly source_size: Size, blocks: List<Changes> }

// Returns the map of an empty text.
pub fn OffsetMap.new() -> OffsetMap { OffsetMap { source_size: 0, blocks: [] } }

// Begins a new map. Call `finish_block` for each of its blocks, in order.
pub inline fn OffsetMap.reset(edit self, source_size: Size) {
  @source_size = source_size
  @blocks.clear()
  @blocks.grow_to(block_of(source_size) + 1, Changes {})
}

// Records a block's changes.
pub inline fn OffsetMap.finish_block(edit self, index: Size, added: u64, dropped: u64) {
  edit block = @blocks[index]
  (block.added, block.dropped) = (added, dropped)
  end = block.start + block_size + added.count_ones() - dropped.count_ones()
  if index + 1 < @blocks.size { @blocks[index + 1].start = end }
}

// Counts the output bytes that the source's bytes before `at` became.
fn OffsetMap.bytes_before(self, at: Size) -> Int {
  if at == 0 { return 0 }
  block = @blocks[block_of(at)]
  before = below(lane_of(at))
  growth = (block.added & before).count_ones() - (block.dropped & before).count_ones()
  block.start + lane_of(at) + growth
}

// Returns the offset of a byte of the letter that the byte at `at` is now part of.
pub fn OffsetMap.to_output(self, at: Size) -> Int {
  require at <= @source_size

  is_dropped = at > 0 and has(@blocks[block_of(at)].dropped, lane_of(at))
  @bytes_before(at) - Int(is_dropped)
}

// Returns the source offset of the letter that starts at `at` in the output.
pub fn OffsetMap.to_source(self, at: Int) -> Int {
  // It's the last offset with no more than `at` bytes before it, which passes over dropped bytes.
  var low: Size = 0, high: Size = @source_size
  while low < high {
    decreases high - low

    middle = high - (high - low) / 2
    if @bytes_before(middle) <= at { low = middle } else { high = middle - 1 }
  }

  low
}
