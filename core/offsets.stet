// The offset map. It has two bits for each byte of the source, which say where the size changed.

part proofs/offsets

import masks { Lane64 }
import ./bits { below, block_of, block_size, has, lane_of }

// A title of up to this many blocks needs no list.
pub const max_short_blocks = 3

// A letter that grows has its last byte in `added`, since none grows by more than one. A letter
// that shrinks has its last byte or two in `dropped`. `start` is where the block begins in the
// output.
pub data Changes { start: Size = 0, added: u64 = 0, dropped: u64 = 0 }

// There's always a block for the position after the source's last byte.
pub type OffsetMap {
  pub readonly source_size: Size = 0,
  short: [Changes; max_short_blocks] = [Changes {}; max_short_blocks],
  long: List<Changes> = [],
}
  claim @source_size < max_short_blocks * block_size or @long.size == block_of(@source_size) + 1

// How many bytes of the output the byte in this lane stands for.
pub spec fn Changes.width(self, lane: Int) -> Int {
  1 + Int(has_bit(@added, lane)) - Int(has_bit(@dropped, lane))
}

// Where a lane's bytes begin in the output, by counting. Lane 64 gives the block's end.
pub spec fn Changes.counted(self, lane: Int) -> Int {
  claim if lane >= 0 { @start <= result <= @start + 2 * lane }

  if lane <= 0 { @start } else { @counted(lane - 1) + @width(lane - 1) }
}

pub spec fn is_added(changes: [Changes], at: Int) -> Bool {
  0 <= at < changes.size * block_size and has_bit(changes[at / block_size].added, at % block_size)
}

pub spec fn is_dropped(changes: [Changes], at: Int) -> Bool {
  0 <= at < changes.size * block_size and has_bit(changes[at / block_size].dropped, at % block_size)
}

pub spec fn width(changes: [Changes], at: Int) -> Int {
  1 + Int(is_added(changes, at)) - Int(is_dropped(changes, at))
}

// Where the source's byte at `at` begins in the output.
pub spec fn place(changes: [Changes], at: Int) -> Int {
  if not (0 <= at < changes.size * block_size) { return 0 }
  changes[at / block_size].counted(at % block_size)
}

// Each block begins where the one before it ends, and only the source's own bytes change size.
pub spec fn is_map(changes: [Changes], source_size: Int) -> Bool {
  source_size >= 0
    and changes.size == source_size / block_size + 1
    and changes[0].start == 0
    and (every index in 1..changes.size {
      changes[index].start == changes[index - 1].counted(block_size)
    })
    and not is_dropped(changes, 0)
    and (every at in 0..source_size { not (is_added(changes, at) and is_dropped(changes, at)) })
    and (every at in source_size..changes.size * block_size {
      width(changes, at) == 1 and not is_dropped(changes, at)
    })
}

pub spec fn is_unchanged(changes: [Changes]) -> Bool {
  every index, block in changes {
    block.start == index * block_size and block.added == 0 and block.dropped == 0
  }
}

pub spec fn OffsetMap.is_valid(self) -> Bool { is_map(@blocks(), @source_size) }

pub spec fn OffsetMap.output_size(self) -> Int { place(@blocks(), @source_size) }

// Returns the map of an empty text.
pub fn OffsetMap.new() -> OffsetMap {
  claim result.is_valid(), result.source_size == 0, result.output_size() == 0

  OffsetMap {}
}

// Begins a map in which nothing changes.
pub inline fn OffsetMap.reset(edit self, source_size: Size) {
  claim @source_size == source_size, is_unchanged(@blocks())

  @source_size = source_size
  count = block_of(source_size) + 1
  if count <= max_short_blocks {
    for index in 0..max_short_blocks { @short[index] = Changes { start: index * block_size } }
  } else {
    @long.clear()
    for index in 0..count { @long.push(Changes { start: index * block_size }) }
  }
}

pub inline fn OffsetMap.blocks(self) -> edit [Changes] {
  count = block_of(@source_size) + 1
  if count <= max_short_blocks { @short[..count] } else { @long[..] }
}

// Returns the output offset of the bytes that `lane` became.
inline fn Changes.place(self, lane: Lane64) -> Int {
  claim result == @counted(lane) by { ones_count_the_changes(self, lane) }

  @start + lane + (@added & below(lane)).count_ones() - (@dropped & below(lane)).count_ones()
}

// Returns the offset of a byte of the letter that the byte at `at` is now part of.
pub fn OffsetMap.to_output(self, at: Size) -> Int {
  require at <= @source_size
  proved require @is_valid()
  claim result == place(@blocks(), at) - Int(is_dropped(@blocks(), at))
  claim 0 <= result <= @output_size() by { places_add_up(@blocks(), @source_size) }

  block = @blocks()[block_of(at)]
  block.place(lane_of(at)) - Int(has(block.dropped, lane_of(at)))
}

// Returns the source offset of the letter that starts at `at` in the output.
pub simd fn OffsetMap.to_source(self, at: Size) -> Int {
  proved require @is_valid(), at <= @output_size()
  claim 0 <= result <= @source_size
  claim place(@blocks(), result) <= at < place(@blocks(), result) + width(@blocks(), result)

  proof places_add_up(@blocks(), @source_size)

  // It's the last offset with no more than `at` bytes before it, which passes over dropped bytes.
  index = @block_at(at)
  block = @blocks()[index]
  var lane: Lane64 = 0
  for level in 0..6 {
    invariant (lane & ((64 >> level) - 1)) == 0
    invariant block.counted(lane) <= at < block.counted(lane + (64 >> level))

    later = lane | (32 >> level)
    prove later == lane + (32 >> level),
      64 >> level == 2 * (32 >> level),
      64 >> (level + 1) == 32 >> level by bits
    lane = if block.place(later) <= at { later } else { lane }
  }

  prove place(@blocks(), index * block_size + lane) == block.counted(lane)
  prove width(@blocks(), index * block_size + lane) == block.width(lane)
  index * block_size + lane
}

// Returns the last block that starts no later than `at` in the output.
inline fn OffsetMap.block_at(self, at: Size) -> Int {
  proved require @is_valid(), at <= @output_size()
  claim 0 <= result < @blocks().size
  claim @blocks()[result].start <= at < @blocks()[result].counted(block_size)

  proof ends_after_the_output(@blocks(), @source_size)
  last = block_of(@source_size)
  if last >= max_short_blocks { return @long.partition_point(block => block.start <= at) - 1 }
  var index = 0
  for later in 1..max_short_blocks { index += Int((later <= last) & (@short[later].start <= at)) }
  index
}
