// Operations on masks. A mask has one bit for each byte of a block, and the first byte's is lowest.

import masks { Lane64 }

pub const block_size = 64

// A block's bytes, which vector code keeps in registers.
pub type Row = [u8; block_size]

pub inline fn lane_of(at: Size) -> Lane64 { at & (block_size - 1) }

pub inline fn block_of(at: Size) -> Size { at >> 6 }

pub inline fn bit(lane: Lane64) -> u64 { u64(1) << lane }

pub inline fn below(lane: Lane64) -> u64 { bit(lane) - 1 }

pub inline fn has(mask: u64, lane: Lane64) -> Bool { ((mask >> lane) & 1) != 0 }

// Moves each bit on to the next byte. `previous` is the same mask of the block before.
pub inline fn advance(mask: u64, previous: u64) -> u64 { (mask <<% 1) | (previous >> 63) }

// Spreads each seed that's in a run of set bits to the end of that run, by an addition's carry.
pub inline fn fill_forward(seeds: u64, runs: u64) -> u64 {
  claim result == runs & (seeds | (result <<% 1)) by bits

  inside = seeds & runs
  (((runs +% inside) ^ runs) & runs) | inside
}

// Spreads each seed that's in a run of set bits to the start of that run.
pub inline fn fill_backward(seeds: u64, runs: u64) -> u64 {
  claim result == runs & (seeds | (result >> 1)) by bits

  // After each pass, `clear` has the bits that begin a run of twice `distance` bits or more.
  var filled = seeds & runs, clear = runs
  for step in 0..6 {
    distance = 1 << step
    filled |= clear & (filled >> distance)
    clear &= clear >> distance
  }

  filled
}

// Counts from 0. A short title's loop is written out, so its indexes are constants and each block's
// branches are predicted separately.
pub inline fn each_index(count: Size, visit: fn(Int)) {
  if count > 3 {
    for index in 0..count { visit(index) }
  } else {
    if count > 0 { visit(0) }
    if count > 1 { visit(1) }
    if count > 2 { visit(2) }
  }
}

// Yields each lane whose bit is set in `mask`, lowest first.
pub type Lanes { pub readonly left: u64, pub readonly mask: ProofOnly<u64> }
  claim every k in 0..block_size {
    has_bit(@left, k) == (has_bit(@mask, k) and k >= @left.trailing_zeros())
  }

// The next lane, or 64 if there's none.
pub spec fn Lanes.lane(self) -> Int { @left.trailing_zeros() }

pub inline fn lanes(mask: u64) -> Lanes { Lanes { left: mask, mask: proof_only(mask) } }

pub Lanes is Iterator {
  inline fn next(edit self) -> Lane64? {
    claim @mask == old @mask, @left < old @left or result is none
    claim if result is some(lane) {
      lane == (old self).lane()
        and has_bit(@mask, lane)
        and lane < @lane()
        and every k in lane + 1..@lane() { not has_bit(@mask, k) }
    } else {
      (old self).lane() == block_size
    }

    proof lowest_lane(@left)
    if @left == 0 { return none }
    lane = @left.trailing_zeros()
    @left &= @left - 1
    lane
  }
}

// What counting the trailing zeros finds, and what's left once that bit is cleared.
pub proof fn lowest_lane(mask: u64) {
  spec (lane, rest) = (mask.trailing_zeros(), mask & (mask -% 1))

  claim if mask == 0 {
    lane == block_size
  } else {
    has_bit(mask, lane) and rest.trailing_zeros() > lane
  } by bits

  claim every k in 0..64 { k >= lane or not has_bit(mask, k) } by bits
  claim every k in 0..64 { has_bit(rest, k) == (has_bit(mask, k) and k != lane) } by bits
  claim every k in 0..64 { k >= rest.trailing_zeros() or not has_bit(rest, k) } by bits
}

// Calls `visit` with each block from `start`'s to `end`'s, and its mask of the bytes between them.
pub inline fn each_block(start: Size, end: Size, visit: fn(Int, u64)) {
  // A short span takes no branch. If it's in one block, that's visited again with an empty mask.
  if Lane64.of(end - start) is some(size) {
    proof short_span(lane_of(start), size)
    visit(block_of(start), below(size) <<% lane_of(start))
    visit(block_of(end), (below(size) >> 1) >> (63 - lane_of(start)))
    return
  }

  var span = ~below(lane_of(start))
  for index in block_of(start)..block_of(end) {
    invariant every k in 0..block_size { has_bit(span, k) == (index * block_size + k >= start) }

    visit(index, span)
    span = ~u64(0)
  }

  visit(block_of(end), span & below(lane_of(end)))
}

proof fn short_span(lane: Lane64, size: Lane64) {
  claim every k in 0..64 {
    has_bit(below(size) <<% lane, k) == (lane <= k < lane + size)
  } by bits

  claim every k in 0..64 {
    has_bit((below(size) >> 1) >> (63 - lane), k) == (k + 64 < lane + size)
  } by bits
}

expect fill_forward(0b0010_0100, 0b1110_1110) == 0b1110_1100
expect fill_backward(0b0100_0101, 0b1110_1110) == 0b0110_0110
