// Lemmas about the offset map.

part of offsets

proof fn ones_below(mask: u64, lane: Lane64) {
  require lane > 0
  claim (mask & below(lane)).count_ones()
    == (mask & below(lane - 1)).count_ones() + Int(has_bit(mask, lane - 1))
}

proof fn ones_count_the_changes(block: Changes, lane: Lane64) {
  claim block.counted(lane)
    == block.start
      + lane
      + (block.added & below(lane)).count_ones()
      - (block.dropped & below(lane)).count_ones()

  if lane > 0 {
    ones_count_the_changes(block, lane - 1)
    ones_below(block.added, lane)
    ones_below(block.dropped, lane)
  }
}

pub proof fn lanes_keep_their_order(block: Changes) {
  claim every later in 0..=block_size {
    every lane in 0..later {
      block.counted(lane) + block.width(lane) <= block.counted(later)
    }
  }
}

pub proof fn next_place(changes: [Changes], source_size: Int, at: Int) {
  require is_map(changes, source_size), 0 <= at < changes.size * block_size - 1
  claim place(changes, at + 1) == place(changes, at) + width(changes, at)

  cases at % block_size == block_size - 1
}

pub proof fn later_place(changes: [Changes], source_size: Int, at: Int, later: Int) {
  require is_map(changes, source_size), 0 <= at < later < changes.size * block_size
  decreases later - at
  claim place(changes, at) + width(changes, at) <= place(changes, later)

  next_place(changes, source_size, later - 1)
  if at < later - 1 { later_place(changes, source_size, at, later - 1) }
}

// Each byte's output follows that of the byte before it, in its own block or not.
pub proof fn places_add_up(changes: [Changes], source_size: Int) {
  require is_map(changes, source_size)
  claim place(changes, 0) == 0
  claim every at in 0..source_size {
    place(changes, at + 1) == place(changes, at) + width(changes, at)
  } by {
    next_place(changes, source_size, at)
  }

  claim every later in 0..changes.size * block_size {
    every at in 0..later {
      place(changes, at) + width(changes, at) <= place(changes, later)
    }
  } by {
    later_place(changes, source_size, at, later)
  }
}

proof fn ends_after_the_output(changes: [Changes], source_size: Int) {
  require is_map(changes, source_size)
  claim place(changes, source_size) < changes[changes.size - 1].counted(block_size)

  lanes_keep_their_order(changes[changes.size - 1])
}

proof fn unchanged_lanes(block: Changes, lane: Int) {
  require block.added == 0, block.dropped == 0, lane >= 0
  claim block.counted(lane) == block.start + lane
}

pub proof fn unchanged_places(changes: [Changes], source_size: Int) {
  require is_unchanged(changes), source_size >= 0, changes.size == source_size / block_size + 1
  claim is_map(changes, source_size)
  claim every at in 0..=source_size {
    place(changes, at) == at and not is_dropped(changes, at)
  } by {
    unchanged_lanes(changes[at / block_size], at % block_size)
  }
}
