// Why `mark` marks the right letters, and asks for enough work.

part of wrong_case

spec fn with_changes(block: Block, last: Block, case: Case) -> Block {
  capitals = match case {
    :upper => ~u64(0)
    :lower => 0
    :title => capital_ends(block, last.capital)
  }

  wrong = (block.lower & capitals) | (block.upper & ~capitals)
  Block { ..block, changed: wrong & ~(block.kept | block.rare) }
}

spec fn changed_i(block: Block) -> u64 { block.changed & block.any_i & ~block.second }

spec fn uncommon_in_words(block: Block) -> u64 { block.unclassified & block.word }

spec fn has_found_changes(blocks: [Block], was: [Block], title: Str, case: Case) -> Bool {
  is_scanned(was, title)
    and keeps_only_codes(was, title)
    and blocks.size == was.size
    and every i in 0..blocks.size {
      blocks[i] == with_changes(was[i], block_before(was, i), case)
    }
}

proof fn changed_lane(block: Block, last: Block, case: Case, k: Lane64) {
  spec follows_capital = if k == 0 {
    has_bit(last.capital, 63)
  } else {
    has_bit(block.capital, k - 1)
  }

  spec ends_capital = if has_bit(block.second, k) {
    follows_capital
  } else {
    has_bit(block.capital, k)
  }

  spec is_capital = case is :upper or (case is :title and ends_capital)

  claim has_bit(with_changes(block, last, case).changed, k)
    == (not has_bit(block.kept, k)
      and not has_bit(block.rare, k)
      and if is_capital { has_bit(block.lower, k) } else { has_bit(block.upper, k) })
}

proof fn changed_at(blocks: [Block], was: [Block], title: Str, case: Case, at: Int) {
  require has_found_changes(blocks, was, title, case), 0 <= at < blocks.size * block_size

  spec (block, lane) = (blocks[at / block_size], at % block_size)

  claim changed_bit(blocks, at) == is_to_change(title, at, case, blocks)
  claim if changed_bit(blocks, at) {
    block.changed != 0 and (changed_i(block) != 0 or byte_at(title, at) is not 'i' | 'I')
  }

  scanned_at(was, title, at)
  changed_lane(was[at / block_size], block_before(was, at / block_size), case, lane)

  prove has_bit(changed_i(block), lane)
    == (changed_bit(blocks, at) and byte_at(title, at) is 'i' | 'I')
}

proof fn uncommon_at(blocks: [Block], title: Str, at: Int) {
  require is_scanned(blocks, title), 0 <= at < blocks.size * block_size
  claim has_bit(uncommon_in_words(blocks[at / block_size]), at % block_size)
    == (model.is_uncommon(title, at - 1) and model.in_word(title, at - 1))

  scanned_at(blocks, title, at)
  model.utf8_around(title, at - 1)
}

proof fn ordinary_by_masks(blocks: [Block], title: Str) {
  require is_scanned(blocks, title)
  claim model.is_ordinary(title) == every i in 0..blocks.size { uncommon_in_words(blocks[i]) == 0 }

  if model.is_ordinary(title) {
    prove every i in 0..blocks.size { uncommon_in_words(blocks[i]) == 0 } by {
      mask = uncommon_in_words(blocks[i])
      if mask != 0 {
        uncommon_at(blocks, title, i * block_size + mask.trailing_zeros())
      }
    }
  } else {
    prove every at in 0..title.size {
      if model.is_uncommon(title, at) and model.in_word(title, at) {
        uncommon_in_words(blocks[(at + 1) / block_size]) != 0
      }
    } by {
      uncommon_at(blocks, title, at + 1)
    }
  }
}

proof fn after_finding_changes(blocks: [Block], was: [Block], title: Str, case: Case) {
  require has_found_changes(blocks, was, title, case)
  claim is_scanned(blocks, title),
    keeps_only_codes(blocks, title),
    marks_changes(blocks, title, case)
  claim model.is_ordinary(title) == every i in 0..was.size { uncommon_in_words(was[i]) == 0 }
  claim every at in 0..title.size {
    block = blocks[at / block_size]
    if is_to_change(title, at, case, blocks) {
      block.changed != 0 and (changed_i(block) != 0 or byte_at(title, at) is not 'i' | 'I')
    }
  } by {
    changed_at(blocks, was, title, case, at)
  }

  ordinary_by_masks(was, title)
  prove every at in 0..blocks.size * block_size {
    changed_bit(blocks, at) == is_to_change(title, at, case, blocks)
  } by {
    changed_at(blocks, was, title, case, at)
  }
}
