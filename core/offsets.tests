import ./bits { bit }

type Replacement { size: Size, new_size: Size }
  where 1 <= size <= 4, 1 <= new_size <= 4, new_size <= size + 1

test "the map agrees with counting letter by letter" (margin: u8, letters: List<Replacement>) {
  var map = OffsetMap.new()
  var places = List<(Size, Size)>()
  var source: Size = margin
  var output: Size = margin
  map.reset(margin + letters.sum(letter => letter.size))
  edit blocks = map.blocks()
  for letter in letters {
    last = source + letter.size - 1
    if letter.new_size > letter.size { blocks[block_of(last)].added |= bit(lane_of(last)) }
    for gone in source + letter.new_size..=last {
      blocks[block_of(gone)].dropped |= bit(lane_of(gone))
    }

    places.push((source, output))
    (source, output) = (source + letter.size, output + letter.new_size)
  }

  for index in 1..blocks.size {
    before = blocks[index - 1]
    growth = before.added.count_ones() - before.dropped.count_ones()
    blocks[index].start = before.start + block_size + growth
  }

  expect map.to_output(source) == output and map.to_source(output) == source
  for index, (from, to) in places {
    expect map.to_output(from) == to and map.to_source(to) == from
    for inside in from..from + letters[index].size {
      expect to <= map.to_output(inside) < to + letters[index].new_size
    }
  }
}

test "a block's changes move the blocks after it" {
  var map = OffsetMap.new()
  map.reset(70)
  map.blocks()[0] = Changes { added: 0b11, dropped: bit(63) }
  map.blocks()[1].start = 65
  expect [0, 1, 2, 62, 64, 70].map(at => map.to_output(at)) == [0, 2, 4, 64, 65, 71]
}

test "a map that's been reset has no changes" {
  var map = OffsetMap.new()
  map.reset(each(100, 300))
  map.blocks().fill(Changes { start: 7, added: 0b11 })
  size = each(0, 63, 64, 191, 192, 400)
  map.reset(size)
  for at in 0..=size { expect map.to_output(at) == at and map.to_source(at) == at }
}

expect OffsetMap.new().to_output(0) == 0 and OffsetMap.new().to_source(0) == 0
