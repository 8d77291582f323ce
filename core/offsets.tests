import ./bits { bit }

type Replacement { size: Size, new_size: Size }
  where 1 <= size <= 4, 1 <= new_size <= 4, new_size <= size + 1

test "the map agrees with counting letter by letter" (margin: u8, letters: List<Replacement>) {
  var map = OffsetMap.new()
  var places = List<(Size, Size)>()
  var source: Size = margin
  var output: Size = margin
  map.reset(margin + letters.sum(letter => letter.size))
  var blocks = List.filled(block_of(map.source_size) + 1, Changes {})
  for letter in letters {
    last = source + letter.size - 1
    if letter.new_size > letter.size { blocks[block_of(last)].added |= bit(lane_of(last)) }
    for gone in source + letter.new_size..=last {
      blocks[block_of(gone)].dropped |= bit(lane_of(gone))
    }

    places.push((source, output))
    (source, output) = (source + letter.size, output + letter.new_size)
  }

  for index, block in blocks { map.finish_block(index, block.added, block.dropped) }

  expect map.to_output(source) == output and map.to_source(output) == source
  for index, (from, to) in places {
    expect map.to_output(from) == to and map.to_source(to) == from
    for inside in from..from + letters[index].size {
      expect to <= map.to_output(inside) < to + letters[index].new_size
    }
  }
}

test "a block's changes move the blocks after it" {
  var map = OffsetMap.new()
  map.reset(70)
  map.finish_block(0, added: 0b11, dropped: bit(63))
  map.finish_block(1, added: 0, dropped: 0)
  expect [0, 1, 2, 62, 64, 70].map(at => map.to_output(at)) == [0, 2, 4, 64, 65, 71]
}

expect OffsetMap.new().to_output(0) == 0 and OffsetMap.new().to_source(0) == 0
