type Replacement { size: Size, new_size: Size }
  where 1 <= size <= 4, 1 <= new_size <= 4, new_size <= size + 1

test "the map agrees with counting letter by letter" (margin: u8, letters: List<Replacement>) {
  var map = OffsetMap.new()
  var places = List<(Size, Size)>()
  var source: Size = margin
  var output: Size = margin
  map.reset(margin + letters.sum(letter => letter.size))
  for letter in letters {
    map.replace(source, letter.size, letter.new_size)
    places.push((source, output))
    (source, output) = (source + letter.size, output + letter.new_size)
  }

  for index in 0..=block_of(source) { map.finish_block(index, 0, 0) }

  expect map.to_output(source) == output and map.to_source(output) == source
  for index, (from, to) in places {
    expect map.to_output(from) == to and map.to_source(to) == from
    for inside in from..from + letters[index].size {
      expect to <= map.to_output(inside) < to + letters[index].new_size
    }
  }
}

test "a block's changes move the blocks after it" {
  var map = OffsetMap.new()
  map.reset(70)
  map.finish_block(0, added: 0b11, dropped: bit(63))
  map.finish_block(1, added: 0, dropped: 0)
  expect [0, 1, 2, 62, 64, 70].map(at => map.to_output(at)) == [0, 2, 4, 64, 65, 71]
}

expect OffsetMap.new().to_output(0) == 0 and OffsetMap.new().to_source(0) == 0
