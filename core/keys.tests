import ./bits { block_size }

// Returns the two rows, with a space for each zero, and the sources. The text is moved along by
// every distance up to a block, so that each of its bytes falls on a block's edge.
fn keys_of(text: Str) -> (Text, Text, List<Int>) {
  margin = each(0..=block_size)
  moved = " ".repeat(margin) + text
  var bytes = List<u8>(), blocks = List<Block>(), keys = Keys.new()
  keys.scan(moved, edit bytes, edit blocks)
  (shown(keys.turkish), shown(keys.foreign), keys.sources.map(at => at - margin))
}

fn shown(row: [u8]) -> Text { row[..row.size - padding].replace([0], " ").utf8_lossy() }

test "each word is folded, and has one zero after it" {
  expect keys_of("Aş – É'2") == ("aş é 2 ", "aş é 2 ", [0, 1, 2, 3, 8, 9, 10, 11, 12])
}

test "every i is one byte, and only the Turkish row tells dotted from dotless" {
  expect keys_of("iIİı") == ("iIiI ", "iiii ", [0, 1, 2, 4, 6])
}

test "an i's dot and a decoration are left out, and a letter may change its size" {
  expect keys_of("I\u{307}\u{ad}ẞI\u{302}")
    == ("ißi\u{302} ", "ißi\u{302} ", [0, 5, 5, 8, 9, 9, 11])
}

test "a text with no word has no keys" { expect keys_of(" & \u{301}") == ("", "", []) }
