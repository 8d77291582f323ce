// Draws one of a title's masks, with a ^ for each byte whose bit is set. The title is moved along
// by every distance up to a block, so that each of its bytes falls on a block's edge.
fn drawn(title: Str, mask: fn(Block) -> u64) -> Text {
  margin = each(0..=block_size)
  var bytes = List<u8>(), blocks = List<Block>(), drawing = ""
  read_any(" ".repeat(margin) + title, edit bytes, edit blocks)
  for at in margin..margin + title.size {
    drawing.push(if has(mask(blocks[block_of(at)]), lane_of(at)) { '^' } else { '.' })
  }

  drawing
}

test "words are made of letters, digits and their marks" {
  expect drawn("aş 4×é 語e\u{301} \u{301}b", block => block.word) == "^^^.^..^^.^^^^^^...^"
}

test "a suffix has no initial, and a quoted word has one" {
  expect drawn("a'b ç’d 'e-f", block => block.initial) == "^...^.......^.^"
}

test "an apostrophe begins a suffix after a closer or a rare letter, and after no other symbol" {
  expect drawn("a®'b ß'c d’'e a×'b", block => block.initial) == "^.....^....^....^.^...^"
}

test "a digit keeps its whole compound" {
  expect drawn("a-1/b c-d m² x", block => block.kept) == "^^^^^.....^^^.."
}

test "a mark is in a compound only if the character before it is" {
  expect drawn("1 \u{301}a 1-\u{301}a", block => block.kept) == "^.....^^^^^"
}

test "a digit keeps a compound that's longer than a block" {
  code = "x".repeat(70) + "1" + "x".repeat(70)
  expect drawn("a {code} a", block => block.kept) == ".." + "^".repeat(141) + ".."
}

test "each i is marked at its last byte" {
  expect drawn("iIıİjğ", block => block.any_i) == "^^.^.^..."
}

test "an uncommon letter and an i with a mark are rare" {
  expect drawn("şßi\u{307}i’", block => block.rare) == "..^.^......"
}
