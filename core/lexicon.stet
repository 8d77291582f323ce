// The middle stage: finds the foreign words and protected spellings in a title.
//
// Most words aren't listed, and a filter on their first eight bytes turns them away with no branch.
// The few that pass are looked up in a map, with one more word each time while an entry may match.

import masks
import unicode
import ./bits { block_size }
import ./scan { Scan }

// What's known about a phrase, whose key is its words, case-folded and joined by single spaces.
type Phrase {
  is_foreign: Bool = false,
  protected_spellings: List<List<u8>> = [],  // These are joined in the same way, but not folded.
  begins_entry: Bool = false,
}

type Listing = foreign | protected

pub type Lexicon { phrases: Map<List<u8>, Phrase>, filter: List<u64> }

// Each entry may be a word or a phrase. It matches whole words, whatever separates them. A foreign
// entry matches in any case, and a protected one only as it's spelled.
pub fn Lexicon.new(foreign: [Str] = [], protected: [Str] = []) -> Lexicon {
  // With at least 64 bits for each entry, about one unlisted word in a hundred passes the filter.
  filter_size = 1 << (foreign.size + protected.size + 63).bit_width()
  var lexicon = Lexicon { phrases: Map(), filter: List.filled(filter_size, 0) }, scan = Scan {}
  for entry in foreign { lexicon.add_forms(entry, :foreign, edit scan) }
  for entry in protected { lexicon.add_forms(entry, :protected, edit scan) }
  lexicon
}

fn Lexicon.add_forms(edit self, entry: Str, listing: Listing, edit scan: Scan) {
  @add(entry, listing, edit scan)
  if entry.bytes.is_ascii() { return }
  @add(unicode.nfc(entry), listing, edit scan)
  @add(unicode.nfd(entry), listing, edit scan)
}

fn Lexicon.add(edit self, entry: Str, listing: Listing, edit scan: Scan) {
  scan.read(entry)
  words = scan.words(entry)
  keys = words.map(word => unicode.fold_simple(word))
  key = keys.join(" ")

  // The conventions differ only for i, so a foreign entry without one would change nothing.
  if words.is_empty() or (listing is :foreign and not key.has('i')) { return }

  (index, lane) = filter_place(keys[0].bytes.first_items(8).load_le64_padded(), @filter.size)
  @filter[index] |= bits.bit(lane)
  for space in key.bytes.find_all_bytes(" ") {
    @phrases.get_or_insert(key.bytes[..space], Phrase {}).begins_entry = true
  }

  edit phrase = @phrases.get_or_insert(key.bytes, Phrase {})
  match listing {
    :foreign => phrase.is_foreign = true
    :protected => _ = phrase.protected_spellings.push_unique(words.join(" ").into_bytes())
  }
}

// Returns where the filter has the bit for words that begin with these eight bytes.
inline fn filter_place(prefix: u64, filter_size: Size) -> (Int, masks.Lane64) {
  hash = (prefix *% 0x9e37_79b9_7f4a_7c15) ^ prefix.mul_high(0x9e37_79b9_7f4a_7c15)
  (Int(hash >> 6) & (filter_size - 1), Int(hash & 63))
}

// Adds the listed words of a scanned title to its `foreign` and `kept` masks.
pub simd fn mark(lexicon: Lexicon, title: Str, edit scan: Scan) {
  if lexicon.phrases.is_empty() { return }
  for index in 0..scan.blocks.size {
    bits.each_lane(lexicon.candidates(scan, index), lane => {
      lexicon.mark_from(title, index * block_size + lane, edit scan)
    })
  }
}

// Returns the initials, in one block, of the words that may begin an entry.
inline fn Lexicon.candidates(self, scan: Scan, index: Size) -> u64 {
  block = scan.blocks[index]
  var next_word: u64 = 0, is_folded = block.is_folded()
  if scan.blocks.get(index + 1) is some(next) {
    (next_word, is_folded) = (next.word, is_folded and next.is_folded())
  }

  if not is_folded { return block.initial }

  row = scan.folded[index * block_size..][..block_size + 8]
  var found: u64 = 0
  bits.each_lane(block.initial, lane => {
    ahead = (block.word >> lane) | ((next_word <<% 1) <<% (63 - lane))
    size = (~ahead | 0x100).trailing_zeros()  // The word's size, up to 8.
    prefix = row.load_le64(lane) & (~u64(0) >> (64 - 8 * size))
    (place, place_lane) = filter_place(prefix, @filter.size)
    found |= ((@filter[place] >> place_lane) & 1) <<% lane
  })

  found
}

// Marks every entry that begins with the word at `start`.
inline fn Lexicon.mark_from(self, title: Str, start: Size, edit scan: Scan) {
  var end = scan.word_end(start), key = List<u8>(), spelling = List<u8>()
  scan.push_folded(title, start, end, edit key)
  spelling.extend(title[start..end])
  while @phrases.get(key) is some(phrase) {
    if phrase.is_foreign { scan.mark_foreign(start, end) }
    if phrase.protected_spellings.has(spelling) { scan.mark_kept(start, end) }
    if not phrase.begins_entry { return }

    next = scan.next_word(end) else return
    end = scan.word_end(next)
    key.push(' ')
    scan.push_folded(title, next, end, edit key)
    spelling.push(' ')
    spelling.extend(title[next..end])
  }
}
