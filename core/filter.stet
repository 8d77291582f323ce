// A Bloom filter that says where in a title a phrase may begin, from the hashes of its words.
//
// A word's hash chooses a cell and a pattern of bits. A phrase of one word sets that pattern in
// that cell. A longer one sets its first word's pattern in its second word's cell, so an everyday
// word that begins some phrase doesn't pass by itself.

import random

pub type Filter { cells: List<u32> } where cells.size > 0

// Each has three bits.
const patterns: List<u32> = {
  var rng = random.new(1)
  List.filled_by(1024, _ => u32(rng.sample(List.filled_by(32, lane => u32(1) << lane), 3).sum()))
}

// With two cells for each phrase, about one unlisted word in a thousand passes.
pub fn Filter.new(phrase_count: Size) -> Filter {
  Filter { cells: List.filled(2 * phrase_count + 1, 0) }
}

// Takes the hashes of a phrase's first word and, if it has more, its second.
pub fn Filter.add(edit self, first: u64, second: u64?) {
  // The phrase passes from now on, and so does whatever passed before.
  claim @passes(pattern(first), second else first)
  claim every bits: u32, hash: u64 {
    if (old self).passes(bits, hash) { @passes(bits, hash) }
  }

  @cells[@place(second else first)] |= pattern(first)
}

pub inline fn pattern(hash: u64) -> u32 { patterns[Int((hash >> 32) & 1023)] }

inline fn Filter.place(self, hash: u64) -> Int {
  claim 0 <= result < @cells.size

  Int(hash.mul_high(u64(@cells.size)))
}

// Whether a phrase may begin with the word whose pattern is `first`. `hash` is that of the next
// word, or for a phrase of one word, its own.
pub inline fn Filter.passes(self, first: u32, hash: u64) -> Bool {
  (first & ~@cells[@place(hash)]) == 0
}
