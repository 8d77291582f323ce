// Finds the house spellings in a title, and marks how their letters have to come out.
//
// It has a filter and a table of its own, like the Lexicon's. They're given the title's keys, since
// a house spelling's i may have been typed with any number of bytes.

import unicode
import ./bits { block_size }
import ./filter { Filter }
import ./keys { Keys }
import ./letters { Case }
import ./scan { Block, is_scanned }
import ./spaced { hash_at, padding }
import ./table { Table, Words, pair_key }

// A capital of a house spelling, by its offset in the phrase. Its case is `:title` for one like ǅ.
type Capital { offset: Size, case: Case }

// The capitals of the first entry that gave each phrase.
type Capitals = Map<List<u8>, List<Capital>>

pub type House {
  // The Turkish phrases are its protected ones, which it compares with a row of their own.
  phrases: Table,
  filter: Filter,
  foreign: Capitals = Map(),
  turkish: Capitals = Map(),
}

pub fn House.new(foreign: [Str], turkish: [Str]) -> House {
  (foreign_count, foreign_size) = table.estimate(foreign, _ => true)
  (turkish_count, turkish_size) = table.estimate(turkish, _ => true)
  count = foreign_count + turkish_count
  var house = House {
    phrases: Table.new(count, foreign_size + turkish_size),
    filter: Filter.new(count),
  }

  house.add(foreign, is_turkish: false)
  house.add(turkish, is_turkish: true)
  house.phrases.shrink_to_fit()
  house
}

// The working memory for adding entries.
type Scratch { bytes: List<u8> = [], blocks: List<Block> = [], keys: Keys = Keys.new() }

// Adds each entry as it's listed, and also composed and decomposed.
fn House.add(edit self, entries: [Str], is_turkish: Bool) {
  var scratch = Scratch {}
  for entry in entries {
    @add_form(entry, is_turkish, edit scratch)
    if entry.bytes.is_ascii() { continue }
    bare = letters.undecorated(entry)
    for form in [unicode.nfc(bare), unicode.nfd(bare)] {
      if form != entry { @add_form(form, is_turkish, edit scratch) }
    }
  }
}

fn House.add_form(edit self, entry: Str, is_turkish: Bool, edit scratch: Scratch) {
  scan.read_any(entry, edit scratch.bytes, edit scratch.blocks)
  edit keys = scratch.keys
  keys.read(entry, scratch.bytes, scratch.blocks)
  if keys.sources.is_empty() { return }

  row = if is_turkish { keys.turkish[..] } else { keys.foreign[..] }
  phrase = row[..keys.sources.size - 1]
  edit capitals = if is_turkish { @turkish } else { @foreign }
  _ = capitals.get_or_insert_by(phrase, () => capitals_of(entry, keys))

  // Both lists go by the foreign row's hashes, so a title's words are hashed only once.
  first = hash_at(keys.foreign, 0)
  first_end = phrase.find_or_end(0)
  second = if first_end < phrase.size { hash_at(keys.foreign, first_end + 1) } else { none }
  @filter.add(first, second)
  @phrases.add(second.map(hash => pair_key(first, hash)) else first, phrase, is_turkish)
}

fn capitals_of(entry: Str, keys: Keys) -> List<Capital> {
  var capitals = List<Capital>()
  for offset, at in keys.sources {
    if keys.foreign[offset] is 0 | 0x80..=0xbf { continue }
    case = letters.case_of(letters.char_at(entry, at).0)
    if case is not :lower { capitals.push(Capital { offset, case }) }
  }

  capitals
}

// A house spelling that lies from `start` to `end` in a title's keys.
type Match { start: Size, end: Size, is_turkish: Bool }

// Changes the title's masks wherever it has a house spelling. `bytes` is the scan's copy of it.
pub inline fn House.mark(
  self,
  title: Str,
  case: Case,
  bytes: [u8],
  edit scratch: Keys?,
  edit blocks: [Block],
) {
  proved require is_scanned(blocks, title)

  // A caller who lists none doesn't even pay for empty keys.
  if @foreign.is_empty() and @turkish.is_empty() { return }
  if scratch is none { scratch = Keys.new() }
  edit keys = scratch else panic("they were just made")
  keys.read(title, bytes, blocks)
  @mark_matches(title, case, keys, edit blocks)
}

simd fn House.mark_matches(self, title: Str, case: Case, keys: Keys, edit blocks: [Block]) {
  proved require is_scanned(blocks, title)

  // The words before `done` go by a match that starts earlier.
  var at: Size = 0, done: Size = 0
  while at < keys.sources.size {
    next = at + keys.foreign[at..].find_or_end(0) + 1
    found = @longest_match(keys, at, next)
    from = max(done, at)
    if found.end > from and scan.may_begin_name(title, blocks, keys.sources[at]) {
      @restore(title, case, keys, found, from, edit blocks)
      done = found.end
    }

    at = next
  }
}

// Returns the match with most words that begins at `start`, and of two the Turkish one. With none,
// it's empty. `next` is the next word's start.
inline fn House.longest_match(self, keys: Keys, start: Size, next: Size) -> Match {
  words = Words { folded: keys.foreign, spelled: keys.turkish }
  (hash, next_hash) = (hash_at(keys.foreign, start), hash_at(keys.foreign, next))
  var foreign_end = start, turkish_end = start

  // A phrase of one word may begin here, and so may a longer one.
  for (cell_hash, key) in [(hash, hash), (next_hash, pair_key(hash, next_hash))] {
    if @filter.passes(filter.pattern(hash), cell_hash) {
      ends = @phrases.find(key, words, start)
      (foreign_end, turkish_end) =
        (max(foreign_end, ends.foreign), max(turkish_end, ends.protected))
    }
  }

  Match { start, end: max(foreign_end, turkish_end), is_turkish: turkish_end >= foreign_end }
}

// Marks a match's words from `from` on.
fn House.restore(
  self,
  title: Str,
  case: Case,
  keys: Keys,
  found: Match,
  from: Size,
  edit blocks: [Block],
) {
  (start, end) = (keys.sources[from], keys.sources[found.end])
  if not found.is_turkish { scan.mark_plain_i(edit blocks, start, end) }
  if case is not :title { return }

  capitals = if found.is_turkish {
    @turkish.get(keys.turkish[found.start..found.end])
  } else {
    @foreign.get(keys.foreign[found.start..found.end])
  }

  scan.clear_capitals(edit blocks, start, end)
  for capital in capitals else panic("each phrase in the table has its capitals") {
    if found.start + capital.offset < from { continue }
    scan.mark_capital(title, edit blocks, keys.sources[found.start + capital.offset], capital.case)
  }
}
