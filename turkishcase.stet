// Changes the case of Turkish product text, and spares brand names, sizes and stock codes.

pub module

// One title that panicked would stop a whole feed.
must only panic explicitly

part rules, core/proofs/cased

import ./core/house
import ./core/letters
import ./core/lexicon { house_of }
import ./core/masking
import ./core/model { Occurrence }
import ./core/offsets { OffsetMap, place }
import ./core/rewrite
import ./core/spaced
import ./core/stages { Workspace }
import ./core/wrong_case

// This is `:upper`, `:lower` or `:title`.
pub type Case = letters.Case

// The foreign words, protected spellings and house spellings. Build it once, with
// `Lexicon.new(foreign, protected, foreign_house, turkish_house)`.
pub type Lexicon = lexicon.Lexicon

// A converted title, with the map between its byte offsets and those of its source.
pub type Cased { pub readonly text: Text, offsets: OffsetMap, marks: stages.Marks = proof_only([]) }
  claim @offsets.is_valid() and @offsets.output_size() == @text.size

// Returns an empty one, for a Converter to fill.
pub fn Cased.new() -> Cased { Cased { text: "", offsets: OffsetMap.new() } }

// Returns where the letter at `offset` in the source starts in `text`. The source's end leads to
// the end of `text`, and an offset outside the source gives none.
pub fn Cased.to_output(self, offset: Int) -> Int? {
  claim (result is not none) == (0 <= offset <= @offsets.source_size)
  claim if result is some(at) { 0 <= at <= @text.size and @text.is_boundary(at) }
  claim never panics
  claim terminates

  if not (0 <= offset <= @offsets.source_size) { return none }
  @letter_start(@offsets.to_output(offset))
}

// Returns where the letter at `offset` in `text` starts in the source. The end of `text` leads to
// the source's end, and an offset outside `text` gives none.
pub fn Cased.to_source(self, offset: Int) -> Int? {
  claim (result is not none) == (0 <= offset <= @text.size)
  claim if result is some(at) { 0 <= at <= @offsets.source_size }
  claim never panics
  claim terminates

  if not (0 <= offset <= @text.size) { return none }
  @offsets.to_source(@letter_start(offset))
}

fn Cased.letter_start(self, offset: Size) -> Size {
  require offset <= @text.size
  claim result <= offset,
    @text.is_boundary(result),
    every at in result + 1..=offset { not @text.is_boundary(at) }

  @text.first_bytes(offset).size
}

// What both ways of converting guarantee. rules.stet spells out what follows from it.
spec fn is_result(cased: Cased, title: Str, case: Case, names: Lexicon) -> Bool {
  stages.is_conversion(cased.text.bytes, cased.offsets, title, case, names, cased.marks)
}

// Converts one title. To convert many, a Converter is a little faster.
pub fn convert(title: Str, case: Case, names: Lexicon) -> Cased {
  claim is_result(result, title, case, names)
  claim never panics
  claim terminates

  var converter = Converter.new(), cased = Cased.new()
  converter.convert(title, case, names, edit cased)
  cased
}

// Keeps its working memory from one title to the next.
pub type Converter { workspace: Workspace }

pub fn Converter.new() -> Converter { Converter { workspace: Workspace {} } }

// Replaces `cased` with what `convert` would return, and reuses its memory.
pub fn Converter.convert(edit self, title: Str, case: Case, names: Lexicon, edit cased: Cased) {
  claim is_result(cased, title, case, names)
  claim never panics
  claim terminates

  cased.marks = stages.run(title, case, names, edit @workspace, edit cased.text, edit cased.offsets)
}
