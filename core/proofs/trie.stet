// Why a phrase that's been added to a trie is found, and no other is.

part of trie

spec fn Trie.child(self, node: Size, word: [u8]) -> Size? {
  @children.get((node, try @words.get(word)))
}

// The node that the phrase's words from `from` to `until` lead to.
spec fn Trie.walk(self, phrase: [u8], from: Int, node: Size, until: Int) -> Size? {
  decreases until - from

  if from == until { return node }
  if not (0 <= from < until) or from > phrase.size { return none }
  to = word_end(phrase, from)
  @walk(phrase, to + 1, try @child(node, phrase[from..to]), until)
}

spec fn Trie.leads_to_an_end(self, phrase: [u8], from: Int, node: Size) -> Bool {
  @walk(phrase, from, node, phrase.size + 1) is some(last) and @phrase_ends.has(last)
}

spec fn Trie.extends(self, was: Trie) -> Bool {
  (every word, number in was.words { @words.get(word) == number })
    and (every step, node in was.children { @children.get(step) == node })
    and (every node in was.phrase_ends { @phrase_ends.has(node) })
}

proof fn walk_survives(trie: Trie, was: Trie, phrase: [u8], from: Int, node: Size, until: Int) {
  require trie.extends(was)
  decreases until - from
  claim if was.walk(phrase, from, node, until) is some(last) {
    trie.walk(phrase, from, node, until) == last
  }

  if 0 <= from < until and from <= phrase.size {
    to = word_end(phrase, from)
    if was.child(node, phrase[from..to]) is some(next) {
      walk_survives(trie, was, phrase, to + 1, next, until)
    }
  }
}

proof fn walk_further(trie: Trie, phrase: [u8], from: Int, node: Size, until: Int) {
  require 0 <= from <= until <= phrase.size
  decreases until - from

  spec end = word_end(phrase, until)

  claim if trie.walk(phrase, from, node, until) is some(last) {
    trie.walk(phrase, from, node, end + 1) == trie.child(last, phrase[until..end])
  }

  to = word_end(phrase, from)
  if to < until and trie.child(node, phrase[from..to]) is some(next) {
    walk_further(trie, phrase, to + 1, next, until)
  }
}

// The rest of the phrase leads on from `node`, and matches the words from `at` to `end`.
spec fn Trie.is_ahead(
  self,
  phrase: [u8],
  from: Int,
  node: Size,
  words: [u8],
  at: Int,
  end: Int,
) -> Bool {
  0 <= from <= phrase.size
    and @leads_to_an_end(phrase, from, node)
    and 0 <= end == phrase_end(phrase, from, words, at)
}

// The word at `at` leads to a node, where the phrase ends or has more ahead.
spec fn Trie.ends_or_goes_on(
  self,
  phrase: [u8],
  from: Int,
  node: Size,
  words: [u8],
  at: Int,
  end: Int,
) -> Bool {
  to = word_end(words, at)
  next_at = spaced.gap_end(words, to)
  if not (0 <= at <= to <= words.size) { return false }
  next = @child(node, words[at..to]) else return false
  if end == to { return @phrase_ends.has(next) }
  end > to
    and next_at < words.size
    and @is_ahead(phrase, from + to - at + 1, next, words, next_at, end)
}

proof fn step_toward(
  trie: Trie,
  phrase: [u8],
  from: Int,
  node: Size,
  words: [u8],
  at: Int,
  end: Int,
) {
  require is_phrase(phrase), trie.is_ahead(phrase, from, node, words, at, end)
  claim trie.ends_or_goes_on(phrase, from, node, words, at, end)

  spaced.matches_by_words(phrase, from, words, at)
}

// Where the phrase ends, if the trie has it and it matches at `start`, and otherwise -1.
spec fn Trie.end_of(self, phrase: Phrase, words: [u8], start: Int) -> Int {
  if @holds(phrase.bytes) and is_phrase(phrase.bytes) {
    phrase_end(phrase.bytes, 0, words, start)
  } else {
    -1
  }
}

// Each phrase that would be a longer match has `passed` bytes behind it, and goes on from `node`.
spec fn Trie.is_on_the_way(
  self,
  words: [u8],
  start: Int,
  longest: Int,
  passed: Int,
  node: Size,
  at: Int,
) -> Bool {
  every phrase: Phrase {
    end = @end_of(phrase, words, start)
    if end > longest { @is_ahead(phrase.bytes, passed, node, words, at, end) }
  }
}

proof fn takes_a_step(
  trie: Trie,
  words: [u8],
  start: Int,
  longest: Int,
  passed: Int,
  node: Size,
  at: Int,
) {
  require longest >= 0, trie.is_on_the_way(words, start, longest, passed, node, at)
  claim every phrase: Phrase {
    end = trie.end_of(phrase, words, start)
    if end > longest {
      trie.ends_or_goes_on(phrase.bytes, passed, node, words, at, end)
    }
  } by {
    step_toward(trie, phrase.bytes, passed, node, words, at, trie.end_of(phrase, words, start))
  }
}

// A node's path is its parent's, and the word that leads from there.
spec fn Trie.is_numbered(self) -> Bool {
  @spellings.size == @words.size
    and @paths.size == @children.size + 1
    and @paths[0].size == 0
    and (every word, number in @words { number < @spellings.size and @spellings[number] == word })
    and every step, node in @children {
      step.0 < @paths.size
        and step.1 < @spellings.size
        and node < @paths.size
        and @paths[node] == @paths[step.0] + @spellings[step.1] + [0]
    }
}

spec fn Trie.ends_only_phrases(self) -> Bool {
  every node in @phrase_ends {
    node < @paths.size and any phrase in @added { @paths[node] == phrase + [0] }
  }
}

// The word at `at` leads from `parent` to `node`, so that node's path is the title's so far.
proof fn follows_a_path(
  trie: Trie,
  words: [u8],
  start: Int,
  at: Int,
  parent: Size,
  number: Size,
  node: Size,
) {
  spec to = word_end(words, at)

  require 0 <= at <= to < words.size, parent < trie.paths.size
  require spaced.leads_to(trie.paths[parent], words, start, at)
  require trie.words.get(words[at..to]) == number, trie.children.get((parent, number)) == node

  claim node < trie.paths.size,
    spaced.leads_to(trie.paths[node], words, start, spaced.gap_end(words, to))
  claim if trie.phrase_ends.has(node) { trie.has_match(words, start, to) }

  spaced.leads_past_a_word(trie.paths[parent], words, start, at)
}
