// Makes up a marketplace's nightly feed, and its lists of names.

import random { Rng }
import unicode

pub type Feed {
  pub readonly foreign: List<Text>,
  pub readonly protected: List<Text>,
  vocabulary: List<Text>,
  rng: Rng,
}

// `start` and `end` are the offsets of one of its words.
pub data Title { text: Text, start: Int, end: Int }

const everyday = """
  kadın erkek siyah beyaz elbise gömlek pantolon tişört uzun kısa kollu yaka ve çocuk kırmızı mavi
  yeşil lacivert gri çiçekli çizgili kışlık yazlık ince kalın ayakkabı çanta kazak içlik ipek deri
  pamuklu örgü düğmeli ışıltılı şık günlük bisiklet yüksek bel indirimli yeni sezon kapüşonlu
  """
const sizes = "S M L XL 2XL 38 42 36-38 32/34 100ml 3'lü 90x190"
const suffixes = "'in 'ın 'nin 'den 'dan 'li 'e"
const symbols = "® – 👗 🔥 ❤\u{fe0f} café ’"

// It has four times as many foreign names as protected spellings.
pub fn Feed.new(seed: Int, protected_count: Size = 5000, word_count: Size = 4000) -> Feed {
  var rng = random.new(seed)
  var vocabulary: List<Text> = everyday.words().map(word => "{word}")
  while vocabulary.size < word_count {
    vocabulary.push(made_up_word(edit rng, "bcçdfgğhkkllmmnnprrsştvyz", "aaaeeeıiiouüö"))
  }

  foreign = List.filled_by(4 * protected_count, _ => made_up_name(edit rng, vocabulary))
  protected = List.filled_by(protected_count, _ => {
    name = made_up_name(edit rng, vocabulary)
    match rng.below(3) {
      0 => unicode.upper(name)
      1 => "i{name}"
      else => name
    }
  })

  Feed { foreign, protected, vocabulary, rng }
}

fn pick(edit rng: Rng, choices: Str) -> Text { "{rng.choice(choices.words().list()) else ""}" }

fn made_up_word(edit rng: Rng, consonants: Str, vowels: Str) -> Text {
  var word = ""
  for at in rng.below(5) / 4..rng.between(4, 10) {
    letters = if at % 2 == 0 { consonants.char_list() } else { vowels.char_list() }
    word.push_char(letters[rng.below(letters.size)])
  }

  word
}

// The first words of the vocabulary are much the most common.
fn everyday_word(edit rng: Rng, vocabulary: [Text]) -> Text {
  vocabulary[rng.below(1 + rng.below(1 + rng.below(vocabulary.size)))]
}

// A third are phrases, and one in eight of those begins with an everyday word.
fn made_up_name(edit rng: Rng, vocabulary: [Text]) -> Text {
  count = if rng.below(3) == 0 { 2 + rng.below(2) } else { 1 }
  var words = List.filled_by(count, _ => made_up_word(edit rng, "bcdfghklmnprstvwxz", "aeiiouy"))
  if count > 1 and rng.below(8) == 0 { words[0] = everyday_word(edit rng, vocabulary) }
  words.map(word => capitalized(word)).join(" ")
}

fn in_capitals(text: Str) -> Text { unicode.upper(text.replace("i", "İ")) }

fn capitalized(word: Str) -> Text {
  initial = word.first_chars(1)
  unicode.upper(initial) + word[initial.size..]
}

type Style = capitals | small | title

fn Feed.typed_word(edit self, style: Style) -> Text {
  word = everyday_word(edit @rng, @vocabulary)
  match style {
    :capitals => in_capitals(word)
    :small => word
    :title => in_capitals(word.first_chars(1)) + word[word.first_chars(1).size..]
  }
}

// A protected spelling is mostly typed as it's listed, whatever the rest of the title is like.
fn Feed.typed_name(edit self, style: Style) -> Text {
  is_protected = @rng.below(4) == 0
  names = if is_protected { @protected[..] } else { @foreign[..] }
  name = names[@rng.below(names.size)]
  if is_protected and @rng.below(4) > 0 { return name }
  match style {
    :capitals => unicode.upper(name)
    :small => unicode.lower(name)
    :title => name
  }
}

fn Feed.code(edit self) -> Text {
  if @rng.below(2) == 0 { return pick(edit @rng, sizes) }
  "{pick(edit @rng, "TSH elb Pnt AW")}-{@rng.below(100_000)}{pick(edit @rng, "-Blk /XL -siyah A")}"
}

// Returns a title of 30 to 150 bytes.
pub fn Feed.title(edit self) -> Title {
  style = Style.all[@rng.below(3)]
  loop {
    name_count = if @rng.below(10) == 0 { 0 } else { 1 + @rng.below(3) }
    var parts = List.filled_by(name_count, _ => @typed_name(style))
    parts.push(@typed_word(style))
    if @rng.below(10) == 0 {
      suffix = pick(edit @rng, suffixes)
      parts[0].add(if style is :capitals { in_capitals(suffix) } else { suffix })
    }

    if @rng.below(2) == 0 { parts.push(@code()) }
    if @rng.below(10) == 0 { parts.push(pick(edit @rng, symbols)) }
    wanted_size = @rng.between(28, 146)
    while parts.sum(part => part.size + 1) < wanted_size { parts.push(@typed_word(style)) }
    @rng.shuffle(edit parts)
    chosen = @rng.below(parts.size)
    start = parts[..chosen].sum(part => part.size + 1)
    text = parts.join(" ")
    if 30 <= text.size <= 150 {
      return Title { text, start, end: start + parts[chosen].size }
    }
  }
}
