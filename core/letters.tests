import /tests/support/characters { all_characters }

test kind {
  'ş'       => :letter
  '語'      => :letter
  '7'       => :digit
  '²'       => :digit
  '\u{302}' => :mark
  '\u{ad}'  => :mark
  '/'       => :joiner
  '’'       => :apostrophe
  '&'       => :other
  'Ⓐ'       => :other
}

test "a character's kind follows the first letter of its Unicode category" {
  set_time_limit(120s)
  var exceptions = ""
  for char in all_characters() {
    usual: Kind = match unicode.category(char).label[0] {
      'L' => :letter
      'N' => :digit
      'M' => :mark
      else => :other
    }

    if kind(char) != usual { exceptions.push_char(char) }
  }

  expect exceptions == "'-./_`\u{ad}´\u{2bc}\u{2010}\u{2011}‘’"
}

test change_case {
  'i', :upper, :turkish => 'İ'
  'I', :lower, :turkish => 'ı'
  'i', :upper, :foreign => 'I'
  'I', :lower, :foreign => 'i'
  'İ', :lower, :foreign => 'i'
  'İ', :upper, :plain_i => 'I'
  'ı', :lower, :plain_i => 'i'
  'ğ', :title, :turkish => 'Ğ'
  'ǆ', :title, :turkish => 'ǅ'
  'ß', :upper, :foreign => 'ß'
}

// Takes the whole text for one word.
fn changed_in_word(word: Str, at: Size, wanted: Wanted, convention: Convention) -> (Char, Size) {
  change_case_at(word, at, wanted, convention, other => other < word.size)
}

test changed_in_word {
  "mi", 1, :upper, :turkish               => ('İ', 1)
  "I\u{307}", 0, :lower, :turkish         => ('i', 3)
  "i\u{307}", 0, :upper, :turkish         => ('İ', 3)
  "I\u{302}", 0, :lower, :turkish         => ('i', 1)
  "i\u{ad}", 0, :upper, :turkish          => ('İ', 1)
  "i\u{332}", 0, :upper, :turkish         => ('İ', 1)
  "i\u{332}\u{302}", 0, :upper, :turkish  => ('I', 1)
  "i\u{332}e\u{302}", 0, :upper, :turkish => ('İ', 1)
  "ß", 0, :upper, :turkish                => ('ß', 2)
  "ß", 0, :listed_upper, :turkish         => ('ẞ', 2)
  "\u{b5}g", 0, :title, :turkish          => ('\u{b5}', 2)
  "\u{b5}g", 0, :listed_upper, :turkish   => ('\u{39c}', 2)
  "ΟΣ\u{332}", 2, :lower, :turkish        => ('ς', 2)
  "ΟΣΟ", 2, :lower, :turkish              => ('σ', 2)
  "Σ", 0, :lower, :turkish                => ('σ', 2)
}

test is_dotted {
  "i\u{332}", 0        => true
  "I\u{332}", 0        => false
  "I\u{302}", 0        => true
  "I\u{332}\u{307}", 0 => true
}

test is_ignored {
  "I\u{302}", 1        => false
  "I\u{332}\u{307}", 1 => true
  "I\u{332}\u{307}", 3 => true
  "z\u{307}", 1        => false
}

test "the common letters fold as Unicode has them, and no other byte changes" {
  common = "ÀÁÂÃÄÅÆÇÈÉÊËÌÍÎÏÐÑÒÓÔÕÖØÙÚÛÜÝĞİŞ".char_list()
  for code in 0..0x800 {
    char = Char.of(u32(code)) else continue
    var bytes = copy "\u{0}{char}".bytes
    bytes[bytes.size - 1] = folded_byte(bytes[bytes.size - 2], bytes[bytes.size - 1])
    wanted = if code < 0x80 or common.has(char) { unicode.fold_char(char) } else { char }
    expect bytes[1..] == "{wanted}".bytes
  }
}
