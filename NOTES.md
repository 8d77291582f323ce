# Notes

## Open questions
None.

## Rules that must always hold
1. In a Turkish word, a dotted i stays dotted and a dotless i stays dotless, in every case. A word
   that goes by a foreign house spelling isn't Turkish.
2. A listed foreign word never gains a Turkish İ or ı.
3. A protected spelling is never altered.
4. A word that contains a digit is never altered.
5. Only the case of letters changes. Nothing else is added, lost or moved, except that every i of a
   foreign house spelling comes out as plain i or I, and a small i loses a dot above that only
   decorations part from it.
6. An offset leads to the same letter in the other text, even when letters change their byte length.
7. The text and the offsets are those of the plain version, wherever in a title a word falls.
8. A listed name whose first word has four or more characters is spared wherever a title has it, also
   after an apostrophe. A shorter one is taken for a suffix there, and rules 2 and 3 leave it out.
   The characters are counted in the title.
9. Typing one of the six apostrophes for another changes nothing in the text but that character.
10. Only codes and listed spellings are kept, and only listed words are foreign.
11. However a house spelling was typed, title text gives it the listed capitals, and a foreign one
    has no İ or ı in any case. Only a code, a protected spelling or a match that wins overrides that.
12. A word that no house spelling matches comes out exactly as it would without those lists.
13. In title text, every letter of an abbreviation is a capital, unless a house spelling matches it.
    The rule for abbreviations changes no other word, and nothing in uppercase or lowercase.
14. A suffix is treated alike whether its apostrophe follows a word or one of README.md's fourteen
    characters, unless it's in a code.
15. A micro sign never becomes a capital, unless a house spelling lists one.

## Other rules
- A protected spelling matches only in its listed case, since the brand "Mavi" is also the word
  "mavi" (blue). List a name as foreign too, to spare the i in its other spellings.
- A digit keeps all that's joined to it by `-`, `_`, `/`, `.` and apostrophes. So all of
  "tsh-2041-blk" is kept, and so are "siyah/38" and "3'lü".
- On the foreign list, an entry with i doesn't match a word with İ or ı, so "NİKE" and "nıke" aren't
  the foreign "Nike". Otherwise listing "kit" would turn the Turkish "kıt" into a foreign word.
- A foreign entry counts with i for all its İ's or for none, so "HİLFİGER" doesn't match "HİLFIGER".
  A decomposed İ is a capital I and a dot above, with at most decorations between them.
- A foreign word or a house spelling doesn't match without its accents, or with SS for ß, so "Céline"
  and "Weiß" don't spare "CELINE" and "WEISS". Ignoring accents would confuse Turkish words.
- Title text adds no capital after a word and an apostrophe, or else "Levi's" would become "Levi'S".
  So it gives "O'neill", unless "O'Neill" is a house spelling or protected.
- A word is a run of letters and digits of any script. Any Unicode number, such as ² or ½, is a digit.
- A zero-width space or joiner ends a word, as a space does.
- A combining mark or a soft hyphen belongs to the character before it, and never changes.
- A *decoration* is a mark that's invisible, such as a soft hyphen or U+FE0F, or that underlines,
  overlines, strikes out or encloses a letter. Entries match whatever decorations either side has.
- One letter becomes one letter, so ß and ligatures such as ﬁ stay as they are in uppercase.
- An i or I with a combining dot above is one dotted i, which comes out as i or İ. With an
  accent that makes another letter of it, it changes as î and Î do. No other mark affects its dot.
- A micro sign is still its word's first letter, so title text gives "µg" and not "µG". The letter
  after a Greek μ is judged without its marks, so a decomposed é or İ counts as ASCII there.
- A Greek Σ that ends a word of several letters becomes ς.
- In an abbreviation, any mark is passed over on a consonant, and so on a numeral's V or X. No letter
  is taken apart, so "ŠKD" is one if its Š is S and U+030C, and isn't if that's one character.
- A suffix is no abbreviation however long it is, so "L'XXXL" gives "L'xxxl".
- Title text capitalizes every word, including "ve" and "ile", unless it's a house spelling.
- An entry matches in its composed and its decomposed form (NFC and NFD), as well as the listed one.
- An entry with no word in it, such as a blank line, is ignored.
- Entries may overlap, and each one counts. A word that's both protected and foreign is protected.
- Codes and protected spellings come before house spellings, word by word, and go by what was typed.
  The other words of the match are still restored.
- A word of a Turkish house spelling keeps its convention, so it's foreign if the foreign list has it.
- A dot above still belongs to its i or I if only decorations part them, as in an underlined İ that's
  decomposed. A small i loses that dot, and so does any i of a foreign house spelling, unless the
  word is kept. The dot's offset then leads to the mark before it. Any other capital comes out as I,
  its decorations and the dot.
- A house spelling's ẞ makes a capital of a typed ß, in title text only.
- A combining dot above is part of an i or I only. After İ or ı it's one more mark, so
  "adı\u{307}das" doesn't match the house spelling "adidas".
