# Notes

## Open questions
- **Where are a first word's four characters counted, if the entry and the title differ?** In the
  title. The counts differ only where a letter decomposes into several, as a Hangul syllable does,
  and for the Greek mark U+0345, which matches the letter ι in a foreign word.

## Rules that must always hold
1. In a Turkish word, a dotted i stays dotted and a dotless i stays dotless, in every case.
2. A listed foreign word never gains a Turkish İ or ı.
3. A protected spelling is never altered.
4. A word that contains a digit is never altered.
5. Only the case of letters changes. Nothing else is added, lost or moved.
6. An offset leads to the same letter in the other text, even when letters change their byte length.
7. The text and the offsets are those of the plain version, wherever in a title a word falls.
8. A listed name whose first word has four or more characters is spared wherever a title has it, also
   after an apostrophe. A shorter one is taken for a suffix there, and rules 2 and 3 leave it out.
9. Typing one of the six apostrophes for another changes nothing in the text but that character.
10. Only codes and listed spellings are kept, and only listed words are foreign.

## Other rules
- A protected spelling matches only in its listed case, since the brand "Mavi" is also the word
  "mavi" (blue). List a name as foreign too, to spare the i in its other spellings.
- A digit keeps all that's joined to it by `-`, `_`, `/`, `.` and apostrophes. So all of
  "tsh-2041-blk" is kept, and so are "siyah/38" and "3'lü".
- A word with İ or ı isn't matched by an entry with i, so "NİKE" and "nıke" aren't the foreign
  "Nike". Otherwise listing "kit" would turn the Turkish "kıt" into a foreign word.
- A foreign word doesn't match without its accents, or with SS for ß, so "Céline" and "Weiß" don't
  spare "CELINE" and "WEISS". Ignoring accents would confuse Turkish words.
- Title text adds no capital after a word and an apostrophe, or else "Levi's" would become "Levi'S".
  So it gives "O'neill", unless "O'Neill" is protected.
- A word is a run of letters and digits of any script. Any Unicode number, such as ² or ½, is a digit.
- A zero-width space or joiner ends a word, as a space does.
- A combining mark or a soft hyphen belongs to the character before it, and never changes.
- A *decoration* is a mark that's invisible, such as a soft hyphen or U+FE0F, or that underlines,
  overlines, strikes out or encloses a letter. Entries match whatever decorations either side has.
- One letter becomes one letter, so ß and ligatures such as ﬁ stay as they are in uppercase.
- An i or I with a combining dot above is one dotted i, which comes out as i or İ. With an
  accent that makes another letter of it, it changes as î and Î do. No other mark affects its dot.
- A Greek Σ that ends a word of several letters becomes ς.
- Title text capitalizes every word, including "ve" and "ile".
- An entry matches in its composed and its decomposed form (NFC and NFD), as well as the listed one.
- An entry with no word in it, such as a blank line, is ignored.
- Entries may overlap, and each one counts. A word that's both protected and foreign is protected.
