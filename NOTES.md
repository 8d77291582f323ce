# Notes

## Open questions
None.

## Rules that must always hold
1. In a Turkish word, a dotted i stays dotted and a dotless i stays dotless, in every case. A word
   that goes by a foreign house spelling isn't Turkish.
2. A listed foreign word never gains a Turkish İ or ı.
3. A protected spelling is never altered.
4. A word that contains a digit is never altered.
5. Only the case of letters changes, and one letter becomes one letter. Nothing else is added, lost
   or moved, except by rule 11 and as "The dot above" says.
6. An offset leads to the same letter in the other text, even when letters change their byte length.
7. The text and the offsets are those of the plain version, wherever in a title a word falls.
8. A listed name whose first word has four or more characters is spared wherever a title has it, also
   after an apostrophe. A shorter one is taken for a suffix there, and rules 2 and 3 leave it out.
   The characters are counted in the title.
9. Typing one of the six apostrophes for another changes nothing in the text but that character.
10. A list affects only the words that it matches. So only codes and protected spellings are left
    unconverted, only listed words are foreign, and house spellings change no other word.
11. However a house spelling was typed, title text gives it the listed capitals, and every i of a
    foreign one comes out as plain i or I in any case. Only a code, a protected spelling or a match
    that wins overrides that.
12. In title text, every letter of an abbreviation is a capital, unless a house spelling matches it.
13. A suffix is treated alike whether its apostrophe follows a word or one of README.md's fourteen
    characters, unless it's in a code.
14. A micro sign never becomes a capital, unless a house spelling lists one.

## Other rules

### Words
- A word is a run of letters and digits of any script. Any Unicode number, such as ² or ½, is a digit.
  A zero-width space or joiner ends a word, as a space does.
- A combining mark or a soft hyphen belongs to the character before it, and its case never changes.
- Even a foreign name gets no capital after a word and an apostrophe, or else "Levi's" would become
  "Levi'S". So title text gives "O'neill", unless "O'Neill" is a house spelling or protected.
- In an abbreviation, any mark or soft hyphen is passed over on a consonant, V and X among them, but
  only decorations are on a numeral's I. No letter is taken apart, so "ŠKD" is one if its Š is S and
  U+030C, and isn't if that's one character.

### Entries
- Entries may overlap, and each one counts. Codes and protected spellings go by what was typed, and
  override a house spelling word by word, so the other words of its match are still restored.
- A foreign entry counts with i for all its İ's or for none, so "HİLFİGER" doesn't match "HİLFIGER".
- SS doesn't match ß, so "Weiß" doesn't spare "WEISS".
- An entry with no word in it, such as a blank line, is ignored.

### Letters
- ß stays as it is in uppercase. A house spelling's ẞ makes a capital of it, in title text only.
- A Greek Σ that ends a word of several letters becomes ς.
- A micro sign is still its word's first letter, so title text gives "µg" and not "µG". The letter
  after a Greek μ is judged without its marks, so a decomposed é or İ counts as ASCII there.
- An i or I with an accent that makes another letter of it changes as î and Î do. Apart from the dot
  above, no other mark affects its dot.

### The dot above
A combining dot above (U+0307) belongs to an i or I before it, if at most decorations part them. After
İ or ı it's one more mark, so "adı\u{307}das" doesn't match the house spelling "adidas". In a foreign
entry, only a capital I with that dot is a decomposed İ. Outside codes and protected spellings:
- Straight after its letter, it makes one dotted i with it, which changes as İ does.
- After decorations, it's lost if the letter comes out small or is in a foreign house spelling, and
  its offset then leads to the mark before it. Any other capital comes out as I, its decorations and
  the dot.
