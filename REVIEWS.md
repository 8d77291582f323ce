# Reviews

## 2027-01-07, at 980e067

### What was tried
All of it went through a built caller, which isn't committed. Only this machine's processor was used.
- 54,000 generated titles in all three cases, against a separate version in Python. They had all four lists, overlapping and tied entries, decomposed letters, marks, the six apostrophes and letters that change their size. The text and every offset, both ways, agreed each time, and so did a reused Converter.
- Titles such as a seller would type, with suffixes, units, symbols and codes, and README.md's example from a new project.
- A text of 110 MB (up to 4 s), 300,000 entries that begin alike on each list (1 s), and runs of two million marks, spaces or repeated names (under 0.5 s). Nothing panicked.

### Bugs
**1. A suffix gets a capital in title text if its name ends with a full stop or a symbol.** Nothing is listed here.

| Title | Right answer | What it gives |
|-|-|-|
| U.S. Polo Assn.'in gömleği | U.S. Polo Assn.'in Gömleği | U.S. Polo Assn.'İn Gömleği |
| Koton A.Ş.'nin ürünü | Koton A.Ş.'nin Ürünü | Koton A.Ş.'Nin Ürünü |
| Nike®'ın yeni modeli | Nike®'ın Yeni Modeli | Nike®'In Yeni Modeli |
| 100₺'lik hediye çeki | 100₺'lik Hediye Çeki | 100₺'Lik Hediye Çeki |
| 30°'de yıkanır | 30°'de Yıkanır | 30°'De Yıkanır |

These are ordinary Turkish suffixes that were typed correctly. Title text isn't meant to capitalize a suffix, and the owner called the like answer "Nike´In" a fault. Listing "U.S. Polo Assn." or "A.Ş.", as protected or as a house spelling, doesn't help.

Such a suffix can also lose its dot. With "in" on the foreign list, "Calvin Klein®'in" ends with "'IN" in uppercase. It should end with "'İN", as it does without the ®.

README.md's rule speaks only of "a word and an apostrophe", and a test in core/scan.tests expects the capital after ®. But no seller would want these answers.

### For the owner to decide
Each of these follows the rules as they stand, and could hurt a seller.
- **A microgram looks like a milligram.** "B12 1000 µg" gives "B12 1000 ΜG" in uppercase and "B12 1000 Μg" in title text. That's Unicode's capital of µ, a Greek Mu, which reads as M. Protecting "µg" avoids it. Should µ stay as it is, as ß does?
- **A stock code with other punctuation is altered.** "Tsh–2041–Blk", with en dashes, lowers to "tsh–2041–blk", and "ab#123" rises to "AB#123".
- **A phrase matches across a comma or a line's end.** With "H&M" protected, "H, M" isn't lowered. With the house spelling "mavi jeans", a line that ends with "MAVİ" and a next one that begins with "JEANS" both lose their capitals in title text. So many titles converted as one text can differ from the same titles converted singly.
- **An entry's symbols don't count.** Protecting "C++" also keeps the C of "vitamin C" in lowercase.
- **A partly decomposed name isn't matched.** With "Éléa" protected, a title that has its É decomposed and its é whole is converted.
- **A foreign entry takes a Turkish word that's like it.** With "kit" foreign, "KIT KANAAT" lowers to "kit kanaat". The foreign house spelling "Kit" does that even to "kıt kanaat".

Earlier tickets settled these, which can hurt too:
- A digit keeps all that's joined to it, so "KIRMIZI/SİYAH/38" is never lowered, and the house spelling "adidas" doesn't mend "ADİDAS-42".
- A short name after an apostrophe isn't spared, so with "Eau" protected, "L'Eau" gives "L'eau" in title text.
- A name typed without its accents isn't matched, so with "Céline" foreign, "CELINE" lowers to "celıne".

## 2027-01-07, a second review, at 61fc8ab

### What was tried
This looked where the first review didn't, through callers that aren't committed.
- **Other builds.** 20,000 generated titles, with all four lists, gave the same text and offsets with and without AVX-512, in `--dev` and `--min` builds, and as JavaScript and Wasm. An arm64 build compiled, but wasn't run. `stet release --scripts` passes.
- **An outside answer.** With nothing listed, 20,000 titles of Turkish and accented letters, composed and decomposed, agreed with ICU 72's Turkish casing in all three cases, apart from abbreviations and the form that an accent comes out in.
- **Earlier versions.** On generated titles, house spellings changed nothing for a caller who lists none, and the rule for abbreviations changed no other word.
- **Changing one thing.** Listing each entry twice, decomposing the lists, or adding an unrelated word at either end of a title changed no other word. Decomposing a title only differed as NOTES.md says of "ŠKD". Converting an answer again only changed it where a word was both foreign and in a Turkish house spelling.
- **Ways of calling.** A Cased converted into itself, a copied one, a Lexicon as a constant, one shared by threads and by tasks, and extreme offsets all worked.
- **README.md's costs.** The benchmark met its times. Texts of 50 MB took 5.5 to 7.4 times their size in memory, and up to ten more with house spellings. One made only of ɐ, which grows, took 9.5 times.

### Bugs
No new one was found. The first review's bug is still there. It also shows after a closing quote or a doubled apostrophe: title text gives "“Bahar”In" for "“Bahar”ın", and "Nike''In" for "Nike''ın".

### For the owner to decide
Each of these could hurt a seller, and the first review doesn't list it.
- **A foreign entry with İ or ı silently misses its other cases.** With "TOMMY HİLFİGER" listed, as a Turkish keyboard types it, "TOMMY HILFIGER" lowers to "tommy hılfıger". With "Nike Kadın" listed, "Nike Kadın" rises to "NIKE KADIN", which lowers to "nıke kadın". README.md says that an entry matches "in any case", and gives an exception only for an entry's i. But a match would spoil "kadın", so it isn't plain what's right. Listing "Nike" by itself works.
- **A Roman numeral is taken for a Turkish word.** "Canon Mark II" gives "Canon Mark Iı" in title text, "III" gives "Iıı", and "XII" lowers to "xıı", though "XV" stays in title text. Each numeral has to be listed.
- **A unit as a house spelling takes a size, or part of a code.** README.md suggests "ml". With it, "TSH-ML-BLK" gives "TSH-ml-BLK" in title text, which bears on NOTES.md's open question. With "m" and "l", "M BEDEN" gives "m Beden", unless "M" is protected. Likewise "Levi's" turns "Levi S Beden" into "Levi s Beden".
- **A suffix of four letters can be taken for a name.** With the foreign house spellings "Lara" and "Sina", "Samsung'lara" gives "Samsung'Lara" in title text, and "Puma'sına" lowers to "puma'sina". The limit of four was settled before house spellings, which also change a suffix's capitals and its ı.
- **HTML entities and addresses are converted as words.** `H&amp;M` rises to `H&AMP;M` even with "H&M" protected, `&nbsp;` becomes `&NBSP;`, which is no entity, and "www.site.com" becomes "WWW.SİTE.COM". README.md doesn't say that a feed has to be decoded first.
- **A house spelling with a digit in its word does nothing.** With "PS5" and "B12" listed, "ps5" and "b12" stay as typed in every case, since codes come first.
- **A ligature is never a capital.** "ﬁyonklu etek", as it may be pasted from a PDF, gives "ﬁYONKLU ETEK" and "ﬁyonklu Etek".
