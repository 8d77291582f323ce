# turkishcase
This package changes Turkish product titles to uppercase, lowercase or title text. It spares brand names, sizes and stock codes, and it can tell you where each letter went.

Turkish has two i's. The capital of the dotted i is İ, and the capital of the dotless ı is I. Ordinary case conversion pairs i with I, so it misspells "KIŞLIK" as "kişlik" and "ipek" as "IPEK". Turkish rules alone don't do either, since a seller's titles are full of foreign names, and they turn "nike" into "NİKE". So this package decides word by word, with the help of lists that you give it.

## Using it
Add it to a program with `stet add PATH/TO/THIS/FOLDER shop/turkishcase`. This program turns a seller's title into title text, and then finds one of its words again.

    import shop/turkishcase { Lexicon }

    fn main() {
      names = Lexicon.new(
        foreign: ["slim fit"],
        protected: ["OEKO-TEX"],
        foreign_house: ["LC Waikiki"],
        turkish_house: ["ve"],
      )

      title = "LC WAİKİKİ SLIM FIT KIŞLIK GÖMLEK VE KEMER OEKO-TEX 2xL"
      cased = turkishcase.convert(title, :title, names)
      Console.print(cased.text)

      // GÖMLEK starts at byte 31. It moves, since İ and ı take two bytes where i and I take one.
      start = cased.to_output(31) else panic("it's in the title")
      Console.print("{start}: {cased.text[start..]}")
    }

Save it as src/main.stet, and `stet run src/main.stet` prints:

    LC Waikiki Slim Fit Kışlık Gömlek ve Kemer OEKO-TEX 2xL
    30: Gömlek ve Kemer OEKO-TEX 2xL

| Call | What it does |
|-|-|
| `Lexicon.new(foreign, protected, foreign_house, turkish_house)` | Prepares four lists of `Str`, such as a file's `lines()`. Any may be left out. Build it once. |
| `convert(title, case, names)` | Returns a `Cased`. `case` is `:upper`, `:lower` or `:title`. |
| `cased.text` | Holds the converted title. |
| `cased.to_output(offset)` | Maps a byte offset in the title to one in `text`, in constant time. |
| `cased.to_source(offset)` | Maps one back, by a binary search. |
| `converter.convert(title, case, names, edit cased)` | Does the same as `convert`, but reuses the memory of a `Converter.new()` and a `Cased.new()`. |

An offset inside a letter leads to that letter's start. One text's end leads to the other's, and an offset outside the text gives none.

### Which list to use
A *house spelling* is the way that your shop writes a word, however a seller typed it.

| List | Use it for | It matches | For example |
|-|-|-|-|
| `foreign` | A foreign word that needs only the usual capitals, or that's like a Turkish word | In any case. Its İ may be i, but its i isn't İ or ı | "slim fit", "kit" |
| `protected` | A spelling that mustn't change even in uppercase or lowercase | Only as it's listed | "XL" |
| `foreign_house` | A foreign name or unit that should be mended however it was typed | In any case, and with any i | "LC Waikiki", "iPhone", "ml" |
| `turkish_house` | A Turkish word with capitals of its own in title text, or none | In any case, if the dots agree | "ve", "ile", "İGS" |

So protecting the brand "Mavi" leaves the word "mavi" (blue) free to change. List a protected name as foreign too, if the i in its other spellings should be spared.

## The rules
The everyday rules come first, and NOTES.md has the finer points.

### Each word
The first row that fits applies.

| The word | What happens | In uppercase |
|-|-|-|
| Is in a *code*: it contains a digit, or is joined to one by `-`, `_`, `/`, `.` or an apostrophe | It stays as typed | 2xL, tsh-41-Blk, 3'lü |
| Is a protected spelling, in exactly the listed case | It stays as typed | iPhone |
| Goes by a foreign house spelling | Every i, I, İ and ı becomes i or I | ADIDAS, from ADİDAS |
| Is a foreign word, in any case | i pairs with I | NIKE |
| Is anything else | i pairs with İ, and ı with I | İÇLİK, KIŞLIK |

Title text gives each word a capital at its start and small letters after it, even "ve" and "ile". Suffixes, house spellings and abbreviations are the exceptions.

### How an entry matches
An entry matches whole words. It may be a phrase, such as "Tommy Hilfiger", "H&M" or "Levi's", and then the spaces and punctuation between its words don't matter. It matches as it's listed, and with its accented letters all whole (NFC) or all *decomposed* into a letter and a combining mark (NFD).

A foreign entry with İ, whole or decomposed, also counts as that entry with i for every İ. So "TOMMY HİLFİGER", as a Turkish keyboard types it, spares "TOMMY HILFIGER".

### Suffixes
A word is a *suffix* if it follows an apostrophe that comes straight after a word, or after one of these fourteen characters. Combining marks are passed over, and what stands before the character doesn't matter.

    . ! + % ° ® ™ © ₺ $ € £ ) ”

A suffix is Turkish unless it's part of a listed phrase, and title text doesn't capitalize it unless a house spelling does: NIKE'İN, Nike'in, Koton A.Ş.'nin, Nike®'ın. An entry may begin there only if its first word has four or more characters in the title, not counting marks. So "Hermès" is spared in "Terre d'Hermès", and the protected size "S" doesn't take the end of "LEVI'S".

There are six apostrophes: ', ’, the backtick (U+0060), ´ (U+00B4), ‘ (U+2018) and ʼ (U+02BC). Every rule treats them alike, in titles and in entries, and each stays as it was typed.

### House spellings
In title text, each letter of a house spelling takes the case that it has in the entry. So with the table's examples listed, "İPHONE'UN KILIFI İLE LC-WAİKİKİ" gives "iPhone'un Kılıfı ile LC-Waikiki". Nothing but case is taken from the entry. A word that's in a code or protected still stays as typed, and a word of a Turkish house spelling is still foreign if the foreign list has it.

House spellings may overlap. A word then goes by the match that starts first, then the one with most words, then a Turkish one, then the first listed.

### Abbreviations and Roman numerals
In title text, an *abbreviation* keeps all its capitals, with nothing listed: "LCD TV ASKI" gives "LCD TV Askı", and "TSH-MOR" gives "TSH-Mor". It's a word of two or more letters that are all consonants, and all typed as capitals. The consonants are B, C, Ç, D, F, G, Ğ, H, J, K, L, M, N, P, Q, R, S, Ş, T, V, W, X and Z, but not Y.

A Roman numeral is an abbreviation too: "CANON MARK II" gives "Canon Mark II". It's a word of two or more letters that are all I, V or X, typed as capitals.

A suffix is never an abbreviation, however long it is, and a house spelling comes before one. Uppercase and lowercase treat an abbreviation like any other word.

### Unusual letters and marks
The micro sign µ (U+00B5) stays as it was typed, since its capital looks like M: "1000 µg" gives "1000 µG" in uppercase. So does the Greek μ (U+03BC), if the next letter of its word is an ASCII one, past any marks. Only a house spelling that lists a capital there gives it one, in title text.

A *decoration* is a mark that's invisible, such as a soft hyphen or a variation selector, or that underlines, overlines, strikes out or encloses a letter. An entry matches whatever decorations it or the title has.

A small i has only one dot. So an underlined İ that's decomposed, as I, U+0332 and U+0307, lowers to i and the underline, as the whole İ does.

## Limits that a seller will meet
**Decode markup first.** HTML entities and web addresses are cased as words. `H&amp;M ipek&nbsp;şal` becomes `H&AMP;M İPEK&NBSP;ŞAL` even with "H&M" protected, and "www.site.com" becomes "WWW.SİTE.COM".

An entry can match too much:
- A phrase matches across a comma or a line's end. Protecting "H&M" also protects "H, M", and "mavi jeans" matches where one line ends with "MAVİ" and the next begins with "JEANS". So convert each title by itself.
- An entry's symbols don't count. With "C++" protected, "VİTAMİN C" lowers to "vitamin C".
- A house spelling can take a suffix of four letters or more, a size, or part of a stock code that has no digit. In title text, "Lara" gives "Samsung'Lara", "m" gives "m Beden", and "ml" gives "TSH-ml-BLK". A size or such a code is safe if you protect it.
- A foreign entry takes a Turkish word that's like it. With "kit" foreign, "KIT KANAAT" lowers to "kit kanaat", and the foreign house spelling "Kit" takes even "kıt". To save that word from the house spelling, list "Kıt" as a Turkish one too. "KIT" is then taken for it as well.

An entry can be missed:
- A name is missed if it has lost its accents, or is partly decomposed. With "Céline" foreign, "CELINE" lowers to "celıne", and "Éléa" doesn't match if only its É is decomposed. List those spellings too.
- A foreign entry's ı matches only ı. So list "Nike" alone, and not "Nike Kadın", which misses "NIKE KADIN".
- A name of under four characters is taken for a suffix after an apostrophe. With "Eau" protected, title text gives "L'eau". List it with the word before it.

A code can take in too much, or too little:
- A digit holds all that's joined to it, so "KIRMIZI/SİYAH/38" is never lowered.
- A house spelling does nothing in a code. "PS5" doesn't mend "ps5", and "adidas" mends "ADİDAS 42" but not "ADİDAS-42".
- An en dash (U+2013) or a # doesn't join a code, so uppercase gives "TSH–2041–BLK" and "AB#123". The hyphens U+2010 and U+2011 do join one.

Capitals can be guessed wrongly:
- An abbreviation with a vowel, such as "LED", is missed, and the "DR" of "DR. OETKER" is taken for one. The house spellings "LED" and "Dr. Oetker" mend both.
- The numerals "XLII" and "ii" are missed, and "II" lowers to "ıı" unless it's listed.
- A quote that opens straight after one of the fourteen characters is misread, so "şal.'yeni'" gives "Şal.'yeni'". A suffix after a doubled apostrophe, or none, gets a capital: "Nike''In", "“Bahar”In".
- A ligature, as pasted from a PDF, is never a capital. "ﬁyonklu etek" gives "ﬁYONKLU ETEK" and "ﬁyonklu Etek".

## What's proved and what's only tested
The compiler checks a proof for every possible title, while a test tries only some. The proofs have two limits:
- **Letters.** Which letter comes out is proved for the *common* letters. Those are the English and Turkish alphabets, and the Western European letters from À to Ý with their small forms. Apart from the rule for µ, it's only tested for the others, such as ß and the Greek μ, and for an i or I that's followed by a combining mark or a soft hyphen.
- **Suffixes.** An entry of any list can begin at a suffix only if its first word has four or more characters. A shorter one isn't spared or restored there.

**Within those limits, these are proved** for titles of any length, in all three cases:
- Converting a title and mapping an offset never crash and always end, as long as there's memory. The output is valid UTF-8.
- Only letters change, and each becomes one character. An i or I with a combining dot above counts as one letter. Nothing is added, lost or moved, except such a dot.
- A code is never altered. Nor is a protected spelling, wherever a title has its words exactly as they were listed.
- Nothing else is left unconverted. Every other common letter gets the case that's asked for, and only listed words are taken for foreign.
- A dotted i stays dotted and a dotless i stays dotless, unless its word is a listed foreign one or goes by a foreign house spelling.
- An i or I in a listed foreign word or phrase comes out as i or I, if all the title's words have only common letters and the digits 0 to 9.
- A house spelling matches wherever a title has its words, and nowhere else. Where matches overlap, a word goes by the one that starts first, then the longest, then a Turkish one.
- A word that no house spelling matches takes no capital, small letter or kind of i from those lists.
- A micro sign (U+00B5) is never altered, except in title text where a house spelling has a capital for it.
- An offset at a letter's start leads to what that letter became, and back again. The two texts' ends lead to each other. Both directions stay inside the other text and keep their order.

These are proved too, of every word that isn't in a code or a protected spelling:
- In title text, a word that goes by a house spelling gets the listed capitals.
- In a word that goes by a foreign house spelling, each i, I, İ and ı comes out as i or I.
- In title text, where no house spelling matches, an abbreviation or a numeral keeps its capitals, a suffix has none, and any other word has one only at its start.
- If decorations part a dot above from its i or I, the dot is lost just where that letter is to be small or is in a foreign house spelling. Its offset then leads to the mark before it.

**These are only tested:**
- Typing one apostrophe for another changes nothing else.
- A foreign word is found when some word of the title has a letter that isn't common, a digit such as ², or a mark.
- A foreign entry with İ is rightly respelled with i. The proofs hold for that spelling as if it were listed.
- An entry matches in its whole and decomposed forms, and past decorations.
- Of two house spellings with the same words, the first listed wins.
- House spellings don't affect which other words stay as typed or are taken for foreign.
- An offset inside a letter leads to that letter's start, and a Converter gives just what `convert` does.
- `Lexicon.new` returns. Its own indexes and sums are proved safe.

The proofs also take some facts about characters from the code itself, so those are only tested as well:
- Tests of every character concerned check which are letters, digits, apostrophes, marks and decorations, that no more than the fourteen take a suffix, and which common letters are the same when case is ignored.
- Other tests check which dot above belongs to which i, whether the marks on a numeral's I are all decorations, and in a house spelling, which letters are capitals and whether an I with marks is dotted.

The proofs assume what Stet's standard library and its unicode package promise, and that composing or decomposing an entry, or replacing its İ, returns. No rule relies on a check at run time.

The tests are of three kinds. Some are examples, and some try a rule on generated titles. The rest compare the text and every offset with a slow, plain version that shares no code with the package.

## Speed
bench/main.stet converts a made-up nightly feed: five million titles of 30 to 150 bytes, each to all three cases, with 25,000 names listed and some offsets mapped. These times are from one core of a shared virtual Xeon, and vary by a third with its load.

| What | Cost |
|-|-|
| The whole feed | 4 s, or 0.27 µs a call. Without AVX-512, 0.31 µs |
| Its Lexicon | 5 ms to build, and 0.6 MB to keep |
| The feed, if its 25,000 names are house spellings too | 14 s, or 0.9 µs a call. Nine titles in ten then have a name to restore |
| That Lexicon | 13 ms to build, and 5.5 MB to keep |
| A title that's all Cyrillic | About 1 µs |
| Many titles as one text | About 300 MB/s |

For a title of under 192 bytes with only common letters and no marks, `convert` allocates only the text that it returns, so a Converter saves little. A longer text needs five to seven times its size in memory while it's converted, and a Converter keeps that for the next. House spellings add ten times a title's size, which a Converter keeps too. At worst, matching reads the length of the longest entry a few times for each word of the title.

## Which file does what
turkishcase.stet has all that a caller uses. It hands each title to core/stages.stet, which takes it through these files of core/, in order:

1. scan.stet finds the words, the letters and the codes with vector code. It records them in *masks*, which have a bit for each byte.
2. abbreviations.stet marks the abbreviations, for title text only.
3. house.stet marks the house spellings, if any are listed. It compares the copy of the words that keys.stet makes, in which every i is one byte.
4. wrong_case.stet marks the letters that have to change. If there are none, the title is just copied.
5. lexicon.stet marks the foreign words and the protected spellings, among the words that title_words.stet reads.
6. rewrite.stet writes the text, 64 bytes at a time for the common letters and singly for the others. It also fills in the map, which offsets.stet reads.

| Other files | What they hold |
|-|-|
| core/letters.stet | The rules for one character, including the special letters |
| core/masking.stet, bits.stet | The masks, and the operations on them |
| core/lookup.stet | The search that steps 3 and 5 share. filter.stet turns most words away, table.stet matches the rest in the form that spaced.stet reads, and trie.stet takes what the table has no room for |
| rules.stet | The proved rules, in terms from core/model.stet and core/house.stet. Their lemmas are in core/proofs/ |
| turkishcase.tests, tests/ | The tests, in a file for each subject. Their helpers are in tests/support/, and those of one module are beside it in core/ |
| plain.tests | The plain version, which tests/comparisons.tests compares the package with |
| test/large.stet | A script that converts a catalog of nearly 60 MB |
| demo/, bench/ | Another example, which `stet run demo/main.stet` runs, and the benchmark |

After a change, run `stet prove --thorough`, which takes about three minutes the first time, and `stet test --thorough --scripts`.
