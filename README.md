# turkishcase
Changes the case of Turkish product text. It pairs i with İ and ı with I, spares foreign brand names, sizes and stock codes, restores house spellings, leaves abbreviations their capitals, and returns a map between the two texts' byte offsets.

Add it to a program with `stet add PATH/TO/THIS/FOLDER shop/turkishcase`.

    import shop/turkishcase { Lexicon }

    fn main() {
      names = Lexicon.new(foreign: ["Nike", "slim fit"], protected: ["iPhone", "XL"])
      cased = turkishcase.convert("nike'ın slim fit içliği XL tsh-41-Blk", :upper, names)
      Console.print(cased.text)  // NIKE'IN SLIM FIT İÇLİĞİ XL tsh-41-Blk
      Console.print("{cased.to_output(18) else panic("it's in the title")}")  // 17, where İÇLİĞİ starts
    }

demo/main.stet is a longer example. Build it with `stet build demo/main.stet -o tmp/demo`.

| Call | What it does |
|-|-|
| `Lexicon.new(foreign, protected, foreign_house, turkish_house)` | Prepares four lists of `Str`, such as a file's `lines()`. Any may be left out. Build it once. |
| `convert(title, case, names)` | Returns a `Cased`. `case` is `:upper`, `:lower` or `:title`. |
| `cased.text` | The converted title. |
| `cased.to_output(offset)` | Maps a byte offset in the title to one in `text`, in constant time. |
| `cased.to_source(offset)` | Maps one back, by a binary search. |
| `converter.convert(title, case, names, edit cased)` | The same as `convert`, but it reuses the memory of a `Converter.new()` and a `Cased.new()`. |

An offset inside a letter leads to that letter's start. One text's end leads to the other's, and an offset outside the text gives none.

## Which list to use
| List | Use it for | It matches | For example |
|-|-|-|-|
| `foreign` | A foreign word that needs only the usual capitals, or that's like a Turkish word | In any case. Its İ may be i, but its i isn't İ or ı | "slim fit", "kit" |
| `protected` | A spelling that mustn't change even in uppercase or lowercase | Only as it's listed | "XL" |
| `foreign_house` | A foreign name or unit that should be mended however it was typed | In any case, and with any i | "LC Waikiki", "iPhone", "ml" |
| `turkish_house` | A Turkish word with capitals of its own in title text, or none | In any case, if the dots agree | "ve", "ile", "İGS" |

A foreign entry with İ, whole or decomposed, also counts as that entry with i for every İ. So "TOMMY HİLFİGER", as a Turkish keyboard types it, spares "TOMMY HILFIGER". An entry's ı matches only ı, so list "Nike" alone, and not "Nike Kadın", which misses "NIKE KADIN".

A title can't tell a mistyped name from a Turkish word, so the foreign house spelling "Kit" also takes "kıt". To keep that word, list "Kıt" as a Turkish house spelling too. "KIT" is then taken for it as well.

## How each word is treated
The first row that fits applies.

| The word | What happens | In uppercase |
|-|-|-|
| Contains a digit, or is joined to one by `-`, `_`, `/`, `.` or an apostrophe | It's kept | 2xL, tsh-41-Blk |
| Is a protected spelling, in exactly the listed case | It's kept | iPhone |
| Goes by a foreign house spelling | Every i, I, İ and ı becomes i or I | ADIDAS, from ADİDAS |
| Is a foreign word, in any case | i pairs with I | NIKE |
| Is anything else | i pairs with İ, and ı with I | İÇLİK, KIŞLIK |

In title text, each letter of a house spelling takes the case that it has in the entry, unless its word is kept. So with the lists above, "İPHONE'UN KILIFI İLE LC-WAİKİKİ" gives "iPhone'un Kılıfı ile LC-Waikiki". Nothing but case is taken from the entry, and a word of a Turkish house spelling is still foreign if the foreign list has it. House spellings may overlap. A word then goes by the match that starts first, then the one with most words, then a Turkish one, then the first listed.

In title text, an *abbreviation* keeps all its capitals, with nothing listed: "LCD TV ASKI" gives "LCD TV Askı", and "TSH-MOR" gives "TSH-Mor". It's a word of two or more letters that are all consonants, and all typed as capitals. The consonants are B, C, Ç, D, F, G, Ğ, H, J, K, L, M, N, P, Q, R, S, Ş, T, V, W, X and Z, but not Y. Combining marks and soft hyphens are passed over, and a suffix isn't an abbreviation.

A Roman numeral is an abbreviation too: "CANON MARK II" gives "Canon Mark II". It's a word of two or more letters that are all I, V or X, typed as capitals. Soft hyphens, underlines and other decorations are passed over, but an I with any other mark doesn't count.

Both rules are guesses. The first misses an abbreviation with a vowel, such as "LED", and it takes the "DR" of "DR. OETKER" for one. A house spelling comes first, so listing "LED" and "Dr. Oetker" mends both. The second misses "XLII" and "ii". Neither affects uppercase or lowercase, so "II" lowers to "ıı" unless it's listed.

The micro sign µ (U+00B5) stays as it was typed, since its capital looks like M: "1000 µg" gives "1000 µG" in uppercase. So does the Greek μ (U+03BC), if the next letter of its word is an ASCII one, past any marks. Only a house spelling that lists a capital there gives it one, in title text.

A small i has only one dot. So an underlined İ that's decomposed, as I, U+0332 and U+0307, lowers to i and the underline, as the whole İ does.

An entry matches whole words. It may be a phrase, such as "Tommy Hilfiger", "H&M" or "Levi's", and then the spaces and punctuation between its words don't matter. Nor do soft hyphens, variation selectors or underlines in a word.

There are six apostrophes: ', ’, the backtick (U+0060), ´ (U+00B4), ‘ (U+2018) and ʼ (U+02BC). Every rule treats them alike, in titles and in entries, and each stays as it was typed.

A word is a *suffix* if it follows an apostrophe that comes straight after a word, or after one of these fourteen characters. Marks are passed over, and what stands before the character doesn't matter.

    . ! + % ° ® ™ © ₺ $ € £ ) ”

A suffix is Turkish unless it's part of a listed phrase, and title text doesn't capitalize it unless a house spelling does: NIKE'İN, Nike'in, Koton A.Ş.'nin, Nike®'ın. An entry may begin there only if its first word has four or more characters in the title, not counting marks. So "Hermès" is spared in "Terre d'Hermès", and the size "S" doesn't keep the end of "LEVI'S". To spare a shorter name there, list it with the word before it. NOTES.md has the finer points.

A title can't tell that apostrophe from an opening quote. So a quote that opens straight after one of the fourteen is misread, and "şal.'yeni'" gives "Şal.'yeni'". A suffix after a doubled apostrophe, or none, is missed, and gets a capital: "Nike''In", "“Bahar”In".

## Speed
Vector code describes each 64 bytes by masks (core/scan.stet), and a title in which nothing changes is just copied. A filter on pairs of words picks the few to look up (core/filter.stet), and a table matches a whole phrase at once (core/table.stet). Letters then change case a block at a time, and only those that aren't Turkish or Latin-1 are changed singly (core/rewrite.stet). For title text, a few more masks find the abbreviations (core/abbreviations.stet), which adds about a tenth to its time. If there are house spellings, each title's words are first copied with one byte for every i (core/keys.stet), and looked up by a second filter and table (core/house.stet).

bench/main.stet converts a made-up nightly feed: five million titles of 30 to 150 bytes, each to all three cases, with 25,000 names listed and some offsets mapped. These times are from one core of a shared virtual Xeon, and vary by a third with its load.

| What | Cost |
|-|-|
| The whole feed | 4 s, or 0.27 µs a call. Without AVX-512, 0.31 µs |
| Its Lexicon | 5 ms to build, and 0.6 MB to keep |
| The feed, if its 25,000 names are house spellings too | 14 s, or 0.9 µs a call. Nine titles in ten then have a name to restore |
| That Lexicon | 13 ms to build, and 5.5 MB to keep |
| A title that's all Cyrillic | About 1 µs |
| Many titles as one text | About 300 MB/s |

For a title of under 192 bytes with no uncommon letter or mark, `convert` allocates only the text that it returns, so a Converter saves little. A longer text needs five to seven times its size in memory while it's converted, and a Converter keeps that for the next. House spellings add ten times a title's size, which a Converter keeps too. At worst, matching reads the length of the longest entry a few times for each word of the title.

## What's proved and what's tested
**Proved,** for titles of any length in all three cases, within the two limits that follow the list. rules.stet states the rules, in terms from core/model.stet and core/house.stet.
- Converting a title and mapping an offset never panic and always end, as long as there's memory. The output is valid UTF-8.
- Only letters change, and each becomes one character. An i or I with a combining dot above counts as one letter. Nothing is added, lost or moved, except such a dot. If decorations part it from its letter, it's lost just where that letter is to be small or is in a foreign house spelling, and isn't kept. Its offset then leads to the mark before it.
- A *code* is never altered. That's a word with a digit, and all that's joined to it by `-`, `_`, `/`, `.` or an apostrophe.
- A protected spelling is never altered, wherever a title has its words exactly as they were listed.
- Only codes and protected spellings are *kept*, or left unconverted. Every other common letter gets the case that's asked for, and only listed words are taken for foreign.
- A dotted i stays dotted and a dotless i stays dotless, unless its word is a listed foreign one or goes by a foreign house spelling.
- An i or I in a listed foreign word or phrase comes out as i or I, if all the title's words have only common letters and ASCII digits.
- A house spelling matches wherever a title has its words, and nowhere else. Where matches overlap, a word goes by the one that starts first, then the longest, then a Turkish one.
- In title text, a word that goes by a house spelling gets the listed capitals, unless it's kept.
- In a word that goes by a foreign house spelling, each i, I, İ and ı comes out as plain i or I, unless the word is kept.
- A word that no house spelling matches gets no capital, small letter or plain i from those lists.
- In title text, an abbreviation or a numeral keeps its capitals, a suffix has none, and any other word has one only at its start. This leaves out kept words and house spellings.
- A micro sign (U+00B5) is never altered, except in title text where a house spelling has a capital for it.
- An offset at a letter's start leads to what that letter became, and back again. The two texts' ends lead to each other. Both directions stay inside the other text and keep their order.

The two limits:
- **Letters.** Which letter comes out is proved for the *common* letters, which are ASCII's, Turkish's and most of Latin-1's (not ß or µ). Apart from the rule for µ, it's only tested for the others, the Greek μ among them, and for an i or I that's followed by a combining mark or a soft hyphen.
- **Suffixes.** An entry of any list can begin at a suffix only if its first word has four or more characters. A shorter one isn't spared or restored there.

**Only tested:**
- That typing one apostrophe for another changes nothing else.
- That a foreign word is found when any word of the title has an uncommon letter, a digit such as ² or a mark.
- What a foreign entry with İ becomes with i (`letters.with_i_for_dotted_capitals`). The rules hold for that spelling as if it were listed.
- That an entry matches in its composed and decomposed forms, and past a soft hyphen or an underline.
- That the first listed of two house spellings with the same words wins.
- That house spellings don't affect which other words are kept or taken for foreign.
- Which characters are letters, digits, apostrophes, marks and decorations, that no more than the fourteen take a suffix, and which common letters count as the same when case is ignored. The rules ask the same functions as the code does (`letters.kind`, `letters.is_decoration`, `letters.is_closer` and `letters.folded_byte`), which are tested on every character that they apply to.
- Which dot above belongs to which i, and in a house spelling, which letters are capitals and whether an I with marks is dotted. The rules share those functions with the code too (`letters.i_of_dot`, `letters.case_of` and `letters.is_dotted`).
- In a numeral, whether an I's marks are all decorations (`letters.is_only_decorated`).
- That an offset inside a letter leads to that letter's start, and that a Converter gives just what `convert` does.
- That `Lexicon.new` returns. Its own indexes and sums are proved safe.

The tests compare the text and every offset with a plain version (plain.tests). They do so on generated titles and lists, on generated abbreviations, on titles like the benchmark's, on lists whose entries begin alike, on every character that has a case, every mark and one character of each Unicode category, and with a block's edge at each byte of some hard titles. tests/rules.tests checks the rules without the plain version. It also checks an i with every mark, that invisible marks and underlines change nothing else, that typing one apostrophe for another doesn't either, that an entry spares nothing that differs from it in one place, and that 12,000 names are all spared while words like them aren't. It does the same for 25,000 house spellings, and checks that one comes out as listed however it was typed. It tries every letter in an abbreviation and in a numeral, and checks that a word which is nearly one comes out as if typed in small letters. It tries every symbol before a suffix and every letter after a Greek μ, and checks that a suffix comes out alike after a word and after each of the fourteen characters, that a foreign name is spared whichever dotted i its entry has, and that a decorated İ gains no second dot. The other files in tests/ have examples. test/large.stet converts a catalog of nearly 60 MB, with house spellings and without.

**Checked at run time:** no rule relies on that. Some indexes and the output's UTF-8 are still checked, and converting is proved never to fail those checks.

The proofs assume the claims of std and of the unicode package, and that composing or decomposing an entry, or replacing its İ, returns. The lemmas are in core/proofs/, and `stet prove` takes about three minutes the first time.
