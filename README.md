# turkishcase
Changes the case of Turkish product text. It pairs i with İ and ı with I, spares foreign brand names, sizes and stock codes, and returns a map between the two texts' byte offsets.

Add it to a program with `stet add PATH/TO/THIS/FOLDER shop/turkishcase`.

    import shop/turkishcase { Lexicon }

    fn main() {
      names = Lexicon.new(foreign: ["Nike", "slim fit"], protected: ["iPhone", "XL"])
      cased = turkishcase.convert("nike'ın slim fit içliği XL tsh-41-Blk", :upper, names)
      Console.print(cased.text)  // NIKE'IN SLIM FIT İÇLİĞİ XL tsh-41-Blk
      Console.print("{cased.to_output(18) else panic("it's in the title")}")  // 17, where İÇLİĞİ starts
    }

demo/main.stet is a longer example. Build it with `stet build demo/main.stet -o tmp/demo`.

| Call | What it does |
|-|-|
| `Lexicon.new(foreign, protected)` | Prepares two lists of `Str`, such as a file's `lines()`. Either may be left out. Build it once. |
| `convert(title, case, names)` | Returns a `Cased`. `case` is `:upper`, `:lower` or `:title`. |
| `cased.text` | The converted title. |
| `cased.to_output(offset)` | Maps a byte offset in the title to one in `text`, in constant time. |
| `cased.to_source(offset)` | Maps one back, by a binary search. |
| `converter.convert(title, case, names, edit cased)` | The same as `convert`, but it reuses the memory of a `Converter.new()` and a `Cased.new()`. |

An offset inside a letter leads to that letter's start. One text's end leads to the other's, and an offset outside the text gives none.

## How each word is treated
The first row that fits applies.

| The word | What happens | In uppercase |
|-|-|-|
| Contains a digit, or is joined to one by `-`, `_`, `/`, `.` or an apostrophe | It's kept | 2xL, tsh-41-Blk |
| Is a protected spelling, in exactly the listed case | It's kept | iPhone |
| Is a foreign word, in any case | i pairs with I | NIKE |
| Is anything else | i pairs with İ, and ı with I | İÇLİK, KIŞLIK |

An entry matches whole words. It may be a phrase, such as "Tommy Hilfiger", "H&M" or "Levi's", and then the spaces and punctuation between its words don't matter. What follows a word and an apostrophe is a suffix. It's Turkish unless it's part of such a phrase, and title text doesn't capitalize it: NIKE'İN, Nike'in. NOTES.md has the finer points.

## Speed
Vector code describes each 64 bytes by masks (core/scan.stet). A filter picks the few words to look up (core/lexicon.stet). Letters then change case a block at a time, and only those that change their size, or aren't Turkish or Latin-1, are written singly (core/rewrite.stet).

bench/main.stet converts 100,000 titles of about 70 bytes, with 6,000 names listed. On one core of a virtual Xeon, a title took about 0.2 µs with a Converter (about 300 MB/s) and 0.3 µs without. Ordinary `unicode.upper`, which knows no Turkish, names or offsets, took 0.2 µs. Text that's all Cyrillic runs at about 50 MB/s. At worst, matching takes a step for each word of the title times each word of the longest entry.

## What's proved and what's tested
**Proved:**
- The rule for one letter (`change_case`) keeps a Turkish i dotted and a Turkish ı dotless in every case, and pairs a foreign i with I. The bulk code has its own table for these letters, which is only tested.
- The two bit tricks that spread a digit over its stock code fill exactly to the ends of its run, within one block.

**Only tested:** everything about whole titles.
- The text and every offset are compared with a plain version (plain.tests), on generated titles and lists, on every character that has a case, and with a block's edge at each byte of some hard titles.
- tests/rules.tests checks, without the plain version, that Turkish words keep their letters, foreign words gain no İ or ı, protected spellings and words with digits are never altered, and only case changes.
- test/large.stet converts a 40 MB catalog.

**Checked at run time:** indexes, and that the output is valid UTF-8. It isn't proved that these checks never fail.
