# zupu

Typists of a clan's genealogy (族譜, *zupu*) describe a name character that no font contains by a
layout operator and its parts, as in ⿰王⿱日月. `zupu` streams the book, gives each distinct form one
code, and lists the characters to be drawn. All other text is unchanged.

## Running it

    stet build -o tmp/zupu
    tmp/zupu encode sample/book.txt > tmp/book.zp
    tmp/zupu convert tmp/book.zp --components sample/components.txt --list tmp/draw.tsv > tmp/out.zp
    tmp/zupu decode tmp/out.zp

`convert` reads and writes the Zupu encoding, below. `encode` and `decode` go from and to UTF-8.
Each reads standard input if no file is named. The sample has one mistake, which is kept as typed:

    zupu: line 5, byte 117: ⿱⿰日 is unfinished: ⿰ needs 1 more part, then ⿱ needs 1 more part

The list is UTF-8, with tabs. Here ⿰王森 and ⿰王⿱木林 share a code, and the two sons don't:

    code     form            uses  first line  first typed as
    U+F0000  ⿰王⿱木⿰木木  2     2           ⿰王森
    U+F0001  ⿰口土          1     3           ⿰口土
    U+F0002  ⿰口士          1     3           ⿰口士

The exit code is 0 if all is well, 1 if the output is complete but something was reported, and 2 if
the run failed, in which case discard its output. Codes are numbered afresh in each run, so `cat` a
book's volumes into one run, and always convert the book as it was typed.

## Descriptions
- **Operators** are Unicode's. ⿲ and ⿳ take three parts, ⿾ and ⿿ one, and ⿰⿱⿴⿵⿶⿷⿸⿹⿺⿻⿼⿽㇯ two.
- **A part** is another description, or a Han character, radical, stroke or private-use character,
  with any variation selectors after it. Anything else, such as punctuation or the end of a line,
  ends the description.
  - Han is 々, 〇, U+3400–4DBF, U+4E00–9FFF, U+F900–FAFF, and planes 2 and 3.
  - Radicals are U+2E80–2FDF, and strokes are U+31C0–31EE.
  - Private use is U+E000–F8FF and U+100000–10FFFD. Plane 15 is kept for the codes.
  - Selectors are U+FE00–FE0F and U+E0100–E01EF.
- **Known components** are in a UTF-8 table like sample/components.txt. The standard form has them
  all expanded. It never rearranges or substitutes, so ⿲木木木 and ⿰木⿰木木 are two forms.
- **The dictionary** has 65,534 codes, U+F0000 to U+FFFFD, or fewer with `--max-codes`. An entry holds
  a form of up to 1,024 bytes. A description that doesn't fit is kept as typed, and reported.
  Those codes are reserved, and a book that already holds one is refused.

## The Zupu encoding
| Bytes | Character |
|-|-|
| `00`–`7F` | ASCII |
| `80`–`8F`, `90` | the operators U+2FF0 to U+2FFF, and U+31EF |
| `A0`–`AF` and two tails | any other character up to U+FFFF, as 4 + 6 + 6 bits |
| `B0`–`B3` and three tails | a character's distance from U+10000, as 2 + 6 + 6 + 6 bits |

A tail is `C0`–`FF`, and carries its low six bits. So ⿰木木 is `80 A6 DC E8 A6 DC E8`.

## What's proved and what's tested
Proved, for every input:
- Each character reads back from its Zupu bytes, and no other bytes read as that character.
- The dictionary gives two forms the same code exactly when they're the same bytes, and never moves
  or drops a code. It keeps to its number of codes, and refuses only a new form when it's full.

Only tested: finding descriptions, expanding them into the forms that the dictionary is given,
keeping all other text, the reports, the list, and getting the same result however the input is cut.
Generated books are compared with a slow model, and test/largest.py runs the program at its limits.
Most indexes and sums outside the encoding are checked at run time.

On one core, a 245 MB book with a description on every fifth line converts in about 0.25 s, and one
of 20 million descriptions in about 2 s. Both take under 15 MB of memory, as does a 5 GB book. A
dictionary with every entry full takes 140 MB.
