# zupu

A Chinese clan's genealogy (族譜, *zupu*) has name characters that no font contains. A typist describes
one by a layout operator and its parts, so ⿰口土 means 口 on the left and 土 on the right.

`zupu` replaces each description with a code, and lists the characters that a font maker has to draw.
Descriptions share a code only if their parts and arrangement are identical, so a family's variant is
never replaced by a lookalike. An unfinished description is kept and reported. All other text is
unchanged.

## Converting a book
The sample book, sample/book.txt, has five descriptions, and the last is unfinished:

    陳氏族譜
    十七世⿰王森公，字德遠。
    長子⿰口土，次子⿰口士。
    ⿰王⿱木林公葬於祖山。
    三子⿱⿰日，早卒。

The table in sample/components.txt says what some ordinary characters are made of:

    # A component, and then its parts.
    林 ⿰木木
    森 ⿱木林
    明 ⿰日月
    炎 ⿱火火

Build the program and convert the book, from the project's top folder:

    stet build -o tmp/zupu
    tmp/zupu convert sample/book.txt --utf8 --components sample/components.txt \
      --list tmp/draw.tsv > tmp/out.txt

The run reports the unfinished name, and exits with 1. It counts the book's bytes from 0.

    zupu: line 5, byte 127: ⿱⿰日 is unfinished: ⿰ needs 1 more part, then ⿱ needs 1 more part

The converted book is in tmp/out.txt. A code is one private-use character, which has no shape until
the font is drawn, so here ⟨F0000⟩ stands for U+F0000:

    陳氏族譜
    十七世⟨F0000⟩公，字德遠。
    長子⟨F0001⟩，次子⟨F0002⟩。
    ⟨F0000⟩公葬於祖山。
    三子⿱⿰日，早卒。

The list to be drawn is in tmp/draw.tsv, in UTF-8 with tabs. A name's *form* is its description with
every component expanded. So ⿰王森 and ⿰王⿱木林 share a code, and the two sons don't:

    code     form            uses  first line  first typed as
    U+F0000  ⿰王⿱木⿰木木  2     2           ⿰王森
    U+F0001  ⿰口土          1     3           ⿰口土
    U+F0002  ⿰口士          1     3           ⿰口士

A run won't save over rows that it would lose, so delete tmp/\*.tsv before you repeat these examples.

## Making a second edition
Once the font is drawn, give each run the last one's list and the table, so that no code moves. You
can correct the book as it was typed, or the converted one. This finishes the third son's name:

    sed 's/⿱⿰日/⿱⿰日月木/' tmp/out.txt > tmp/corrected.txt
    tmp/zupu convert tmp/corrected.txt --utf8 --components sample/components.txt \
      --earlier tmp/draw.tsv --list tmp/draw.tsv --new tmp/new.tsv > tmp/second.txt

The list keeps its three rows and gains one. tmp/new.tsv has just that one, for the font maker:

    code     form        uses  first line  first typed as
    U+F0003  ⿱⿰日月木  1     5           ⿱⿰日月木

## Commands and options
`zupu convert BOOK` prints the converted book. Only `--list` is required, and an option that takes a
value can't be given twice.

| Option | What it does |
|-|-|
| `--list FILE` | Saves the list of characters to be drawn. |
| `--utf8` | Reads and writes the book in UTF-8, and not in Zupu. |
| `--components FILE` | Reads the table of known components, which is UTF-8. |
| `--earlier FILE` | Keeps the codes of the last edition's list. Otherwise they're numbered afresh, so `cat` a book's volumes into one run. |
| `--new FILE` | Saves a list of just the rows that this run adds. |
| `--max-codes N` | Gives out at most N codes, counting all the earlier ones. The default is the most, 65,534. |

The exit code is 0 if all is well, and 1 if the output is complete but something was reported. It's 2
if the run failed, and then you should discard its output.

Zupu is the program's own encoding, which is given below. A book gets the same codes and list in
either encoding. `encode` turns UTF-8 into Zupu, and `decode` turns it back. Every command reads
standard input if no file is named. This converts the sample in Zupu, and prints the same book:

    tmp/zupu encode sample/book.txt > tmp/book.zp
    tmp/zupu convert tmp/book.zp --components sample/components.txt --list tmp/same.tsv > tmp/out.zp
    tmp/zupu decode tmp/out.zp

## What's proved and what's tested
These are proved for every Zupu book, table and earlier list, in a run that exits with 0 or 1, however
the book is cut into pieces as it's read. src/rules.stet states them.
- **One form has one code.** A description that has a code shares it with exactly those whose expanded
  parts, selectors and arrangement are identical, apart from any that run straight into damaged bytes.
- **A description with no code is kept as typed,** and has one report, with its line and byte. That
  only happens if it's unfinished, too long or runs into damage, or other forms have all the codes.
  The exit code is 0 exactly when there's no report.
- **All other text comes out byte for byte,** and holds no code but the earlier list's.
- **The list is exact.** It has the earlier rows, and one for each other code in the output. Each has
  its form, its uses and the line of the first, and a new row has how it was first typed.
- **An earlier row keeps its code,** its form and its "first typed as", once it has been read.
- **Converting the output again changes nothing,** if the run starts with the rows that it ended with.

With `--utf8`, it's proved for books of up to 70 TB that the rows, the exit code and what's reported
are those of the same book in Zupu. Every byte that isn't replaced by a code is kept, even if it isn't
UTF-8.

It's also proved that:
- The operators, parts and selectors are those listed below, and a finished description ends with its
  last part and that part's selectors. Each character has just one Zupu spelling, which reads back.
- An accepted table expands each component all the way down, and gives no two the same form. An earlier
  row is only taken if there's room, and its form is what it was first typed as and no other row's.
- The converter never loops forever, and only refuses a book for a code that isn't on the earlier list.
  Between pieces it holds about 4 KB, besides the table and the bounded dictionary.
- A run fails if a write of its reports does. It saves neither list until it has made its checks.

**Saving the list and reading it back are only tested.** So it's proved that a run keeps the codes that
it has read, but only tested that they reach the next edition. It's also only tested that:
- The checks before a save are right and come late enough, and runs take turns.
- The options, the files that they name and a table's lines are read correctly, and ordering its
  definitions comes to an end. A sound table or list is accepted, and a faulty one's line is named.
- Reports and refusals are worded and printed correctly, and the `encode` and `decode` commands work.
- With `--utf8`, a report's line and byte are right, and converting again changes nothing.
- Real memory stays bounded, and the limits are 65,534 codes and 1,024 bytes.

The proofs assume that the book doesn't change while it's read, and they don't rule out a panic.

src/model.tests compares the converter with a slow model, on generated books, tables and editions.
Other tests run the program on a simulated machine, with failing disks and racing runs. The scripts in
test/ run the built program at its limits, against Unicode's own data, and on this page's examples.
To check it all, run `stet prove --thorough`, and then `stet test --thorough --scripts`.

## Limits
### Descriptions
- The operators are Unicode's. ⿲ and ⿳ take three parts, ⿾ and ⿿ one, and ⿰⿱⿴⿵⿶⿷⿸⿹⿺⿻⿼⿽㇯ two.
- A part is another description, or a Han character, radical, stroke or private-use character, with
  any variation selectors after it. Anything else, such as punctuation, ends the description.
  - Han is 々, 〇, U+3400–4DBF, U+4E00–9FFF, U+F900–FAFF, and planes 2 and 3.
  - Radicals are U+2E80–2FDF, and strokes are U+31C0–31EE.
  - Private use is U+E000–F8FF and U+100000–10FFFD.
  - Selectors are U+FE00–FE0F and U+E0100–E01EF.
- Parts are never rearranged or substituted, so ⿲木木木 and ⿰木⿰木木 are two forms.
- A form can have up to 1,024 bytes of Zupu, even with `--utf8`.
- The codes are U+F0000 to U+FFFFD. A book that holds one is refused, unless it's on the earlier list.
- A table's lines end at LF, CR LF or CR, and its spaces may be full-width. One that holds U+000B,
  U+000C, U+0085, U+2028 or U+2029 is refused, even if that's in a comment.

### Mistakes that can go unnoticed
The list shows how each form was first typed, and where, so that you can proofread it.
- If a part is omitted, a Han character that follows at once is taken for it.
- A piece of a broken name gets a code if it's a description itself, as ⿱日月 does in ⿲王？⿱日月. It
  stays on the list, and the report doesn't mention it.
- A book can't mention an operator. In ⿰表示左右, ⿰表示 is taken for a name. Punctuation after the
  operator keeps the text, but is reported in every run.
- A variant gets the plain name's code if a line break, markup or a zero-width space comes before its
  selector. So does a name that's marked with 〾.
- Forgetting the table in a later edition is only caught if some row was first typed with a component.
  Otherwise ⿰王林 gets a new code beside ⿰王⿰木木's, and from then on the list is refused with the
  table. A table that drops or redefines a component can go unnoticed too.
- If a list has lost its last rows, is another book's or has been altered, a code that's already drawn
  may go to another form. For example, normalizing it to NFC turns the variant U+F91F into the plain 蘭.

### Damaged books
A finished description that damaged bytes follow at once is kept and reported, since they may have
been its selector. A character that the end of the book cuts off is damage too. But damage that hides
an operator, or leaves other valid characters, can still give a wrong name a code.

Convert a damaged UTF-8 book with `--utf8`. `encode` turns the damage into U+FFFD, as a typist's editor
may. That's only text, so a variant whose selector has become one gets the plain name's code, with no
report. A byte order mark is text too, so it's kept and its bytes count.

### Later editions
- An earlier row's uses and first line are this book's, or 0 if it's unused.
- An earlier code in the book comes out unchanged and counts as a use, but isn't a part. A selector
  after it makes no new form, so type a variant as a whole description.
- The table may grow, since earlier forms are matched as today's table expands them. The list is
  refused if that makes a form too long, gives two rows one form, or makes a form differ from its
  "first typed as". So is a list that's malformed or skips a code. It may have a byte order mark,
  empty lines and a table's line ends.
- Send `--new` on before the next run replaces it. Even repeating an edition leaves only its header.

### Saving
A run exits with 2 before it reads the book, and changes no file, unless both of these hold:
- The files at `--list` and `--new` are missing, are empty, or have a list's header as their first line
  that isn't empty. /dev/null serves too.
- Every row in the `--list` file is well formed, and is on the `--earlier` list with the same code and
  the same text as its form. Give that file as `--earlier`, or delete it to start afresh.

If the `--list` file is created, removed, replaced or even saved again during a run, the run exits with
2 and saves neither list. Runs take turns to save a list, so of two at once only one succeeds.
- A run that fails leaves the list as it was, unless the disk fails just after the whole new one has
  taken its place. `--new` is saved first, so it always has the rows that the list gained. After a
  failure it may have codes that the list lacks, so don't send it on.
- Other programs don't take turns. A run looks at each file just before it replaces it, but a change
  in the instant between is lost. So is what a program writes later to the old file, if it has that
  open. A change to the list just as `--new` is saved is kept, but `--new` has been replaced.
- On a shared disk, a run may not see at once what another machine has done.
- On a disk that has no locks, a run that's killed as it saves can leave a hidden file beside the
  list, whose name ends in `.saving~`. Delete it if later runs say that another is saving the list.
- To keep the output and the reports in one file, write `> out 2>&1`. With `> out 2> out` they
  overwrite each other, and the exit code doesn't show it.

## Speed and memory
These were measured on one core.

| Input | Time | Memory |
|-|-|-|
| A 245 MB book with a description on every fifth line | 0.25 s, or 0.6 s with `--utf8` | under 15 MB |
| A book of 20 million descriptions | 2 s | under 15 MB |
| A 5 GB book | 13 s with `--utf8` | under 15 MB |
| A dictionary with every entry full | | 140 MB |
| A table of 217,000 of the longest forms | | 500 MB, or 1.4 GB if each is typed out in full |
| The largest earlier list, of 400 MB | 2.5 s, and 2 s more to check another such list at `--list` | 215 MB, or 620 MB if its lines end with a CR alone |

## The Zupu encoding
| Bytes | Character |
|-|-|
| `00`–`7F` | ASCII |
| `80`–`8F`, `90` | the operators U+2FF0 to U+2FFF, and U+31EF |
| `A0`–`AF` and two tails | any other character up to U+FFFF, as 4 + 6 + 6 bits |
| `B0`–`B3` and three tails | a character's distance from U+10000, as 2 + 6 + 6 + 6 bits |

A tail is `C0`–`FF`, and carries its low six bits. So ⿰木木 is `80 A6 DC E8 A6 DC E8`.
