# zupu

Typists of a clan's genealogy (族譜, *zupu*) describe a name character that no font contains by a
layout operator and its parts, as in ⿰王⿱日月. `zupu` streams the book, gives each distinct form one
code, and lists the characters to be drawn. All other text is unchanged.

## Running it

    stet build -o tmp/zupu
    tmp/zupu convert sample/book.txt --utf8 --components sample/components.txt \
      --list tmp/draw.tsv > tmp/out.txt

The sample has one mistake, which is kept as typed. Its byte is counted from 0 in sample/book.txt:

    zupu: line 5, byte 127: ⿱⿰日 is unfinished: ⿰ needs 1 more part, then ⿱ needs 1 more part

The list is UTF-8, with tabs. Here ⿰王森 and ⿰王⿱木林 share a code, and the two sons don't:

    code     form            uses  first line  first typed as
    U+F0000  ⿰王⿱木⿰木木  2     2           ⿰王森
    U+F0001  ⿰口土          1     3           ⿰口土
    U+F0002  ⿰口士          1     3           ⿰口士

The exit code is 0 if all is well, 1 if the output is complete but something was reported, and 2 if
the run failed, in which case discard its output. Without `--earlier`, codes are numbered afresh in
each run, so `cat` a book's volumes into one run, and convert the book as it was typed. An option
that takes a value can't be given twice, so keep all the components in one table.

To keep the output and the reports in one file, write `> out 2>&1`. With `> out 2> out` they overwrite
each other, and the exit code doesn't show it.

## UTF-8 or Zupu
Without `--utf8`, `convert` reads and writes the Zupu encoding, below, and reports count its bytes.
`encode` and `decode` go from and to UTF-8. Each command reads standard input if no file is named.

    tmp/zupu encode sample/book.txt > tmp/book.zp
    tmp/zupu convert tmp/book.zp --components sample/components.txt --list tmp/same.tsv > tmp/out.zp
    tmp/zupu decode tmp/out.zp

A book gets the same codes and list either way, so each edition may use either. A byte order mark is
text like any other: it's kept, and its bytes count.

**Convert a damaged UTF-8 book with `--utf8`.** That keeps and reports the bytes that aren't UTF-8,
and any name that runs into them. `encode` turns them into U+FFFD, and the name then gets a code.
So may a typist's editor. U+FFFD is only text, so a variant whose selector has become one gets the
plain name's code, with no report.

## A second edition
Once the font is drawn, give each run the last one's list, so that no code moves. You can correct
the book as it was typed, or the converted one. This finishes the third son's name:

    sed 's/⿱⿰日/⿱⿰日月木/' tmp/out.txt > tmp/corrected.txt
    tmp/zupu convert tmp/corrected.txt --utf8 --components sample/components.txt \
      --earlier tmp/draw.tsv --list tmp/draw.tsv --new tmp/new.tsv > tmp/second.txt

The list keeps its three rows and gains one, and tmp/new.tsv has just that one, for the font maker:

    code     form        uses  first line  first typed as
    U+F0003  ⿱⿰日月木  1     5           ⿱⿰日月木

- **An earlier row** keeps its code, form and "first typed as". Its uses and first line are this
  book's, or 0 if it's unused. `--max-codes` counts it either way.
- **The book may hold the earlier list's codes.** Each comes out unchanged and counts as a use, but
  isn't a part. Any other code is refused.
- **A selector that's typed after a code makes no new form,** so a variant must be typed as a whole
  description.
- **The table may grow,** since earlier forms are matched as today's table expands them. The list is
  refused if that makes a form too long, gives two rows one form, or makes a form differ from its
  "first typed as". So is a list that's malformed or skips a code. It may have a byte order mark,
  empty lines and a table's line ends.
- **`--new`** has only what this run added, so send it on before the next run replaces it. Even
  repeating the same edition leaves it with only its header.
- **A run that fails** leaves the list as it was, unless the disk fails just after the whole new one
  has taken its place. `--new` is saved first, so it always has the rows that the list gained. After
  a failure it may have codes that the list lacks, so don't send it on.

**Forgetting the table can go unnoticed, and split a name.** It's only caught if some row was first
typed with a component. Otherwise ⿰王林 gets a new code beside ⿰王⿰木木's, and from then on the list
is refused with the table. A table that drops or redefines a component can go unnoticed too.

**A list that has lost its last rows, or is another book's, can go unnoticed.** Then a code that's
already drawn may be given to another form. So can a list that's been altered: a tool that normalizes
it to NFC turns the variant U+F91F into the plain 蘭, which then gets the variant's code.

## What a run may replace
A run that would do one of these exits with 2 before it reads the book, and changes no file:
- **Replace what's not a list.** The files that `--list` and `--new` name have to be missing, be
  empty, or have a list's header as their first line that isn't empty. /dev/null serves too.
- **Lose a row.** Every row in the `--list` file has to be on the `--earlier` list, with the same code
  and the same text as its form. A malformed row counts as lost. Give that file as `--earlier`, or
  delete it to start afresh, as you must to run the examples above again. `--new` may replace any
  list.

If the `--list` file is created, removed, replaced or changed during a run, even if it's only saved
again, the run exits with 2 and leaves it and `--new` as it finds them. Discard the output, and run it
again. Runs take turns to save a list, so of two at once only one succeeds. These limits remain:
- Other programs don't take turns. A run looks at each file just before it replaces it, but a change
  in the instant between is lost. So is what a program writes later to the old file, if it has that
  open. A change to the list just as `--new` is saved is kept, but `--new` has been replaced.
- On a shared disk, a run may not see at once what another machine has done.
- On a disk that has no locks, a run that's killed as it saves can leave a hidden file beside the
  list, whose name ends in `.saving~`. Delete it if later runs say that another is saving the list.

## Descriptions
- **Operators** are Unicode's. ⿲ and ⿳ take three parts, ⿾ and ⿿ one, and ⿰⿱⿴⿵⿶⿷⿸⿹⿺⿻⿼⿽㇯ two.
- **A part** is another description, or a Han character, radical, stroke or private-use character,
  with any variation selectors after it. Anything else, such as punctuation or the end of a line,
  ends the description.
  - Han is 々, 〇, U+3400–4DBF, U+4E00–9FFF, U+F900–FAFF, and planes 2 and 3.
  - Radicals are U+2E80–2FDF, and strokes are U+31C0–31EE.
  - Private use is U+E000–F8FF and U+100000–10FFFD. Plane 15 is kept for the codes.
  - Selectors are U+FE00–FE0F and U+E0100–E01EF.
- **An omitted part** can go unnoticed, since a description has no closing mark. A Han character
  that follows at once is taken for that part, and nothing is reported. The list shows each form as
  it was first typed, with its line, for proofreading.
- **A piece of a broken name** gets a code if it's a description itself, as ⿱日月 does in
  ⿲王？⿱日月. It stays on the list, and the report doesn't mention it.
- **A book can't mention an operator.** In ⿰表示左右, ⿰表示 is taken for a name. Punctuation after
  the operator keeps the text, but is reported in every run.
- **A selector that has come apart from its name,** by a line break, markup or a zero-width space,
  isn't reported, and the variant gets the plain name's code. So does a name that's marked with 〾.
- **Damage.** A finished description that damaged bytes follow at once is kept as typed, and
  reported, since they may have been its selector. A character that's cut off by the end of the book
  is damage too. But damage that hides an operator, or leaves other valid characters, can still give
  a wrong name a code.
- **Known components** are in a UTF-8 table like sample/components.txt. The standard form has them
  all expanded. It never rearranges or substitutes, so ⿲木木木 and ⿰木⿰木木 are two forms.
  - A table's lines end at LF, at CR LF or at a CR alone, and messages count them that way. A table
    that holds U+000B, U+000C, U+0085, U+2028 or U+2029 is refused, even if that's in a comment.
  - A full-width space, U+3000, counts wherever an ordinary one does in a table.
- **The dictionary** has 65,534 codes, U+F0000 to U+FFFFD, or fewer with `--max-codes`. An entry holds
  a form of up to 1,024 bytes of Zupu, even with `--utf8`. A description that doesn't fit is kept as
  typed, and reported. Those codes are reserved, and a book that already holds one is refused,
  unless it's on the earlier list.

## The Zupu encoding
| Bytes | Character |
|-|-|
| `00`–`7F` | ASCII |
| `80`–`8F`, `90` | the operators U+2FF0 to U+2FFF, and U+31EF |
| `A0`–`AF` and two tails | any other character up to U+FFFF, as 4 + 6 + 6 bits |
| `B0`–`B3` and three tails | a character's distance from U+10000, as 2 + 6 + 6 + 6 bits |

A tail is `C0`–`FF`, and carries its low six bits. So ⿰木木 is `80 A6 DC E8 A6 DC E8`.

## What's proved and what's tested
The proofs cover the book that `convert` prints, and the reports and rows of the list that it works
out. **Printing the reports, saving the list and reading it back are only tested.** So it's proved
that a run keeps the codes that it has read, but only tested that they reach the next edition.

A book is read a piece at a time, and these hold wherever the pieces end. They're proved, in
src/rules.stet, for every Zupu book, table and earlier list, in a run that exits with 0 or 1:
- **Codes.** A description that has a code shares it with exactly those whose expanded parts and
  arrangement are identical, selectors included, apart from any that run straight into damage.
- **A description that runs straight into damage** has no code, and adds no row or use to the list.
- **Kept as typed.** A description that has no code comes out as it went in, and has one report,
  with its line and byte. It only goes without a code if it's unfinished, if its form doesn't fit an
  entry, if it runs straight into damage, or if other forms have all the codes. The exit code is 0
  exactly when there's no report.
- **All other text,** damaged or not, comes out byte for byte, and holds no code but the earlier
  list's.
- **The list** has the earlier rows, and then one for each other code in the output. Each has its
  form, its number of uses and the line of the first, and a new row has how it was first typed.
- **An earlier row,** once it's read, keeps its code, form and "first typed as". A description that
  expands as its form does gets that code, unless it runs straight into damage.
- **Converting the output again,** from the rows that the run ended with, gives the same book and
  the same rows.

With `--utf8`, these are proved for a book of up to 70 TB, in a run that exits with 0 or 1:
- **The same codes and list.** The rows, the exit code and what's reported are those of the same
  book in Zupu. They can differ if a damaged book goes through `encode`, which replaces the damage.
- **No byte is lost.** A finished description whose form is on the list comes out as that code,
  unless it runs straight into damage. Every other byte comes out as it went in, even if it isn't
  UTF-8. That's stated in src/utf8_rules.stet.

These are proved too:
- The operators, parts and selectors are just the characters listed above. In a finished description
  every operator has all of its parts, and it ends with its last part and that part's selectors.
- In a table that's accepted, each component's form is its definition expanded all the way down, and
  no two components have the same form.
- A row is only taken from an earlier list if `--max-codes` has room for it, and if, by today's
  table, its form is what it was first typed as, and no other row's.
- Between pieces, the converter holds at most 1,027 bytes of the book and 3 KB of scratch, besides
  the table and the dictionary. The dictionary keeps to its number of codes and its size of entry,
  and never moves or drops a code. What a piece gives out is in proportion to its size.
  `--utf8` holds up to 6 bytes more.
- The converter never loops forever on a piece. The only thing in a book that makes it refuse is a
  code that isn't on the earlier list.
- A run fails if a write of its reports does.
- `convert` saves neither list until it has made its checks of what it would replace, and of whether
  the `--list` file has changed. That those checks are right, and come late enough, is only tested.
- Each character reads back from its Zupu bytes, and no other bytes read as that character.

The proofs stop short of these, which are only tested:
- Reading the options, refusing one that's given twice, opening the files that they name, and
  refusing a file that has two jobs, isn't a list or has a row that would be lost.
- Reading a table's lines into definitions, whatever its line ends and spaces, refusing other line
  ends, that ordering the definitions comes to an end, and that a table with no mistake is accepted.
- Reading an earlier list's lines and fields, that each row is taken and has its own code, that a
  sound list is accepted, and which line is at fault.
- Wording and printing the reports, including what each operator still needs, and where a refused
  book's code is. Writing the list's rows as text, choosing those for `--new`, saving both,
  noticing a list that changes during a run, and keeping two runs from saving one list at once.
- With `--utf8`, a report's line and byte, and that converting the output again changes nothing.
- The `encode` and `decode` commands, apart from the transcoding that `--utf8` shares.
- Real memory, since the proofs limit lengths and not allocations. test/memory.py measures it.
- That the limits are 65,534 codes and 1,024 bytes, which the claims take from the code.

The proofs assume that the book doesn't change while it's read. They don't rule out a panic: some
indexes and counters, and that a description is whole characters, are checked at run time.

src/model.tests compares the book, the reports and the whole list with a slow model's, on generated
books and tables, and on chains of editions, each of which it also converts again. It does both in
UTF-8 and in Zupu.
src/components.tests types generated tables with mixed line ends and spaces.
src/main.tests draws the files that a run would replace, and has a second run or a newer list arrive
at each of its file operations. test/saves.py races real runs, and test/readme.py runs the examples.
test/roles.py tries each assigned character against Unicode's own data, and test/largest.py runs the
program at its limits.

On one core, a 245 MB book with a description on every fifth line converts in about 0.25 s, and one
of 20 million descriptions in about 2 s. Both take under 15 MB of memory, as does a 5 GB book. A
dictionary with every entry full takes 140 MB, and a table of 217,000 of the longest forms 500 MB,
or 1.4 GB if each is typed out in full. The largest earlier list, 400 MB, takes 215 MB and about
2.5 s, or 620 MB if its lines end with a CR alone. Checking the rows of another such list at
`--list` takes 2 s more.
With `--utf8`, a 245 MB book takes about 0.6 s and a 5 GB one 13 s, in under 15 MB.
