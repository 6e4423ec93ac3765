# Notes

## Open questions
None.

## Rules that must always hold
1. My family's variant is never replaced by a lookalike: two descriptions share a code only if their
   expanded parts and arrangement are identical.
2. One form has one code throughout the book, however it was typed, except where rule 7 gives it none.
3. A description that's unfinished, or that the dictionary has no room for, stays as it was typed,
   and I'm told where it is.
4. All other text comes out byte for byte as it went in.
5. Every code in the converted book is on the list to be drawn, once, with its form.
6. A book of any length converts in bounded memory, and the result doesn't depend on how it was cut
   into pieces on its way in.
7. A name that runs straight into damaged bytes stays as it was typed, and I'm told where it is,
   however the book is cut into pieces.
8. A table means the same whichever line ends (LF, CR LF or CR) and spaces (ordinary or full-width)
   it was typed with.
9. Through any number of editions, each made with the last one's list, a code never moves, leaves
   the list or comes to stand for another form.
10. Converting a converted book again, with its own list, the same table and the same `--max-codes`,
    changes no byte of the book or the list.
11. All that holds of a first edition holds of a later one, except that its list may have unused
    rows.
12. A book gets the same codes and the same list, whether I convert it in UTF-8 or in Zupu.
13. A run without `--utf8` pays nothing for that option, in its answers or its speed, except that
    `decode` may keep its present speed on ASCII.
14. A run never replaces a file that holds anything but a list.
15. Saving `--list` never drops a row that's in that file, or gives its code to another form.
16. No table that I name, and no definition in it, is silently ignored.

## Other rules
- A run without `--earlier` numbers its codes afresh, in the order that it meets their forms. With
  it, new forms take the codes after the earlier list's last row, and `--max-codes` counts both.
- Plane 15, U+F0000 to U+FFFFD, is the codes. A book may hold those of the earlier list, and each
  counts as a use and has no report of its own, whatever follows it. `convert` stops with 2 at any
  other, even one that it has just given out.
- An earlier row's code, form and "first typed as" never change. Its uses and first line are this
  book's alone, and are 0 if it's unused. Its form is matched as today's table expands it.
- An earlier list is refused with 2, before any output, at its first line that's malformed, out of
  order or over `--max-codes`, or whose form today's table makes too long, different from its "first
  typed as" or the same as another row's.
- In an earlier list, a code is written just as `convert` writes it, a whole number is any run of
  ASCII digits, and a line of spaces isn't empty. One that has no text at all is at fault on line 1.
- `--new` saves the list's header and just the rows that the run added.
- A Han character that follows an omitted part is taken for that part.
- The parts are README.md's ranges, whole, with their unassigned code points and noncharacters.
  Bopomofo and kana aren't parts, so a description that uses ㄅ or コ is reported as unfinished.
- A description that's kept as typed is kept whole, with any finished descriptions inside it.
- A description has one report, for the first of these that applies: it's unfinished, it's too long,
  damaged bytes follow it, or the dictionary is full. The damaged bytes have their own report.
- A component is expanded only inside a description, and not if a variation selector follows it.
- A description gets a code even if it spells a known component: ⿰木木 doesn't become 林.
- ？ isn't a part, since two unreadable parts needn't be the same. 々 and 〇 are parts.
- A table of components is refused if it defines one twice, as a single other character, in terms of
  itself, or as more than a dictionary entry holds. So is one in which two components expand alike,
  as 土 and 士 would to ⿱十一.
- A table that holds U+000B, U+000C, U+0085, U+2028 or U+2029, even in a comment, is refused at the
  first of them, ahead of any mistake in its definitions.
- `convert --utf8` reads and writes the book in UTF-8, and works with every other option. A byte
  order mark or a U+FFFD is text like any other, and an entry's 1,024 bytes are measured in Zupu.
- `convert` keeps damaged bytes, in either encoding, and reports each run of them once. `encode` and
  `decode` write U+FFFD for each, report how many there were, and exit with 1.
- `--utf8` keeps and reports a name that runs into bytes that aren't UTF-8, as rule 7 asks. So a
  damaged book's codes and list can differ from those of `encode`'s output, which has U+FFFD there.
- Reports and refusals give positions in the input, so with `--utf8` they count its UTF-8 bytes. A
  book's lines count from 1 and end only at LF, and its bytes count from 0.
- A run whose reports can't all be written, as to a full disk or a closed pipe, exits with 2.
- The list is saved whole, after the last of the book is written. It can't be the same file as the
  book, the table, the output or the reports. It may be the earlier list.
- A run with `--earlier` stops with 2, before any output, if another such run is replacing the same
  `--list` file. On a disk that has no locks, that's only noticed when they come to save it.
- A run exits with 2, saying "changed during the run", and saves neither list, if its `--list` file
  is created, removed, replaced or written after the run has begun, even with the same bytes. So it
  does if another run is saving that file just then. A change of permissions doesn't count.
- `--new` is saved whole, and needs a file of its own, even if that doesn't exist yet. It's saved
  just before the list, so a run that can't save the list may have replaced it.
- `--list` and `--new` replace only a file that has no bytes, or whose first line that isn't empty
  is the header. So one with just line ends or a byte order mark is "not a list". `--new` is looked
  at again when the book has ended.
- Each row of the file that `--list` replaces has to be on the earlier list, with the same code and
  the same text as its form. The rows' order, numbers and "first typed as" may differ, but a
  malformed row is lost. Its lines are counted as an earlier list's are.
- An option that takes a value is refused if it's given twice. `--utf8` may be repeated.
- Refusals come in this order: the options, a shared file, the table, a list in use, the earlier
  list, "not a list" for `--list` and then for `--new`, and "would lose".
- Every command refuses to run if its output or its reports would go to a file that it reads. If
  it's the reports, it exits with 2 and says nothing. The output and the reports may share a file.
