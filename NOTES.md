# Notes

## Open questions
None.

## Rules that must always hold
They hold in every edition. Comments in the code cite them by number.

1. My family's variant is never replaced by a lookalike: two descriptions share a code only if their
   expanded parts and arrangement are identical.
2. One form has one code throughout the book, however it was typed, except where rule 3 gives it none.
3. A description that's unfinished, that runs straight into damaged bytes, or that the dictionary has
   no room for, stays as it was typed, and I'm told where it is.
4. All other text comes out byte for byte as it went in.
5. Every code in the converted book is on the list to be drawn, once, with its form. Only a row from
   an earlier edition may be unused.
6. A book of any length converts in bounded memory, and the result doesn't depend on how it was cut
   into pieces on its way in.
7. Through any number of editions, each made with the last one's list, a code never moves, leaves
   the list or comes to stand for another form. Whichever list I give as `--earlier`, or none, saving
   `--list` never drops a row that's in that file, or gives its code to another form.
8. Converting a converted book again, with its own list, the same table and the same `--max-codes`,
   changes no byte of the book or the list.
9. A book gets the same codes and the same list, whether I convert it in UTF-8 or in Zupu.
10. A run never replaces a file that holds anything but a list.
11. No table that I name, and no definition in it, is silently ignored. A table means the same
    whichever line ends (LF, CR LF or CR) and spaces (ordinary or full-width) it was typed with.

## Other rules
These are the ones that neither SPEC.md nor README.md gives.

### The book
- New forms take their codes in the order that the run meets them, after the earlier list's last row.
- An earlier code in the book has no report of its own, whatever follows it. `convert` stops with 2
  at any other code, even one that it has just given out.
- The parts are README.md's ranges, whole, with their unassigned code points and noncharacters.
- A description that's kept as typed is kept whole, with any finished descriptions inside it.
- A description has one report, for the first of these that applies: it's unfinished, it's too long,
  damaged bytes follow it, or the dictionary is full. The damaged bytes have their own report.
- `convert` keeps damaged bytes, in either encoding, and reports each run of them once. `encode` and
  `decode` write U+FFFD for each, report how many there were, and exit with 1.
- In a report or a refusal, a book's lines count from 1 and end only at LF. Its bytes are those of
  the input, whichever encoding that's in.

### The table
- A component is expanded only inside a description, and not if a variation selector follows it.
- A description gets a code even if it spells a known component: ⿰木木 doesn't become 林.
- A table is refused if it defines a component twice, as a single other character, in terms of
  itself, or as more than a dictionary entry holds. So is one in which two components expand alike,
  as 土 and 士 would to ⿱十一.
- Messages count a table's lines by all three of its line ends.
- The first line end that a table can't have is reported ahead of any mistake in its definitions.

### The lists
- An earlier list is refused before any output, at its first line that's at fault, which may be a row
  over `--max-codes`. One that has no text at all is at fault on line 1.
- In a list, a code is written just as `convert` writes it, a whole number is any run of ASCII digits,
  and a line of spaces isn't empty.
- A file with just line ends or a byte order mark isn't empty, so it's "not a list". `--new` is looked
  at again when the book has ended.
- The rows of the file that `--list` replaces may differ from the earlier list's in their order, their
  numbers and their "first typed as". Its lines are counted as an earlier list's are.
- Each list is saved whole, after the last of the book is written.
- A run with `--earlier` stops with 2, before any output, if another such run is replacing the same
  `--list` file. On a disk that has no locks, that's only noticed when they come to save it.
- A change to the `--list` file's permissions doesn't count as a change during the run.

### Files and options
- `--list` can't be the same file as the book, the table, the output or the reports. Nor can `--new`,
  which can't be the earlier list or `--list` either, even if that doesn't exist yet.
- Every command refuses to run if its output or its reports would go to a file that it reads. If
  it's the reports, it exits with 2 and says nothing.
- `--utf8` may be repeated, and works with every other option.
- Refusals come in this order: the options, a shared file, the table, a list in use, the earlier
  list, "not a list" for `--list` and then for `--new`, and "would lose".
