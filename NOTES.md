# Notes

## Open questions
None.

## Rules that must always hold
1. My family's variant is never replaced by a lookalike: two descriptions share a code only if their
   expanded parts and arrangement are identical.
2. One form has one code throughout the book, however it was typed, except where rule 7 gives it none.
3. A description that's unfinished, or that the dictionary has no room for, stays as it was typed,
   and I'm told where it is.
4. All other text comes out byte for byte as it went in.
5. Every code in the converted book is on the list to be drawn, once, with its form.
6. A book of any length converts in bounded memory, and the result doesn't depend on how it was cut
   into pieces on its way in.
7. A name that runs straight into damaged bytes stays as it was typed, and I'm told where it is,
   however the book is cut into pieces.
8. A table means the same whichever line ends (LF, CR LF or CR) and spaces (ordinary or full-width)
   it was typed with.

## Other rules
- Each run numbers its codes afresh, in the order that it meets their forms, so a list belongs to
  the book that it was made with.
- A book with plane 15 characters of its own, U+F0000 to U+FFFFD, is refused, since those are the
  codes. `convert` stops with 2 at the first one.
- A Han character that follows an omitted part is taken for that part.
- The parts are README.md's ranges, whole, with their unassigned code points and noncharacters.
  Bopomofo and kana aren't parts, so a description that uses ㄅ or コ is reported as unfinished.
- A description that's kept as typed is kept whole, with any finished descriptions inside it.
- A description has one report, for the first of these that applies: it's unfinished, it's too long,
  damaged bytes follow it, or the dictionary is full. The damaged bytes have their own report.
- A component is expanded only inside a description, and not if a variation selector follows it.
- A description gets a code even if it spells a known component: ⿰木木 doesn't become 林.
- ？ isn't a part, since two unreadable parts needn't be the same. 々 and 〇 are parts.
- A table of components is refused if it defines one twice, as a single other character, in terms of
  itself, or as more than a dictionary entry holds. So is one in which two components expand alike,
  as 土 and 士 would to ⿱十一.
- `convert` keeps damaged bytes, and reports each run of them once. `encode` and `decode` write
  U+FFFD for each, report how many there were, and exit with 1.
- Reports give positions in the input. A book's lines count from 1 and end only at LF, and its bytes
  count from 0.
- A run whose reports can't all be written, as to a full disk or a closed pipe, exits with 2.
- The list is saved whole, after the last of the book is written. It can't be the same file as the
  book, the table, the output or the reports.
- Every command refuses to run if its output or its reports would go to a file that it reads. If
  it's the reports, it exits with 2 and says nothing. The output and the reports may share a file.
