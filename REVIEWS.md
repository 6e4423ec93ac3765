# Reviews

## 2027-01-08, at 7a5d81f
One bug, which needs the list to be replaced during a run. None in converting a book.

### Bug: if the list is replaced during an edition, one code can go to two names
Run A waits for its book. Meanwhile the list is saved again, unchanged, as an editor or a sync tool
would save it, and then run B starts:

    echo ⿰口土 | zupu convert --utf8 --list draw.tsv
    (sleep 2; echo ⿰金金) | zupu convert --utf8 --earlier draw.tsv --list draw.tsv > a.txt &
    sleep 1; cp draw.tsv copy; mv copy draw.tsv
    echo ⿰水水 | zupu convert --utf8 --earlier draw.tsv --list draw.tsv --new new.tsv > b.txt
    wait

- **The right answer:** one of the runs stops with 2, and the other's row stays on the list. NOTES.md
  says that a run with `--earlier` stops if another is replacing the same list, and its rule 9 says
  that a code never leaves the list or comes to stand for another form. Without the `cp` and `mv`,
  B does stop, so this disk has locks.
- **What it did,** three times out of three: both runs exit with 0 and say nothing. a.txt and b.txt
  both hold U+F0001. new.tsv tells the font maker that it's ⿰水水, but draw.tsv has it as ⿰金金, and
  has no ⿰水水.
- **Also seen, with no run B:** move a newer list, in which U+F0001 is ⿰水水, to draw.tsv while A
  waits. A drops that row, gives its code to ⿰金金, and exits with 0.

A book in a file usually converts in under a second, so this is likeliest with a pipe or a terminal.

### For the owner to decide
Each of these was seen, and may be as you want it. ⟨F0000⟩ stands for that code.

1. **Should a run replace a list that it hasn't read?** Forget `--earlier`, or name an older list,
   and `--list draw.tsv` loses rows that are already drawn. Their codes go to other names, with exit
   code 0. Nor are two editions at once refused if their `--list` doesn't exist yet: the last wins.
2. **Should an option that's given twice be refused?** With `--components a --components b`, a is
   ignored without a word. If a defines 林, then ⿰王林 and ⿰王⿰木木 get two codes, and that list is
   refused once the tables are joined. A second `--earlier` or `--list` also overrides the first.
3. **Should a repeated run empty `--new`?** Run the same edition twice, with one file as `--earlier`
   and `--list`, and `--new` is left with only its header. If it hadn't been sent, the font maker
   never gets those rows. README.md warns of it. A run that can't save the list also leaves `--new`
   with a code that no list has.
4. **Should a piece of a broken name get a code?** `⿲王？⿱日月` comes out as `⿲王？⟨F0000⟩`, and
   ⿱日月 is listed to be drawn in every later edition. The same goes for `⿰ㄅ⿱日月`, and for a name
   whose first operator is damaged. There's a report, but it doesn't mention the piece.
5. **Is proofreading the list enough for an omitted part?** `⿰王公葬` comes out as `⟨F0000⟩葬`, with
   exit code 0, so 公 leaves the text. README.md warns of it.
6. **Should a list show that it's complete?** One that's cut at the end of a row is accepted, and the
   next new name takes a drawn code. README.md warns of it. Every other cut is refused.
7. **Should U+FFFD after a name count as damage?** If a selector is torn, and `encode` or a typist's
   editor has turned it into U+FFFD, the variant shares the plain name's code, and `convert` exits
   with 0. `--utf8` only helps while the damaged bytes are still there. See NOTES.md's open question.
8. **Should `> out 2> out` be refused?** NOTES.md lets the output and the reports share a file, as
   with `2>&1`. Opened twice like this, the sample's report overwrites most of the book, and the exit
   code is 1, which says that the output is complete.

The two questions that you've settled, on a redefined component and a selector after a code, behave
as README.md says.

### What was tried
- 3,000 chains of three editions against a model written for this review, in UTF-8 and Zupu, piped in
  random pieces. They had torn characters, selectors, stray codes, full dictionaries and forms on
  both sides of 1,024 bytes. The books, both lists, the exit codes, and each report's kind, line and
  byte all agreed.
- A list cut at every byte. Tables with CR LF, a cycle, odd spaces, UTF-16, a byte order mark in the
  middle, and 60,000 chained components.
- Links, pipes, folders and devices as files. Full, closed, slow and non-blocking outputs. Signals, a
  book that's cut short or replaced while it's read, the program piped into itself, and two at once.
- 66,000 forms of 1 KB, the last code and one row more, a 90 MB description, 50 MB of noise and a
  46 MB book in GBK. Each took under 3 s, and none panicked.
