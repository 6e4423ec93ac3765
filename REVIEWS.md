# Reviews

## 2027-01-08, at 7a5d81f
One bug, which needs the list to be replaced during a run. None in converting a book.

### Bug: if the list is replaced during an edition, one code can go to two names
Run A waits for its book. Meanwhile the list is saved again, unchanged, as an editor or a sync tool
would save it, and then run B starts:

    echo ⿰口土 | zupu convert --utf8 --list draw.tsv
    (sleep 2; echo ⿰金金) | zupu convert --utf8 --earlier draw.tsv --list draw.tsv > a.txt &
    sleep 1; cp draw.tsv copy; mv copy draw.tsv
    echo ⿰水水 | zupu convert --utf8 --earlier draw.tsv --list draw.tsv --new new.tsv > b.txt
    wait

- **The right answer:** one of the runs stops with 2, and the other's row stays on the list. NOTES.md
  says that a run with `--earlier` stops if another is replacing the same list, and its rule 9 says
  that a code never leaves the list or comes to stand for another form. Without the `cp` and `mv`,
  B does stop, so this disk has locks.
- **What it did,** three times out of three: both runs exit with 0 and say nothing. a.txt and b.txt
  both hold U+F0001. new.tsv tells the font maker that it's ⿰水水, but draw.tsv has it as ⿰金金, and
  has no ⿰水水.
- **Also seen, with no run B:** move a newer list, in which U+F0001 is ⿰水水, to draw.tsv while A
  waits. A drops that row, gives its code to ⿰金金, and exits with 0.

A book in a file usually converts in under a second, so this is likeliest with a pipe or a terminal.

### For the owner to decide
Each of these was seen, and may be as you want it. ⟨F0000⟩ stands for that code.

1. **Should a run replace a list that it hasn't read?** Forget `--earlier`, or name an older list,
   and `--list draw.tsv` loses rows that are already drawn. Their codes go to other names, with exit
   code 0. Nor are two editions at once refused if their `--list` doesn't exist yet: the last wins.
2. **Should an option that's given twice be refused?** With `--components a --components b`, a is
   ignored without a word. If a defines 林, then ⿰王林 and ⿰王⿰木木 get two codes, and that list is
   refused once the tables are joined. A second `--earlier` or `--list` also overrides the first.
3. **Should a repeated run empty `--new`?** Run the same edition twice, with one file as `--earlier`
   and `--list`, and `--new` is left with only its header. If it hadn't been sent, the font maker
   never gets those rows. README.md warns of it. A run that can't save the list also leaves `--new`
   with a code that no list has.
4. **Should a piece of a broken name get a code?** `⿲王？⿱日月` comes out as `⿲王？⟨F0000⟩`, and
   ⿱日月 is listed to be drawn in every later edition. The same goes for `⿰ㄅ⿱日月`, and for a name
   whose first operator is damaged. There's a report, but it doesn't mention the piece.
5. **Is proofreading the list enough for an omitted part?** `⿰王公葬` comes out as `⟨F0000⟩葬`, with
   exit code 0, so 公 leaves the text. README.md warns of it.
6. **Should a list show that it's complete?** One that's cut at the end of a row is accepted, and the
   next new name takes a drawn code. README.md warns of it. Every other cut is refused.
7. **Should U+FFFD after a name count as damage?** If a selector is torn, and `encode` or a typist's
   editor has turned it into U+FFFD, the variant shares the plain name's code, and `convert` exits
   with 0. `--utf8` only helps while the damaged bytes are still there. See NOTES.md's open question.
8. **Should `> out 2> out` be refused?** NOTES.md lets the output and the reports share a file, as
   with `2>&1`. Opened twice like this, the sample's report overwrites most of the book, and the exit
   code is 1, which says that the output is complete.

The two questions that you've settled, on a redefined component and a selector after a code, behave
as README.md says.

### What was tried
- 3,000 chains of three editions against a model written for this review, in UTF-8 and Zupu, piped in
  random pieces. They had torn characters, selectors, stray codes, full dictionaries and forms on
  both sides of 1,024 bytes. The books, both lists, the exit codes, and each report's kind, line and
  byte all agreed.
- A list cut at every byte. Tables with CR LF, a cycle, odd spaces, UTF-16, a byte order mark in the
  middle, and 60,000 chained components.
- Links, pipes, folders and devices as files. Full, closed, slow and non-blocking outputs. Signals, a
  book that's cut short or replaced while it's read, the program piped into itself, and two at once.
- 66,000 forms of 1 KB, the last code and one row more, a 90 MB description, 50 MB of noise and a
  46 MB book in GBK. Each took under 3 s, and none panicked.

## 2027-01-08, at 5c6d9a8
A second look, where the review above didn't go. One slight bug, in speed, and no wrong answer that
the spec rules out. The bug above is still there, and its commands still show it.

### Bug, slight: `decode` is slower on ASCII than it was before `--utf8`
    yes 'Chen 17 born 1802' | head -n 10000000 > ascii.zp
    time zupu decode ascii.zp > /dev/null

- **The right answer:** no slower than at 7cf7c31, just before the option. TICKET.md says "Without
  `--utf8`, every answer is as before, and no slower", and so does rule 13 in NOTES.md.
- **What it did:** a median of 0.54 s against 0.45 s, and it was the slower in 39 of 41 pairs of
  runs. On the first 18 MB, callgrind counts 418 million instructions against 346 million, in both
  the ordinary build and the release.

That's 0.1 s in 180 MB, so you may well accept it. `decode` is no slower on Chinese text, even in
HTML, and I found no slowing in `convert` or `encode`.

### For the owner to decide
Each of these was seen, and may be as you want it. The numbers go on from those above.

9. **Should `--list` and `--new` replace a file that isn't a list?** `--new corrected.txt` reads as
   if it named the new book. With `convert --utf8 --earlier draw.tsv --list draw.tsv --new
   corrected.txt`, the program waits at the terminal. Ctrl-D then replaces the typed book with a
   list's header, and the exit code is 0. `--list book.txt` does so at once if standard input is
   empty, as it may be in a script.
10. **Is it all right that a forgotten table can split a name?** This goes further than the limit
    that you settled, which README.md gives for a list that "has that component unexpanded". Convert
    `⿰王⿰木木，⿰王林` with the table `林 ⿰木木`. The names share a code, and 林 is nowhere in the
    list. Make a second edition of the same book, and forget `--components`: ⿰王林 moves to U+F0001,
    with exit code 0. From then on the list is refused with the table, since two rows have one form.
    So forgetting the table is only caught if some row was first typed with a component.
11. **Should a book be able to mention an operator?** The preface `凡例：⿰表示左右，⿱表示上下。`
    comes out as `凡例：⟨F0000⟩左右，⟨F0001⟩上下。`, with exit code 0, and ⿰表示 is listed to be
    drawn. Punctuation after the operator keeps the text, but then every run exits with 1.
12. **Should a selector that has come apart from its name be reported?** Put a zero-width space, a
    line break or `</b>` between ⿰王邊 and U+E0100, and the variant gets the plain name's code, with
    exit code 0. The zero-width space can't be seen in proofreading. `〾⿰口土`, where 〾 is Unicode's
    mark for "like this, but not the same", also shares the code of ⿰口土, and keeps its 〾.
13. **Should an earlier list show that it's been altered?** If a tool normalizes it to NFC, the
    variant U+F91F becomes the plain 蘭 in both columns, and the list is accepted. The plain ⿰王蘭
    then gets the code that was drawn for the variant, and the variant gets a new one, with no report.
14. **Should a table with other line ends be refused?** If its lines end with U+2028, U+0085 or a
    vertical tab, a first line of `# parts` hides all the rest, as it once did with a CR alone.
    ⿰王林 and ⿰王⿰木木 get two codes, with exit code 0.

### What was tried
- 1,500 chains of seven editions against a new model, in which the table grows, loses a component or
  redefines one between editions. The books, both lists, which tables and lists were refused, and a
  refused list's line and code all agreed.
- The whole wording of the report for 37,559 unfinished descriptions: every one of up to seven
  operators and parts, from an operator of each size and a part with and without a selector.
- All three commands against 7cf7c31 on 1,000 books, many of them damaged. Every answer was the same.
- 1,500 editions of one list, eight at a time, some through a link, with 235 runs killed on the way.
  No row was lost, and no code was given twice.
- Ctrl-C and other signals to a whole pipeline, a terminal that hangs up, a socket that's reset, and
  a limit on file size during each save. The list stayed as it was each time.
- File names in GBK, of 255 bytes and with `/./` or `..`, odd options, a forgotten `--utf8`, and
  README.md's commands. Memory stayed under 10 MB through 60 MB of nothing but mistakes or damage.
