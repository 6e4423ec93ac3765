// What the real main may replace, and what it leaves if it fails. races.tests has the runs whose
// list is changed by another.

import server/scenarios {
  CommandResult, check_all_or_nothing, read_file, run_command, start_command, write_file,
}
import ./helpers {
  convert_utf8, earth_row, failure, finish, header, king_row, no_names, not_a_definition, old_list,
  run_zupu, scholar_row, start_waiting, water_row, with_tool,
}

fn not_a_list(option: Str) -> CommandResult {
  failure("{option} names a file that's not a list, and saving would replace it")
}

fn would_lose(line: Int) -> CommandResult {
  failure(
    "saving --list would lose the row on its line {line}: "
      + "give that file as --earlier, or delete it to start afresh"
  )
}

// Each list needs a file of its own.

test "the list can't replace an input" with scenarios {
  with_tool(() => {
    for input in ["./book", "known"] {
      expect run_command("convert book --components known --list {input}")
        == failure("--list needs a file of its own")
    }
  })
}

test "--new needs a file of its own, even if that doesn't exist yet" with scenarios {
  with_tool(() => {
    write_file("list", header)
    for new in ["./draw", "book", "known", "list"] {
      expect run_command("convert book --components known --earlier list --list draw --new {new}")
        == failure("--new needs a file of its own")
    }

    expect run_zupu("convert --list draw --new ./draw", no_names)
      == failure("--new needs a file of its own")
    expect read_file("draw") is none
  })
}

test "a shared file, a table or an earlier list is refused before what's replaced" with scenarios {
  with_tool(() => {
    write_file("list", each("長子", "{header}{earth_row}"))
    write_file("bad", "士 土")
    expect convert_utf8("", "book --new book") == failure("--new needs a file of its own")
    expect convert_utf8("", "--components bad --new book")
      == failure("components, line 1: {not_a_definition}")
    expect convert_utf8("", "--earlier bad --new book").stderr
      .starts_with("zupu: earlier list, line 1")
  })
}

// Only a list is replaced.

test "a typed book that's named as --new or --list isn't replaced" with scenarios {
  with_tool(() => {
    book = "長子⿰口士，次子⿰水水。\n"
    write_file("list", "{header}{earth_row}{king_row}")
    write_file("corrected", book)
    expect convert_utf8("", "--earlier list --new corrected") == not_a_list("--new")
    expect run_command("convert --utf8 --list corrected") == not_a_list("--list")
    expect read_file("corrected") == book and read_file("list") == "{header}{earth_row}{king_row}"
  })
}

test "a file of just a line end is not a list, which is said before a lost row" with scenarios {
  with_tool(() => {
    write_file("list", "{header}{earth_row}")
    write_file("new", "\n")
    expect convert_utf8("⿰口士\n", "--new new") == not_a_list("--new")
  })
}

// What a file might be made of. Some of these are nearly a list.
table Scrap | text: Str {
  heading   | "code\tform\tuses\tfirst line\tfirst typed as"
  lf        | "\n"
  cr        | "\r"
  mark      | "\u{FEFF}"
  space     | " "
  torn      | "code\tform"
  row       | "U+F0000\t⿰口土\t4\t2\t⿰口土"
  prose     | "長子⿰口士。"
}

type Scraps = List<Scrap> where it.size <= 3

fn joined(scraps: Scraps) -> Text { scraps.map(scrap => scrap.text).join("") }

test "just an empty file, or one that --earlier takes for a list, is replaced" (
  before: Scraps,
  has_heading: Bool,
  after: Scraps,
) with scenarios {
  set_time_limit(120s)
  with_tool(() => {
    contents = joined(before) + (if has_heading { Scrap.heading.text } else { "" }) + joined(after)
    write_file("file", contents)
    as_earlier = run_command("convert --earlier file --list /dev/null")
    may_replace = contents.is_empty() or not as_earlier.stderr.contains("expected the header")

    for (option, other) in [("--new", "--list"), ("--list", "--new")] {
      write_file("file", contents)
      ended = run_command("convert --utf8 {option} file {other} other", input: no_names)
      expect (ended == not_a_list(option)) == not may_replace
      if ended.exit_code != 0 { expect read_file("file") == contents }
      if not may_replace { expect read_file("other") is none }
    }

    // The same goes for a file that's put there while the run waits for its book.
    write_file("file", "")
    waiting = start_waiting("--list last --new file")
    write_file("file", contents)
    expect finish(waiting) == if may_replace { CommandResult {} } else { not_a_list("--new") }
    expect read_file("file") == if may_replace { header } else { contents }
    expect (read_file("last") is not none) == may_replace
  })
}

// No row is lost.

test "a newer --earlier may replace a list, and --new may replace any" with scenarios {
  with_tool(() => {
    write_file("second", "{header}{earth_row}{scholar_row}")
    write_file("list", "\u{FEFF}\n{header}U+F0000\t⿰口土\t9\t7\t⿰口土\n".replace("\n", "\r\n"))
    write_file("new", "{header}U+F0005\t⿰金金\t1\t1\t⿰金金\n")
    expect convert_utf8("⿰火火，⿰口士\n", "--earlier second --new new")
      == CommandResult { stdout: "\u{F0002}，\u{F0001}\n" }
    expect read_file("new") == "{header}U+F0002\t⿰火火\t1\t1\t⿰火火\n"

    write_file("corrected", "長子⿰口士，次子⿰水水。\n")
    write_file("list", "{header}{earth_row}{scholar_row}")
    expect convert_utf8("", "corrected --earlier list --new new")
      == CommandResult { stdout: "長子\u{F0001}，次子\u{F0002}。\n" }

    write_file("list", header)
    write_file("new", "")
    expect convert_utf8("⿰口士\n", "--new new") == CommandResult { stdout: "\u{F0000}\n" }
  })
}

test "forgetting --earlier, or naming the wrong list, loses no drawn row" with scenarios {
  with_tool(() => {
    write_file("list", "{header}{earth_row}{scholar_row}")
    write_file("older", "{header}{earth_row}")
    write_file("other", "{header}{earth_row}{water_row}")
    expect convert_utf8("⿰口士\n") == would_lose(2)
    expect convert_utf8("⿰水水\n", "--earlier older") == would_lose(3)
    expect convert_utf8("⿰水水\n", "--earlier other") == would_lose(3)
    expect read_file("list") == "{header}{earth_row}{scholar_row}"
  })
}

test "a row that's cut short would be lost, and its line is counted by any end" with scenarios {
  with_tool(() => {
    write_file("earlier", "{header}{earth_row}{scholar_row}")
    write_file(
      "list",
      "\u{FEFF}\r{header.trim_end()}\r\nU+F0001\t⿰口士\t0\t0\t⿰口士\r\rU+F0000\t⿰口土\t1\t1\n",
    )
    expect convert_utf8("⿰口士\n", "--earlier earlier") == would_lose(5)
  })
}

// By the table, the first two are one form, though their texts differ.
table Form    | text: Str {
  king        | "⿰王林"
  spelled_out | "⿰王⿰木木"
  variant     | "⿰王林\u{E0100}"
  earth       | "⿰口土"
}

table Ending | text: Str {
  lf         | "\n"
  cr_lf      | "\r\n"
  cr         | "\r"
}

type Slip = code(Position) | form(Form) | lower_case | no_uses | unfinished | extra_field
type Position = Int where 0 <= it <= 3

// A row of the list that's replaced. But for its slip, it's one of the earlier list's.
data OldRow { position: Position, slip: Slip?, end: Ending, has_gap: Bool }
type OldRows = List<OldRow> where it.size <= 4

fn OldRow.text(self, forms: [Form]) -> Text {
  position = if @slip is some(:code(other)) { other } else { @position }
  form = if @slip is some(:form(other)) { other } else { forms[@position % forms.size] }
  row = "U+F000{position}\t{form.text}\t9\t7\t{form.text}"
  match @slip {
    some(:lower_case) => row.lower_ascii()
    some(:no_uses) => row.replace("\t9", "\t")
    some(:unfinished) => row.replace("\t7\t", "\t7\t⿰")
    some(:extra_field) => "{row}\t"
    else => copy row
  }
}

test "a list is replaced just when every row keeps its code and form" (
  rows: OldRows,
  earlier_count: Position?,
) with scenarios {
  set_time_limit(120s)
  with_tool(() => {
    forms: List<Form> = [:king, :variant, :earth]
    var earlier_rows = List<Text>()
    for position, form in forms.first_items(earlier_count else 0) {
      earlier_rows.push("U+F000{position}\t{form.text}\t9\t7\t{form.text}")
    }

    var list = "\u{FEFF}\r\n{header}", line = 2, first_lost: Int? = none
    for row in rows {
      line += 1
      if first_lost is none and not earlier_rows.has(row.text(forms)) { first_lost = line }
      list.add(row.text(forms) + row.end.text.repeat(if row.has_gap { 2 } else { 1 }))
      if row.has_gap { line += 1 }
    }

    write_file("earlier", header + earlier_rows.join("\n").replace("\t9\t7", "\t1\t2"))
    write_file("list", list)
    earlier_option = if earlier_count is none { "" } else { "--earlier earlier" }
    ended = convert_utf8("⿰水水", "--components known --new new {earlier_option}")
    if first_lost is some(lost) {
      expect ended == would_lose(lost)
      expect read_file("list") == list and read_file("new") is none
    } else {
      expect ended.exit_code == 0
      saved = read_file("list") else panic("the list is gone")
      expect rows.all(row => saved.contains(row.text(forms).replace("\t9\t7", "\t0\t0")))
    }
  })
}

// A failure leaves each list whole.

test "a run that fails saves neither list" with scenarios {
  with_tool(() => {
    write_file("list", "{header}{earth_row}")
    write_file("new", old_list)
    again = "convert --earlier list --list list"
    expect run_zupu("{again} --new new", "⿰口士\u{F0001}").exit_code == 2
    expect run_command("{again} book --new lost/new") == failure("lost/new: no such file or folder")
    expect read_file("list") == "{header}{earth_row}" and read_file("new") == old_list
  })
}

// Otherwise the next run would take those rows for earlier ones, and nobody would draw them.
test "whatever fails, the list has no added row until --new does" with scenarios {
  with_tool(() => {
    added = "U+F0001\t⿱⿰木木火\t2\t2\t⿱林火\n"
    write_file("list", "{header}{earth_row}")
    write_file("new", old_list)
    var exit_code: Int? = none
    simulate(() => {
      exit_code = start_command(
        "convert book --earlier list --list list --new new --components known"
      ).wait_for_exit(1m)
    })

    expect read_file("new") == old_list or read_file("new") == "{header}{added}"
    if exit_code == 0 or read_file("list") != "{header}{earth_row}" {
      expect read_file("list") == "{header}U+F0000\t⿰口土\t0\t0\t⿰口土\n{added}"
      expect read_file("new") == "{header}{added}"
    }
  })
}

test "whatever fails, the list is the old one or the new one" with scenarios {
  with_tool(() => check_all_or_nothing("convert book --list list"))
}

test "whatever fails, a list that's also the earlier one is never lost" with scenarios {
  with_tool(() => {
    write_file("list", "{header}{earth_row}")
    check_all_or_nothing("convert book --earlier list --list list")
  })
}
