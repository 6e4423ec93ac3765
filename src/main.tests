// These tests run the real main on a simulated machine.

import sim
import server/scenarios {
  CommandResult, HostProcess, becomes_true, check_all_or_nothing, check_concurrent, read_file,
  remove_file, run_command, start_command, write_file,
}
import ./encoding
import ./helpers {
  convert_utf8, convert_zupu, earth_row, failure, header, king_row, no_names, not_a_definition,
  old_list, reported, run_zupu, scholar_row, water_row, with_tool, wood_table,
}

test "convert prints the book and saves the list" with scenarios {
  with_tool(() => {
    expect convert_zupu("", "book --components known")
      == CommandResult { stdout: "長子\n\u{F0000}，\u{F0000}。" }
    expect read_file("list") == "{header}U+F0000\t⿱⿰木木火\t2\t2\t⿱林火\n"
  })
}

test "what's kept as typed is reported, and the exit code is 1" with scenarios {
  with_tool(() => {
    ended = convert_zupu("⿰口土⿰口士\n⿰口", "--max-codes 1")
    expect ended.exit_code == 1 and ended.stdout == "\u{F0000}⿰口士\n⿰口"
    expect ended.stderr.lines() == [
      "zupu: line 1, byte 7: ⿰口士 has no code: the dictionary is full",
      "zupu: line 2, byte 15: ⿰口 is unfinished: ⿰ needs 1 more part",
    ]
    expect read_file("list") == "{header}U+F0000\t⿰口土\t1\t1\t⿰口土\n"
  })
}

test "a variant whose selector is damaged doesn't get the plain form's code" with scenarios {
  with_tool(() => {
    name: List<u8> = [0x80, 0xA7, 0xCE, 0xCB, 0xA9, 0xC2, 0xCA]  // ⿰王邊
    torn_selector: List<u8> = [0xB3, 0xD0, 0xC4]
    write_file("book", concat([name, ",", name, torn_selector, "\n"]))
    process = start_command("convert book --list list")
    expect process.wait_for_exit(1m) == 1
    expect process.stdout_bytes()
      == concat([encoding.encode("\u{F0000},"), name, torn_selector, "\n"])
    expect process.stderr().lines() == [
      "zupu: line 1, byte 8: ⿰王邊 has no code: damaged bytes follow it",
      "zupu: line 1, byte 15: these bytes aren't Zupu",
    ]
    expect read_file("list") == "{header}U+F0000\t⿰王邊\t1\t1\t⿰王邊\n"
  })
}

test "text comes out before the input has ended" with scenarios {
  with_tool(() => {
    process = start_command("convert --list list")
    process.type_bytes(encoding.encode("⿰口土，⿰口"))
    expect becomes_true(1s, () => process.stdout_bytes() == encoding.encode("\u{F0000}，"))
    process.type_bytes(encoding.encode("土"))
    process.close_input()
    expect process.wait_for_exit(1m) == 0
    expect process.stdout_bytes() == encoding.encode("\u{F0000}，\u{F0000}")
  })
}

test "a run that fails says why, and leaves the list alone" with scenarios {
  with_tool(() => {
    write_file("bad", "土 ⿱十一\n士 ⿱十一")
    expect run_command("convert book --list list --components bad") == failure(
      "components, line 2: 土 and 士 expand to the same form, so names with them would be merged"
    )
    expect run_command("convert lost --list list") == failure("lost: no such file or folder")
    expect run_command("convert book --list lost/list")
      == failure("lost/list: no such file or folder")
    expect convert_zupu("\u{F0000}")
      == failure("line 1, byte 0: this is already a code, so convert the book as it was typed")
    expect run_command("convert book --list list --max-codes 65535").exit_code == 2
    expect read_file("list") == old_list
  })
}

test "a table's lines may end with a CR alone" with scenarios {
  with_tool(() => {
    expect convert_zupu("⿰王森⿰王⿱木林", table: "# parts\r林 ⿰木木\r森 ⿱木林\r")
      == CommandResult { stdout: "\u{F0000}\u{F0000}" }
    write_file("list", old_list)
    expect convert_zupu(table: "林 ⿰木木\r森 ⿱木林\r") == CommandResult { stdout: no_names }
    expect convert_zupu(table: "# parts\r林 ⿰木木\r林 ⿱木木\r")
      == failure("components, line 3: 林 is defined twice")
    expect convert_zupu(table: "# parts\r\n林 ⿰木木 # a wood\r\r森 ⿱木林\n士 土\n")
      == failure("components, line 5: {not_a_definition}")
  })
}

test "a table with any other line end is refused, even if that's in a comment" with scenarios {
  with_tool(() => {
    (end, name) = each(
      ("\u{2028}", "U+2028"),
      ("\u{2029}", "U+2029"),
      ("\u{85}", "U+0085"),
      ("\u{B}", "U+000B"),
      ("\u{C}", "U+000C"),
    )
    for (table, line) in [
      ("# parts{end}林 ⿰木木{end}", 1),
      ("林{end}⿰木木", 1),
      ("林 ⿰木木\n{end}", 2),
      ("士 土\r\n\r林 ⿰木木 # a wood{end}\n\u{2028}", 3),
    ] {
      expect convert_zupu("⿰王林，⿰王⿰木木\n", table: table) == failure(
        "components, line {line}: {name} is a line end that a table can't have: use LF, CR LF or CR"
      )
      expect read_file("list") == old_list
    }
  })
}

test "a table may be typed with full-width spaces" with scenarios {
  with_tool(() => {
    wide = "\u{3000}"
    table = "{wide}林{wide}⿰木木{wide}\n{wide}\n森{wide} \t⿱木林{wide}# a forest\n"
    expect convert_zupu(table: table) == CommandResult { stdout: no_names }
    expect convert_zupu("⿰王森⿰王⿱木⿰木木", table: table)
      == CommandResult { stdout: "\u{F0000}\u{F0000}" }
    write_file("list", old_list)
    expect convert_zupu(table: "土{wide}⿱十一\r士{wide}⿱十一\r") == failure(
      "components, line 2: 土 and 士 expand to the same form, so names with them would be merged"
    )
    expect convert_zupu(table: "林 ⿰木{wide}木\n")
      == failure("components, line 1: {not_a_definition}")
  })
}

test "a book's lines end only at LF, however the table is typed" with scenarios {
  with_tool(() => {
    write_file("known", "林\u{3000}⿰木木\r")
    book = "a\rb\r\né\n"
    expect run_command("convert --list list --components known", input: book)
      == reported(book, "line 2, byte 5: these bytes aren't Zupu")
  })
}

test "the list can't replace an input" with scenarios {
  with_tool(() => {
    for input in ["./book", "known"] {
      expect run_command("convert book --components known --list {input}")
        == failure("--list needs a file of its own")
    }
  })
}

const unused_rows = "U+F0000\t⿰口土\t0\t0\t⿰口土\nU+F0001\t⿰王林\t0\t0\t⿰王林\n"

test "a name that's added near the start renumbers nothing" with scenarios {
  with_tool(() => {
    expect run_zupu("convert --list first", "⿰口土\n⿰王林").stdout == "\u{F0000}\n\u{F0001}"
    expect convert_zupu("⿰口士⿰王⿰木木", "--earlier first --components known")
      == CommandResult { stdout: "\u{F0002}\u{F0001}" }
    expect read_file("list")
      == header
        + "U+F0000\t⿰口土\t0\t0\t⿰口土\n"
        + "U+F0001\t⿰王林\t1\t1\t⿰王林\n"
        + "U+F0002\t⿰口士\t1\t1\t⿰口士\n"
  })
}

test "a converted book can be corrected and converted again" with scenarios {
  with_tool(() => {
    write_file("list", "{header}{earth_row}{king_row}")
    again = "convert --earlier list --list list --new new --components known"
    added = "U+F0002\t⿰口士\t1\t1\t⿰口士\n"
    converted = "\u{F0002}，\u{F0001}\n\u{F0001}"
    for (book, new_rows) in [("⿰口士，\u{F0001}\n⿰王⿰木木", added), (converted, "")] {
      expect run_zupu(again, book) == CommandResult { stdout: converted }
      expect read_file("new") == header + new_rows
      expect read_file("list")
        == header + "U+F0000\t⿰口土\t0\t0\t⿰口土\n" + "U+F0001\t⿰王林\t2\t1\t⿰王林\n" + added
    }
  })
}

test "an earlier code isn't a part" with scenarios {
  with_tool(() => {
    write_file("list", "{header}{earth_row}")
    expect convert_zupu("\n⿰王\u{F0000}", "--earlier list")
      == reported("\n⿰王\u{F0000}", "line 2, byte 1: ⿰王 is unfinished: ⿰ needs 1 more part")

    expect read_file("list") == "{header}U+F0000\t⿰口土\t1\t2\t⿰口土\n"
  })
}

test "any other code is refused, even one that the run has just given out" with scenarios {
  with_tool(() => {
    write_file("list", "{header}{earth_row}")
    for code in ['\u{F0001}', '\u{F0002}', '\u{FFFFD}'] {
      ended = convert_zupu("⿰口士\u{F0000}{code}", "--earlier list")
      expect ended.exit_code == 2
      expect ended.stderr
        == "zupu: line 1, byte 11: this is already a code, but not one of the earlier list's\n"
      expect read_file("list") == "{header}{earth_row}"
    }
  })
}

test "--max-codes counts the earlier rows, even unused ones" with scenarios {
  with_tool(() => {
    write_file("list", "{header}{earth_row}{king_row}")
    expect convert_zupu("⿰口士", "--earlier list --max-codes 2")
      == reported("⿰口士", "line 1, byte 0: ⿰口士 has no code: the dictionary is full")

    expect convert_zupu(no_names, "--earlier list --max-codes 1 --components known")
      == failure("earlier list, line 3: there are more rows than --max-codes allows")
    expect read_file("list") == "{header}{unused_rows}"
  })
}

test "an earlier list may have a byte order mark, empty lines and any line ends" with scenarios {
  with_tool(() => {
    for end in ["\n", "\r\n", "\r"] {
      typed = "\u{FEFF}" + "\n{header}\n{earth_row}{king_row}".replace("\n", end)
      for list in [typed[..], typed.trim_end()] {
        expect convert_zupu(table: wood_table, earlier: list) == CommandResult { stdout: no_names }
        expect read_file("list") == "{header}{unused_rows}"
      }

      expect convert_zupu(table: wood_table, earlier: "{typed}\r\r\n{earth_row}")
        == failure("earlier list, line 8: expected the code U+F0002")
    }
  })
}

test "an earlier list's variants and arrangements stay apart" with scenarios {
  with_tool(() => {
    list = header
      + "U+F0000\t⿰王林\t0\t0\t⿰王林\n"
      + "U+F0001\t⿰王林\u{E0100}\t2\t5\t⿰王林\u{E0100}\n"
      + "U+F0002\t⿲王木木\t1\t6\t⿲王木木\n"
    expect convert_zupu(table: wood_table, earlier: list) == CommandResult { stdout: no_names }
    expect convert_zupu("⿲王木木⿰王林\u{E0100}", "--earlier list --components known")
      == CommandResult { stdout: "\u{F0002}\u{F0001}" }
  })
}

test "an earlier list that's at fault stops the run before any output" with scenarios {
  with_tool(() => {
    expect convert_zupu(
      table: wood_table,
      earlier: "{header}{earth_row}{king_row}U+F0002\t⿰王⿰木木\t1\t9\t⿰王⿰木木\n",
    ) == failure("earlier list, line 4: by today's table, U+F0001 and U+F0002 have the same form")
    expect convert_zupu(earlier: "{header}{earth_row}U+F0001\t⿰王⿰木木\t1\t7\t⿰王林\n")
      == failure(
        "earlier list, line 3: by today's table, the form of U+F0001 isn't what it was first typed as"
      )
    expect convert_zupu(earlier: "{header}{earth_row}\nU+F0002\t⿰口士\t1\t3\t⿰口士\n")
      == failure("earlier list, line 4: expected the code U+F0001")
    long = "{"⿾".repeat(1021)}林"
    expect convert_zupu(table: wood_table, earlier: "{header}U+F0000\t{long}\t1\t1\t{long}")
      == failure("earlier list, line 2: U+F0000 expands to more than 1024 bytes")
    expect convert_zupu(table: wood_table, earlier: "{header}U+F0000") == failure(
      "earlier list, line 2: expected a code, a finished description, two whole numbers and a "
        + "finished description, with tabs"
    )
    expect convert_zupu(table: wood_table, earlier: "") == failure(
      "earlier list, line 1: expected the header, with tabs: "
        + "code, form, uses, first line, first typed as"
    )
    expect run_command("convert book --earlier lost --list lost")
      == failure("lost: no such file or folder")
    expect read_file("list") == old_list and read_file("lost") is none
  })
}

test "--new has just the header if nothing was added" with scenarios {
  with_tool(() => {
    write_file("list", "\u{FEFF}{header}{earth_row}{king_row}".replace("\n", "\r\n").trim_end())
    expect convert_zupu(no_names, "--earlier list --new new --max-codes 2 --components known")
      == CommandResult { stdout: no_names }
    expect run_zupu("encode new") == CommandResult { stdout: header }
  })
}

test "every row of a first edition is new" with scenarios {
  with_tool(() => {
    expect convert_zupu("", "book --new new --components known").exit_code == 0
    expect read_file("new") == "{header}U+F0000\t⿱⿰木木火\t2\t2\t⿱林火\n"
    expect read_file("new") == read_file("list")
  })
}

test "--new needs a file of its own, even if that doesn't exist yet" with scenarios {
  with_tool(() => {
    write_file("list", header)
    for new in ["./draw", "book", "known", "list"] {
      expect run_command("convert book --components known --earlier list --list draw --new {new}")
        == failure("--new needs a file of its own")
    }

    expect run_zupu("convert --list draw --new ./draw", no_names)
      == failure("--new needs a file of its own")
    expect read_file("draw") is none
  })
}

test "a run that fails saves neither list" with scenarios {
  with_tool(() => {
    write_file("list", "{header}{earth_row}")
    write_file("new", old_list)
    again = "convert --earlier list --list list"
    expect run_zupu("{again} --new new", "⿰口士\u{F0001}").exit_code == 2
    expect run_command("{again} book --new lost/new") == failure("lost/new: no such file or folder")
    expect read_file("list") == "{header}{earth_row}" and read_file("new") == old_list
  })
}

// Otherwise the next run would take those rows for earlier ones, and nobody would draw them.
test "whatever fails, the list has no added row until --new does" with scenarios {
  with_tool(() => {
    added = "U+F0001\t⿱⿰木木火\t2\t2\t⿱林火\n"
    write_file("list", "{header}{earth_row}")
    write_file("new", old_list)
    var exit_code: Int? = none
    simulate(() => {
      exit_code = start_command(
        "convert book --earlier list --list list --new new --components known"
      ).wait_for_exit(1m)
    })

    expect read_file("new") == old_list or read_file("new") == "{header}{added}"
    if exit_code == 0 or read_file("list") != "{header}{earth_row}" {
      expect read_file("list") == "{header}U+F0000\t⿰口土\t0\t0\t⿰口土\n{added}"
      expect read_file("new") == "{header}{added}"
    }
  })
}

test "whatever fails, the list is the old one or the new one" with scenarios {
  with_tool(() => check_all_or_nothing("convert book --list list"))
}

test "whatever fails, a list that's also the earlier one is never lost" with scenarios {
  with_tool(() => {
    write_file("list", "{header}{earth_row}")
    check_all_or_nothing("convert book --earlier list --list list")
  })
}

test "two runs at once leave one whole list" with scenarios {
  with_tool(() => {
    check_concurrent("convert book --list list", "convert book --list list --components known")
  })
}

test "two editions at once never give one code to two forms" with scenarios {
  with_tool(() => {
    write_file("list", "{header}{earth_row}")
    write_file("other", encoding.encode("⿰口士"))
    check_concurrent(
      "convert book --earlier list --list list",
      "convert other --earlier list --list list",
      busy: ["another run"],
    )
  })
}

test "a list is in use until its edition has ended, however that ends" with scenarios {
  with_tool(() => {
    write_file("list", "{header}{earth_row}")
    again = "convert --earlier list --list list"
    first = start_command(again)
    first.type_bytes(encoding.encode("⿰口士，"))
    expect becomes_true(1s, () => first.stdout_bytes() == encoding.encode("\u{F0001}，"))
    expect run_zupu(again, "⿰王林") == failure("another run is making an edition with this --list")
    first.signal(:kill)
    _ = first.wait_for_exit(1m)
    expect run_zupu(again, "⿰王林") == CommandResult { stdout: "\u{F0001}" }
  })
}

test "--utf8 converts the sample and its next edition, each in one step" with scenarios {
  with_tool(() => {
    write_file("known", "林 ⿰木木\n森 ⿱木林\n")
    write_file(
      "book",
      "陳氏族譜\n十七世⿰王森公，字德遠。\n長子⿰口土，次子⿰口士。\n"
        + "⿰王⿱木林公葬於祖山。\n三子⿱⿰日，早卒。\n",
    )
    expect convert_utf8("", "book --components known") == reported(
      "陳氏族譜\n十七世\u{F0000}公，字德遠。\n長子\u{F0001}，次子\u{F0002}。\n"
        + "\u{F0000}公葬於祖山。\n三子⿱⿰日，早卒。\n",
      "line 5, byte 127: ⿱⿰日 is unfinished: "
        + "⿰ needs 1 more part, then ⿱ needs 1 more part",
    )

    corrected = "始祖⿰火土，\u{F0002}，⿰王⿱木⿰木木。\n三子⿱⿰日月木，早卒。\n"
    expect convert_utf8(corrected, "--components known --earlier list --new new")
      == CommandResult { stdout: "始祖\u{F0003}，\u{F0002}，\u{F0000}。\n三子\u{F0004}，早卒。\n" }
    expect read_file("new")
      == "{header}U+F0003\t⿰火土\t1\t1\t⿰火土\nU+F0004\t⿱⿰日月木\t1\t2\t⿱⿰日月木\n"
  })
}

test "--utf8 keeps variants apart, and other text as it was" with scenarios {
  with_tool(() => {
    remove_file("list")
    expect convert_utf8("Chén 진 𠀀：⿰王𠀀，⿰王𠀀\u{E0100}，⿰王𠀀\u{FE00}，㇯木一，⿰王𠀀")
      == CommandResult {
        stdout: "Chén 진 𠀀：\u{F0000}，\u{F0001}，\u{F0002}，\u{F0003}，\u{F0000}",
      }

    for book in ["", "\u{FEFF}"] {
      remove_file("list")
      expect convert_utf8(book) == CommandResult { stdout: book }
    }
  })
}

test "--utf8 counts the UTF-8 book's bytes, even those of a byte order mark" with scenarios {
  with_tool(() => {
    unfinished = "⿱日 is unfinished: ⿱ needs 1 more part"
    remove_file("list")
    expect convert_utf8("長子⿰口土，三子⿱日。")
      == reported("長子\u{F0000}，三子⿱日。", "line 1, byte 24: {unfinished}")
    remove_file("list")
    expect convert_utf8("\u{FEFF}é⿰口土\r\n𠀀⿱日\r\n")
      == reported("\u{FEFF}é\u{F0000}\r\n𠀀⿱日\r\n", "line 2, byte 20: {unfinished}")
    remove_file("list")
    expect convert_utf8("⿰口土，⿰口士，⿰口土\n", "--max-codes 1") == reported(
      "\u{F0000}，⿰口士，\u{F0000}\n",
      "line 1, byte 12: ⿰口士 has no code: the dictionary is full",
    )

    refusal = "this is already a code, so convert the book as it was typed"
    remove_file("list")
    expect convert_utf8("\u{F0000}公\n") == failure("line 1, byte 0: {refusal}")
    remove_file("list")
    expect convert_utf8("é⿰口土\u{F0000}").stderr == "zupu: line 1, byte 11: {refusal}\n"
  })
}

test "--utf8 still measures an entry in Zupu" with scenarios {
  with_tool(() => {
    fits = "{"⿾".repeat(1021)}木"
    expect convert_utf8("{fits}\n⿾{fits}\n") == reported(
      "\u{F0000}\n⿾{fits}\n",
      "line 2, byte 3067: a description has no code: it expands to more than 1024 bytes",
    )
  })
}

test "--utf8 doesn't give the plain form's code to a variant with a torn selector" with scenarios {
  with_tool(() => {
    kept = concat([",⿰王邊", [0xF3, 0xA0, 0x84], "\n"])
    write_file("book", concat(["⿰王邊", kept]))
    process = start_command("convert book --utf8 --list list")
    expect process.wait_for_exit(1m) == 1
    expect process.stdout_bytes() == concat(["\u{F0000}", kept])
    expect process.stderr().lines() == [
      "zupu: line 1, byte 10: ⿰王邊 has no code: damaged bytes follow it",
      "zupu: line 1, byte 19: these bytes aren't UTF-8",
    ]
    expect read_file("list") == "{header}U+F0000\t⿰王邊\t1\t1\t⿰王邊\n"
  })
}

test "a list that's made in either encoding serves as the earlier one in the other" with scenarios {
  with_tool(() => {
    expect convert_utf8("⿰口土") == CommandResult { stdout: "\u{F0000}" }
    expect convert_zupu("⿰王林⿰口土", "--earlier list")
      == CommandResult { stdout: "\u{F0001}\u{F0000}" }
    in_zupu = read_file("list")
    expect convert_utf8("⿰王林⿰口土", "--earlier list")
      == CommandResult { stdout: "\u{F0001}\u{F0000}" }
    expect read_file("list") == in_zupu
  })
}

fn not_a_list(option: Str) -> CommandResult {
  failure("{option} names a file that's not a list, and saving would replace it")
}

test "a typed book that's named as --new or --list isn't replaced" with scenarios {
  with_tool(() => {
    book = "長子⿰口士，次子⿰水水。\n"
    write_file("list", "{header}{earth_row}{king_row}")
    write_file("corrected", book)
    expect convert_utf8("", "--earlier list --new corrected") == not_a_list("--new")
    expect run_command("convert --utf8 --list corrected") == not_a_list("--list")
    expect read_file("corrected") == book and read_file("list") == "{header}{earth_row}{king_row}"
  })
}

// Starts a run, and returns once it's waiting for more of its book.
fn start_waiting(options: Str) -> HostProcess {
  process = start_command("convert --utf8 {options}")
  process.type_text("。")
  expect becomes_true(1s, () => process.stdout() == "。")
  process
}

// Leaves out the output, which is to be discarded if the run fails.
fn finish(process: HostProcess, rest: Str = "") -> CommandResult {
  process.type_text(rest)
  process.close_input()
  exit_code = process.wait_for_exit(1m) else panic("it didn't finish")
  CommandResult { exit_code, stderr: process.stderr() }
}

// What a file might be made of. Some of these are nearly a list.
table Scrap | text: Str {
  heading   | "code\tform\tuses\tfirst line\tfirst typed as"
  lf        | "\n"
  cr        | "\r"
  mark      | "\u{FEFF}"
  space     | " "
  torn      | "code\tform"
  row       | "U+F0000\t⿰口土\t4\t2\t⿰口土"
  prose     | "長子⿰口士。"
}

type Scraps = List<Scrap> where it.size <= 3

fn joined(scraps: Scraps) -> Text { scraps.map(scrap => scrap.text).join("") }

test "just an empty file, or one that --earlier takes for a list, is replaced" (
  before: Scraps,
  has_heading: Bool,
  after: Scraps,
) with scenarios {
  set_time_limit(120s)
  with_tool(() => {
    contents = joined(before) + (if has_heading { Scrap.heading.text } else { "" }) + joined(after)
    write_file("file", contents)
    as_earlier = run_command("convert --earlier file --list /dev/null")
    may_replace = contents.is_empty() or not as_earlier.stderr.contains("expected the header")

    for (option, other) in [("--new", "--list"), ("--list", "--new")] {
      write_file("file", contents)
      ended = run_command("convert --utf8 {option} file {other} other", input: no_names)
      expect (ended == not_a_list(option)) == not may_replace
      if ended.exit_code != 0 { expect read_file("file") == contents }
      if not may_replace { expect read_file("other") is none }
    }

    // The same goes for a file that's put there while the run waits for its book.
    write_file("file", "")
    waiting = start_waiting("--list last --new file")
    write_file("file", contents)
    expect finish(waiting) == if may_replace { CommandResult {} } else { not_a_list("--new") }
    expect read_file("file") == if may_replace { header } else { contents }
    expect (read_file("last") is not none) == may_replace
  })
}

fn would_lose(line: Int) -> CommandResult {
  failure(
    "saving --list would lose the row on its line {line}: "
      + "give that file as --earlier, or delete it to start afresh"
  )
}

test "a newer --earlier may replace a list, and --new may replace any" with scenarios {
  with_tool(() => {
    write_file("second", "{header}{earth_row}{scholar_row}")
    write_file("list", "\u{FEFF}\n{header}U+F0000\t⿰口土\t9\t7\t⿰口土\n".replace("\n", "\r\n"))
    write_file("new", "{header}U+F0005\t⿰金金\t1\t1\t⿰金金\n")
    expect convert_utf8("⿰火火，⿰口士\n", "--earlier second --new new")
      == CommandResult { stdout: "\u{F0002}，\u{F0001}\n" }
    expect read_file("new") == "{header}U+F0002\t⿰火火\t1\t1\t⿰火火\n"

    write_file("corrected", "長子⿰口士，次子⿰水水。\n")
    write_file("list", "{header}{earth_row}{scholar_row}")
    expect convert_utf8("", "corrected --earlier list --new new")
      == CommandResult { stdout: "長子\u{F0001}，次子\u{F0002}。\n" }

    write_file("list", header)
    write_file("new", "")
    expect convert_utf8("⿰口士\n", "--new new") == CommandResult { stdout: "\u{F0000}\n" }
  })
}

test "a shared file, a table or an earlier list is refused before what's replaced" with scenarios {
  with_tool(() => {
    write_file("list", each("長子", "{header}{earth_row}"))
    write_file("bad", "士 土")
    expect convert_utf8("", "book --new book") == failure("--new needs a file of its own")
    expect convert_utf8("", "--components bad --new book")
      == failure("components, line 1: {not_a_definition}")
    expect convert_utf8("", "--earlier bad --new book").stderr
      .starts_with("zupu: earlier list, line 1")
  })
}

test "forgetting --earlier, or naming the wrong list, loses no drawn row" with scenarios {
  with_tool(() => {
    write_file("list", "{header}{earth_row}{scholar_row}")
    write_file("older", "{header}{earth_row}")
    write_file("other", "{header}{earth_row}{water_row}")
    expect convert_utf8("⿰口士\n") == would_lose(2)
    expect convert_utf8("⿰水水\n", "--earlier older") == would_lose(3)
    expect convert_utf8("⿰水水\n", "--earlier other") == would_lose(3)
    expect read_file("list") == "{header}{earth_row}{scholar_row}"
  })
}

// By the table, the first two are one form, though their texts differ.
table Form    | text: Str {
  king        | "⿰王林"
  spelled_out | "⿰王⿰木木"
  variant     | "⿰王林\u{E0100}"
  earth       | "⿰口土"
}

table Ending | text: Str {
  lf         | "\n"
  cr_lf      | "\r\n"
  cr         | "\r"
}

type Slip = code(Position) | form(Form) | lower_case | no_uses | unfinished | extra_field
type Position = Int where 0 <= it <= 3

// A row of the list that's replaced. But for its slip, it's one of the earlier list's.
data OldRow { position: Position, slip: Slip?, end: Ending, has_gap: Bool }
type OldRows = List<OldRow> where it.size <= 4

fn OldRow.text(self, forms: [Form]) -> Text {
  position = if @slip is some(:code(other)) { other } else { @position }
  form = if @slip is some(:form(other)) { other } else { forms[@position % forms.size] }
  row = "U+F000{position}\t{form.text}\t9\t7\t{form.text}"
  match @slip {
    some(:lower_case) => row.lower_ascii()
    some(:no_uses) => row.replace("\t9", "\t")
    some(:unfinished) => row.replace("\t7\t", "\t7\t⿰")
    some(:extra_field) => "{row}\t"
    else => copy row
  }
}

test "a list is replaced just when every row keeps its code and form" (
  rows: OldRows,
  earlier_count: Position?,
) with scenarios {
  set_time_limit(120s)
  with_tool(() => {
    forms: List<Form> = [:king, :variant, :earth]
    var earlier_rows = List<Text>()
    for position, form in forms.first_items(earlier_count else 0) {
      earlier_rows.push("U+F000{position}\t{form.text}\t9\t7\t{form.text}")
    }

    var list = "\u{FEFF}\r\n{header}", line = 2, first_lost: Int? = none
    for row in rows {
      line += 1
      if first_lost is none and not earlier_rows.has(row.text(forms)) { first_lost = line }
      list.add(row.text(forms) + row.end.text.repeat(if row.has_gap { 2 } else { 1 }))
      if row.has_gap { line += 1 }
    }

    write_file("earlier", header + earlier_rows.join("\n").replace("\t9\t7", "\t1\t2"))
    write_file("list", list)
    earlier_option = if earlier_count is none { "" } else { "--earlier earlier" }
    ended = convert_utf8("⿰水水", "--components known --new new {earlier_option}")
    if first_lost is some(lost) {
      expect ended == would_lose(lost)
      expect read_file("list") == list and read_file("new") is none
    } else {
      expect ended.exit_code == 0
      saved = read_file("list") else panic("the list is gone")
      expect rows.all(row => saved.contains(row.text(forms).replace("\t9\t7", "\t0\t0")))
    }
  })
}

fn changed() -> CommandResult {
  failure("--list changed during the run, or another run is saving it")
}

// Puts another file in the list's place, as an editor or a sync tool would.
fn move_in(list: Str) {
  remove_file("list")
  write_file("list", list)
}

test "a run that waits doesn't give away a code that another has given since" with scenarios {
  with_tool(() => {
    write_file("list", "{header}{earth_row}")
    waiting = start_waiting("--earlier list --list list --new new")
    move_in("{header}{earth_row}")
    expect convert_utf8("⿰水水", "--earlier list --new new")
      == CommandResult { stdout: "\u{F0001}" }
    saved = read_file("list")
    expect finish(waiting, "⿰金金") == changed()
    expect read_file("list") == saved and read_file("new") == "{header}{water_row}"
  })
}

test "a run that waits doesn't replace a list that another has created" with scenarios {
  with_tool(() => {
    remove_file("list")
    waiting = start_waiting("--list list --new new")
    expect convert_utf8("⿰水水") == CommandResult { stdout: "\u{F0000}" }
    saved = read_file("list")
    expect finish(waiting, "⿰金金") == changed()
    expect read_file("list") == saved and read_file("new") is none
  })
}

// Each way that a run may find its list, and be allowed to replace it.
table Start    | list: Str?           | options: Str {
  missing      | none                 | ""
  empty        | ""                   | ""
  no_rows      | header               | ""
  missing_next | none                 | "--earlier earlier"
  older        | header               | "--earlier earlier"
  own          | (header + earth_row) | "--earlier list"
}

fn Start.set_up(self) {
  write_file("earlier", "{header}{earth_row}")
  write_file("new", old_list)
  remove_file("list")
  if @list is some(list) { write_file("list", list) }
}

test "two runs at once end as they would one after the other, however they start" with scenarios {
  with_tool(() => {
    start = each(Start.all)
    start.set_up()
    command = "convert --utf8 --list list --new new {start.options}"
    check_concurrent(
      command,
      command,
      busy: ["another run"],
      first_input: "⿰金金",
      second_input: "⿰水水",
    )
  })
}

test "whatever becomes of the list while a run waits, the run leaves it alone" with scenarios {
  with_tool(() => {
    start = each(Start.all)
    start.set_up()
    waiting = start_waiting("--list list --new new {start.options}")
    list =
      each("{header}{earth_row}{water_row}", "{header}{earth_row.replace("土", "士")}", "長子", "")
    match each(0..3) {
      0 => write_file("list", list)
      1 => move_in(list)
      else => remove_file("list")
    }

    found = read_file("list")
    if found == start.list { return }
    expect finish(waiting, "⿰金金") == changed()
    expect read_file("list") == found and read_file("new") == old_list
  })
}

// No system can look at a file and replace it in one step, so there has to be one such moment.
test "a list that's moved in is only lost just before it's replaced" with scenarios {
  with_tool(() => {
    newer = "{header}{earth_row}{water_row}"
    var losses = 0, operation = 1
    loop {
      Start.own.set_up()
      (ended, moved) = sim.pause_at_file_operation(
        operation,
        1m,
        () => convert_utf8("⿰金金", "--earlier list --new new"),
        _ => move_in(newer),
      )

      if moved is none { break }
      if ended.exit_code != 0 {
        expect CommandResult { ..ended, stdout: "" } == changed() and read_file("list") == newer
      }

      if read_file("list")?.contains("U+F0001\t⿰水水") != true { losses += 1 }
      operation += 1
    }

    expect losses == 1
  })
}

test "an option that takes a value can't be given twice, however it's written" with scenarios {
  with_tool(() => {
    write_file("earlier", header)
    write_file("other", "明 ⿰日月")
    all = "--list list --components known --earlier earlier --new new --max-codes 9"
    for (option, value) in [
      ("--components", "other"),
      ("--components", "known"),
      ("--list", "list"),
      ("--earlier", "earlier"),
      ("--new", "new"),
      ("--max-codes", "9"),
    ] {
      for again in ["{option} {value}", "{option}={value}"] {
        ended = run_command("convert --utf8 {all} {again}", input: "⿰王林，⿰王⿰木木\n")
        expect ended.exit_code == 2 and ended.stdout == ""
        expect ended.stderr.contains("{option} was given twice")
      }
    }

    expect read_file("list") == old_list and read_file("new") is none
    expect convert_utf8("⿰王林", "--utf8") == CommandResult { stdout: "\u{F0000}" }
  })
}

test "encode and decode carry text to and from UTF-8" with scenarios {
  with_tool(() => {
    expect run_zupu("encode known") == CommandResult { stdout: "林 ⿰木木" }
    expect run_command("decode book") == CommandResult { stdout: "長子\n⿱林火，⿱⿰木木火。" }
    expect run_command("decode", input: [0xFF, 0x80])
      == reported("\u{FFFD}⿰", "U+FFFD stands for 1 byte that couldn't be read as Zupu")
  })
}
