// Later editions of a book, made by the real main.

import server/scenarios { CommandResult, read_file, run_command, write_file }
import ./helpers {
  convert_utf8, convert_zupu, earth_row, failure, header, king_row, no_names, old_list, reported,
  run_zupu, with_tool, wood_table,
}

const unused_rows = "U+F0000\t⿰口土\t0\t0\t⿰口土\nU+F0001\t⿰王林\t0\t0\t⿰王林\n"

// What an edition makes of the earlier codes.

test "a name that's added near the start renumbers nothing" with scenarios {
  with_tool(() => {
    expect run_zupu("convert --list first", "⿰口土\n⿰王林").stdout == "\u{F0000}\n\u{F0001}"
    expect convert_zupu("⿰口士⿰王⿰木木", "--earlier first --components known")
      == CommandResult { stdout: "\u{F0002}\u{F0001}" }
    expect read_file("list")
      == header
        + "U+F0000\t⿰口土\t0\t0\t⿰口土\n"
        + "U+F0001\t⿰王林\t1\t1\t⿰王林\n"
        + "U+F0002\t⿰口士\t1\t1\t⿰口士\n"
  })
}

test "a converted book can be corrected and converted again" with scenarios {
  with_tool(() => {
    write_file("list", "{header}{earth_row}{king_row}")
    again = "convert --earlier list --list list --new new --components known"
    added = "U+F0002\t⿰口士\t1\t1\t⿰口士\n"
    converted = "\u{F0002}，\u{F0001}\n\u{F0001}"
    for (book, new_rows) in [("⿰口士，\u{F0001}\n⿰王⿰木木", added), (converted, "")] {
      expect run_zupu(again, book) == CommandResult { stdout: converted }
      expect read_file("new") == header + new_rows
      expect read_file("list")
        == header + "U+F0000\t⿰口土\t0\t0\t⿰口土\n" + "U+F0001\t⿰王林\t2\t1\t⿰王林\n" + added
    }
  })
}

test "an earlier code isn't a part" with scenarios {
  with_tool(() => {
    write_file("list", "{header}{earth_row}")
    expect convert_zupu("\n⿰王\u{F0000}", "--earlier list")
      == reported("\n⿰王\u{F0000}", "line 2, byte 1: ⿰王 is unfinished: ⿰ needs 1 more part")

    expect read_file("list") == "{header}U+F0000\t⿰口土\t1\t2\t⿰口土\n"
  })
}

test "a selector after an earlier code makes no new form" with scenarios {
  with_tool(() => {
    write_file("list", "{header}U+F0000\t⿰王林\t1\t7\t⿰王林\n")
    book = "⿰王⿰木木，\u{F0000}\u{E0100}，⿰口\u{F0000}，⿰口土\n"
    expect convert_utf8(book, "--earlier list --components known") == reported(
      "\u{F0000}，\u{F0000}\u{E0100}，⿰口\u{F0000}，\u{F0001}\n",
      "line 1, byte 29: ⿰口 is unfinished: ⿰ needs 1 more part",
    )
  })
}

test "any other code is refused, even one that the run has just given out" with scenarios {
  with_tool(() => {
    write_file("list", "{header}{earth_row}")
    for code in ['\u{F0001}', '\u{F0002}', '\u{FFFFD}'] {
      ended = convert_zupu("⿰口士\u{F0000}{code}", "--earlier list")
      expect ended.exit_code == 2
      expect ended.stderr
        == "zupu: line 1, byte 11: this is already a code, but not one of the earlier list's\n"
      expect read_file("list") == "{header}{earth_row}"
    }
  })
}

test "--max-codes counts the earlier rows, even unused ones" with scenarios {
  with_tool(() => {
    write_file("list", "{header}{earth_row}{king_row}")
    expect convert_zupu("⿰口士", "--earlier list --max-codes 2")
      == reported("⿰口士", "line 1, byte 0: ⿰口士 has no code: the dictionary is full")

    expect convert_zupu(no_names, "--earlier list --max-codes 1 --components known")
      == failure("earlier list, line 3: there are more rows than --max-codes allows")
    expect read_file("list") == "{header}{unused_rows}"
  })
}

test "a list that's made in either encoding serves as the earlier one in the other" with scenarios {
  with_tool(() => {
    expect convert_utf8("⿰口土") == CommandResult { stdout: "\u{F0000}" }
    expect convert_zupu("⿰王林⿰口土", "--earlier list")
      == CommandResult { stdout: "\u{F0001}\u{F0000}" }
    in_zupu = read_file("list")
    expect convert_utf8("⿰王林⿰口土", "--earlier list")
      == CommandResult { stdout: "\u{F0001}\u{F0000}" }
    expect read_file("list") == in_zupu
  })
}

// Reading the earlier list.

test "an earlier list may have a byte order mark, empty lines and any line ends" with scenarios {
  with_tool(() => {
    for end in ["\n", "\r\n", "\r"] {
      typed = "\u{FEFF}" + "\n{header}\n{earth_row}{king_row}".replace("\n", end)
      for list in [typed[..], typed.trim_end()] {
        expect convert_zupu(table: wood_table, earlier: list) == CommandResult { stdout: no_names }
        expect read_file("list") == "{header}{unused_rows}"
      }

      expect convert_zupu(table: wood_table, earlier: "{typed}\r\r\n{earth_row}")
        == failure("earlier list, line 8: expected the code U+F0002")
    }
  })
}

test "an earlier list's variants and arrangements stay apart" with scenarios {
  with_tool(() => {
    list = header
      + "U+F0000\t⿰王林\t0\t0\t⿰王林\n"
      + "U+F0001\t⿰王林\u{E0100}\t2\t5\t⿰王林\u{E0100}\n"
      + "U+F0002\t⿲王木木\t1\t6\t⿲王木木\n"
    expect convert_zupu(table: wood_table, earlier: list) == CommandResult { stdout: no_names }
    expect convert_zupu("⿲王木木⿰王林\u{E0100}", "--earlier list --components known")
      == CommandResult { stdout: "\u{F0002}\u{F0001}" }
  })
}

test "an earlier list that's at fault stops the run before any output" with scenarios {
  with_tool(() => {
    expect convert_zupu(
      table: wood_table,
      earlier: "{header}{earth_row}{king_row}U+F0002\t⿰王⿰木木\t1\t9\t⿰王⿰木木\n",
    ) == failure("earlier list, line 4: by today's table, U+F0001 and U+F0002 have the same form")
    expect convert_zupu(earlier: "{header}{earth_row}U+F0001\t⿰王⿰木木\t1\t7\t⿰王林\n")
      == failure(
        "earlier list, line 3: by today's table, the form of U+F0001 isn't what it was first typed as"
      )
    expect convert_zupu(earlier: "{header}{earth_row}\nU+F0002\t⿰口士\t1\t3\t⿰口士\n")
      == failure("earlier list, line 4: expected the code U+F0001")
    long = "{"⿾".repeat(1021)}林"
    expect convert_zupu(table: wood_table, earlier: "{header}U+F0000\t{long}\t1\t1\t{long}")
      == failure("earlier list, line 2: U+F0000 expands to more than 1024 bytes")
    expect convert_zupu(table: wood_table, earlier: "{header}U+F0000") == failure(
      "earlier list, line 2: expected a code, a finished description, two whole numbers and a "
        + "finished description, with tabs"
    )
    expect convert_zupu(table: wood_table, earlier: "") == failure(
      "earlier list, line 1: expected the header, with tabs: "
        + "code, form, uses, first line, first typed as"
    )
    expect run_command("convert book --earlier lost --list lost")
      == failure("lost: no such file or folder")
    expect read_file("list") == old_list and read_file("lost") is none
  })
}

// What --new holds.

test "--new has just the header if nothing was added" with scenarios {
  with_tool(() => {
    write_file("list", "\u{FEFF}{header}{earth_row}{king_row}".replace("\n", "\r\n").trim_end())
    expect convert_zupu(no_names, "--earlier list --new new --max-codes 2 --components known")
      == CommandResult { stdout: no_names }
    expect run_zupu("encode new") == CommandResult { stdout: header }
  })
}

test "every row of a first edition is new" with scenarios {
  with_tool(() => {
    expect convert_zupu("", "book --new new --components known").exit_code == 0
    expect read_file("new") == "{header}U+F0000\t⿱⿰木木火\t2\t2\t⿱林火\n"
    expect read_file("new") == read_file("list")
  })
}
