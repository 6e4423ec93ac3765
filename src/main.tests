// These tests run the real main on a simulated machine, as do those in editions.tests, saving.tests
// and races.tests.

import server/scenarios {
  CommandResult, becomes_true, read_file, remove_file, run_command, start_command, write_file,
}
import ./encoding
import ./helpers {
  convert_utf8, convert_zupu, failure, header, no_names, not_a_definition, old_list, reported,
  run_zupu, with_tool,
}

// A book in Zupu.

test "convert prints the book and saves the list" with scenarios {
  with_tool(() => {
    expect convert_zupu("", "book --components known")
      == CommandResult { stdout: "長子\n\u{F0000}，\u{F0000}。" }
    expect read_file("list") == "{header}U+F0000\t⿱⿰木木火\t2\t2\t⿱林火\n"
  })
}

test "what's kept as typed is reported, and the exit code is 1" with scenarios {
  with_tool(() => {
    ended = convert_zupu("⿰口土⿰口士\n⿰口", "--max-codes 1")
    expect ended.exit_code == 1 and ended.stdout == "\u{F0000}⿰口士\n⿰口"
    expect ended.stderr.lines() == [
      "zupu: line 1, byte 7: ⿰口士 has no code: the dictionary is full",
      "zupu: line 2, byte 15: ⿰口 is unfinished: ⿰ needs 1 more part",
    ]
    expect read_file("list") == "{header}U+F0000\t⿰口土\t1\t1\t⿰口土\n"
  })
}

test "a variant whose selector is damaged doesn't get the plain form's code" with scenarios {
  with_tool(() => {
    name: List<u8> = [0x80, 0xA7, 0xCE, 0xCB, 0xA9, 0xC2, 0xCA]  // ⿰王邊
    torn_selector: List<u8> = [0xB3, 0xD0, 0xC4]
    write_file("book", concat([name, ",", name, torn_selector, "\n"]))
    process = start_command("convert book --list list")
    expect process.wait_for_exit(1m) == 1
    expect process.stdout_bytes()
      == concat([encoding.encode("\u{F0000},"), name, torn_selector, "\n"])
    expect process.stderr().lines() == [
      "zupu: line 1, byte 8: ⿰王邊 has no code: damaged bytes follow it",
      "zupu: line 1, byte 15: these bytes aren't Zupu",
    ]
    expect read_file("list") == "{header}U+F0000\t⿰王邊\t1\t1\t⿰王邊\n"
  })
}

test "text comes out before the input has ended" with scenarios {
  with_tool(() => {
    process = start_command("convert --list list")
    process.type_bytes(encoding.encode("⿰口土，⿰口"))
    expect becomes_true(1s, () => process.stdout_bytes() == encoding.encode("\u{F0000}，"))
    process.type_bytes(encoding.encode("土"))
    process.close_input()
    expect process.wait_for_exit(1m) == 0
    expect process.stdout_bytes() == encoding.encode("\u{F0000}，\u{F0000}")
  })
}

test "a run that fails says why, and leaves the list alone" with scenarios {
  with_tool(() => {
    write_file("bad", "土 ⿱十一\n士 ⿱十一")
    expect run_command("convert book --list list --components bad") == failure(
      "components, line 2: 土 and 士 expand to the same form, so names with them would be merged"
    )
    expect run_command("convert lost --list list") == failure("lost: no such file or folder")
    expect run_command("convert book --list lost/list")
      == failure("lost/list: no such file or folder")
    expect convert_zupu("\u{F0000}")
      == failure("line 1, byte 0: this is already a code, so convert the book as it was typed")
    expect run_command("convert book --list list --max-codes 65535").exit_code == 2
    expect read_file("list") == old_list
  })
}

// The table of components.

test "a table's lines may end with a CR alone" with scenarios {
  with_tool(() => {
    expect convert_zupu("⿰王森⿰王⿱木林", table: "# parts\r林 ⿰木木\r森 ⿱木林\r")
      == CommandResult { stdout: "\u{F0000}\u{F0000}" }
    write_file("list", old_list)
    expect convert_zupu(table: "林 ⿰木木\r森 ⿱木林\r") == CommandResult { stdout: no_names }
    expect convert_zupu(table: "# parts\r林 ⿰木木\r林 ⿱木木\r")
      == failure("components, line 3: 林 is defined twice")
    expect convert_zupu(table: "# parts\r\n林 ⿰木木 # a wood\r\r森 ⿱木林\n士 土\n")
      == failure("components, line 5: {not_a_definition}")
  })
}

test "a table with any other line end is refused, even if that's in a comment" with scenarios {
  with_tool(() => {
    (end, name) = each(
      ("\u{2028}", "U+2028"),
      ("\u{2029}", "U+2029"),
      ("\u{85}", "U+0085"),
      ("\u{B}", "U+000B"),
      ("\u{C}", "U+000C"),
    )
    for (table, line) in [
      ("# parts{end}林 ⿰木木{end}", 1),
      ("林{end}⿰木木", 1),
      ("林 ⿰木木\n{end}", 2),
      ("士 土\r\n\r林 ⿰木木 # a wood{end}\n\u{2028}", 3),
    ] {
      expect convert_zupu("⿰王林，⿰王⿰木木\n", table: table) == failure(
        "components, line {line}: {name} is a line end that a table can't have: use LF, CR LF or CR"
      )
      expect read_file("list") == old_list
    }
  })
}

test "a table may be typed with full-width spaces" with scenarios {
  with_tool(() => {
    wide = "\u{3000}"
    table = "{wide}林{wide}⿰木木{wide}\n{wide}\n森{wide} \t⿱木林{wide}# a forest\n"
    expect convert_zupu(table: table) == CommandResult { stdout: no_names }
    expect convert_zupu("⿰王森⿰王⿱木⿰木木", table: table)
      == CommandResult { stdout: "\u{F0000}\u{F0000}" }
    write_file("list", old_list)
    expect convert_zupu(table: "土{wide}⿱十一\r士{wide}⿱十一\r") == failure(
      "components, line 2: 土 and 士 expand to the same form, so names with them would be merged"
    )
    expect convert_zupu(table: "林 ⿰木{wide}木\n")
      == failure("components, line 1: {not_a_definition}")
  })
}

test "a table that goes round in a circle is refused before any output" with scenarios {
  with_tool(() => {
    write_file("known", "林 ⿰木森\n森 ⿱木林\n")
    expect convert_utf8("⿰王林\n", "--components known")
      == failure("components, line 2: 森 contains itself")
  })
}

test "a book's lines end only at LF, however the table is typed" with scenarios {
  with_tool(() => {
    write_file("known", "林\u{3000}⿰木木\r")
    book = "a\rb\r\né\n"
    expect run_command("convert --list list --components known", input: book)
      == reported(book, "line 2, byte 5: these bytes aren't Zupu")
  })
}

// A book in UTF-8.

test "--utf8 converts the sample and its next edition, each in one step" with scenarios {
  with_tool(() => {
    write_file("known", "林 ⿰木木\n森 ⿱木林\n")
    write_file(
      "book",
      "陳氏族譜\n十七世⿰王森公，字德遠。\n長子⿰口土，次子⿰口士。\n"
        + "⿰王⿱木林公葬於祖山。\n三子⿱⿰日，早卒。\n",
    )
    expect convert_utf8("", "book --components known") == reported(
      "陳氏族譜\n十七世\u{F0000}公，字德遠。\n長子\u{F0001}，次子\u{F0002}。\n"
        + "\u{F0000}公葬於祖山。\n三子⿱⿰日，早卒。\n",
      "line 5, byte 127: ⿱⿰日 is unfinished: "
        + "⿰ needs 1 more part, then ⿱ needs 1 more part",
    )

    corrected = "始祖⿰火土，\u{F0002}，⿰王⿱木⿰木木。\n三子⿱⿰日月木，早卒。\n"
    expect convert_utf8(corrected, "--components known --earlier list --new new")
      == CommandResult { stdout: "始祖\u{F0003}，\u{F0002}，\u{F0000}。\n三子\u{F0004}，早卒。\n" }
    expect read_file("new")
      == "{header}U+F0003\t⿰火土\t1\t1\t⿰火土\nU+F0004\t⿱⿰日月木\t1\t2\t⿱⿰日月木\n"
  })
}

test "--utf8 keeps variants apart, and other text as it was" with scenarios {
  with_tool(() => {
    remove_file("list")
    expect convert_utf8("Chén 진 𠀀：⿰王𠀀，⿰王𠀀\u{E0100}，⿰王𠀀\u{FE00}，㇯木一，⿰王𠀀")
      == CommandResult {
        stdout: "Chén 진 𠀀：\u{F0000}，\u{F0001}，\u{F0002}，\u{F0003}，\u{F0000}",
      }

    for book in ["", "\u{FEFF}"] {
      remove_file("list")
      expect convert_utf8(book) == CommandResult { stdout: book }
    }
  })
}

test "a component is expanded only as a bare part, and nothing is rearranged" with scenarios {
  with_tool(() => {
    book = "林氏⿰木木\n⿰木林，⿰林木，⿲木木木\n⿰木林\u{E0100}，⿰木⿰木木\n"
    expect convert_utf8(book, "--components known") == CommandResult {
      stdout: "林氏\u{F0000}\n\u{F0001}，\u{F0002}，\u{F0003}\n\u{F0004}，\u{F0001}\n",
    }

    // The list is read back as a book, so that each of its descriptions comes out as its code.
    expect run_command("convert --utf8 list --earlier list --list check --components known")
      == CommandResult {
        stdout: header
          + "U+F0000\t\u{F0000}\t1\t1\t\u{F0000}\n"
          + "U+F0001\t\u{F0001}\t2\t2\t\u{F0001}\n"
          + "U+F0002\t\u{F0002}\t1\t2\t\u{F0002}\n"
          + "U+F0003\t\u{F0003}\t1\t2\t\u{F0003}\n"
          + "U+F0004\t\u{F0004}\t1\t3\t\u{F0004}\n",
      }
  })
}

test "an unfinished name is kept whole, but a piece after its break gets a code" with scenarios {
  with_tool(() => {
    ended = convert_utf8("⿲王⿱日月。\n⿲王？⿱日月\n⿰王公，⿰々〇，⿰口ㄅ\n")
    expect ended.exit_code == 1
    expect ended.stdout == "⿲王⿱日月。\n⿲王？\u{F0000}\n\u{F0001}，\u{F0002}，⿰口ㄅ\n"
    expect ended.stderr.lines() == [
      "zupu: line 1, byte 0: ⿲王⿱日月 is unfinished: ⿲ needs 1 more part",
      "zupu: line 2, byte 19: ⿲王 is unfinished: ⿲ needs 2 more parts",
      "zupu: line 3, byte 62: ⿰口 is unfinished: ⿰ needs 1 more part",
    ]
  })
}

test "--utf8 counts the UTF-8 book's bytes, even those of a byte order mark" with scenarios {
  with_tool(() => {
    unfinished = "⿱日 is unfinished: ⿱ needs 1 more part"
    remove_file("list")
    expect convert_utf8("長子⿰口土，三子⿱日。")
      == reported("長子\u{F0000}，三子⿱日。", "line 1, byte 24: {unfinished}")
    remove_file("list")
    expect convert_utf8("\u{FEFF}é⿰口土\r\n𠀀⿱日\r\n")
      == reported("\u{FEFF}é\u{F0000}\r\n𠀀⿱日\r\n", "line 2, byte 20: {unfinished}")
    remove_file("list")
    expect convert_utf8("⿰口土，⿰口士，⿰口土\n", "--max-codes 1") == reported(
      "\u{F0000}，⿰口士，\u{F0000}\n",
      "line 1, byte 12: ⿰口士 has no code: the dictionary is full",
    )

    refusal = "this is already a code, so convert the book as it was typed"
    remove_file("list")
    expect convert_utf8("\u{F0000}公\n") == failure("line 1, byte 0: {refusal}")
    remove_file("list")
    expect convert_utf8("é⿰口土\u{F0000}").stderr == "zupu: line 1, byte 11: {refusal}\n"
  })
}

test "--utf8 still measures an entry in Zupu" with scenarios {
  with_tool(() => {
    fits = "{"⿾".repeat(1021)}木"
    expect convert_utf8("{fits}\n⿾{fits}\n") == reported(
      "\u{F0000}\n⿾{fits}\n",
      "line 2, byte 3067: a description has no code: it expands to more than 1024 bytes",
    )
  })
}

test "--utf8 doesn't give the plain form's code to a variant with a torn selector" with scenarios {
  with_tool(() => {
    kept = concat([",⿰王邊", [0xF3, 0xA0, 0x84], "\n"])
    write_file("book", concat(["⿰王邊", kept]))
    process = start_command("convert book --utf8 --list list")
    expect process.wait_for_exit(1m) == 1
    expect process.stdout_bytes() == concat(["\u{F0000}", kept])
    expect process.stderr().lines() == [
      "zupu: line 1, byte 10: ⿰王邊 has no code: damaged bytes follow it",
      "zupu: line 1, byte 19: these bytes aren't UTF-8",
    ]
    expect read_file("list") == "{header}U+F0000\t⿰王邊\t1\t1\t⿰王邊\n"
  })
}

// The options, and the other commands.

test "an option that takes a value can't be given twice, however it's written" with scenarios {
  with_tool(() => {
    write_file("earlier", header)
    write_file("other", "明 ⿰日月")
    all = "--list list --components known --earlier earlier --new new --max-codes 9"
    for (option, value) in [
      ("--components", "other"),
      ("--components", "known"),
      ("--list", "list"),
      ("--earlier", "earlier"),
      ("--new", "new"),
      ("--max-codes", "9"),
    ] {
      for again in ["{option} {value}", "{option}={value}"] {
        ended = run_command("convert --utf8 {all} {again}", input: "⿰王林，⿰王⿰木木\n")
        expect ended.exit_code == 2 and ended.stdout == ""
        expect ended.stderr.contains("{option} was given twice")
      }
    }

    expect read_file("list") == old_list and read_file("new") is none
    expect convert_utf8("⿰王林", "--utf8") == CommandResult { stdout: "\u{F0000}" }
  })
}

test "encode and decode carry text to and from UTF-8" with scenarios {
  with_tool(() => {
    expect run_zupu("encode known") == CommandResult { stdout: "林 ⿰木木" }
    expect run_command("decode book") == CommandResult { stdout: "長子\n⿱林火，⿱⿰木木火。" }
    expect run_command("decode", input: "Chen À\n")
      == reported("Chen \u{FFFD}⿰\n", "U+FFFD stands for 1 byte that couldn't be read as Zupu")
    expect run_command("decode", input: [0xFF, 0x80])
      == reported("\u{FFFD}⿰", "U+FFFD stands for 1 byte that couldn't be read as Zupu")
  })
}
