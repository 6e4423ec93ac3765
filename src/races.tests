// Runs of the real main that share their list with another run, or another program.

import sim
import server/scenarios {
  CommandResult, becomes_true, check_concurrent, read_file, remove_file, start_command, write_file,
}
import ./encoding
import ./helpers {
  convert_utf8, earth_row, failure, finish, header, old_list, run_zupu, start_waiting, water_row,
  with_tool,
}

fn changed() -> CommandResult {
  failure("--list changed during the run, or another run is saving it")
}

// Puts another file in the list's place, as an editor or a sync tool would.
fn move_in(list: Str) {
  remove_file("list")
  write_file("list", list)
}

// Each way that a run may find its list, and be allowed to replace it.
table Start    | list: Str?           | options: Str {
  missing      | none                 | ""
  empty        | ""                   | ""
  no_rows      | header               | ""
  missing_next | none                 | "--earlier earlier"
  older        | header               | "--earlier earlier"
  own          | (header + earth_row) | "--earlier list"
}

fn Start.set_up(self) {
  write_file("earlier", "{header}{earth_row}")
  write_file("new", old_list)
  remove_file("list")
  if @list is some(list) { write_file("list", list) }
}

// Two runs at once.

test "two runs at once leave one whole list" with scenarios {
  with_tool(() => {
    check_concurrent("convert book --list list", "convert book --list list --components known")
  })
}

test "two editions at once never give one code to two forms" with scenarios {
  with_tool(() => {
    write_file("list", "{header}{earth_row}")
    write_file("other", encoding.encode("⿰口士"))
    check_concurrent(
      "convert book --earlier list --list list",
      "convert other --earlier list --list list",
      busy: ["another run"],
    )
  })
}

test "two runs at once end as they would one after the other, however they start" with scenarios {
  with_tool(() => {
    start = each(Start.all)
    start.set_up()
    command = "convert --utf8 --list list --new new {start.options}"
    check_concurrent(
      command,
      command,
      busy: ["another run"],
      first_input: "⿰金金",
      second_input: "⿰水水",
    )
  })
}

test "a list is in use until its edition has ended, however that ends" with scenarios {
  with_tool(() => {
    write_file("list", "{header}{earth_row}")
    again = "convert --earlier list --list list"
    first = start_command(again)
    first.type_bytes(encoding.encode("⿰口士，"))
    expect becomes_true(1s, () => first.stdout_bytes() == encoding.encode("\u{F0001}，"))
    expect run_zupu(again, "⿰王林") == failure("another run is making an edition with this --list")
    first.signal(:kill)
    _ = first.wait_for_exit(1m)
    expect run_zupu(again, "⿰王林") == CommandResult { stdout: "\u{F0001}" }
  })
}

// A list that changes during a run.

test "a run that waits doesn't give away a code that another has given since" with scenarios {
  with_tool(() => {
    write_file("list", "{header}{earth_row}")
    waiting = start_waiting("--earlier list --list list --new new")
    move_in("{header}{earth_row}")
    expect convert_utf8("⿰水水", "--earlier list --new new")
      == CommandResult { stdout: "\u{F0001}" }
    saved = read_file("list")
    expect finish(waiting, "⿰金金") == changed()
    expect read_file("list") == saved and read_file("new") == "{header}{water_row}"
  })
}

test "a run that waits doesn't replace a list that another has created" with scenarios {
  with_tool(() => {
    remove_file("list")
    waiting = start_waiting("--list list --new new")
    expect convert_utf8("⿰水水") == CommandResult { stdout: "\u{F0000}" }
    saved = read_file("list")
    expect finish(waiting, "⿰金金") == changed()
    expect read_file("list") == saved and read_file("new") is none
  })
}

test "whatever becomes of the list while a run waits, the run leaves it alone" with scenarios {
  with_tool(() => {
    start = each(Start.all)
    start.set_up()
    waiting = start_waiting("--list list --new new {start.options}")
    list =
      each("{header}{earth_row}{water_row}", "{header}{earth_row.replace("土", "士")}", "長子", "")
    match each(0..3) {
      0 => write_file("list", list)
      1 => move_in(list)
      else => remove_file("list")
    }

    found = read_file("list")
    if found == start.list { return }
    expect finish(waiting, "⿰金金") == changed()
    expect read_file("list") == found and read_file("new") == old_list
  })
}

// No system can look at a file and replace it in one step, so there has to be one such moment.
test "a list that's moved in is only lost just before it's replaced" with scenarios {
  with_tool(() => {
    newer = "{header}{earth_row}{water_row}"
    var losses = 0, operation = 1
    loop {
      Start.own.set_up()
      (ended, moved) = sim.pause_at_file_operation(
        operation,
        1m,
        () => convert_utf8("⿰金金", "--earlier list --new new"),
        _ => move_in(newer),
      )

      if moved is none { break }
      if ended.exit_code != 0 {
        expect CommandResult { ..ended, stdout: "" } == changed() and read_file("list") == newer
      }

      if read_file("list")?.contains("U+F0001\t⿰水水") != true { losses += 1 }
      operation += 1
    }

    expect losses == 1
  })
}
