// The command line, and the program's reading and writing.

import cli
import io
import system
import ./components { BadLine, Components }
import ./converter { CodeInBook, Converter, Output }
import ./dictionary { Capacity, Dictionary, max_codes }
import ./draft
import ./earlier { BadList }
import ./rules
import ./saving { Files, Lists, Refusal }
import ./transcoder { Direction, Transcoder }
import ./utf8_book { Utf8Book }

// Gives each rare name character that's typed as a description of its parts one code.
type Command =
  | convert(Convert)   // replace descriptions with codes, and list the characters to be drawn
  | encode(Transcode)  // turn UTF-8 into Zupu
  | decode(Transcode)  // turn Zupu into UTF-8

data Convert {
  book: cli.File?,  // the book (default: standard input)
  list: cli.File,  // where to save the list of characters to be drawn
  components: cli.File?,  // the table of known components, in UTF-8
  earlier: cli.File?,  // the last edition's list, whose codes are kept
  new: cli.File?,  // where to save a list of just the characters that this run adds
  max_codes: Capacity = max_codes,  // give out at most N codes, counting the earlier ones
  utf8: Bool,  // read and write the book in UTF-8, and not in Zupu
}

data Transcode {
  file: cli.File?,  // the text (default: standard input)
}

Command is cli.Cli
Convert is cli.Cli { book as "BOOK" }
Transcode is cli.Cli { file as "FILE" }

table Exit | code: u8 {
  clean    | 0
  reported | 1  // The output is complete, but something in it needs an editor's attention.
  failed   | 2
}

spec fn is_table_for(options: Convert, known: Components) -> Bool {
  if options.components is none {
    every character: Char { known.known_form(character) is none }
  } else {
    components.parse returned known
  }
}

spec fn is_start_for(options: Convert, known: Components, start: Dictionary) -> Bool {
  start.listing().is_fresh()
    and start.listing().capacity == options.max_codes
    and if options.earlier is none {
      start.listing().rows.is_empty()
    } else {
      any earlier.read(_, table, _) returned found { table == known and identical(found, start) }
    }
}

fn convert(options: Convert) -> Exit {
  // The book is printed once, by the rules for the table, list and number of codes that were given.
  claim if succeeds {
    print_converted.calls.size == 1 and print_converted returned result
  }

  claim before print_converted(_, _, is_utf8) { is_utf8 == options.utf8 }
  claim before print_converted(_, fresh, _) {
    any Converter.new(table, start) returned _ {
      is_table_for(options, table)
        and is_start_for(options, table, start)
        and every book: List<u8> {
          fresh.outcome(Output {}, book) == rules.converted(table, start.listing(), book)
        }
    }
  }

  // Files are replaced in just one place, and only those that were checked.
  claim never uses files except [
    files.read,
    io.open_to_write,
    Disk.lock,
    draft.check_can_save,
    Lists.save,
  ]
  claim before Lists.save(saved, _) {
    any Lists.check_replaceable(checked, _) returned _ { identical(checked.files, saved.files) }
  }

  files = Files {
    book: options.book?.path(),
    table: options.components?.path(),
    earlier: options.earlier?.path(),
    list: options.list.path(),
    new: options.new?.path(),
  }

  var lists = Lists(files)
  known = if files.table is some(path) {
    components.parse(io.read_text(path))
  } else {
    Components()
  }

  first_rows = lists.prepare(known, options.max_codes)
  var converter = Converter(known, first_rows)
  exit = print_converted(io.reader_or_stdin(files.book), edit converter, options.utf8)
  lists.save(converter.dictionary)
  exit
}

spec fn outcome_of(converter: Converter, book: [u8], is_utf8: Bool) -> rules.Outcome {
  if is_utf8 {
    utf8_book.from_zupu(converter.outcome(Output {}, transcoder.encoded(book)))
  } else {
    converter.outcome(Output {}, book)
  }
}

fn print_converted(take input: io.Reader, edit converter: Converter, is_utf8: Bool) -> Exit {
  proved require input.position() == 0 and input.end == system.no_limit
  claim never uses files except [files.read]

  // What's printed, what's left to be listed and the exit code are those of the whole book.
  claim every book: List<u8> {
    whole = outcome_of(old converter, book, is_utf8)
    if succeeds and io.holds(input.name, book) and (not is_utf8 or utf8_book.is_covered(book)) {
      io.printed() == whole.book
        and converter.dictionary.listing() == whole.listing
        and result == if whole.notes.is_empty() { Exit.clean } else { Exit.reported }
        and not whole.holds_stray_code
    }
  }

  var reader = input, utf8 = Utf8Book(), output = Output {}, exit = Exit.clean
  spec var printed: List<u8> = [], notes: List<rules.Note> = []
  loop {
    invariant reader.name == (old input).name and reader.end == system.no_limit
    invariant output == Output {} and io.printed() == printed
    invariant exit == if notes.is_empty() { Exit.clean } else { Exit.reported }
    invariant every book: List<u8> {
      if io.holds(reader.name, book) and (not is_utf8 or utf8_book.is_covered(book)) {
        reader.position() <= book.size
          and outcome_of(old converter, book, is_utf8)
            == if is_utf8 {
              utf8.outcome(converter, book[reader.position()..]).following(printed, notes)
            } else {
              converter.outcome(output, book[reader.position()..]).following(printed, notes)
            }
      }
    }

    is_last = reader.fill(1) == 0
    if is_utf8 {
      output = utf8.feed(edit converter, reader.buffered(), is_last)
    } else {
      converter.feed(reader.buffered(), is_last, edit output)
    }

    if not output.reports.is_empty() { exit = :reported }
    spec printed += output.book
    spec notes += if is_utf8 { utf8_book.without_offsets(output.notes()) } else { output.notes() }
    flush(edit output, if is_utf8 { "UTF-8" } else { "Zupu" })
    if is_last { return exit }
    reader.skip(reader.buffered().size)
  }
}

fn flush(edit output: Output, encoding_name: Str) {
  io.write_stdout(output.book)
  if not output.reports.is_empty() {
    write_reports(output.reports.map(report => "zupu: {report.message(encoding_name)}\n").join(""))
  }

  output.book.clear()
  output.reports.clear()
}

// io.print_error would ignore a failure, and escape some private-use parts. A report only quotes a
// description, which has no control characters.
fn write_reports(lines: Str) {
  if Stderr.write(lines) is :failed(reason) { fail io.Error { path: "standard error", reason } }
}

fn transcode(options: Transcode, direction: Direction) -> Exit {
  saving.check_streams([options.file?.path() else "/dev/stdin"])
  var transcoder = Transcoder(direction, :marked)
  each_piece(options.file, (piece, is_last) => io.write_stdout(transcoder.feed(piece, is_last)))
  if transcoder.marked_bytes == 0 { return :clean }

  count = transcoder.marked_bytes.with_noun("byte", "bytes")
  write_reports("zupu: U+FFFD stands for {count} that couldn't be read as {direction.source}\n")
  :reported
}

// Passes each piece of the input as it arrives, and then an empty one that's marked as the last.
fn each_piece<E>(file: cli.File?, handle: fn([u8], Bool) fails E) {
  var reader = io.reader_or_stdin(file?.path())
  while reader.fill(1) > 0 {
    handle(reader.buffered(), false)
    reader.skip(reader.buffered().size)
  }

  handle([], true)
}

fn run(command: Command) -> Exit {
  // A run that loses a report fails. A log wouldn't say that it had lost one.
  claim if succeeds {
    every Stderr.write(_) returned written { written is :done }
  }

  claim never uses Log except [Stderr.write]

  match command {
    :convert(options) => convert(options)
    :encode(options) => transcode(options, :encode)
    :decode(options) => transcode(options, :decode)
  }
}

fn main() -> u8 {
  // Nothing is added to a converted book, and the exit code doesn't hide its reports.
  claim never uses Stdout except [print_converted, transcode, cli.read, cli.report]
  claim convert.calls.size + transcode.calls.size <= 1
  claim if result != 2 {
    convert never failed and every convert(_) returned ended {
      result == if ended is :clean { 0 } else { 1 }
    }
  }

  command = cli.read<Command>("zupu", reject_repeats: true) catch e { return cli.report(e) }
  exit = run(command) catch failure {
    message: Text = match failure {
      io.Error(error) => error.unquoted()
      BadLine(bad) => "components, {bad.message()}"
      BadList(bad) => "earlier list, {bad.message()}"
      CodeInBook(code) if command is :convert(options) and options.earlier is not none =>
        "{code.place.describe()}: this is already a code, but not one of the earlier list's"
      CodeInBook(code) =>
        "{code.place.describe()}: this is already a code, so convert the book as it was typed"
      Refusal(refusal) => refusal.message() else return Exit.failed.code
    }

    return io.report(Exit.failed.code, "zupu: {system.unquoted_line(message)}")
  }

  exit.code
}
