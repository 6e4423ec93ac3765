// The command line, and the program's reading and writing.

import cli
import io
import system
import ./components { BadLine, Components }
import ./converter { CodeInBook, Converter, Output }
import ./dictionary { Capacity, Dictionary, max_codes }
import ./draft
import ./earlier { BadList }
import ./feeder { Feeder, is_covered, notes_in, outcome_of }
import ./rules
import ./saving { Files, Lists, Refusal }
import ./transcoder { Direction, Encoding, Transcoder }

// Gives each rare name character that's typed as a description of its parts one code.
type Command =
  | convert(Convert)   // replace descriptions with codes, and list the characters to be drawn
  | encode(Transcode)  // turn UTF-8 into Zupu
  | decode(Transcode)  // turn Zupu into UTF-8

data Convert {
  book: cli.File?,  // the book (default: standard input)
  list: cli.File,  // where to save the list of characters to be drawn
  components: cli.File?,  // the table of known components, in UTF-8
  earlier: cli.File?,  // the last edition's list, whose codes are kept
  new: cli.File?,  // where to save a list of just the characters that this run adds
  max_codes: Capacity = max_codes,  // give out at most N codes, counting the earlier ones
  utf8: Bool,  // read and write the book in UTF-8, and not in Zupu
}

data Transcode {
  file: cli.File?,  // the text (default: standard input)
}

Command is cli.Cli
Convert is cli.Cli { book as "BOOK" }
Transcode is cli.Cli { file as "FILE" }

table Exit | code: u8 {
  clean    | 0
  reported | 1  // The output is complete, but something in it needs an editor's attention.
  failed   | 2
}

spec fn is_table_for(options: Convert, known: Components) -> Bool {
  if options.components is none {
    every character: Char { known.known_form(character) is none }
  } else {
    components.parse returned known
  }
}

spec fn is_start_for(options: Convert, known: Components, start: Dictionary) -> Bool {
  start.listing().is_fresh()
    and start.listing().capacity == options.max_codes
    and if options.earlier is none {
      start.listing().rows.is_empty()
    } else {
      any earlier.read(_, table, _) returned found { table == known and identical(found, start) }
    }
}

fn convert(options: Convert) -> Exit {
  // The book is printed once, by the rules for the table, list and number of codes that were given.
  claim if succeeds {
    print_converted.calls.size == 1 and print_converted returned result
  }

  claim before print_converted(_, _, encoding) { (encoding is :utf8) == options.utf8 }
  claim before print_converted(_, fresh, _) {
    any Converter.new(table, start) returned _ {
      is_table_for(options, table)
        and is_start_for(options, table, start)
        and every book: List<u8> {
          fresh.outcome(Output {}, book) == rules.converted(table, start.listing(), book)
        }
    }
  }

  // Files are replaced in just one place, and only those that were checked.
  claim never uses files except [
    files.read,
    io.open_to_write,
    Disk.lock,
    draft.check_can_save,
    Lists.save,
  ]
  claim before Lists.save(saved, _) {
    any Lists.check_replaceable(checked, _) returned _ { identical(checked.files, saved.files) }
  }

  files = Files {
    book: options.book?.path(),
    table: options.components?.path(),
    earlier: options.earlier?.path(),
    list: options.list.path(),
    new: options.new?.path(),
  }

  var lists = Lists(files)
  known = if files.table is some(path) {
    components.parse(io.read_text(path))
  } else {
    Components()
  }

  first_rows = lists.prepare(known, options.max_codes)
  var converter = Converter(known, first_rows)
  encoding: Encoding = if options.utf8 { :utf8 } else { :zupu }
  exit = print_converted(io.reader_or_stdin(files.book), edit converter, encoding)
  lists.save(converter.dictionary)
  exit
}

fn print_converted(take input: io.Reader, edit converter: Converter, encoding: Encoding) -> Exit {
  proved require input.position() == 0 and input.end == system.no_limit
  claim never uses files except [files.read]

  // What's printed, what's left to be listed and the exit code are those of the whole book.
  claim every book: List<u8> {
    whole = outcome_of(old converter, book, encoding)
    if succeeds and io.holds(input.name, book) and is_covered(book, encoding) {
      io.printed() == whole.book
        and converter.dictionary.listing() == whole.listing
        and result == if whole.notes.is_empty() { Exit.clean } else { Exit.reported }
        and not whole.holds_stray_code
    }
  }

  var reader = input, feeder = Feeder(encoding), output = Output {}, exit = Exit.clean
  spec var printed: List<u8> = [], notes: List<rules.Note> = []
  loop {
    invariant reader.name == (old input).name and reader.end == system.no_limit
    invariant feeder.encoding() == encoding
    invariant output == Output {} and io.printed() == printed
    invariant exit == if notes.is_empty() { Exit.clean } else { Exit.reported }
    invariant every book: List<u8> {
      if io.holds(reader.name, book) and is_covered(book, encoding) {
        reader.position() <= book.size
          and outcome_of(old converter, book, encoding)
            == feeder.outcome(converter, book[reader.position()..]).following(printed, notes)
      }
    }

    is_last = reader.fill(1) == 0
    feeder.feed(edit converter, reader.buffered(), is_last, edit output)
    if not output.reports.is_empty() { exit = :reported }
    spec printed += output.book
    spec notes += notes_in(output, encoding)
    flush(edit output, encoding)
    if is_last { return exit }
    reader.skip(reader.buffered().size)
  }
}

fn flush(edit output: Output, encoding: Encoding) {
  io.write_stdout(output.book)
  if not output.reports.is_empty() {
    write_reports(output.reports.map(report => "zupu: {report.message(encoding.title)}\n").join(""))
  }

  output.book.clear()
  output.reports.clear()
}

// io.print_error would ignore a failure, and escape some private-use parts. A report only quotes a
// description, which has no control characters.
fn write_reports(lines: Str) {
  if Stderr.write(lines) is :failed(reason) { fail io.Error { path: "standard error", reason } }
}

fn transcode(options: Transcode, direction: Direction) -> Exit {
  saving.check_streams([options.file?.path() else "/dev/stdin"])
  var reader = io.reader_or_stdin(options.file?.path()), transcoder = Transcoder(direction, :marked)
  loop {
    is_last = reader.fill(1) == 0
    io.write_stdout(transcoder.feed(reader.buffered(), is_last))
    if is_last { break }
    reader.skip(reader.buffered().size)
  }

  if transcoder.marked_bytes == 0 { return :clean }

  count = transcoder.marked_bytes.with_noun("byte", "bytes")
  source = direction.source.title
  write_reports("zupu: U+FFFD stands for {count} that couldn't be read as {source}\n")
  :reported
}

fn run(command: Command) -> Exit {
  // A run that loses a report fails. A log wouldn't say that it had lost one.
  claim if succeeds {
    every Stderr.write(_) returned written { written is :done }
  }

  claim never uses Log except [Stderr.write]

  match command {
    :convert(options) => convert(options)
    :encode(options) => transcode(options, :encode)
    :decode(options) => transcode(options, :decode)
  }
}

fn main() -> u8 {
  // Nothing is added to a converted book, and the exit code doesn't hide its reports.
  claim never uses Stdout except [print_converted, transcode, cli.read, cli.report]
  claim convert.calls.size + transcode.calls.size <= 1
  claim if result != 2 {
    convert never failed and every convert(_) returned ended {
      result == if ended is :clean { 0 } else { 1 }
    }
  }

  command = cli.read<Command>("zupu", reject_repeats: true) catch e { return cli.report(e) }
  exit = run(command) catch failure {
    message: Text = match failure {
      io.Error(error) => error.unquoted()
      BadLine(bad) => "components, {bad.message()}"
      BadList(bad) => "earlier list, {bad.message()}"
      CodeInBook(code) if command is :convert(options) and options.earlier is not none =>
        "{code.place.describe()}: this is already a code, but not one of the earlier list's"
      CodeInBook(code) =>
        "{code.place.describe()}: this is already a code, so convert the book as it was typed"
      Refusal(refusal) => refusal.message() else return Exit.failed.code
    }

    return io.report(Exit.failed.code, "zupu: {system.unquoted_line(message)}")
  }

  exit.code
}
