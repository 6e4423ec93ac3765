// The command line, and the program's reading and writing.

import cli
import file_details
import io
import system
import ./components { BadLine, Components }
import ./converter { CodeInBook, Converter, Output }
import ./dictionary { Capacity, Dictionary, max_codes }
import ./draft
import ./earlier { BadList, EarlierList }
import ./list_file { FoundList, ListChanged, NotAList, WouldLose }
import ./rules
import ./transcoder { Direction, Transcoder }
import ./utf8_book { Utf8Book }

// Gives each rare name character that's typed as a description of its parts one code.
type Command =
  | convert(Convert)   // replace descriptions with codes, and list the characters to be drawn
  | encode(Transcode)  // turn UTF-8 into Zupu
  | decode(Transcode)  // turn Zupu into UTF-8

data Convert {
  book: cli.File?,  // the book (default: standard input)
  list: cli.File,  // where to save the list of characters to be drawn
  components: cli.File?,  // the table of known components, in UTF-8
  earlier: cli.File?,  // the last edition's list, whose codes are kept
  new: cli.File?,  // where to save a list of just the characters that this run adds
  max_codes: Capacity = max_codes,  // give out at most N codes, counting the earlier ones
  utf8: Bool,  // read and write the book in UTF-8, and not in Zupu
}

data Transcode {
  file: cli.File?,  // the text (default: standard input)
}

Command is cli.Cli
Convert is cli.Cli { book as "BOOK" }
Transcode is cli.Cli { file as "FILE" }

table Exit | code: u8 {
  clean    | 0
  reported | 1  // The output is complete, but something in it needs an editor's attention.
  failed   | 2
}

// Which of a run's results would go to a file that has another job.
type SharedFile = reports | output | list | new

// Refuses a run that would write to an input, or save a list over anything else that it uses.
// Only `list` may replace the earlier one.
fn check_files(
  input: cli.File?,
  table: cli.File? = none,
  earlier_list: cli.File? = none,
  list: cli.File? = none,
  new: cli.File? = none,
) {
  var in_use: List<Path> = [input?.path() else "/dev/stdin"]
  if table is some(file) { in_use.push(file.path()) }
  var inputs = copy in_use
  if earlier_list is some(file) { inputs.push(file.path()) }
  if is_file_among("/dev/stderr", inputs) { fail SharedFile.reports }
  if is_file_among("/dev/stdout", inputs) { fail SharedFile.output }

  in_use.extend(["/dev/stdout", "/dev/stderr"])
  if list is some(file) and is_file_among(file.path(), in_use) { fail SharedFile.list }

  if new is some(file) {
    // A save follows a link even to a file that isn't there yet.
    target = file_details.resolve_link(file.path())
    if list is some(other) { in_use.push(file_details.resolve_link(other.path())) }
    if (inputs + in_use).any(other => is_one_file(target, other)) { fail SharedFile.new }
  }
}

// Whether the paths name one file, which needn't exist yet.
fn is_one_file(a: Path, b: Path) -> Bool {
  if io.exists(a) or io.exists(b) { return is_file_among(a, [b]) }
  io.is_within(a, b) and io.is_within(b, a)
}

// A terminal, a socket or /dev/null can do several jobs at once.
fn is_file_among(path: Path, others: [Path]) -> Bool {
  io.stat(path)?.kind == :file and others.any(other => io.is_same_file(path, other))
}

// Of two runs that add to one list at once, only one can save it. This stops the other early.
data ListInUse {}

// Keeps other later editions from this list until the result is dropped.
fn lock_list(path: Path) -> io.File? {
  if io.stat(path)?.kind != :file { return none }
  file = io.open_to_write(path, create: false)

  // The byte is far past the end, since some disks don't let a locked one be read.
  match Disk.lock(file.handle, 1 << 62, 1, :exclusive) {
    :done | :failed(:unsupported) => {}
    :failed(:busy) => fail ListInUse {}
    :failed(reason) => fail file.error(reason)
  }

  file
}

spec fn is_table_for(options: Convert, known: Components) -> Bool {
  if options.components is none {
    every character: Char { known.known_form(character) is none }
  } else {
    components.parse returned known
  }
}

spec fn is_start_for(options: Convert, known: Components, start: Dictionary) -> Bool {
  start.listing().is_fresh()
    and start.listing().capacity == options.max_codes
    and if options.earlier is none {
      start.listing().rows.is_empty()
    } else {
      any read_earlier(_, table, _) returned found { table == known and identical(found, start) }
    }
}

fn convert(options: Convert) -> Exit {
  // The book is printed once, by the rules for the table, list and number of codes that were given.
  claim if succeeds {
    print_converted.calls.size == 1 and print_converted returned result
  }

  claim before print_converted(_, _, is_utf8) { is_utf8 == options.utf8 }
  claim before print_converted(_, fresh, _) {
    any Converter.new(table, start) returned _ {
      is_table_for(options, table)
        and is_start_for(options, table, start)
        and every book: List<u8> {
          fresh.outcome(Output {}, book) == rules.converted(table, start.listing(), book)
        }
    }
  }

  // Files are replaced in just one place, and only those that were checked.
  claim never uses files except [
    files.read,
    io.open_to_write,
    Disk.lock,
    draft.check_can_save,
    FoundList.replace,
  ]
  claim before FoundList.replace(_, list, new, _) {
    FoundList.check_replaceable(list: list, new: new) returned _
  }

  check_files(options.book, options.components, options.earlier, options.list, options.new)
  list = options.list.path()
  new = options.new?.path()
  found = FoundList(list)
  known = if options.components is some(file) {
    components.parse(io.read_text(file.path()))
  } else {
    Components()
  }

  _lock = if options.earlier is none { none } else { lock_list(list) }
  var first_rows = Dictionary(options.max_codes)
  {
    if options.earlier is some(file) {
      first_rows = read_earlier(file.path(), known, options.max_codes)
    }

    found.check_replaceable(list, new, options.earlier?.path(), first_rows)
  } catch failure {
    found.check_in_place(list)  // A list that was read while it was being written isn't at fault.
    fail failure
  }

  var converter = Converter(known, first_rows)
  exit = print_converted(io.reader_or_stdin(options.book?.path()), edit converter, options.utf8)
  found.replace(list, new, converter.dictionary)
  exit
}

fn read_earlier(path: Path, known: Components, capacity: Capacity) -> Dictionary {
  claim if succeeds {
    result.listing().is_fresh() and result.listing().capacity == capacity
  }

  var list = EarlierList(capacity)
  io.reader(path).each_line(text => list.add_lines(text, known))
  list.finish()
}

spec fn outcome_of(converter: Converter, book: [u8], is_utf8: Bool) -> rules.Outcome {
  if is_utf8 {
    utf8_book.from_zupu(converter.outcome(Output {}, transcoder.encoded(book)))
  } else {
    converter.outcome(Output {}, book)
  }
}

fn print_converted(take input: io.Reader, edit converter: Converter, is_utf8: Bool) -> Exit {
  proved require input.position() == 0 and input.end == system.no_limit
  claim never uses files except [files.read]

  // What's printed, what's left to be listed and the exit code are those of the whole book.
  claim every book: List<u8> {
    whole = outcome_of(old converter, book, is_utf8)
    if succeeds and io.holds(input.name, book) and (not is_utf8 or utf8_book.is_covered(book)) {
      io.printed() == whole.book
        and converter.dictionary.listing() == whole.listing
        and result == if whole.notes.is_empty() { Exit.clean } else { Exit.reported }
        and not whole.holds_stray_code
    }
  }

  var reader = input, utf8 = Utf8Book(), output = Output {}, exit = Exit.clean
  spec var printed: List<u8> = [], notes: List<rules.Note> = []
  loop {
    invariant reader.name == (old input).name and reader.end == system.no_limit
    invariant output == Output {} and io.printed() == printed
    invariant exit == if notes.is_empty() { Exit.clean } else { Exit.reported }
    invariant every book: List<u8> {
      if io.holds(reader.name, book) and (not is_utf8 or utf8_book.is_covered(book)) {
        reader.position() <= book.size
          and outcome_of(old converter, book, is_utf8)
            == if is_utf8 {
              utf8.outcome(converter, book[reader.position()..]).following(printed, notes)
            } else {
              converter.outcome(output, book[reader.position()..]).following(printed, notes)
            }
      }
    }

    is_last = reader.fill(1) == 0
    if is_utf8 {
      output = utf8.feed(edit converter, reader.buffered(), is_last)
    } else {
      converter.feed(reader.buffered(), is_last, edit output)
    }

    if not output.reports.is_empty() { exit = :reported }
    spec printed += output.book
    spec notes += if is_utf8 { utf8_book.without_offsets(output.notes()) } else { output.notes() }
    flush(edit output, if is_utf8 { "UTF-8" } else { "Zupu" })
    if is_last { return exit }
    reader.skip(reader.buffered().size)
  }
}

fn flush(edit output: Output, encoding_name: Str) {
  io.write_stdout(output.book)
  if not output.reports.is_empty() {
    write_reports(output.reports.map(report => "zupu: {report.message(encoding_name)}\n").join(""))
  }

  output.book.clear()
  output.reports.clear()
}

// io.print_error would ignore a failure, and escape some private-use parts. A report only quotes a
// description, which has no control characters.
fn write_reports(lines: Str) {
  if Stderr.write(lines) is :failed(reason) { fail io.Error { path: "standard error", reason } }
}

fn transcode(options: Transcode, direction: Direction) -> Exit {
  check_files(options.file)
  var transcoder = Transcoder(direction, :marked)
  each_piece(options.file, (piece, is_last) => io.write_stdout(transcoder.feed(piece, is_last)))
  if transcoder.marked_bytes == 0 { return :clean }

  count = transcoder.marked_bytes.with_noun("byte", "bytes")
  write_reports("zupu: U+FFFD stands for {count} that couldn't be read as {direction.source}\n")
  :reported
}

// Passes each piece of the input as it arrives, and then an empty one that's marked as the last.
fn each_piece<E>(file: cli.File?, handle: fn([u8], Bool) fails E) {
  var reader = io.reader_or_stdin(file?.path())
  while reader.fill(1) > 0 {
    handle(reader.buffered(), false)
    reader.skip(reader.buffered().size)
  }

  handle([], true)
}

fn run(command: Command) -> Exit {
  // A run that loses a report fails. A log wouldn't say that it had lost one.
  claim if succeeds {
    every Stderr.write(_) returned written { written is :done }
  }

  claim never uses Log except [Stderr.write]

  match command {
    :convert(options) => convert(options)
    :encode(options) => transcode(options, :encode)
    :decode(options) => transcode(options, :decode)
  }
}

const list_changed = "--list changed during the run, or another run is saving it"

// The list is busy if it shrinks while it's read, or if another run has the turn to save it.
fn is_list_busy(command: Command, error: io.Error) -> Bool {
  command is :convert(options) and error == io.error(options.list.path(), :busy)
}

fn main() -> u8 {
  // Nothing is added to a converted book, and the exit code doesn't hide its reports.
  claim never uses Stdout except [print_converted, transcode, cli.read, cli.report]
  claim convert.calls.size + transcode.calls.size <= 1
  claim if result != 2 {
    convert never failed and every convert(_) returned ended {
      result == if ended is :clean { 0 } else { 1 }
    }
  }

  command = cli.read<Command>("zupu", reject_repeats: true) catch e { return cli.report(e) }
  exit = run(command) catch failure {
    message: Text = match failure {
      io.Error(error) if is_list_busy(command, error) => list_changed
      io.Error(error) => error.unquoted()
      BadLine(bad) => "components, {bad.message()}"
      BadList(bad) => "earlier list, {bad.message()}"
      CodeInBook(code) if command is :convert(options) and options.earlier is not none =>
        "{code.place.describe()}: this is already a code, but not one of the earlier list's"
      CodeInBook(code) =>
        "{code.place.describe()}: this is already a code, so convert the book as it was typed"
      ListInUse(_) => "another run is making an edition with this --list"
      ListChanged(_) => list_changed
      NotAList(file) => "{file.option} names a file that's not a list, and saving would replace it"
      WouldLose(row) => "saving --list would lose the row on its line {row.line}: "
        + "give that file as --earlier, or delete it to start afresh"
      SharedFile(:reports) => return Exit.failed.code  // A message would be written into the input.
      SharedFile(:output) => "the output needs a file of its own"
      SharedFile(:list) => "--list needs a file of its own"
      SharedFile(:new) => "--new needs a file of its own"
    }

    return io.report(Exit.failed.code, "zupu: {system.unquoted_line(message)}")
  }

  exit.code
}
