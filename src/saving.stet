// When a run may save --list and --new. It takes three steps, and any of them may refuse it:
//
// 1. `Lists.new` sees that each has a file of its own, and notes what's at --list.
// 2. `Lists.prepare` comes before the book. It reads the earlier list, and sees that saving would
//    replace only lists (rule 10 in NOTES.md) and lose no row (rule 7).
// 3. `Lists.save` comes after the book. It sees that nothing has changed since, and saves both.
//
// Two locks keep runs apart:
// - The turn to save is held in step 3, by the list's draft. It's what keeps a row from being lost,
//   since no other run can replace the list between this one's last look and its save. It works
//   even if the list doesn't exist yet, or the disk has no locks.
// - The edition's lock is held from step 2 on, by a run with --earlier. It only stops a second
//   edition before its output, where step 3 would stop it after. It's on the file and not the name,
//   so it misses a list that's created or moved in.

import file_details
import io
import xxh
import ./components { Components }
import ./dictionary { Capacity, Dictionary }
import ./draft
import ./earlier
import ./list_text { NoHeader, RowFinder, is_empty_or_list }

pub type Refusal =
  | reports_into_input
  | shared_file(job: Text)
  | list_in_use
  | not_a_list(option: Text)
  | would_lose(line: Int)
  | list_changed

// There's none if it would be written into an input.
pub fn Refusal.message(self) -> Text? {
  match self {
    :reports_into_input => none
    :shared_file(job) => "{job} needs a file of its own"
    :list_in_use => "another run is making an edition with this --list"
    :not_a_list(option) => "{option} names a file that's not a list, and saving would replace it"
    :would_lose(line) => "saving --list would lose the row on its line {line}: "
      + "give that file as --earlier, or delete it to start afresh"
    :list_changed => "--list changed during the run, or another run is saving it"
  }
}

// The files that `convert` is given. With no `book`, it reads standard input.
pub data Files { book: Path?, table: Path?, earlier: Path?, list: Path, new: Path? }

// A run's lists, and what was at --list when it began.
pub type Lists {
  pub readonly files: Files,
  stat: io.Stat?,
  found: io.File? = none,  // There's none if the name was free, or is /dev/null.
  checksum: u64 = 0,
  edition_lock: io.File? = none,
}

pub fn Lists.new(take files: Files) -> Lists {
  claim if succeeds { identical(result.files, old files) }

  check_own_files(files)
  busy_means_changed(files.list, () => {
    stat = io.stat(files.list)
    if stat?.kind != :file { return Lists { files, stat } }
    found = io.open(files.list)
    Lists { files, stat, checksum: checksum_of(found), found }
  })
}

// Returns the rows that the run starts with, which are the earlier list's if there is one.
pub fn Lists.prepare(edit self, known: Components, capacity: Capacity) -> Dictionary {
  claim identical(@files, old @files)
  claim if succeeds {
    result.listing().is_fresh() and result.listing().capacity == capacity
  }

  claim if succeeds and @files.earlier is none { result.listing().rows.is_empty() }
  claim if succeeds and @files.earlier is not none {
    any earlier.read(_, table, _) returned found { table == known and identical(found, result) }
  }

  list = copy @files.list
  busy_means_changed(list, () => {
    if @files.earlier is not none { @edition_lock = lock_for_edition(list) }
    @blaming_any_change(() => {
      rows = match @files.earlier {
        some(path) => earlier.read(path, known, capacity)
        none => Dictionary(capacity)
      }

      @check_replaceable(rows)
      rows
    })
  })
}

// The whole list takes its place last, so that it stays as it was if --new can't be saved.
pub fn Lists.save(self, rows: Dictionary) {
  claim before Disk.publish(_, _, _) { Lists.check_same_bytes_and_stat returned _ }

  busy_means_changed(@files.list, () => {
    // What's there now may be something that can't have a draft, such as a folder.
    @check_same_stat()
    list_draft = draft.write(@files.list, takes_turn: true, add => list_text.write_all(rows, add))
    new_draft = if @files.new is some(new) {
      draft.write(new, takes_turn: false, add => list_text.write_new(rows, add))
    } else {
      none
    }

    // This is the look that counts. The run has its turn, and the slow writing is over.
    @check_same_bytes_and_stat()
    if @files.new is some(new) {
      check_new(new)
      draft.publish(new_draft)

      // That waited for the disk, and other programs don't take turns.
      @check_same_stat()
    }

    draft.publish(list_draft)
  })
}

// Refuses a run of any command whose output or reports would go to a file that it reads.
pub fn check_streams(inputs: [Path]) {
  if is_file_among("/dev/stderr", inputs) { fail Refusal.reports_into_input }
  if is_file_among("/dev/stdout", inputs) { fail Refusal.shared_file("the output") }
}

// Neither list may be saved over a file that has another job, but --list may be the earlier one.
fn check_own_files(files: Files) {
  book = [files.book else "/dev/stdin"]
  (table, earlier_list) = (if_given(files.table), if_given(files.earlier))
  streams: List<Path> = ["/dev/stdout", "/dev/stderr"]
  check_streams(book + table + earlier_list)
  if is_file_among(files.list, book + table + streams) { fail Refusal.shared_file("--list") }

  // A save follows a link even to a file that isn't there yet.
  new = file_details.resolve_link(files.new else return)
  list = [file_details.resolve_link(files.list)]
  if (book + table + earlier_list + streams + list).any(other => is_one_file(new, other)) {
    fail Refusal.shared_file("--new")
  }
}

fn if_given(path: Path?) -> List<Path> {
  if path is some(given) { [given] } else { [] }
}

// Whether the paths name one file, which needn't exist yet.
fn is_one_file(a: Path, b: Path) -> Bool {
  if io.exists(a) or io.exists(b) { return is_file_among(a, [b]) }
  io.is_within(a, b) and io.is_within(b, a)
}

// A terminal, a socket or /dev/null can do several jobs at once.
fn is_file_among(path: Path, others: [Path]) -> Bool {
  io.stat(path)?.kind == :file and others.any(other => io.is_same_file(path, other))
}

// The lock lasts until the result is dropped.
fn lock_for_edition(list: Path) -> io.File? {
  if io.stat(list)?.kind != :file { return none }
  file = io.open_to_write(list, create: false)

  // The byte is far past the end, since some disks don't let a locked one be read.
  match Disk.lock(file.handle, 1 << 62, 1, :exclusive) {
    :done | :failed(:unsupported) => {}
    :failed(:busy) => fail Refusal.list_in_use
    :failed(reason) => fail file.error(reason)
  }

  file
}

// Refuses a run that couldn't save its lists, or would lose something by it. `kept` has the earlier
// list's rows.
fn Lists.check_replaceable(self, kept: Dictionary) {
  // The rest judges the file that was found, so that has to be the one that would be replaced.
  @check_same_stat()
  if @found is some(file) and not is_empty_or_list(file) { fail Refusal.not_a_list("--list") }
  if @files.new is some(new) { check_new(new) }
  is_earlier_list = @files.earlier is some(path) and io.stat(path) == @stat
  if @found is some(file) and not is_earlier_list { check_rows_kept(file, kept) }

  draft.check_can_save(@files.list)
  if @files.new is some(new) { draft.check_can_save(new) }
}

fn check_new(new: Path) {
  if io.stat(new)?.kind == :file and not is_empty_or_list(io.open(new)) {
    fail Refusal.not_a_list("--new")
  }
}

// Refuses a list that has a row which isn't among the earlier ones in `kept`.
fn check_rows_kept(list: io.File, kept: Dictionary) {
  var finder = RowFinder()
  list.each_line(text => finder.add(text, (line, row) => {
    if not is_kept(row, kept) { fail Refusal.would_lose(line) }
  })) catch NoHeader(_) {
    fail Refusal.list_changed  // It had one a moment ago.
  }
}

// A row is kept if an earlier one has its code, and the same text as its form.
fn is_kept(line: [u8], kept: Dictionary) -> Bool {
  list_text.read_row(line) is some(row)
    and list_text.code_position(row.code) is some(position)
    and position < kept.earlier_rows()
    and kept.listed_form(position) == row.form
}

// The rest of this file is how a run notices that --list has changed.

// The quick look, for a list that's been created, removed, replaced or written. A device's time
// says nothing.
fn Lists.check_same_stat(self) {
  stat = io.stat(@files.list)
  if stat?.kind != @stat?.kind or (@found is not none and stat != @stat) {
    fail Refusal.list_changed
  }
}

// The slow look, which also sees an edit that keeps the file's size and time. The quick one comes
// last, for a change that's made while the bytes are read.
fn Lists.check_same_bytes_and_stat(self) {
  if @found is some(file) and checksum_of(file) != @checksum { fail Refusal.list_changed }
  @check_same_stat()
}

fn checksum_of(file: io.File) -> u64 {
  var hash = xxh.Xxh64()
  file.read_with(piece => hash.add(piece))
  hash.digest()
}

// A list that's read while it's being written can seem to have any fault. So if `read` fails and
// the list has changed, the change is what's reported.
fn Lists.blaming_any_change<T, E>(self, read: fn() -> T fails E) -> T {
  read() catch failure {
    @check_same_stat()
    fail failure
  }
}

// The disk calls the list busy if it shrinks while it's read, or if another run has the turn.
fn busy_means_changed<T, E>(list: Path, step: fn() -> T fails E | io.Error) -> T {
  step() catch io.Error(error) {
    if error == io.error(list, :busy) { fail Refusal.list_changed }
    fail error
  }
}
