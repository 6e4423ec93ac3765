// The files that --list and --new name, and when a run may replace them.

import io
import xxh
import ./dictionary { Dictionary, header }
import ./draft
import ./earlier

const byte_order_mark = "\u{FEFF}"

pub data NotAList { option: Text }
pub data WouldLose { line: Int }
pub data ListChanged {}

// What was at --list when the run began. There's no `file` if the name was free, or is /dev/null.
pub type FoundList { stat: io.Stat?, file: io.File? = none, checksum: u64 = 0 }

pub fn FoundList.new(list: Path) -> FoundList {
  stat = io.stat(list)
  if stat?.kind != :file { return FoundList { stat } }
  file = io.open(list)
  checksum = checksum_of(file)
  FoundList { stat, file, checksum }
}

fn checksum_of(file: io.File) -> u64 {
  var hash = xxh.Xxh64()
  file.read_with(piece => hash.add(piece))
  hash.digest()
}

// Refuses a run that couldn't save its lists, or would lose something by it. `kept` has the rows
// that were read from `earlier_list`.
pub fn FoundList.check_replaceable(
  self,
  list: Path,
  new: Path?,
  earlier_list: Path?,
  kept: Dictionary,
) {
  @check_in_place(list)
  if @file is some(file) and not is_empty_or_list(file) { fail NotAList { option: "--list" } }
  if new is some(path) { check_new(path) }
  is_earlier_list = earlier_list is some(path) and io.stat(path) == @stat
  if @file is some(file) and not is_earlier_list { check_rows_kept(file, kept) }

  draft.check_can_save(list)
  if new is some(path) { draft.check_can_save(path) }
}

// Saves both lists, unless something would now be lost. The whole list takes its place last, so
// that it stays as it was if the new rows can't be saved.
pub fn FoundList.replace(self, list: Path, new: Path?, rows: Dictionary) {
  claim before Disk.publish(_, _, _) { FoundList.check_unchanged returned _ }

  @check_in_place(list)
  list_draft = draft.write(list, takes_turn: true, add => rows.write_list(add))
  if new is some(path) {
    new_draft = draft.write(path, takes_turn: false, add => rows.write_new_rows(add))
    @check_unchanged(list)
    check_new(path)
    draft.publish(new_draft)
    @check_in_place(list)
  } else {
    @check_unchanged(list)
  }

  draft.publish(list_draft)
}

// A Stat alone misses an edit that keeps the file's size and time.
fn FoundList.check_unchanged(self, list: Path) {
  if @file is some(file) and checksum_of(file) != @checksum { fail ListChanged {} }
  @check_in_place(list)
}

// Fails if the list has been created, removed, replaced or written. A device's time says nothing.
pub fn FoundList.check_in_place(self, list: Path) {
  stat = io.stat(list)
  if stat?.kind != @stat?.kind or (@file is not none and stat != @stat) { fail ListChanged {} }
}

fn check_new(new: Path) {
  if io.stat(new)?.kind == :file and not is_empty_or_list(io.open(new)) {
    fail NotAList { option: "--new" }
  }
}

// Finds the header where `EarlierList` would. It doesn't read by lines, since the file may be a
// book, with a line of any length.
fn is_empty_or_list(file: io.File) -> Bool {
  var reader = file.reader()
  if reader.fill(byte_order_mark.size) == 0 { return true }
  if reader.buffered().starts_with(byte_order_mark) { reader.skip(byte_order_mark.size) }
  while reader.fill(header.size + 1) > 0 and reader.buffered()[0] is '\r' | '\n' { reader.skip(1) }
  reader.buffered().strip_prefix(header) is some([] | ['\r' | '\n', ..])
}

// Refuses a list that has a row which isn't among the earlier ones in `kept`. Its lines are counted
// as an earlier list's are.
fn check_rows_kept(list: io.File, kept: Dictionary) {
  var line = 0, is_past_header = false
  list.each_line(text => {
    for row in text.split('\r') {
      line += 1
      if row.is_empty() { continue }
      if is_past_header and not earlier.has_row(kept, row) { fail WouldLose { line } }
      is_past_header = true
    }
  })
}
