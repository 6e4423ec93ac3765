// The files that --list and --new name, and when a run may replace them.

import io
import ./dictionary { Dictionary, header }
import ./earlier

const byte_order_mark = "\u{FEFF}"

pub data NotAList { option: Text }
pub data WouldLose { line: Int }

// Refuses a file that holds anything but a list. A name that's free, or /dev/null, holds nothing.
pub fn check_is_list(path: Path, option: Str) {
  if io.stat(path)?.kind == :file and not is_empty_or_list(io.open(path)) {
    fail NotAList { option }
  }
}

// Finds the header where `EarlierList` would. It doesn't read by lines, since the file may be a
// book, with a line of any length.
fn is_empty_or_list(file: io.File) -> Bool {
  var reader = file.reader()
  if reader.fill(byte_order_mark.size) == 0 { return true }
  if reader.buffered().starts_with(byte_order_mark) { reader.skip(byte_order_mark.size) }
  while reader.fill(header.size + 1) > 0 and reader.buffered()[0] is '\r' | '\n' { reader.skip(1) }
  reader.buffered().strip_prefix(header) is some([] | ['\r' | '\n', ..])
}

// Refuses a list that has a row which isn't among the earlier ones in `kept`. Its lines are counted
// as an earlier list's are.
pub fn check_rows_kept(path: Path, kept: Dictionary) {
  if io.stat(path)?.kind != :file { return }
  var line = 0, is_past_header = false
  io.reader(path).each_line(
    text => for row in text.split('\r') {
      line += 1
      if row.is_empty() { continue }
      if is_past_header and not earlier.has_row(kept, row) { fail WouldLose { line } }
      is_past_header = true
    }
  )
}
