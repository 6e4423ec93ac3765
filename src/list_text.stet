// The text of a list of characters to be drawn, as it's written and read. It's UTF-8, and has a
// header and then a row for each code, with tabs between the fields. Empty lines don't count.

must only panic explicitly

import io
import ./description
import ./dictionary { Dictionary, first_code, max_codes }
import ./encoding
import ./lines

pub const header = "code\tform\tuses\tfirst line\tfirst typed as"

// A code as the list writes it.
pub fn code_name(position: Int) -> Text {
  require 0 <= position <= max_codes

  "U+{(first_code + position).hex(5).upper_ascii()}"
}

// Undoes `code_name`, and takes no other spelling.
pub fn code_position(name: Str) -> Size? {
  point = try name.trim_prefix("U+").parse_digits(16)
  if not (first_code <= point <= first_code + max_codes) { return none }
  position = point - first_code
  if name == code_name(position) { position } else { none }
}

// Passes each line of the whole list.
pub fn write_all<E>(rows: Dictionary, add: fn([u8]) fails E) { write_from(0, rows, add) }

// The same, with only the rows that this run added.
pub fn write_new<E>(rows: Dictionary, add: fn([u8]) fails E) {
  write_from(rows.earlier_rows(), rows, add)
}

fn write_from<E>(first: Size, rows: Dictionary, add: fn([u8]) fails E) {
  add("{header}\n")
  for position in first..rows.size() {
    form = encoding.decode(rows.listed_form(position)) else panic("a form is whole characters")
    entry = rows.entry(position)
    typed = encoding.decode(entry.first_typed) else panic("a description is whole characters")
    add("{code_name(position)}\t{form}\t{entry.uses}\t{entry.first_line}\t{typed}\n")
  }
}

// A row that has been read, with its descriptions in Zupu. Its two numbers were only about an
// earlier book.
pub data ListedRow { code: Str, form: List<u8>, first_typed: List<u8> }

pub fn read_row(line: [u8]) -> ListedRow? {
  text = try line.utf8()
  [code, form, uses, first_line, typed] = text.split('\t').list() else return none
  if not is_whole_number(uses) or not is_whole_number(first_line) { return none }
  ListedRow { code, form: try read_description(form), first_typed: try read_description(typed) }
}

fn is_whole_number(field: Str) -> Bool {
  not field.is_empty() and field.bytes.all(byte => byte.is_digit())
}

fn read_description(field: Str) -> List<u8>? {
  typed = encoding.encode(field)
  if description.is_whole(typed) { typed } else { none }
}

pub data NoHeader { line: Int }

// Finds the rows among a list's lines, which it counts from 1.
pub type RowFinder { line: Int = 0, has_header: Bool = false }

pub fn RowFinder.new() -> RowFinder { RowFinder {} }

// Takes what `each_line` gave, and passes on each line in it that should be a row, with its number.
pub inline fn RowFinder.add<E>(edit self, text: [u8], handle: fn(Int, [u8]) fails E) {
  lines.each_in(text, line => {
    @line += 1
    if line.is_empty() { return }
    if @has_header { return handle(@line, line) }
    if line != header.bytes { fail NoHeader { line: @line } }
    @has_header = true
  })
}

pub fn RowFinder.finish(self) {
  if not @has_header { fail NoHeader { line: 1 } }
}

// Whether the file has no bytes, or has the header where a `RowFinder` needs it. It may be a book
// with one huge line, so this doesn't read by lines.
pub fn is_empty_or_list(file: io.File) -> Bool {
  var reader = file.reader()
  reader.fill(1) == 0 or lines.first_with_text_is(reader, header)
}
