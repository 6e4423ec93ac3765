// Where the lines of a table or a list end: at LF, at CR LF or at a CR alone. A byte order mark at
// the start isn't part of the first line. std finds the first two ends, and this adds the third.

import io

const byte_order_mark = "\u{FEFF}"

pub fn of_text(text: Str) -> List<Str> {
  text.trim_prefix(byte_order_mark).lines().flat_map(line => line.split('\r').list())
}

// Passes each line in what `each_line` gave, which is the text before the next LF or CR LF.
pub inline fn each_in<E>(text: [u8], handle: fn([u8]) fails E) {
  for line in text.split('\r') { handle(line) }
}

// Whether the first line that isn't empty is `wanted`. This holds little more than that, where
// `each_line` would hold the whole of a line, however long.
pub fn first_with_text_is(take reader: io.Reader, wanted: [u8]) -> Bool {
  _ = reader.fill(byte_order_mark.size)
  if reader.buffered().starts_with(byte_order_mark) { reader.skip(byte_order_mark.size) }
  while reader.fill(wanted.size + 1) > 0 and reader.buffered()[0] is '\r' | '\n' { reader.skip(1) }
  reader.buffered().strip_prefix(wanted) is some([] | ['\r' | '\n', ..])
}
