import ./components { Components }
import ./dictionary { Dictionary }
import ./report { Problem, Report }

fn convert(book: [u8], piece_size: Int) -> Output {
  var utf8 = Utf8Book(), converter = Converter(Components(), Dictionary(9))
  var whole = Output {}
  pieces = book.chunks(piece_size).list()
  for number in 0..=pieces.size {
    var output = Output {}
    utf8.feed(edit converter, pieces.get(number) else [], number == pieces.size, edit output)
    whole.book += output.book
    whole.reports += output.reports
  }

  whole
}

fn report_at(line: Int, offset: Int, take problem: Problem) -> Report {
  Report { place: Place { line, offset }, problem }
}

test "a place counts the UTF-8 bytes of every kind of character before it" {
  expect convert("\u{FEFF}aé진𠀀⿰口土\n㇯木é⿱日", each(1..40)) == Output {
    book: "\u{FEFF}aé진𠀀\u{F0000}\n㇯木é⿱日".bytes,
    reports: [report_at(2, 23, :unfinished("㇯木")), report_at(2, 31, :unfinished("⿱日"))],
  }
}

test "an overlong description is reported where it began, however long ago that was" {
  long = "⿾".repeat(2000)
  book = "é{long}木{long}，⿱日"
  expect convert(book, each(1, 7, 4000, 10_000, 99_999)) == Output {
    book: book.bytes,
    reports: [
      report_at(1, 2, :too_long(0)),
      report_at(1, 6005, :too_long(1)),
      report_at(1, 12_008, :unfinished("⿱日")),
    ],
  }
}

// Each way for bytes not to be UTF-8. The first four are what's left of U+E0100.
const damages: List<List<u8>> = [
  [0xF3],
  [0xF3, 0xA0],
  [0xF3, 0xA0, 0x84],
  [0xA0, 0x84, 0x80],
  [0xFF],
  [0xC0, 0xAC],                                // a comma in two bytes
  [0xED, 0xA0, 0x80],                          // a surrogate
  [0xF4, 0x90, 0x80, 0x80],                    // past U+10FFFF
  [0x80, 0xA6, 0xDC, 0xE8, 0xA6, 0xDC, 0xE8],  // ⿰木木 in Zupu
  [0x9E, 0xC0],                                // an escape
]

test "damaged bytes and the name that runs into them are kept, and reported" {
  damage = damages[each(0..damages.size)]
  kept = concat(["⿰王邊", damage, "\n⿰王邊", damage])
  expect convert(concat(["⿰王邊", kept]), each(1, 2, 5, 99)) == Output {
    book: concat(["\u{F0000}", kept]),
    reports: [
      report_at(1, 9, :damage_follows("⿰王邊")),
      report_at(1, 18, :damaged),
      report_at(2, 19 + damage.size, :damage_follows("⿰王邊")),
      report_at(2, 28 + damage.size, :damaged),
    ],
  }
}

test "a U+FFFD that the book holds is text, as it is in Zupu" {
  expect convert("⿰王邊\u{FFFD}", 1) == Output { book: "\u{F0000}\u{FFFD}".bytes }
}

test "a code is refused at its place in the UTF-8 book" {
  expect convert("é⿱日\n⿰口土\u{F0007}", each(1..23)) fails CodeInBook {
    place: Place { line: 2, offset: 18 },
  }
}
