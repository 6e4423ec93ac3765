import ./dictionary { Capacity }

const known = "林 ⿰木木\n森 ⿱木林"

fn convert(book: [u8], piece_size: Int, capacity: Capacity = 99, table: Str = known) -> Output {
  var converter = Converter(components.parse(table), Dictionary(capacity)), output = Output {}
  for piece in book.chunks(piece_size) {
    converter.feed(piece, false, edit output)
    expect converter.held.size <= 1024 + 3  // one description, and most of the next character
  }

  converter.feed([], true, edit output)
  output
}

// Converts a text both whole and a byte at a time. The first codes are shown as ①, ② and ③.
fn converted(text: Str, capacity: Capacity = 99) -> (Text, List<Problem>) {
  output = convert(encoding.encode(text), 1 << 20, capacity)
  expect convert(encoding.encode(text), 1, capacity) == output
  book = text_of(output.book).replace("\u{F0000}", "①").replace("\u{F0001}", "②")
  (book.replace("\u{F0002}", "③"), output.reports.map(found => found.problem))
}

test "one form has one code, however it was typed" {
  expect converted("⿰王森、⿰王⿱木林、⿰王⿱木⿰木木") == ("①、①、①", [])
}

test "lookalikes keep their own codes" {
  expect converted("⿰口土⿰口士") == ("①②", [])
  expect converted("⿰山夆⿱山夆⿰夆山") == ("①②③", [])
  expect converted("⿲木木木⿰林木⿰木林") == ("①②③", [])
  expect converted("⿰王邊⿰王邊\u{E0100}⿰王邊\u{E0101}") == ("①②③", [])
  expect converted("⿰王\u{798F}⿰王\u{FA1B}") == ("①②", [])
}

test "other text is unchanged, even if it's a known component" {
  text = each("", "林森，1893\r\n邊\u{E0100}\u{E000}𠀀\u{10FFFF}")
  expect converted(text) == (text, [])
}

test "an unfinished description is kept whole, with any finished ones inside it" {
  expect converted("⿰林。⿰林木") == ("⿰林。①", [:unfinished("⿰林")])
  expect converted("名⿰⿱日月") == ("名⿰⿱日月", [:unfinished("⿰⿱日月")])
}

test "a full dictionary keeps new forms as typed" {
  expect converted("⿰木木⿱林火⿰木木", capacity: 1) == ("①⿱林火①", [:dictionary_full("⿱林火")])
}

test "a description that outgrows an entry is kept to its very end" {
  fits = "⿾".repeat(1021)
  expect converted("{fits}木木") == ("①木", [])
  expect converted("{fits}林") == ("{fits}林", [:too_long(0)])
  expect converted("{fits}⿾木") == ("{fits}⿾木", [:too_long(0)])
  expect converted("{fits}{fits}⿰木木⿰木木") == ("{fits}{fits}⿰木木①", [:too_long(0)])
  expect converted("{fits}{fits}⿲木") == ("{fits}{fits}⿲木", [:too_long(2)])
}

test "damaged bytes are kept, and each run of them is reported once" {
  book: List<u8> = [0xFF, 0xA6, 0xDC, 0x0A, 0x80, 0xA6]
  expect convert(book, each(1, 6)) == Output {
    book,
    reports: [
      Report { place: Place { line: 1, offset: 0 }, problem: :damaged },
      Report { place: Place { line: 2, offset: 4 }, problem: :unfinished("⿰") },
      Report { place: Place { line: 2, offset: 5 }, problem: :damaged },
    ],
  }
}

// Each way for bytes not to be a character. The first five are what's left of U+E0100.
const damages: List<List<u8>> = [
  [0xB3],
  [0xB3, 0xD0],
  [0xB3, 0xD0, 0xC4],
  [0xB3, 0xC4, 0xC0],
  [0xD0, 0xC4, 0xC0],
  [0x91],                    // not an operator
  [0xB4, 0xD0, 0xC4, 0xC0],  // not a lead byte
  [0xA0, 0xC0, 0xEC],        // a comma in three bytes
  [0xAD, 0xE0, 0xC0],        // a surrogate
]

test "a description that runs into damage is kept, and has one report" {
  fits = "⿾".repeat(1021)
  (name, problem) = each(
    ("⿰王邊", Problem.damage_follows("⿰王邊")),
    ("⿰王邊\u{FE00}", Problem.damage_follows("⿰王邊\u{FE00}")),
    ("{fits}木", Problem.damage_follows("{fits}木")),
    ("⿰王", Problem.unfinished("⿰王")),
    ("{fits}林", Problem.too_long(0)),
    ("{fits}⿾木", Problem.too_long(0)),
  )
  typed = encoding.encode(name)
  kept = concat([typed, damages[each(0..damages.size)], each("", "\n")])
  book = encoding.encode("⿰王邊") + kept
  expect convert(book, each(1, 5, 9999), capacity: each(1, 2)) == Output {
    book: encoding.encode("\u{F0000}") + kept,
    reports: [
      Report { place: Place { line: 1, offset: 7 }, problem },
      Report { place: Place { line: 1, offset: 7 + typed.size }, problem: :damaged },
    ],
  }
}

test "a description that runs into damage leaves its code for one that doesn't" {
  damage = damages[each(0..damages.size)]
  kept = encoding.encode("⿰王邊") + damage
  output = convert(kept + encoding.encode("⿰口土公") + damage, each(1, 99), capacity: 1)
  expect output.book == kept + encoding.encode("\u{F0000}公") + damage
  expect output.reports.map(found => found.problem)
    == [:damage_follows("⿰王邊"), :damaged, :damaged]
}

test "a book that already holds a code is refused" {
  expect convert(encoding.encode("\n木\u{F0007}"), each(1, 9)) fails CodeInBook {
    place: Place { line: 2, offset: 4 },
  }
}
