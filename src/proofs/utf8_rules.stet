part of utf8_rules

// Whether the book can be cut at `size`, and its first part encoded and decoded by itself.
spec fn is_boundary(book: [u8], size: Int, later: [u8]) -> Bool {
  0 <= size <= book.size
    and encoded(book) == encoded(book[..size]) + encoded(book[size..])
    and decoded(encoded(book[..size]) + later) == book[..size] + decoded(later)
}

proof fn reaches_alike(book: [u8], tally: Tally, later: [u8]) {
  spec size = description_size(book, tally)

  decreases book.size

  claim is_boundary(book, size, later)
  claim reach(encoded(book), tally).size == encoded(book[..size]).size

  transcoder.encodes_its_start(book)
  if utf8_reading(book) is :character(first, width) and tally.after(role(first)) is some(next) {
    reaches_alike(book[width..], next, later)
    transcoder.carries_a_character(first, book[width..size])
    transcoder.carries_a_character(first, encoded(book[width..size]) + later)
  }
}

// The first passage of the encoded book is the UTF-8 book's, encoded.
proof fn finds_the_passage(book: [u8], spot: Spot, later: [u8]) {
  require utf8_reading(book) is :character(_, _)
  claim is_boundary(book, first_size(book), later)
  claim encoded(book).size > 0
    and first_passage(encoded(book), spot).typed == encoded(book[..first_size(book)])

  transcoder.encodes_its_start(book)
  reaches_alike(book, Tally {}, later)
  if utf8_reading(book) is :character(first, _) {
    transcoder.carries_a_character(first, [])
    transcoder.carries_a_character(first, later)
  }
}

proof fn finds_the_code(known: Components, listing: Listing, book: [u8], spot: Spot) {
  require utf8_reading(book) is :character(_, _), encoded(book).size > 0
  claim first_passage(encoded(book), spot).code(known, listing) == first_code(known, listing, book)

  finds_the_passage(book, spot, [])
  transcoder.encodes_its_start(book[first_size(book)..])
  finished_lacks_no_part(encoded(book), spot)
}

proof fn finished_lacks_no_part(zupu: [u8], spot: Spot) {
  require zupu.size > 0

  spec first = first_passage(zupu, spot)
  claim is_finished(first.typed) == (first.kind is :description(0))

  description.reach_needs_no_more(zupu, Tally {})
}

spec fn output_of(known: Components, listing: Listing, zupu: [u8], spot: Spot) -> [u8] {
  passages(zupu, spot).flat_map(passage => passage.output(known, listing))
}

// Each byte of an escape is a passage of its own.
proof fn keeps_an_escape(known: Components, listing: Listing, byte: u8, rest: [u8], spot: Spot) {
  require byte >= 0x80

  spec escape = transcoder.escape(byte)
  claim output_of(known, listing, escape + rest, spot)
    == escape + output_of(known, listing, rest, spot.past(escape))

  prove encoding.reading(escape + rest) is :damaged
  prove encoding.reading(escape[1..] + rest) is :damaged
  prove output_of(known, listing, escape[1..] + rest, spot.past(escape[..1]))
    == escape[1..] + output_of(known, listing, rest, spot.past(escape))
}

proof fn decodes_the_passages(known: Components, listing: Listing, book: [u8], spot: Spot) {
  decreases book.size
  claim decoded(output_of(known, listing, encoded(book), spot)) == with_codes(known, listing, book)

  if book.size > 0 {
    rest = book[first_size(book)..]
    next = spot.past(encoded(book[..first_size(book)]))
    later = output_of(known, listing, encoded(rest), next)
    decodes_the_passages(known, listing, rest, next)
    if utf8_reading(book) is :character(_, _) {
      finds_the_passage(book, spot, later)
      finds_the_code(known, listing, book, spot)
      if first_code(known, listing, book) is some(code) {
        transcoder.carries_a_character(code, later)
      }
    } else {
      transcoder.encodes_its_start(book)
      transcoder.carries_an_escape(book[0], later)
      keeps_an_escape(known, listing, book[0], encoded(rest), spot)
    }
  }
}
