// What the rules mean for a UTF-8 book's own bytes, damaged or not. Nothing here is built.

part proofs/utf8_rules

import ./components { Components }
import ./description { Tally, is_finished, reach, role }
import ./dictionary { Listing, max_form_bytes }
import ./encoding
import ./rules { Outcome, Spot, first_passage, passages }
import ./transcoder { decoded, encoded, utf8_reading }
import ./utf8_book

spec fn converted(known: Components, start: Listing, book: [u8]) -> Outcome {
  utf8_book.from_zupu(rules.converted(known, start, encoded(book)))
}

// How many bytes of UTF-8 the rest of a description takes.
spec fn description_size(book: [u8], tally: Tally) -> Int {
  decreases book.size
  claim 0 <= result <= book.size

  :character(first, width) = utf8_reading(book) else return 0
  next = tally.after(role(first)) else return 0
  width + description_size(book[width..], next)
}

// The size of the first description, other character or damaged byte.
spec fn first_size(book: [u8]) -> Int {
  require book.size > 0
  claim 0 < result <= book.size

  :character(first, width) = utf8_reading(book) else return 1
  if role(first) is :operator(_) { description_size(book, Tally {}) } else { width }
}

// Only a finished description that no damage follows has a code, which is that of its form.
spec fn first_code(known: Components, listing: Listing, book: [u8]) -> Char? {
  require book.size > 0

  (typed, rest) = (encoded(book[..first_size(book)]), book[first_size(book)..])
  is_intact = is_finished(typed) and (rest.size == 0 or utf8_whole(rest, 0))
  form = known.expanded(typed)
  if is_intact and form.size <= max_form_bytes { listing.code_for(form) } else { none }
}

spec fn with_codes(known: Components, listing: Listing, book: [u8]) -> [u8] {
  decreases book.size

  if book.size == 0 { return [] }
  rest = with_codes(known, listing, book[first_size(book)..])
  match first_code(known, listing, book) {
    some(code) => utf8_of(Int(code)) + rest
    none => book[..first_size(book)] + rest
  }
}

// Rules 3 and 4: an intact description whose form is on the final list comes out as that row's
// code. Every other byte comes out as it went in, even if it isn't UTF-8.
pub proof fn only_listed_forms_are_replaced(known: Components, start: Listing, book: [u8]) {
  spec outcome = converted(known, start, book)

  require start.is_fresh()

  claim outcome.book == with_codes(known, outcome.listing, book)

  rules.only_listed_forms_are_replaced(known, start, encoded(book))
  decodes_the_passages(known, outcome.listing, book, Spot {})
}

// Rule 9: a book gets the same list in UTF-8 as in Zupu, and so each form gets the same code.
pub proof fn either_encoding_gives_one_list(known: Components, start: Listing, book: Str) {
  spec in_zupu = rules.converted(known, start, encoding.spelled_text(book))
  claim converted(known, start, book).listing == in_zupu.listing
  claim converted(known, start, book).book == decoded(in_zupu.book)

  transcoder.text_gets_its_spelling(:escaped, book)
}
