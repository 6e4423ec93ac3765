part of rules

// A book and its output are the same, or first differ at `at`, where a description became a code.
spec fn agree_up_to(book: [u8], output: [u8], at: Int) -> Bool {
  0 <= at <= min(book.size, output.size)
    and book[..at] == output[..at]
    and if at == book.size {
      at == output.size
    } else {
      starts_with_operator(book[at..])
        and reading(output[at..]) is :character(code, _)
        and dictionary.is_code(code)
    }
}

// How many bytes come out as they went in, before the first description that gets a code.
spec fn unchanged_size(known: Components, context: Context, book: [u8]) -> Int {
  decreases book.size
  claim result >= 0

  if book.size == 0 { return 0 }
  first = first_passage(book, context.spot)
  next = context.after(known, first)
  if first.code(known, next.listing) is not none { return 0 }
  first.typed.size + unchanged_size(known, next, book[first.typed.size..])
}

proof fn output_agrees(known: Components, context: Context, book: [u8]) {
  decreases book.size
  claim agree_up_to(
    book,
    converted_from(known, context, book).book,
    unchanged_size(known, context, book),
  )

  if book.size > 0 {
    first = first_passage(book, context.spot)
    next = context.after(known, first)
    rest = book[first.typed.size..]
    if first.code(known, next.listing) is some(code) {
      encoding.reads_its_spelling(code, converted_from(known, next, rest).book)
    } else {
      output_agrees(known, next, rest)
    }
  }
}

// Neither an operator nor a code starts with a tail, so neither completes a damaged character.
proof fn reads_alike(book: [u8], output: [u8], at: Int) {
  require agree_up_to(book, output, at), at > 0
  claim reading(output) == reading(book)
  claim if reading(book) is :character(_, width) { width <= at }
}

// A code is no part and no selector, so it isn't drawn into a description that was kept.
proof fn reaches_alike(book: [u8], output: [u8], at: Int, tally: Tally) {
  spec found = reach(book, tally)

  require agree_up_to(book, output, at), found.size <= at
  decreases book.size

  claim reach(output, tally) == found
  claim is_damage_next(output[found.size..]) == is_damage_next(book[found.size..])

  if at > 0 {
    reads_alike(book, output, at)
    if reading(book) is :character(first, width)
        and tally.after(description.role(first)) is some(next) {
      reaches_alike(book[width..], output[width..], at - width, next)
    }
  }
}

// What the second run finds where the first wrote out a passage.
spec fn Passage.found_again(self, known: Components, listing: Listing, spot: Spot) -> Passage {
  match @code(known, listing) {
    some(code) => Passage { typed: spelled(code), kind: :character(code), spot }
    none => Passage { ..self, spot }
  }
}

proof fn finds_it_again(known: Components, context: Context, book: [u8], spot: Spot) {
  require book.size > 0

  spec first = first_passage(book, context.spot)
  spec next = context.after(known, first)
  spec output = converted_from(known, context, book).book
  claim output.size > 0
    and first_passage(output, spot) == first.found_again(known, next.listing, spot)

  if first.code(known, next.listing) is some(code) {
    encoding.reads_its_spelling(code, converted_from(known, next, book[first.typed.size..]).book)
  } else {
    at = unchanged_size(known, context, book)
    output_agrees(known, context, book)
    reads_alike(book, output, at)  // So a character or a damaged byte is still one.
    if starts_with_operator(book) { reaches_alike(book, output, at, Tally {}) }
  }
}

// The second run has counted what the first had by then, and has the rest of its last list unused.
spec fn keeps_pace(second: Listing, first: Listing, last: Listing) -> Bool {
  second.capacity == last.capacity
    and second.rows.size == last.rows.size
    and second.earlier_forms.size == last.rows.size
    and every at in 0..last.rows.size {
      second.rows[at] == (first.rows.get(at) else last.rows[at].unused())
    }
}

proof fn repeats_one_passage(
  known: Components,
  first: Context,
  second: Context,
  passage: Passage,
  last: Listing,
) {
  spec next = first.after(known, passage).listing
  spec again = passage.found_again(known, next, second.spot)
  spec next_again = second.after(known, again).listing

  require is_sound(first.listing), is_extended(next, last), last.rows.size <= last.capacity
  require keeps_pace(second.listing, first.listing, last), passage.spot.line == second.spot.line
  require not passage.is_stray_code(first.listing)

  claim keeps_pace(next_again, next, last)
  claim again.code(known, next_again) is none and not again.is_stray_code(second.listing)
}

proof fn keeps_its_lines(known: Components, listing: Listing, book: [u8], spot: Spot) {
  require book.size > 0

  spec first = first_passage(book, spot)
  claim newlines_in(first.output(known, listing)) == newlines_in(first.typed)

  description.has_no_newline(book, Tally {})
}

proof fn repeats_the_book(known: Components, first: Context, second: Context, book: [u8]) {
  spec outcome = converted_from(known, first, book)
  spec again = converted_from(known, second, outcome.book)

  require is_sound(first.listing), not outcome.holds_stray_code
  require keeps_pace(second.listing, first.listing, outcome.listing)
  require first.spot.line == second.spot.line
  decreases book.size

  claim again.book == outcome.book and not again.holds_stray_code
  claim keeps_pace(again.listing, outcome.listing, outcome.listing)

  if book.size > 0 {
    passage = first_passage(book, first.spot)
    next = first.after(known, passage)
    rest = book[passage.typed.size..]
    found = passage.found_again(known, next.listing, second.spot)
    stays_sound(known, first, passage)
    no_form_is_repeated(known, first, book)
    rows_last(known, next, rest)
    finds_it_again(known, first, book, second.spot)
    keeps_its_lines(known, next.listing, book, first.spot)
    repeats_one_passage(known, first, second, passage, outcome.listing)
    repeats_the_book(known, next, second.after(known, found), rest)
  }
}
