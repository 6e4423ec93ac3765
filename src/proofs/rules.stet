part of rules

proof fn passages_cover(book: [u8], spot: Spot) {
  spec all = passages(book, spot)

  decreases book.size

  claim all.flat_map(passage => passage.typed) == book
  claim every passage in all {
    0 <= passage.spot.offset - spot.offset <= book.size
      and passage.spot.line == spot.line + newlines_in(book[..passage.spot.offset - spot.offset])
  }

  claim every at, passage in all {
    passage.spot.offset == spot.offset + all[..at].sum(earlier => earlier.typed.size)
  }

  if book.size > 0 {
    first = first_passage(book, spot)
    passages_cover(book[first.typed.size..], spot.past(first.typed))
  }
}

proof fn passages_see_damage(book: [u8], spot: Spot) {
  decreases book.size
  claim every passage in passages(book, spot) {
    end = passage.spot.offset - spot.offset + passage.typed.size
    0 <= end <= book.size
      and passage.runs_into_damage
        == (passage.kind is :description(_) and is_damage_next(book[end..]))
  }

  if book.size > 0 {
    first = first_passage(book, spot)
    passages_see_damage(book[first.typed.size..], spot.past(first.typed))
  }
}

proof fn passages_are_finished(book: [u8], spot: Spot) {
  decreases book.size
  claim every passage in passages(book, spot) {
    if passage.kind is :description(0) { is_finished(passage.typed) }
  }

  if book.size > 0 {
    first = first_passage(book, spot)
    description.scanned_is_finished(book)
    passages_are_finished(book[first.typed.size..], spot.past(first.typed))
  }
}

// Once a form has a code, or has been refused one, that holds to the end of the book.
proof fn codes_last(known: Components, context: Context, book: [u8], form: [u8]) {
  spec before = context.listing
  spec after = converted_from(known, context, book).listing

  require before.position(form) is not none or before.rows.size == before.capacity
  decreases book.size

  claim after.position(form) == before.position(form)
  claim if before.rows.size == before.capacity { after.rows.size == before.capacity }

  if book.size > 0 {
    first = first_passage(book, context.spot)
    codes_last(known, context.after(known, first), book[first.typed.size..], form)
  }
}

proof fn first_code_lasts(known: Components, context: Context, book: [u8]) {
  require book.size > 0, context.listing.rows.size <= context.listing.capacity

  spec first = first_passage(book, context.spot)
  spec last = converted_from(known, context, book).listing
  claim first.code(known, last) == first.code(known, context.after(known, first).listing)
  claim first.form(known) is none
    or first.code(known, last) is not none
    or last.rows.size == context.listing.capacity

  if first.form(known) is some(form) {
    codes_last(known, context.after(known, first), book[first.typed.size..], form)
  }
}

proof fn output_follows_the_list(known: Components, context: Context, book: [u8], last: Listing) {
  spec outcome = converted_from(known, context, book)

  require last == outcome.listing, context.listing.rows.size <= context.listing.capacity
  decreases book.size

  claim outcome.book
    == passages(book, context.spot).flat_map(passage => passage.output(known, last))
  claim outcome.holds_stray_code
    == passages(book, context.spot).any(passage => passage.is_stray_code(context.listing))

  if book.size > 0 {
    first = first_passage(book, context.spot)
    first_code_lasts(known, context, book)
    output_follows_the_list(known, context.after(known, first), book[first.typed.size..], last)
  }
}

proof fn notes_follow_the_list(known: Components, context: Context, book: [u8], last: Listing) {
  spec outcome = converted_from(known, context, book)

  require last == outcome.listing, context.listing.rows.size <= context.listing.capacity
  decreases book.size

  claim outcome.notes.filter(note => note.trouble is not :damaged)
    == passages(book, context.spot)
      .filter(passage => passage.kind is :description(_) and passage.code(known, last) is none)
      .map(passage => Note { spot: passage.spot, trouble: passage.refusal(known) })
  claim every passage in passages(book, context.spot) {
    passage.form(known) is none
      or passage.code(known, last) is not none
      or last.rows.size == context.listing.capacity
  }

  if book.size > 0 {
    first = first_passage(book, context.spot)
    first_code_lasts(known, context, book)
    notes_follow_the_list(known, context.after(known, first), book[first.typed.size..], last)
  }
}

spec fn has_no_repeats(rows: [Row]) -> Bool {
  every j in 0..rows.size {
    every i in 0..j { rows[i].form != rows[j].form }
  }
}

proof fn no_form_is_repeated(known: Components, context: Context, book: [u8]) {
  spec after = converted_from(known, context, book).listing.rows

  require has_no_repeats(context.listing.rows),
    context.listing.rows.size <= context.listing.capacity
  decreases book.size

  claim has_no_repeats(after) and after.size <= context.listing.capacity

  if book.size > 0 {
    first = first_passage(book, context.spot)
    no_form_is_repeated(known, context.after(known, first), book[first.typed.size..])
  }
}

spec fn row_for(listing: Listing, form: [u8]) -> Row? {
  if listing.position(form) is some(at) { listing.rows[at] } else { none }
}

// What a form's row becomes once these passages have used it, given room.
spec fn with_users(before: Row?, form: [u8], users: [Passage]) -> Row? {
  if before is some(row) { return Row { ..row, uses: row.uses + users.size } }
  first = users.first() else return none
  Row { form, uses: users.size, first_line: first.spot.line, first_typed: first.typed }
}

proof fn rows_count_their_users(known: Components, context: Context, book: [u8], form: [u8]) {
  spec after = row_for(converted_from(known, context, book).listing, form)
  spec users = passages(book, context.spot).filter(passage => passage.form(known) == form)

  require after is not none, context.listing.rows.size <= context.listing.capacity
  decreases book.size

  claim after == with_users(row_for(context.listing, form), form, users)

  if context.listing.rows.size == context.listing.capacity {
    codes_last(known, context, book, form)
  }

  if book.size > 0 {
    first = first_passage(book, context.spot)
    rows_count_their_users(known, context.after(known, first), book[first.typed.size..], form)
  }
}
