part of rules

proof fn passages_cover(book: [u8], spot: Spot) {
  spec all = passages(book, spot)

  decreases book.size

  claim all.flat_map(passage => passage.typed) == book
  claim every passage in all {
    0 <= passage.spot.offset - spot.offset <= book.size
      and passage.spot.line == spot.line + newlines_in(book[..passage.spot.offset - spot.offset])
  }

  claim every at, passage in all {
    passage.spot.offset == spot.offset + all[..at].sum(earlier => earlier.typed.size)
  }

  if book.size > 0 {
    first = first_passage(book, spot)
    passages_cover(book[first.typed.size..], spot.past(first.typed))
  }
}

proof fn passages_see_damage(book: [u8], spot: Spot) {
  decreases book.size
  claim every passage in passages(book, spot) {
    end = passage.spot.offset - spot.offset + passage.typed.size
    0 <= end <= book.size
      and passage.runs_into_damage
        == (passage.kind is :description(_) and is_damage_next(book[end..]))
  }

  if book.size > 0 {
    first = first_passage(book, spot)
    passages_see_damage(book[first.typed.size..], spot.past(first.typed))
  }
}

proof fn passages_are_finished(book: [u8], spot: Spot) {
  decreases book.size
  claim every passage in passages(book, spot) {
    if passage.kind is :description(0) { is_finished(passage.typed) }
  }

  if book.size > 0 {
    first = first_passage(book, spot)
    description.scanned_is_finished(book)
    passages_are_finished(book[first.typed.size..], spot.past(first.typed))
  }
}

// Once a form has a code, or has been refused one, that holds to the end of the book.
proof fn codes_last(known: Components, context: Context, book: [u8], form: [u8]) {
  spec before = context.listing
  spec after = converted_from(known, context, book).listing

  require before.position(form) is not none or before.rows.size == before.capacity
  decreases book.size

  claim after.position(form) == before.position(form)
  claim if before.rows.size == before.capacity { after.rows.size == before.capacity }

  if book.size > 0 {
    first = first_passage(book, context.spot)
    codes_last(known, context.after(known, first), book[first.typed.size..], form)
  }
}

proof fn first_code_lasts(known: Components, context: Context, book: [u8]) {
  require book.size > 0, context.listing.rows.size <= context.listing.capacity

  spec first = first_passage(book, context.spot)
  spec last = converted_from(known, context, book).listing
  claim first.code(known, last) == first.code(known, context.after(known, first).listing)
  claim first.form(known) is none
    or first.code(known, last) is not none
    or last.rows.size == context.listing.capacity

  if first.form(known) is some(form) {
    codes_last(known, context.after(known, first), book[first.typed.size..], form)
  }
}

proof fn output_follows_the_list(known: Components, context: Context, book: [u8], last: Listing) {
  spec outcome = converted_from(known, context, book)

  require last == outcome.listing, context.listing.rows.size <= context.listing.capacity
  decreases book.size

  claim outcome.book
    == passages(book, context.spot).flat_map(passage => passage.output(known, last))
  claim outcome.holds_stray_code
    == passages(book, context.spot).any(passage => passage.is_stray_code(last))

  if book.size > 0 {
    first = first_passage(book, context.spot)
    first_code_lasts(known, context, book)
    output_follows_the_list(known, context.after(known, first), book[first.typed.size..], last)
  }
}

proof fn notes_follow_the_list(known: Components, context: Context, book: [u8], last: Listing) {
  spec outcome = converted_from(known, context, book)

  require last == outcome.listing, context.listing.rows.size <= context.listing.capacity
  decreases book.size

  claim outcome.notes.filter(note => note.trouble is not :damaged)
    == passages(book, context.spot)
      .filter(passage => passage.kind is :description(_) and passage.code(known, last) is none)
      .map(passage => Note { spot: passage.spot, trouble: passage.refusal(known) })
  claim every passage in passages(book, context.spot) {
    passage.form(known) is none
      or passage.code(known, last) is not none
      or last.rows.size == context.listing.capacity
  }

  if book.size > 0 {
    first = first_passage(book, context.spot)
    first_code_lasts(known, context, book)
    notes_follow_the_list(known, context.after(known, first), book[first.typed.size..], last)
  }
}

proof fn no_form_is_repeated(known: Components, context: Context, book: [u8]) {
  spec after = converted_from(known, context, book).listing

  require context.listing.has_no_repeats(), context.listing.rows.size <= context.listing.capacity
  decreases book.size

  claim after.has_no_repeats() and after.rows.size <= context.listing.capacity

  if book.size > 0 {
    first = first_passage(book, context.spot)
    no_form_is_repeated(known, context.after(known, first), book[first.typed.size..])
  }
}

// Whether `later` begins with the rows of `listing`, apart from their uses and first lines.
spec fn is_extended(listing: Listing, later: Listing) -> Bool {
  later.capacity == listing.capacity
    and later.rows.size >= listing.rows.size
    and every at in 0..listing.rows.size {
      later.rows[at].form == listing.rows[at].form
        and later.rows[at].first_typed == listing.rows[at].first_typed
    }
}

proof fn rows_last(known: Components, context: Context, book: [u8]) {
  decreases book.size
  claim is_extended(context.listing, converted_from(known, context, book).listing)

  if book.size > 0 {
    first = first_passage(book, context.spot)
    rows_last(known, context.after(known, first), book[first.typed.size..])
  }
}

// What's true of the list all through a run.
spec fn is_sound(listing: Listing) -> Bool {
  listing.earlier_forms.size <= listing.rows.size <= listing.capacity
    and listing.has_no_repeats()
    and every row in listing.rows { row.uses >= 0 }
}

proof fn stays_sound(known: Components, context: Context, passage: Passage) {
  require is_sound(context.listing)
  claim is_sound(context.after(known, passage).listing)
}

// What a form's row becomes once these passages have used it, given room.
spec fn with_users(before: Row?, form: [u8], users: [Passage]) -> Row? {
  first = users.first() else return before
  row = before else Row { form, uses: 0, first_line: 0, first_typed: first.typed }
  Row { ..row.used_on(first.spot.line), uses: row.uses + users.size }
}

proof fn counts_one_user(
  known: Components,
  context: Context,
  passage: Passage,
  last: Listing,
  at: Int,
) {
  spec next = context.after(known, passage).listing

  require is_sound(context.listing), is_extended(next, last), 0 <= at < last.rows.size
  require last.has_no_repeats(), last.rows.size <= last.capacity
  require last.earlier_forms == context.listing.earlier_forms

  spec users = users_of(known, last, at, [passage])
  claim next.rows.get(at) == with_users(context.listing.rows.get(at), last.rows[at].form, users)
}

proof fn rows_count_their_users(
  known: Components,
  context: Context,
  book: [u8],
  last: Listing,
  at: Int,
) {
  require last == converted_from(known, context, book).listing, is_sound(context.listing)
  require 0 <= at < last.rows.size
  decreases book.size

  spec users = users_of(known, last, at, passages(book, context.spot))
  claim last.rows[at] == with_users(context.listing.rows.get(at), last.rows[at].form, users)

  if book.size > 0 {
    first = first_passage(book, context.spot)
    next = context.after(known, first)
    stays_sound(known, context, first)
    no_form_is_repeated(known, context, book)
    rows_last(known, next, book[first.typed.size..])
    counts_one_user(known, context, first, last, at)
    rows_count_their_users(known, next, book[first.typed.size..], last, at)
  }
}
