// What converting a whole book gives, with no thought for speed or streaming. Nothing here is
// built. The lemmas at the end prove NOTES.md's rules of it.

part proofs/rules, proofs/editions

import ./components { Components }
import ./description { Tally, is_finished, reach, starts_with_operator }
import ./dictionary { Listing, Row, first_code, max_form_bytes }
import ./encoding { is_damage_next, reading, spelled }
import ./prose { newlines_in }
import ./shape { shape_of }

// A book is a series of passages: descriptions, other characters, and bytes that are neither.
pub spec data Passage {
  typed: List<u8>,
  kind: Kind,
  spot: Spot,
  runs_into_damage: Bool = false,  // It's a description, and damaged bytes follow it at once.
}

pub spec type Kind = description(missing_parts: Int) | character(Char) | damage

// Where a passage starts.
pub spec data Spot { line: Int = 1, offset: Int = 0 }

pub spec fn Spot.past(self, bytes: [u8]) -> Spot {
  Spot { line: @line + newlines_in(bytes), offset: @offset + bytes.size }
}

pub spec fn first_passage(book: [u8], spot: Spot) -> Passage {
  require book.size > 0
  claim 0 < result.typed.size <= book.size and result.typed == book[..result.typed.size]

  if starts_with_operator(book) {
    found = reach(book, Tally {})
    Passage {
      typed: book[..found.size],
      kind: :description(found.tally.missing_parts),
      spot,
      runs_into_damage: is_damage_next(book[found.size..]),
    }
  } else if reading(book) is :character(character, width) {
    Passage { typed: book[..width], kind: :character(character), spot }
  } else {
    Passage { typed: book[..1], kind: :damage, spot }
  }
}

pub spec fn passages(book: [u8], spot: Spot) -> [Passage] {
  decreases book.size

  if book.size == 0 { return [] }
  first = first_passage(book, spot)
  [first] + passages(book[first.typed.size..], spot.past(first.typed))
}

// A report, which has a description's bytes in place of its text.
pub spec data Note { spot: Spot, trouble: Trouble }

pub spec type Trouble =
  | unfinished(typed: List<u8>)
  | damage_follows(typed: List<u8>)
  | dictionary_full(typed: List<u8>)
  | too_long(missing_parts: Int)
  | damaged

// All that the earlier passages leave to the later ones.
pub spec data Context { listing: Listing, spot: Spot = Spot {}, damage_end: Int? = none }

// Whether it's a finished description, with no damage after it that could hide a selector.
pub spec fn Passage.is_intact(self) -> Bool { @kind is :description(0) and not @runs_into_damage }

// The form that a passage asks a code for, if it's an intact description that fits an entry.
pub spec fn Passage.form(self, known: Components) -> [u8]? {
  form = known.expanded(@typed)
  if @is_intact() and form.size <= max_form_bytes { form } else { none }
}

pub spec fn Passage.code(self, known: Components, listing: Listing) -> Char? {
  if @form(known) is some(form) { listing.code_for(form) } else { none }
}

pub spec fn Passage.output(self, known: Components, listing: Listing) -> [u8] {
  if @code(known, listing) is some(code) { spelled(code) } else { @typed }
}

// The row that a passage stands for, if it's a code of the earlier list.
pub spec fn Passage.earlier_row(self, listing: Listing) -> Int? {
  if @kind is :character(character) { listing.earlier_row(character) } else { none }
}

pub spec fn Passage.is_stray_code(self, listing: Listing) -> Bool {
  @kind is :character(character)
    and '\u{F0000}' <= character <= '\u{FFFFD}'
    and @earlier_row(listing) is none
}

// Why a description has no code.
pub spec fn Passage.refusal(self, known: Components) -> Trouble {
  match @kind {
    :description(missing) if missing > 0 and @typed.size <= max_form_bytes => :unfinished(@typed)
    :description(missing) if known.expanded(@typed).size > max_form_bytes => :too_long(missing)
    :description(_) if @runs_into_damage => :damage_follows(@typed)
    else => :dictionary_full(@typed)
  }
}

pub spec fn Context.after(self, known: Components, passage: Passage) -> Context {
  spot = @spot.past(passage.typed)
  listing = match passage.form(known) {
    some(form) => @listing.with_use(form, passage.typed, passage.spot.line)
    none if passage.earlier_row(@listing) is some(at) => @listing.with_use_at(at, passage.spot.line)
    none => @listing
  }

  Context {
    listing,
    spot,
    damage_end: if passage.kind is :damage { spot.offset } else { @damage_end },
  }
}

pub spec fn Context.notes_on(self, known: Components, passage: Passage) -> [Note] {
  match passage.kind {
    :description(_) if passage.code(known, @after(known, passage).listing) is none => [
      Note { spot: passage.spot, trouble: passage.refusal(known) },
    ]
    :damage if @damage_end != @spot.offset => [Note { spot: passage.spot, trouble: :damaged }]
    else => []
  }
}

// A book that holds a code that isn't the earlier list's is refused, and then the other fields
// don't matter.
pub spec data Outcome {
  listing: Listing,
  book: List<u8> = [],
  notes: List<Note> = [],
  holds_stray_code: Bool = false,
}

pub spec fn Outcome.following(self, book: [u8], notes: [Note]) -> Outcome {
  Outcome { ..self, book: book + @book, notes: notes + @notes }
}

pub spec fn converted_from(known: Components, context: Context, book: [u8]) -> Outcome {
  decreases book.size
  claim result.listing.earlier_forms == context.listing.earlier_forms

  if book.size == 0 { return Outcome { listing: context.listing } }
  first = first_passage(book, context.spot)
  next = context.after(known, first)
  rest = converted_from(known, next, book[first.typed.size..])
  all = rest.following(first.output(known, next.listing), context.notes_on(known, first))
  Outcome { ..all, holds_stray_code: first.is_stray_code(context.listing) or rest.holds_stray_code }
}

// `start` has the earlier edition's rows, if there was one.
pub spec fn converted(known: Components, start: Listing, book: [u8]) -> Outcome {
  converted_from(known, Context { listing: start }, book)
}

// The passages are the whole book, in order, and each one's spot is where it stands in the book.
// A description runs into damage just when that's what the book has next.
pub proof fn passages_are_the_book(book: [u8]) {
  spec all = passages(book, Spot {})
  claim all.flat_map(passage => passage.typed) == book
  claim every passage in all {
    0 <= passage.spot.offset <= book.size
      and passage.spot.line == 1 + newlines_in(book[..passage.spot.offset])
  }

  claim every at, passage in all {
    passage.spot.offset == all[..at].sum(earlier => earlier.typed.size)
  }

  claim every passage in all {
    end = passage.spot.offset + passage.typed.size
    0 <= end <= book.size
      and passage.runs_into_damage
        == (passage.kind is :description(_) and is_damage_next(book[end..]))
  }

  passages_cover(book, Spot {})
  passages_see_damage(book, Spot {})
}

// Rules 1 and 2: a description that has a code shares it with just those intact descriptions
// whose expanded parts and arrangement are identical.
pub proof fn one_form_has_one_code(
  known: Components,
  start: Listing,
  book: [u8],
  a: Passage,
  b: Passage,
) {
  spec listing = converted(known, start, book).listing

  require passages(book, Spot {}).has(a), passages(book, Spot {}).has(b)
  require a.code(known, listing) is not none

  claim (a.code(known, listing) == b.code(known, listing))
    == (b.is_intact() and known.standard(shape_of(a.typed)) == known.standard(shape_of(b.typed)))

  passages_are_finished(book, Spot {})
  if b.kind is :description(0) {
    components.same_bytes_are_same_shape(known, a.typed, b.typed)
  }
}

// Rules 3 and 4: a passage comes out as it went in, unless it's an intact description whose form
// is on the final list. Then it comes out as that row's code, wherever in the book it is.
pub proof fn only_listed_forms_are_replaced(known: Components, start: Listing, book: [u8]) {
  spec outcome = converted(known, start, book)

  require start.is_fresh()

  claim outcome.book
    == passages(book, Spot {}).flat_map(passage => passage.output(known, outcome.listing))
  claim outcome.holds_stray_code
    == passages(book, Spot {}).any(passage => passage.is_stray_code(outcome.listing))

  output_follows_the_list(known, Context { listing: start }, book, outcome.listing)
}

// Rule 3: each description that has no code is reported, once and in order, and no other is. One
// that's intact and fits an entry only goes without a code if all of the codes are taken.
pub proof fn what_is_kept_is_reported(known: Components, start: Listing, book: [u8]) {
  spec outcome = converted(known, start, book)

  require start.is_fresh()

  claim outcome.notes.filter(note => note.trouble is not :damaged)
    == passages(book, Spot {})
      .filter(
        passage => passage.kind is :description(_) and passage.code(known, outcome.listing) is none
      )
      .map(passage => Note { spot: passage.spot, trouble: passage.refusal(known) })
  claim every passage in passages(book, Spot {}) {
    passage.form(known) is none
      or passage.code(known, outcome.listing) is not none
      or outcome.listing.rows.size == start.capacity
  }

  notes_follow_the_list(known, Context { listing: start }, book, outcome.listing)
}

// The passages that come out as a row's code: descriptions of its form, and that code itself.
pub spec fn users_of(known: Components, listing: Listing, at: Int, all: [Passage]) -> [Passage] {
  require 0 <= at < listing.rows.size

  all.filter(passage => {
    passage.form(known) == listing.rows[at].form or passage.earlier_row(listing) == at
  })
}

// Rule 5: no form is listed twice, and each row counts its uses in this book and gives the line of
// the first. Only an earlier row can be unused, and a new one has the spelling of its first use.
pub proof fn the_list_is_exact(known: Components, start: Listing, book: [u8], at: Int) {
  spec listing = converted(known, start, book).listing

  require start.is_fresh(), 0 <= at < listing.rows.size

  spec row = listing.rows[at]
  spec users = users_of(known, listing, at, passages(book, Spot {}))
  claim listing.code_for(row.form) is some(code) and Int(code) == first_code + at
  claim row.uses == users.size and row.first_line == (users.first()?.spot.line else 0)
  claim at < start.rows.size or (users.size > 0 and row.first_typed == users[0].typed)

  no_form_is_repeated(known, Context { listing: start }, book)
  rows_count_their_users(known, Context { listing: start }, book, listing, at)
}

// Rule 7: whatever the book holds, each earlier row keeps its code, its form and its spelling.
pub proof fn earlier_rows_stay(known: Components, start: Listing, book: [u8]) {
  spec listing = converted(known, start, book).listing
  claim listing.earlier_forms == start.earlier_forms and listing.rows.size >= start.rows.size
  claim every at, row in start.rows {
    listing.rows[at].form == row.form and listing.rows[at].first_typed == row.first_typed
  }

  rows_last(known, Context { listing: start }, book)
}

// Rule 3: if the bytes after a name aren't a character, they may once have been its selector. So
// whatever is on the list, the name comes out as typed, adds no row or use, and is reported.
pub proof fn a_name_before_damage_is_kept(
  known: Components,
  start: Listing,
  book: [u8],
  name: Passage,
) {
  spec outcome = converted(known, start, book)
  spec end = name.spot.offset + name.typed.size

  require start.is_fresh(), passages(book, Spot {}).has(name), name.kind is :description(_)
  require 0 <= end < book.size and reading(book[end..]) is not :character(_, _)

  claim name.output(known, outcome.listing) == name.typed and name.form(known) is none
  claim outcome.notes.any(note => note.spot == name.spot)

  passages_see_damage(book, Spot {})
  what_is_kept_is_reported(known, start, book)
}

// How a run begins if this is its earlier list, and its table and capacity are the same.
pub spec fn reopened(listing: Listing) -> Listing {
  forms = range_list(0, listing.rows.size)
    .map(at => listing.earlier_forms.get(at) else listing.rows[at].form)
  Listing { ..listing, rows: listing.rows.map(row => row.unused()), earlier_forms: forms }
}

// Rule 8: converting a converted book again, with its own list, gives the same book and rows.
pub proof fn converting_again_changes_nothing(known: Components, start: Listing, book: [u8]) {
  spec first = converted(known, start, book)
  spec again = converted(known, reopened(first.listing), first.book)

  require start.is_fresh(), not first.holds_stray_code

  claim again.book == first.book and not again.holds_stray_code
  claim again.listing.rows == first.listing.rows

  rows_last(known, Context { listing: start }, book)
  repeats_the_book(
    known,
    Context { listing: start },
    Context { listing: reopened(first.listing) },
    book,
  )
}
