part of converter

// `feed` moves the offset on after each step, so until then it's short by the `pending` bytes.
spec fn Converter.context(self, pending: Int) -> Context {
  spot = Spot { line: @place.line, offset: @place.offset + pending }
  Context { listing: @dictionary.listing(), spot, damage_end: @damage_end }
}

// What the input that hasn't been dealt with comes to.
spec fn Converter.remaining(self, pending: Int, input: [u8]) -> Outcome {
  match @overlong {
    some(overlong) => from_overlong(
      @components,
      @context(pending),
      spot_of(overlong.place),
      overlong.progress.tally(),
      input,
    )
    none => converted_from(@components, @context(pending), input)
  }
}

// The same, from the middle of an overlong description that began at `start`.
spec fn from_overlong(
  known: Components,
  context: Context,
  start: Spot,
  tally: Tally,
  input: [u8],
) -> Outcome {
  opaque
  found = reach(input, tally)
  note = Note { spot: start, trouble: :too_long(found.tally.missing_parts) }
  converted_from(known, moved(context, found.size, 0), input[found.size..])
    .following(input[..found.size], [note])
}

spec fn moved(context: Context, size: Int, newlines: Int) -> Context {
  Context {
    ..context,
    spot: Spot { line: context.spot.line + newlines, offset: context.spot.offset + size },
  }
}

// Dealing with `taken` bytes left the outcome as it was, and gave out no more than it took.
spec fn is_on_course(
  before: Converter,
  was: Output,
  input: [u8],
  is_last: Bool,
  after: Converter,
  output: Output,
  taken: Int,
  pending: Int,
) -> Bool {
  0 <= taken <= input.size
    and output.book.size <= was.book.size + taken
    and output.reports.size + Int(after.overlong is not none)
      <= was.reports.size + Int(before.overlong is not none) + taken
    and every rest: List<u8> {
      if rest.size == 0 or not is_last {
        before.remaining(0, input + rest).following(was.book, was.notes())
          == after.remaining(pending, input[taken..] + rest).following(output.book, output.notes())
      }
    }
}

// A step either gets further, or changes nothing and waits with only a little input left.
spec fn is_step(
  before: Converter,
  was: Output,
  input: [u8],
  is_last: Bool,
  after: Converter,
  output: Output,
  taken: Size?,
) -> Bool {
  match taken {
    some(size) => is_on_course(before, was, input, is_last, after, output, size, size)
      and after.held == before.held
      and (size > 0 or (before.overlong is not none and after.overlong is none))
    none => identical(after, before)
      and output == was
      and input.size <= max_form_bytes + 3
      and (not is_last or (input.size == 0 and before.overlong is none))
  }
}

spec fn Converter.is_bound_to_refuse(self, input: [u8]) -> Bool {
  every rest: List<u8> { @remaining(0, input + rest).holds_stray_code }
}

proof fn passes_prose(known: Components, context: Context, run: [u8], rest: [u8]) {
  require prose.is_prose(run)
  decreases run.size
  claim converted_from(known, context, run + rest)
    == converted_from(known, moved(context, run.size, prose.newlines_in(run)), rest)
      .following(run, [])

  encoding.reading_is_final(run, rest)
  if encoding.reading(run) is :character(_, width) {
    passes_prose(known, moved(context, width, prose.newlines_in(run[..width])), run[width..], rest)
  }
}

proof fn converts_prose(known: Components, context: Context, input: [u8], size: Int) {
  require 0 <= size <= input.size, prose.is_prose(input[..size])

  spec next = moved(context, size, prose.newlines_in(input[..size]))
  claim every rest: List<u8> {
    converted_from(known, context, input + rest)
      == converted_from(known, next, input[size..] + rest).following(input[..size], [])
  } by {
    passes_prose(known, context, input[..size], input[size..] + rest)
  }
}

// Whatever may follow the input, its first `size` bytes give this book and these notes.
spec fn settles(
  known: Components,
  context: Context,
  input: [u8],
  is_last: Bool,
  size: Int,
  next: Context,
  book: [u8],
  notes: [Note],
) -> Bool {
  0 <= size <= input.size and every rest: List<u8> {
    if rest.size == 0 or not is_last {
      converted_from(known, context, input + rest)
        == converted_from(known, next, input[size..] + rest).following(book, notes)
    }
  }
}

proof fn converts_one_character(known: Components, context: Context, input: [u8], is_last: Bool) {
  spec found = encoding.reading(input)

  require not starts_with_operator(input)

  claim if found is :character(character, width) and not dictionary.is_code(character) {
    settles(
      known,
      context,
      input,
      is_last,
      width,
      moved(context, width, Int(character == '\n')),
      input[..width],
      [],
    )
  }

  claim if found is :character(character, width)
      and context.listing.earlier_row(character) is some(row) {
    listing = context.listing.with_use_at(row, context.spot.line)
    next = Context { ..moved(context, width, 0), listing }
    settles(known, context, input, is_last, width, next, input[..width], [])
  }

  claim if found is :character(character, _)
      and dictionary.is_code(character)
      and context.listing.earlier_row(character) is none {
    every rest: List<u8> {
      converted_from(known, context, input + rest).holds_stray_code
    }
  }

  claim if found is :damaged or (found is :cut_off and is_last and input.size > 0) {
    next = Context { ..moved(context, 1, 0), damage_end: context.spot.offset + 1 }
    notes: List<Note> = if context.damage_end == context.spot.offset {
      []
    } else {
      [Note { spot: context.spot, trouble: :damaged }]
    }

    settles(known, context, input, is_last, 1, next, input[..1], notes)
  }

  encoding.newline_stands_alone(input)  // The rules count lines in bytes, and the code doesn't.
  prove every rest: List<u8> { found is :cut_off or encoding.reading(input + rest) == found } by {
    encoding.reading_is_final(input, rest)
  }
}

proof fn converts_one_description(known: Components, context: Context, input: [u8], is_last: Bool) {
  spec found = reach(input, Tally {})
  spec typed = input[..found.size]
  spec passage = rules.Passage {
    typed,
    kind: :description(found.tally.missing_parts),
    spot: context.spot,
    runs_into_damage: encoding.is_damage_next(input[found.size..]),
  }

  spec next = context.after(known, passage)

  require starts_with_operator(input)

  claim prose.newlines_in(typed) == 0
  claim if found.tally.missing_parts == 0 { typed.size >= 4 }
  claim if is_last or not found.is_cut_off {
    settles(
      known,
      context,
      input,
      is_last,
      found.size,
      next,
      passage.output(known, next.listing),
      context.notes_on(known, passage),
    )
  }

  claim every rest: List<u8> {
    if found.size > max_form_bytes {
      converted_from(known, context, input + rest)
        == from_overlong(
          known,
          moved(context, found.size, 0),
          context.spot,
          found.tally,
          input[found.size..] + rest,
        ).following(typed, [])
    }
  } by {
    begins_overlong(known, context, input, rest)
  }

  description.has_no_newline(input, Tally {})
  description.scanned_is_finished(input)
  if found.tally.missing_parts == 0 { description.finished_has_four_bytes(typed) }
  prove every rest: List<u8> {
    if rest.size == 0 or not found.is_cut_off {
      rules.first_passage(input + rest, context.spot) == passage
    }
  } by {
    description.reach_ignores_cuts(input, rest, Tally {})
  }
}

proof fn begins_overlong(known: Components, context: Context, input: [u8], rest: [u8]) {
  spec found = reach(input, Tally {})

  require starts_with_operator(input), found.size > max_form_bytes

  claim converted_from(known, context, input + rest)
    == from_overlong(
      known,
      moved(context, found.size, 0),
      context.spot,
      found.tally,
      input[found.size..] + rest,
    ).following(input[..found.size], [])

  description.reach_ignores_cuts(input, rest, Tally {})
  is_too_long(known, context, input + rest)
}

proof fn is_too_long(known: Components, context: Context, book: [u8]) {
  require starts_with_operator(book), reach(book, Tally {}).size > max_form_bytes
  claim converted_from(known, context, book)
    == from_overlong(known, context, context.spot, Tally {}, book)

  description.has_no_newline(book, Tally {})
  components.never_shortens(known, book[..reach(book, Tally {}).size])
}

proof fn overlong_ignores_cuts(
  known: Components,
  context: Context,
  start: Spot,
  tally: Tally,
  input: [u8],
  rest: [u8],
) {
  spec found = reach(input, tally)
  claim from_overlong(known, context, start, tally, input + rest)
    == from_overlong(
      known,
      moved(context, found.size, 0),
      start,
      found.tally,
      input[found.size..] + rest,
    ).following(input[..found.size], [])

  description.reach_ignores_cuts(input, rest, tally)
}

proof fn continues_overlong(
  known: Components,
  context: Context,
  start: Spot,
  tally: Tally,
  input: [u8],
  is_last: Bool,
) {
  spec found = reach(input, tally)
  spec next = moved(context, found.size, 0)
  spec note = Note { spot: start, trouble: :too_long(found.tally.missing_parts) }
  claim every rest: List<u8> {
    from_overlong(known, context, start, tally, input + rest)
      == from_overlong(known, next, start, found.tally, input[found.size..] + rest)
        .following(input[..found.size], [])
  } by {
    overlong_ignores_cuts(known, context, start, tally, input, rest)
  }

  claim every rest: List<u8> {
    if (is_last and rest.size == 0) or not found.is_cut_off {
      from_overlong(known, context, start, tally, input + rest)
        == converted_from(known, next, input[found.size..] + rest)
          .following(input[..found.size], [note])
    }
  } by {
    description.reach_ignores_cuts(input, rest, tally)
  }
}

pub proof fn Converter.never_lengthens(self, rest: [u8]) {
  spec input = @held + rest
  claim @outcome(Output {}, rest).book.size <= input.size

  size = if @overlong is some(overlong) { reach(input, overlong.progress.tally()).size } else { 0 }
  rules_never_lengthen(@components, moved(@context(0), size, 0), input[size..])
}

proof fn rules_never_lengthen(known: Components, context: Context, book: [u8]) {
  decreases book.size
  claim converted_from(known, context, book).book.size <= book.size

  if book.size > 0 {
    first = rules.first_passage(book, context.spot)
    description.scanned_is_finished(book)
    if first.kind is :description(0) { description.finished_has_four_bytes(first.typed) }
    rules_never_lengthen(known, context.after(known, first), book[first.typed.size..])
  }
}
