// Converts a book a piece at a time. A piece may end anywhere, even inside a character.

part proofs/converter

import ./components { Components }
import ./description { Progress, Tally, reach, starts_with_operator }
import ./dictionary { Dictionary, max_form_bytes }
import ./encoding
import ./prose
import ./report { Place, Problem, Report }
import ./rules { Context, Note, Outcome, Spot, Trouble, converted_from }

pub data Output { book: List<u8> = [], reports: List<Report> = [] }

// The book holds a code that isn't the earlier list's. Nobody could tell it from one that this run
// gives out.
pub data CodeInBook { place: Place }

// A description that's too long to get a code. It's passed through as it arrives.
data Overlong { place: Place, progress: Progress }

pub type Converter {
  components: Components,
  pub readonly dictionary: Dictionary,
  pub readonly held: List<u8> = [],  // the input that can't be judged until more arrives
  pub readonly place: Place = Place { line: 1, offset: 0 },  // of the next byte to be dealt with
  overlong: Overlong? = none,
  damage_end: Int? = none,  // the offset just after the latest damaged byte
  form: List<u8> = [],      // scratch space, kept so that a description needn't allocate
}
  // It holds at most one description, and most of the next character.
  claim @held.size <= max_form_bytes + 3 and @form.size <= 3 * max_form_bytes

// What the whole conversion comes to, if `output` is what's been given out and `rest` is to come.
pub spec fn Converter.outcome(self, output: Output, rest: [u8]) -> Outcome {
  @remaining(0, @held + rest).following(output.book, output.notes())
}

pub spec fn Output.notes(self) -> [Note] { @reports.map(report => note_of(report)) }

spec fn note_of(report: Report) -> Note {
  trouble: Trouble = match report.problem {
    :unfinished(typed) => :unfinished(encoding.spelled_text(typed))
    :damage_follows(typed) => :damage_follows(encoding.spelled_text(typed))
    :dictionary_full(typed) => :dictionary_full(encoding.spelled_text(typed))
    :too_long(missing_parts) => :too_long(missing_parts)
    :damaged => :damaged
  }

  Note { spot: spot_of(report.place), trouble }
}

spec fn spot_of(place: Place) -> Spot { Spot { line: place.line, offset: place.offset } }

pub fn Converter.new(take known: Components, take start: Dictionary) -> Converter {
  claim every book: List<u8> {
    result.outcome(Output {}, book) == rules.converted(known, start.listing(), book)
  }

  Converter { components: known, dictionary: start }
}

// Where an overlong description began, if its end and its report are still to come.
pub fn Converter.overlong_place(self) -> Place? { @overlong?.place }

// Adds to `output` all that this piece settles. The book's last piece may be empty.
pub fn Converter.feed(edit self, piece: [u8], is_last: Bool, edit output: Output) {
  claim terminates

  // Where the piece ends makes no difference to the outcome, and the last one leaves nothing back.
  claim if succeeds and not is_last {
    every rest: List<u8> {
      (old self).outcome(old output, piece + rest) == @outcome(output, rest)
    }
  }

  claim if succeeds and is_last {
    (old self).outcome(old output, piece)
      == Outcome { listing: @dictionary.listing(), book: output.book, notes: output.notes() }
  }

  claim if fails {
    every rest: List<u8> {
      (old self).outcome(old output, piece + rest).holds_stray_code or (is_last and rest.size > 0)
    }
  }

  // What a piece gives out is in proportion to its size.
  claim output.book.size - old output.book.size <= piece.size + max_form_bytes + 3
  claim output.reports.size - old output.reports.size <= piece.size + max_form_bytes + 4

  var input = replace(edit @held, []), at: Size = 0
  input.extend(piece)
  while @step(input[at..], is_last, edit output) is some(size) {
    invariant is_on_course(old self, old output, input, is_last, self, output, at, 0)
    decreases (input.size - at, Int(@overlong is not none))

    at += size
    @place.offset += size
  }

  input.remove_range(0, at)
  @held = input
}

// A step deals with the start of the input, and returns how many bytes that took. It returns none
// if it needs more input.
fn Converter.step(edit self, input: [u8], is_last: Bool, edit output: Output) -> Size? {
  claim if succeeds {
    is_step(old self, old output, input, is_last, self, output, result)
  }

  claim if fails {
    output == old output and (old self).is_bound_to_refuse(input)
  }

  if @overlong is some(overlong) {
    @step_overlong(overlong, input, is_last, edit output)
  } else if description.starts_here(input) {
    @step_description(input, is_last, edit output)
  } else {
    @step_text(input, is_last, edit output)
  }
}

fn Converter.step_text(edit self, input: [u8], is_last: Bool, edit output: Output) -> Size? {
  proved require @overlong is none and not starts_with_operator(input)
  claim if succeeds {
    is_step(old self, old output, input, is_last, self, output, result)
  }

  claim if fails {
    output == old output and (old self).is_bound_to_refuse(input)
  }

  run = prose.leading_run(input)
  if run.size == 0 { return @step_character(input, is_last, edit output) }
  proof converts_prose(@components, @context(0), input, run.size)
  output.book.extend(input[..run.size])
  @place.line += run.newlines
  run.size
}

fn Converter.step_character(edit self, input: [u8], is_last: Bool, edit output: Output) -> Size? {
  proved require @overlong is none and not starts_with_operator(input)
  claim if succeeds {
    is_step(old self, old output, input, is_last, self, output, result)
  }

  claim if fails {
    output == old output and (old self).is_bound_to_refuse(input)
  }

  proof converts_one_character(@components, @context(0), input, is_last)
  match encoding.read_first(input) {
    :character(character, width) => {
      if dictionary.is_code(character) and not @dictionary.reuse(character, @place.line) {
        fail CodeInBook { place: @place }
      }

      if character == '\n' { @place.line += 1 }
      output.book.extend(input[..width])
      width
    }
    :cut_off if input.is_empty() or not is_last => none
    :cut_off | :damaged => {
      is_new_run = @damage_end != @place.offset
      if is_new_run {
        output.reports.push(Report { place: @place, problem: :damaged })
      }

      @damage_end = @place.offset + 1
      output.book.push(input[0])
      1
    }
  }
}

fn Converter.step_description(edit self, input: [u8], is_last: Bool, edit output: Output) -> Size? {
  proved require @overlong is none and starts_with_operator(input)
  claim is_step(old self, old output, input, is_last, self, output, result)

  proof converts_one_description(@components, @context(0), input, is_last)
  var progress = Progress()
  extent = progress.scan(input, is_last)
  typed = input[..extent.size]
  if typed.size > max_form_bytes {
    // Expanding never shortens a description, so there's no point in holding this one.
    output.book.extend(typed)
    @overlong = Overlong { place: @place, progress }
  } else if not extent.has_ended {
    return none
  } else if progress.missing_parts > 0 {
    output.keep(typed, @place, :unfinished(text_of(typed)))
  } else if not @components.expand(typed, edit @form) {
    output.keep(typed, @place, :too_long(0))
  } else if extent.runs_into_damage {
    // Those bytes may have been a selector, and then this form isn't the one that was meant.
    output.keep(typed, @place, :damage_follows(text_of(typed)))
  } else if @dictionary.resolve(@form, typed, @place.line) is some(code) {
    encoding.write(edit output.book, code)
  } else {
    output.keep(typed, @place, :dictionary_full(text_of(typed)))
  }

  typed.size
}

fn Converter.step_overlong(
  edit self,
  overlong: Overlong,
  input: [u8],
  is_last: Bool,
  edit output: Output,
) -> Size? {
  proved require @overlong == overlong
  claim is_step(old self, old output, input, is_last, self, output, result)

  proof continues_overlong(
    @components,
    @context(0),
    spot_of(overlong.place),
    overlong.progress.tally(),
    input,
    is_last,
  )
  var progress = overlong.progress
  extent = progress.scan(input, is_last)
  typed = input[..extent.size]
  if extent.has_ended {
    output.keep(typed, overlong.place, :too_long(progress.missing_parts))
    @overlong = none
  } else if typed.is_empty() {
    return none
  } else {
    output.book.extend(typed)
    @overlong = Overlong { ..overlong, progress }
  }

  typed.size
}

fn Output.keep(edit self, typed: [u8], place: Place, take problem: Problem) {
  @book.extend(typed)
  @reports.push(Report { place, problem })
}

fn text_of(typed: [u8]) -> Text {
  encoding.decode(typed) else panic("a description is undamaged")
}
