// Converts a UTF-8 book a piece at a time. Each piece is encoded, converted and decoded, so the
// converter only sees Zupu, and gives the same codes as it would to a Zupu book.

import ./converter { CodeInBook, Converter, Output }
import ./dictionary { max_form_bytes }
import ./report { Place }
import ./rules { Note, Outcome, Spot }
import ./transcoder { Transcoder, decoded, encoded }

// Damage is escaped. A U+FFFD would lose those bytes, and let the name before them have a code.
pub type Utf8Book {
  encoder: Transcoder = Transcoder(:encode, :escaped),
  decoder: Transcoder = Transcoder(:decode, :escaped),
  size: Int = 0,             // of the pieces so far
  overlong_offset: Int = 0,  // where the converter's overlong description began, if it has one
}

// What the rest of the conversion comes to, if `rest` is to come.
pub spec fn Utf8Book.outcome(self, converter: Converter, rest: [u8]) -> Outcome {
  opaque
  in_zupu = converter.outcome(Output {}, @encoder.outcome(rest))
  Outcome { ..in_zupu, book: @decoder.outcome(in_zupu.book), notes: without_offsets(in_zupu.notes) }
}

// The converter's claims cover any Zupu that fits a List, 2^48 bytes, and encoding can add bytes.
pub spec fn is_covered(book: [u8]) -> Bool { book.size <= 1 << 46 }

// A report's byte in a UTF-8 book is only tested.
pub spec fn without_offsets(notes: [Note]) -> [Note] {
  notes.map(note => Note { ..note, spot: Spot { line: note.spot.line } })
}

// What converting a UTF-8 book gives, from what converting it in Zupu does.
pub spec fn from_zupu(outcome: Outcome) -> Outcome {
  Outcome { ..outcome, book: decoded(outcome.book), notes: without_offsets(outcome.notes) }
}

pub fn Utf8Book.new() -> Utf8Book {
  claim every converter: Converter {
    every book: List<u8> {
      result.outcome(converter, book) == from_zupu(converter.outcome(Output {}, encoded(book)))
    }
  }

  Utf8Book {}
}

// Fills `output` with all that this piece settles. Every piece must go to the same converter.
pub fn Utf8Book.feed(
  edit self,
  edit converter: Converter,
  piece: [u8],
  is_last: Bool,
  edit output: Output,
) {
  proved require output == Output {}

  // Where the piece ends makes no difference to the outcome, and the last one leaves nothing back.
  claim if succeeds and not is_last {
    every rest: List<u8> {
      if is_covered(rest) {
        (old self).outcome(old converter, piece + rest)
          == @outcome(converter, rest).following(output.book, without_offsets(output.notes()))
      }
    }
  }

  claim if succeeds and is_last {
    (old self).outcome(old converter, piece) == Outcome {
      listing: converter.dictionary.listing(),
      book: output.book,
      notes: without_offsets(output.notes()),
    }
  }

  claim if fails {
    every rest: List<u8> {
      if is_covered(rest) and (rest.size == 0 or not is_last) {
        (old self).outcome(old converter, piece + rest).holds_stray_code
      }
    }
  }

  // What a piece gives out is in proportion to its size.
  claim terminates
  claim if succeeds {
    max(output.book.size, output.reports.size) <= 9 * piece.size + 4 * max_form_bytes
  }

  var ruler = Ruler {
    zupu: converter.held,
    zupu_start: converter.place.offset,
    offset: @size - @encoder.held.size - utf8_size(converter.held),
    overlong_offset: @overlong_offset,
  }

  @size += piece.size
  zupu = @encoder.feed(piece, is_last)
  ruler.zupu.extend(zupu)

  converter.feed(zupu, is_last, edit output) catch code {
    fail CodeInBook { place: Place { ..code.place, offset: ruler.locate(code.place.offset) } }
  }

  spec in_zupu = output
  prove every rest: List<u8> {
    if is_covered(rest) and not is_last {
      (old converter).outcome(Output {}, (old @encoder).outcome(piece + rest))
        == converter.outcome(Output {}, @encoder.outcome(rest))
          .following(output.book, output.notes())
    }
  }

  for edit found in output.reports { found.place.offset = ruler.locate(found.place.offset) }
  prove without_offsets(output.notes()) == without_offsets(in_zupu.notes())
  if converter.overlong_place() is some(place) { @overlong_offset = ruler.locate(place.offset) }
  output.book = @decoder.feed(output.book, is_last)
  prove every rest: List<u8> {
    to_come = @encoder.outcome(rest)
    converter.outcome(Output {}, to_come).book.size <= converter.held.size + to_come.size
  } by {
    converter.never_lengthens(@encoder.outcome(rest))
  }
}

// Finds where places in a stretch of the encoded book are in the UTF-8 one.
data Ruler {
  zupu: List<u8>,
  zupu_start: Int,
  measured: Size = 0,  // how many bytes of `zupu` have been measured
  offset: Int,         // where those end in the UTF-8 book
  overlong_offset: Int,
}

// Places must be asked for in order, so that no byte is measured twice.
fn Ruler.locate(edit self, zupu_offset: Int) -> Int {
  // Only an overlong description is reported after its first bytes have been given out.
  end = Size.of(zupu_offset - @zupu_start) else return @overlong_offset
  @offset += utf8_size(@zupu[@measured..end])
  @measured = end
  @offset
}

fn utf8_size(zupu: [u8]) -> Size {
  var decoder = Transcoder(:decode, :escaped)
  decoder.feed(zupu, is_last: true).size
}
