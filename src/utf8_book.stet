// Converts a UTF-8 book a piece at a time. Each piece is encoded, converted and decoded, so the
// converter only sees Zupu, and gives the same codes as it would to a Zupu book.

import ./converter { CodeInBook, Converter, Output }
import ./report { Place }
import ./transcoder { Transcoder }

// Damage is escaped. A U+FFFD would lose those bytes, and let the name before them have a code.
pub type Utf8Book {
  encoder: Transcoder = Transcoder(:encode, :escaped),
  decoder: Transcoder = Transcoder(:decode, :escaped),
  size: Int = 0,             // of the pieces so far
  overlong_offset: Int = 0,  // where the converter's overlong description began, if it has one
}

pub fn Utf8Book.new() -> Utf8Book { Utf8Book {} }

// Returns all that this piece settles. Every piece of a book must go to the same converter.
pub fn Utf8Book.feed(edit self, edit converter: Converter, piece: [u8], is_last: Bool) -> Output {
  var ruler = Ruler {
    zupu: converter.held,
    zupu_start: converter.place.offset,
    offset: @size - @encoder.held.size - utf8_size(converter.held),
    overlong_offset: @overlong_offset,
  }

  @size += piece.size
  encoded = @encoder.feed(piece, is_last)
  ruler.zupu.extend(encoded)

  var output = Output {}
  converter.feed(encoded, is_last, edit output) catch code {
    fail CodeInBook { place: Place { ..code.place, offset: ruler.locate(code.place.offset) } }
  }

  for edit found in output.reports { found.place.offset = ruler.locate(found.place.offset) }
  if converter.overlong_place() is some(place) { @overlong_offset = ruler.locate(place.offset) }
  output.book = @decoder.feed(output.book, is_last)
  output
}

// Finds where places in a stretch of the encoded book are in the UTF-8 one.
data Ruler {
  zupu: List<u8>,
  zupu_start: Int,
  measured: Size = 0,  // how many bytes of `zupu` have been measured
  offset: Int,         // where those end in the UTF-8 book
  overlong_offset: Int,
}

// Places must be asked for in order, so that no byte is measured twice.
fn Ruler.locate(edit self, zupu_offset: Int) -> Int {
  // Only an overlong description is reported after its first bytes have been given out.
  end = Size.of(zupu_offset - @zupu_start) else return @overlong_offset
  @offset += utf8_size(@zupu[@measured..end])
  @measured = end
  @offset
}

fn utf8_size(zupu: [u8]) -> Size {
  var decoder = Transcoder(:decode, :escaped)
  decoder.feed(zupu, is_last: true).size
}
