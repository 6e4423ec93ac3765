// Feeds a book to the converter in either encoding, so that the code which reads and prints it
// needn't ask which.

import ./converter { Converter, Output }
import ./rules { Note, Outcome }
import ./transcoder { Encoding, encoded }
import ./utf8_book { Utf8Book, from_zupu, without_offsets }

pub type Feeder = zupu | utf8(Utf8Book)

// What converting a whole book comes to.
pub spec fn outcome_of(converter: Converter, book: [u8], encoding: Encoding) -> Outcome {
  match encoding {
    :zupu => converter.outcome(Output {}, book)
    :utf8 => from_zupu(converter.outcome(Output {}, encoded(book)))
  }
}

// The books that the claims are about.
pub spec fn is_covered(book: [u8], encoding: Encoding) -> Bool {
  encoding is :zupu or utf8_book.is_covered(book)
}

// The reports, as far as the claims cover them.
pub spec fn notes_in(output: Output, encoding: Encoding) -> [Note] {
  if encoding is :zupu { output.notes() } else { without_offsets(output.notes()) }
}

pub spec fn Feeder.encoding(self) -> Encoding {
  if self is :zupu { :zupu } else { :utf8 }
}

// What the rest of the conversion comes to, if `rest` is to come.
pub spec fn Feeder.outcome(self, converter: Converter, rest: [u8]) -> Outcome {
  match self {
    :zupu => converter.outcome(Output {}, rest)
    :utf8(book) => book.outcome(converter, rest)
  }
}

pub fn Feeder.new(encoding: Encoding) -> Feeder {
  claim result.encoding() == encoding
  claim every converter: Converter {
    every book: List<u8> {
      result.outcome(converter, book) == outcome_of(converter, book, encoding)
    }
  }

  match encoding {
    :zupu => :zupu
    :utf8 => :utf8(Utf8Book())
  }
}

// Fills `output` with all that this piece settles. Every piece must go to the same converter.
pub fn Feeder.feed(
  edit self,
  edit converter: Converter,
  piece: [u8],
  is_last: Bool,
  edit output: Output,
) {
  proved require output == Output {}
  claim @encoding() == (old self).encoding()

  // Where the piece ends makes no difference to the outcome, and the last one leaves nothing back.
  claim if succeeds and not is_last {
    every rest: List<u8> {
      if is_covered(rest, @encoding()) {
        (old self).outcome(old converter, piece + rest)
          == @outcome(converter, rest).following(output.book, notes_in(output, @encoding()))
      }
    }
  }

  claim if succeeds and is_last {
    (old self).outcome(old converter, piece) == Outcome {
      listing: converter.dictionary.listing(),
      book: output.book,
      notes: notes_in(output, @encoding()),
    }
  }

  match edit self {
    :zupu => converter.feed(piece, is_last, edit output)
    :utf8(book) => book.feed(edit converter, piece, is_last, edit output)
  }
}
