// Carries text between UTF-8 and Zupu, a piece at a time, so that ordinary editors can be used.

import ./encoding { Reading }

pub table Direction | source: Str {
  encode            | "UTF-8"
  decode            | "Zupu"
}

pub type Transcoder {
  direction: Direction,
  held: List<u8> = [],  // the start of a character that was cut off
  pub readonly damaged_bytes: Int = 0,
}

pub fn Transcoder.new(direction: Direction) -> Transcoder { Transcoder { direction } }

// A damaged byte has no spelling in the other encoding, so it's counted, and written as U+FFFD.
pub fn Transcoder.feed(edit self, piece: [u8], is_last: Bool) -> List<u8> {
  match @direction {
    :encode => {
      var bytes = List<u8>()
      @each_character(piece, is_last, read_utf8, character => encoding.write(edit bytes, character))
      bytes
    }
    :decode => {
      var text = ""
      @each_character(piece, is_last, encoding.read_first, character => text.push_char(character))
      text.into_bytes()
    }
  }
}

inline fn Transcoder.each_character(
  edit self,
  piece: [u8],
  is_last: Bool,
  read_first: fn([u8]) -> Reading,
  visit: fn(Char),
) {
  input = concat([@held, piece])
  var rest = input[..]
  while not rest.is_empty() {
    (character, width) = match read_first(rest) {
      :character(found, size) => (found, size)
      :cut_off if not is_last => break
      :cut_off | :damaged => {
        @damaged_bytes += 1
        ('\u{FFFD}', 1)
      }
    }

    visit(character)
    rest = rest[width..]
  }

  @held = copy rest
}

// What doesn't decode is only called damaged once there are bytes enough for any character.
inline fn read_utf8(bytes: [u8]) -> Reading {
  match bytes.decode_char(0) {
    some((character, width)) => :character(character, width)
    none => if bytes.size < 4 { :cut_off } else { :damaged }
  }
}
