// Carries text between UTF-8 and Zupu, a piece at a time, so that ordinary editors can be used.

part proofs/transcoder

import ./encoding { Reading, Width, first_tail, reading, spelled }

pub table Encoding | title: Str {
  zupu             | "Zupu"
  utf8             | "UTF-8"
}

pub table Direction | source: Encoding {
  encode            | :utf8
  decode            | :zupu
}

// What becomes of a damaged byte, which has no spelling in the other encoding.
pub type Damage =
  | marked   // It's counted, and written as U+FFFD.
  | escaped  // It's encoded as an escape, which decodes to the same byte.

// An escape is 9E or 9F for a byte's high bits, and then a tail. Neither can start a character, so
// to the converter it's still damage. ASCII is never damaged, and so needs none.
const first_escape: u8 = 0x9E

pub type Transcoder {
  direction: Direction,
  damage: Damage,
  pub readonly held: List<u8> = [],  // the start of a character that was cut off
  pub readonly marked_bytes: Int = 0,
}
  claim @held.size <= 3

// What's still to be given out, if `rest` is to come.
pub spec fn Transcoder.outcome(self, rest: [u8]) -> [u8] {
  carried(@direction, @damage, @held + rest)
}

pub fn Transcoder.new(direction: Direction, damage: Damage) -> Transcoder {
  claim every input: List<u8> { result.outcome(input) == carried(direction, damage, input) }

  Transcoder { direction, damage }
}

pub fn Transcoder.feed(edit self, piece: [u8], is_last: Bool) -> List<u8> {
  claim terminates
  claim result.size <= 3 * (piece.size + 3)

  // Where the piece ends makes no difference, and the last one leaves nothing back.
  claim every rest: List<u8> {
    is_last or (old self).outcome(piece + rest) == result + @outcome(rest)
  }

  claim if is_last {
    (old self).outcome(piece) == result and @outcome([]).is_empty()
  }

  // Each direction gets a loop of its own, for speed.
  match @direction {
    :encode => @carry(:encode, piece, is_last)
    :decode => @carry(:decode, piece, is_last)
  }
}

inline fn Transcoder.carry(
  edit self,
  direction: Direction,
  piece: [u8],
  is_last: Bool,
) -> List<u8> {
  claim @direction == old @direction and @damage == old @damage
  claim is_on_course(direction, @damage, old @held + piece, is_last, result, @held)
  claim if is_last { @held.is_empty() }

  input = concat([@held, piece])
  var rest = input[..], output = List<u8>()
  while not rest.is_empty() {
    // What's been written is final, whatever the next piece brings.
    invariant is_on_course(direction, @damage, input, is_last, output, rest)
    decreases rest.size

    proof first_step_is_final(direction, @damage, rest)
    width = match direction.read_first(rest) {
      :character(character, size) => {
        direction.write(edit output, character)
        size
      }
      :cut_off if not is_last => break
      :cut_off | :damaged => @carry_damage(direction, rest, is_last, edit output) else break
    }

    rest = rest[width..]
  }

  @held = copy rest
  output
}

// Carries a damaged byte or an escape, and returns its width. Returns none if it needs more input.
inline fn Transcoder.carry_damage(
  edit self,
  direction: Direction,
  input: [u8],
  is_last: Bool,
  edit output: List<u8>,
) -> Width? {
  proved require input.size > 0 and direction.reading(input) is not :character(_, _)
  claim self == Transcoder { ..old self, marked_bytes: @marked_bytes }
  claim (result is none) == (not is_last and is_half_an_escape(direction, @damage, input))
  claim if result is some(width) {
    step = first_step(direction, @damage, input)
    width == step.size and output == old output + step.output
  }

  first = input[0]
  if @damage is :escaped and direction is :encode {
    output.extend([first_escape + (first - 0x80) / 64, first_tail + first % 64])
    return 1
  }

  if @damage is :escaped and first_escape <= first <= first_escape + 1 {
    if input.get(1) is some(tail) {
      output.push(0x80 + (first - first_escape) * 64 + tail % 64)
      return 2
    }

    if not is_last { return none }
  }

  @marked_bytes += 1
  direction.write(edit output, '\u{FFFD}')
  1
}

inline fn Direction.read_first(self, bytes: [u8]) -> Reading {
  match self {
    :encode => read_utf8(bytes)
    :decode => encoding.read_first(bytes)
  }
}

inline fn Direction.write(self, edit output: List<u8>, character: Char) {
  match self {
    :encode => encoding.write(edit output, character)
    :decode => write_utf8(edit output, character)
  }
}

// What doesn't decode is only called damaged once there are bytes enough for any character.
inline fn read_utf8(bytes: [u8]) -> Reading {
  claim result == utf8_reading(bytes)

  match bytes.decode_char(0) {
    some((character, width)) => :character(character, width)
    none => if bytes.size < 4 { :cut_off } else { :damaged }
  }
}

// A Text would do this, but it can't hold damaged bytes.
inline fn write_utf8(edit output: List<u8>, character: Char) {
  claim output == old output + utf8_of(Int(character))

  point = Int(character)
  if 0x800 <= point < 0x10000 {  // Han comes first, for speed.
    output.extend([u8(0xE0 + point / 4096), continuation(point / 64), continuation(point)])
  } else if point < 0x80 {
    output.push(u8(point))
  } else if point < 0x800 {
    output.extend([u8(0xC0 + point / 64), continuation(point)])
  } else {
    lead = u8(0xF0 + point / 262_144)
    output.extend([lead, continuation(point / 4096), continuation(point / 64), continuation(point)])
  }
}

fn continuation(bits: Size) -> u8 { u8(0x80 + bits % 64) }

// What a whole input comes to, with no thought for streaming.
pub spec fn carried(direction: Direction, damage: Damage, input: [u8]) -> [u8] {
  decreases input.size
  claim result.size <= 3 * input.size

  if input.size == 0 { return [] }
  step = first_step(direction, damage, input)
  step.output + carried(direction, damage, input[step.size..])
}

pub spec fn encoded(utf8: [u8]) -> [u8] { carried(:encode, :escaped, utf8) }

pub spec fn decoded(zupu: [u8]) -> [u8] { carried(:decode, :escaped, zupu) }

// Undamaged text gets its one Zupu spelling, whatever would have become of damage.
pub proof fn text_gets_its_spelling(damage: Damage, text: [u8]) {
  require is_utf8(text)
  decreases text.size
  claim carried(:encode, damage, text) == encoding.spelled_text(text)

  if text.size > 0 { text_gets_its_spelling(damage, text[utf8_width(text[0])..]) }
}
