part of transcoder

// What some UTF-8 starts with.
pub spec fn utf8_reading(bytes: [u8]) -> Reading {
  opaque

  claim if result is :character(found, width) {
    width <= bytes.size and bytes[..width] == utf8_of(Int(found))
  } else {
    bytes.size == 0 or bytes[0] >= 0x80
  }

  claim if result is :cut_off { bytes.size < 4 }

  if bytes.size > 0 and utf8_whole(bytes, 0) and Char.of(u32(utf8_point(bytes, 0))) is some(found) {
    :character(found, utf8_width(bytes[0]))
  } else if bytes.size < 4 {
    :cut_off
  } else {
    :damaged
  }
}

spec fn Direction.reading(self, bytes: [u8]) -> Reading {
  if self is :encode { utf8_reading(bytes) } else { reading(bytes) }
}

spec fn Direction.spelled(self, character: Char) -> [u8] {
  if self is :encode { spelled(character) } else { utf8_of(Int(character)) }
}

pub spec fn escape(byte: u8) -> [u8] { [0x9C + byte / 64, 0xC0 + byte % 64] }

// How many bytes the first character, damaged byte or escape takes, and what's written for it.
spec data Step { size: Int, output: List<u8> }

spec fn first_step(direction: Direction, damage: Damage, input: [u8]) -> Step {
  require input.size > 0
  claim 0 < result.size <= input.size and 0 < result.output.size <= 3 * result.size

  if direction.reading(input) is :character(character, width) {
    Step { size: width, output: direction.spelled(character) }
  } else if damage is :escaped and direction is :encode {
    Step { size: 1, output: escape(input[0]) }
  } else if damage is :escaped and input.size > 1 and input[0] is 0x9E | 0x9F {
    Step { size: 2, output: [(input[0] - 0x9C) * 64 + input[1] % 64] }
  } else {
    Step { size: 1, output: direction.spelled('\u{FFFD}') }
  }
}

spec fn is_half_an_escape(direction: Direction, damage: Damage, input: [u8]) -> Bool {
  direction is :decode and damage is :escaped and input.size == 1 and input[0] is 0x9E | 0x9F
}

// `output` is what all of the input but `rest` comes to, whatever may follow it.
spec fn is_on_course(
  direction: Direction,
  damage: Damage,
  input: [u8],
  is_last: Bool,
  output: [u8],
  rest: [u8],
) -> Bool {
  output.size <= 3 * (input.size - rest.size) and every more: List<u8> {
    if more.size == 0 or not is_last {
      carried(direction, damage, input + more) == output + carried(direction, damage, rest + more)
    }
  }
}

// Only a character or an escape that's cut off can read differently once more bytes arrive.
proof fn first_step_is_final(direction: Direction, damage: Damage, input: [u8]) {
  require input.size > 0

  spec step = first_step(direction, damage, input)
  spec is_cut_off =
    direction.reading(input) is :cut_off or is_half_an_escape(direction, damage, input)
  claim every more: List<u8> {
    if more.size == 0 or not is_cut_off {
      carried(direction, damage, input + more)
        == step.output + carried(direction, damage, input[step.size..] + more)
    }
  } by {
    encoding.reading_is_final(input, more)
  }
}

pub proof fn carries_a_character(character: Char, rest: [u8]) {
  spec utf8 = utf8_of(Int(character))
  claim encoded(utf8 + rest) == spelled(character) + encoded(rest)
  claim decoded(spelled(character) + rest) == utf8 + decoded(rest)

  prove utf8_reading(utf8 + rest) is :character(found, width)
    and found == character
    and width == utf8.size
  encoding.reads_its_spelling(character, rest)
}

pub proof fn carries_an_escape(byte: u8, rest: [u8]) {
  require byte >= 0x80
  claim encoded([byte]) == escape(byte) and reading(escape(byte)) is :damaged
  claim decoded(escape(byte) + rest) == [byte] + decoded(rest)
}

// A character is still that character once it's encoded, and damage is still damage.
pub proof fn encodes_its_start(utf8: [u8]) {
  claim encoding.is_damage_next(encoded(utf8)) == (utf8.size > 0 and not utf8_whole(utf8, 0))
  claim if utf8_reading(utf8) is :character(first, width) {
    encoded(utf8) == spelled(first) + encoded(utf8[width..])
      and reading(encoded(utf8)) is :character(found, size)
      and found == first
      and size == spelled(first).size
  } else {
    reading(encoded(utf8)) is not :character(_, _)
      and (utf8.size == 0 or encoded(utf8) == escape(utf8[0]) + encoded(utf8[1..]))
  }

  if utf8_reading(utf8) is :character(first, width) {
    encoding.reads_its_spelling(first, encoded(utf8[width..]))
  }
}
