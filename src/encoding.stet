// Zupu, the multibyte encoding that books are typed in. Each Unicode character has exactly one
// spelling, so texts are equal exactly when their bytes are.
//
//   00..7F              ASCII
//   80..8F              the layout operators ⿰ to ⿿, U+2FF0 to U+2FFF
//   90                  the layout operator ㇯, U+31EF
//   A0..AF, two tails   any other character up to U+FFFF, as 4 + 6 + 6 bits
//   B0..B3, three tails a character's distance from U+10000, as 2 + 6 + 6 + 6 bits
//   C0..FF              a tail, which carries its low six bits
//
// No character starts with a tail, so a damaged byte never garbles the characters after it.

must not panic

pub const first_operator: u8 = 0x80
pub const subtraction: u8 = 0x90
pub const first_short_lead: u8 = 0xA0
pub const first_long_lead: u8 = 0xB0
pub const last_long_lead: u8 = 0xB3
pub const first_tail: u8 = 0xC0

pub type Width = Int where 1 <= it <= 4

pub type Reading =
  | character(Char, Width)
  | cut_off  // The bytes end before the character does, so more of them could still complete it.
  | damaged

// Reads the character that the bytes start with.
pub inline fn read_first(bytes: [u8]) -> Reading {
  claim if result is :character(_, width) { width <= bytes.size }
  claim result == reading(bytes)

  lead = bytes.first() else return :cut_off
  if first_short_lead <= lead < first_long_lead {
    if bytes.size < 3 { return read_short_input(bytes) }
    if min(bytes[1], bytes[2]) < first_tail { return :damaged }
    point = Int(lead - first_short_lead) * 4096 + tail_bits(bytes[1]) * 64 + tail_bits(bytes[2])
    if single_byte(point) is none { checked(point, 3) } else { :damaged }
  } else if lead < first_operator {
    checked(lead, 1)
  } else if lead < subtraction {
    checked(0x2FF0 + Int(lead - first_operator), 1)
  } else if lead == subtraction {
    :character('㇯', 1)
  } else if first_long_lead <= lead <= last_long_lead {
    if bytes.size < 4 { return read_short_input(bytes) }
    if min(bytes[1], min(bytes[2], bytes[3])) < first_tail { return :damaged }
    high = Int(lead - first_long_lead) * 64 + tail_bits(bytes[1])
    checked(0x10000 + high * 4096 + tail_bits(bytes[2]) * 64 + tail_bits(bytes[3]), 4)
  } else {
    :damaged
  }
}

// Judges a lead byte that has too few bytes after it.
fn read_short_input(bytes: [u8]) -> Reading {
  require bytes.size > 0
  claim result is :cut_off | :damaged

  if bytes[1..].all(byte => byte >= first_tail) { :cut_off } else { :damaged }
}

// Surrogates have the shape of a character, but aren't characters.
inline fn checked(point: Int, width: Width) -> Reading {
  require 0 <= point <= 0x10FFFF

  if Char.of(u32(point)) is some(character) { :character(character, width) } else { :damaged }
}

pub fn write(edit output: List<u8>, character: Char) {
  claim output == old output + spelled(character)

  point = Int(character)
  if single_byte(point) is some(byte) {
    output.push(byte)
  } else if point < 0x10000 {
    output.extend([first_short_lead + u8(point / 4096), tail(point / 64), tail(point)])
  } else {
    distance = point - 0x10000
    lead = first_long_lead + u8(distance / 262_144)
    output.extend([lead, tail(distance / 4096), tail(distance / 64), tail(distance)])
  }
}

inline fn single_byte(point: Size) -> u8? {
  match point {
    0..=0x7F => u8(point)
    0x2FF0..=0x2FFF => first_operator + u8(point - 0x2FF0)
    0x31EF => subtraction
    else => none
  }
}

fn tail(bits: Size) -> u8 { first_tail + u8(bits % 64) }

fn tail_bits(byte: u8) -> Int { Int(byte % 64) }

pub fn encode(text: Str) -> List<u8> {
  var bytes = List<u8>()
  for character in text.chars { write(edit bytes, character) }
  bytes
}

// Returns none unless all of the bytes are whole characters.
pub fn decode(bytes: [u8]) -> Text? {
  claim if result is some(text) { spelled_text(text) == bytes }

  var text = "", at: Size = 0
  while at < bytes.size {
    invariant spelled_text(text) == bytes[..at]

    :character(character, width) = read_first(bytes[at..]) else return none
    proof utf8_push(text, Int(character))
    proof reads_only_its_spelling(bytes[at..])
    text.push_char(character)
    at += width
  }

  text
}

// The table at the top of this file, for claims.
pub spec fn spelled(character: Char) -> [u8] { spelled_point(Int(character)) }

pub spec fn spelled_text(text: [u8]) -> [u8] {
  utf8_chars(text).flat_map(point => spelled_point(point))
}

spec fn spelled_point(point: Int) -> [u8] {
  opaque

  claim 1 <= result.size <= 4

  far = point - 0x10000
  match point {
    0..=0x7F => [u8(point)]
    0x2FF0..=0x2FFF => [u8(0x80 + point - 0x2FF0)]
    0x31EF => [0x90]
    0x10000..=0x10FFFF => [
      u8(0xB0 + far / 262_144),
      low_six(far / 4096),
      low_six(far / 64),
      low_six(far),
    ]
    else => [u8(0xA0 + (point / 4096).floor_mod(16)), low_six(point / 64), low_six(point)]
  }
}

spec fn low_six(bits: Int) -> u8 { u8(0xC0 + bits.floor_mod(64)) }

// What some bytes start with. The lemmas below tie this to `spelled`.
pub spec fn reading(bytes: [u8]) -> Reading {
  opaque

  claim if result is :character(_, width) { width <= bytes.size }
  claim if result is :cut_off { bytes.size < 4 } else { bytes.size > 0 }

  if bytes.size == 0 { return :cut_off }
  lead = Int(bytes[0])
  width: Width = match lead {
    0..=0x90 => 1
    0xA0..=0xAF => 3
    0xB0..=0xB3 => 4
    else => return :damaged
  }

  if any at in 1..min(width, bytes.size) { bytes[at] < 0xC0 } { return :damaged }
  if bytes.size < width { return :cut_off }
  point = match lead {
    0..=0x7F => lead
    0x80..=0x8F => 0x2FF0 + lead - 0x80
    0x90 => 0x31EF
    0xA0..=0xAF => (lead - 0xA0) * 4096 + (bytes[1] - 0xC0) * 64 + (bytes[2] - 0xC0)
    else => 0x10000
      + (lead - 0xB0) * 262_144
      + (bytes[1] - 0xC0) * 4096
      + (bytes[2] - 0xC0) * 64
      + (bytes[3] - 0xC0)
  }

  if width == 3 and point is 0..=0x7F | 0x2FF0..=0x2FFF | 0x31EF { return :damaged }
  if Char.of(u32(point)) is some(character) { :character(character, width) } else { :damaged }
}

// Whether the rest of a book starts with damage. A character that its end cuts off is damaged too.
pub spec fn is_damage_next(bytes: [u8]) -> Bool {
  bytes.size > 0 and reading(bytes) is not :character(_, _)
}

// Every character reads back as itself, whatever follows it.
pub proof fn reads_its_spelling(character: Char, rest: [u8]) {
  claim reading(spelled(character) + rest) is :character(found, width)
    and found == character
    and width == spelled(character).size
}

// No other bytes read as that character.
pub proof fn reads_only_its_spelling(bytes: [u8]) {
  claim if reading(bytes) is :character(found, width) { bytes[..width] == spelled(found) }
}

// Only a character that's cut off can read differently once more bytes arrive.
pub proof fn reading_is_final(bytes: [u8], more: [u8]) {
  claim reading(bytes) is :cut_off or reading(bytes + more) == reading(bytes)
}

// The byte LF is always a character by itself, so lines can be counted in bytes.
pub proof fn newline_stands_alone(bytes: [u8]) {
  claim match reading(bytes) {
    :character(found, width) => bytes[..width].count(byte => byte == '\n') == Int(found == '\n')
    :cut_off | :damaged => bytes.first() != '\n'
  }
}
