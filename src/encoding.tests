test "each length, worked by hand" {
  expect encode("A\n") == [0x41, 0x0A]
  expect encode("⿰⿿㇯") == [0x80, 0x8F, 0x90]
  expect encode("木") == [0xA6, 0xDC, 0xE8]        // U+6728 is 0110 011100 101000.
  expect encode("𠀀") == [0xB0, 0xD0, 0xC0, 0xC0]  // U+20000
  expect encode("\u{10FFFF}") == [0xB3, 0xFF, 0xFF, 0xFF]
}

test "decoding undoes encoding" (text: Text) { expect decode(encode(text)) == text }

test "a character that's cut off could still be completed" {
  bytes = encode(each("木", "𠀀"))
  for size in 0..bytes.size { expect read_first(bytes[..size]) == :cut_off }
}

test "damage is told from characters" {
  expect read_first([each(0x91, 0x9F, 0xB4, 0xBF, 0xC0, 0xFF)]) == :damaged
  expect read_first([0xA6, 0x80]) == :damaged
  expect read_first([0xA6, 0xDC, 0x41]) == :damaged
  expect read_first([0xB0, 0xD0, 0xC0, 0xBF]) == :damaged
  expect read_first([0xA0, 0xC1, 0xC1]) == :damaged  // A in three bytes
  expect read_first([0xA2, 0xFF, 0xF0]) == :damaged  // ⿰ in three bytes
  expect read_first([0xA3, 0xC7, 0xEF]) == :damaged  // ㇯ in three bytes
  expect read_first([0xAD, 0xE0, 0xC0]) == :damaged  // the surrogate U+D800
  expect decode([0x41, 0xA6]) is none
}
