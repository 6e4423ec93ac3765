test "a code's name reads back, and no other spelling of it does" {
  position = each(0, 0xAB, max_codes - 1)
  name = code_name(position)
  expect code_position(name) == position
  expect code_position(each(name.lower_ascii(), name.replace("+", "+0"), copy name[2..])) is none
}

expect code_position(each("U+EFFFF", "U+100000", "U+", "")) is none
