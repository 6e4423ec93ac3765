fn Dictionary.code_of(edit self, form: Str, typed: Str = "⿰木木", line: Int = 1) -> Char? {
  @resolve(encoding.encode(form), encoding.encode(typed), line)
}

test "a full dictionary refuses new forms, and still knows its own" {
  var dictionary = Dictionary(2)
  expect dictionary.code_of("⿰口土") == '\u{F0000}'
  expect dictionary.code_of("⿰口士") == '\u{F0001}'
  expect dictionary.code_of("⿱口土") is none
  expect dictionary.code_of("⿰口土") == '\u{F0000}'
}

test "the list counts each form's uses, and gives the first" {
  var dictionary = Dictionary(9), list = List<u8>()
  _ = dictionary.code_of("⿱⿰木木火", "⿱林火", 3)
  _ = dictionary.code_of("⿰口土", "⿰口土", 4)
  _ = dictionary.code_of("⿱⿰木木火", "⿱⿰木木火", 5)
  dictionary.write_list(line => list.extend(line))
  expect list.utf8_lossy().lines() == [
    "code\tform\tuses\tfirst line\tfirst typed as",
    "U+F0000\t⿱⿰木木火\t2\t3\t⿱林火",
    "U+F0001\t⿰口土\t1\t4\t⿰口土",
  ]
}

test "the codes fill plane 15, apart from its two noncharacters" {
  expect code_at(max_codes - 1) == '\u{FFFFD}'
  expect is_code(each('\u{F0000}', '\u{FFFFD}'))
  expect not is_code(each('\u{EFFFF}', '\u{FFFFE}'))
}
