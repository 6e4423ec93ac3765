import ./encoding
import ./list_text

fn Dictionary.code_of(edit self, form: Str, typed: Str = "⿰木木", line: Int = 1) -> Char? {
  @resolve(encoding.encode(form), encoding.encode(typed), line)
}

fn Dictionary.carry(edit self, form: Str, listed_form: Str) {
  (today, listed) = (encoding.encode(form), encoding.encode(listed_form))
  if max(today.size, listed.size) > max_form_bytes { panic("these forms are short") }
  @add_earlier(today, listed, listed)
}

fn Dictionary.rows(self) -> List<Text> {
  var list = List<u8>()
  list_text.write_all(self, line => list.extend(line))
  list.utf8_lossy().lines()[1..].map(line => "{line}")
}

test "a full dictionary refuses new forms, and still knows its own" {
  var dictionary = Dictionary(2)
  expect dictionary.code_of("⿰口土") == '\u{F0000}'
  expect dictionary.code_of("⿰口士") == '\u{F0001}'
  expect dictionary.code_of("⿱口土") is none
  expect dictionary.code_of("⿰口土") == '\u{F0000}'
}

test "the list counts each form's uses, and gives the first" {
  var dictionary = Dictionary(9), list = List<u8>()
  _ = dictionary.code_of("⿱⿰木木火", "⿱林火", 3)
  _ = dictionary.code_of("⿰口土", "⿰口土", 4)
  _ = dictionary.code_of("⿱⿰木木火", "⿱⿰木木火", 5)
  list_text.write_all(dictionary, line => list.extend(line))
  expect list.utf8_lossy().lines() == [
    "code\tform\tuses\tfirst line\tfirst typed as",
    "U+F0000\t⿱⿰木木火\t2\t3\t⿱林火",
    "U+F0001\t⿰口土\t1\t4\t⿰口土",
  ]
}

test "an earlier row keeps its code and its wording, and counts only this book's uses" {
  var dictionary = Dictionary(9)
  dictionary.carry("⿰口土", "⿰口土")
  dictionary.carry("⿰王⿰木木", "⿰王林")
  expect dictionary.code_of("⿰口士", "⿰口士", 1) == '\u{F0002}'
  expect dictionary.code_of("⿰王⿰木木", "⿰王⿰木木", 2) == '\u{F0001}'
  expect dictionary.code_of("⿰王⿰木木", "⿰王林", 3) == '\u{F0001}'
  expect dictionary.rows() == [
    "U+F0000\t⿰口土\t0\t0\t⿰口土",
    "U+F0001\t⿰王林\t2\t2\t⿰王林",
    "U+F0002\t⿰口士\t1\t1\t⿰口士",
  ]
}

test "each earlier row takes up a code, and has a form of its own" {
  var dictionary = Dictionary(2)
  dictionary.carry("⿰王⿰木木", "⿰王林")
  expect dictionary.carry("⿰王⿰木木", "⿰王⿰木木") fails Conflict.has_code(0)
  dictionary.carry("⿰口土", "⿰口土")
  expect dictionary.carry("⿰口士", "⿰口士") fails Conflict.full
  expect dictionary.code_of("⿰口士") is none
  expect dictionary.code_of("⿰口土") == '\u{F0001}'
}

test "the codes fill plane 15, apart from its two noncharacters" {
  expect code_at(max_codes - 1) == '\u{FFFFD}'
  expect is_code(each('\u{F0000}', '\u{FFFFD}'))
  expect not is_code(each('\u{EFFFF}', '\u{FFFFE}'))
}
