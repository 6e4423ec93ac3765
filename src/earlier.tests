const earth = "U+F0000\t⿰口土\t4\t2\t⿰口土"

fn parse(lines: [Text], table: Str = "林 ⿰木木", capacity: Capacity = 9) -> Dictionary {
  var list = EarlierList(capacity)
  for line in lines { list.add_lines(line, components.parse(table)) }
  list.finish()
}

fn saved(dictionary: Dictionary) -> Text {
  var list = List<u8>()
  list_text.write_all(dictionary, line => list.extend(line))
  list.utf8_lossy()
}

fn row(code: Str, form: Str, typed: Str) -> Text { "{code}\t{form}\t1\t7\t{typed}" }

test "a list's rows are carried over as they're written, and unused" {
  expect saved(parse([header])) == "{header}\n"
  expect saved(parse([header, earth, row("U+F0001", "⿰林林", "⿰林⿰木木")]))
    == "{header}\nU+F0000\t⿰口土\t0\t0\t⿰口土\nU+F0001\t⿰林林\t0\t0\t⿰林⿰木木\n"
}

test "the first line that isn't empty has to be the header" {
  expect parse([]) fails BadList { line: 1, fault: :no_header }
  expect parse(["", ""]) fails BadList { line: 1, fault: :no_header }
  first = each(earth, " ", "code\tform", "{header}\t", header.replace("\t", " "))
  expect parse(["", first, header]) fails BadList { line: 2, fault: :no_header }
}

test "a row has exactly five fields, each of its own kind" {
  line = each(
    " ",
    header,
    "{earth}\t",
    "{earth} ",
    "U+F0000\t⿰口土\t4\t2",
    row("U+F0000", "⿰口", "⿰口土"),
    row("U+F0000", "⿰口土", "⿰口土土"),
    row("U+F0000", "林", "林"),
    row("U+F0000", "", ""),
    row("U+F0000", "⿰口\u{F0000}", "⿰口\u{F0000}"),
  )
  expect parse([header, line]) fails BadList { line: 2, fault: :not_a_row }
}

test "a whole number is any run of digits" {
  number = each("4", "2")
  wrong = earth.replace(number, each("", "-1", "+1", "1.0", "1,000", " 1", "１"))
  expect parse([header, wrong]) fails BadList { line: 2, fault: :not_a_row }
  expect parse([header, earth.replace(number, "0{"9".repeat(30)}")]) succeeds
}

test "a line that isn't UTF-8 is at fault like any other" {
  var list = EarlierList(9)
  expect list.add_lines(concat(["{header}\r{earth}\r", [0xFF]]), Components()) fails BadList {
    line: 3,
    fault: :not_a_row,
  }
}

test "the codes run up from the first without a gap" {
  code = each("U+F0000", "U+F0002", "u+f0001", "F0001", "U+0F0001", "\u{F0001}", "")
  expect parse([header, earth, "", row(code, "⿰口士", "⿰口士")]) fails BadList {
    line: 4,
    fault: :out_of_order(1),
  }
}

test "a list may fill the dictionary, but no more" {
  lines: List<Text> = [header, earth, row("U+F0001", "⿰口士", "⿰口士")]
  expect parse(lines, capacity: 2) succeeds
  expect parse(lines, capacity: 1) fails BadList { line: 3, fault: :too_many_rows }
}

test "a form has to fit an entry by today's table" {
  form = "{"⿾".repeat(1021)}林"
  expect parse([header, row("U+F0000", form, form)], "") succeeds
  long = each(form, "⿾".repeat(5000) + "木")
  expect parse([header, row("U+F0000", long, long)]) fails BadList { line: 2, fault: :too_long(0) }
}

test "a form has to be what it was first typed as, by today's table" {
  (typed, table) = each(("⿰王林", ""), ("⿰王林", "林 ⿱木木"), ("⿾".repeat(5000) + "木", ""))
  expect parse([header, earth, row("U+F0001", "⿰王⿰木木", typed)], table) fails BadList {
    line: 3,
    fault: :typed_differently(1),
  }
}

test "a table that has grown can't merge two rows" {
  lines: List<Text> = [
    header,
    earth,
    row("U+F0001", "⿰王林", "⿰王林"),
    row("U+F0002", "⿰王林\u{E0100}", "⿰王林\u{E0100}"),
    row("U+F0003", "⿰王⿰木木", "⿰王⿰木木"),
    "a later mistake",
  ]
  expect parse(lines[..5], "") succeeds
  expect parse(lines) fails BadList { line: 5, fault: :same_form(1, 3) }
}
