const sample = "\u{FEFF}# Trees\r\n森 ⿱木林\r\n\r\n林\t⿰木木  # a wood\r\n𠀀 ⿱一林\u{FE00}"

fn expanded(typed: Str, table: Str = sample) -> Text? {
  var form = List<u8>()
  if parse(table).expand(encoding.encode(typed), edit form) { encoding.decode(form) } else { none }
}

test "components are expanded all the way down, whatever their order in the table" {
  expect expanded("⿲森口林") == "⿲⿱木⿰木木口⿰木木"
  expect expanded("⿰口𪚥") == "⿰口𪚥"
  expect expanded("⿰口林", "") == "⿰口林"
}

test "a component's variant isn't expanded" {
  expect expanded("⿰林\u{E0100}林") == "⿰林\u{E0100}⿰木木"
  expect expanded("⿾𠀀") == "⿾⿱一林\u{FE00}"
}

test "a line has to be one part and one finished description" {
  row = each(
    "林",
    "林 ⿰木",
    "林 ⿰木木木",
    "林 ⿰木木 木",
    "林林 ⿰木木",
    "A ⿰木木",
    "⿱ ⿰木木",
    "士 土",
  )
  expect parse("\n{row}") fails BadLine { line: 2, mistake: :not_a_definition }
}

test "only a CR and then an LF are one line end together" {
  (ends, line) = each(("\r", 2), ("\r\n", 2), ("\n\r", 3), ("\r\r\n", 3), ("\r\n\n", 3))
  expect meaning("{ends}明 \r\n") == :refused(BadLine { line, mistake: :not_a_definition })
}

test "a component has one definition, which can't lead back to it" {
  expect parse("林 ⿰木木\n林 ⿱木木") fails BadLine { line: 2, mistake: :defined_twice('林') }
  expect parse("林 ⿰木林") fails BadLine { line: 1, mistake: :contains_itself('林') }
  expect parse("焚 ⿱林火\n林 ⿰木森\n森 ⿱木林") fails BadLine {
    line: 3,
    mistake: :contains_itself('森'),
  }
}

test "a table that would merge two characters is refused" {
  expect parse("土 ⿱十一\n士 ⿱十一") fails BadLine { line: 2, mistake: :lookalikes('土', '士') }
  expect parse("土 ⿱十一\n士 ⿱⿻一丨一\n十 ⿻一丨") fails BadLine {
    line: 2,
    mistake: :lookalikes('土', '士'),
  }
}

test "a form can just fill a dictionary entry" {
  table = "林 {"⿾".repeat(1020)}木"
  expect expanded("⿿林", table) == "⿿{"⿾".repeat(1020)}木"
  expect expanded("⿿⿿林", table) is none
  expect parse("林 {"⿾".repeat(1022)}木") fails BadLine { line: 1, mistake: :too_long('林') }
}

test "a table that doubles on each line is refused before it fills memory" {
  names = List.filled_by(100, i => Char.of(u32(0x4E00 + i)) else panic("these are Han"))
  rows = List.filled_by(99, i => "{names[i + 1]} ⿰{names[i]}{names[i]}")
  expect parse(rows.join("\n")) fails BadLine { line: 9, mistake: :too_long(_) }
}

// Between them, these rows make sound tables, and mistakes that are found early and late.
table Row | name: Str | body: Str {
  blank   | ""        | ""
  wood    | "林"      | "⿰木木"
  forest  | "森"      | "⿱木林"
  burning | "焚"      | "⿱林火"
  earth   | "土"      | "⿱十一"
  scholar | "士"      | "⿱十一"
  unnamed | ""        | "⿰日月"
  bare    | "明"      | ""
}

table LineEnd | text: Str {
  lf          | "\n"
  cr_lf       | "\r\n"
  cr          | "\r"
}

table Space | text: Str {
  plain     | " "
  tab       | "\t"
  wide      | "\u{3000}"
  mixed     | "\u{3000} \t\u{3000}"
}

data TypedLine {
  row: Row,
  before: Space?,
  between: Space,
  after: Space?,
  has_comment: Bool,
  end: LineEnd,
}

fn TypedLine.text(self) -> Text {
  comment = if @has_comment { "# 炎 ⿱火火" } else { "" }
  gap = if @row is :blank { "" } else { @between.text }
  "{@before?.text else ""}{@row.name}{gap}{@row.body}{@after?.text else ""}{comment}"
}

type Meaning = accepted(Components) | refused(BadLine)

fn meaning(table: Str) -> Meaning {
  :accepted(parse(table) catch bad { return :refused(bad) })
}

type TypedLines = List<TypedLine> where it.size <= 8

test "a table has the same forms, or mistake and line, however it's typed" (lines: TypedLines) {
  var typed = "", plain = ""
  for line in lines {
    plain.add("{line.row.name} {line.row.body}\n")
    typed.add(line.text())
    expected = meaning(plain)
    expect meaning(typed) == expected

    // With nothing between them, a CR and an LF would be one line end.
    if typed.ends_with("\r") and line.end is :lf { typed.add(" ") }
    typed.add(line.end.text)
    expect meaning(typed) == expected
  }
}

// All that end a line in Unicode's rules for breaking lines, UAX #14.
const unicode_line_ends: List<Text> = [
  "\n",
  "\r\n",
  "\r",
  "\u{B}",
  "\u{C}",
  "\u{85}",
  "\u{2028}",
  "\u{2029}",
]

type AnyEnd = Int where 0 <= it < unicode_line_ends.size
type ShownLines = List<(TypedLine, AnyEnd)> where it.size <= 4

test "a table is refused, or means all that an editor shows on its lines" (lines: ShownLines) {
  var typed = "", shown = ""
  for (line, end) in lines {
    typed.add(line.text() + unicode_line_ends[end])
    shown.add(line.text() + "\n")
    if meaning(typed) is :accepted(_) { expect meaning(typed) == meaning(shown) }
  }
}
