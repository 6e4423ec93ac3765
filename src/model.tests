// Compares the converter with a slow model of the spec. The model has the whole book as a list of
// symbols, parses it by recursion, and calls none of the program's code.

import ./components
import ./converter { CodeInBook, Converter, Output }
import ./dictionary { Dictionary }
import ./earlier { BadList, EarlierList }
import ./feeder { Feeder }
import ./list_text
import ./report { Place, Problem, Report }

type Encoding = zupu | utf8

table Symbol | text: Str   | bytes: [u8]              | arity: Int {
  mirror     | "⿾"        | [0x8E]                   | 1
  beside     | "⿰"        | [0x80]                   | 2
  above      | "⿱"        | [0x81]                   | 2
  row        | "⿲"        | [0x82]                   | 3
  tree       | "木"        | [0xA6, 0xDC, 0xE8]       | 0
  wood       | "林"        | [0xA6, 0xDE, 0xD7]       | 0
  forest     | "森"        | [0xA6, 0xE3, 0xEE]       | 0
  rare       | "𠀀"        | [0xB0, 0xD0, 0xC0, 0xC0] | 0
  dot        | "㇔"        | [0xA3, 0xC7, 0xD4]       | 0
  selector   | "\u{FE00}"  | [0xAF, 0xF8, 0xC0]       | 0
  selector_2 | "\u{E01EF}" | [0xB3, 0xD0, 0xC7, 0xEF] | 0
  stop       | "。"        | [0xA3, 0xC0, 0xC2]       | 0
  accented   | "é"         | [0xA0, 0xC3, 0xE9]       | 0
  newline    | "\n"        | [0x0A]                   | 0
  garbage    | ""          | [0x9F, 0xFF]             | 0
  torn       | ""          | [0xA6, 0xDC]             | 0
  code_0     | "\u{F0000}" | [0xB3, 0xE0, 0xC0, 0xC0] | 0
  code_1     | "\u{F0001}" | [0xB3, 0xE0, 0xC0, 0xC1] | 0
  code_2     | "\u{F0002}" | [0xB3, 0xE0, 0xC0, 0xC2] | 0
}

const parts = [Symbol.tree, :wood, :forest, :rare, :dot]
const codes = [Symbol.code_0, :code_1, :code_2]

data Definition { component: Symbol, body: List<Symbol> }

data Parsed { end: Int, form: Text, missing: Int }

// A component that has no selector after it is replaced by its definition, which is parsed in turn.
fn parse_part(book: [Symbol], at: Int, known: [Definition]) -> Parsed {
  symbol = book.get(at) else return Parsed { end: at, form: "", missing: 1 }
  if parts.has(symbol) {
    var end = at + 1
    while book.get(end) is some(:selector | :selector_2) { end += 1 }
    form = if end == at + 1 and known.first_where(row => row.component == symbol) is some(row) {
      parse_part(row.body, 0, known).form
    } else {
      as_text(book[at..end])
    }

    return Parsed { end, form, missing: 0 }
  }

  if symbol.arity == 0 { return Parsed { end: at, form: "", missing: 1 } }
  var all = Parsed { end: at + 1, form: symbol.text, missing: 0 }
  for _ in 0..symbol.arity {
    part = parse_part(book, all.end, known)
    all = Parsed { end: part.end, form: all.form + part.form, missing: all.missing + part.missing }
  }

  all
}

fn as_text(symbols: [Symbol]) -> Text { symbols.map(symbol => symbol.text).join("") }

fn as_bytes(symbols: [Symbol], encoding: Encoding) -> List<u8> {
  symbols.flat_map(symbol => spelling(symbol, encoding))
}

fn spelling(symbol: Symbol, encoding: Encoding) -> List<u8> {
  if encoding is :zupu { return symbol.bytes }
  match symbol {
    :garbage => [0xFF, 0x80]
    :torn => [0xE6, 0x9C]
    else => symbol.text.bytes
  }
}

fn code_bytes(number: Int, encoding: Encoding) -> List<u8> {
  match encoding {
    :zupu => [0xB3, 0xE0, 0xC0, u8(0xC0 + number)]
    :utf8 => [0xF3, 0xB0, 0x80, u8(0x80 + number)]
  }
}

// Only the operators are shorter in Zupu than in UTF-8.
fn size_of(form: Str) -> Int {
  form.char_list()
    .sum(character => if character is '⿰'..='⿿' { 1 } else { character.utf8_size() })
}

// Expanding goes deeper than there are parts only if it has gone round in a circle.
fn is_endless(component: Symbol, known: [Definition], depth: Int) -> Bool {
  row = known.first_where(row => row.component == component) else return false
  if depth == parts.size { return true }
  for at, symbol in row.body {
    is_variant = row.body.get(at + 1) is some(:selector | :selector_2)
    if not is_variant and is_endless(symbol, known, depth + 1) { return true }
  }

  false
}

fn is_sound(known: [Definition]) -> Bool {
  if known.any(row => known.count(other => other.component == row.component) > 1) { return false }
  if known.any(row => is_endless(row.component, known, 0)) { return false }
  forms = known.map(row => parse_part(row.body, 0, known).form)
  forms.all(form => size_of(form) <= 1024 and forms.count(other => other == form) == 1)
}

// What never changes about a row of the list. Its code comes from its position.
data Row { form: Text, typed: Text }

fn expanded(text: Str, known: [Definition]) -> Text {
  symbols = text.char_list()
    .filter_map(character => Symbol.all.first_where(symbol => symbol.text == "{character}"))
  parse_part(symbols, 0, known).form
}

// The line of the first row for which an earlier list is refused.
fn faulty_line(rows: [Row], known: [Definition], capacity: Int) -> Int? {
  forms = rows.map(row => expanded(row.form, known))
  for number, form in forms {
    is_lost = size_of(form) > 1024 or form != expanded(rows[number].typed, known)
    if is_lost or number >= capacity or forms[..number].has(form) { return number + 2 }
  }

  none
}

// A place in the converted book that has a code.
data Use { number: Int, line: Int }

fn list_of(rows: [Row], coded: [Use], first: Int) -> Text {
  var list = "code\tform\tuses\tfirst line\tfirst typed as\n"
  for number in first..rows.size {
    own = coded.filter(use => use.number == number)
    Row { form, typed } = rows[number]
    list.add("U+F000{number}\t{form}\t{own.size}\t{own.first()?.line else 0}\t{typed}\n")
  }

  list
}

data Edition { output: Output, list: Text, new_list: Text }

// `rows` begins as the earlier list's, and the book has no codes but theirs.
fn model(
  book: [Symbol],
  encoding: Encoding,
  known: [Definition],
  capacity: Int,
  edit rows: List<Row>,
) -> Edition {
  first_new = rows.size
  var output = Output {}, forms = rows.map(row => expanded(row.form, known)), coded = List<Use>()
  var at = 0, place = Place { line: 1, offset: 0 }
  while at < book.size {
    var end = at + 1, problem: Problem? = none, number: Int? = none
    if book[at].arity > 0 {
      parsed = parse_part(book, at, known)
      end = parsed.end
      typed = as_text(book[at..end])
      if parsed.missing > 0 and size_of(typed) <= 1024 {
        problem = :unfinished(typed)
      } else if size_of(parsed.form) > 1024 {
        problem = :too_long(parsed.missing)
      } else if book.get(end) is some(:garbage | :torn) {
        problem = :damage_follows(typed)
      } else {
        if forms.size < capacity and not forms.has(parsed.form) {
          forms.push(parsed.form)
          rows.push(Row { form: parsed.form, typed })
        }

        number = forms.find(parsed.form)
        if number is none { problem = :dictionary_full(typed) }
      }
    } else if codes.has(book[at]) {
      number = codes.find(book[at])
    } else if book[at] is :garbage | :torn {
      while book.get(end) is some(:garbage | :torn) { end += 1 }
      problem = :damaged
    }

    bytes = as_bytes(book[at..end], encoding)
    output.book += if number is some(n) { code_bytes(n, encoding) } else { bytes }
    if number is some(n) { coded.push(Use { number: n, line: place.line }) }
    if problem is some(found) { output.reports.push(Report { place, problem: found }) }
    place.line += Int(book[at] == :newline)
    place.offset += bytes.size
    at = end
  }

  Edition { output, list: list_of(rows, coded, 0), new_list: list_of(rows, coded, first_new) }
}

type PartIndex = Int where 0 <= it < 5
type Operator = Symbol where it.arity > 0
type Piece = plain(PartIndex) | variant(PartIndex) | doubled(PartIndex) | mirrored(u8, PartIndex)

data Proposal { component: PartIndex, operator: Operator, pieces: [Piece; 3] }

type Proposals = List<Proposal> where it.size <= 8

fn definition_of(proposal: Proposal) -> Definition {
  var body: List<Symbol> = [proposal.operator]
  for piece in proposal.pieces[..proposal.operator.arity] {
    match piece {
      :plain(i) => body.push(parts[i])
      :variant(i) => body.extend([parts[i], :selector])
      :doubled(i) => body.extend([:beside, parts[i], parts[i]])
      :mirrored(count, i) => body += List.filled(Int(count) * 2, Symbol.mirror) + [parts[i]]
    }
  }

  Definition { component: parts[proposal.component], body }
}

// Most random tables have a mistake, so this leaves out each row that would make one.
fn sound_table(proposals: [Proposal]) -> List<Definition> {
  var known = List<Definition>()
  for proposal in proposals {
    known.push(definition_of(proposal))
    if not is_sound(known) { _ = known.pop() }
  }

  known
}

fn table_text(known: [Definition]) -> Text {
  known.map(row => "{row.component.text} {as_text(row.body)}").join("\n")
}

test "a table is accepted exactly when the model finds no mistake in it" (
  proposals: Proposals,
  extra: Proposal,
) {
  known = [definition_of(extra)] + sound_table(proposals)
  if is_sound(known) {
    expect components.parse(table_text(known)) succeeds
  } else {
    expect components.parse(table_text(known)) fails components.BadLine { .. }
  }
}

// Random symbols seldom repeat a form, make a long one, or go far without an operator.
type Passage = one(Typed) | name(Typed) | spelled_out(PartIndex) | mirrors(u8) | prose(u8)
type Typed = Symbol where it is not :code_0 | :code_1 | :code_2
type Passages = List<Passage> where it.size <= 30
type Capacity = Int where 1 <= it <= 8

fn symbols_of(passage: Passage, known: [Definition]) -> List<Symbol> {
  match passage {
    :one(symbol) => [symbol]
    :name(symbol) => [:above, :tree, symbol]
    :spelled_out(i) => {
      row = known.first_where(row => row.component == parts[i])
        else return [:above, :tree, parts[i]]
      [Symbol.above, :tree] + row.body
    }
    :mirrors(count) => List.filled(Int(count) * 4, Symbol.mirror)
    :prose(size) => List.filled_by(size / 4, i => [Symbol.stop, :wood, :rare, :newline][i % 4])
  }
}

const trees: List<Definition> = [
  Definition { component: :forest, body: [:above, :tree, :wood] },
  Definition { component: :wood, body: [:beside, :tree, :tree] },
]

fn convert(
  book: [u8],
  encoding: Encoding,
  known: [Definition],
  capacity: Capacity,
  last: Str?,
  cuts: [u8],
) -> Edition {
  table = components.parse(table_text(known))
  var start = Dictionary(capacity)
  if last is some(text) {
    var reading = EarlierList(capacity)
    for line in text.lines() { reading.add_lines(line, table) }
    start = reading.finish()
  }

  var feeder = Feeder(if encoding is :utf8 { :utf8 } else { :zupu })
  var real = Converter(table, start), output = Output {}, at = 0
  for number in 0..=cuts.size {
    piece = book[at..].first_items(if cuts.get(number) is some(cut) { Int(cut) } else { book.size })
    is_last = number == cuts.size
    var settled = Output {}
    feeder.feed(edit real, piece, is_last, edit settled)
    output.book += settled.book
    output.reports += settled.reports
    at += piece.size
  }

  var list = List<u8>(), new_list = List<u8>()
  list_text.write_all(real.dictionary, line => list.extend(line))
  list_text.write_new(real.dictionary, line => new_list.extend(line))
  Edition { output, list: list.utf8_lossy(), new_list: new_list.utf8_lossy() }
}

test "the book, the reports and the list agree with the model's, however the book is cut" (
  passages: Passages,
  proposals: Proposals,
  capacity: Capacity,
  cuts: List<u8>,
) {
  for known in [trees, sound_table(proposals)] {
    symbols = passages.flat_map(passage => symbols_of(passage, known))
    for encoding in Encoding.all {
      var rows = List<Row>()
      expect convert(as_bytes(symbols, encoding), encoding, known, capacity, none, cuts)
        == model(symbols, encoding, known, capacity, edit rows)
    }
  }
}

type CodeIndex = Int where 0 <= it < 3

// A corrected book, which has codes put in anywhere, and how much of the table it's converted with.
data Correction {
  typed_both_ways: PartIndex?,  // Such a name has two rows until the table has its component.
  passages: Passages,
  codes: [(u8, CodeIndex); 3],
  may_have_stray_codes: Bool,
  table_size: PartIndex,
  capacity: Capacity,
  encoding: Encoding,
}

type Corrections = List<Correction> where it.size <= 5

fn Correction.book(self, table: [Definition], listed: Int) -> List<Symbol> {
  var symbols = List<Symbol>()
  if @typed_both_ways is some(i) {
    symbols = [Symbol.above, :tree, parts[i]] + symbols_of(:spelled_out(i), table)
  }

  symbols += @passages.flat_map(passage => symbols_of(passage, table))
  for (at, number) in @codes {
    if number < listed or (@may_have_stray_codes and number == listed) {
      symbols.insert(at % (symbols.size + 1), codes[number])
    }
  }

  symbols
}

// Each row's code, form and first spelling.
fn lasting_fields(list: Str) -> List<Text> {
  list.lines().map(line => {
    fields = line.split('\t').list()
    "{fields[0]} {fields[1]} {fields[4]}"
  })
}

test "each edition agrees with the model's, keeps the last one's codes, and converts to itself" (
  corrections: Corrections,
  proposals: Proposals,
  cuts: List<u8>,
) {
  for table in [trees, sound_table(proposals)] {
    var rows = List<Row>(), last = list_of([], [], 0)
    for correction in corrections {
      (known, capacity) = (table.first_items(correction.table_size), correction.capacity)
      symbols = correction.book(table, rows.size)
      encoding = correction.encoding
      book = as_bytes(symbols, encoding)
      if faulty_line(rows, known, capacity) is some(line) {
        expect convert(book, encoding, known, capacity, last, cuts) fails BadList(bad)
          and bad.line == line
      } else if symbols.any(symbol => codes.find(symbol) is some(number) and number >= rows.size) {
        expect convert(book, encoding, known, capacity, last, cuts) fails CodeInBook { .. }
      } else {
        edition = convert(book, encoding, known, capacity, last, cuts)
        expect edition == model(symbols, encoding, known, capacity, edit rows)
        expect lasting_fields(edition.list).starts_with(lasting_fields(last))

        again = convert(edition.output.book, encoding, known, capacity, edition.list, cuts)
        expect again.output.book == edition.output.book and again.list == edition.list
        last = edition.list
      }
    }
  }
}
