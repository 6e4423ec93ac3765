// Compares the converter with a slow model of the spec. The model has the whole book as a list of
// symbols, parses it by recursion, and calls none of the program's code.

import ./components
import ./converter { Converter, Output }
import ./report { Place, Problem, Report }

table Symbol | text: Str  | bytes: [u8]              | arity: Int {
  mirror     | "⿾"       | [0x8E]                   | 1
  beside     | "⿰"       | [0x80]                   | 2
  above      | "⿱"       | [0x81]                   | 2
  row        | "⿲"       | [0x82]                   | 3
  tree       | "木"       | [0xA6, 0xDC, 0xE8]       | 0
  wood       | "林"       | [0xA6, 0xDE, 0xD7]       | 0
  forest     | "森"       | [0xA6, 0xE3, 0xEE]       | 0
  rare       | "𠀀"       | [0xB0, 0xD0, 0xC0, 0xC0] | 0
  selector   | "\u{FE00}" | [0xAF, 0xF8, 0xC0]       | 0
  stop       | "。"       | [0xA3, 0xC0, 0xC2]       | 0
  newline    | "\n"       | [0x0A]                   | 0
  garbage    | ""         | [0x9F, 0xFF]             | 0
  torn       | ""         | [0xA6, 0xDC]             | 0
}

const known = "森 ⿱木林\n林 ⿰木木"

table expansion(symbol: Symbol) -> Str {
  :wood   => "⿰木木"
  :forest => "⿱木⿰木木"
  else    => symbol.text
}

data Parsed { end: Int, form: Text, missing: Int }

fn parse_part(book: [Symbol], at: Int) -> Parsed {
  symbol = book.get(at) else return Parsed { end: at, form: "", missing: 1 }
  if symbol is :tree | :wood | :forest | :rare {
    var end = at + 1
    while book.get(end) == :selector { end += 1 }
    form: Text = if end == at + 1 { expansion(symbol) } else { as_text(book[at..end]) }
    return Parsed { end, form, missing: 0 }
  }

  if symbol.arity == 0 { return Parsed { end: at, form: "", missing: 1 } }
  var all = Parsed { end: at + 1, form: symbol.text, missing: 0 }
  for _ in 0..symbol.arity {
    part = parse_part(book, all.end)
    all = Parsed { end: part.end, form: all.form + part.form, missing: all.missing + part.missing }
  }

  all
}

fn as_text(symbols: [Symbol]) -> Text { symbols.map(symbol => symbol.text).join("") }

fn as_bytes(symbols: [Symbol]) -> List<u8> { symbols.flat_map(symbol => copy symbol.bytes) }

// Only the operators are shorter in Zupu than in UTF-8.
fn size_of(form: Str) -> Int {
  form.char_list()
    .sum(character => if character is '⿰'..='⿿' { 1 } else { character.utf8_size() })
}

fn model(book: [Symbol], capacity: Int) -> (Output, List<Text>) {
  var output = Output {}, forms = List<Text>(), at = 0, place = Place { line: 1, offset: 0 }
  while at < book.size {
    var end = at + 1, problem: Problem? = none, number: Int? = none
    if book[at].arity > 0 {
      parsed = parse_part(book, at)
      end = parsed.end
      typed = as_text(book[at..end])
      if parsed.missing > 0 and size_of(typed) <= 1024 {
        problem = :unfinished(typed)
      } else if size_of(parsed.form) > 1024 {
        problem = :too_long(parsed.missing)
      } else {
        if forms.size < capacity and not forms.has(parsed.form) { forms.push(parsed.form) }
        number = forms.find(parsed.form)
        if number is none { problem = :dictionary_full(typed) }
      }
    } else if book[at] is :garbage | :torn {
      while book.get(end) is some(:garbage | :torn) { end += 1 }
      problem = :damaged
    }

    bytes = as_bytes(book[at..end])
    output.book += if number is some(n) { [0xB3, 0xE0, 0xC0, u8(0xC0 + n)] } else { bytes }
    if problem is some(found) { output.reports.push(Report { place, problem: found }) }
    place.line += Int(book[at] == :newline)
    place.offset += bytes.size
    at = end
  }

  (output, forms)
}

// Random symbols seldom repeat a form, make a long one, or go far without an operator.
type Passage = one(Symbol) | name(Symbol) | spelled_out | mirrors(u8) | prose(u8)
type Passages = List<Passage> where it.size <= 30
type Capacity = Int where 1 <= it <= 8

fn symbols_of(passage: Passage) -> List<Symbol> {
  match passage {
    :one(symbol) => [symbol]
    :name(symbol) => [:above, :tree, symbol]
    :spelled_out => [:above, :tree, :beside, :tree, :tree]
    :mirrors(count) => List.filled(Int(count) * 4, Symbol.mirror)
    :prose(size) => List.filled_by(size / 4, i => [Symbol.stop, :wood, :rare, :newline][i % 4])
  }
}

test "the converter agrees with the model, however the book is cut" (
  passages: Passages,
  capacity: Capacity,
  cuts: List<u8>,
) {
  symbols = passages.flat_map(passage => symbols_of(passage))
  book = as_bytes(symbols)
  var real = Converter(components.parse(known), capacity), output = Output {}, at = 0
  for cut in cuts {
    piece = book[at..].first_items(cut)
    real.feed(piece, false, edit output)
    at += piece.size
  }

  real.feed(book[at..], true, edit output)
  var listed = List<Text>()
  real.dictionary.write_list(line => listed.push(line.split('\t').list()[1].utf8_lossy()))

  (expected, forms) = model(symbols, capacity)
  expect output == expected
  expect listed[1..] == forms
}
