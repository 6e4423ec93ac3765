// Compares the converter with a slow model of the spec. The model has the whole book as a list of
// symbols, parses it by recursion, and calls none of the program's code.

import ./components
import ./converter { Converter, Output }
import ./dictionary { Dictionary }
import ./report { Place, Problem, Report }

table Symbol | text: Str   | bytes: [u8]              | arity: Int {
  mirror     | "⿾"        | [0x8E]                   | 1
  beside     | "⿰"        | [0x80]                   | 2
  above      | "⿱"        | [0x81]                   | 2
  row        | "⿲"        | [0x82]                   | 3
  tree       | "木"        | [0xA6, 0xDC, 0xE8]       | 0
  wood       | "林"        | [0xA6, 0xDE, 0xD7]       | 0
  forest     | "森"        | [0xA6, 0xE3, 0xEE]       | 0
  rare       | "𠀀"        | [0xB0, 0xD0, 0xC0, 0xC0] | 0
  dot        | "㇔"        | [0xA3, 0xC7, 0xD4]       | 0
  selector   | "\u{FE00}"  | [0xAF, 0xF8, 0xC0]       | 0
  selector_2 | "\u{E01EF}" | [0xB3, 0xD0, 0xC7, 0xEF] | 0
  stop       | "。"        | [0xA3, 0xC0, 0xC2]       | 0
  newline    | "\n"        | [0x0A]                   | 0
  garbage    | ""          | [0x9F, 0xFF]             | 0
  torn       | ""          | [0xA6, 0xDC]             | 0
}

const parts = [Symbol.tree, :wood, :forest, :rare, :dot]

data Definition { component: Symbol, body: List<Symbol> }

data Parsed { end: Int, form: Text, missing: Int }

// A component that has no selector after it is replaced by its definition, which is parsed in turn.
fn parse_part(book: [Symbol], at: Int, known: [Definition]) -> Parsed {
  symbol = book.get(at) else return Parsed { end: at, form: "", missing: 1 }
  if parts.has(symbol) {
    var end = at + 1
    while book.get(end) is some(:selector | :selector_2) { end += 1 }
    form = if end == at + 1 and known.first_where(row => row.component == symbol) is some(row) {
      parse_part(row.body, 0, known).form
    } else {
      as_text(book[at..end])
    }

    return Parsed { end, form, missing: 0 }
  }

  if symbol.arity == 0 { return Parsed { end: at, form: "", missing: 1 } }
  var all = Parsed { end: at + 1, form: symbol.text, missing: 0 }
  for _ in 0..symbol.arity {
    part = parse_part(book, all.end, known)
    all = Parsed { end: part.end, form: all.form + part.form, missing: all.missing + part.missing }
  }

  all
}

fn as_text(symbols: [Symbol]) -> Text { symbols.map(symbol => symbol.text).join("") }

fn as_bytes(symbols: [Symbol]) -> List<u8> { symbols.flat_map(symbol => copy symbol.bytes) }

// Only the operators are shorter in Zupu than in UTF-8.
fn size_of(form: Str) -> Int {
  form.char_list()
    .sum(character => if character is '⿰'..='⿿' { 1 } else { character.utf8_size() })
}

// Expanding goes deeper than there are parts only if it has gone round in a circle.
fn is_endless(component: Symbol, known: [Definition], depth: Int) -> Bool {
  row = known.first_where(row => row.component == component) else return false
  if depth == parts.size { return true }
  for at, symbol in row.body {
    is_variant = row.body.get(at + 1) is some(:selector | :selector_2)
    if not is_variant and is_endless(symbol, known, depth + 1) { return true }
  }

  false
}

fn is_sound(known: [Definition]) -> Bool {
  if known.any(row => known.count(other => other.component == row.component) > 1) { return false }
  if known.any(row => is_endless(row.component, known, 0)) { return false }
  forms = known.map(row => parse_part(row.body, 0, known).form)
  forms.all(form => size_of(form) <= 1024 and forms.count(other => other == form) == 1)
}

// A place in the book where a description was replaced by a code.
data Use { form: Text, typed: Text, line: Int }

fn list_of(forms: [Text], coded: [Use]) -> Text {
  var list = "code\tform\tuses\tfirst line\tfirst typed as\n"
  for number, form in forms {
    own = coded.filter(use => use.form == form)
    list.add("U+F000{number}\t{form}\t{own.size}\t{own[0].line}\t{own[0].typed}\n")
  }

  list
}

// Returns the converted book with its reports, and the list.
fn model(book: [Symbol], known: [Definition], capacity: Int) -> (Output, Text) {
  var output = Output {}, forms = List<Text>(), coded = List<Use>()
  var at = 0, place = Place { line: 1, offset: 0 }
  while at < book.size {
    var end = at + 1, problem: Problem? = none, number: Int? = none
    if book[at].arity > 0 {
      parsed = parse_part(book, at, known)
      end = parsed.end
      typed = as_text(book[at..end])
      if parsed.missing > 0 and size_of(typed) <= 1024 {
        problem = :unfinished(typed)
      } else if size_of(parsed.form) > 1024 {
        problem = :too_long(parsed.missing)
      } else if book.get(end) is some(:garbage | :torn) {
        problem = :damage_follows(typed)
      } else {
        if forms.size < capacity and not forms.has(parsed.form) { forms.push(parsed.form) }
        number = forms.find(parsed.form)
        if number is none {
          problem = :dictionary_full(typed)
        } else {
          coded.push(Use { form: parsed.form, typed, line: place.line })
        }
      }
    } else if book[at] is :garbage | :torn {
      while book.get(end) is some(:garbage | :torn) { end += 1 }
      problem = :damaged
    }

    bytes = as_bytes(book[at..end])
    output.book += if number is some(n) { [0xB3, 0xE0, 0xC0, u8(0xC0 + n)] } else { bytes }
    if problem is some(found) { output.reports.push(Report { place, problem: found }) }
    place.line += Int(book[at] == :newline)
    place.offset += bytes.size
    at = end
  }

  (output, list_of(forms, coded))
}

type PartIndex = Int where 0 <= it < 5
type Operator = Symbol where it.arity > 0
type Piece = plain(PartIndex) | variant(PartIndex) | doubled(PartIndex) | mirrored(u8, PartIndex)

data Proposal { component: PartIndex, operator: Operator, pieces: [Piece; 3] }

type Proposals = List<Proposal> where it.size <= 8

fn definition_of(proposal: Proposal) -> Definition {
  var body: List<Symbol> = [proposal.operator]
  for piece in proposal.pieces[..proposal.operator.arity] {
    match piece {
      :plain(i) => body.push(parts[i])
      :variant(i) => body.extend([parts[i], :selector])
      :doubled(i) => body.extend([:beside, parts[i], parts[i]])
      :mirrored(count, i) => body += List.filled(Int(count) * 2, Symbol.mirror) + [parts[i]]
    }
  }

  Definition { component: parts[proposal.component], body }
}

// Most random tables have a mistake, so this leaves out each row that would make one.
fn sound_table(proposals: [Proposal]) -> List<Definition> {
  var known = List<Definition>()
  for proposal in proposals {
    known.push(definition_of(proposal))
    if not is_sound(known) { _ = known.pop() }
  }

  known
}

fn table_text(known: [Definition]) -> Text {
  known.map(row => "{row.component.text} {as_text(row.body)}").join("\n")
}

test "a table is accepted exactly when the model finds no mistake in it" (
  proposals: Proposals,
  extra: Proposal,
) {
  known = [definition_of(extra)] + sound_table(proposals)
  if is_sound(known) {
    expect components.parse(table_text(known)) succeeds
  } else {
    expect components.parse(table_text(known)) fails components.BadLine { .. }
  }
}

// Random symbols seldom repeat a form, make a long one, or go far without an operator.
type Passage = one(Symbol) | name(Symbol) | spelled_out(PartIndex) | mirrors(u8) | prose(u8)
type Passages = List<Passage> where it.size <= 30
type Capacity = Int where 1 <= it <= 8

fn symbols_of(passage: Passage, known: [Definition]) -> List<Symbol> {
  match passage {
    :one(symbol) => [symbol]
    :name(symbol) => [:above, :tree, symbol]
    :spelled_out(i) => {
      row = known.first_where(row => row.component == parts[i])
        else return [:above, :tree, parts[i]]
      [Symbol.above, :tree] + row.body
    }
    :mirrors(count) => List.filled(Int(count) * 4, Symbol.mirror)
    :prose(size) => List.filled_by(size / 4, i => [Symbol.stop, :wood, :rare, :newline][i % 4])
  }
}

const trees: List<Definition> = [
  Definition { component: :forest, body: [:above, :tree, :wood] },
  Definition { component: :wood, body: [:beside, :tree, :tree] },
]

test "the book, the reports and the list agree with the model's, however the book is cut" (
  passages: Passages,
  proposals: Proposals,
  capacity: Capacity,
  cuts: List<u8>,
) {
  for known in [trees, sound_table(proposals)] {
    symbols = passages.flat_map(passage => symbols_of(passage, known))
    book = as_bytes(symbols)
    var real = Converter(components.parse(table_text(known)), Dictionary(capacity))
    var output = Output {}, at = 0
    for cut in cuts {
      piece = book[at..].first_items(cut)
      real.feed(piece, false, edit output)
      at += piece.size
    }

    real.feed(book[at..], true, edit output)
    var list = List<u8>()
    real.dictionary.write_list(line => list.extend(line))
    expect (output, list.utf8_lossy()) == model(symbols, known, capacity)
  }
}
