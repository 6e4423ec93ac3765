// Returns the description that the text starts with, and how many parts it lacks.
fn scanned(text: Str) -> (Text, Int) {
  bytes = encoding.encode(text)
  var progress = Progress()
  extent = progress.scan(bytes, is_last: true)
  (
    encoding.decode(bytes[..extent.size]) else panic("a character was split"),
    progress.missing_parts,
  )
}

test scanned {
  "⿰木木木"                  => ("⿰木木", 0)
  "⿰木木⿰木木"              => ("⿰木木", 0)
  "⿲彳⿱山王攵公"            => ("⿲彳⿱山王攵", 0)
  "⿾正公"                    => ("⿾正", 0)
  "㇯玄丶公"                  => ("㇯玄丶", 0)
  "⿰⺩𠀀公"                  => ("⿰⺩𠀀", 0)
  "⿰木。木"                  => ("⿰木", 1)
  "⿰木\n木"                  => ("⿰木", 1)
  "⿰木？"                    => ("⿰木", 1)
  "⿳⿰"                      => ("⿳⿰", 4)
  "⿰木\u{FE00}邊\u{E0100}公" => ("⿰木\u{FE00}邊\u{E0100}", 0)
  "⿰\u{FE00}木木"            => ("⿰", 2)
}

test "a finished description hasn't ended while a selector could follow" {
  var progress = Progress()
  expect progress.scan(encoding.encode("⿰木邊"), false) == Extent { size: 7, has_ended: false }
  expect progress.scan(encoding.encode("\u{E0100}。"), false) == Extent { size: 4, has_ended: true }
}

test "only one finished description is whole" {
  expect is_whole(encoding.encode("⿰木木"))
  expect not is_whole(encoding.encode(each("", "木", "⿰木", "⿰木木木")))
}

test "each operator's need is given, innermost first" {
  expect needs("⿰木木") == []
  expect needs("⿰木⿱日") == [Need { operator: '⿱', parts: 1 }]
  expect needs("⿲⿱日\u{FE00}")
    == [Need { operator: '⿱', parts: 1 }, Need { operator: '⿲', parts: 2 }]
}

table Symbol | text: Str {
  one        | "⿾"
  two        | "⿰"
  three      | "⿳"
  tree       | "木"
  variant    | "邊\u{E0100}"
}

test "the operators' needs add up to the missing parts" (symbols: List<Symbol>) {
  (typed, missing_parts) = scanned("⿱" + symbols.map(symbol => symbol.text).join(""))
  expect needs(typed).sum(need => need.parts) == missing_parts
}

// Reads one part by recursion, and notes each operator that runs out of symbols.
fn read_part(edit symbols: List<Symbol>, edit unmet: List<Need>) {
  (operator, arity) = match symbols.remove(0) {
    :one => ('⿾', 1)
    :two => ('⿰', 2)
    :three => ('⿳', 3)
    :tree | :variant => return
  }

  for given in 0..arity {
    if symbols.is_empty() {
      unmet.push(Need { operator, parts: arity - given })
      return
    }

    read_part(edit symbols, edit unmet)
  }
}

test "each need is put down to the right operator" (later: List<Symbol>) {
  var symbols = [Symbol.three] + later, unmet = List<Need>()
  (typed, _) = scanned(symbols.map(symbol => symbol.text).join(""))
  read_part(edit symbols, edit unmet)
  expect needs(typed) == unmet
}
