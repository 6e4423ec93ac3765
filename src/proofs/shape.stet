part of shape

pub proof fn starts_with_its_root(shape: Shape, rest: [u8]) {
  require is_valid(shape)
  claim not is_selector_next(written(shape) + rest)
  claim description.starts_with_operator(written(shape) + rest) == (shape is :layout(_, _))
}

// A scan that meets `passed` with one tally takes all of it, and goes on to `rest` with another.
spec fn passes(passed: [u8], rest: [u8], before: Tally, after: Tally) -> Bool {
  later = reach(rest, after)
  reach(passed + rest, before) == Reach { ..later, size: passed.size + later.size }
}

spec fn filled(tally: Tally, places: Int) -> Tally {
  Tally { missing_parts: tally.missing_parts - places, follows_part: true }
}

proof fn passes_selectors(selectors: [Char], rest: [u8], tally: Tally) {
  require are_selectors(selectors), tally.follows_part
  claim passes(spelled_all(selectors), rest, tally, tally)

  if selectors.size > 0 {
    encoding.reads_its_spelling(selectors[0], spelled_all(selectors[1..]) + rest)
    passes_selectors(selectors[1..], rest, tally)
  }
}

proof fn passes_shape(shape: Shape, rest: [u8], tally: Tally) {
  require is_valid(shape), tally.missing_parts > 0
  decreases (written(shape).size, 0)
  claim passes(written(shape), rest, tally, filled(tally, 1))

  if shape is :part(character, selectors) {
    encoding.reads_its_spelling(character, spelled_all(selectors) + rest)
    passes_selectors(selectors, rest, filled(tally, 1))
  }

  if shape is :layout(operator, parts) {
    passes_shapes(parts, rest, Tally { missing_parts: tally.missing_parts - 1 + parts.size })
  }
}

proof fn passes_shapes(shapes: [Shape], rest: [u8], tally: Tally) {
  require 0 < shapes.size <= tally.missing_parts, every each in shapes { is_valid(each) }
  decreases (written_all(shapes).size, shapes.size)
  claim passes(written_all(shapes), rest, tally, filled(tally, shapes.size))

  prove written_all(shapes) == written(shapes[0]) + written_all(shapes[1..])

  passes_shape(shapes[0], written_all(shapes[1..]) + rest, tally)
  if shapes.size > 1 { passes_shapes(shapes[1..], rest, filled(tally, 1)) }
}

// The end of a description: the selectors of the part before it, and then whole shapes.
spec data Parsed { selectors: List<Char> = [], shapes: List<Shape> = [] }

// Reads from the back, so that each operator finds its parts ready.
spec fn parsed(bytes: [u8]) -> Parsed {
  decreases bytes.size

  :character(first, width) = reading(bytes) else return Parsed {}
  rest = parsed(bytes[width..])
  match role(first) {
    :selector => Parsed { ..rest, selectors: [first] + rest.selectors }
    :part => Parsed { shapes: [Shape.part(first, rest.selectors)] + rest.shapes }
    :operator(arity) if arity <= rest.shapes.size => Parsed {
      shapes: [Shape.layout(first, rest.shapes[..arity])] + rest.shapes[arity..],
    }
    else => Parsed {}
  }
}

proof fn parses_what_was_missing(bytes: [u8], tally: Tally) {
  spec found = parsed(bytes)

  require reach(bytes, tally).size == bytes.size, reach(bytes, tally).tally.missing_parts == 0
  decreases bytes.size

  claim found.shapes.size == tally.missing_parts
  claim every each in found.shapes { is_valid(each) }
  claim are_selectors(found.selectors) and (tally.follows_part or found.selectors.size == 0)
  claim spelled_all(found.selectors) + written_all(found.shapes) == bytes

  if reading(bytes) is :character(first, width) and tally.after(role(first)) is some(next) {
    encoding.reads_only_its_spelling(bytes)
    parses_what_was_missing(bytes[width..], next)
  }
}

proof fn parses_selectors(selectors: [Char], rest: [u8]) {
  require are_selectors(selectors), parsed(rest).selectors.size == 0
  claim parsed(spelled_all(selectors) + rest) == Parsed { selectors, shapes: parsed(rest).shapes }

  if selectors.size > 0 {
    encoding.reads_its_spelling(selectors[0], spelled_all(selectors[1..]) + rest)
    parses_selectors(selectors[1..], rest)
  }
}

proof fn parses_shape(shape: Shape, rest: [u8]) {
  require is_valid(shape), parsed(rest).selectors.size == 0
  decreases (written(shape).size, 0)
  claim parsed(written(shape) + rest) == Parsed { shapes: [shape] + parsed(rest).shapes }

  if shape is :part(character, selectors) {
    encoding.reads_its_spelling(character, spelled_all(selectors) + rest)
    parses_selectors(selectors, rest)
  }

  if shape is :layout(operator, parts) {
    encoding.reads_its_spelling(operator, written_all(parts) + rest)
    parses_shapes(parts, rest)
  }
}

proof fn parses_shapes(shapes: [Shape], rest: [u8]) {
  require parsed(rest).selectors.size == 0, every each in shapes { is_valid(each) }
  decreases (written_all(shapes).size, shapes.size)
  claim parsed(written_all(shapes) + rest) == Parsed { shapes: shapes + parsed(rest).shapes }

  if shapes.size > 0 {
    prove written_all(shapes) == written(shapes[0]) + written_all(shapes[1..])
    parses_shapes(shapes[1..], rest)
    parses_shape(shapes[0], written_all(shapes[1..]) + rest)
  }
}
