// What a description means: a tree of parts, and of the operators that arrange them. The program
// never builds one. It counts parts and compares bytes, and this proves that those are enough.

part proofs/shape

import ./description { Reach, Tally, is_finished, is_selector_next, reach, role }
import ./encoding { reading, spelled }

pub spec type Shape = part(Char, selectors: List<Char>) | layout(operator: Char, parts: List<Shape>)

pub spec fn is_valid(shape: Shape) -> Bool {
  match shape {
    :part(character, selectors) => role(character) is :part and are_selectors(selectors)
    :layout(operator, parts) => role(operator) is :operator(arity)
      and parts.size == arity
      and every each in parts { is_valid(each) }
  }
}

pub spec fn are_selectors(characters: [Char]) -> Bool {
  every each in characters { role(each) is :selector }
}

// A shape as a typist writes it.
pub spec fn written(shape: Shape) -> [u8] {
  match shape {
    :part(character, selectors) => spelled(character) + spelled_all(selectors)
    :layout(operator, parts) => spelled(operator) + parts.flat_map(each => written(each))
  }
}

pub spec fn written_all(shapes: [Shape]) -> [u8] { shapes.flat_map(each => written(each)) }

pub spec fn spelled_all(characters: [Char]) -> [u8] { characters.flat_map(each => spelled(each)) }

// The shape of a finished description. The next two lemmas prove that it has exactly one.
pub spec fn shape_of(typed: [u8]) -> Shape {
  opaque
  parsed(typed).shapes.first() else :part('？', [])
}

// Whatever a scan calls finished is a whole tree, in which no operator lacks a part.
pub proof fn finished_is_a_shape(typed: [u8]) {
  require is_finished(typed)
  claim is_valid(shape_of(typed)) and written(shape_of(typed)) == typed
  claim shape_of(typed) is :layout(_, _)

  parses_what_was_missing(typed, Tally {})
}

// No two shapes are written alike, so equal bytes mean identical parts and arrangement.
pub proof fn shape_reads_back(shape: Shape) {
  require is_valid(shape)
  claim shape_of(written(shape)) == shape

  parses_shape(shape, [])
}

// A scan stops just where the tree ends, whatever follows, unless that's one more selector for it.
pub proof fn scan_stops_at_the_end(shape: Shape, rest: [u8]) {
  spec found = reach(written(shape) + rest, Tally {})

  require is_valid(shape), not is_selector_next(rest)

  claim found.size == written(shape).size and found.tally.missing_parts == 0

  passes_shape(shape, rest, Tally {})
}
