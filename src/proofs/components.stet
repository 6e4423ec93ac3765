part of components

proof fn expands_to_its_standard(known: Components, typed: [u8]) {
  spec tree = known.standard(shape_of(typed))

  require is_finished(typed)

  claim known.expanded(typed) == written(tree) and shape_of(known.expanded(typed)) == tree
  claim is_finished(known.expanded(typed))

  shape.finished_is_a_shape(typed)
  expands_shape(known, shape_of(typed), [])
  shape.shape_reads_back(tree)
  shape.scan_stops_at_the_end(tree, [])
}

proof fn keeps_selectors(known: Components, selectors: [Char], rest: [u8]) {
  require shape.are_selectors(selectors)
  claim known.expanded(spelled_all(selectors) + rest)
    == spelled_all(selectors) + known.expanded(rest)
  claim if selectors.size > 0 { is_selector_next(spelled_all(selectors) + rest) }

  if selectors.size > 0 {
    encoding.reads_its_spelling(selectors[0], spelled_all(selectors[1..]) + rest)
    keeps_selectors(known, selectors[1..], rest)
  }
}

proof fn expands_shape(known: Components, tree: Shape, rest: [u8]) {
  require is_valid(tree), not is_selector_next(rest)
  decreases (written(tree).size, 0)
  claim is_valid(known.standard(tree))
  claim known.expanded(written(tree) + rest) == written(known.standard(tree)) + known.expanded(rest)

  if tree is :part(character, selectors) {
    encoding.reads_its_spelling(character, spelled_all(selectors) + rest)
    keeps_selectors(known, selectors, rest)
    if known.known_form(character) is some(form) { shape.finished_is_a_shape(form) }
  }

  if tree is :layout(operator, parts) {
    encoding.reads_its_spelling(operator, written_all(parts) + rest)
    expands_shapes(known, parts, rest)
  }
}

proof fn expands_shapes(known: Components, trees: [Shape], rest: [u8]) {
  spec standards = trees.map(each => known.standard(each))

  require not is_selector_next(rest), every each in trees { is_valid(each) }
  decreases (written_all(trees).size, trees.size)

  claim every each in standards { is_valid(each) }
  claim known.expanded(written_all(trees) + rest) == written_all(standards) + known.expanded(rest)
  claim not is_selector_next(written_all(trees) + rest)

  if trees.size > 0 {
    prove written_all(trees) == written(trees[0]) + written_all(trees[1..])
    expands_shapes(known, trees[1..], rest)
    expands_shape(known, trees[0], written_all(trees[1..]) + rest)
    shape.starts_with_its_root(trees[0], written_all(trees[1..]) + rest)
  }
}

// The characters that have no selector after them, which are the ones that `expanded` looks up.
spec fn bare_characters(typed: [u8]) -> [Char] {
  decreases typed.size

  :character(first, width) = reading(typed) else return []
  rest = bare_characters(typed[width..])
  if is_selector_next(typed[width..]) { rest } else { [first] + rest }
}

spec fn has_parts_first(order: [Char], definitions: Map<Char, Definition>) -> Bool {
  every at, component in order {
    definitions.get(component) is some(definition)
      and every part in bare_characters(definition.typed) {
        if definitions.has(part) { order[..at].has(part) }
      }
  }
}

spec fn has_its_parts(known: Components, definitions: Map<Char, Definition>, typed: [u8]) -> Bool {
  every part in bare_characters(typed) {
    if definitions.has(part) { known.known_form(part) is not none }
  }
}

// A component's form is right, and no component that's added later can change that.
spec fn is_settled(known: Components, definitions: Map<Char, Definition>, component: Char) -> Bool {
  definitions.get(component) is some(definition)
    and has_its_parts(known, definitions, definition.typed)
    and known.known_form(component) == known.expanded(definition.typed)
}

proof fn ignores_other_components(a: Components, b: Components, typed: [u8]) {
  require every part in bare_characters(typed) { a.known_form(part) == b.known_form(part) }
  decreases typed.size
  claim a.expanded(typed) == b.expanded(typed)

  if reading(typed) is :character(_, width) { ignores_other_components(a, b, typed[width..]) }
}

pub proof fn never_shortens(known: Components, typed: [u8]) {
  decreases typed.size
  claim known.expanded(typed).size >= typed.size

  if reading(typed) is :character(first, width) {
    // No character has more than four bytes, and no form has fewer.
    if known.known_form(first) is some(form) { description.finished_has_four_bytes(form) }
    never_shortens(known, typed[width..])
  }
}
