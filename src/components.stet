// The known components, such as 林, which is ⿰木木. A description's standard form has each of them
// written out, down to parts that have no definition. Nothing is ever rearranged.

part proofs/components

import ./description { is_finished, is_selector_next }
import ./dictionary { max_form_bytes }
import ./encoding { reading }
import ./lines
import ./shape { Shape, is_valid, shape_of, spelled_all, written, written_all }

const full_width_space = "\u{3000}"  // what a Chinese keyboard gives for a space

pub type Mistake =
  | other_line_end(Char)
  | not_a_definition
  | defined_twice(Char)
  | contains_itself(Char)
  | too_long(Char)
  | lookalikes(Char, Char)

pub data BadLine { line: Int, mistake: Mistake }

pub fn BadLine.message(self) -> Text {
  reason = match @mistake {
    :other_line_end(end) =>
      "U+{Int(end).hex(4).upper_ascii()} is a line end that a table can't have: "
        + "use LF, CR LF or CR"
    :not_a_definition => "expected a component and one finished description, as in 林 ⿰木木"
    :defined_twice(component) => "{component} is defined twice"
    :contains_itself(component) => "{component} contains itself"
    :too_long(component) => "{component} expands to more than {max_form_bytes} bytes"
    :lookalikes(a, b) => "{a} and {b} expand to the same form, so names with them would be merged"
  }

  "line {@line}: {reason}"
}

// Where a component's standard form is in `forms`. It's empty for any other character.
data Span { start: u32 = 0, end: u32 = 0 }

// `spans` is indexed by code point, and ends at the highest component.
pub type Components { spans: List<Span>, forms: List<u8> }
  // Only a part can be a component, and its form is a finished description that fits an entry.
  claim every span in @spans {
    span.start <= span.end <= @forms.size
      and span.end - span.start <= max_form_bytes
      and (span.start == span.end or is_finished(@forms[span.start..span.end]))
  }
  claim every character: Char {
    if @spans.get(Int(character)) is some(span) and span.start != span.end {
      description.role(character) is :part
    }
  }

pub fn Components.new() -> Components {
  claim every character: Char { result.known_form(character) is none }

  Components { spans: [], forms: [] }
}

pub spec fn Components.known_form(self, character: Char) -> [u8]? {
  opaque

  claim if result is some(form) { is_finished(form) and form.size <= max_form_bytes }
  claim result is none or description.role(character) is :part

  span = @spans.get(Int(character)) else return none
  if span.start == span.end { none } else { @forms[span.start..span.end] }
}

// The standard form of a description, as bytes.
pub spec fn Components.expanded(self, typed: [u8]) -> [u8] {
  decreases typed.size

  :character(first, width) = reading(typed) else return typed
  rest = typed[width..]
  if @known_form(first) is some(form) and not is_selector_next(rest) {
    form + @expanded(rest)
  } else {
    typed[..width] + @expanded(rest)
  }
}

// The same as a tree: the expanded parts, in the arrangement that was typed.
pub spec fn Components.standard(self, tree: Shape) -> Shape {
  match tree {
    :part(character, selectors) => if selectors.size == 0 and @known_form(character) is some(form) {
      shape_of(form)
    } else {
      tree
    }
    :layout(operator, parts) => :layout(operator, parts.map(each => @standard(each)))
  }
}

// Two descriptions expand to the same bytes exactly when their expanded parts and arrangement are
// identical.
pub proof fn same_bytes_are_same_shape(known: Components, a: [u8], b: [u8]) {
  require is_finished(a), is_finished(b)
  claim (known.expanded(a) == known.expanded(b))
    == (known.standard(shape_of(a)) == known.standard(shape_of(b)))

  expands_to_its_standard(known, a)
  expands_to_its_standard(known, b)
}

inline fn Components.form_of(self, character: Char) -> [u8]? {
  claim result == @known_form(character)

  span = try @spans.get(Int(character))
  if span.start == span.end { none } else { @forms[span.start..span.end] }
}

// Sets `form` to the standard form of a whole description. Returns false if that's too long for
// the dictionary.
pub fn Components.expand(self, typed: [u8], edit form: List<u8>) -> Bool {
  claim result == (form.size <= max_form_bytes)
  claim result == (@expanded(typed).size <= max_form_bytes)
  claim if result { form == @expanded(typed) }
  claim form.size <= typed.size + 2 * max_form_bytes

  form.clear()
  var at: Size = 0, copied: Size = 0
  while at < typed.size and form.size <= max_form_bytes {
    invariant form + typed[copied..at] + @expanded(typed[at..]) == @expanded(typed)

    (character, width) = first_character(typed[at..])
    if @form_of(character) is some(parts) and not starts_with_selector(typed[at + width..]) {
      form.extend(typed[copied..at])
      form.extend(parts)
      copied = at + width
    }

    at += width
  }

  form.extend(typed[copied..])
  form.size <= max_form_bytes
}

inline fn first_character(typed: [u8]) -> (Char, encoding.Width) {
  :character(character, width) = encoding.read_first(typed) else panic("a description is undamaged")
  (character, width)
}

// A component that has a selector after it is a variant, which its definition doesn't describe.
inline fn starts_with_selector(bytes: [u8]) -> Bool {
  claim result == is_selector_next(bytes)

  encoding.read_first(bytes) is :character(next, _) and description.role(next) is :selector
}

type Definition { line: Int, typed: List<u8> }
  claim is_finished(@typed)

// Reads a table that has a line such as "林 ⿰木木" for each component, in any order.
pub fn parse(text: Str) -> Components { expand_all(read_definitions(text)) }

fn expand_all(definitions: Map<Char, Definition>) -> Components {
  proved require every component, _ in definitions { description.role(component) is :part }

  // Just the defined characters have forms, and each is its definition expanded all the way down.
  claim if succeeds {
    every character: Char {
      (result.known_form(character) is not none) == definitions.has(character)
    }
  }

  claim if succeeds {
    every component, definition in definitions {
      result.known_form(component) == result.expanded(definition.typed)
    }
  }

  // No two characters are merged by the table.
  claim if succeeds {
    every a: Char {
      every b: Char {
        a == b or result.known_form(a) is none or result.known_form(a) != result.known_form(b)
      }
    }
  }

  var components = Components(), owners = Map<List<u8>, Char>(), form = List<u8>()
  order = parts_first(definitions).keys()
  for done, component in order {
    invariant every each: Char {
      (components.known_form(each) is not none) == order[..done].has(each)
    }

    invariant every each in order[..done] { is_settled(components, definitions, each) }
    invariant every each: Char {
      if components.known_form(each) is some(own) { owners.get(own) == each }
    }

    Definition { line, typed } = definitions[component]
    if not components.expand(typed, edit form) {
      fail BadLine { line, mistake: :too_long(component) }
    }

    if owners.put(form, component) is some(other) {
      fail BadLine { line, mistake: :lookalikes(other, component) }
    }

    proof expands_to_its_standard(components, typed)
    spec earlier = components
    prove earlier.known_form(component) is none
    prove has_its_parts(earlier, definitions, typed)
    components.add(component, form)
    prove every each in order[..done + 1] { is_settled(components, definitions, each) } by {
      ignores_other_components(earlier, components, definitions[each].typed)
    }
  }

  components
}

fn Components.add(edit self, component: Char, form: [u8]) {
  proved require description.role(component) is :part
  proved require is_finished(form) and form.size <= max_form_bytes
  claim @known_form(component) == form
  claim every other: Char {
    other == component or @known_form(other) == (old self).known_form(other)
  }

  start = u32(@forms.size)
  @forms.extend(form)
  @spans.grow_to(Int(component) + 1, Span {})
  @spans[Int(component)] = Span { start, end: u32(@forms.size) }
}

fn read_definitions(text: Str) -> Map<Char, Definition> {
  claim if succeeds {
    every component, _ in result { description.role(component) is :part }
  }

  rows = lines.of_text(text)
  check_line_ends(rows)
  var definitions = Map<Char, Definition>()
  for index, row in rows {
    line = index + 1
    (content, _) = row.cut('#')
    if content.is_blank() { continue }
    (component, typed) = read_definition(content)
      else fail BadLine { line, mistake: :not_a_definition }
    if definitions.has(component) { fail BadLine { line, mistake: :defined_twice(component) } }
    if typed.size > max_form_bytes { fail BadLine { line, mistake: :too_long(component) } }
    definitions[component] = Definition { line, typed }
  }

  definitions
}

// An editor may show these as line ends too, and a comment would hide the definitions after one.
fn check_line_ends(rows: [Str]) {
  for index, row in rows {
    for character in row.chars {
      if character is '\u{B}' | '\u{C}' | '\u{85}' | '\u{2028}' | '\u{2029}' {
        fail BadLine { line: index + 1, mistake: :other_line_end(character) }
      }
    }
  }
}

// One character can't be defined as another, since that would replace a variant by a lookalike.
fn read_definition(content: Str) -> (Char, List<u8>)? {
  claim if result is some((component, typed)) {
    description.role(component) is :part and is_finished(typed)
  }

  spaced = content.replace(full_width_space, " ")
  [name, body] = spaced.words().list() else return none
  [component] = name.char_list() else return none
  typed = encoding.encode(body)
  if description.role(component) is not :part or not description.is_whole(typed) { return none }
  (component, typed)
}

// Orders the components so that each comes after those that it's made of.
fn parts_first(definitions: Map<Char, Definition>) -> Set<Char> {
  claim if succeeds {
    every each: Char { result.has(each) == definitions.has(each) }
  }

  claim if succeeds { has_parts_first(result.keys(), definitions) }

  var ordered = Set<Char>(), begun = Set<Char>(), path = List<Char>()
  for root, _ in definitions {
    spec earlier = ordered
    path.push(root)
    while path.last() is some(component) {
      invariant has_parts_first(ordered.keys(), definitions)
      invariant every each in earlier { ordered.has(each) }
      invariant ordered.has(root) or path.first() == root

      begun.add(component)
      Definition { line, typed } = definitions[component]
      if find_part(typed, part => definitions.has(part) and not ordered.has(part)) is some(next) {
        if begun.has(next) { fail BadLine { line, mistake: :contains_itself(component) } }
        path.push(next)
      } else {
        ordered.add(component)
        _ = path.pop()
      }
    }
  }

  ordered
}

// Passes over variants, as `expand` does.
fn find_part(typed: [u8], is_wanted: fn(Char) -> Bool) -> Char? {
  claim if result is none {
    every part in bare_characters(typed) { not is_wanted(part) }
  }

  var at: Size = 0
  while at < typed.size {
    invariant every part in bare_characters(typed) {
      not is_wanted(part) or bare_characters(typed[at..]).has(part)
    }

    (character, width) = first_character(typed[at..])
    at += width
    if is_wanted(character) and not starts_with_selector(typed[at..]) { return character }
  }

  none
}
