// The known components, such as 林, which is ⿰木木. A description's standard form has each of them
// written out, down to parts that have no definition. Nothing is ever rearranged.

import ./description
import ./dictionary { max_form_bytes }
import ./encoding

pub type Mistake =
  | not_a_definition
  | defined_twice(Char)
  | contains_itself(Char)
  | too_long(Char)
  | lookalikes(Char, Char)

pub data BadLine { line: Int, mistake: Mistake }

pub fn BadLine.message(self) -> Text {
  reason = match @mistake {
    :not_a_definition => "expected a component and one finished description, as in 林 ⿰木木"
    :defined_twice(component) => "{component} is defined twice"
    :contains_itself(component) => "{component} contains itself"
    :too_long(component) => "{component} expands to more than {max_form_bytes} bytes"
    :lookalikes(a, b) => "{a} and {b} expand to the same form, so names with them would be merged"
  }

  "line {@line}: {reason}"
}

// Where a component's standard form is in `forms`. It's empty for any other character.
data Span { start: u32 = 0, end: u32 = 0 }

// `spans` is indexed by code point, and ends at the highest component.
pub type Components { spans: List<Span>, forms: List<u8> }

pub fn Components.new() -> Components { Components { spans: [], forms: [] } }

inline fn Components.form_of(self, character: Char) -> [u8]? {
  span = try @spans.get(Int(character))
  if span.start == span.end { none } else { @forms[span.start..span.end] }
}

// Sets `form` to the standard form of a whole description. Returns false if that's too long for
// the dictionary.
pub fn Components.expand(self, typed: [u8], edit form: List<u8>) -> Bool {
  claim result == (form.size <= max_form_bytes)

  form.clear()
  var at: Size = 0, copied: Size = 0
  while at < typed.size and form.size <= max_form_bytes {
    (character, width) = first_character(typed[at..])
    if @form_of(character) is some(parts) and not starts_with_selector(typed[at + width..]) {
      form.extend(typed[copied..at])
      form.extend(parts)
      copied = at + width
    }

    at += width
  }

  form.extend(typed[copied..])
  form.size <= max_form_bytes
}

inline fn first_character(typed: [u8]) -> (Char, encoding.Width) {
  :character(character, width) = encoding.read_first(typed) else panic("a description is undamaged")
  (character, width)
}

// A component that has a selector after it is a variant, which its definition doesn't describe.
inline fn starts_with_selector(bytes: [u8]) -> Bool {
  encoding.read_first(bytes) is :character(next, _) and description.role(next) is :selector
}

data Definition { line: Int, typed: List<u8> }

// Reads a table that has a line such as "林 ⿰木木" for each component, in any order.
pub fn parse(text: Str) -> Components {
  definitions = read_definitions(text)
  var components = Components(), owners = Map<List<u8>, Char>(), form = List<u8>()
  for component in parts_first(definitions) {
    Definition { line, typed } = definitions[component]
    if not components.expand(typed, edit form) {
      fail BadLine { line, mistake: :too_long(component) }
    }

    if owners.put(form, component) is some(other) {
      fail BadLine { line, mistake: :lookalikes(other, component) }
    }

    components.add(component, form)
  }

  components
}

fn Components.add(edit self, component: Char, form: [u8]) {
  start = u32(@forms.size)
  @forms.extend(form)
  @spans.grow_to(Int(component) + 1, Span {})
  @spans[Int(component)] = Span { start, end: u32(@forms.size) }
}

fn read_definitions(text: Str) -> Map<Char, Definition> {
  var definitions = Map<Char, Definition>()
  for index, row in text.trim_prefix("\u{FEFF}").lines() {
    line = index + 1
    (content, _) = row.cut('#')
    if content.is_blank() { continue }
    (component, typed) = read_definition(content)
      else fail BadLine { line, mistake: :not_a_definition }
    if definitions.has(component) { fail BadLine { line, mistake: :defined_twice(component) } }
    if typed.size > max_form_bytes { fail BadLine { line, mistake: :too_long(component) } }
    definitions[component] = Definition { line, typed }
  }

  definitions
}

// One character can't be defined as another, since that would replace a variant by a lookalike.
fn read_definition(content: Str) -> (Char, List<u8>)? {
  [name, body] = content.words().list() else return none
  [component] = name.char_list() else return none
  typed = encoding.encode(body)
  if description.role(component) is not :part or not description.is_whole(typed) { return none }
  (component, typed)
}

// Orders the components so that each comes after those that it's made of.
fn parts_first(definitions: Map<Char, Definition>) -> Set<Char> {
  var ordered = Set<Char>(), begun = Set<Char>(), path = List<Char>()
  for root, _ in definitions {
    path.push(root)
    while path.last() is some(component) {
      begun.add(component)
      Definition { line, typed } = definitions[component]
      if find_part(typed, part => definitions.has(part) and not ordered.has(part)) is some(next) {
        if begun.has(next) { fail BadLine { line, mistake: :contains_itself(component) } }
        path.push(next)
      } else {
        ordered.add(component)
        _ = path.pop()
      }
    }
  }

  ordered
}

// Passes over variants, as `expand` does.
fn find_part(typed: [u8], is_wanted: fn(Char) -> Bool) -> Char? {
  var at: Size = 0
  while at < typed.size {
    (character, width) = first_character(typed[at..])
    at += width
    if is_wanted(character) and not starts_with_selector(typed[at..]) { return character }
  }

  none
}
