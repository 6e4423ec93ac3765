// The bounded dictionary, which gives each standard form one code. Nothing is ever evicted, since
// a code that has been streamed out can't be taken back.

must only panic explicitly

// The codes are Unicode's private-use plane 15, so that a font can be drawn for them.
pub const first_code = 0xF0000
pub const max_codes = 65_534

// The room in one entry. A character of 64 strokes takes about 256 bytes, stroke by stroke.
pub const max_form_bytes = 1024

pub type Capacity = Int where 1 <= it <= max_codes

pub fn is_code(character: Char) -> Bool { first_code <= Int(character) < first_code + max_codes }

pub data Entry { uses: Int, first_line: Int, first_typed: List<u8> }

fn Entry.count_use(edit self, line: Int) {
  if @uses == 0 { @first_line = line }
  @uses += 1
}

// A form's code comes from its position in `entries`, and an earlier edition's rows come first.
pub type Dictionary {
  capacity: Capacity,
  entries: Map<List<u8>, Entry>,       // by form, as today's table expands it
  earlier_forms: List<List<u8>> = [],  // as the earlier list has them, and the next one will
}
  claim @earlier_forms.size <= @entries.size <= @capacity
  claim every form in @earlier_forms { form.size <= max_form_bytes }
  claim every form, entry in @entries {
    form.size <= max_form_bytes and entry.first_typed.size <= max_form_bytes
  }

// The list of characters to be drawn, as claims see it. A row's code comes from its position.
pub spec data Listing {
  capacity: Capacity,
  rows: List<Row> = [],
  earlier_forms: List<List<u8>> = [],
}

pub spec data Row { form: List<u8>, uses: Int, first_line: Int, first_typed: List<u8> }

pub spec fn Row.used_on(self, line: Int) -> Row {
  Row { ..self, uses: @uses + 1, first_line: if @uses == 0 { line } else { @first_line } }
}

pub spec fn Row.unused(self) -> Row { Row { ..self, uses: 0, first_line: 0 } }

pub spec fn Dictionary.listing(self) -> Listing {
  rows = @entries.entry_list().map(entry => Row {
    form: entry.key,
    uses: entry.value.uses,
    first_line: entry.value.first_line,
    first_typed: entry.value.first_typed,
  })

  Listing { capacity: @capacity, rows, earlier_forms: @earlier_forms }
}

pub spec fn Listing.has_no_repeats(self) -> Bool {
  every j in 0..@rows.size {
    every i in 0..j { @rows[i].form != @rows[j].form }
  }
}

// How a run begins: with an earlier list's rows, if any, and no uses.
pub spec fn Listing.is_fresh(self) -> Bool {
  @earlier_forms.size == @rows.size
    and @rows.size <= @capacity
    and @has_no_repeats()
    and every row in @rows { row.uses == 0 and row.first_line == 0 }
}

pub spec fn Listing.position(self, form: [u8]) -> Int? { @rows.find_where(row => row.form == form) }

pub spec fn Listing.code_for(self, form: [u8]) -> Char? {
  position = @position(form) else return none
  if position < max_codes { Char.of(u32(first_code + position)) } else { none }
}

// The row that a character stands for, if it's a code of the earlier list.
pub spec fn Listing.earlier_row(self, character: Char) -> Int? {
  at = Int(character) - first_code
  if 0 <= at < min(@earlier_forms.size, max_codes) { at } else { none }
}

pub spec fn Listing.with_use_at(self, at: Int, line: Int) -> Listing {
  row = @rows.get(at) else return self
  Listing { ..self, rows: @rows.with_item_at(at, row.used_on(line)) }
}

// A known form's uses go up by one, a new form gets a row if there's room, and nothing else
// changes.
pub spec fn Listing.with_use(self, form: [u8], typed: [u8], line: Int) -> Listing {
  if @position(form) is some(at) {
    @with_use_at(at, line)
  } else if @rows.size < @capacity {
    Listing { ..self, rows: @rows + [Row { form, uses: 1, first_line: line, first_typed: typed }] }
  } else {
    self
  }
}

pub spec fn Listing.with_earlier_row(self, form: [u8], listed_form: [u8], typed: [u8]) -> Listing {
  Listing {
    ..self,
    rows: @rows + [Row { form, uses: 0, first_line: 0, first_typed: typed }],
    earlier_forms: @earlier_forms + [listed_form],
  }
}

pub fn Dictionary.new(capacity: Capacity) -> Dictionary {
  claim result.capacity == capacity and result.entries.is_empty()
  claim result.listing() == Listing { capacity }

  Dictionary { capacity, entries: Map() }
}

pub fn Dictionary.size(self) -> Size { @entries.size }

pub fn Dictionary.earlier_rows(self) -> Size { @earlier_forms.size }

// A row's form as the list has it, which for an earlier row isn't by today's table.
pub fn Dictionary.listed_form(self, position: Size) -> [u8] {
  require position < @size()

  @earlier_forms.get(position) else @entries.key_at(position)
}

pub fn Dictionary.entry(self, position: Size) -> read Entry {
  require position < @size()

  @entries.value_at(position)
}

// Why an earlier row can't have the next code.
pub type Conflict = full | has_code(position: Int)

// Gives the next code to a row of an earlier list, whose form today's table expands to `form`.
pub fn Dictionary.add_earlier(edit self, form: [u8], listed_form: [u8], typed: [u8]) {
  proved require form.size <= max_form_bytes and typed.size <= max_form_bytes
  proved require listed_form.size <= max_form_bytes
  claim fails == ((old @entries).has(form) or old @entries.size == old @capacity)
  claim if fails { identical(self, old self) }
  claim if succeeds {
    @listing() == (old self).listing().with_earlier_row(form, listed_form, typed)
  }

  claim if (old self).listing().is_fresh() { @listing().is_fresh() }

  if @entries.size == @capacity { fail Conflict.full }
  if @entries.position(form) is some(position) { fail Conflict.has_code(position) }
  @entries[form] = Entry { uses: 0, first_line: 0, first_typed: typed }
  @earlier_forms.push(listed_form)
}

// Counts a use of a form and returns its code, or none if the form is new and there's no room.
pub fn Dictionary.resolve(edit self, form: [u8], typed: [u8], line: Int) -> Char? {
  proved require form.size <= max_form_bytes and typed.size <= max_form_bytes
  claim @listing() == (old self).listing().with_use(form, typed, line)
  claim result == @listing().code_for(form)
  claim (result is none) == (not (old @entries).has(form) and old @entries.size == @capacity)

  // The code is that of the one entry whose form has exactly these bytes.
  claim if result is some(code) {
    0 <= Int(code) - first_code < @entries.size and every i in 0..@entries.size {
      (@entries.key_at(i) == form) == (Int(code) == first_code + i)
    }
  }

  // No earlier form loses its code, or moves to another.
  claim @entries.size >= old @entries.size and @capacity == old @capacity
  claim every i in 0..old @entries.size { @entries.key_at(i) == (old @entries).key_at(i) }

  if @entries.position(form) is some(position) {
    @entries.value_at(position).count_use(line)
    return code_at(position)
  }

  if @entries.size == @capacity { return none }
  code_at(@entries.position_or_insert(form, Entry {
    uses: 1,
    first_line: line,
    first_typed: typed,
  }))
}

// Counts a use of a code that the book already holds. Returns false unless it's the earlier list's.
pub fn Dictionary.reuse(edit self, code: Char, line: Int) -> Bool {
  claim match (old self).listing().earlier_row(code) {
    some(at) => result and @listing() == (old self).listing().with_use_at(at, line)
    none => not result and identical(self, old self)
  }

  position = Int(code) - first_code
  if not (0 <= position < @earlier_forms.size) { return false }
  @entries.value_at(position).count_use(line)
  true
}

fn code_at(position: Int) -> Char {
  require 0 <= position < max_codes
  claim Int(result) == first_code + position

  Char.of(u32(first_code + position)) else panic("plane 15 holds only characters")
}
