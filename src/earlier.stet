// Reads the list that an earlier run saved, so that the next edition keeps its codes.

import io
import ./components { Components }
import ./description
import ./dictionary { Capacity, Dictionary, code_name, header, max_form_bytes }
import ./encoding

// Rows count from 0, as their codes do.
pub type Fault =
  | no_header
  | not_a_row
  | out_of_order(row: Int)
  | too_many_rows
  | too_long(row: Int)
  | typed_differently(row: Int)
  | same_form(first: Int, second: Int)

pub data BadList { line: Int, fault: Fault }

pub fn BadList.message(self) -> Text {
  reason = match @fault {
    :no_header => "expected the header, with tabs: {header.replace("\t", ", ")}"
    :not_a_row => "expected a code, a finished description, two whole numbers and a finished "
      + "description, with tabs"
    :out_of_order(row) => "expected the code {code_name(row)}"
    :too_many_rows => "there are more rows than --max-codes allows"
    :too_long(row) => "{code_name(row)} expands to more than {max_form_bytes} bytes"
    :typed_differently(row) =>
      "by today's table, the form of {code_name(row)} isn't what it was first typed as"
    :same_form(first, second) =>
      "by today's table, {code_name(first)} and {code_name(second)} have the same form"
  }

  "line {@line}: {reason}"
}

pub fn read(path: Path, known: Components, capacity: Capacity) -> Dictionary {
  claim if succeeds {
    result.listing().is_fresh() and result.listing().capacity == capacity
  }

  var list = EarlierList(capacity)
  io.reader(path).each_line(text => list.add_lines(text, known))
  list.finish()
}

// As much of a list as has been read.
pub type EarlierList { dictionary: Dictionary, line: Int = 0, has_header: Bool = false }
  claim @dictionary.listing().is_fresh()

pub spec fn EarlierList.capacity(self) -> Capacity { @dictionary.listing().capacity }

pub fn EarlierList.new(capacity: Capacity) -> EarlierList {
  claim result.capacity() == capacity

  EarlierList { dictionary: Dictionary(capacity) }
}

// Takes the text before the next LF or CR LF. As in a table, a CR alone ends a line too.
pub fn EarlierList.add_lines(edit self, text: [u8], known: Components) {
  claim @capacity() == (old self).capacity()

  for line in text.split('\r') {
    @line += 1
    if line.is_empty() { continue }
    if @has_header {
      add_row(edit @dictionary, line, known) catch fault { fail BadList { line: @line, fault } }
    } else if line == header.bytes {
      @has_header = true
    } else {
      fail BadList { line: @line, fault: :no_header }
    }
  }
}

pub fn EarlierList.finish(take self) -> Dictionary {
  claim if succeeds {
    result.listing().is_fresh() and result.listing().capacity == (old self).capacity()
  }

  if not @has_header { fail BadList { line: 1, fault: :no_header } }
  @dictionary
}

fn add_row(edit dictionary: Dictionary, line: [u8], known: Components) {
  // A row is matched by its form as today's table expands it, which is also what was first typed.
  claim if succeeds {
    read_fields(line) is some((_, listed, spelling))
      and known.expanded(spelling) == known.expanded(listed)
      and dictionary.listing()
        == (old dictionary).listing().with_earlier_row(known.expanded(listed), listed, spelling)
  }

  claim if fails { identical(dictionary, old dictionary) }
  claim if (old dictionary).listing().is_fresh() { dictionary.listing().is_fresh() }

  row = dictionary.earlier_rows()
  (code, listed_form, typed) = read_fields(line) else fail Fault.not_a_row
  if code != code_name(row) { fail Fault.out_of_order(row) }

  var form = List<u8>(), typed_form = List<u8>()
  if not known.expand(listed_form, edit form) { fail Fault.too_long(row) }
  if not known.expand(typed, edit typed_form) or typed_form != form {
    fail Fault.typed_differently(row)
  }

  proof components.never_shortens(known, listed_form)
  proof components.never_shortens(known, typed)
  dictionary.add_earlier(form, listed_form, typed) catch conflict {
    fail match conflict {
      :full => Fault.too_many_rows
      :has_code(first) => Fault.same_form(first, row)
    }
  }
}

// Whether a line of another list is one of the earlier rows, by its code and the text of its form.
pub fn has_row(dictionary: Dictionary, line: [u8]) -> Bool {
  (code, form, _) = read_fields(line) else return false
  dictionary.earlier_form(code) is some(listed_form) and listed_form == form
}

// Returns a row's code, form and first spelling. Its two numbers were only about the earlier book.
fn read_fields(line: [u8]) -> (Str, List<u8>, List<u8>)? {
  text = try line.utf8()
  [code, form, uses, first_line, typed] = text.split('\t').list() else return none
  if not is_whole_number(uses) or not is_whole_number(first_line) { return none }
  (code, try read_description(form), try read_description(typed))
}

fn is_whole_number(field: Str) -> Bool {
  not field.is_empty() and field.bytes.all(byte => byte.is_digit())
}

fn read_description(field: Str) -> List<u8>? {
  typed = encoding.encode(field)
  if description.is_whole(typed) { typed } else { none }
}
