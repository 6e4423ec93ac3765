// Reads the list that an earlier run saved, so that the next edition keeps its codes.

import io
import ./components { Components }
import ./dictionary { Capacity, Dictionary, max_form_bytes }
import ./list_text { ListedRow, NoHeader, RowFinder, code_name, header, read_row }

// Rows count from 0, as their codes do.
pub type Fault =
  | no_header
  | not_a_row
  | out_of_order(row: Int)
  | too_many_rows
  | too_long(row: Int)
  | typed_differently(row: Int)
  | same_form(first: Int, second: Int)

pub data BadList { line: Int, fault: Fault }

pub fn BadList.message(self) -> Text {
  reason = match @fault {
    :no_header => "expected the header, with tabs: {header.replace("\t", ", ")}"
    :not_a_row => "expected a code, a finished description, two whole numbers and a finished "
      + "description, with tabs"
    :out_of_order(row) => "expected the code {code_name(row)}"
    :too_many_rows => "there are more rows than --max-codes allows"
    :too_long(row) => "{code_name(row)} expands to more than {max_form_bytes} bytes"
    :typed_differently(row) =>
      "by today's table, the form of {code_name(row)} isn't what it was first typed as"
    :same_form(first, second) =>
      "by today's table, {code_name(first)} and {code_name(second)} have the same form"
  }

  "line {@line}: {reason}"
}

pub fn read(path: Path, known: Components, capacity: Capacity) -> Dictionary {
  claim if succeeds {
    result.listing().is_fresh() and result.listing().capacity == capacity
  }

  var list = EarlierList(capacity)
  io.reader(path).each_line(text => list.add_lines(text, known))
  list.finish()
}

// As much of a list as has been read.
pub type EarlierList { dictionary: Dictionary, finder: RowFinder = RowFinder() }
  claim @dictionary.listing().is_fresh()

pub spec fn EarlierList.capacity(self) -> Capacity { @dictionary.listing().capacity }

pub fn EarlierList.new(capacity: Capacity) -> EarlierList {
  claim result.capacity() == capacity

  EarlierList { dictionary: Dictionary(capacity) }
}

// Takes the text before the next LF or CR LF.
pub fn EarlierList.add_lines(edit self, text: [u8], known: Components) {
  claim @capacity() == (old self).capacity()

  @finder.add(text, (line, row) => {
    add_row(edit @dictionary, row, known) catch fault { fail BadList { line, fault } }
  }) catch NoHeader { line } {
    fail BadList { line, fault: :no_header }
  }
}

pub fn EarlierList.finish(take self) -> Dictionary {
  claim if succeeds {
    result.listing().is_fresh() and result.listing().capacity == (old self).capacity()
  }

  @finder.finish() catch NoHeader { line } { fail BadList { line, fault: :no_header } }
  @dictionary
}

fn add_row(edit dictionary: Dictionary, line: [u8], known: Components) {
  // A row is matched by its form as today's table expands it, which is also what was first typed.
  claim if succeeds {
    read_row(line) is some(ListedRow { form: listed, first_typed: spelling, .. })
      and known.expanded(spelling) == known.expanded(listed)
      and dictionary.listing()
        == (old dictionary).listing().with_earlier_row(known.expanded(listed), listed, spelling)
  }

  claim if fails { identical(dictionary, old dictionary) }
  claim if (old dictionary).listing().is_fresh() { dictionary.listing().is_fresh() }

  row = dictionary.earlier_rows()
  ListedRow { code, form: listed_form, first_typed: typed } =
    read_row(line) else fail Fault.not_a_row
  if code != code_name(row) { fail Fault.out_of_order(row) }

  var form = List<u8>(), typed_form = List<u8>()
  if not known.expand(listed_form, edit form) { fail Fault.too_long(row) }
  if not known.expand(typed, edit typed_form) or typed_form != form {
    fail Fault.typed_differently(row)
  }

  proof components.never_shortens(known, listed_form)
  proof components.never_shortens(known, typed)
  dictionary.add_earlier(form, listed_form, typed) catch conflict {
    fail match conflict {
      :full => Fault.too_many_rows
      :has_code(first) => Fault.same_form(first, row)
    }
  }
}
