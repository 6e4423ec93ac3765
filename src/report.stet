// What the editors are told about the places that need their attention.

import ./description
import ./dictionary { max_form_bytes }

// A position in the book as it was typed. Lines count from 1, and bytes from 0.
pub data Place { line: Int, offset: Int }

pub fn Place.describe(self) -> Text { "line {@line}, byte {@offset}" }

pub type Problem =
  | unfinished(typed: Text)
  | damage_follows(typed: Text)
  | dictionary_full(typed: Text)
  | too_long(missing_parts: Int)
  | damaged

pub data Report { place: Place, problem: Problem }

pub fn Report.message(self, encoding_name: Str) -> Text {
  reason = match @problem {
    :unfinished(typed) => {
      needs = description.needs(typed).map(need => "{need.operator} needs {more(need.parts)}")
      "{typed} is unfinished: {needs.join(", then ")}"
    }
    :damage_follows(typed) => "{typed} has no code: damaged bytes follow it"
    :dictionary_full(typed) => "{typed} has no code: the dictionary is full"
    :too_long(0) => "a description has no code: it expands to more than {max_form_bytes} bytes"
    :too_long(parts) => "a very long description is unfinished: it needs {more(parts)}"
    :damaged => "these bytes aren't {encoding_name}"
  }

  "{@place.describe()}: {reason}"
}

fn more(parts: Int) -> Text { parts.with_noun("more part", "more parts") }
