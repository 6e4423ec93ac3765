part of description

// A description ends in the same place, with the same tally, wherever its bytes are cut in two.
pub proof fn reach_ignores_cuts(bytes: [u8], more: [u8], tally: Tally) {
  spec first = reach(bytes, tally)
  spec second = reach(bytes[first.size..] + more, first.tally)

  decreases bytes.size

  claim reach(bytes + more, tally) == Reach { ..second, size: first.size + second.size }
  claim first.is_cut_off or reach(bytes + more, tally) == first

  encoding.reading_is_final(bytes, more)
  if reading(bytes) is :character(character, width) and tally.after(role(character)) is some(next) {
    reach_ignores_cuts(bytes[width..], more, next)
  }
}

// What a scan takes, if it lacks no part, is a finished description by itself.
pub proof fn scanned_is_finished(bytes: [u8]) {
  spec found = reach(bytes, Tally {})
  claim if starts_with_operator(bytes) and found.tally.missing_parts == 0 {
    is_finished(bytes[..found.size])
  }

  reach_needs_no_more(bytes, Tally {})
}

// A description has an operator and a part, which take at least 1 and 3 bytes. No character takes
// more than 4, so neither a component nor a code is longer than a description that stands for it.
pub proof fn finished_has_four_bytes(bytes: [u8]) {
  require is_finished(bytes)
  claim bytes.size >= 4
}

pub proof fn has_no_newline(bytes: [u8], tally: Tally) {
  decreases bytes.size
  claim prose.newlines_in(bytes[..reach(bytes, tally).size]) == 0

  if reading(bytes) is :character(first, width) and tally.after(role(first)) is some(next) {
    has_no_newline(bytes[width..], next)
  }
}

pub proof fn reach_needs_no_more(bytes: [u8], tally: Tally) {
  spec found = reach(bytes, tally)

  decreases bytes.size

  claim reach(bytes[..found.size], tally) == Reach { ..found, is_cut_off: true }

  if reading(bytes) is :character(character, width) and tally.after(role(character)) is some(next) {
    encoding.reads_only_its_spelling(bytes)
    reach_needs_no_more(bytes[width..], next)
  }
}
