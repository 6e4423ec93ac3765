part of prose

// Whether a lead in the three bytes before this one calls for a tail here.
spec fn is_tail_due(block: [u8], at: Int) -> Bool {
  require 0 <= at < block.size

  (at >= 1 and first_short_lead <= block[at - 1] < first_tail)
    or (at >= 2 and first_short_lead <= block[at - 2] < first_tail)
    or (at >= 3 and first_long_lead <= block[at - 3] < first_tail)
}

spec fn is_passable(block: [u8], at: Int) -> Bool {
  require 0 <= at < block.size - 1

  is_tail_due(block, at) == (block[at] >= first_tail) and not needs_a_look(block[at], block[at + 1])
}

proof fn stops_at_a_boundary(due_tails: u64, stops: u64, passed: Int) {
  require not has_bit(due_tails, 0), passed == (~due_tails & (stops ^ (stops -% 1))).bit_width() - 1
  claim 0 <= passed < 64 and not has_bit(due_tails, passed) by bits
  claim every k in 0..64 { k >= passed or not has_bit(stops, k) } by bits
  claim every k in 0..64 { stops != 0 or k <= passed or has_bit(due_tails, k) } by bits
}

proof fn passable_is_prose(block: [u8], start: Int, end: Int) {
  require 0 <= start <= end < block.size, every k in start..end { is_passable(block, k) }
  require not is_tail_due(block, start), not is_tail_due(block, end)
  decreases end - start
  claim is_prose(block[start..end])

  if start < end {
    width = if block[start] < first_operator {
      1
    } else if block[start] < first_long_lead {
      3
    } else {
      4
    }

    passable_is_prose(block, start + width, end)
  }
}

proof fn prose_joins(a: [u8], b: [u8]) {
  require is_prose(a), is_prose(b)
  decreases a.size
  claim is_prose(a + b)

  if encoding.reading(a) is :character(_, width) { prose_joins(a[width..], b) }
}

spec fn low_bits_set(mask: u64, count: Int) -> Int {
  require 0 <= count < 64

  (mask & u64((u64(1) << count) - 1)).count_ones()
}

proof fn one_more_bit(mask: u64, count: Int) {
  require 0 <= count < 63
  claim low_bits_set(mask, count + 1)
    == low_bits_set(mask, count) + Int(has_bit(mask, count)) by bits
}

proof fn counts_newlines(block: [u8], line_ends: u64, count: Int) {
  require 0 <= count < 64 <= block.size,
    every k in 0..64 { has_bit(line_ends, k) == (block[k] == '\n') }
  claim low_bits_set(line_ends, count) == newlines_in(block[..count])

  if count > 0 {
    counts_newlines(block, line_ends, count - 1)
    one_more_bit(line_ends, count - 1)
  }
}
