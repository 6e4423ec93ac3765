// Passes over ordinary text 64 bytes at a time. That's nearly all of a book.

import masks
import ./encoding { first_long_lead, first_operator, first_short_lead, first_tail, last_long_lead }

const block_size = 64

pub data Run { size: Size, newlines: Int }

// Measures a run of whole characters that has no operator, code or damage in it. It may stop
// early, at a rare character or near the end, and the caller then reads one character by itself.
pub simd fn leading_run(bytes: [u8]) -> Run {
  var size: Size = 0, newlines = 0
  while bytes.size - size > block_size {
    block = bytes[size..size + block_size + 1]
    tails = masks.bitmask_x64(k => block[k] >= first_tail)
    leads = masks.bitmask_x64(k => block[k] >= first_short_lead) & ~tails
    long_leads = masks.bitmask_x64(k => block[k] >= first_long_lead) & ~tails
    due_tails = (leads <<% 1) | (leads <<% 2) | (long_leads <<% 3)
    stops = (due_tails ^ tails) | masks.bitmask_x64(k => needs_a_look(block[k], block[k + 1]))

    // Go to the last boundary between characters that isn't past the first stop.
    up_to_stop = stops ^ (stops -% 1)
    passed = (~due_tails & up_to_stop).bit_width() - 1
    newlines += (masks.bitmask_x64(k => block[k] == '\n') & ((u64(1) << passed) - 1)).count_ones()
    size += passed
    if stops != 0 { break }
  }

  Run { size, newlines }
}

// Whether these two bytes may start something other than ordinary text, even with the right tails.
inline fn needs_a_look(byte: u8, next: u8) -> Bool {
  ((byte >= first_operator) & (byte <= first_short_lead))  // an operator, or ASCII in three bytes
    | ((byte >= last_long_lead) & (byte < first_tail))  // a code
    | ((byte == 0xA2) & (next == 0xFF))                 // ⿰ to ⿿ in three bytes
    | ((byte == 0xA3) & (next == 0xC7))                 // ㇯ in three bytes
    | (byte == 0xAD)                                    // a surrogate
}
