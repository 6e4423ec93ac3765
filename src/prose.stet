// Passes over ordinary text 64 bytes at a time. That's nearly all of a book.

part proofs/prose

import masks
import ./description
import ./dictionary
import ./encoding { first_long_lead, first_operator, first_short_lead, first_tail, last_long_lead }

const block_size = 64

pub data Run { size: Size, newlines: Int }

// Whether the bytes are whole characters, none of which is an operator or a code.
pub spec fn is_prose(bytes: [u8]) -> Bool {
  decreases bytes.size

  :character(first, width) = encoding.reading(bytes) else return bytes.size == 0
  is_ordinary(first) and is_prose(bytes[width..])
}

pub spec fn is_ordinary(character: Char) -> Bool {
  description.role(character) is not :operator(_) and not dictionary.is_code(character)
}

pub spec fn newlines_in(bytes: [u8]) -> Int { bytes.count(byte => byte == '\n') }

// Measures a run of whole characters that has no operator, code or damage in it. It may stop
// early, at a rare character or near the end, and the caller then reads one character by itself.
pub simd fn leading_run(bytes: [u8]) -> Run {
  claim terminates
  claim result.size <= bytes.size and is_prose(bytes[..result.size])
  claim result.newlines == newlines_in(bytes[..result.size])

  var size: Size = 0, newlines = 0
  while bytes.size - size > block_size {
    // Each block starts between two characters, so no tail is owed from the block before.
    invariant size <= bytes.size and is_prose(bytes[..size])
    decreases bytes.size - size

    block = bytes[size..size + block_size + 1]
    tails = masks.bitmask_x64(k => block[k] >= first_tail)
    leads = masks.bitmask_x64(k => block[k] >= first_short_lead) & ~tails
    long_leads = masks.bitmask_x64(k => block[k] >= first_long_lead) & ~tails
    due_tails = (leads <<% 1) | (leads <<% 2) | (long_leads <<% 3)
    stops = (due_tails ^ tails) | masks.bitmask_x64(k => needs_a_look(block[k], block[k + 1]))

    // Go to the last boundary between characters that isn't past the first stop.
    up_to_stop = stops ^ (stops -% 1)
    passed = (~due_tails & up_to_stop).bit_width() - 1
    line_ends = masks.bitmask_x64(k => block[k] == '\n')
    proof {
      stops_at_a_boundary(due_tails, stops, passed)
      prove every k in 0..64 { has_bit(due_tails, k) == is_tail_due(block, k) }
      prove every k in 0..passed { is_passable(block, k) }
      passable_is_prose(block, 0, passed)
      prose_joins(bytes[..size], block[..passed])
      counts_newlines(block, line_ends, passed)
      prove if stops == 0 { passed > 0 } by {
        prove is_passable(block, 1) and is_passable(block, 2) and is_passable(block, 3)
      }
    }

    newlines += (line_ends & ((u64(1) << passed) - 1)).count_ones()
    size += passed
    if stops != 0 { break }
  }

  Run { size, newlines }
}

// Whether these two bytes may start something other than ordinary text, even with the right tails.
inline fn needs_a_look(byte: u8, next: u8) -> Bool {
  ((byte >= first_operator) & (byte <= first_short_lead))  // an operator, or ASCII in three bytes
    | ((byte >= last_long_lead) & (byte < first_tail))  // a code
    | ((byte == 0xA2) & (next == 0xFF))                 // ⿰ to ⿿ in three bytes
    | ((byte == 0xA3) & (next == 0xC7))                 // ㇯ in three bytes
    | (byte == 0xAD)                                    // a surrogate
}
