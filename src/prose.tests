const sentence = "公諱德明，字𠀀“遠”。1893\n"

// The plain version, which reads a character at a time and never stops early.
fn longest_run(bytes: [u8]) -> Run {
  var run = Run { size: 0, newlines: 0 }
  while encoding.read_first(bytes[run.size..]) is :character(character, width) {
    if description.role(character) is :operator(_) or dictionary.is_code(character) { break }
    run.size += width
    run.newlines += Int(character == '\n')
  }

  run
}

fn passes_only_prose(bytes: [u8]) -> Bool {
  run = leading_run(bytes)
  run == longest_run(bytes[..run.size])
}

test "ordinary text is passed right up to a description" {
  before = " ".repeat(each(0..64)) + sentence.repeat(5)
  bytes = encoding.encode("{before}⿰木木{sentence.repeat(2)}")
  expect leading_run(bytes) == Run { size: encoding.encode(before).size, newlines: 5 }
}

test "damage is never passed" (changes: List<(u8, u8)>) {
  var bytes = encoding.encode(sentence.repeat(10))
  for (at, byte) in changes {
    bytes[at] = byte
    expect passes_only_prose(bytes)
  }
}

test "no pair of bytes starts anything that's wrongly passed" {
  set_time_limit(120s)
  var bytes = List.filled(block_size + 1, u8(' '))
  for first in 0x80..=0xFF {
    for second in 0xBF..=0xFF {
      for (third, fourth) in [(0xEF, 0x20), (0xF0, 0x20), (0xC0, 0xC0)] {
        bytes[1..5].copy_from([u8(first), u8(second), u8(third), u8(fourth)])
        expect passes_only_prose(bytes)
      }
    }
  }
}
