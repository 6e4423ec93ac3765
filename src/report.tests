test "a message says where the problem is, and what's missing" {
  place = Place { line: 3, offset: 40 }
  expect Report { place, problem: :unfinished("⿲⿱日") }.message("Zupu")
    == "line 3, byte 40: ⿲⿱日 is unfinished: ⿱ needs 1 more part, then ⿲ needs 2 more parts"
  expect Report { place, problem: :too_long(0) }.message("Zupu")
    == "line 3, byte 40: a description has no code: it expands to more than 1024 bytes"
  expect Report { place, problem: :too_long(7) }.message("Zupu")
    == "line 3, byte 40: a very long description is unfinished: it needs 7 more parts"
}
