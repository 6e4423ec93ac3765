type PieceSize = Int where 1 <= it <= 9

fn transcoded(
  direction: Direction,
  input: [u8],
  piece_size: PieceSize,
  damage: Damage = :marked,
) -> (List<u8>, Int) {
  var transcoder = Transcoder(direction, damage), output = List<u8>()
  for piece in input.chunks(piece_size) { output += transcoder.feed(piece, false) }
  output += transcoder.feed([], true)
  (output, transcoder.marked_bytes)
}

test "text survives a round trip, however it's cut" (text: Text, piece_size: PieceSize) {
  whole = "{text}⿰木𠀀é"
  expect transcoded(:encode, whole, piece_size) == (encoding.encode(whole), 0)
  expect transcoded(:decode, encoding.encode(whole), piece_size) == (copy whole.bytes, 0)
}

test "each damaged byte is marked, and the text after it is kept" (piece_size: PieceSize) {
  expect transcoded(:encode, [0xE6, 0x41, 0xE6, 0x9C], piece_size)
    == (encoding.encode("\u{FFFD}A\u{FFFD}\u{FFFD}"), 3)
  expect transcoded(:decode, [0xA6, 0x80, 0xA6, 0xDC], piece_size)
    == (copy "\u{FFFD}⿰\u{FFFD}\u{FFFD}".bytes, 3)
}

test "escaped bytes are still damage, and the text around them isn't" (piece_size: PieceSize) {
  expect transcoded(:encode, concat([[0xE6, 0x9C], "⿰", [0xFF]]), piece_size, :escaped)
    == ([0x9F, 0xE6, 0x9E, 0xDC, 0x80, 0x9F, 0xFF], 0)
}

test "any bytes survive a round trip if damage is escaped" (
  passages: List<(Text, List<u8>)>,
  piece_size: PieceSize,
) {
  bytes = passages.flat_map(((text, noise)) => concat([text, noise]))
  (encoded, _) = transcoded(:encode, bytes, piece_size, :escaped)
  expect transcoded(:decode, encoded, piece_size, :escaped) == (bytes, 0)
}
