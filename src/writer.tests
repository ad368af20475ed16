test "writes are aligned, and lose no byte" {
  bytes = List.filled_by(3 * alignment, i => u8(i % 251))
  cut = each(1, alignment, 2 * alignment) + each(-1, 0, 1)
  var written = List<u8>(), rest = List<u8>()
  for piece in [bytes[..cut], [], bytes[cut..], "end".bytes] {
    add_aligned(edit rest, piece, part => written.extend(part))
    expect written.size % alignment == 0
  }

  expect written == bytes
  expect rest == "end".bytes
}
