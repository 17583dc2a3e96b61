table Chunk        | bytes: List<u8> {
  letter           | [0x61]
  percent          | [0x25]
  like_an_escape   | [0x25, 0x32, 0x35]
  real_replacement | [0xef, 0xbf, 0xbd]
  latin_1          | [0xe9]
  first_byte       | [0xef]
  middle_byte      | [0xbf]
  last_byte        | [0xbd]
}

test "each piece reads as it would alone, and has stray bytes just when it isn't UTF-8" (
  first: List<Chunk>,
  second: List<Chunk>,
) {
  written = [first.flat_map(chunk => chunk.bytes), second.flat_map(chunk => chunk.bytes)]
  lossy = LossyText(concat([written[0], ",", written[1]]))
  pieces = lossy.text.split(',').list()
  for at, bytes in written {
    expect lossy.unescape(pieces[at]) == bytes.utf8_lossy()
    expect lossy.has_stray_bytes(pieces[at]) == (bytes.utf8() is none)
  }
}
