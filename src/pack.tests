import ./answers
import ./samples
import ./unpack { unpack }

test "a survey packs to the characters that it was read from" {
  characters = each("0100010000", "*****", "0000102203*23100AT*07No rain")
  expect pack(samples.first(), unpack(samples.first(), characters, true)) == characters.bytes
}

test "whatever is filled in reads back" (seed: u32, is_first: Bool) {
  edition = if is_first { samples.first() } else { samples.second() }
  filled_in = samples.fill_in(edition, seed)
  expect unpack(edition, pack(edition, filled_in), true) == filled_in
}

test "a changed survey is refused, or repacks as it is" (seed: u32, position: u16, byte: u8) {
  edition = samples.second()
  var characters = pack(edition, samples.fill_in(edition, seed))
  characters[Int(position) % characters.size] = byte
  responses = unpack(edition, characters, true) catch _ { return }
  expect pack(edition, responses) == characters
}

test "wherever a survey is cut, each answer is the monitor's or is lost" (seed: u32, cut: u16) {
  edition = samples.second()
  filled_in = samples.fill_in(edition, seed)
  characters = pack(edition, filled_in)
  responses = unpack(edition, characters[..Int(cut) % characters.size], false)

  truth = answers.cells(edition, filled_in)
  shown = answers.cells(edition, responses)
  expect shown.all(cell => cell.answer is :lost or truth.has(cell))
  expect shown.any(cell => cell.answer is :lost)
}
