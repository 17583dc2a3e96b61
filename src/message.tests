// This came from the Python packer.
const sample = "WP1 BS9AF9 1/1 0100010000 RZ2"

fn sample_header() -> Header {
  Header { label: Label { edition: 1, code: "BS9AF9", part_count: 1 }, part: 1 }
}

test "a message is read and written as the Python packer writes it" {
  expect parse(sample) == :intact(sample_header(), copy "0100010000".bytes)
  expect split(1, "0100010000") == [copy sample.bytes]
}

test "a survey's parts read back, even if they begin or end with a space" {
  characters = " ".repeat(each(1, 137, 138, 139, 276, 99 * 138))
  var joined = List<u8>()
  for at, text in split(99, characters) {
    expect text.size <= 160
    :intact(header, part) = parse(text.utf8_lossy()) else panic("it wasn't changed")
    expect header.part == at + 1
    joined.extend(part)
  }

  expect joined == characters.bytes
}

test "a message that's cut or changed isn't intact" {
  at = each(0..sample.size)
  expect parse(sample[..at]) is not :intact(..)
  expect parse("{sample[..at]}7{sample[at + 1..]}") is not :intact(..)
}

test "a damaged message still says which part it was" {
  expect parse("WP1 BS9AF9 1/1 01000") == :damaged(sample_header())
  expect parse("WP1 BS9AF9 1/1") == :damaged(sample_header())
  expect parse("WP01 BS9AF9 1/1 0100010000 RZ2") == :damaged(sample_header())
}

test "a short part before the last is damaged, even with the right check" {
  header = Header { label: Label { edition: 1, code: "BS9AF9", part_count: 2 }, part: 1 }
  expect parse(write(header, "010").utf8_lossy()) == :damaged(header)
}

test "other texts are unrelated" {
  text = each("", "Call me", "WP1", "WP1 BS9AF9 2/1 0 AAA", "WP1 BS9AF9 0/1 0 AAA", "WP1 pump! 1/1")
  expect parse(text) == :unrelated
}

test "any text can be read" (text: Text) {
  _ = parse(text)
  expect parse("WP1 BS9AF9 1/2 {text}") is :damaged(_)
}
