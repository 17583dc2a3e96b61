// The text messages that carry a survey's parts. FORMAT.md describes them.
import crc
import ./base36
import ./edition

const part_size = 138
const survey_code_size = 6
const check_size = 3

pub type PartNumber = Int where 1 <= it <= 99

// What all the messages of one survey have in common.
pub data Label { edition: edition.Number, code: Text, part_count: PartNumber }

pub data Header { label: Label, part: PartNumber } where part <= label.part_count

// A damaged message's header may be wrong too, so it's only good for asking for the part again.
pub type Message = intact(Header, characters: List<u8>) | damaged(Header) | unrelated

fn checksum(bytes: [u8], size: Size) -> Text {
  base36.format(crc.crc32(0, bytes), size).into_text() else panic("digits are ASCII")
}

pub fn survey_code(characters: [u8]) -> Text { checksum(characters, survey_code_size) }

fn write(header: Header, characters: [u8]) -> List<u8> {
  label = header.label
  body = concat(["WP{label.edition} {label.code} {header.part}/{label.part_count} ", characters])
  concat([body, " ", checksum(body, check_size)])
}

// Cuts a survey into its messages, as a monitor's phone does. It has to fit in 99.
pub fn split(edition: edition.Number, characters: [u8]) -> List<List<u8>> {
  part_count = characters.size.ceil_div(part_size)
  label = Label { edition, code: survey_code(characters), part_count }
  List.filled_by(part_count, at => {
    write(Header { label, part: at + 1 }, characters[at * part_size..].first_items(part_size))
  })
}

fn parse_number(text: Str) -> PartNumber? { PartNumber.of(try text.parse_digits(10)) }

// Returns the header, and what follows it.
fn parse_header(text: Str) -> (Header, Str)? {
  (edition, after_edition) = (try text.strip_prefix("WP")).cut(' ')
  (code, after_code) = (try after_edition).cut(' ')
  (numbers, rest) = (try after_code).cut(' ')
  (part_text, count_text) = numbers.cut('/')
  part = try parse_number(part_text)
  part_count = try parse_number(try count_text)
  if part > part_count or code.size != survey_code_size { return none }
  if not code.bytes.all(c => c is '0'..='9' | 'A'..='Z') { return none }

  label = Label { edition: try parse_number(edition), code, part_count }
  (Header { label, part }, rest else "")
}

fn Header.allows_size(self, size: Int) -> Bool {
  if @part < @label.part_count { size == part_size } else { 1 <= size <= part_size }
}

pub fn parse(text: Str) -> Message {
  (header, rest) = parse_header(text) else return :unrelated
  (characters, _) = rest.cut_last(' ')

  // Writing it again tests the check, and refuses any other spelling of the same message.
  if header.allows_size(characters.size) and write(header, characters) == text.bytes {
    :intact(header, copy characters.bytes)
  } else {
    :damaged(header)
  }
}
