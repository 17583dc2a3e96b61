// The text messages that carry a survey's parts. FORMAT.md describes them.
part proofs/message

import crc
import ./base36
import ./edition

const part_size = 138
const survey_code_size = 6
const check_size = 3

pub type PartNumber = Int where 1 <= it <= 99

// What all the messages of one survey have in common.
pub data Label { edition: edition.Number, code: Text, part_count: PartNumber }

pub data Header { label: Label, part: PartNumber } where part <= label.part_count

// A damaged message's header may be wrong too, so it's only good for asking for the part again.
pub type Message = intact(Header, characters: List<u8>) | damaged(Header) | unrelated

// These say what a message is, as FORMAT.md does. They spell out its sizes, so that a slip in the
// constants above can't change them too.
pub spec fn code_of(characters: [u8]) -> [u8] { base36.digits_of(crc.crc32_of(0, characters), 6) }

pub spec fn part_of(characters: [u8], number: Int) -> [u8] {
  start = min(max(number - 1, 0) * 138, characters.size)
  characters[start..min(start + 138, characters.size)]
}

pub spec fn is_label_of(label: Label, characters: [u8]) -> Bool {
  label.code == code_of(characters)
    and (label.part_count - 1) * 138 < characters.size <= label.part_count * 138
}

spec fn spell_header(header: Header) -> [u8] {
  label = header.label
  "WP"
    + decimal(label.edition)
    + " "
    + label.code
    + " "
    + decimal(header.part)
    + "/"
    + decimal(label.part_count)
    + " "
}

pub spec fn spell_message(header: Header, characters: [u8]) -> [u8] {
  body = spell_header(header) + characters
  body + " " + base36.digits_of(crc.crc32_of(0, body), 3)
}

pub spec fn is_message(text: [u8], header: Header, characters: [u8]) -> Bool {
  text == spell_message(header, characters)
    and header.label.code.size == 6
    and base36.are_digits(header.label.code)
    and 1 <= characters.size <= 138
    and (characters.size == 138 or header.part == header.label.part_count)
}

fn checksum(bytes: [u8], size: Size) -> Text {
  claim result == base36.digits_of(crc.crc32_of(0, bytes), size)

  base36.format(crc.crc32(0, bytes), size).into_text() else panic("digits are ASCII")
}

pub fn survey_code(characters: [u8]) -> Text {
  claim result == code_of(characters)

  checksum(characters, survey_code_size)
}

fn write(header: Header, characters: [u8]) -> List<u8> {
  claim result == spell_message(header, characters)

  label = header.label
  body = concat(["WP{label.edition} {label.code} {header.part}/{label.part_count} ", characters])
  concat([body, " ", checksum(body, check_size)])
}

// Cuts a survey into its messages, as a monitor's phone does. It has to fit in 99.
pub fn split(edition: edition.Number, characters: [u8]) -> List<List<u8>> {
  claim every header: Header {
    if header.label.edition == edition and is_label_of(header.label, characters) {
      result.size == header.label.part_count
        and result[header.part - 1] == spell_message(header, part_of(characters, header.part))
    }
  }

  part_count = characters.size.ceil_div(part_size)
  label = Label { edition, code: survey_code(characters), part_count }
  List.filled_by(part_count, at => {
    write(Header { label, part: at + 1 }, characters[at * part_size..].first_items(part_size))
  })
}

fn parse_number(text: Str) -> PartNumber? { PartNumber.of(try text.parse_digits(10)) }

// Returns the header, and what follows it.
fn parse_header(text: Str) -> (Header, Str)? {
  (edition, after_edition) = (try text.strip_prefix("WP")).cut(' ')
  (code, after_code) = (try after_edition).cut(' ')
  (numbers, rest) = (try after_code).cut(' ')
  (part_text, count_text) = numbers.cut('/')
  part = try parse_number(part_text)
  part_count = try parse_number(try count_text)
  if part > part_count or code.size != survey_code_size { return none }
  if not code.bytes.all(c => c is '0'..='9' | 'A'..='Z') { return none }

  label = Label { edition: try parse_number(edition), code, part_count }
  (Header { label, part }, rest else "")
}

fn Header.allows_size(self, size: Int) -> Bool {
  if @part < @label.part_count { size == part_size } else { 1 <= size <= part_size }
}

pub fn parse(text: Str) -> Message {
  // An intact message is just what a phone writes for that part, with the right check and size.
  claim if result is :intact(header, characters) { is_message(text, header, characters) }

  (header, rest) = parse_header(text) else return :unrelated
  (characters, _) = rest.cut_last(' ')

  // Writing it again tests the check, and refuses any other spelling of the same message.
  if header.allows_size(characters.size) and write(header, characters) == text.bytes {
    :intact(header, copy characters.bytes)
  } else {
    :damaged(header)
  }
}

// A message that arrives as it was written is never set aside.
pub proof fn a_message_reads_back(text: Str, header: Header, characters: [u8]) {
  require is_message(text, header, characters)

  claim parse(text) is :intact(found, part) and found == header and part == characters

  check = base36.digits_of(crc.crc32_of(0, spell_header(header) + characters), 3)
  header_reads_back(text, header, characters + " " + check)
  last_space_is_before_the_check(characters, check)
}

// A message whose header arrives whole names its part, whatever became of the rest of it.
pub proof fn a_header_is_found(text: Str, header: Header, rest: [u8]) {
  require text == spell_header(header) + rest
  require header.label.code.size == 6, base36.are_digits(header.label.code)

  claim match parse(text) {
    :intact(found, _) | :damaged(found) => found == header
    :unrelated => false
  }

  header_reads_back(text, header, rest)
}
