// Reads the CSV that the text message gateway exports.
import csv
import time { Date, TimeOfDay }
import ./arrival { Arrival }
import ./lossy_text { LossyText }

pub data Invalid { message: Text }

// Returns an arrival for each row of the inbox that's named `file`, as it lists them.
pub fn read(file: Str, bytes: [u8]) -> List<Arrival> {
  from file

  // Anyone can text the gateway, so one message's stray bytes mustn't stop the rest from being
  // read.
  read_rows(file, LossyText(bytes)) catch csv.ParseError(e) { fail Invalid { message: "{e}" } }
}

fn read_rows(file: Str, inbox: LossyText) -> List<Arrival> {
  from file

  var reader = csv.named_reader(inbox.text, ',')
  reader.rename_columns(name => inbox.unescape(name))  // An escape could hide a repeated name.
  sender_column = column(reader, "sender")
  text_column = column(reader, "text")
  received_column = reader.names.find("received")

  var arrivals = List<Arrival>(), garbled_line: Int? = none
  while reader.next() {
    received = if received_column is some(at) { parse_time(reader.row[at].trim()) } else { none }
    sender = reader.row[sender_column].trim()
    text = reader.row[text_column].trim()
    arrival = Arrival(file, reader.line, received, inbox.unescape(sender), inbox.unescape(text))

    // Stray bytes all read alike, so in a survey's sender they could make two monitors one.
    if arrival.message is not :unrelated and inbox.has_stray_bytes(sender) {
      garbled_line = garbled_line else reader.line
    }

    arrivals.push(arrival)
  }

  // This comes last, so that a badly formed row is named first, wherever it is.
  if garbled_line is some(line) {
    fail Invalid { message: "line {line}: the sender isn't valid UTF-8" }
  }

  arrivals
}

fn column(reader: csv.Reader, name: Str) -> Size {
  reader.names.find(name) else fail Invalid { message: "it has no column named {name}" }
}

// Reads a time such as 2027-01-04T09:12 or 2027-01-04 09:12:30.
fn parse_time(text: [u8]) -> Moment? {
  // The sizes rule out a fraction of a second, which TimeOfDay would accept.
  if text.size is not 16 | 19 or text[10] is not 'T' | ' ' { return none }
  (try Date.parse(text[..10])).at(try TimeOfDay.parse(text[11..]))
}
