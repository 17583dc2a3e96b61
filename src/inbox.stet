// Reads the CSV that the text message gateway exports.
import csv
import time { Date, TimeOfDay }
import ./arrival { Arrival }

pub data Invalid { message: Text }

// Returns an arrival for each row of the inbox that's named `file`, as it lists them.
pub fn read(file: Str, bytes: [u8]) -> List<Arrival> {
  from file

  // Anyone can text the gateway, so one message's stray bytes mustn't stop the rest from being
  // read.
  text = bytes.utf8_lossy()
  {
    arrivals = read_arrivals(file, text)
    if bytes.utf8() is none { check_senders(bytes, arrivals) }
    arrivals
  } catch csv.ParseError(e) {
    fail Invalid { message: "{e}" }
  }
}

// Stray bytes are all read as U+FFFD, so in a survey's sender they could make two monitors one.
fn check_senders(bytes: [u8], arrivals: [Arrival]) {
  // A sender may have a real U+FFFD. This reads the same rows without those, so that any that's
  // left stands for stray bytes.
  cells = csv.rows(bytes.replace("\u{fffd}", "?").utf8_lossy(), ',')
  sender_column = cells[0].find("sender") else panic("the heading was read before")
  for at, arrival in arrivals {
    if arrival.message is not :unrelated and cells[at + 1][sender_column].contains("\u{fffd}") {
      fail Invalid { message: "line {arrival.line}: the sender isn't valid UTF-8" }
    }
  }
}

fn column(reader: csv.Reader, name: Str) -> Size {
  reader.names.find(name) else fail Invalid { message: "it has no column named {name}" }
}

// Reads a time such as 2027-01-04T09:12 or 2027-01-04 09:12:30.
fn parse_time(text: [u8]) -> Moment? {
  // The sizes rule out a fraction of a second, which TimeOfDay would accept.
  if text.size is not 16 | 19 or text[10] is not 'T' | ' ' { return none }
  (try Date.parse(text[..10])).at(try TimeOfDay.parse(text[11..]))
}

fn read_arrivals(file: Str, inbox: Str) -> List<Arrival> {
  from file

  var reader = csv.named_reader(inbox, ','), arrivals = List<Arrival>()
  sender_column = column(reader, "sender")
  text_column = column(reader, "text")
  received_column = reader.names.find("received")
  while reader.next() {
    received = if received_column is some(at) { parse_time(reader.row[at].trim()) } else { none }
    sender = reader.row[sender_column].trim()
    text = reader.row[text_column].trim()
    arrivals.push(Arrival(file, reader.line, received, sender, text))
  }

  arrivals
}
