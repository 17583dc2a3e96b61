// Reads the CSV that the text message gateway exports.
import csv
import time { Date, TimeOfDay }
import ./bundle { Bundle, Part, PartId, SurveyId }
import ./joining { Delivery, Joiner }
import ./message { Header, Message }

pub data Invalid { message: Text }

// One row of an inbox. `received` is none if it doesn't say when its message came.
pub type Row {
  pub readonly file: Str,
  pub readonly line: Int,
  received: Moment?,
  sender: Text,
  text: Text,
  message: Message,
}
  claim @message == message.parse(@text)

// Returns the rows of the inbox that's named `file`, as it lists them.
pub fn read(file: Str, bytes: [u8]) -> List<Row> {
  from file

  // Anyone can text the gateway, so one message's stray bytes mustn't stop the rest from being
  // read.
  text = bytes.utf8_lossy()
  {
    rows = read_rows(file, text)
    if bytes.utf8() is none { check_senders(bytes, rows) }
    rows
  } catch csv.ParseError(e) {
    fail Invalid { message: "{e}" }
  }
}

// Stray bytes are all read as U+FFFD, so in a survey's sender they could make two monitors one.
fn check_senders(bytes: [u8], rows: [Row]) {
  // A sender may have a real U+FFFD. This reads the same rows without those, so that any that's
  // left stands for stray bytes.
  cells = csv.rows(bytes.replace("\u{fffd}", "?").utf8_lossy(), ',')
  sender_column = cells[0].find("sender") else panic("the heading was read before")
  for at, row in rows {
    if row.message is not :unrelated and cells[at + 1][sender_column].contains("\u{fffd}") {
      fail Invalid { message: "line {row.line}: the sender isn't valid UTF-8" }
    }
  }
}

fn column(reader: csv.Reader, name: Str) -> Size {
  reader.names.find(name) else fail Invalid { message: "it has no column named {name}" }
}

// Reads a time such as 2027-01-04T09:12 or 2027-01-04 09:12:30.
fn parse_time(text: [u8]) -> Moment? {
  // The sizes rule out a fraction of a second, which TimeOfDay would accept.
  if text.size is not 16 | 19 or text[10] is not 'T' | ' ' { return none }
  (try Date.parse(text[..10])).at(try TimeOfDay.parse(text[11..]))
}

fn read_rows(file: Str, inbox: Str) -> List<Row> {
  from file

  var reader = csv.named_reader(inbox, ','), rows = List<Row>()
  sender_column = column(reader, "sender")
  text_column = column(reader, "text")
  received_column = reader.names.find("received")
  while reader.next() {
    received = if received_column is some(at) { parse_time(reader.row[at].trim()) } else { none }
    sender = reader.row[sender_column].trim()
    text = reader.row[text_column].trim()
    rows.push(Row { file, line: reader.line, received, sender, text, message: message.parse(text) })
  }

  rows
}

// Says why the row's message carries no usable part, if it doesn't.
pub fn Row.why_set_aside(self) -> Text? {
  claim (result is none) == (message.parse(@text) is :intact(..))

  match @message {
    :intact(..) => none
    :damaged(_) => "the message is damaged"
    :unrelated => "the message isn't part of a survey"
  }
}

// Says which part in conflict the row holds an intact copy of, if it does.
pub fn Row.conflict(self, in_conflict: Set<PartId>) -> Text? {
  claim (result is not none)
    == (message.parse(@text) is :intact(header, _)
      and in_conflict.has((SurveyId { sender: @sender, label: header.label }, header.part)))

  :intact(header, _) = @message else return none
  id = SurveyId { sender: @sender, label: header.label }
  if not in_conflict.has((id, header.part)) { return none }
  "part {header.part} of survey {header.label.code} is in conflict"
}

// Rows without a time tie, after all those with one.
fn rank(row: Row) -> Int {
  if row.received is some(moment) { moment.micros() } else { Int.max_value() }
}

spec fn came_before(a: Moment?, b: Moment?) -> Bool {
  moment = a else return false
  if b is some(other) { moment < other } else { true }
}

spec fn is_taken_before(a: Row, b: Row) -> Bool { came_before(a.received, b.received) }

pub fn in_order_received(take rows: List<Row>) -> List<Row> {
  // No row is dropped or repeated, and those that tie stay as they were listed.
  claim is_permutation(result, old rows)
  claim result.sorted(is_taken_before) and keeps_ties(result, old rows, is_taken_before)

  rows.sort_by_int(rank)
  rows
}

// All that a row says, without where it's listed.
spec data Contents { received: Moment?, sender: Text, text: Text }

spec fn contents_of(row: Row) -> Contents {
  Contents { received: row.received, sender: row.sender, text: row.text }
}

// If every row has a different time, the same messages are taken in the same order, however they're
// listed and shared out among inboxes.
pub proof fn only_the_times_decide(rows: List<Row>, relisted: List<Row>) {
  require is_permutation(rows.map(contents_of), relisted.map(contents_of))
  require rows.all_distinct(row => row.received)

  claim in_order_received(rows).map(contents_of) == in_order_received(relisted).map(contents_of)

  (a, b) = (in_order_received(rows), in_order_received(relisted))
  permutation_distinct(a, rows, row => row.received)
  permutation_sorted(
    b.map(contents_of),
    a.map(contents_of),
    (x, y) => came_before(x.received, y.received),
  )
}

spec fn is_from(delivery: Delivery, sender: Str, header: Header) -> Bool {
  delivery.id.sender == sender
    and delivery.id.label == header.label
    and delivery.number == header.part
}

fn add_message(row: Row, edit joiner: Joiner) {
  // A message is delivered once, for the part that its header names, and only an intact one brings
  // any characters.
  spec before = old joiner.deliveries
  claim before.is_prefix_of(joiner.deliveries)
  claim match message.parse(row.text) {
    :intact(header, characters) => joiner.deliveries[before.size..] is [added]
      and is_from(added, row.sender, header)
      and added.part is some(part)
      and part.characters == characters
      and part.text == row.text
    :damaged(header) => joiner.deliveries[before.size..] is [added]
      and is_from(added, row.sender, header)
      and added.part is none
    :unrelated => joiner.deliveries == before
  }

  match row.message {
    :intact(header, characters) =>
      joiner.add_intact(row.sender, header, Part { characters, text: row.text })
    :damaged(header) => joiner.add_damaged(row.sender, header)
    :unrelated => {}
  }
}

// Returns the surveys in the order in which these rows first name them.
pub fn join(rows: [Row]) -> List<Bundle> {
  var joiner = Joiner()
  for row in rows { add_message(row, edit joiner) }
  joiner.finish()
}
