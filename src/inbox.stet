// Reads the CSV that the text message gateway exports.
import csv
import ./bundle { Joiner, Part }
import ./message

pub data Invalid { message: Text }

// A message that carries no usable part.
pub data SetAside { line: Int, reason: Text }

// Adds the inbox's messages to the joiner, and returns those that it had to set aside.
pub fn read(bytes: [u8], edit joiner: Joiner) -> List<SetAside> {
  // Anyone can text the gateway, so one message's stray bytes mustn't stop the rest from being
  // read.
  text = bytes.utf8_lossy()
  add_rows(text, edit joiner) catch csv.ParseError(e) { fail Invalid { message: "{e}" } }
}

fn column(rows: csv.Reader, name: Str) -> Size {
  rows.names.find(name) else fail Invalid { message: "it has no column named {name}" }
}

fn add_rows(inbox: Str, edit joiner: Joiner) -> List<SetAside> {
  var rows = csv.named_reader(inbox, ','), set_aside = List<SetAside>()
  sender_column = column(rows, "sender")
  text_column = column(rows, "text")
  while rows.next() {
    sender = rows.row[sender_column].trim()
    text = rows.row[text_column].trim()
    match message.parse(text) {
      :intact(header, characters) => joiner.add_intact(sender, header, Part { characters, text })
      :damaged(header) => {
        joiner.add_damaged(sender, header)
        set_aside.push(SetAside { line: rows.line, reason: "the message is damaged" })
      }
      :unrelated => {
        set_aside.push(SetAside { line: rows.line, reason: "the message isn't part of a survey" })
      }
    }
  }

  set_aside
}
