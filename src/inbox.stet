// Reads the CSV that the text message gateway exports.
import csv
import ./bundle { Delivery, Joiner, Part }
import ./message { Header }

pub data Invalid { message: Text }

// A message that carries no usable part.
pub data SetAside { line: Int, reason: Text }

// Adds the inbox's messages to the joiner, and returns those that it had to set aside.
pub fn read(bytes: [u8], edit joiner: Joiner) -> List<SetAside> {
  // Anyone can text the gateway, so one message's stray bytes mustn't stop the rest from being
  // read.
  text = bytes.utf8_lossy()
  add_rows(text, edit joiner) catch csv.ParseError(e) { fail Invalid { message: "{e}" } }
}

fn column(rows: csv.Reader, name: Str) -> Size {
  rows.names.find(name) else fail Invalid { message: "it has no column named {name}" }
}

spec fn is_from(delivery: Delivery, sender: Str, header: Header) -> Bool {
  delivery.id.sender == sender
    and delivery.id.label == header.label
    and delivery.number == header.part
}

// Returns why the message had to be set aside, if it did.
fn add_message(sender: Str, text: Str, edit joiner: Joiner) -> Text? {
  // A message is delivered once, for the part that its header names, and only an intact one brings
  // any characters.
  spec before = old joiner.deliveries
  claim before.is_prefix_of(joiner.deliveries)
  claim match message.parse(text) {
    :intact(header, characters) => joiner.deliveries[before.size..] is [added]
      and is_from(added, sender, header)
      and added.part is some(part)
      and part.characters == characters
      and part.text == text
    :damaged(header) => joiner.deliveries[before.size..] is [added]
      and is_from(added, sender, header)
      and added.part is none
    :unrelated => joiner.deliveries == before
  }

  claim (result is none) == (message.parse(text) is :intact(..))

  match message.parse(text) {
    :intact(header, characters) => {
      joiner.add_intact(sender, header, Part { characters, text })
      none
    }
    :damaged(header) => {
      joiner.add_damaged(sender, header)
      "the message is damaged"
    }
    :unrelated => "the message isn't part of a survey"
  }
}

fn add_rows(inbox: Str, edit joiner: Joiner) -> List<SetAside> {
  var rows = csv.named_reader(inbox, ','), set_aside = List<SetAside>()
  sender_column = column(rows, "sender")
  text_column = column(rows, "text")
  while rows.next() {
    sender = rows.row[sender_column].trim()
    text = rows.row[text_column].trim()
    if add_message(sender, text, edit joiner) is some(reason) {
      set_aside.push(SetAside { line: rows.line, reason })
    }
  }

  set_aside
}
