// Checks a complete survey against the old unpacker, and against its own messages.
import ./answers { Cell }
import ./bundle { Bundle, are_all_received }
import ./edition { Edition, in_words }
import ./message { Header, is_label_of, part_of, spell_message }
import ./old_unpacker { OldUnpacker, Reply, Unpacked }
import ./pack { pack, spell }
import ./survey { Survey, cells_in }
import ./unpack

pub type Agreement = same | different(detail: Text) | both_reject(detail: Text)

// `repacks` is none if the survey couldn't be decoded.
pub data Comparison { agreement: Agreement, repacks: Bool? }

pub fn Comparison.is_clean(self) -> Bool { @agreement is :same and @repacks == true }

spec fn says(reply: Reply, cell: Cell) -> Bool {
  reply.question == cell.question.name and reply.entry == cell.entry and match cell.answer {
    :answered(value) => reply.value is some(text) and text == in_words(cell.question, value)
    :refused => reply.value is none
    :skipped | :lost => false
  }
}

// True if the replies are the table's answers and refusals, in order, and nothing else.
spec fn say_the_same(replies: [Reply], cells: [Cell]) -> Bool {
  asked = cells.filter(cell => cell.answer is not :skipped)
  replies.size == asked.size and every at, reply in replies { says(reply, asked[at]) }
}

// The old unpacker leaves out a skipped question.
fn reply_of(cell: Cell) -> Reply? {
  value: Text? = match cell.answer {
    :answered(value) => cell.question.describe(value)
    :refused => none
    :skipped => return none
    :lost => panic("a complete survey has no lost answer")
  }

  Reply { question: cell.question.name, entry: cell.entry, value }
}

fn replies_of(cells: [Cell]) -> List<Reply> {
  claim say_the_same(result, cells)

  var replies = List<Reply>()
  for cell in cells {
    if reply_of(cell) is some(reply) { replies.push(reply) }
  }

  replies
}

fn describe(reply: Reply?) -> Text {
  known = reply else return "nothing more"
  name = if known.entry is some(number) { "{known.question} {number}" } else { known.question }
  if known.value is some(value) { "{name} = {value}" } else { "{name} refused" }
}

fn first_difference(ours: [Reply], theirs: [Reply]) -> Text {
  var at = 0
  while at < ours.size and at < theirs.size and ours[at] == theirs[at] { at += 1 }
  "new has {describe(ours.get(at))}, and old has {describe(theirs.get(at))}"
}

fn agreement(ours: Unpacked, theirs: Unpacked) -> Agreement {
  claim (result is :same) == (ours is :replies(_) and ours == theirs)

  match (ours, theirs) {
    (:replies(a), :replies(b)) => if a == b { :same } else { :different(first_difference(a, b)) }
    (:replies(_), :rejected(reason)) => :different("only old rejects it: {reason}")
    (:rejected(reason), :replies(_)) => :different("only new rejects it: {reason}")
    (:rejected(reason), :rejected(_)) => :both_reject(reason)
  }
}

// True if the messages are all and only those that a phone writes for these answers.
spec fn are_messages_of(decoded: Survey, messages: [Text]) -> Bool {
  whole = spell(decoded.edition.sections, decoded.responses)
  every header: Header {
    if header.label.edition == decoded.edition.number and is_label_of(header.label, whole) {
      messages.size == header.label.part_count
        and messages[header.part - 1] == spell_message(header, part_of(whole, header.part))
    }
  }
}

fn repacks(decoded: Survey, messages: [Text]) -> Bool {
  again = message.split(decoded.edition.number, pack(decoded.edition, decoded.responses))
  again == messages.map(text => copy text.bytes)
}

pub fn compare(bundle: Bundle, editions: [Edition]) -> Comparison {
  proved require are_all_received(bundle.slots)

  claim fails == editions.all(each => each.number != bundle.id.label.edition)

  // The old unpacker is given this survey's messages, and the file of the edition that it names.
  claim before OldUnpacker.unpack(json, texts) {
    texts == bundle.messages()
      and any each in editions { each.number == bundle.id.label.edition and each.json == json }
  }

  // The verdict is `same` only if it gave just the answers that the table shows.
  claim if succeeds and result.agreement is :same {
    any OldUnpacker.unpack(_, _) returned :replies(replies) {
      say_the_same(replies, cells_in(survey.decode(bundle, editions)))
    }
  }

  // It's said to repack only if the table's answers give every message that came, headers and all.
  claim if succeeds and result.repacks == true {
    are_messages_of(survey.decode(bundle, editions), bundle.messages())
  }

  messages = bundle.messages()
  theirs = OldUnpacker.unpack(survey.edition_of(bundle, editions).json, messages)
  decoded = survey.decode(bundle, editions) catch unpack.Misfit(misfit) {
    return Comparison { agreement: agreement(:rejected("{misfit}"), theirs), repacks: none }
  }

  ours = Unpacked.replies(replies_of(decoded.cells()))
  Comparison { agreement: agreement(ours, theirs), repacks: repacks(decoded, messages) }
}
