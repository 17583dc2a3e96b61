// Checks a complete survey against the old unpacker, and against its own messages.
import ./answers { Cell }
import ./bundle { Bundle }
import ./edition { Edition }
import ./message
import ./old_unpacker { OldUnpacker, Reading, Reply }
import ./pack { pack }
import ./survey { Survey }
import ./unpack

pub type Agreement = same | different(detail: Text) | both_reject(detail: Text)

// `repacks` is none if the survey couldn't be decoded.
pub data Comparison { agreement: Agreement, repacks: Bool? }

pub fn Comparison.is_clean(self) -> Bool { @agreement is :same and @repacks == true }

// The old unpacker leaves out a skipped question.
fn reply_of(cell: Cell) -> Reply? {
  value: Text? = match cell.answer {
    :answered(value) => cell.question.describe(value)
    :refused => none
    :skipped => return none
    :lost => panic("a complete survey has no lost answer")
  }

  Reply { question: cell.question.name, entry: cell.entry, value }
}

fn describe(reply: Reply?) -> Text {
  known = reply else return "nothing more"
  name = if known.entry is some(number) { "{known.question} {number}" } else { known.question }
  if known.value is some(value) { "{name} = {value}" } else { "{name} refused" }
}

fn first_difference(ours: [Reply], theirs: [Reply]) -> Text {
  var at = 0
  while at < ours.size and at < theirs.size and ours[at] == theirs[at] { at += 1 }
  "new has {describe(ours.get(at))}, and old has {describe(theirs.get(at))}"
}

fn agreement(ours: Reading, theirs: Reading) -> Agreement {
  claim (result is :same) == (ours is :replies(_) and ours == theirs)

  match (ours, theirs) {
    (:replies(a), :replies(b)) => if a == b { :same } else { :different(first_difference(a, b)) }
    (:replies(_), :rejected(reason)) => :different("only old rejects it: {reason}")
    (:rejected(reason), :replies(_)) => :different("only new rejects it: {reason}")
    (:rejected(reason), :rejected(_)) => :both_reject(reason)
  }
}

fn repacks(decoded: Survey, messages: [Text]) -> Bool {
  again = message.split(decoded.edition.number, pack(decoded.edition, decoded.responses))
  again == messages.map(text => copy text.bytes)
}

// The bundle has to be complete.
pub fn compare(bundle: Bundle, editions: [Edition]) -> Comparison {
  messages = bundle.messages()
  theirs = OldUnpacker.unpack(survey.edition_of(bundle, editions).json, messages)
  decoded = survey.decode(bundle, editions) catch unpack.Misfit(misfit) {
    return Comparison { agreement: agreement(:rejected("{misfit}"), theirs), repacks: none }
  }

  ours = Reading.replies(decoded.cells().filter_map(reply_of))
  Comparison { agreement: agreement(ours, theirs), repacks: repacks(decoded, messages) }
}
