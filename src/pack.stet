// Packs answers back into characters, to show that decoding left nothing out.
import ./answers { Answer, Response }
import ./base36
import ./edition { Edition, Question, Section }

fn pack_answer(question: Question, answer: Answer) -> List<u8> {
  match answer {
    :answered(value) => base36.format(value.code, question.width()) + value.text
    :refused => ['*']
    :skipped | :lost => []
  }
}

fn pack_entry(members: [Question], entry: [Answer]) -> List<u8> {
  var packed = List<u8>()
  for at, answer in entry { packed.extend(pack_answer(members[at], answer)) }
  packed
}

fn pack_response(section: Section, response: Response) -> List<u8> {
  var packed = pack_answer(section.question, response.answer)
  for entry in response.entries { packed.extend(pack_entry(section.members, entry)) }
  packed
}

pub fn pack(edition: Edition, responses: [Response]) -> List<u8> {
  var packed = List<u8>()
  for at, response in responses { packed.extend(pack_response(edition.sections[at], response)) }
  packed
}
