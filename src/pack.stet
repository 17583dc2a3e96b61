// Packs answers back into characters, to show that decoding left nothing out.
import ./answers { Answer, Response, fits }
import ./base36
import ./edition { Edition, Question, Section, code_width }

// These four say what the packed characters are, as FORMAT.md does.
pub spec fn spell_answer(question: Question, answer: Answer) -> [u8] {
  match answer {
    :answered(value) => base36.digits_of(value.code, code_width(question)) + value.text
    :refused => ['*']
    :skipped | :lost => []
  }
}

pub spec fn spell_entry(members: [Question], entry: [Answer]) -> [u8] {
  last = entry.size - 1
  if last < 0 or last >= members.size { return [] }
  spell_entry(members, entry[..last]) + spell_answer(members[last], entry[last])
}

pub spec fn spell_response(section: Section, answer: Answer, entries: [List<Answer>]) -> [u8] {
  last = entries.size - 1
  if last < 0 { return spell_answer(section.question, answer) }
  spell_response(section, answer, entries[..last]) + spell_entry(section.members, entries[last])
}

pub spec fn spell(sections: [Section], responses: [Response]) -> [u8] {
  last = responses.size - 1
  if last < 0 or last >= sections.size { return [] }
  spell(sections, responses[..last])
    + spell_response(sections[last], responses[last].answer, responses[last].entries)
}

fn pack_answer(question: Question, answer: Answer) -> List<u8> {
  claim result == spell_answer(question, answer)

  match answer {
    :answered(value) => base36.format(value.code, question.width()) + value.text
    :refused => ['*']
    :skipped | :lost => []
  }
}

fn pack_entry(members: [Question], entry: [Answer]) -> List<u8> {
  claim result == spell_entry(members, entry)

  var packed = List<u8>()
  for at, answer in entry { packed.extend(pack_answer(members[at], answer)) }

  packed
}

fn pack_response(section: Section, response: Response) -> List<u8> {
  claim result == spell_response(section, response.answer, response.entries)

  var packed = pack_answer(section.question, response.answer)
  for entry in response.entries { packed.extend(pack_entry(section.members, entry)) }

  packed
}

pub fn pack(edition: Edition, responses: [Response]) -> List<u8> {
  proved require fits(edition.sections, responses)

  claim result == spell(edition.sections, responses)
  claim never panics
  claim terminates

  var packed = List<u8>()
  for at, response in responses { packed.extend(pack_response(edition.sections[at], response)) }

  packed
}
