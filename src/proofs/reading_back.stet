// Proves that the `reads_` functions take a valid survey's spelling back to that survey. Each lemma
// holds whatever characters follow, which is what lets it be used on all but the last answer.
part of unpack

proof fn answer_reads_back(question: Question, taken: Branch, answer: Answer, tail: [u8]) {
  require answer_fits(question, answer), is_as_asked(taken, answer)

  spec spelled = spell_answer(question, answer) + tail
  claim reads_answer(question, taken, spelled, answer)
  claim after_answer(question, spelled, answer) == tail

  if answer is :answered(value) { base36.digits_read_back(value.code, code_width(question)) }
}

proof fn entry_reads_back(members: [Question], earlier: [Response], entry: [Answer], tail: [u8]) {
  require entry_is_filled_in(members, earlier, entry)

  spec spelled = spell_entry(members, entry) + tail
  claim reads_entry(members, earlier, spelled, entry)
  claim after_entry(members, spelled, entry) == tail

  last = entry.size - 1
  if last >= 0 {
    entry_reads_back(
      members,
      earlier,
      entry[..last],
      spell_answer(members[last], entry[last]) + tail,
    )
    answer_reads_back(
      members[last],
      branch_rule(members[last], earlier, entry[..last]),
      entry[last],
      tail,
    )
  }
}

proof fn response_reads_back(
  section: Section,
  earlier: [Response],
  answer: Answer,
  entries: [List<Answer>],
  tail: [u8],
) {
  require answer_fits(section.question, answer)
  require is_as_asked(branch_rule(section.question, earlier, []), answer)
  require every entry in entries {
    entry.size == section.members.size and entry_is_filled_in(section.members, earlier, entry)
  }

  spec spelled = spell_response(section, answer, entries) + tail
  spec after_count = after_answer(section.question, spelled, answer)
  claim reads_answer(section.question, branch_rule(section.question, earlier, []), spelled, answer)
  claim reads_entries(section.members, earlier, after_count, entries)
  claim after_entries(section.members, after_count, entries) == tail

  last = entries.size - 1
  if last < 0 {
    answer_reads_back(section.question, branch_rule(section.question, earlier, []), answer, tail)
  } else {
    response_reads_back(
      section,
      earlier,
      answer,
      entries[..last],
      spell_entry(section.members, entries[last]) + tail,
    )
    entry_reads_back(section.members, earlier, entries[last], tail)
  }
}

proof fn responses_read_back(sections: [Section], responses: [Response], tail: [u8]) {
  require responses.size <= sections.size
  require every at, response in responses {
    response_is_filled_in(sections[at], responses[..at], response)
  }

  spec spelled = spell(sections, responses) + tail
  claim reads_responses(sections, spelled, responses)
  claim after_responses(sections, spelled, responses) == tail

  last = responses.size - 1
  if last >= 0 {
    Response { answer, entries } = responses[last]
    responses_read_back(
      sections,
      responses[..last],
      spell_response(sections[last], answer, entries) + tail,
    )
    response_reads_back(sections[last], responses[..last], answer, entries, tail)
  }
}
