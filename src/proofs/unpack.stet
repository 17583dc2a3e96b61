// Proves that nothing is guessed. The `reads_` functions say how each answer follows from the
// characters that were left, and the code is proved to meet them. The lemmas then compare a reading
// of a survey's start with a reading of all of it, an answer at a time. What's left of the start is
// always a prefix of what's left of the whole, since a lost answer leaves nothing.
part of unpack

spec fn is_cut_short(question: Question, rest: [u8]) -> Bool {
  width = code_width(question)
  if rest.first() == '*' { return false }
  rest.size < width
    or (question.kind is :text and rest.size < width + base36.value_of(rest[..width]))
}

spec fn reads_value(question: Question, rest: [u8], value: Value) -> Bool {
  width = code_width(question)
  end = if question.kind is :text { width + value.code } else { width }
  end <= rest.size
    and base36.are_digits(rest[..width])
    and allows(question, value)
    and value.code == base36.value_of(rest[..width])
    and value.text == rest[width..end]
}

spec fn reads_answer(question: Question, taken: Branch, rest: [u8], answer: Answer) -> Bool {
  match answer {
    :answered(value) => taken is :asked and reads_value(question, rest, value)
    :refused => taken is :asked and rest.first() == '*'
    :skipped => taken is :skipped
    :lost => taken is :unknown or (taken is :asked and is_cut_short(question, rest))
  }
}

spec fn after_answer(question: Question, rest: [u8], answer: Answer) -> [u8] {
  match answer {
    :answered(value) => rest[min(code_width(question) + value.text.size, rest.size)..]
    :refused => rest[min(1, rest.size)..]
    :skipped => rest
    :lost => []
  }
}

spec fn after_entry(members: [Question], rest: [u8], entry: [Answer]) -> [u8] {
  last = entry.size - 1
  if last < 0 or last >= members.size { return rest }
  after_answer(members[last], after_entry(members, rest, entry[..last]), entry[last])
}

spec fn reads_entry(members: [Question], earlier: [Response], rest: [u8], entry: [Answer]) -> Bool {
  last = entry.size - 1
  if last < 0 { return true }
  if last >= members.size { return false }
  taken = branch_rule(members[last], earlier, entry[..last])
  reads_entry(members, earlier, rest, entry[..last])
    and reads_answer(members[last], taken, after_entry(members, rest, entry[..last]), entry[last])
}

spec fn after_entries(members: [Question], rest: [u8], entries: [List<Answer>]) -> [u8] {
  last = entries.size - 1
  if last < 0 { return rest }
  after_entry(members, after_entries(members, rest, entries[..last]), entries[last])
}

spec fn reads_entries(
  members: [Question],
  earlier: [Response],
  rest: [u8],
  entries: [List<Answer>],
) -> Bool {
  last = entries.size - 1
  if last < 0 { return true }
  reads_entries(members, earlier, rest, entries[..last])
    and entries[last].size == members.size
    and reads_entry(members, earlier, after_entries(members, rest, entries[..last]), entries[last])
}

spec fn after_response(section: Section, rest: [u8], response: Response) -> [u8] {
  after_entries(
    section.members,
    after_answer(section.question, rest, response.answer),
    response.entries,
  )
}

spec fn reads_response(
  section: Section,
  earlier: [Response],
  rest: [u8],
  response: Response,
) -> Bool {
  question = section.question
  reads_answer(question, branch_rule(question, earlier, []), rest, response.answer)
    and response.entries.size == entry_count(question, response.answer)
    and reads_entries(
      section.members,
      earlier,
      after_answer(question, rest, response.answer),
      response.entries,
    )
}

spec fn after_responses(sections: [Section], rest: [u8], responses: [Response]) -> [u8] {
  last = responses.size - 1
  if last < 0 or last >= sections.size { return rest }
  after_response(
    sections[last],
    after_responses(sections, rest, responses[..last]),
    responses[last],
  )
}

spec fn reads_responses(sections: [Section], rest: [u8], responses: [Response]) -> Bool {
  last = responses.size - 1
  if last < 0 { return true }
  if last >= sections.size { return false }
  earlier = responses[..last]
  reads_responses(sections, rest, earlier)
    and reads_response(
      sections[last],
      earlier,
      after_responses(sections, rest, earlier),
      responses[last],
    )
}

proof fn entry_is_not_guessed(
  members: [Question],
  earlier: [Response],
  true_earlier: [Response],
  start: [u8],
  whole: [u8],
  entry: [Answer],
  truth: [Answer],
) {
  require start.is_prefix_of(whole), survey_agrees(earlier, true_earlier)
  require entry.size == truth.size, not truth.has(:lost)
  require reads_entry(members, earlier, start, entry),
    reads_entry(members, true_earlier, whole, truth)

  claim entry_agrees(entry, truth)
  claim if start == whole and earlier == true_earlier { entry == truth }
  claim after_entry(members, start, entry).is_prefix_of(after_entry(members, whole, truth))

  last = entry.size - 1
  if last >= 0 {
    entry_is_not_guessed(members, earlier, true_earlier, start, whole, entry[..last], truth[..last])
  }
}

proof fn entries_are_not_guessed(
  members: [Question],
  earlier: [Response],
  true_earlier: [Response],
  start: [u8],
  whole: [u8],
  entries: [List<Answer>],
  truth: [List<Answer>],
) {
  require start.is_prefix_of(whole), survey_agrees(earlier, true_earlier)
  require entries.size == truth.size, every entry in truth { not entry.has(:lost) }
  require reads_entries(members, earlier, start, entries),
    reads_entries(members, true_earlier, whole, truth)

  claim every at, entry in entries { entry_agrees(entry, truth[at]) }
  claim if start == whole and earlier == true_earlier { entries == truth }
  claim after_entries(members, start, entries).is_prefix_of(after_entries(members, whole, truth))

  last = entries.size - 1
  if last >= 0 {
    entries_are_not_guessed(
      members,
      earlier,
      true_earlier,
      start,
      whole,
      entries[..last],
      truth[..last],
    )
    entry_is_not_guessed(
      members,
      earlier,
      true_earlier,
      after_entries(members, start, entries[..last]),
      after_entries(members, whole, truth[..last]),
      entries[last],
      truth[last],
    )
  }
}

proof fn response_is_not_guessed(
  section: Section,
  earlier: [Response],
  true_earlier: [Response],
  start: [u8],
  whole: [u8],
  response: Response,
  truth: Response,
) {
  require start.is_prefix_of(whole), survey_agrees(earlier, true_earlier), not has_lost(truth)
  require reads_response(section, earlier, start, response),
    reads_response(section, true_earlier, whole, truth)

  claim response_agrees(response, truth)
  claim if start == whole and earlier == true_earlier { response == truth }
  claim after_response(section, start, response).is_prefix_of(after_response(section, whole, truth))

  question = section.question
  if response.answer is not :lost {
    entries_are_not_guessed(
      section.members,
      earlier,
      true_earlier,
      after_answer(question, start, response.answer),
      after_answer(question, whole, truth.answer),
      response.entries,
      truth.entries,
    )
  }
}

proof fn responses_are_not_guessed(
  sections: [Section],
  start: [u8],
  whole: [u8],
  responses: [Response],
  truth: [Response],
) {
  require start.is_prefix_of(whole), responses.size == truth.size
  require every response in truth { not has_lost(response) }
  require reads_responses(sections, start, responses), reads_responses(sections, whole, truth)

  claim survey_agrees(responses, truth)
  claim if start == whole { responses == truth }
  claim after_responses(sections, start, responses)
    .is_prefix_of(after_responses(sections, whole, truth))

  last = responses.size - 1
  if last >= 0 {
    responses_are_not_guessed(sections, start, whole, responses[..last], truth[..last])
    response_is_not_guessed(
      sections[last],
      responses[..last],
      truth[..last],
      after_responses(sections, start, responses[..last]),
      after_responses(sections, whole, truth[..last]),
      responses[last],
      truth[last],
    )
  }
}
