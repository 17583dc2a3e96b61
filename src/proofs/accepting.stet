// Proves that a valid survey isn't refused, and nor is its start. The code is proved to fail only
// where some answers can be read and a bad one comes next, or where the characters end wrongly. The
// lemmas show that those answers would be the survey's own, and so would the one after them.
part of unpack

spec fn is_bad_answer(question: Question, taken: Branch, rest: [u8]) -> Bool {
  width = code_width(question)
  if taken is not :asked or rest.first() == '*' or rest.size < width { return false }
  code = base36.value_of(rest[..width])
  if not base36.are_digits(rest[..width]) or not (0 <= code <= question.largest_code) {
    return true
  }

  question.kind is :text
    and width + code <= rest.size
    and not every c in rest[width..width + code] { is_text_character(c) }
}

spec fn entry_stops_after(
  members: [Question],
  earlier: [Response],
  rest: [u8],
  entry: [Answer],
) -> Bool {
  next = members.get(entry.size) else return false
  reads_entry(members, earlier, rest, entry)
    and is_bad_answer(next, branch_rule(next, earlier, entry), after_entry(members, rest, entry))
}

spec fn has_bad_member(members: [Question], earlier: [Response], rest: [u8]) -> Bool {
  any entry: List<Answer> { entry_stops_after(members, earlier, rest, entry) }
}

spec fn group_stops_after(
  members: [Question],
  earlier: [Response],
  rest: [u8],
  entries: [List<Answer>],
) -> Bool {
  reads_entries(members, earlier, rest, entries)
    and has_bad_member(members, earlier, after_entries(members, rest, entries))
}

spec fn response_stops_after(
  section: Section,
  earlier: [Response],
  rest: [u8],
  answer: Answer,
  entries: [List<Answer>],
) -> Bool {
  question = section.question
  reads_answer(question, branch_rule(question, earlier, []), rest, answer)
    and entries.size < entry_count(question, answer)
    and group_stops_after(section.members, earlier, after_answer(question, rest, answer), entries)
}

spec fn is_bad_response(section: Section, earlier: [Response], rest: [u8]) -> Bool {
  is_bad_answer(section.question, branch_rule(section.question, earlier, []), rest)
    or any answer: Answer {
      any entries: List<List<Answer>> {
        response_stops_after(section, earlier, rest, answer, entries)
      }
    }
}

spec fn survey_stops_after(sections: [Section], rest: [u8], responses: [Response]) -> Bool {
  next = sections.get(responses.size) else return false
  reads_responses(sections, rest, responses)
    and is_bad_response(next, responses, after_responses(sections, rest, responses))
}

spec fn has_bad_response(sections: [Section], characters: [u8]) -> Bool {
  any responses: List<Response> { survey_stops_after(sections, characters, responses) }
}

spec fn ends_wrongly_after(
  sections: [Section],
  characters: [u8],
  is_complete: Bool,
  responses: [Response],
) -> Bool {
  ran_out = any response in responses { has_lost(response) }
  responses.size == sections.size
    and reads_responses(sections, characters, responses)
    and if is_complete {
      ran_out or not after_responses(sections, characters, responses).is_empty()
    } else {
      not ran_out and spell(sections, responses).is_prefix_of(characters)
    }
}

spec fn ends_wrongly(sections: [Section], characters: [u8], is_complete: Bool) -> Bool {
  any responses: List<Response> {
    ends_wrongly_after(sections, characters, is_complete, responses)
  }
}

proof fn entry_goes_on(
  members: [Question],
  earlier: [Response],
  true_earlier: [Response],
  start: [u8],
  whole: [u8],
  entry: [Answer],
  truth: [Answer],
) {
  require start.is_prefix_of(whole), survey_agrees(earlier, true_earlier)
  require entry.size < truth.size,
    not truth.has(:lost),
    reads_entry(members, true_earlier, whole, truth)
  decreases truth.size

  claim not entry_stops_after(members, earlier, start, entry)

  last = truth.size - 1
  if entry.size < last {
    entry_goes_on(members, earlier, true_earlier, start, whole, entry, truth[..last])
  } else if reads_entry(members, earlier, start, entry) {
    entry_is_not_guessed(members, earlier, true_earlier, start, whole, entry, truth[..last])
  }
}

proof fn group_goes_on(
  members: [Question],
  earlier: [Response],
  true_earlier: [Response],
  start: [u8],
  whole: [u8],
  entries: [List<Answer>],
  truth: [List<Answer>],
) {
  require start.is_prefix_of(whole), survey_agrees(earlier, true_earlier)
  require entries.size < truth.size, every entry in truth { not entry.has(:lost) }
  require reads_entries(members, true_earlier, whole, truth)
  decreases truth.size

  claim not group_stops_after(members, earlier, start, entries)

  last = truth.size - 1
  if entries.size < last {
    group_goes_on(members, earlier, true_earlier, start, whole, entries, truth[..last])
  } else if reads_entries(members, earlier, start, entries) {
    entries_are_not_guessed(members, earlier, true_earlier, start, whole, entries, truth[..last])
    rest = after_entries(members, start, entries)
    true_rest = after_entries(members, whole, truth[..last])
    prove every entry: List<Answer> { not entry_stops_after(members, earlier, rest, entry) } by {
      if entry.size < members.size {
        entry_goes_on(members, earlier, true_earlier, rest, true_rest, entry, truth[last])
      }
    }
  }
}

proof fn response_is_not_bad(
  section: Section,
  earlier: [Response],
  true_earlier: [Response],
  start: [u8],
  whole: [u8],
  truth: Response,
) {
  require start.is_prefix_of(whole), survey_agrees(earlier, true_earlier)
  require not has_lost(truth), reads_response(section, true_earlier, whole, truth)

  claim not is_bad_response(section, earlier, start)

  question = section.question
  taken = branch_rule(question, earlier, [])
  prove every answer: Answer {
    every entries: List<List<Answer>> {
      not response_stops_after(section, earlier, start, answer, entries)
    }
  } by {
    if reads_answer(question, taken, start, answer)
        and entries.size < entry_count(question, answer) {
      group_goes_on(
        section.members,
        earlier,
        true_earlier,
        after_answer(question, start, answer),
        after_answer(question, whole, answer),
        entries,
        truth.entries,
      )
    }
  }
}

proof fn survey_goes_on(
  sections: [Section],
  start: [u8],
  whole: [u8],
  responses: [Response],
  truth: [Response],
) {
  require start.is_prefix_of(whole), responses.size < truth.size
  require reads_responses(sections, whole, truth),
    every response in truth { not has_lost(response) }
  decreases truth.size

  claim not survey_stops_after(sections, start, responses)

  last = truth.size - 1
  if responses.size < last {
    survey_goes_on(sections, start, whole, responses, truth[..last])
  } else if reads_responses(sections, start, responses) {
    responses_are_not_guessed(sections, start, whole, responses, truth[..last])
    response_is_not_bad(
      sections[last],
      responses,
      truth[..last],
      after_responses(sections, start, responses),
      after_responses(sections, whole, truth[..last]),
      truth[last],
    )
  }
}

proof fn survey_is_not_refused(sections: [Section], start: [u8], truth: [Response]) {
  spec whole = spell(sections, truth)

  require is_filled_in(sections, truth), start.is_prefix_of(whole)

  claim not has_bad_response(sections, start)
  claim not ends_wrongly(sections, start, start == whole)

  responses_read_back(sections, truth, [])
  prove every responses: List<Response> { not survey_stops_after(sections, start, responses) } by {
    if responses.size < sections.size { survey_goes_on(sections, start, whole, responses, truth) }
  }

  prove every responses: List<Response> {
    not ends_wrongly_after(sections, start, start == whole, responses)
  } by {
    if responses.size == sections.size and reads_responses(sections, start, responses) {
      responses_are_not_guessed(sections, start, whole, responses, truth)
      if every response in responses { not has_lost(response) } { prove responses == truth }
    }
  }
}
