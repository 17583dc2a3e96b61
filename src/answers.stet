// What's known of a survey's answers, and which questions those answers lead to.
import ./edition { Edition, Question, Section, Source, Test, Value, allows, passes, questions_in }

// `lost` also covers a question that may have been skipped, if the answer that decides is lost.
pub type Answer = answered(Value) | refused | skipped | lost

// The answers to one section. A group that was answered has an entry for each repeat, and an entry
// has an answer for each of the group's members.
pub data Response { answer: Answer, entries: List<List<Answer>> = [] }

pub spec fn has_lost(response: Response) -> Bool {
  response.answer is :lost or any entry in response.entries { entry.has(:lost) }
}

pub spec fn answer_fits(question: Question, answer: Answer) -> Bool {
  if answer is :answered(value) { allows(question, value) } else { true }
}

pub spec fn entry_fits(members: [Question], entry: [Answer]) -> Bool {
  entry.size == members.size and every at, answer in entry { answer_fits(members[at], answer) }
}

pub spec fn entry_count(question: Question, answer: Answer) -> Int {
  if question.kind is :group and answer is :answered(count) { count.code } else { 0 }
}

pub spec fn response_fits(section: Section, response: Response) -> Bool {
  answer_fits(section.question, response.answer)
    and response.entries.size == entry_count(section.question, response.answer)
    and every entry in response.entries { entry_fits(section.members, entry) }
}

// True if there's one answer for each question, in each entry too, and the question allows it.
pub spec fn fits(sections: [Section], responses: [Response]) -> Bool {
  responses.size == sections.size
    and every at, response in responses { response_fits(sections[at], response) }
}

pub type Branch = asked | skipped | unknown

fn answer_at(source: Source, responses: [Response], entry: [Answer]) -> read Answer {
  match source {
    :section(at) => responses[at].answer
    :member(at) => entry[at]
  }
}

fn branch_of_test(test: Test, answer: Answer) -> Branch {
  match answer {
    :answered(value) => if test.accepted.has(value.code) { :asked } else { :skipped }
    :refused | :skipped => :skipped
    :lost => :unknown
  }
}

spec fn outcome_of(test: Test, responses: [Response], entry: [Answer]) -> Branch {
  answer = match test.source {
    :section(at) => if at < responses.size { responses[at].answer } else { return :unknown }
    :member(at) => if at < entry.size { entry[at] } else { return :unknown }
  }

  if answer is :lost { return :unknown }
  if answer is :answered(value) and passes(value.code, test.accepted) { :asked } else { :skipped }
}

pub spec fn branch_rule(question: Question, responses: [Response], entry: [Answer]) -> Branch {
  if any test in question.when { outcome_of(test, responses, entry) is :skipped } {
    return :skipped
  }

  if every test in question.when { outcome_of(test, responses, entry) is :asked } {
    :asked
  } else {
    :unknown
  }
}

pub spec fn is_as_asked(taken: Branch, answer: Answer) -> Bool {
  match answer {
    :answered(_) | :refused => taken is :asked
    :skipped => taken is :skipped
    :lost => false
  }
}

pub spec fn entry_is_filled_in(members: [Question], earlier: [Response], entry: [Answer]) -> Bool {
  entry.size <= members.size and every at, answer in entry {
    answer_fits(members[at], answer)
      and is_as_asked(branch_rule(members[at], earlier, entry[..at]), answer)
  }
}

pub spec fn response_is_filled_in(
  section: Section,
  earlier: [Response],
  response: Response,
) -> Bool {
  response_fits(section, response)
    and is_as_asked(branch_rule(section.question, earlier, []), response.answer)
    and every entry in response.entries { entry_is_filled_in(section.members, earlier, entry) }
}

// A valid survey, as a monitor fills it in: each question that the earlier answers lead to is
// answered or refused, and the others are skipped.
pub spec fn is_filled_in(sections: [Section], responses: [Response]) -> Bool {
  responses.size == sections.size and every at, response in responses {
    response_is_filled_in(sections[at], responses[..at], response)
  }
}

// Says whether a question was asked, given the earlier responses and its entry's earlier answers.
// One failed test settles it, even if another's answer is lost.
pub fn branch(question: Question, responses: [Response], entry: [Answer]) -> Branch {
  claim result == branch_rule(question, responses, entry)

  var so_far = Branch.asked
  for test in question.when {
    match branch_of_test(test, answer_at(test.source, responses, entry)) {
      :asked => {}
      :skipped => return :skipped
      :unknown => so_far = :unknown
    }
  }

  so_far
}

// One answer with its question. `entry` counts from 1, and is none outside a group.
pub data Cell { question: read Question, entry: Int?, answer: read Answer }

spec fn cells_of_entry(members: [Question], entry: [Answer], number: Int) -> [Cell] {
  range_list(0, min(members.size, entry.size))
    .map(at => Cell { question: members[at], entry: number, answer: entry[at] })
}

spec fn cells_of_response(section: Section, response: Response) -> [Cell] {
  [Cell { question: section.question, entry: none, answer: response.answer }]
    + range_list(0, response.entries.size)
      .flat_map(at => cells_of_entry(section.members, response.entries[at], at + 1))
}

// Each answer once, beside the question that's in the same place in the edition. If the responses
// fit, both sizes in each `min` are the same.
pub spec fn cells_of(sections: [Section], responses: [Response]) -> [Cell] {
  range_list(0, min(sections.size, responses.size))
    .flat_map(at => cells_of_response(sections[at], responses[at]))
}

pub proof fn cells_have_questions(sections: [Section], responses: [Response]) {
  claim every cell in cells_of(sections, responses) { questions_in(sections).has(cell.question) }
}

// Lists a survey's answers in the order of the questionnaire.
pub fn cells(edition: Edition, responses: [Response]) -> List<Cell> {
  proved require fits(edition.sections, responses)

  claim result == cells_of(edition.sections, responses)

  var all = List<Cell>()
  for at, section in edition.sections {
    invariant all
      == range_list(0, at).flat_map(i => cells_of_response(edition.sections[i], responses[i]))

    all.push(Cell { question: section.question, entry: none, answer: responses[at].answer })
    spec before_entries = all
    for index, entry in responses[at].entries {
      invariant all
        == before_entries + range_list(0, index)
          .flat_map(i => cells_of_entry(section.members, responses[at].entries[i], i + 1))

      spec before_entry = all
      for position, question in section.members {
        invariant all
          == before_entry + cells_of_entry(section.members, entry, index + 1)[..position]

        all.push(Cell { question, entry: index + 1, answer: entry[position] })
      }
    }
  }

  all
}
