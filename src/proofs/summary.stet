// What's true of a summary while it's being made, a question and then an answer at a time.
part of summary

spec fn Topic.lists_only(self, all: [Asked]) -> Bool {
  not @editions.is_empty() and every number in @editions {
    any asked in all { asked.number == number and is_about(asked.question, @key) }
  }
}

spec fn are_topics_named(name: Text, named: [Topic], all: [Asked], cells: [Cell]) -> Bool {
  named.all_distinct(topic => topic.key) and every topic in named {
    topic.key.name == name and topic.lists_only(all) and topic.counts(cells)
  }
}

spec fn asks(survey: Survey, asked: Asked) -> Bool {
  survey.edition.number == asked.number
    and questions_in(survey.edition.sections).has(asked.question)
}

spec fn has_questions_of(edition: Edition, all: [Asked]) -> Bool {
  every question in questions_in(edition.sections) {
    all.has(Asked { number: edition.number, question })
  }
}

proof fn one_more_cell(cells: [Cell], cell: Cell) {
  claim every key: TopicKey {
    answers_about(key, cells + [cell])
      == answers_about(key, cells) + if is_about(cell.question, key) { [cell.answer] } else { [] }
  }
}

spec fn asks_each_in_its_group(edition: Edition) -> Bool {
  every question in questions_in(edition.sections) {
    asks_in(edition, question.name, question.group)
  }
}

proof fn questions_are_in_their_groups(edition: Edition) { claim asks_each_in_its_group(edition) }
