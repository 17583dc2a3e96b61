// What's true of a summary while it's being made, a question and then an answer at a time.
part of summary

spec fn Topic.lists_only(self, all: [Asked]) -> Bool {
  not @editions.is_empty() and every number in @editions {
    any asked in all {
      asked.number == number and is_about(asked.question, @name, @options)
    }
  }
}

spec fn are_topics_named(name: Text, named: [Topic], all: [Asked], cells: [Cell]) -> Bool {
  named.all_distinct(topic => topic.options) and every topic in named {
    topic.name == name and topic.lists_only(all) and topic.counts(cells)
  }
}

spec fn asks(survey: Survey, asked: Asked) -> Bool {
  survey.edition.number == asked.number
    and questions_in(survey.edition.sections).has(asked.question)
}

spec fn has_questions_of(edition: Edition, all: [Asked]) -> Bool {
  every question in questions_in(edition.sections) {
    all.has(Asked { number: edition.number, question })
  }
}

proof fn one_more_cell(cells: [Cell], cell: Cell) {
  claim every name: Text {
    every options: List<Text> {
      answers_about(name, options, cells + [cell])
        == answers_about(name, options, cells)
          + if is_about(cell.question, name, options) { [cell.answer] } else { [] }
    }
  }
}
