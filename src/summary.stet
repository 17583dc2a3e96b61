// Adds up the surveys, question by question.
part proofs/summary

import ./answers { Answer, Cell, cells_have_questions }
import ./edition { Edition, Question, list_questions, questions_in }
import ./survey { Survey, cells_in, editions_in_use, share_editions }
import ./tally { Tally }

// What makes two questions one topic. If they were pooled across different options, a new option's
// rate would count people who weren't offered it. Across different groups, it would add households
// to wells. `options` is empty if the question isn't a choice.
pub data TopicKey { name: Text, group: Text?, options: List<Text> }

fn TopicKey.of(question: Question) -> TopicKey {
  options: List<Text> = if question.kind is :choice(names) { names } else { [] }
  TopicKey { name: question.name, group: question.group, options }
}

// One question, in all the editions that give it the same key.
pub data Topic { key: TopicKey, editions: List<edition.Number>, tally: Tally }

pub spec fn is_about(question: Question, key: TopicKey) -> Bool {
  question.name == key.name
    and question.group == key.group
    and if question.kind is :choice(names) { names == key.options } else { key.options.is_empty() }
}

spec fn answers_about(key: TopicKey, cells: [Cell]) -> [Answer] {
  cells.filter(cell => is_about(cell.question, key)).map(cell => cell.answer)
}

// Each of the topic's own answers is counted once, as what it is, and no other is.
pub spec fn Topic.counts(self, cells: [Cell]) -> Bool {
  @tally.chosen.size == @key.options.size and @tally.counts(answers_about(@key, cells))
}

// A question, and the number of an edition that has it.
spec data Asked { number: edition.Number, question: Question }

spec fn Topic.lists(self, asked: Asked) -> Bool {
  is_about(asked.question, @key) and @editions.has(asked.number)
}

spec fn Topic.is_asked_in(self, surveys: [Survey]) -> Bool {
  not @editions.is_empty() and every number in @editions {
    any survey in surveys {
      survey.edition.number == number
        and any question in questions_in(survey.edition.sections) { is_about(question, @key) }
    }
  }
}

// Each question of each survey has one topic, which lists its edition. A topic lists no other
// editions, and counts just its own answers.
pub spec fn sum_up(topics: [Topic], surveys: [Survey]) -> Bool {
  topics.all_distinct(topic => topic.key)
    and every survey in surveys {
      every question in questions_in(survey.edition.sections) {
        any topic in topics {
          topic.lists(Asked { number: survey.edition.number, question })
        }
      }
    }
    and every topic in topics {
      topic.counts(surveys.flat_map(cells_in)) and topic.is_asked_in(surveys)
    }
}

// The topics by name. For proofs alone, it also keeps the questions and the answers it was given.
type Summary {
  topics: Map<Text, List<Topic>> = Map(),
  asked: ProofOnly<[Asked]> = proof_only([]),
  counted: ProofOnly<[Cell]> = proof_only([]),
}
  claim every name, named in @topics { are_topics_named(name, named, @asked, @counted) }
  claim every asked in @asked {
    @topics.get(asked.question.name) is some(named) and any topic in named { topic.lists(asked) }
  }

// Lists the edition under the topic that has this key, which is new if there's none yet.
fn list_edition(edit topics: List<Topic>, take key: TopicKey, number: edition.Number) {
  if edit topics.first_where(topic => topic.key == key) is some(topic) {
    topic.editions.push(number)
  } else {
    tally = Tally(key.options.size)
    topics.push(Topic { key, editions: [number], tally })
  }
}

fn Summary.add_question(edit self, question: Question, number: edition.Number) {
  proved require @counted.is_empty()

  claim @asked == old @asked + [Asked { number, question }] and @counted.is_empty()

  list_edition(edit @topics.get_or_insert(question.name, []), TopicKey.of(question), number)
  @asked = proof_only(@asked + [Asked { number, question }])
}

fn Summary.count(edit self, cell: Cell, number: edition.Number) {
  proved require every asked in @asked {
    if asked.number == number and asked.question.name == cell.question.name {
      asked.question == cell.question
    }
  }

  claim @counted == old @counted + [cell] and @asked == old @asked

  proof one_more_cell(@counted, cell)
  edit named = @topics.get(cell.question.name) else panic("each question has a topic")
  edit topic =
    named.first_where(each => each.editions.has(number)) else panic("each of its editions has one")
  prove is_about(cell.question, topic.key)
  spec answers = answers_about(topic.key, @counted)
  prove topic.tally.counts(answers)
  topic.tally.add(cell.answer)
  prove topic.tally.counts(answers + [cell.answer])
  prove topic.counts(@counted + [cell])
  prove every other in named { other.counts(@counted + [cell]) }
  @counted = proof_only(@counted + [cell])
}

fn Summary.add_edition(edit self, edition: Edition) {
  proved require @counted.is_empty()

  spec added =
    questions_in(edition.sections).map(question => Asked { number: edition.number, question })
  claim @asked == old @asked + added and @counted.is_empty()

  for question in list_questions(edition.sections) { @add_question(question, edition.number) }
}

// Returns empty topics, for the editions that these surveys use.
fn topics_of(surveys: [Survey]) -> Summary {
  proved require share_editions(surveys)

  claim result.counted.is_empty()
  claim every asked in result.asked {
    any survey in surveys { asks(survey, asked) }
  }

  claim every survey in surveys { has_questions_of(survey.edition, result.asked) }

  var summary = Summary {}
  editions = editions_in_use(surveys)
  for at, edition in editions {
    invariant every earlier in editions[..at] { has_questions_of(earlier, summary.asked) }

    summary.add_edition(edition)
  }

  summary
}

fn Summary.count_survey(edit self, survey: Survey) {
  proved require every asked in @asked {
    if asked.number == survey.edition.number { asks(survey, asked) }
  }

  claim @counted == old @counted + cells_in(survey) and @asked == old @asked

  proof cells_have_questions(survey.edition.sections, survey.responses)
  for cell in survey.cells() { @count(cell, survey.edition.number) }
}

fn Summary.list(self) -> List<Topic> {
  claim result.all_distinct(topic => topic.key)
  claim every topic in result { topic.lists_only(@asked) and topic.counts(@counted) }
  claim every asked in @asked {
    any topic in result { topic.lists(asked) }
  }

  var all = List<Topic>()
  for _, named in @topics {
    invariant every topic in all {
      not _rest.has(topic.key.name) and topic.lists_only(@asked) and topic.counts(@counted)
    }

    invariant every asked in @asked {
      _rest.has(asked.question.name) or any topic in all { topic.lists(asked) }
    }

    all.extend(named)
  }

  all
}

// True if the edition has a question of this name in the group, or outside any if `group` is none.
spec fn asks_in(edition: Edition, name: Text, group: Text?) -> Bool {
  any section in edition.sections {
    if group is some(group_name) {
      section.question.name == group_name and any member in section.members { member.name == name }
    } else {
      section.question.name == name
    }
  }
}

pub fn summarize(surveys: [Survey]) -> List<Topic> {
  proved require share_editions(surveys)

  claim sum_up(result, surveys)

  // No rate adds households to wells, or to shops: all its editions ask it in the same place.
  claim every topic in result {
    every survey in surveys {
      if topic.editions.has(survey.edition.number) {
        asks_in(survey.edition, topic.key.name, topic.key.group)
      }
    }
  }

  var summary = topics_of(surveys)
  spec asked = summary.asked
  for at, survey in surveys {
    invariant summary.counted == surveys[..at].flat_map(cells_in) and summary.asked == asked

    summary.count_survey(survey)
  }

  prove every survey in surveys { asks_each_in_its_group(survey.edition) } by {
    questions_are_in_their_groups(survey.edition)
  }

  summary.list()
}
