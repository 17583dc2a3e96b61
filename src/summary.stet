// Adds up the surveys, question by question.
import ./edition { Question }
import ./survey { Survey }
import ./tally { Tally }

// One question, in all the editions that give it the same name and the same options. If they were
// pooled across different options, a new option's rate would count people who weren't offered it.
pub data Topic { name: Text, options: List<Text>, editions: List<edition.Number>, tally: Tally }

fn add_question(edit topics: List<Topic>, question: Question, number: edition.Number) {
  options: List<Text> = if question.kind is :choice(names) { names } else { [] }
  if edit topics.first_where(topic => topic.options == options) is some(topic) {
    topic.editions.push(number)
  } else {
    tally = Tally(options.size)
    topics.push(Topic { name: question.name, options, editions: [number], tally })
  }
}

// Returns empty topics by name, for the editions that these surveys use.
fn topics_of(surveys: [Survey]) -> Map<Text, List<Topic>> {
  var topics = Map<Text, List<Topic>>()
  for number in Set.of(surveys.map(each => each.edition.number)).keys().sorted() {
    user = surveys.first_where(each => each.edition.number == number) else panic("it's in use")
    for question in edition.list_questions(user.edition.sections) {
      add_question(edit topics.get_or_insert(question.name, []), question, number)
    }
  }

  topics
}

pub fn summarize(surveys: [Survey]) -> List<Topic> {
  var topics = topics_of(surveys)
  for survey in surveys {
    for cell in survey.cells() {
      edit named = topics.get(cell.question.name) else panic("each question has a topic")
      edit topic = named.first_where(each => each.editions.has(survey.edition.number))
        else panic("each of its editions has one")
      topic.tally.add(cell.answer)
    }
  }

  topics.values().flat_map(named => named)
}
