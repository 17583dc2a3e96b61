// The table with a row for each survey, and a column for each question outside any group.
import ./answers { Answer }
import ./edition { Edition, Question }
import ./sheet { Sheet }
import ./survey { Survey, editions_in_use, share_editions }

// Returns the names that head the questions' columns, in order.
fn columns_of(editions: [Edition]) -> Set<Text> {
  Set.of(editions.flat_map(edition => edition.sections.map(section => section.question.name)))
}

// There's no status column here, so an answer that's one of the statuses' words is put in double
// quotes, which no text that a monitor types can have.
fn cell_of(question: Question, answer: Answer) -> Text {
  match answer {
    :answered(value) => {
      words = question.describe(value)
      if words is "refused" | "skipped" | "lost" { "\"{words}\"" } else { words }
    }
    :refused => "refused"
    :skipped => "skipped"
    :lost => "lost"
  }
}

fn cells_under(columns: Set<Text>, survey: Survey) -> List<Text> {
  var cells = List.filled(columns.size, Text(""))
  for at, section in survey.edition.sections {
    column = columns.position(section.question.name) else panic("each question has a column")
    cells[column] = cell_of(section.question, survey.responses[at].answer)
  }

  cells
}

pub fn wide_table(surveys: [Survey]) -> Sheet {
  proved require share_editions(surveys)

  columns = columns_of(editions_in_use(surveys))
  var out = Sheet(["sender", "survey", "edition"] + columns.keys())
  for survey in surveys { out.add_about(survey.id, cells_under(columns, survey)) }
  out
}
