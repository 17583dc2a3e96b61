// `table`, with a row for each answer.
import ../answers { Cell }
import ../bundle { SurveyId }
import ../edition { in_words }
import ../sheet { Row, Sheet, row_about }
import ../survey { Survey, cells_in }

// The status has its own column, so that no text that a monitor types can pass for one.
fn status_and_value(cell: Cell) -> (Text, Text) {
  match cell.answer {
    :answered(value) => ("answered", cell.question.describe(value))
    :refused => ("refused", "")
    :skipped => ("skipped", "")
    :lost => ("lost", "")
  }
}

spec fn answer_row(id: SurveyId, cell: Cell) -> Row {
  entry: [u8] = if cell.entry is some(number) { signed_decimal(number) } else { "" }
  (status, value): ([u8], [u8]) = match cell.answer {
    :answered(value) => ("answered", in_words(cell.question, value))
    :refused => ("refused", "")
    :skipped => ("skipped", "")
    :lost => ("lost", "")
  }

  row_about(id, [cell.question.name.bytes, entry, status, value])
}

spec fn answer_rows(survey: Survey) -> [Row] {
  cells_in(survey).map(cell => answer_row(survey.id, cell))
}

fn write_answer_row(edit out: Sheet, id: SurveyId, cell: Cell) {
  claim out.rows == old out.rows + [answer_row(id, cell)]

  entry = if cell.entry is some(number) { "{number}" } else { "" }
  (status, value) = status_and_value(cell)
  out.add_about(id, [cell.question.name, entry, status, value])
}

pub fn long_table(surveys: [Survey]) -> Sheet {
  // Each answer is listed once, with its own survey, question, entry, status and value.
  claim result.rows == surveys.flat_map(answer_rows)

  var out = Sheet(["sender", "survey", "edition", "question", "entry", "status", "value"])
  for at, survey in surveys {
    invariant out.rows == surveys[..at].flat_map(answer_rows)

    spec before = out.rows
    for index, cell in survey.cells() {
      invariant out.rows == before + answer_rows(survey)[..index]

      write_answer_row(edit out, survey.id, cell)
    }
  }

  out
}
