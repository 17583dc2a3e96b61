// `table --wide`, with a row for each survey, and a column for each question outside any group.
part proofs/wide_table

import ../answers { Answer }
import ../edition { Edition, Question, Value, in_words, sections_have_distinct_names }
import ../sheet { Row, Sheet, row_about }
import ../survey { Survey, editions_in_use, share_editions }

spec fn names_asked(editions: [Edition]) -> [Text] {
  editions.flat_map(edition => edition.sections.map(section => section.question.name))
}

// Each name once, where it first appears.
spec fn without_repeats(names: [Text]) -> [Text] {
  last = names.last() else return []
  earlier = names[..names.size - 1]
  without_repeats(earlier) + if earlier.has(last) { [] } else { [last] }
}

// Returns the names that head the questions' columns, in order.
fn columns_of(editions: [Edition]) -> Set<Text> {
  claim result.keys() == without_repeats(names_asked(editions))

  names = editions.flat_map(edition => edition.sections.map(section => section.question.name))
  var columns = Set<Text>()
  for at, name in names {
    invariant columns.keys() == without_repeats(names[..at])
    invariant every other: Text { columns.has(other) == names[..at].has(other) }

    columns.add(name)
  }

  columns
}

spec fn needs_quotes(words: [u8]) -> Bool {
  bare = words.trim_chars(ascii_set(" \"")).lower_ascii()
  bare == "refused" or bare == "skipped" or bare == "lost"
}

spec fn cell_words(question: Question, answer: Answer) -> [u8] {
  match answer {
    :answered(value) => {
      words = in_words(question, value)
      if needs_quotes(words) { ['"'] + words + ['"'] } else { words }
    }
    :refused => "refused"
    :skipped => "skipped"
    :lost => "lost"
  }
}

// True if a reader, or a spreadsheet's filter, would take the cell for a status.
spec fn passes_for_status(cell: [u8]) -> Bool {
  seen = cell.trim_chars(ascii_set(" ")).lower_ascii()
  seen == "refused" or seen == "skipped" or seen == "lost"
}

// There's no status column here, so an answer that looks like a status is put in double quotes. An
// option may have quotes of its own, and then gets another pair, to keep it apart from one without.
fn cell_of(question: Question, answer: Answer) -> Text {
  claim result == cell_words(question, answer)

  // Nothing passes for a status that it doesn't have.
  claim (result == "refused") == (answer is :refused)
  claim (result == "skipped") == (answer is :skipped)
  claim (result == "lost") == (answer is :lost)
  claim if answer is :answered(_) { not passes_for_status(result) }

  match answer {
    :answered(value) => {
      words = question.describe(value)
      proof a_lookalike_needs_quotes(words)
      proof quotes_show(words)
      bare = words.trim_chars(ascii_set(" \"")).lower_ascii()
      if bare is "refused" | "skipped" | "lost" { "\"{words}\"" } else { words }
    }
    :refused => "refused"
    :skipped => "skipped"
    :lost => "lost"
  }
}

// The marks never make one answer look like another, even one to another edition's question.
pub proof fn different_answers_look_different(
  first: Question,
  a: Value,
  second: Question,
  b: Value,
) {
  require in_words(first, a) != in_words(second, b)

  claim cell_words(first, :answered(a)) != cell_words(second, :answered(b))

  // If just one of them got quotes, it still can't equal the other, which would have got some too.
  quoted_needs_quotes_again(in_words(first, a))
  quoted_needs_quotes_again(in_words(second, b))
}

// The survey's own answer to its own question of this name, or a blank if it has no such question
// outside a group.
spec fn cell_under(name: Text, survey: Survey) -> [u8] {
  sections = survey.edition.sections
  at = sections.find_where(section => section.question.name == name) else return ""
  cell_words(sections[at].question, survey.responses[at].answer)
}

fn cells_under(columns: Set<Text>, survey: Survey) -> List<Text> {
  claim result == columns.keys().map(name => cell_under(name, survey))

  var cells = List.filled(columns.size, Text(""))
  proof sections_have_distinct_names(survey.edition.sections)
  for at, section in survey.edition.sections {
    invariant cells.size == columns.size and every column, name in columns.keys() {
      is_done = any earlier in survey.edition.sections[..at] { earlier.question.name == name }
      cells[column] == if is_done { cell_under(name, survey) } else { "" }
    }

    column = columns.position(section.question.name) else panic("each question has a column")
    cells[column] = cell_of(section.question, survey.responses[at].answer)
  }

  cells
}

spec fn wide_row(names: [Text], survey: Survey) -> Row {
  row_about(survey.id, names.map(name => cell_under(name, survey)))
}

pub fn wide_table(surveys: [Survey]) -> Sheet {
  proved require share_editions(surveys)

  // Each survey has one row, in order, and each cell is about the question that heads its column.
  spec names = without_repeats(names_asked(editions_in_use(surveys)))
  claim result.header == ["sender", "survey", "edition"] + names
  claim result.rows == surveys.map(survey => wide_row(names, survey))

  // No row is longer or shorter than the heading.
  claim every row in result.rows { row.size == result.header.size }

  columns = columns_of(editions_in_use(surveys))
  var out = Sheet(["sender", "survey", "edition"] + columns.keys())
  for at, survey in surveys {
    invariant out.rows == surveys[..at].map(earlier => wide_row(names, earlier))

    out.add_about(survey.id, cells_under(columns, survey))
  }

  out
}
