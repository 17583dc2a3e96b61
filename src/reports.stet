// What the commands print, as CSV.
import ./answers { Cell }
import ./bundle { Bundle, SurveyId }
import ./compare { Comparison }
import ./edition { in_words }
import ./sheet { Row, Sheet, row_about }
import ./summary { Topic }
import ./survey { Survey, cells_in, share_editions }

// The status has its own column, so that no text that a monitor types can pass for one.
fn status_and_value(cell: Cell) -> (Text, Text) {
  match cell.answer {
    :answered(value) => ("answered", cell.question.describe(value))
    :refused => ("refused", "")
    :skipped => ("skipped", "")
    :lost => ("lost", "")
  }
}

spec fn answer_row(id: SurveyId, cell: Cell) -> Row {
  entry: [u8] = if cell.entry is some(number) { signed_decimal(number) } else { "" }
  (status, value): ([u8], [u8]) = match cell.answer {
    :answered(value) => ("answered", in_words(cell.question, value))
    :refused => ("refused", "")
    :skipped => ("skipped", "")
    :lost => ("lost", "")
  }

  row_about(id, [cell.question.name.bytes, entry, status, value])
}

spec fn answer_rows(survey: Survey) -> [Row] {
  cells_in(survey).map(cell => answer_row(survey.id, cell))
}

fn write_answer_row(edit out: Sheet, id: SurveyId, cell: Cell) {
  claim out.rows == old out.rows + [answer_row(id, cell)]

  entry = if cell.entry is some(number) { "{number}" } else { "" }
  (status, value) = status_and_value(cell)
  out.add_about(id, [cell.question.name, entry, status, value])
}

pub fn answer_table(surveys: [Survey]) -> Sheet {
  // Each answer is listed once, with its own survey, question, entry, status and value.
  claim result.rows == surveys.flat_map(answer_rows)

  var out = Sheet(["sender", "survey", "edition", "question", "entry", "status", "value"])
  for at, survey in surveys {
    invariant out.rows == surveys[..at].flat_map(answer_rows)

    spec before = out.rows
    for index, cell in survey.cells() {
      invariant out.rows == before + answer_rows(survey)[..index]

      write_answer_row(edit out, survey.id, cell)
    }
  }

  out
}

fn write_topic_row(edit out: Sheet, topic: Topic, option: Text, count: Text, percent: Text) {
  editions = topic.editions.map(number => "{number}").join(" ")
  tally = topic.tally
  counts = [tally.answered, tally.refused, tally.skipped, tally.lost].map(total => "{total}")
  out.add([topic.name, editions, option, count, percent] + counts)
}

// A choice has a row for each option. Any other question has one row, with no rate.
pub fn rates(surveys: [Survey]) -> Sheet {
  proved require share_editions(surveys)

  var out = Sheet([
    "question", "editions", "option", "count", "percent", "answered", "refused", "skipped", "lost",
  ])
  for topic in summary.summarize(surveys) {
    if topic.options.is_empty() { write_topic_row(edit out, topic, "", "", "") }
    for at, option in topic.options {
      percent = if topic.tally.rate(at) is some(rate) { "{rate}" } else { "" }
      write_topic_row(edit out, topic, option, "{topic.tally.chosen[at]}", percent)
    }
  }

  out
}

pub fn comparisons(compared: [(SurveyId, Comparison)]) -> Sheet {
  var out = Sheet(["sender", "survey", "edition", "agreement", "repacks", "detail"])
  for (id, comparison) in compared {
    (agreement, detail): (Text, Text) = match comparison.agreement {
      :same => ("same", "")
      :different(how) => ("different", how)
      :both_reject(why) => ("both reject", why)
    }

    repacks = comparison.repacks.map(does => if does { "yes" } else { "no" }) else ""
    out.add_about(id, [agreement, repacks, detail])
  }

  out
}

pub fn requests(bundles: [Bundle]) -> Sheet {
  var out = Sheet(["sender", "survey", "edition", "part", "parts", "reason"])
  for bundle in bundles {
    for request in bundle.requests() {
      out.add_about(bundle.id, ["{request.part}", "{bundle.slots.size}", request.gap.name])
    }
  }

  out
}
