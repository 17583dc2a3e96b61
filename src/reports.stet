// What the commands print, as CSV.
import csv
import ./answers { Cell }
import ./bundle { Bundle, SurveyId }
import ./compare { Comparison }
import ./summary { Topic }
import ./survey { Survey }

// Texts come from the field, so they're written in a way that a spreadsheet won't run.
fn start(header: [Text]) -> csv.Writer {
  var out = csv.Writer.for_people(',', line_ending: :lf)
  out.write_row(header)
  out
}

fn write_survey_row(edit out: csv.Writer, id: SurveyId, cells: [Text]) {
  out.write_cell(id.sender)
  out.write_cell(id.label.code)
  out.write_cell("{id.label.edition}")
  for cell in cells { out.write_cell(cell) }
  out.end_row()
}

// The status has its own column, so that no text that a monitor types can pass for one.
fn status_and_value(cell: Cell) -> (Text, Text) {
  match cell.answer {
    :answered(value) => ("answered", cell.question.describe(value))
    :refused => ("refused", "")
    :skipped => ("skipped", "")
    :lost => ("lost", "")
  }
}

pub fn answer_table(surveys: [Survey]) -> Text {
  var out = start(["sender", "survey", "edition", "question", "entry", "status", "value"])
  for survey in surveys {
    for cell in survey.cells() {
      entry = if cell.entry is some(number) { "{number}" } else { "" }
      (status, value) = status_and_value(cell)
      write_survey_row(edit out, survey.id, [cell.question.name, entry, status, value])
    }
  }

  out.take_text()
}

fn write_topic_row(edit out: csv.Writer, topic: Topic, option: Text, count: Text, percent: Text) {
  editions = topic.editions.map(number => "{number}").join(" ")
  tally = topic.tally
  counts = [tally.answered, tally.refused, tally.skipped, tally.lost].map(total => "{total}")
  out.write_row([topic.name, editions, option, count, percent] + counts)
}

// A choice has a row for each option. Any other question has one row, with no rate.
pub fn rates(surveys: [Survey]) -> Text {
  var out = start([
    "question", "editions", "option", "count", "percent", "answered", "refused", "skipped", "lost",
  ])
  for topic in summary.summarize(surveys) {
    if topic.options.is_empty() { write_topic_row(edit out, topic, "", "", "") }
    for at, option in topic.options {
      percent = if topic.tally.rate(at) is some(rate) { "{rate}" } else { "" }
      write_topic_row(edit out, topic, option, "{topic.tally.chosen[at]}", percent)
    }
  }

  out.take_text()
}

pub fn comparisons(compared: [(SurveyId, Comparison)]) -> Text {
  var out = start(["sender", "survey", "edition", "agreement", "repacks", "detail"])
  for (id, comparison) in compared {
    (agreement, detail): (Text, Text) = match comparison.agreement {
      :same => ("same", "")
      :different(how) => ("different", how)
      :both_reject(why) => ("both reject", why)
    }

    repacks = comparison.repacks.map(does => if does { "yes" } else { "no" }) else ""
    write_survey_row(edit out, id, [agreement, repacks, detail])
  }

  out.take_text()
}

pub fn requests(bundles: [Bundle]) -> Text {
  var out = start(["sender", "survey", "edition", "part", "parts", "reason"])
  for bundle in bundles {
    for request in bundle.requests() {
      write_survey_row(edit out, bundle.id, [
        "{request.part}",
        "{bundle.slots.size}",
        request.gap.name,
      ])
    }
  }

  out.take_text()
}
