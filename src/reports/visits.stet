// `visits`, with a row for each survey, which gives its well, its date and its use.
import time { Date }
import ../selection { Judged }
import ../sheet { Row, Sheet, row_about }
import ../visit { Reading }
import ../visit_order { by_well_and_date }

spec fn reading_words(reading: Reading, is_day: Bool) -> [u8] {
  match reading {
    :answered(number) => if is_day {
      "{time.date_of_epoch_day(number)}"
    } else {
      signed_decimal(number)
    }
    :refused => "refused"
    :skipped => "skipped"
    :lost => "lost"
    :absent => ""
  }
}

spec fn visit_row(judged: Judged) -> Row {
  complete: [u8] = if judged.survey.is_complete { "yes" } else { "no" }
  use: [u8] = match judged.use {
    :outside => "outside"
    :unplaced => "unplaced"
    :older => "older"
    :replaced => "replaced"
    :counted => "counted"
  }

  [reading_words(judged.visit.well, false), reading_words(judged.visit.day, true)]
    + row_about(judged.survey.id, [complete, use])
}

fn reading_cell(reading: Reading, describe: fn(Int) -> Text) -> Text {
  match reading {
    :answered(number) => describe(number)
    :refused => "refused"
    :skipped => "skipped"
    :lost => "lost"
    :absent => ""
  }
}

fn write_visit_row(edit out: Sheet, judged: Judged) {
  claim out.rows == old out.rows + [visit_row(judged)]

  id = judged.survey.id
  out.add([
    reading_cell(judged.visit.well, well => "{well}"),
    reading_cell(judged.visit.day, day => "{Date.from_day_number(day)}"),
    id.sender,
    id.label.code,
    "{id.label.edition}",
    if judged.survey.is_complete { "yes" } else { "no" },
    judged.use.name,
  ])
}

pub fn visits(take judged: List<Judged>) -> Sheet {
  // Each survey is listed once, with its own well, date and use.
  claim result.rows == by_well_and_date(old judged).map(visit_row)

  var out = Sheet(["well", "visited", "sender", "survey", "edition", "complete", "use"])
  for each in by_well_and_date(judged) { write_visit_row(edit out, each) }
  out
}
