// What the commands print, as CSV.
import time { Date }
import ./answers { Cell }
import ./bundle { Bundle, Request, SurveyId, gaps_in }
import ./compare { Comparison }
import ./edition { in_words }
import ./selection { Judged }
import ./sheet { Row, Sheet, row_about }
import ./summary { Topic, sum_up }
import ./survey { Survey, cells_in, share_editions }
import ./tally { tenths_of }
import ./visit { Reading }

// The status has its own column, so that no text that a monitor types can pass for one.
fn status_and_value(cell: Cell) -> (Text, Text) {
  match cell.answer {
    :answered(value) => ("answered", cell.question.describe(value))
    :refused => ("refused", "")
    :skipped => ("skipped", "")
    :lost => ("lost", "")
  }
}

spec fn answer_row(id: SurveyId, cell: Cell) -> Row {
  entry: [u8] = if cell.entry is some(number) { signed_decimal(number) } else { "" }
  (status, value): ([u8], [u8]) = match cell.answer {
    :answered(value) => ("answered", in_words(cell.question, value))
    :refused => ("refused", "")
    :skipped => ("skipped", "")
    :lost => ("lost", "")
  }

  row_about(id, [cell.question.name.bytes, entry, status, value])
}

spec fn answer_rows(survey: Survey) -> [Row] {
  cells_in(survey).map(cell => answer_row(survey.id, cell))
}

fn write_answer_row(edit out: Sheet, id: SurveyId, cell: Cell) {
  claim out.rows == old out.rows + [answer_row(id, cell)]

  entry = if cell.entry is some(number) { "{number}" } else { "" }
  (status, value) = status_and_value(cell)
  out.add_about(id, [cell.question.name, entry, status, value])
}

pub fn answer_table(surveys: [Survey]) -> Sheet {
  // Each answer is listed once, with its own survey, question, entry, status and value.
  claim result.rows == surveys.flat_map(answer_rows)

  var out = Sheet(["sender", "survey", "edition", "question", "entry", "status", "value"])
  for at, survey in surveys {
    invariant out.rows == surveys[..at].flat_map(answer_rows)

    spec before = out.rows
    for index, cell in survey.cells() {
      invariant out.rows == before + answer_rows(survey)[..index]

      write_answer_row(edit out, survey.id, cell)
    }
  }

  out
}

spec fn topic_row(topic: Topic, option: [u8], count: [u8], percent: [u8]) -> Row {
  editions = topic.editions.map(number => decimal(number)).join(" ")
  tally = topic.tally
  [
    topic.key.name.bytes,
    editions,
    option,
    count,
    percent,
    decimal(tally.answered),
    decimal(tally.refused),
    decimal(tally.skipped),
    decimal(tally.lost),
  ]
}

spec fn option_row(topic: Topic, at: Int) -> Row {
  count = topic.tally.chosen.get(at) else 0
  answered = topic.tally.answered
  percent: [u8] = if answered == 0 { "" } else { fixed_point_text(tenths_of(count, answered), 1) }
  topic_row(topic, topic.key.options.get(at) else "", decimal(count), percent)
}

// A choice has a row for each option. Any other question has one row, with no rate.
spec fn topic_rows(topic: Topic) -> [Row] {
  if topic.key.options.is_empty() { return [topic_row(topic, "", "", "")] }
  range_list(0, topic.key.options.size).map(at => option_row(topic, at))
}

fn write_topic_row(edit out: Sheet, topic: Topic, option: Text, count: Text, percent: Text) {
  claim out.rows == old out.rows + [topic_row(topic, option, count, percent)]

  editions = topic.editions.map(number => "{number}").join(" ")
  tally = topic.tally
  counts = [tally.answered, tally.refused, tally.skipped, tally.lost].map(total => "{total}")
  out.add([topic.key.name, editions, option, count, percent] + counts)
}

fn write_topic(edit out: Sheet, topic: Topic) {
  claim out.rows == old out.rows + topic_rows(topic)

  if topic.key.options.is_empty() {
    write_topic_row(edit out, topic, "", "", "")
    return
  }

  for at, option in topic.key.options {
    percent = if topic.tally.rate(at) is some(rate) { "{rate}" } else { "" }
    write_topic_row(edit out, topic, option, "{topic.tally.chosen[at]}", percent)
  }
}

pub fn rates(surveys: [Survey]) -> Sheet {
  proved require share_editions(surveys)

  claim any topics: List<Topic> {
    sum_up(topics, surveys) and result.rows == topics.flat_map(topic_rows)
  }

  var out = Sheet([
    "question", "editions", "option", "count", "percent", "answered", "refused", "skipped", "lost",
  ])
  topics = summary.summarize(surveys)
  for at, topic in topics {
    invariant out.rows == topics[..at].flat_map(topic_rows)

    write_topic(edit out, topic)
  }

  out
}

spec fn reading_words(reading: Reading, is_day: Bool) -> [u8] {
  match reading {
    :answered(number) => if is_day {
      "{time.date_of_epoch_day(number)}"
    } else {
      signed_decimal(number)
    }
    :refused => "refused"
    :skipped => "skipped"
    :lost => "lost"
    :absent => ""
  }
}

spec fn visit_row(judged: Judged) -> Row {
  complete: [u8] = if judged.survey.is_complete { "yes" } else { "no" }
  use: [u8] = match judged.use {
    :outside => "outside"
    :unplaced => "unplaced"
    :older => "older"
    :replaced => "replaced"
    :counted => "counted"
  }

  [reading_words(judged.visit.well, false), reading_words(judged.visit.day, true)]
    + row_about(judged.survey.id, [complete, use])
}

fn reading_cell(reading: Reading, describe: fn(Int) -> Text) -> Text {
  match reading {
    :answered(number) => describe(number)
    :refused => "refused"
    :skipped => "skipped"
    :lost => "lost"
    :absent => ""
  }
}

fn write_visit_row(edit out: Sheet, judged: Judged) {
  claim out.rows == old out.rows + [visit_row(judged)]

  id = judged.survey.id
  out.add([
    reading_cell(judged.visit.well, well => "{well}"),
    reading_cell(judged.visit.day, day => "{Date.from_day_number(day)}"),
    id.sender,
    id.label.code,
    "{id.label.edition}",
    if judged.survey.is_complete { "yes" } else { "no" },
    judged.use.name,
  ])
}

// Cells without an answer tie, after all those with one.
fn rank(reading: Reading) -> (Bool, Int) {
  if reading is :answered(number) { (false, number) } else { (true, 0) }
}

spec fn is_below(a: Reading, b: Reading) -> Bool {
  :answered(number) = a else return false
  if b is :answered(other) { number < other } else { true }
}

spec fn is_listed_before(a: Judged, b: Judged) -> Bool {
  if is_below(a.visit.well, b.visit.well) { return true }
  not is_below(b.visit.well, a.visit.well) and is_below(a.visit.day, b.visit.day)
}

fn by_well_and_date(take judged: List<Judged>) -> List<Judged> {
  // No survey is dropped or repeated, and those that tie stay in the table's order.
  claim is_permutation(result, old judged)
  claim result.sorted(is_listed_before) and keeps_ties(result, old judged, is_listed_before)

  judged.sort_by(each => (rank(each.visit.well), rank(each.visit.day)))
  judged
}

pub fn visits(take judged: List<Judged>) -> Sheet {
  // Each survey is listed once, with its own well, date and use.
  claim result.rows == by_well_and_date(old judged).map(visit_row)

  var out = Sheet(["well", "visited", "sender", "survey", "edition", "complete", "use"])
  for each in by_well_and_date(judged) { write_visit_row(edit out, each) }
  out
}

spec fn comparison_row(id: SurveyId, comparison: Comparison) -> Row {
  repacks: [u8] = match comparison.repacks {
    some(true) => "yes"
    some(false) => "no"
    none => ""
  }

  row_about(id, match comparison.agreement {
    :same => ["same", repacks, ""]
    :different(how) => ["different", repacks, how]
    :both_reject(why) => ["both reject", repacks, why]
  })
}

pub fn comparisons(compared: [(SurveyId, Comparison)]) -> Sheet {
  claim result.rows == compared.map(each => comparison_row(each.0, each.1))

  var out = Sheet(["sender", "survey", "edition", "agreement", "repacks", "detail"])
  for (id, comparison) in compared {
    (agreement, detail): (Text, Text) = match comparison.agreement {
      :same => ("same", "")
      :different(how) => ("different", how)
      :both_reject(why) => ("both reject", why)
    }

    repacks = comparison.repacks.map(does => if does { "yes" } else { "no" }) else ""
    out.add_about(id, [agreement, repacks, detail])
  }

  out
}

spec fn request_row(bundle: Bundle, request: Request) -> Row {
  reason: [u8] = match request.gap {
    :missing => "missing"
    :damaged => "damaged"
    :conflict => "conflict"
  }

  row_about(bundle.id, [signed_decimal(request.part), decimal(bundle.slots.size), reason])
}

spec fn request_rows(bundle: Bundle) -> [Row] {
  gaps_in(bundle.slots).map(request => request_row(bundle, request))
}

pub fn requests(bundles: [Bundle]) -> Sheet {
  // Each part that's lacking is listed once, and no other is.
  claim result.rows == bundles.flat_map(request_rows)

  var out = Sheet(["sender", "survey", "edition", "part", "parts", "reason"])
  for at, bundle in bundles {
    invariant out.rows == bundles[..at].flat_map(request_rows)

    spec before = out.rows
    for index, request in bundle.requests() {
      invariant out.rows == before + request_rows(bundle)[..index]

      out.add_about(bundle.id, ["{request.part}", "{bundle.slots.size}", request.gap.name])
    }
  }

  out
}
