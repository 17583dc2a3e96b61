// `rates`, with a row for each option of a choice, and for each other question.
import ../sheet { Row, Sheet }
import ../summary { Topic, sum_up }
import ../survey { Survey, share_editions }
import ../tally { tenths_of }

spec fn topic_row(topic: Topic, option: [u8], count: [u8], percent: [u8]) -> Row {
  editions = topic.editions.map(number => decimal(number)).join(" ")
  tally = topic.tally
  [
    topic.key.name.bytes,
    editions,
    option,
    count,
    percent,
    decimal(tally.answered),
    decimal(tally.refused),
    decimal(tally.skipped),
    decimal(tally.lost),
  ]
}

spec fn option_row(topic: Topic, at: Int) -> Row {
  count = topic.tally.chosen.get(at) else 0
  answered = topic.tally.answered
  percent: [u8] = if answered == 0 { "" } else { fixed_point_text(tenths_of(count, answered), 1) }
  topic_row(topic, topic.key.options.get(at) else "", decimal(count), percent)
}

// A choice has a row for each option. Any other question has one row, with no rate.
spec fn topic_rows(topic: Topic) -> [Row] {
  if topic.key.options.is_empty() { return [topic_row(topic, "", "", "")] }
  range_list(0, topic.key.options.size).map(at => option_row(topic, at))
}

fn write_topic_row(edit out: Sheet, topic: Topic, option: Text, count: Text, percent: Text) {
  claim out.rows == old out.rows + [topic_row(topic, option, count, percent)]

  editions = topic.editions.map(number => "{number}").join(" ")
  tally = topic.tally
  counts = [tally.answered, tally.refused, tally.skipped, tally.lost].map(total => "{total}")
  out.add([topic.key.name, editions, option, count, percent] + counts)
}

fn write_topic(edit out: Sheet, topic: Topic) {
  claim out.rows == old out.rows + topic_rows(topic)

  if topic.key.options.is_empty() {
    write_topic_row(edit out, topic, "", "", "")
    return
  }

  for at, option in topic.key.options {
    percent = if topic.tally.rate(at) is some(rate) { "{rate}" } else { "" }
    write_topic_row(edit out, topic, option, "{topic.tally.chosen[at]}", percent)
  }
}

pub fn rates(surveys: [Survey]) -> Sheet {
  proved require share_editions(surveys)

  claim any topics: List<Topic> {
    sum_up(topics, surveys) and result.rows == topics.flat_map(topic_rows)
  }

  var out = Sheet([
    "question", "editions", "option", "count", "percent", "answered", "refused", "skipped", "lost",
  ])
  topics = summary.summarize(surveys)
  for at, topic in topics {
    invariant out.rows == topics[..at].flat_map(topic_rows)

    write_topic(edit out, topic)
  }

  out
}
