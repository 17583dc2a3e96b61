import ./edition { Value }
import ./samples

test "tests are turned into positions and codes" {
  sections = samples.second().sections
  expect sections[8].question.when == [
    Test { source: :section(4), accepted: :one_of([0, 1, 2]) },
    Test { source: :section(5), accepted: :between(3, 999) },
  ]
  expect sections[6].members[2].when == [Test { source: :member(1), accepted: :one_of([1]) }]
  expect sections[6].members[3].when == [Test { source: :section(3), accepted: :one_of([2]) }]
}

test "a range is about the answers, whatever their codes are" {
  sections = parse(`
    {"edition": 1, "questions": [
      {"name": "heat", "type": "number", "min": -2, "max": 40},
      {"name": "ice", "type": "date", "when": [{"question": "heat", "at_least": -1, "at_most": 1}]}
    ]}
    `).sections
  code = each(0..=42)
  expect sections[1].question.when[0].accepted.has(code)
    == ["-1", "0", "1"].has(sections[0].question.describe(Value { code }))
}

test "a value is described as people write it" {
  sections = samples.first().sections
  expect sections[0].question.describe(Value { code: 36 }) == "37"
  expect sections[1].question.describe(Value { code: 60 }) == "2020-03-01"
  expect sections[2].question.describe(Value { code: 2 }) == "broken"
  expect sections[6].question.describe(Value { code: 2 }) == "2"
  expect sections[7].question.describe(Value { code: 2, text: copy "OK".bytes }) == "OK"
}

fn problem_with(text: Str) -> Text {
  _ = parse(text) catch e { return e.message }
  "no problem"
}

// Returns what's wrong with the first edition, once some of its text is replaced.
fn problem_after(before: Str, after: Str) -> Text {
  problem_with(samples.first_json.replace_first(before, after))
}

test "a test has to name an earlier question that's in reach" {
  name = each("remarks", "mechanic_called", "nothing")
  expect problem_after(`"question": "days_down"`, "\"question\": \"{name}\"")
    == "mechanic_called: {name} isn't an earlier question that it can depend on"
  expect problem_after(`"question": "pays"`, `"question": "households"`)
    == "fee: households isn't an earlier question that it can depend on"
  expect problem_after(`300}`, `300, "when": [{"question": "pays", "is": ["no"]}]}`)
    == "remarks: pays isn't an earlier question that it can depend on"
}

test "a test has to fit its question" {
  range = each(`"is": ["3"]`, `"at_least": 1000`, `"at_most": -1`, `"at_least": 3, "at_most": 2`)
  expect problem_after(`"at_least": 3`, range)
    == "mechanic_called: its test doesn't fit the answers to days_down"
  options = each(`"is": ["borken"]`, `"is": []`, `"at_least": 1`)
  expect problem_after(`"is": ["broken"]`, options)
    == "days_down: its test doesn't fit the answers to status"
}

test "a test may be about a group's size, but not about a date" {
  text = samples.first_json.replace_first(
    `300}`,
    `300, "when": [{"question": "households", "at_most": 2}]}`,
  )
  expect parse(text).sections[7].question.when
    == [Test { source: :section(6), accepted: :between(0, 2) }]
  expect problem_after(`"question": "days_down"`, `"question": "visited"`)
    == "mechanic_called: its test doesn't fit the answers to visited"
}

test "other mistakes are refused" {
  expect problem_after(`"number", "min": 1, "max": 40000`, `"group", "max": 3, "questions": []`)
    == "well: it has no questions"
  expect problem_after(`"name": "fee"`, `"name": "well"`) == "well: two questions have this name"
  expect problem_after(`"pipe"`, `"pump"`) == "fault: an option is repeated"
  expect problem_after(`["no", "yes"]`, `[]`) == "mechanic_called: it has no options"
  expect problem_after(`40000`, `0`) == "well: min is above max"
  expect problem_after(`"number", "min": 1, "max": 30`, `"group", "max": 3, "questions": []`)
    == "people: a group can't be inside a group"
  expect problem_after(`"when"`, `"wehn"`).contains("wehn")
  expect problem_with(`{"edition": 1, "questions": []}`) == "it has no questions"
}

test "a question or an option has to have a name" {
  expect problem_after(each(`"well"`, `"pump"`), `""`).ends_with("can't be empty")
}

test "a text or a group is at most as long as 99 parts" {
  (field, size) = each(("max_length", 300), ("max", 12))
  written = "\"{field}\": {size}"
  expect problem_after(written, "\"{field}\": 13662") == "no problem"
  expect problem_after(written, "\"{field}\": 13663").contains("13662")
}
