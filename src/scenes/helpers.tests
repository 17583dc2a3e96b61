// What the tests share that run the real main on a simulated machine.
import server/scenarios { CommandResult, read_file, run_command, write_file }
import ../main
import ../message
import ../samples

const example: Str = embed "../../example/inbox.csv"

pub const example_warnings = "wellsurvey: inbox.csv: line 8: the message isn't part of a survey\n"
  + "wellsurvey: inbox.csv: line 10: the message is damaged\n"

// The disk starts with the project's own editions/, and example/inbox.csv as inbox.csv.
pub fn with_example(scene: fn()) {
  scenarios.run(
    main.main,
    autostart: false,
    files: [
      ("inbox.csv", example),
      ("editions/1.json", samples.first_json),
      ("editions/2.json", samples.second_json),
    ],
    scene,
  )
}

pub fn with_empty_disk(scene: fn()) { scenarios.run(main.main, autostart: false, scene) }

// A test writes each of its editions once, so that it's plain which one a survey is read with.
pub fn write_edition(number: Int, questions: [Text]) {
  name = "editions/{number}.json"
  expect read_file(name) is none
  write_file(name, "\{\"edition\": {number}, \"questions\": [{questions.join(", ")}]}")
}

pub const timed_heading = "received,sender,text"

// The rows are bytes, since an inbox may not be UTF-8.
pub fn write_inbox(name: Str, rows: [[u8]], heading: [u8] = "sender,text") {
  write_file(name, concat([heading, "\n", rows.flat_map(row => concat([row, "\n"]))]))
}

// Returns the inbox's row for one part of the survey that has these packed characters.
pub fn row_from(sender: Str, edition: Int, characters: Str, part: Int = 1) -> Text {
  "{sender},\"{message.split(edition, characters)[part - 1].utf8_lossy()}\""
}

// A text repeats this to fill several parts.
pub const filler = "The queue starts before dawn. "

// Each command, with all that it needs but its inboxes.
pub const commands = [
  "table -e editions",
  "rates -e editions",
  "visits -e editions",
  "compare -e editions",
  "resend",
]

// Leaves out CSV's quotes, so that the expected rows are easier to read.
pub fn rows_of(command: Str) -> List<Text> {
  run_command(command).stdout.replace("\"", "").lines().map(line => Text(line))
}

// Returns the rows that have this text, without the three columns that name their survey.
pub fn rows_about(text: Str, rows: [Text]) -> List<Text> {
  rows.filter(row => row.contains(text)).map(row => row.split(',').list()[3..].join(","))
}

pub const visits_header = "well,visited,sender,survey,edition,complete,use"

pub fn printed(rows: [Str]) -> CommandResult { CommandResult { stdout: "{rows.join("\n")}\n" } }

pub fn refusal(reason: Str) -> CommandResult {
  CommandResult { exit_code: 2, stderr: "wellsurvey: {reason}\n" }
}
