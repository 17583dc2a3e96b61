// These tests run the real main on a simulated machine, mostly on the inbox in example/.
import server/scenarios { CommandResult, run_command, write_file }
import ./message
import ./samples

const example: Str = embed "../example/inbox.csv"

const example_warnings = "wellsurvey: inbox.csv: line 8: the message isn't part of a survey\n"
  + "wellsurvey: inbox.csv: line 10: the message is damaged\n"

fn with_tool(scene: fn()) {
  scenarios.run(
    main,
    autostart: false,
    files: [
      ("inbox.csv", example),
      ("editions/1.json", samples.first_json),
      ("editions/2.json", samples.second_json),
    ],
    scene,
  )
}

// Leaves out CSV's quotes, so that the expected rows are easier to read.
fn rows_of(command: Str) -> List<Text> {
  run_command(command).stdout.replace("\"", "").lines().map(line => Text(line))
}

fn refusal(reason: Str) -> CommandResult {
  CommandResult { exit_code: 2, stderr: "wellsurvey: {reason}\n" }
}

test "resend lists the missing and the damaged parts" with scenarios {
  with_tool(() => {
    expect run_command("resend inbox.csv") == CommandResult {
      stdout: "sender,survey,edition,part,parts,reason\n"
        + `"+254700000002","1EMQM2","2","2","3","missing"`
        + "\n"
        + `"+254700000001","6W7PBR","1","1","1","damaged"`
        + "\n",
      stderr: example_warnings,
    }
  })
}

test "a part that comes in a later inbox is no longer requested" with scenarios {
  with_tool(() => {
    whole = message.split(1, "0121Z60008All well")[0]
    write_file("later.csv", concat(["\u{feff}text,sender\r\n ", whole, " ,+254700000001\r\n"]))
    expect rows_of("resend inbox.csv later.csv")[1..] == ["+254700000002,1EMQM2,2,2,3,missing"]
  })
}

test "a message that isn't UTF-8 is only set aside" with scenarios {
  with_tool(() => {
    write_file("odd.csv", concat(["sender,text\nann,caf", [0xe9], "\n"]))
    expect run_command("resend odd.csv") == CommandResult {
      stdout: "sender,survey,edition,part,parts,reason\n",
      stderr: "wellsurvey: odd.csv: line 2: the message isn't part of a survey\n",
    }
  })
}

test "an inbox that can't be read stops the command" with scenarios {
  with_tool(() => {
    write_file("columns.csv", "from,text\n")
    write_file("quote.csv", "sender,text\nann,\"WP1\n")
    expect run_command("resend none.csv") == refusal("none.csv: no such file or folder")
    expect run_command("resend columns.csv")
      == refusal("columns.csv: it has no column named sender")
    expect run_command("resend quote.csv") == refusal("quote.csv: a quote isn't closed, on line 2")
    expect run_command("resend").exit_code == 2
  })
}
