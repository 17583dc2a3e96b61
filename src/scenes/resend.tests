// Which messages are joined, and which parts `resend` then requests.
import server/scenarios { CommandResult, run_command }
import ../message
import ./helpers {
  example_warnings, filler, row_from, rows_about, rows_of, with_empty_disk, with_example,
  write_inbox,
}

test "resend lists the missing and the damaged parts" with scenarios {
  with_example(() => {
    expect run_command("resend inbox.csv") == CommandResult {
      stdout: "sender,survey,edition,part,parts,reason\n"
        + `"+254700000002","1EMQM2","2","2","3","missing"`
        + "\n"
        + `"+254700000001","6W7PBR","1","1","1","damaged"`
        + "\n",
      stderr: example_warnings,
    }
  })
}

test "a part that comes in a later inbox is no longer requested" with scenarios {
  with_example(() => {
    whole = message.split(1, "0121Z60008All well")[0].utf8_lossy()
    write_inbox("later.csv", [" {whole} ,+254700000001\r"], heading: "\u{feff}text,sender\r")
    expect rows_of("resend inbox.csv later.csv")[1..] == ["+254700000002,1EMQM2,2,2,3,missing"]
  })
}

test "spaces around a sender don't part a survey" with scenarios {
  with_example(() => {
    packed = "010001005K" + "a".repeat(200)
    write_inbox("spaced.csv", [row_from("ann", 1, packed), row_from(" ann ", 1, packed, part: 2)])
    expect rows_of("resend spaced.csv")[1..] == []
  })
}

test "parts are joined across inboxes, but only with their own sender's and survey's"
    with scenarios {
  with_example(() => {
    (a, b) = ("a".repeat(200), "b".repeat(200))
    (first, second) = ("010001005K{a}", "011001005K{b}")
    write_inbox("monday.csv", [
      row_from("ann", 1, first, part: 2),
      row_from("ann", 1, second, part: 2),
    ])
    write_inbox("tuesday.csv", [row_from("bob", 1, second), row_from("ann", 1, first)])

    table = rows_of("table -e editions monday.csv tuesday.csv")
    expect rows_about(",well,", table) == ["well,,answered,37", "well,,lost,", "well,,answered,38"]
    expect rows_about("remarks", table)
      == ["remarks,,answered,{a}", "remarks,,lost,", "remarks,,lost,"]

    code = message.survey_code(second)
    expect rows_of("resend monday.csv tuesday.csv")[1..]
      == ["ann,{code},1,1,2,missing", "bob,{code},1,2,2,missing"]
  })
}

test "a damaged survey is requested, even if the same characters came under another edition"
    with scenarios {
  with_example(() => {
    write_inbox("two.csv", [row_from("ann", 1, "0100010000"), "ann,WP3 BS9AF9 1/1 01000"])
    expect rows_of("resend two.csv")[1..] == ["ann,BS9AF9,3,1,1,damaged"]
  })
}

test "a good copy replaces a damaged one, and a cut header names no part" with scenarios {
  with_empty_disk(() => {
    write_inbox("inbox.csv", [
      "0700000001,WP1 ROMMZJ 2/3 ts before dawn. The queue starts before dawn.",
      "0700000001,WP1 ROMMZJ 1/3 067Y{filler.repeat(4)}The queue star ROD",
      "0700000001,WP1 ROMMZJ 1/3 067Y{filler.repeat(4)}The queue star ROD",
      "0700000002,WP1 ROMMZJ 3/3 nd a mechanic. QWD",
      "0700000001,WP1 DCI3NB 1/1 0708All well R6",
      "0700000001,WP1 DCI3NB 1/1 0708All well R60",
      "0700000001,WP1 DCI3NB 1/7 0708All well R60",
      "0700000002,WP1 0PB1L6 1/",
      "0700000002,WP1 68ZKVK 1/1 0903Dry K",
    ])
    result = run_command("resend inbox.csv")
    expect result.exit_code == 0
    expect result.stdout.lines() == [
      "sender,survey,edition,part,parts,reason",
      "0700000001,ROMMZJ,1,2,3,damaged",
      "0700000001,ROMMZJ,1,3,3,missing",
      "0700000002,ROMMZJ,1,1,3,missing",
      "0700000002,ROMMZJ,1,2,3,missing",
      "0700000002,68ZKVK,1,1,1,damaged",
    ]
    expect result.stderr.lines() == [
      "wellsurvey: inbox.csv: line 2: the message is damaged",
      "wellsurvey: inbox.csv: line 6: the message is damaged",
      "wellsurvey: inbox.csv: line 8: the message is damaged",
      "wellsurvey: inbox.csv: line 9: the message isn't part of a survey",
      "wellsurvey: inbox.csv: line 10: the message is damaged",
    ]
  })
}
