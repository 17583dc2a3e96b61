// `table`, with a row for each answer.
import server/scenarios { run_command }
import ./helpers { example_warnings, row_from, rows_about, rows_of, with_example, write_inbox }

test "the table has a row for each question, and none for a survey that hasn't arrived"
    with scenarios {
  with_example(() => {
    result = run_command("table -e editions inbox.csv")
    expect result.exit_code == 0 and result.stderr == example_warnings

    rows = rows_of("table -e editions inbox.csv")
    expect rows[0] == "sender,survey,edition,question,entry,status,value"
    expect rows[1] == "+254700000001,28KCDH,1,well,,answered,37"
    expect rows_about("6W7PBR", rows).is_empty()
    expect rows_about("1QRFCT", rows) == [
      "well,,answered,38",
      "visited,,answered,2027-01-05",
      "status,,refused,",
      "fault,,skipped,",
      "days_down,,skipped,",
      "mechanic_called,,skipped,",
      "households,,refused,",
      "remarks,,answered,The caretaker sent me away",
    ]
  })
}

test "nothing is read from the part after a missing one" with scenarios {
  with_example(() => {
    expect rows_about("1EMQM2", rows_of("table -e editions inbox.csv")).last_items(6) == [
      "fee,2,answered,20",
      "other_source,2,skipped,",
      "complaint,2,lost,",
      "water,,lost,",
      "mechanic_called,,skipped,",
      "remarks,,lost,",
    ]
  })
}

test "a text can't pass for a status or run as a formula" with scenarios {
  with_example(() => {
    write_inbox("texts.csv", [
      row_from("ann", 1, "0100010004lost"),
      row_from("ann", 1, "0100010007-SUM(A)"),
    ])
    expect rows_about("remarks", rows_of("table -e editions texts.csv"))
      == ["remarks,,answered,lost", "remarks,,answered,'-SUM(A)"]
  })
}

test "a survey that can't be decoded is named and left out, and the rest are kept" with scenarios {
  with_example(() => {
    write_inbox("odd.csv", [
      row_from("ann", 3, "0100010000"),
      row_from("ann", 2, "0100010000"),
      row_from("ann", 1, "0100010000"),
    ])
    result = run_command("table -e editions odd.csv")
    expect result.exit_code == 1 and result.stdout.lines().size == 1 + 8
    expect result.stderr.lines() == [
      "wellsurvey: survey BS9AF9 from ann, edition 3, is left out: there's no file for its edition",
      "wellsurvey: survey BS9AF9 from ann, edition 2, is left out: it ends before the edition's last question",
    ]
  })
}
