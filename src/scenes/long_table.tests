// `table`, with a row for each answer.
import server/scenarios { run_command }
import ./helpers {
  example_warnings, filler, printed, row_from, rows_about, rows_of, with_empty_disk, with_example,
  write_edition, write_inbox,
}
import ./questions { complaint, fault, fee, group_of, pays, remarks, status, well }

test "the table has a row for each question, and none for a survey that hasn't arrived"
    with scenarios {
  with_example(() => {
    result = run_command("table -e editions inbox.csv")
    expect result.exit_code == 0 and result.stderr == example_warnings

    rows = rows_of("table -e editions inbox.csv")
    expect rows[0] == "sender,survey,edition,question,entry,status,value"
    expect rows[1] == "+254700000001,28KCDH,1,well,,answered,37"
    expect rows_about("6W7PBR", rows).is_empty()
    expect rows_about("1QRFCT", rows) == [
      "well,,answered,38",
      "visited,,answered,2027-01-05",
      "status,,refused,",
      "fault,,skipped,",
      "days_down,,skipped,",
      "mechanic_called,,skipped,",
      "households,,refused,",
      "remarks,,answered,The caretaker sent me away",
    ]
  })
}

test "nothing is read from the part after a missing one" with scenarios {
  with_example(() => {
    expect rows_about("1EMQM2", rows_of("table -e editions inbox.csv")).last_items(6) == [
      "fee,2,answered,20",
      "other_source,2,skipped,",
      "complaint,2,lost,",
      "water,,lost,",
      "mechanic_called,,skipped,",
      "remarks,,lost,",
    ]
  })
}

test "a text can't pass for a status or run as a formula" with scenarios {
  with_example(() => {
    write_inbox("texts.csv", [
      row_from("ann", 1, "0100010004lost"),
      row_from("ann", 1, "0100010007-SUM(A)"),
    ])
    expect rows_about("remarks", rows_of("table -e editions texts.csv"))
      == ["remarks,,answered,lost", "remarks,,answered,'-SUM(A)"]
  })
}

test "a survey that can't be decoded is named and left out, and the rest are kept" with scenarios {
  with_example(() => {
    write_inbox("odd.csv", [
      row_from("ann", 3, "0100010000"),
      row_from("ann", 2, "0100010000"),
      row_from("ann", 1, "0100010000"),
    ])
    result = run_command("table -e editions odd.csv")
    expect result.exit_code == 1 and result.stdout.lines().size == 1 + 8
    expect result.stderr.lines() == [
      "wellsurvey: survey BS9AF9 from ann, edition 3, is left out: there's no file for its edition",
      "wellsurvey: survey BS9AF9 from ann, edition 2, is left out: it ends before the edition's last question",
    ]
  })
}

test "a gap inside a group loses the rest of its entries, but not a skip" with scenarios {
  with_empty_disk(() => {
    households = group_of("households", [pays, fee, complaint], max: 5)
    write_edition(1, [well, status, households, fault, remarks])
    write_inbox("inbox.csv", [
      "0700000001,WP1 ZEAX6Z 3/4 . {filler.repeat(4)}Send a mechanic. EEJ",
      "0700000001,WP1 ZEAX6Z 4/4 04Fine HDD",
      "0700000001,WP1 ZEAX6Z 1/4 0603007Too far10J5G{filler.repeat(4)}R07",
    ])
    expect run_command("table -e editions inbox.csv") == printed([
      "sender,survey,edition,question,entry,status,value",
      "0700000001,ZEAX6Z,1,well,,answered,7",
      "0700000001,ZEAX6Z,1,status,,answered,working",
      "0700000001,ZEAX6Z,1,households,,answered,3",
      "0700000001,ZEAX6Z,1,pays,1,answered,no",
      "0700000001,ZEAX6Z,1,fee,1,skipped,",
      "0700000001,ZEAX6Z,1,complaint,1,answered,Too far",
      "0700000001,ZEAX6Z,1,pays,2,answered,yes",
      "0700000001,ZEAX6Z,1,fee,2,answered,20",
      "0700000001,ZEAX6Z,1,complaint,2,lost,",
      "0700000001,ZEAX6Z,1,pays,3,lost,",
      "0700000001,ZEAX6Z,1,fee,3,lost,",
      "0700000001,ZEAX6Z,1,complaint,3,lost,",
      "0700000001,ZEAX6Z,1,fault,,skipped,",
      "0700000001,ZEAX6Z,1,remarks,,lost,",
    ])
  })
}
