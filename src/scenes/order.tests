// The order in which the rows of the inboxes are taken.
import server/scenarios { run_command }
import ./helpers {
  printed, rows_of, timed_heading, visits_header, with_empty_disk, write_edition, write_inbox,
}
import ./questions { remarks, status, status_or_partial, visited, well, well_from_zero }
import ./stamps { Stamp }

test "a correction stands even if the newest message is listed first" with scenarios {
  with_empty_disk(() => {
    write_edition(1, [well, visited, status_or_partial])
    write_inbox(
      "inbox.csv",
      [
        "2027-01-04T15:00,0700000001,WP1 OKO6RR 1/1 061Z41 ZA6",
        "2027-01-04T09:00,0700000001,WP1 D7BRV5 1/1 061Z40 J3G",
      ],
      heading: timed_heading,
    )
    expect run_command("visits -e editions --latest inbox.csv") == printed([
      visits_header,
      "7,2027-01-04,0700000001,D7BRV5,1,yes,replaced",
      "7,2027-01-04,0700000001,OKO6RR,1,yes,counted",
    ])
  })
}

test "rows are ordered across inboxes, and equal times keep their order" with scenarios {
  with_empty_disk(() => {
    write_edition(1, [well, visited, status_or_partial])
    write_inbox(
      "new.csv",
      [
        "2027-01-05T08:00,0700000001,WP1 D7BRV5 1/1 061Z40 J3G",
        "2027-01-04 15:00:30,0700000001,WP1 HPRU2L 1/1 061Z42 62P",
        "2027-01-04 15:00:00,0700000002,WP1 59EJ4X 1/1 071Z40 8Z8",
      ],
      heading: timed_heading,
    )
    write_inbox(
      "old.csv",
      [
        "2027-01-04T15:00,0700000002,WP1 SA9JP3 1/1 071Z41 SAC",
        "2027-01-04T09:00,0700000001,WP1 D7BRV5 1/1 061Z40 J3G",
        "2027-01-04T08:00,0700000001,WP1 44VLIO 1/1 081Z40 E46",
      ],
      heading: timed_heading,
    )
    expect run_command("table -e editions --wide --latest new.csv old.csv") == printed([
      "sender,survey,edition,well,visited,status",
      "0700000001,44VLIO,1,9,2027-01-04,working",
      "0700000002,SA9JP3,1,8,2027-01-04,partial",
      "0700000001,HPRU2L,1,7,2027-01-04,broken",
    ])
  })
}

test "rows without a time come last, with no warning" with scenarios {
  with_empty_disk(() => {
    write_edition(1, [well, visited, status_or_partial])
    write_inbox("typed.csv", ["0700000001,WP1 HPRU2L 1/1 061Z42 62P"])
    write_inbox(
      "inbox.csv",
      [
        "04/01/2027 15:00,0700000002,WP1 Y6UHXP 1/1 071Z42 B0K",
        "2027-02-30T09:00,0700000002,WP1 SA9JP3 1/1 071Z41 SAC",
        "2027-03-01T09:00,0700000002,WP1 59EJ4X 1/1 071Z40 8Z8",
        "2027-01-04T09:00,0700000001,WP1 D7BRV5 1/1 061Z40 J3G",
      ],
      heading: timed_heading,
    )
    expect run_command("visits -e editions --latest typed.csv inbox.csv") == printed([
      visits_header,
      "7,2027-01-04,0700000001,D7BRV5,1,yes,replaced",
      "7,2027-01-04,0700000001,HPRU2L,1,yes,counted",
      "8,2027-01-04,0700000002,59EJ4X,1,yes,replaced",
      "8,2027-01-04,0700000002,Y6UHXP,1,yes,replaced",
      "8,2027-01-04,0700000002,SA9JP3,1,yes,counted",
    ])
  })
}

// Messages about one well on one day, so that their order always matters.
table Sent  | row: Str {
  working   | "ann,WP1 D7BRV5 1/1 061Z40 J3G"
  partial   | "ann,WP1 OKO6RR 1/1 061Z41 ZA6"
  broken    | "bob,WP1 HPRU2L 1/1 061Z42 62P"
  damaged   | "bob,WP1 HPRU2L 1/1 061"
  last_part | "cy,WP2 BD3BSZ 2/2 e parts next month.1 FZ7"
}

test "every report takes the rows in the order received" (
  first: List<(Stamp, Sent)>,
  second: List<(Stamp, Sent)>,
) with scenarios {
  with_empty_disk(() => {
    write_edition(1, [well, visited, status_or_partial])
    write_edition(2, [visited, well_from_zero, remarks, status])
    for (name, rows) in [("first.csv", first), ("second.csv", second)] {
      lines = rows.map(((stamp, sent)) => "{stamp.cell},{sent.row}")
      write_inbox(name, lines.map(line => line.bytes), heading: timed_heading)
    }

    var in_order = List<[u8]>()
    for rank in 0..=7 {
      for (stamp, sent) in first + second {
        if stamp.rank == rank { in_order.push(sent.row) }
      }
    }

    write_inbox("in_order.csv", in_order)
    for command in ["table -e editions", "visits -e editions --latest", "resend"] {
      expect rows_of("{command} first.csv second.csv") == rows_of("{command} in_order.csv")
    }
  })
}

test "a warning names its message's own file and line, whenever that came" with scenarios {
  with_empty_disk(() => {
    write_inbox(
      "new.csv",
      ["2027-01-05T09:00,ann,Hello", "2027-01-05T08:00,{Sent.working.row}"],
      heading: timed_heading,
    )
    write_inbox(
      "old.csv",
      ["2027-01-04T09:00,{Sent.working.row}", "2027-01-04T08:00,{Sent.damaged.row}"],
      heading: timed_heading,
    )
    expect run_command("resend new.csv old.csv").stderr.lines() == [
      "wellsurvey: new.csv: line 2: the message isn't part of a survey",
      "wellsurvey: old.csv: line 3: the message is damaged",
    ]
  })
}

test "a damaged message holds its survey's place, unless its count is damaged" with scenarios {
  with_empty_disk(() => {
    write_edition(1, [well, visited, status_or_partial])
    (first_copy, counted) =
      each(("ann,WP1 D7BRV5 1/1 061", "OKO6RR"), ("ann,WP1 D7BRV5 1/7 061Z40 J3G", "D7BRV5"))
    write_inbox("inbox.csv", [first_copy, Sent.partial.row, Sent.working.row])
    expect rows_of("visits -e editions --latest inbox.csv").last()
      == "7,2027-01-04,ann,{counted},1,yes,counted"
  })
}
