// These tests run the real main on a simulated machine, mostly on the inbox in example/.
import crc
import server/scenarios { CommandResult, run_command, start_command }
import ./base36
import ./message
import ./scenes/helpers {
  commands, printed, row_from, rows_about, rows_of, timed_heading, with_empty_disk, with_example,
  write_edition, write_inbox,
}
import ./scenes/questions { remarks, status, status_or_partial, visited, well, well_from_zero }

test "a reader that goes away ends the command with 141" with scenarios {
  with_example(() => {
    process = start_command("table -e editions inbox.csv")
    process.close_output()
    expect process.wait_for_exit(1m) == 141
  })
}

// The start of a remark that fills a survey's first part.
const loose_handle = "The handle is loose and the apron is cracked. The committee has asked the "
  + "district for a mechanic, and says that it can pay for th"

test "the latest visit borrows nothing for what it lost or refused" with scenarios {
  with_empty_disk(() => {
    write_edition(1, [well, visited, status])
    write_edition(2, [visited, well_from_zero, remarks, status])
    write_inbox("inbox.csv", [
      "0700000001,\"WP2 PQW6HE 1/2 1Z600C45{loose_handle} 1RB\"",
      "0700000001,WP1 8WE3OK 1/1 0B1YP0 9LT",
      "0700000002,WP1 VEJZL9 1/1 021Z2* D5O",
      "0700000002,WP1 VK5EA3 1/1 021Y70 L45",
    ])
    expect run_command("table -e editions --latest inbox.csv") == printed([
      "sender,survey,edition,question,entry,status,value",
      "0700000001,PQW6HE,2,visited,,answered,2027-01-06",
      "0700000001,PQW6HE,2,well,,answered,12",
      "0700000001,PQW6HE,2,remarks,,lost,",
      "0700000001,PQW6HE,2,status,,lost,",
      "0700000002,VEJZL9,1,well,,answered,3",
      "0700000002,VEJZL9,1,visited,,answered,2027-01-02",
      "0700000002,VEJZL9,1,status,,refused,",
    ])
  })
}

test "a period needs no well, and a survey that's left out is still flagged" with scenarios {
  with_empty_disk(() => {
    write_edition(1, [well, visited, status])
    write_edition(2, [status])
    write_inbox("inbox.csv", [
      "0700000001,WP1 5WAZKM 1/1 *1Z51 RBB",
      "0700000001,WP1 K1EB1I 1/1 03*1 QUC",
      "0700000001,WP1 D5Q813 1/1 031Z20 O7V",
      "0700000001,WP1 AO92LI 1/1 031Z30 YCZ",
      "0700000001,WP1 90Z0L1 1/1 031Z61 68J",
      "0700000002,WP2 36JZBG 1/1 1ZW004001 POK",
    ])
    result = run_command("rates -e editions --to 2027-01-05 inbox.csv")
    expect result.exit_code == 1
      and result.stdout.lines()[1..] == [
        "well,1,,,,2,1,0,0",
        "visited,1,,,,3,0,0,0",
        "status,1,working,2,66.7,3,0,0,0",
        "status,1,broken,1,33.3,3,0,0,0",
      ]
    expect result.stderr.lines() == [
      "wellsurvey: survey 36JZBG from 0700000002, edition 2, is left out: it goes on after the edition's last question",
      "wellsurvey: 1 survey is unplaced, for lack of a date or a well",
    ]
  })
}

test "a later survey that doesn't fit its edition displaces nothing" with scenarios {
  with_empty_disk(() => {
    write_edition(1, [well, visited, status])
    write_inbox("inbox.csv", [row_from("ann", 1, "031Z20"), row_from("ann", 1, "031Z67")])
    result = run_command("table -e editions --latest inbox.csv")
    expect result.exit_code == 1 and result.stderr.contains("is left out")
    expect rows_about("visited", result.stdout.lines().map(line => Text(line)))
      == ["visited,,answered,2027-01-02"]
  })
}

test "a date that isn't a real day as YYYY-MM-DD is refused" with scenarios {
  with_example(() => {
    date = each("2027-02-29", "2027-13-01", "2027-1-04", "20270104", "2027-01-04T00:00", "")
    result = run_command(
      "{each("table", "rates", "visits")} -e editions {each("--from", "--to")}={date} inbox.csv"
    )
    expect result.exit_code == 2 and result.stdout.is_empty()
  })
}

test "a period can be one day, or wider than any survey's date, but not backward" with scenarios {
  with_example(() => {
    expect run_command("table -e editions --from 0001-01-01 --to 9999-12-31 inbox.csv")
      == run_command("table -e editions inbox.csv")
    expect rows_of("rates -e editions --from 2028-02-29 inbox.csv").size == 1
    expect rows_of("rates -e editions --from 2027-01-05 --to 2027-01-05 inbox.csv")[1]
      == "well,1 2,,,,2,0,0,0"
    backward = run_command("rates -e editions --from 2027-01-05 --to 2027-01-04 inbox.csv")
    expect backward.exit_code == 2 and backward.stdout.is_empty()
    expect backward.stderr.contains("--from is after --to")
  })
}

test "compare and resend take none of the options" with scenarios {
  with_example(() => {
    option = each("--latest", "--from 2027-01-01", "--to 2027-01-31")
    result = run_command("{each("compare -e editions", "resend")} {option} inbox.csv")
    expect result.exit_code == 2 and result.stdout.is_empty()
  })
}

const visits_header = "well,visited,sender,survey,edition,complete,use"

test "visits sorts wells as numbers, and a visit after the period makes none older" with scenarios {
  with_empty_disk(() => {
    write_edition(1, [well, visited, status])
    write_edition(2, [visited, well_from_zero, remarks, status])
    write_inbox("inbox.csv", [
      "0700000001,WP1 AJ8A1F 1/1 091Z11 CML",
      "0700000001,WP1 JYDLVO 1/1 091Z00 LXK",
      "0700000002,WP2 VSPX1S 1/1 1Y600A001 NBF",
      "0700000001,WP1 Y6ZTBY 1/1 081Y51 D8M",
      "0700000002,WP2 BGWIUT 1/1 1Y6009000 CFU",
      "0700000001,WP1 OM51AP 1/1 2R1Z20 QCD",
    ])
    result = run_command("visits -e editions --from 2026-12-01 --to 2026-12-31 --latest inbox.csv")
    expect result == printed([
      visits_header,
      "9,2026-11-30,0700000001,Y6ZTBY,1,yes,outside",
      "9,2026-12-01,0700000002,BGWIUT,2,yes,counted",
      "10,2026-12-01,0700000002,VSPX1S,2,yes,older",
      "10,2026-12-31,0700000001,JYDLVO,1,yes,counted",
      "10,2027-01-01,0700000001,AJ8A1F,1,yes,outside",
      "100,2027-01-02,0700000001,OM51AP,1,yes,outside",
    ])
  })
}

test "a repeat or a late part doesn't bring a corrected survey back" with scenarios {
  with_empty_disk(() => {
    write_edition(1, [well, visited, status])
    write_edition(2, [visited, well_from_zero, remarks, status])
    write_inbox("tue.csv", [
      "0700000001,\"WP2 BD3BSZ 1/2 1Z500545{loose_handle} XHG\"",
      "0700000001,WP1 1PL4NQ 1/1 051Z51 F7W",
      "0700000001,WP1 AY8N2E 1/1 051Z30 M3G",
      "0700000001,WP1 MBHW7K 1/1 051Z31 COL",
    ])
    write_inbox("later.csv", [
      "0700000001,WP2 Q9DIUR 1/1 1Z5005000 KL7",
      "0700000002,WP1 VEHT1C 1/1 051Z50 TFZ",
      "0700000001,WP2 BD3BSZ 2/2 e parts next month.1 FZ7",
      "0700000001,WP1 1PL4NQ 1/1 051Z51 F7W",
    ])
    expect run_command("visits -e editions --latest tue.csv later.csv") == printed([
      visits_header,
      "5,2027-01-05,0700000001,BD3BSZ,2,yes,replaced",
      "5,2027-01-05,0700000001,Q9DIUR,2,yes,counted",
      "6,2027-01-03,0700000001,AY8N2E,1,yes,older",
      "6,2027-01-03,0700000001,MBHW7K,1,yes,older",
      "6,2027-01-05,0700000001,1PL4NQ,1,yes,replaced",
      "6,2027-01-05,0700000002,VEHT1C,1,yes,counted",
    ])
  })
}

test "visits says why a survey has no well or date, and lists those last" with scenarios {
  with_empty_disk(() => {
    write_edition(1, [well, visited, status])
    write_edition(2, [visited, well_from_zero, remarks, status])
    write_edition(3, [`{"name": "well", "type": "text", "max_length": 20}`, visited, status])
    if_broken = well.replace("}", `, "when": [{"question": "status", "is": ["broken"]}]}`)
    write_edition(4, [status, if_broken, visited])
    write_inbox("inbox.csv", [
      "0700000001,WP2 DRTI80 2/2 e parts next month.1 KA6",
      "0700000001,WP1 5WAZKM 1/1 *1Z51 RBB",
      "0700000001,WP1 K1EB1I 1/1 03*1 QUC",
      "0700000002,WP3 SNWLMQ 1/1 141Z41 8WP",
      "0700000002,WP4 34GXCI 1/1 01Z3 ZR2",
      "0700000002,WP1 D5Q813 1/1 031Z20 O7V",
      "0700000002,WP1 NAYZ35 1/1 *1YK0 2XB",
    ])

    arguments = "-e editions --from 2027-01-01 --latest inbox.csv"
    expect rows_of("visits {arguments}") == [
      visits_header,
      "4,2027-01-02,0700000002,D5Q813,1,yes,counted",
      "4,refused,0700000001,K1EB1I,1,yes,unplaced",
      "refused,2026-12-15,0700000002,NAYZ35,1,yes,outside",
      "skipped,2027-01-03,0700000002,34GXCI,4,yes,unplaced",
      ",2027-01-04,0700000002,SNWLMQ,3,yes,unplaced",
      "refused,2027-01-05,0700000001,5WAZKM,1,yes,unplaced",
      "lost,lost,0700000001,DRTI80,2,no,unplaced",
    ]

    result = run_command("{each("table", "rates", "visits")} {arguments}")
    expect result.exit_code == 0
    expect result.stderr == "wellsurvey: 5 surveys are unplaced, for lack of a date or a well\n"
  })
}

test "visits has the table's surveys, and no others" with scenarios {
  with_example(() => {
    write_inbox("unknown.csv", [row_from("ann", 3, "0100010000")])
    result = run_command("visits -e editions inbox.csv unknown.csv")
    expect result.exit_code == 1 and result.stderr.contains("there's no file for its edition")
    expect result.stdout.replace("\"", "").lines()[1..] == [
      "9,2027-01-05,+254700000002,1EMQM2,2,no,counted",
      "37,2027-01-04,+254700000001,28KCDH,1,yes,counted",
      "38,2027-01-05,+254700000001,1QRFCT,1,yes,counted",
      "412,2027-01-04,+254700000002,LHO59B,2,yes,counted",
    ]
  })
}

test "a correction stands even if the newest message is listed first" with scenarios {
  with_empty_disk(() => {
    write_edition(1, [well, visited, status_or_partial])
    write_inbox(
      "inbox.csv",
      [
        "2027-01-04T15:00,0700000001,WP1 OKO6RR 1/1 061Z41 ZA6",
        "2027-01-04T09:00,0700000001,WP1 D7BRV5 1/1 061Z40 J3G",
      ],
      heading: timed_heading,
    )
    expect run_command("visits -e editions --latest inbox.csv") == printed([
      visits_header,
      "7,2027-01-04,0700000001,D7BRV5,1,yes,replaced",
      "7,2027-01-04,0700000001,OKO6RR,1,yes,counted",
    ])
  })
}

test "rows are ordered across inboxes, and equal times keep their order" with scenarios {
  with_empty_disk(() => {
    write_edition(1, [well, visited, status_or_partial])
    write_inbox(
      "new.csv",
      [
        "2027-01-05T08:00,0700000001,WP1 D7BRV5 1/1 061Z40 J3G",
        "2027-01-04 15:00:30,0700000001,WP1 HPRU2L 1/1 061Z42 62P",
        "2027-01-04 15:00:00,0700000002,WP1 59EJ4X 1/1 071Z40 8Z8",
      ],
      heading: timed_heading,
    )
    write_inbox(
      "old.csv",
      [
        "2027-01-04T15:00,0700000002,WP1 SA9JP3 1/1 071Z41 SAC",
        "2027-01-04T09:00,0700000001,WP1 D7BRV5 1/1 061Z40 J3G",
        "2027-01-04T08:00,0700000001,WP1 44VLIO 1/1 081Z40 E46",
      ],
      heading: timed_heading,
    )
    expect run_command("table -e editions --wide --latest new.csv old.csv") == printed([
      "sender,survey,edition,well,visited,status",
      "0700000001,44VLIO,1,9,2027-01-04,working",
      "0700000002,SA9JP3,1,8,2027-01-04,partial",
      "0700000001,HPRU2L,1,7,2027-01-04,broken",
    ])
  })
}

test "rows without a time come last, with no warning" with scenarios {
  with_empty_disk(() => {
    write_edition(1, [well, visited, status_or_partial])
    write_inbox("typed.csv", ["0700000001,WP1 HPRU2L 1/1 061Z42 62P"])
    write_inbox(
      "inbox.csv",
      [
        "04/01/2027 15:00,0700000002,WP1 Y6UHXP 1/1 071Z42 B0K",
        "2027-02-30T09:00,0700000002,WP1 SA9JP3 1/1 071Z41 SAC",
        "2027-03-01T09:00,0700000002,WP1 59EJ4X 1/1 071Z40 8Z8",
        "2027-01-04T09:00,0700000001,WP1 D7BRV5 1/1 061Z40 J3G",
      ],
      heading: timed_heading,
    )
    expect run_command("visits -e editions --latest typed.csv inbox.csv") == printed([
      visits_header,
      "7,2027-01-04,0700000001,D7BRV5,1,yes,replaced",
      "7,2027-01-04,0700000001,HPRU2L,1,yes,counted",
      "8,2027-01-04,0700000002,59EJ4X,1,yes,replaced",
      "8,2027-01-04,0700000002,Y6UHXP,1,yes,replaced",
      "8,2027-01-04,0700000002,SA9JP3,1,yes,counted",
    ])
  })
}

// Times as a gateway might write them. Those with the same rank are equal, and the last rank is for
// what isn't a time.
table Stamp      | cell: Str               | rank: Int {
  last_year      | "2026-12-31T23:59:59"   | 0
  midnight       | "2027-01-04T00:00"      | 1
  morning        | "2027-01-04T09:12"      | 2
  with_seconds   | "2027-01-04 09:12:00"   | 2
  padded         | "  2027-01-04 09:12 "   | 2
  a_second_later | "2027-01-04 09:12:01"   | 3
  afternoon      | "2027-01-04 15:00"      | 4
  leap_day       | "2028-02-29T00:00"      | 5
  far_ahead      | "9999-12-31T23:59:59"   | 6
  blank          | ""                      | 7
  day_alone      | "2027-01-04"            | 7
  no_such_day    | "2027-02-29T09:12"      | 7
  no_such_hour   | "2027-01-04T24:00"      | 7
  no_such_minute | "2027-01-04T09:60"      | 7
  no_such_second | "2027-01-04T23:59:60"   | 7
  short_hour     | "2027-01-04T9:12"       | 7
  signed_hour    | "2027-01-04T+9:12"      | 7
  small_t        | "2027-01-04t09:12"      | 7
  two_spaces     | "2027-01-04  09:12"     | 7
  fraction       | "2027-01-04T09:12:00.0" | 7
  zoned          | "2027-01-04T09:12Z"     | 7
  not_ascii      | "2027-01-0é09:12"       | 7
}

// Messages about one well on one day, so that their order always matters.
table Sent  | row: Str {
  working   | "ann,WP1 D7BRV5 1/1 061Z40 J3G"
  partial   | "ann,WP1 OKO6RR 1/1 061Z41 ZA6"
  broken    | "bob,WP1 HPRU2L 1/1 061Z42 62P"
  damaged   | "bob,WP1 HPRU2L 1/1 061"
  last_part | "cy,WP2 BD3BSZ 2/2 e parts next month.1 FZ7"
}

test "every report takes the rows in the order received" (
  first: List<(Stamp, Sent)>,
  second: List<(Stamp, Sent)>,
) with scenarios {
  with_empty_disk(() => {
    write_edition(1, [well, visited, status_or_partial])
    write_edition(2, [visited, well_from_zero, remarks, status])
    for (name, rows) in [("first.csv", first), ("second.csv", second)] {
      lines = rows.map(((stamp, sent)) => "{stamp.cell},{sent.row}")
      write_inbox(name, lines.map(line => line.bytes), heading: timed_heading)
    }

    var in_order = List<[u8]>()
    for rank in 0..=7 {
      for (stamp, sent) in first + second {
        if stamp.rank == rank { in_order.push(sent.row) }
      }
    }

    write_inbox("in_order.csv", in_order)
    for command in ["table -e editions", "visits -e editions --latest", "resend"] {
      expect rows_of("{command} first.csv second.csv") == rows_of("{command} in_order.csv")
    }
  })
}

test "a warning names its message's own file and line, whenever that came" with scenarios {
  with_empty_disk(() => {
    write_inbox(
      "new.csv",
      ["2027-01-05T09:00,ann,Hello", "2027-01-05T08:00,{Sent.working.row}"],
      heading: timed_heading,
    )
    write_inbox(
      "old.csv",
      ["2027-01-04T09:00,{Sent.working.row}", "2027-01-04T08:00,{Sent.damaged.row}"],
      heading: timed_heading,
    )
    expect run_command("resend new.csv old.csv").stderr.lines() == [
      "wellsurvey: new.csv: line 2: the message isn't part of a survey",
      "wellsurvey: old.csv: line 3: the message is damaged",
    ]
  })
}

// The tests below are of the warnings about conflicts.
fn conflict_warning(file: Str, line: Int, part: Int, code: Str) -> Text {
  "wellsurvey: {file}: line {line}: part {part} of survey {code} is in conflict\n"
}

test "each message in a conflict is named" with scenarios {
  with_empty_disk(() => {
    write_edition(1, [well, visited, status_or_partial])
    write_inbox("inbox.csv", [
      "0700000001,WP1 D7BRV5 1/1 061Z40 J3G",
      "0700000002,WP1 SA9JP3 1/1 071Z41 SAC",
      "0700000001,WP1 D7BRV5 1/1 061Z42 KXS",
    ])
    expect run_command("table -e editions --wide inbox.csv") == CommandResult {
      ..printed([
        "sender,survey,edition,well,visited,status",
        "0700000001,D7BRV5,1,lost,lost,lost",
        "0700000002,SA9JP3,1,8,2027-01-04,partial",
      ]),
      stderr: conflict_warning("inbox.csv", 2, 1, "D7BRV5")
        + conflict_warning("inbox.csv", 4, 1, "D7BRV5"),
    }
  })
}

test "a part that doesn't give its survey's code is named too" with scenarios {
  with_empty_disk(() => {
    write_edition(1, [well, visited, status_or_partial])
    write_inbox("first.csv", ["0700000002,WP1 SA9JP3 1/1 071Z41 SAC"])
    write_inbox("second.csv", ["0700000001,WP1 D7BRV5 1/1 061Z42 KXS"])
    expect run_command("resend first.csv second.csv") == CommandResult {
      ..printed(["sender,survey,edition,part,parts,reason", "0700000001,D7BRV5,1,1,1,conflict"]),
      stderr: conflict_warning("second.csv", 2, 1, "D7BRV5"),
    }
  })
}

// A copy of one part of a two-part survey. One that's changed still passes its check.
type Fate = as_sent | changed | cut
type PartOfTwo = Int where 1 <= it <= 2
data PartCopy { is_from_ann: Bool, part: PartOfTwo, fate: Fate }

const two_parts = "010001005K" + "a".repeat(200)

fn PartCopy.row(self) -> Text {
  sent = message.split(1, two_parts)[@part - 1].utf8_lossy()
  (body, _) = sent.cut_last(' ')
  other = body.replace("a", "b")
  text: Text = match @fate {
    :as_sent => sent
    :changed => "{other} {base36.format(crc.crc32(0, other), 3).utf8_lossy()}"
    :cut => body
  }

  "{if @is_from_ann { "ann" } else { "bob" }},{text}"
}

fn PartCopy.is_in_conflict(self, all: [PartCopy]) -> Bool {
  intact = all.filter(each => each.is_from_ann == @is_from_ann and each.fate is not :cut)
  versions =
    [1, 2].map(part => Set.of(intact.filter(each => each.part == part).map(each => each.fate)).size)
  versions[@part - 1] == 2 or (versions == [1, 1] and intact.any(each => each.fate is :changed))
}

test "each row whose part is set aside is named once, and no other row is" (
  first: List<(Stamp, PartCopy)>,
  second: List<(Stamp, PartCopy)>,
) with scenarios {
  with_example(() => {
    all = (first + second).map(row => row.1)
    var expected = ""
    for (name, rows) in [("first.csv", first), ("second.csv", second)] {
      lines = rows.map(((stamp, sent)) => "{stamp.cell},{sent.row()}")
      write_inbox(name, lines.map(line => line.bytes), heading: timed_heading)
      for at, (_, sent) in rows {
        if sent.fate is :cut {
          expected.add("wellsurvey: {name}: line {at + 2}: the message is damaged\n")
        } else if sent.is_in_conflict(all) {
          expected.add(conflict_warning(name, at + 2, sent.part, message.survey_code(two_parts)))
        }
      }
    }

    for command in commands {
      result = run_command("{command} first.csv second.csv")
      expect result.exit_code == 0 and result.stderr.lines().sorted() == expected.lines().sorted()
    }
  })
}
