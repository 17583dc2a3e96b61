// --from, --to and --latest, and `visits`, which shows what they choose.
import server/scenarios { run_command }
import ./helpers {
  printed, row_from, rows_about, rows_of, visits_header, with_empty_disk, with_example,
  write_edition, write_inbox,
}
import ./questions { remarks, status, visited, well, well_from_zero }

// The start of a remark that fills a survey's first part.
const loose_handle = "The handle is loose and the apron is cracked. The committee has asked the "
  + "district for a mechanic, and says that it can pay for th"

test "the latest visit borrows nothing for what it lost or refused" with scenarios {
  with_empty_disk(() => {
    write_edition(1, [well, visited, status])
    write_edition(2, [visited, well_from_zero, remarks, status])
    write_inbox("inbox.csv", [
      "0700000001,\"WP2 PQW6HE 1/2 1Z600C45{loose_handle} 1RB\"",
      "0700000001,WP1 8WE3OK 1/1 0B1YP0 9LT",
      "0700000002,WP1 VEJZL9 1/1 021Z2* D5O",
      "0700000002,WP1 VK5EA3 1/1 021Y70 L45",
    ])
    expect run_command("table -e editions --latest inbox.csv") == printed([
      "sender,survey,edition,question,entry,status,value",
      "0700000001,PQW6HE,2,visited,,answered,2027-01-06",
      "0700000001,PQW6HE,2,well,,answered,12",
      "0700000001,PQW6HE,2,remarks,,lost,",
      "0700000001,PQW6HE,2,status,,lost,",
      "0700000002,VEJZL9,1,well,,answered,3",
      "0700000002,VEJZL9,1,visited,,answered,2027-01-02",
      "0700000002,VEJZL9,1,status,,refused,",
    ])
  })
}

test "a period needs no well, and a survey that's left out is still flagged" with scenarios {
  with_empty_disk(() => {
    write_edition(1, [well, visited, status])
    write_edition(2, [status])
    write_inbox("inbox.csv", [
      "0700000001,WP1 5WAZKM 1/1 *1Z51 RBB",
      "0700000001,WP1 K1EB1I 1/1 03*1 QUC",
      "0700000001,WP1 D5Q813 1/1 031Z20 O7V",
      "0700000001,WP1 AO92LI 1/1 031Z30 YCZ",
      "0700000001,WP1 90Z0L1 1/1 031Z61 68J",
      "0700000002,WP2 36JZBG 1/1 1ZW004001 POK",
    ])
    result = run_command("rates -e editions --to 2027-01-05 inbox.csv")
    expect result.exit_code == 1
      and result.stdout.lines()[1..] == [
        "well,1,,,,2,1,0,0",
        "visited,1,,,,3,0,0,0",
        "status,1,working,2,66.7,3,0,0,0",
        "status,1,broken,1,33.3,3,0,0,0",
      ]
    expect result.stderr.lines() == [
      "wellsurvey: survey 36JZBG from 0700000002, edition 2, is left out: it goes on after the edition's last question",
      "wellsurvey: 1 survey is unplaced, for lack of a date or a well",
    ]
  })
}

test "a later survey that doesn't fit its edition displaces nothing" with scenarios {
  with_empty_disk(() => {
    write_edition(1, [well, visited, status])
    write_inbox("inbox.csv", [row_from("ann", 1, "031Z20"), row_from("ann", 1, "031Z67")])
    result = run_command("table -e editions --latest inbox.csv")
    expect result.exit_code == 1 and result.stderr.contains("is left out")
    expect rows_about("visited", result.stdout.lines().map(line => Text(line)))
      == ["visited,,answered,2027-01-02"]
  })
}

test "a period can be one day, or wider than any survey's date, but not backward" with scenarios {
  with_example(() => {
    expect run_command("table -e editions --from 0001-01-01 --to 9999-12-31 inbox.csv")
      == run_command("table -e editions inbox.csv")
    expect rows_of("rates -e editions --from 2028-02-29 inbox.csv").size == 1
    expect rows_of("rates -e editions --from 2027-01-05 --to 2027-01-05 inbox.csv")[1]
      == "well,1 2,,,,2,0,0,0"
    backward = run_command("rates -e editions --from 2027-01-05 --to 2027-01-04 inbox.csv")
    expect backward.exit_code == 2 and backward.stdout.is_empty()
    expect backward.stderr.contains("--from is after --to")
  })
}

test "visits sorts wells as numbers, and a visit after the period makes none older" with scenarios {
  with_empty_disk(() => {
    write_edition(1, [well, visited, status])
    write_edition(2, [visited, well_from_zero, remarks, status])
    write_inbox("inbox.csv", [
      "0700000001,WP1 AJ8A1F 1/1 091Z11 CML",
      "0700000001,WP1 JYDLVO 1/1 091Z00 LXK",
      "0700000002,WP2 VSPX1S 1/1 1Y600A001 NBF",
      "0700000001,WP1 Y6ZTBY 1/1 081Y51 D8M",
      "0700000002,WP2 BGWIUT 1/1 1Y6009000 CFU",
      "0700000001,WP1 OM51AP 1/1 2R1Z20 QCD",
    ])
    result = run_command("visits -e editions --from 2026-12-01 --to 2026-12-31 --latest inbox.csv")
    expect result == printed([
      visits_header,
      "9,2026-11-30,0700000001,Y6ZTBY,1,yes,outside",
      "9,2026-12-01,0700000002,BGWIUT,2,yes,counted",
      "10,2026-12-01,0700000002,VSPX1S,2,yes,older",
      "10,2026-12-31,0700000001,JYDLVO,1,yes,counted",
      "10,2027-01-01,0700000001,AJ8A1F,1,yes,outside",
      "100,2027-01-02,0700000001,OM51AP,1,yes,outside",
    ])
  })
}

test "a repeat or a late part doesn't bring a corrected survey back" with scenarios {
  with_empty_disk(() => {
    write_edition(1, [well, visited, status])
    write_edition(2, [visited, well_from_zero, remarks, status])
    write_inbox("tue.csv", [
      "0700000001,\"WP2 BD3BSZ 1/2 1Z500545{loose_handle} XHG\"",
      "0700000001,WP1 1PL4NQ 1/1 051Z51 F7W",
      "0700000001,WP1 AY8N2E 1/1 051Z30 M3G",
      "0700000001,WP1 MBHW7K 1/1 051Z31 COL",
    ])
    write_inbox("later.csv", [
      "0700000001,WP2 Q9DIUR 1/1 1Z5005000 KL7",
      "0700000002,WP1 VEHT1C 1/1 051Z50 TFZ",
      "0700000001,WP2 BD3BSZ 2/2 e parts next month.1 FZ7",
      "0700000001,WP1 1PL4NQ 1/1 051Z51 F7W",
    ])
    expect run_command("visits -e editions --latest tue.csv later.csv") == printed([
      visits_header,
      "5,2027-01-05,0700000001,BD3BSZ,2,yes,replaced",
      "5,2027-01-05,0700000001,Q9DIUR,2,yes,counted",
      "6,2027-01-03,0700000001,AY8N2E,1,yes,older",
      "6,2027-01-03,0700000001,MBHW7K,1,yes,older",
      "6,2027-01-05,0700000001,1PL4NQ,1,yes,replaced",
      "6,2027-01-05,0700000002,VEHT1C,1,yes,counted",
    ])
  })
}

test "visits says why a survey has no well or date, and lists those last" with scenarios {
  with_empty_disk(() => {
    write_edition(1, [well, visited, status])
    write_edition(2, [visited, well_from_zero, remarks, status])
    write_edition(3, [`{"name": "well", "type": "text", "max_length": 20}`, visited, status])
    if_broken = well.replace("}", `, "when": [{"question": "status", "is": ["broken"]}]}`)
    write_edition(4, [status, if_broken, visited])
    write_inbox("inbox.csv", [
      "0700000001,WP2 DRTI80 2/2 e parts next month.1 KA6",
      "0700000001,WP1 5WAZKM 1/1 *1Z51 RBB",
      "0700000001,WP1 K1EB1I 1/1 03*1 QUC",
      "0700000002,WP3 SNWLMQ 1/1 141Z41 8WP",
      "0700000002,WP4 34GXCI 1/1 01Z3 ZR2",
      "0700000002,WP1 D5Q813 1/1 031Z20 O7V",
      "0700000002,WP1 NAYZ35 1/1 *1YK0 2XB",
    ])

    arguments = "-e editions --from 2027-01-01 --latest inbox.csv"
    expect rows_of("visits {arguments}") == [
      visits_header,
      "4,2027-01-02,0700000002,D5Q813,1,yes,counted",
      "4,refused,0700000001,K1EB1I,1,yes,unplaced",
      "refused,2026-12-15,0700000002,NAYZ35,1,yes,outside",
      "skipped,2027-01-03,0700000002,34GXCI,4,yes,unplaced",
      ",2027-01-04,0700000002,SNWLMQ,3,yes,unplaced",
      "refused,2027-01-05,0700000001,5WAZKM,1,yes,unplaced",
      "lost,lost,0700000001,DRTI80,2,no,unplaced",
    ]

    result = run_command("{each("table", "rates", "visits")} {arguments}")
    expect result.exit_code == 0
    expect result.stderr == "wellsurvey: 5 surveys are unplaced, for lack of a date or a well\n"
  })
}

test "visits has the table's surveys, and no others" with scenarios {
  with_example(() => {
    write_inbox("unknown.csv", [row_from("ann", 3, "0100010000")])
    result = run_command("visits -e editions inbox.csv unknown.csv")
    expect result.exit_code == 1 and result.stderr.contains("there's no file for its edition")
    expect result.stdout.replace("\"", "").lines()[1..] == [
      "9,2027-01-05,+254700000002,1EMQM2,2,no,counted",
      "37,2027-01-04,+254700000001,28KCDH,1,yes,counted",
      "38,2027-01-05,+254700000001,1QRFCT,1,yes,counted",
      "412,2027-01-04,+254700000002,LHO59B,2,yes,counted",
    ]
  })
}
