// `table --wide`, with a row for each survey.
import csv
import server/scenarios { CommandResult, run_command }
import ./helpers {
  commands, filler, printed, row_from, with_empty_disk, write_edition, write_inbox,
}
import ./questions {
  fault, fault_or_solar, group_of, people, remarks, status, village, visited, well,
}

const two_wells: [[u8]] = [
  "0700000001,WP1 D7BRV5 1/1 061Z40 J3G",
  "0700000002,WP1 C5B9P2 1/1 071Z51* RLY",
]

test "the wide table has a row for each survey, and no columns from an unused edition"
    with scenarios {
  with_empty_disk(() => {
    write_edition(1, [well, visited, status, fault])
    write_edition(2, [visited, well, village, status, remarks, fault_or_solar])
    write_inbox("inbox.csv", two_wells)
    expect run_command("table -e editions --wide inbox.csv") == printed([
      "sender,survey,edition,well,visited,status,fault",
      "0700000001,D7BRV5,1,7,2027-01-04,working,skipped",
      "0700000002,C5B9P2,1,8,2027-01-05,broken,refused",
    ])
  })
}

test "editions share a column by its name, and the lowest one sets the order" with scenarios {
  with_empty_disk(() => {
    write_edition(1, [well, visited, status, fault])
    write_edition(2, [visited, well, village, status, remarks, fault_or_solar])
    write_inbox("inbox.csv", [
      "0700000002,WP2 0G5D6O 1/1 1Z5088Kaloleni1001 UXK",
      "0700000001,WP1 7U0COU 1/1 061Z410 O4Y",
      "0700000002,WP2 MNBZW2 1/1 1Z609*00ENew rod fitted TC6",
    ])
    expect run_command("table -e editions --wide inbox.csv") == printed([
      "sender,survey,edition,well,visited,status,fault,village,remarks",
      "0700000002,0G5D6O,2,9,2027-01-05,broken,pump,Kaloleni,",
      "0700000001,7U0COU,1,7,2027-01-04,broken,pump,,",
      "0700000002,MNBZW2,2,10,2027-01-06,working,skipped,refused,New rod fitted",
    ])
  })
}

test "a partial survey's row says what's lost" with scenarios {
  with_empty_disk(() => {
    write_edition(2, [visited, well, village, status, remarks, fault_or_solar])
    queue = filler.repeat(4)
    first = "0700000001,WP2 U4DV52 1/2 1Z4068Kaloleni14H{queue}T N0Q"
    second = "0700000001,WP2 NP9KEH 1/2 1Z5076Mwembe04H{queue}The GUY"
    third = "0700000002,WP2 ECHHI4 2/2  caretaker has gone to town for parts. Z80"
    write_inbox("inbox.csv", [first, second, third])
    expect run_command("table -e editions --wide inbox.csv") == printed([
      "sender,survey,edition,visited,well,village,status,remarks,fault",
      "0700000001,U4DV52,2,2027-01-04,7,Kaloleni,broken,lost,lost",
      "0700000001,NP9KEH,2,2027-01-05,8,Mwembe,working,lost,skipped",
      "0700000002,ECHHI4,2,lost,lost,lost,lost,lost,lost",
    ])
  })
}

test "a group has one column, and its questions fill none" with scenarios {
  with_empty_disk(() => {
    write_edition(3, [well, group_of("households", [people], max: 5), status])
    write_edition(10, [
      `{"name": "people", "type": "number", "min": 0, "max": 5000}`,
      `{"name": "well", "type": "text", "max_length": 10}`,
      `{"name": "households", "type": "number", "min": 0, "max": 999}`,
    ])
    write_inbox("inbox.csv", [
      "0700000002,WP10 K9NVS9 1/1 0BO4K-121P SPP",
      "0700000001,WP3 5M0B47 1/1 062351 2AD",
      "0700000001,WP3 2Q7AIF 1/1 0700 GBG",
      "0700000001,WP3 DKG3RL 1/1 08*0 FY2",
    ])
    expect run_command("table -e editions --wide inbox.csv") == printed([
      "sender,survey,edition,well,households,status,people",
      "0700000002,K9NVS9,10,K-12,61,,420",
      "0700000001,5M0B47,3,7,2,broken,",
      "0700000001,2Q7AIF,3,8,0,working,",
      "0700000001,DKG3RL,3,9,refused,working,",
    ])
  })
}

test "a survey that isn't counted adds no row and no column" with scenarios {
  with_empty_disk(() => {
    write_edition(1, [well, visited, status, fault])
    write_edition(2, [visited, well, village, status, remarks, fault_or_solar])
    write_inbox("inbox.csv", [
      "0700000001,WP2 HW1WMB 1/1 1Z2068Kaloleni1000 4JG",
      "0700000001,WP1 9TZMVC 1/1 071Z311 14R",
      "0700000002,WP1 87XNWZ 1/1 061Z60 42W",
      "0700000002,WP1 DKG3RL 1/1 08*0 PA5",
    ])
    expect run_command("table -e editions --wide --latest inbox.csv") == CommandResult {
      ..printed([
        "sender,survey,edition,well,visited,status,fault",
        "0700000001,9TZMVC,1,8,2027-01-03,broken,pipe",
        "0700000002,87XNWZ,1,7,2027-01-06,working,skipped",
      ]),
      stderr: "wellsurvey: 1 survey is unplaced, for lack of a date or a well\n",
    }
  })
}

test "with no surveys to show, the heading has three columns" with scenarios {
  with_empty_disk(() => {
    write_edition(1, [well, visited, status, fault])
    write_edition(2, [visited, well, village, status, remarks, fault_or_solar])
    write_inbox("inbox.csv", two_wells)
    expect run_command("table -e editions --wide --from 2027-02-01 inbox.csv")
      == printed(["sender,survey,edition"])
  })
}

test "the wide table flags a survey that's left out, as the long one does" with scenarios {
  with_empty_disk(() => {
    write_edition(1, [well, visited, status, fault])
    write_inbox("inbox.csv", ["0700000001,WP3 28SO1S 1/1 0600 YXA", two_wells[1]])
    result = run_command("table -e editions --wide inbox.csv")
    expect result.exit_code == 1 and result.stderr.contains("left out")
    expect result.stderr == run_command("table -e editions inbox.csv").stderr
    expect result.stdout.lines() == [
      "sender,survey,edition,well,visited,status,fault",
      "0700000002,C5B9P2,1,8,2027-01-05,broken,refused",
    ]
  })
}

test "only table takes --wide" with scenarios {
  with_empty_disk(() => {
    write_edition(1, [well, visited, status, fault])
    write_inbox("inbox.csv", two_wells)
    command = each(commands.filter(other => not other.starts_with("table")))
    result = run_command("{command} --wide inbox.csv")
    expect result.exit_code == 2 and result.stdout.is_empty()
  })
}

test "a question that's named like one of the first three columns has its own" with scenarios {
  with_empty_disk(() => {
    write_edition(1, [well.replace("well", "edition"), visited, status])
    write_inbox("inbox.csv", [two_wells[0]])
    expect run_command("table -e editions --wide inbox.csv") == printed([
      "sender,survey,edition,edition,visited,status",
      "0700000001,D7BRV5,1,7,2027-01-04,working",
    ])
  })
}

// Returns the wide table's cells as a spreadsheet reads them, without the first three columns.
fn wide_cells() -> List<List<Text>> {
  printed_rows = csv.rows(run_command("table -e editions --wide inbox.csv").stdout, ',')
  printed_rows.map(row => copy row[3..])
}

test "in the wide table, neither a text nor an option can pass for a status" with scenarios {
  with_empty_disk(() => {
    word = each("refused", "skipped", "lost")
    write_edition(1, [village, status.replace("broken", word)])
    packed = "{word.size}{word}1"
    write_inbox("inbox.csv", [row_from("ann", 1, packed), row_from("ann", 1, "**")])
    expect wide_cells()[1..] == [["\"{word}\"", "\"{word}\""], ["refused", "refused"]]
  })
}

test "nor can one that differs from a status in its case, spaces or quotes" with scenarios {
  with_empty_disk(() => {
    key = `{"name": "key", "type": "choice", "options": ["kept", "lost", "\"lost\"", "Skipped"]}`
    write_edition(1, [key, remarks])
    write_inbox("inbox.csv", [
      "0700000001,WP1 0PMBJV 1/1 104Lost Y6S",
      "0700000001,WP1 JPYN7Z 1/1 205lost  XLD",
      "0700000001,WP1 30ES0D 1/1 308 REFUSED G9Q",
      "0700000001,WP1 SPPSG9 1/1 008Lost key AM8",
      "0700000001,WP1 JCLCS1 1/1 *04lost PO3",
    ])
    expect run_command("table -e editions --wide inbox.csv") == printed([
      "sender,survey,edition,key,remarks",
      `0700000001,0PMBJV,1,"""lost""","""Lost"""`,
      `0700000001,JPYN7Z,1,"""""lost""""","""lost """`,
      `0700000001,30ES0D,1,"""Skipped""",""" REFUSED"""`,
      "0700000001,SPPSG9,1,kept,Lost key",
      `0700000001,JCLCS1,1,refused,"""lost"""`,
    ])
  })
}

test "any other text is as the long table gives it, and can't run as a formula" with scenarios {
  with_empty_disk(() => {
    write_edition(1, [village])
    write_inbox("inbox.csv", [
      row_from("ann", 1, "5Lost."),
      row_from("ann", 1, "8lost rod"),
      row_from("ann", 1, "6Dry,-1"),
      row_from("ann", 1, "7-SUM(A)"),
    ])
    long = csv.rows(run_command("table -e editions inbox.csv").stdout, ',')
    expect wide_cells()[1..] == long[1..].map(row => copy row[6..])
    expect wide_cells()[1..3] == [["Lost."], ["lost rod"]] and wide_cells()[4] == ["'-SUM(A)"]
  })
}

test "a formula gets a ', and so do some texts that begin with one" with scenarios {
  with_empty_disk(() => {
    write_edition(1, [remarks])
    write_inbox("inbox.csv", [
      "0700000001,WP1 SNH5IU 1/1 07-SUM(A) D63",
      `0700000001,"WP1 NUPDSY 1/1 0DDry,-no water RSE"`,
      "0700000001,WP1 4F3LY4 1/1 0D'Dry' 5+ days FAN",
      "0700000001,WP1 J1Z70W 1/1 03'-x LYF",
      "0700000001,WP1 QHZHZ7 1/1 0EDry for a week X8I",
    ])
    expect run_command("table -e editions --wide inbox.csv") == printed([
      "sender,survey,edition,remarks",
      `0700000001,SNH5IU,1,"'-SUM(A)"`,
      `0700000001,NUPDSY,1,"Dry,'-no water"`,
      `0700000001,4F3LY4,1,"''Dry' 5+ days"`,
      `0700000001,J1Z70W,1,"''-x"`,
      "0700000001,QHZHZ7,1,Dry for a week",
    ])
  })
}
