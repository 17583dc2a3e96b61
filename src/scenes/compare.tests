// `compare`, with the real old unpacker unless a test gives its answer.
import server/scenarios { run_command }
import ../old_unpacker { OldUnpacker }
import ./helpers {
  filler, row_from, rows_of, with_empty_disk, with_example, write_edition, write_inbox,
}
import ./questions { complaint, fault, fee, group_of, pays, status, well }

test "compare checks the complete surveys, and no others" with scenarios {
  with_example(() => {
    expect run_command("compare -e editions inbox.csv").exit_code == 0
    expect rows_of("compare -e editions inbox.csv") == [
      "sender,survey,edition,agreement,repacks,detail",
      "+254700000001,28KCDH,1,same,yes,",
      "+254700000002,LHO59B,2,same,yes,",
      "+254700000001,1QRFCT,1,same,yes,",
    ]
  })
}

test "compare exits with 1 unless every complete survey is read the same" with scenarios {
  with_example(() => {
    write_inbox("one.csv", [row_from("ann", 1, "0100010000")])
    OldUnpacker.unpack.answer_next(:rejected("no"))
    differs = run_command("compare -e editions one.csv")
    expect differs.exit_code == 1
    expect differs.stdout.lines()[1] == "ann,BS9AF9,1,different,yes,only old rejects it: no"

    write_inbox("misfit.csv", [row_from("ann", 2, "0100010000")])
    misfit = run_command("compare -e editions misfit.csv")
    expect misfit.exit_code == 1 and misfit.stdout.contains("ann,BS9AF9,2,both reject,,it ends")

    write_inbox("unknown.csv", [row_from("ann", 3, "0100010000")])
    unknown = run_command("compare -e editions unknown.csv")
    expect unknown.exit_code == 1 and unknown.stderr.contains("there's no file for its edition")
  })
}

test "compare goes on after a survey that doesn't pass" with scenarios {
  with_example(() => {
    write_inbox("mixed.csv", [
      row_from("ann", 3, "0100010000"),
      row_from("ann", 2, "0100010000"),
      row_from("ann", 1, "0100010000"),
    ])
    result = run_command("compare -e editions mixed.csv")
    expect result.exit_code == 1
    expect result.stdout.lines()[1..] == [
      "ann,BS9AF9,2,both reject,,it ends before the edition's last question",
      "ann,BS9AF9,1,same,yes,",
    ]
  })
}

test "compare joins a survey's parts, and passes over a partial survey" with scenarios {
  with_empty_disk(() => {
    write_edition(1, [well, status, fault, group_of("households", [pays, fee, complaint], max: 5)])
    write_inbox("inbox.csv", [
      "0700000001,WP1 CPXJER 2/2 e starts before dawn. {filler}Send a mechanic.*00 YVP",
      "0700000002,WP1 CPXJER 1/2 061*210J5G{filler.repeat(4)}The queu L53",
      "0700000001,WP1 CPXJER 1/2 061*210J5G{filler.repeat(4)}The queu L53",
      "0700000002,WP1 566ALI 1/1 0700X VV1",
      "0700000002,WP3 0PB1L6 1/1 0800 ZPB",
      "0700000002,WP1 Z09QY8 1/1 080* IIZ",
    ])
    result = run_command("compare -e editions inbox.csv")
    expect result.exit_code == 1
    expect result.stdout.lines() == [
      "sender,survey,edition,agreement,repacks,detail",
      "0700000001,CPXJER,1,same,yes,",
      "0700000002,566ALI,1,both reject,,it goes on after the edition's last question",
      "0700000002,Z09QY8,1,same,yes,",
    ]
    expect result.stderr.lines() == [
      "wellsurvey: survey 0PB1L6 from 0700000002, edition 3, is left out: there's no file for its edition",
    ]
  })
}

test "compare exits with 0 if there's no complete survey" with scenarios {
  with_empty_disk(() => {
    write_edition(1, [well, status, fault, group_of("households", [pays, fee, complaint], max: 5)])
    write_inbox("inbox.csv", [
      "0700000001,WP1 CPXJER 1/2 061*210J5G{filler.repeat(4)}The queu L53",
      "0700000002,WP1 Z09QY8 1/1 080* IIZ Sent by Jane",
    ])
    result = run_command("compare -e editions inbox.csv")
    expect result.exit_code == 0
    expect result.stdout.lines() == ["sender,survey,edition,agreement,repacks,detail"]
    expect result.stderr.lines() == ["wellsurvey: inbox.csv: line 3: the message is damaged"]
  })
}
