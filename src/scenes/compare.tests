// `compare`, with the real old unpacker unless a test gives its answer.
import server/scenarios { run_command }
import ../old_unpacker { OldUnpacker }
import ./helpers { row_from, rows_of, with_example, write_inbox }

test "compare checks the complete surveys, and no others" with scenarios {
  with_example(() => {
    expect run_command("compare -e editions inbox.csv").exit_code == 0
    expect rows_of("compare -e editions inbox.csv") == [
      "sender,survey,edition,agreement,repacks,detail",
      "+254700000001,28KCDH,1,same,yes,",
      "+254700000002,LHO59B,2,same,yes,",
      "+254700000001,1QRFCT,1,same,yes,",
    ]
  })
}

test "compare exits with 1 unless every complete survey is read the same" with scenarios {
  with_example(() => {
    write_inbox("one.csv", [row_from("ann", 1, "0100010000")])
    OldUnpacker.unpack.answer_next(:rejected("no"))
    differs = run_command("compare -e editions one.csv")
    expect differs.exit_code == 1
    expect differs.stdout.lines()[1] == "ann,BS9AF9,1,different,yes,only old rejects it: no"

    write_inbox("misfit.csv", [row_from("ann", 2, "0100010000")])
    misfit = run_command("compare -e editions misfit.csv")
    expect misfit.exit_code == 1 and misfit.stdout.contains("ann,BS9AF9,2,both reject,,it ends")

    write_inbox("unknown.csv", [row_from("ann", 3, "0100010000")])
    unknown = run_command("compare -e editions unknown.csv")
    expect unknown.exit_code == 1 and unknown.stderr.contains("there's no file for its edition")
  })
}

test "compare goes on after a survey that doesn't pass" with scenarios {
  with_example(() => {
    write_inbox("mixed.csv", [
      row_from("ann", 3, "0100010000"),
      row_from("ann", 2, "0100010000"),
      row_from("ann", 1, "0100010000"),
    ])
    result = run_command("compare -e editions mixed.csv")
    expect result.exit_code == 1
    expect result.stdout.lines()[1..] == [
      "ann,BS9AF9,2,both reject,,it ends before the edition's last question",
      "ann,BS9AF9,1,same,yes,",
    ]
  })
}
