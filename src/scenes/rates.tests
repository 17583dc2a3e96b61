// `rates`, and which questions it pools.
import server/scenarios { run_command }
import ./helpers { printed, rows_of, with_empty_disk, with_example, write_edition, write_inbox }
import ./questions { fault, group_of, pays, remarks, status, visited, well, well_from_zero }

const rates_header = "question,editions,option,count,percent,answered,refused,skipped,lost"

test "rates pool the editions that offer the same options, and keep the others apart"
    with scenarios {
  with_example(() => {
    rows = rows_of("rates -e editions inbox.csv")
    expect rows[..9] == [
      rates_header,
      "well,1 2,,,,4,0,0,0",
      "visited,1 2,,,,4,0,0,0",
      "status,1 2,working,1,33.3,3,1,0,0",
      "status,1 2,partial,1,33.3,3,1,0,0",
      "status,1 2,broken,1,33.3,3,1,0,0",
      "fault,1,pump,0,,0,0,2,0",
      "fault,1,pipe,0,,0,0,2,0",
      "fault,1,dry,0,,0,0,2,0",
    ]
    expect rows.has("fault,2,pump,1,50.0,2,0,0,0")
    expect rows.has("pays,1 2,yes,3,75.0,4,1,0,0")
    expect rows.has("water,2,clear,0,,0,0,1,1")
  })
}

test "rates don't add households to wells" with scenarios {
  with_empty_disk(() => {
    write_edition(1, [group_of("households", [pays])])
    write_edition(2, [pays])
    write_inbox("inbox.csv", [
      "0700000001,WP1 VM38N0 1/1 3111 XBY",
      "0700000002,WP2 VXTRTT 1/1 0 U6K",
    ])
    expect run_command("rates -e editions inbox.csv") == printed([
      rates_header,
      "households,1,,,,1,0,0,0",
      "pays,1,no,0,0.0,3,0,0,0",
      "pays,1,yes,3,100.0,3,0,0,0",
      "pays,2,no,1,100.0,1,0,0,0",
      "pays,2,yes,0,0.0,1,0,0,0",
    ])
  })
}

test "rates pool groups of the same name, whatever their tests, and no others" with scenarios {
  with_empty_disk(() => {
    any_people = `{"name": "people", "type": "number", "min": 0, "max": 30}`
    if_lived_in = pays.replace("}", `, "when": [{"question": "people", "at_least": 1}]}`)
    write_edition(1, [group_of("households", [pays])])
    write_edition(3, [group_of("shops", [pays])])
    write_edition(4, [group_of("households", [any_people, if_lived_in])])
    write_inbox("inbox.csv", [
      "0700000001,WP4 9T13FB 1/1 2200 HRI",
      "0700000001,WP3 NX65GL 1/1 201 Q92",
      "0700000002,WP1 VM38N0 1/1 3111 XBY",
    ])
    expect run_command("rates -e editions inbox.csv") == printed([
      rates_header,
      "households,1 4,,,,2,0,0,0",
      "pays,1 4,no,1,25.0,4,0,1,0",
      "pays,1 4,yes,3,75.0,4,0,1,0",
      "pays,3,no,1,50.0,2,0,0,0",
      "pays,3,yes,1,50.0,2,0,0,0",
      "shops,3,,,,1,0,0,0",
      "people,4,,,,2,0,0,0",
    ])
  })
}

test "rates count a well once, by its latest visit in any edition" with scenarios {
  with_empty_disk(() => {
    write_edition(1, [well, visited, status])
    write_edition(2, [visited, well_from_zero, remarks, status])
    write_inbox("inbox.csv", [
      "0700000001,WP1 D7BRV5 1/1 061Z40 J3G",
      "0700000001,WP1 OCSRQT 1/1 071Z61 N4K",
      "0700000002,WP2 8FYJQU 1/1 1Z2008001 LFP",
      "0700000001,WP1 SA9JP3 1/1 071Z41 SAC",
    ])
    expect rows_of("rates -e editions inbox.csv").has("status,1 2,broken,3,75.0,4,0,0,0")
    expect run_command("rates -e editions --latest inbox.csv") == printed([
      rates_header,
      "well,1,,,,2,0,0,0",
      "visited,1,,,,2,0,0,0",
      "status,1,working,1,50.0,2,0,0,0",
      "status,1,broken,1,50.0,2,0,0,0",
    ])
  })
}

test "an empty inbox has no rates" with scenarios {
  with_example(() => {
    write_inbox("empty.csv", [])
    expect rows_of("rates -e editions empty.csv").size == 1
  })
}

test "a percent rounds a half up, and is blank if nobody answered" with scenarios {
  with_empty_disk(() => {
    write_edition(1, [well, status, fault])
    write_inbox("inbox.csv", [
      "0700000001,WP1 9MORFH 1/1 000 VRX",
      "0700000001,WP1 GK4IOS 1/1 010 IS7",
      "0700000001,WP1 4KXZZ3 1/1 020 QDD",
      "0700000001,WP1 2NUFJ2 1/1 030 1KC",
      "0700000001,WP1 JNPSK9 1/1 040 P42",
      "0700000001,WP1 QKJ2C8 1/1 050 2CJ",
      "0700000001,WP1 WG1H7F 1/1 060 H8L",
      "0700000001,WP1 UIBFA2 1/1 070 W7X",
      "0700000001,WP1 T1LNTH 1/1 080 NJL",
      "0700000001,WP1 VJX76C 1/1 090 UVZ",
      "0700000001,WP1 5PG6LM 1/1 0A0 H0H",
      "0700000001,WP1 HOMOIX 1/1 0B0 9BY",
      "0700000001,WP1 AQ38Q0 1/1 0C0 QR3",
      "0700000001,WP1 TDT6B3 1/1 0D0 IZ3",
      "0700000001,WP1 VCMWRY 1/1 0E0 K1O",
      "0700000001,WP1 F83D0R 1/1 0F1* KSJ",
      "0700000001,WP1 H6G2VQ 1/1 0G* SJQ",
    ])
    expect run_command("rates -e editions inbox.csv") == printed([
      rates_header,
      "well,1,,,,17,0,0,0",
      "status,1,working,15,93.8,16,1,0,0",
      "status,1,broken,1,6.3,16,1,0,0",
      "fault,1,pump,0,,0,1,16,0",
      "fault,1,pipe,0,,0,1,16,0",
    ])
  })
}
