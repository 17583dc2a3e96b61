// Reading the inboxes, and refusing one that's badly formed or has a sender that isn't UTF-8.
import csv
import server/scenarios { CommandResult, run_command }
import ./helpers {
  commands, filler, refusal, rows_of, with_empty_disk, with_example, write_edition, write_inbox,
}
import ./questions { status_or_partial, visited, well }

test "an inbox that can't be read stops the command" with scenarios {
  with_example(() => {
    write_inbox("columns.csv", [], heading: "from,text")
    write_inbox("quote.csv", ["ann,\"WP1"])
    expect run_command("resend none.csv") == refusal("none.csv: no such file or folder")
    expect run_command("resend columns.csv")
      == refusal("columns.csv: it has no column named sender")
    expect run_command("resend quote.csv") == refusal("quote.csv: a quote isn't closed, on line 2")
    expect run_command("resend").exit_code == 2
  })
}

test "a message that isn't UTF-8 is only set aside" with scenarios {
  with_example(() => {
    write_inbox("odd.csv", [concat(["ann,caf", [0xe9]])])
    expect run_command("resend odd.csv") == CommandResult {
      stdout: "sender,survey,edition,part,parts,reason\n",
      stderr: "wellsurvey: odd.csv: line 2: the message isn't part of a survey\n",
    }
  })
}

test "two senders in Latin-1 stop the command, and don't become one" with scenarios {
  with_empty_disk(() => {
    write_edition(1, [well, visited, status_or_partial])
    sent = ",WP1 D7BRV5 1/1 061Z40 J3G"
    write_inbox("inbox.csv", [concat(["Ren", [0xe9], sent]), concat(["Ren", [0xe8], sent])])
    expect run_command("{each(commands)} inbox.csv")
      == refusal("inbox.csv: line 2: the sender isn't valid UTF-8")
  })
}

test "only stray bytes in a survey's own sender stop the command" with scenarios {
  with_empty_disk(() => {
    write_edition(1, [well, visited, status_or_partial])
    sent = ",WP1 D7BRV5 1/1 061Z40 J3G"
    (chat, garbled) = (concat(["Ren", [0xe9], ",Hello"]), concat(["Ren", [0xe9], sent]))
    (real, accented) = ("Ren\u{fffd}{sent}", "René{sent}")
    write_inbox("inbox.csv", ["", chat, real, "", accented], heading: "\nsender,text")
    expect rows_of("table -e editions --wide inbox.csv")[1..]
      == ["Ren\u{fffd},D7BRV5,1,7,2027-01-04,working", "René,D7BRV5,1,7,2027-01-04,working"]

    write_inbox("inbox.csv", ["", chat, real, "", accented, garbled], heading: "\nsender,text")
    expect run_command("resend inbox.csv")
      == refusal("inbox.csv: line 8: the sender isn't valid UTF-8")
  })
}

test "a badly formed row or heading is named before a sender that isn't UTF-8" with scenarios {
  with_empty_disk(() => {
    write_inbox("row.csv", [concat(["Ren", [0xe9], ",WP1 D7BRV5 1/1 061Z40 J3G"]), "ann"])
    expect run_command("resend row.csv")
      == refusal("row.csv: a row has a different number of cells than the header, on line 3")

    write_inbox("heading.csv", [], heading: concat(["\nsender,text,", [0xe9], ",\u{fffd}"]))
    expect run_command("resend heading.csv")
      == refusal("heading.csv: two columns have the same name, on line 2")
  })
}

// Bytes that a cell may have. A real U+FFFD is valid, though it's what stray bytes are shown as.
table Piece        | bytes: List<u8> {
  letter           | [0x61]
  percent          | [0x25]
  line_break       | [0x0a]
  accent           | [0xc3, 0xa9]
  real_replacement | [0xef, 0xbf, 0xbd]
  latin_1          | [0xe9]
  first_byte       | [0xef]
  last_byte        | [0xbd]
}

table Said | start: Str           | names_a_survey: Bool {
  survey   | "WP1 D7BRV5 1/2 061" | true
  chat     | "Hello"              | false
}

data OddRow { note: List<Piece>, sender: List<Piece>, said: Said, text_end: List<Piece> }

fn quoted_cell(start: Str, pieces: [Piece]) -> List<u8> {
  concat(["\"", start, pieces.flat_map(piece => piece.bytes), "\""])
}

test "a survey's sender is kept byte for byte, or else the command stops at its row" (
  has_byte_order_mark: Bool,
  rows: List<OddRow>,
) with scenarios {
  with_example(() => {
    mark = if has_byte_order_mark { "\u{feff}" } else { "" }
    var lines = List<List<u8>>(), line_number = 2
    var senders = Set<List<u8>>(), first_garbled: Int? = none
    for row in rows {
      sender = concat(["R", row.sender.flat_map(piece => piece.bytes)])
      if row.said.names_a_survey {
        senders.add(copy sender.trim())
        if sender.utf8() is none and first_garbled is none { first_garbled = line_number }
      }

      cells = [
        quoted_cell("", row.note),
        quoted_cell("R", row.sender),
        quoted_cell(row.said.start, row.text_end),
      ]
      written = concat([cells[0], ",", cells[1], ",", cells[2]])
      line_number += 1 + written.count(byte => byte == '\n')
      lines.push(written)
    }

    heading = concat([mark, "\"caf", [0xe9], "\",sender,text"])
    write_inbox("odd.csv", lines.map(line => line[..]), heading)
    result = run_command("resend odd.csv")
    if first_garbled is some(line) {
      expect result == refusal("odd.csv: line {line}: the sender isn't valid UTF-8")
    } else {
      expect result.exit_code == 0
      expect Set.of(csv.rows(result.stdout, ',')[1..].map(row => copy row[0].bytes)) == senders
    }
  })
}

test "a comma in a text that isn't quoted stops the command" with scenarios {
  with_empty_disk(() => {
    write_inbox("inbox.csv", [
      "0700000001,WP1 ROMMZJ 1/3 067Y{filler.repeat(4)}The queue star ROD",
      "0700000002,Out of airtime, please top up",
    ])
    expect run_command("resend inbox.csv")
      == refusal("inbox.csv: a row has a different number of cells than the header, on line 3")
  })
}
