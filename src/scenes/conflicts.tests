// The warnings about parts that are in conflict.
import crc
import server/scenarios { CommandResult, run_command }
import ../base36
import ../message
import ./helpers {
  commands, printed, timed_heading, with_empty_disk, with_example, write_edition, write_inbox,
}
import ./questions { status_or_partial, visited, well }
import ./stamps { Stamp }

fn conflict_warning(file: Str, line: Int, part: Int, code: Str) -> Text {
  "wellsurvey: {file}: line {line}: part {part} of survey {code} is in conflict\n"
}

test "each message in a conflict is named" with scenarios {
  with_empty_disk(() => {
    write_edition(1, [well, visited, status_or_partial])
    write_inbox("inbox.csv", [
      "0700000001,WP1 D7BRV5 1/1 061Z40 J3G",
      "0700000002,WP1 SA9JP3 1/1 071Z41 SAC",
      "0700000001,WP1 D7BRV5 1/1 061Z42 KXS",
    ])
    expect run_command("table -e editions --wide inbox.csv") == CommandResult {
      ..printed([
        "sender,survey,edition,well,visited,status",
        "0700000001,D7BRV5,1,lost,lost,lost",
        "0700000002,SA9JP3,1,8,2027-01-04,partial",
      ]),
      stderr: conflict_warning("inbox.csv", 2, 1, "D7BRV5")
        + conflict_warning("inbox.csv", 4, 1, "D7BRV5"),
    }
  })
}

test "a part that doesn't give its survey's code is named too" with scenarios {
  with_empty_disk(() => {
    write_edition(1, [well, visited, status_or_partial])
    write_inbox("first.csv", ["0700000002,WP1 SA9JP3 1/1 071Z41 SAC"])
    write_inbox("second.csv", ["0700000001,WP1 D7BRV5 1/1 061Z42 KXS"])
    expect run_command("resend first.csv second.csv") == CommandResult {
      ..printed(["sender,survey,edition,part,parts,reason", "0700000001,D7BRV5,1,1,1,conflict"]),
      stderr: conflict_warning("second.csv", 2, 1, "D7BRV5"),
    }
  })
}

// A copy of one part of a two-part survey. One that's changed still passes its check.
type Fate = as_sent | changed | cut
type PartOfTwo = Int where 1 <= it <= 2
data PartCopy { is_from_ann: Bool, part: PartOfTwo, fate: Fate }

const two_parts = "010001005K" + "a".repeat(200)

fn PartCopy.row(self) -> Text {
  sent = message.split(1, two_parts)[@part - 1].utf8_lossy()
  (body, _) = sent.cut_last(' ')
  other = body.replace("a", "b")
  text: Text = match @fate {
    :as_sent => sent
    :changed => "{other} {base36.format(crc.crc32(0, other), 3).utf8_lossy()}"
    :cut => body
  }

  "{if @is_from_ann { "ann" } else { "bob" }},{text}"
}

fn PartCopy.is_in_conflict(self, all: [PartCopy]) -> Bool {
  intact = all.filter(each => each.is_from_ann == @is_from_ann and each.fate is not :cut)
  versions =
    [1, 2].map(part => Set.of(intact.filter(each => each.part == part).map(each => each.fate)).size)
  versions[@part - 1] == 2 or (versions == [1, 1] and intact.any(each => each.fate is :changed))
}

test "each row whose part is set aside is named once, and no other row is" (
  first: List<(Stamp, PartCopy)>,
  second: List<(Stamp, PartCopy)>,
) with scenarios {
  with_example(() => {
    all = (first + second).map(row => row.1)
    var expected = ""
    for (name, rows) in [("first.csv", first), ("second.csv", second)] {
      lines = rows.map(((stamp, sent)) => "{stamp.cell},{sent.row()}")
      write_inbox(name, lines.map(line => line.bytes), heading: timed_heading)
      for at, (_, sent) in rows {
        if sent.fate is :cut {
          expected.add("wellsurvey: {name}: line {at + 2}: the message is damaged\n")
        } else if sent.is_in_conflict(all) {
          expected.add(conflict_warning(name, at + 2, sent.part, message.survey_code(two_parts)))
        }
      }
    }

    for command in commands {
      result = run_command("{command} first.csv second.csv")
      expect result.exit_code == 0 and result.stderr.lines().sorted() == expected.lines().sorted()
    }
  })
}
