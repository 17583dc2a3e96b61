import ./bundle { Part }
import ./edition_file
import ./joining { Joiner }
import ./samples

fn bundle_of(edition: Edition, characters: [u8]) -> Bundle {
  var joiner = Joiner()
  for bytes in message.split(edition.number, characters) {
    text = bytes.utf8_lossy()
    :intact(header, part) = message.parse(text) else panic("it wasn't changed")
    joiner.add_intact("ann", header, Part { characters: part, text })
  }

  joiner.finish()[0]
}

fn compared(characters: Str) -> Comparison {
  compare(bundle_of(samples.first(), characters), [samples.first()])
}

test "the real old unpacker agrees on whatever is filled in" (seed: u32, is_first: Bool) {
  edition = if is_first { samples.first() } else { samples.second() }
  bundle = bundle_of(edition, pack(edition, samples.fill_in(edition, seed)))
  expect compare(bundle, [edition]) == Comparison { agreement: :same, repacks: true }
}

test "both read an edition that begins with a byte-order mark" {
  edition = edition_file.parse("\u{feff}{samples.first_json}")
  expect compare(bundle_of(edition, "0100010000"), [edition]).is_clean()
}

type Printable = u8 where 32 <= it <= 126

test "both accept a changed survey, or both reject it" (seed: u32, position: u16, byte: Printable) {
  edition = samples.second()
  var characters = pack(edition, samples.fill_in(edition, seed))
  characters[Int(position) % characters.size] = byte
  comparison = compare(bundle_of(edition, characters), [edition])
  expect comparison.is_clean() or comparison.agreement is :both_reject(_)
}

test "the first difference is named" {
  well = Reply { question: "well", entry: none, value: "37" }
  OldUnpacker.unpack.answer_next(:replies([Reply { ..well, value: none }]))
  expect compared("0100010000").agreement
    == :different("new has well = 37, and old has well refused")

  OldUnpacker.unpack.answer_next(:replies([well]))
  expect compared("0100010000").agreement
    == :different("new has visited = 2020-01-02, and old has nothing more")
}

test "a difference inside a group names its entry" {
  bundle = bundle_of(samples.first(), "01000101" + "30" + "00")
  :replies(replies) =
    OldUnpacker.unpack(samples.first_json, bundle.messages()) else panic("it's valid")
  OldUnpacker.unpack.answer_next(:replies(replies.map(reply => Reply {
    ..reply,
    entry: reply.entry.map(number => number + 1),
  })))

  expect compare(bundle, [samples.first()]).agreement
    == :different("new has people 1 = 4, and old has people 2 = 4")
}

test "a survey that only one of them rejects is a difference" {
  OldUnpacker.unpack.answer_next(:rejected("no"))
  expect compared("0100010000").agreement == :different("only old rejects it: no")

  OldUnpacker.unpack.answer_next(:replies([]))
  expect compared("0").agreement
    == :different("only new rejects it: it ends before the edition's last question")
}

test "a survey doesn't pass if its messages aren't the ones that it repacks to" {
  var bundle = bundle_of(samples.first(), "0100010000")
  unpacked = OldUnpacker.unpack(samples.first_json, bundle.messages())
  bundle.slots[0] =
    :received(Part { characters: bundle.characters(), text: "WP01 BS9AF9 1/1 0100010000 RZ2" })
  OldUnpacker.unpack.answer_next(unpacked)
  expect compare(bundle, [samples.first()]) == Comparison { agreement: :same, repacks: false }
}

test "each of a survey's messages has to repack" {
  var bundle = bundle_of(samples.first(), "010001008C" + "a".repeat(300))
  at = each(0..3)
  :received(part) = bundle.slots[at] else panic("it's complete")
  bundle.slots[at] = :received(Part { ..part, text: part.text.replace_first("WP1", "WP01") })
  expect compare(bundle, [samples.first()]).repacks == false
}
