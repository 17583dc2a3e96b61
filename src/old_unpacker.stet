// Calls the older Python unpacker, legacy/wellpack.py. old_unpacker.py answers the port.

// A question that was asked. `entry` counts from 1, and is none outside a group. `value` is as the
// table shows it, and is none for a refusal.
pub data Reply { question: Text, entry: Int?, value: Text? }

// What an unpacker makes of a whole survey.
pub type Unpacked = replies(List<Reply>) | rejected(reason: Text)

pub port OldUnpacker {
  // Takes all of one survey's messages. Python gets the edition's own JSON, so that a mistake in
  // how that file is read here shows up as a difference too.
  unpack(edition_json: Str, messages: [Text]) readonly -> Unpacked
}
