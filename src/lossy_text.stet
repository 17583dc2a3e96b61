// Reads any bytes as text, and can still tell which pieces of that text weren't UTF-8.

// Stray bytes are read as U+FFFD. If there are any, each real U+FFFD is escaped as it would be in a
// URL, and so is each %. Then a U+FFFD in `text` can only stand for stray bytes.
pub type LossyText { pub readonly text: Text, is_escaped: Bool }

pub fn LossyText.new(bytes: [u8]) -> LossyText {
  if bytes.utf8() is some(text) { return LossyText { text, is_escaped: false } }
  escaped = bytes.replace("%", "%25").replace("\u{fffd}", "%EF%BF%BD")
  LossyText { text: escaped.utf8_lossy(), is_escaped: true }
}

pub fn LossyText.has_stray_bytes(self, piece: Str) -> Bool {
  @is_escaped and piece.contains("\u{fffd}")
}

// Returns a piece of `text` without the escapes. It can't begin or end inside one.
pub fn LossyText.unescape(self, piece: Str) -> Text {
  if not @is_escaped or not piece.has('%') { return piece }
  piece.percent_decode() else panic("each % begins an escape")
}
