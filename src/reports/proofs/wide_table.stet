// Proves what trimming leaves of an answer, with and without the double quotes around it.
part of wide_table

// True if `start..end` is what's left of the bytes without the set's characters at their ends.
spec fn is_core(bytes: [u8], set: AsciiSet, start: Int, end: Int) -> Bool {
  0 <= start < end <= bytes.size
    and not set.has(bytes[start])
    and not set.has(bytes[end - 1])
    and every at, byte in bytes { start <= at < end or set.has(byte) }
}

proof fn trims_to_core(bytes: [u8], set: AsciiSet, start: Int, end: Int) {
  require is_core(bytes, set, start, end)

  claim bytes.trim_chars(set) == bytes[start..end]
}

spec fn core_of(bytes: [u8], set: AsciiSet) -> (Int, Int) {
  require not bytes.trim_chars(set).is_empty()

  claim is_core(bytes, set, result.0, result.1)
  claim bytes.trim_chars(set) == bytes[result.0..result.1]

  end = bytes.skip_back(set)
  (bytes[..end].skip(0, set), end)
}

proof fn a_lookalike_needs_quotes(words: [u8]) {
  claim if passes_for_status(words) { needs_quotes(words) }

  if not passes_for_status(words) { return }
  (start, end) = core_of(words, ascii_set(" "))
  seen = words[start..end].lower_ascii()
  prove seen[0] != '"' and seen[seen.size - 1] != '"'
  trims_to_core(words, ascii_set(" \""), start, end)
}

proof fn quotes_show(words: [u8]) {
  spec quoted = ['"'] + words + ['"']
  claim not passes_for_status(quoted)

  prove not ascii_set(" ").has('"')
}

// So an answer that's left bare can't be mistaken for another that was given quotes.
proof fn quoted_needs_quotes_again(words: [u8]) {
  spec quoted = ['"'] + words + ['"']
  claim if needs_quotes(words) { needs_quotes(quoted) }

  if not needs_quotes(words) { return }
  (start, end) = core_of(words, ascii_set(" \""))
  trims_to_core(quoted, ascii_set(" \""), start + 1, end + 1)
}
