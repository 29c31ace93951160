// Takes words from a client's line, which may have any bytes in it.

// A carriage return or a form feed isn't one of these, but a strange byte.
pub const separators = ascii_set(" \t")

// Returns the first word, which is empty if there's none, and all that follows it.
pub fn cut_first(line: [u8]) -> ([u8], [u8]) {
  start = line.skip(0, separators)
  end = start + line[start..].find_in_or_end(separators)
  (line[start..end], line[end..])
}

// Returns none if there's a strange byte. Replies repeat the client's words, so this is the only
// way for them to become text.
pub fn printable(bytes: [u8]) -> Str? {
  if bytes.all(byte => byte is ' '..='~' | '\t') { bytes.utf8() } else { none }
}
