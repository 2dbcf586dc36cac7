// Cleans up and shortens the text that a sender wrote.

// Unicode's stroke through a character. A line or a cell that has one is taken to be struck out.
pub const stroke = "\u{336}"

pub fn without_strokes(text: Str) -> Text { text.replace(stroke, "") }

const max_excerpt_bytes = 80

// Shortens a sender's text for display.
pub fn excerpt(text: Str) -> Text {
  if text.size <= max_excerpt_bytes { text } else { "{text.first_bytes(max_excerpt_bytes)}..." }
}

// Replaces the characters that typesetting and old programs put in place of plain ones.
pub fn plain_text(text: Str) -> Text {
  text.replace("\u{a0}", " ").replace("\u{2082}", "2").replace("\r\n", "\n").replace("\r", "\n")
}

pub const column_breaks = ascii_set(",;|\t")

pub const quote_and_bullet_marks = ascii_set("> \t-*")

pub fn without_marks(line: Str) -> Str {
  line[line.skip(0, quote_and_bullet_marks)..].trim_prefix("\u{2022}").trim()
}
