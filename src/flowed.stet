// Rejoins the lines that a sender wrapped in format=flowed mail (RFC 3676).
import ./headers { analyte_columns }
import ./labeled_lines { labeled_value }
import ./labels { Vocabulary }
import ./strays
import ./texts { column_breaks, plain_text, without_marks, without_strokes }

// `text` is what's left without the quote marks, and the one space that may be stuffed after them.
data FlowedLine { quote_depth: Size, text: Str, is_signature_mark: Bool }

fn read_line(source: Str) -> FlowedLine {
  quote_depth = source.skip(0, ">")
  text = source[quote_depth..].trim_prefix(" ")
  FlowedLine { quote_depth, text, is_signature_mark: text == "-- " and source != " -- " }
}

fn FlowedLine.flows_into(self, next: FlowedLine) -> Bool {
  @text.ends_with(" ")
    and @quote_depth == next.quote_depth
    and not @is_signature_mark
    and not next.is_signature_mark
}

// `deletes_space` is the mail's delsp=yes. A line that `stands_alone` is never joined to the one
// above it.
pub fn unwrap(text: Str, deletes_space: Bool, stands_alone: fn(Str) -> Bool) -> Text {
  var unwrapped = "", previous: FlowedLine? = none
  for source in text.lines() {
    line = read_line(source)
    if previous is some(above) and above.flows_into(line) and not stands_alone(line.text) {
      if deletes_space { _ = unwrapped.pop() }
      unwrapped.add(line.text)
    } else {
      if previous is not none { unwrapped.push('\n') }
      unwrapped.add(source)
    }

    previous = line
  }

  unwrapped
}

// Whether a line is too plainly the start of something to go on from the line above.
// Joining the start of a table or a file to other text would keep it from being listed.
pub fn stands_alone(source: Str, is_csv: Bool, vocabulary: Vocabulary) -> Bool {
  line = plain_text(source)
  if strays.starts_uuencoded_file(line) { return true }
  if not vocabulary.may_have_label(without_strokes(line)) { return false }
  if labeled_value(line, vocabulary) is some(value) and not value.text.is_empty() { return true }

  // Joining only changes the first cell, so it does no harm unless that's a label.
  cells = without_marks(line).split_in(column_breaks)
  first = vocabulary.read(cells[0])
  if is_csv
      and first.meaning() is not none
      and analyte_columns(cells.map(cell => vocabulary.read(cell))) is not none {
    return true
  }

  if first.field() is none { return false }

  // In a CSV file, two cells are a label and its value. More could be the rest of a row, as in
  // "Drum " and "sample,600,3".
  strays.is_header_line(line, vocabulary)
    or is_csv and cells.count(cell => not cell.is_blank()) == 2
}
