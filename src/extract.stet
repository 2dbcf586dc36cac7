// Pulls samples out of one document, such as a message's text, and describes what it can't read.
import csv
import ./headers { analyte_columns }
import ./labeled_lines { Lines, labeled_value }
import ./labels { Vocabulary }
import ./results { Extracted, Unreadable }
import ./rows { Row }
import ./spellings { NamedUnit }
import ./strays { is_header_line, starts_uuencoded_file }
import ./tables { Tables }
import ./texts { column_breaks, plain_text, without_marks, without_strokes }
import ./values { UnitContext }

// Whether a line of flowed mail is too plainly the start of something to go on from the line above.
// Joining the start of a table or a file to other text would keep it from being listed.
pub fn stands_alone(source: Str, is_csv: Bool, vocabulary: Vocabulary) -> Bool {
  line = plain_text(source)
  if starts_uuencoded_file(line) { return true }
  if not vocabulary.may_have_label(without_strokes(line)) { return false }
  if labeled_value(line, vocabulary) is some(value) and not value.text.is_empty() { return true }

  // Joining only changes the first cell, so it does no harm unless that's a label.
  cells = without_marks(line).split_in(column_breaks)
  first = vocabulary.read(cells[0])
  if is_csv
      and first.meaning() is not none
      and analyte_columns(cells.map(cell => vocabulary.read(cell))) is not none {
    return true
  }

  if first.field() is none { return false }

  // In a CSV file, two cells are a label and its value. More could be the rest of a row, as in
  // "Drum " and "sample,600,3".
  is_header_line(line, vocabulary) or is_csv and cells.count(cell => not cell.is_blank()) == 2
}

// A text, a page or a CSV file as rows of plain text, and the units that it names.
pub type Document { rows: List<Row>, pub readonly named: Set<NamedUnit> }

pub fn Document.of_rows(take rows: List<Row>) -> Document {
  var named = Set<NamedUnit>()
  for edit row in rows {
    for edit cell in row.cells {
      cell = plain_text(cell)
      named.extend(spellings.units_named_in(without_strokes(cell)))
    }
  }

  Document { rows, named }
}

pub fn Document.of_text(text: Str) -> Document {
  Document.of_rows([Row { table_number: 0, cells: [text] }])
}

pub fn Document.of_csv(text: Str) -> Document {
  separator = csv.guess_separator(text)
  leniency = csv.Leniency { quotes: :allow_bare, trim_around_quotes: true, allow_lone_cr: true }
  rows = csv.rows(csv.repair(text, separator, leniency), separator) catch e {
    fail Unreadable { reason: "the CSV is malformed: {e}" }
  }

  Document.of_rows(rows.map(cells => Row { table_number: 0, cells, separator }))
}

// A row is a header, is below one, or else is searched for labeled lines. What the tables have
// comes before what the lines have.
pub fn Document.reports(self, message: UnitContext, vocabulary: Vocabulary) -> Extracted {
  // A reason gives the first rival, so the document's own units go before the message's.
  units = UnitContext { ..message, named: @named.union(message.named) }
  var tables = Tables.new(), lines = Lines.new()
  for position, row in @rows {
    if row.is_blank() { continue }
    if not tables.add_row(row, position, units, vocabulary) { lines.add_row(row, vocabulary) }
  }

  var extracted = tables.reports(units)
  extracted.append(lines.reports(units, vocabulary))
  extracted
}
