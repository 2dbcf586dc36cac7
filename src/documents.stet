// One document, such as a message's text or an attached file, and which reader each row goes to.
import csv
import ./labeled_lines { Lines }
import ./labels { Vocabulary }
import ./results { Extracted, Unreadable }
import ./rows { Row }
import ./spellings { NamedUnit }
import ./tables { Tables }
import ./texts { plain_text, without_strokes }
import ./values { UnitContext }

// A text, a page or a CSV file as rows of plain text, and the units that it names.
pub type Document { rows: List<Row>, pub readonly named: Set<NamedUnit> }

pub fn Document.of_rows(take rows: List<Row>) -> Document {
  var named = Set<NamedUnit>()
  for edit row in rows {
    for edit cell in row.cells {
      cell = plain_text(cell)
      named.extend(spellings.units_named_in(without_strokes(cell)))
    }
  }

  Document { rows, named }
}

pub fn Document.of_text(text: Str) -> Document {
  Document.of_rows([Row { table_number: 0, cells: [text] }])
}

pub fn Document.of_csv(text: Str) -> Document {
  separator = csv.guess_separator(text)
  leniency = csv.Leniency { quotes: :allow_bare, trim_around_quotes: true, allow_lone_cr: true }
  rows = csv.rows(csv.repair(text, separator, leniency), separator) catch e {
    fail Unreadable { reason: "the CSV is malformed: {e}" }
  }

  Document.of_rows(rows.map(cells => Row { table_number: 0, cells, separator }))
}

// A row is a header, is below one, or else is searched for labeled lines. What the tables have
// comes before what the lines have.
pub fn Document.reports(self, message: UnitContext, vocabulary: Vocabulary) -> Extracted {
  // A reason gives the first rival, so the document's own units go before the message's.
  units = UnitContext { ..message, named: @named.union(message.named) }
  var tables = Tables.new(), lines = Lines.new()
  for position, row in @rows {
    if row.is_blank() { continue }
    if not tables.add_row(row, position, units, vocabulary) { lines.add_row(row, vocabulary) }
  }

  var extracted = tables.reports(units)
  extracted.append(lines.reports(units, vocabulary))
  extracted
}
