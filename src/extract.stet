// Pulls samples out of one document, such as a message's text, and describes what it can't read.
part analyte_rows

import csv
import unicode
import ./headers { AnalyteColumns, Header, analyte_columns, as_header }
import ./labeled_lines { Lines, as_on_a_line, labeled_value }
import ./labels { Vocabulary }
import ./results { Extracted, Item, Unreadable }
import ./rows { Row }
import ./spellings { NamedUnit }
import ./stray_quotes { hidden_rows }
import ./strays { is_header_line, starts_uuencoded_file, unknown_layout_in_cell }
import ./texts { column_breaks, excerpt, plain_text, stroke, without_marks, without_strokes }
import ./values { UnitContext, Value, cell_value, is_sign, lone_sign_problem, read_id, read_report }

fn read_row(header: Header, row: Row, units: UnitContext) -> Item {
  // A row that may hide others never becomes a sample.
  claim if header.cell_hiding_rows(row) is not none { result is :unreadable(_) }

  // Nor does one below a silica column that has a sign in a cell of its own.
  claim if header.has_silica_column() and row.cells.any(cell => is_sign(cell)) {
    result is :unreadable(_)
  }

  lines_up = header.lines_up_with(row)
  if header.cell_hiding_rows(row) is some(column) {
    // If the row doesn't line up, only the cells before that one are below their own labels.
    values = header.values(if lines_up { row.cells[..] } else { row.cells[..column] })
    prefix = ("sample {excerpt(read_id(values))}: ") catch _ { "" }
    Item.of_problem(prefix + hidden_rows)
  } else if not lines_up {
    Item.of_problem("{row.quoted()} doesn't line up with its header")
  } else if row.cells.any(cell => is_sign(cell)) and header.has_silica_column() {
    lone_sign_problem(header.values(row.cells))
  } else {
    read_report(header.values(row.cells), units)
  }
}

// Whether a line of flowed mail is too plainly the start of something to go on from the line above.
// Joining the start of a table or a file to other text would keep it from being listed.
pub fn stands_alone(source: Str, is_csv: Bool, vocabulary: Vocabulary) -> Bool {
  line = plain_text(source)
  if starts_uuencoded_file(line) { return true }
  if not vocabulary.may_have_label(without_strokes(line)) { return false }
  if labeled_value(line, vocabulary) is some(value) and not value.text.is_empty() { return true }

  // Joining only changes the first cell, so it does no harm unless that's a label.
  cells = without_marks(line).split_in(column_breaks)
  first = vocabulary.read(cells[0])
  if is_csv
      and first.meaning() is not none
      and analyte_columns(cells.map(cell => vocabulary.read(cell))) is not none {
    return true
  }

  if first.field() is none { return false }

  // In a CSV file, two cells are a label and its value. More could be the rest of a row, as in
  // "Drum " and "sample,600,3".
  is_header_line(line, vocabulary) or is_csv and cells.count(cell => not cell.is_blank()) == 2
}

// A text, a page or a CSV file as rows of plain text, and the units that it names.
pub type Document { rows: List<Row>, pub readonly named: Set<NamedUnit> }

pub fn Document.of_rows(take rows: List<Row>) -> Document {
  var named = Set<NamedUnit>()
  for edit row in rows {
    for edit cell in row.cells {
      cell = plain_text(cell)
      named.extend(spellings.units_named_in(without_strokes(cell)))
    }
  }

  Document { rows, named }
}

pub fn Document.of_text(text: Str) -> Document {
  Document.of_rows([Row { table_number: 0, cells: [text] }])
}

pub fn Document.of_csv(text: Str) -> Document {
  separator = csv.guess_separator(text)
  leniency = csv.Leniency { quotes: :allow_bare, trim_around_quotes: true, allow_lone_cr: true }
  rows = csv.rows(csv.repair(text, separator, leniency), separator) catch e {
    fail Unreadable { reason: "the CSV is malformed: {e}" }
  }

  Document.of_rows(rows.map(cells => Row { table_number: 0, cells, separator }))
}

// Each row below a header is one report, or one of its analytes. The other rows are searched for
// labeled lines.
pub fn Document.reports(self, message: UnitContext, vocabulary: Vocabulary) -> Extracted {
  // A reason gives the first rival, so the document's own units go before the message's.
  units = UnitContext { ..message, named: @named.union(message.named) }
  var extracted = Extracted {}, headers = Map<Size, Header>(), lines = Lines.new()
  var groups = Groups {}
  for position, row in @rows {
    if row.is_blank() { continue }
    if as_header(row, position, headers.get(row.table_number), vocabulary) is some(header) {
      if headers.get(row.table_number) is some(previous) {
        // A long table may repeat its header, even at its foot.
        if previous.row == row { continue }
        if previous.problem_at_end() is some(problem) { extracted.add(problem) }
      }

      if header.cell_hiding_rows(row) is not none { extracted.add_problem(hidden_rows) }
      headers[row.table_number] = header
    } else if edit headers.get(row.table_number) is some(header) {
      header.has_rows = true
      if header.analyte_columns is some(columns)
          and header.lines_up_with(row)
          and header.cell_hiding_rows(row) is none {
        groups.add(
          header.position,
          read_analyte_row(header, columns, row.cells, vocabulary),
          edit extracted,
        )
      } else {
        extracted.add(read_row(header, row, units))
      }
    } else {
      lines.add_row(row, vocabulary)
      continue
    }

    for cell in row.cells {
      if unknown_layout_in_cell(cell, vocabulary) is some(problem) { extracted.add(problem) }
    }
  }

  for _, header in headers {
    if header.problem_at_end() is some(problem) { extracted.add(problem) }
  }

  extracted.append(lines.reports(units, vocabulary))
  groups.finish(extracted, units)
}
