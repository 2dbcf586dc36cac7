// Pulls samples out of one document, such as a message's text, and describes what it can't read.
part analyte_rows

import csv
import unicode
import ./labeled_lines { Lines, as_on_a_line, labeled_value }
import ./labels { Field, Label, Meaning, Vocabulary }
import ./readings { UnitHints }
import ./results { Extracted, Item, Unreadable }
import ./rows { Row }
import ./spellings { NamedUnit }
import ./stray_quotes { hidden_rows }
import ./strays { is_header_line, starts_uuencoded_file, unknown_layout_in_cell }
import ./texts { column_breaks, excerpt, plain_text, stroke, without_marks, without_strokes }
import ./values { UnitContext, Value, cell_value, is_sign, lone_sign_problem, read_id, read_report }

data Header {
  row: Row,
  position: Size,  // among the document's rows
  labels: List<Label>,
  analyte_columns: AnalyteColumns?,
  has_rows: Bool = false,
}

fn Header.lines_up_with(self, row: Row) -> Bool {
  row.cells.size == @labels.size and row.spans == @row.spans
}

fn Header.cell_hiding_rows(self, row: Row) -> Size? {
  separator = try row.separator
  row.cells.find_where(cell => stray_quotes.may_hide_reports(cell, separator, @labels.size))
}

// Returns what a row's cells, or its first few, say for each field.
fn Header.values(self, cells: [Text]) -> List<Value> {
  var values = List<Value>()
  for column, cell in cells {
    if @labels.get(column) is some(heading) and heading.field() is some(field) {
      values.push(cell_value(field, heading, cell))
    }
  }

  // A row with a second silica column is refused anyway.
  if edit values.first_where(value => value.field == :silica) is some(silica) {
    silica.add_hints(@unit_hints(cells))
  }

  values
}

// A Result heading only counts if the results are below it, and not in a silica column.
fn Header.unit_hints(self, cells: [Text]) -> UnitHints {
  var hints = UnitHints {}
  if @analyte_columns is some(columns) { hints.result_heading = @labels[columns.result].qualifier }
  for column, cell in cells {
    if @labels.get(column)?.meaning() == :unit {
      hints.unit_cells.push(unicode.trim(without_strokes(cell)))
    }
  }

  hints
}

// A row is a header if it names more than one field. One that lacks the third still counts, so
// that the rows below it are listed as incomplete and not passed over. Below another header, one
// label is enough if it stands where a value should, in a row with no numbers.
fn as_header(row: Row, position: Size, above: read Header?, vocabulary: Vocabulary) -> Header? {
  if row.cells.size < 2 { return none }
  headings = row.cells.map(cell => vocabulary.read(cell))
  fields = Set.of(headings.filter_map(heading => heading.field()))
  if fields.is_empty() { return none }

  header = Header { row, position, analyte_columns: analyte_columns(headings), labels: headings }
  if above?.analyte_columns is some(columns) {
    return if columns.ends_at(header) { header } else { none }
  }

  var replaces_value = false
  for column, label in above?.labels[..] else [] {
    if label.field() is not none and header.labels.get(column)?.field() is not none {
      replaces_value = not row.cells.any(cell => cell.trim().get(0) is some('0'..='9'))
    }
  }

  if fields.size >= 2 or replaces_value or header.analyte_columns is not none {
    header
  } else {
    none
  }
}

// What looks like a header may be a whole report, as "Sample | A | Pressure | 600" is.
fn Header.problem_at_end(self) -> Item? {
  if @has_rows {
    none
  } else {
    Item.of_problem("{@row.quoted()} has labels, but no rows below it")
  }
}

fn Header.has_silica_column(self) -> Bool { @labels.any(label => label.field() == :silica) }

fn Header.read_row(self, row: Row, units: UnitContext) -> Item {
  // A row that may hide others never becomes a sample.
  claim if @cell_hiding_rows(row) is not none { result is :unreadable(_) }

  // Nor does one below a silica column that has a sign in a cell of its own.
  claim if @has_silica_column() and row.cells.any(cell => is_sign(cell)) {
    result is :unreadable(_)
  }

  lines_up = @lines_up_with(row)
  if @cell_hiding_rows(row) is some(column) {
    // If the row doesn't line up, only the cells before that one are below their own labels.
    values = @values(if lines_up { row.cells[..] } else { row.cells[..column] })
    prefix = ("sample {excerpt(read_id(values))}: ") catch _ { "" }
    Item.of_problem(prefix + hidden_rows)
  } else if not lines_up {
    Item.of_problem("{row.quoted()} doesn't line up with its header")
  } else if row.cells.any(cell => is_sign(cell)) and @has_silica_column() {
    lone_sign_problem(@values(row.cells))
  } else {
    read_report(@values(row.cells), units)
  }
}

// Whether a line of flowed mail is too plainly the start of something to go on from the line above.
// Joining the start of a table or a file to other text would keep it from being listed.
pub fn stands_alone(source: Str, is_csv: Bool, vocabulary: Vocabulary) -> Bool {
  line = plain_text(source)
  if starts_uuencoded_file(line) { return true }
  if not vocabulary.may_have_label(without_strokes(line)) { return false }
  if labeled_value(line, vocabulary) is some(value) and not value.text.is_empty() { return true }

  // Joining only changes the first cell, so it does no harm unless that's a label.
  cells = without_marks(line).split_in(column_breaks)
  first = vocabulary.read(cells[0])
  if is_csv
      and first.meaning() is not none
      and analyte_columns(cells.map(cell => vocabulary.read(cell))) is not none {
    return true
  }

  if first.field() is none { return false }

  // In a CSV file, two cells are a label and its value. More could be the rest of a row, as in
  // "Drum " and "sample,600,3".
  is_header_line(line, vocabulary) or is_csv and cells.count(cell => not cell.is_blank()) == 2
}

// A text, a page or a CSV file as rows of plain text, and the units that it names.
pub type Document { rows: List<Row>, pub readonly named: Set<NamedUnit> }

pub fn Document.of_rows(take rows: List<Row>) -> Document {
  var named = Set<NamedUnit>()
  for edit row in rows {
    for edit cell in row.cells {
      cell = plain_text(cell)
      named.extend(spellings.units_named_in(without_strokes(cell)))
    }
  }

  Document { rows, named }
}

pub fn Document.of_text(text: Str) -> Document {
  Document.of_rows([Row { table_number: 0, cells: [text] }])
}

pub fn Document.of_csv(text: Str) -> Document {
  separator = csv.guess_separator(text)
  leniency = csv.Leniency { quotes: :allow_bare, trim_around_quotes: true, allow_lone_cr: true }
  rows = csv.rows(csv.repair(text, separator, leniency), separator) catch e {
    fail Unreadable { reason: "the CSV is malformed: {e}" }
  }

  Document.of_rows(rows.map(cells => Row { table_number: 0, cells, separator }))
}

// Each row below a header is one report, or one of its analytes. The other rows are searched for
// labeled lines.
pub fn Document.reports(self, message: UnitContext, vocabulary: Vocabulary) -> Extracted {
  // A reason gives the first rival, so the document's own units go before the message's.
  units = UnitContext { ..message, named: @named.union(message.named) }
  var extracted = Extracted {}, headers = Map<Size, Header>(), lines = Lines.new()
  var groups = Groups {}
  for position, row in @rows {
    if row.is_blank() { continue }
    if as_header(row, position, headers.get(row.table_number), vocabulary) is some(header) {
      if headers.get(row.table_number) is some(previous) {
        // A long table may repeat its header, even at its foot.
        if previous.row == row { continue }
        if previous.problem_at_end() is some(problem) { extracted.add(problem) }
      }

      if header.cell_hiding_rows(row) is not none { extracted.add_problem(hidden_rows) }
      headers[row.table_number] = header
    } else if edit headers.get(row.table_number) is some(header) {
      header.has_rows = true
      if header.analyte_columns is some(columns)
          and header.lines_up_with(row)
          and header.cell_hiding_rows(row) is none {
        groups.add(header.position, columns.read(header, row.cells, vocabulary), edit extracted)
      } else {
        extracted.add(header.read_row(row, units))
      }
    } else {
      lines.add_row(row, vocabulary)
      continue
    }

    for cell in row.cells {
      if unknown_layout_in_cell(cell, vocabulary) is some(problem) { extracted.add(problem) }
    }
  }

  for _, header in headers {
    if header.problem_at_end() is some(problem) { extracted.add(problem) }
  }

  extracted.append(lines.reports(units, vocabulary))
  groups.finish(extracted, units)
}
