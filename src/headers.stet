// Tells a table's header from its rows, and finds what a row has in each of the header's columns.
import unicode
import ./labels { Field, Label, Meaning, Vocabulary }
import ./readings { UnitHints }
import ./results { Item }
import ./rows { Row }
import ./stray_quotes
import ./texts { without_strokes }
import ./values { Value, cell_value }

pub data Header {
  row: Row,
  position: Size,  // among the document's rows
  labels: List<Label>,
  analyte_columns: AnalyteColumns?,
  has_rows: Bool = false,
}

// The columns of a table that has one analyte to a row.
pub data AnalyteColumns { id: Size, analyte: Size, result: Size, unit: Size?, pressure: Size? }

// Returns none unless these are the headings of such a table.
pub fn analyte_columns(headings: [Label]) -> AnalyteColumns? {
  analyte = try headings.find_where(heading => heading.meaning() == :analyte)
  meanings = headings.map(heading => heading.meaning())
  is_repeated = Meaning.all.any(meaning => meanings.count(other => other == meaning) > 1)
  if is_repeated or meanings.has(:silica) { return none }
  AnalyteColumns {
    id: try meanings.find(:sample),
    analyte,
    result: try meanings.find(:result),
    unit: meanings.find(:unit),
    pressure: meanings.find(:pressure),
  }
}

// A row that names at least one field, and so may be a header.
data Candidate {
  cells: [Text],
  labels: List<Label>,  // each cell, read as a label
  field_count: Size,    // how many different fields they name
  analyte_columns: AnalyteColumns?,
}

// Returns none unless the row starts a table. `above` is the header that it would be a row of.
pub fn as_header(row: Row, position: Size, above: read Header?, vocabulary: Vocabulary) -> Header? {
  if row.cells.size < 2 { return none }
  headings = row.cells.map(cell => vocabulary.read(cell))
  field_count = Set.of(headings.filter_map(heading => heading.field())).size
  if field_count == 0 { return none }

  candidate = Candidate {
    cells: row.cells,
    field_count,
    analyte_columns: analyte_columns(headings),
    labels: headings,
  }

  is_header = if above?.analyte_columns is some(columns) {
    candidate.is_header_among_analytes(columns)
  } else {
    candidate.is_header(above?.labels[..] else [])
  }

  if not is_header { return none }
  Header {
    row,
    position,
    analyte_columns: candidate.analyte_columns,
    labels: take candidate.labels,
  }
}

// An ordinary row has no labels, so here the labels decide. Two fields are enough, so that the rows
// below are listed as incomplete and not passed over. So is one, if it stands where a value should
// and no cell begins with a digit.
fn Candidate.is_header(self, labels_above: [Label]) -> Bool {
  if @field_count >= 2 or @analyte_columns is not none { return true }
  for column, above in labels_above {
    if above.field() is not none and @has_field_at(column) {
      return not @cells.any(cell => starts_with_digit(cell.trim()))
    }
  }

  false
}

// With one analyte to a row, labels say little. Each reading's row has one as its analyte, and an
// export may also say "Sample" in a column for the kind of row. So here the results decide.
fn Candidate.is_header_among_analytes(self, columns: AnalyteColumns) -> Bool {
  has_reading = @labels.get(columns.analyte)?.field() is some(:pressure | :silica)

  // All the labels of a header make it one, unless it has a reading and its result in their places.
  if @field_count == Field.all.size or @analyte_columns is not none {
    return not (has_reading and @has_result_at(columns.result))
  }

  // With fewer labels, a result anywhere makes it a row.
  for column in 0..@cells.size {
    if @has_result_at(column) { return false }
  }

  if @has_field_at(columns.id) or @has_field_at(columns.result) { return true }

  // If any other header is taken for a row, what it has for an id is listed. This one has nothing.
  @field_count >= 2 and not has_reading and @cells.get(columns.id)?.is_blank() != false
}

fn Candidate.has_field_at(self, column: Size) -> Bool { @labels.get(column)?.field() is not none }

const signs_and_spaces = ascii_set("<> \t\n")

// Since a result outweighs labels, it takes more care to spot than a digit does. It may be a bound
// such as "<5", and it isn't an analyte whose added label is a code such as "00955".
fn Candidate.has_result_at(self, column: Size) -> Bool {
  cell = @cells.get(column) else return false
  not @has_field_at(column) and starts_with_digit(cell.trim_start_chars(signs_and_spaces))
}

fn starts_with_digit(text: Str) -> Bool { text.get(0) is some('0'..='9') }

pub fn Header.has_silica_column(self) -> Bool { @labels.any(label => label.field() == :silica) }

pub fn Header.lines_up_with(self, row: Row) -> Bool {
  row.cells.size == @labels.size and row.spans == @row.spans
}

pub fn Header.cell_hiding_rows(self, row: Row) -> Size? {
  separator = try row.separator
  row.cells.find_where(cell => stray_quotes.may_hide_reports(cell, separator, @labels.size))
}

// Returns what a row's cells, or its first few, say for each field.
pub fn Header.values(self, cells: [Text]) -> List<Value> {
  var values = List<Value>()
  for column, cell in cells {
    if @labels.get(column) is some(heading) and heading.field() is some(field) {
      values.push(cell_value(field, heading, cell))
    }
  }

  // A row with a second silica column is refused anyway.
  if edit values.first_where(value => value.field == :silica) is some(silica) {
    silica.add_hints(@unit_hints(cells))
  }

  values
}

// A Result heading only counts if the results are below it, and not in a silica column.
pub fn Header.unit_hints(self, cells: [Text]) -> UnitHints {
  var hints = UnitHints {}
  if @analyte_columns is some(columns) { hints.result_heading = @labels[columns.result].qualifier }
  for column, cell in cells {
    if @labels.get(column)?.meaning() == :unit {
      hints.unit_cells.push(unicode.trim(without_strokes(cell)))
    }
  }

  hints
}

// What looks like a header may be a whole report, as "Sample | A | Pressure | 600" is.
pub fn Header.problem_at_end(self) -> Item? {
  if @has_rows {
    none
  } else {
    Item.of_problem("{@row.quoted()} has labels, but no rows below it")
  }
}
