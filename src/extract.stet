// Pulls samples out of one document, such as a message's text, and describes what it can't read.
part analyte_rows

import csv
import unicode
import ./labels { Field, Label, LabelKey, Meaning, Vocabulary }
import ./readings { UnitHints }
import ./results { Extracted, Item, Unreadable }
import ./spellings { NamedUnit }
import ./strays {
  is_header_line, starts_uuencoded_file, stray_labels, unknown_layout, unknown_layout_in_cell,
}
import ./texts {
  column_breaks, excerpt, plain_text, quote_and_bullet_marks, stroke, without_marks,
  without_strokes,
}
import ./values { UnitContext, Value, cell_value, is_sign, lone_sign_problem, read_id, read_report }

// Removes the pairs of stars that stand for bold type. A star on its own is part of the text, and
// so is one between two digits.
fn without_bold(line: Str) -> Text {
  marks = line[..line.skip(0, quote_and_bullet_marks)]
  starred = line[marks.trim_end_chars("*").size..].replace("**", "*")
  pieces = starred.split_text("*")
  if pieces.size <= 2 { return line }
  var plain = ""
  for at, piece in pieces {
    is_unpaired = at == pieces.size - 1 and at % 2 == 1
    if is_unpaired or joins_digits(plain, piece) { plain.add("*") }
    plain.add(piece)
  }

  plain
}

fn joins_digits(left: Str, right: Str) -> Bool {
  left.bytes.last() is some('0'..='9') and right.get(0) is some('0'..='9')
}

// Reads a line such as "> Silica (mg/L): 12", or one with a tab or two spaces in place of the
// colon.
fn labeled_value(line: Str, vocabulary: Vocabulary) -> Value? {
  plain = without_bold(without_strokes(line))
  content = without_marks(plain)
  gap = first_gap(content)
  end = vocabulary.late_label_end(content, gap) else content.find_in(labels.label_ends)
  value = try (value_after(content, end, vocabulary) else value_after(content, gap, vocabulary))
  Value { ..value, is_struck: line.contains(stroke) }
}

fn first_gap(line: Str) -> Int? {
  before_tab = line.cut('\t').0
  before_tab.find_bytes("  ") else line.find('\t')
}

fn value_after(line: Str, label_end: Int?, vocabulary: Vocabulary) -> Value? {
  end = try label_end
  label = vocabulary.read(line[..end])
  field = try label.field()

  rest = line[end + 1..]
  text = if field == :id { in_columns(rest) } else { without_footnote(rest) }
  Value { field, text, label }
}

// A footnote's star doesn't change a reading, but may be all that tells two ids apart.
fn without_footnote(reading: Str) -> Text { unicode.trim(reading.trim_chars("*")) }

// Puts a tab where a line goes on to another column or field, as "B-1, Date: 4 Jan" does.
fn in_columns(text: Str) -> Text {
  has_next_field = text.find_in(column_breaks) is some(at) and text[at..].contains(": ")
  gapped = text.replace("  ", "\t")
  columns = if has_next_field { gapped.split_in(column_breaks) } else { gapped.split_text("\t") }
  columns.map(column => unicode.trim(column)).filter(column => not column.is_empty()).join("\t")
}

// Whether the id lines that come right before this position all have this label.
spec fn follows_only(id_labels: [LabelKey?], position: Int, label: LabelKey?) -> Bool {
  every above in 0..position {
    id_labels[above] == label or any between in above..position { id_labels[between] is none }
  }
}

// Returns the positions of the id lines that start a report, given each line's label, or none for a
// reading. Once two id labels have come, all that follow before a reading go with them, since the
// readings could belong to any of those ids.
fn report_starts(id_labels: [LabelKey?]) -> List<Size> {
  // An id line starts a report exactly when no other id label has come since the last reading.
  claim every at, label in id_labels {
    result.has(at) == (label is not none and follows_only(id_labels, at, label))
  }

  var starts = List<Size>(), has_two_labels = false
  for at, label in id_labels {
    invariant every start in starts { start < at }
    invariant has_two_labels == (at > 0 and not follows_only(id_labels, at, id_labels[at - 1]))

    if label is none {
      has_two_labels = false
    } else if at > 0 and id_labels[at - 1] is some(above) and above != label {
      has_two_labels = true
    } else if not has_two_labels {
      starts.push(at)
    }
  }

  starts
}

// Each of several reports has to begin with its id. If the ids came last, splitting at them would
// give each sample its neighbor's readings, so such a text is refused whole.
fn add_reports(edit extracted: Extracted, values: [Value], units: UnitContext) {
  if values.is_empty() { return }
  starts =
    report_starts(values.map(value => if value.field == :id { value.label.key() } else { none }))
  if starts.size <= 1 {
    extracted.add(read_report(values, units))
  } else if values[0].field != :id {
    extracted.add_problem(
      "none of {starts.size} samples was read, as a reading comes before the first id"
    )
  } else {
    for number, start in starts {
      end = starts.get(number + 1) else values.size
      extracted.add(read_report(values[start..end], units))
    }
  }
}

// `table_number` tells the tables of one document apart. `spans` has the position and the width of
// each cell that spans several columns. Only a CSV file has a `separator`.
pub data Row {
  table_number: Size,
  cells: List<Text>,
  spans: List<(Size, Int)> = [],
  separator: csv.Separator? = none,
}

fn Row.quoted(self) -> Text { "the row \"{excerpt(@cells.join(" | "))}\"" }

data Header {
  row: Row,
  position: Size,  // among the document's rows
  labels: List<Label>,
  analyte_columns: AnalyteColumns?,
  has_rows: Bool = false,
}

fn Header.lines_up_with(self, row: Row) -> Bool {
  row.cells.size == @labels.size and row.spans == @row.spans
}

const hidden_rows = "a quoted cell may hide other rows"

// A stray pair of quotes makes one cell of all that's between them. If the row still lines up, that
// cell has a line break and a whole row's separators, which a real note seldom does.
fn Header.cell_hiding_rows(self, row: Row) -> Size? {
  separator = try row.separator
  row.cells.find_where(cell => {
    cell.has('\n') and cell.bytes.count(byte => byte == separator) >= @labels.size - 1
  })
}

// Returns what a row's cells, or its first few, say for each field.
fn Header.values(self, cells: [Text]) -> List<Value> {
  var values = List<Value>()
  for column, cell in cells {
    if @labels.get(column) is some(heading) and heading.field() is some(field) {
      values.push(cell_value(field, heading, cell))
    }
  }

  // A row with a second silica column is refused anyway.
  if edit values.first_where(value => value.field == :silica) is some(silica) {
    silica.add_hints(@unit_hints(cells))
  }

  values
}

// A Result heading only counts if the results are below it, and not in a silica column.
fn Header.unit_hints(self, cells: [Text]) -> UnitHints {
  var hints = UnitHints {}
  if @analyte_columns is some(columns) { hints.result_heading = @labels[columns.result].qualifier }
  for column, cell in cells {
    if @labels.get(column)?.meaning() == :unit {
      hints.unit_cells.push(unicode.trim(without_strokes(cell)))
    }
  }

  hints
}

// A row is a header if it names more than one field. One that lacks the third still counts, so
// that the rows below it are listed as incomplete and not passed over. Below another header, one
// label is enough if it stands where a value should, in a row with no numbers.
fn as_header(row: Row, position: Size, above: read Header?, vocabulary: Vocabulary) -> Header? {
  if row.cells.size < 2 { return none }
  headings = row.cells.map(cell => vocabulary.read(cell))
  fields = Set.of(headings.filter_map(heading => heading.field()))
  if fields.is_empty() { return none }

  header = Header { row, position, analyte_columns: analyte_columns(headings), labels: headings }
  if above?.analyte_columns is some(columns) {
    return if columns.ends_at(header) { header } else { none }
  }

  var replaces_value = false
  for column, label in above?.labels[..] else [] {
    if label.field() is not none and header.labels.get(column)?.field() is not none {
      replaces_value = not row.cells.any(cell => cell.trim().get(0) is some('0'..='9'))
    }
  }

  if fields.size >= 2 or replaces_value or header.analyte_columns is not none {
    header
  } else {
    none
  }
}

// What looks like a header may be a whole report, as "Sample | A | Pressure | 600" is.
fn Header.problem_at_end(self) -> Item? {
  if @has_rows {
    none
  } else {
    Item.of_problem("{@row.quoted()} has labels, but no rows below it")
  }
}

fn Header.has_silica_column(self) -> Bool { @labels.any(label => label.field() == :silica) }

fn Header.read_row(self, row: Row, units: UnitContext) -> Item {
  // A row that may hide others never becomes a sample.
  claim if @cell_hiding_rows(row) is not none { result is :unreadable(_) }

  // Nor does one below a silica column that has a sign in a cell of its own.
  claim if @has_silica_column() and row.cells.any(cell => is_sign(cell)) {
    result is :unreadable(_)
  }

  lines_up = @lines_up_with(row)
  if @cell_hiding_rows(row) is some(column) {
    // If the row doesn't line up, only the cells before that one are below their own labels.
    values = @values(if lines_up { row.cells[..] } else { row.cells[..column] })
    prefix = ("sample {excerpt(read_id(values))}: ") catch _ { "" }
    Item.of_problem(prefix + hidden_rows)
  } else if not lines_up {
    Item.of_problem("{row.quoted()} doesn't line up with its header")
  } else if row.cells.any(cell => is_sign(cell)) and @has_silica_column() {
    lone_sign_problem(@values(row.cells))
  } else {
    read_report(@values(row.cells), units)
  }
}

// Returns the lines in a row that has no header. "Silica | 12 | mg/L" is the line "Silica: 12
// mg/L". What comes after a blank cell is in another column, such as the lab's own limit.
fn as_lines(cells: [Text], vocabulary: Vocabulary) -> List<Text> {
  if cells.size >= 2 and vocabulary.read(without_strokes(cells[0])).field() is some(field) {
    is_blank = unicode.trim(cells[1]).is_empty()
    value = if is_blank {
      ""
    } else {
      cells[1..].join(if field == :id { "\t" } else { " " })
    }

    return ["{unicode.trim(cells[0]).trim_suffix(":")}: {value}"]
  }

  var text = ""
  for column, cell in cells {
    if column > 0 {
      text.add(if is_cut_reading(cells[column - 1], cell, vocabulary) { " " } else { "\n" })
    }

    text.add(cell)
  }

  text.lines().map(line => Text(line))
}

// Whether two cells may be the halves of one reading, as a CSV file makes of "Silica: 40,5".
fn is_cut_reading(cell: Str, next: Str, vocabulary: Vocabulary) -> Bool {
  joins_digits(cell, next) and labeled_value(cell, vocabulary) is some(value) and value.field != :id
}

// Labels that run down a table's first column may have a heading such as "Result (ppb)" above their
// values.
data Line { text: Text, hints: UnitHints }

// Returns the unit in that heading, or "" if it has none. Returns none for any other row.
fn Row.result_unit(self, vocabulary: Vocabulary) -> Text? {
  heading = vocabulary.read(try @cells.get(1))
  if heading.meaning() == :result { heading.qualifier } else { none }
}

fn read_lines(lines: [Line], units: UnitContext, vocabulary: Vocabulary) -> Extracted {
  var extracted = Extracted {}, values = List<Value>(), strays = Set<Field>()
  for line in lines {
    unstruck = without_strokes(line.text)
    if starts_uuencoded_file(unstruck) {
      extracted.add_problem("a uuencoded file in it can't be read")
    }

    if not vocabulary.may_have_label(unstruck) { continue }
    if is_header_line(unstruck, vocabulary) {
      extracted.add_problem("a table in plain text can't be read", :unnamed)
    } else if labeled_value(line.text, vocabulary) is some(value) {
      values.push(value)
      values[values.size - 1].add_hints(line.hints)
    } else {
      strays.extend(stray_labels(unstruck, vocabulary))
    }
  }

  add_reports(edit extracted, values, units)
  if unknown_layout(strays) is some(problem) { extracted.add(problem) }
  extracted
}

// Whether a line of flowed mail is too plainly the start of something to go on from the line above.
// Joining the start of a table or a file to other text would keep it from being listed.
pub fn stands_alone(source: Str, is_csv: Bool, vocabulary: Vocabulary) -> Bool {
  line = plain_text(source)
  if starts_uuencoded_file(line) { return true }
  if not vocabulary.may_have_label(without_strokes(line)) { return false }
  if labeled_value(line, vocabulary) is some(value) and not value.text.is_empty() { return true }

  // Joining only changes the first cell, so it does no harm unless that's a label.
  cells = without_marks(line).split_in(column_breaks)
  first = vocabulary.read(cells[0])
  if is_csv
      and first.meaning() is not none
      and analyte_columns(cells.map(cell => vocabulary.read(cell))) is not none {
    return true
  }

  if first.field() is none { return false }

  // In a CSV file, two cells are a label and its value. More could be the rest of a row, as in
  // "Drum " and "sample,600,3".
  is_header_line(line, vocabulary) or is_csv and cells.count(cell => not cell.is_blank()) == 2
}

// A text, a page or a CSV file as rows of plain text, and the units that it names.
pub type Document { rows: List<Row>, pub readonly named: Set<NamedUnit> }

pub fn Document.of_rows(take rows: List<Row>) -> Document {
  var named = Set<NamedUnit>()
  for edit row in rows {
    for edit cell in row.cells {
      cell = plain_text(cell)
      named.extend(spellings.units_named_in(without_strokes(cell)))
    }
  }

  Document { rows, named }
}

pub fn Document.of_text(text: Str) -> Document {
  Document.of_rows([Row { table_number: 0, cells: [text] }])
}

pub fn Document.of_csv(text: Str) -> Document {
  separator = csv.guess_separator(text)
  leniency = csv.Leniency { quotes: :allow_bare, trim_around_quotes: true, allow_lone_cr: true }
  rows = csv.rows(csv.repair(text, separator, leniency), separator) catch e {
    fail Unreadable { reason: "the CSV is malformed: {e}" }
  }

  Document.of_rows(rows.map(cells => Row { table_number: 0, cells, separator }))
}

// Each row below a header is one report, or one of its analytes. The other rows are searched for
// labeled lines.
pub fn Document.reports(self, message: UnitContext, vocabulary: Vocabulary) -> Extracted {
  // A reason gives the first rival, so the document's own units go before the message's.
  units = UnitContext { ..message, named: @named.union(message.named) }
  var extracted = Extracted {}, headers = Map<Size, Header>(), lines = List<Line>()
  var groups = Groups {}, result_units = Map<Size, Text>()
  for position, row in @rows {
    if row.cells.all(cell => unicode.trim(cell).is_empty()) { continue }
    if as_header(row, position, headers.get(row.table_number), vocabulary) is some(header) {
      if headers.get(row.table_number) is some(previous) {
        // A long table may repeat its header, even at its foot.
        if previous.row == row { continue }
        if previous.problem_at_end() is some(problem) { extracted.add(problem) }
      }

      if header.cell_hiding_rows(row) is not none { extracted.add_problem(hidden_rows) }
      headers[row.table_number] = header
    } else if edit headers.get(row.table_number) is some(header) {
      header.has_rows = true
      if header.analyte_columns is some(columns)
          and header.lines_up_with(row)
          and header.cell_hiding_rows(row) is none {
        groups.add(header.position, columns.read(header, row.cells, vocabulary), edit extracted)
      } else {
        extracted.add(header.read_row(row, units))
      }
    } else {
      if row.result_unit(vocabulary) is some(unit) { result_units[row.table_number] = unit }
      hints = UnitHints { result_heading: result_units.get(row.table_number) else "" }
      for text in take as_lines(row.cells, vocabulary) { lines.push(Line { text, hints }) }
      continue
    }

    for cell in row.cells {
      if unknown_layout_in_cell(cell, vocabulary) is some(problem) { extracted.add(problem) }
    }
  }

  for _, header in headers {
    if header.problem_at_end() is some(problem) { extracted.add(problem) }
  }

  extracted.append(read_lines(lines, units, vocabulary))
  groups.finish(extracted, units)
}
