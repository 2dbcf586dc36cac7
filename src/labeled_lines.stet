// Reads reports from lines such as "Silica: 12 mg/L", and from labels that run down the first
// column of a table.
import unicode
import ./labels { Field, LabelKey, Vocabulary }
import ./readings { UnitHints }
import ./results { Extracted }
import ./rows { Row }
import ./strays
import ./texts { column_breaks, quote_and_bullet_marks, stroke, without_marks, without_strokes }
import ./values { UnitContext, Value, read_report }

data Line { text: Text, hints: UnitHints }

// All the lines of a document that aren't below a header.
pub type Lines {
  all: List<Line> = [],
  hints: Map<Size, UnitHints> = Map(),  // from each table's latest Result heading, by its number
}

pub fn Lines.new() -> Lines { Lines {} }

pub fn Lines.add_row(edit self, row: Row, vocabulary: Vocabulary) {
  // Labels down the first column may have a heading such as "Result (ppb)" above their values.
  if row.cells.get(1) is some(cell) {
    heading = vocabulary.read(cell)
    if heading.meaning() == :result {
      @hints[row.table_number] = UnitHints { result_heading: heading.qualifier }
    }
  }

  hints = @hints.get(row.table_number) else UnitHints {}
  for text in take as_lines(row.cells, vocabulary) { @all.push(Line { text, hints }) }
}

pub fn Lines.reports(take self, units: UnitContext, vocabulary: Vocabulary) -> Extracted {
  var extracted = Extracted {}, values = List<Value>(), stray_labels = Set<Field>()
  for line in take @all {
    unstruck = without_strokes(line.text)
    if strays.starts_uuencoded_file(unstruck) {
      extracted.add_problem("a uuencoded file in it can't be read")
    }

    if not vocabulary.may_have_label(unstruck) { continue }
    if strays.is_header_line(unstruck, vocabulary) {
      extracted.add_problem("a table in plain text can't be read", :unnamed)
    } else if labeled_value(line.text, vocabulary) is some(found) {
      var value = found
      value.add_hints(take line.hints)
      values.push(value)
    } else {
      stray_labels.extend(strays.stray_labels(unstruck, vocabulary))
    }
  }

  add_reports(edit extracted, values, units)
  if strays.unknown_layout(stray_labels) is some(problem) { extracted.add(problem) }
  extracted
}

// Each of several reports has to begin with its id. If the ids came last, splitting at them would
// give each sample its neighbor's readings, so such a text is refused whole.
fn add_reports(edit extracted: Extracted, values: [Value], units: UnitContext) {
  if values.is_empty() { return }
  starts =
    report_starts(values.map(value => if value.field == :id { value.label.key() } else { none }))
  if starts.size <= 1 {
    extracted.add(read_report(values, units))
  } else if values[0].field != :id {
    extracted.add_problem(
      "none of {starts.size} samples was read, as a reading comes before the first id"
    )
  } else {
    for number, start in starts {
      end = starts.get(number + 1) else values.size
      extracted.add(read_report(values[start..end], units))
    }
  }
}

// Whether the id lines that come right before this position all have this label.
spec fn follows_only(id_labels: [LabelKey?], position: Int, label: LabelKey?) -> Bool {
  every above in 0..position {
    id_labels[above] == label or any between in above..position { id_labels[between] is none }
  }
}

// Returns the positions of the id lines that start a report, given each line's label, or none for a
// reading. Once two id labels have come, all that follow before a reading go with them, since the
// readings could belong to any of those ids.
fn report_starts(id_labels: [LabelKey?]) -> List<Size> {
  // An id line starts a report exactly when no other id label has come since the last reading.
  claim every at, label in id_labels {
    result.has(at) == (label is not none and follows_only(id_labels, at, label))
  }

  var starts = List<Size>(), has_two_labels = false
  for at, label in id_labels {
    invariant every start in starts { start < at }
    invariant has_two_labels == (at > 0 and not follows_only(id_labels, at, id_labels[at - 1]))

    if label is none {
      has_two_labels = false
    } else if at > 0 and id_labels[at - 1] is some(above) and above != label {
      has_two_labels = true
    } else if not has_two_labels {
      starts.push(at)
    }
  }

  starts
}

// Returns the lines in a row that has no header. "Silica | 12 | mg/L" is the line "Silica: 12
// mg/L". What comes after a blank cell is in another column, such as the lab's own limit.
fn as_lines(cells: [Text], vocabulary: Vocabulary) -> List<Text> {
  if cells.size >= 2 and vocabulary.read(without_strokes(cells[0])).field() is some(field) {
    is_blank = unicode.trim(cells[1]).is_empty()
    value = if is_blank {
      ""
    } else {
      cells[1..].join(if field == :id { "\t" } else { " " })
    }

    return ["{unicode.trim(cells[0]).trim_suffix(":")}: {value}"]
  }

  var text = ""
  for column, cell in cells {
    if column > 0 {
      text.add(if is_cut_reading(cells[column - 1], cell, vocabulary) { " " } else { "\n" })
    }

    text.add(cell)
  }

  text.lines().map(line => Text(line))
}

// Whether two cells may be the halves of one reading, as a CSV file makes of "Silica: 40,5".
fn is_cut_reading(cell: Str, next: Str, vocabulary: Vocabulary) -> Bool {
  joins_digits(cell, next) and labeled_value(cell, vocabulary) is some(value) and value.field != :id
}

// Reads a line such as "> Silica (mg/L): 12", or one with a tab or two spaces in place of the
// colon.
pub fn labeled_value(line: Str, vocabulary: Vocabulary) -> Value? {
  plain = without_bold(without_strokes(line))
  content = without_marks(plain)
  gap = first_gap(content)
  end = vocabulary.late_label_end(content, gap) else content.find_in(labels.label_ends)
  value = try (value_after(content, end, vocabulary) else value_after(content, gap, vocabulary))
  Value { ..value, is_struck: line.contains(stroke) }
}

fn first_gap(line: Str) -> Int? {
  before_tab = line.cut('\t').0
  before_tab.find_bytes("  ") else line.find('\t')
}

fn value_after(line: Str, label_end: Int?, vocabulary: Vocabulary) -> Value? {
  end = try label_end
  label = vocabulary.read(line[..end])
  field = try label.field()

  rest = line[end + 1..]
  text = if field == :id { in_columns(rest) } else { without_footnote(rest) }
  Value { field, text, label }
}

// Puts a tab where a line goes on to another column or field, as "B-1, Date: 4 Jan" does.
fn in_columns(text: Str) -> Text {
  has_next_field = text.find_in(column_breaks) is some(at) and text[at..].contains(": ")
  gapped = text.replace("  ", "\t")
  columns = if has_next_field { gapped.split_in(column_breaks) } else { gapped.split_text("\t") }
  columns.map(column => unicode.trim(column)).filter(column => not column.is_empty()).join("\t")
}

// Leaves out the stars that would be bold type or a footnote's, if this followed a label.
pub fn as_on_a_line(result: Str) -> Text {
  without_footnote(without_bold(": {without_strokes(result)}".trim()).trim_prefix(":"))
}

// A footnote's star doesn't change a reading, but may be all that tells two ids apart.
fn without_footnote(reading: Str) -> Text { unicode.trim(reading.trim_chars("*")) }

// Removes the pairs of stars that stand for bold type. A star on its own is part of the text, and
// so is one between two digits.
fn without_bold(line: Str) -> Text {
  marks = line[..line.skip(0, quote_and_bullet_marks)]
  starred = line[marks.trim_end_chars("*").size..].replace("**", "*")
  pieces = starred.split_text("*")
  if pieces.size <= 2 { return line }
  var plain = ""
  for at, piece in pieces {
    is_unpaired = at == pieces.size - 1 and at % 2 == 1
    if is_unpaired or joins_digits(plain, piece) { plain.add("*") }
    plain.add(piece)
  }

  plain
}

fn joins_digits(left: Str, right: Str) -> Bool {
  left.bytes.last() is some('0'..='9') and right.get(0) is some('0'..='9')
}
