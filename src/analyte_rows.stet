// Reads a table that has one analyte to a row, where a report is all the rows with one id.
import unicode
import ./headers { AnalyteColumns, Header }
import ./labeled_lines { as_on_a_line }
import ./labels { Vocabulary }
import ./results { Item }
import ./texts { stroke, without_strokes }
import ./values { UnitContext, Value, cell_value, is_sign, lone_sign_problem, read_report }

// A row has no readings if it's about another analyte.
pub data AnalyteRow { id: Value, readings: List<Value> = [], has_lone_sign: Bool = false }

// The row has to line up with its header.
pub fn read_analyte_row(
  header: Header,
  columns: AnalyteColumns,
  cells: [Text],
  vocabulary: Vocabulary,
) -> AnalyteRow {
  id = cell_value(:id, header.labels[columns.id], cells[columns.id])
  label = vocabulary.read(without_strokes(cells[columns.analyte]))
  some(field) = label.field() else return AnalyteRow { id }
  if field == :id { return AnalyteRow { id } }

  // The unit cell is read as if it were beside the number.
  unit = if columns.unit is some(column) { cells[column][..] } else { "" }
  result = "{unicode.trim(cells[columns.result])} {unicode.trim(unit)}"
  is_struck = cells[columns.analyte].contains(stroke) or result.contains(stroke)
  var reading = Value { field, text: as_on_a_line(result), label, is_struck }
  reading.add_hints(header.unit_hints(cells))

  var readings: List<Value> = [reading]
  if field == :silica and columns.pressure is some(column) {
    pressure = cell_value(:pressure, header.labels[column], cells[column])
    if not pressure.text.is_empty() { readings.push(pressure) }
  }

  AnalyteRow { id, readings, has_lone_sign: cells.any(cell => is_sign(cell)) }
}

// Reads the rows of one id as a report.
pub fn read_group(rows: [AnalyteRow], units: UnitContext) -> Item {
  claim if rows.any(row => row.has_lone_sign) { result is :unreadable(_) }

  // Striking out another analyte's row, with its id, doesn't withdraw the report.
  is_struck = rows.any(row => row.id.is_struck and not row.readings.is_empty())
  values = [Value { ..rows[0].id, is_struck }] + rows.flat_map(row => row.readings)
  if rows.any(row => row.has_lone_sign) {
    lone_sign_problem(values)
  } else {
    read_report(values, units)
  }
}
