// Reads a table that has one analyte to a row, where a report is all the rows with one id.
part of extract

// A row has no readings if it's about another analyte.
data AnalyteRow { id: Value, readings: List<Value> = [], has_lone_sign: Bool = false }

// The row has to line up with its header.
fn read_analyte_row(
  header: Header,
  columns: AnalyteColumns,
  cells: [Text],
  vocabulary: Vocabulary,
) -> AnalyteRow {
  id = cell_value(:id, header.labels[columns.id], cells[columns.id])
  label = vocabulary.read(without_strokes(cells[columns.analyte]))
  some(field) = label.field() else return AnalyteRow { id }
  if field == :id { return AnalyteRow { id } }

  // The unit cell is read as if it were beside the number.
  unit = if columns.unit is some(column) { cells[column][..] } else { "" }
  result = "{unicode.trim(cells[columns.result])} {unicode.trim(unit)}"
  is_struck = cells[columns.analyte].contains(stroke) or result.contains(stroke)
  var reading = Value { field, text: as_on_a_line(result), label, is_struck }
  reading.add_hints(header.unit_hints(cells))

  var readings: List<Value> = [reading]
  if field == :silica and columns.pressure is some(column) {
    pressure = cell_value(:pressure, header.labels[column], cells[column])
    if not pressure.text.is_empty() { readings.push(pressure) }
  }

  AnalyteRow { id, readings, has_lone_sign: cells.any(cell => is_sign(cell)) }
}

// The rows of one report. `found_before` is all else that came between the first of them and the
// first row of the last such report, which has to wait to keep the document's order.
data Group { found_before: Extracted, first: AnalyteRow, others: List<AnalyteRow> = [] }

// The reports of all such tables in a document.
type Groups {
  all: List<Group> = [],
  positions: Map<(Size, Text), Size> = Map(),  // by the header's position and the id
}
  claim every key, position in @positions {
    position < @all.size and @all[position].first.id.text == key.1 and not key.1.is_empty()
  }

  // A reading never goes to another id, and a blank id never joins two rows.
  claim every group in @all {
    every row in group.others {
      row.id.text == group.first.id.text and not row.id.text.is_empty()
    }
  }

spec fn Group.has(self, row: AnalyteRow) -> Bool { @first == row or @others.has(row) }

// If the row begins a report, that takes over what's been `found` since the last one.
fn Groups.add(edit self, header_position: Size, take row: AnalyteRow, edit found: Extracted) {
  // The row's readings are in a report, and the rows before it stay in theirs.
  claim if not (old row).readings.is_empty() {
    any group in @all { group.has(old row) }
  }

  claim every at, group in old @all {
    at < @all.size and @all[at].first == group.first and group.others.is_prefix_of(@all[at].others)
  }

  key = (header_position, row.id.text)
  if @positions.get(key) is some(position) {
    if not row.readings.is_empty() { @all[position].others.push(row) }
    return
  }

  // Rows with a blank id may be about different samples, so each reading is listed by itself.
  if row.id.text.is_empty() {
    if row.readings.is_empty() { return }
  } else {
    @positions[key] = @all.size
  }

  @all.push(Group { found_before: replace(edit found, Extracted {}), first: row })
}

// Returns each report, or its problem, in its place among what else was found.
fn Groups.finish(take self, take found_after: Extracted, units: UnitContext) -> Extracted {
  claim result.item_count()
    == (old @all).sum(group => group.found_before.item_count() + 1) + (old found_after).item_count()

  if @all.is_empty() { return found_after }
  var extracted = Extracted {}
  for at, group in take @all {
    invariant extracted.item_count()
      == (old @all)[..at].sum(done => done.found_before.item_count() + 1)

    extracted.append(take group.found_before)
    extracted.add(read_group([group.first] + group.others, units))
  }

  extracted.append(found_after)
  extracted
}

fn read_group(rows: [AnalyteRow], units: UnitContext) -> Item {
  claim if rows.any(row => row.has_lone_sign) { result is :unreadable(_) }

  // Striking out another analyte's row, with its id, doesn't withdraw the report.
  is_struck = rows.any(row => row.id.is_struck and not row.readings.is_empty())
  values = [Value { ..rows[0].id, is_struck }] + rows.flat_map(row => row.readings)
  if rows.any(row => row.has_lone_sign) {
    lone_sign_problem(values)
  } else {
    read_report(values, units)
  }
}
