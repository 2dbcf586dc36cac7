// Reads the rows that are below a header. Each is one report, or one analyte of a report.
import ./analyte_rows { AnalyteRow, read_analyte_row, read_group }
import ./headers { Header, as_header }
import ./labels { Vocabulary }
import ./results { Extracted, Item }
import ./rows { Row }
import ./stray_quotes { hidden_rows }
import ./strays
import ./texts { excerpt }
import ./values { UnitContext, is_sign, lone_sign_problem, read_id, read_report }

// All the tables of a document, as far as they've been read.
pub type Tables {
  headers: Map<Size, Header> = Map(),  // each table's latest, by its number
  found: Slots = Slots {},
}

pub fn Tables.new() -> Tables { Tables {} }

// Returns false, and takes nothing, if the row isn't a header or below one. `position` is among the
// document's rows.
pub fn Tables.add_row(
  edit self,
  row: Row,
  position: Size,
  units: UnitContext,
  vocabulary: Vocabulary,
) -> Bool {
  if as_header(row, position, @headers.get(row.table_number), vocabulary) is some(header) {
    // A long table may repeat its header, even at its foot.
    if @headers.get(row.table_number) is some(previous) and previous.row == row { return true }
    @start_table(header)
  } else {
    edit header = @headers.get(row.table_number) else return false
    header.has_rows = true
    match read_row(header, row, units, vocabulary) {
      :whole(item) => @found.add_item(item)
      :analyte(part) => @found.add_analyte(header.position, part)
    }
  }

  for cell in row.cells {
    if strays.unknown_layout_in_cell(cell, vocabulary) is some(problem) { @found.add_item(problem) }
  }

  true
}

fn Tables.start_table(edit self, take header: Header) {
  number = header.row.table_number
  if @headers.get(number)?.problem_at_end() is some(problem) { @found.add_item(problem) }
  if header.cell_hiding_rows(header.row) is not none {
    @found.add_item(Item.of_problem(hidden_rows))
  }

  @headers[number] = header
}

pub fn Tables.reports(take self, units: UnitContext) -> Extracted {
  for _, header in @headers {
    if header.problem_at_end() is some(problem) { @found.add_item(problem) }
  }

  (take @found).reports(units)
}

type RowContent = whole(Item) | analyte(AnalyteRow)

fn read_row(header: Header, row: Row, units: UnitContext, vocabulary: Vocabulary) -> RowContent {
  // A row that may hide others never becomes a sample.
  claim if header.cell_hiding_rows(row) is not none { result is :whole(:unreadable(_)) }

  // Nor does one below a silica column that has a sign in a cell of its own.
  claim if header.has_silica_column() and row.cells.any(cell => is_sign(cell)) {
    result is not :whole(:readable(_))
  }

  if misfit(header, row) is some(reason) {
    :whole(Item.of_problem(reason))
  } else if header.analyte_columns is some(columns) {
    :analyte(read_analyte_row(header, columns, row.cells, vocabulary))
  } else if row.cells.any(cell => is_sign(cell)) and header.has_silica_column() {
    :whole(lone_sign_problem(header.values(row.cells)))
  } else {
    :whole(read_report(header.values(row.cells), units))
  }
}

// Returns the reason why a row's cells may not be below their own labels, in either kind of table.
fn misfit(header: Header, row: Row) -> Text? {
  lines_up = header.lines_up_with(row)
  if header.cell_hiding_rows(row) is some(column) {
    // If the row doesn't line up, only the cells before that one can give its id.
    values = header.values(if lines_up { row.cells[..] } else { row.cells[..column] })
    prefix = ("sample {excerpt(read_id(values))}: ") catch _ { "" }
    return prefix + hidden_rows
  }

  if lines_up { none } else { "{row.quoted()} doesn't line up with its header" }
}

// With one analyte to a row, a report can't be read until its table has ended. So its first row
// takes a slot among the other items, and its later rows join it there.
type Slot = item(Item) | group(List<AnalyteRow>)

type Slots {
  all: List<Slot> = [],  // in the document's order
  // each group's slot, by its header's position and its id
  groups: Map<(Size, Text), Size> = Map(),
}
  claim every key, at in @groups {
    @all.get(at) is some(:group(rows)) and rows.first()?.id.text == key.1 and not key.1.is_empty()
  }

  // A reading never goes to another id, and a blank id never joins two rows.
  claim every slot in @all {
    if slot is :group(rows) {
      rows.size > 0 and every later in 1..rows.size {
        rows[later].id.text == rows[0].id.text and not rows[later].id.text.is_empty()
      }
    }
  }

// Whether a slot is the earlier one, with perhaps more rows.
spec fn continues(slot: Slot, earlier: Slot) -> Bool {
  match earlier {
    :item(_) => slot == earlier
    :group(earlier_rows) => slot is :group(rows) and earlier_rows.is_prefix_of(rows)
  }
}

fn Slots.add_item(edit self, take item: Item) {
  claim @all == old @all + [Slot.item(old item)]

  @all.push(:item(item))
}

fn Slots.add_analyte(edit self, header_position: Size, take row: AnalyteRow) {
  // The row's readings are in a report, and all that came before it stays in its place.
  claim if not (old row).readings.is_empty() {
    any slot in @all { slot is :group(rows) and rows.has(old row) }
  }

  claim every at, slot in old @all { at < @all.size and continues(@all[at], slot) }

  key = (header_position, row.id.text)
  if @groups.get(key) is some(at) {
    :group(rows) = edit @all[at] else panic("a group's slot has a group")
    if not row.readings.is_empty() { rows.push(row) }
    return
  }

  // Rows with a blank id may be about different samples, so each reading is listed by itself.
  if row.id.text.is_empty() {
    if row.readings.is_empty() { return }
  } else {
    @groups[key] = @all.size
  }

  @all.push(:group([row]))
}

fn Slots.reports(take self, units: UnitContext) -> Extracted {
  claim result.item_count() == (old @all).size

  var extracted = Extracted {}
  for slot in take @all {
    extracted.add(match take slot {
      :item(item) => item
      :group(rows) => read_group(rows, units)
    })
  }

  extracted
}
