// Reads the chemist's table of limits from CSV.
import csv
import ./amounts { Amount, Unit }
import ./invalid_file { InvalidFile }
import ./labels { Label }
import ./limits { Point, Table }
import ./readings
import ./spellings
import ./stray_quotes

// The units of the table, to which every reading is converted.
pub data Units { pressure: Unit, silica: Unit }

pub data LimitsFile { limits: Table, units: Units }

data Column { title: Text, position: Size, unit: Unit }

const example_header = "pressure (psig),silica limit (mg/L)"

pub fn parse(text: Str) -> LimitsFile {
  parse_rows(text) catch csv.ParseError(e) { fail InvalidFile { message: "{e}" } }
}

// Returns the line where the first cell that may hide rows begins.
fn line_hiding_rows(text: Str, separator: csv.Separator) -> Int? {
  var reader = csv.reader(text, separator)

  // Malformed CSV is reported in its turn, when the rows are read.
  while (reader.next() catch _ { false }) {
    for column, cell in reader.row {
      if stray_quotes.may_hide_limits(cell, separator) {
        return reader.line + reader.row[..column].sum(earlier => earlier.count("\n"))
      }
    }
  }

  none
}

fn parse_rows(text: Str) -> LimitsFile {
  separator = csv.guess_separator(text)
  if line_hiding_rows(text, separator) is some(line) {
    fail InvalidFile.at_line(line, stray_quotes.hidden_rows)
  }

  var reader = csv.named_reader(text, separator)
  headings = reader.names.map(name => labels.read_label(name))
  pressure = find_column(headings, is_pressure: true)
  silica = find_column(headings, is_pressure: false)

  var points = List<Point>()
  while reader.next() {
    if reader.row.all(cell => cell.is_blank()) { continue }
    points.push(Point { pressure: read_cell(reader, pressure), limit: read_cell(reader, silica) })
  }

  limits = Table.new(points) catch e {
    message = match e {
      :empty => "there are no limits below the header"
      :repeated_pressure(amount) => "the pressure {amounts.show(amount)} is listed twice"
    }

    fail InvalidFile { message }
  }

  LimitsFile { limits, units: Units { pressure: pressure.unit, silica: silica.unit } }
}

fn is_limit_heading(heading: Label) -> Bool {
  heading.field() == :silica or heading.name is "limit" | "silica limit" | "max silica"
}

fn find_column(headings: [Label], is_pressure: Bool) -> Column {
  title = if is_pressure { "pressure" } else { "silica limit" }
  matches = headings.map(heading => {
    if is_pressure { heading.field() == :pressure } else { is_limit_heading(heading) }
  })

  if matches.find(true) is some(position) and matches.count(is_match => is_match) == 1 {
    stated_unit = spellings.read_unit(headings[position].qualifier) catch _ { none }
    if stated_unit is some(unit) and unit.family.is_pressure == is_pressure {
      return Column { title, position, unit }
    }
  }

  fail InvalidFile {
    message: "the header needs one {title} column with a known unit, as in \"{example_header}\"",
  }
}

fn read_cell(reader: csv.Reader, column: Column) -> Amount {
  cell = reader.row[column.position]
  reading = readings.read_amount(cell, column.unit.symbol, column.unit) catch e {
    fail InvalidFile.at_line(reader.line, "the {column.title} \"{cell}\" {e.complaint()}")
  }

  reading.level.amount
}
