// Helpers for the tests that read one document, such as a text, a page or a CSV file.
import ./amounts { Amount, Level, Sign }
import ./documents { Document }
import ./html_rows
import ./labels { Meaning, Vocabulary }
import ./limits_file { Units }
import ./results { Extracted, Readable, Unreadable }
import ./review { Sample }
import ./rows { Row }
import ./values { UnitContext }

const in_ppm = Units { pressure: :psi, silica: :ppm }

pub fn sample(id: Str, pressure: Amount, silica: Amount, sign: Sign = :exactly) -> Sample {
  Sample { id, pressure, silica: Level { amount: silica, sign } }
}

// None of them has an assumed unit, and there are no problems.
pub fn just_samples(samples: [Sample]) -> Extracted {
  Extracted { readable: samples.map(found => Readable { sample: found }) }
}

pub fn just_problem(reason: Str) -> Extracted { Extracted { problems: [Unreadable { reason }] } }

// Reads a document as if it were all that its message had.
pub fn reports_in(
  document: Document,
  wanted: Units = in_ppm,
  vocabulary: Vocabulary = Vocabulary.new(),
) -> Extracted {
  document.reports(UnitContext { wanted, named: Set() }, vocabulary)
}

pub fn from_text(text: Str, wanted: Units = in_ppm) -> Extracted {
  reports_in(Document.of_text(text), wanted)
}

pub fn from_csv(text: Str, wanted: Units = in_ppm) -> Extracted {
  document = Document.of_csv(text) catch e { return just_problem(e.reason) }
  reports_in(document, wanted)
}

pub fn from_html(source: Str) -> Extracted { reports_in(Document.of_rows(html_rows.parse(source))) }

// The cells may have any text, since they aren't written out and parsed.
pub fn from_cells(rows: [List<Text>]) -> Extracted {
  reports_in(Document.of_rows(rows.map(cells => Row { table_number: 0, cells })))
}

// Reads the rows as a CSV file with that separator, or else as an HTML table.
pub fn from_table(rows: [List<Text>], separator: Str?) -> Extracted {
  if separator is some(mark) { return from_csv(rows.map(row => row.join(mark)).join("\n")) }
  from_html(html_table(rows.map(row => row.map(cell => cell.replace("<", "&lt;")))))
}

// The cells are HTML already.
pub fn html_table(rows: [List<Text>]) -> Text {
  "<table>{rows.map(row => "<tr><td>{row.join("<td>")}").join("\n")}</table>"
}

// Splits a text such as "Sample,Silica / A,3" into its rows and cells.
pub fn rows_of(text: Str) -> List<List<Text>> {
  text.split_text(" / ").map(row => row.split(',').map(cell => Text(cell)))
}

// Returns each sample as "id pressure silica", and then each problem.
pub fn described(extracted: Extracted) -> List<Text> {
  extracted.samples().map(found => {
    "{found.id} {amounts.show(found.pressure)} {amounts.show_level(found.silica)}"
  }) + extracted.reasons()
}

// Returns the reasons for a text that has to give no sample.
pub fn text_problems(text: Str) -> List<Text> {
  extracted = from_text(text)
  expect extracted.samples().is_empty()
  extracted.reasons()
}

// The names are added for the id, the pressure and the silica, in that order.
pub fn vocabulary_of(names: [Str]) -> Vocabulary {
  var vocabulary = Vocabulary.new()
  for at, name in names { vocabulary.add(name, Meaning.all[at]) }
  vocabulary
}

// A position in a table of four columns.
pub type Column = Int where 0 <= it <= 3
