import ./amounts { Amount }
import ./documents { Document }
import ./helpers {
  from_csv, from_table, from_text, html_table, just_samples, reports_in, rows_of, sample,
  text_problems, vocabulary_of,
}
import ./html_rows
import ./results { Readable }
import ./review { Sample }

// Lines of text

test "reports are found among other lines" {
  text = """
    Dear plant: your results.
    Sample ID: B-1
    pH: 9.8
    Drum pressure: 900 psig
    Feedwater silica: 0.02 mg/L
    Silica: 12.50 mg/L

    > *Sample no:* B 2
    > - SiO2 (ppb) = 800
    > \u{2022} Pressure: 1,500
    """
  expect from_text(text) == Extracted {
    readable: [
      Readable { sample: sample("B-1", 900, 12.5) },
      Readable { sample: sample("B 2", 1500, 0.8), is_unit_assumed: true },
    ],
  }
}

test "a lone report's lines may come in any order" {
  expect from_text("Silica: 3\r\nSample: A\r\nPressure: 600").samples() == [sample("A", 600, 3)]
}

test "a gap may stand for the colon" {
  text = "Sample ID   A\nPressure\t600 psig\nSilica (ppb)      500"
  expect from_text(text) == just_samples([sample("A", 600, 0.5)])
}

test "typeset characters and old line endings are read as plain ones" {
  text =
    "Sample\u{a0}ID: A\rPressure: 600\u{a0}psig\rSiO\u{2082}: 3\u{a0}mg/L\u{a0}as\u{a0}SiO\u{2082}"
  expect from_text(text) == just_samples([sample("A", 600, 3)])
}

test "other mail has nothing" {
  expect from_text(each("", "Lunch: noon", "The silica is fine")).is_empty()
}

test text_problems {
  "Pressure: 600\nSilica: 3"                             => ["the sample id is missing"]
  "Sample:\nPressure: 600\nSilica: 3"                    => ["the sample id is missing"]
  "Sample: A\nSilica: 3"                                 => ["sample A: the pressure is missing"]
  "Silica: 9\n> Sample: A\n> Pressure: 600\n> Silica: 3" => ["sample A: the silica is given more than once"]
  "Sample: A\nPressure: 600\nSilica (steam): 3"          => [`sample A: the silica (steam) "3" has an unknown unit`]
}

test "each report is either read as written or listed" (reports: List<(Amount?, Amount?)>) {
  var text = "", complete = List<Sample>()
  for number, (pressure, silica) in reports {
    text.add("Sample ID: S{number}\n")
    if pressure is some(amount) { text.add("Pressure: {amount} psig\n") }
    if silica is some(amount) { text.add("Silica: {amount} ppm\n") }
    if pressure is some(p) and silica is some(s) { complete.push(sample("S{number}", p, s)) }
  }

  extracted = from_text(text)
  expect extracted.samples() == complete
  expect extracted.problems.size == reports.size - complete.size
}

// Where a report starts

test "a sample never gets its neighbor's readings" {
  expect text_problems("Pressure: 600\nSample: A\nSilica: 3\nPressure: 900\nSample: B\nSilica: 4")
    == ["none of 2 samples was read, as a reading comes before the first id"]
  expect text_problems("Sample: A\nPressure: 600\nSample: B\nSilica: 4")
    == ["sample A: the silica is missing", "sample B: the pressure is missing"]
}

// Each has two ways to write one label. The last is an added one.
const id_labels: List<[Str; 2]> = [
  ["Sample", "SAMPLE"],
  ["Sample ID", "sample_id"],
  ["Sample ID (lab)", "Sample ID [Lab]"],
  ["Sample ID (client)", "Sample-ID (client)"],
  ["Probengefäß Ä", "probengefäß ä"],
]

type IdLabel = Int where 0 <= it <= 4

type IdLines = List<(IdLabel, Bool)> where 1 <= it.size <= 4

const repeated_id = "the sample id is given more than once"

test "readings are judged exactly if the id lines before them have one label" (
  reports: List<IdLines>,
) {
  var lines = List<Text>(), judged = List<Sample>(), listed = List<Text>()
  for number, id_lines in reports {
    for at, (label, is_varied) in id_lines {
      lines.push("{id_labels[label][if is_varied { 1 } else { 0 }]}~S{number}.{at}\nDate~4 Jan")
    }

    lines.push("Pressure~600\nSilica~3")

    // Until another label comes, each line with the first label is a new report.
    alike = id_lines.find_where(line => line.0 != id_lines[0].0) else id_lines.size
    for at in 0..alike - 1 {
      listed.push("sample S{number}.{at}: the pressure is missing")
    }

    if alike == id_lines.size {
      judged.push(sample("S{number}.{alike - 1}", 600, 3))
    } else {
      listed.push(repeated_id)
    }
  }

  text = lines.join("\n")
  page = html_table(rows_of(text.replace("~", ",").replace("\n", " / ")))
  document = each(
    Document.of_text(text.replace("~", ": ")),
    Document.of_csv(text.replace("~", ",")),
    Document.of_rows(html_rows.parse(page)),
  )

  extracted = reports_in(document, vocabulary: vocabulary_of([id_labels[4][0]]))
  expect extracted.samples() == judged and extracted.reasons() == listed
}

test "two id lines count as one report when a reading comes first" {
  report = "Pressure: 600\nSample ID: A\nSample: Boiler water\nSilica: 3\n"
  expect text_problems(report) == [repeated_id]
  expect text_problems(report.repeat(2))
    == ["none of 2 samples was read, as a reading comes before the first id"]
}

// Labels down a table's first column

test "labels may run down the first column" {
  expect from_csv("Sample ID:,A,\nPressure,600,psig\nSilica,500,ppb\n")
    == just_samples([sample("A", 600, 0.5)])
}

test "the limit beside a blank result isn't taken for the result" {
  text = "Sample ID,B\nTest,Result,Limit,Unit\nPressure,600,,psig\nSilica,,40,mg/L\n"
  expect from_csv(text).reasons() == ["sample B: the silica is missing"]
}

test "a reading isn't cut off at a comma that also separates cells" {
  expect from_csv("Sample: B\nPressure: 600 psig\nSilica (ppm): 40,5\n").samples() == []
}

type Cell = blank | unit | number(Amount)

type Cells = List<Cell> where it.size <= 4

test "a reading with no header comes right after its label, and no number follows it" (
  cells: Cells,
  shares_first_cell: Bool,
) {
  texts = cells.map(cell => match cell {
    :blank => Text("")
    :unit => "ppm"
    :number(amount) => "{amount}"
  })

  separator = if shares_first_cell and cells.first() != :blank { " " } else { "|" }
  silica_row = "Silica:{separator}{texts.join("|")}"
  rows = ["Sample|A", "Pressure|600", silica_row].map(row => row.split('|').map(cell => Text(cell)))

  extracted = from_table(rows, each(none, some(","), some(";")))
  expect extracted.samples().size + extracted.problems.size == 1
  if cells is [:number(amount)] | [:number(amount), :unit] | [:number(amount), :blank] {
    expect extracted.samples() == [sample("A", 600, amount)]
  }

  if extracted.samples() is [found] {
    expect cells.first() == :number(found.silica.amount) and cells.get(1) is not some(:number(_))
  }
}
