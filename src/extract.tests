import unicode
import ./amounts { Amount, Level }
import ./helpers {
  from_csv, from_table, from_text, just_problem, just_samples, reports_in, rows_of, sample,
  text_problems, vocabulary_of,
}
import ./results { Unreadable }
import ./review { Sample }

test "each row of a CSV file is a report" {
  text = """
    Riverside Lab, January
    Note,Silica (ppb),sample_id,pressure_psig
    "cloudy,
    retested",800,A,"1,500"

    3" line,12000, B ,600
    ,,,
    """
  expect from_csv(text) == just_samples([sample("A", 1500, 0.8), sample("B", 600, 12)])
}

test "cells may be separated by semicolons or tabs" {
  text = "Sample;Pressure;Silica\r\nA;600,5;1,25\r\n".replace(";", each(";", "\t"))
  expect from_csv(text).samples() == [sample("A", 600.5, 1.25)]
}

test "a second header replaces the first" {
  text = "Sample,Pressure,Silica (ppm)\nA,600,1\nSample,Silica (ppb),Pressure\nB,2000,900\n"
  expect from_csv(text).samples() == [sample("A", 600, 1), sample("B", 900, 2)]
}

test "a bad row is listed, and the others are read" {
  extracted = from_csv("Sample,Pressure,Silica\nA,1,500,3\nB,600,\nC,600,<=1\nD,600,3\n")
  expect extracted.samples() == [sample("D", 600, 3)]
  expect extracted.reasons() == [
    `the row "A | 1 | 500 | 3" doesn't line up with its header`,
    "sample B: the silica is missing",
    `sample C: the silica "<=1" isn't a plain number of zero or more`,
  ]
}

test "a table that can't be read is listed" {
  expect from_csv("Sample,Pressure,Si\nA,600,3\n").reasons() == ["sample A: the silica is missing"]
  expect from_csv("Sample,Pressure,Silica\n\"A,600,3\n").reasons() is [problem]
    and problem.starts_with("the CSV is malformed")
  drawn = each("Sample ID   Drum pressure  Silica (ppm)\nA  600  3", "| Sample | Pressure | SiO2 |")
  expect text_problems(drawn) == ["a table in plain text can't be read"]
}

test "a header that's replaced before it has any rows is listed" {
  expect from_csv("Sample,B,Silica,99\nSample,Pressure,Silica,pH\nA,600,3,9\n").reasons()
    == [`the row "Sample | B | Silica | 99" has labels, but no rows below it`]
}

type Flaw = no_id | no_pressure | no_silica | at_most | foreign_unit | short_row | long_row
data TableRow { pressure: Amount, silica: Level, flaw: Flaw? }
type Column = Int where 0 <= it <= 3

// The cells are the id, the pressure, the silica and a pH that could pass for a reading.
fn TableRow.cells(self, id: Str) -> List<Text> {
  var cells: List<Text> = [id, "{@pressure}", "{@silica.sign.mark}{@silica.amount}", "9.6"]
  match @flaw {
    some(:no_id) => cells[0] = ""
    some(:no_pressure) => cells[1] = ""
    some(:no_silica) => cells[2] = " "
    some(:at_most) => cells[2] = "<={@silica.amount}"
    some(:foreign_unit) => cells[1].add(" psia")
    else => {}
  }

  cells
}

test "each row of a table is either read as written or listed" (
  rows: List<TableRow>,
  swaps: List<(Column, Column)>,
) {
  var lines: List<List<Text>> = [["Sample", "Pressure (psig)", "Silica (ppm)", "pH"]]
  var sound = List<Sample>()
  for number, row in rows {
    lines.push(row.cells("S{number}"))
    if row.flaw is none {
      sound.push(Sample { id: "S{number}", pressure: row.pressure, silica: row.silica })
    }
  }

  for edit line in lines {
    for (left, right) in swaps { line.swap(left, right) }
  }

  for number, row in rows {
    if row.flaw == :short_row { lines[number + 1].remove(1) }
    if row.flaw == :long_row { lines[number + 1].insert(1, "7") }
  }

  extracted = from_table(lines, each(none, some(","), some(";"), some("\t")))
  expect extracted.samples() == sound
  expect extracted.problems.size == if rows.is_empty() { 1 } else { rows.size - sound.size }
}

test "a second table's rows aren't read under the first one's header" {
  text = "Sample,Pressure,Silica\nA,600,3\n\nSample,Conductivity,Alkalinity\nA,900,99\n"
  expect from_csv(text).samples() == [sample("A", 600, 3)]
}

test "below a second header, only its own columns are read" (is_known: [Bool; 3], shift: Column) {
  if not is_known.has(true) { return }
  known = ["Sample ID", "Drum pressure", "SiO2"]
  unknown = ["Point", "Conductivity", "Alkalinity"]
  values = ["7", "900", "99"]
  order = [0, 1, 2].map(column => (column + shift) % 3)
  rows: List<List<Text>> = [
    ["Sample", "Pressure", "Silica"],
    ["A", "600", "3"],
    order.map(field => Text(if is_known[field] { known[field] } else { unknown[field] })),
    order.map(field => Text(values[field])),
  ]

  extracted = from_table(rows, each(none, some(",")))
  if is_known.has(false) {
    expect extracted.samples() == [sample("A", 600, 3)] and extracted.problems.size == 1
  } else {
    expect extracted.samples() == [sample("A", 600, 3), sample("7", 900, 99)]
  }
}

test "a label in a column that isn't read doesn't start a table" {
  text = "Sample,Pressure,Silica,Test\nA,600,3,Silica\nB,600,4,Silica\n"
  expect from_csv(text).samples() == [sample("A", 600, 3), sample("B", 600, 4)]
}

test "a sign in a cell of its own lists its row, and the other rows are read" {
  sign = each("<", " > ", "<=", ">=", "\u{2264}", "\u{2265}")
  var cells: List<Text> = ["", "B", "900", "", "15", "5"]
  cells[each(0, 2, 3, 4, 5)] = sign
  lines = [
    "Flag,Sample,Pressure,Prefix,Silica,Iron",
    ",A,600,,3,<5",
    cells.join(","),
    ",C,750,-,4,",
  ]

  extracted = from_table(rows_of(lines.join(" / ")), each(none, some(",")))
  expect extracted.samples() == [sample("A", 600, 3), sample("C", 750, 4)]
  expect extracted.problems == [Unreadable { reason: "sample B: a sign is in a cell of its own" }]
}

test "a sign in place of an id is listed in both kinds of table" {
  text = each("Sample,Pressure,Silica\n>,900,15", "Sample,Pressure,Test,Result\n>,900,Silica,15")
  expect from_csv(text) == just_problem("sample >: a sign is in a cell of its own")
}

test "a row with a sign keeps its reason if it has no id, no silica column or too many cells" {
  expect from_csv("Sample,Pressure,Prefix,Silica\n,900,>,15").reasons()
    == ["the sample id is missing"]
  expect from_csv("Sample,Pressure,Prefix,Iron\nA,900,>,15").reasons()
    == ["sample A: the silica is missing"]
  expect from_csv("Sample,Pressure,Silica\nA,900,>,15").reasons()
    == [`the row "A | 900 | > | 15" doesn't line up with its header`]
}

// Each has a label for the id, the pressure and the silica.
const own_labels: List<[Str; 3]> = [
  ["Bottle", "P", "Si"],
  ["Client ID", "Steam drum", "Kieselsäure"],
  ["Lab #", "Drum 1", "Si, reactive"],
  ["Lab: ID", "P=drum", "Si:total:wet"],
  ["N\u{b0} d'échantillon", "Pressure, sample", "00955"],
]

fn with_labels(layout: Str, names: [Str]) -> Text {
  layout.replace("$1", names[0]).replace("$2", names[1]).replace("$3", names[2])
}

test "an added label counts wherever a known one does" {
  names = own_labels[each(0..own_labels.size)]
  (is_csv, layout) = each(
    (false, "$1: A\n> *$2:* 600 psig\n$3 (ppb) = <500\n$1: B: 2\n$3: 3"),
    (false, "$1   A\n$2\t600\n$3 [ppm]  3"),
    (false, "$1  $2  $3 (ppm)\nA  600  3"),
    (false, "| $1 | $2 | $3 |"),
    (false, "$2 600 psig\n$3 99 ppm"),
    (false, "$1 \u{2013} B\n$3 \u{2013} high"),
    (false, "The $2 and the $3 are fine."),
    (true, "\"$3 (ppb)\",\"$1\",\"$2\"\n500,A,600\n,B,600"),
    (true, "\"$1\",A\n\"$2:\",600,psig\n\"$3\",500,ppb"),
    (true, "Sample,Pressure,Silica\nA,600,3\n\"$1\",Conductivity,pH\nA,900,9"),
    (true, "Sample,Pressure,Silica,Note\nA,600,3,\"$1: B\n$3: 99\""),
  )

  known = with_labels(layout, ["Sample ID", "Pressure", "Silica"])
  written = with_labels(layout, names)
  own = each(written, unicode.upper(written).replace("(PPB)", "(ppb)"))
  document = if is_csv { Document.of_csv(own) } else { Document.of_text(own) }
  expect reports_in(document, vocabulary: vocabulary_of(names))
    == if is_csv { from_csv(known) } else { from_text(known) }
}

test "an added label may begin like a known label's line" {
  vocabulary = vocabulary_of(["Sample: ID", "P", "Silica:total:wet"])
  id_line = each("Sample: ID: A", "Sample: ID   A", "Sample: A")
  readings = each("P: 600\nSilica:total:wet = 3", "P: 600\nSilica: 3")
  expect reports_in(Document.of_text("{id_line}\n{readings}"), vocabulary: vocabulary).samples()
    == [sample("A", 600, 3)]

  // With nothing after the added label to end it, this is the known label's line.
  expect reports_in(
    Document.of_text("{id_line}\nP: 600\nSilica:total:wet 3"),
    vocabulary: vocabulary,
  ) == just_problem(`sample A: the silica "total:wet 3" isn't a plain number of zero or more`)
}

test "a line with an added label and its value stands alone in flowed mail" {
  names = own_labels[each(0..own_labels.size)]
  expect stands_alone("{names[each(0..3)]}: 3", is_csv: false, vocabulary_of(names))
}
