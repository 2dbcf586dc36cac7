import ./amounts { Amount, Level }
import ./helpers {
  Column, from_csv, from_table, just_problem, just_samples, rows_of, sample, text_problems,
}
import ./results { Unreadable }
import ./review { Sample }

// One report to a row

test "each row of a CSV file is a report" {
  text = """
    Riverside Lab, January
    Note,Silica (ppb),sample_id,pressure_psig
    "cloudy,
    retested",800,A,"1,500"

    3" line,12000, B ,600
    ,,,
    """
  expect from_csv(text) == just_samples([sample("A", 1500, 0.8), sample("B", 600, 12)])
}

test "cells may be separated by semicolons or tabs" {
  text = "Sample;Pressure;Silica\r\nA;600,5;1,25\r\n".replace(";", each(";", "\t"))
  expect from_csv(text).samples() == [sample("A", 600.5, 1.25)]
}

test "a bad row is listed, and the others are read" {
  extracted = from_csv("Sample,Pressure,Silica\nA,1,500,3\nB,600,\nC,600,<=1\nD,600,3\n")
  expect extracted.samples() == [sample("D", 600, 3)]
  expect extracted.reasons() == [
    `the row "A | 1 | 500 | 3" doesn't line up with its header`,
    "sample B: the silica is missing",
    `sample C: the silica "<=1" isn't a plain number of zero or more`,
  ]
}

test "a table that can't be read is listed" {
  expect from_csv("Sample,Pressure,Si\nA,600,3\n").reasons() == ["sample A: the silica is missing"]
  expect from_csv("Sample,Pressure,Silica\n\"A,600,3\n").reasons() is [problem]
    and problem.starts_with("the CSV is malformed")
  drawn = each("Sample ID   Drum pressure  Silica (ppm)\nA  600  3", "| Sample | Pressure | SiO2 |")
  expect text_problems(drawn) == ["a table in plain text can't be read"]
}

type Flaw = no_id | no_pressure | no_silica | at_most | foreign_unit | short_row | long_row

data TableRow { pressure: Amount, silica: Level, flaw: Flaw? }

// The cells are the id, the pressure, the silica and a pH that could pass for a reading.
fn TableRow.cells(self, id: Str) -> List<Text> {
  var cells: List<Text> = [id, "{@pressure}", "{@silica.sign.mark}{@silica.amount}", "9.6"]
  match @flaw {
    some(:no_id) => cells[0] = ""
    some(:no_pressure) => cells[1] = ""
    some(:no_silica) => cells[2] = " "
    some(:at_most) => cells[2] = "<={@silica.amount}"
    some(:foreign_unit) => cells[1].add(" psia")
    else => {}
  }

  cells
}

test "each row of a table is either read as written or listed" (
  rows: List<TableRow>,
  swaps: List<(Column, Column)>,
) {
  var lines: List<List<Text>> = [["Sample", "Pressure (psig)", "Silica (ppm)", "pH"]]
  var sound = List<Sample>()
  for number, row in rows {
    lines.push(row.cells("S{number}"))
    if row.flaw is none {
      sound.push(Sample { id: "S{number}", pressure: row.pressure, silica: row.silica })
    }
  }

  for edit line in lines {
    for (left, right) in swaps { line.swap(left, right) }
  }

  for number, row in rows {
    if row.flaw == :short_row { lines[number + 1].remove(1) }
    if row.flaw == :long_row { lines[number + 1].insert(1, "7") }
  }

  extracted = from_table(lines, each(none, some(","), some(";"), some("\t")))
  expect extracted.samples() == sound
  expect extracted.problems.size == if rows.is_empty() { 1 } else { rows.size - sound.size }
}

// A sign in a cell of its own

test "a sign in a cell of its own lists its row, and the other rows are read" {
  sign = each("<", " > ", "<=", ">=", "\u{2264}", "\u{2265}")
  var cells: List<Text> = ["", "B", "900", "", "15", "5"]
  cells[each(0, 2, 3, 4, 5)] = sign
  lines = [
    "Flag,Sample,Pressure,Prefix,Silica,Iron",
    ",A,600,,3,<5",
    cells.join(","),
    ",C,750,-,4,",
  ]

  extracted = from_table(rows_of(lines.join(" / ")), each(none, some(",")))
  expect extracted.samples() == [sample("A", 600, 3), sample("C", 750, 4)]
  expect extracted.problems == [Unreadable { reason: "sample B: a sign is in a cell of its own" }]
}

test "a sign in place of an id is listed in both kinds of table" {
  text = each("Sample,Pressure,Silica\n>,900,15", "Sample,Pressure,Test,Result\n>,900,Silica,15")
  expect from_csv(text) == just_problem("sample >: a sign is in a cell of its own")
}

test "a row with a sign keeps its reason if it has no id, no silica column or too many cells" {
  expect from_csv("Sample,Pressure,Prefix,Silica\n,900,>,15").reasons()
    == ["the sample id is missing"]
  expect from_csv("Sample,Pressure,Prefix,Iron\nA,900,>,15").reasons()
    == ["sample A: the silica is missing"]
  expect from_csv("Sample,Pressure,Silica\nA,900,>,15").reasons()
    == [`the row "A | 900 | > | 15" doesn't line up with its header`]
}
