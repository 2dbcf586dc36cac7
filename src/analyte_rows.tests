import ./amounts { Amount, Level }
import ./helpers { described, from_csv, from_html, from_table, from_text, html_table, rows_of }
import ./review { Sample }

pub fn in_csv(rows: Str) -> List<Text> { described(from_table(rows_of(rows), ",")) }

pub const plain_header = "Sample,Analyte,Result,Unit"
pub const rows_of_a = "A,Pressure,600,psig / A,Silica,3,ppm"

pub fn below_header(rows: Str) -> List<Text> { in_csv("{plain_header} / {rows}") }

test "Test, Result and Unit in a line or an id's cell don't change a report" {
  text = "Sample: A\nTest: routine\nResult: pass\nUnit: 2\nPressure: 600\nSilica: 3\nValue"
  expect described(from_text(text)) == ["A 600 3"]
  expect in_csv("Sample,Pressure,Silica / Test,600,3 / Unit,900,4") == ["Test 600 3", "Unit 900 4"]
}

test "a row is read as its line would be" {
  analyte = each("Silica", "*SiO2*", "Silica (ppb)", "silica_mg_l", "Silica (steam)")
  result = each("", "3", "3*", "*3*", "< 500", ">=5", "1.200", "ND", "4 ppm", "3\u{336}")
  unit = each("", "ppb", "mg/L", "g/L")
  row = from_csv("{plain_header}\nA,Pressure,600,psig\nA,{analyte},{result},{unit}")
  line = from_text("Sample: A\nPressure: 600 psig\n{"{analyte}: {result} {unit}".trim()}")
  expect row == line
}

test "the pressure column counts only in a silica row" {
  header = "Sample,Test,Result,Pressure (psig)"
  expect in_csv("{header} / A,pH,9,300 / A,Silica,3,600") == ["A 600 3"]
  expect in_csv("{header} / A,Pressure,600,300 / A,Silica,3, ") == ["A 600 3"]
  expect in_csv("{header} / A,pH,9,600 / A,Silica,3,") == ["sample A: the pressure is missing"]
  expect in_csv("{header} / A,Pressure,600, / A,Silica,3,600")
    == ["sample A: the pressure is given more than once"]
}

test "a reading with a blank id is listed by itself" {
  expect below_header("A,Pressure,600,psig / ,Silica,3,ppm / ,pH,9, /  ,Pressure,900,psig")
    == ["sample A: the silica is missing", "the sample id is missing", "the sample id is missing"]
}

test "a sign in a cell of its own lists the report, if it's in a reading's row" {
  sign = each("<", " > ", "<=", ">=", "\u{2264}", "\u{2265}")
  rows = each("A,Pressure,600,~ / A,Silica,3,", "A,Pressure,600, / A,Silica,~,3", "A,Silica,3,~")
  header = "Sample,Test,Result,Flag"
  expect in_csv("{header} / {rows.replace("~", sign)}")
    == ["sample A: a sign is in a cell of its own"]
  expect in_csv("{header} / A,Iron,5,{sign} / A,Pressure,600, / A,Silica,3,<20") == ["A 600 3"]
}

test "a report is listed if any cell that gives a reading is struck out" {
  var cells: List<Text> = ["A", "Silica", "3", "ppm", "600"]
  column = each(0..5)
  cells[column] = "<s>{cells[column]}</s>"
  start = "{plain_header},Pressure / <s>A</s>,<s>pH</s>,<s>9</s>,,"
  expect described(from_html(html_table(rows_of("{start} / {cells.join(",")}")))) is [reason]
    and reason.ends_with("is struck out")
  expect described(from_html(html_table(rows_of("{start} / A,Silica,3,ppm,600")))) == ["A 600 3"]
}

test "a row that doesn't line up or may hide others is listed in its place" {
  expect below_header("B,Pressure,900,psig / B,Silica,40,5,ppm / C,pH,9, / {rows_of_a}") == [
    "A 600 3",
    "sample B: the silica is missing",
    `the row "B | Silica | 40 | 5 | ppm" doesn't line up with its header`,
    "sample C: the pressure is missing",
  ]

  expect below_header(`B,pH,9," / B,Silica,99,ppm / B,Iron,1," / ` + rows_of_a)
    == ["A 600 3", "sample B: a quoted cell may hide other rows"]
}

test "a unit in the result's heading is one that the message names" {
  expect in_csv("Sample,Test,Result (ppb) / A,Pressure (psig),600 / A,Silica,3")
    == [`sample A: the silica "3" has no unit, and may be in µg/L`]
}

test "each table has its own reports, in the document's order" {
  source = html_table(rows_of("{plain_header} / {rows_of_a} / B,Pressure,900,psig"))
    + html_table(rows_of("Sample,Pressure,Silica / C,750,5"))
    + html_table(rows_of("{plain_header} / B,Silica,4,ppm / {rows_of_a}"))
  expect described(from_html(source)) == [
    "A 600 3",
    "C 750 5",
    "A 600 3",
    "sample B: the silica is missing",
    "sample B: the pressure is missing",
  ]
}

// The fourth id is blank.
type IdNumber = Int where 0 <= it <= 3
type Analyte = pressure(Amount) | silica(Level, Amount?) | iron
data Written { id: IdNumber, analyte: Analyte, has_sign: Bool?, is_long: Bool? }
type Position = Int where 0 <= it <= 5

fn Written.is_signed(self) -> Bool { @has_sign == true }
fn Written.is_cut(self) -> Bool { @is_long == true and @has_sign is none }

fn Written.cells(self) -> List<Text> {
  middle: List<Text> = match @analyte {
    :pressure(amount) => ["Drum pressure", "{amount}", "psig", "1"]
    :silica(level, pressure) => [
      "SiO2",
      amounts.show_level(level),
      "ppm",
      pressure.map(amount => "{amount}") else "",
    ]
    :iron => ["Iron", "<5", "ppb", "2"]
  }

  id = if @id == 3 { "" } else { "S{@id}" }
  [id] + middle + [Text(if @is_signed() { ">" } else { "Sample" })]
}

test "every reading is part of its own id's report, which is found or listed" (
  rows: List<Written>,
  swaps: List<(Position, Position)>,
  is_html: Bool,
) {
  if rows.is_empty() { return }
  var lines: List<List<Text>> = [["Sample", "Test", "Value", "Units", "Pressure (psig)", "Flag"]]
  lines.append(rows.map(row => row.cells()))
  for edit line in lines {
    for (left, right) in swaps { line.swap(left, right) }
  }

  for number, row in rows {
    if row.is_cut() { lines[number + 1].insert(1, "7") }
  }

  var samples = List<Sample>(), listed = List<Text>(), seen = Set<Int>()
  for row in rows {
    if row.is_cut() {
      listed.push("the row ")
    } else if row.id == 3 {
      if row.analyte != :iron { listed.push("the sample id is missing") }
    } else if seen.add(row.id) {
      own = rows.filter(
        other => other.id == row.id and not other.is_cut() and other.analyte != :iron
      )
      var pressures = List<Amount>(), silicas = List<Level>()
      for other in own {
        if other.analyte is :pressure(amount) | :silica(_, some(amount)) { pressures.push(amount) }
        if other.analyte is :silica(level, _) { silicas.push(level) }
      }

      if pressures is [pressure]
          and silicas is [silica]
          and not own.any(other => other.is_signed()) {
        samples.push(Sample { id: "S{row.id}", pressure, silica })
      } else {
        listed.push("sample S{row.id}: ")
      }
    }
  }

  extracted = from_table(lines, if is_html { none } else { "," })
  expect extracted.samples() == samples and extracted.problems.size == listed.size
  for number, reason in extracted.reasons() { expect reason.starts_with(listed[number]) }
}
