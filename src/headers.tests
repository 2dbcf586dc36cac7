import ./analyte_rows { below_header, in_csv, plain_header, rows_of_a }
import ./helpers { Column, from_csv, from_table, sample }

// With one report to a row

test "a second header replaces the first" {
  text = "Sample,Pressure,Silica (ppm)\nA,600,1\nSample,Silica (ppb),Pressure\nB,2000,900\n"
  expect from_csv(text).samples() == [sample("A", 600, 1), sample("B", 900, 2)]
}

test "a header that's replaced before it has any rows is listed" {
  expect from_csv("Sample,B,Silica,99\nSample,Pressure,Silica,pH\nA,600,3,9\n").reasons()
    == [`the row "Sample | B | Silica | 99" has labels, but no rows below it`]
}

test "a second table's rows aren't read under the first one's header" {
  text = "Sample,Pressure,Silica\nA,600,3\n\nSample,Conductivity,Alkalinity\nA,900,99\n"
  expect from_csv(text).samples() == [sample("A", 600, 3)]
}

test "below a second header, only its own columns are read" (is_known: [Bool; 3], shift: Column) {
  if not is_known.has(true) { return }
  known = ["Sample ID", "Drum pressure", "SiO2"]
  unknown = ["Point", "Conductivity", "Alkalinity"]
  values = ["7", "900", "99"]
  order = [0, 1, 2].map(column => (column + shift) % 3)
  rows: List<List<Text>> = [
    ["Sample", "Pressure", "Silica"],
    ["A", "600", "3"],
    order.map(field => Text(if is_known[field] { known[field] } else { unknown[field] })),
    order.map(field => Text(values[field])),
  ]

  extracted = from_table(rows, each(none, some(",")))
  if is_known.has(false) {
    expect extracted.samples() == [sample("A", 600, 3)] and extracted.problems.size == 1
  } else {
    expect extracted.samples() == [sample("A", 600, 3), sample("7", 900, 99)]
  }
}

test "a label in a column that isn't read doesn't start a table" {
  text = "Sample,Pressure,Silica,Test\nA,600,3,Silica\nB,600,4,Silica\n"
  expect from_csv(text).samples() == [sample("A", 600, 3), sample("B", 600, 4)]
}

// With one analyte to a row

test "a header needs one of each column, and no silica" {
  expect in_csv("{each(plain_header, "SAMPLE_ID,test:,Value,units")} / {rows_of_a}") == ["A 600 3"]
  extra = each("Sample no", "Test", "Value", "Units")
  found = in_csv("Lab,{plain_header},{extra} / x,A,Pressure,600,psig, / x,A,Silica,3,ppm,")
  expect not found.is_empty() and not found.has("A 600 3")
  expect in_csv("Sample,Test,Result,Pressure,Pressure / A,Silica,3,600,600")
    == ["sample A: the pressure is given more than once"]
  expect in_csv("Sample,Test,Result,Pressure,Silica / A,Silica,9,600,3") == ["A 600 3"]
  expect in_csv(plain_header)
    == [`the row "Sample | Analyte | Result | Unit" has labels, but no rows below it`]
}

test "labels in other cells don't make a row a header" {
  header = "{plain_header},Kind,Suite"
  rows = "A,Iron,ND,,~ / A,Sample,clear,,, / A,Pressure,600,psig,~ / A,pH,9,,~ / A,Silica,<3,ppm,~"
  others = each("Sample,Silica", "Sample,Pressure", "Test,Result")
  expect in_csv("{header} / {rows.replace("~", others)}") == ["A 600 <3"]
  expect in_csv("{header} / B,Pressure,9,psig,, / B,Silica,ND,,Sample, / ,Silica,ND,,Sample,") == [
    `sample B: the silica "ND" isn't a plain number of zero or more`,
    "the sample id is missing",
  ]
  expect below_header(rows_of_a.replace("A,", "Sample,")) == ["Sample 600 3"]
}

test "a repeated header goes on with its table, and any other ends it" {
  expect below_header("A,Pressure,600,psig / {plain_header} / A,Silica,3,ppm") == ["A 600 3"]
  next = each(
    "Sample,Pressure,Silica,pH / B,900,4,9",
    "Date,pH,25C conductivity,Sample,Pressure,Silica / 4 Jan,9,300,B,900,4",
    "Result,Pressure,Test,Sample / 4,900,Silica,B",
  )
  expect below_header("{rows_of_a} / {next}") == ["A 600 3", "B 900 4"]
  expect in_csv("{next} / {plain_header} / {rows_of_a}") == ["B 900 4", "A 600 3"]
}

test "the rows below a header that's only partly known are listed" {
  next = each(
    "Sample,Analyte,Limit,Unit / A,Silica,50,ppm",
    "Point,pH,Pressure,Silica / A,9,900,99",
    ",pH,Silica,Note / A,9,99,",
    "Point,pH,Iron,Silica / A,9,1,99",
    ",Sample,Iron,Silica / ,A,1,99",
  )
  expect below_header("{rows_of_a} / {next}") is ["A 600 3", _, ..]
}
