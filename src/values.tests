import ./amounts { Sign }
import ./helpers {
  from_cells, from_csv, from_table, from_text, just_problem, rows_of, sample, text_problems,
}
import ./results { Extracted }

// Bare numbers

test "a bare number is refused if the document names another unit" {
  refusal: List<Text> = [`sample A: the silica "12" has no unit, and may be in µg/L`]
  expect from_csv("Sample,Pressure,Silica,Units\nA,600,12,ppb\n").reasons() == refusal
  report = "Sample: A\nPressure: 600\nSilica: 12\n"
  expect text_problems("{report}(All results in {each("PPB", "\u{b5}g/L")}.)") == refusal
  expect text_problems("{report}Gauge: bar")
    == [`sample A: the pressure "600" has no unit, and may be in bar`]
  expect from_text("{report}Units: psig, mg/L").samples() == [sample("A", 600, 12)]
}

test "a bare number is refused if the document names a unit that can't be converted" {
  expect from_csv("Sample,Pressure,Unit,Silica (ppm)\nA,600,psia,3\n").reasons()
    == [`sample A: the pressure "600" has no unit, and may be in psia`]
  report = "Sample: A\nPressure: 600\nSilica: 12\nUnits: "
  expect text_problems(report + each("PSI(a)", "kg/cm2", "kg/cm²", "atm")) is [pressure]
    and pressure.starts_with(`sample A: the pressure "600" has no unit`)
  expect text_problems(report + each("g/L", "mmol/L", "\u{b5}g/kg")) is [silica]
    and silica.starts_with(`sample A: the silica "12" has no unit`)
}

test "a footnote's unit is noticed however it's typeset" {
  in_ppb = Units { pressure: :psi, silica: :ppb }
  unit = each("mg / L", "\u{201c}mg/L\u{201d}", "psig/ppm", "mg SiO2/L", "parts per million")
  expect from_text("Sample: A\nPressure: 600\nSilica: 99\nUnits: {unit}", in_ppb).reasons()
    == [`sample A: the silica "99" has no unit, and may be in mg/L`]
}

test "a bare number that may be in mg/L is listed for that, and not for its point" {
  in_ppb = Units { pressure: :psi, silica: :ppb }
  expect from_text("Sample: A\nPressure: 600\nSilica: 1.200\nUnits: mg/L", in_ppb).reasons()
    == [`sample A: the silica "1.200" has no unit, and may be in mg/L`]
}

// Unit cells and Result headings

test "bare silica is judged only if its unit cell has no letters, or a unit that's known" (
  written: Text,
  is_first: Bool,
) {
  for cell in [written, "mval", "\u{b0}dH", "\u{43c}\u{433}/\u{43b}", "as SiO2", "2", "-", "psig"] {
    var rows: List<List<Text>> = [["Sample", "Pressure (psig)", "Silica"], ["A", "600", "9"]]
    for at, extra in [("Unit", "2"), ("Units", cell[..])] {
      rows[0].insert(if is_first { at } else { 3 }, extra.0)
      rows[1].insert(if is_first { at } else { 3 }, extra.1)
    }

    extracted = from_cells(rows)
    has_letters = cell.char_list().any(character => unicode.is_letter(character))
    if has_letters and spellings.units_named_in(cell).is_empty() {
      expect extracted.samples().is_empty() and not extracted.problems.is_empty()
    } else if cell is "" | "2" | "-" | "psig" {
      expect extracted.samples() == [sample("A", 600, 9)]
    }
  }
}

test "an unknown unit in a unit column gives the same reason in both kinds of table" {
  unit = each("mval", "as SiO2")
  text = each(
    "Sample,Pressure (psig),Silica,Units,Note\nA,600,<9, {unit} ,ppb",
    "Sample,Pressure (psig),Test,Result,Units,Note\nA,600,Silica,<9, {unit} ,ppb",
  )
  expect from_csv(text).reasons() == ["sample A: the silica \"<9 {unit}\" has an unknown unit"]
}

// What a spelling means is in millionths of a mg/L. Only the first four are read beside a number.
table Spelling | written: Str | size: Int {
  ppm          | "ppm"        | 1_000_000
  mg_l         | "mg/L"       | 1_000_000
  ppb          | "ppb"        | 1_000
  ug_l         | "\u{b5}g/L"  | 1_000
  mg_dm3       | "mg/dm3"     | 1_000_000
  g_l          | "g/L"        | 1_000_000_000
}

fn spelled(unit: Spelling?) -> Str { unit?.written else "" }

fn headed(name: Str, unit: Spelling?) -> Text {
  if unit is none { name } else { "{name} ({spelled(unit)})" }
}

type TableKind = silica_column | analyte_rows | labels_down

// `other` is in a second unit column if there's a silica column, and else in the Result heading.
test "silica is only judged in a unit that its headings, its cell and its unit cells all agree on" (
  label: Spelling?,
  own: Spelling?,
  unit_cell: Spelling?,
  other: Spelling?,
  is_html: Bool,
) {
  kind = each(TableKind.all)
  (silica, result) = (headed("Silica", label), headed("Result", other))
  cells = "9 {spelled(own)},{spelled(unit_cell)}"
  lines: List<Text> = match kind {
    :silica_column => ["Unit,Sample,Pressure,{silica},Units", "{spelled(other)},A,600,{cells}"]
    :analyte_rows => ["Sample,Test,{result},Units", "A,Pressure,600,psig", "A,{silica},{cells}"]
    :labels_down => ["Sample,A", "Test,{result},Units", "Pressure,600,psig", "{silica},{cells}"]
  }

  extracted = from_table(rows_of(lines.join(" / ")), if is_html { none } else { "," })
  expect extracted.samples().size + extracted.problems.size == 1

  sizes = [label, own, unit_cell, other].filter_map(unit => unit?.size)
  for found in extracted.samples() {
    expect sizes.all(size => found.silica.amount.units == 9 * size)
  }

  // Units that agree are no reason to list it. But a unit cell may be read as part of the result.
  joined = if kind == :silica_column { none } else { unit_cell }
  stated = [label, own, joined].filter_map(unit => unit)
  is_readable = not stated.is_empty()
    and not stated.any(unit => unit is :mg_dm3 | :g_l)
    and (own is none or joined is none)
  if is_readable and Set.of(sizes).size == 1 { expect extracted.problems.is_empty() }
}

fn reason_for(rows: Str) -> Text {
  from_csv(rows.replace(" / ", "\n")).reasons().join("").trim_prefix("sample A: the silica ")
}

test "the reason shows both of the units that disagree" {
  (rows, shown) = each(
    ("Sample,Pressure,Silica (ppb),Unit / A,600,<9,mg/dm3", `(ppb) "<9 mg/dm3"`),
    ("Sample,Pressure,Silica,Unit / A,600,9 ppb,mg/L", `(mg/L) "9 ppb"`),
    ("Sample,Pressure,Test,Result (mg/L) / A,600,Silica,9 ppb", `(mg/L) "9 ppb"`),
    ("Sample,Pressure,Test,result_ppm / A,600,Silica (ppb),9", `(ppb) "9 ppm"`),
  )
  expect reason_for(rows) == "{shown} isn't in the unit that its label names"
}

test "only units of silica in its own row or table can disagree with a silica reading" {
  text = each(
    "Sample,Pressure,Silica (ppb),Unit,Note\nA,600,9000,psig,iron in mg/L",
    "Sample,Test,Result (final),Unit\nA,Pressure,600,\nA,Iron,1,mg/L\nA,Silica,9000,ppb",
    "Test,Result (mg/L)\nIron,1\nTest,Result\nSample,A\nPressure,600\nSilica,9000,ppb",
  )
  expect from_csv(text).samples() == [sample("A", 600, 9)]
}

// Points that could mark thousands

const unclear_point = "has a point that could mark thousands or decimals"

// Reads a report whose silica has its unit beside it, in its label or nowhere.
fn read_silica(number: Str, unit: Str, wanted: Unit) -> Extracted {
  table_units = Units { pressure: :psi, silica: wanted }
  (label, value) = if unit.is_empty() {
    ("Silica", number)
  } else {
    each((Text("Silica"), "{number} {unit}"), ("Silica ({unit})", Text(number)))
  }

  if each(true, false) {
    from_text("Sample: A\nPressure: 600\n{label}: {value}", table_units)
  } else {
    from_csv("Sample;Pressure;{label}\nA;600;{value}", table_units)
  }
}

type Millions = Int where 0 <= it < 2_000_000

test "a whole number of ppb is read as itself or listed, however its thousands are marked" (
  ppb: Millions,
) {
  number = ppb.with_commas().replace(",", each(",", ".", " ", "'", ""))
  (unit, wanted) = each(("ppb", Unit.ppb), ("\u{b5}g/L", Unit.ppm), ("", Unit.ppb))
  extracted = read_silica(number, unit, wanted)
  if number == "{ppb}" {
    expect extracted.samples() is [found]
      and found.silica.amount.units == ppb * if wanted == :ppb { 1_000_000 } else { 1_000 }
  } else {
    expect extracted.samples().is_empty() and extracted.problems.size == 1
  }
}

test "a point is doubted only where it could mark thousands of ppb" {
  (whole, could_be_thousands) = each(
    ("", false),
    ("0", false),
    ("012", false),
    ("1", true),
    ("20", true),
    ("999", true),
    ("1000", false),
  )
  fraction = each("", "5", "50", "000", "125", "1250")
  (unit, wanted) = (each("", "ppb", "ug/L as SiO2", "mg/L"), each(Unit.ppb, :ppm))
  is_ppb = unit != "mg/L" and (wanted == :ppb or not unit.is_empty())
  if whole.is_empty() and fraction.is_empty() { return }

  extracted = read_silica("{whole}.{fraction}", unit, wanted)
  if could_be_thousands and fraction.size == 3 and is_ppb {
    expect extracted.reasons() is [reason] and reason.ends_with(unclear_point)
    expect extracted.samples().is_empty()
  } else {
    expect extracted.samples().size == 1 and extracted.problems.is_empty()
  }
}

// Reads a report whose pressure has its unit beside it, in its label, in a unit cell or nowhere.
fn read_pressure(number: Str, unit: Unit, wanted: Unit) -> Extracted {
  var layouts: List<Text> = [
    "Sample: A\nPressure: {number} {unit.symbol}\nSilica: 3",
    "Sample;Pressure ({unit.symbol});Silica\nA;{number};3",
    "Sample;Test;Result;Unit\nA;Pressure;{number};{unit.symbol}\nA;Silica;3;",
  ]

  if unit == wanted { layouts.push("Sample;Pressure;Silica\nA;{number};3") }
  layout = each(0..layouts.size)
  table_units = Units { pressure: wanted, silica: :ppm }
  if layout == 0 {
    from_text(layouts[0], table_units)
  } else {
    from_csv(layouts[layout], table_units)
  }
}

type Pressure = Int where 0 <= it < 100_000

test "a whole number of psi or kPa is read as itself or listed, however its thousands are marked" (
  pressure: Pressure,
) {
  mark = each(",", ".", " ", "'", "")
  (unit, wanted, millionths) = each(
    (Unit.psi, Unit.psi, 1_000_000),
    (Unit.kpa, Unit.kpa, 1_000_000),
    (Unit.kpa, Unit.bar, 10_000),
  )
  extracted = read_pressure(pressure.with_commas().replace(",", mark), unit, wanted)
  if pressure < 1000 or mark is "," | "" {
    expect extracted.samples() is [found] and found.pressure.units == pressure * millionths
  } else {
    expect extracted.samples().is_empty() and extracted.problems.size == 1
  }
}

test "a pressure's point is doubted only where it could mark thousands of psi or kPa" {
  whole = each("0", "01", "1", "99", "100", "1000")
  fraction = each("20", "200", "2000")
  (unit, wanted) =
    each((Unit.psi, Unit.psi), (Unit.kpa, Unit.kpa), (Unit.bar, Unit.kpa), (Unit.mpa, Unit.mpa))
  extracted = read_pressure("{whole}.{fraction}", unit, wanted)
  if whole is "1" | "99" and fraction == "200" and unit is :psi | :kpa {
    expect extracted.reasons() is [reason] and reason.ends_with(unclear_point)
    expect extracted.samples().is_empty()
  } else {
    expect extracted.samples().size == 1 and extracted.problems.is_empty()
  }
}

// Bounds

test "a bound is read in any layout" {
  sign = each(Sign.below, :above)
  silica = sign.mark + each("", " ") + each("0.5 mg/L", "500 ppb")
  line = each("Silica: ~", "> - *Silica:* ~", "Silica = ~", "Silica\t~", "Silica: *~*")
  rows: List<List<Text>> = each(
    [["Sample", "Pressure", "Silica"], ["A", "600", silica]],
    [["Sample", "A"], ["Pressure", "600"], ["Silica", silica]],
  )

  extracted = each(
    from_text("Sample: A\nPressure: 600\n{line.replace("~", silica)}"),
    from_table(rows, none),
    from_table(rows, ","),
  )
  expect extracted.samples() == [sample("A", 600, 0.5, sign)] and extracted.problems.is_empty()
}

test "a bound's number is doubted as any other is" {
  report = "Sample: A\nPressure: 600\nSilica: "
  expect text_problems("{report}<1.200 ppb")
    == [`sample A: the silica "<1.200 ppb" ` + unclear_point]
  expect text_problems("{report}<12\nUnits: ppb")
    == [`sample A: the silica "<12" has no unit, and may be in µg/L`]
  expect from_text("{report}<12").readable
    == [Readable { sample: sample("A", 600, 12, :below), is_unit_assumed: true }]
}

// Ids

test "a sample's volume isn't taken for its id" {
  extracted = from_csv("Lab ref,Sample (mL),Pressure,Silica\nB-1,100,600,99\nB-2,100,600,99\n")
  expect extracted.samples().is_empty() and extracted.problems.size == 2
}

test "a column that only says something about the sample isn't its id" {
  heading = each("Sample (mL)", "Sample [date]", "sample_ppm", "Sample (type)")
  expect from_csv("{heading},Pressure,Silica\n100,600,3\n").samples().is_empty()
}

test "samples that each have a column don't share their readings" {
  expect from_csv("Sample,A,B\nPressure,600,\nSilica,,3\n")
    == just_problem(`the sample id "A | B" takes up several columns`)
}

test "the next field on a line isn't taken for part of the id" {
  expect text_problems("Sample ID: B-1     Reported: 4 Jan\nPressure: 600\nSilica: 3")
    == [`the sample id "B-1 | Reported: 4 Jan" takes up several columns`]
}

test "a report gets its own id or is listed, whatever else is on the id's line" {
  label = each("Sample", "Sample ID", "Sample no (lab)", "Sample ID (taken 10:30)")
  id = each("B-1", "Boiler 1, drum", "Boiler 1: drum", "B-1, 10:30")
  rest =
    each("", "  4 Jan", "   Date   4 Jan", "\tDate: 4 Jan", ", Date: 4 Jan", "; pH: 9", " | pH: 9")
  extracted = from_text("{label}: {id}{rest}\nPressure: 600\nSilica: 3")
  is_plain = rest.is_empty() and not label.has(':')
  expect extracted.samples() == [sample(id, 600, 3)]
    or not is_plain and extracted.samples().is_empty() and extracted.problems.size == 1
}
