import ./helpers { from_cells, from_csv, from_table, from_text, rows_of, sample, text_problems }

// Bare numbers

test "a bare number is refused if the document names another unit" {
  refusal: List<Text> = [`sample A: the silica "12" has no unit, and may be in µg/L`]
  expect from_csv("Sample,Pressure,Silica,Units\nA,600,12,ppb\n").reasons() == refusal
  report = "Sample: A\nPressure: 600\nSilica: 12\n"
  expect text_problems("{report}(All results in {each("PPB", "\u{b5}g/L")}.)") == refusal
  expect text_problems("{report}Gauge: bar")
    == [`sample A: the pressure "600" has no unit, and may be in bar`]
  expect from_text("{report}Units: psig, mg/L").samples() == [sample("A", 600, 12)]
}

test "a bare number is refused if the document names a unit that can't be converted" {
  expect from_csv("Sample,Pressure,Unit,Silica (ppm)\nA,600,psia,3\n").reasons()
    == [`sample A: the pressure "600" has no unit, and may be in psia`]
  report = "Sample: A\nPressure: 600\nSilica: 12\nUnits: "
  expect text_problems(report + each("PSI(a)", "kg/cm2", "kg/cm²", "atm")) is [pressure]
    and pressure.starts_with(`sample A: the pressure "600" has no unit`)
  expect text_problems(report + each("g/L", "mmol/L", "\u{b5}g/kg")) is [silica]
    and silica.starts_with(`sample A: the silica "12" has no unit`)
}

test "a footnote's unit is noticed however it's typeset" {
  in_ppb = Units { pressure: :psi, silica: :ppb }
  unit = each("mg / L", "\u{201c}mg/L\u{201d}", "psig/ppm", "mg SiO2/L", "parts per million")
  expect from_text("Sample: A\nPressure: 600\nSilica: 99\nUnits: {unit}", in_ppb).reasons()
    == [`sample A: the silica "99" has no unit, and may be in mg/L`]
}

test "a bare number that may be in mg/L is listed for that, and not for its point" {
  in_ppb = Units { pressure: :psi, silica: :ppb }
  expect from_text("Sample: A\nPressure: 600\nSilica: 1.200\nUnits: mg/L", in_ppb).reasons()
    == [`sample A: the silica "1.200" has no unit, and may be in mg/L`]
}

// Unit cells and Result headings

test "bare silica is judged only if its unit cell has no letters, or a unit that's known" (
  written: Text,
  is_first: Bool,
) {
  for cell in [written, "mval", "\u{b0}dH", "\u{43c}\u{433}/\u{43b}", "as SiO2", "2", "-", "psig"] {
    var rows: List<List<Text>> = [["Sample", "Pressure (psig)", "Silica"], ["A", "600", "9"]]
    for at, extra in [("Unit", "2"), ("Units", cell[..])] {
      rows[0].insert(if is_first { at } else { 3 }, extra.0)
      rows[1].insert(if is_first { at } else { 3 }, extra.1)
    }

    extracted = from_cells(rows)
    has_letters = cell.char_list().any(character => unicode.is_letter(character))
    if has_letters and spellings.units_named_in(cell).is_empty() {
      expect extracted.samples().is_empty() and not extracted.problems.is_empty()
    } else if cell is "" | "2" | "-" | "psig" {
      expect extracted.samples() == [sample("A", 600, 9)]
    }
  }
}

test "an unknown unit in a unit column gives the same reason in both kinds of table" {
  unit = each("mval", "as SiO2")
  text = each(
    "Sample,Pressure (psig),Silica,Units,Note\nA,600,<9, {unit} ,ppb",
    "Sample,Pressure (psig),Test,Result,Units,Note\nA,600,Silica,<9, {unit} ,ppb",
  )
  expect from_csv(text).reasons() == ["sample A: the silica \"<9 {unit}\" has an unknown unit"]
}

// What a spelling means is in millionths of a mg/L. Only the first four are read beside a number.
table Spelling | written: Str | size: Int {
  ppm          | "ppm"        | 1_000_000
  mg_l         | "mg/L"       | 1_000_000
  ppb          | "ppb"        | 1_000
  ug_l         | "\u{b5}g/L"  | 1_000
  mg_dm3       | "mg/dm3"     | 1_000_000
  g_l          | "g/L"        | 1_000_000_000
}

fn spelled(unit: Spelling?) -> Str { unit?.written else "" }

fn headed(name: Str, unit: Spelling?) -> Text {
  if unit is none { name } else { "{name} ({spelled(unit)})" }
}

type TableKind = silica_column | analyte_rows | labels_down

// `other` is in a second unit column if there's a silica column, and else in the Result heading.
test "silica is only judged in a unit that its headings, its cell and its unit cells all agree on" (
  label: Spelling?,
  own: Spelling?,
  unit_cell: Spelling?,
  other: Spelling?,
  is_html: Bool,
) {
  kind = each(TableKind.all)
  (silica, result) = (headed("Silica", label), headed("Result", other))
  cells = "9 {spelled(own)},{spelled(unit_cell)}"
  lines: List<Text> = match kind {
    :silica_column => ["Unit,Sample,Pressure,{silica},Units", "{spelled(other)},A,600,{cells}"]
    :analyte_rows => ["Sample,Test,{result},Units", "A,Pressure,600,psig", "A,{silica},{cells}"]
    :labels_down => ["Sample,A", "Test,{result},Units", "Pressure,600,psig", "{silica},{cells}"]
  }

  extracted = from_table(rows_of(lines.join(" / ")), if is_html { none } else { "," })
  expect extracted.samples().size + extracted.problems.size == 1

  sizes = [label, own, unit_cell, other].filter_map(unit => unit?.size)
  for found in extracted.samples() {
    expect sizes.all(size => found.silica.amount.units == 9 * size)
  }

  // Units that agree are no reason to list it. But a unit cell may be read as part of the result.
  joined = if kind == :silica_column { none } else { unit_cell }
  stated = [label, own, joined].filter_map(unit => unit)
  is_readable = not stated.is_empty()
    and not stated.any(unit => unit is :mg_dm3 | :g_l)
    and (own is none or joined is none)
  if is_readable and Set.of(sizes).size == 1 { expect extracted.problems.is_empty() }
}

fn reason_for(rows: Str) -> Text {
  from_csv(rows.replace(" / ", "\n")).reasons().join("").trim_prefix("sample A: the silica ")
}

test "the reason shows both of the units that disagree" {
  (rows, shown) = each(
    ("Sample,Pressure,Silica (ppb),Unit / A,600,<9,mg/dm3", `(ppb) "<9 mg/dm3"`),
    ("Sample,Pressure,Silica,Unit / A,600,9 ppb,mg/L", `(mg/L) "9 ppb"`),
    ("Sample,Pressure,Test,Result (mg/L) / A,600,Silica,9 ppb", `(mg/L) "9 ppb"`),
    ("Sample,Pressure,Test,result_ppm / A,600,Silica (ppb),9", `(ppb) "9 ppm"`),
  )
  expect reason_for(rows) == "{shown} isn't in the unit that its label names"
}

test "only units of silica in its own row or table can disagree with a silica reading" {
  text = each(
    "Sample,Pressure,Silica (ppb),Unit,Note\nA,600,9000,psig,iron in mg/L",
    "Sample,Test,Result (final),Unit\nA,Pressure,600,\nA,Iron,1,mg/L\nA,Silica,9000,ppb",
    "Test,Result (mg/L)\nIron,1\nTest,Result\nSample,A\nPressure,600\nSilica,9000,ppb",
  )
  expect from_csv(text).samples() == [sample("A", 600, 9)]
}
