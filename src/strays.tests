import ./helpers { from_cells, from_csv, from_text, sample, text_problems }

const unknown_layout_reasons: List<Text> = ["there may be a report in a layout that can't be read"]

test "a report in an unknown layout is listed beside one that was read" {
  other = each(
    "Sample\nPressure\nSilica\nB\n600\n99",
    "ID,Pressure,Silica\nB,600,99",
    "Sample B\nPressure 600 psig\nSiO2 99 ppm",
    "1. Sample: B\n2. Pressure: 600\n3. Silica: 99",
    "| Sample | B |\n| Pressure | 600 |\n| Silica | 99 |",
  )
  extracted = from_text("Sample: A\nPressure: 600\nSilica: 3\n{other}")
  expect extracted.samples() == [sample("A", 600, 3)]
  expect extracted.reasons() == unknown_layout_reasons
}

test "a heading, prose and other readings aren't taken for a report" {
  text = """
    Silica
    The pressure and the silica of this sample are below.
    Steam pressure: 590 psig
    Feedwater silica 0.02 ppm
    Sample: A
    Pressure: 600
    Silica: 3
    """
  expect from_text(text).problems.is_empty()
}

test "labels are noticed in quotes, boxes and bulleted lists" {
  other = each(
    "\"Sample\",\"Pressure\",\"Silica\"\n\"B\",\"600\",\"99\"",
    "\u{2502} Sample \u{2502} Pressure \u{2502} Silica \u{2502}",
    "\u{b7} Sample: B\n\u{b7} Pressure: 600\n\u{b7} Silica: 99",
    "Sample \u{2013} B\nPressure \u{2013} 600 psig\nSilica \u{2013} 99 ppm",
  )
  expect from_text("Sample: A\nPressure: 600\nSilica: 3\n{other}").reasons()
    == unknown_layout_reasons
}

test "a stray label is noticed whatever is in its brackets" {
  text = "Pressure ({each("psig", "psia", "at drum")}) 600\nSilica [mg/kg] 99"
  expect text_problems(text) == unknown_layout_reasons
}

test "a report in a table's column of notes is noticed" {
  text = "Sample,Pressure,Silica,Notes\nA,600,3,\"Sample: B\nPressure: 600\nSilica: 99\"\n"
  extracted = from_csv(text)
  expect extracted.samples() == [sample("A", 600, 3)]
    and extracted.reasons() == unknown_layout_reasons
}

test "a report is read or listed whatever mark sets its labels apart, and wherever it is" (
  mark: Char,
  is_in_cell: Bool,
) {
  if unicode.is_letter(mark) { return }
  for layout in [
    "~ Sample: B\n~ Pressure: 600\n~ Silica: 99",
    "Sample ~ B\nPressure ~ high\nSilica ~ high",
    "~Sample~,~Pressure~,~Silica~\nB,600,99",
    "Sample ID ~ Pressure (psig) ~ SiO2\nB ~ 600 ~ 99",
  ] {
    // A space or a digit isn't a mark.
    other = layout.replace("~", if mark.is_space() or mark.is_digit() { "\t" } else { "{mark}" })
    rows: List<List<Text>> = if is_in_cell {
      [["Sample", "Pressure", "Silica", "Notes"], ["A", "600", "3", other]]
    } else {
      [["Sample: A\nPressure: 600\nSilica: 3\n{other}"]]
    }

    extracted = from_cells(rows)
    expect extracted.samples().size + extracted.problems.size >= 2
  }
}

test "a quoted table is listed beside a report that was read" {
  extracted = from_text("Sample: A\nPressure: 600\nSilica: 3\n> Sample,Pressure,Silica\n> B,600,99")
  expect extracted.samples() == [sample("A", 600, 3)]
  expect extracted.reasons() == ["a table in plain text can't be read"]
}
