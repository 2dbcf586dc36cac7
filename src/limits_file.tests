const header = "pressure (psig),silica limit (mg/L)\n"

fn refusal(text: Str) -> Text {
  _ = parse(text) catch e { return e.message }
  "accepted"
}

test "rows may be in any order" {
  file = parse("{header}900,20\n\n300,150\n,\n")
  expect file.units == Units { pressure: :psi, silica: :ppm }
  expect file.limits.points
    == [Point { pressure: 300, limit: 150 }, Point { pressure: 900, limit: 20 }]
}

test "a European spreadsheet's export is read" {
  file = parse("\u{feff}Note;Limit [ppb];Drum pressure [bar]\r\nstartup;2500;62,5\r\n")
  expect file.units == Units { pressure: :bar, silica: :ppb }
  expect file.limits.points == [Point { pressure: 62.5, limit: 2500 }]
}

test "a header has to name each column once, with its unit" {
  expect refusal(each("", "300,150\n", "pressure,limit (ppm)\n", "pressure (ppm),limit (ppm)\n"))
    .starts_with("the header needs one pressure column")
  expect refusal("pressure (psia),limit (ppm)\n")
    .starts_with("the header needs one pressure column")
  expect refusal(each("pressure (bar),limit (bar)\n", "pressure (bar),limit (ppm),silica (ppm)\n"))
    .starts_with("the header needs one silica limit column")
}

test "a bad row refuses the whole table" {
  expect refusal(header) == "there are no limits below the header"
  expect refusal("{header}300,150\n300.0,90\n") == "the pressure 300 is listed twice"
  expect refusal("{header}300,150\n600,-4\n")
    == `line 3: the silica limit "-4" isn't a plain number of zero or more`
  expect refusal("{header}300,150\n1,500,2\n").contains("line 3")
}

test "a valid table is read as written" (first: Point, others: List<Point>, is_european: Bool) {
  var points = [first] + others
  var seen = Set<Amount>()
  points.retain(point => seen.add(point.pressure))

  pressure = each(Unit.psi, :kpa, :bar, :mpa)
  silica = each(Unit.ppb, :ppm)
  var text = "Silica limit ({silica.symbol});Note;Drum pressure ({pressure.symbol})\n"
  for point in points { text.add("{point.limit};ok;{point.pressure}\n") }

  file = parse(if is_european { text.replace(".", ",") } else { text.replace(";", ",") })
  expect file.units == Units { pressure, silica }
  expect file.limits.points == points.sorted_by(point => point.pressure)
}

test "a point in the table is always a decimal mark" {
  expect parse("pressure (kPa),limit (ppm)\n10.000,2\n").limits.points
    == [Point { pressure: 10, limit: 2 }]
  expect parse("pressure (psig),limit (ppb)\n600,1.200\n").limits.points
    == [Point { pressure: 600, limit: 1.2 }]
}

test "a bound isn't a limit or a pressure" {
  expect refusal(header + each("600,<40", "600,>40", "<600,40", ">600,40"))
    .ends_with("isn't a plain number of zero or more")
}

type LineNumber = Int where 0 <= it <= 4
type ColumnNumber = Int where 0 <= it <= 3

test "wherever stray quotes fall, the table has every row or is refused" (
  quotes: List<(LineNumber, ColumnNumber)>,
  swaps: List<(ColumnNumber, ColumnNumber)>,
) {
  var lines: List<List<Text>> = [["pressure (psig)", "limit (ppm)", "source", "note"]]
  for number in 1..=4 { lines.push(["{number}00", "{number}", "ASME", ""]) }
  for (line, column) in quotes.first_items(each(2, 4)) { lines[line][column] = "\"" }
  for edit line in lines {
    for (left, right) in swaps { line.swap(left, right) }
  }

  separator = each(",", ";", "\t")
  file = parse(lines.map(line => line.join(separator)).join(each("\n", "\r\n"))) catch _ { return }
  expect file.limits.points.map(
    point => "{amounts.show(point.pressure)} {amounts.show(point.limit)}"
  ) == ["100 1", "200 2", "300 3", "400 4"]
}

test "a cell is refused, by its first line, exactly if it has a line break and the separator" {
  (separator, other_mark) = each((",", ";"), (";", ","), ("\t", ","))
  mark = each(separator, other_mark)
  line_break = each("", "\n", "\r\n", "\r")
  (layout, line) = each(
    ("\npressure (psig)~limit (ppm)~a~$\n300~150~~", 2),
    ("pressure (psig)~limit (ppm)~a~b\n\n300~150~$~", 3),
    ("pressure (psig)~limit (ppm)~a~b\n300~150~\"x\r\ny\nz\"~$", 4),
    ("pressure (psig)~limit (ppm)~a~b\n300~150~\"x\ny\"~\n600~40~~$", 4),
  )

  text = layout.replace("~", separator).replace("$", "\"a{line_break}b{mark}c\"")
  expect refusal(text)
    == if mark == separator and not line_break.is_empty() {
      "line {line}: a quoted cell may hide other rows"
    } else {
      "accepted"
    }
}

test "a cell that may hide rows is named even if its row is blank or too short" {
  row = each("\t\t\"\t\n\"", "450\t\"90\tx\n600\t40\tx\"")
  expect refusal("pressure (psig)\tlimit (ppm)\tnote\n300\t150\t\n{row}\n")
    == "line 3: a quoted cell may hide other rows"
}
