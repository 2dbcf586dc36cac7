// These tests are of a lab's reports. Those of the table of limits are in limits_file.tests.
import ./helpers { Column, from_cells, from_csv, just_problem, sample }

type LineNumber = Int where 0 <= it <= 4

test "wherever a pair of stray quotes falls, each row is read as written or something is listed" (
  opening: (LineNumber, Column),
  closing: (LineNumber, Column),
  swaps: List<(Column, Column)>,
  is_ditto: Bool,
) {
  var lines: List<List<Text>> = [["Sample", "Pressure", "Silica", "Note"]]
  for number in 1..=4 { lines.push(["S{number}", "60{number}", "{number}", "ok"]) }
  for edit line in lines {
    for (left, right) in swaps { line.swap(left, right) }
  }

  (first, last) = (min(opening, closing), max(opening, closing))
  if first.0 == last.0 { return }
  lines[first.0][first.1] = "\"" + if is_ditto { "" } else { lines[first.0][first.1] }
  lines[last.0][last.1] = (if is_ditto { "" } else { lines[last.0][last.1] }) + "\""

  separator = each(",", ";", "\t", "|")
  extracted = from_csv(lines.map(line => line.join(separator)).join(each("\n", "\r\n", "\r")))
  written = [sample("S1", 601, 1), sample("S2", 602, 2), sample("S3", 603, 3), sample("S4", 604, 4)]
  expect extracted.samples().all(found => written.has(found))
  expect not extracted.problems.is_empty()
  if first.0 > 0 {
    expect extracted.samples() == written[..first.0 - 1] + written[last.0..]
  }
}

type MarkCount = Int where 0 <= it <= 5

test "a note is refused exactly when it has a line break and a whole row's separators" (
  before: MarkCount,
  after: MarkCount,
  has_break: Bool,
  is_in_header: Bool,
) {
  (separator, other_mark) = each((",", ";"), (";", ","), ("\t", ","))
  line_break = if has_break { each("\n", "\r\n", "\r") } else { "" }
  note = "\"{"a~".repeat(before)}{other_mark.repeat(3)}{line_break}{"~b".repeat(after)}\""
  (heading, cell) = if is_in_header { (note, "ok") } else { ("Note", note) }
  text = "Sample~Pressure~Silica~{heading}\nA~600~3~{cell}\nB~900~4~ok\n"
  extracted = from_csv(text.replace("~", separator))

  both = [sample("A", 600, 3), sample("B", 900, 4)]
  if not has_break or before + after < 3 {
    expect extracted.samples() == both and extracted.problems.is_empty()
  } else if is_in_header {
    expect extracted.samples() == both and extracted.reasons() == [hidden_rows]
  } else {
    expect extracted.samples() == both[1..] and extracted.reasons() == ["sample A: {hidden_rows}"]
  }
}

test "a row that may hide others is named by its id, if that can be trusted" {
  (rows, prefix) = each(
    ("Sample,Note,Pressure,Silica\nA,\"x,600,3\nB,x,900,4\"", "sample A: "),
    ("Note,Sample,Pressure,Silica\n\"x,A,600,3\nx,B\",900,4", ""),
    ("Sample,Pressure,Silica,Note\n,600,3,\"\nB,900,4,\"", ""),
  )
  expect from_csv(rows) == just_problem(prefix + hidden_rows)
}

test "a cell of an HTML table can't hide rows" {
  rows: List<List<Text>> = [
    ["Sample", "Pressure", "Silica", "Note"],
    ["A", "600", "3", "a,b\nc,d,e"],
  ]
  expect from_cells(rows).samples() == [sample("A", 600, 3)]
}
