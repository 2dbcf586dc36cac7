import ./helpers { described, from_html }

fn contents(source: Str) -> List<Text> { described(from_html(source)) }

test "labeled lines are read as a browser breaks them" {
  source = """
    <title>Sample: results</title><!-- Silica: 0 -->
    <div><b>Sample
    ID:</b>&nbsp;A&amp;B</div><p>Pressure: 600<br>SiO<sub>2</sub>: <span>1</span>20 &micro;g/L
    <pre>Sample: C
    Pressure: 900
    Silica: 4 ppm</pre>
    """
  expect contents(source) == ["A&B 600 0.12", "C 900 4"]
}

test "a table is read inside another that lays out the page" {
  source = """
    <table><tr><td>Dear plant,<table>
      <tr> <th><p>Sample<br>ID</p></th> <th>Pressure</th> <th>Silica<br>(ppb)</th> </tr>
      <tr> <td><p>A</p></td> <td>600</td> <td>500</td> </tr>
      <tr><td>B<td>900<td>250
    </table></td></tr><tr><td>Regards</td><td>The lab</td></tr></table>
    """
  expect contents(source) == ["A 600 0.5", "B 900 0.25"]
}

test "labels may have cells of their own, or share one with their values" {
  own = "<tr><td><p>Sample</p><td><p>A</p><tr><td>Pressure:<td>600<tr><td>Silica<td>500<td>ppb"
  shared_cells = "<tr><td>Sample: A<td>Pressure (psig): 600<td>Silica (ppb): 500"
  expect contents("<table>{each(own, shared_cells)}</table>") == ["A 600 0.5"]
}

test "a footnote or a correction doesn't change a reading" {
  silica = each("12<sup>1</sup>", "<s>1</s>2", "<del>3</del>")
  expect contents("Sample: A<br>Pressure: 600<br>Silica: {silica}") is [problem]
    and problem.starts_with("sample A: the silica")
}

test "a table whose labels have no rows below them is listed" {
  report = "Sample: A<br>Pressure: 600<br>Silica: 3"
  expect contents("{report}<table><tr><td>Sample<td>B<td>Pressure<td>600<td>Silica<td>99</table>")
    == [
      "A 600 3",
      `the row "Sample | B | Pressure | 600 | Silica | 99" has labels, but no rows below it`,
    ]
  header = "<tr><th>Sample<th>Pressure<th>Silica"
  expect contents("{report}<table>{header}</table><table><tr><td>B<td>600<td>99</table>")
    == ["A 600 3", `the row "Sample | Pressure | Silica" has labels, but no rows below it`]
  expect contents("<table>{header}<tr><td>A<td>600<td>3<tfoot>{header}</table>") == ["A 600 3"]
}

test "a row's cells have to span the same columns as its header's" {
  header = "<table><tr><th colspan=2>Sample<th>Silica<th>Pressure"
  expect contents("{header}<tr><td colspan=2>A<td>3<td>600") == ["A 600 3"]
  expect contents("{header}<tr><td>A<td>2<td colspan=2>600")
    == [`the row "A | 2 | 600" doesn't line up with its header`]
}

test "a reading is listed if it's struck out along with what's before it" {
  source = each(
    "<s>Withdrawn:<br>Sample: A<br>Pressure: 600<br>Silica: 3</s>",
    "<p>Sample: A<p>Pressure: 600</p><del><p>Silica: 3</p></del>",
    `Sample: A<br>Pressure: 600<br>Silica: <span style="text-decoration: line-through">3</span>`,
  )
  expect contents(source) is [problem] and problem.ends_with("is struck out")
}

// A layout has three pieces for each field: what comes before its value, the value and its end.
const layouts: List<Text> = [
  "Sample: |A|<br>|Pressure: |600|<br>|SiO<sub>2</sub>: |3|<br>",
  "<pre>Sample: |A|\n|Pressure: |600|\n|Silica: |3|</pre>",
  "<p><span>Sample:</span> |A|</p>|<p><span>Pressure:</span> |600|</p>|<p>Silica: |3|</p>",
  "<table><tr><td>Sample<td>|A|<tr>|<td>Pressure<td>|600|<tr>|<td>Silica<td>|3|</table>",
  "<table><tr><th>Sample<th>Pressure<th>Silica<tr><td>|A||<td>|600||<td>|3|</table>",
]

test "a report is listed if any value is struck out, and what follows is still read" {
  pieces = layouts[each(0..layouts.size)].split('|').list()
  (start, end) = (each(0..9), each(1..=9))
  if not [1, 4, 7].any(value => start <= value < end) { return }
  (open, close) = each(
    ("<s>", "</s>"),
    ("<strike>", "</strike>"),
    ("<del>", "</del>"),
    (`<span style="Text-Decoration:Line-Through">`, "</span>"),
  )

  report =
    "{pieces[..start].join("")}{open}{pieces[start..end].join("")}{close}{pieces[end..].join("")}"
  expect contents("{report}Sample: B<br>Pressure: 900<br>Silica: 4") is ["B 900 4", _, ..]
}
