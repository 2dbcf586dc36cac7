# Notes

## Rules that must always hold
1. A sample is flagged exactly when its silica exceeds the limit at its pressure. A bound is flagged
   exactly when every level that it allows exceeds the limit, and is counted safe exactly when none
   does.
2. A limit always lies between the two table limits that bracket the pressure.
3. A pressure outside the table is reported, and never given a limit.
4. A report is dropped only if an earlier one has the same id and readings, and the earliest is
   kept.
5. A report with new readings for a known id is flagged as a conflict, and is still checked.
6. A report that can't be read is listed, and never guessed at or counted as safe.
7. A bare number is never judged when its message names another unit for that quantity.
8. The width at which flowed mail was wrapped never changes a sample's id or readings, except that a
   line with a known label and its value always starts a new line.
9. A report has the same id, readings and verdict in every layout, and under any label with the same
   meaning. A reading never goes to another id.
10. Every pressure or silica row of a table with one analyte to a row is part of a report that's
    found or listed.
11. With `--since`, no list has a row for a message that isn't recent, and nothing is left out for
    a message that is. The rules above still apply to the whole mailbox, and `--since` only chooses
    which of their rows are shown.
12. A silica reading is never judged in one unit when its heading or a unit cell in its row names
    another.
13. No pressure and limit in the table of limits is passed over without an error.
14. A report with two different id labels before its readings is never judged, or dropped as a copy.

## Other rules
These are the ones that neither SPEC.md nor README.md gives.

### Copies and conflicts
- "Earliest" goes by the message's Date header. If that's missing or has no known time zone, it goes
  by the date on the mailbox's "From " line. Mail with neither comes last. Quoted and forwarded
  reports count as reports, with the date of the message that carries them.
- A conflict is shown beside the first report of its id. If a lab sends readings A, then B, then A
  again, the third is dropped as a duplicate of the first, and B stays flagged as the conflict.
- Readings are compared by value in the table's units, so 0.5 ppm is the same as 500 ppb. The sign
  is part of the reading, so `<0.5`, `0.5` and `>0.5` conflict with each other.

### Ids
- Sample ids are compared exactly, apart from spaces around them, so `b-1` isn't `B-1`. In a
  labeled line, a pair of stars is bold type and is left out, so `*B-1*` is `B-1`, but `B-1*` isn't.
- An id is listed as unreadable if its label is just "Sample" with something in brackets, if its row
  has several cells after its label, or if its line goes on after a gap of two spaces or to another
  field, as in "B-1, Date: 4 Jan".
- For rule 14, two id labels differ if their words or what's in their brackets differ, apart from
  case. So "sample_id" is "Sample ID", but "Sample ID (lab)" isn't.
- Ids, subjects and other quoted text are cut to 80 bytes for display.

### Numbers and units
- A reading is never rounded. One that's negative, has more than 6 decimal places in the table's
  unit, or is above about 9 trillion, is listed as unreadable.
- A limit is shown rounded down to 6 places, but verdicts go by the exact one. So `>113.333333`
  needs a look against a limit of 113⅓, though that's shown as 113.333333.
- A comma or a point is a decimal mark, unless it could mark thousands: it has one to three digits
  before it that don't begin with 0, and exactly three after. Such a comma does mark thousands in
  psi and kPa, and is refused in other units. Such a point is refused in a report's µg/L or ppb, and
  with one or two digits before it in psi or kPa, whether the unit is stated or assumed. In the
  table of limits, a point is always a decimal mark.
- For rule 7, a message includes a logo's name, a heading such as "Result (ppb)", and the mail that
  it forwards, with that mail's subject. The reason gives a unit that the report's own text or file
  names, or failing that any of the others. But if the silica has a unit cell with letters and no
  known unit, that's the reason given.
- For rule 12, every unit column counts, even one that's meant for another analyte, but a unit of
  pressure is passed over. If labels run down a table's first column, a Result heading in the second
  counts down to the next one or the table's end.
- For both rules, more units and spellings are noticed than are read beside a number. Units that
  can't be converted, such as psia, kg/cm², kg/sq.cm, g/L, mg/kg and mmol/L, differ from all that
  can. "mg L-1", "mgL", "mg SiO2/L", mgSiO2/L, mg/dm3, g/m3, µg/mL, mg/ℓ, mg/Ltr, ppmSiO2, ppmw,
  p.p.m. and "parts per million" name mg/L, and the same forms of µg/L and ppb name µg/L. Bars,
  kilopascals, megapascals and N/mm2 name their units. A power may be raised, as in g/m³. Of the
  spellings here, ppmSiO2 and ppbSiO2 alone are also read beside a number.

### Tables
- A row with no numbers and a label in place of a value starts another table. With one analyte to a
  row, those places are the id and the result.
- A header with no rows below it is listed, and so is a row whose cells span other columns than its
  header's.
- A CSV row or header may hide other rows, and is listed, if one cell has both a line break and at
  least as many of the file's separators as there are between the header's cells. The other rows are
  still checked.
- A sign in a cell of its own counts in any column, even the id's or another analyte's. `<=`, `>=`,
  `≤` and `≥` count as `<` and `>` do, to keep rule 6. That reason comes before any other about the
  report's readings.
- With one analyte to a row, each reading that has a blank id is listed by itself. So is a row that
  doesn't line up or may hide others, whatever its analyte, and its id is judged by its other rows.
  Reports and listed rows come in the order of their first rows.
- In plain text, a table with one analyte to a row is listed as any unknown layout is, often as two
  items. So the plain version of such an HTML table may be listed too, as when it has just one
  report.
- If labels run down a table's first column, each value has to be in the very next cell. A reading
  with a number in the cell after it is listed as unreadable.

### Mail
- In plain text that's marked format=flowed, a line that ends in a space goes on in the next line of
  the same quote depth, as RFC 3676 says, and with delsp=yes that space is removed. That includes a
  CSV or HTML file that was sent as text/plain. Besides the lines in rule 8, the start of a
  uuencoded file and a table's header that begins with one of its labels are never joined, to keep
  rule 6.
- If a body has several versions, such as plain and HTML, a report in any of them is checked, and
  counts once. If they give different readings for an id, that's a conflict, even if the plain
  version has only garbled one.
- What's unreadable in the version with fewer readable reports is left off the list only if it can
  be a mangled copy: each such item needs a report that only the other version has read, with the
  same id if it has one. A tie goes to the version with more unreadable reports, and then the first.
  An item with a reading, in a labeled line or an HTML table, is listed whatever the other has.
- A report is listed if a labeled line or a value is struck out, by an HTML tag such as `del` or a
  `style` attribute.
- A text, a file or a table's cell is listed if two of the three kinds of label stand alone in it
  with no value that can be read, even if they're only headings. Its readable reports are still
  checked.
- An attached .eml file counts as forwarded mail. A uuencoded file counts as an attachment in a
  plain body that has no encoding of its own, and in any other text it's listed as unreadable.
- Signatures and contact cards are passed over without being listed.
- A malformed or cut-off message is listed, and the reports that can be read in it are still
  checked. A part with damaged Base64, or a CSV file with an unclosed quote, is listed and not read
  at all.

### The file of labels
- It's separated by commas. Its header and meanings may be in either case, its blank rows are passed
  over, and it may have no rows, or repeat a label with the same meaning.
- An added label is refused if it names a unit anywhere, even one that can't be converted, except
  as "bar code". Its accented letters match in either case. It doesn't count in the table of limits.
