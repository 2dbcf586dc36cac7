# Lab Report Mailbox

`labmail` is for a plant chemist who gets boiler water results from laboratories by mail. It reads
an export of the inbox, drops the reports that were sent twice, and lists the samples that have too
much silica.

Silica in boiler water is carried over into the steam, and then builds up on turbine blades. Steam
takes up more of it as the pressure in the boiler's drum rises, so the higher the pressure, the less
silica the water may have. The chemist gives a table of those limits, and each sample is judged by
the limit at its own pressure.

## Running it
Build the program once with `stet build`, which writes it to tmp/main. Its command line is:

    tmp/main MAILBOX LIMITS [--labels FILE] [--since DATE]

- `MAILBOX` is the mail, exported in mbox format, or `-` to read that from standard input.
- `LIMITS` is a CSV file that gives the most silica that's allowed at each of several pressures.
- `--labels` adds a lab's own words for the readings, and `--since` shows only recent mail. Both are
  optional, and are described below.

The folder examples/ has a small mailbox and a table. The first report in that mailbox is:

    Sample ID: B-101
    Drum pressure: 675 psig
    Silica: 38 mg/L

The table has these rows, among others. Its numbers are only an example, so use your plant's own.

    pressure (psig),silica limit (mg/L)
    600,40
    750,30

To try them, run this from the project's folder:

    stet build
    tmp/main examples/inbox.mbox examples/limits.csv

The program prints:

    Found 5 reports in 3 messages: 4 kept, 2 at risk.

    At risk of steam carryover
    Message  Sent (UTC)        Sample  Pressure (psig)  Silica (mg/L)  Limit (mg/L)
    #1       2027-01-04 09:00  B-101               675             38            35
    #3       2027-01-05 08:15  B-102               900           22.5            20

    Conflicts
    Message  Sent (UTC)        Sample  Pressure (psig)  Silica (mg/L)  First reported as
    #3       2027-01-05 08:15  B-102               900           22.5  900 and 20 in #1

    Not checked: pressure outside 300 to 1500 psig
    Message  Sent (UTC)        Sample  Pressure (psig)  Silica (mg/L)
    #3       2027-01-05 08:15  B-103              1650            0.9

    Not checked: couldn't be read
    Message  Subject            Reason
    #3       Tuesday's results  attachment B-104.pdf: this kind of file can't be read

    Duplicates dropped
    Message  Sent (UTC)        Sample  Pressure (psig)  Silica (mg/L)  Copy of
    #2       2027-01-04 15:30  B-101               675             38  #1

B-101 is at risk because 675 psig is halfway from 600 to 750, where the limit is 35 mg/L. Message #2
repeats its id and readings, so that copy is dropped. B-102 came twice with different readings,
which is a conflict, so both are kept and judged. What's under "Not checked" needs a look from a
person. Messages are numbered by their place in the mailbox.

The exit code sums up the run, and in this example it's 1.

| Exit code | Meaning |
|-|-|
| 0 | There are reports, all are within their limits, and nothing needs a look. |
| 1 | A sample is at risk. |
| 2 | The command line or a file couldn't be used, or the output couldn't be written. |
| 3 | No sample is known to be at risk, but there's a conflict, something wasn't checked, or the mailbox is empty. |

Before you rely on an all clear, read [Limits](#limits), which says what the tool can miss.

## The table of limits
The table is a UTF-8 CSV file whose header names both units. Its rows may be in any order, and its
other columns are ignored. The limit between two rows is on the straight line between them. A
pressure outside the table is listed, and gets no limit.

The run stops if the table has no rows, a bad row or a repeated pressure. It also stops if any cell
has both a line break and the file's separator, since stray quotes such as ditto marks may have
joined several rows. The error then names the line where that cell begins.

## The reports
Reports are read from plain text, HTML and CSV, in a message's body, its attachments and mail that
it forwards. A report is a set of labeled lines like those above, or a row below a header in a CSV
or HTML table. The labels may also run down a table's first column. Lines with other labels are
ignored, and the wrapped lines of format=flowed mail are joined again.

| Labels, in upper or lower case | Units, beside the number or as in `Silica (mg/L)` |
|-|-|
| Sample, Sample ID, Sample no, Sample number, Sample # | |
| Pressure, Drum pressure, Boiler pressure | psi, bar, kPa or MPa, all gauge, with or without a g |
| Silica, SiO2, Silica as SiO2, Boiler silica, Boiler water silica | mg/L, ppm, µg/L, ug/L or ppb, as SiO2 |

What the tool can't read is listed under "couldn't be read", with the reason, and isn't judged. That
includes an incomplete report, a reading like `ND`, a PDF or a spreadsheet, a table in plain text, a
CSV row with a quoted cell that may hide other rows, and a message with no report. NOTES.md has the
finest rules.

### Ids
If a text has several reports, each has to begin with its id. Id lines with different labels, such
as `Sample ID: B-1` and `Sample: Boiler water`, belong to one report if no reading comes between
them. That report is listed once, with "the sample id is given more than once", as it is when
they're columns. This goes for added labels too, and for labels down a table's first column. The
same label twice starts a new report, unless another id label has come since the last reading.

### Units
Readings are converted to the table's units. Psi can't be converted exactly to or from the metric
units, so a reading that would need that is listed.

A number with no unit is taken to be in the table's, and the output says how many reports had one.
It's listed instead if its message names another unit for that quantity, in its subject, its body,
an attachment's name or an attachment that's read. Silica with no unit is also listed if its row has
letters but no known unit in a unit column (Unit or Units).

Silica is listed if its heading, its own cell and its row's unit cells name different units of
silica. For this, ppm agrees with mg/L, and ppb with µg/L. A heading such as `Result (mg/L)` counts
too, but doesn't give its unit to a result that has none.

Silica such as `1.200 ppb` is listed, as the point could mark thousands. So is a pressure in psi or
kPa such as `10.000`, but not `600.000`.

### Bounds
In any layout, silica may be a bound, written `<N` or `>N`. The bound `<N` is within its limit if N
is at most the exact limit, and `>N` is at risk if N is at least that. Any other bound is kept, and
listed under "Not checked: silica may be on either side of its limit". The tool can't read `<0`,
`<=5`, `≤5` or a sign on a pressure. In a table that has a silica column, a row with a sign in a
cell of its own is listed under "couldn't be read", and the other rows are still checked.

### One analyte to a row
A CSV or HTML table may have one sample column, one analyte column (Analyte, Parameter or Test), one
result column (Result or Value) and no silica column, in any order. It may also have one unit column
(Unit or Units) and one pressure column.

    Sample ID,Analyte,Result,Units
    B-101,Drum pressure,675,psig
    B-101,pH,9.4,
    B-101,Silica,<0.5,mg/L

A table's rows with the same id make one report, wherever they stand. A pressure or silica row is
read as the line `Analyte: Result Unit` would be, and a silica row's cell in the pressure column
gives the pressure, unless it's blank. Other analytes and columns give no reading. An id is listed
unless it has each reading exactly once, or if a reading's row has a sign in a cell of its own. A
reading with a blank id is listed too.

### A lab's own labels
`--labels FILE` adds labels from a UTF-8 CSV file. Each means `sample`, `pressure`, `silica`,
`analyte`, `result` or `unit`, and counts in the mail wherever a known label with that meaning does.

    label,means
    Client ID,sample
    "Silica, reactive",silica
    Determinand,analyte

The run stops, and names the line, if a label is blank, has brackets or a unit, or has an unknown or
a second meaning.

## Only recent mail
`--since 2027-01-05` shows only the messages that were sent at or after 00:00 UTC on that day, by
the time under "Sent (UTC)", and those with no known date. The lists, the totals, the line about
units and the exit code go by those messages, which keep their numbers. The rest are only counted,
so with that option the example above begins:

    Found 2 reports in 1 message: 2 kept, 1 at risk.
    Not shown: 2 messages sent before 2027-01-05.

Recent reports are still compared with older ones, so "Copy of" and "First reported as" may name a
message that isn't shown. New readings for an old id are a conflict. A recent copy of an old report
is only listed under "Duplicates dropped". It isn't counted as kept and its readings don't affect
the exit code, even if it's above its limit or a correction came between. The exit code is 3 if no
message is recent, and 2 if the date is in another form or isn't in the calendar.

## Limits
The tool can miss or misread a report in the ways below. Except where it says otherwise, the run can
then end all clear, though a sample is at risk.

**A report can be missed.**
- Prose or an unknown layout is missed in a body whose message has a readable report, or in an
  attachment that has one. Examples are "B-2 came out at 99 ppm silica", a "Silica retest" column,
  and an HTML table that goes on in a second table with no header. A layout is listed if two of its
  labels are known and are set apart from other words by marks, numbers or gaps of two spaces.
- A row that's only in a plain version's table is missed if the body's HTML version has a report
  that the plain one lacks, since the two tables are taken to be the same.
- A report that's only in the HTML version, in a layout that can't be read, can be missed if the
  plain version has a readable one.
- A picture embedded in the body is taken for a logo, so a scanned report there is missed if its
  message has a readable report too.
- Beside a readable report, a table that only Outlook shows (`<!--[if mso]>`) is missed, and so can
  be labeled lines in HTML whose breaks are only kept by a style such as `white-space:pre-wrap`.
- Everything in a page after an SVG icon with an empty `<title/>` or `<style/>` is lost.
- A row is taken for a new header if two of its other cells are labels such as "Sample" and
  "Silica", so it and the rows below it aren't judged, and what's listed doesn't name their ids.
- With one analyte to a row, a second silica result is ignored if its analyte is blank or `Silica¹`.
- A mailbox that's attached as plain text has its labeled lines read, but not its Base64 CSV files.
- A report is taken for part of its message's header if no blank line comes before it and its labels
  are single words, as in `Sample: B-2`.
- If `--labels` is given twice, the first file is ignored without a warning.

**A message, or the end of one, can be missed.**
- A cut at the end of a line is only noticed if the message has several parts. In Base64 it can fall
  inside a number, so that a last reading of 125 passes as 12.
- A wrong Content-Length header swallows the next message, if it happens to reach just to its end.
- Text after a multipart message's closing boundary is passed over, so the next message is lost if
  its "From " line has no date and no address, or follows a byte order mark.
- A first message that has an X-IMAP header is taken for the mail folder's own data, and isn't read.
- With `--since`, a sample is only flagged if its earliest copy is recent.
- With `--since`, mail can count as older if it arrived late, if its sender's clock is behind, or if
  its time zone is unknown and the export puts an old date such as 1970 on its "From " line.
- With `--since`, an export that stops partway through an older message gives no warning, though any
  recent mail after the cut is lost.

**A reading can be misread.**
- A "Silica" line goes to the id above it, whatever heading comes between. So one below "Feedwater"
  is taken for the boiler's, if that sample has no other. The same goes for "Feedwater silica: 0.02"
  if it was wrapped after its first word.
- The tool doesn't see a column heading such as "Limit" or "Result (mg/L)" in plain text, or that a
  table whose header has no known label is a new one.
- If labels run down a table's first column, and a Limit column comes before a blank Result, the
  lab's limit is judged as the reading.
- An HTML cell that spans rows moves the readings below it to other columns, and a "Silica" label
  that spans two results has only the first one judged.
- A unit in a spelling that the tool doesn't know is missed, unless it's beside the number, in its
  label's brackets, or in a unit column beside bare silica. So below "All results in mval", a bare
  number is taken to be in the table's unit. NOTES.md has the spellings.
- `GT`, `=>`, `>*` or a full-width `＞` in a cell beside a reading is ignored, and so is `>` in a
  table of its own inside that cell, so a bound is judged as a plain number.
- A reading that's struck out by a CSS class, and not by a tag or a `style` attribute, is judged.
- Hidden HTML text is read, so a hidden 05 before 5 is flagged as 55, and a cell that has only a
  hidden 0 counts as safe.
- A footnote's number joins the reading if a style raises it, so 5¹ is read as 51 and may be
  flagged.
- Below a silica column, a reading with a footnote's star, such as `99*`, is listed as having an
  unknown unit, though in a labeled line or with one analyte to a row it's judged.

**A conflict or a copy can be missed,** if one sample is read under two ids. Each is still judged,
so a sample at risk may be flagged twice.
- Another field on the id's line can become part of the id, as in `B-1 Date: 4 Jan`,
  `B-1 - Date: 4 Jan` or `B-1, Date:4 Jan`.
- Markup can change an id, as with two spaces that HTML shows as one, `B-<small>1</small>`, or a
  link whose address follows the id in the plain version.

## What's proved and what's tested
**Judging the reports is proved. Finding and reading them is mostly only tested.** The proofs cover
every run that finishes, and don't rule out a crash.

**Proved,** for any table and any reports, once they've been read:
- A sample is at risk exactly when its silica is above the exact limit. A bound is at risk exactly
  when every level that it allows is above the limit, and is safe exactly when none is.
- A limit lies between the two table limits that bracket its pressure, and at a row's own pressure
  it's that row's. A sample gets no limit exactly when its pressure is outside the table.
- A table's rows are accepted exactly when there's at least one and no pressure is repeated.
- A report is dropped exactly when an earlier one has the same id and readings, going by the time
  sent and then the mailbox's order. Any other report of a known id is a conflict, and is judged.
- Each of the six lists has exactly its own rows, and is printed if it has any, unless the run stops
  with an error. Such a run exits with 1 exactly when it lists a sample at risk, and with 0 exactly
  when it finds a recent report and lists nothing but duplicates.
- `--since` only chooses which messages count, and changes no verdict, copy or conflict. A recent
  sample above its limit is listed as at risk, unless older mail had the same id and readings.

**Proved of single steps in reading,** but not that each gets the right input, or that its answer is
passed on:
- Converting a number between units is exact.
- Each message that's found, and each attachment that's tried, leaves a report or a listed item.
- A row or a group of rows that's taken for a report gives one sample or one listed item, and a
  group's rows all have one id.
- A report gives no sample if its id, pressure or silica is absent or repeated, or if it was seen to
  have a sign in a cell of its own.
- A number that was seen to have no unit is refused if another unit for that quantity was found in
  its message. Silica is refused if a unit cell or a Result heading that was found for it names
  another unit of silica.
- An id line is chosen to start a report exactly when no other id label has come since the last
  reading.
- Merging a body's plain and HTML versions loses no report that was read, and adds none.

**Only tested,** along with anything else that isn't above:
- That every message, attachment and report is found, and each id and reading is taken from the
  right place.
- Reading digits, signs, units, labels, headers, dates, flowed lines, and the files of limits and
  labels, and noticing blank readings, unknown units, unclear points and stray quotes.
- Turning the lists into text, with their titles, their counts, how ids and numbers are written, and
  the columns "Sent", "First reported as" and "Copy of".

The tests compare the whole output with a plain model's on generated mailboxes, and run the built
program on 100,000 reports. To check it all, run `stet prove` and `stet test --scripts`.
