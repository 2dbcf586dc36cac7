# Reviews

## 2027-01-07, at 3fcd2d3
I ran the built program on about 200 handmade mailboxes: the edges of `--since`, of dates and of
limits, lone signs, units, both kinds of table, flowed mail, charsets, separator lines, forwards,
digests, uuencode and cut-off mail. 150,000 randomly damaged messages gave no panic. Large mail
(200,000 messages, 300,000 rows, 9,000 attachments, 40 nested forwards) took under 3 s a run.

I found six bugs, all in reading reports, and none in `--since`, the limits or the duplicates. The
table of limits is examples/limits.csv (40 mg/L at 600 psig), except in the first.

### Bugs, worst first
**1. A sample at risk ends all clear if its unit is written `mgSiO2/L`.** The table of limits is
`pressure (psig),silica limit (ug/L)`, with the rows `1500,2000` and `2000,500`. The attachment is:

    Sample ID,Pressure (psig),Silica,Units
    B-1,1500,9,mgSiO2/L

- Right: B-1 is listed, with exit 3, as it is for `mg SiO2/L` (NOTES.md, rule 7). It has 9000 µg/L,
  against a limit of 2000.
- Seen: "1 kept, 0 at risk", the line saying that a reading had no unit, and exit 0.
- The same goes for "All results in mgSiO2/L." below labeled lines, and for `mg/dm3`, `g/m3`,
  `µg/mL` and `ppmSiO2` under Units. Yet `Silica: 9 ppmSiO2` is read, and is flagged.

**2. The lab's limit is judged in place of a blank result.** In a CSV file, or as HTML tables:

    Sample ID,B-1
    Pressure,600 psig
    Parameter,Limit,Result
    Silica (mg/L),40,

- Right: B-1 is listed, with exit 3, since it has no result (rule 6). That's what happens with the
  last two columns swapped. README.md only excuses an unseen "Limit" heading in plain text.
- Seen: "1 kept, 0 at risk", no warning, and exit 0.

**3. A row at risk vanishes if two of its other cells are words like "Sample" and "Silica".**

    Sample ID,Pressure (psig),Silica (mg/L),Type,Retest
    B-1,600,5,Sample,
    B-2,600,99,Sample,Silica
    B-3,600,99,Sample,

- Right: B-2 and B-3 are at risk, with exit 1, since each is a row below a header (rule 1). NOTES.md
  only has a row start another table if it has no numbers.
- Seen: "Found 1 report", "0 at risk" and exit 3. Neither id is anywhere in the output, and the one
  listed item is "sample Sample: the pressure is missing".

**4. Another field on the id's line becomes part of the id, so a conflict is missed.** One message
has the lines `Sample ID: B-1 Date: 4 Jan`, `Pressure: 600 psig` and `Silica: 5 mg/L`. A second has
the same with `5 Jan` and `7 mg/L`.

- Right: exit 3. NOTES.md lists an id whose line goes on to another field. Failing that, the two
  conflict (rule 5).
- Seen: "2 kept, 0 at risk" and exit 0. With equal readings, a resend that leaves the date out is
  kept too, and the sample is flagged twice, as `B-1 Date: 4 Jan` and as `B-1`.
- The conflict is also missed with `B-1 - Date: 4 Jan`, `B-1 / Date: 4 Jan`, `B-1, Date:4 Jan`, and
  the HTML `<b>Sample ID:</b> B-1 <b>Date:</b> 4 Jan`.

**5. A footnote's number joins the reading if a style raises it.** An HTML row has B-1, 600 psig and
the silica cell `5<span style="vertical-align:super">1</span>`, which a reader sees as 5¹.

- Right: it's read as 5, or listed as `5<sup>1</sup>` is (rules 1 and 6).
- Seen: B-1 is flagged with 51 mg/L, and the exit code is 1.

**6. A reading with a footnote's star is judged in some layouts and not in others.** The CSV row
`B-1,600,99*` is below `Sample ID,Pressure (psig),Silica (mg/L)`.

- Right: at risk, as it is in the line `Silica (mg/L): 99*` and with one analyte to a row (rule 9).
- Seen: it isn't flagged, but is listed with `"99*" has an unknown unit`.

### For the owner to decide
Each of these ended with exit 0 when I tried it, though a sample was or could be at risk.

Gaps that README.md or NOTES.md names:
- With `--since`, a recent resend of an old report at risk is only under "Duplicates dropped". That
  includes a lab that sent 99, corrected it to 5, and this week went back to 99. Its latest word is
  then above the limit, and shows neither a risk nor a conflict. I'd decide this one first.
- Mail dated 4 Jan that arrived on 6 Jan is hidden by `--since 2027-01-05`. So is mail dated
  `6 Jan 2027 09:00 IST`, an unknown zone, if the export puts 1 Jan 1970 on its "From " lines.
- `Silica: 0.02` under "Feedwater" is judged for the boiler, if its own line has an unknown label,
  as `Silica, reactive: 99 mg/L` does.
- A row that's only in the plain version's table is missed, and so is an inline scan.
- Prose and unknown layouts beside a readable report are missed. That includes "Correction: silica
  99 mg/L" above a quoted safe report, a "Silica retest" column, and an HTML table that goes on in a
  second table with no header.
- A message of one part that's cut at the end of a line loses its later reports unnoticed.
- A reading that's struck out by a CSS class, and not by a tag or a `style` attribute, is judged.

Gaps that they don't name:
- With `--since`, an export that stops partway through an older message gives no warning, though
  any recent mail after the cut is lost. The ticket does ask for that message's rows to be hidden.
- `GT`, `=>`, `>*` or a full-width `＞` in a cell beside 15 is ignored, so 15 counts as safe. So is
  `>` in a table of its own inside that cell.
- A row whose Units cell says mg/L, below the heading "Silica (ug/L)", goes by the heading.
- Beside a readable report, a table that only Outlook shows (`<!--[if mso]>`) is missed.

## 2027-01-07, second review, at 60362a4
The code is the same as in the review above, so its six bugs are still open. I looked elsewhere,
with about 200 handmade cases: the files of limits and labels, where messages and MIME parts begin
and end, HTML that shows other than its tags suggest, second ids, date formats and encodings. I also
cut two messages at every byte, and wrapped five flowed reports at every width from 3 to 59.

I found eight more bugs, and no panic. Of 24 large or odd inputs, 23 took 6 s or less, and 5,000
added labels took 26 s on 20,000 messages. The table of limits is examples/limits.csv (40 mg/L at
600 psig), except in the first.

### Bugs, worst first
**1. Ditto marks in the table of limits drop a row, so a sample at risk ends all clear.** The mail
has `Sample ID: B-1`, `Pressure: 600 psig` and `Silica: 50 mg/L`, and the table is:

    pressure (psig),silica limit (mg/L),source
    300,150,ASME
    450,90,"
    600,40,"
    750,30,OEM

- Right: B-1 is at risk against 40, as it is with `ASME` for each mark. Or the run stops, since a
  row may be hidden (NOTES.md, rules 1 and 2). The same marks in a report's CSV file are listed.
- Seen: "1 kept, 0 at risk", no warning, and exit 0. A reading of 61 shows that the limit is 60.

**2. Everything after an SVG icon with an empty title is lost.** An HTML table has the header
Sample ID, Pressure (psig), Silica (mg/L) and Status, and these rows:

    <tr><td>B-1</td><td>600</td><td>5</td><td><svg><title/><circle r="4"/></svg></td></tr>
    <tr><td>B-2</td><td>600</td><td>99</td><td>high</td></tr>

- Right: B-2 is at risk (rule 1), as it is with `<title></title>`, which means the same in SVG.
- Seen: "Found 1 report", "0 at risk" and exit 0. `<style/>` in the icon does the same.

**3. Labeled lines are missed if a style keeps their line breaks.** A CSV attachment has a safe
B-1, and the HTML body is:

    <div style="white-space:pre-wrap">Hello,

    Here is the retest.

    Sample ID: B-2
    Pressure: 600 psig
    Silica: 99 mg/L
    </div>

- Right: B-2 is at risk, as it is in `<pre>`, or is at least listed (rules 6 and 9). A reader sees
  the very layout that README.md gives.
- Seen: "1 kept, 0 at risk", and exit 0. B-2 is named nowhere.

**4. A second line with an id's label takes the readings, and another sample is dropped as its
copy.** A body has these lines, and then the same four with B-2:

    Sample ID: B-1
    Sample: Boiler water
    Pressure: 600 psig
    Silica: 99 mg/L

- Right: B-1 and B-2 are flagged, or both are listed, as they are when the same four fields are CSV
  columns. A reading never goes to another id (rule 9), and B-2 is no copy of B-1 (rule 4).
- Seen: one sample at risk, called "Boiler water", and B-2's readings under "Duplicates dropped".
  B-1 and B-2 are listed with "the pressure is missing". With `Sample no: 1` as the second line,
  the sample that's flagged is "1".

**5. A sender's Content-Length can swallow the next message.** A multipart message with a safe B-1
has a body of 140 lines. Its Content-Length counts their ends as CR LF, as they were sent, and the
mailbox has LF. The next message has B-2 at 99 mg/L, and is 140 bytes long with its "From " line.

- Right: two messages, and B-2 at risk, as it is without that header.
- Seen: "Found 1 report in 1 message", "0 at risk" and exit 0.
- It takes a coincidence of sizes, or a sender who guesses them. A length that's 5 less is harmless.

**6. A cell that spans rows moves the readings below it to other columns.**

    <table><tr><th>Sample ID<th>Pressure (psig)<th>Silica (mg/L)<th>pH
    <tr><td>B-1<td rowspan=2>600<td>5<td>9
    <tr><td>B-2<td>400<td>9<td>retested</table>

- Right: B-2 is at risk with 400 mg/L at 600 psig, or is listed as not lining up (rules 1 and 6).
- Seen: "2 kept, 0 at risk" and exit 0.
- With labels down the first column, a "Silica" that spans the results `5 mg/L` and `99 mg/L` also
  ends with exit 0. With the label on both rows, it's listed as given more than once.

**7. Markup changes an id, so conflicts and copies are missed.** Plain mail has `Drum 1` at 600 psig
and 5 mg/L. A later HTML table has 7 mg/L for `<td>Drum  1</td>`, whose two spaces show as one.

- Right: a conflict, with exit 3 (rules 5 and 9).
- Seen: "2 kept, 0 at risk" and exit 0. The same goes for `B-1` against `B-<small>1</small>` or
  `B-<ins>1</ins>`, which are read as `B- 1`. With equal readings, both copies are kept.
- One report at risk is flagged twice if its id is a link in the HTML version, and the plain version
  has `Sample ID: B-2 <https://lims.example/s/2>`. NOTES.md says that it counts once.

**8. Hidden text is read as a reading.** An HTML row has B-1, 600 psig and a silica cell with a
hidden key for sorting, `<span style="display:none">05</span>5`, which a reader sees as 5.

- Right: it's read as 5, or is listed (rules 1 and 6).
- Seen: B-1 is flagged with 55 mg/L. A cell that looks blank, and has only a hidden 0, is counted as
  safe, with exit 0.

### For the owner to decide
Each of these ended with exit 0 when I tried it, though a sample was or could be at risk.

Gaps that README.md or NOTES.md names:
- A point in a pressure is always a decimal mark. So a European `10.000 kPa` is 10 kPa, and 99 mg/L
  passes if the table starts at 0. Silica's `1.200 ppb` is refused. I'd decide this one first.
- A cut at the end of a Base64 line can fall inside a number, so a last reading of 125 passes as 12.
- If the plain version has B-1, and the HTML version has B-1 and B-2 in a layout that can't be read,
  the HTML isn't listed. README.md only warns of the other way round.
- With one analyte to a row, a second silica result is ignored if its analyte is blank or `Silica¹`.
- A mailbox that's attached as plain text has its labeled lines read, but not its Base64 CSV files.

Gaps that they don't name:
- Text after a multipart message's closing boundary is passed over. So a whole message is lost there
  if its "From " line has no date and no address, or follows a byte order mark.
- A report is lost in the header if no blank line comes before it and its labels are single words,
  as in `Sample: B-2`. So is a first message that has an X-IMAP header, with whatever is in it.
- If `--labels` is given twice, the first file is ignored without a word.
- The first review's bug 1 has more spellings: `mg/ℓ`, `mg/Ltr`, `ppmw` and `p.p.m.`, and for
  pressure `bars`, `kilopascals`, `N/mm2` and `kg/sq.cm`.
