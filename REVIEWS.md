# Reviews

## 2027-01-07, at 3fcd2d3
I ran the built program on about 200 handmade mailboxes: the edges of `--since`, of dates and of
limits, lone signs, units, both kinds of table, flowed mail, charsets, separator lines, forwards,
digests, uuencode and cut-off mail. 150,000 randomly damaged messages gave no panic. Large mail
(200,000 messages, 300,000 rows, 9,000 attachments, 40 nested forwards) took under 3 s a run.

I found six bugs, all in reading reports, and none in `--since`, the limits or the duplicates. The
table of limits is examples/limits.csv (40 mg/L at 600 psig), except in the first.

### Bugs, worst first
**1. A sample at risk ends all clear if its unit is written `mgSiO2/L`.** The table of limits is
`pressure (psig),silica limit (ug/L)`, with the rows `1500,2000` and `2000,500`. The attachment is:

    Sample ID,Pressure (psig),Silica,Units
    B-1,1500,9,mgSiO2/L

- Right: B-1 is listed, with exit 3, as it is for `mg SiO2/L` (NOTES.md, rule 7). It has 9000 µg/L,
  against a limit of 2000.
- Seen: "1 kept, 0 at risk", the line saying that a reading had no unit, and exit 0.
- The same goes for "All results in mgSiO2/L." below labeled lines, and for `mg/dm3`, `g/m3`,
  `µg/mL` and `ppmSiO2` under Units. Yet `Silica: 9 ppmSiO2` is read, and is flagged.

**2. The lab's limit is judged in place of a blank result.** In a CSV file, or as HTML tables:

    Sample ID,B-1
    Pressure,600 psig
    Parameter,Limit,Result
    Silica (mg/L),40,

- Right: B-1 is listed, with exit 3, since it has no result (rule 6). That's what happens with the
  last two columns swapped. README.md only excuses an unseen "Limit" heading in plain text.
- Seen: "1 kept, 0 at risk", no warning, and exit 0.

**3. A row at risk vanishes if two of its other cells are words like "Sample" and "Silica".**

    Sample ID,Pressure (psig),Silica (mg/L),Type,Retest
    B-1,600,5,Sample,
    B-2,600,99,Sample,Silica
    B-3,600,99,Sample,

- Right: B-2 and B-3 are at risk, with exit 1, since each is a row below a header (rule 1). NOTES.md
  only has a row start another table if it has no numbers.
- Seen: "Found 1 report", "0 at risk" and exit 3. Neither id is anywhere in the output, and the one
  listed item is "sample Sample: the pressure is missing".

**4. Another field on the id's line becomes part of the id, so a conflict is missed.** One message
has the lines `Sample ID: B-1 Date: 4 Jan`, `Pressure: 600 psig` and `Silica: 5 mg/L`. A second has
the same with `5 Jan` and `7 mg/L`.

- Right: exit 3. NOTES.md lists an id whose line goes on to another field. Failing that, the two
  conflict (rule 5).
- Seen: "2 kept, 0 at risk" and exit 0. With equal readings, a resend that leaves the date out is
  kept too, and the sample is flagged twice, as `B-1 Date: 4 Jan` and as `B-1`.
- The conflict is also missed with `B-1 - Date: 4 Jan`, `B-1 / Date: 4 Jan`, `B-1, Date:4 Jan`, and
  the HTML `<b>Sample ID:</b> B-1 <b>Date:</b> 4 Jan`.

**5. A footnote's number joins the reading if a style raises it.** An HTML row has B-1, 600 psig and
the silica cell `5<span style="vertical-align:super">1</span>`, which a reader sees as 5¹.

- Right: it's read as 5, or listed as `5<sup>1</sup>` is (rules 1 and 6).
- Seen: B-1 is flagged with 51 mg/L, and the exit code is 1.

**6. A reading with a footnote's star is judged in some layouts and not in others.** The CSV row
`B-1,600,99*` is below `Sample ID,Pressure (psig),Silica (mg/L)`.

- Right: at risk, as it is in the line `Silica (mg/L): 99*` and with one analyte to a row (rule 9).
- Seen: it isn't flagged, but is listed with `"99*" has an unknown unit`.

### For the owner to decide
Each of these ended with exit 0 when I tried it, though a sample was or could be at risk.

Gaps that README.md or NOTES.md names:
- With `--since`, a recent resend of an old report at risk is only under "Duplicates dropped". That
  includes a lab that sent 99, corrected it to 5, and this week went back to 99. Its latest word is
  then above the limit, and shows neither a risk nor a conflict. I'd decide this one first.
- Mail dated 4 Jan that arrived on 6 Jan is hidden by `--since 2027-01-05`. So is mail dated
  `6 Jan 2027 09:00 IST`, an unknown zone, if the export puts 1 Jan 1970 on its "From " lines.
- `Silica: 0.02` under "Feedwater" is judged for the boiler, if its own line has an unknown label,
  as `Silica, reactive: 99 mg/L` does.
- A row that's only in the plain version's table is missed, and so is an inline scan.
- Prose and unknown layouts beside a readable report are missed. That includes "Correction: silica
  99 mg/L" above a quoted safe report, a "Silica retest" column, and an HTML table that goes on in a
  second table with no header.
- A message of one part that's cut at the end of a line loses its later reports unnoticed.
- A reading that's struck out by a CSS class, and not by a tag or a `style` attribute, is judged.

Gaps that they don't name:
- With `--since`, an export that stops partway through an older message gives no warning, though
  any recent mail after the cut is lost. The ticket does ask for that message's rows to be hidden.
- `GT`, `=>`, `>*` or a full-width `＞` in a cell beside 15 is ignored, so 15 counts as safe. So is
  `>` in a table of its own inside that cell.
- A row whose Units cell says mg/L, below the heading "Silica (ug/L)", goes by the heading.
- Beside a readable report, a table that only Outlook shows (`<!--[if mso]>`) is missed.
