# Lab Report Mailbox

`labmail` reads boiler water reports from a mailbox export, drops resent copies, and lists the
samples whose silica is above the limit for their drum pressure.

    stet build
    tmp/main examples/inbox.mbox examples/limits.csv

That prints:

    Found 5 reports in 3 messages: 4 kept, 2 at risk.

    At risk of steam carryover
    Message  Sent (UTC)        Sample  Pressure (psig)  Silica (mg/L)  Limit (mg/L)
    #1       2027-01-04 09:00  B-101               675             38            35
    #3       2027-01-05 08:15  B-102               900           22.5            20

    Conflicts
    Message  Sent (UTC)        Sample  Pressure (psig)  Silica (mg/L)  First reported as
    #3       2027-01-05 08:15  B-102               900           22.5  900 and 20 in #1

    Not checked: pressure outside 300 to 1500 psig
    Message  Sent (UTC)        Sample  Pressure (psig)  Silica (mg/L)
    #3       2027-01-05 08:15  B-103              1650            0.9

    Not checked: couldn't be read
    Message  Subject            Reason
    #3       Tuesday's results  attachment B-104.pdf: this kind of file can't be read

    Duplicates dropped
    Message  Sent (UTC)        Sample  Pressure (psig)  Silica (mg/L)  Copy of
    #2       2027-01-04 15:30  B-101               675             38  #1

Messages are numbered by their place in the mailbox, which can be `-` for standard input.

| Exit code | Meaning |
|-|-|
| 0 | There are reports, all are within their limits, and nothing needs a look. |
| 1 | A sample is at risk. |
| 2 | The command line or a file couldn't be used, or the output couldn't be written. |
| 3 | No sample is known to be at risk, but there's a conflict, something wasn't checked, or the mailbox is empty. |

## The table of limits
It's a UTF-8 CSV file whose header names both units, and whose rows may be in any order. The limit
between two rows is on the straight line between them. The example's numbers are only an example,
so use your plant's own.

    pressure (psig),silica limit (mg/L)
    600,40
    750,30

## The reports
Reports are read from plain text, HTML and CSV, in a message's body, its attachments and mail that
it forwards. A report is a row below a header in a CSV or HTML table, or lines like these. If a
text has several, each has to begin with its id.

    Sample ID: B-101
    Drum pressure: 675 psig
    Silica (mg/L): 38

| Labels, in upper or lower case | Units |
|-|-|
| Sample, Sample ID, Sample no, Sample number, Sample # | |
| Pressure, Drum pressure, Boiler pressure | psi, bar, kPa or MPa, all gauge, with or without a g |
| Silica, SiO2, Silica as SiO2, Boiler silica, Boiler water silica | mg/L, ppm, µg/L, ug/L or ppb, as SiO2 |

Readings are converted to the table's units, except between psi and the metric ones, which can't be
done exactly. Such a reading is listed under "couldn't be read". So is an incomplete report, a
reading like `<0.5`, a PDF or a spreadsheet, a table in plain text, and a message with no report.
Lines with other labels are ignored, so a report with none of these labels goes unnoticed if it's
in a body whose message has a readable report too, or shares an attachment with one.

## What's proved and what's tested
These are proved, for any table and any reports once they've been read:
- A sample is judged at risk exactly when its silica is above the exact, unrounded limit.
- A limit lies between the two table limits that bracket its pressure, and at a table's own
  pressure it's that row's.
- A sample gets no limit exactly when its pressure is outside the table.
- A report is marked as a duplicate exactly when an earlier one has the same id and readings, so
  just the earliest copy is kept. Any other report of a known id is marked as a conflict, and is
  still judged.
- The outcome is "all clear" (0) or "at risk" (1) exactly when those findings call for it.

The rest is only tested: reading the mail, its dates, the numbers and the table, converting units,
listing what can't be read, the order of reports with the same date, and printing. The tests compare
the printed rows with a simple model on generated mailboxes, and run the built program on 100,000
reports.
