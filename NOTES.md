# Notes

## Open questions about the spec
- **What does a report look like?** The spec gives no layout, so the tool reads the ones in
  README.md, and lists the mail that it can't read for a person to check.
- **What does "earliest" go by?** We use the message's Date header, since an export needn't be in
  order. If that's missing or has no known time zone, we use the date on the mailbox's "From " line.
  Mail with neither comes last, and ties keep the mailbox's order.
- **A lab sends readings A, then B, then A again. Is the third a duplicate or a conflict?** The spec
  makes it both. We drop it as a duplicate of the first, and B stays flagged as the conflict.
- **Which side of a conflict is right?** The tool can't know, so it checks both against the limit.
- **What unit is a bare number in?** We take it to be in the table's unit, and the output says how
  many reports that applied to.

## Rules that must always hold
1. A sample is flagged exactly when its silica exceeds the limit at its pressure.
2. A limit always lies between the two table limits that bracket the pressure.
3. A pressure outside the table is reported, and never given a limit.
4. A report is dropped only if an earlier one has the same id and readings, and the earliest is kept.
5. A report with new readings for a known id is flagged as a conflict, and is still checked.
6. A report that can't be read is listed, and never guessed at or counted as safe.
