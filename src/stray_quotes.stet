// A stray pair of quotes in a CSV file, such as two ditto marks, makes one cell of all the rows
// between them. There are two rules for spotting such a cell, and they differ on purpose.
import csv

pub const hidden_rows = "a quoted cell may hide other rows"

// The rule for a lab's report is the narrower one, since a real note often has a line break and a
// comma or two. If stray quotes leave a row that still lines up, their cell has a whole row's
// separators, and a row that doesn't line up is listed anyway. Line breaks are all LF by now.
pub fn may_hide_reports(cell: Str, separator: csv.Separator, column_count: Size) -> Bool {
  cell.has('\n') and cell.bytes.count(byte => byte == separator) >= column_count - 1
}

const line_breaks = ascii_set("\r\n")

// In the table of limits, one separator is enough. A lost row there would change other samples'
// limits unseen, and a note that's refused is the chemist's own to mend.
pub fn may_hide_limits(cell: Str, separator: csv.Separator) -> Bool {
  cell.has(separator) and cell.find_in(line_breaks) is not none
}
