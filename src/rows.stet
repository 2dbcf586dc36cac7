// The rows of text that every document is reduced to, whether it's a text, a page or a CSV file.
import csv
import unicode
import ./texts

// `table_number` tells the tables of one document apart. `spans` has the position and the width of
// each cell that spans several columns. Only a CSV file has a `separator`.
pub data Row {
  table_number: Size,
  cells: List<Text>,
  spans: List<(Size, Int)> = [],
  separator: csv.Separator? = none,
}

pub fn Row.is_blank(self) -> Bool { @cells.all(cell => unicode.trim(cell).is_empty()) }

pub fn Row.quoted(self) -> Text { "the row \"{texts.excerpt(@cells.join(" | "))}\"" }
