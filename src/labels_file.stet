// Reads the chemist's own labels from CSV.
import csv
import ./invalid_file { InvalidFile }
import ./labels { LabelError, Meaning, Vocabulary }
import ./texts

pub fn parse(text: Str) -> Vocabulary {
  parse_rows(text) catch csv.ParseError(e) { fail InvalidFile { message: "{e}" } }
}

fn parse_rows(text: Str) -> Vocabulary {
  var reader = csv.reader(text, ','), vocabulary = Vocabulary.new()
  if not reader.next() or reader.row.map(cell => keyword(cell)) != ["label", "means"] {
    fail InvalidFile.at_line(reader.line, `the header has to be "label,means"`)
  }

  while reader.next() {
    if reader.row.all(cell => cell.is_blank()) { continue }
    [label, means] =
      reader.row else fail InvalidFile.at_line(reader.line, "a row needs a label and its meaning")
    meaning = Meaning.from_name(keyword(means)) else {
      choices = Meaning.all.map(choice => choice.name).join(", ")
      fail InvalidFile.at_line(
        reader.line,
        "the meaning \"{texts.excerpt(means)}\" isn't one of {choices}",
      )
    }

    vocabulary.add(texts.plain_text(label), meaning) catch e {
      fail InvalidFile.at_line(reader.line, "the label \"{texts.excerpt(label)}\" {complaint(e)}")
    }
  }

  vocabulary
}

fn keyword(cell: Str) -> Text { cell.trim().lower_ascii() }

fn complaint(error: LabelError) -> Text {
  match error {
    :blank => "is blank"
    :has_brackets => "has brackets"
    :has_unit => "has a unit"
    :already_means(meaning) => "already means {meaning.name}"
  }
}
