// Notices the signs of a report in a layout that can't be read, so that it's listed and not missed.
import unicode
import ./labels { Field, Vocabulary }
import ./results { Item }
import ./texts { column_breaks, without_marks, without_strokes }

// One stray label is likely to be a heading, but two suggest a report in some other layout.
pub fn unknown_layout(strays: Set<Field>) -> Item? {
  if strays.size < 2 { return none }
  Item.of_problem("there may be a report in a layout that can't be read", :unnamed)
}

// A table's cell, as in a column of notes, may have a whole report in it.
pub fn unknown_layout_in_cell(cell: Str, vocabulary: Vocabulary) -> Item? {
  if not vocabulary.may_have_label(cell) or vocabulary.read(cell).is_label_and_no_more() {
    return none
  }

  unknown_layout(Set.of(stray_labels(without_strokes(cell), vocabulary)))
}

const marks_in_labels = ascii_set(" _-.*/([")

// Returns the fields whose labels stand alone in a line, between gaps, marks or numbers.
pub fn stray_labels(line: Str, vocabulary: Vocabulary) -> List<Field> {
  var separated = ""
  for character in vocabulary.wordings(line).join("\t").replace("  ", "\t").chars {
    is_in_label = unicode.is_letter(character)
      or character.is_digit()
      or u8.of(Int(character)) is some(byte) and marks_in_labels.has(byte)
    separated.push_char(if is_in_label { character } else { '\t' })
  }

  separated.split('\t').list().flat_map(cell => {
    cell.words().list().split_where(word => is_mark_or_number(word)).filter_map(words => {
      vocabulary.read(words.join(" ").trim_chars(marks_in_labels)).field()
    })
  })
}

fn is_mark_or_number(word: Str) -> Bool {
  word.trim_start_chars(marks_in_labels).get(0) is none | some('0'..='9')
}

// Whether a line of text looks like the header of a table that was pasted or drawn there.
pub fn is_header_line(line: Str, vocabulary: Vocabulary) -> Bool {
  vocabulary.wordings(without_marks(line)).any(wording => {
    cells = wording.replace("  ", "\t").split_in(column_breaks)
    Set.of(cells.filter_map(cell => vocabulary.read(cell).field())).size == Field.all.size
  })
}

// The mail library takes such files out of a plain body, but leaves them in any other text.
pub fn starts_uuencoded_file(line: Str) -> Bool {
  content = without_marks(line)
  content.starts_with("begin")
    and content.words().list() is ["begin" | "begin-base64", mode, _, ..]
    and mode.size >= 3
    and mode.parse_digits(8) is not none
}
